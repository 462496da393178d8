import ./plain { SmallBlock }

test "a repeated pattern needn't be whole bytes" {
  expect Circle.of([0, 0, 0]).size == 1
  expect Circle.of([0x55]).size == 2
  expect Circle.of([0x92, 0x49, 0x24]).size == 3
  expect Circle.of("abab").size == 16
  expect Circle.of("ababa").size == 40
}

fn check_circle(block: [u8]) {
  circle = Circle.of(block)
  expected = plain.circle_of(block)
  expect circle.size == expected.size
  expect possible_sizes(block.size).has(circle.size)
  for at in 0..circle.size {
    from_here = plain.rotated(expected, at).repeat(1 + 64 / circle.size)
    expect circle.word(at).to_radix(2, 64)[..word_bits] == from_here[..word_bits]
    expect u64(circle.bits_before(at)).to_radix(2, 32) == from_here.last_bytes(32)
    for other in [0, (at + 1) % circle.size, (at + 8) % circle.size] {
      shared = plain.rotated(expected, at).bytes.common_prefix(plain.rotated(expected, other)).size
      expect circle.shared_bits(at, other, circle.size) == shared
    }
  }
}

test "matches a plain version" (block: SmallBlock) { check_circle(block) }

test "matches a plain version on every short pattern, repeated" {
  for pattern in plain.patterns_up_to(7) { check_circle(plain.repeating(pattern)) }
}

test "runs that are longer than a word" {
  check_circle(plain.repeating("0".repeat(70) + "1".repeat(each(56, 57, 58, 130)) + "000"))
}

test "the possible sizes are the divisors" {
  expect possible_sizes(2) == [1, 2, 4, 8, 16]
  expect possible_sizes(3) == [1, 2, 3, 4, 6, 8, 12, 24]
}

test "a long match is measured to the bit, across the end of the circle" {
  var block = List.filled(700, u8(0x55))
  block[each(0, 333, 699)] ^= each(u8(1), u8(0x80))
  (circle, bits) = (Circle.of(block), plain.digits(block))
  for (first, second) in [(0, 8), (2700, 4), (2703, 5007), (5599, 2801)] {
    shared = plain.rotated(bits, first).bytes.common_prefix(plain.rotated(bits, second)).size
    expect circle.shared_bits(first, second, circle.size) == shared
    expect circle.shared_bits(first, second, 2500) == min(shared, 2500)
  }
}
