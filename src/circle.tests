import ./plain { SmallBlock }

test "a repeated pattern needn't be whole bytes" {
  expect Circle.of([0, 0, 0]).size == 1
  expect Circle.of([0x55]).size == 2
  expect Circle.of([0x92, 0x49, 0x24]).size == 3
  expect Circle.of("abab").size == 16
  expect Circle.of("ababa").size == 40
}

fn check_circle(block: [u8]) {
  circle = Circle.of(block)
  expected = plain.circle_of(block)
  expect circle.size == expected.size
  expect possible_sizes(block.size).has(circle.size)
  for at in 0..circle.size {
    expect circle.is_one(at) == (expected[at] == '1')
    other: u8 = if circle.is_one(at) { '0' } else { '1' }
    if circle.size > 1 {
      expect circle.run_length(at) == plain.rotated(expected, at).find(other)
    }
  }
}

test "matches a plain version" (block: SmallBlock) { check_circle(block) }

test "matches a plain version on every short pattern, repeated" {
  for pattern in plain.patterns_up_to(7) { check_circle(plain.repeating(pattern)) }
}

test "runs that are longer than a word" {
  check_circle(plain.repeating("0".repeat(70) + "1".repeat(each(56, 57, 58, 130)) + "000"))
}

test "the possible sizes are the divisors" {
  expect possible_sizes(2) == [1, 2, 4, 8, 16]
  expect possible_sizes(3) == [1, 2, 3, 4, 6, 8, 12, 24]
}
