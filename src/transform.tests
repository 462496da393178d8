import ./plain { SmallBlock }
import ./reference
import ./samples { UpTo }
import ./spell

fn check_transform(block: [u8]) {
  Sorted { column, origin } = sort(Circle.of(block))
  circle = plain.circle_of(block)
  rows = plain.sorted_rotations(circle)
  expect column.size == rows.size and column.zeros == circle.count("0")
  expect rows[origin] == circle
  for row in 0..=rows.size {
    expect column.zeros_above(row) == rows[..row].count(rotation => rotation.ends_with("0"))
  }

  expect spell.block(column, origin, block.size) == block
  check_each_way(block)
}

// However the rotations are sorted, and whatever their number, the column is the same.
fn check_each_way(block: [u8]) {
  circle = Circle.of(block)
  expected = reference.sort(reference.circle_of(block))
  var ways: List<Sorted> = [sort(circle)]
  if circle.size > 1 {
    ways.push(spread(circle, anchors.sort(circle)))
    ways.push(spread(circle, anchors.sort_by_phrases(circle)))
  }

  for way in ways {
    expect way.origin == expected.origin
    expect List.filled_by(circle.size, row => u8(way.column.step_back(u32(row)).0))
      == expected.last_bits
  }
}

test "matches a plain sort of every rotation" (block: SmallBlock) { check_transform(block) }

test "matches a plain sort on every short pattern, repeated" {
  for pattern in plain.patterns_up_to(8) { check_transform(plain.repeating(pattern)) }
}

test "long runs, across the end of the block" {
  check_transform(plain.repeating("1".repeat(each(0, 65)) + "0".repeat(70) + "1010011"))
}

test "matches a plain sort on runs and repeats" (size: UpTo<2000>, seed: u32) {
  check_each_way(samples.mixture(size, seed))
}

test "copies of some data with long trails in it" {
  var once = List<u8>()
  blank = each(u8(0), u8(255))
  for at, byte in samples.noise(40) { once.extend([byte] + List.filled(at % 9, blank)) }

  check_each_way(concat([once, [1], once, once, [2], once]))
}

// Only the sorted column spells its block, so this checks more and larger blocks than a plain sort
// has time for.
fn check_by_spelling(block: [u8]) {
  circle = Circle.of(block)
  if circle.size == 1 { return }
  for way in [
    spread(circle, anchors.sort(circle)),
    spread(circle, anchors.sort_by_phrases(circle)),
  ] {
    expect spell.block(way.column, way.origin, block.size) == block
  }
}

// Runs make long trails, and the same word after different runs makes ties among them.
test "a few words with runs between them" (picks: List<u8>, seed: u32) {
  words = samples.mixture(48, seed)
  var block = List<u8>()
  for pick in picks {
    block.extend(List.filled(Int(pick % 8), if pick & 8 == 0 { u8(0) } else { u8(255) }))
    block.extend(words[12 * Int(pick >> 6)..][..3 * Int((pick >> 4) % 4) + 3])
  }

  if not block.is_empty() { check_by_spelling(block) }
}

test "copies of a word with different neighbors, in any number" {
  (word, noise) = (samples.noise(each(2, 12)), samples.noise(700))
  var block = List<u8>()
  for at in 0..300 {
    block.extend(word + noise[2 * at + 12..][..2])
    check_by_spelling(block)
  }
}

test "a run at the start, which may fill the first stride or the first part" {
  blank = List.filled(each(70, 1500, 1_100_000), each(u8(0), u8(255)))
  check_by_spelling(concat([blank, samples.noise(40), blank[..50], samples.noise(40)]))
}

test "a pattern that's repeated nearly all the way round" {
  check_each_way(each("U", "ab", "abcdefghij").repeat(1200).bytes[..1199] + [0])
}

test "a Fibonacci word" {
  var shorter = "a", word = "ab"
  while word.size < 1500 { (shorter, word) = (word, word + shorter) }
  check_each_way(word)
}

// A key ends with its entry's index, so whether a tie is seen could depend on where the two are.
test "a word that occurs twice, at every rotation" {
  noise = plain.digits(samples.noise(32))
  (word, gap, rest) = (noise[..64], each(10, 11), noise[64..188])
  (one, other) = each(("0{word}1", "1{word}0"), ("1{word}0", "0{word}1"))
  circle = one + rest[..gap] + other + rest[gap..]
  for by in 0..circle.size { check_each_way(plain.repeating(plain.rotated(circle, by))) }
}

// These repeat themselves at every scale, and need not line up with bytes.
test "matches a plain sort on words that are grown by rules" (size: UpTo<2000>, seed: u32) {
  check_each_way(samples.grown(size, seed))
}

// Checks two stretches, followed by bytes that put them in either order if they're tied.
fn check_either_way(start: [u8], first: [u8], second: [u8]) {
  (low, high) = (concat([samples.noise(12), [0x10]]), concat([samples.noise(12), [0xe0]]))
  check_by_spelling(concat([start, first, low, second, high]))
  check_by_spelling(concat([start, first, high, second, low]))
}

test "two copies of a long trail that differ in any one bit" {
  run = List.filled(each(3, 4, 5, 9), each(u8(0), u8(255)))
  once = concat([samples.noise(3, 2), run, samples.noise(4, 3)])
  for at in 0..8 * once.size {
    var changed = copy once
    changed[at / 8] ^= u8(1) << (at % 8)
    check_either_way(samples.noise(5, 4), once, changed)
  }
}

test "a long trail that crosses from one part to the next, and a longer one" {
  start = List.filled((1 << 20) - 10, u8(0))
  trail = samples.noise(4, 2) + List.filled(20, u8(0))
  check_either_way(start, trail, trail + [0])
}

test "many phrases that about fill a word, and differ only at its end" {
  var circle = ""
  for at, byte in samples.noise(2000) {
    circle.add("0000001111111" + "0".repeat(37 + at % 5) + "1" + plain.digits([byte]))
  }

  check_by_spelling(plain.repeating(circle))
}
