// Slow and obvious versions for the tests to compare with. They spell bits as the digits 0 and 1,
// and call nothing of the program's.

pub type SmallBlock = List<u8> where 1 <= it.size <= 24

pub fn digits(block: [u8]) -> Text { block.map(byte => u64(byte).to_radix(2, 8)).join("") }

pub fn rotated(circle: Str, by: Int) -> Text { "{circle[by..]}{circle[..by]}" }

// Returns the digits of the shortest pattern that repeats to make the block.
pub fn circle_of(block: [u8]) -> Text {
  all = digits(block)
  var size = 1
  while all[..size].repeat(all.size / size) != all { size += 1 }
  all[..size]
}

// The same for a pattern of whole bytes.
pub fn byte_circle_of(block: [u8]) -> Text {
  all = digits(block)
  var size = 8
  while all[..size].repeat(all.size / size) != all { size += 8 }
  all[..size]
}

// Returns the block that's a pattern of digits, 8 times over.
pub fn repeating(pattern: Str) -> List<u8> {
  pattern.repeat(8).bytes.chunks(8).map(byte => u8(byte.parse_digits(2) else panic("not binary")))
}

// Returns every pattern that has from 1 to `longest` digits.
pub fn patterns_up_to(longest: Int) -> List<Text> {
  List.filled_by((2 << longest) - 2, i => Text(u64(i + 2).to_radix(2)[1..]))
}

pub fn sorted_rotations(circle: Str) -> List<Text> {
  List.filled_by(circle.size, by => rotated(circle, by)).sorted()
}

// The same for those that start at one place in a byte.
pub fn sorted_rotations_at(circle: Str, phase: Int) -> List<Text> {
  List.filled_by(circle.size / 8, byte => rotated(circle, 8 * byte + phase)).sorted()
}

// Counts a pattern on a circle. The pattern may be longer than the circle.
pub fn occurrences(circle: Str, pattern: Str) -> Int {
  unrolled = circle.repeat(2 + pattern.size / circle.size)
  var count = 0
  for at in 0..circle.size { count += Int(unrolled[at..].starts_with(pattern)) }
  count
}

pub data Written { length: Int, low: Int, high: Int, count: Int }

// Goes through every pattern w that occurs twice or more, and tries every value for the count of
// 0w0. Returns the counts that had more than one possible value.
pub fn written_counts(circle: Str) -> List<Written> {
  var written = List<Written>(), patterns: List<Text> = [""]
  while not patterns.is_empty() {
    for w in patterns {
      zero_w = occurrences(circle, "0{w}")
      w_zero = occurrences(circle, "{w}0")
      w_one = occurrences(circle, "{w}1")
      possible = List.filled_by(zero_w + 1, n => n).filter(n => n <= w_zero and zero_w - n <= w_one)
      if possible is [low, .., high] {
        written.push(Written { length: w.size + 2, low, high, count: occurrences(circle, "0{w}0") })
      }
    }

    var longer = List<Text>()
    for w in patterns { longer.extend(["{w}0", "{w}1"]) }
    patterns = longer.filter(w => occurrences(circle, w) > 1)
  }

  written
}

// Counts the times that a pattern starts at one place in a byte.
pub fn occurrences_at(circle: Str, phase: Int, pattern: Str) -> Int {
  unrolled = circle.repeat(2 + pattern.size / circle.size)
  var count = 0
  for at in phase..circle.size by 8 { count += Int(unrolled[at..].starts_with(pattern)) }
  count
}

// `visited` has the patterns that either bit can follow, for each length from 2 to the last.
pub data Phased { written: List<Written>, visited: List<Int> }

// The same as `written_counts`, for every pattern w at each phase where it starts twice or more. A
// length's patterns go by the phase of the bit after them.
pub fn counts_with_phases(circle: Str) -> Phased {
  var written = List<Written>(), visited = List<Int>()
  var patterns: List<(Int, Text)> = List.filled_by(8, phase => (phase, ""))
  while not patterns.is_empty() {
    var forks = 0
    for (phase, w) in patterns.sorted_by(((phase, w)) => (phase + w.size) % 8) {
      before = (phase + 7) % 8
      zero_w = occurrences_at(circle, before, "0{w}")
      w_zero = occurrences_at(circle, phase, "{w}0")
      w_one = occurrences_at(circle, phase, "{w}1")
      forks += Int(w_zero > 0 and w_one > 0)
      possible = List.filled_by(zero_w + 1, n => n).filter(n => n <= w_zero and zero_w - n <= w_one)
      if possible is [low, .., high] {
        count = occurrences_at(circle, before, "0{w}0")
        written.push(Written { length: w.size + 2, low, high, count })
      }
    }

    if forks > 0 { visited.push(forks) }
    var longer = List<(Int, Text)>()
    for (phase, w) in patterns { longer.extend([(phase, "{w}0"), (phase, "{w}1")]) }
    patterns = longer.filter(((phase, w)) => occurrences_at(circle, phase, w) > 1)
  }

  Phased { written, visited }
}
