// Blocks for the tests. Drawn bytes seldom have the runs and repeats that real files do.
import random

// A size for a test to draw. Each test has the largest that its plain version has time for.
pub type UpTo<most> = Int where 1 <= it <= most

// A generated input has several blocks of such a size.
pub type SmallSize = UpTo<40>

// Real text. Any file of a few thousand bytes would do.
pub const source_code: [u8] = embed "reference.tests"

pub fn noise(size: Size, seed: Int = 1) -> List<u8> {
  var rng = random.new(seed)
  List.filled_by(size, _ => u8(rng.below(256)))
}

// Returns a mix of noise, text, letters of DNA, runs, repeated patterns and changed copies.
pub fn mixture(size: Size, seed: Int) -> List<u8> {
  var rng = random.new(seed), bytes = List<u8>()
  while bytes.size < size {
    length = 1 + rng.below(1 + size / (1 + rng.below(16)))
    match rng.below(7) {
      0 => for _ in 0..length { bytes.push(u8(rng.below(256))) }
      1 => bytes.extend(source_code[rng.below(source_code.size)..].first_items(length))
      2 => for _ in 0..length { bytes.push("ACGT".bytes[rng.below(4)]) }
      3 => bytes.grow_by(length, [u8(0), 0xff, 0x55, 0x20][rng.below(4)])
      4 => {
        period = 1 + rng.below(min(bytes.size, 12) + 1)
        if period <= bytes.size {
          for _ in 0..length { bytes.push(bytes[bytes.size - period]) }
        }
      }
      else => {
        bytes.append(copy bytes[rng.below(bytes.size + 1)..].first_items(length))
        if not bytes.is_empty() { bytes[rng.below(bytes.size)] ^= u8(1) << rng.below(8) }
      }
    }
  }

  bytes.truncate(size)
  bytes
}

// Starts with three short strings of bits, and keeps replacing each by some of them joined.
pub fn grown(size: Size, seed: Int) -> List<u8> {
  var rng = random.new(seed)
  var words = List.filled_by(3, _ => List.filled_by(1 + rng.below(20), _ => u8(rng.below(2))))
  rules = List.filled_by(3, _ => List.filled_by(2 + rng.below(3), _ => rng.below(3)))
  while words[0].size < 8 * size {
    words = rules.map(rule => rule.flat_map(part => copy words[part]))
  }

  var bytes = List.filled(size, u8(0))
  for at, bit in words[0][..8 * size] { bytes[at / 8] |= bit << (7 - at % 8) }
  bytes
}

// Returns a de Bruijn sequence, in which each pattern of `order` bits occurs once. So it has as
// many forks as can be, and then suddenly none.
pub fn every_pattern_once(order: Int) -> List<u8> {
  size = 1 << order
  var is_seen = List.filled(size, false), bytes = List.filled(size / 8, u8(0)), pattern = 0
  for at in 0..size {
    pattern = (2 * pattern + 1) % size
    if is_seen[pattern] { pattern -= 1 }
    is_seen[pattern] = true
    bytes[at / 8] |= u8(pattern % 2) << (7 - at % 8)
  }

  bytes
}

// Some input in memory.
pub type Input { pub bytes: List<u8>, pub at: Size = 0 }

pub fn read_up_to(edit input: Input, size: Size) -> List<u8> {
  bytes = copy input.bytes[input.at..].first_items(size)
  input.at += bytes.size
  bytes
}
