// A block as a circle of bits, with each byte's highest bit first.
import masks
import ./counts { Count, max_bits }
import ./lanes { Lanes }

pub const max_block_bytes = max_bits / 8

pub type BlockSize = Int where 1 <= it <= max_block_bytes

// How many of a word's bits are the circle's, wherever it was read.
pub const word_bits = 57

// The circle's bytes run on this far at each end, so that reading seldom has to wrap around.
pub const margin = 16

// The shortest pattern that gives a block when it's repeated. For most blocks, that's all of it.
// No two rotations of a Circle are equal.
pub type Circle { pub readonly bytes: List<u8>, pub readonly size: Count }

pub fn Circle.of(take block: List<u8>) -> Circle {
  require 1 <= block.size <= max_block_bytes

  size = block.size
  var bytes = block
  bytes.reserve_exact(2 * margin)
  bytes.grow_by(2 * margin, 0)
  bytes.copy_items(0, margin, size)
  for at in 0..margin {
    bytes[margin + size + at] = bytes[margin + at]
    bytes[margin - 1 - at] = bytes[margin - 1 - at + size]
  }

  var circle = Circle { bytes, size: 8 * size }

  // The shortest period divides every other, so it can be reached one prime factor at a time. The
  // bytes can stay as they are, since they repeat with each of those periods.
  for prime in prime_factors(circle.size) {
    while circle.size % prime == 0
        and circle.shared_bits(0, circle.size / prime % circle.size, circle.size) == circle.size {
      circle.size /= prime
    }
  }

  circle
}

// Returns the bits from `at` on, highest first. `at` may be up to a word outside the circle.
pub inline fn Circle.word(self, at: Int) -> u64 {
  @bytes.load_be64(margin + (at >> 3)) <<% (at & 7)
}

pub inline fn Circle.prefetch(self, at: Int) { @bytes.prefetch(margin + (at >> 3)) }

// Returns the words that are `distance` past some positions, which is less than a whole turn.
pub inline fn Circle.words_after(self, positions: Lanes, distance: u32) -> [u64; lanes.width] {
  size = u32(@size)
  plain = lanes.add(positions, lanes.all(distance))
  wrapped = lanes.of(k => if plain[k] >= size { plain[k] - size } else { plain[k] })
  @words_from(margin, wrapped)
}

pub inline fn Circle.bits_before_each(self, positions: Lanes) -> Lanes {
  words = @words_from(margin - 4, positions)
  lanes.of(k => u32(words[k] >> 32))
}

inline fn Circle.words_from(self, first_byte: u32, positions: Lanes) -> [u64; lanes.width] {
  var words = [u64(0); lanes.width]
  for k in 0..lanes.width {
    words[k] = @bytes.load_le64(Int(first_byte + (positions[k] >> 3)))
  }

  for k in 0..lanes.width { words[k] = words[k].swap_bytes() <<% Int(positions[k] & 7) }
  words
}

pub inline fn Circle.bit_at_each(self, positions: Lanes) -> Lanes {
  bytes = lanes.of(k => @bytes.load_le32(Int(margin + (positions[k] >> 3))))
  lanes.of(k => (bytes[k] >> Int(7 - (positions[k] & 7))) & 1)
}

// Returns the 32 bits before `at`, with the nearest lowest.
pub inline fn Circle.bits_before(self, at: Int) -> u32 { u32(@word(at - 32) >> 32) }

// Returns the position that's `by` further round, which is at most a whole turn.
pub inline fn Circle.advance(self, at: Int, by: Int) -> Int {
  (plain, wrapped) = (at + by, at + by - @size)
  if wrapped < 0 { plain } else { wrapped }
}

// Returns how many bits two rotations begin with in common, up to `most`.
pub inline fn Circle.shared_bits(self, first: Int, second: Int, most: Int) -> Int {
  same = (@word(first) ^ @word(second)).leading_zeros()
  if same < word_bits { min(same, most) } else { @many_shared_bits(first, second, most) }
}

simd fn Circle.many_shared_bits(self, first: Int, second: Int, most: Int) -> Int {
  var a = first, b = second, shared = 0
  while shared < most {
    // Neither comes to the end of the circle before this.
    stretch = min(@size - max(a, b), most - shared)
    var done = 0
    while done < stretch {
      same = (@word(a + done) ^ @word(b + done)).leading_zeros()
      if same < word_bits { return min(shared + done + same, most) }
      done += word_bits

      // If they're at the same place in a byte, whole bytes can be compared.
      if (a ^ b) & 7 == 0 and done + 256 < stretch {
        (from_a, from_b) = (margin + (a + done) / 8, margin + (b + done) / 8)
        done += 8 * same_bytes(@bytes[from_a..][..(stretch - done) / 8], @bytes[from_b..]) - 8
      }
    }

    (a, b, shared) = (@advance(a, stretch), @advance(b, stretch), shared + stretch)
  }

  most
}

// Returns how many bytes are the same at the start of both, to within a vector.
inline fn same_bytes(first: [u8], second: [u8]) -> Size {
  require first.size <= second.size

  var at: Size = 0
  while at + 32 <= first.size and masks.bitmask_x32(k => first[at + k] != second[at + k]) == 0 {
    at += 32
  }

  at
}

// Returns the sizes that the circle of a block could have, in increasing order.
pub fn possible_sizes(block_size: BlockSize) -> List<Int> {
  bits = 8 * block_size
  var sizes = List<Int>()
  for divisor in 1..=bits.isqrt() {
    if bits % divisor == 0 { sizes.extend([divisor, bits / divisor]) }
  }

  sizes.sort()
  sizes.dedup()
  sizes
}

fn prime_factors(number: Int) -> List<Int> {
  var primes = List<Int>(), rest = number
  for divisor in 2..=number.isqrt() {
    if rest % divisor == 0 { primes.push(divisor) }
    while rest % divisor == 0 { rest /= divisor }
  }

  if rest > 1 { primes.push(rest) }
  primes
}
