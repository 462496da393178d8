// A block as a circle of bits, with each byte's highest bit first.
part proofs/circle, proofs/divisors

import masks
import ./counts { Count, max_bits }
import ./lanes { Lanes }

pub const max_block_bytes = max_bits / 8

pub type BlockSize = Int where 1 <= it <= max_block_bytes

// How many of a word's bits are the circle's, wherever it was read.
pub const word_bits = 57

// The circle's bytes run on this far at each end, so that reading seldom has to wrap around.
pub const margin = 16

// The shortest pattern that gives a block when it's repeated. For most blocks, that's all of it.
pub type Circle { pub readonly bytes: List<u8>, pub readonly size: Count }
  claim 1 <= @bytes.size - 2 * margin <= max_block_bytes and has_margins(@bytes)

  // Going round it a whole number of times gives the block, from the block's own first bit.
  claim divides(@size, 8 * inside(@bytes).size) and has_period(inside(@bytes), @size)

// The block that some bytes hold between their margins.
pub spec fn inside(bytes: [u8]) -> [u8] {
  if bytes.size < 2 * margin { [] } else { bytes[margin..bytes.size - margin] }
}

// A bit of a block that's repeated forever, in both directions.
pub spec fn bit_at(block: [u8], at: Int) -> Int {
  opaque

  if block.is_empty() {
    0
  } else {
    bit_in(block[at.floor_div(8).floor_mod(block.size)], at.floor_mod(8))
  }
}

// Whether turning a block by so many bits leaves it as it was.
pub spec fn has_period(block: [u8], period: Int) -> Bool {
  opaque

  every at in 0..8 * block.size { bit_at(block, at + period) == bit_at(block, at) }
}

pub spec fn divides(part: Int, whole: Int) -> Bool {
  opaque

  claim if result { 0 < part <= whole }

  part > 0 and whole > 0 and whole % part == 0
}

pub fn Circle.of(take block: List<u8>) -> Circle {
  require 1 <= block.size <= max_block_bytes
  claim inside(result.bytes) == block

  // No shorter pattern gives the block, so no two of the circle's rotations are equal.
  claim every shorter in 1..result.size { not has_period(block, shorter) }

  spec whole = block
  size = block.size
  bytes = with_margins(block)
  var circle = Circle { bytes, size: 8 * size }

  // The shortest period divides every other, so it can be reached one prime factor at a time. The
  // bytes can stay as they are, since they repeat with each of those periods.
  primes = prime_factors(circle.size)
  for done, prime in primes {
    invariant every other in primes[..done] { not can_shorten(whole, circle.size, other) }

    while circle.repeats(prime) {
      invariant every other in primes[..done] { not can_shorten(whole, circle.size, other) }

      prove every other in primes[..done] {
        not can_shorten(whole, circle.size / prime, other)
      } by {
        stays_unshortened(whole, circle.size, prime, other)
      }

      circle.size /= prime
    }
  }

  prove every shorter in 1..circle.size { not has_period(whole, shorter) } by {
    is_shortest(whole, circle.size, primes, shorter)
  }

  circle
}

// Returns the size of the circle with phases, which is the shortest run of whole bytes that gives
// the block when it's repeated.
pub fn Circle.size_with_phases(self) -> BlockSize {
  spec block = inside(@bytes)
  claim result <= block.size and has_period(block, 8 * result)

  // `Circle.of` gives the shortest circle of bits.
  claim if every shorter in 1..@size { not has_period(block, shorter) } {
    every fewer in 1..result { not has_period(block, 8 * fewer) }
  }

  size = whole_bytes(@size, @bytes.size - 2 * margin)
  prove every bytes in 1..size + 1 {
    has_period(block, 8 * bytes) == has_period(block, 8 * bytes % @size)
  } by {
    only_the_rest_matters(block, @size, 8 * bytes)
  }

  prove has_period(block, 0)
  size
}

// Returns the fewest bytes that hold a whole number of turns of a circle.
pub fn whole_bytes(size: Count, block_size: BlockSize) -> Size {
  require size >= 1, 8 * block_size % size == 0
  claim 1 <= result <= block_size and 8 * result % size == 0
  claim every fewer in 1..result { 8 * fewer % size != 0 }

  common = if size % 8 == 0 { 8 } else if size % 4 == 0 { 4 } else { 2 - size % 2 }
  proof fits_in_block(size, block_size, common)
  size / common
}

fn with_margins(take block: List<u8>) -> List<u8> {
  require 1 <= block.size <= max_block_bytes
  claim result.size == block.size + 2 * margin and inside(result) == block and has_margins(result)

  spec whole = block
  size = block.size
  var bytes = block
  bytes.reserve_exact(2 * margin)
  bytes.grow_by(2 * margin, 0)
  bytes.copy_items(0, margin, size)
  for at in 0..margin {
    invariant every i in margin - at..margin + size + at { bytes[i] == byte_at(whole, i - margin) }

    proof bytes_repeat(whole, at)
    bytes[margin + size + at] = bytes[margin + at]
    bytes[margin - 1 - at] = bytes[margin - 1 - at + size]
  }

  bytes
}

// Whether the circle is a shorter one, so many times over.
fn Circle.repeats(self, times: Int) -> Bool {
  require times >= 2
  claim result == can_shorten(inside(@bytes), @size, times)

  if @size % times != 0 { return false }
  proof one_turn_shows_a_period(inside(@bytes), @size, @size / times)
  @shared_bits(0, @size / times, @size) == @size
}

// Returns the bits from `at` on, highest first. `at` may be up to a word outside the circle.
pub inline fn Circle.word(self, at: Int) -> u64 {
  claim every k in 0..word_bits {
    Int(has_bit(result, 63 - k)) == bit_at(inside(@bytes), at + k)
  }

  word = @bytes.load_be64(margin + (at >> 3)) <<% (at & 7)
  prove every k in 0..word_bits {
    Int(has_bit(word, 63 - k)) == bit_at(inside(@bytes), at + k)
  } by {
    loaded_bit(@bytes, margin + (at >> 3), (at & 7), k)
    bit_is_in_bytes(@bytes, at + k)
  }

  word
}

pub inline fn Circle.prefetch(self, at: Int) { @bytes.prefetch(margin + (at >> 3)) }

// Returns the words that are `distance` past some positions, which is less than a whole turn.
pub inline fn Circle.words_after(self, positions: Lanes, distance: u32) -> [u64; lanes.width] {
  size = u32(@size)
  plain = lanes.add(positions, lanes.all(distance))
  wrapped = lanes.of(k => if plain[k] >= size { plain[k] - size } else { plain[k] })
  @words_from(margin, wrapped)
}

pub inline fn Circle.bits_before_each(self, positions: Lanes) -> Lanes {
  words = @words_from(margin - 4, positions)
  lanes.of(k => u32(words[k] >> 32))
}

inline fn Circle.words_from(self, first_byte: u32, positions: Lanes) -> [u64; lanes.width] {
  var words = [u64(0); lanes.width]
  for k in 0..lanes.width {
    words[k] = @bytes.load_le64(Int(first_byte + (positions[k] >> 3)))
  }

  for k in 0..lanes.width { words[k] = words[k].swap_bytes() <<% Int(positions[k] & 7) }
  words
}

pub inline fn Circle.bit_at_each(self, positions: Lanes) -> Lanes {
  bytes = lanes.of(k => @bytes.load_le32(Int(margin + (positions[k] >> 3))))
  lanes.of(k => (bytes[k] >> Int(7 - (positions[k] & 7))) & 1)
}

// Returns the 32 bits before `at`, with the nearest lowest.
pub inline fn Circle.bits_before(self, at: Int) -> u32 { u32(@word(at - 32) >> 32) }

// Returns the position that's `by` further round, which is at most a whole turn.
pub inline fn Circle.advance(self, at: Int, by: Int) -> Int {
  (plain, wrapped) = (at + by, at + by - @size)
  if wrapped < 0 { plain } else { wrapped }
}

// Returns how many bits two rotations begin with in common, up to `most`.
pub inline fn Circle.shared_bits(self, first: Int, second: Int, most: Int) -> Int {
  claim if 0 <= first < @size and 0 <= second < @size and most >= 0 {
    are_shared(inside(@bytes), first, second, result, most)
  }

  same = @same_in_word(first, second)
  if same < word_bits { min(same, most) } else { @many_shared_bits(first, second, most) }
}

// Whether two rotations agree for just so many bits, or for all of the `most` that were asked for.
pub spec fn are_shared(block: [u8], first: Int, second: Int, shared: Int, most: Int) -> Bool {
  0 <= shared <= most
    and agree(block, first, second, shared)
    and (shared == most or bit_at(block, first + shared) != bit_at(block, second + shared))
}

pub spec fn agree(block: [u8], first: Int, second: Int, bits: Int) -> Bool {
  opaque

  every k in 0..bits { bit_at(block, first + k) == bit_at(block, second + k) }
}

// The same for one word. Any number from `word_bits` up means that all of those agree.
inline fn Circle.same_in_word(self, first: Int, second: Int) -> Int {
  claim 0 <= result <= 64
  claim are_shared(inside(@bytes), first, second, min(result, word_bits), word_bits)

  (a, b) = (@word(first), @word(second))
  proof leading_bits_are_same(a, b)
  (a ^ b).leading_zeros()
}

simd fn Circle.many_shared_bits(self, first: Int, second: Int, most: Int) -> Int {
  spec block = inside(@bytes)
  spec is_valid = 0 <= first < @size and 0 <= second < @size and most >= 0
  claim if is_valid { are_shared(block, first, second, result, most) }

  var a = first, b = second, shared = 0
  while shared < most {
    invariant if is_valid {
      0 <= a < @size
        and 0 <= b < @size
        and 0 <= shared <= most
        and agree(block, first, second, shared)
        and is_turned(first + shared, a, @size)
        and is_turned(second + shared, b, @size)
    }

    // Neither comes to the end of the circle before this.
    stretch = min(@size - max(a, b), most - shared)
    same = @same_in_stretch(a, b, stretch)
    proof if is_valid {
      agreement_goes_on(block, @size, first, second, shared, a, b, min(same, stretch))
    }

    if same < stretch { return shared + same }
    (a, b, shared) = (@advance(a, stretch), @advance(b, stretch), shared + stretch)
  }

  most
}

// The same for a stretch that doesn't wrap around.
inline fn Circle.same_in_stretch(self, a: Int, b: Int, stretch: Int) -> Int {
  spec block = inside(@bytes)
  spec is_valid = a >= 0 and b >= 0 and stretch >= 0
  claim if is_valid { are_shared(block, a, b, result, stretch) }

  var done = 0
  while done < stretch {
    invariant done >= 0 and if is_valid { agree(block, a, b, done) }

    same = @same_in_word(a + done, b + done)
    proof agreements_join(block, a, b, done, done, min(same, word_bits))
    if same < word_bits { return min(done + same, stretch) }
    done += word_bits

    // If they're at the same place in a byte, whole bytes can be compared.
    if (a ^ b) & 7 == 0 and done + 256 < stretch {
      (from_a, from_b) = (margin + (a + done) / 8, margin + (b + done) / 8)
      count = same_bytes(@bytes[from_a..][..(stretch - done) / 8], @bytes[from_b..])
      proof if is_valid { same_bytes_agree(@bytes, a + done, b + done, count) }
      done += 8 * count - 8
    }
  }

  stretch
}

// Returns how many bytes are the same at the start of both, to within a vector.
inline fn same_bytes(first: [u8], second: [u8]) -> Size {
  require first.size <= second.size
  claim result <= first.size and every i in 0..result { first[i] == second[i] }

  var at: Size = 0
  while at + 32 <= first.size {
    differences = masks.bitmask_x32(k => first[at + k] != second[at + k])
    if differences != 0 { break }
    at += 32
  }

  at
}

// Returns the sizes that the circle of a block could have, in increasing order.
pub fn possible_sizes(block_size: BlockSize) -> List<Int> {
  claim never panics
  claim every size in result { divides(size, 8 * block_size) }
  claim every size in 1..=8 * block_size {
    if divides(size, 8 * block_size) { result.has(size) }
  }

  bits = 8 * block_size
  root = bits.isqrt()
  var sizes = List<Int>()
  for divisor in 1..root + 1 {
    invariant every size in sizes { divides(size, bits) }
    invariant every small in 1..divisor {
      if divides(small, bits) { sizes.has(small) and sizes.has(bits / small) }
    }

    if bits % divisor == 0 {
      sizes.push(divisor)
      sizes.push(bits / divisor)
    }
  }

  prove every size in 1..=bits {
    if divides(size, bits) { sizes.has(size) }
  } by {
    quotient_divides(size, bits)
  }

  sizes.sort()
  sizes.dedup()
  sizes
}

fn prime_factors(number: Count) -> List<Int> {
  require number >= 1
  claim every prime in result { prime >= 2 }
  claim covers(result, number, number + 1)

  root = number.isqrt()
  var primes = List<Int>(), rest = number
  for divisor in 2..root + 1 {
    // Each smaller prime factor has been listed, and divided out of the rest.
    invariant covers(primes, number, divisor) and is_rest(rest, number, divisor, divisor)

    spec before = primes
    if rest % divisor == 0 { primes.push(divisor) }
    proof covers_one_more(before, primes, number, rest, divisor)
    while rest % divisor == 0 {
      proof rest_is_divided(rest, number, divisor)
      rest /= divisor
    }
  }

  spec before = primes
  if rest > 1 { primes.push(rest) }
  proof covers_all(before, primes, number, rest, root)
  primes
}
