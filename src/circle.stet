// A block as a circle of bits, with each byte's highest bit first.
import ./counts { Count, max_bits }

pub const max_block_bytes = max_bits / 8

pub type BlockSize = Int where 1 <= it <= max_block_bytes

// The shortest pattern that gives a block when it's repeated. For most blocks, that's all of it.
// No two rotations of a Circle are equal.
pub type Circle {
  bytes: List<u8>,  // There are 8 spare bytes at the end, so a word can be read anywhere.
  pub readonly size: Count,
}

pub fn Circle.of(block: [u8]) -> Circle {
  require 1 <= block.size <= max_block_bytes

  // The shortest period divides every other, so it can be reached one prime factor at a time.
  var size = 8 * block.size
  for prime in prime_factors(size) {
    while size % prime == 0 and has_period(block, size, size / prime) { size /= prime }
  }

  var bytes = copy block[..size.ceil_div(8)]
  bytes.grow_by(8, 0)
  Circle { bytes, size }
}

pub fn Circle.is_one(self, at: Int) -> Bool { bit(@bytes, at) }

// Returns how many bits in a row equal the one at `at`, going past the end if need be.
pub fn Circle.run_length(self, at: Int) -> Int {
  require 0 <= at < @size, @size > 1

  end = @run_end(at)
  if end == @size and @is_one(0) == @is_one(at) { end - at + @run_end(0) } else { end - at }
}

inline fn Circle.run_end(self, at: Int) -> Int {
  flip = u64(0) -% u64(@is_one(at))
  var end = at
  loop {
    // The shift leaves at least 57 of the circle's bits in the word.
    same = ((@bytes.load_be64(end >> 3) <<% (end & 7)) ^ flip).leading_zeros()
    end += min(same, 57)
    if same < 57 or end >= @size { return min(end, @size) }
  }
}

// Returns the sizes that the circle of a block could have, in increasing order.
pub fn possible_sizes(block_size: BlockSize) -> List<Int> {
  bits = 8 * block_size
  var sizes = List<Int>()
  for divisor in 1..=bits.isqrt() {
    if bits % divisor == 0 { sizes.extend([divisor, bits / divisor]) }
  }

  sizes.sort()
  sizes.dedup()
  sizes
}

fn bit(bytes: [u8], at: Int) -> Bool { (bytes[at >> 3] >> (7 - (at & 7))) & 1 == 1 }

// Whether the first `size` bits repeat every `period` bits.
fn has_period(bytes: [u8], size: Int, period: Int) -> Bool {
  for at in period..size {
    if bit(bytes, at) != bit(bytes, at - period) { return false }
  }

  true
}

fn prime_factors(number: Int) -> List<Int> {
  var primes = List<Int>(), rest = number
  for divisor in 2..=number.isqrt() {
    if rest % divisor == 0 { primes.push(divisor) }
    while rest % divisor == 0 { rest /= divisor }
  }

  if rest > 1 { primes.push(rest) }
  primes
}
