// Facts about a block's bits and its periods.
part of circle

spec fn bit_in(byte: u8, place: Int) -> Int { Int(has_bit(byte, 7 - place)) }

// A byte of a block that's repeated forever.
spec fn byte_at(block: [u8], at: Int) -> u8 {
  opaque

  if block.is_empty() { 0 } else { block[at.floor_mod(block.size)] }
}

spec fn has_margins(bytes: [u8]) -> Bool {
  every at, byte in bytes { byte == byte_at(inside(bytes), at - margin) }
}

proof fn bytes_repeat(block: [u8], at: Int) {
  require block.size > 0
  claim byte_at(block, at + block.size) == byte_at(block, at)
}

proof fn bit_is_in_bytes(bytes: [u8], at: Int) {
  require bytes.size > 2 * margin, has_margins(bytes), 0 <= margin + at.floor_div(8) < bytes.size
  claim bit_at(inside(bytes), at) == bit_in(bytes[margin + at.floor_div(8)], at.floor_mod(8))
}

proof fn loaded_bit(bytes: [u8], at: Int, skipped: Int, k: Int) {
  require 0 <= at <= bytes.size - 8, 0 <= skipped < 8, 0 <= k < word_bits
  claim Int(has_bit(bytes.load_be64(at) <<% skipped, 63 - k))
    == bit_in(bytes[at + (skipped + k) / 8], (skipped + k) % 8)

  word = bytes.load_be64(at)
  prove (word >> (56 - 8 * ((skipped + k) / 8))) & 255 == bytes[at + (skipped + k) / 8]
}

proof fn leading_bits_are_same(a: u64, b: u64) {
  spec same = (a ^ b).leading_zeros()
  claim every k in 0..64 {
    if k < same { has_bit(a, 63 - k) == has_bit(b, 63 - k) }
  } by bits

  claim same == 64 or has_bit(a, 63 - same) != has_bit(b, 63 - same) by bits
}

proof fn same_bytes_agree(bytes: [u8], a: Int, b: Int, count: Int) {
  require bytes.size > 2 * margin, has_margins(bytes), a >= 0, b >= 0, a % 8 == b % 8
  require margin + max(a, b) / 8 + count <= bytes.size
  require every i in 0..count { bytes[margin + a / 8 + i] == bytes[margin + b / 8 + i] }
  claim agree(inside(bytes), a, b, 8 * count - 8)

  prove every k in 0..8 * count - 8 {
    bit_at(inside(bytes), a + k) == bit_at(inside(bytes), b + k)
  } by {
    bit_is_in_bytes(bytes, a + k)
  }
}

// Agreement for `done` bits, and for `more` from some point among those, is agreement throughout.
proof fn agreements_join(block: [u8], a: Int, b: Int, done: Int, from: Int, more: Int) {
  claim if from <= done and agree(block, a, b, done) and agree(block, a + from, b + from, more) {
    every bits in 0..=from + more { agree(block, a, b, bits) }
  }
}

// Whether `far` is a whole number of turns past `near`.
spec fn is_turned(far: Int, near: Int, size: Int) -> Bool {
  opaque

  size > 0 and far >= near and (far - near) % size == 0
}

proof fn agreement_goes_on(
  block: [u8],
  size: Int,
  first: Int,
  second: Int,
  shared: Int,
  a: Int,
  b: Int,
  more: Int,
) {
  require block.size > 0, has_period(block, size), shared >= 0, more >= 0, a >= 0, b >= 0
  require is_turned(first + shared, a, size), is_turned(second + shared, b, size)
  require agree(block, first, second, shared), agree(block, a, b, more)
  claim agree(block, first, second, shared + more)
  claim bit_at(block, first + shared + more) == bit_at(block, a + more)
  claim bit_at(block, second + shared + more) == bit_at(block, b + more)

  prove every k in 0..=more {
    bit_at(block, first + shared + k) == bit_at(block, a + k)
      and bit_at(block, second + shared + k) == bit_at(block, b + k)
  } by {
    repeats_each_period(block, size, a + k, (first + shared - a) / size)
    repeats_each_period(block, size, b + k, (second + shared - b) / size)
  }
}

proof fn whole_turn_repeats(block: [u8], at: Int) {
  require block.size > 0
  claim bit_at(block, at + 8 * block.size) == bit_at(block, at)
}

pub proof fn repeats_anywhere(block: [u8], period: Int, at: Int) {
  require block.size > 0, has_period(block, period), at >= 0
  claim bit_at(block, at + period) == bit_at(block, at)
  decreases at

  earlier = at - 8 * block.size
  if earlier >= 0 {
    repeats_anywhere(block, period, earlier)
    whole_turn_repeats(block, earlier)
    whole_turn_repeats(block, earlier + period)
  }
}

pub proof fn repeats_each_period(block: [u8], period: Int, at: Int, times: Int) {
  require block.size > 0, has_period(block, period), period >= 0, at >= 0, times >= 0
  claim bit_at(block, at + times * period) == bit_at(block, at)
  decreases times

  if times > 0 {
    repeats_anywhere(block, period, at)
    repeats_each_period(block, period, at + period, times - 1)
  }
}

// Turning a block by whole periods changes nothing.
proof fn only_the_rest_matters(block: [u8], period: Int, turn: Int) {
  require block.size > 0, has_period(block, period), period > 0, turn >= 0
  claim has_period(block, turn) == has_period(block, turn % period)

  prove every at in 0..8 * block.size {
    bit_at(block, at + turn) == bit_at(block, at + turn % period)
  } by {
    repeats_each_period(block, period, at + turn % period, turn / period)
  }
}

// Comparing one turn of a circle is enough to tell whether it has another period.
proof fn one_turn_shows_a_period(block: [u8], size: Int, period: Int) {
  require block.size > 0, has_period(block, size), 0 < size <= 8 * block.size, period >= 0
  claim has_period(block, period) == agree(block, 0, period, size)

  if agree(block, 0, period, size) {
    prove every at in 0..8 * block.size { bit_at(block, at + period) == bit_at(block, at) } by {
      repeats_each_period(block, size, at % size, at / size)
      repeats_each_period(block, size, period + at % size, at / size)
    }
  }
}

spec fn can_shorten(block: [u8], size: Int, times: Int) -> Bool {
  divides(times, size) and has_period(block, size / times)
}

// If a period goes into a size so many times, it can be shortened by any factor of that number.
proof fn shortens_by_factor(block: [u8], period: Int, times: Int, factor: Int) {
  require block.size > 0, has_period(block, period), period > 0, divides(factor, times)
  claim can_shorten(block, period * times, factor)

  prove every at in 0..8 * block.size {
    bit_at(block, at + times / factor * period) == bit_at(block, at)
  } by {
    repeats_each_period(block, period, at, times / factor)
  }
}

proof fn stays_unshortened(block: [u8], size: Int, prime: Int, other: Int) {
  require block.size > 0, divides(prime, size), not can_shorten(block, size, other)
  claim not can_shorten(block, size / prime, other)

  if can_shorten(block, size / prime, other) {
    shortens_by_factor(block, size / prime / other, other * prime, other)
  }
}

// A shorter period would lead, as in Euclid's algorithm, to one that divides the size.
proof fn is_shortest(block: [u8], size: Int, primes: [Int], shorter: Int) {
  require block.size > 0, has_period(block, size), divides(size, 8 * block.size), 0 < shorter < size
  require covers(primes, 8 * block.size, 8 * block.size + 1)
  require every prime in primes { not can_shorten(block, size, prime) }
  claim not has_period(block, shorter)
  decreases shorter

  if not has_period(block, shorter) { return }
  if size % shorter == 0 {
    divides_through(size / shorter, size, 8 * block.size)
    prove every prime in primes { not divides(prime, size / shorter) } by {
      shortens_by_factor(block, shorter, size / shorter, prime)
    }
  } else {
    prove every at in 0..8 * block.size {
      bit_at(block, at + size % shorter) == bit_at(block, at)
    } by {
      repeats_each_period(block, shorter, at + size % shorter, size / shorter)
    }

    is_shortest(block, size, primes, size % shorter)
  }
}
