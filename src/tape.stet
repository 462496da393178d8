// A string of bits that grows at its end, with the first bit lowest.

pub type Tape {
  pub readonly words: List<u32>,
  pub readonly size: Size = 0,
  last: u64 = 0,  // the bits in the word at the end
}
  claim @size / 32 < @words.size and @last == @words[@size / 32] and @last >> (@size % 32) == 0

pub spec fn Tape.has(self, at: Int) -> Bool {
  0 <= at < @size and has_bit32(@words[at / 32], at % 32)
}

// Makes a tape with room for so many bits.
pub fn Tape.new(room: Size) -> Tape { Tape { words: List.filled(room / 32 + 2, u32(0)) } }

// Adds the lowest `count` bits of a word.
pub inline fn Tape.add(edit self, word: u32, count: Int) {
  require 0 <= count <= 32
  claim @size == old @size + count
  claim every at in 0..@size {
    @has(at) == if at < old @size { (old self).has(at) } else { has_bit32(word, at - old @size) }
  }

  (at, used) = (@size >> 5, @size & 31)
  both = @last | ((u64(word) & ((u64(1) << count) - 1)) << used)
  proof bits_are_joined(@last, used, word, count, both)
  (@words[at], @words[at + 1]) = (u32(both & 0xffff_ffff), u32(both >> 32))
  @last = both >> ((used + count) & 32)
  @size += count
}

pub fn Tape.add_run(edit self, is_one: Bool, size: Size) {
  for at in 0..size by 32 {
    @add(if is_one { u32.max_value() } else { 0 }, min(size - at, 32))
  }
}

// Adds `size` bits of another tape, from `start` on.
pub inline fn Tape.add_from(edit self, other: Tape, start: Size, size: Size) {
  for at in start..start + size by 32 {
    both = u64(other.words[at >> 5]) | (u64(other.words[(at >> 5) + 1]) << 32)
    @add(u32.wrap(both >> (at & 31)), min(start + size - at, 32))
  }
}

// What `add` does to the bits of a pair of words.
pub proof fn bits_are_joined(last: u64, used: Int, word: u32, count: Int, both: u64) {
  require 0 <= used < 32, 0 <= count <= 32, last >> used == 0
  require both == last | ((u64(word) & ((u64(1) << count) - 1)) << used)

  spec (low, high) = (u32(both & 0xffff_ffff), u32(both >> 32))
  claim both >> ((used + count) & 32) == if used + count < 32 { low } else { high } by bits
  claim (both >> ((used + count) & 32)) >> ((used + count) % 32) == 0 by bits
  claim every k in 0..32 {
    if k < used { has_bit32(low, k) == has_bit(last, k) }
  } by bits

  claim every k in 0..32 {
    if used <= k < used + count { has_bit32(low, k) == has_bit32(word, k - used) }
  } by bits

  claim every k in 0..32 {
    if 32 + k < used + count { has_bit32(high, k) == has_bit32(word, 32 + k - used) }
  } by bits
}
