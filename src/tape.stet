// A string of bits that grows at its end, with the first bit lowest.

pub type Tape {
  pub readonly words: List<u32>,
  pub readonly size: Size = 0,
  last: u64 = 0,  // the bits in the word at the end
}

// Makes a tape with room for so many bits.
pub fn Tape.new(room: Size) -> Tape { Tape { words: List.filled(room / 32 + 2, u32(0)) } }

// Adds the lowest `count` bits of a word.
pub inline fn Tape.add(edit self, word: u32, count: Int) {
  require 0 <= count <= 32

  (at, used) = (@size >> 5, @size & 31)
  both = @last | ((u64(word) & ((u64(1) << count) - 1)) << used)
  (@words[at], @words[at + 1]) = (u32(both & 0xffff_ffff), u32(both >> 32))
  @last = both >> ((used + count) & 32)
  @size += count
}

pub fn Tape.add_run(edit self, is_one: Bool, size: Size) {
  for at in 0..size by 32 {
    @add(if is_one { u32.max_value() } else { 0 }, min(size - at, 32))
  }
}

// Adds `size` bits of another tape, from `start` on.
pub inline fn Tape.add_from(edit self, other: Tape, start: Size, size: Size) {
  for at in start..start + size by 32 {
    both = u64(other.words[at >> 5]) | (u64(other.words[(at >> 5) + 1]) << 32)
    @add(u32.wrap(both >> (at & 31)), min(start + size - at, 32))
  }
}
