// A binary range coder, which spends a fraction of a bit on an answer that was expected.
import ./counts { Bounds, Count }

// The chance of a yes, out of 65,536.
pub type Chance = Int where 1 <= it < 1 << 16

// One side of the stream. Code that asks its questions through this works in both directions, so
// the decoder can't come to ask different ones.
pub trait Coder {
  // The encoder writes `answer` and returns it. The decoder ignores it, and returns the one it
  // reads.
  ask(edit self, chance: Chance, answer: Bool) -> Bool

  // Whether a decoder has read past the end of its stream.
  has_run_out(self) -> Bool
}

// A byte is shifted out whenever the range falls below this.
const min_range = 1 << 24
const full_range = u32.max_value()

inline fn share(range: u32, chance: Chance) -> u32 { u32((Int(range) * chance) >> 16) }

pub type Encoder { bytes: List<u8>, low: u64, range: u32 }

pub fn Encoder.new() -> Encoder { Encoder { bytes: [], low: 0, range: full_range } }

pub Encoder is Coder {
  inline fn ask(edit self, chance: Chance, answer: Bool) -> Bool {
    yes = share(@range, chance)
    @low += if answer { 0 } else { u64(yes) }
    @range = if answer { yes } else { @range - yes }
    while @range < min_range {
      @shift_out()
      @range <<= 8
    }

    answer
  }

  inline fn has_run_out(self) -> Bool { false }
}

fn Encoder.shift_out(edit self) {
  if @low > full_range {
    for edit byte in reverse @bytes {
      byte = byte +% 1
      if byte != 0 { break }
    }
  }

  @bytes.push(u8.wrap(@low >> 24))
  @low = (@low & 0xff_ffff) << 8
}

// How much has been written so far. `finish` adds from 24 to 32 bits.
pub fn Encoder.bits_spent(self) -> F64 {
  F64(8 * @bytes.size) + (F64(full_range) / F64(@range)).log2()
}

pub fn Encoder.finish(take self) -> List<u8> {
  var encoder = self
  for _ in 0..4 { encoder.shift_out() }
  encoder.bytes
}

// `offset` is how far the stream's number lies above the bottom of the range.
pub type Decoder { bytes: [u8], position: Size, offset: u32, range: u32 }

// Returns none if no encoder's stream starts this way.
pub fn Decoder.of(bytes: [u8]) -> Decoder? {
  offset = try bytes.be32(0)
  if offset == full_range { return none }
  Decoder { bytes, position: 4, offset, range: full_range }
}

pub Decoder is Coder {
  inline fn ask(edit self, chance: Chance, _answer: Bool) -> Bool {
    yes = share(@range, chance)
    answer = @offset < yes
    @offset -= if answer { 0 } else { yes }
    @range = if answer { yes } else { @range - yes }
    while @range < min_range {
      // Past the end this reads zeros, and `has_run_out` tells the caller.
      @offset = (@offset << 8) | u32(@bytes.get(@position) else 0)
      @position += 1
      @range <<= 8
    }

    answer
  }

  inline fn has_run_out(self) -> Bool { @position > @bytes.size }
}

// Whether the bytes are exactly what an encoder writes for the answers that have been read.
pub fn Decoder.is_finished(self) -> Bool { @position == @bytes.size and @offset == 0 }

// Codes a value that's as likely as any other within its bounds.
pub fn uniform<C: Coder>(edit coder: C, bounds: Bounds, value: Int) -> Count {
  claim bounds.low <= result <= bounds.high
  claim if bounds.low == bounds.high { identical(coder, old coder) }

  var low = bounds.low, high = bounds.high
  while low < high {
    values = high - low + 1
    middle = low + values / 2
    if coder.ask(((values / 2) << 16) / values, value < middle) {
      high = middle - 1
    } else {
      low = middle
    }
  }

  low
}
