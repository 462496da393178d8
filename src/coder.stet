// A binary range coder, which spends a fraction of a bit on an answer that was expected.
must not panic

part proofs/coder

import ./counts { Bounds, Count }

// The chance of a yes, out of 65,536.
pub type Chance = Int where 1 <= it < 1 << 16

// A byte is shifted out whenever the range falls below this.
const min_range = 1 << 24
const full_range = (1 << 32) - 1

// The part of a coder that each answer changes. For the encoder, `point` is the bottom of the
// range. For the decoder, it's how far the stream's number lies above that.
pub type Interval { point: Point, range: Range }

// The encoder's point has one more bit than a range, for a carry.
type Point = Int where 0 <= it < 1 << 33

type Range = Int where 1 <= it <= full_range

pub inline fn Interval.is_narrow(self) -> Bool { @range < min_range }

// One side of the stream. Code that asks its questions through this works in both directions, so
// the decoder can't come to ask different ones.
pub trait Coder {
  spec is_encoder() -> Bool

  // Whether this side could have such an interval.
  spec allows(self, interval: Interval) -> Bool

  // A hot loop keeps a copy of the interval in registers, and puts it back when it's done.
  interval(self) -> Interval
    claim @allows(result) and not result.is_narrow()

  put_back(edit self, interval: Interval)
    proved require @allows(interval) and not interval.is_narrow()

  // The encoder writes `answer` and returns it. The decoder ignores it, and returns the one it
  // reads. If that leaves the interval narrow, it has to be widened before the next answer.
  narrow(self, edit interval: Interval, chance: Chance, answer: Bool) -> Bool
    proved require @allows(interval) and not interval.is_narrow()
    claim @allows(interval)
    claim if Self.is_encoder() { result == answer }

  widen(edit self, narrow: Interval) -> Interval
    proved require @allows(narrow) and narrow.is_narrow()
    claim @allows(result) and not result.is_narrow()

  // Whether a decoder has read past the end of its stream.
  has_run_out(self) -> Bool
}

pub inline fn ask<C: Coder>(edit coder: C, chance: Chance, answer: Bool) -> Bool {
  var interval = coder.interval()
  is_yes = coder.narrow(edit interval, chance, answer)
  if interval.is_narrow() { interval = coder.widen(interval) }
  coder.put_back(interval)
  is_yes
}

inline fn Interval.share(self, chance: Chance) -> Range {
  proved require not @is_narrow()
  claim result == @range * chance / (1 << 16) and result < @range

  (@range * chance) >> 16
}

pub type Encoder { bytes: List<u8>, now: Interval }
  claim @now.point + @now.range <= 1 << 33 and not @now.is_narrow()

pub fn Encoder.new() -> Encoder {
  Encoder { bytes: [], now: Interval { point: 0, range: full_range } }
}

pub Encoder is Coder {
  spec fn is_encoder() -> Bool { true }
  spec fn allows(self, interval: Interval) -> Bool { interval.point + interval.range <= 1 << 33 }

  inline fn interval(self) -> Interval { @now }
  inline fn put_back(edit self, interval: Interval) { @now = interval }

  inline fn narrow(self, edit interval: Interval, chance: Chance, answer: Bool) -> Bool {
    yes = interval.share(chance)
    no = interval.range - yes
    interval = Interval {
      point: interval.point + (if answer { 0 } else { yes }),
      range: if answer { yes } else { no },
    }

    answer
  }

  inline fn widen(edit self, narrow: Interval) -> Interval {
    spec before = span_of(old @bytes, narrow.point, narrow.range)
    claim if before.is_sound() {
      span_of(@bytes, result.point, result.range) == before.widened()
    }

    var point = narrow.point, range = narrow.range
    loop {
      spec now = span_of(@bytes, point, range)

      invariant if before.is_sound() { now.is_sound() and now.widened() == before.widened() }

      point = @shift_out(point)
      range <<= 8
      if range >= min_range { return Interval { point, range } }
    }
  }

  inline fn has_run_out(self) -> Bool { false }
}

// Writes the top byte of the point, and returns the rest.
inline fn Encoder.shift_out(edit self, point: Point) -> Point {
  spec before = span_of(old @bytes, point, 1)
  claim result == point % (1 << 24) * 256 and @bytes.size == old @bytes.size + 1
  claim if before.is_sound() { span_of(@bytes, result, 256) == before.shifted() }

  if @bytes.last() is some(last) {
    // A carry is too hard to predict for a branch, but it seldom goes past one byte.
    sum = Int(last) + (point >> 32)
    @bytes[@bytes.size - 1] = u8.wrap(sum)
    if sum > 255 { carry(edit @bytes[..@bytes.size - 1]) }
  }

  @bytes.push(u8.wrap(point >> 24))
  (point & 0xff_ffff) << 8
}

fn carry(edit bytes: [u8]) {
  claim if big_endian(old bytes) + 1 < pow256(bytes.size) {
    big_endian(bytes) == big_endian(old bytes) + 1
  }

  for at in reverse 0..bytes.size {
    invariant bytes[..at] == (old bytes)[..at]
    invariant big_endian(bytes[at..]) == 0
    invariant big_endian((old bytes)[at..]) + 1 == pow256(bytes.size - at)

    bytes[at] = bytes[at] +% 1
    if bytes[at] != 0 {
      proof big_endian_join(bytes[..at + 1], bytes[at + 1..])
      proof big_endian_join((old bytes)[..at + 1], (old bytes)[at + 1..])
      return
    }

    proof big_endian_join([bytes[at]], bytes[at + 1..])
    proof big_endian_join([(old bytes)[at]], (old bytes)[at + 1..])
  }
}

// How much has been written so far. `finish` adds from 24 to 32 bits.
pub fn Encoder.bits_spent(self) -> F64 {
  F64(8 * @bytes.size) + (F64(full_range) / F64(@now.range)).log2()
}

pub fn Encoder.finish(take self) -> List<u8> {
  spec last = (old self).span()
  claim if last.is_sound() { result.size == last.size and big_endian(result) == last.low }

  var encoder = self, point = encoder.now.point
  for done in 0..4 {
    spec now = span_of(encoder.bytes, point, 1)

    invariant now.size == last.size + done and 0 <= point < 1 << 33
    invariant if last.is_sound() { now.is_sound() and now.low == last.low << (8 * done) }

    point = encoder.shift_out(point)
  }

  encoder.bytes
}

pub type Decoder { bytes: [u8], position: Size, now: Interval }
  claim @now.point < @now.range and not @now.is_narrow()

// Returns none if no encoder's stream starts this way.
pub fn Decoder.of(bytes: [u8]) -> Decoder? {
  point = try bytes.be32(0)
  if point == full_range { return none }
  Decoder { bytes, position: 4, now: Interval { point, range: full_range } }
}

pub Decoder is Coder {
  spec fn is_encoder() -> Bool { false }
  spec fn allows(self, interval: Interval) -> Bool { interval.point < interval.range }

  inline fn interval(self) -> Interval { @now }
  inline fn put_back(edit self, interval: Interval) { @now = interval }

  inline fn narrow(self, edit interval: Interval, chance: Chance, _answer: Bool) -> Bool {
    yes = interval.share(chance)
    (past, no) = (interval.point - yes, interval.range - yes)
    answer = interval.point < yes
    interval = Interval {
      point: if answer { interval.point } else { past },
      range: if answer { yes } else { no },
    }

    answer
  }

  inline fn widen(edit self, narrow: Interval) -> Interval {
    spec before = span_in(old @bytes, old @position, narrow.point, narrow.range)
    claim @bytes == old @bytes
    claim if before.widened().size <= @bytes.size {
      span_in(@bytes, @position, result.point, result.range) == before.widened()
    }

    var point = narrow.point, range = narrow.range
    loop {
      invariant 0 <= point < range < min_range and @bytes == old @bytes
      invariant if before.widened().size <= @bytes.size {
        span_in(@bytes, @position, point, range).widened() == before.widened()
      }

      point = 256 * point + @next_byte()
      range <<= 8
      if range >= min_range { return Interval { point, range } }
    }
  }

  inline fn has_run_out(self) -> Bool { @position > @bytes.size }
}

// Past the end this reads zeros, and `has_run_out` tells the caller.
inline fn Decoder.next_byte(edit self) -> u8 {
  if @position >= @bytes.size {
    @position = @bytes.size + 1
    return 0
  }

  @position += 1
  @bytes[@position - 1]
}

// Whether the bytes are exactly what an encoder writes for the answers that have been read.
pub fn Decoder.is_finished(self) -> Bool { @position == @bytes.size and @now.point == 0 }

// Codes a value that's as likely as any other within its bounds.
pub fn uniform<C: Coder>(edit coder: C, bounds: Bounds, value: Int) -> Count {
  claim bounds.low <= result <= bounds.high
  claim if C.is_encoder() and bounds.low <= value <= bounds.high { result == value }
  claim if bounds.low == bounds.high { identical(coder, old coder) }

  var low = bounds.low, high = bounds.high
  while low < high {
    invariant if C.is_encoder() and bounds.low <= value <= bounds.high { low <= value <= high }

    values = high - low + 1
    middle = low + values / 2
    if ask(edit coder, ((values / 2) << 16) / values, value < middle) {
      high = middle - 1
    } else {
      low = middle
    }
  }

  low
}
