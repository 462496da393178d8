// The counts that have to be written, one at a time or many together.
import ./counts { Count, Margins }
import ./lanes { Lanes }

// A count that has to be written, of the pattern 0w0 that's `length` bits long.
pub type Choice { pub readonly margins: Margins, pub readonly length: Size }
  // A count with only one possible value is never put to the coder.
  claim @margins.bounds().low < @margins.bounds().high

pub fn Choice.of(margins: Margins, length: Size) -> Choice? {
  claim (result is not none) == (margins.bounds().low < margins.bounds().high)

  if margins.leaves_choice() { Choice { margins, length } } else { none }
}

pub const capacity = 1024

// There's room to store a whole vector at the end.
pub type Numbers = [u32; capacity + lanes.width]

// Choices of one length, with an array for each number. Up to the end of the last vector, the items
// past `size` are zeros.
pub data Choices {
  length: Size,
  size: Size,
  rows: Count = 0,           // No total is more than this.
  has_counts: Bool = false,  // They're an encoder's, and the counts are the true ones.
  totals: Numbers,
  zero_befores: Numbers,
  zero_afters: Numbers,
  counts: Numbers,
  starts: Numbers,  // the first row that begins with w
  aboves: Numbers,  // the zeros above that row
}

pub fn Choices.new() -> Choices {
  zeros = [u32(0); capacity + lanes.width]
  Choices {
    length: 0,
    size: 0,
    totals: zeros,
    zero_befores: zeros,
    zero_afters: zeros,
    counts: zeros,
    starts: zeros,
    aboves: zeros,
  }
}

pub fn Choices.prefetch(self) {
  for at in 0..=@size by lanes.width {
    @totals.prefetch(at)
    @zero_befores.prefetch(at)
    @zero_afters.prefetch(at)
    @counts.prefetch(at)
  }
}

// Returns the first row that begins with w1, for sixteen choices.
pub inline fn Choices.splits_at(self, at: Int) -> Lanes {
  lanes.add(lanes.load(@starts, at), lanes.load(@zero_afters, at))
}

pub inline fn Choices.margins(self, at: Int) -> Margins {
  Margins { total: @totals[at], zero_before: @zero_befores[at], zero_after: @zero_afters[at] }
}

// Carries counts from the encoder to the decoder.
pub trait Channel {
  // The encoder writes `count` and returns it. The decoder ignores it, and returns the one it
  // reads.
  pass(edit self, choice: Choice, count: Count) -> Count

  // The same for each of the choices, whose counts it writes or fills in.
  pass_all(edit self, edit choices: Choices)

  has_run_out(self) -> Bool
}
