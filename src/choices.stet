// The counts that have to be written, one at a time or many together.
import ./counts { Count, Margins }
import ./lanes { Lanes, place_of }
import ./levels { Split, Step }

// A count that has to be written, of the pattern 0w0 that's `length` bits long.
pub type Choice { pub readonly margins: Margins, pub readonly length: Size }
  // A count with only one possible value is never put to the coder.
  claim @margins.bounds().low < @margins.bounds().high

pub fn Choice.of(margins: Margins, length: Size) -> Choice? {
  claim (result is not none) == (margins.bounds().low < margins.bounds().high)

  if margins.leaves_choice() { Choice { margins, length } } else { none }
}

pub const capacity = 1024

// There's room to store a whole vector at the end.
pub type Numbers = [u32; capacity + lanes.width]

// Choices of one length, with an array for each number.
pub type Choices {
  pub length: Size,
  pub readonly size: Size = 0,
  pub readonly rows: Count = 0,  // the circle's size
  pub has_counts: Bool = false,  // They're an encoder's, and the counts are the true ones.
  pub readonly totals: Numbers,
  pub readonly zero_befores: Numbers,
  pub readonly zero_afters: Numbers,
  pub counts: Numbers,
  pub readonly starts: Numbers,  // the first row that begins with w
  pub readonly aboves: Numbers,  // the zeros above that row
}
  claim @size <= capacity
  claim every at in 0..@size { @totals[at] <= @rows }

  // A count with only one possible value is never put to the trees.
  claim every at in 0..@size { has_choice(@totals[at], @zero_befores[at], @zero_afters[at]) }

// Whether these are the margins of a table, and leave its count more than one possible value.
pub spec fn has_choice(total: Int, zero_before: Int, zero_after: Int) -> Bool {
  zero_before <= total
    and zero_after <= total
    and max(0, zero_before + zero_after - total) < min(zero_before, zero_after)
}

// Returns a bit for each of sixteen patterns whose count has to be written.
pub inline fn select(total: Lanes, zero_before: Lanes, zero_after: Lanes) -> u64 {
  claim result < 1 << lanes.width
  claim every k in 0..lanes.width {
    has_bit(result, k) == has_choice(total[k], zero_before[k], zero_after[k])
  }

  lanes.select(k => {
    (0 < min(zero_before[k], zero_after[k])) & (max(zero_before[k], zero_after[k]) < total[k])
  })
}

pub fn Choices.new() -> Choices {
  zeros = [u32(0); capacity + lanes.width]
  Choices {
    length: 0,
    totals: zeros,
    zero_befores: zeros,
    zero_afters: zeros,
    counts: zeros,
    starts: zeros,
    aboves: zeros,
  }
}

// Starts again, on a circle that has so many rows.
pub inline fn Choices.clear(edit self, rows: Count) {
  claim @size == 0 and @rows == rows and not @has_counts

  (@size, @rows, @has_counts) = (0, rows, false)
}

// Sixteen patterns, with the same numbers as Choices has.
pub data Patterns {
  total: Lanes,
  zero_before: Lanes,
  zero_after: Lanes,
  start: Lanes,
  above: Lanes,
}

pub spec data Pattern { total: Int, zero_before: Int, zero_after: Int, start: Int, above: Int }

pub spec fn Patterns.at(self, k: Int) -> Pattern {
  require 0 <= k < lanes.width

  Pattern {
    total: @total[k],
    zero_before: @zero_before[k],
    zero_after: @zero_after[k],
    start: @start[k],
    above: @above[k],
  }
}

pub spec fn Choices.pattern(self, at: Int) -> Pattern {
  require 0 <= at < capacity + lanes.width

  Pattern {
    total: @totals[at],
    zero_before: @zero_befores[at],
    zero_after: @zero_afters[at],
    start: @starts[at],
    above: @aboves[at],
  }
}

pub spec fn Pattern.has_choice(self) -> Bool { has_choice(@total, @zero_before, @zero_after) }

// A visit to a pattern, given the count of 0w0.
pub spec fn Pattern.step(self, count: Int) -> Step {
  Step {
    rows: Split { start: @start, middle: @start + @zero_after, end: @start + @total },
    zeros: Split { start: @above, middle: @above + count, end: @above + @zero_before },
  }
}

pub spec fn Choices.steps(self) -> [Step] {
  opaque

  claim result.size == @size
  claim every at in 0..@size { result[at] == @pattern(at).step(@counts[at]) }

  range_list(0, @size).map(at => @pattern(at).step(@counts[at]))
}

// Adds the patterns that leave a choice.
pub inline fn Choices.add(edit self, patterns: Patterns) {
  require @size <= capacity - lanes.width
  proved require every total in patterns.total { total <= @rows }
  spec mask = select(patterns.total, patterns.zero_before, patterns.zero_after)
  claim @rows == old @rows and @has_counts == old @has_counts
  claim @size == old @size + mask.count_ones()
  claim every at in 0..old @size { @pattern(at) == (old self).pattern(at) }
  claim every k in 0..lanes.width {
    if has_bit(mask, k) { @pattern(old @size + place_of(mask, k)) == patterns.at(k) }
  }

  // Often none are selected, but not often enough to predict.
  (at, selected) = (@size, select(patterns.total, patterns.zero_before, patterns.zero_after))
  lanes.pack(edit @totals, at, patterns.total, selected)
  lanes.pack(edit @zero_befores, at, patterns.zero_before, selected)
  lanes.pack(edit @zero_afters, at, patterns.zero_after, selected)
  lanes.pack(edit @starts, at, patterns.start, selected)
  lanes.pack(edit @aboves, at, patterns.above, selected)
  prove every i in at..at + selected.count_ones() {
    @totals[i] <= @rows and has_choice(@totals[i], @zero_befores[i], @zero_afters[i])
  } by {
    lanes.each_place_is_filled(selected, i - at)
  }

  @size = at + selected.count_ones()
}

pub fn Choices.prefetch(self) {
  for at in 0..=@size by lanes.width {
    @totals.prefetch(at)
    @zero_befores.prefetch(at)
    @zero_afters.prefetch(at)
    @counts.prefetch(at)
  }
}

// Returns sixteen items of one of the arrays, with zeros past the last choice.
pub inline fn Choices.lanes_at(self, numbers: Numbers, at: Size) -> Lanes {
  require at < @size
  claim every k in 0..lanes.width {
    result[k] == if at + k < @size { numbers[at + k] } else { 0 }
  }

  (all, left) = (lanes.load(numbers, at), u32(@size - at))
  lanes.of(k => if u32(k) < left { all[k] } else { 0 })
}

// Whether the count at a position is one that its margins allow.
pub spec fn Choices.allows(self, at: Int, count: Int) -> Bool {
  require 0 <= at < @size

  @margins(at).allows(count)
}

// Whether these are the same choices, whatever their counts are.
pub spec fn Choices.are_same(self, other: Choices) -> Bool {
  @size == other.size
    and @rows == other.rows
    and @has_counts == other.has_counts
    and @totals == other.totals
    and @zero_befores == other.zero_befores
    and @zero_afters == other.zero_afters
    and @starts == other.starts
    and @aboves == other.aboves
}

// Whether every count is one that its margins allow.
pub spec fn Choices.are_allowed(self) -> Bool {
  every at in 0..@size { @allows(at, @counts[at]) }
}

// Returns the first row that begins with w1, for sixteen choices.
pub inline fn Choices.splits_at(self, at: Size) -> Lanes {
  require at < @size
  proved require every k in 0..lanes.width {
    at + k >= @size or @starts[at + k] + @zero_afters[at + k] <= counts.max_bits
  }

  claim every k in 0..lanes.width {
    result[k] == if at + k < @size { @starts[at + k] + @zero_afters[at + k] } else { 0 }
  }

  lanes.add(@lanes_at(@starts, at), @lanes_at(@zero_afters, at))
}

pub inline fn Choices.margins(self, at: Int) -> Margins {
  require 0 <= at < @size

  Margins { total: @totals[at], zero_before: @zero_befores[at], zero_after: @zero_afters[at] }
}

// Carries counts from the encoder to the decoder.
pub trait Channel {
  spec is_encoder() -> Bool { false }

  // The encoder writes `count` and returns it. The decoder ignores it, and returns the one it
  // reads.
  pass(edit self, choice: Choice, count: Count) -> Count
    claim choice.margins.allows(result)
    claim if Self.is_encoder() and choice.margins.allows(count) { result == count }

  // The same for each of the choices. It returns false if they had counts, and any has changed.
  pass_all(edit self, edit choices: Choices) -> Bool
    claim choices.are_same(old choices) and choices.are_allowed()
    claim if Self.is_encoder() and (old choices).are_allowed() { result }
    claim if choices.has_counts {
      not result or every at in 0..choices.size { choices.counts[at] == (old choices).counts[at] }
    } else {
      result
    }

  has_run_out(self) -> Bool
}
