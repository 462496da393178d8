// Goes through a circle's patterns from short to long, to send their counts or to receive them.
//
// Only a *fork* is visited, which is a pattern that's followed sometimes by 0 and sometimes by 1.
// Each fork is the place where two neighboring rows of the sorted rotations part, so a circle has
// one fork fewer than it has bits. A fork without its first bit is a fork too, so each length's
// forks are found by putting a bit in front of the last length's.
import ./column { Column, Draft, Stretch }
import ./counts { Count, Margins }

// A count that has to be written, of the pattern 0w0 that's `length` bits long.
pub type Choice { pub readonly margins: Margins, pub readonly length: Size }
  // A count with only one possible value is never put to the coder.
  claim @margins.bounds().low < @margins.bounds().high

pub fn Choice.of(margins: Margins, length: Size) -> Choice? {
  claim (result is not none) == (margins.bounds().low < margins.bounds().high)

  if margins.leaves_choice() { Choice { margins, length } } else { none }
}

// The rows that begin with w. Those that go on with 0 are start..split, and the rest split..end.
data Fork { start: u32, split: u32, end: u32 }

// The forks of the next length, by their first bit. Both lists are in the order of the rows.
data Longer { after_zero: List<Fork> = [], after_one: List<Fork> = [] }

// How many forks ahead to ask for the part of the column that will be needed.
const lookahead = 12

// Goes through a column's counts a length at a time. `length` is the one that it sent last.
pub type Sender {
  column: read Column,
  forks: List<Fork>,
  longer: Longer,
  pub readonly length: Size,
}

pub fn Sender.new(column: Column) -> Sender {
  Sender { column, forks: first_forks(column), longer: Longer {}, length: 1 }
}

pub fn Sender.is_done(self) -> Bool { @forks.is_empty() }

// Calls `write` with each count of the next length that the decoder can't work out. Returns how
// many forks it visited.
pub fn Sender.send_length(edit self, write: fn(Choice, Count)) -> Size {
  @length += 1
  for at, fork in @forks {
    if at + lookahead < @forks.size { @column.prefetch(@forks[at + lookahead].split) }
    (above, margins) = look_up(@column, fork)
    count = @column.zeros_above(fork.split) - above
    if Choice.of(margins, @length) is some(choice) { write(choice, count) }
    @longer.add(fork, @column.zeros, above, margins, count)
  }

  visited = @forks.size
  @longer.move_to(edit @forks)
  visited
}

// Rebuilds a column from the counts that `read` gives, which must lie within their bounds. Returns
// none if they leave some rows tied, which a Circle's rotations never are.
pub fn receive<E>(size: Count, zeros: Count, read: fn(Choice) -> Count fails E) -> Column? {
  var draft = Draft.new(size, zeros), visited = 0
  var forks = first_forks(draft.column), longer = Longer {}, length = 2
  while not forks.is_empty() {
    for at, fork in forks {
      if at + lookahead < forks.size { draft.column.prefetch(forks[at + lookahead].split) }

      // A fork's first and last rows are where shorter forks split, so the draft knows them.
      (above, margins) = look_up(draft.column, fork)
      count = if Choice.of(margins, length) is some(choice) {
        read(choice)
      } else {
        margins.bounds().low
      }

      upper = Stretch { rows: margins.zero_after, zeros: count }
      lower = Stretch { rows: margins.total - upper.rows, zeros: margins.zero_before - count }
      draft.learn(fork.split, above + count, upper, lower)
      longer.add(fork, zeros, above, margins, count)
    }

    visited += forks.size
    longer.move_to(edit forks)
    length += 1
  }

  if visited == size - 1 { draft.finish() } else { none }
}

// The empty pattern is a fork, unless all the bits are the same.
fn first_forks(column: Column) -> List<Fork> {
  if column.zeros == 0 or column.zeros == column.size { return [] }
  [Fork { start: 0, split: u32(column.zeros), end: u32(column.size) }]
}

// Returns the number of zeros above a fork's rows, and its margins.
inline fn look_up(column: Column, fork: Fork) -> (Int, Margins) {
  above = column.zeros_above(fork.start)
  margins = Margins {
    total: fork.end - fork.start,
    zero_before: column.zeros_above(fork.end) - above,
    zero_after: fork.split - fork.start,
  }

  (above, margins)
}

// Adds whichever of 0w and 1w are forks, where `count` is the count of 0w0.
inline fn Longer.add(
  edit self,
  fork: Fork,
  zeros: Count,
  above: Int,
  margins: Margins,
  count: Int,
) {
  zero = Fork {
    start: u32(above),
    split: u32(above + count),
    end: u32(above + margins.zero_before),
  }

  if zero.start < zero.split < zero.end { @after_zero.push(zero) }

  // The rows that don't step back by a 0 step back by a 1, to below all those that begin with 0.
  one = Fork {
    start: u32(zeros) + fork.start - zero.start,
    split: u32(zeros) + fork.split - zero.split,
    end: u32(zeros) + fork.end - zero.end,
  }

  if one.start < one.split < one.end { @after_one.push(one) }
}

fn Longer.move_to(edit self, edit forks: List<Fork>) {
  swap(edit forks, edit @after_zero)
  forks.extend(@after_one)
  @after_zero.clear()
  @after_one.clear()
}
