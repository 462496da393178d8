// Why going through the forks works, whatever the counts are. This is only for proofs.
//
// The rows are *cut* wherever two neighbors begin with different patterns of some length. A fork of
// that length is a gap between two cuts, and makes a new cut in it. Putting a bit in front of the
// cuts so far gives just those of the next length. So each fork's first and last rows are already
// known when it's visited, and no row is cut twice.
//
// With phases, each column has its own levels, and putting a bit in front leads from one column's
// cuts to another's. Without them, a level leads to itself.
import ./column { Column, run_is_settled, settled_alike }

// Three rows, or the zeros above each.
pub spec data Split { start: Int, middle: Int, end: Int }

pub spec fn Split.parts(self) -> Bool { @start < @middle < @end }

pub spec fn are_in_order(forks: [Split]) -> Bool {
  every j in 0..forks.size {
    every i in 0..j { forks[i].end <= forks[j].start }
  }
}

// A visit to a fork.
pub spec data Step { rows: Split, zeros: Split }

// Whether its pattern follows both bits, so that its count has to be written.
pub spec fn Step.is_mixed(self) -> Bool { 0 < @zeros.end - @zeros.start < @rows.end - @rows.start }

// Whether its count is within its bounds.
pub spec fn Step.is_allowed(self) -> Bool {
  0 <= @zeros.middle - @zeros.start <= @rows.middle - @rows.start
    and 0 <= @zeros.end - @zeros.middle <= @rows.end - @rows.middle
}

// Whether a column agrees with it about its first and last rows.
pub spec fn Step.fits(self, column: Column) -> Bool {
  @rows.parts()
    and 0 <= @zeros.start <= @rows.start
    and @zeros.end <= column.zeros
    and @rows.end <= column.size
    and @zeros.start == column.rank(@rows.start)
    and @zeros.end == column.rank(@rows.end)
    and 0 <= @zeros.end - @zeros.start <= @rows.end - @rows.start
}

// Whether a column agrees with its count too.
pub spec fn Step.is_true(self, column: Column) -> Bool {
  @fits(column)
    and @zeros.middle == column.rank(@rows.middle)
    and column.is_settled(@rows.start, @rows.middle)
    and column.is_settled(@rows.middle, @rows.end)
}

// Where a cut goes when a bit is put in front. The circle has `all_zeros`, and `zeros` are above
// it.
pub spec fn moved(bit: Int, all_zeros: Int, row: Int, zeros: Int) -> Int {
  if bit == 0 { zeros } else { all_zeros + row - zeros }
}

// The rows of 0w or 1w.
pub spec fn Step.longer(self, bit: Int, all_zeros: Int) -> Split {
  Split {
    start: moved(bit, all_zeros, @rows.start, @zeros.start),
    middle: moved(bit, all_zeros, @rows.middle, @zeros.middle),
    end: moved(bit, all_zeros, @rows.end, @zeros.end),
  }
}

pub spec fn rows_of(steps: [Step]) -> [Split] {
  opaque

  claim result.size == steps.size and every i in 0..steps.size { result[i] == steps[i].rows }

  steps.map(step => step.rows)
}

pub spec fn forks_among(splits: [Split]) -> [Split] {
  claim result.size <= splits.size
  decreases splits.size

  last = splits.last() else return []
  forks_among(splits[..splits.size - 1]) + if last.parts() { [last] } else { [] }
}

pub spec fn all_longer(steps: [Step], bit: Int, all_zeros: Int) -> [Split] {
  opaque

  claim result.size == steps.size
  claim every i in 0..steps.size { result[i] == steps[i].longer(bit, all_zeros) }

  steps.map(step => step.longer(bit, all_zeros))
}

// The next length's forks that begin with a bit.
pub spec fn longer_forks(steps: [Step], bit: Int, all_zeros: Int) -> [Split] {
  forks_among(all_longer(steps, bit, all_zeros))
}

pub spec fn mixed_among(steps: [Step]) -> [Step] {
  decreases steps.size

  last = steps.last() else return []
  mixed_among(steps[..steps.size - 1]) + if last.is_mixed() { [last] } else { [] }
}

// Whether two columns are the same wherever there's none of some steps.
pub spec fn spares(steps: [Step], before: Column, now: Column) -> Bool {
  now.size == before.size and now.zeros == before.zeros and every end in 0..before.size + 1 {
    every start in 0..end + 1 {
      if avoids(steps, start, end) { now.matches(before, start, end) }
    }
  }
}

pub spec fn avoids(steps: [Step], start: Int, end: Int) -> Bool {
  every step in steps { end <= step.rows.start or step.rows.end <= start }
}

// One length's work. `column` is as it was when that began, and `done` has the visits so far. A
// sender's column `is_given`, and never changes.
pub spec data Level {
  column: Column,
  is_given: Bool,
  cuts: List<Int>,
  forks: List<Split>,
  done: List<Step>,
}

// The first `zeros` rows begin with 0.
pub spec fn Level.first(column: Column, zeros: Int, is_given: Bool) -> Level {
  root = Split { start: 0, middle: zeros, end: column.size }
  forks: List<Split> = if root.parts() { [root] } else { [] }
  Level { column, is_given, cuts: [0, column.size], forks, done: [] }
}

pub spec fn Level.after(self, steps: [Step]) -> Level { Level { ..self, done: @done + steps } }

// The forks that are still to be visited.
pub spec fn Level.left(self) -> [Split] { @forks[min(@done.size, @forks.size)..] }

pub spec fn Level.longer(self, bit: Int) -> [Split] { longer_forks(@done, bit, @column.zeros) }

// The next length's level, whose forks come from the level that leads to this one.
pub spec fn Level.next_from(self, column: Column, source: Level) -> Level {
  Level { ..self, column, cuts: @next_cuts(), forks: source.longer(0) + source.longer(1), done: [] }
}

pub spec fn Level.next(self, column: Column) -> Level { @next_from(column, self) }

spec fn Level.next_cuts(self) -> [Int] { @cuts + @forks.map(fork => fork.middle) }

spec fn is_gap(cuts: [Int], start: Int, end: Int) -> Bool {
  start < end
    and cuts.has(start)
    and cuts.has(end)
    and every cut in cuts { cut <= start or end <= cut }
}

spec fn rises(column: Column, a: Int, b: Int) -> Bool {
  a > b or 0 <= column.rank(b) - column.rank(a) <= b - a
}

// Whether some rows are cuts of a column, with none twice.
spec fn are_cuts(cuts: [Int], column: Column) -> Bool {
  cuts.all_distinct(cut => cut)
    and cuts.has(0)
    and cuts.has(column.size)
    and column.rank(0) == 0
    and column.rank(column.size) == column.zeros
    and (every cut in cuts { 0 <= cut <= column.size })
    and every a in cuts {
      every b in cuts { rises(column, a, b) }
    }
}

spec fn are_forks(forks: [Split], cuts: [Int]) -> Bool {
  are_in_order(forks)
    and every fork in forks { fork.parts() and is_gap(cuts, fork.start, fork.end) }
}

spec fn moved_in(column: Column, bit: Int, cut: Int) -> Int {
  moved(bit, column.zeros, cut, column.rank(cut))
}

// Whether putting each bit in front of some cuts gives just the next ones.
spec fn lead_to(cuts: [Int], column: Column, next: [Int]) -> Bool {
  (every cut in cuts {
    next.has(moved_in(column, 0, cut)) and next.has(moved_in(column, 1, cut))
  })
    and every row in next {
      any cut in cuts {
        row == moved_in(column, 0, cut) or row == moved_in(column, 1, cut)
      }
    }
}

pub spec fn Level.leads_to(self, target: Level) -> Bool {
  opaque

  lead_to(@cuts, @column, target.next_cuts())
}

spec fn are_settled(cuts: [Int], column: Column) -> Bool {
  every start in cuts {
    every end in cuts {
      if is_gap(cuts, start, end) { column.is_settled(start, end) }
    }
  }
}

// Whether it's a sound level, and its visits so far have made a column what it is.
pub spec fn Level.is_at(self, column: Column) -> Bool {
  opaque

  claim if result {
    column.size == @column.size
      and column.zeros == @column.zeros
      and column.rank(0) == 0
      and @done.size <= @forks.size
      and are_in_order(@forks)
  }

  are_cuts(@cuts, @column)
    and are_forks(@forks, @cuts)
    and column.size == @column.size
    and column.zeros == @column.zeros
    and (every cut in @cuts { column.rank(cut) == @column.rank(cut) })
    and are_settled(@cuts, column)
    and @done.size <= @forks.size
    and every i, step in @done { step.rows == @forks[i] and step.is_true(column) }
}

// A visit to one of its forks, with any count.
pub spec fn Level.step(self, fork: Split, count: Int) -> Step {
  above = @column.rank(fork.start)
  Step {
    rows: fork,
    zeros: Split { start: above, middle: above + count, end: @column.rank(fork.end) },
  }
}

// Whether it's such a visit, with the only count that's possible unless it's mixed.
pub spec fn Level.has_step(self, step: Step) -> Bool {
  count = step.zeros.middle - step.zeros.start
  step == @step(step.rows, count)
    and (step.is_mixed()
      or count == min(step.zeros.end - step.zeros.start, step.rows.middle - step.rows.start))
}

// The first level of a column, which another column with so many zeros leads to.
pub proof fn first_is_sound(column: Column, zeros: Int, is_given: Bool) {
  require column.size > 0, column.is_settled(0, column.size)
  require column.rank(0) == 0, column.rank(column.size) == column.zeros
  claim Level.first(column, zeros, is_given).is_at(column)
}

pub proof fn first_leads_on(source: Level, column: Column, is_given: Bool) {
  require source.is_at(source.column),
    source.cuts == [0, column.size],
    source.column.size == column.size
  claim source.leads_to(Level.first(column, source.column.zeros, is_given))
}

pub proof fn fork_fits(level: Level, column: Column, fork: Split) {
  require level.is_at(column), level.forks.has(fork)
  claim level.step(fork, 0).fits(column) and column.is_settled(fork.start, fork.end)

  prove is_gap(level.cuts, fork.start, fork.end)
  prove rises(level.column, 0, fork.start) and rises(level.column, fork.end, column.size)
}

proof fn next_cuts_are(level: Level, row: Int) {
  claim level.next_cuts().has(row)
    == (level.cuts.has(row) or any fork in level.forks { fork.middle == row })
}

proof fn next_cuts_are_distinct(level: Level, column: Column) {
  require level.is_at(column)
  claim level.next_cuts().all_distinct(cut => cut)
  claim every cut in level.next_cuts() { 0 <= cut <= column.size }
}

// This length's forks and all the shorter ones are fewer than the rows.
pub proof fn forks_are_few(level: Level, column: Column) {
  require level.is_at(column)
  claim level.cuts.size - 2 + level.forks.size < column.size

  pigeonhole_in_range(level.next_cuts(), cut => cut, 0, column.size + 1)
}

// Once every row has been cut, nothing is left to learn.
pub proof fn all_cut_is_whole(level: Level, column: Column) {
  require level.is_at(column), level.cuts.size == column.size + 1
  claim column.is_whole()

  pigeonhole_in_range(level.cuts, cut => cut, 0, column.size + 1)
  prove every row in 0..column.size { column.is_settled(row, row + 1) } by {
    prove is_gap(level.cuts, row, row + 1)
  }

  rows_are_settled(column)
}

pub proof fn rows_are_settled(column: Column) {
  require column.rank(0) == 0, column.rank(column.size) == column.zeros
  require every row in 0..column.size { column.is_settled(row, row + 1) }
  claim column.is_whole()
}

pub proof fn mixed_are_among(steps: [Step]) {
  claim every step in mixed_among(steps) { step.is_mixed() and steps.has(step) }
  claim every step in steps { not step.is_mixed() or mixed_among(steps).has(step) }
  claim not are_in_order(rows_of(steps)) or are_in_order(rows_of(mixed_among(steps)))
  decreases steps.size

  if steps.last() is some(last) {
    earlier = steps[..steps.size - 1]
    mixed_are_among(earlier)
  }
}

// Learning the counts of the next few forks moves a level on.
pub proof fn advances(level: Level, before: Column, now: Column, steps: [Step]) {
  spec mixed = mixed_among(steps)

  require level.is_at(before), rows_of(steps).is_prefix_of(level.left())
  require every step in steps { level.has_step(step) }
  require spares(mixed, before, now), every step in mixed { step.is_true(now) }

  claim level.after(steps).is_at(now)

  mixed_are_among(steps)
  first = level.done.size
  prove every i in 0..steps.size { steps[i].rows == level.forks[first + i] }

  prove every cut in level.cuts { now.rank(cut) == before.rank(cut) } by {
    prove avoids(mixed, cut, cut)
  }

  prove are_settled(level.cuts, now) by {
    prove every start in level.cuts {
      every end in level.cuts {
        if is_gap(level.cuts, start, end) { now.is_settled(start, end) }
      }
    } by {
      gap_stays_settled(level.cuts, before, now, mixed, start, end)
    }
  }

  prove every i in 0..first { level.done[i].is_true(now) } by {
    Split { start, middle, end } = level.done[i].rows
    prove avoids(mixed, start, middle) and avoids(mixed, middle, end)
    settled_alike(now, before, start, middle)
  }

  prove every step in steps { step.is_true(now) } by {
    if not step.is_mixed() {
      fork_fits(level, before, step.rows)
      prove is_gap(level.cuts, step.rows.start, step.rows.end)
      run_is_settled(now, step.rows.start, step.rows.middle, step.rows.end)
    }
  }
}

proof fn gap_stays_settled(
  cuts: [Int],
  before: Column,
  now: Column,
  mixed: [Step],
  start: Int,
  end: Int,
) {
  require is_gap(cuts, start, end), 0 <= start, end <= before.size, before.is_settled(start, end)
  require spares(mixed, before, now)
  require every step in mixed {
    step.is_mixed() and step.is_true(now) and is_gap(cuts, step.rows.start, step.rows.end)
  }

  claim now.is_settled(start, end)

  if avoids(mixed, start, end) {
    settled_alike(now, before, start, end)
  } else {
    prove any step in mixed { step.rows.start == start and step.rows.end == end }
  }
}

pub proof fn forks_join(a: [Split], b: [Split]) {
  claim forks_among(a + b) == forks_among(a) + forks_among(b)
  decreases b.size

  if b.size > 0 { forks_join(a, b[..b.size - 1]) }
}

pub proof fn longer_forks_join(a: [Step], b: [Step], bit: Int, all_zeros: Int) {
  claim longer_forks(a + b, bit, all_zeros)
    == longer_forks(a, bit, all_zeros) + longer_forks(b, bit, all_zeros)

  forks_join(all_longer(a, bit, all_zeros), all_longer(b, bit, all_zeros))
}

proof fn forks_are_among(splits: [Split]) {
  claim every fork in forks_among(splits) { fork.parts() and splits.has(fork) }
  claim every split in splits { not split.parts() or forks_among(splits).has(split) }
  claim not are_in_order(splits) or are_in_order(forks_among(splits))
  decreases splits.size

  if splits.last() is some(last) {
    earlier = splits[..splits.size - 1]
    forks_are_among(earlier)
  }
}

// A level whose forks have all been visited.
pub spec fn Level.is_over(self, column: Column) -> Bool {
  @is_at(column) and @done.size == @forks.size
}

proof fn step_is_in_gap(level: Level, column: Column, step: Step) {
  require level.is_over(column), level.done.has(step)
  claim step.is_true(column) and step.is_allowed() and level.forks.has(step.rows)
  claim is_gap(level.cuts, step.rows.start, step.rows.end)
}

proof fn next_cuts_have_steps(level: Level, column: Column, row: Int) {
  require level.is_over(column)
  claim level.next_cuts().has(row)
    == (level.cuts.has(row) or any step in level.done { step.rows.middle == row })
}

proof fn old_cuts_rise(level: Level, column: Column, a: Int, b: Int) {
  require level.is_at(column), level.cuts.has(a), level.cuts.has(b)
  claim rises(column, a, b)

  prove rises(level.column, a, b)
}

// From an old cut to any new one, and back.
proof fn mixed_cuts_rise(level: Level, column: Column, cut: Int, row: Int) {
  require level.is_over(column), level.cuts.has(cut), level.next_cuts().has(row)
  claim rises(column, cut, row) and rises(column, row, cut)

  next_cuts_have_steps(level, column, row)

  // Old cuts rise already.
  if level.cuts.has(row) { return }
  if level.done.first_where(step => step.rows.middle == row) is some(step) {
    step_is_in_gap(level, column, step)
    old_cuts_rise(level, column, cut, step.rows.start)
    old_cuts_rise(level, column, step.rows.end, cut)
  }
}

// The only new cut in a fork's gap is its own.
proof fn one_cut_in_gap(level: Level, column: Column, step: Step, row: Int) {
  require level.is_over(column), level.done.has(step), level.next_cuts().has(row)
  claim row <= step.rows.start or row == step.rows.middle or step.rows.end <= row
}

proof fn next_cuts_rise(level: Level, column: Column, a: Int, b: Int) {
  require level.is_over(column), level.next_cuts().has(a), level.next_cuts().has(b)
  claim rises(column, a, b)

  next_cuts_have_steps(level, column, a)
  if level.cuts.has(a) { return }
  if level.done.first_where(step => step.rows.middle == a) is some(step) {
    step_is_in_gap(level, column, step)
    one_cut_in_gap(level, column, step, b)
    mixed_cuts_rise(level, column, step.rows.end, b)
  }
}

proof fn next_gap_is_settled(level: Level, column: Column, start: Int, end: Int) {
  require level.is_over(column), is_gap(level.next_cuts(), start, end)
  claim column.is_settled(start, end)

  next_cuts_have_steps(level, column, start)
  if level.done.first_where(step => step.rows.middle == start) is some(step) {
    step_is_in_gap(level, column, step)
    one_cut_in_gap(level, column, step, end)
  } else if level.done.first_where(step => step.rows.middle == end) is some(step) {
    step_is_in_gap(level, column, step)
  } else {
    prove is_gap(level.cuts, start, end)
  }
}

// With a bit in front, a fork's gap is a gap between the next cuts.
proof fn longer_is_in_gap(level: Level, column: Column, step: Step, bit: Int, target: Level) {
  spec (start, end) = (step.longer(bit, column.zeros).start, step.longer(bit, column.zeros).end)

  require level.is_over(column), level.leads_to(target), level.done.has(step), 0 <= bit <= 1

  claim target.next_cuts().has(start) and target.next_cuts().has(end)
  claim every row in target.next_cuts() { row <= start or end <= row }
  claim if bit == 0 { end <= column.zeros } else { column.zeros <= start }

  step_is_in_gap(level, column, step)
  prove every cut in level.cuts {
    (zero, one) = (moved_in(level.column, 0, cut), moved_in(level.column, 1, cut))
    (zero <= start or end <= zero) and (one <= start or end <= one)
  } by {
    old_cuts_rise(level, column, cut, step.rows.start)
    old_cuts_rise(level, column, step.rows.end, cut)
    old_cuts_rise(level, column, 0, cut)
    old_cuts_rise(level, column, cut, column.size)
  }
}

proof fn longer_are_forks(level: Level, column: Column, bit: Int, target: Level) {
  require level.is_over(column), level.leads_to(target), 0 <= bit <= 1
  claim are_forks(level.longer(bit), target.next_cuts())
  claim every fork in level.longer(bit) {
    (if bit == 0 { fork.end <= column.zeros } else { column.zeros <= fork.start })
      and any step in level.done { fork == step.longer(bit, column.zeros) }
  }

  claim every step in level.done {
    longer = step.longer(bit, column.zeros)
    not longer.parts() or level.longer(bit).has(longer)
  }

  all = all_longer(level.done, bit, column.zeros)
  prove every j in 0..all.size {
    every i in 0..j { all[i].end <= all[j].start }
  } by {
    step_is_in_gap(level, column, level.done[i])
    old_cuts_rise(level, column, level.done[i].rows.end, level.done[j].rows.start)
  }

  forks_are_among(all)

  prove every i in 0..all.size {
    (not all[i].parts() or is_gap(target.next_cuts(), all[i].start, all[i].end))
      and if bit == 0 { all[i].end <= column.zeros } else { column.zeros <= all[i].start }
  } by {
    longer_is_in_gap(level, column, level.done[i], bit, target)
  }
}

// The target's cuts once the forks that a level has led to have made theirs.
spec fn Level.later_cuts(self, target: Level) -> [Int] {
  target.next_from(target.column, self).next_cuts()
}

proof fn next_cut_leads_on(level: Level, column: Column, cut: Int, bit: Int, target: Level) {
  require level.is_over(column), level.leads_to(target), level.next_cuts().has(cut), 0 <= bit <= 1
  claim level.later_cuts(target).has(moved_in(column, bit, cut))

  next_cuts_have_steps(level, column, cut)
  next_cuts_are(target.next_from(target.column, level), moved_in(column, bit, cut))
  if level.cuts.has(cut) {
    prove moved_in(column, bit, cut) == moved_in(level.column, bit, cut)
  } else if level.done.first_where(step => step.rows.middle == cut) is some(step) {
    step_is_in_gap(level, column, step)
    longer_is_in_gap(level, column, step, bit, target)
    longer_are_forks(level, column, bit, target)
    longer = step.longer(bit, column.zeros)
    prove longer.middle == moved_in(column, bit, cut)
  }
}

proof fn later_cut_is_led_to(level: Level, column: Column, row: Int, target: Level) {
  spec next = target.next_from(target.column, level)

  require level.is_over(column), level.leads_to(target), level.later_cuts(target).has(row)

  claim any cut in level.next_cuts() {
    row == moved_in(column, 0, cut) or row == moved_in(column, 1, cut)
  }

  if next.cuts.has(row) { return }
  if next.forks.first_where(fork => fork.middle == row) is some(fork) {
    bit = Int(not level.longer(0).has(fork))
    longer_are_forks(level, column, bit, target)
    if level.done.first_where(step => fork == step.longer(bit, column.zeros)) is some(step) {
      step_is_in_gap(level, column, step)
      next_cuts_have_steps(level, column, step.rows.middle)
    }
  }
}

pub proof fn next_from_is_sound(
  level: Level,
  column: Column,
  source: Level,
  source_column: Column,
) {
  spec next = level.next_from(column, source)

  require level.is_over(column), source.is_over(source_column), source.leads_to(level)

  claim next.is_at(column) and next.cuts.size == level.cuts.size + level.forks.size

  next_cuts_are_distinct(level, column)
  prove every a in next.cuts {
    every b in next.cuts { rises(column, a, b) }
  } by {
    next_cuts_rise(level, column, a, b)
  }

  longer_are_forks(source, source_column, 0, level)
  longer_are_forks(source, source_column, 1, level)
  prove every start in next.cuts {
    every end in next.cuts {
      if is_gap(next.cuts, start, end) { column.is_settled(start, end) }
    }
  } by {
    next_gap_is_settled(level, column, start, end)
  }
}

// A level's next one leads to its target's.
pub proof fn next_leads_on(
  level: Level,
  column: Column,
  source: Level,
  target: Level,
  target_column: Column,
) {
  require level.is_over(column), level.leads_to(target)
  claim level.next_from(column, source).leads_to(target.next_from(target_column, level))

  later = level.later_cuts(target)
  prove every cut in level.next_cuts() {
    later.has(moved_in(column, 0, cut)) and later.has(moved_in(column, 1, cut))
  } by {
    next_cut_leads_on(level, column, cut, 0, target)
  }

  prove every row in later {
    any cut in level.next_cuts() {
      row == moved_in(column, 0, cut) or row == moved_in(column, 1, cut)
    }
  } by {
    later_cut_is_led_to(level, column, row, target)
  }
}

// Both of those, for a level that leads to itself.
pub proof fn next_is_sound(level: Level, done: [Step], column: Column) {
  spec over = level.after(done)
  spec next = over.next(column)

  require level.leads_to(level), over.is_at(column), over.left().is_empty()

  claim next.is_at(column) and next.leads_to(next)
  claim next.cuts.size == level.cuts.size + level.forks.size

  next_from_is_sound(over, column, over, column)
  next_leads_on(over, column, over, over, column)
}
