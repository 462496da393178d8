// Goes through a circle's patterns from short to long, to send their counts or to receive them.
//
// Only a *fork* is visited, which is a pattern that's followed sometimes by 0 and sometimes by 1.
// Each fork is the place where two neighboring rows of the sorted rotations part, so a circle has
// one fork fewer than it has bits. A fork without its first bit is a fork too, so each length's
// forks are found by putting a bit in front of the last length's.
part advance, crew, strands, proofs/enumerate, proofs/strands

import ./choices { Channel, Choice, Choices, Pattern, capacity }
import ./circle { BlockSize }
import ./column {
  Column, Draft, Lesson, Lessons, Stretch, matches_through, settled_alike, whole_is_settled,
}
import ./counts { Count, Margins }
import ./forks { Fork, Longer, Page, Visits, can_extend, in_pages, on_stack }
import ./lanes
import ./levels {
  Level, Split, Step, are_in_order, avoids, longer_forks, longer_forks_join, mixed_among, rows_of,
  spares,
}
import ./phases { Columns }

// How many forks were visited for the counts of one length, and how many of those were written.
pub data Tally { length: Size, visited: Size, written: Size }

// Puts each count that the decoder can't work out to the channel, and calls `watch` after each
// length.
pub fn send<C: Channel + Owned>(column: Column, edit channel: C, watch: fn(Tally, C)) {
  proved require column.is_whole() and column.size > 0 and C.is_encoder()

  var sender = Sender { column }
  proof whole_is_settled(column, 0, column.size)
  _ = walk(edit sender, edit channel, large, watch)
}

// Rebuilds a column from the channel's counts. Returns none if it runs out, or if they leave some
// rows tied, which a Circle's rotations never are.
pub fn receive<C: Channel>(
  size: Count,
  zeros: Count,
  edit channel: C,
  crew_from: Size = large,
) -> Column? {
  require size == 1 and zeros <= 1 or 0 < zeros < size

  // Whatever the counts are, so long as they're within their bounds.
  claim never panics
  claim terminates
  claim if result is some(column) { column.is_whole() and column.size == size }

  var receiver = Receiver { draft: Draft.new(size, zeros) }
  visited = walk(edit receiver, edit channel, crew_from, (_, _) => {})
  if visited == size - 1 { (take receiver.draft).finish() } else { none }
}

// Both sides go through the forks in the same way, and differ only in how they settle a choice.
trait Side {
  spec is_sender() -> Bool

  // It's right about the first and last rows of each fork, which are where shorter forks split.
  known(self) -> read Column

  // Returns the count of 0w0. There are `above` zeros above the fork.
  settle<C: Channel>(edit self, edit channel: C, fork: Fork, above: Int, choice: Choice) -> Count
    proved require choice.margins.total == fork.total, choice.margins.zero_after == fork.zero_after
    proved require step_of(fork, above, choice, 0).fits(@known())
    proved require not Self.is_sender() or @known().is_whole() and C.is_encoder()
    claim has_learned(
      [step_of(fork, above, choice, result)],
      (old self).known(),
      @known(),
      Self.is_sender(),
    )

  // Many choices are settled by calling these before and after the channel has them. The first
  // returns whether it has found their counts.
  prepare(self, edit choices: Choices) -> Bool
    proved require not choices.has_counts and every step in choices.steps() { step.fits(@known()) }
    proved require not Self.is_sender() or @known().is_whole()
    claim have_same_patterns(choices, old choices) and result == are_fixed(choices)
    claim are_prepared(choices, @known(), Self.is_sender())

  learn(edit self, choices: Choices)
    proved require choices.are_allowed()
    proved require are_in_order(rows_of(choices.steps()))
    proved require every step in choices.steps() { step.fits(@known()) }
    claim if Self.is_sender() {
      @known() == (old self).known()
    } else {
      has_learned(choices.steps(), (old self).known(), @known(), false)
    }
}

type Sender { column: read Column }

Sender is Side {
  spec fn is_sender() -> Bool { true }

  inline fn known(self) -> read Column { @column }

  inline fn settle<C: Channel>(
    edit self,
    edit channel: C,
    fork: Fork,
    above: Int,
    choice: Choice,
  ) -> Count {
    claim never panics

    count = @column.zeros_above(fork.start + fork.zero_after) - above
    proof whole_has_learned([step_of(fork, above, choice, count)], @column)
    if channel.pass(choice, count) != count { panic("a count lies outside its bounds") }
    count
  }

  inline fn prepare(self, edit choices: Choices) -> Bool {
    if choices.size > 0 { find_counts(@column, edit choices) }
    true
  }

  inline fn learn(edit self, _choices: Choices) {}
}

simd fn find_counts(column: Column, edit choices: Choices) {
  proved require column.is_whole() and every step in choices.steps() { step.fits(column) }
  claim never panics
  claim have_same_patterns(choices, old choices) and choices.has_counts

  // Each true count lies within the bounds that the decoder will work out.
  claim are_prepared(choices, column, true)

  lanes.enable()
  prove every i in 0..choices.size { has_true_count(choices.pattern(i), column) } by {
    true_count_is_allowed(choices.pattern(i), choices.steps()[i], column)
  }

  for vector in 0..choices.size.ceil_div(lanes.width) {
    invariant every i in 0..min(vector * lanes.width, choices.size) {
      choices.counts[i] == true_count(choices.pattern(i), column)
    }

    at = vector * lanes.width
    above_split = column.zeros_above_each(choices.splits_at(at))
    above = choices.lanes_at(choices.aboves, at)
    lanes.store(edit choices.counts, at, lanes.subtract(above_split, above))
  }

  choices.has_counts = true
}

type Receiver { draft: Draft }

Receiver is Side {
  spec fn is_sender() -> Bool { false }

  inline fn known(self) -> read Column { @draft.column }

  inline fn settle<C: Channel>(
    edit self,
    edit channel: C,
    fork: Fork,
    above: Int,
    choice: Choice,
  ) -> Count {
    spec before = @draft.column
    count = channel.pass(choice, 0)
    Margins { total, zero_before, zero_after } = choice.margins
    @draft.learn(Lesson {
      row: fork.start + fork.zero_after,
      zeros_above: u32(above + count),
      upper: Stretch { rows: u32(zero_after), zeros: u32(count) },
      lower: Stretch { rows: u32(total - zero_after), zeros: u32(zero_before - count) },
    })

    proof spares_the_rest(step_of(fork, above, choice, count), before, @draft.column)
    count
  }

  inline fn prepare(self, edit choices: Choices) -> Bool { choices.size == 0 }

  inline fn learn(edit self, choices: Choices) {
    if choices.size > 0 { learn_all(edit @draft, choices) }
  }
}

simd fn learn_all(edit draft: Draft, choices: Choices) {
  spec steps = choices.steps()
  proved require choices.are_allowed() and are_in_order(rows_of(steps))
  proved require every step in steps { step.fits(draft.column) }
  claim never panics
  claim has_learned(steps, old draft.column, draft.column, false)

  lanes.enable()
  for vector in 0..choices.size.ceil_div(lanes.width) {
    // The earlier steps have been learned, and the later ones still fit.
    invariant is_learning(steps, vector * lanes.width, old draft.column, draft.column)

    at = vector * lanes.width
    spec before = draft.column
    lessons = lessons_at(choices, at, proof_only(before))
    count = min(choices.size - at, lanes.width)
    draft.learn_each(count, lessons)
    proof learns_more(lessons, steps, at, count, old draft.column, before, draft.column)
  }
}

inline fn lessons_at(choices: Choices, at: Size, column: ProofOnly<Column>) -> Lessons {
  require at < choices.size
  proved require choices.are_allowed() and every step in choices.steps() { step.fits(column) }
  claim every k in 0..lanes.width {
    result.upper_zeros[k] <= result.zeros_above[k] <= counts.max_bits
      and (at + k >= choices.size or is_lesson_of(result.at(k), choices.steps()[at + k]))
  }

  (total, count) = (choices.lanes_at(choices.totals, at), choices.lanes_at(choices.counts, at))
  zero_after = choices.lanes_at(choices.zero_afters, at)
  Lessons {
    row: choices.splits_at(at),
    zeros_above: lanes.add(choices.lanes_at(choices.aboves, at), count),
    upper_rows: zero_after,
    upper_zeros: count,
    lower_rows: lanes.subtract(total, zero_after),
    lower_zeros: lanes.subtract(choices.lanes_at(choices.zero_befores, at), count),
  }
}

// What's been found out about a page of forks. In proofs, `level` is the length that it belongs to,
// and `done` has the visits that the side has learned from so far.
data Scratch { visits: Visits, choices: Choices }

fn Scratch.new() -> Scratch { Scratch { visits: Visits.new(), choices: Choices.new() } }

// Returns whether the counts are known already.
inline fn Scratch.look_up<S: Side>(
  edit self,
  side: S,
  page: Page,
  level: ProofOnly<Level>,
  done: ProofOnly<List<Step>>,
) -> Bool {
  proved require is_on(level, done, side.known(), S.is_sender()) and has_page(level, page)
  claim @is_for(level, page) and result == are_fixed(@choices)

  proof page_fits(level, done, side.known(), page)
  @visits.look_up(side.known(), page, edit @choices)
  proof steps_fit(level, done, side.known(), page, self)
  is_known = side.prepare(edit @choices)
  is_known
}

// Puts the choices to the channel.
inline fn Scratch.pass<C: Channel>(edit self, edit channel: C, length: Size) {
  proved require not @choices.has_counts or C.is_encoder() and @choices.are_allowed()
  claim never panics
  claim @is_passed(old self)

  @choices.length = length
  if @choices.size > 0 and not channel.pass_all(edit @choices) {
    panic("a count lies outside its bounds")
  }
}

inline fn Scratch.teach<S: Side>(
  self,
  edit side: S,
  page: ProofOnly<Page>,
  level: ProofOnly<Level>,
  edit done: ProofOnly<List<Step>>,
) {
  proved require is_on(level, done, side.known(), S.is_sender())
  proved require @is_for(level, page) and @choices.are_allowed()
  proved require page.forks().is_prefix_of(level.after(done).left())
  claim done == old done + @steps(page) and is_on(level, done, side.known(), S.is_sender())

  spec before = side.known()
  proof steps_fit(level, done, before, page, self)
  side.learn(@choices)
  proof if S.is_sender() { whole_has_learned(@choices.steps(), before) }
  proof moves_on(level, done, before, side.known(), @steps(page))
  done = proof_only(done + @steps(page))
}

// `visited` is the forks of all the lengths up to `length`.
data Progress { length: Size = 1, visited: Size = 0 }

// Returns how many forks it visited. It has crews if the circle has at least `crew_from` bits.
fn walk<S: Side, C: Channel>(
  edit side: S,
  edit channel: C,
  crew_from: Size,
  watch: fn(Tally, C),
) -> Size {
  spec first = (old side).known()
  proved require first.size > 0 and first.rank(0) == 0 and first.rank(first.size) == first.zeros
  proved require first.is_settled(0, first.size)
    and (not S.is_sender() or first.is_whole() and C.is_encoder())

  // Fewer patterns are visited than the circle has bits.
  claim result < first.size
  claim side.known().size == first.size and (result < first.size - 1 or side.known().is_whole())

  (size, zeros) = (side.known().size, side.known().zeros)

  // The empty pattern is a fork, unless all the bits are the same.
  if zeros == 0 or zeros == size { return 0 }

  var strand = Strand.new(size, zeros), tools = Tools.new(size >= crew_from), progress = Progress {}
  var level: ProofOnly<Level> = proof_only(Level.first(first, zeros, S.is_sender()))
  proof levels.first_is_sound(first, zeros, S.is_sender())
  proof levels.first_leads_on(level, first, S.is_sender())
  while strand.size > 0 and not channel.has_run_out() {
    invariant begins(level, progress, side.known(), S.is_sender()) and strand.holds(level.forks)
    decreases size - progress.visited

    proof levels.forks_are_few(level, side.known())
    if strand.has_few() {
      walk_few(edit side, edit channel, edit strand, edit progress, edit level, watch)
      continue
    }

    (length, visited) = (progress.length + 1, strand.size)
    var done: ProofOnly<List<Step>> = proof_only([])
    written = strand.visit_pages(edit side, edit channel, edit tools, length, level, edit done)
    proof levels.next_is_sound(level, done, side.known())
    level = proof_only(level.after(done).next(side.known()))
    progress = Progress { length, visited: progress.visited + visited }
    watch(Tally { length, visited, written }, channel)
  }

  proof levels.forks_are_few(level, side.known())
  proof if progress.visited == size - 1 { levels.all_cut_is_whole(level, side.known()) }
  progress.visited
}

// Goes from length to length until there are no forks, or more than a few. Calling `Strand.advance`
// for each length would do the same, but takes up to a tenth longer on a long repeat, since here
// the places stay in registers. With phases they can't, as the strands take turns at each length.
simd fn walk_few<S: Side, C: Channel>(
  edit side: S,
  edit channel: C,
  edit strand: Strand,
  edit progress: Progress,
  edit level: ProofOnly<Level>,
  watch: fn(Tally, C),
) {
  proved require begins(level, progress, side.known(), S.is_sender())
  proved require strand.holds(level.forks) and strand.has_few() and strand.size > 0
  proved require not channel.has_run_out() and (not S.is_sender() or C.is_encoder())
  claim begins(level, progress, side.known(), S.is_sender()) and strand.holds(level.forks)
  claim progress.visited > (old progress).visited
  claim level.column.size == (old level).column.size
    and level.column.zeros == (old level).column.zeros

  var halves = strand.halves, places = strand.places
  while 0 < places.size <= few and not channel.has_run_out() {
    invariant begins(level, progress, side.known(), S.is_sender())
      and places.hold(halves, level.forks)
    decreases counts.max_bits - progress.visited

    proof levels.forks_are_few(level, side.known())
    (length, visited) = (progress.length + 1, places.size)
    progress = Progress { length, visited: progress.visited + visited }
    var done: ProofOnly<List<Step>> = proof_only([])
    written = visit_few(edit halves, edit places, edit side, edit channel, length, level, edit done)
    proof levels.next_is_sound(level, done, side.known())
    level = proof_only(level.after(done).next(side.known()))
    watch(Tally { length, visited, written }, channel)
  }

  (strand.size, strand.halves, strand.places) = (places.size, halves, places)
}
