// Goes through a circle's patterns from short to long, to send their counts or to receive them.
//
// Only a *fork* is visited, which is a pattern that's followed sometimes by 0 and sometimes by 1.
// Each fork is the place where two neighboring rows of the sorted rotations part, so a circle has
// one fork fewer than it has bits. A fork without its first bit is a fork too, so each length's
// forks are found by putting a bit in front of the last length's.
part crew

import ./choices { Channel, Choice, Choices, capacity }
import ./column { Column, Draft, Lesson, Lessons, Stretch }
import ./counts { Count, Margins }
import ./forks { Fork, Longer, Page, Visits }
import ./lanes

// How many forks were visited for the counts of one length, and how many of those were written.
pub data Tally { length: Size, visited: Size, written: Size }

// Puts each count that the decoder can't work out to the channel, and calls `watch` after each
// length.
pub fn send<C: Channel + Owned>(column: Column, edit channel: C, watch: fn(Tally, C)) {
  var sender = Sender { column }
  _ = walk(edit sender, edit channel, large, watch)
}

// Rebuilds a column from the channel's counts. Returns none if it runs out, or if they leave some
// rows tied, which a Circle's rotations never are.
pub fn receive<C: Channel>(
  size: Count,
  zeros: Count,
  edit channel: C,
  crew_from: Size = large,
) -> Column? {
  claim if result is some(column) { column.is_whole() }

  var receiver = Receiver { draft: Draft.new(size, zeros) }
  visited = walk(edit receiver, edit channel, crew_from, (_, _) => {})
  if visited == size - 1 { (take receiver.draft).finish() } else { none }
}

// Both sides go through the forks in the same way, and differ only in how they settle a choice.
trait Side {
  // It's right about the first and last rows of each fork, which are where shorter forks split.
  known(self) -> read Column

  // Returns the count of 0w0. There are `above` zeros above the fork.
  settle<C: Channel>(edit self, edit channel: C, fork: Fork, above: Int, choice: Choice) -> Count

  // Many choices are settled by calling these before and after `pass_page`. The first returns
  // whether it has found their counts.
  prepare(self, edit choices: Choices) -> Bool
  learn(edit self, choices: Choices)
}

type Sender { column: read Column }

Sender is Side {
  inline fn known(self) -> read Column { @column }

  inline fn settle<C: Channel>(
    edit self,
    edit channel: C,
    fork: Fork,
    above: Int,
    choice: Choice,
  ) -> Count {
    count = @column.zeros_above(fork.start + fork.zero_after) - above
    if channel.pass(choice, count) != count { panic("a count lies outside its bounds") }
    count
  }

  inline fn prepare(self, edit choices: Choices) -> Bool {
    if choices.size > 0 { find_counts(@column, edit choices) }
    true
  }

  inline fn learn(edit self, _choices: Choices) {}
}

simd fn find_counts(column: Column, edit choices: Choices) {
  lanes.enable()
  for at in 0..choices.size by lanes.width {
    above_split = column.zeros_above_each(choices.splits_at(at))
    above = choices.lanes_at(choices.aboves, at)
    lanes.store(edit choices.counts, at, lanes.subtract(above_split, above))
  }

  choices.has_counts = true
}

type Receiver { draft: Draft }

Receiver is Side {
  inline fn known(self) -> read Column { @draft.column }

  inline fn settle<C: Channel>(
    edit self,
    edit channel: C,
    fork: Fork,
    above: Int,
    choice: Choice,
  ) -> Count {
    count = channel.pass(choice, 0)
    Margins { total, zero_before, zero_after } = choice.margins
    @draft.learn(
      lesson_of(
        fork.start + fork.zero_after,
        u32(above),
        u32(total),
        u32(zero_before),
        u32(zero_after),
        u32(count),
      )
    )
    count
  }

  inline fn prepare(self, edit choices: Choices) -> Bool { choices.size == 0 }

  inline fn learn(edit self, choices: Choices) {
    if choices.size > 0 { learn_all(edit @draft, choices) }
  }
}

simd fn learn_all(edit draft: Draft, choices: Choices) {
  lanes.enable()
  for at in 0..choices.size by lanes.width {
    (split, above) = (choices.splits_at(at), choices.lanes_at(choices.aboves, at))
    (total, count) = (choices.lanes_at(choices.totals, at), choices.lanes_at(choices.counts, at))
    (before, after) =
      (choices.lanes_at(choices.zero_befores, at), choices.lanes_at(choices.zero_afters, at))
    draft.learn_each(min(choices.size - at, lanes.width), Lessons {
      row: split,
      zeros_above: lanes.add(above, count),
      upper_rows: after,
      upper_zeros: count,
      lower_rows: lanes.subtract(total, after),
      lower_zeros: lanes.subtract(before, count),
    })
  }
}

inline fn lesson_of(
  split: u32,
  above: u32,
  total: u32,
  zero_before: u32,
  zero_after: u32,
  count: u32,
) -> Lesson {
  Lesson {
    row: split,
    zeros_above: above + count,
    upper: Stretch { rows: zero_after, zeros: count },
    lower: Stretch { rows: total - zero_after, zeros: zero_before - count },
  }
}

// Returns how many counts were written.
inline fn pass_page<C: Channel>(edit channel: C, edit choices: Choices, length: Size) -> Size {
  choices.length = length
  if choices.size > 0 and not channel.pass_all(edit choices) {
    panic("a count lies outside its bounds")
  }

  choices.size
}

// A long repeat leaves a few forks at each of very many lengths. Up to this many are visited one
// at a time, which is sooner done than a vector.
const few = 8

// `visited` is the forks of all the lengths up to `length`.
data Progress { length: Size = 1, visited: Size = 0 }

// Returns how many forks it visited. It has crews if the circle has at least `crew_from` bits.
fn walk<S: Side, C: Channel>(
  edit side: S,
  edit channel: C,
  crew_from: Size,
  watch: fn(Tally, C),
) -> Size {
  (size, zeros) = (side.known().size, side.known().zeros)

  // The empty pattern is a fork, unless all the bits are the same.
  if zeros == 0 or zeros == size { return 0 }
  var longer = Longer.new(), visits = Visits.new(), choices = Choices.new()
  var pages = List<Page>(), progress = Progress {}, crews = Crews {}
  longer.push(Fork { start: 0, zero_after: u32(zeros), total: u32(size) })
  while not channel.has_run_out() {
    visited = longer.move_to(edit pages)
    if visited == 0 { break }

    // Crews can leave even a few forks in several pages.
    if visited <= few and pages.size == 1 and pages.pop() is some(page) {
      walk_few(edit side, edit channel, page, edit longer, edit progress, watch)
      longer.recycle(page)
      continue
    }

    var written = 0
    progress = Progress { length: progress.length + 1, visited: progress.visited + visited }
    if visited >= many and size >= crew_from {
      written =
        crews.share_length(edit side, edit channel, edit pages, edit longer, progress.length)
    }

    while pages.pop() is some(page) {
      visits.look_up(side.known(), page, edit choices)
      _ = side.prepare(edit choices)
      written += pass_page(edit channel, edit choices, progress.length)
      side.learn(choices)
      longer.extend(page, visits, choices, zeros)
      longer.recycle(page)
    }

    watch(Tally { length: progress.length, visited, written }, channel)
  }

  progress.visited
}

// Goes from length to length until there are no forks, or more than a few.
simd fn walk_few<S: Side, C: Channel>(
  edit side: S,
  edit channel: C,
  page: Page,
  edit longer: Longer,
  edit progress: Progress,
  watch: fn(Tally, C),
) {
  // Each half has one length's forks. Those that begin with 1 start at its middle.
  var halves = [Fork { start: 0, zero_after: 0, total: 0 }; 4 * few], half = 0
  var size = page.size(), after_zero = size
  for at in 0..size { halves[at] = page.fork(at) }
  zeros = side.known().zeros
  while 0 < size <= few and not channel.has_run_out() {
    progress = Progress { length: progress.length + 1, visited: progress.visited + size }
    other = half ^ (2 * few)
    var next_zero = other, next_one = other + few, written = 0
    for at in 0..size {
      fork = halves[half + at + Int(at >= after_zero) * (few - after_zero)]
      above = side.known().zeros_above(fork.start)
      (total, zero_after) = (Int(fork.total), Int(fork.zero_after))
      zero_before = side.known().zeros_above(Int(fork.start) + total) - above
      var count = min(zero_before, zero_after)
      if (0 < zero_before) & (zero_before < total) {
        choice = Choice.of(Margins { total, zero_before, zero_after }, progress.length)
          else panic("it's a fork")
        count = side.settle(edit channel, fork, above, choice)
        written += 1
      }

      zero = Fork { start: u32(above), zero_after: u32(count), total: u32(zero_before) }
      one = fork.after_one(zero, u32(zeros))
      halves[next_zero] = zero
      next_zero += Int(zero.parts())
      halves[next_one] = one
      next_one += Int(one.parts())
    }

    watch(Tally { length: progress.length, visited: size, written }, channel)
    after_zero = next_zero - other
    size = after_zero + next_one - other - few
    half = other
  }

  for at in 0..size {
    longer.push(halves[half + at + Int(at >= after_zero) * (few - after_zero)])
  }
}
