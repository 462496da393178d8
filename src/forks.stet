// Holds the forks of a length, and finds those of the next sixteen at a time.
part proofs/forks

import ./choices { Choices, Numbers, Pattern, Patterns, capacity, select }
import ./column { Column }
import ./counts { Count, max_bits }
import ./lanes { Lanes, place_of }
import ./levels {
  Split, Step, all_longer, are_in_order, forks_among, longer_forks, longer_forks_join, mixed_among,
}

// The `total` rows from `start` on, which begin with w. The first `zero_after` go on with 0.
pub data Fork { start: u32, zero_after: u32, total: u32 }

// Whether the rows really do go both ways.
pub inline fn Fork.parts(self) -> Bool { (0 < @zero_after) & (@zero_after < @total) }

// Returns the rows of 1w, given those of 0w. The rows that don't step back by a 0 step back by a 1,
// to below all the `zeros` that begin with 0.
pub inline fn Fork.after_one(self, after_zero: Fork, zeros: u32) -> Fork {
  Fork {
    start: zeros + (@start - after_zero.start),
    zero_after: @zero_after - after_zero.zero_after,
    total: @total - after_zero.total,
  }
}

type Sheet { size: Size, starts: Numbers, zero_afters: Numbers, totals: Numbers }
  claim @size <= capacity

// Some forks in the order of their rows. A length's forks are kept in pages so that the next
// length's can take over their memory while it's still in the cache.
pub type Page { sheet: Box<Sheet> }

fn Page.new() -> Page {
  claim result.size() == 0

  zeros = [u32(0); capacity + lanes.width]
  Page { sheet: Box.of(Sheet { size: 0, starts: zeros, zero_afters: zeros, totals: zeros }) }
}

pub inline fn Page.size(self) -> Size {
  claim result == @forks().size and result <= capacity

  @sheet.size
}

pub inline fn Page.fork(self, at: Int) -> Fork {
  require 0 <= at < @size()
  claim result.rows() == @forks()[at]

  Fork { start: @sheet.starts[at], zero_after: @sheet.zero_afters[at], total: @sheet.totals[at] }
}

// Fills up the last vector with forks of no rows, which leave no choice and lead to no others.
inline fn Sheet.seal(edit self) {
  claim @size == old @size and @is_sealed() and @forks(@size) == (old self).forks(@size)

  lanes.store(edit @starts, @size, lanes.zeros)
  lanes.store(edit @zero_afters, @size, lanes.zeros)
  lanes.store(edit @totals, @size, lanes.zeros)
}

// What the column says of each fork in a page.
pub type Visits { aboves: Numbers, zero_befores: Numbers }

pub fn Visits.new() -> Visits {
  zeros = [u32(0); capacity + lanes.width]
  Visits { aboves: zeros, zero_befores: zeros }
}

// How many forks ahead to ask for the part of the column that will be needed.
const lookahead = 64

// With a fork in every so many rows, sixteen of them are usually near each other.
const dense_rows = 48

// Looks up a page's forks, and replaces `choices` with the ones that they leave.
pub simd fn Visits.look_up(edit self, column: Column, page: Page, edit choices: Choices) {
  proved require page.fits(column)
  claim never panics
  claim @are_for(page, choices) and @are_from(column, page) and not choices.has_counts

  lanes.enable()
  sheet = page.sheet
  is_dense = Int(sheet.starts[sheet.size - 1]) - Int(sheet.starts[0]) < dense_rows * sheet.size
  for at in 0..min(sheet.size, lookahead) { column.prefetch(sheet.starts[at]) }
  choices.clear(column.size)
  for vector in 0..sheet.size.ceil_div(lanes.width) {
    invariant @have_found(page, choices, vector * lanes.width)
    invariant every i in 0..vector * lanes.width { @has_ranks(column, page, i) }

    at = vector * lanes.width
    (above, above_end) = page.zeros_around(column, at, is_dense)
    spec (before, found) = (self, choices)
    zero_before = lanes.subtract(above_end, above)
    lanes.store(edit @aboves, at, above)
    lanes.store(edit @zero_befores, at, zero_before)
    patterns = @patterns_at(page, at)

    proof found_alike(before, self, page, at)
    choices.add(patterns)
    proof finds_more(self, page, found, choices, at, patterns)
  }
}

// Returns the zeros above the first rows of sixteen forks, and above the rows after their last.
inline fn Page.zeros_around(self, column: Column, at: Size, is_dense: Bool) -> (Lanes, Lanes) {
  proved require @fits(column) and at < @size()
  claim never panics
  claim every k in 0..lanes.width {
    rows = @sheet.rows(at + k)
    result.0[k] == column.rank(rows.start)
      and result.1[k] == column.rank(rows.end)
      and result.0[k] <= result.1[k]
  }

  sheet = @sheet
  prove every k in 0..lanes.width { is_in(sheet.rows(at + k), column) }

  start = lanes.load(sheet.starts, at)
  end = lanes.add(start, lanes.load(sheet.totals, at))
  last = at + lanes.width - 1
  if is_dense
      and last < sheet.size
      and column.is_near(sheet.starts[at], sheet.starts[last] + sheet.totals[last]) {
    return column.zeros_above_near(sheet.starts[at], start, end)
  }

  if at + lookahead < sheet.size {
    for k in 0..lanes.width { column.prefetch(sheet.starts[at + lookahead + k]) }
  }

  (column.zeros_above_each(start), column.zeros_above_each(end))
}

inline fn Visits.patterns_at(self, page: Page, at: Size) -> Patterns {
  require at < capacity
  claim every k in 0..lanes.width { result.at(k) == @pattern(page, at + k) }

  Patterns {
    total: lanes.load(page.sheet.totals, at),
    zero_before: lanes.load(@zero_befores, at),
    zero_after: lanes.load(page.sheet.zero_afters, at),
    start: lanes.load(page.sheet.starts, at),
    above: lanes.load(@aboves, at),
  }
}

// Pages that are being filled.
type Pile { full: List<Page>, top: Page }
  claim every page in @full { page.is_ready() }

// Empty pages, to use again.
type Spare { pages: List<Page> = [] }
  claim every page in @pages { page.size() == 0 }

inline fn Spare.next(edit self) -> Page {
  claim result.size() == 0

  @pages.pop() else Page.new()
}

fn Pile.turn(edit self, edit spare: Spare) {
  proved require @top.size() > 0
  claim @top.size() == 0 and @forks() == (old self).forks()

  @top.sheet.seal()
  @full.push(replace(edit @top, spare.next()))
}

// The forks of the next length, by their first bit.
pub type Longer { after_zero: Pile, after_one: Pile, spare: Spare }

pub fn Longer.new() -> Longer {
  claim result.is_empty()

  Longer {
    after_zero: Pile { full: [], top: Page.new() },
    after_one: Pile { full: [], top: Page.new() },
    spare: Spare {},
  }
}

// Adds one of a few forks, which must come in order.
pub fn Longer.push(edit self, fork: Fork) {
  proved require @forks(0).size < capacity
  claim never panics
  claim @forks(0) == (old self).forks(0) + [fork.rows()] and @forks(1) == (old self).forks(1)

  edit sheet = @after_zero.top.sheet
  sheet.starts[sheet.size] = fork.start
  sheet.zero_afters[sheet.size] = fork.zero_after
  sheet.totals[sheet.size] = fork.total
  sheet.size += 1
}

pub inline fn Longer.recycle(edit self, take page: Page) {
  claim @has_same_forks(old self)

  var spare = page
  spare.sheet.size = 0
  if @spare.pages.size < most_spare { @spare.pages.push(spare) }
}

// Pages past this many are freed.
const most_spare = 12

// Moves the forks of another to the end of these.
pub fn Longer.append(edit self, edit later: Longer) {
  proved require @has_empty_tops()
  claim never panics
  claim @has_empty_tops() and later.is_empty()
  claim every bit in 0..2 {
    @forks(bit) == (old self).forks(bit) + (old later).forks(bit)
  }

  @after_zero.append(edit later.after_zero, edit later.spare)
  @after_one.append(edit later.after_one, edit later.spare)
}

fn Pile.append(edit self, edit later: Pile, edit spare: Spare) {
  require @top.size() == 0
  claim @top.size() == 0 and later.is_empty()
  claim @forks() == (old self).forks() + (old later).forks()

  if later.top.size() > 0 { later.turn(edit spare) }
  proof pages_join(@full, later.full)
  @full.append(later.full.take())
}

// Adds whichever of 0w and 1w are forks, for each w in a page whose choices have been settled.
pub simd fn Longer.extend(edit self, page: Page, visits: Visits, choices: Choices, zeros: Count) {
  spec steps = visits.steps(page, choices)
  proved require visits.are_for(page, choices) and every step in steps { can_extend(step) }
  claim never panics
  claim every bit in 0..2 {
    @forks(bit) == (old self).forks(bit) + longer_forks(steps, bit, zeros)
  }

  lanes.enable()
  var place = Place {}
  while place.at < page.size() {
    spec done = steps[..min(place.at, steps.size)]

    invariant every bit in 0..2 {
      @forks(bit) == (old self).forks(bit) + longer_forks(done, bit, zeros)
    }

    decreases capacity - place.at

    if @after_zero.top.size() > capacity - lanes.width { @after_zero.turn(edit @spare) }
    if @after_one.top.size() > capacity - lanes.width { @after_one.turn(edit @spare) }
    spec from = place.at
    edit to_zero = @after_zero.top.sheet
    edit to_one = @after_one.top.sheet
    place.fill(edit to_zero, edit to_one, page, visits, choices, zeros)
    proof longer_forks_go_on(steps, 0, from, min(place.at, steps.size), zeros)
  }
}

// How many of a page's forks have been extended, and how many of those were choices.
data Place { at: Size = 0, settled: Size = 0 }

// Extends forks until there are no more, or either sheet is full.
inline fn Place.fill(
  edit self,
  edit to_zero: Sheet,
  edit to_one: Sheet,
  page: Page,
  visits: Visits,
  choices: Choices,
  zeros: Count,
) {
  spec steps = visits.steps(page, choices)
  spec from = (old self).at
  spec zeros_were = (old to_zero).forks((old to_zero).size)
  spec ones_were = (old to_one).forks((old to_one).size)
  proved require visits.are_for(page, choices) and every step in steps { can_extend(step) }
  proved require @is_in(page, visits) and @at < page.size()
  proved require max(to_zero.size, to_one.size) <= capacity - lanes.width
  claim never panics
  claim @is_in(page, visits) and @at > from
  claim to_zero.forks(to_zero.size)
    == zeros_were + longer_forks(steps[from..min(@at, steps.size)], 0, zeros)
  claim to_one.forks(to_one.size)
    == ones_were + longer_forks(steps[from..min(@at, steps.size)], 1, zeros)

  first_one = lanes.all(u32(zeros))
  var zero_size = to_zero.size, one_size = to_one.size
  while @at < page.size() and max(zero_size, one_size) <= capacity - lanes.width {
    spec done = steps[from..min(@at, steps.size)]

    invariant @is_in(page, visits) and @at >= from and max(zero_size, one_size) <= capacity
    invariant to_zero.forks(zero_size) == zeros_were + longer_forks(done, 0, zeros)
    invariant to_one.forks(one_size) == ones_were + longer_forks(done, 1, zeros)
    decreases capacity - @at

    spec end = min(@at + lanes.width, steps.size)
    spec next = steps[@at..end]
    patterns = visits.patterns_at(page, @at)
    Patterns { total, zero_before, zero_after, start, above } = patterns
    selected = select(total, zero_before, zero_after)
    proof choices_count_up(visits, page, @at, patterns)
    forced = lanes.of(k => min(zero_before[k], zero_after[k]))
    count = lanes.unpack(choices.counts, @settled, selected, forced)
    prove every k in 0..lanes.width {
      if k < next.size {
        next[k] == patterns.at(k).step(count[k]) and can_extend(next[k])
      } else {
        patterns.at(k) == Pattern { total: 0, zero_before: 0, zero_after: 0, start: 0, above: 0 }
          and count[k] == 0
      }
    } by {
      prove patterns.at(k) == visits.pattern(page, @at + k)
    }

    // This is `Fork.after_one` in each lane.
    zero_size =
      to_zero.add(zero_size, above, count, zero_before, proof_only(all_longer(next, 0, zeros)))
    one_size = to_one.add(
      one_size,
      lanes.add(first_one, lanes.subtract(start, above)),
      lanes.subtract(zero_after, count),
      lanes.subtract(total, zero_before),
      proof_only(all_longer(next, 1, zeros)),
    )
    proof longer_forks_go_on(steps, from, @at, end, zeros)
    (@at, @settled) = (@at + lanes.width, @settled + selected.count_ones())
  }

  to_zero.size = zero_size
  to_one.size = one_size
}

// Stores the lanes that are forks from `at` on, and returns where they end.
inline fn Sheet.add(
  edit self,
  at: Size,
  start: Lanes,
  zero_after: Lanes,
  total: Lanes,
  splits: ProofOnly<List<Split>>,
) -> Size {
  require at <= capacity - lanes.width
  proved require splits.size <= lanes.width and every k in 0..lanes.width {
    if k < splits.size {
      splits[k] == split_of(start[k], zero_after[k], total[k])
    } else {
      total[k] == 0
    }
  }

  claim result <= at + lanes.width and @forks(result) == (old self).forks(at) + forks_among(splits)

  selected = lanes.select(k => (0 < zero_after[k]) & (zero_after[k] < total[k]))
  lanes.pack(edit @starts, at, start, selected)
  lanes.pack(edit @zero_afters, at, zero_after, selected)
  lanes.pack(edit @totals, at, total, selected)
  proof packs_forks(self, at, splits, selected, lanes.width)
  at + selected.count_ones()
}

// Moves all the forks to an empty list of pages, last page first, and returns how many there are.
pub simd fn Longer.move_to(edit self, edit pages: List<Page>) -> Size {
  spec all = (old self).forks(0) + (old self).forks(1)
  proved require pages.is_empty() and all.size <= max_bits
  claim never panics
  claim @is_empty() and result == all.size and on_stack(pages) == all
  claim every page in pages { page.is_ready() }

  lanes.enable()
  if @after_one.full.is_empty() and @after_zero.top.size() + @after_one.top.size() <= capacity {
    @after_zero.top.sheet.take_all(edit @after_one.top.sheet)
  } else {
    @after_one.move_to(edit pages, edit @spare)
  }

  @after_zero.move_to(edit pages, edit @spare)
  var size = 0
  for at, page in pages {
    invariant size == on_stack(pages[..at]).size

    size += page.size()
  }

  size
}

inline fn Sheet.take_all(edit self, edit other: Sheet) {
  require @size + other.size <= capacity
  claim other.size == 0
  claim @forks(@size) == (old self).forks(old @size) + (old other).forks(old other.size)

  for vector in 0..other.size.ceil_div(lanes.width) {
    invariant every i in 0..@size + vector * lanes.width {
      @rows(i) == if i < @size { (old self).rows(i) } else { other.rows(i - @size) }
    }

    at = vector * lanes.width
    lanes.store(edit @starts, @size + at, lanes.load(other.starts, at))
    lanes.store(edit @zero_afters, @size + at, lanes.load(other.zero_afters, at))
    lanes.store(edit @totals, @size + at, lanes.load(other.totals, at))
  }

  @size += other.size
  other.size = 0
}

inline fn Pile.move_to(edit self, edit pages: List<Page>, edit spare: Spare) {
  spec all = (old self).forks() + on_stack(old pages)
  proved require every page in pages { page.is_ready() }
  claim @is_empty() and on_stack(pages) == all and every page in pages { page.is_ready() }

  if @top.size() > 0 {
    @top.sheet.seal()
    pages.push(replace(edit @top, spare.next()))
  }

  while @full.pop() is some(page) {
    invariant @top.size() == 0 and in_pages(@full) + on_stack(pages) == all

    pages.push(page)
  }
}
