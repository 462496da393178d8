// Holds the forks of a length, and finds those of the next sixteen at a time.
import ./choices { Choices, Numbers, Patterns, capacity, select }
import ./column { Column }
import ./counts { Count }
import ./lanes { Lanes }

// The `total` rows from `start` on, which begin with w. The first `zero_after` go on with 0.
pub data Fork { start: u32, zero_after: u32, total: u32 }

// Whether the rows really do go both ways.
pub inline fn Fork.parts(self) -> Bool { (0 < @zero_after) & (@zero_after < @total) }

// Returns the rows of 1w, given those of 0w. The rows that don't step back by a 0 step back by a 1,
// to below all the `zeros` that begin with 0.
pub inline fn Fork.after_one(self, after_zero: Fork, zeros: u32) -> Fork {
  Fork {
    start: zeros + (@start - after_zero.start),
    zero_after: @zero_after - after_zero.zero_after,
    total: @total - after_zero.total,
  }
}

data Sheet { size: Size, starts: Numbers, zero_afters: Numbers, totals: Numbers }

// Some forks in the order of their rows. A length's forks are kept in pages so that the next
// length's can take over their memory while it's still in the cache.
pub type Page { sheet: Box<Sheet> }

fn Page.new() -> Page {
  zeros = [u32(0); capacity + lanes.width]
  Page { sheet: Box.of(Sheet { size: 0, starts: zeros, zero_afters: zeros, totals: zeros }) }
}

pub inline fn Page.size(self) -> Size { @sheet.size }

pub inline fn Page.fork(self, at: Int) -> Fork {
  Fork { start: @sheet.starts[at], zero_after: @sheet.zero_afters[at], total: @sheet.totals[at] }
}

// Fills up the last vector with forks of no rows, which leave no choice and lead to no others.
inline fn Sheet.seal(edit self) {
  lanes.store(edit @starts, @size, lanes.zeros)
  lanes.store(edit @zero_afters, @size, lanes.zeros)
  lanes.store(edit @totals, @size, lanes.zeros)
}

// What the column says of each fork in a page.
pub type Visits { aboves: Numbers, zero_befores: Numbers }

pub fn Visits.new() -> Visits {
  zeros = [u32(0); capacity + lanes.width]
  Visits { aboves: zeros, zero_befores: zeros }
}

// How many forks ahead to ask for the part of the column that will be needed.
const lookahead = 64

// With a fork in every so many rows, sixteen of them are usually near each other.
const dense_rows = 48

// Looks up a page's forks, and replaces `choices` with the ones that they leave.
pub simd fn Visits.look_up(edit self, column: Column, page: Page, edit choices: Choices) {
  require page.size() > 0

  lanes.enable()
  sheet = page.sheet
  is_dense = Int(sheet.starts[sheet.size - 1]) - Int(sheet.starts[0]) < dense_rows * sheet.size
  for at in 0..min(sheet.size, lookahead) { column.prefetch(sheet.starts[at]) }
  choices.clear(column.size)
  for at in 0..sheet.size by lanes.width {
    (start, total) = (lanes.load(sheet.starts, at), lanes.load(sheet.totals, at))
    end = lanes.add(start, total)
    last = at + lanes.width - 1
    (above, above_end) = if is_dense
        and last < sheet.size
        and column.is_near(sheet.starts[at], sheet.starts[last] + sheet.totals[last]) {
      column.zeros_above_near(sheet.starts[at], start, end)
    } else {
      if at + lookahead < sheet.size {
        for k in 0..lanes.width { column.prefetch(sheet.starts[at + lookahead + k]) }
      }

      (column.zeros_above_each(start), column.zeros_above_each(end))
    }

    zero_before = lanes.subtract(above_end, above)
    lanes.store(edit @aboves, at, above)
    lanes.store(edit @zero_befores, at, zero_before)
    if lanes.select(k => total[k] > u32(column.size)) != 0 { panic("a fork has too many rows") }
    zero_after = lanes.load(sheet.zero_afters, at)
    choices.add(Patterns { total, zero_before, zero_after, start, above })
  }

  choices.seal()
}

// Pages that are being filled.
data Pile { full: List<Page>, top: Page }

fn Pile.turn(edit self, edit spare: List<Page>) {
  @top.sheet.seal()
  @full.push(replace(edit @top, spare.pop() else Page.new()))
}

// The forks of the next length, by their first bit.
pub type Longer { after_zero: Pile, after_one: Pile, spare: List<Page> }

pub fn Longer.new() -> Longer {
  Longer {
    after_zero: Pile { full: [], top: Page.new() },
    after_one: Pile { full: [], top: Page.new() },
    spare: [],
  }
}

// Adds one of a few forks, which must come in order.
pub fn Longer.push(edit self, fork: Fork) {
  edit sheet = @after_zero.top.sheet
  sheet.starts[sheet.size] = fork.start
  sheet.zero_afters[sheet.size] = fork.zero_after
  sheet.totals[sheet.size] = fork.total
  sheet.size += 1
}

pub inline fn Longer.recycle(edit self, take page: Page) {
  var spare = page
  spare.sheet.size = 0
  if @spare.size < most_spare { @spare.push(spare) }
}

// Pages past this many are freed.
const most_spare = 12

// Moves the forks of another to the end of these.
pub fn Longer.append(edit self, edit later: Longer) {
  @after_zero.append(edit later.after_zero, edit later.spare)
  @after_one.append(edit later.after_one, edit later.spare)
}

fn Pile.append(edit self, edit later: Pile, edit spare: List<Page>) {
  require @top.size() == 0

  if later.top.size() > 0 { later.turn(edit spare) }
  @full.append(later.full.take())
}

// Adds whichever of 0w and 1w are forks, for each w in a page whose choices have been settled.
pub simd fn Longer.extend(edit self, page: Page, visits: Visits, choices: Choices, zeros: Count) {
  lanes.enable()
  sheet = page.sheet
  first_one = lanes.all(u32(zeros))
  var at = 0, settled = 0
  while at < sheet.size {
    if @after_zero.top.size() > capacity - lanes.width { @after_zero.turn(edit @spare) }
    if @after_one.top.size() > capacity - lanes.width { @after_one.turn(edit @spare) }
    edit to_zero = @after_zero.top.sheet
    edit to_one = @after_one.top.sheet
    var zero_size = to_zero.size, one_size = to_one.size
    while at < sheet.size and max(zero_size, one_size) <= capacity - lanes.width {
      (zero_after, total) = (lanes.load(sheet.zero_afters, at), lanes.load(sheet.totals, at))
      (above, zero_before) = (lanes.load(visits.aboves, at), lanes.load(visits.zero_befores, at))
      selected = select(total, zero_before, zero_after)
      forced = lanes.of(k => min(zero_before[k], zero_after[k]))
      count = lanes.unpack(choices.counts, settled, selected, forced)
      settled += selected.count_ones()

      // This is `Fork.after_one` in each lane.
      zero_size = to_zero.add(zero_size, above, count, zero_before)
      one_size = to_one.add(
        one_size,
        lanes.add(first_one, lanes.subtract(lanes.load(sheet.starts, at), above)),
        lanes.subtract(zero_after, count),
        lanes.subtract(total, zero_before),
      )
      at += lanes.width
    }

    to_zero.size = zero_size
    to_one.size = one_size
  }
}

// Stores the lanes that are forks from `at` on, and returns where they end.
inline fn Sheet.add(edit self, at: Int, start: Lanes, zero_after: Lanes, total: Lanes) -> Int {
  selected = lanes.select(k => (0 < zero_after[k]) & (zero_after[k] < total[k]))
  lanes.pack(edit @starts, at, start, selected)
  lanes.pack(edit @zero_afters, at, zero_after, selected)
  lanes.pack(edit @totals, at, total, selected)
  at + selected.count_ones()
}

// Moves all the forks to an empty list of pages, last page first, and returns how many there are.
pub simd fn Longer.move_to(edit self, edit pages: List<Page>) -> Size {
  lanes.enable()
  edit zero = @after_zero.top.sheet
  edit one = @after_one.top.sheet
  if @after_one.full.is_empty() and zero.size + one.size <= capacity {
    for at in 0..one.size by lanes.width {
      lanes.store(edit zero.starts, zero.size + at, lanes.load(one.starts, at))
      lanes.store(edit zero.zero_afters, zero.size + at, lanes.load(one.zero_afters, at))
      lanes.store(edit zero.totals, zero.size + at, lanes.load(one.totals, at))
    }

    zero.size += replace(edit one.size, 0)
  } else {
    @after_one.move_to(edit pages, edit @spare)
  }

  @after_zero.move_to(edit pages, edit @spare)
  pages.sum(page => page.size())
}

inline fn Pile.move_to(edit self, edit pages: List<Page>, edit spare: List<Page>) {
  if @top.size() > 0 {
    @top.sheet.seal()
    pages.push(replace(edit @top, spare.pop() else Page.new()))
  }

  while @full.pop() is some(page) { pages.push(page) }
}
