// What pages of forks hold, as plain lists, and the lemmas that tie the vectors to those.
part of forks

spec fn split_of(start: Int, zero_after: Int, total: Int) -> Split {
  Split { start, middle: start + zero_after, end: start + total }
}

pub spec fn Fork.rows(self) -> Split { split_of(@start, @zero_after, @total) }

spec fn Sheet.rows(self, at: Int) -> Split {
  if 0 <= at < @starts.size {
    split_of(@starts[at], @zero_afters[at], @totals[at])
  } else {
    split_of(0, 0, 0)
  }
}

spec fn Sheet.forks(self, count: Int) -> [Split] {
  opaque

  claim result.size == max(count, 0) and every at in 0..count { result[at] == @rows(at) }

  range_list(0, max(count, 0)).map(at => @rows(at))
}

spec fn Sheet.is_sealed(self) -> Bool {
  every at in @size..@size + lanes.width { @rows(at) == split_of(0, 0, 0) }
}

pub spec fn Page.forks(self) -> [Split] { @sheet.forks(@sheet.size) }
pub spec fn Page.is_ready(self) -> Bool { @sheet.size > 0 and @sheet.is_sealed() }

// The forks of some pages, from the first page on and from the last page back.
pub spec fn in_pages(pages: [Page]) -> [Split] {
  decreases pages.size

  last = pages.last() else return []
  in_pages(pages[..pages.size - 1]) + last.forks()
}

pub spec fn on_stack(pages: [Page]) -> [Split] {
  decreases pages.size

  last = pages.last() else return []
  last.forks() + on_stack(pages[..pages.size - 1])
}

pub proof fn pages_join(a: [Page], b: [Page]) {
  claim in_pages(a + b) == in_pages(a) + in_pages(b)
  decreases b.size

  if b.size > 0 { pages_join(a, b[..b.size - 1]) }
}

spec fn Pile.forks(self) -> [Split] { in_pages(@full) + @top.forks() }
spec fn Pile.is_empty(self) -> Bool { @full.is_empty() and @top.sheet.size == 0 }

pub spec fn Longer.forks(self, bit: Int) -> [Split] {
  if bit == 0 { @after_zero.forks() } else { @after_one.forks() }
}

pub spec fn Longer.has_empty_tops(self) -> Bool {
  @after_zero.top.sheet.size == 0 and @after_one.top.sheet.size == 0
}

pub spec fn Longer.is_empty(self) -> Bool {
  @has_empty_tops() and @forks(0).is_empty() and @forks(1).is_empty()
}

pub spec fn Longer.has_same_forks(self, other: Longer) -> Bool {
  @forks(0) == other.forks(0)
    and @forks(1) == other.forks(1)
    and @has_empty_tops() == other.has_empty_tops()
}

// Looking up.

pub spec fn is_in(rows: Split, column: Column) -> Bool {
  0 <= rows.start <= rows.end <= column.size and column.rank(rows.start) <= column.rank(rows.end)
}

pub spec fn Page.fits(self, column: Column) -> Bool {
  @is_ready()
    and column.rank(0) == 0
    and are_in_order(@forks())
    and every fork in @forks() { is_in(fork, column) }
}

spec fn Visits.pattern(self, page: Page, at: Int) -> Pattern {
  rows = page.sheet.rows(at)
  is_held = 0 <= at < @aboves.size
  Pattern {
    total: rows.end - rows.start,
    zero_before: if is_held { @zero_befores[at] } else { 0 },
    zero_after: rows.middle - rows.start,
    start: rows.start,
    above: if is_held { @aboves[at] } else { 0 },
  }
}

spec fn Visits.has_ranks(self, column: Column, page: Page, at: Int) -> Bool {
  step = @pattern(page, at).step(0)
  step.zeros.start == column.rank(step.rows.start) and step.zeros.end == column.rank(step.rows.end)
}

// How many of the first so many forks are choices.
spec fn Visits.choices_in(self, page: Page, count: Int) -> Int {
  claim 0 <= result <= max(count, 0)
  decreases max(count, 0)

  if count <= 0 {
    0
  } else {
    @choices_in(page, count - 1) + Int(@pattern(page, count - 1).has_choice())
  }
}

// Whether some choices are those of the first so many forks.
spec fn Visits.have_found(self, page: Page, choices: Choices, count: Int) -> Bool {
  choices.size == @choices_in(page, count) and every at in 0..count {
    place = @choices_in(page, at)
    not @pattern(page, at).has_choice()
      or place < choices.size and choices.pattern(place) == @pattern(page, at)
  }
}

pub spec fn Visits.are_for(self, page: Page, choices: Choices) -> Bool {
  end = page.sheet.size.ceil_div(lanes.width) * lanes.width
  page.is_ready()
    and @have_found(page, choices, end)
    and every at in page.sheet.size..end { @aboves[at] == 0 and @zero_befores[at] == 0 }
}

pub spec fn Visits.are_from(self, column: Column, page: Page) -> Bool {
  every at in 0..page.sheet.size { @has_ranks(column, page, at) }
}

spec fn Visits.step(self, page: Page, choices: Choices, at: Int) -> Step {
  pattern = @pattern(page, at)
  pattern.step(
    if pattern.has_choice() {
      choices.counts.get(@choices_in(page, at)) else 0
    } else {
      min(pattern.zero_before, pattern.zero_after)
    }
  )
}

// The visits to a page's forks.
pub spec fn Visits.steps(self, page: Page, choices: Choices) -> [Step] {
  opaque

  claim result.size == page.sheet.size
  claim every at in 0..result.size { result[at] == @step(page, choices, at) }

  range_list(0, page.sheet.size).map(at => @step(page, choices, at))
}

proof fn found_alike(a: Visits, b: Visits, page: Page, count: Int) {
  require every at in 0..count { a.pattern(page, at) == b.pattern(page, at) }
  claim every at in 0..count + 1 { a.choices_in(page, at) == b.choices_in(page, at) }
  decreases max(count, 0)

  if count > 0 { found_alike(a, b, page, count - 1) }
}

proof fn choices_count_up(visits: Visits, page: Page, at: Int, patterns: Patterns) {
  spec selected = select(patterns.total, patterns.zero_before, patterns.zero_after)

  require at >= 0, every k in 0..lanes.width { patterns.at(k) == visits.pattern(page, at + k) }

  claim every k in 0..lanes.width + 1 {
    visits.choices_in(page, at + k) == visits.choices_in(page, at) + place_of(selected, k)
  }

  claim visits.choices_in(page, at + lanes.width)
    == visits.choices_in(page, at) + selected.count_ones()

  lanes.places_count_up(selected)
  prove every k in 0..lanes.width {
    has_bit(selected, k) == visits.pattern(page, at + k).has_choice()
  }
}

proof fn finds_more(
  visits: Visits,
  page: Page,
  before: Choices,
  now: Choices,
  at: Int,
  patterns: Patterns,
) {
  spec selected = select(patterns.total, patterns.zero_before, patterns.zero_after)

  require 0 <= at <= capacity - lanes.width, visits.have_found(page, before, at)
  require every k in 0..lanes.width { patterns.at(k) == visits.pattern(page, at + k) }
  require now.size == before.size + selected.count_ones()
  require every i in 0..before.size { now.pattern(i) == before.pattern(i) }
  require every k in 0..lanes.width {
    if has_bit(selected, k) {
      now.pattern(before.size + place_of(selected, k)) == patterns.at(k)
    }
  }

  claim visits.have_found(page, now, at + lanes.width)

  choices_count_up(visits, page, at, patterns)
  lanes.places_count_up(selected)
  prove every i in at..at + lanes.width {
    place = visits.choices_in(page, i)
    not visits.pattern(page, i).has_choice()
      or place < now.size and now.pattern(place) == visits.pattern(page, i)
  } by {
    prove visits.choices_in(page, at + (i - at)) == before.size + place_of(selected, i - at)
  }
}

// A page's choices are just its mixed steps.
pub proof fn choices_are_mixed(visits: Visits, page: Page, choices: Choices) {
  require visits.are_for(page, choices), every fork in page.forks() { fork.parts() }
  claim choices.steps() == mixed_among(visits.steps(page, choices))
  claim choices.size <= page.forks().size

  size = page.sheet.size

  first_choices_are_mixed(visits, page, choices, size)
}

proof fn first_choices_are_mixed(visits: Visits, page: Page, choices: Choices, count: Int) {
  spec (steps, found) = (visits.steps(page, choices), visits.choices_in(page, count))

  require visits.are_for(page, choices), every fork in page.forks() { fork.parts() }
  require 0 <= count <= page.sheet.size

  claim found <= choices.size and choices.steps()[..found] == mixed_among(steps[..count])

  decreases count

  if count > 0 { first_choices_are_mixed(visits, page, choices, count - 1) }
}

// The visits stay those of the page, whatever counts its choices are given.
pub proof fn counts_may_change(visits: Visits, page: Page, before: Choices, now: Choices) {
  require visits.are_for(page, before), now.size == before.size
  require every at in 0..now.size { now.pattern(at) == before.pattern(at) }
  claim visits.are_for(page, now)
  claim if every at in 0..now.size { now.counts[at] == before.counts[at] } {
    visits.steps(page, now) == visits.steps(page, before)
  }
}

// Extending.

pub spec fn can_extend(step: Step) -> Bool {
  step.is_allowed() and 0 <= step.zeros.start <= step.rows.start and step.rows.end <= max_bits
}

spec fn Place.is_in(self, page: Page, visits: Visits) -> Bool {
  @at % lanes.width == 0
    and @at < page.sheet.size + lanes.width
    and @settled == visits.choices_in(page, @at)
}

proof fn longer_forks_go_on(steps: [Step], a: Int, b: Int, c: Int, zeros: Int) {
  require 0 <= a <= b <= c <= steps.size
  claim every bit in 0..2 {
    longer_forks(steps[a..c], bit, zeros)
      == longer_forks(steps[a..b], bit, zeros) + longer_forks(steps[b..c], bit, zeros)
  }

  longer_forks_join(steps[a..b], steps[b..c], 0, zeros)
  longer_forks_join(steps[a..b], steps[b..c], 1, zeros)
}

proof fn packs_forks(sheet: Sheet, at: Int, splits: [Split], selected: u64, count: Int) {
  require at >= 0,
    splits.size <= lanes.width,
    0 <= count <= lanes.width,
    selected < 1 << lanes.width
  require every k in 0..lanes.width {
    has_bit(selected, k) == (k < splits.size and splits[k].parts())
      and (not has_bit(selected, k) or sheet.rows(at + place_of(selected, k)) == splits[k])
  }

  claim sheet.forks(at + place_of(selected, count))
    == sheet.forks(at) + forks_among(splits[..min(count, splits.size)])
  decreases count

  lanes.places_count_up(selected)
  if count > 0 {
    packs_forks(sheet, at, splits, selected, count - 1)
    end = at + place_of(selected, count - 1)
    prove sheet.forks(end + 1) == sheet.forks(end) + [sheet.rows(end)]
    if count <= splits.size { prove splits[..count][..count - 1] == splits[..count - 1] }
  }
}
