// Ties each way of going through the forks to the levels of levels.stet.
part of enumerate

// A side.

// Whether a side's column is where some visits have brought a level. A sender's never changes.
spec fn is_on(level: Level, done: [Step], column: Column, is_sender: Bool) -> Bool {
  level.done.is_empty()
    and level.is_given == is_sender
    and level.is_at(level.column)
    and level.after(done).is_at(column)
    and (not is_sender or column == level.column and column.is_whole())
}

// Whether a level is about to begin. Each fork that has been visited has made one cut.
spec fn begins(level: Level, progress: Progress, column: Column, is_sender: Bool) -> Bool {
  level.column == column
    and level.is_given == is_sender
    and level.done.is_empty()
    and level.is_at(column)
    and level.leads_to(level)
    and (not is_sender or column.is_whole())
    and progress.visited == level.cuts.size - 2
    and progress.length <= progress.visited + 1
}

spec fn has_learned(steps: [Step], before: Column, now: Column, is_sender: Bool) -> Bool {
  spares(steps, before, now)
    and (not is_sender or now == before)
    and every step in steps { step.is_true(now) }
}

proof fn moves_on(level: Level, done: [Step], before: Column, now: Column, steps: [Step]) {
  require level.done.is_empty(), level.after(done).is_at(before)
  require rows_of(steps).is_prefix_of(level.after(done).left())
  require every step in steps { level.has_step(step) }
  require has_learned(mixed_among(steps), before, now, false)
  claim level.after(done + steps).is_at(now) and every step in steps { step.is_allowed() }

  levels.advances(level.after(done), before, now, steps)
}

spec fn step_of(fork: Fork, above: Int, choice: Choice, count: Int) -> Step {
  Step {
    rows: fork.rows(),
    zeros: Split { start: above, middle: above + count, end: above + choice.margins.zero_before },
  }
}

spec fn have_same_patterns(a: Choices, b: Choices) -> Bool {
  a.size == b.size and every at in 0..a.size { a.pattern(at) == b.pattern(at) }
}

// Whether a channel will leave their counts as they are.
spec fn are_fixed(choices: Choices) -> Bool { choices.size == 0 or choices.has_counts }

spec fn are_prepared(choices: Choices, column: Column, is_sender: Bool) -> Bool {
  if not is_sender { return not choices.has_counts }
  are_fixed(choices) and choices.are_allowed() and every at in 0..choices.size {
    choices.counts[at] == true_count(choices.pattern(at), column)
  }
}

// The sender.

spec fn true_count(pattern: Pattern, column: Column) -> Int {
  column.rank(pattern.start + pattern.zero_after) - pattern.above
}

spec fn has_true_count(pattern: Pattern, column: Column) -> Bool {
  step = pattern.step(true_count(pattern, column))
  step.fits(column) and step.is_allowed()
}

proof fn true_count_is_allowed(pattern: Pattern, step: Step, column: Column) {
  require column.is_whole(), step.fits(column)
  require step == pattern.step(step.zeros.middle - step.zeros.start)
  claim has_true_count(pattern, column)

  whole_is_settled(column, step.rows.start, step.rows.middle)
  whole_is_settled(column, step.rows.middle, step.rows.end)
}

proof fn whole_has_learned(steps: [Step], column: Column) {
  require column.is_whole()
  require every step in steps {
    step.fits(column) and step.zeros.middle == column.rank(step.rows.middle)
  }

  claim has_learned(steps, column, column, true)

  prove every step in steps { step.is_true(column) } by {
    whole_is_settled(column, step.rows.start, step.rows.middle)
  }
}

// The receiver.

proof fn spares_the_rest(step: Step, before: Column, now: Column) {
  require now.differs_within(before, step.rows.start, step.rows.end)
  claim spares([step], before, now)
}

spec fn is_lesson_of(lesson: Lesson, step: Step) -> Bool {
  step.is_allowed()
    and step.rows == Split { start: lesson.start(), middle: lesson.row, end: lesson.end() }
    and step.zeros == Split {
      start: lesson.zeros_above - lesson.upper.zeros,
      middle: lesson.zeros_above,
      end: lesson.zeros_above + lesson.lower.zeros,
    }
}

// Whether the first so many steps have been learned, and the rest still fit.
spec fn is_learning(steps: [Step], count: Int, first: Column, now: Column) -> Bool {
  spares(steps, first, now)
    and every at, step in steps { step.fits(now) and (at >= count or step.is_true(now)) }
}

spec fn are_lessons_of(lessons: Lessons, steps: [Step], at: Int, count: Int) -> Bool {
  at >= 0
    and count == min(steps.size - at, lanes.width)
    and are_in_order(rows_of(steps))
    and every k in 0..count { is_lesson_of(lessons.at(k), steps[at + k]) }
}

proof fn learns_more(
  lessons: Lessons,
  steps: [Step],
  at: Int,
  count: Int,
  first: Column,
  before: Column,
  now: Column,
) {
  require are_lessons_of(lessons, steps, at, count), is_learning(steps, at, first, before)
  require lessons.spare_the_rest(count, before, now)
  require every k in 0..count { lessons.at(k).is_learned(now) }
  claim is_learning(steps, at + lanes.width, first, now)

  prove every end in 0..first.size + 1 {
    every start in 0..end + 1 {
      if avoids(steps, start, end) { now.matches(first, start, end) }
    }
  } by {
    prove lessons.avoid(count, start, end)
    matches_through(now, before, first, start, end)
  }

  prove every i in 0..steps.size {
    steps[i].fits(now) and (i >= at + lanes.width or steps[i].is_true(now))
  } by {
    Split { start, middle, end } = steps[i].rows
    if i < at or i >= at + count {
      prove lessons.avoid(count, start, middle) and lessons.avoid(count, middle, end)
      settled_alike(now, before, start, middle)
    }
  }
}

// Pages.

spec fn has_page(level: Level, page: Page) -> Bool {
  page.is_ready()
    and are_in_order(page.forks())
    and every fork in page.forks() { level.forks.has(fork) }
}

spec fn has_stack(level: Level, pages: [Page]) -> Bool {
  every page in pages { has_page(level, page) }
}

proof fn stack_has_pages(level: Level, pages: [Page], skipped: Int) {
  require are_in_order(level.forks), every page in pages { page.is_ready() }
  require 0 <= skipped <= level.forks.size, on_stack(pages) == level.forks[skipped..]
  claim has_stack(level, pages)
  decreases pages.size

  if pages.last() is some(page) {
    stack_has_pages(level, pages[..pages.size - 1], skipped + page.forks().size)
  }
}

proof fn page_fits(level: Level, done: [Step], column: Column, page: Page) {
  require level.after(done).is_at(column), has_page(level, page)
  claim page.fits(column) and every fork in page.forks() { level.step(fork, 0).fits(column) }

  prove every fork in page.forks() { level.step(fork, 0).fits(column) } by {
    levels.fork_fits(level.after(done), column, fork)
  }
}

spec fn Scratch.steps(self, page: Page) -> [Step] { @visits.steps(page, @choices) }

spec fn Scratch.is_found(self, level: Level, page: Page) -> Bool {
  has_page(level, page) and @visits.are_for(page, @choices) and @visits.are_from(level.column, page)
}

spec fn Scratch.is_for(self, level: Level, page: Page) -> Bool {
  opaque

  claim if result and are_fixed(@choices) { @choices.are_allowed() }
  claim if result and not level.is_given { not @choices.has_counts }

  level.is_at(level.column)
    and @is_found(level, page)
    and are_prepared(@choices, level.column, level.is_given)
}

spec fn Scratch.is_passed(self, before: Scratch) -> Bool {
  @visits == before.visits
    and @choices.are_same(before.choices)
    and @choices.are_allowed()
    and (not @choices.has_counts
      or every at in 0..@choices.size { @choices.counts[at] == before.choices.counts[at] })
}

proof fn steps_fit(level: Level, done: [Step], column: Column, page: Page, scratch: Scratch) {
  spec steps = scratch.steps(page)

  require level.after(done).is_at(column), scratch.is_found(level, page)

  claim rows_of(steps) == page.forks() and scratch.choices.steps() == mixed_among(steps)
  claim every step in steps { level.has_step(step) and step.fits(column) }
  claim every step in scratch.choices.steps() { step.fits(column) }
  claim are_in_order(rows_of(scratch.choices.steps())) and scratch.choices.size <= page.forks().size

  page_fits(level, done, column, page)
  forks.choices_are_mixed(scratch.visits, page, scratch.choices)

  levels.mixed_are_among(steps)
}

proof fn choices_are_few(level: Level, page: Page, scratch: Scratch) {
  require scratch.is_for(level, page)
  claim scratch.choices.size <= page.forks().size

  steps_fit(level, [], level.column, page, scratch)
}

proof fn stays_for(level: Level, page: Page, before: Scratch, now: Scratch) {
  require before.is_for(level, page), now.is_passed(before)
  claim now.is_for(level, page)
  claim not are_fixed(before.choices) or now.steps(page) == before.steps(page)

  forks.counts_may_change(before.visits, page, before.choices, now.choices)
}

proof fn steps_can_extend(level: Level, page: Page, scratch: Scratch) {
  require scratch.is_for(level, page), scratch.choices.are_allowed()
  claim scratch.visits.are_for(page, scratch.choices) and scratch.choices.size <= page.forks().size
  claim every step in scratch.steps(page) { can_extend(step) }

  steps_fit(level, [], level.column, page, scratch)
  choices = scratch.choices
  prove every at in 0..choices.size { choices.steps()[at].is_allowed() }
}

// Whether it has just the longer forks that some visits lead to.
spec fn holds(longer: Longer, level: Level, steps: [Step]) -> Bool {
  longer.forks(0) == longer_forks(steps, 0, level.column.zeros)
    and longer.forks(1) == longer_forks(steps, 1, level.column.zeros)
}

proof fn extends_steps(a: [Step], b: [Step], zeros: Int) {
  claim longer_forks(a + b, 0, zeros) == longer_forks(a, 0, zeros) + longer_forks(b, 0, zeros)
  claim longer_forks(a + b, 1, zeros) == longer_forks(a, 1, zeros) + longer_forks(b, 1, zeros)

  longer_forks_join(a, b, 0, zeros)
}

// A few forks.

spec fn with_fork(splits: [Split], fork: Fork) -> [Split] {
  if fork.rows().parts() { splits + [fork.rows()] } else { splits }
}

spec fn has_forks(halves: [Fork], first: Int, splits: [Split]) -> Bool {
  0 <= first <= halves.size - splits.size
    and every at, split in splits { halves[first + at].rows() == split }
}

proof fn extends_one_step(done: [Step], step: Step, bit: Int, zeros: Int, fork: Fork) {
  require fork.rows() == step.longer(bit, zeros)
  claim longer_forks(done + [step], bit, zeros) == with_fork(longer_forks(done, bit, zeros), fork)
}

// Strands.

spec fn Places.hold(self, halves: Halves, forks: [Split]) -> Bool {
  @size == forks.size
    and has_forks(halves, @half, forks[..@after_zero])
    and has_forks(halves, @half + few, forks[@after_zero..])
}

spec fn all_longer_forks(level: Level, done: [Step]) -> [Split] {
  longer_forks(done, 0, level.column.zeros) + longer_forks(done, 1, level.column.zeros)
}

spec fn Strand.holds(self, forks: [Split]) -> Bool {
  @size == forks.size
    and if @pages.is_empty() {
      @places.hold(@halves, forks)
    } else {
      on_stack(@pages) == forks and every page in @pages { page.is_ready() }
    }
}

// Whether some visits have been through all of a level, and it has the forks that they lead to.
spec fn Strand.has_moved_on(self, level: Level, done: [Step]) -> Bool {
  done.size == level.forks.size and @holds(all_longer_forks(level, done))
}

// Whether there can't be too many longer forks to count. With phases, a column is small enough for
// twice its forks. Without them, the longer forks are in the same column, so it has more rows.
spec fn has_room(level: Level) -> Bool {
  level.column.size <= circle.max_block_bytes or level.leads_to(level)
}

proof fn longer_forks_fit(level: Level, done: [Step], column: Column) {
  require has_room(level), level.done.is_empty()
  require level.after(done).is_at(column), level.after(done).left().is_empty()
  claim all_longer_forks(level, done).size <= counts.max_bits

  levels.forks_are_few(level.after(done), column)
  if level.leads_to(level) {
    levels.next_is_sound(level, done, column)
    levels.forks_are_few(level.after(done).next(column), column)
  }
}

spec fn Tools.are_idle(self) -> Bool { @longer.is_empty() and @crews.are_idle() }

// Crews.

// The visits to its first so many pages.
spec fn Hand.steps(self, count: Int) -> [Step] {
  decreases max(count, 0)

  if count <= 0 or count > min(@pages.size, @scratch.size) { return [] }
  @steps(count - 1) + @scratch[count - 1].steps(@pages[count - 1])
}

proof fn same_steps(a: Hand, b: Hand, count: Int) {
  require a.pages == b.pages,
    a.scratch.size == b.scratch.size,
    count <= min(a.pages.size, a.scratch.size)
  require every i in 0..count {
    a.scratch[i].steps(a.pages[i]) == b.scratch[i].steps(b.pages[i])
  }

  claim a.steps(count) == b.steps(count)
  decreases max(count, 0)

  if count > 0 { same_steps(a, b, count - 1) }
}

spec fn Hand.is_empty(self) -> Bool { @pages.is_empty() and @finished == 0 and @longer.is_empty() }

spec fn Hand.is_dealt(self, level: Level) -> Bool {
  has_stack(level, @pages)
    and @pages.size <= @scratch.size
    and @finished == 0
    and @longer.is_empty()
}

// Whether its pages have been looked up, and perhaps passed too.
spec fn Hand.is_for(self, level: Level, is_passed: Bool) -> Bool {
  @finished <= @pages.size <= @scratch.size
    and holds(@longer, level, @steps(@finished))
    and (not @pages.is_empty() or @longer.is_empty())
    and every i, page in @pages {
      @scratch[i].is_for(level, page)
        and if is_passed {
          @scratch[i].choices.are_allowed()
        } else {
          i >= @finished or are_fixed(@scratch[i].choices)
        }
    }
}

proof fn hand_is_passed(level: Level, before: Hand, now: Hand) {
  require before.is_for(level, false), now.pages == before.pages
  require now.longer == before.longer,
    now.finished == before.finished,
    now.scratch.size == before.scratch.size
  require every i in 0..now.pages.size { now.scratch[i].is_passed(before.scratch[i]) }
  claim now.is_for(level, true)

  prove every i, page in now.pages {
    now.scratch[i].is_for(level, page)
      and (i >= now.finished or now.scratch[i].steps(page) == before.scratch[i].steps(page))
  } by {
    stays_for(level, page, before.scratch[i], now.scratch[i])
  }

  same_steps(before, now, now.finished)
}

spec fn Crew.is_empty(self) -> Bool {
  @hands.size <= crew_size and every hand in @hands { hand.is_empty() }
}

spec fn Crew.is_for(self, level: Level, is_passed: Bool) -> Bool {
  @hands.size <= crew_size and every hand in @hands { hand.is_for(level, is_passed) }
}

spec fn Crews.are_idle(self) -> Bool { @working.is_empty() and @passing.is_empty() }

spec fn in_hands(hands: [Hand]) -> [Split] {
  decreases hands.size

  last = hands.last() else return []
  in_hands(hands[..hands.size - 1]) + in_pages(last.pages)
}

spec fn have_same_pages(a: [Hand], b: [Hand]) -> Bool {
  a.size == b.size and every i in 0..a.size { a[i].pages == b[i].pages }
}

proof fn same_pages_same_forks(a: [Hand], b: [Hand]) {
  require have_same_pages(a, b)
  claim in_hands(a) == in_hands(b)
  decreases a.size

  if a.size > 0 { same_pages_same_forks(a[..a.size - 1], b[..b.size - 1]) }
}

proof fn idle_has_no_forks(hands: [Hand]) {
  require every hand in hands { hand.pages.is_empty() }
  claim in_hands(hands) == []
  decreases hands.size

  if hands.size > 0 { idle_has_no_forks(hands[..hands.size - 1]) }
}

proof fn busy_has_forks(hands: [Hand], level: Level, is_passed: Bool) {
  require every hand in hands { hand.is_for(level, is_passed) }
  claim in_hands(hands).size > 0 or every hand in hands { hand.pages.is_empty() }
  decreases hands.size

  if hands.last() is some(hand) {
    busy_has_forks(hands[..hands.size - 1], level, is_passed)
    if not hand.pages.is_empty() { pages_split(hand.pages, 0) }
  }
}

proof fn hands_split(hands: [Hand], at: Int) {
  require 0 <= at < hands.size
  claim in_hands(hands[..at + 1]) == in_hands(hands[..at]) + in_pages(hands[at].pages)
  claim in_hands(hands) == in_hands(hands[..at + 1]) + in_hands(hands[at + 1..])
}

proof fn pages_split(pages: [Page], at: Int) {
  require 0 <= at < pages.size
  claim in_pages(pages[..at + 1]) == in_pages(pages[..at]) + pages[at].forks()
  claim in_pages(pages) == in_pages(pages[..at + 1]) + in_pages(pages[at + 1..])
}

// Once the first of three parts is done, the second is next.
proof fn part_is_next(
  level: Level,
  before: [Step],
  done: [Step],
  a: [Split],
  b: [Split],
  c: [Split],
) {
  require level.done.is_empty(), before.size <= level.forks.size, done.size == before.size + a.size
  require (a + b + c).is_prefix_of(level.after(before).left())
  claim b.is_prefix_of(level.after(done).left())
}
