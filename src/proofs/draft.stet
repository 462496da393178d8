// Proves that a lesson settles its own rows of a Draft, and leaves the others alone.
part of column

spec fn Near.is_from(self, column: Column) -> Bool {
  @first + near_groups <= column.groups.size and every k in 0..near_groups {
    @totals[k] == column.groups[@first + k] >> 33
      and @marks[k] == marks_of(column.groups[@first + k])
  }
}

// Within a group.

// Whether the places from one to another all have marks, or none do.
spec fn is_run(group: u64, start: Int, end: Int, is_marked: Bool) -> Bool {
  every k in start..end { has_bit(group, k) == is_marked }
}

spec fn same_marks(a: u64, b: u64, start: Int, end: Int) -> Bool {
  every k in start..end { has_bit(a, k) == has_bit(b, k) }
}

proof fn counts_a_run(group: u64, start: Int, end: Int, is_marked: Bool) {
  require 0 <= start <= end <= 32, is_run(group, start, end, is_marked)
  claim every k in start..end + 1 {
    rank_in(group, k) == rank_in(group, start) + if is_marked { k - start } else { 0 }
  }

  decreases end

  if start < end {
    counts_a_run(group, start, end - 1, is_marked)
    rank_counts_a_mark(group, end - 1)
  }
}

proof fn counts_the_same(a: u64, b: u64, start: Int, end: Int) {
  require 0 <= start <= end <= 32, same_marks(a, b, start, end)
  claim every k in start..end + 1 {
    rank_in(a, k) - rank_in(a, start) == rank_in(b, k) - rank_in(b, start)
  }

  decreases end

  if start < end {
    counts_the_same(a, b, start, end - 1)
    rank_counts_a_mark(a, end - 1)
    rank_counts_a_mark(b, end - 1)
  }
}

proof fn first_marks_are_counted(group: u64, size: Int, zeros: Int) {
  require 0 <= zeros <= size
  require if size < 32 {
    group >> 33 == 0 and marks_of(group) == low_bits(u32(zeros))
  } else {
    group >> 33 == zeros and marks_of(group) == 0
  }

  claim rank_in(group, size % 32) == zeros and rank_in(group, 0) == group >> 33
  claim rank_in(0, 0) == 0 and (size != 1 or has_bit(group, 0) == (zeros == 1))

  marked = if size < 32 { zeros } else { 0 }
  prove every k in 0..32 { has_bit(group, k) == (k < marked) } by bits
  rank_counts_a_mark(group, 0)
  counts_a_run(group, marked, 32, false)
}

proof fn fills_top(group: u64, place: u32, marks: u32) {
  require place < 32, marks == 0 or marks == u32.max_value()

  spec now = with_top(group, place, marks)
  claim now >> 33 == group >> 33 by bits
  claim every k in 0..32 {
    has_bit(now, k) == if k < place { has_bit(group, k) } else { marks != 0 }
  } by bits
}

proof fn fills_bottom(group: u64, place: u32, marks: u32, total: u32) {
  require place < 32, total < 1 << 31, marks == 0 or marks == u32.max_value()

  spec low = low_bits(place)
  spec now = group_of(total, (marks_of(group) & ~low) | (marks & low))
  claim every k in 0..32 {
    has_bit(now, k) == if k < place { marks != 0 } else { has_bit(group, k) }
  } by bits
}

// Across a column.

// What's settled stays so, while other rows change.
pub proof fn stays_settled(before: Column, now: Column, from: Int, to: Int, start: Int, end: Int) {
  require now.differs_within(before, from, to), 0 <= start <= end <= now.size
  require end <= from or to <= start
  claim now.matches(before, start, end)
  claim now.is_settled(start, end) == before.is_settled(start, end)

  settled_alike(now, before, start, end)
}

pub proof fn settled_alike(a: Column, b: Column, start: Int, end: Int) {
  require a.matches(b, start, end), start <= end
  claim a.is_settled(start, end) == b.is_settled(start, end)
}

pub proof fn matches_through(a: Column, b: Column, c: Column, start: Int, end: Int) {
  require a.matches(b, start, end), b.matches(c, start, end)
  claim a.matches(c, start, end)
}

pub proof fn whole_is_settled(column: Column, start: Int, end: Int) {
  require column.is_whole(), 0 <= start <= end <= column.size
  claim column.is_settled(start, end)

  ranks_rise(column, start, end)
  zeros = column.rank(end) - column.rank(start)
  if zeros == 0 or zeros == end - start {
    bit = Int(zeros == 0)
    prove every row in start..end {
      column.bit(row) == bit
        and column.rank(row) == column.rank(start) + if bit == 0 { row - start } else { 0 }
    } by {
      ranks_rise(column, start, row)
      ranks_rise(column, row + 1, end)
    }
  }
}

// Any row splits a run into two.
pub proof fn run_is_settled(column: Column, start: Int, split: Int, end: Int) {
  spec zeros = column.rank(end) - column.rank(start)

  require column.is_settled(start, end), start < split < end, zeros == 0 or zeros == end - start

  claim column.is_settled(start, split) and column.is_settled(split, end)
  claim column.rank(split) == column.rank(start) + min(zeros, split - start)
}

proof fn filling_settles(before: Column, now: Column, start: Int, end: Int, is_zero: Bool) {
  spec (first, last) = (start / 32, end / 32)

  require 0 <= start, first < last, end <= before.size
  require now.size == before.size, now.zeros == before.zeros
  require before.rank(end) == before.rank(start) + if is_zero { end - start } else { 0 }
  require every i in 0..now.groups.size { first <= i <= last or now.groups[i] == before.groups[i] }
  require now.groups[first] >> 33 == before.groups[first] >> 33
  require same_marks(now.groups[first], before.groups[first], 0, start % 32)
  require is_run(now.groups[first], start % 32, 32, is_zero)
  require every i in first + 1..last { is_run(now.groups[i], 0, 32, is_zero) }
  require is_run(now.groups[last], 0, end % 32, is_zero)
  require same_marks(now.groups[last], before.groups[last], end % 32, 32)
  require every i in first + 1..last + 1 {
    now.groups[i] >> 33 == before.rank(start) + if is_zero { 32 * i - start } else { 0 }
  }

  claim now.is_settled(start, end) and now.differs_within(before, start, end)

  rank_counts_a_mark(now.groups[first], 0)
  rank_counts_a_mark(before.groups[first], 0)
  counts_the_same(now.groups[first], before.groups[first], 0, start % 32)
  prove now.matches(before, 0, start)
  prove every row in start..end + 1 {
    now.rank(row) == before.rank(start) + (if is_zero { row - start } else { 0 })
      and (row == end or now.bit(row) == Int(not is_zero))
  } by {
    group = row / 32
    rank_counts_a_mark(now.groups[group], 0)
    counts_a_run(
      now.groups[group],
      if group == first { start % 32 } else { 0 },
      if group == last { end % 32 } else { 32 },
      is_zero,
    )
  }

  prove now.rank(end) == before.rank(end)
  counts_the_same(now.groups[last], before.groups[last], end % 32, 32)
  prove now.matches(before, end, now.size)
}

// Lessons.

// Whether its row's group has been marked, and only the fills that it owes are left to do.
spec fn Lesson.is_begun(self, column: Column, owes_up: Bool, owes_down: Bool) -> Bool {
  @fits(column)
    and column.rank(@row) == @zeros_above
    and (owes_up and @fills_up() or column.is_settled(@start(), @row))
    and (owes_down and @fills_down() or column.is_settled(@row, @end()))
}

spec fn Lesson.marks_group(self, before: u64, now: u64) -> Bool {
  @upper.zeros <= @zeros_above
    and now >> 33 == (if @sets_total() { u64(@total()) } else { before >> 33 })
    and marks_of(now) == (marks_of(before) & ~@changed()) | @marks()
}

spec fn Lesson.has_masks(self, kept: u64, set: u64) -> Bool {
  @upper.zeros <= @zeros_above
    and kept >> 33 == (if @sets_total() { 0 } else { (1 << 31) - 1 })
    and set >> 33 == (if @sets_total() { @total() } else { 0 })
    and marks_of(kept) == ~@changed()
    and marks_of(set) == @marks()
}

proof fn masks_mark(lesson: Lesson, group: u64, kept: u64, set: u64) {
  require lesson.has_masks(kept, set)
  claim lesson.marks_group(group, (group & kept) | set)

  now = (group & kept) | set
  prove marks_of(now) == (marks_of(group) & marks_of(kept)) | marks_of(set) by bits
  prove kept >> 33 != 0 or now >> 33 == set >> 33 by bits
  prove kept >> 33 != (1 << 31) - 1 or set >> 33 != 0 or now >> 33 == group >> 33 by bits
}

proof fn marks_are_replaced(before: u64, now: u64, changed: u32, marks: u32) {
  require marks_of(now) == (marks_of(before) & ~changed) | marks
  claim every k in 0..32 {
    has_bit(now, k) == (has_bit32(marks, k) or has_bit(before, k) and not has_bit32(changed, k))
  } by bits
}

proof fn marking_begins(lesson: Lesson, before: Column, now: Column) {
  spec at = Int(lesson.row) / 32

  require lesson.fits(before), now.size == before.size, now.zeros == before.zeros
  require every i in 0..now.groups.size { i == at or now.groups[i] == before.groups[i] }
  require lesson.marks_group(before.groups[at], now.groups[at])

  claim lesson.is_begun(now, true, true)
    and now.differs_within(before, lesson.start(), lesson.end())

  // From `top` to `bottom`, the group has some ones, the zeros around `place`, and more ones.
  (was, group, place) = (before.groups[at], now.groups[at], Int(lesson.row) % 32)
  (top, bottom) = (max(place - lesson.upper.rows, 0), min(place + lesson.lower.rows, 32))
  (first, end) = (max(place - lesson.upper.zeros, 0), min(place + lesson.lower.zeros, 32))
  marks_are_replaced(was, group, lesson.changed(), lesson.marks())
  prove every k in 0..32 {
    has_bit(group, k) == if top <= k < bottom { first <= k < end } else { has_bit(was, k) }
  }

  rank_counts_a_mark(was, 0)
  rank_counts_a_mark(group, 0)
  counts_the_same(group, was, 0, top)
  counts_a_run(group, top, first, false)
  counts_a_run(group, first, end, true)
  counts_a_run(group, end, bottom, false)
  counts_the_same(group, was, bottom, 32)
  prove now.matches(before, 0, lesson.start())
  prove now.rank(lesson.row) == lesson.zeros_above
  prove now.rank(lesson.end()) == before.rank(lesson.end())
  prove now.matches(before, lesson.end(), now.size)
  prove lesson.fills_up() or now.is_settled(lesson.start(), lesson.row)
  prove lesson.fills_down() or now.is_settled(lesson.row, lesson.end())
}

pub spec fn Lessons.are_apart(self, count: Int) -> Bool {
  count <= lanes.width and every j in 0..count {
    every i in 0..j { @at(i).end() <= @at(j).start() }
  }
}

// Whether any rows that none of the lessons is about are as they were.
pub spec fn Lessons.spare_the_rest(self, count: Int, before: Column, now: Column) -> Bool {
  now.size == before.size and now.zeros == before.zeros and every end in 0..before.size + 1 {
    every start in 0..end + 1 {
      if @avoid(count, start, end) { now.matches(before, start, end) }
    }
  }
}

pub spec fn Lessons.avoid(self, count: Int, start: Int, end: Int) -> Bool {
  count <= lanes.width and every k in 0..count { end <= @at(k).start() or @at(k).end() <= start }
}

// Whether the first `marked` lessons are begun, and owe only the fills that two masks have.
spec fn Lessons.are_begun(
  self,
  count: Int,
  first: Column,
  now: Column,
  marked: Int,
  up: u64,
  down: u64,
) -> Bool {
  count <= lanes.width and @spare_the_rest(count, first, now) and every k in 0..count {
    @at(k).fits(now) and (k >= marked or @at(k).is_begun(now, has_bit(up, k), has_bit(down, k)))
  }
}

// Whether a lesson has got as far in one column as in another.
spec fn Lesson.is_alike(self, a: Column, b: Column) -> Bool {
  @fits(a) == @fits(b)
    and a.rank(@row) == b.rank(@row)
    and a.is_settled(@start(), @row) == b.is_settled(@start(), @row)
    and a.is_settled(@row, @end()) == b.is_settled(@row, @end())
}

proof fn others_are_spared(
  lessons: Lessons,
  count: Int,
  first: Column,
  before: Column,
  now: Column,
  k: Lane16,
) {
  spec (from, to) = (lessons.at(k).start(), lessons.at(k).end())

  require k < count, lessons.are_apart(count), lessons.spare_the_rest(count, first, before)
  require every i in 0..count { lessons.at(i).fits(before) }
  require now.differs_within(before, from, to)

  claim lessons.spare_the_rest(count, first, now)
  claim every i in 0..count { i == k or lessons.at(i).is_alike(before, now) }

  prove every i in 0..count { i == k or lessons.at(i).is_alike(before, now) } by {
    lesson = lessons.at(i)
    stays_settled(before, now, from, to, lesson.start(), lesson.row)
    stays_settled(before, now, from, to, lesson.row, lesson.end())
  }
}
