// The last column of a circle's sorted rotations, which is its Burrows-Wheeler transform.
//
// The rotations that begin with a pattern w are neighboring rows, and their last bits are the bits
// that come before each w. So the count of 0w is the number of zeros in that part of the column.
part proofs/column, proofs/draft

import masks { Lane16 }
import ./circle { agree, bit_at }
import ./counts { Count }
import ./lanes { Lanes }
import ./tape { Tape }

// A group is 32 rows. Its low half has a *mark* for each that holds a zero, and its high half is
// the number of zeros above them. That's one word, so that one gather reads it.
pub type Column { groups: List<u64>, pub readonly size: Count, pub readonly zeros: Count }
  claim @groups.size == @size / 32 + 1

// The last bit of a row.
pub spec fn Column.bit(self, row: Int) -> Int {
  opaque

  claim 0 <= result <= 1

  if 0 <= row < @size { 1 - Int(has_bit(@groups[row / 32], row % 32)) } else { 0 }
}

// What the groups give as the number of zeros above a row.
pub spec fn Column.rank(self, row: Int) -> Int {
  opaque

  if 0 <= row <= @size { rank_in(@groups[row / 32], row % 32) } else { 0 }
}

// Whether that's right for every row, which in a Draft it needn't be.
pub spec fn Column.is_whole(self) -> Bool {
  opaque

  @rank(0) == 0
    and @rank(@size) == @zeros
    and every row in 0..@size { @rank(row + 1) == @rank(row) + 1 - @bit(row) }
}

// The row of the rotation that starts a bit earlier.
pub spec fn Column.earlier(self, row: Int) -> Int {
  if @bit(row) == 0 { @rank(row) } else { @zeros + row - @rank(row) }
}

inline fn group_of(zeros_above: u32, marks: u32) -> u64 {
  proved require zeros_above < 1 << 31
  claim never panics
  claim result >> 33 == zeros_above and marks_of(result) == marks by bits

  (u64(zeros_above) << 33) | u64(marks)
}

inline fn marks_of(group: u64) -> u32 { u32(group & 0xffff_ffff) }

inline fn bit_at_place(group: u64, place: u32) -> u32 {
  proved require place < 32
  claim result == 1 - Int(has_bit(group, place)) by bits

  (~marks_of(group) >> Int(place)) & 1
}

inline fn zeros_above_place(group: u64, place: u32) -> u32 {
  proved require place < 32
  claim result == rank_in(group, place) by bits

  u32(group >> 33) + u32((marks_of(group) & low_bits(place)).count_ones())
}

// Makes a column from a tape that has a 1 for each row that holds a zero.
pub simd fn Column.of_marks(marks: Tape) -> Column {
  require marks.size <= counts.max_bits
  claim result.size == marks.size and result.is_whole()
  claim every row in 0..marks.size { result.bit(row) == 1 - Int(marks.has(row)) }

  var groups = List.filled(marks.size / 32 + 1, u64(0)), zeros = 0
  for at in 0..groups.size {
    invariant every i in 0..at { marks_of(groups[i]) == marks.words[i] }
    invariant 0 <= zeros <= 32 * at and are_counted(groups, at, zeros)

    groups[at] = group_of(u32(zeros), marks.words[at])
    zeros += marks.words[at].count_ones()
  }

  proof last_group_is_counted(groups[marks.size / 32], marks.size % 32)
  column = Column { groups, size: marks.size, zeros }
  prove every row in 0..marks.size { column.bit(row) == 1 - Int(marks.has(row)) } by {
    marks_are_low_bits(column.groups[row / 32], row % 32)
  }

  proof counted_is_whole(column, zeros)
  column
}

pub inline fn Column.zeros_above(self, row: Int) -> Int {
  proved require 0 <= row <= @size
  claim never panics
  claim result == @rank(row)

  zeros_above_place(@groups[row >> 5], u32(row & 31))
}

inline fn Column.groups_of(self, rows: Lanes) -> [u64; lanes.width] {
  lanes.gather(@groups, lanes.of(k => rows[k] >> 5))
}

pub inline fn Column.zeros_above_each(self, rows: Lanes) -> Lanes {
  proved require every row in rows { row <= @size }
  claim never panics
  claim every k in 0..lanes.width { result[k] == @rank(rows[k]) }

  groups = @groups_of(rows)
  lanes.of(k => zeros_above_place(groups[k], rows[k] & 31))
}

// Some neighboring groups, in vectors. Picking lanes from those is much quicker than a gather.
type Near { first: u32, totals: [u32; near_groups], marks: [u32; near_groups] }

const near_groups = 32

pub inline fn Column.is_near(self, first_row: u32, last_row: u32) -> Bool {
  first = Int(first_row >> 5)
  (Int(last_row >> 5) < first + near_groups) & (first + near_groups <= @groups.size)
}

inline fn Column.near(self, first_row: u32) -> Near {
  proved require first_row / 32 + near_groups <= @groups.size
  claim result.first == first_row / 32 and result.is_from(self)

  groups = @groups[Int(first_row >> 5)..][..near_groups]
  var near = Near { first: first_row >> 5, totals: [0; near_groups], marks: [0; near_groups] }
  for k in 0..near_groups { near.totals[k] = u32(groups[k] >> 33) }
  for k in 0..near_groups { near.marks[k] = marks_of(groups[k]) }
  near
}

// Returns the zeros above some rows that are all between two that `is_near` has passed.
pub inline fn Column.zeros_above_near(self, first_row: u32, a: Lanes, b: Lanes) -> (Lanes, Lanes) {
  proved require every k in 0..lanes.width {
    first_row <= a[k] <= b[k] <= @size and @is_near(first_row, b[k])
  }

  claim never panics
  claim every k in 0..lanes.width { result.0[k] == @rank(a[k]) and result.1[k] == @rank(b[k]) }

  near = @near(first_row)
  (near.zeros_above_each(a, proof_only(self)), near.zeros_above_each(b, proof_only(self)))
}

inline fn Near.zeros_above_each(self, rows: Lanes, column: ProofOnly<Column>) -> Lanes {
  proved require @is_from(column)
  proved require every row in rows { row <= column.size and 0 <= row / 32 - @first < near_groups }
  claim every k in 0..lanes.width { result[k] == column.rank(rows[k]) }

  prove every k in 0..lanes.width {
    column.rank(rows[k]) == zeros_above_place(column.groups[rows[k] / 32], rows[k] & 31)
  }

  group = lanes.subtract(lanes.of(k => rows[k] >> 5), lanes.all(@first))
  (total, marks) = (lanes.of(k => @totals[Int(group[k])]), lanes.of(k => @marks[Int(group[k])]))
  lanes.add(total, lanes.of(k => u32((marks[k] & low_bits(rows[k] & 31)).count_ones())))
}

pub inline fn Column.prefetch(self, row: u32) { @groups.prefetch(Int(row >> 5)) }

// Returns the last bit of a row, and the row of the rotation that starts with that bit.
pub inline fn Column.step_back(self, row: u32) -> (u32, u32) {
  proved require @is_whole() and row < @size
  claim never panics
  claim result.0 == @bit(row) and result.1 == @earlier(row) and result.1 < @size

  proof earlier_is_a_row(self, row)
  group = @groups[Int(row >> 5)]
  (bit, above) = (bit_at_place(group, row & 31), zeros_above_place(group, row & 31))
  after_one = u32(@zeros) + (row - above)
  (bit, if bit == 0 { above } else { after_one })
}

pub simd fn Column.steps_back(self, from: Count, steps: Size) -> Count {
  require from < @size
  proved require @is_whole()

  var row = u32(from)
  for _ in 0..steps { row = @step_back(row).1 }
  row
}

pub inline fn Column.step_back_each(self, rows: Lanes) -> (Lanes, Lanes) {
  proved require @is_whole() and every row in rows { row < @size }
  claim never panics
  claim every k in 0..lanes.width {
    result.0[k] == @bit(rows[k]) and result.1[k] == @earlier(rows[k])
  }

  prove every k in 0..lanes.width { 0 <= @rank(rows[k]) <= rows[k] } by {
    earlier_is_a_row(self, rows[k])
  }

  groups = @groups_of(rows)
  bits = lanes.of(k => bit_at_place(groups[k], rows[k] & 31))
  above = lanes.of(k => zeros_above_place(groups[k], rows[k] & 31))
  after_one = lanes.add(lanes.all(u32(@zeros)), lanes.subtract(rows, above))
  (bits, lanes.of(k => if bits[k] == 0 { above[k] } else { after_one[k] }))
}

// A column that the decoder is still working out. It's right about the zeros above the rows that
// it's been told of, and about all the rows between two of those that hold the same bit. Elsewhere
// it holds the right number of zeros in any order.
pub type Draft { pub readonly column: Column }

pub fn Draft.new(size: Count, zeros: Count) -> Draft {
  require zeros <= size
  claim result.column.size == size and result.column.zeros == zeros
  claim result.column.rank(0) == 0 and result.column.rank(size) == zeros
  claim result.column.is_settled(0, size)

  var groups = List.filled(size / 32 + 1, u64(0))
  last = if size < 32 { group_of(0, low_bits(u32(zeros))) } else { group_of(u32(zeros), 0) }
  proof first_marks_are_counted(last, size, zeros)
  groups[size / 32] = last
  var draft = Draft { column: Column { groups, size, zeros } }

  // With phases, a column can be all zeros, and then no lesson will say so.
  if zeros == size and size >= 32 { draft.fill(0, u32(size), 0, u32(size)) }
  draft
}

// Whether a column has what a Draft can know of the rows from one to another, given how many zeros
// they hold. If they all hold the same bit, that's everything.
pub spec fn Column.is_settled(self, start: Int, end: Int) -> Bool {
  opaque

  claim if result { 0 <= @rank(end) - @rank(start) <= end - start }

  zeros = @rank(end) - @rank(start)
  0 <= zeros <= end - start
    and (zeros > 0 or @has_run(start, end, 1))
    and (zeros < end - start or @has_run(start, end, 0))
}

pub spec fn Column.has_run(self, start: Int, end: Int, bit: Int) -> Bool {
  every row in start..end {
    @bit(row) == bit and @rank(row) == @rank(start) + if bit == 0 { row - start } else { 0 }
  }
}

// Whether two columns are the same from one row to another.
pub spec fn Column.matches(self, other: Column, start: Int, end: Int) -> Bool {
  opaque

  claim if result and start <= end {
    @rank(start) == other.rank(start) and @rank(end) == other.rank(end)
  }

  (every row in start..end + 1 { @rank(row) == other.rank(row) })
    and every row in start..end { @bit(row) == other.bit(row) }
}

// Whether they differ only between two rows.
pub spec fn Column.differs_within(self, other: Column, start: Int, end: Int) -> Bool {
  @size == other.size
    and @zeros == other.zeros
    and @matches(other, 0, start)
    and @matches(other, end, @size)
}

// Some neighboring rows, and how many of them hold a zero.
pub data Stretch { rows: u32, zeros: u32 }

// How many zeros are above a row, and the stretches from there to the nearest known rows.
pub data Lesson { row: u32, zeros_above: u32, upper: Stretch, lower: Stretch }

pub spec fn Lesson.start(self) -> Int { @row - @upper.rows }
pub spec fn Lesson.end(self) -> Int { @row + @lower.rows }

// Whether it agrees with what a column has at its two ends.
pub spec fn Lesson.fits(self, column: Column) -> Bool {
  0 <= @start() < @row < @end() <= column.size
    and @upper.zeros <= min(@upper.rows, @zeros_above)
    and @lower.zeros <= @lower.rows
    and @zeros_above - @upper.zeros <= @start()
    and column.rank(@start()) == @zeros_above - @upper.zeros
    and column.rank(@end()) == @zeros_above + @lower.zeros
}

pub spec fn Lesson.is_learned(self, column: Column) -> Bool { @is_begun(column, false, false) }

// Sixteen lessons.
pub data Lessons {
  row: Lanes,
  zeros_above: Lanes,
  upper_rows: Lanes,
  upper_zeros: Lanes,
  lower_rows: Lanes,
  lower_zeros: Lanes,
}

pub inline fn Lessons.at(self, k: Lane16) -> Lesson {
  Lesson {
    row: @row[k],
    zeros_above: @zeros_above[k],
    upper: Stretch { rows: @upper_rows[k], zeros: @upper_zeros[k] },
    lower: Stretch { rows: @lower_rows[k], zeros: @lower_zeros[k] },
  }
}

// Returns the marks of the row's group that the lesson changes, and what they become. It puts the
// zeros next to the row, which is right for a stretch of one bit, and does no harm in any other.
inline fn Lesson.changed(self) -> u32 { span(@row & 31, @upper.rows, @lower.rows) }
inline fn Lesson.marks(self) -> u32 { span(@row & 31, @upper.zeros, @lower.zeros) }

// Returns the bits from `up` below a place to `down` above it, as far as a group goes.
inline fn span(place: u32, up: u32, down: u32) -> u32 {
  require place < 32
  claim every k in 0..32 { has_bit32(result, k) == (place - up <= k < place + down) } by bits

  first = place - min(up, place)
  end = place + min(down, 32)
  (if end >= 32 { u32.max_value() } else { low_bits(end & 31) }) ^ low_bits(first)
}

// A group's total is only in doubt if no row is known from the top of the group to this one.
inline fn Lesson.sets_total(self) -> Bool { @upper.rows > @row & 31 }
inline fn Lesson.total(self) -> u32 { @zeros_above - min(@upper.zeros, @row & 31) }

inline fn Stretch.is_plain(self) -> Bool { (@zeros == 0) | (@zeros == @rows) }
inline fn Lesson.fills_up(self) -> Bool { @upper.is_plain() & @sets_total() }
inline fn Lesson.fills_down(self) -> Bool { @lower.is_plain() & (@lower.rows > 32 - (@row & 31)) }

pub inline fn Draft.learn(edit self, lesson: Lesson) {
  proved require lesson.fits(@column)
  claim never panics
  claim lesson.is_learned(@column)
  claim @column.differs_within(old @column, lesson.start(), lesson.end())

  spec first = @column
  edit group = @column.groups[Int(lesson.row >> 5)]
  total = if lesson.sets_total() { lesson.total() } else { u32(group >> 33) }
  group = group_of(total, (marks_of(group) & ~lesson.changed()) | lesson.marks())
  proof marking_begins(lesson, first, @column)
  if lesson.fills_up() { @fill_up(lesson, proof_only(true)) }
  if lesson.fills_down() { @fill_down(lesson) }
}

// Learns the first `count` of sixteen lessons, which are about different rows.
pub inline fn Draft.learn_each(edit self, count: Int, lessons: Lessons) {
  require 0 <= count <= lanes.width
  proved require lessons.are_apart(count) and every k in 0..count { lessons.at(k).fits(@column) }
  proved require every k in 0..lanes.width {
    lessons.upper_zeros[k] <= lessons.zeros_above[k] <= counts.max_bits
  }

  claim never panics
  claim every k in 0..count { lessons.at(k).is_learned(@column) }
  claim lessons.spare_the_rest(count, old @column, @column)

  spec first = @column
  places = lanes.of(k => lessons.row[k] >> 5)
  changed = lanes.of(k => lessons.at(k).changed())
  marks = lanes.of(k => lessons.at(k).marks())
  kept_total = lanes.of(k => if lessons.at(k).sets_total() { 0 } else { u32.max_value() >> 1 })
  total = lanes.of(k => if lessons.at(k).sets_total() { lessons.at(k).total() } else { 0 })
  var kept = [u64(0); lanes.width], set = [u64(0); lanes.width]
  for k in 0..lanes.width { kept[k] = group_of(kept_total[k], ~changed[k]) }
  for k in 0..lanes.width { set[k] = group_of(total[k], marks[k]) }
  for k in 0..count {
    invariant lessons.are_begun(count, first, @column, k, ~u64(0), ~u64(0))

    spec before = @column
    edit group = @column.groups[Int(places[k])]
    proof masks_mark(lessons.at(k), group, kept[k], set[k])
    group = (group & kept[k]) | set[k]
    proof marking_begins(lessons.at(k), before, @column)
    proof others_are_spared(lessons, count, first, before, @column, k)
  }

  var up = lanes.select(k => (k < count) & lessons.at(k).fills_up())
  var down = lanes.select(k => (k < count) & lessons.at(k).fills_down())
  while up != 0 {
    invariant lessons.are_begun(count, first, @column, count, up, down)
    invariant every k in 0..64 {
      if has_bit(up, k) { k < count and lessons.at(k).fills_up() }
    }

    decreases up

    spec before = @column
    k = masks.first_set_bit(up)
    @fill_up(lessons.at(k), proof_only(has_bit(down, k)))
    proof others_are_spared(lessons, count, first, before, @column, k)
    up = masks.clear_first_set_bit(up)
  }

  while down != 0 {
    invariant lessons.are_begun(count, first, @column, count, 0, down)
    invariant every k in 0..64 {
      if has_bit(down, k) { k < count and lessons.at(k).fills_down() }
    }

    decreases down

    spec before = @column
    k = masks.first_set_bit(down)
    @fill_down(lessons.at(k))
    proof others_are_spared(lessons, count, first, before, @column, k)
    down = masks.clear_first_set_bit(down)
  }
}

inline fn Draft.fill_up(edit self, lesson: Lesson, owes_down: ProofOnly<Bool>) {
  proved require lesson.fills_up() and lesson.is_begun(@column, true, owes_down)
  claim never panics
  claim lesson.is_begun(@column, false, owes_down)
  claim @column.differs_within(old @column, lesson.start(), lesson.end())

  spec before = @column
  @fill(
    lesson.row - lesson.upper.rows,
    lesson.row,
    lesson.zeros_above - lesson.upper.zeros,
    lesson.upper.zeros,
  )
  proof stays_settled(before, @column, lesson.start(), lesson.row, lesson.row, lesson.end())
}

inline fn Draft.fill_down(edit self, lesson: Lesson) {
  proved require lesson.fills_down() and lesson.is_begun(@column, false, true)
  claim never panics
  claim lesson.is_learned(@column)
  claim @column.differs_within(old @column, lesson.start(), lesson.end())

  @fill(lesson.row, lesson.row + lesson.lower.rows, lesson.zeros_above, lesson.lower.zeros)
}

// Fills a stretch of one bit that crosses from one group to another.
inline fn Draft.fill(edit self, start: u32, end: u32, zeros_above: u32, zeros: u32) {
  proved require start / 32 < end / 32 and end <= @column.size and zeros_above <= start
  proved require zeros == 0 or zeros == end - start
  proved require @column.rank(start) == zeros_above and @column.rank(end) == zeros_above + zeros
  claim never panics
  claim @column.is_settled(start, end) and @column.differs_within(old @column, start, end)

  spec (before, is_zero) = (@column, zeros > 0)
  marks = if zeros == 0 { u32(0) } else { u32.max_value() }
  (first, last) = (Int(start >> 5), Int(end >> 5))
  edit groups = @column.groups[..=last]
  proof fills_top(groups[first], start & 31, marks)
  groups[first] = with_top(groups[first], start & 31, marks)
  step = u32(zeros > 0)
  var total = zeros_above + step * (32 - (start & 31))
  spec top = groups[first]
  for at in first + 1..last {
    invariant total == zeros_above + if is_zero { 32 * at - start } else { 0 }
    invariant every i in 0..groups.size {
      if first < i < at {
        groups[i] >> 33 == zeros_above + (if is_zero { 32 * i - start } else { 0 })
          and marks_of(groups[i]) == marks
      } else {
        groups[i] == if i == first { top } else { before.groups[i] }
      }
    }

    groups[at] = group_of(total, marks)
    total += 32 * step
  }

  low = low_bits(end & 31)
  proof fills_bottom(groups[last], end & 31, marks, total)
  groups[last] = group_of(total, (marks_of(groups[last]) & ~low) | (marks & low))
  prove every i in first + 1..last { is_run(@column.groups[i], 0, 32, is_zero) }

  proof filling_settles(before, @column, start, end, is_zero)
}

// Returns a group with its marks replaced from a place on.
inline fn with_top(group: u64, place: u32, marks: u32) -> u64 {
  require place < 32

  top = u64(~low_bits(place))
  (group & ~top) | (u64(marks) & top)
}

// Returns the column, once every row is in a stretch of one bit.
pub fn Draft.finish(take self) -> Column { take @column }

inline fn low_bits(count: u32) -> u32 { (u32.max_value() >> 1) >> Int(31 - count) }
