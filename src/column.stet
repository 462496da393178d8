// The last column of a circle's sorted rotations, which is its Burrows-Wheeler transform.
//
// The rotations that begin with a pattern w are neighboring rows, and their last bits are the bits
// that come before each w. So the count of 0w is the number of zeros in that part of the column.
part proofs/column

import masks { Lane16 }
import ./circle { agree, bit_at }
import ./counts { Count }
import ./lanes { Lanes }
import ./tape { Tape }

// A group is 32 rows. Its low half has a *mark* for each that holds a zero, and its high half is
// the number of zeros above them. That's one word, so that one gather reads it.
pub type Column { groups: List<u64>, pub readonly size: Count, pub readonly zeros: Count }
  claim @groups.size == @size / 32 + 1

// The last bit of a row.
pub spec fn Column.bit(self, row: Int) -> Int {
  opaque

  claim 0 <= result <= 1

  if 0 <= row < @size { 1 - Int(has_bit(@groups[row / 32], row % 32)) } else { 0 }
}

// What the groups give as the number of zeros above a row.
pub spec fn Column.rank(self, row: Int) -> Int {
  opaque

  if 0 <= row <= @size { rank_in(@groups[row / 32], row % 32) } else { 0 }
}

// Whether that's right for every row, which in a Draft it needn't be.
pub spec fn Column.is_whole(self) -> Bool {
  opaque

  @rank(0) == 0
    and @rank(@size) == @zeros
    and every row in 0..@size { @rank(row + 1) == @rank(row) + 1 - @bit(row) }
}

// The row of the rotation that starts a bit earlier.
pub spec fn Column.earlier(self, row: Int) -> Int {
  if @bit(row) == 0 { @rank(row) } else { @zeros + row - @rank(row) }
}

inline fn group_of(zeros_above: u32, marks: u32) -> u64 {
  claim result >> 33 == zeros_above and marks_of(result) == marks by bits

  (u64(zeros_above) << 33) | u64(marks)
}

inline fn marks_of(group: u64) -> u32 { u32(group & 0xffff_ffff) }

inline fn bit_at_place(group: u64, place: u32) -> u32 {
  proved require place < 32
  claim result == 1 - Int(has_bit(group, place)) by bits

  (~marks_of(group) >> Int(place)) & 1
}

inline fn zeros_above_place(group: u64, place: u32) -> u32 {
  proved require place < 32
  claim result == rank_in(group, place) by bits

  u32(group >> 33) + u32((marks_of(group) & low_bits(place)).count_ones())
}

// Makes a column from a tape that has a 1 for each row that holds a zero.
pub simd fn Column.of_marks(marks: Tape) -> Column {
  require marks.size <= counts.max_bits
  claim result.size == marks.size and result.is_whole()
  claim every row in 0..marks.size { result.bit(row) == 1 - Int(marks.has(row)) }

  var groups = List.filled(marks.size / 32 + 1, u64(0)), zeros = 0
  for at in 0..groups.size {
    invariant groups.size == marks.size / 32 + 1
    invariant every i in 0..at { marks_of(groups[i]) == marks.words[i] }
    invariant 0 <= zeros <= 32 * at and are_counted(groups, at, zeros)

    groups[at] = group_of(u32(zeros), marks.words[at])
    zeros += marks.words[at].count_ones()
  }

  proof last_group_is_counted(groups[marks.size / 32], marks.size % 32)
  column = Column { groups, size: marks.size, zeros }
  prove every row in 0..marks.size { column.bit(row) == 1 - Int(marks.has(row)) } by {
    marks_are_low_bits(column.groups[row / 32], row % 32)
  }

  proof counted_is_whole(column, zeros)
  column
}

pub inline fn Column.zeros_above(self, row: Int) -> Int {
  claim if row <= @size { result == @rank(row) }

  zeros_above_place(@groups[row >> 5], u32(row & 31))
}

inline fn Column.groups_of(self, rows: Lanes) -> [u64; lanes.width] {
  lanes.gather(@groups, lanes.of(k => rows[k] >> 5))
}

pub inline fn Column.zeros_above_each(self, rows: Lanes) -> Lanes {
  claim every k in 0..lanes.width {
    if rows[k] <= @size { result[k] == @rank(rows[k]) }
  }

  groups = @groups_of(rows)
  lanes.of(k => zeros_above_place(groups[k], rows[k] & 31))
}

// Some neighboring groups, in vectors. Picking lanes from those is much quicker than a gather.
pub type Near { first: u32, totals: [u32; near_groups], marks: [u32; near_groups] }

const near_groups = 32

pub inline fn Column.is_near(self, first_row: u32, last_row: u32) -> Bool {
  first = Int(first_row >> 5)
  (Int(last_row >> 5) < first + near_groups) & (first + near_groups <= @groups.size)
}

pub inline fn Column.near(self, first_row: u32) -> Near {
  groups = @groups[Int(first_row >> 5)..][..near_groups]
  var near = Near { first: first_row >> 5, totals: [0; near_groups], marks: [0; near_groups] }
  for k in 0..near_groups { near.totals[k] = u32(groups[k] >> 33) }
  for k in 0..near_groups { near.marks[k] = marks_of(groups[k]) }
  near
}

pub inline fn Near.zeros_above_each(self, rows: Lanes) -> Lanes {
  group = lanes.subtract(lanes.of(k => rows[k] >> 5), lanes.all(@first))
  (total, marks) = (lanes.of(k => @totals[Int(group[k])]), lanes.of(k => @marks[Int(group[k])]))
  lanes.add(total, lanes.of(k => u32((marks[k] & low_bits(rows[k] & 31)).count_ones())))
}

pub inline fn Column.prefetch(self, row: u32) { @groups.prefetch(Int(row >> 5)) }

// Returns the last bit of a row, and the row of the rotation that starts with that bit.
pub inline fn Column.step_back(self, row: u32) -> (u32, u32) {
  proved require @is_whole() and row < @size
  claim never panics
  claim result.0 == @bit(row) and result.1 == @earlier(row) and result.1 < @size

  proof earlier_is_a_row(self, row)
  group = @groups[Int(row >> 5)]
  (bit, above) = (bit_at_place(group, row & 31), zeros_above_place(group, row & 31))
  after_one = u32(@zeros) + (row - above)
  (bit, if bit == 0 { above } else { after_one })
}

pub simd fn Column.steps_back(self, from: Count, steps: Size) -> Count {
  require from < @size
  proved require @is_whole()

  var row = u32(from)
  for _ in 0..steps { row = @step_back(row).1 }
  row
}

pub inline fn Column.step_back_each(self, rows: Lanes) -> (Lanes, Lanes) {
  proved require @is_whole() and every row in rows { row < @size }
  claim never panics
  claim every k in 0..lanes.width {
    result.0[k] == @bit(rows[k]) and result.1[k] == @earlier(rows[k])
  }

  prove every k in 0..lanes.width { 0 <= @rank(rows[k]) <= rows[k] } by {
    earlier_is_a_row(self, rows[k])
  }

  groups = @groups_of(rows)
  bits = lanes.of(k => bit_at_place(groups[k], rows[k] & 31))
  above = lanes.of(k => zeros_above_place(groups[k], rows[k] & 31))
  after_one = lanes.add(lanes.all(u32(@zeros)), lanes.subtract(rows, above))
  (bits, lanes.of(k => if bits[k] == 0 { above[k] } else { after_one[k] }))
}

// A column that the decoder is still working out. It's right about the zeros above the rows that
// it's been told of, and about all the rows between two of those that hold the same bit. Elsewhere
// it holds the right number of zeros in any order.
pub type Draft { pub readonly column: Column }

pub fn Draft.new(size: Count, zeros: Count) -> Draft {
  require zeros <= size

  var groups = List.filled(size / 32 + 1, u64(0))
  groups[size / 32] = if size < 32 {
    group_of(0, low_bits(u32(zeros)))
  } else {
    group_of(u32(zeros), 0)
  }

  Draft { column: Column { groups, size, zeros } }
}

// Some neighboring rows, and how many of them hold a zero.
pub data Stretch { rows: u32, zeros: u32 }

// How many zeros are above a row, and the stretches from there to the nearest known rows.
pub data Lesson { row: u32, zeros_above: u32, upper: Stretch, lower: Stretch }

// Returns the marks of the row's group that the lesson changes, and what they become. It puts the
// zeros next to the row, which is right for a stretch of one bit, and does no harm in any other.
inline fn Lesson.changed(self) -> u32 { span(@row & 31, @upper.rows, @lower.rows) }
inline fn Lesson.marks(self) -> u32 { span(@row & 31, @upper.zeros, @lower.zeros) }

// Returns the bits from `up` below a place to `down` above it, as far as a group goes.
inline fn span(place: u32, up: u32, down: u32) -> u32 {
  first = place - min(up, place)
  end = place + min(down, 32)
  (if end >= 32 { u32.max_value() } else { low_bits(end & 31) }) ^ low_bits(first)
}

// A group's total is only in doubt if no row is known from the top of the group to this one.
inline fn Lesson.sets_total(self) -> Bool { @upper.rows > @row & 31 }
inline fn Lesson.total(self) -> u32 { @zeros_above - min(@upper.zeros, @row & 31) }

inline fn Stretch.is_plain(self) -> Bool { (@zeros == 0) | (@zeros == @rows) }
inline fn Lesson.fills_up(self) -> Bool { @upper.is_plain() & @sets_total() }
inline fn Lesson.fills_down(self) -> Bool { @lower.is_plain() & (@lower.rows > 32 - (@row & 31)) }

pub inline fn Draft.learn(edit self, lesson: Lesson) {
  edit group = @column.groups[Int(lesson.row >> 5)]
  total = if lesson.sets_total() { lesson.total() } else { u32(group >> 33) }
  group = group_of(total, (marks_of(group) & ~lesson.changed()) | lesson.marks())
  if lesson.fills_up() { @fill_up(lesson) }
  if lesson.fills_down() { @fill_down(lesson) }
}

// Learns the first `count` of sixteen lessons.
pub inline fn Draft.learn_each(edit self, count: Int, lesson: fn(Lane16) -> Lesson) {
  require 0 <= count <= lanes.width

  places = lanes.of(k => lesson(k).row >> 5)
  changed = lanes.of(k => lesson(k).changed())
  marks = lanes.of(k => lesson(k).marks())
  kept_total = lanes.of(k => if lesson(k).sets_total() { 0 } else { u32.max_value() >> 1 })
  total = lanes.of(k => lesson(k).total() & ~kept_total[k])
  var kept = [u64(0); lanes.width], set = [u64(0); lanes.width]
  for k in 0..lanes.width { kept[k] = group_of(kept_total[k], ~changed[k]) }
  for k in 0..lanes.width { set[k] = group_of(total[k], marks[k]) }
  edit groups = @column.groups[..]
  for k in 0..count {
    edit group = groups[Int(places[k])]
    group = (group & kept[k]) | set[k]
  }

  wanted = (u64(1) << count) - 1
  var up = lanes.select(k => lesson(k).fills_up()) & wanted
  var down = lanes.select(k => lesson(k).fills_down()) & wanted
  while up != 0 {
    @fill_up(lesson(up.trailing_zeros()))
    up &= up - 1
  }

  while down != 0 {
    @fill_down(lesson(down.trailing_zeros()))
    down &= down - 1
  }
}

inline fn Draft.fill_up(edit self, lesson: Lesson) {
  @fill(
    lesson.row - lesson.upper.rows,
    lesson.row,
    lesson.zeros_above - lesson.upper.zeros,
    lesson.upper.zeros,
  )
}

inline fn Draft.fill_down(edit self, lesson: Lesson) {
  @fill(lesson.row, lesson.row + lesson.lower.rows, lesson.zeros_above, lesson.lower.zeros)
}

// Fills a stretch of one bit that crosses from one group to another.
inline fn Draft.fill(edit self, start: u32, end: u32, zeros_above: u32, zeros: u32) {
  marks = u32.max_value() * min(zeros, 1)
  edit groups = @column.groups[Int(start >> 5)..=Int(end >> 5)]
  first = u64(~low_bits(start & 31))
  groups[0] = (groups[0] & ~first) | (u64(marks) & first)
  var total = zeros_above + (marks & (32 - (start & 31)))
  for at in 1..groups.size - 1 {
    groups[at] = group_of(total, marks)
    total += marks & 32
  }

  last = low_bits(end & 31)
  edit group = groups[groups.size - 1]
  group = group_of(total, (marks_of(group) & ~last) | (marks & last))
}

// Returns the column, once every row is in a stretch of one bit.
pub simd fn Draft.finish(take self) -> Column {
  // Nothing is proved of the lessons, so this is checked on every call.
  claim result.is_whole() and result.size == (old self).column.size

  column = take @column
  if not column.adds_up() { panic("the column's totals don't match its marks") }
  column
}

inline fn Column.adds_up(self) -> Bool {
  claim if result { @is_whole() }

  var errors = @groups[0] >> 33
  for at in 1..@groups.size {
    invariant if errors == 0 { are_counted(@groups, at, total_after(@groups[at - 1])) }

    errors |= (@groups[at] >> 33) ^ total_after(@groups[at - 1])
  }

  is_right = errors == 0 and @zeros_above(@size) == @zeros
  proof if is_right {
    counted_is_whole(self, total_after(@groups[@groups.size - 1]))
  }

  is_right
}

inline fn total_after(group: u64) -> u64 { (group >> 33) + u64(marks_of(group).count_ones()) }

inline fn low_bits(count: u32) -> u32 { (u32.max_value() >> 1) >> Int(31 - count) }
