// The last column of a circle's sorted rotations, which is its Burrows-Wheeler transform.
//
// The rotations that begin with a pattern w are neighboring rows, and their last bits are the bits
// that come before each w. So the count of 0w is the number of zeros in that part of the column.
import ./counts { Count }

// 32 rows, with a bit set in `marks` for each that holds a zero.
data Group { zeros_above: u32 = 0, marks: u32 = 0 }

pub type Column { groups: List<Group>, pub readonly size: Count, pub readonly zeros: Count }

// Makes a column from the rows that hold a zero. Row r is bit r % 32 of marks[r / 32].
pub fn Column.of_marks(size: Count, marks: [u32]) -> Column {
  require marks.size == size / 32 + 1

  var groups = List<Group>(), zeros = 0
  for word in marks {
    groups.push(Group { zeros_above: u32(zeros), marks: word })
    zeros += word.count_ones()
  }

  Column { groups, size, zeros }
}

pub inline fn Column.zeros_above(self, row: Int) -> Int {
  group = @groups[row >> 5]
  Int(group.zeros_above) + (group.marks & low_bits(row & 31)).count_ones()
}

pub inline fn Column.prefetch(self, row: Int) { @groups.prefetch(row >> 5) }

// Returns the last bit of a row, and the row of the rotation that starts with that bit.
pub inline fn Column.step_back(self, row: Int) -> (u32, Int) {
  bit = (~@groups[row >> 5].marks >> (row & 31)) & 1
  above = @zeros_above(row)

  // The bit is too hard to predict for a branch.
  (bit, above + Int(bit) * (@zeros + row - 2 * above))
}

// A column that the decoder is still working out. It's only right about the zeros above the rows
// that it's been told of. Between those, it holds the right number of zeros in any order.
pub type Draft { pub readonly column: Column }

pub fn Draft.new(size: Count, zeros: Count) -> Draft {
  require zeros <= size

  var groups = List.filled(size / 32 + 1, Group {})
  groups[size / 32] = if size < 32 {
    Group { marks: low_bits(zeros) }
  } else {
    Group { zeros_above: u32(zeros) }
  }

  Draft { column: Column { groups, size, zeros } }
}

// Some neighboring rows, and how many of them hold a zero.
pub data Stretch { rows: Int, zeros: Int }

// Learns that there are `zeros_above` zeros above `row`. The stretches run from there to the
// nearest known rows, up and down. Only the row's own group changes, however long they are.
pub inline fn Draft.learn(edit self, row: Int, zeros_above: Int, upper: Stretch, lower: Stretch) {
  edit group = @column.groups[row >> 5]
  place = row & 31
  top = place - upper.rows
  bottom = place + lower.rows
  group.zeros_above = if top < 0 { u32(zeros_above) } else { group.zeros_above }
  first_zero = if top < 0 { place } else { place - upper.zeros }
  last_zero = if bottom > 31 { place } else { place + lower.zeros }
  unknown = low_bits(min(bottom, 31)) ^ low_bits(max(top, 0))
  group.marks = (group.marks & ~unknown) | (low_bits(last_zero) ^ low_bits(first_zero))
}

// Returns the column, once every row has been learned.
pub fn Draft.finish(take self) -> Column {
  var column = take @column

  // A group's last mark only shows in the next group's total.
  for at in 1..column.groups.size {
    mark = column.groups[at].zeros_above - u32(column.zeros_above(32 * at - 1))
    column.groups[at - 1].marks |= mark << 31
  }

  column
}

inline fn low_bits(count: Int) -> u32 { (u32(1) << count) - 1 }
