// The last column of a circle's sorted rotations, which is its Burrows-Wheeler transform.
//
// The rotations that begin with a pattern w are neighboring rows, and their last bits are the bits
// that come before each w. So the count of 0w is the number of zeros in that part of the column.
import ./circle { BlockSize }
import ./counts { Count }

// 32 rows, with a bit set in `marks` for each that holds a zero.
data Group { zeros_above: u32 = 0, marks: u32 = 0 }

pub type Column { groups: List<Group>, pub readonly size: Count, pub readonly zeros: Count }

// Makes a column from the rows that hold a zero. Row r is bit r % 32 of marks[r / 32].
pub fn Column.of_marks(size: Count, marks: [u32]) -> Column {
  require marks.size == size / 32 + 1

  var groups = List<Group>(), zeros = 0
  for word in marks {
    groups.push(Group { zeros_above: u32(zeros), marks: word })
    zeros += word.count_ones()
  }

  Column { groups, size, zeros }
}

pub inline fn Column.zeros_above(self, row: Int) -> Int {
  group = @groups[row >> 5]
  Int(group.zeros_above) + (group.marks & low_bits(row & 31)).count_ones()
}

// Returns the last bit of a row, and the row of the rotation that starts with that bit.
pub inline fn Column.step_back(self, row: Int) -> (u8, Int) {
  is_zero = (@groups[row >> 5].marks >> (row & 31)) & 1 == 1
  above = @zeros_above(row)
  (u8(not is_zero), if is_zero { above } else { @zeros + row - above })
}

// Returns the block that starts at the rotation in row `origin`, and goes round until it's full.
pub fn Column.spell(self, origin: Count, block_size: BlockSize) -> List<u8> {
  require origin < @size, 8 * block_size % @size == 0

  // After this many bytes, the circle has come round to the start of a byte.
  period = @size / @size.gcd(8)
  var block = List.filled(block_size, u8(0)), row = Int(origin)
  for at in reverse 0..period {
    var byte = u8(0)
    for place in 0..8 {
      (bit, earlier) = @step_back(row)
      byte |= bit << place
      row = earlier
    }

    block[at] = byte
  }

  for at in period..block_size { block[at] = block[at - period] }
  block
}

inline fn low_bits(count: Int) -> u32 { (u32(1) << count) - 1 }
