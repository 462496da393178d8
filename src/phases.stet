// Sorts a block's rotations apart for each *phase*, which is a bit's place in its byte.
//
// A circle of m bytes has m rotations that start at each phase. Those are sorted by themselves, and
// so each phase has a column of its own, with m rows. A column holds the bits that come just before
// its phase. Stepping back from one of its rows works as it does without phases, but leads to a row
// of the phase before.
import parallel
import ./circle { Circle, margin, max_block_bytes }
import ./column { Column }
import ./counts { Count }
import ./rotations
import ./tape { Tape }

// A column for each phase, from 0 for a byte's highest bit to 7.
pub type Columns = [Column; 8]

pub spec fn are_whole(columns: [Column], size: Int) -> Bool {
  every column in columns { column.is_whole() and column.size == size }
}

// Returns how many of the bits at a phase are zeros. They're in the next phase's column.
pub inline fn zeros_at(columns: Columns, phase: Int) -> Count {
  require 0 <= phase < 8

  columns[(phase + 1) % 8].zeros
}

// `origin` is the row, at phase 0, of the rotation that starts where the block does.
pub data Sorted { columns: Columns, origin: Count }

pub fn sort(circle: Circle) -> Sorted {
  claim are_whole(result.columns, result.columns[0].size)
  claim 0 < result.columns[0].size <= max_block_bytes

  symbols = circle.bytes[margin..][..circle.size_with_phases()].map(byte => u32(byte))
  starts = rotations.sort(symbols, 256)
  if starts.size != symbols.size { panic("a rotation was lost") }
  origin = starts.find(0) else panic("a rotation was lost")
  last_bytes = parallel.map(starts, start => circle.bytes[margin + Int(start) - 1])
  Sorted { columns: columns_of(last_bytes), origin }
}

// Takes the last byte of each rotation at phase 0, in their order. Putting the same bit in front of
// some rotations keeps them in order, so each phase's rows follow from those of the one after it.
pub fn columns_of(take last_bytes: List<u8>) -> Columns {
  claim are_whole(result, (old last_bytes).size)

  var rows = last_bytes, earlier = List.filled(rows.size, u8(0))
  var columns = [Column.of_marks(Tape.new(0)); 8]
  for place in 0..8 {
    invariant every k in 0..place {
      columns[(8 - k) % 8].is_whole() and columns[(8 - k) % 8].size == rows.size
    }

    edit column = columns[(8 - place) % 8]
    column = column_of(rows, place)
    step_back(rows, place, column.zeros, edit earlier)
    swap(edit rows, edit earlier)
  }

  columns
}

// Makes a column of one bit from each byte, counting from the lowest.
simd fn column_of(bytes: [u8], place: Int) -> Column {
  require 0 <= place < 8
  claim result.is_whole() and result.size == bytes.size

  var marks = Tape.new(bytes.size)
  for at in 0..bytes.size.ceil_div(32) {
    chunk = bytes[32 * at..].first_items(32)
    var word = u32(0)
    for k, byte in chunk { word |= u32((~byte >> place) & 1) << k }
    marks.add(word, chunk.size)
  }

  Column.of_marks(marks)
}

// Copies the bytes that have a 0 at a place, and then those that have a 1.
fn step_back(bytes: [u8], place: Int, zeros: Count, edit earlier: [u8]) {
  require 0 <= place < 8

  var next_zero = 0, next_one: Int = zeros
  for byte in bytes {
    bit = Int((byte >> place) & 1)
    earlier[next_zero + bit * (next_one - next_zero)] = byte
    (next_zero, next_one) = (next_zero + 1 - bit, next_one + bit)
  }
}
