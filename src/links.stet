// Reads a block back out of the columns of its phases.
//
// Going through all eight columns for each byte would wait for memory eight times. So that's first
// done for all the rows in their order, in which neighbors stay near each other.
part of spell

// The byte before a rotation at phase 0, and the row of the rotation that starts with that byte.
data Link { row: u32, byte: u8 }

// Returns the block that starts at the rotation in row `origin` of phase 0, and goes round until
// it's full.
pub fn block_with_phases(columns: Columns, origin: Count, block_size: BlockSize) -> List<u8> {
  require origin < columns[0].size <= block_size
  proved require phases.are_whole(columns, columns[0].size)

  size = columns[0].size
  links = parallel.filled_by(size, row => link_from(columns, u32(row)))
  var bytes = List.filled(block_size, u8(0)), row: Int = origin
  for at in reverse 0..size { (bytes[at], row) = (links[row].byte, Int(links[row].row)) }
  repeat(edit bytes, size)
  bytes
}

simd fn link_from(columns: Columns, start: u32) -> Link {
  proved require phases.are_whole(columns, columns[0].size) and start < columns[0].size

  var row = start, byte = u32(0)
  for place in 0..8 {
    (bit, earlier) = columns[(8 - place) % 8].step_back(row)
    (byte, row) = (byte | (bit << place), earlier)
  }

  Link { row, byte: u8(byte) }
}
