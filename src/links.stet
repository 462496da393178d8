// Reads a block back out of the columns of its phases.
//
// Going through all eight columns for each byte would wait for memory eight times. So that's first
// done for all the rows in their order, in which neighbors stay near each other. Joining four of
// those steps in the same way leaves one wait for every four bytes.
part of spell

// The byte before a rotation at phase 0, and the row of the rotation that starts with that byte.
data Link { row: u32, byte: u8 }

// The same for four bytes.
data Leap { row: u32, bytes: [u8; 4] }

// Returns the block that starts at the rotation in row `origin` of phase 0, and goes round until
// it's full. Returns none if the rows make several circles.
pub fn block_with_phases(columns: Columns, origin: Count, block_size: BlockSize) -> List<u8>? {
  require origin < columns[0].size <= block_size
  proved require phases.are_whole(columns, columns[0].size)
  claim never panics
  claim terminates
  claim if result is some(bytes) { bytes.size == block_size }

  // If the columns and the row are those of a block's sorted rotations, it gives that very block.
  claim every whole: List<u8> {
    if whole.size == block_size and is_sorted_with_phases(whole, columns, origin) {
      result == whole
    }
  }

  size = columns[0].size
  links = parallel.filled_by(size, row => link_from(columns, u32(row)))
  var bytes = List.filled(block_size, u8(0))
  if not follow_links(links, origin, edit bytes[..size]) {
    prove every whole: List<u8> {
      if whole.size == block_size and is_sorted_with_phases(whole, columns, origin) {
        never_repeats(links, origin, size)
      }
    } by {
      links_make_one_circle(whole, columns, origin, links)
    }

    return none
  }

  spec spelled = bytes[..size]
  repeat(edit bytes, size)
  prove every whole: List<u8> {
    if whole.size == block_size and is_sorted_with_phases(whole, columns, origin) { bytes == whole }
  } by {
    links_give_the_block(whole, columns, origin, links, spelled, bytes)
  }

  bytes
}

// Fills some bytes from their end, by stepping back from a row. Returns false if it comes back to
// that row before they're full.
fn follow_links(links: [Link], origin: Count, edit bytes: [u8]) -> Bool {
  proved require origin < links.size <= counts.max_bits
    and every link in links { link.row < links.size }
  claim if result { are_spelled(bytes, 0, links, origin) }
  claim if never_repeats(links, origin, bytes.size) { result }

  // A leap that passes the origin lands on one of these.
  var first_rows = [u32(origin); 4]
  for k in 1..4 { first_rows[k] = links[first_rows[k - 1]].row }
  prove every k in 0..4 { first_rows[k] == along(links, origin, k) }

  leaps = parallel.filled_by(links.size, row => leap_from(links, u32(row)))
  var row = u32(origin), left = bytes.size
  while left > 4 {
    invariant row == along(links, origin, bytes.size - left)
      and are_spelled(bytes, left, links, origin)
    decreases left

    left -= 4
    bytes[left..left + 4].copy_from(leaps[row].bytes)
    row = leaps[row].row
    if first_rows.has(row) {
      prove row == along(links, origin, bytes.size - left)
      return false
    }
  }

  for at in reverse 0..left {
    invariant row < links.size and row == along(links, origin, bytes.size - at)

    (bytes[at], row) = (links[row].byte, links[row].row)
    prove row == along(links, origin, bytes.size - at) and origin == along(links, origin, 0)
    if at > 0 and row == origin { return false }
  }

  true
}

inline fn leap_from(links: [Link], start: u32) -> Leap {
  proved require start < links.size and every link in links { link.row < links.size }
  claim never panics
  claim result.row < links.size and result.row == along(links, start, 4)
  claim are_spelled(result.bytes, 0, links, start)

  var row = start, bytes = [u8(0); 4]
  for at in reverse 0..4 { (bytes[at], row) = (links[row].byte, links[row].row) }
  Leap { row, bytes }
}

simd fn link_from(columns: Columns, start: u32) -> Link {
  proved require phases.are_whole(columns, columns[0].size) and start < columns[0].size
  claim never panics
  claim result.row < columns[0].size and result.is_from(columns, start)

  var row = start, byte = u32(0)
  for place in 0..8 {
    invariant row < columns[0].size and row == back_through(columns, start, place)
    invariant u64(byte) >> place == 0
      and every k in 0..place { Int(has_bit32(byte, k)) == bit_through(columns, start, k) }

    (bit, earlier) = columns[(8 - place) % 8].step_back(row)
    (byte, row) = (byte | (bit << place), earlier)
  }

  Link { row, byte: u8(byte) }
}
