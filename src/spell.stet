// Reads a block back out of its last column.
//
// Stepping back from row to row gives the block's bits in reverse, but each step waits for memory.
// So the circle is cut at evenly spaced rows, several of the arcs between the cuts are followed at
// once, and the arcs are then joined.
import ./circle { BlockSize }
import ./column { Column }
import ./counts { Count }

const lane_count = 16

// `words` has the bits, lowest first, and `next` is the arc that starts where this one ends.
data Arc { words: List<u32> = [], size: Size = 0, next: Size = 0 }

// An arc that's being followed. `word` has those of its bits that aren't in the arc's list yet.
data Lane { arc: Size, row: Int, size: Size = 0, word: u32 = 0 }

// Returns the block that starts at the rotation in row `origin`, and goes round until it's full.
// There's a cut every 2^spacing rows.
pub fn block(column: Column, origin: Count, block_size: BlockSize, spacing: Int = 12) -> List<u8> {
  require origin < column.size, 8 * block_size % column.size == 0

  arcs = follow_arcs(column, origin % (1 << spacing), spacing)

  // After this many bytes, the circle has come round to the start of a byte.
  period = column.size / column.size.gcd(8)
  var bytes = join(arcs, origin >> spacing, period)
  bytes.reverse()
  for at in period..block_size { bytes.push(bytes[at - period]) }
  bytes
}

simd fn follow_arcs(column: Column, first_cut: Count, spacing: Int) -> List<Arc> {
  require 0 <= spacing < 32

  gap = 1 << spacing
  var arcs = List.filled((column.size - first_cut).ceil_div(gap), Arc {})
  var lanes = List<Lane>(), started = 0
  while started < arcs.size or not lanes.is_empty() {
    while started < arcs.size and lanes.size < lane_count {
      lanes.push(Lane { arc: started, row: first_cut + started * gap })
      started += 1
    }

    for at in reverse 0..lanes.size {
      edit lane = lanes[at]
      (bit, row) = column.step_back(lane.row)
      column.prefetch(row)
      lane.row = row
      lane.word |= bit << (lane.size & 31)
      lane.size += 1
      is_at_cut = row & (gap - 1) == first_cut
      if is_at_cut or lane.size & 31 == 0 { arcs[lane.arc].words.push(replace(edit lane.word, 0)) }
      if is_at_cut {
        arcs[lane.arc].size = lane.size
        arcs[lane.arc].next = row >> spacing
        _ = lanes.swap_remove(at)
      }
    }
  }

  arcs
}

// Returns so many bytes of the arcs' bits, lowest first.
fn join(arcs: [Arc], first: Size, size: Size) -> List<u8> {
  var bytes = List<u8>(), pending = u64(0), pending_bits = 0, next = first
  while bytes.size < size {
    arc = arcs[next]
    for at, word in arc.words {
      pending |= u64(word) << pending_bits
      pending_bits += min(32, arc.size - 32 * at)
      if pending_bits >= 32 {
        bytes.put_le32(u32.wrap(pending))
        pending >>= 32
        pending_bits -= 32
      }
    }

    next = arc.next
  }

  bytes.truncate(size)
  bytes
}
