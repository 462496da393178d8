// Reads a block back out of its last column.
//
// Stepping back from row to row gives the block's bits in reverse, but each step waits for memory.
// So the circle is cut at evenly spaced rows, several of the arcs between the cuts are followed at
// once, and the arcs are then joined.
import parallel
import ./circle { BlockSize }
import ./column { Column }
import ./counts { Count }
import ./lanes

// A team follows this many arcs at once, until there are only a few left.
const lane_count = 4 * lanes.width
const few = 8

// Each team gets about this many arcs, and idle cores take teams.
const team_arcs = 2048

// The rows first, first + 2^spacing and so on.
data Cuts { first: u32, spacing: Spacing }

pub type Spacing = Int where 0 <= it < 31

pub const usual_spacing = 10

inline fn Cuts.row(self, arc: Size) -> u32 { @first + u32(arc << @spacing) }
inline fn Cuts.has(self, row: u32) -> Bool { row & ((u32(1) << @spacing) - 1) == @first }

// An arc's bits are start..end on one of its team's tapes. `next` starts where this one ends.
data Arc { tape: u32 = 0, start: u32 = 0, end: u32 = 0, next: u32 = 0 }

// A tape has the bits that one lane has passed, lowest first.
data Team { arcs: List<Arc>, tapes: List<List<u32>> }

// Returns the block that starts at the rotation in row `origin`, and goes round until it's full.
// There's a cut every 2^spacing rows.
pub fn block(
  column: Column,
  origin: Count,
  block_size: BlockSize,
  spacing: Spacing = usual_spacing,
) -> List<u8> {
  require origin < column.size, 8 * block_size % column.size == 0

  cuts = Cuts { first: u32(origin % (1 << spacing)), spacing }
  arc_count = (column.size - Int(cuts.first)).ceil_div(1 << spacing)
  teams = parallel.filled_by(arc_count.ceil_div(team_arcs), team => {
    follow_arcs(column, cuts, team * team_arcs, min(arc_count - team * team_arcs, team_arcs))
  })

  // After this many bytes, the circle has come round to the start of a byte.
  period = column.size / column.size.gcd(8)
  var bytes = List.filled(block_size + 4, u8(0))
  join(teams, origin >> spacing, edit bytes[..period + 4])
  bytes[..period].reverse()
  var done = period
  while done < block_size {
    bytes.copy_items(0, done, min(done, block_size - done))
    done *= 2
  }

  bytes.truncate(block_size)
  bytes
}

simd fn follow_arcs(column: Column, cuts: Cuts, first_arc: Size, arc_count: Size) -> Team {
  lanes.enable()
  var started = min(arc_count, lane_count), busy = started, steps = 0
  var team = Team { arcs: List.filled(arc_count, Arc {}), tapes: List.filled(started, []) }

  // A lane that has no arc wanders on, and its bits are dropped.
  var rows = [u32(0); lane_count], words = [u32(0); lane_count]
  var following: [Size?; lane_count] = [none; lane_count]
  for lane in 0..started {
    (rows[lane], following[lane]) = (cuts.row(first_arc + lane), lane)
    team.arcs[lane].tape = u32(lane)
    team.tapes[lane].reserve_exact(((arc_count / lane_count + 3) << cuts.spacing) / 32)
  }

  while busy > few or started < arc_count {
    loop {
      place = steps & 31
      steps += 1
      var ended = u64(0)
      for at in 0..lane_count by lanes.width {
        (bit, row) = column.step_back_each(lanes.load(rows, at))
        word = lanes.load(words, at)
        lanes.store(edit words, at, lanes.of(k => word[k] | (bit[k] << place)))
        lanes.store(edit rows, at, row)
        ended |= lanes.select(k => cuts.has(row[k])) << at
        for k in 0..lanes.width { column.prefetch(rows[at + k]) }
      }

      while ended != 0 {
        lane = ended.trailing_zeros()
        ended &= ended - 1
        arc = following[lane] else continue
        team.arcs[arc].end = u32(steps)
        team.arcs[arc].next = rows[lane] >> cuts.spacing
        if started < arc_count {
          (rows[lane], following[lane]) = (cuts.row(first_arc + started), started)
          team.arcs[started] = Arc { tape: u32(lane), start: u32(steps) }
          started += 1
        } else {
          team.tapes[lane].push(words[lane])
          following[lane] = none
          busy -= 1
        }
      }

      if place == 31 { break }
    }

    for lane, edit tape in team.tapes {
      if following[lane] is not none { tape.push(words[lane]) }
    }

    words.fill(0)
  }

  for lane, edit tape in team.tapes {
    if following[lane] is some(arc) {
      finish_arc(column, cuts, rows[lane], edit team.arcs[arc], edit tape)
    }
  }

  team
}

inline fn finish_arc(column: Column, cuts: Cuts, from: u32, edit arc: Arc, edit tape: List<u32>) {
  var row = from
  loop {
    var word = u32(0)
    for place in 0..32 {
      (bit, earlier) = column.step_back(row)
      (word, row) = (word | (bit << place), earlier)
      if cuts.has(row) {
        (arc.end, arc.next) = (u32(32 * tape.size + place + 1), row >> cuts.spacing)
        tape.push(word)
        return
      }
    }

    tape.push(word)
  }
}

// Writes bits, lowest first. `pending` holds those that don't fill a word yet.
data Writer { written: Size = 0, pending: u64 = 0, pending_bits: Int = 0 }

inline fn Writer.add(edit self, edit bytes: [u8], word: u32, count: Int) {
  require 0 <= count <= 32

  @pending |= (u64(word) & ((u64(1) << count) - 1)) << @pending_bits
  bytes.store_le32(@written, u32.wrap(@pending))
  full = (@pending_bits + count) & 32
  (@written, @pending, @pending_bits) =
    (@written + full / 8, @pending >> full, (@pending_bits + count) & 31)
}

// Fills `bytes` with the arcs' bits. The last four bytes are only room to spill into.
simd fn join(teams: [Team], first: Size, edit bytes: [u8]) {
  var writer = Writer {}, arc = arc_at(teams, first), words = words_of(teams, first)
  loop {
    next_words = words_of(teams, arc.next)
    for line in 0..4 { next_words.prefetch(16 * line) }

    (skipped, size) = (Int(arc.start & 31), Int(arc.end) - Int(arc.start))
    head = min(32 - skipped, size)
    writer.add(edit bytes, words[0] >> skipped, head)
    for at in 1..words.size {
      if writer.written >= bytes.size - 4 { return }
      writer.add(edit bytes, words[at], min(size - head - 32 * (at - 1), 32))
    }

    if writer.written >= bytes.size - 4 { return }
    (arc, words) = (arc_at(teams, arc.next), next_words)
  }
}

inline fn arc_at(teams: [Team], number: Size) -> Arc {
  teams[number / team_arcs].arcs[number % team_arcs]
}

// Returns the words of tape that an arc's bits are in.
inline fn words_of(teams: [Team], number: Size) -> [u32] {
  arc = arc_at(teams, number)
  teams[number / team_arcs].tapes[Int(arc.tape)][Int(arc.start) / 32..Int(arc.end).ceil_div(32)]
}
