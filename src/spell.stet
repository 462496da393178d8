// Reads a block back out of its last column.
//
// Stepping back from row to row gives the block's bits in reverse, but each step waits for memory.
// So the circle is cut at evenly spaced rows, several of the arcs between the cuts are followed at
// once, and the arcs are then joined.
part links, proofs/links, proofs/spell

import masks
import parallel
import ./circle { BlockSize, bit_at, has_period, whole_bytes }
import ./column {
  Column, Neighbors, after, earlier_is_a_row, earlier_keeps_order, steps_round, steps_to_a_phase,
}
import ./counts { Count }
import ./lanes
import ./phases { Columns }
import ./tape

// A team follows this many arcs at once, until there are only a few left.
const lane_count = 4 * lanes.width
const few = 8

// Each team gets about this many arcs, and idle cores take teams.
const team_arcs = 2048

// The rows first, first + 2^spacing and so on.
data Cuts { first: u32, spacing: Spacing } where first < 1 << spacing

pub type Spacing = Int where 0 <= it < 31

pub const usual_spacing = 10

inline fn Cuts.row(self, arc: Size) -> u32 {
  proved require @place(arc) < 1 << 30
  claim result == @place(arc)

  @first + u32(arc << @spacing)
}

inline fn Cuts.has(self, row: u32) -> Bool {
  claim result == @is_cut(row)

  row & ((u32(1) << @spacing) - 1) == @first
}

// An arc's bits are start..end on one of its team's tapes. `next` starts where this one ends.
data Arc { tape: u32 = 0, start: u32 = 0, end: u32 = 0, next: u32 = 0 }

// A tape has the bits that one lane has passed, lowest first.
data Team { arcs: List<Arc>, tapes: List<List<u32>> }

// Returns the block that starts at the rotation in row `origin`, and goes round until it's full.
// Returns none if the rows make several circles, which a block's never do, though one of them may
// spell a block. There's a cut every 2^spacing rows.
pub fn block(
  column: Column,
  origin: Count,
  block_size: BlockSize,
  spacing: Spacing = usual_spacing,
) -> List<u8>? {
  require origin < column.size, 8 * block_size % column.size == 0
  proved require column.is_whole()
  claim never panics
  claim terminates
  claim if result is some(bytes) { bytes.size == block_size }

  // If the column and the row are those of a block's sorted rotations, it gives that very block.
  claim every whole: List<u8> {
    if whole.size == block_size and is_sorted(whole, column, origin) { result == whole }
  }

  cuts = Cuts { first: u32(origin % (1 << spacing)), spacing }
  arc_count = (column.size - Int(cuts.first)).ceil_div(1 << spacing)
  proof cuts_are_counted(cuts, column.size, origin, arc_count)
  teams = parallel.filled_by(arc_count.ceil_div(team_arcs), team => {
    follow_arcs(column, cuts, team * team_arcs, min(arc_count - team * team_arcs, team_arcs))
  })

  prove every arc in 0..arc_count { has_arc(teams, column, cuts, arc) }
  if not is_one_circle(teams, origin >> spacing, column, proof_only(cuts)) { return none }

  // After this many bytes, the circle has come round to the start of a byte.
  period = whole_bytes(column.size, block_size)
  var bytes = List.filled(block_size + 4, u8(0))
  join(teams, origin >> spacing, edit bytes[..period + 4], proof_only(column), proof_only(cuts))
  spec joined = bytes[..period]
  bytes[..period].reverse()
  bytes.truncate(block_size)
  repeat(edit bytes, period)
  prove every whole: List<u8> {
    if whole.size == block_size and is_sorted(whole, column, origin) { bytes == whole }
  } by {
    gives_the_block(whole, column, origin, joined, bytes)
  }

  bytes
}

// Whether a column has the last bits of a block's sorted rotations, and `origin` is its own row.
pub spec fn is_sorted(block: [u8], column: Column, origin: Int) -> Bool {
  opaque

  column.size > 0 and has_period(block, column.size) and any order: Order {
    column.sorts(block, order.rows, order.starts) and order.rows[0] == origin
  }
}

pub spec data Order { rows: List<Int>, starts: List<Int> }

// Whether the arcs pass every row before they come back to the first.
fn is_one_circle(teams: [Team], first: Size, column: Column, cuts: ProofOnly<Cuts>) -> Bool {
  spec origin = cuts.place(first)
  proved require column.is_whole(), origin < column.size
  proved require every arc in 0..column.size {
    if cuts.place(arc) < column.size { has_arc(teams, column, cuts, arc) }
  }

  // A block's own column is never refused.
  claim every whole: List<u8> {
    if whole.size > 0 and is_sorted(whole, column, origin) { result }
  }

  var number = first, passed = 0
  loop {
    invariant 0 <= passed < column.size and cuts.place(number) == back(column, origin, passed)
    decreases column.size - passed

    spec (done, row) = (passed, cuts.place(number))
    proof stays_in_rows(column, origin, done)
    proof cut_is_no_less(cuts, number)
    arc = arc_at(teams, number)
    spec size_of_arc = arc.end - arc.start
    prove every i in 0..size_of_arc + 1 { back(column, origin, done + i) == back(column, row, i) }

    (number, passed) = (arc.next, passed + Int(arc.end - arc.start))
    if passed >= column.size { return true }
    if number == first {
      prove every whole: List<u8> { whole.size == 0 or not is_sorted(whole, column, origin) } by {
        never_comes_back_early(whole, column, origin, passed)
      }

      return false
    }
  }
}

// Fills some bytes with copies of the first `period` of them.
fn repeat(edit bytes: [u8], period: Size) {
  require 1 <= period <= bytes.size
  claim every at in 0..bytes.size { bytes[at] == (old bytes)[at % period] }

  var done = period
  while done < bytes.size {
    invariant done >= period and done % period == 0
    invariant every at in 0..min(done, bytes.size) { bytes[at] == (old bytes)[at % period] }
    decreases bytes.size - done

    bytes.copy_items(0, done, min(done, bytes.size - done))
    done *= 2
  }
}

// The lanes of a team, which have all taken so many steps. A lane that has no arc wanders on, and
// its bits are dropped. `words` has the bits that aren't on the tapes yet.
data Runners {
  rows: [u32; lane_count],
  words: [u32; lane_count],
  following: [Size?; lane_count],
  started: Size,
  busy: Size,
  steps: Size = 0,
}

simd fn follow_arcs(column: Column, cuts: Cuts, first_arc: Size, arc_count: Size) -> Team {
  spec course = Course { column, cuts, first_arc, arc_count }
  proved require course.is_valid()
  claim never panics
  claim terminates
  claim result.arcs.size == arc_count
  claim every arc in 0..arc_count { course.is_done(result, arc) }

  lanes.enable()
  started = min(arc_count, lane_count)
  var team = Team { arcs: List.filled(arc_count, Arc {}), tapes: List.filled(started, []) }
  var runners = Runners {
    rows: [0; lane_count],
    words: [0; lane_count],
    following: [none; lane_count],
    started,
    busy: started,
  }

  for lane in 0..started {
    invariant team.arcs.size == arc_count and team.tapes.size == started
    invariant runners.started == started and runners.busy == started and runners.steps == 0
    invariant every tape in team.tapes { tape.size == 0 }
    invariant every l in 0..lane_count {
      runners.words[l] == 0
        and if l < lane {
          runners.following[l] == l and runners.rows[l] == course.row(l) and team.arcs[l].tape == l
        } else {
          runners.following[l] is none and runners.rows[l] == 0
        }
    }

    invariant every arc in team.arcs { arc.start == 0 }

    proof is_a_row(course, lane)
    (runners.rows[lane], runners.following[lane]) = (cuts.row(first_arc + lane), lane)
    team.arcs[lane].tape = u32(lane)
    team.tapes[lane].reserve_exact(((arc_count / lane_count + 3) << cuts.spacing) / 32)
  }

  proof begins_well(course, runners, team)
  while runners.busy > few or runners.started < arc_count {
    invariant runners.steps % 32 == 0 and course.is_run(runners, team, runners.steps / 32, 0)
    decreases column.size + 32 - runners.steps

    proof steps_are_few(course, runners, team, runners.steps / 32)
    spec filled = runners.steps / 32
    for place in 0..32 {
      invariant runners.steps == 32 * filled + place and course.is_run(runners, team, filled, 0)

      var ended = runners.step(team, column, cuts, proof_only(course), proof_only(filled))
      while ended != 0 {
        invariant runners.steps == 32 * filled + place + 1
        invariant course.is_run(runners, team, filled, ended)
        decreases ended

        lane = masks.first_set_bit(ended)
        spec waiting = ended
        ended = masks.clear_first_set_bit(ended)
        runners.end_arc(
          edit team,
          lane,
          cuts,
          first_arc,
          proof_only(course),
          proof_only(filled),
          proof_only(waiting),
          proof_only(ended),
        )
      }
    }

    runners.put_on_tapes(edit team, proof_only(course))
  }

  for lane in 0..team.tapes.size {
    invariant team.tapes.size == started and course.is_finishing(runners, team, lane)

    if runners.following[lane] is some(arc) {
      spec before = team
      proof is_a_row(course, arc)
      prove course.is_following(runners, team, lane, runners.steps / 32, false)
      finish_arc(
        column,
        cuts,
        runners.rows[lane],
        edit team.arcs[arc],
        edit team.tapes[lane],
        proof_only(course),
        proof_only(arc),
      )
      prove every other in 0..arc_count {
        if before.arcs[other].tape == lane and other != arc { course.is_done(team, other) }
      } by {
        keeps_bits(course, before.arcs[other], other, before.tapes[lane], team.tapes[lane])
      }
    }
  }

  team
}

// Takes a step in every lane, and returns a bit for each that has come to a cut.
inline fn Runners.step(
  edit self,
  team: Team,
  column: Column,
  cuts: Cuts,
  course: ProofOnly<Course>,
  filled: ProofOnly<Int>,
) -> u64 {
  proved require course.column == column, course.cuts == cuts, course.is_run(self, team, filled, 0)
  proved require @steps / 32 == filled, @steps < 1 << 31
  claim never panics
  claim @steps == old @steps + 1 and course.is_run(self, team, filled, result)

  spec before = self
  prove every l in 0..lane_count { @rows[l] < column.size } by {
    prove course.is_following(self, team, l, filled, has_bit(0, l))
  }

  place = @steps & 31
  var ended = u64(0)
  for vector in 0..lane_count / lanes.width {
    invariant @following == before.following and @started == before.started
    invariant @busy == before.busy and @steps == before.steps
    invariant every l in 0..lane_count {
      if l < vector * lanes.width {
        @rows[l] == column.earlier(before.rows[l])
          and @words[l] == with_bit(before.words[l], place, column.bit(before.rows[l]))
          and has_bit(ended, l) == cuts.is_cut(@rows[l])
      } else {
        @rows[l] == before.rows[l] and @words[l] == before.words[l] and not has_bit(ended, l)
      }
    }

    at = vector * lanes.width
    (bit, row) = column.step_back_each(lanes.load(@rows, at))
    word = lanes.load(@words, at)
    lanes.store(edit @words, at, lanes.of(k => word[k] | (bit[k] << place)))
    lanes.store(edit @rows, at, row)
    at_cuts = lanes.select(k => cuts.has(row[k]))
    proof masks_join(ended, at_cuts, at)
    ended |= at_cuts << at
    for k in 0..lanes.width { column.prefetch(@rows[at + k]) }
  }

  @steps += 1
  proof steps_well(course, before, self, team, filled, ended)
  ended
}

// Ends the arc of a lane that has come to a cut, and starts the next if there is one.
inline fn Runners.end_arc(
  edit self,
  edit team: Team,
  lane: Int,
  cuts: Cuts,
  first_arc: Size,
  course: ProofOnly<Course>,
  filled: ProofOnly<Int>,
  waiting: ProofOnly<u64>,
  left: ProofOnly<u64>,
) {
  proved require course.cuts == cuts, course.first_arc == first_arc, @steps <= 1 << 31
  proved require course.is_run(self, team, filled, waiting), has_bit(waiting, lane)
  proved require every l in 0..lane_count {
    has_bit(left, l) == (has_bit(waiting, l) and l != lane)
  }

  claim @steps == old @steps and course.is_run(self, team, filled, left)

  spec (runners_before, before) = (self, team)
  arc = @following[lane] else return
  prove course.is_following(self, team, lane, filled, true)
  team.arcs[arc].end = u32(@steps)
  team.arcs[arc].next = @rows[lane] >> cuts.spacing
  proof cut_has_number(cuts, @rows[lane])
  prove course.has_bits(team.arcs[arc], arc, before.tapes[lane] + [@words[lane]])
  if @started < team.arcs.size {
    proof is_a_row(course, @started)
    proof lengths_add_up(course, first_arc + arc + 1, first_arc + @started)
    (@rows[lane], @following[lane]) = (cuts.row(first_arc + @started), @started)
    team.arcs[@started] = Arc { tape: u32(lane), start: u32(@steps) }
    @started += 1
    prove course.is_following(self, team, lane, filled, false)
  } else {
    team.tapes[lane].push(@words[lane])
    @following[lane] = none
    @busy -= 1
  }

  prove every l in 0..lane_count { @tape(team, l) == runners_before.tape(before, l) }
  prove every l in 0..lane_count { course.is_following(self, team, l, filled, has_bit(left, l)) }
  prove every a in 0..@started { course.is_placed(self, team, a) }
}

inline fn Runners.put_on_tapes(edit self, edit team: Team, course: ProofOnly<Course>) {
  proved require @steps % 32 == 0, course.is_run(self, team, @steps / 32 - 1, 0)
  claim @steps == old @steps and course.is_run(self, team, @steps / 32, 0)

  spec (runners_before, before) = (self, team)
  for lane in 0..team.tapes.size {
    invariant team.arcs == before.arcs and team.tapes.size == before.tapes.size
    invariant every l in 0..team.tapes.size {
      team.tapes[l] == if l < lane { @tape(before, l) } else { before.tapes[l] }
    }

    if @following[lane] is not none { team.tapes[lane].push(@words[lane]) }
  }

  @words.fill(0)
  proof fills_well(course, runners_before, self, before, team)
}

// Follows one of the last few arcs to its end.
inline fn finish_arc(
  column: Column,
  cuts: Cuts,
  from: u32,
  edit arc: Arc,
  edit tape: List<u32>,
  course: ProofOnly<Course>,
  number: ProofOnly<Int>,
) {
  spec first = course.row(number)
  spec length = course.length(course.first_arc + number)
  proved require course.column == column, course.cuts == cuts, course.is_valid()
  proved require 0 <= number < course.arc_count, arc.start <= 32 * tape.size < arc.start + length
  proved require arc.start + length <= column.size
  proved require from == back(column, first, 32 * tape.size - arc.start)
  proved require spells(column, first, tape, arc.start, 32 * tape.size)
  claim never panics
  claim terminates
  claim arc.tape == old arc.tape and (old tape).is_prefix_of(tape)
  claim course.has_bits(arc, number, tape)

  proof is_a_row(course, number)
  var row = from
  loop {
    invariant arc == old arc
      and (old tape).is_prefix_of(tape)
      and 32 * tape.size < arc.start + length
    invariant row == back(column, first, 32 * tape.size - arc.start)
    invariant spells(column, first, tape, arc.start, 32 * tape.size)
    decreases arc.start + length - 32 * tape.size

    var word = u32(0)
    proof tape_runs_on(column, first, tape, tape + [word], arc.start, 32 * tape.size)
    for place in 0..32 {
      spec at = 32 * tape.size + place

      invariant at < arc.start + length and row == back(column, first, at - arc.start)
      invariant u64(word) >> place == 0 and spells(column, first, tape + [word], arc.start, at)

      proof stays_in_rows(column, first, at - arc.start)
      proof spells_one_more(column, first, tape, word, arc.start, place)
      proof ends_at_a_cut(course, course.first_arc + number, at + 1 - arc.start)
      (bit, earlier) = column.step_back(row)
      (word, row) = (word | (bit << place), earlier)
      if cuts.has(row) {
        proof cut_has_number(cuts, row)
        (arc.end, arc.next) = (u32(32 * tape.size + place + 1), row >> cuts.spacing)
        tape.push(word)
        return
      }
    }

    tape.push(word)
  }
}

// Writes bits, lowest first. `pending` holds those that don't fill a word yet.
data Writer { written: Size = 0, pending: u64 = 0, pending_bits: Int = 0 }

inline fn Writer.add(edit self, edit bytes: [u8], word: u32, count: Int) {
  require 0 <= count <= 32
  proved require @is_valid(), @written + 4 <= bytes.size
  claim @is_valid() and @size() == (old self).size() + count and @written <= bytes.size
  claim every at in 0..@size() {
    @has(bytes, at)
      == if at < (old self).size() {
        (old self).has(old bytes, at)
      } else {
        has_bit32(word, at - (old self).size())
      }
  }

  both = @pending | ((u64(word) & ((u64(1) << count) - 1)) << @pending_bits)
  proof tape.bits_are_joined(@pending, @pending_bits, word, count, both)
  bytes.store_le32(@written, u32(both & 0xffff_ffff))
  full = (@pending_bits + count) & 32
  (@written, @pending, @pending_bits) =
    (@written + full / 8, both >> full, (@pending_bits + count) & 31)
}

// Fills `bytes` with the arcs' bits. The last four bytes are only room to spill into.
simd fn join(
  teams: [Team],
  first: Size,
  edit bytes: [u8],
  column: ProofOnly<Column>,
  cuts: ProofOnly<Cuts>,
) {
  spec origin = cuts.place(first)
  require bytes.size > 4
  proved require column.is_whole(), origin < column.size
  proved require every arc in 0..column.size {
    if cuts.place(arc) < column.size { has_arc(teams, column, cuts, arc) }
  }

  claim every at in 0..8 * (bytes.size - 4) {
    Int(has_bit(bytes[at / 8], at % 8)) == column.bit(back(column, origin, at))
  }

  spec var number: Int = first
  var writer = Writer {}, arc = arc_at(teams, first), words = words_of(teams, first)
  loop {
    invariant number >= 0 and cuts.place(number) == back(column, origin, writer.size())
    invariant arc == arc_at(teams, number) and words == words_of(teams, number)
    decreases 8 * bytes.size - writer.size()

    spec (done, row) = (writer.size(), cuts.place(number))
    spec size_of_arc = arc.end - arc.start
    proof stays_in_rows(column, origin, done)
    proof stays_in_rows(column, row, size_of_arc)
    proof cut_is_no_less(cuts, number)
    prove has_arc(teams, column, cuts, arc.next)
    prove every i in 0..size_of_arc + 1 { back(column, origin, done + i) == back(column, row, i) }

    next_words = words_of(teams, arc.next)
    for line in 0..4 { next_words.prefetch(16 * line) }

    (skipped, size) = (Int(arc.start & 31), Int(arc.end) - Int(arc.start))
    prove every i in 0..size {
      Int(has_bit32(words[(skipped + i) / 32], (skipped + i) % 32))
        == column.bit(back(column, origin, done + i))
    } by {
      bit_of_arc(teams, column, cuts, number, i)
    }

    writer.add_arc(edit bytes, words, skipped, size, column, proof_only(origin))
    if writer.written >= bytes.size - 4 { return }
    spec number = arc.next
    (arc, words) = (arc_at(teams, arc.next), next_words)
  }
}

// Adds `size` bits of some words, after the first few. It stops early if the bytes are full.
inline fn Writer.add_arc(
  edit self,
  edit bytes: [u8],
  words: [u32],
  skipped: Int,
  size: Int,
  column: ProofOnly<Column>,
  origin: ProofOnly<Int>,
) {
  spec done = (old self).size()
  proved require 0 <= skipped < 32, 0 < size < 1 << 32, words.size == (skipped + size + 31) / 32
  proved require @holds(bytes, column, origin), @written < bytes.size - 4
  proved require every i in 0..size {
    Int(has_bit32(words[(skipped + i) / 32], (skipped + i) % 32))
      == column.bit(back(column, origin, done + i))
  }

  claim @holds(bytes, column, origin) and (@written >= bytes.size - 4 or @size() == done + size)

  head = min(32 - skipped, size)

  @add(edit bytes, words[0] >> skipped, head)
  for at in 1..words.size {
    invariant @holds(bytes, column, origin) and @size() == done + min(32 * at - skipped, size)

    if @written >= bytes.size - 4 { return }
    count = min(size - head - 32 * (at - 1), 32)

    @add(edit bytes, words[at], count)
  }
}

inline fn arc_at(teams: [Team], number: Size) -> Arc {
  teams[number / team_arcs].arcs[number % team_arcs]
}

// Returns the words of tape that an arc's bits are in.
inline fn words_of(teams: [Team], number: Size) -> [u32] {
  arc = arc_at(teams, number)
  teams[number / team_arcs].tapes[Int(arc.tape)][Int(arc.start) / 32..Int(arc.end).ceil_div(32)]
}
