// Proves that following the arcs and joining them is the same as stepping back a row at a time.
part of spell

// The row that's so many steps back.
spec fn back(column: Column, row: Int, steps: Int) -> Int {
  decreases max(steps, 0)

  if steps <= 0 { row } else { column.earlier(back(column, row, steps - 1)) }
}

proof fn stays_in_rows(column: Column, row: Int, steps: Int) {
  require column.is_whole(), 0 <= row < column.size
  claim 0 <= back(column, row, steps) < column.size
  decreases max(steps, 0)

  if steps > 0 {
    stays_in_rows(column, row, steps - 1)
    earlier_is_a_row(column, back(column, row, steps - 1))
  }
}

// The block.

proof fn goes_round(block: [u8], column: Column, order: Order, steps: Int) {
  require block.size > 0, column.size > 0, has_period(block, column.size), steps >= 0
  require column.sorts(block, order.rows, order.starts)
  claim back(column, order.rows[0], steps) == order.rows[(-steps).floor_mod(column.size)]
  decreases steps

  if steps > 0 {
    goes_round(block, column, order, steps - 1)
    at = (-steps).floor_mod(column.size)
    steps_round(column, block, order.rows, order.starts, at)
  }
}

proof fn never_comes_back_early(block: [u8], column: Column, origin: Int, steps: Int) {
  require 0 < steps < column.size
  claim if block.size > 0 and is_sorted(block, column, origin) {
    back(column, origin, steps) != origin
  }

  if block.size > 0 and is_sorted(block, column, origin) {
    prove every order: Order {
      if column.sorts(block, order.rows, order.starts) and order.rows[0] == origin {
        back(column, origin, steps) != origin
      }
    } by {
      goes_round(block, column, order, steps)
    }
  }
}

// Counting back from the end of any whole number of turns gives the bits that the rows end in.
proof fn spells_a_bit(block: [u8], column: Column, origin: Int, end: Int, steps: Int) {
  require block.size > 0, is_sorted(block, column, origin), column.size > 0
  require 0 <= steps < end, end % column.size == 0
  claim column.bit(back(column, origin, steps)) == bit_at(block, end - 1 - steps)

  size = column.size
  at = (-steps).floor_mod(size)
  turns = end / size + (-steps).floor_div(size)
  circle.repeats_each_period(block, size, at + size - 1, turns)
  circle.repeats_anywhere(block, size, end - 1 - steps)
  prove every order: Order {
    if column.sorts(block, order.rows, order.starts) and order.rows[0] == origin {
      column.bit(back(column, origin, steps)) == bit_at(block, at + size - 1)
    }
  } by {
    goes_round(block, column, order, steps)
  }
}

proof fn gives_the_block(block: [u8], column: Column, origin: Int, joined: [u8], bytes: [u8]) {
  spec period = joined.size

  require is_sorted(block, column, origin), 0 < period <= block.size, bytes.size == block.size
  require column.size > 0, 8 * period % column.size == 0
  require every at in 0..8 * period {
    Int(has_bit(joined[at / 8], at % 8)) == column.bit(back(column, origin, at))
  }

  require every at in 0..bytes.size { bytes[at] == joined[period - 1 - at % period] }

  claim bytes == block

  prove every at in 0..bytes.size { bytes[at] == block[at] } by {
    i = at % period
    turns = at / period * (8 * period / column.size)
    prove 8 * at == 8 * i + turns * column.size and turns >= 0
    prove every k in 0..8 { has_bit(bytes[at], k) == has_bit(block[at], k) } by {
      steps = 8 * (period - 1 - i) + k
      spells_a_bit(block, column, origin, 8 * period, steps)
      circle.repeats_each_period(block, column.size, 8 * i + 7 - k, turns)
    }
  }
}

// The cuts.

spec fn Cuts.place(self, arc: Int) -> Int {
  opaque

  claim arc < 0 or result >= 0

  @first + arc * (1 << @spacing)
}

spec fn Cuts.is_cut(self, row: Int) -> Bool {
  opaque

  row % (1 << @spacing) == @first
}

proof fn cut_has_number(cuts: Cuts, row: u32) {
  require cuts.is_cut(row)
  claim cuts.place(row >> cuts.spacing) == row
}

proof fn cut_is_no_less(cuts: Cuts, arc: Int) {
  require arc >= 0
  claim cuts.place(arc) >= arc and cuts.is_cut(cuts.place(arc))
}

proof fn cuts_are_counted(cuts: Cuts, size: Int, origin: Count, count: Int) {
  require origin < size, cuts.first == origin % (1 << cuts.spacing)
  require count == (size - cuts.first).ceil_div(1 << cuts.spacing)
  claim cuts.place(origin >> cuts.spacing) == origin and 0 < count <= size
  claim every arc in 0..=size { (cuts.place(arc) < size) == (arc < count) }
}

// A team's arcs, which are `arc_count` of the circle's from `first_arc` on.
spec data Course { column: Column, cuts: Cuts, first_arc: Int, arc_count: Int }

spec fn Course.is_valid(self) -> Bool {
  @column.is_whole()
    and @first_arc >= 0
    and 0 < @arc_count <= team_arcs
    and @row(@arc_count - 1) < @column.size
}

// The row where one of the team's arcs starts.
spec fn Course.row(self, arc: Int) -> Int { @cuts.place(@first_arc + arc) }

// How many steps an arc takes to come to a cut, if it has taken so many. Until it's proved that
// every arc does, this gives up after more steps than there are rows.
spec fn length_from(column: Column, cuts: Cuts, row: Int, steps: Int) -> Int {
  claim result >= steps and (result > column.size or cuts.is_cut(back(column, row, result)))
  claim every fewer in steps..result { not cuts.is_cut(back(column, row, fewer)) }
  decreases max(column.size + 1 - steps, 0)

  if steps > column.size or cuts.is_cut(back(column, row, steps)) { return steps }
  length_from(column, cuts, row, steps + 1)
}

// The length of one of the circle's arcs, and of all those before it.
spec fn Course.length(self, arc: Int) -> Int { length_from(@column, @cuts, @cuts.place(arc), 1) }

spec fn Course.length_before(self, arc: Int) -> Int {
  claim result >= 0
  decreases max(arc, 0)

  if arc <= 0 { 0 } else { @length_before(arc - 1) + @length(arc - 1) }
}

proof fn lengths_add_up(course: Course, a: Int, b: Int) {
  require 0 <= a <= b
  claim course.length_before(a) <= course.length_before(b)
  decreases b

  if a < b { lengths_add_up(course, a, b - 1) }
}

// Since no two rows step back to the same one, no row is on two arcs, or twice on one.
proof fn arcs_never_meet(course: Course, a: Int, i: Int, b: Int, j: Int) {
  spec (column, cuts) = (course.column, course.cuts)

  require column.is_whole(), a >= 0, b >= 0, max(cuts.place(a), cuts.place(b)) < column.size
  require 0 <= i < course.length(a), 0 <= j < course.length(b), a != b or i != j

  claim back(column, cuts.place(a), i) != back(column, cuts.place(b), j)

  decreases i

  if i > 0 and j > 0 {
    arcs_never_meet(course, a, i - 1, b, j - 1)
    stays_in_rows(column, cuts.place(a), i - 1)
    (x, y) = (back(column, cuts.place(a), i - 1), back(column, cuts.place(b), j - 1))
    earlier_keeps_order(column, x, y)
    earlier_keeps_order(column, y, x)
  }
}

// Each step of the arcs before one, as an arc and a number of steps.
spec fn Course.steps_before(self, arc: Int) -> [(Int, Int)] {
  claim result.size == @length_before(arc) and result.all_distinct(step => step)
  claim every step in result { 0 <= step.0 < arc and 0 <= step.1 < @length(step.0) }
  decreases max(arc, 0)

  if arc <= 0 { return [] }
  @steps_before(arc - 1) + range_list(0, @length(arc - 1)).map(steps => (arc - 1, steps))
}

proof fn is_a_row(course: Course, arc: Int) {
  spec (column, cuts, number) = (course.column, course.cuts, course.first_arc + arc)

  require course.is_valid(), 0 <= arc < course.arc_count

  claim number <= course.row(arc) < column.size
  claim course.length_before(number) + course.length(number) <= column.size

  steps = course.steps_before(number + 1)
  rows = steps.map(step => back(column, cuts.place(step.0), step.1))
  prove every i in 0..rows.size { 0 <= rows[i] < column.size } by {
    stays_in_rows(column, cuts.place(steps[i].0), steps[i].1)
  }

  prove every j in 0..rows.size {
    every i in 0..j { rows[i] != rows[j] }
  } by {
    arcs_never_meet(course, steps[i].0, steps[i].1, steps[j].0, steps[j].1)
  }

  pigeonhole_in_range(rows, row => row, 0, column.size)
}

proof fn ends_at_a_cut(course: Course, arc: Int, steps: Int) {
  require 1 <= steps <= course.length(arc) <= course.column.size
  claim course.cuts.is_cut(back(course.column, course.cuts.place(arc), steps))
    == (steps == course.length(arc))
}

// The tapes.

// Whether a tape's bits from `start` to `end` are those that stepping back from a row passes.
spec fn spells(column: Column, row: Int, tape: [u32], start: Int, end: Int) -> Bool {
  opaque

  claim if result { 0 <= start <= end <= 32 * tape.size }

  0 <= start <= end <= 32 * tape.size and every at in start..end {
    Int(has_bit32(tape[at / 32], at % 32)) == column.bit(back(column, row, at - start))
  }
}

spec fn with_bit(word: u32, place: Int, bit: Int) -> u32 {
  require 0 <= place < 32, 0 <= bit <= 1

  word | (u32(bit) << place)
}

proof fn bit_is_added(word: u32, place: Int, bit: Int) {
  require 0 <= place < 32, 0 <= bit <= 1, u64(word) >> place == 0

  spec now = with_bit(word, place, bit)
  claim u64(now) >> (place + 1) == 0 and Int(has_bit32(now, place)) == bit by bits
  claim every k in 0..32 {
    if k < place { has_bit32(now, k) == has_bit32(word, k) }
  } by bits
}

proof fn spells_one_more(column: Column, row: Int, tape: [u32], word: u32, start: Int, place: Int) {
  spec at = 32 * tape.size + place
  spec now = with_bit(word, place, column.bit(back(column, row, at - start)))

  require 0 <= place < 32, u64(word) >> place == 0, spells(column, row, tape + [word], start, at)

  claim spells(column, row, tape + [now], start, at + 1) and u64(now) >> (place + 1) == 0
}

proof fn tape_runs_on(column: Column, row: Int, tape: [u32], longer: [u32], start: Int, end: Int) {
  require spells(column, row, tape, start, end), tape.is_prefix_of(longer)
  claim spells(column, row, longer, start, end)
}

// Whether an arc's bits are on a tape, and it leads to the arc that starts where it ends.
spec fn is_arc(column: Column, cuts: Cuts, row: Int, arc: Arc, tape: [u32]) -> Bool {
  arc.start < arc.end
    and spells(column, row, tape, arc.start, arc.end)
    and cuts.place(arc.next) == back(column, row, arc.end - arc.start)
}

spec fn Course.has_bits(self, arc: Arc, number: Int, tape: [u32]) -> Bool {
  is_arc(@column, @cuts, @row(number), arc, tape)
}

proof fn keeps_bits(course: Course, arc: Arc, number: Int, tape: [u32], longer: [u32]) {
  require course.has_bits(arc, number, tape), tape.is_prefix_of(longer)
  claim course.has_bits(arc, number, longer)
}

spec fn Course.is_done(self, team: Team, arc: Int) -> Bool {
  0 <= arc < team.arcs.size
    and team.arcs[arc].tape < team.tapes.size
    and @has_bits(team.arcs[arc], arc, team.tapes[team.arcs[arc].tape])
}

spec fn has_arc(teams: [Team], column: Column, cuts: Cuts, number: Int) -> Bool {
  if not (0 <= number and number / team_arcs < teams.size) { return false }
  team = teams[number / team_arcs]
  arc = team.arcs.get(number % team_arcs) else return false
  arc.tape < team.tapes.size and is_arc(column, cuts, cuts.place(number), arc, team.tapes[arc.tape])
}

// The runners.

// A lane's tape, with the word that it's filling.
spec fn Runners.tape(self, team: Team, lane: Int) -> [u32] {
  if not (0 <= lane < min(team.tapes.size, lane_count)) { return [] }
  if @following[lane] is none { team.tapes[lane] } else { team.tapes[lane] + [@words[lane]] }
}

// Whether a lane is where it should be, with so many words on its tape.
spec fn Course.is_following(
  self,
  runners: Runners,
  team: Team,
  lane: Int,
  filled: Int,
  is_at_cut: Bool,
) -> Bool {
  if not (0 <= lane < lane_count and runners.rows[lane] < @column.size) { return false }
  arc = runners.following[lane] else return true
  if not (arc < runners.started <= team.arcs.size and lane < team.tapes.size) { return false }
  (start, length) = (team.arcs[arc].start, @length(@first_arc + arc))
  team.arcs[arc].tape == lane
    and team.tapes[lane].size == filled
    and 0 <= runners.steps - 32 * filled <= 32
    and u64(runners.words[lane]) >> (runners.steps - 32 * filled) == 0
    and start <= @length_before(@first_arc + arc)
    and runners.rows[lane] == back(@column, @row(arc), runners.steps - start)
    and spells(@column, @row(arc), runners.tape(team, lane), start, runners.steps)
    and if is_at_cut {
      runners.steps == start + length and @cuts.is_cut(runners.rows[lane])
    } else {
      runners.steps < start + length
    }
}

// Whether an arc that has been started is being followed, or else is done.
spec fn Course.is_placed(self, runners: Runners, team: Team, number: Int) -> Bool {
  arc = team.arcs.get(number) else return false
  arc.tape < min(team.tapes.size, lane_count)
    and (runners.following[arc.tape] == number
      or arc.end <= runners.steps and @has_bits(arc, number, runners.tape(team, arc.tape)))
}

// `ended` has a bit for each lane that has come to a cut, and hasn't been seen to.
spec fn Course.is_run(self, runners: Runners, team: Team, filled: Int, ended: u64) -> Bool {
  @is_valid()
    and team.arcs.size == @arc_count
    and team.tapes.size == min(@arc_count, lane_count)
    and runners.started <= @arc_count
    and runners.busy == runners.following.count(arc => arc is not none)
    and (runners.started == @arc_count or runners.busy == lane_count)
    and (every l in 0..lane_count { @is_following(runners, team, l, filled, has_bit(ended, l)) })
    and every arc in 0..runners.started { @is_placed(runners, team, arc) }
}

// Whether the lanes before one have finished their last arcs.
spec fn Course.is_finishing(self, runners: Runners, team: Team, lane: Int) -> Bool {
  team.arcs.size == @arc_count
    and team.tapes.size <= lane_count
    and (every l in lane..lane_count { @is_following(runners, team, l, runners.steps / 32, false) })
    and every arc in 0..@arc_count {
      tape = team.arcs[arc].tape
      @is_done(team, arc) or lane <= tape < team.tapes.size and runners.following[tape] == arc
    }
}

proof fn begins_well(course: Course, runners: Runners, team: Team) {
  spec started = min(course.arc_count, lane_count)

  require course.is_valid(), team.arcs.size == course.arc_count, team.tapes.size == started
  require runners.started == started, runners.busy == started, runners.steps == 0
  require every tape in team.tapes { tape.size == 0 }
  require every arc in team.arcs { arc.start == 0 }
  require every l in 0..lane_count {
    runners.words[l] == 0
      and if l < started {
        runners.following[l] == l and runners.rows[l] == course.row(l) and team.arcs[l].tape == l
      } else {
        runners.following[l] is none and runners.rows[l] == 0
      }
  }

  claim course.is_run(runners, team, 0, 0)

  is_a_row(course, 0)
  prove every n in 0..=lane_count {
    runners.following[..n].count(arc => arc is not none) == min(n, started)
  }

  prove every l in 0..lane_count { course.is_following(runners, team, l, 0, false) }
}

proof fn steps_are_few(course: Course, runners: Runners, team: Team, filled: Int) {
  require course.is_run(runners, team, filled, 0), runners.busy > 0
  claim runners.steps < course.column.size

  prove every l in 0..lane_count {
    runners.following[l] is none or runners.steps < course.column.size
  } by {
    if runners.following[l] is some(arc) { is_a_row(course, arc) }
  }
}

proof fn masks_join(low: u64, high: u64, at: Int) {
  require 0 <= at <= 48, high < 1 << 16
  claim every l in 0..64 {
    has_bit(low | (high << at), l) == (has_bit(low, l) or has_bit(high, l - at))
  } by bits

  claim every k in 0..64 { k < 16 or not has_bit(high, k) } by bits
}

proof fn steps_well(
  course: Course,
  before: Runners,
  now: Runners,
  team: Team,
  filled: Int,
  ended: u64,
) {
  spec (column, place) = (course.column, before.steps % 32)

  require course.is_run(before, team, filled, 0), before.steps / 32 == filled
  require now.following == before.following, now.started == before.started
  require now.busy == before.busy, now.steps == before.steps + 1
  require every l in 0..lane_count {
    now.rows[l] == column.earlier(before.rows[l])
      and now.words[l] == with_bit(before.words[l], place, column.bit(before.rows[l]))
      and has_bit(ended, l) == course.cuts.is_cut(now.rows[l])
  }

  claim course.is_run(now, team, filled, ended)

  prove every l in 0..lane_count {
    course.is_following(now, team, l, filled, has_bit(ended, l))
  } by {
    prove course.is_following(before, team, l, filled, false)
    earlier_is_a_row(column, before.rows[l])
    if before.following[l] is some(arc) {
      start = team.arcs[arc].start
      is_a_row(course, arc)
      spells_one_more(column, course.row(arc), team.tapes[l], before.words[l], start, place)
      ends_at_a_cut(course, course.first_arc + arc, now.steps - start)
    }
  }

  prove every arc in 0..now.started { course.is_placed(now, team, arc) } by {
    prove course.is_placed(before, team, arc)
    l = team.arcs[arc].tape
    prove course.is_following(before, team, l, filled, false)
    if before.following[l] is not none {
      bit_is_added(before.words[l], place, column.bit(before.rows[l]))
    }
  }
}

proof fn fills_well(course: Course, before: Runners, now: Runners, was: Team, team: Team) {
  spec filled = before.steps / 32

  require before.steps % 32 == 0, course.is_run(before, was, filled - 1, 0)
  require now == Runners { ..before, words: [0; lane_count] }
  require team.arcs == was.arcs, team.tapes.size == was.tapes.size
  require every l in 0..team.tapes.size { team.tapes[l] == before.tape(was, l) }

  claim course.is_run(now, team, filled, 0)

  prove every l in 0..lane_count { course.is_following(now, team, l, filled, false) } by {
    prove course.is_following(before, was, l, filled - 1, false)
  }

  prove every arc in 0..now.started { course.is_placed(now, team, arc) }
}

// The writer.

spec fn Writer.is_valid(self) -> Bool { 0 <= @pending_bits < 32 and @pending >> @pending_bits == 0 }
spec fn Writer.size(self) -> Int { 8 * @written + @pending_bits }

spec fn Writer.has(self, bytes: [u8], at: Int) -> Bool {
  if at >= 8 * @written { return has_bit(@pending, at - 8 * @written) }
  0 <= at < 8 * bytes.size and has_bit(bytes[at / 8], at % 8)
}

// Whether it has the bits that stepping back from a row passes.
spec fn Writer.holds(self, bytes: [u8], column: Column, origin: Int) -> Bool {
  @is_valid()
    and @written <= bytes.size
    and every at in 0..@size() { Int(@has(bytes, at)) == column.bit(back(column, origin, at)) }
}

proof fn bit_of_arc(teams: [Team], column: Column, cuts: Cuts, number: Size, i: Int) {
  spec arc = arc_at(teams, number)

  require has_arc(teams, column, cuts, number), 0 <= i < arc.end - arc.start

  spec at = arc.start % 32 + i
  claim Int(has_bit32(words_of(teams, number)[at / 32], at % 32))
    == column.bit(back(column, cuts.place(number), i))
}
