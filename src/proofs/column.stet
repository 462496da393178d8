// Proves that stepping back through a column goes round its circle.
part of column

// Whether a column has the last bits of a block's sorted rotations. The one that starts at bit `at`
// is in row `rows[at]`, and the one in `row` starts at bit `starts[row]`.
pub spec fn Column.sorts(self, block: [u8], rows: [Int], starts: [Int]) -> Bool {
  @is_whole()
    and rows.size == @size
    and starts.size == @size
    and (every at, row in rows { 0 <= row < @size and starts[row] == at })
    and (every row, at in starts { 0 <= at < @size and rows[at] == row })
    and (every at, row in rows { @bit(row) == bit_at(block, at + @size - 1) })
    and every a in 0..@size {
      every b in 0..@size { (rows[a] < rows[b]) == is_less(block, a, b, @size) }
    }
}

// Whether one rotation has a 0 where it first differs from another.
pub spec fn is_less(block: [u8], a: Int, b: Int, size: Int) -> Bool {
  opaque

  any same in 0..size {
    agree(block, a, b, same) and bit_at(block, a + same) < bit_at(block, b + same)
  }
}

// Stepping back from a rotation's row gives the row of the rotation that starts a bit earlier.
pub proof fn steps_round(column: Column, block: [u8], rows: [Int], starts: [Int], at: Int) {
  require block.size > 0, circle.has_period(block, column.size), column.sorts(block, rows, starts)
  require 0 <= at < column.size
  claim column.earlier(rows[after(at, column.size)]) == rows[at]

  // Both put the rows in the same order, and there's only one way to do that.
  places =
    range_list(0, column.size).map(row => column.earlier(rows[after(starts[row], column.size)]))
  prove every row in 0..column.size { 0 <= places[row] < column.size } by {
    earlier_is_a_row(column, rows[after(starts[row], column.size)])
  }

  prove every row in 1..column.size { places[row - 1] < places[row] } by {
    order_is_kept(column, block, rows, starts, starts[row - 1], starts[row])
  }

  rises_by_rows(places, 0, rows[at])
  rises_by_rows(places, rows[at], column.size - 1)
}

pub spec fn after(at: Int, size: Int) -> Int {
  if at + 1 == size { 0 } else { at + 1 }
}

proof fn rises_by_rows(places: [Int], a: Int, b: Int) {
  require 0 <= a <= b < places.size, every row in 1..places.size { places[row - 1] < places[row] }
  claim places[b] - places[a] >= b - a
  decreases b

  if a < b { rises_by_rows(places, a, b - 1) }
}

proof fn order_is_kept(column: Column, block: [u8], rows: [Int], starts: [Int], a: Int, b: Int) {
  require block.size > 0, circle.has_period(block, column.size), column.sorts(block, rows, starts)
  require 0 <= a < column.size, 0 <= b < column.size, rows[a] < rows[b]
  claim column.earlier(rows[after(a, column.size)]) < column.earlier(rows[after(b, column.size)])

  (next_a, next_b) = (after(a, column.size), after(b, column.size))
  circle.repeats_anywhere(block, column.size, a)
  circle.repeats_anywhere(block, column.size, b)
  less_by_first_bit(block, a, b, column.size)
  earlier_keeps_order(column, rows[next_a], rows[next_b])
}

proof fn less_by_first_bit(block: [u8], a: Int, b: Int, size: Int) {
  require block.size > 0, circle.has_period(block, size), 0 <= a < size, 0 <= b < size
  require is_less(block, a, b, size)
  claim bit_at(block, a) <= bit_at(block, b)
  claim bit_at(block, a) < bit_at(block, b) or is_less(block, after(a, size), after(b, size), size)

  (next_a, next_b) = (after(a, size), after(b, size))
  prove every k in 0..size {
    bit_at(block, next_a + k) == bit_at(block, a + (k + 1))
      and bit_at(block, next_b + k) == bit_at(block, b + (k + 1))
  } by {
    circle.repeats_anywhere(block, size, k)
  }

  prove every same in 1..size {
    if agree(block, a, b, same) and bit_at(block, a + same) < bit_at(block, b + same) {
      bit_at(block, a) == bit_at(block, b) and is_less(block, next_a, next_b, size)
    }
  } by {
    prove agree(block, next_a, next_b, same - 1)
  }
}

// The same as `sorts`, for the rotations that start at one phase. Here `rows` and `starts` count
// the block's bytes.
pub spec fn Column.sorts_phase(self, block: [u8], phase: Int, rows: [Int], starts: [Int]) -> Bool {
  @is_whole()
    and rows.size == @size
    and starts.size == @size
    and (every at, row in rows { 0 <= row < @size and starts[row] == at })
    and (every row, at in starts { 0 <= at < @size and rows[at] == row })
    and (every at, row in rows { @bit(row) == bit_at(block, 8 * (at + @size) + phase - 1) })
    and every a in 0..@size {
      every b in 0..@size {
        (rows[a] < rows[b]) == is_less(block, 8 * a + phase, 8 * b + phase, 8 * @size)
      }
    }
}

// Two neighboring phases. `column` and the lists called `later` are those of the one after `phase`.
pub spec data Neighbors {
  phase: Int,
  own: Column,
  rows: List<Int>,
  starts: List<Int>,
  column: Column,
  later_rows: List<Int>,
  later_starts: List<Int>,
}

pub spec fn Neighbors.sort(self, block: [u8]) -> Bool {
  block.size > 0
    and 0 <= @phase < 8
    and @own.size == @column.size
    and circle.has_period(block, 8 * @own.size)
    and @own.sorts_phase(block, @phase, @rows, @starts)
    and @column.sorts_phase(block, (@phase + 1) % 8, @later_rows, @later_starts)
}

// The row of the rotation that starts a bit after the one in byte `at`.
pub spec fn Neighbors.later_row(self, at: Int) -> Int {
  @later_rows.get(if @phase == 7 { after(at, @own.size) } else { at }) else 0
}

// The same as `steps_round`, from one phase to the one before.
pub proof fn steps_to_a_phase(pair: Neighbors, block: [u8], at: Int) {
  spec (column, size) = (pair.column, pair.own.size)

  require pair.sort(block), 0 <= at < size

  claim column.earlier(pair.later_row(at)) == pair.rows[at]
  claim column.bit(pair.later_row(at)) == bit_at(block, 8 * at + pair.phase)

  places = range_list(0, size).map(row => column.earlier(pair.later_row(pair.starts[row])))
  prove every row in 0..size { 0 <= places[row] < size } by {
    earlier_is_a_row(column, pair.later_row(pair.starts[row]))
  }

  prove every row in 1..size { places[row - 1] < places[row] } by {
    phases_keep_order(pair, block, pair.starts[row - 1], pair.starts[row])
  }

  rises_by_rows(places, 0, pair.rows[at])
  rises_by_rows(places, pair.rows[at], size - 1)
  circle.repeats_anywhere(block, 8 * size, 8 * at + pair.phase)
}

proof fn phases_keep_order(pair: Neighbors, block: [u8], a: Int, b: Int) {
  spec size = pair.own.size

  require pair.sort(block), 0 <= a < size, 0 <= b < size, pair.rows[a] < pair.rows[b]

  claim pair.column.earlier(pair.later_row(a)) < pair.column.earlier(pair.later_row(b))

  circle.repeats_anywhere(block, 8 * size, 8 * b + pair.phase)
  less_by_first_bit(block, 8 * a + pair.phase, 8 * b + pair.phase, 8 * size)
  earlier_keeps_order(pair.column, pair.later_row(a), pair.later_row(b))
}

pub proof fn ranks_rise(column: Column, a: Int, b: Int) {
  require column.is_whole(), 0 <= a <= b <= column.size
  claim 0 <= column.rank(b) - column.rank(a) <= b - a
  decreases b

  if a < b { ranks_rise(column, a, b - 1) }
}

pub proof fn earlier_is_a_row(column: Column, row: Int) {
  require column.is_whole(), 0 <= row < column.size
  claim 0 <= column.earlier(row) < column.size and 0 <= column.rank(row) <= row
  claim (column.earlier(row) < column.zeros) == (column.bit(row) == 0)

  ranks_rise(column, 0, row)
  ranks_rise(column, row + 1, column.size)
}

// No two rows step back to the same one.
pub proof fn earlier_keeps_order(column: Column, a: Int, b: Int) {
  require column.is_whole(), 0 <= a < column.size, 0 <= b < column.size
  claim (column.earlier(a) < column.earlier(b))
    == (column.bit(a) < column.bit(b) or column.bit(a) == column.bit(b) and a < b)

  earlier_is_a_row(column, a)
  earlier_is_a_row(column, b)
  if a != b { ranks_rise(column, min(a, b) + 1, max(a, b)) }
}

spec fn rank_in(group: u64, place: Int) -> Int {
  require 0 <= place <= 32

  (group >> 33) + (group & ((u64(1) << place) - 1)).count_ones()
}

spec fn total_after(group: u64) -> Int { (group >> 33) + marks_of(group).count_ones() }

// Whether the first so many groups have the right totals, and `zeros` marks in all.
spec fn are_counted(groups: [u64], count: Int, zeros: Int) -> Bool {
  0 <= count <= groups.size
    and if count == 0 {
      zeros == 0
    } else {
      groups[0] >> 33 == 0
        and zeros == total_after(groups[count - 1])
        and every at in 1..count { groups[at] >> 33 == total_after(groups[at - 1]) }
    }
}

proof fn marks_are_low_bits(group: u64, place: Int) {
  require 0 <= place < 32
  claim has_bit(group, place) == has_bit32(marks_of(group), place) by bits
}

proof fn last_group_is_counted(group: u64, place: Int) {
  require 0 <= place < 32, marks_of(group) >> place == 0
  claim rank_in(group, place) == total_after(group)

  prove group & ((u64(1) << place) - 1) == group & 0xffff_ffff by bits
}

proof fn rank_counts_a_mark(group: u64, place: Int) {
  require 0 <= place < 32
  claim rank_in(group, place + 1) == rank_in(group, place) + Int(has_bit(group, place))

  claim rank_in(group, 0) == group >> 33 and rank_in(group, 32) == total_after(group)
}

proof fn counted_is_whole(column: Column, marks: Int) {
  require are_counted(column.groups, column.groups.size, marks)
  require column.rank(column.size) == column.zeros
  claim column.is_whole()

  prove every row in 0..column.size {
    column.rank(row + 1) == column.rank(row) + 1 - column.bit(row)
  } by {
    rank_counts_a_mark(column.groups[row / 32], row % 32)
    rank_counts_a_mark(column.groups[(row + 1) / 32], 0)
  }
}
