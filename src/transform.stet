// Finds the last column of a circle's sorted rotations.
//
// Sorting a rotation for every bit would be slow. So the circle is cut into *waves*, each a run of
// zeros and then a run of ones, and only the rotations that start a wave are sorted. The others
// follow from those, since putting the same bit in front of some rotations keeps them in order.
import ./circle { Circle }
import ./column { Column }
import ./counts { Count }
import ./rotations

// `origin` is the row of the rotation that starts where the block does.
pub data Sorted { column: Column, origin: Count }

data Wave { zeros: u32, ones: u32 }

// A circle as a series of waves. Each symbol is an index into `kinds`, which is in sorted order.
data Waves { kinds: List<Wave>, symbols: List<u32> }

pub fn sort(circle: Circle) -> Sorted {
  if circle.size == 1 {
    return Sorted { column: Column.of_marks(1, [u32(not circle.is_one(0))]), origin: 0 }
  }

  // The first wave starts just after the first 1 that's followed by a 0.
  var last_one = 0
  while not circle.is_one(last_one) or circle.is_one((last_one + 1) % circle.size) { last_one += 1 }
  Waves { kinds, symbols } = cut_into_waves(circle, (last_one + 1) % circle.size)

  var order = rotations.sort(symbols, kinds.size)
  first_wave = order.find(0) else panic("every rotation has a row")
  for edit entry in order {
    entry = symbols[if entry == 0 { symbols.size - 1 } else { entry - 1 }]
  }

  column = last_column(circle.size, symbols.sum(symbol => Int(kinds[symbol].zeros)), kinds, order)

  // The rotations that begin with 10 are the first that begin with 1, and are in the waves' order.
  var origin = column.zeros + first_wave
  for _ in 0..last_one { origin = column.step_back(u32(origin)).1 }
  Sorted { column, origin }
}

fn cut_into_waves(circle: Circle, start: Int) -> Waves {
  var numbers = Map<Wave, u32>(), symbols = List<u32>(), at = start
  loop {
    zeros = circle.run_length(at)
    at = advance(at, zeros, circle.size)
    ones = circle.run_length(at)
    at = advance(at, ones, circle.size)
    wave = Wave { zeros: u32(zeros), ones: u32(ones) }
    symbols.push(numbers.get_or_insert(wave, u32(numbers.size)))
    if at == start { break }
  }

  // A wave is followed by a 0, so it sorts first if it has more zeros, or else fewer ones.
  kinds = numbers.keys().sorted_by(wave => (-Int(wave.zeros), wave.ones))
  var ranks = List.filled(kinds.size, u32(0))
  for rank, wave in kinds {
    ranks[numbers.get(wave) else panic("it's a key")] = u32(rank)
  }

  for edit symbol in symbols { symbol = ranks[symbol] }
  Waves { kinds, symbols }
}

fn advance(at: Int, by: Int, size: Count) -> Int {
  if at + by < size { at + by } else { at + by - size }
}

// `waves` has the wave before each sorted rotation that starts one. Each pass moves those rotations
// one more bit back into their waves, and drops the ones that have reached the start of a run.
fn last_column(size: Count, zeros: Count, kinds: [Wave], take waves: List<u32>) -> Column {
  var marks = List.filled(size / 32 + 1, u32(0))

  // The rows that begin with 1 come in the order 10, 110, 1110 and so on.
  var finished = List.filled(waves.size, u32(0)), finished_count = 0
  var row = Int(zeros), run = u32(1)
  while not waves.is_empty() {
    var kept = 0
    for at in 0..waves.size {
      symbol = waves[at]
      is_whole = kinds[symbol].ones == run
      marks[row >> 5] |= u32(is_whole) << (row & 31)
      row += 1
      finished[finished_count] = symbol
      finished_count += Int(is_whole)
      waves[kept] = symbol
      kept += Int(not is_whole)
    }

    waves.truncate(kept)
    run += 1
  }

  // Going up from those, the rows that begin with 0 come in the order 01, 001, 0001 and so on.
  var top = Int(zeros)
  run = 1
  while not finished.is_empty() {
    top -= finished.size
    var kept = 0
    for at in 0..finished.size {
      symbol = finished[at]
      goes_on = kinds[symbol].zeros > run
      marks[(top + at) >> 5] |= u32(goes_on) << ((top + at) & 31)
      finished[kept] = symbol
      kept += Int(goes_on)
    }

    finished.truncate(kept)
    run += 1
  }

  Column.of_marks(size, marks)
}
