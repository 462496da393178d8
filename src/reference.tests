// A plain encoder, for the tests to compare whole streams with. It goes a bit, a pattern and a
// question at a time, and calls nothing of the program's.

// `last_bits` is the last bit of each sorted rotation, and `origin` the row of the first rotation.
pub data Rows { last_bits: List<u8>, origin: Int }

// Returns the shortest pattern that repeats to make the block.
pub fn circle_of(block: [u8]) -> List<u8> {
  bits = List.filled_by(8 * block.size, at => (block[at / 8] >> (7 - at % 8)) & 1)
  var size = 1
  while bits.size % size != 0 or bits[size..] != bits[..bits.size - size] { size += 1 }
  copy bits[..size]
}

// Ranks the rotations by twice as many bits each time, until none are tied.
pub fn sort(circle: [u8]) -> Rows {
  size = circle.size
  var ranks = circle.map(bit => Int(bit)), order = List.filled_by(size, at => at), known = 1
  loop {
    keys = List.filled_by(size, at => ranks[at] * (size + 1) + ranks[(at + known) % size])
    order.sort_by_int(at => keys[at])
    var rank = 0
    for row, at in order {
      if row > 0 and keys[at] != keys[order[row - 1]] { rank += 1 }
      ranks[at] = rank
    }

    if rank == size - 1 {
      return Rows { last_bits: order.map(at => circle[(at + size - 1) % size]), origin: ranks[0] }
    }

    known *= 2
  }
}

// Returns the row that each row of any column steps back to, or none unless they all make one
// circle.
fn earlier_rows(column: [u8]) -> List<Int>? {
  later = List.filled_by(column.size, row => row).sorted_by(row => column[row])
  var earlier = List.filled(later.size, 0)
  for row, next in later { earlier[next] = row }

  var seen = Set<Int>(), row = 0
  for _ in earlier {
    _ = seen.add(row)
    row = earlier[row]
  }

  if seen.size < earlier.size { return none }

  earlier
}

// Steps back through any column from the row `origin`, until a block is full.
pub fn spell(last_bits: [u8], origin: Int, block_size: Size) -> List<u8>? {
  earlier = try earlier_rows(last_bits)
  var block = List.filled(block_size, u8(0)), row = origin
  for at in reverse 0..8 * block_size {
    block[at / 8] |= last_bits[row] << (7 - at % 8)
    row = earlier[row]
  }

  block
}

// The same for a column of bytes.
pub fn spell_bytes(last_bytes: [u8], origin: Int) -> List<u8>? {
  earlier = try earlier_rows(last_bytes)
  var block = copy last_bytes, row = origin
  for at in reverse 0..block.size { (block[at], row) = (last_bytes[row], earlier[row]) }
  block
}

pub fn encode(block: [u8]) -> List<u8> {
  Rows { last_bits, origin } = sort(circle_of(block))
  size = last_bits.size
  var above: List<Int> = [0]
  for row, bit in last_bits { above.push(above[row] + Int(bit == 0)) }
  zeros = above[size]

  var stream = Stream {}
  divisors = List.filled_by(8 * block.size, n => n + 1).filter(n => 8 * block.size % n == 0)
  stream.uniform(0, divisors.size - 1, divisors.count(n => n < size))
  stream.uniform(Int(size > 1), max(size - 1, 1), zeros)

  var forks: List<(Int, Int, Int)> = [(0, zeros, size)]
  while not forks.is_empty() {
    var after_zero = List<(Int, Int, Int)>(), after_one = List<(Int, Int, Int)>()
    for (start, split, end) in forks {
      (a, b, c) = (above[start], above[split], above[end])
      stream.count(end - start, c - a, split - start, b - a)
      after_zero.push((a, b, c))
      after_one.push((zeros + start - a, zeros + split - b, zeros + end - c))
    }

    forks = (after_zero + after_one).filter(((start, split, end)) => start < split < end)
  }

  stream.uniform(0, size - 1, origin)
  for _ in 0..4 { stream.shift_out() }
  stream.bytes
}

// The same with phases. It counts a pattern from a list of the places where it starts.
pub fn encode_with_phases(block: [u8]) -> List<u8> {
  divisors = List.filled_by(block.size, n => n + 1).filter(n => block.size % n == 0)
  size = divisors.first_where(n => block[n..] == block[..block.size - n]) else panic("it has one")
  bits = List.filled_by(8 * size, at => (block[at / 8] >> (7 - at % 8)) & 1)

  var stream = Stream {}
  stream.uniform(0, divisors.size - 1, divisors.count(n => n < size))

  // A pattern w is the places just after it, and has `length` bits.
  var patterns = List.filled_by(8, phase => List.filled_by(size, byte => 8 * byte + phase))
  for ends in patterns { stream.uniform(0, size, ends.count(end => bits[end] == 0)) }

  var length = 0
  while not patterns.is_empty() {
    var longer = List.filled(16, List<List<Int>>())
    for ends in patterns {
      zero_after = ends.count(end => bits[end] == 0)
      if zero_after == 0 or zero_after == ends.size { continue }
      zero_w = ends.filter(end => bits[(end - length - 1).floor_mod(bits.size)] == 0)
      one_w = ends.filter(end => bits[(end - length - 1).floor_mod(bits.size)] == 1)
      stream.count(ends.size, zero_w.size, zero_after, zero_w.count(end => bits[end] == 0))
      longer[2 * (ends[0] % 8)].push(zero_w)
      longer[2 * (ends[0] % 8) + 1].push(one_w)
    }

    (patterns, length) = (longer.flatten(), length + 1)
  }

  twice = concat([block[..size], block[..size]])
  stream.uniform(
    0,
    size - 1,
    List.filled_by(size, at => at).count(at => twice[at..][..size] < block[..size]),
  )
  for _ in 0..4 { stream.shift_out() }
  stream.bytes
}

// A counter is a chance out of 2^32 and a number of answers. Its key is a question and its context.
type Stream {
  bytes: List<u8> = [],
  low: Int = 0,
  range: Int = (1 << 32) - 1,
  counters: Map<[Int; 5], (Int, Int)> = Map(),
}

fn Stream.count(edit self, total: Int, zero_before: Int, zero_after: Int, count: Int) {
  (low, high) = (max(0, zero_before + zero_after - total), min(zero_before, zero_after))
  if low == high { return }

  (before, after) = (min(zero_before, total - zero_before), min(zero_after, total - zero_after))
  (fewer, more, most) = (min(before, after), max(before, after), high - low)
  rises = (2 * zero_before <= total) == (2 * zero_after <= total)
  meetings = if rises { count - low } else { high - count }
  parity = (total | fewer | more) & 1
  size = min(scale(fewer), 12)
  rarity = min(scale(2 * total / more) - 4, 8)
  gap = if fewer == more { 0 } else { min(u64(more / fewer).bit_width(), 4) }
  if @ask([-3, size, rarity, gap, parity], meetings == 0) or most == 1 { return }
  if @ask([-2, size, rarity, gap, parity], meetings == most) { return }

  (spread, small) = (scale(8 * fewer * more / total), min(fewer, 8))
  center = (fewer * more).ceil_div(total).clamp(1, most - 1)
  is_below = center > 1 and @ask([-1, spread, small, 0, parity], meetings < center)
  (farthest, distance) = if is_below {
    (center - 2, center - 1 - meetings)
  } else {
    (most - 1 - center, meetings - center)
  }

  var near = 0, far = 0, step = 0
  while far < farthest and @ask([step, spread, small, 0, parity], distance > far) {
    (near, far, step) = (far + 1, min(2 * far + 1, farthest), step + 1)
  }

  @uniform(near, far, distance)
}

fn scale(number: Int) -> Int {
  if number < 4 { number } else { 2 + scale(number / 2) }
}

fn Stream.ask(edit self, key: [Int; 5], answer: Bool) -> Bool {
  (chance, seen) = @counters.get(key) else (1 << 31, 0)
  target = if answer { (1 << 32) - 1 } else { 0 }
  rate = (2 << 16) / (2 * seen + 3)
  @counters[key] = (chance + (((target - chance) * rate) >> 16), min(seen + 1, 400))
  @write(max(chance >> 16, 1), answer)
  answer
}

fn Stream.uniform(edit self, low: Int, high: Int, value: Int) {
  if low == high { return }
  values = high - low + 1
  middle = low + values / 2
  @write(((values / 2) << 16) / values, value < middle)
  if value < middle { @uniform(low, middle - 1, value) } else { @uniform(middle, high, value) }
}

fn Stream.write(edit self, chance: Int, answer: Bool) {
  yes = (@range * chance) >> 16
  (@low, @range) = if answer { (@low, yes) } else { (@low + yes, @range - yes) }
  while @range < 1 << 24 {
    @shift_out()
    @range <<= 8
  }
}

fn Stream.shift_out(edit self) {
  if @low >= 1 << 32 {
    for edit byte in reverse @bytes {
      byte = byte +% 1
      if byte != 0 { break }
    }
  }

  @bytes.push(u8.wrap(@low >> 24))
  @low = (@low & 0xff_ffff) << 8
}
