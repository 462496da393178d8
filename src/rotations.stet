// Sorts the rotations of a circle of symbols in linear time.
//
// This is induced sorting (Nong, Zhang and Chan's SA-IS), on a circle instead of a terminated
// string. A rotation is *rising* if it's less than the one that starts a symbol later,
// and *falling* otherwise. A *valley* is a rising rotation that follows a falling one. The order of
// the valleys gives the order of all the rest, and is itself found by sorting a circle at most half
// as long.

const empty = u32.max_value()

// How many rows ahead to ask for the symbols that a pass will need.
const lookahead = 24

// Returns where each rotation starts, from the least rotation to the greatest. The symbols must be
// below `alphabet`, and the circle mustn't be a shorter one repeated, as its rotations would tie.
pub fn sort(symbols: [u32], alphabet: Size) -> List<u32> {
  require symbols.size > 0

  if symbols.size == 1 { return [0] }
  keys = to_keys(symbols)
  buckets = bucket_starts(keys, 2 * alphabet)
  var valleys = find_valleys(keys), order = List.filled(keys.size, empty)

  // With the valleys in any order, a first round sorts them as far as the next valley.
  induce(keys, buckets, valleys, edit order)
  (names, name_count) = name_valleys(keys, valleys, edit order)
  if name_count == valleys.size {
    valleys.copy_from(order[..valleys.size])
  } else {
    valleys = sort(names, name_count).map(index => valleys[index])
  }

  order.fill(empty)
  induce(keys, buckets, valleys, edit order)
  order
}

// A key is a symbol with one more bit, which is set if the rotation there is rising. Rotations with
// different keys are in the order of their keys.
fn to_keys(symbols: [u32]) -> List<u32> {
  last = symbols[symbols.size - 1]
  other = symbols.first_where(symbol => symbol != last) else panic("the circle repeats")
  var keys = List.filled(symbols.size, u32(0)), next_key = 2 * last + u32(last < other)
  for at, symbol in reverse symbols {
    next_key = 2 * symbol + u32(2 * symbol < next_key)
    keys[at] = next_key
  }

  keys
}

fn is_rising(key: u32) -> Bool { key & 1 == 1 }

fn is_valley(keys: [u32], at: Int) -> Bool {
  is_rising(keys[at]) & (not is_rising(keys[previous(at, keys.size)]))
}

fn previous(at: Int, size: Size) -> Int {
  if at == 0 { size - 1 } else { at - 1 }
}

fn next(at: Int, size: Size) -> Int {
  if at == size - 1 { 0 } else { at + 1 }
}

// Returns the first row of each key's rotations, and then the number of rows.
fn bucket_starts(keys: [u32], key_count: Size) -> List<u32> {
  var starts = List.filled(key_count + 1, u32(0))
  for key in keys { starts[key + 1] += 1 }
  for key in 0..key_count { starts[key + 1] += starts[key] }
  starts
}

fn find_valleys(keys: [u32]) -> List<u32> {
  var valleys = List.filled(keys.size / 2 + 1, u32(0)), count = 0
  for at in 0..keys.size {
    valleys[count] = u32(at)
    count += Int(is_valley(keys, at))
  }

  valleys.truncate(count)
  valleys
}

// Fills an empty `order` with every rotation, given the order of the valleys.
fn induce(keys: [u32], buckets: [u32], valleys: [u32], edit order: [u32]) {
  var ends = copy buckets[1..]
  for valley in reverse valleys {
    edit end = ends[keys[valley]]
    end -= 1
    order[end] = valley
  }

  induce_falling(keys, buckets, edit order)
  induce_rising(keys, buckets, edit order)
}

// A falling rotation sorts after the one that starts a symbol later, so a pass down the rows can
// place each before it gets there.
fn induce_falling(keys: [u32], buckets: [u32], edit order: [u32]) {
  var starts = copy buckets
  for row in 0..order.size {
    if row + lookahead < order.size { keys.prefetch(Int(order[row + lookahead]) - 1) }
    if order[row] == empty { continue }
    at = previous(order[row], keys.size)
    if is_rising(keys[at]) { continue }
    edit start = starts[keys[at]]
    order[start] = u32(at)
    start += 1
  }
}

// The mirror image of `induce_falling`. It writes over the valleys that the round began with.
fn induce_rising(keys: [u32], buckets: [u32], edit order: [u32]) {
  var ends = copy buckets[1..]
  for row in reverse 0..order.size {
    if row >= lookahead { keys.prefetch(Int(order[row - lookahead]) - 1) }
    at = previous(order[row], keys.size)
    if not is_rising(keys[at]) { continue }
    edit end = ends[keys[at]]
    end -= 1
    order[end] = u32(at)
  }
}

// Names each valley by the rank of its stretch, which runs up to the next valley. Returns the names
// in the circle's order, and how many differ. Leaves the sorted valleys at the start of `order`.
fn name_valleys(keys: [u32], valleys: [u32], edit order: [u32]) -> (List<u32>, Size) {
  var found = 0
  for row in 0..order.size {
    if row + lookahead < order.size { keys.prefetch(order[row + lookahead]) }
    at = order[row]
    order[found] = at
    found += Int(is_valley(keys, at))
  }

  // No two valleys are neighbors, so half a position is enough to tell them apart.
  var names = List.filled(keys.size / 2 + 1, u32(0)), name = u32(0)
  for row in 1..found {
    if row + lookahead < found { keys.prefetch(order[row + lookahead]) }
    name += u32(not same_stretch(keys, order[row - 1], order[row]))
    names[order[row] / 2] = name
  }

  (valleys.map(at => names[at / 2]), Int(name) + 1)
}

fn same_stretch(keys: [u32], first: Int, second: Int) -> Bool {
  var a = first, b = second
  while keys[a] == keys[b] {
    if a != first and is_valley(keys, a) { return true }
    (a, b) = (next(a, keys.size), next(b, keys.size))
  }

  false
}
