// Puts a circle's anchors in order, as far as the last column depends on it.
//
// An anchor's *trail* is the bits from the anchor before it. The column only depends on the order
// of the trails, so anchors that begin alike needn't be told apart once they all have the same one.
// That spares most of the work on a long repeat.
import parallel
import sorted/numbers
import ./circle { Circle, word_bits }
import ./lanes
import ./rotations
import ./windows { anchor_windows, stride, window_bits }

// A short trail is its own bits, with the nearest lowest. A long one is `is_long` and the position
// where it ends.
pub type Trail = u32
pub const is_long = u32(1) << 31

// An anchor is a position, below two bits that say which of these its trail fits in.
const trail_masks: [u32; 4] = [(1 << 13) - 1, (1 << 17) - 1, (1 << 31) - 1, 0]
const position_bits = 30

inline fn position_of(anchor: u32) -> Int { Int(anchor) & ((1 << position_bits) - 1) }

inline fn anchor_at(position: u32, trail_size: Int) -> u32 {
  position | ((u32(trail_size > 13) + u32(trail_size > 17) + u32(trail_size > 31)) << position_bits)
}

inline fn trail_of(circle: Circle, anchor: u32) -> Trail {
  mask = trail_masks[Int(anchor >> position_bits)]
  (short, long) =
    (circle.bits_before(position_of(anchor)) & mask, is_long | u32(position_of(anchor)))
  if mask == 0 { long } else { short }
}

// The trails in each bucket, in order. The trail of the circle's first anchor counts as long, so
// that anchor can be found again, and is in its true place.
pub data Ordered { buckets: List<List<Trail>>, first: Int }

// Comparing can take quadratic time, so each job gets this many steps for each anchor, and one for
// every so many bits of the circle. If it runs out, a slower sort takes over that never does.
const steps_per_anchor = 32
const bits_per_step = 2
const jobs = 16

pub fn sort(circle: Circle) -> Ordered {
  sort_by_comparing(circle) catch TooSlow(_) { sort_by_phrases(circle) }
}

fn sort_by_comparing(circle: Circle) -> Ordered {
  var parts =
    parallel.filled_by(circle.size.ceil_div(part_bits), part => collect(circle, part * part_bits))
  first = parts.filter_map(part => part.first).first() else panic("every circle has an anchor")
  long_trails = join_parts(edit parts)
  var buckets = List.filled_by(anchor_windows.size, _ => Bucket {})
  for edit part in parts {
    for number, edit anchors in part.buckets {
      if not anchors.is_empty() { buckets[number].pieces.push(anchors.take()) }
    }
  }

  parallel.parts(edit buckets, job_bounds(buckets), (_, edit share) => {
    var sorter = Sorter { circle, long_trails, first }
    sorter.steps_left =
      circle.size / bits_per_step + steps_per_anchor * share.sum(bucket => bucket.size())
    for edit bucket in share {
      bucket.trails = sorter.sort(bucket.pieces.take(), window_bits)
    }
  })

  var trails = List<List<Trail>>()
  for edit bucket in buckets { trails.push(bucket.trails.take()) }
  Ordered { buckets: trails, first }
}

// For a small circle, makes every rotation an anchor with a trail of one bit. The first one's is
// long.
pub fn sort_all(circle: Circle) -> List<Trail> {
  var sorter = Sorter { circle, long_trails: [], first: 0, steps_left: Int.max_value() }
  sorter.entries = List.filled_by(circle.size, at => Entry {
    position: u32(at),
    trail: circle.bits_before(at) & 1,
  })

  sorter.entries[0].trail = is_long
  sorter.sort_entries(0) catch _ { panic("there was no limit") }
  sorter.entries.map(entry => entry.trail)
}

data Bucket { pieces: List<List<u32>> = [], trails: List<Trail> = [] }

fn Bucket.size(self) -> Size { @pieces.sum(piece => piece.size) }

// Cuts the buckets into shares of about the same number of anchors.
fn job_bounds(buckets: [Bucket]) -> List<Int> {
  share = buckets.sum(bucket => bucket.size()) / jobs
  var bounds: List<Int> = [0], size = 0
  for number, bucket in buckets {
    size += bucket.size()
    if size > share or number == buckets.size - 1 {
      bounds.push(number + 1)
      size = 0
    }
  }

  bounds
}

// Parts of the circle are searched side by side.
const part_bits = 1024 * stride

data LongTrail { end: u32, size: u32 }

// A part's first anchor is in its bucket with a long trail, whose size depends on the part before.
data Part {
  buckets: List<List<u32>>,
  long_trails: List<LongTrail> = [],
  first: Int? = none,
  last: Int = 0,
}

simd fn collect(circle: Circle, start: Int) -> Part {
  var part = Part { buckets: List.filled(anchor_windows.size, []) }
  var found = [u32(0); stride / 2 + lanes.width], last = -circle.size - 32
  for at in start..min(start + part_bits, circle.size) by stride {
    count = windows.find(circle, at, edit found)
    if count > 0 and part.first is none { part.first = Int(found[0]) }
    for position in found[..count] {
      trail_size = Int(position) - last
      last = position
      part.buckets[Int(windows.bucket_at(circle, position))].push(anchor_at(position, trail_size))
      if trail_size > 31 {
        part.long_trails.push(LongTrail { end: position, size: u32(trail_size) })
      }
    }
  }

  part.last = last
  part
}

// Returns all the long trails in order.
fn join_parts(edit parts: [Part]) -> List<LongTrail> {
  var all = List<LongTrail>(), last = 0
  for edit part in parts {
    first = part.first else continue
    part.long_trails[0].size = u32(first - last)
    all.append(part.long_trails.take())
    last = part.last
  }

  all
}

data TooSlow {}

data Entry { position: u32, trail: Trail }

// Entries that begin with the same `depth` bits, and don't all have the same trail. They're
// `stubborn` if the last bits that were looked at hardly split them.
data Tie { start: u32, end: u32, depth: u32, is_stubborn: Bool }

type Sorter {
  circle: read Circle,
  long_trails: [LongTrail],
  first: Int,
  steps_left: Int = 0,
  entries: List<Entry> = [],
  keys: List<u64> = [],
  unsorted: List<Entry> = [],
  ties: List<Tie> = [],
}

// How many entries ahead to ask for the bits that will be needed.
const lookahead = 16

// Returns the trails of some anchors that begin with the same `depth` bits, in order.
simd fn Sorter.sort(edit self, take pieces: List<List<u32>>, depth: Int) -> List<Trail> {
  @entries.clear()
  for piece in take pieces {
    before = @entries.size
    @entries.grow_by(piece.size, Entry { position: 0, trail: 0 })
    edit entries = @entries[before..][..piece.size]
    for anchor in piece.first_items(lookahead) { @circle.prefetch(position_of(anchor)) }
    for at, anchor in piece {
      @circle.prefetch(position_of(piece[min(at + lookahead, piece.size - 1)]))
      entries[at] = Entry { position: u32(position_of(anchor)), trail: trail_of(@circle, anchor) }
    }
  }

  @sort_entries(depth)
  var trails = List<Trail>()
  trails.reserve_exact(@entries.size + lanes.width)
  for entry in @entries { trails.push(entry.trail) }
  trails
}

simd fn Sorter.sort_entries(edit self, depth: Int) {
  if @entries.size < 2 { return }
  @keys.grow_to(@entries.size, 0)
  @unsorted.grow_to(@entries.size, Entry { position: 0, trail: 0 })
  @ties.push(Tie { start: 0, end: u32(@entries.size), depth: u32(depth), is_stubborn: false })
  while @ties.pop() is some(tie) {
    if tie.end - tie.start == 2 {
      if not @share_long_trail(tie) { @order_pair(tie) }
    } else if not tie.is_stubborn {
      @split_by_bits(tie)
    } else if not @share_long_trail(tie) {
      @split_by_pivot(tie)
    }

    if @steps_left < 0 { fail TooSlow {} }
  }
}

// Long trails are all different as numbers, even if their bits are the same.
inline fn Sorter.share_long_trail(edit self, tie: Tie) -> Bool {
  entries = @entries[Int(tie.start)..Int(tie.end)]
  if entries.any(entry => entry.trail < is_long or entry.position == @first) { return false }
  end = entries[0].position
  size = Int(@long_trails[@long_trails.partition_point(trail => trail.end < end)].size)
  @steps_left -= entries.size * steps_to_compare(size, 0)
  entries[1..].all(entry => {
    start = @circle.advance(entry.position, @circle.size - size)
    @circle.shared_bits(Int(end) - size, start, size) == size
  })
}

// Bits are compared a word at a time, or faster if they're a whole number of bytes apart.
inline fn steps_to_compare(bits: Int, distance: Int) -> Int {
  1 + (bits >> (if distance & 7 == 0 { 8 } else { 6 }))
}

// Returns how many more bits two tied rotations share, and whether the first is the lesser.
inline fn Sorter.compare(edit self, first: u32, second: u32, depth: Int) -> (Int, Bool) {
  (a, b) = (@circle.advance(first, depth), @circle.advance(second, depth))
  shared = @circle.shared_bits(a, b, @circle.size)
  @steps_left -= steps_to_compare(shared, a - b)
  (shared, @circle.word(@circle.advance(a, shared)) >> 63 == 0)
}

inline fn Sorter.order_pair(edit self, tie: Tie) {
  at = Int(tie.start)
  (first, second) = (@entries[at], @entries[at + 1])
  (_, in_order) = @compare(first.position, second.position, tie.depth)
  @entries[at + 1 - Int(in_order)] = first
  @entries[at + Int(in_order)] = second
}

// A key is as many more bits as fit above the entry's index.
inline fn Sorter.split_by_bits(edit self, tie: Tie) {
  entries = @entries[Int(tie.start)..Int(tie.end)]
  index_bits = max(u64(entries.size - 1).bit_width(), 64 - word_bits)
  edit keys = @keys[..entries.size]
  for at, entry in entries {
    word = @circle.word(@circle.advance(entry.position, tie.depth))
    keys[at] = ((word >> index_bits) << index_bits) | u64(at)
  }

  @split(tie, index_bits, _ => 64 - index_bits)
}

// A key says where an entry parts from the middle one, and which way. That gets past a long stretch
// in one go.
inline fn Sorter.split_by_pivot(edit self, tie: Tie) {
  (start, size) = (Int(tie.start), Int(tie.end - tie.start))
  pivot = @entries[start + size / 2].position
  for at in 0..size {
    var rank = 1 << 31
    if at != size / 2 {
      (shared, is_less) = @compare(@entries[start + at].position, pivot, tie.depth)
      rank = if is_less { shared } else { (1 << 32) - 1 - shared }
    }

    if @steps_left < 0 { return }
    @keys[at] = (u64(rank) << 32) | u64(at)
  }

  @split(tie, 32, rank => min(Int(rank), (1 << 32) - 1 - Int(rank)) + 1)
}

// Sorts a tie by its keys, and adds the ties that are left. `gain` says how many more bits the
// entries with a key have in common.
inline fn Sorter.split(edit self, tie: Tie, index_bits: Int, gain: fn(u64) -> Int) {
  require 0 <= index_bits < 64

  edit entries = @entries[Int(tie.start)..Int(tie.end)]
  edit keys = @keys[..entries.size]
  edit unsorted = @unsorted[..entries.size]
  numbers.sort_u64s(edit keys)
  unsorted.copy_from(entries)
  index_mask = (u64(1) << index_bits) - 1
  for at, key in keys { entries[at] = unsorted[Int(key & index_mask)] }
  @steps_left -= 4 * entries.size

  var at = 1
  while at < keys.size {
    if ((keys[at] ^ keys[at - 1]) <= index_mask) & (entries[at].trail != entries[at - 1].trail) {
      key = keys[at]
      var start = at - 1
      while start > 0 and (keys[start - 1] ^ key) <= index_mask { start -= 1 }
      while at < keys.size and (keys[at] ^ key) <= index_mask { at += 1 }
      @ties.push(Tie {
        start: tie.start + u32(start),
        end: tie.start + u32(at),
        depth: tie.depth + u32(gain(key >> index_bits)),
        is_stubborn: 4 * (at - start) > 3 * keys.size,
      })
    }

    at += 1
  }
}

// An anchor's *phrase* runs to the end of the next anchor's window. No phrase begins with another,
// so the anchors are in the same order as the rotations of the circle of phrases.
data Phrase { start: u32, size: u32 }

// Sorts the anchors in time that's near linear, whatever the circle holds.
pub fn sort_by_phrases(circle: Circle) -> Ordered {
  var positions = List<u32>(), found = [u32(0); stride / 2 + lanes.width]
  for at in 0..circle.size by stride {
    count = windows.find(circle, at, edit found)
    positions.extend(found[..count])
  }

  (names, name_count) = name_phrases(circle, positions)
  var buckets = List.filled(anchor_windows.size, List<Trail>())
  for number in rotations.sort(names, name_count) {
    position = positions[number]
    trail_size = if number == 0 { 32 } else { position - positions[number - 1] }
    buckets[Int(windows.bucket_at(circle, position))].push(
      trail_of(circle, anchor_at(position, trail_size))
    )
  }

  Ordered { buckets, first: positions[0] }
}

// Returns the rank of each anchor's phrase, and how many ranks there are.
fn name_phrases(circle: Circle, positions: [u32]) -> (List<u32>, Size) {
  // A short phrase is only listed once.
  var phrases = List<Phrase>(), short = Map<u64, u32>()
  var names = List.filled(positions.size, u32(0))
  for at, start in positions {
    end = if at + 1 < positions.size {
      Int(positions[at + 1])
    } else {
      Int(positions[0]) + circle.size
    }

    size = end - Int(start) + window_bits
    names[at] = if size <= word_bits {
      short.get_or_insert((circle.word(start) >> (64 - size)) | (u64(1) << size), u32(phrases.size))
    } else {
      u32(phrases.size)
    }

    if names[at] == phrases.size { phrases.push(Phrase { start, size: u32(size) }) }
  }

  order = phrases.sorted_indexes((a, b) => is_before(circle, a, b))
  var ranks = List.filled(phrases.size, u32(0)), rank = u32(0)
  for at in 1..order.size {
    rank += u32(is_before(circle, phrases[order[at - 1]], phrases[order[at]]))
    ranks[order[at]] = rank
  }

  for edit name in names { name = ranks[name] }
  (names, Int(rank) + 1)
}

fn is_before(circle: Circle, first: Phrase, second: Phrase) -> Bool {
  size = Int(min(first.size, second.size))
  shared = circle.shared_bits(first.start, second.start, size)
  shared < size and circle.word(circle.advance(first.start, shared)) >> 63 == 0
}
