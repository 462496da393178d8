// Sorts the anchors of one bucket by comparing their bits.
part of anchors

import sorted/numbers

data TooSlow {}

// An anchor's trail above its position. That's one word, so that one gather reads it.
type Entry = u64

inline fn entry_of(position: u32, trail: Trail) -> Entry { (u64(trail) << 32) | u64(position) }
inline fn position_in(entry: Entry) -> u32 { u32(entry & 0xffff_ffff) }
inline fn trail_in(entry: Entry) -> Trail { u32(entry >> 32) }

// Entries that begin with the same `depth` bits, and don't all have the same trail. They're
// `stubborn` if the last bits that were looked at hardly split them.
data Tie { start: u32, end: u32, depth: u32, is_stubborn: Bool }

// The lists run on for a vector past the entries that are being sorted. What's there is left over
// from earlier ones.
type Sorter {
  circle: read Circle,
  long_trails: [LongTrail],
  first: Int,
  steps_left: Int = 0,
  entries: List<Entry> = [],
  keys: List<u64> = [],
  sorted: List<Entry> = [],
  ties: List<Tie> = [],
}

fn Sorter.make_room(edit self, size: Size) {
  room = max(size + lanes.width, @entries.size)
  @entries.grow_to(room, 0)
  @keys.grow_to(room, 0)
  @sorted.grow_to(room, 0)
}

// How many entries ahead to ask for the bits that will be needed.
const lookahead = 48

// Returns the trails of a bucket's anchors, in order.
simd fn Sorter.sort(edit self, take pieces: List<List<u32>>) -> List<Trail> {
  lanes.enable()
  @make_room(pieces.sum(piece => piece.size))
  var size = 0
  for piece in take pieces {
    for anchor in piece.first_items(lookahead) { @circle.prefetch(position_of(anchor)) }
    whole = piece.size.round_down(lanes.width)
    for at in 0..whole by lanes.width {
      if at + lookahead + lanes.width <= piece.size {
        for k in 0..lanes.width { @circle.prefetch(position_of(piece[at + lookahead + k])) }
      }

      anchors = lanes.load(piece, at)
      before = @circle.bits_before_each(lanes.of(k => position_of(anchors[k])))
      edit entries = @entries[size + at..][..lanes.width]
      for k in 0..lanes.width {
        entries[k] = entry_of(position_of(anchors[k]), trail_of(anchors[k], before[k]))
      }
    }

    for at in whole..piece.size {
      position = position_of(piece[at])
      @entries[size + at] = entry_of(position, trail_of(piece[at], @circle.bits_before(position)))
    }

    size += piece.size
  }

  @sort_entries(size, window_bits)
}

// Sorts the first so many entries, which begin with the same `depth` bits, and returns their
// trails.
simd fn Sorter.sort_entries(edit self, size: Size, depth: Int) -> List<Trail> {
  lanes.enable()
  if size > 1 {
    @ties.push(Tie { start: 0, end: u32(size), depth: u32(depth), is_stubborn: false })
  }

  while @ties.pop() is some(tie) {
    if tie.end - tie.start == 2 {
      if not @share_long_trail(tie) { @order_pair(tie) }
    } else if not tie.is_stubborn {
      @split_by_bits(tie)
    } else if not @share_long_trail(tie) {
      @split_by_pivot(tie)
    }

    if @steps_left < 0 { fail TooSlow {} }
  }

  // The caller will pad them to the end of a vector.
  var trails = @entries[..size + lanes.width].map(entry => trail_in(entry))
  trails.truncate(size)
  trails
}

// Long trails are all different as numbers, even if their bits are the same.
inline fn Sorter.share_long_trail(edit self, tie: Tie) -> Bool {
  entries = @entries[Int(tie.start)..Int(tie.end)]
  if entries.any(entry => trail_in(entry) < is_long or position_in(entry) == @first) {
    return false
  }

  end = position_in(entries[0])
  size = Int(@long_trails[@long_trails.partition_point(trail => trail.end < end)].size)
  @steps_left -= entries.size * steps_to_compare(size, 0)
  entries[1..].all(entry => {
    start = @circle.advance(position_in(entry), @circle.size - size)
    @circle.shared_bits(Int(end) - size, start, size) == size
  })
}

// Bits are compared a word at a time, or faster if they're a whole number of bytes apart.
inline fn steps_to_compare(bits: Int, distance: Int) -> Int {
  1 + (bits >> (if distance & 7 == 0 { 8 } else { 6 }))
}

// Returns how many bits two rotations share, up to `most`, and if they part there, whether the
// first is the lesser.
inline fn Sorter.compare(edit self, first: Int, second: Int, most: Int) -> (Int, Bool) {
  shared = @circle.shared_bits(first, second, most)
  @steps_left -= steps_to_compare(shared, first - second)
  (shared, @circle.word(@circle.advance(first, shared)) >> 63 == 0)
}

inline fn Sorter.order_pair(edit self, tie: Tie) {
  at = Int(tie.start)
  (first, second) = (@entries[at], @entries[at + 1])
  (_, in_order) = @compare(
    @circle.advance(position_in(first), tie.depth),
    @circle.advance(position_in(second), tie.depth),
    @circle.size,
  )
  @entries[at + 1 - Int(in_order)] = first
  @entries[at + Int(in_order)] = second
}

// A key is as many more bits as fit above the entry's index.
inline fn Sorter.split_by_bits(edit self, tie: Tie) {
  size = Int(tie.end - tie.start)
  index_bits = max(u64(size - 1).bit_width(), 64 - word_bits)
  for at in 0..size by lanes.width {
    entries = @entries[Int(tie.start) + at..][..lanes.width]
    words = @circle.words_after(lanes.of(k => position_in(entries[k])), tie.depth)
    edit keys = @keys[at..][..lanes.width]
    for k in 0..lanes.width {
      keys[k] = ((words[k] >> index_bits) << index_bits) | u64(at + k)
    }
  }

  @split(tie, index_bits, _ => 64 - index_bits)
}

// A key says where an entry parts from a pivot, and which way. That gets past a long stretch in one
// go. The pivot is the bits from the middle entry to the next, repeated forever. So in a stretch
// that repeats them too, each entry parts from it at the same place as the one before.
inline fn Sorter.split_by_pivot(edit self, tie: Tie) {
  (start, size, depth) = (Int(tie.start), Int(tie.end - tie.start), Int(tie.depth))
  pivot = Int(position_in(@entries[start + size / 2]))
  period = (Int(position_in(@entries[start + size / 2 + 1])) - pivot).floor_mod(@circle.size)
  repeats_from = max(period, depth)
  var shared = 0, is_less = false, previous = 0
  for at in 0..size {
    position = Int(position_in(@entries[start + at]))
    if position == previous + period and shared >= period + repeats_from {
      shared -= period
    } else {
      shared = repeats_from
      if position != pivot and depth < period {
        (more, less) =
          @compare(@circle.advance(position, depth), @circle.advance(pivot, depth), period - depth)
        (shared, is_less) = (depth + more, less)
      }

      if shared == repeats_from {
        (more, less) = @compare(
          @circle.advance(position, shared),
          @circle.advance(position, shared - period),
          @circle.size,
        )
        (shared, is_less) = (shared + more, less)
      }

      if @steps_left < 0 { return }
    }

    rank = if is_less { shared - depth } else { (1 << 32) - 1 - (shared - depth) }
    (@keys[at], previous) = ((u64(rank) << 32) | u64(at), position)
  }

  @split(tie, 32, rank => min(Int(rank), (1 << 32) - 1 - Int(rank)) + 1)
}

// Sorts a tie by its keys, and adds the ties that are left. `gain` says how many more bits the
// entries with a key have in common.
inline fn Sorter.split(edit self, tie: Tie, index_bits: Int, gain: fn(u64) -> Int) {
  require 0 <= index_bits <= 32

  edit entries = @entries[Int(tie.start)..Int(tie.end)]
  size = entries.size
  numbers.sort_u64s(edit @keys[..size])
  @steps_left -= 4 * size
  index_mask = (u64(1) << index_bits) - 1
  for k in 0..lanes.width { @keys[size + k] = 0 }
  for at in 0..size by lanes.width {
    keys = @keys[at..][..lanes.width]
    low_halves = lanes.of(k => u32(keys[k] & 0xffff_ffff))
    indexes = lanes.of(k => low_halves[k] & u32(index_mask))
    @sorted[at..][..lanes.width].copy_from(lanes.gather(entries, indexes))
  }

  entries.copy_from(@sorted[..size])

  // Ties are found from their *clashes*, where an entry has the next one's key but not its trail.
  var at = 0
  while at < size - 1 {
    (keys, sorted) = (@keys[at..][..=lanes.width], @sorted[at..][..=lanes.width])
    clashes = lanes.select(
      k => ((keys[k] ^ keys[k + 1]) <= index_mask) & ((sorted[k] ^ sorted[k + 1]) >> 32 != 0)
    )
    if clashes == 0 {
      at += lanes.width
      continue
    }

    at += clashes.trailing_zeros()
    if at >= size - 1 { break }
    key = @keys[at]
    var start = at
    while start > 0 and (@keys[start - 1] ^ key) <= index_mask { start -= 1 }
    while at < size and (@keys[at] ^ key) <= index_mask { at += 1 }
    @ties.push(Tie {
      start: tie.start + u32(start),
      end: tie.start + u32(at),
      depth: tie.depth + u32(gain(key >> index_bits)),
      is_stubborn: 4 * (at - start) > 3 * size,
    })
  }
}
