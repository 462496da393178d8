// Puts a circle's anchors in order, as far as the last column depends on it.
//
// An anchor's *trail* is the bits from the anchor before it. The column only depends on the order
// of the trails, so anchors that begin alike needn't be told apart once they all have the same one.
// That spares most of the work on a long repeat.
part sorter, phrases

import parallel
import ./circle { Circle, word_bits }
import ./lanes
import ./windows { anchor_windows, stride, window_bits }

// A short trail is its own bits, with the nearest lowest. A long one is `is_long` and the position
// where it ends.
pub type Trail = u32
pub const is_long = u32(1) << 31

// An anchor is a position, below two bits that say which of these its trail fits in.
const trail_masks: [u32; 4] = [(1 << 13) - 1, (1 << 17) - 1, (1 << 31) - 1, 0]
const position_bits = 30

inline fn position_of(anchor: u32) -> u32 { anchor & ((1 << position_bits) - 1) }

inline fn anchor_at(position: u32, trail_size: Int) -> u32 {
  position | ((u32(trail_size > 13) + u32(trail_size > 17) + u32(trail_size > 31)) << position_bits)
}

inline fn trail_of(anchor: u32, bits_before: u32) -> Trail {
  mask = trail_masks[Int(anchor >> position_bits)]
  if mask == 0 { is_long | position_of(anchor) } else { bits_before & mask }
}

// The trails in each bucket, in order. The trail of the circle's first anchor counts as long, so
// that anchor can be found again, and is in its true place.
pub data Ordered { buckets: List<List<Trail>>, first: Int }

// Comparing can take quadratic time, so each job gets only so many steps. If it runs out, a slower
// sort takes over that never does.
pub data Budget { per_anchor: Size = 32, per_byte: Size = 4 }

const jobs = 16

pub fn sort(circle: Circle, budget: Budget = Budget {}) -> Ordered {
  sort_by_comparing(circle, budget) catch TooSlow(_) { sort_by_phrases(circle) }
}

fn sort_by_comparing(circle: Circle, budget: Budget) -> Ordered {
  var parts =
    parallel.filled_by(circle.size.ceil_div(part_bits), part => collect(circle, part * part_bits))
  first = parts.filter_map(part => part.first).first() else panic("every circle has an anchor")
  long_trails = join_parts(edit parts)
  var buckets = List.filled_by(anchor_windows.size, _ => Bucket {})
  for edit part in parts {
    for number, edit anchors in part.buckets {
      if not anchors.is_empty() { buckets[number].pieces.push(anchors.take()) }
    }
  }

  // allow(slow-guard): there are only a few bounds to check.
  parallel.parts(edit buckets, job_bounds(buckets), (_, edit share) => {
    var sorter = Sorter { circle, long_trails, first }
    sorter.steps_left =
      budget.per_byte * (circle.size / 8) + budget.per_anchor * share.sum(bucket => bucket.size())
    for edit bucket in share { bucket.trails = sorter.sort(bucket.pieces.take()) }
  })

  var trails = List<List<Trail>>()
  for edit bucket in buckets { trails.push(bucket.trails.take()) }
  Ordered { buckets: trails, first }
}

// For a small circle, makes every rotation an anchor with a trail of one bit. The first one's is
// long. Returns none if that takes more than `steps` after the first round.
pub fn sort_all(circle: Circle, steps: Size = small_circle_steps) -> List<Trail>? {
  var sorter = Sorter { circle, long_trails: [], first: 0, steps_left: 4 * circle.size + steps }
  sorter.make_room(circle.size)
  for at in 0..circle.size {
    sorter.entries[at] = entry_of(u32(at), circle.bits_before(at) & 1)
  }

  sorter.entries[0] = entry_of(0, is_long)
  sorter.sort_entries(circle.size, 0) catch TooSlow(_) { return none }
}

// This many take about as long as visiting every window does.
const small_circle_steps = 30_000

data Bucket { pieces: List<List<u32>> = [], trails: List<Trail> = [] }

fn Bucket.size(self) -> Size { @pieces.sum(piece => piece.size) }

// Cuts the buckets into shares of about the same number of anchors.
fn job_bounds(buckets: [Bucket]) -> List<Int> {
  share = buckets.sum(bucket => bucket.size()) / jobs
  var bounds: List<Int> = [0], size = 0
  for number, bucket in buckets {
    size += bucket.size()
    if size > share or number == buckets.size - 1 {
      bounds.push(number + 1)
      size = 0
    }
  }

  bounds
}

// Parts of the circle are searched side by side.
const part_bits = 1024 * stride

data LongTrail { end: u32, size: u32 }

// A part's first anchor is in its bucket with a long trail, whose size depends on the part before.
data Part {
  buckets: List<List<u32>>,
  long_trails: List<LongTrail> = [],
  first: Int? = none,
  last: Int = 0,
}

simd fn collect(circle: Circle, start: Int) -> Part {
  var part = Part { buckets: List.filled(anchor_windows.size, []) }
  var found = [u32(0); stride / 2 + lanes.width], last = -circle.size - 32
  for at in start..min(start + part_bits, circle.size) by stride {
    count = windows.find(circle, at, edit found)
    if count > 0 and part.first is none { part.first = Int(found[0]) }
    for position in found[..count] {
      trail_size = Int(position) - last
      last = position
      part.buckets[Int(windows.bucket_at(circle, position))].push(anchor_at(position, trail_size))
      if trail_size > 31 {
        part.long_trails.push(LongTrail { end: position, size: u32(trail_size) })
      }
    }
  }

  part.last = last
  part
}

// Returns all the long trails in order.
fn join_parts(edit parts: [Part]) -> List<LongTrail> {
  var all = List<LongTrail>(), last = 0
  for edit part in parts {
    first = part.first else continue
    part.long_trails[0].size = u32(first - last)
    all.append(part.long_trails.take())
    last = part.last
  }

  all
}
