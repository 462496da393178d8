// Finds the last column of a circle's sorted rotations.
//
// Sorting a rotation for every bit would be slow, so only the anchors are sorted. The others follow
// from those, since putting the same bit in front of some rotations keeps them in order. Each
// anchor is moved back along its trail, from window to window, until it comes to the anchor before
// it. Once all of a window's rotations have arrived, their next bits are that window's part of the
// column.
import ./anchors { Ordered, Trail, is_long }
import ./circle { Circle }
import ./column { Column }
import ./counts { Count }
import ./lanes
import ./tape { Tape }
import ./windows { anchor_windows, window_bits, window_count }

// `origin` is the row of the rotation that starts where the block does.
pub data Sorted { column: Column, origin: Count }

// Below this many bits, sorting every rotation is sooner done than visiting every window.
const small_circle = 16_384

pub fn sort(circle: Circle) -> Sorted {
  claim result.column.is_whole() and result.column.size == circle.size

  if circle.size < small_circle and anchors.sort_all(circle) is some(trails) {
    return of_every_trail(circle, trails)
  }

  spread(circle, anchors.sort(circle))
}

fn of_every_trail(circle: Circle, trails: [Trail]) -> Sorted {
  var marks = Tape.new(circle.size), origin = 0
  for row, trail in trails {
    if trail == is_long { origin = row }
    marks.add(~(if trail == is_long { circle.bits_before(0) } else { trail }), 1)
  }

  if marks.size != circle.size { panic("a rotation was lost") }
  Sorted { column: Column.of_marks(marks), origin }
}

// Some trails, in the order of their rotations. The list runs on to the end of a vector.
data Batch { trails: List<Trail> = [], size: Size = 0 }

// Some neighboring bits of a tape.
data Piece { start: Size = 0, size: Size = 0 }

// `marks` has a 1 for each zero that's been stepped over, and `sides` has the trails that have just
// stepped over a 0 and over a 1.
type Spreader { circle: read Circle, marks: Tape, sides: [Batch; 2] }

fn spread(circle: Circle, take ordered: Ordered) -> Sorted {
  Ordered { buckets, first } = take ordered
  first_window = Int(circle.word(first) >> (64 - window_bits))
  first_index = buckets[Int(windows.buckets[first_window])].find(is_long | u32(first))
    else panic("the first trail is long")

  // The rotations that begin with window w and then bit b arrive at `arrivals[2w + b]`.
  var arrivals = List.filled(2 * window_count, Batch {})
  for number, trails in take buckets {
    var batch = Batch { size: trails.size, trails }
    batch.trails.grow_by(lanes.width, 0)
    arrivals[2 * anchor_windows[number]] = batch
  }

  var spreader = Spreader { circle, marks: Tape.new(circle.size), sides: [Batch {}, Batch {}] }
  var pieces = List.filled(window_count, Piece {}), zero_run = List<Piece>()
  for number in windows.in_order {
    window = Int(number)
    if arrivals[2 * window].size + arrivals[2 * window + 1].size == 0 { continue }
    start = spreader.marks.size
    (after_zero, after_one) = (
      replace(edit arrivals[2 * window], Batch {}),
      replace(edit arrivals[2 * window + 1], Batch {}),
    )
    if window == 0 {
      zero_run = spreader.go_through_run(after_one, 0)
    } else if window == window_count - 1 {
      _ = spreader.go_through_run(after_zero, 1)
    } else {
      spreader.clear(after_zero.size + after_one.size)
      spreader.step(after_zero)
      spreader.step(after_one)
    }

    pieces[window] = Piece { start, size: spreader.marks.size - start }
    for bit in 0..2 {
      if windows.leads_on(window, bit) {
        arrivals[(bit << window_bits) | window] = spreader.sides[bit].duplicate()
      }
    }
  }

  var marks = Tape.new(circle.size), origin = 0
  for piece in reverse zero_run { marks.add_from(spreader.marks, piece.start, piece.size) }
  for window in 1..window_count {
    if window == first_window { origin = marks.size + first_index }
    marks.add_from(spreader.marks, pieces[window].start, pieces[window].size)
  }

  if marks.size != circle.size { panic("a rotation was lost") }
  column = Column.of_marks(marks)
  Sorted { column, origin: column.steps_back(origin, first) }
}

inline fn Batch.duplicate(self) -> Batch {
  Batch { trails: copy @trails[..@size.round_up(lanes.width)], size: @size }
}

// Empties the sides, and makes room for so many trails.
inline fn Spreader.clear(edit self, room: Size) {
  for edit side in @sides {
    side.size = 0
    if side.trails.size < room + lanes.width { side.trails.grow_to(room + lanes.width, 0) }
  }
}

// Moves each trail back a bit, and adds it to the side for that bit.
inline fn Spreader.step(edit self, batch: Batch) {
  if batch.size > 0 { @step_each(batch) }
}

simd fn Spreader.step_each(edit self, batch: Batch) {
  lanes.enable()
  var zeros = @sides[0].size, ones = @sides[1].size
  for at in 0..batch.size by lanes.width {
    count = min(batch.size - at, lanes.width)
    wanted = (u64(1) << count) - 1
    trail = lanes.load(batch.trails, at)
    var bits = lanes.of(k => trail[k] & 1), rest = lanes.of(k => trail[k] >> 1)
    if lanes.select(k => trail[k] >= is_long) & wanted != 0 {
      end = lanes.of(k => if trail[k] > is_long { trail[k] ^ is_long } else { u32(@circle.size) })
      position = lanes.of(k => max(end[k], 1) - 1)
      far_bits = @circle.bit_at_each(position)
      bits = lanes.of(k => if trail[k] >= is_long { far_bits[k] } else { bits[k] })
      rest = lanes.of(k => if trail[k] >= is_long { is_long | position[k] } else { rest[k] })
    }

    is_zero = lanes.select(k => bits[k] == 0) & wanted
    lanes.pack(edit @sides[0].trails, zeros, rest, is_zero)
    lanes.pack(edit @sides[1].trails, ones, rest, is_zero ^ wanted)
    (zeros, ones) = (zeros + is_zero.count_ones(), ones + count - is_zero.count_ones())
    @marks.add(u32(is_zero), count)
  }

  (@sides[0].size, @sides[1].size) = (zeros, ones)
}

// The window of all zeros leads back to itself, and so does that of all ones. This takes trails
// round until they've all left, puts them on the other bit's side, and returns the marks of each
// round. A longer run of zeros sorts earlier, and a longer run of ones later.
fn Spreader.go_through_run(edit self, take arrived: Batch, bit: Int) -> List<Piece> {
  var batch = arrived, rounds = List<Piece>(), left = List<List<Trail>>()
  while batch.size > 0 {
    start = @marks.size
    @clear(batch.size)
    @step(batch)
    swap(edit batch, edit @sides[bit])
    leaving = @sides[1 - bit]
    if leaving.size > 0 { left.push(copy leaving.trails[..leaving.size]) }
    rounds.push(Piece { start, size: @marks.size - start })
    if leaving.size == 0 {
      skipped = batch.size * @skip_rounds(edit batch.trails[..batch.size], bit)
      @marks.add_run(bit == 0, skipped)
      rounds[rounds.size - 1].size += skipped
    }
  }

  if bit == 0 { left.reverse() }
  var trails = left.flatten()
  size = trails.size
  trails.grow_by(lanes.width, 0)
  @sides[1 - bit] = Batch { trails, size }
  rounds
}

// Moves trails back over bits that are all `bit`, as far as is quickly seen. Returns how far.
fn Spreader.skip_rounds(self, edit trails: [Trail], bit: Int) -> Size {
  flip = if bit == 0 { u32(0) } else { u32.max_value() }
  var skipped = 0
  loop {
    var same = 32
    for trail in trails {
      if trail < is_long { return skipped }
      end = Int(trail ^ is_long)
      same = min(min(same, end), (@circle.bits_before(end) ^ flip).trailing_zeros())
    }

    for edit trail in trails { trail -= u32(same) }
    skipped += same
    if same < 32 { return skipped }
  }
}
