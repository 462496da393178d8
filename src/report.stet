// Compresses some input, to show where the bits go.
import parallel
import ./archive
import ./block
import ./circle { BlockSize }
import ./enumerate { Tally }

pub type Length = Int where it >= 1

data Cost { visited: Int = 0, written: Int = 0, bits: F64 = 0.0 }

// The totals for all the blocks. Each length up to `group_after` has an entry in `lengths`,
// starting with length 1. Past that, each entry is for as many lengths as all those before it.
pub type Costs {
  group_after: Length,
  longest: Size = 0,
  blocks: Int = 0,
  input_bytes: Int = 0,
  stream_bytes: Int = 0,
  lengths: List<Cost> = [],
  period_bits: F64 = 0.0,
  rotation_bits: F64 = 0.0,
}

// A block can have as many lengths as bits, so only this many sets of totals are kept at once.
const parts_at_once = 4

pub fn measure<E>(
  block_size: BlockSize,
  group_after: Length?,
  read: fn(Size) -> List<u8> fails E,
) -> Costs {
  nothing = Costs { group_after: group_after else Int.max_value() }
  var total = copy nothing
  archive.for_each_batch(block_size, read, blocks => {
    batch = parallel.fold(
      blocks.size,
      parts_at_once,
      nothing,
      (edit costs, at) => costs.add_block(blocks[at]),
      (edit costs, take other) => costs.add(other),
    )
    total.add(batch)
  })

  total
}

fn Costs.add_block(edit self, bytes: [u8]) {
  var spent = 0.0
  stream = block.encode_watched(bytes, (part, encoder) => {
    bits = encoder.bits_spent() - spent
    spent += bits
    match part {
      :period => @period_bits += bits
      :length(Tally { length, visited, written }) =>
        @add_length(length, Cost { visited, written, bits })
      :rotation => @rotation_bits += bits
    }
  })

  @blocks += 1
  @input_bytes += bytes.size
  @stream_bytes += stream.size
}

fn Costs.add(edit self, other: Costs) {
  @blocks += other.blocks
  @input_bytes += other.input_bytes
  @stream_bytes += other.stream_bytes
  @longest = max(@longest, other.longest)
  for entry, cost in other.lengths { @add_to_entry(entry, cost) }
  @period_bits += other.period_bits
  @rotation_bits += other.rotation_bits
}

fn Costs.add_length(edit self, length: Length, cost: Cost) {
  @longest = max(@longest, length)
  doublings = u64((length - 1) / @group_after).bit_width()
  @add_to_entry(min(length, @group_after) - 1 + doublings, cost)
}

fn Costs.add_to_entry(edit self, entry: Size, cost: Cost) {
  if entry >= @lengths.size { @lengths.grow_to(entry + 1, Cost {}) }
  @lengths[entry].add(cost)
}

// Returns how many lengths the first so many entries cover.
fn Costs.covered_by(self, entries: Size) -> Size {
  if entries <= @group_after {
    entries
  } else {
    min(@group_after << (entries - @group_after), @longest)
  }
}

fn Cost.add(edit self, other: Cost) {
  @visited += other.visited
  @written += other.written
  @bits += other.bits
}

fn sum(costs: [Cost]) -> Cost {
  var total = Cost {}
  for cost in costs { total.add(cost) }
  total
}

pub fn Costs.print<E>(self, write: fn([u8]) fails E) {
  write(line("length", "visited", "written", "bits"))

  // Neighboring entries share a row if nothing was written in any of them.
  var start = 0
  while start < @lengths.size {
    free = @lengths[start..].find_where(cost => cost.written > 0) else (@lengths.size - start)
    end = start + max(free, 1)
    (first, last) = (@covered_by(start) + 1, @covered_by(end))
    label = if first == last { "{first}" } else { "{first}-{last}" }
    write(cost_line(label, sum(@lengths[start..end])))
    start = end
  }

  // Besides the headers, framing includes the bytes that end each block's stream.
  counts = sum(@lengths)
  output_bytes = @stream_bytes + archive.framing_size(@blocks)
  total = Cost { ..counts, bits: F64(8 * output_bytes) }
  framing_bits = total.bits - counts.bits - @period_bits - @rotation_bits
  write(line("period", "", "", @period_bits.to_fixed(2)))
  write(line("rotation", "", "", @rotation_bits.to_fixed(2)))
  write(line("framing", "", "", framing_bits.to_fixed(2)))
  write(cost_line("total", total))

  input = "{@input_bytes.with_noun("byte", "bytes")} in {@blocks.with_noun("block", "blocks")}"
  write("\n{input} became {output_bytes} bytes")
  if @input_bytes > 0 {
    write(", or {(total.bits / F64(@input_bytes)).to_fixed(3)} bits a byte")
  }

  write(".\n")
}

fn cost_line(label: Str, cost: Cost) -> Text {
  line(label, "{cost.visited}", "{cost.written}", cost.bits.to_fixed(2))
}

fn line(label: Str, visited: Str, written: Str, bits: Str) -> Text {
  "{label.pad_end(17)} {visited.pad_start(11)} {written.pad_start(11)} {bits.pad_start(14)}\n"
}
