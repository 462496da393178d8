// Compresses some input, to show where the bits go.
import cores
import ./batches { Source }
import ./block { Counting }
import ./circle { BlockSize }
import ./enumerate { Tally }
import ./tables { Totals, bits_end, first_end, line, second_end }

pub type Length = Int where it >= 1

data Cost { visited: Int = 0, written: Int = 0, bits: F64 = 0.0 }

// The costs of all the blocks. Each length up to `group_after` has an entry in `lengths`,
// starting with length 1. Past that, each entry is for as many lengths as all those before it.
pub type Costs {
  counting: Counting,
  group_after: Length,
  longest: Size = 0,
  totals: Totals = Totals.new(),
  lengths: List<Cost> = [],
  period_bits: F64 = 0.0,
  rotation_bits: F64 = 0.0,
}

pub fn measure<I: Owned, E: Copy>(
  block_size: BlockSize,
  counting: Counting,
  group_after: Length?,
  take input: I,
  read: concurrent fn(edit I, Size) -> List<u8> fails E,
) -> Costs {
  limit = group_after else Int.max_value()
  var total = Costs { counting, group_after: limit }, source = Source.new(input, block_size)
  while source.start_batch() {
    (total, source) = cores.fold_stream(
      source,
      (edit from) => from.next_job(read),
      :in_order,
      total,
      (take blocks) => {
        var costs = Costs { counting, group_after: limit }
        for bytes in take blocks { costs.add_block(take bytes) }
        costs
      },
      (edit costs, take other) => costs.add(other),
    )
  }

  total
}

fn Costs.add_block(edit self, take bytes: List<u8>) {
  block_size = bytes.size
  var spent = 0.0
  stream = block.encode_watched(bytes, @counting, (part, encoder) => {
    before = spent
    if part is not :length(Tally { written: 0, .. }) { spent = encoder.bits_spent() }
    bits = spent - before
    match part {
      :period => @period_bits += bits
      :length(Tally { length, visited, written }) =>
        @add_length(length, Cost { visited, written, bits })
      :rotation => @rotation_bits += bits
    }
  })

  @totals.add_block(block_size, stream.size)
}

fn Costs.add(edit self, take other: Costs) {
  @totals.add(other.totals)
  @longest = max(@longest, other.longest)
  @period_bits += other.period_bits
  @rotation_bits += other.rotation_bits

  // A block can have as many lengths as bits, so the longer list is kept and not copied.
  var lengths = take other.lengths
  if lengths.size > @lengths.size { swap(edit lengths, edit @lengths) }
  for entry, cost in lengths { @lengths[entry].add(cost) }
}

inline fn Costs.add_length(edit self, length: Length, cost: Cost) {
  @longest = max(@longest, length)
  entry = if length <= @group_after {
    length - 1
  } else {
    @group_after - 1 + u64((length - 1) / @group_after).bit_width()
  }

  // Lengths come in order.
  if entry == @lengths.size { @lengths.push(cost) } else { @lengths[entry].add(cost) }
}

// Returns how many lengths the first so many entries cover.
fn Costs.covered_by(self, entries: Size) -> Size {
  if entries <= @group_after {
    entries
  } else {
    min(@group_after << (entries - @group_after), @longest)
  }
}

fn Cost.add(edit self, other: Cost) {
  @visited += other.visited
  @written += other.written
  @bits += other.bits
}

fn sum(costs: [Cost]) -> Cost {
  var total = Cost {}
  for cost in costs { total.add(cost) }
  total
}

// A long run has millions of rows that would each round to 0.00. So it's the running total that's
// rounded, and a row shows how much that rose.
data Rounder { spent: F64 = 0.0, hundredths: Size = 0 }

// Returns the hundredths of a bit to show in the next row.
inline fn Rounder.next(edit self, bits: F64) -> Size {
  before = @hundredths
  @spent += bits
  @hundredths = (100.0 * @spent).round().to_int() else panic("it's the size of a file")
  @hundredths - before
}

data Row { visited: Size, written: Size, hundredths: Size }

pub fn Costs.print<E>(self, write: fn([u8]) fails E) {
  write(line("length", "visited", "written", "bits"))

  // Neighboring entries share a row if nothing was written in any of them.
  var start = 0, rows = List<u8>(), rounder = Rounder {}
  while start < @lengths.size {
    free = @lengths[start..].find_where(cost => cost.written > 0) else (@lengths.size - start)
    end = start + max(free, 1)
    Cost { visited, written, bits } = sum(@lengths[start..end])
    row = Row { visited, written, hundredths: rounder.next(bits) }
    add_row(edit rows, @covered_by(start) + 1, @covered_by(end), row)
    start = end
    if rows.size >= 1 << 18 or end == @lengths.size {
      write(rows)
      rows.clear()
    }
  }

  write(line("period", "", "", as_bits(rounder.next(@period_bits))))
  write(line("rotation", "", "", as_bits(rounder.next(@rotation_bits))))

  // Besides the headers, framing includes the bytes that end each block's stream.
  counts = sum(@lengths)
  output_bytes = @totals.file_size()
  total = Row { visited: counts.visited, written: counts.written, hundredths: 800 * output_bytes }
  write(line("framing", "", "", as_bits(total.hundredths - rounder.hundredths)))
  write(row_line("total", total))
  write("\n" + @totals.summary(@counting))
}

// A long run has a row for each of its bits. So the usual row, for one length, is filled in from
// right to left without making any strings.
inline fn add_row(edit rows: List<u8>, first: Size, last: Size, row: Row) {
  if first != last or max(max(first, row.visited), row.hundredths / 100) >= 100_000_000 {
    rows.extend(row_line(if first == last { "{first}" } else { "{first}-{last}" }, row))
    return
  }

  rows.extend(blank_row)
  edit text = rows.last_items(blank_row.size)
  put_number(edit text[..u64(first).ilog10() + 1], first)
  put_number(edit text[..first_end], row.visited)
  put_number(edit text[..second_end], row.written)
  put_number(edit text[..bits_end - ".00".size], row.hundredths / 100)
  put_number(edit text[..bits_end], row.hundredths % 100)
}

const blank_row = line("", "0", "0", "0.00")

// Writes a number's digits at the end of a field. Zero has none.
inline fn put_number(edit field: [u8], number: Size) {
  var rest = u64(number), at = field.size
  while rest > 0 {
    at -= 1
    field[at] = '0' + u8(rest % 10)
    rest /= 10
  }
}

fn row_line(label: Str, row: Row) -> Text {
  line(label, "{row.visited}", "{row.written}", as_bits(row.hundredths))
}

fn as_bits(hundredths: Size) -> Text { "{hundredths / 100}.{(hundredths % 100).zero_pad(2)}" }
