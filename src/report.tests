import ./plain { SmallBlock }

type SmallSize = Int where 1 <= it <= 40

fn take_bytes(input: [u8], edit at: Size, size: Size) -> List<u8> {
  bytes = copy input[at..].first_items(size)
  at += bytes.size
  bytes
}

fn costs_of(input: [u8], block_size: BlockSize) -> Costs {
  var at: Size = 0
  measure(block_size, size => take_bytes(input, edit at, size))
}

// Returns the words of each row of the table, without its heading.
fn rows_of(costs: Costs, group_after: Length?) -> List<List<Text>> {
  var printed = List<u8>()
  costs.print(group_after, bytes => printed.extend(bytes))
  lines = (printed.utf8() else panic("not text")).lines()
  lines[1..lines.size - 2].map(row => row.words().map(word => Text(word)))
}

fn bits_in(row: [Text]) -> F64 { row[row.size - 1].to_float() else panic("not a number") }

test "the rows add up to the size of the real file" (
  input: List<u8>,
  block_size: SmallSize,
  group_after: Length?,
) {
  var file_size = 0, at: Size = 0
  archive.compress(
    block_size,
    size => take_bytes(input, edit at, size),
    bytes => { file_size += bytes.size },
  )

  rows = rows_of(costs_of(input, block_size), group_after)
  [.., framing, total] = rows else panic("rows are missing")
  expect bits_in(total) == F64(8 * file_size)
  expect (rows[..rows.size - 1].sum(row => bits_in(row)) - bits_in(total)).abs()
    <= 0.005 * F64(rows.size)

  // Framing is 16 bytes for the file, and 15 to 16 for a block, so no other bits can hide in it.
  blocks = F64(input.size.ceil_div(block_size))
  expect 128.0 + 120.0 * blocks - 0.01 <= bits_in(framing) <= 128.0 + 128.0 * blocks + 0.01
}

test "bits are spent at just the lengths that leave a choice" (bytes: SmallBlock) {
  circle = plain.circle_of(bytes)
  expected = plain.written_counts(circle)
  lengths = costs_of(bytes, bytes.size).lengths
  expect sum(lengths).visited == circle.size - 1
  expect sum(lengths[1..]).written == expected.size
  for at, cost in lengths {
    if at > 0 {
      expect cost.written == expected.count(count => count.length == at + 1)
    }

    expect (cost.bits > 0.0) == (cost.written > 0)
  }
}

test "lengths share a row if they're free, or past the limit" {
  costs = Costs { lengths: [1, 0, 0, 2, 3, 0, 4, 0, 0].map(written => Cost { written }) }
  expect rows_of(costs, none).map(row => row[0]).join(" ")
    == "1 2-3 4 5 6 7 8-9 period rotation framing total"
  expect rows_of(costs, 2).map(row => "{row[0]}:{row[row.size - 2]}").first_items(5).join(" ")
    == "1:1 2:0 3-4:2 5-8:7 9:0"
}
