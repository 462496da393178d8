import ./archives { packed }
import ./plain { SmallBlock }
import ./samples { Input, SmallSize, UpTo, read_up_to }

fn costs_of(
  input: [u8],
  block_size: BlockSize,
  group_after: Length? = none,
  counting: Counting = :without_phases,
) -> Costs {
  measure(block_size, counting, group_after, Input { bytes: input }, read_up_to)
}

// Returns the words of each row of the table, without its heading.
fn rows_of(costs: Costs) -> List<List<Text>> {
  var printed = List<u8>()
  costs.print(bytes => printed.extend(bytes))
  lines = (printed.utf8() else panic("not text")).lines()
  lines[1..lines.size - 2].map(row => row.words().map(word => Text(word)))
}

// Returns the last column, in hundredths of a bit.
fn hundredths_in(row: [Text]) -> Int {
  row[row.size - 1].replace(".", "").to_int() else panic("not a number")
}

test "the rows add up to the size of the real file" (
  input: List<u8>,
  block_size: SmallSize,
  group_after: Length?,
) {
  counting = each(Counting.all)
  file_size = packed(input, block_size, counting).size
  rows = rows_of(costs_of(input, block_size, group_after, counting))
  [.., framing, total] = rows else panic("rows are missing")
  expect hundredths_in(total) == 800 * file_size
  expect rows[..rows.size - 1].sum(row => hundredths_in(row)) == hundredths_in(total)

  // Framing is 16 bytes for the file, and 15 to 16 for a block, so no other bits can hide in it.
  blocks = input.size.ceil_div(block_size)
  expect 12_800 + 12_000 * blocks <= hundredths_in(framing) <= 12_800 + 12_800 * blocks
}

test "the rows up to any length add up to what was spent" (size: UpTo<300>, seed: u32) {
  costs = costs_of(samples.mixture(size, seed), 200, counting: each(Counting.all))
  rows = rows_of(costs)
  var shown = 0, spent = 0.0, length = 0
  for row in rows[..rows.size - 4] {
    last = row[0].split('-').last()?.to_int() else panic("not a length")
    for cost in costs.lengths[length..last] { spent += cost.bits }
    (shown, length) = (shown + hundredths_in(row), last)
    expect (F64(shown) - 100.0 * spent).abs() <= 0.5
  }

  expect length == costs.longest
}

test "grouping changes no total" (size: UpTo<300>, seed: u32, limit: UpTo<300>) {
  (input, counting) = (samples.mixture(size, seed), each(Counting.all))
  grouped = rows_of(costs_of(input, 200, limit, counting))
  whole = rows_of(costs_of(input, 200, none, counting))
  [.., total] = whole else panic("rows are missing")
  expect grouped.last() == total
  expect grouped[..grouped.size - 1].sum(row => hundredths_in(row)) == hundredths_in(total)
  for column in [1, 2] {
    counts = grouped[..grouped.size - 4].map(row => row[column].to_int() else panic("not a count"))
    expect "{counts.sum()}" == total[column]
  }
}

test "bits are spent at just the lengths that leave a choice" (bytes: SmallBlock) {
  circle = plain.circle_of(bytes)
  expected = plain.written_counts(circle)
  lengths = costs_of(bytes, bytes.size).lengths
  expect sum(lengths).visited == circle.size - 1
  expect sum(lengths[1..]).written == expected.size
  for at, cost in lengths {
    if at > 0 {
      expect cost.written == expected.count(count => count.length == at + 1)
    }

    expect (cost.bits > 0.0) == (cost.written > 0)
  }
}

test "with phases, a length adds up all eight" (bytes: SmallBlock) {
  expected = plain.counts_with_phases(plain.byte_circle_of(bytes))
  lengths = costs_of(bytes, bytes.size, counting: :with_phases).lengths
  expect lengths.map(cost => cost.visited) == [0] + expected.visited
  for at, cost in lengths {
    expect cost.written
      == if at == 0 { 8 } else { expected.written.count(count => count.length == at + 1) }
    expect (cost.bits > 0.0) == (cost.written > 0)
  }
}

// Returns the label, the visits and the counts of each length's row with phases, and of the total.
fn rows_with_phases(input: Str) -> List<Text> {
  rows = rows_of(costs_of(input, 100, 256, :with_phases))
  rows.filter(row => row.size == 4).map(row => row[..3].join(" "))
}

test "the rows of a few words with phases" {
  for input in ["A", "UU"] { expect rows_with_phases(input) == ["1 0 8", "total 0 8"] }
  for input in ["AB", "ABAB"] {
    expect rows_with_phases(input) == ["1 0 8", "2 2 1", "3-7 5 0", "8 1 1", "total 8 10"]
  }

  expect rows_with_phases("banana").last() == "total 40 15"
}

// Returns each length's row of a report, as its label and its number of counts.
fn rows_for(written: [Int], group_after: Length) -> Text {
  var costs = Costs { counting: :without_phases, group_after }
  for at, count in written { costs.add_length(at + 1, Cost { written: count }) }
  rows = rows_of(costs)
  rows[..rows.size - 4].map(row => "{row[0]}:{row[2]}").join(" ")
}

test "lengths share a row if they're free, or past the limit" {
  written = [1, 0, 0, 2, 3, 0, 4, 0, 0]
  expect rows_for(written, 9) == "1:1 2-3:0 4:2 5:3 6:0 7:4 8-9:0"
  expect rows_for(written, 2) == "1:1 2:0 3-4:2 5-8:7 9:0"
  expect rows_for(written, 3) == "1:1 2-3:0 4-6:5 7-9:4"
}

test "blocks that are measured together add up" (bytes: SmallBlock, copies: u8) {
  count = 1 + Int(copies % 9)
  one = costs_of(bytes, bytes.size, 4)
  all = costs_of(List.filled(count, bytes).flat_map(each_copy => copy each_copy), bytes.size, 4)
  expect all.totals.blocks == count and all.longest == one.longest
  expect all.lengths.map(cost => cost.written) == one.lengths.map(cost => count * cost.written)
}

fn check_row(length: Size, row: Row) {
  var text = List<u8>()
  add_row(edit text, length, length, row)
  expect text == row_line("{length}", row).bytes
}

test "a row that's filled in matches one that's made of strings" (
  length: u32,
  visited: u32,
  written: u32,
  hundredths: u32,
) {
  check_row(Int(length) + 1, Row { visited, written: min(written, visited), hundredths })
}

test "a row that's filled in matches one of strings at the edges of its fields" {
  count = each(0, 9, 10, 99_999_999, 100_000_000, 1 << 40)
  for hundredths in [0, 1, 9, 10, 99, 100, 9_999_999_999, 10_000_000_000, 1 << 53] {
    check_row(max(count, 1), Row { visited: count, written: count, hundredths })
  }
}

// A long run has a count at each of many lengths, which each cost far less than a hundredth.
test "the bits of a long run don't get lost" {
  rows =
    rows_of(costs_of(concat(["x", List.filled(2000, u8(0))]), 4096, counting: each(Counting.all)))
  [.., total] = rows else panic("rows are missing")
  expect rows[..rows.size - 1].sum(row => hundredths_in(row)) == hundredths_in(total)
}
