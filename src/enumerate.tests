import ./circle { Circle }
import ./plain { SmallBlock, Written }
import ./spell
import ./transform

fn describe(choice: Choice, count: Count) -> Written {
  bounds = choice.margins.bounds()
  Written { length: choice.length, low: bounds.low, high: bounds.high, count }
}

// Returns the counts that are sent for a block, after checking that they bring it back.
fn sent_counts(block: [u8]) -> List<Written> {
  sorted = transform.sort(Circle.of(block))
  var sender = Sender.new(sorted.column), sent = List<Written>(), visited = 0
  while not sender.is_done() {
    visited += sender.send_length((choice, count) => sent.push(describe(choice, count)))
  }

  expect visited == sorted.column.size - 1

  // The decoder has to ask for the same counts, with the same bounds.
  var next = 0
  column = receive(sorted.column.size, sorted.column.zeros, choice => {
    expected = sent[next]
    next += 1
    expect describe(choice, expected.count) == expected
    expected.count
  }) else panic("the counts were refused")

  expect next == sent.size
  expect spell.block(column, sorted.origin, block.size) == block
  sent
}

test "the counts of 01000001, worked by hand" {
  expect sent_counts([0b01000001]) == [
    Written { length: 2, low: 4, high: 6, count: 4 },  // 00
    Written { length: 3, low: 2, high: 4, count: 3 },  // 000
    Written { length: 4, low: 2, high: 3, count: 2 },  // 0000
    Written { length: 5, low: 1, high: 2, count: 1 },  // 00000
    Written { length: 5, low: 0, high: 1, count: 0 },  // 00100
    Written { length: 6, low: 0, high: 1, count: 0 },  // 000000
  ]
}

test "sends just the counts that a plain version finds a choice for" (block: SmallBlock) {
  expect sent_counts(block) == plain.written_counts(plain.circle_of(block))
}

test "the same for every short pattern, repeated" {
  for pattern in plain.patterns_up_to(8) {
    block = plain.repeating(pattern)
    expect sent_counts(block) == plain.written_counts(plain.circle_of(block))
  }
}

type Rows = Int where 2 <= it <= 200

test "any counts within their bounds give a true column, or none" (size: Rows, picks: List<u8>) {
  var next = 0
  zeros = 1 + Int(picks.last() else 0) % (size - 1)
  column = receive(size, zeros, choice => {
    bounds = choice.margins.bounds()
    next += 1
    bounds.low + Int(picks.get(next) else 1) % (bounds.high - bounds.low + 1)
  }) else return

  earlier_rows = List.filled_by(size, row => column.step_back(row).1)
  expect earlier_rows.sorted() == List.filled_by(size, row => row)
}

test "counts that describe a repeated pattern are refused" {
  // With two zeros, two ones and no 00, the circle is 0101.
  expect receive(4, 2, _ => 0) is none
}
