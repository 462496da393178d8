import ./circle { Circle }
import ./plain { SmallBlock, Written }
import ./samples
import ./spell
import ./transform

fn describe(choice: Choice, count: Count) -> Written {
  bounds = choice.margins.bounds()
  Written { length: choice.length, low: bounds.low, high: bounds.high, count }
}

// A test's channel only has to pass one count.
fn pass_each<C: Channel>(edit channel: C, edit choices: Choices) -> Bool {
  var is_kept = true
  for at in 0..choices.size {
    choice = Choice.of(choices.margins(at), choices.length) else panic("a forced count was passed")
    count = channel.pass(choice, choices.counts[at])
    if choices.has_counts and count != choices.counts[at] { is_kept = false }
    choices.counts[at] = u32(count)
  }

  is_kept
}

type Recorder { sent: List<Written> = [] }

Recorder is Channel {
  spec fn is_encoder() -> Bool { true }

  fn pass(edit self, choice: Choice, count: Count) -> Count {
    @sent.push(describe(choice, count))
    count.clamp(choice.margins.bounds().low, choice.margins.bounds().high)
  }

  fn pass_all(edit self, edit choices: Choices) -> Bool { pass_each(edit self, edit choices) }
  fn has_run_out(self) -> Bool { false }
}

// The decoder has to ask for the same counts, with the same bounds.
type Player { sent: List<Written>, next: Size = 0 }

Player is Channel {
  fn pass(edit self, choice: Choice, _count: Count) -> Count {
    expected = @sent[@next]
    @next += 1
    expect describe(choice, expected.count) == expected
    expected.count
  }

  fn pass_all(edit self, edit choices: Choices) -> Bool { pass_each(edit self, edit choices) }
  fn has_run_out(self) -> Bool { false }
}

// Makes up counts within their bounds.
type Picker { picks: List<u8>, next: Size = 0 }

Picker is Channel {
  fn pass(edit self, choice: Choice, _count: Count) -> Count {
    bounds = choice.margins.bounds()
    @next += 1
    bounds.low + Int(@picks.get(@next) else 1) % (bounds.high - bounds.low + 1)
  }

  fn pass_all(edit self, edit choices: Choices) -> Bool { pass_each(edit self, edit choices) }
  fn has_run_out(self) -> Bool { false }
}

// Returns the counts that are sent for a block, after checking that they bring it back.
fn sent_counts(block: [u8]) -> List<Written> {
  sorted = transform.sort(Circle.of(block))
  var recorder = Recorder {}, visited = 0
  send(sorted.column, edit recorder, (tally, _) => { visited += tally.visited })
  expect visited == sorted.column.size - 1

  var player = Player { sent: recorder.sent }
  column = receive(sorted.column.size, sorted.column.zeros, edit player)
    else panic("the counts were refused")
  expect player.next == player.sent.size
  expect spell.block(column, sorted.origin, block.size) == block
  player.sent
}

test "the counts of 01000001, worked by hand" {
  expect sent_counts([0b01000001]) == [
    Written { length: 2, low: 4, high: 6, count: 4 },  // 00
    Written { length: 3, low: 2, high: 4, count: 3 },  // 000
    Written { length: 4, low: 2, high: 3, count: 2 },  // 0000
    Written { length: 5, low: 1, high: 2, count: 1 },  // 00000
    Written { length: 5, low: 0, high: 1, count: 0 },  // 00100
    Written { length: 6, low: 0, high: 1, count: 0 },  // 000000
  ]
}

test "sends just the counts that a plain version finds a choice for" (block: SmallBlock) {
  expect sent_counts(block) == plain.written_counts(plain.circle_of(block))
}

test "the same for every short pattern, repeated" {
  for pattern in plain.patterns_up_to(8) {
    block = plain.repeating(pattern)
    expect sent_counts(block) == plain.written_counts(plain.circle_of(block))
  }
}

// Returns the tally of each length, after checking that crews change nothing.
fn check_crews(block: [u8]) -> List<Tally> {
  sorted = transform.sort(Circle.of(block))
  var alone = Recorder {}, shared = Recorder {}, sender = Sender { column: sorted.column }
  var expected = List<Tally>(), tallies = List<Tally>()
  send(sorted.column, edit alone, (tally, _) => expected.push(tally))
  _ = walk(edit sender, edit shared, 0, (tally, _) => tallies.push(tally))
  expect tallies == expected
  expect shared.sent == alone.sent and tallies.sum(tally => tally.written) == alone.sent.size

  var player = Player { sent: alone.sent }
  var receiver = Receiver { draft: Draft.new(sorted.column.size, sorted.column.zeros) }
  expect walk(edit receiver, edit player, 0, (_, _) => {}) == sorted.column.size - 1
  expect (take receiver.draft).finish() == sorted.column
  tallies
}

// Noise fills several rounds of pages at its widest.
test "crews send and receive the same counts as one core does" {
  set_time_limit(120s)
  tallies = check_crews(samples.noise(24_000) + samples.mixture(3000, 1))
  expect tallies.any(tally => tally.visited > crew_size * handful)
}

test "the same when the crews leave only a few forks, in several pages" {
  var has_sudden_drop = false
  for extra in 0..24 {
    tallies = check_crews(samples.every_pattern_once(13) + [u8(extra)])
    for at in 1..tallies.size {
      if tallies[at - 1].visited >= many and 1 < tallies[at].visited <= few {
        has_sudden_drop = true
      }
    }
  }

  expect has_sudden_drop
}

type Rows = Int where 2 <= it <= 200

test "any counts within their bounds give a true column, or none" (size: Rows, picks: List<u8>) {
  var picker = Picker { picks }
  zeros = 1 + Int(picks.last() else 0) % (size - 1)
  column = receive(size, zeros, edit picker) else return

  earlier_rows = List.filled_by(size, row => Int(column.step_back(u32(row)).1))
  expect earlier_rows.sorted() == List.filled_by(size, row => row)
}

test "counts that describe a repeated pattern are refused" {
  // With two zeros, two ones and no 00, the circle is 0101.
  var picker = Picker { picks: [0, 0] }
  expect receive(4, 2, edit picker) is none
}
