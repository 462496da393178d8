import ./circle { Circle }
import ./plain { Phased, SmallBlock, Written }
import ./samples { UpTo }
import ./spell
import ./transform

fn describe(choice: Choice, count: Count) -> Written {
  bounds = choice.margins.bounds()
  Written { length: choice.length, low: bounds.low, high: bounds.high, count }
}

// A test's channel only has to pass one count.
fn pass_each<C: Channel>(edit channel: C, edit choices: Choices) -> Bool {
  var is_kept = true
  for at in 0..choices.size {
    choice = Choice.of(choices.margins(at), choices.length) else panic("a forced count was passed")
    count = channel.pass(choice, choices.counts[at])
    if choices.has_counts and count != choices.counts[at] { is_kept = false }
    choices.counts[at] = u32(count)
  }

  is_kept
}

type Recorder { sent: List<Written> = [] }

Recorder is Channel {
  spec fn is_encoder() -> Bool { true }

  fn pass(edit self, choice: Choice, count: Count) -> Count {
    @sent.push(describe(choice, count))
    count.clamp(choice.margins.bounds().low, choice.margins.bounds().high)
  }

  fn pass_all(edit self, edit choices: Choices) -> Bool { pass_each(edit self, edit choices) }
  fn has_run_out(self) -> Bool { false }
}

// The decoder has to ask for the same counts, with the same bounds.
type Player { sent: List<Written>, next: Size = 0 }

Player is Channel {
  fn pass(edit self, choice: Choice, _count: Count) -> Count {
    expected = @sent[@next]
    @next += 1
    expect describe(choice, expected.count) == expected
    expected.count
  }

  fn pass_all(edit self, edit choices: Choices) -> Bool { pass_each(edit self, edit choices) }
  fn has_run_out(self) -> Bool { false }
}

// Makes up counts within their bounds.
type Picker { picks: List<u8>, next: Size = 0 }

Picker is Channel {
  fn pass(edit self, choice: Choice, _count: Count) -> Count {
    bounds = choice.margins.bounds()
    @next += 1
    bounds.low + Int(@picks.get(@next) else 1) % (bounds.high - bounds.low + 1)
  }

  fn pass_all(edit self, edit choices: Choices) -> Bool { pass_each(edit self, edit choices) }
  fn has_run_out(self) -> Bool { false }
}

// Returns the counts that are sent for a block, after checking that they bring it back.
fn sent_counts(block: [u8]) -> List<Written> {
  sorted = transform.sort(Circle.of(block))
  var recorder = Recorder {}, visited = 0
  send(sorted.column, edit recorder, (tally, _) => { visited += tally.visited })
  expect visited == sorted.column.size - 1

  var player = Player { sent: recorder.sent }
  column = receive(sorted.column.size, sorted.column.zeros, edit player)
    else panic("the counts were refused")
  expect player.next == player.sent.size
  expect spell.block(column, sorted.origin, block.size) == block
  player.sent
}

test "the counts of 01000001, worked by hand" {
  expect sent_counts([0b01000001]) == [
    Written { length: 2, low: 4, high: 6, count: 4 },  // 00
    Written { length: 3, low: 2, high: 4, count: 3 },  // 000
    Written { length: 4, low: 2, high: 3, count: 2 },  // 0000
    Written { length: 5, low: 1, high: 2, count: 1 },  // 00000
    Written { length: 5, low: 0, high: 1, count: 0 },  // 00100
    Written { length: 6, low: 0, high: 1, count: 0 },  // 000000
  ]
}

test "sends just the counts that a plain version finds a choice for" (block: SmallBlock) {
  expect sent_counts(block) == plain.written_counts(plain.circle_of(block))
}

test "every short pattern, repeated, sends the counts that a plain version does" {
  for pattern in plain.patterns_up_to(8) {
    block = plain.repeating(pattern)
    expect sent_counts(block) == plain.written_counts(plain.circle_of(block))
  }
}

// Returns the tally of each length, after checking that crews change nothing.
fn check_crews(block: [u8]) -> List<Tally> {
  sorted = transform.sort(Circle.of(block))
  var alone = Recorder {}, shared = Recorder {}, sender = Sender { column: sorted.column }
  var expected = List<Tally>(), tallies = List<Tally>()
  send(sorted.column, edit alone, (tally, _) => expected.push(tally))
  _ = walk(edit sender, edit shared, 0, (tally, _) => tallies.push(tally))
  expect tallies == expected
  expect shared.sent == alone.sent and tallies.sum(tally => tally.written) == alone.sent.size

  var player = Player { sent: alone.sent }
  var receiver = Receiver { draft: Draft.new(sorted.column.size, sorted.column.zeros) }
  expect walk(edit receiver, edit player, 0, (_, _) => {}) == sorted.column.size - 1
  expect (take receiver.draft).finish() == sorted.column
  tallies
}

// Noise fills several rounds of pages at its widest.
test "crews send and receive the same counts as one core does" {
  set_time_limit(120s)
  tallies = check_crews(samples.noise(24_000) + samples.mixture(3000, 1))
  expect tallies.any(tally => tally.visited > crew_size * handful)
}

test "crews agree with one core when they leave only a few forks, in several pages" {
  var has_sudden_drop = false
  for extra in 0..24 {
    tallies = check_crews(samples.every_pattern_once(13) + [u8(extra)])
    for at in 1..tallies.size {
      if tallies[at - 1].visited >= many and 1 < tallies[at].visited <= few {
        has_sudden_drop = true
      }
    }
  }

  expect has_sudden_drop
}

type Rows = Int where 2 <= it <= 200

test "any counts within their bounds give a true column, or none" (size: Rows, picks: List<u8>) {
  var picker = Picker { picks }
  zeros = 1 + Int(picks.last() else 0) % (size - 1)
  column = receive(size, zeros, edit picker) else return

  earlier_rows = List.filled_by(size, row => Int(column.step_back(u32(row)).1))
  expect earlier_rows.sorted() == List.filled_by(size, row => row)
}

test "counts that describe a repeated pattern are refused" {
  // With two zeros, two ones and no 00, the circle is 0101.
  var picker = Picker { picks: [0, 0] }
  expect receive(4, 2, edit picker) is none
}

// Returns what's sent for a block with phases, after checking that it brings the block back, with
// crews or without.
fn sent_with_phases(block: [u8]) -> Phased {
  phases.Sorted { columns, origin } = phases.sort(Circle.of(block))
  var recorder = Recorder {}, visited = List<Int>(), written = 0
  send_with_phases(columns, edit recorder, (tally, so_far) => {
    visited.push(tally.visited)
    written += tally.written
    expect tally.length == visited.size + 1 and written == so_far.sent.size
  })

  size = columns[0].size
  expect visited.sum() == 8 * (size - 1)
  var zeros: [Count; 8] = [0; 8]
  for phase in 0..8 { zeros[phase] = phases.zeros_at(columns, phase) }
  for crew_from in [0, large] {
    var player = Player { sent: recorder.sent }
    expect receive_with_phases(size, zeros, edit player, crew_from) == columns
    expect player.next == player.sent.size
  }

  expect spell.block_with_phases(columns, origin, block.size) == block
  Phased { written: recorder.sent, visited }
}

fn check_phases(block: [u8]) {
  expect sent_with_phases(block) == plain.counts_with_phases(plain.byte_circle_of(block))
}

test "the counts of 01000001 01000010 with phases, worked by hand" {
  expect sent_with_phases("AB") == Phased {
    written: [
      Written { length: 2, low: 0, high: 1, count: 0 },  // 00 at phase 6
      Written { length: 8, low: 0, high: 1, count: 1 },  // 00100000 at phase 7, where B ends
    ],
    visited: [2, 1, 1, 1, 1, 1, 1],
  }
}

test "with phases, each count is how often its pattern starts at its phase" (block: SmallBlock) {
  check_phases(block)
}

test "with phases, every short pattern, repeated, has a plain version's counts" {
  for pattern in plain.patterns_up_to(8) { check_phases(plain.repeating(pattern)) }
}

test "with phases, runs and repeats have a plain version's counts" (size: UpTo<60>, seed: u32) {
  check_phases(samples.mixture(size, seed))
}

test "with phases, a strand of more than a few forks has a plain version's counts" {
  check_phases(each(samples.noise(150), copy samples.source_code[..150]))
}

test "a phase may have only zeros or only ones, in any number of rows" {
  (keep, set) = each((u8(0x0f), u8(0x00)), (u8(0x3c), u8(0x81)), (u8(0x01), u8(0xfe)))
  for size in 1..=100 {
    _ = sent_with_phases(samples.noise(size).map(byte => (byte & keep) | set))
  }
}

test "with phases, crews send and receive the same counts as one core does" {
  set_time_limit(120s)
  block = samples.noise(24_000) + samples.mixture(3000, 1)
  alone = sent_with_phases(block)
  expect alone.visited.any(visited => visited > 8 * many)

  columns = phases.sort(Circle.of(block)).columns
  var senders = List<Sender>(), shared = Recorder {}
  for column in columns { senders.push(Sender { column }) }
  _ = walk_strands(edit senders, edit shared, 0, (_, _) => {})
  expect shared.sent == alone.written
}

test "with phases, any counts within their bounds give true columns, or none" (
  size: Rows,
  firsts: [u8; 8],
  picks: List<u8>,
) {
  var picker = Picker { picks }, zeros: [Count; 8] = [0; 8]
  for phase in 0..8 { zeros[phase] = Int(firsts[phase]) % (size + 1) }
  columns = receive_with_phases(size, zeros, edit picker) else return
  for column in columns {
    earlier_rows = List.filled_by(size, row => Int(column.step_back(u32(row)).1))
    expect earlier_rows.sorted() == List.filled_by(size, row => row)
  }
}

test "with phases, counts that describe a repeated byte are refused" {
  var picker = Picker { picks: [] }
  expect receive_with_phases(2, [2, 0, 2, 0, 2, 0, 2, 0], edit picker) is none
}
