import ./choices { Choices, Patterns, capacity }
import ./coder { Decoder, Encoder }
import ./counts { Margins, max_bits }
import ./samples
import ./trees { Model }

fn choice_of(total: Count, before: Count, after: Count) -> Choice? {
  margins = counts.Margins {
    total,
    zero_before: before % (total + 1),
    zero_after: after % (total + 1),
  }

  Choice.of(margins, 2)
}

fn check_counts(sent: [(Choice, Int)]) {
  var encoder = Encoder.new(), predictor = Predictor.new()
  for (choice, count) in sent {
    expect code_count(edit encoder, edit predictor, choice, count) == count
  }

  bytes = encoder.finish()
  var decoder = Decoder.of(bytes) else panic("the stream was refused")
  predictor = Predictor.new()
  for (choice, count) in sent {
    expect code_count(edit decoder, edit predictor, choice, 0) == count
  }

  expect decoder.is_finished()

  // Trees have to ask the same questions.
  var writer = Model.new(Encoder.new())
  var reader = Model.new(Decoder.of(bytes) else panic("the stream was refused"))
  for some_sent in sent.chunks(capacity - 3) {
    var written = together(some_sent), received = together(some_sent)
    received.counts.fill(7)
    received.has_counts = false
    expect writer.pass_all(edit written)
    expect reader.pass_all(edit received)
    expect written == together(some_sent)
    expect received.counts[..received.size] == written.counts[..written.size]
  }

  expect reader.coder.is_finished()
  expect (take writer.coder).finish() == bytes
}

fn together(sent: [(Choice, Int)]) -> Choices {
  var all = Choices.new()
  all.clear(max_bits)
  for sixteen in sent.chunks(lanes.width) {
    all.add(Patterns {
      total: lanes_of(sixteen, margins => margins.total),
      zero_before: lanes_of(sixteen, margins => margins.zero_before),
      zero_after: lanes_of(sixteen, margins => margins.zero_after),
      start: lanes.zeros,
      above: lanes.zeros,
    })
  }

  expect all.size == sent.size
  all.has_counts = true
  for at, (_, count) in sent { all.counts[at] = u32(count) }
  all
}

fn lanes_of(sent: [(Choice, Int)], number: fn(Margins) -> Int) -> Lanes {
  lanes.of(k => if k < sent.size { u32(number(sent[k].0.margins)) } else { 0 })
}

test "every count of every small table comes back" {
  var sent = List<(Choice, Int)>()
  for total in 2..=14 {
    for cell in 0..total * total {
      choice = choice_of(total, cell / total, cell % total) else continue
      bounds = choice.margins.bounds()
      for count in bounds.low..=bounds.high { sent.push((choice, count)) }
    }
  }

  check_counts(sent)
}

test "counts of any size come back" (total: Count, before: Count, after: Count, pick: Count) {
  choice = choice_of(total, before, after) else return
  bounds = choice.margins.bounds()
  check_counts([(choice, bounds.low + pick % (bounds.high - bounds.low + 1))])
}

test "counts far from chance come back from the largest block" {
  half = 1 << 29
  choice = choice_of(2 * half, half, half) else panic("there's a choice")
  check_counts([0, 1, half / 2, half - 1, half].map(count => (choice, count)))
}

test "counts come back from each side of the largest table that a tree holds" {
  total = each(2047, 2048, 2049)
  var sent = List<(Choice, Int)>()
  for (before, after) in [(1024, 1024), (1023, 1022), (1000, 3), (2, 2045), (64, 32), (1500, 700)] {
    choice = choice_of(total, before, after) else panic("there's a choice")
    bounds = choice.margins.bounds()
    for count in bounds.low..=bounds.high { sent.push((choice, count)) }
  }

  check_counts(sent)
}

type SmallTotal = Int where 2 <= it <= 3000

test "whatever a stream holds, trees read the same counts from it, within their bounds" (
  tables: List<(SmallTotal, u16, u16)>,
  seed: u32,
) {
  stream = samples.noise(2000, seed)
  asked = tables.first_items(capacity)
    .filter_map(((total, before, after)) => choice_of(total, before, after))
  var decoder = Decoder.of(stream) else return
  var reader = Model.new(copy decoder), predictor = Predictor.new()
  var received = together(asked.map(choice => (choice, 0)))
  received.has_counts = false
  expect reader.pass_all(edit received)
  for at, choice in asked {
    count = Int(received.counts[at])
    expect choice.margins.bounds().low <= count <= choice.margins.bounds().high
    expect count == code_count(edit decoder, edit predictor, choice, 0)
  }
}

test "an encoder notices a count that's outside its bounds" {
  choice = choice_of(each(10, 5000), 7, 6) else panic("there's a choice")
  bounds = choice.margins.bounds()
  var writer = Model.new(Encoder.new())
  var written = together([(choice, bounds.low), (choice, each(bounds.high + 1, max_bits))])
  expect not writer.pass_all(edit written)
}
