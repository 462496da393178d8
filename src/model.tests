import ./coder { Decoder, Encoder }

fn choice_of(total: Count, before: Count, after: Count) -> Choice? {
  margins = Margins { total, zero_before: before % (total + 1), zero_after: after % (total + 1) }
  Choice.of(margins, 2)
}

fn check_counts(sent: [(Choice, Int)]) {
  var encoder = Encoder.new(), predictor = Predictor.new()
  for (choice, count) in sent {
    expect code_count(edit encoder, edit predictor, choice, count) == count
  }

  bytes = encoder.finish()
  var decoder = Decoder.of(bytes) else panic("the stream was refused")
  predictor = Predictor.new()
  for (choice, count) in sent {
    expect code_count(edit decoder, edit predictor, choice, 0) == count
  }

  expect decoder.is_finished()
}

test "every count of every small table comes back" {
  var sent = List<(Choice, Int)>()
  for total in 2..=14 {
    for cell in 0..total * total {
      choice = choice_of(total, cell / total, cell % total) else continue
      bounds = choice.margins.bounds()
      for count in bounds.low..=bounds.high { sent.push((choice, count)) }
    }
  }

  check_counts(sent)
}

test "counts of any size come back" (total: Count, before: Count, after: Count, pick: Count) {
  choice = choice_of(total, before, after) else return
  bounds = choice.margins.bounds()
  check_counts([(choice, bounds.low + pick % (bounds.high - bounds.low + 1))])
}

test "counts far from chance come back from the largest block" {
  half = 1 << 29
  choice = choice_of(2 * half, half, half) else panic("there's a choice")
  check_counts([0, 1, half / 2, half - 1, half].map(count => (choice, count)))
}
