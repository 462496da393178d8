fn check_answers(answers: [(Chance, Bool)]) -> List<u8> {
  var encoder = Encoder.new()
  for (chance, answer) in answers { _ = ask(edit encoder, chance, answer) }
  bits = encoder.bits_spent()
  bytes = encoder.finish()
  expect 23.99 <= F64(8 * bytes.size) - bits <= 32.0

  var decoder = Decoder.of(bytes) else panic("the stream was refused")
  for (chance, answer) in answers { expect ask(edit decoder, chance, false) == answer }
  expect decoder.is_finished() and not decoder.has_run_out()
  bytes
}

test "answers come back" (answers: List<(Chance, Bool)>) { _ = check_answers(answers) }

test "a carry passes through a long run of bytes" {
  // Following a decoder along a number that ends in zeros keeps the encoder just below it.
  var number = List.filled(40, u8(0))
  number[0] = 0x80
  var guide = Decoder.of(number) else panic("the stream was refused")
  var answers = List<(Chance, Bool)>()
  for _ in 0..200 { answers.push((20_000, ask(edit guide, 20_000, false))) }
  expect check_answers(answers).starts_with([0x7f, 0xff, 0xff, 0xff, 0xff, 0xff])

  for _ in 0..4 { answers.push((65_535, false)) }
  expect check_answers(answers).starts_with([0x80, 0, 0, 0, 0, 0])
}

test "a uniform value comes back, and costs its share" (bounds: Bounds, pick: Count) {
  values = bounds.high - bounds.low + 1
  value = bounds.low + pick % values
  var encoder = Encoder.new()
  expect uniform(edit encoder, bounds, value) == value
  expect (encoder.bits_spent() - F64(values).log2()).abs() < 0.01

  bytes = encoder.finish()
  var decoder = Decoder.of(bytes) else panic("the stream was refused")
  expect uniform(edit decoder, bounds, 0) == value and decoder.is_finished()
}

test "a decoder says when it has run out" {
  expect Decoder.of([1, 2, 3]) is none and Decoder.of([255, 255, 255, 255]) is none
  var decoder = Decoder.of([0, 0, 0, 0]) else panic("the stream was refused")
  _ = ask(edit decoder, 1, false)
  expect decoder.has_run_out() and not decoder.is_finished()
}
