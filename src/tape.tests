fn bits_of(tape: Tape) -> List<Bool> {
  List.filled_by(tape.size, at => (tape.words[at / 32] >> (at % 32)) & 1 == 1)
}

test "a tape holds what's added, and part of it can be copied" (words: List<(u32, u8)>, cut: u16) {
  var tape = Tape.new(32 * words.size + 70), expected = List<Bool>()
  for (word, count) in words {
    tape.add(word, count % 33)
    for at in 0..Int(count % 33) { expected.push((word >> at) & 1 == 1) }
  }

  tape.add_run(true, 70)
  expected.grow_by(70, true)
  expect bits_of(tape) == expected

  start = Int(cut) % tape.size
  var other = Tape.new(tape.size)
  other.add_from(tape, start, tape.size - 1 - start)
  expect bits_of(other) == expected[start..tape.size - 1]
}
