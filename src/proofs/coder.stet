// Proves that a decoder reads back the answers that an encoder wrote.
//
// A stream is one long number. Each answer narrows the span that it may lie in, and both sides go
// through the same spans.
part of coder

// Writes some answers and reads them back. Nothing calls it, as it's only here for its claim.
pub fn answers_come_back(answers: [(Chance, Bool)]) -> Bool {
  // Every answer comes back, whatever its chance, and the decoder accepts the end of the stream.
  claim result

  var encoder = Encoder.new()
  for at, (chance, answer) in answers {
    invariant encoder.span() == span_after(answers, at)

    _ = ask(edit encoder, chance, answer)
  }

  stream = encoder.finish()
  proof earlier_spans_hold(answers, 0, stream)
  var decoder = Decoder.of(stream) else return false
  for at, (chance, answer) in answers {
    invariant decoder.bytes == stream and decoder.span() == span_after(answers, at)

    proof earlier_spans_hold(answers, at + 1, stream)
    proof widening_holds_no_more(span_after(answers, at).narrowed(chance, answer), stream)
    if ask(edit decoder, chance, false) != answer { return false }
  }

  decoder.is_finished()
}

// The streams whose first `size` bytes are one of the `range` numbers from `low` on.
spec data Span { size: Int, low: Int, range: Int }

spec fn Span.holds(self, stream: [u8]) -> Bool {
  0 <= @size <= stream.size and @low <= big_endian(stream[..@size]) < @low + @range
}

// Whether all of its numbers fit in its bytes, so that a carry never runs off the front.
spec fn Span.is_sound(self) -> Bool {
  @size >= 4 and @low >= 0 and @range >= 1 and @low + @range <= pow256(@size)
}

spec fn Span.narrowed(self, chance: Int, answer: Bool) -> Span {
  yes = @range * chance / (1 << 16)
  if answer {
    Span { size: @size, low: @low, range: yes }
  } else {
    Span { size: @size, low: @low + yes, range: @range - yes }
  }
}

spec fn Span.shifted(self) -> Span {
  Span { size: @size + 1, low: 256 * @low, range: 256 * @range }
}

spec fn Span.widened(self) -> Span {
  claim result.size >= @size
  claim if @is_sound() { result.is_sound() and result.range >= min_range }
  decreases max(min_range - @range, 0)

  if 1 <= @range < min_range { @shifted().widened() } else { self }
}

// The span that's left after the first so many answers.
spec fn span_after(answers: [(Chance, Bool)], count: Int) -> Span {
  require 0 <= count <= answers.size
  claim result.is_sound() and result.range >= min_range
  decreases count

  if count == 0 { return Span { size: 4, low: 0, range: full_range } }
  (chance, answer) = answers[count - 1]
  span_after(answers, count - 1).narrowed(chance, answer).widened()
}

// An encoder's span, when it has written some bytes.
spec fn span_of(bytes: [u8], point: Int, range: Int) -> Span {
  Span { size: bytes.size + 4, low: big_endian(bytes) * (1 << 32) + point, range }
}

// A decoder's span, when it has read so many bytes.
spec fn span_in(stream: [u8], size: Int, point: Int, range: Int) -> Span {
  Span { size, low: big_endian(stream[..size.clamp(0, stream.size)]) - point, range }
}

spec fn Encoder.span(self) -> Span { span_of(@bytes, @now.point, @now.range) }
spec fn Decoder.span(self) -> Span { span_in(@bytes, @position, @now.point, @now.range) }

proof fn widening_holds_no_more(span: Span, stream: [u8]) {
  require span.size >= 0, span.widened().holds(stream)
  claim span.holds(stream)
  decreases max(min_range - span.range, 0)

  if 1 <= span.range < min_range { widening_holds_no_more(span.shifted(), stream) }
}

proof fn earlier_spans_hold(answers: [(Chance, Bool)], count: Int, stream: [u8]) {
  require 0 <= count <= answers.size, span_after(answers, answers.size).holds(stream)
  claim span_after(answers, count).holds(stream)
  decreases answers.size - count

  if count < answers.size {
    (chance, answer) = answers[count]
    earlier_spans_hold(answers, count + 1, stream)
    widening_holds_no_more(span_after(answers, count).narrowed(chance, answer), stream)
  }
}
