import ./samples

test "comparing gives up on a long periodic stretch, but not on text or on one long repeat" {
  expect sort_by_comparing(Circle.of("0".repeat(6000).bytes + "1".bytes)) fails TooSlow {}
  text = samples.source_code
  for block in [copy text, concat([text, "!", text])] {
    ordered = sort_by_comparing(Circle.of(block))
    expect ordered.buckets.map(trails => trails.size)
      == sort_by_phrases(Circle.of(block)).buckets.map(trails => trails.size)
  }
}

test "a small circle with a long run is left to the windows" {
  expect sort_all(Circle.of(List.filled(1000, u8(0)) + [1])) is none
  expect sort_all(Circle.of(samples.source_code[..1000])) is not none
}
