import ./samples

test "comparing copes with text, a long repeat and a long periodic stretch" {
  text = samples.source_code
  for block in [
    copy text,
    concat([text, "!", text]),
    concat(["0".repeat(6000), "1"]),
    concat([text[..50].repeat(200), "1"]),
  ] {
    ordered = sort_by_comparing(Circle.of(block), Budget {})
    expect ordered.buckets.map(trails => trails.size)
      == sort_by_phrases(Circle.of(block)).buckets.map(trails => trails.size)
  }
}

test "once the budget runs out, the phrases take over" {
  (circle, small) = (Circle.of(samples.source_code), Budget { per_anchor: 4, per_byte: 0 })
  expect sort_by_comparing(circle, small) fails TooSlow {}
  expect sort(circle, small) == sort_by_phrases(circle)
}

test "the budget can run out in the middle of a long periodic stretch" {
  circle = Circle.of(concat([samples.source_code[..50].repeat(200), "1"]))
  expect sort_by_comparing(circle, Budget { per_anchor: 4, per_byte: 0 }) fails TooSlow {}
}

test "sorting every rotation gives up too" {
  circle = Circle.of(samples.source_code[..1000])
  expect sort_all(circle) is not none and sort_all(circle, 0) is none
}
