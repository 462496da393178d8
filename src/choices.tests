test "just the patterns that leave a choice are added" (total: u8, numbers: [(u8, u8); 16]) {
  size = u32(total % 5)
  patterns = Patterns {
    total: lanes.all(size),
    zero_before: lanes.of(k => u32(numbers[k].0) % (size + 1)),
    zero_after: lanes.of(k => u32(numbers[k].1) % (size + 1)),
    start: lanes.of(k => u32(k)),
    above: lanes.of(k => u32(2 * k)),
  }

  var added = Choices.new()
  added.clear(size)
  added.add(patterns)
  var at = 0
  for k in 0..lanes.width {
    margins = Margins {
      total: size,
      zero_before: patterns.zero_before[k],
      zero_after: patterns.zero_after[k],
    }

    if margins.bounds().low == margins.bounds().high { continue }
    expect added.margins(at) == margins and added.starts[at] == k and added.aboves[at] == 2 * k
    at += 1
  }

  expect added.size == at
}
