import ./samples

test "only a run of one bit can come back to a window without passing an anchor" {
  var is_done = List.filled(window_count, false)
  for number in in_order {
    window = Int(number)
    for later in [2 * window % window_count, (2 * window + 1) % window_count] {
      expect is_anchor(window) or later == window or is_done[later]
    }

    is_done[window] = true
  }

  expect in_order.size == window_count and is_done.all(done => done)
}

test "vectors find the anchors that the windows say" (seed: u32, extra: u8) {
  circle = Circle.of(samples.mixture(stride / 8 - 100 + Int(extra), seed))
  var found = [u32(0); stride / 2 + lanes.width], all = List<u32>()
  for start in 0..circle.size by stride {
    count = find(circle, start, edit found)
    all.extend(found[..count])
  }

  positions = List.filled_by(circle.size, at => u32(at))
  expect all == positions.filter(at => bucket_at(circle, at) != no_bucket)
}
