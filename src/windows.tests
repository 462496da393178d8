import ./samples

test "only a run of one bit can come back to a window without passing an anchor" {
  // Take away the windows that nothing leads to, until none are left.
  var ways_in = List.filled(window_count, 2), ready = copy anchor_windows, taken = 0
  (ways_in[0], ways_in[window_count - 1]) = (1, 1)
  while ready.pop() is some(window) {
    taken += 1
    for earlier in [window / 2, (window + window_count) / 2] {
      if earlier == window or is_anchor(earlier) { continue }
      ways_in[earlier] -= 1
      if ways_in[earlier] == 0 { ready.push(earlier) }
    }
  }

  expect taken == window_count
}

test "vectors find the anchors that the windows say" (seed: u32, extra: u8) {
  circle = Circle.of(samples.mixture(stride / 8 - 100 + Int(extra), seed))
  var found = [u32(0); stride / 2 + lanes.width], all = List<u32>()
  for start in 0..circle.size by stride {
    count = find(circle, start, edit found)
    all.extend(found[..count])
  }

  positions = List.filled_by(circle.size, at => u32(at))
  expect all == positions.filter(at => bucket_at(circle, at) != no_bucket)
}
