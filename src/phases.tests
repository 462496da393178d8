import ./plain { SmallBlock }
import ./samples { UpTo }

fn check_sort(block: [u8]) {
  Sorted { columns, origin } = sort(Circle.of(block))
  circle = plain.byte_circle_of(block)
  expect plain.sorted_rotations_at(circle, 0)[origin] == circle
  for phase, column in columns {
    rows = plain.sorted_rotations_at(circle, phase)
    expect column.size == rows.size
    expect zeros_at(columns, phase) == rows.count(rotation => rotation.starts_with("0"))
    for row in 0..=rows.size {
      expect column.zeros_above(row) == rows[..row].count(rotation => rotation.ends_with("0"))
    }
  }
}

test "a circle is a whole number of bytes" {
  expect Circle.of("UU").size_with_phases() == 1
  expect Circle.of("ABAB").size_with_phases() == 2
  expect Circle.of("ABA").size_with_phases() == 3
  expect Circle.of(plain.repeating("000000000001")).size_with_phases() == 3
}

test "each phase's column matches a plain sort" (bytes: SmallBlock, copies: u8) {
  check_sort(List.filled(1 + Int(copies % 3), bytes).flatten())
}

test "each phase's column matches a plain sort on every short pattern, repeated" {
  for pattern in plain.patterns_up_to(8) { check_sort(plain.repeating(pattern)) }
}

test "each phase's column matches a plain sort on runs and repeats" (size: UpTo<100>, seed: u32) {
  check_sort(samples.mixture(size, seed))
}
