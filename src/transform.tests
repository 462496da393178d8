import ./plain { SmallBlock }
import ./spell

fn check_transform(block: [u8]) {
  Sorted { column, origin } = sort(Circle.of(block))
  circle = plain.circle_of(block)
  rows = plain.sorted_rotations(circle)
  expect column.size == rows.size and column.zeros == circle.count("0")
  expect rows[origin] == circle
  for row in 0..=rows.size {
    expect column.zeros_above(row) == rows[..row].count(rotation => rotation.ends_with("0"))
  }

  expect spell.block(column, origin, block.size) == block
}

test "matches a plain sort of every rotation" (block: SmallBlock) { check_transform(block) }

test "matches a plain sort on every short pattern, repeated" {
  for pattern in plain.patterns_up_to(8) { check_transform(plain.repeating(pattern)) }
}

test "long runs, across the end of the block" {
  check_transform(plain.repeating("1".repeat(each(0, 65)) + "0".repeat(70) + "1010011"))
}
