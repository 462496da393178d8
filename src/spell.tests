import ./circle { Circle }
import ./samples
import ./transform { Sorted }

type Block = List<u8> where it.size > 0

test "a block comes back, however many arcs it's cut into" (bytes: Block, copies: u8) {
  var whole = copy bytes
  for _ in 0..Int(copies % 3) { whole.extend(bytes) }
  Sorted { column, origin } = transform.sort(Circle.of(whole))
  for spacing in 0..=8 { expect block(column, origin, whole.size, spacing) == whole }
}

test "a block comes back from several teams of arcs" {
  whole = samples.mixture(2000, each(1, 2, 3))
  Sorted { column, origin } = transform.sort(Circle.of(whole))
  for spacing in [0, 2, 5, 10] { expect block(column, origin, whole.size, spacing) == whole }
}

fn check_phases(whole: [u8]) {
  phases.Sorted { columns, origin } = phases.sort(Circle.of(whole))
  expect block_with_phases(columns, origin, whole.size) == whole
}

test "a block comes back from the columns of its phases" (bytes: Block, copies: u8) {
  check_phases(List.filled(1 + Int(copies % 3), copy bytes[..]).flatten())
}

test "with phases, a small circle comes back at every size and rotation" {
  for size in 1..=40 {
    circle = samples.mixture(size, size)
    for by in 0..size { check_phases(concat([circle[by..], circle, circle[..by]])) }
  }
}

test "with phases, a larger block comes back" {
  check_phases(samples.mixture(100_000, each(1, 2, 3)))
}
