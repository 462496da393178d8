import ./circle { Circle }
import ./samples
import ./transform { Sorted }

type Block = List<u8> where it.size > 0

test "a block comes back, however many arcs it's cut into" (bytes: Block, copies: u8) {
  var whole = copy bytes
  for _ in 0..Int(copies % 3) { whole.extend(bytes) }
  Sorted { column, origin } = transform.sort(Circle.of(whole))
  for spacing in 0..=8 { expect block(column, origin, whole.size, spacing) == whole }
}

test "a block comes back from several teams of arcs" {
  whole = samples.mixture(2000, each(1, 2, 3))
  Sorted { column, origin } = transform.sort(Circle.of(whole))
  for spacing in [0, 2, 5, 10] { expect block(column, origin, whole.size, spacing) == whole }
}
