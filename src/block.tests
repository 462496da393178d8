import random
import ./plain

type Block = List<u8> where it.size > 0

// Returns the size of the block's stream, after checking that it brings the block back.
fn round_trip(block: [u8]) -> Size {
  stream = encode(block)
  expect decode(stream, block.size) == block
  stream.size
}

fn noise(size: Size) -> List<u8> {
  var rng = random.new(1)
  List.filled_by(size, _ => u8(rng.below(256)))
}

test "a block comes back" (block: Block) { _ = round_trip(block) }

test "every block of one byte comes back" {
  for byte in 0..256 { _ = round_trip([u8(byte)]) }
}

test "a repeated pattern comes back at each of its rotations" {
  pattern = each("0", "1", "01", "001", "01101", "000000001", "011000010110001001100011")
  for by in 0..pattern.size {
    expect round_trip(plain.repeating(plain.rotated(pattern, by).repeat(30))) <= 10
  }
}

test "a repeated pattern comes back if it's cut short, or has one bit changed" {
  block = plain.repeating(each("0", "1", "001", "0110001").repeat(20))
  _ = round_trip(block[1..])
  for at in [0, 7, block.size - 1] {
    var changed = copy block
    changed[at] ^= 1
    _ = round_trip(changed)
  }
}

test "a second copy of some data costs little, and noise hardly grows" {
  once = noise(4000)
  expect round_trip(once) < 4000 * 105 / 100
  expect round_trip(once + [0] + once) < 4000 * 125 / 100
}

test "a stream that's cut short or runs on is refused" {
  stream = encode("abracadabra")
  for size in 0..stream.size { expect decode(stream[..size], 11) fails Invalid {} }
  expect decode(stream + [0], 11) fails Invalid {}
}

test "any stream is refused, or gives a block of the right size" (stream: List<u8>, size: u8) {
  block = decode(stream, Int(size) + 1) catch _ { return }
  expect block.size == Int(size) + 1
}
