import ./plain
import ./reference
import ./samples { noise }

type Block = List<u8> where it.size > 0

// Returns the size of the block's stream, after checking that it brings the block back.
fn round_trip(block: [u8]) -> Size {
  stream = encode(block)
  expect decode(stream, block.size) == block
  stream.size
}

test "a block comes back" (block: Block) { _ = round_trip(block) }

fn check_stream(block: [u8]) {
  stream = reference.encode(block)
  expect encode(block) == stream
  expect decode(stream, block.size) == block
}

type MixtureSize = Int where 1 <= it <= 1500

test "the stream is the one that a plain encoder writes" (size: MixtureSize, seed: u32) {
  check_stream(samples.mixture(size, seed))
}

test "the same for text, for noise and for a larger mixture" {
  check_stream(samples.source_code)
  check_stream(noise(5000))
  check_stream(samples.mixture(10_000, 1))
}

test "every block of one byte comes back" {
  for byte in 0..256 { _ = round_trip([u8(byte)]) }
}

test "a repeated pattern comes back at each of its rotations" {
  pattern = each("0", "1", "01", "001", "01101", "000000001", "011000010110001001100011")
  for by in 0..pattern.size {
    expect round_trip(plain.repeating(plain.rotated(pattern, by).repeat(30))) <= 10
  }
}

test "a repeated pattern comes back if it's cut short, or has one bit changed" {
  block = plain.repeating(each("0", "1", "001", "0110001").repeat(20))
  _ = round_trip(block[1..])
  for at in [0, 7, block.size - 1] {
    var changed = copy block
    changed[at] ^= 1
    _ = round_trip(changed)
  }
}

test "a second copy of some data costs little, and noise hardly grows" {
  once = noise(4000)
  expect round_trip(once) < 4000 * 105 / 100
  expect round_trip(once + [0] + once) < 4000 * 125 / 100
}

test "a stream that's cut short or runs on is refused" {
  stream = encode("abracadabra")
  for size in 0..stream.size { expect decode(stream[..size], 11) fails Invalid {} }
  expect decode(stream + [0], 11) fails Invalid {}
}

test "any stream is refused, or gives a block of the right size" (stream: List<u8>, size: u8) {
  block = decode(stream, Int(size) + 1) catch _ { return }
  expect block.size == Int(size) + 1
}
