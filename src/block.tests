import ./column { Column }
import ./plain
import ./reference
import ./samples { UpTo, noise }
import ./tape { Tape }

type Block = List<u8> where it.size > 0

// Returns the size of the block's stream, after checking that it brings the block back.
fn round_trip(block: [u8], counting: Counting) -> Size {
  stream = encode(block, counting)
  expect decode(stream, block.size, counting) == block
  stream.size
}

test "a block comes back" (block: Block) {
  for counting in Counting.all { _ = round_trip(block, counting) }
}

fn check_stream(block: [u8]) {
  for counting in Counting.all {
    stream = match counting {
      :without_phases => reference.encode(block)
      :with_phases => reference.encode_with_phases(block)
    }

    expect encode(block, counting) == stream
    expect decode(stream, block.size, counting) == block
  }
}

test "the stream is the one that a plain encoder writes" (size: UpTo<1500>, seed: u32) {
  check_stream(samples.mixture(size, seed))
}

test "the streams of text, noise and a larger mixture are a plain encoder's" {
  check_stream(samples.source_code)
  check_stream(noise(5000))
  check_stream(samples.mixture(10_000, 1))
}

test "a repeating block's stream is a plain encoder's" (bytes: Block, copies: u8) {
  check_stream(List.filled(2 + Int(copies % 5), copy bytes[..]).flatten())
}

test "every block of one byte comes back" {
  counting = each(Counting.all)
  for byte in 0..256 { _ = round_trip([u8(byte)], counting) }
}

test "a repeated pattern comes back at each of its rotations" {
  pattern = each("0", "1", "01", "001", "01101", "000000001", "011000010110001001100011")
  for by in 0..pattern.size {
    block = plain.repeating(plain.rotated(pattern, by).repeat(30))
    expect round_trip(block, :without_phases) <= 10
    expect round_trip(block, :with_phases) <= 16
  }
}

test "a repeated pattern comes back if it's cut short, or has one bit changed" {
  block = plain.repeating(each("0", "1", "001", "0110001").repeat(20))
  counting = each(Counting.all)
  _ = round_trip(block[1..], counting)
  for at in [0, 7, block.size - 1] {
    var changed = copy block
    changed[at] ^= 1
    _ = round_trip(changed, counting)
  }
}

test "a second copy of some data costs little, and noise hardly grows" {
  (once, counting) = (noise(4000), each(Counting.all))
  expect round_trip(once, counting) < 4000 * 105 / 100
  expect round_trip(once + [0] + once, counting) < 4000 * 125 / 100
}

test "a stream that's cut short or runs on is refused" {
  counting = each(Counting.all)
  stream = encode("abracadabra", counting)
  for size in 0..stream.size { expect decode(stream[..size], 11, counting) fails Invalid {} }
  expect decode(stream + [0], 11, counting) fails Invalid {}
}

test "any stream is refused, or gives a block of the right size" (stream: List<u8>, size: u8) {
  block = decode(stream, Int(size) + 1, each(Counting.all)) catch _ { return }
  expect block.size == Int(size) + 1
}

// The checksum is of the block, so it would never notice a change to a second stream for that
// block.
fn check_is_only_stream(stream: [u8], block_size: BlockSize, counting: Counting) {
  block = decode(stream, block_size, counting) catch Invalid(_) { return }
  expect encode(block, counting) == stream
}

test "a stream with a flipped bit is refused, or is the one that's written for another block" {
  (counting, copies) = (each(Counting.all), each(1, 3, 16))
  for pattern in plain.patterns_up_to(5) {
    block = plain.repeating(pattern.repeat(copies))
    stream = encode(block, counting)
    for bit in 0..8 * stream.size {
      var damaged = copy stream
      damaged[bit / 8] ^= u8(1) << (bit % 8)
      check_is_only_stream(damaged, block.size, counting)
    }
  }
}

test "no short column, at any of its rows, gives a block a second stream" {
  for pattern in plain.patterns_up_to(9) {
    (bits, size) = (pattern.bytes.map(digit => digit - '0'), pattern.size)
    for origin in 0..size {
      check_is_only_stream(forged_with_phases(bits, origin), size, :with_phases)
      if size == 1 or bits.has(0) and bits.has(1) {
        check_is_only_stream(forged(bits, origin, size), size, :without_phases)
      }
    }
  }
}

// With this, 2,000 bytes of noise have crews at their widest lengths, and four teams of arcs.
const as_if_large = Sharing { crew_from: 0, spacing: 1 }

// With phases, it takes more noise for a strand to have crews.
fn block_for_crews(counting: Counting, seed: Int) -> List<u8> {
  noise(if counting is :with_phases { 12_000 } else { 2000 }, seed) + samples.mixture(1000, seed)
}

test "a damaged stream is refused by crews, as it is by one core" (seed: u32, at: u32, flip: u8) {
  counting = each(Counting.all)
  block = block_for_crews(counting, seed)
  var stream = encode(block, counting)
  stream[Int(at) % stream.size] ^= max(flip, 1)

  // Now and then damage makes another block's stream. Only the checksum can show that.
  alone: List<u8>? = decode(stream, block.size, counting) catch Invalid(_) { none }
  shared: List<u8>? = decode(stream, block.size, counting, as_if_large) catch Invalid(_) { none }
  expect shared == alone and alone != block
}

test "crews refuse a stream that's damaged or cut short anywhere" {
  counting = each(Counting.all)
  block = block_for_crews(counting, 1)
  stream = encode(block, counting)
  expect decode(stream, block.size, counting, as_if_large) == block
  for at in 0..stream.size by 97 {
    var damaged = copy stream
    damaged[at] ^= 0x10
    expect decode(damaged, block.size, counting, as_if_large) fails Invalid {}
    expect decode(stream[..at], block.size, counting, as_if_large) fails Invalid {}
  }
}

// Damage seldom gets past the counts, so this forges a stream that does. A column of any bits has
// counts within their bounds, but its rows usually make several circles.
fn forged(last_bits: [u8], origin: Int, size: BlockSize) -> List<u8> {
  var marks = Tape.new(last_bits.size)
  for bit in last_bits { marks.add(u32(1 - bit), 1) }
  encode_without_phases(
    transform.Sorted { column: Column.of_marks(marks), origin },
    size,
    (_, _) => {},
  )
}

// The same with phases, from any last bytes. Stepping back by a byte is a stable sort of those.
fn forged_with_phases(last_bytes: [u8], origin: Int) -> List<u8> {
  sorted = phases.Sorted { columns: phases.columns_of(last_bytes), origin }
  encode_with_phases(sorted, last_bytes.size, (_, _) => {})
}

// Returns what's spelled.
fn check_forged(last_bits: [u8], origin: Int) -> List<u8>? {
  size = last_bits.size / 8
  stream = forged(last_bits, origin, size)
  expected = reference.spell(last_bits, origin, size)
  for sharing in [Sharing {}, as_if_large] {
    spelled: List<u8>? = decode(stream, size, :without_phases, sharing) catch Invalid(_) { none }
    expect spelled == expected
  }

  expected
}

fn any_bits(size: Size, seed: Int) -> List<u8> { noise(size, seed).map(byte => byte & 1) }

test "a forged stream is refused unless its rows make one circle" (seed: u32, row: u32) {
  _ = check_forged(any_bits(16_000, seed), Int(row) % 16_000)
}

test "with phases, a forged stream is refused unless its rows make one circle" (
  seed: u32,
  row: u32,
) {
  last_bytes = samples.mixture(300, seed) + noise(Int(seed % 300), seed)
  (size, origin) = (last_bytes.size, Int(row) % last_bytes.size)
  stream = forged_with_phases(last_bytes, origin)
  spelled: List<u8>? = decode(stream, size, :with_phases) catch Invalid(_) { none }
  expect spelled == reference.spell_bytes(last_bytes, origin)
}

test "a forged stream is refused if its row is a circle by itself, or if rows are tied" {
  expect check_forged([0, 1] + any_bits(15_998, 1), 0) is none
  expect check_forged([0, 0] + any_bits(15_998, 1), 0) is none
}

// A first row that ends in 0, or a last that ends in 1, steps back to itself.
test "a forged stream is refused if just one row is off its circle" {
  origin = each(0, 1, 5000, 15_999)
  expect check_forged(reference.sort(any_bits(16_000, 1)).last_bits, origin) is not none
  column = reference.sort(any_bits(15_999, 1)).last_bits
  expect check_forged([0] + column, origin) is none
  expect check_forged(column + [1], origin) is none
}
