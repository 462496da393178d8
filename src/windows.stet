// Chooses the *anchors*, the few rotations that are sorted by comparing them.
//
// A rotation's *window* is its first 13 bits. Going round a circle moves from window to window, and
// a small set of windows is enough to interrupt every way of coming back to the same one, except by
// a run of one bit (Mykkeltveit, 1972). They're found by weighing the bits with one period of a
// sine wave, and seeing where the sum stops being positive. About one rotation in 13 begins with
// one.
import ./circle { Circle, margin }
import ./lanes

pub const window_bits = 13
pub const window_count = 1 << window_bits

// 26 sin(2πn/13) for n from 12 down to 1. Any sum of them fits in a byte.
const weights = [-12, -21, -26, -24, -17, -6, 6, 17, 24, 26, 21, 12]

// Returns the weight of some bits, which begin `offset` bits into the weights.
fn weigh(bits: Int, count: Int, offset: Int) -> Int {
  var sum = 0
  for at in 0..count {
    sum += ((bits >> (count - 1 - at)) & 1) * (weights.get(offset + at) else 0)
  }

  sum
}

fn is_anchor(window: Int) -> Bool {
  weigh(window, window_bits, 0) > 0 and weigh(window, window_bits, -1) <= 0
}

// The windows that anchors begin with, in order. Each one's anchors make a *bucket*.
pub const anchor_windows: List<Int> =
  List.filled_by(window_count, window => window).filter(window => is_anchor(window))

pub const no_bucket = u16.max_value()
pub const buckets: [u16; window_count] = number_buckets()

fn number_buckets() -> [u16; window_count] {
  var numbers = [no_bucket; window_count]
  for number, window in anchor_windows { numbers[window] = u16(number) }
  numbers
}

// Returns whether a rotation that steps back over a bit goes on to a new window, and isn't an
// anchor.
pub inline fn leads_on(window: Int, bit: Int) -> Bool {
  earlier = ((bit << window_bits) | window) / 2
  earlier != window and buckets[earlier] == no_bucket
}

// Every window, after those that lead on to it.
pub const in_order: List<u16> = order_windows()

fn order_windows() -> List<u16> {
  // Two windows lead to each, counting a run's own.
  var ready = copy anchor_windows, has_one = List.filled(window_count, false), order = List<u16>()
  (has_one[0], has_one[window_count - 1]) = (true, true)
  while ready.pop() is some(window) {
    order.push(u16(window))
    for bit in 0..2 {
      earlier = ((bit << window_bits) | window) / 2
      if leads_on(window, bit) and replace(edit has_one[earlier], true) { ready.push(earlier) }
    }
  }

  order
}

pub inline fn bucket_at(circle: Circle, at: Int) -> u16 {
  buckets[Int(circle.word(at) >> (64 - window_bits))]
}

// What each of five nibbles adds to the sum at each bit of the byte that they begin with.
const nibbles = 5

const nibble_weights: [[[i8; 16]; nibbles]; 8] = weigh_nibbles()

fn weigh_nibbles() -> [[[i8; 16]; nibbles]; 8] {
  var sums = [[[i8(0); 16]; nibbles]; 8]
  for bit in 0..8 {
    for nibble in 0..nibbles {
      for value in 0..16 {
        sums[bit][nibble][value] = i8(weigh(value, 4, 4 * nibble - bit))
      }
    }
  }

  sums
}

// `find` looks at this many bits at a time.
pub const stride = 8 * stride_bytes
const stride_bytes = 1024

// Lists the anchors among the `stride` bits from `start` on, and returns how many there are.
pub simd fn find(circle: Circle, start: Int, edit found: [u32; stride / 2 + lanes.width]) -> Size {
  require start % 8 == 0

  lanes.enable()
  size = min(circle.size - start, stride)
  var bytes = [u8(0); stride_bytes + 128], positive = [u8(0); stride_bytes + 64]
  wanted = size / 8 + 4
  bytes[..wanted].copy_from(circle.bytes[margin + start / 8..][..wanted])
  for at in 0..=size / 8 by 64 { weigh_bytes(bytes, at, edit positive) }

  var count = 0
  for at in 0..size by lanes.width {
    signs = u64(positive.load_le32(at / 8))
    selected = signs & ~(signs >> 1) & ((u64(1) << min(size - at, lanes.width)) - 1)
    lanes.pack(edit found, count, lanes.of(k => u32(start + at) + u32(k)), selected)
    count += selected.count_ones()
  }

  count
}

// Sets a bit for each position in 64 bytes whose sum is positive, with the first lowest.
inline fn weigh_bytes(bytes: [u8], at: Size, edit positive: [u8]) {
  require at + 66 <= bytes.size, at + 64 <= positive.size

  var values = [[u8(0); 64]; nibbles], signs = [u8(0); 64]
  for nibble in 0..nibbles {
    for k in 0..64 {
      values[nibble][k] = (bytes[at + nibble / 2 + k] >> (4 - 4 * (nibble % 2))) & 15
    }
  }

  for bit in 0..8 {
    var sums = [i8(0); 64]
    for nibble in 0..nibbles {
      weight = nibble_weights[bit][nibble]
      for k in 0..64 { sums[k] += weight[Int(values[nibble][k] & 15)] }
    }

    for k in 0..64 {
      signs[k] |= if sums[k] > 0 { u8(1) << bit } else { 0 }
    }
  }

  for k in 0..64 { positive[at + k] = signs[k] }
}
