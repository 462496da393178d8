// Sixteen numbers side by side, which a `simd fn` keeps in vectors.
import masks { Lane16 }
import cpu/filters
import cpu/simd
import cpu/simd512

pub const width = 16

pub type Lanes = [u32; width]

pub const zeros: Lanes = [0; width]

// Begin a `simd fn` with this, to give it a version for AVX-512 and let it gather from tables.
pub inline fn enable() {
  simd512.enable()
  simd.enable_gathers()
}

pub inline fn of(value: fn(Lane16) -> u32) -> Lanes {
  var lanes = [u32(0); width]
  for k in 0..width { lanes[k] = value(k) }
  lanes
}

pub inline fn load(numbers: [u32], at: Int) -> Lanes {
  require 0 <= at <= numbers.size - width

  of(k => numbers[at + k])
}

pub inline fn store(edit numbers: [u32], at: Int, lanes: Lanes) {
  require 0 <= at <= numbers.size - width
  claim every i in 0..numbers.size {
    numbers[i] == if at <= i < at + width { lanes[i - at] } else { (old numbers)[i] }
  }

  for k in 0..width { numbers[at + k] = lanes[k] }
}

pub inline fn gather(words: [u64], indexes: Lanes) -> [u64; width] {
  var gathered = [u64(0); width]
  for k in 0..width { gathered[k] = words[Int(indexes[k])] }
  gathered
}

// A loop over the lanes gets much better code if it has just one guard, as these do.
pub inline fn add(a: Lanes, b: Lanes) -> Lanes { of(k => a[k] + b[k]) }
pub inline fn subtract(a: Lanes, b: Lanes) -> Lanes { of(k => a[k] - b[k]) }

pub inline fn all(number: u32) -> Lanes { [number; width] }

// Returns a bit for each lane that passes a test.
pub inline fn select(test: fn(Lane16) -> Bool) -> u64 { u64(masks.bitmask_x16(test)) }

// Stores the selected lanes from `at` on. It needs room for all sixteen, and spoils the rest.
pub inline fn pack(edit numbers: [u32], at: Int, lanes: Lanes, selected: u64) {
  require 0 <= at <= numbers.size - width, selected < 1 << width
  claim every i in 0..at { numbers[i] == (old numbers)[i] }
  claim every k in 0..width {
    if has_bit(selected, k) { numbers[at + place_of(selected, k)] == lanes[k] }
  }

  packed = filters.compress_u32(lanes, selected)
  prove every k in 0..width {
    if has_bit(selected, k) { packed[place_of(selected, k)] == lanes[k] }
  }

  store(edit numbers, at, packed)
}

// Where `pack` puts a lane.
pub spec fn place_of(selected: u64, k: Int) -> Int {
  require 0 <= k <= width
  claim 0 <= result <= k by bits

  (selected & ((u64(1) << k) - 1)).count_ones()
}

pub proof fn places_count_up(selected: u64) {
  require selected < 1 << width
  claim place_of(selected, 0) == 0 and place_of(selected, width) == selected.count_ones() by bits
  claim every k in 0..width {
    place_of(selected, k + 1) == place_of(selected, k) + Int(has_bit(selected, k))
  } by bits

  claim every k in 0..width { place_of(selected, k + 1) <= selected.count_ones() } by bits
}

// `pack` leaves no gaps.
pub proof fn each_place_is_filled(selected: u64, place: Int) {
  require selected < 1 << width, 0 <= place < selected.count_ones()
  claim any k in 0..width { has_bit(selected, k) and place_of(selected, k) == place } by bits
}

// Undoes `pack`. The lanes that aren't selected come from `others`.
pub inline fn unpack(numbers: [u32], at: Int, selected: u64, others: Lanes) -> Lanes {
  require 0 <= at <= numbers.size - width, selected < 1 << width
  claim every k in 0..width {
    result[k] == if has_bit(selected, k) { numbers[at + place_of(selected, k)] } else { others[k] }
  }

  packed = load(numbers, at)
  spread = filters.expand_u32(packed, selected, others)
  prove every k in 0..width {
    not has_bit(selected, k) or spread[k] == packed[place_of(selected, k)]
  }

  spread
}
