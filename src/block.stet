// Compresses one block. Its range-coded stream holds, in order:
//
//   the size of its circle, as a choice among the divisors of the block's size in bits
//   the number of zeros on the circle
//   each count that leaves a choice, from short patterns to long
//   which of the sorted rotations the block starts at
//
// With phases, the circle's size and the rotation are in whole bytes, and there's a number of zeros
// for each phase.
import ./circle { BlockSize, Circle, possible_sizes }
import ./coder { Decoder, Encoder, uniform }
import ./counts { Bounds, Count }
import ./enumerate { Tally }
import ./phases
import ./spell
import ./transform
import ./trees { Model }

// The stream isn't one that `encode` writes for a block of that size.
pub data Invalid {}

// A part of the stream.
pub type Part = period | length(Tally) | rotation

// With phases, a pattern has a count for each place in a byte where it can start.
pub type Counting = without_phases | with_phases

pub fn encode(take block: List<u8>, counting: Counting) -> List<u8> {
  encode_watched(block, counting, (_, _) => {})
}

// Calls `watch` after each part has been written.
pub fn encode_watched(
  take block: List<u8>,
  counting: Counting,
  watch: fn(Part, Encoder),
) -> List<u8> {
  block_size = block.size
  match counting {
    :without_phases => encode_without_phases(transform.sort(Circle.of(block)), block_size, watch)
    :with_phases => encode_with_phases(phases.sort(Circle.of(block)), block_size, watch)
  }
}

fn encode_without_phases(
  sorted: transform.Sorted,
  block_size: BlockSize,
  watch: fn(Part, Encoder),
) -> List<u8> {
  proved require sorted.column.is_whole() and sorted.column.size > 0

  transform.Sorted { column, origin } = sorted
  var encoder = start_encoding(possible_sizes(block_size), column.size, watch)
  zeros = possible_zeros(column.size)
  _ = uniform(edit encoder, zeros, column.zeros)
  watch(:length(Tally { length: 1, visited: 0, written: Int(zeros.low < zeros.high) }), encoder)

  var model = Model.new(encoder)
  enumerate.send(column, edit model, (tally, sent) => watch(:length(tally), sent.coder))
  finish_encoding(take model.coder, column.size, origin, watch)
}

fn encode_with_phases(
  sorted: phases.Sorted,
  block_size: BlockSize,
  watch: fn(Part, Encoder),
) -> List<u8> {
  proved require phases.are_whole(sorted.columns, sorted.columns[0].size)
  proved require 0 < sorted.columns[0].size <= circle.max_block_bytes

  phases.Sorted { columns, origin } = sorted
  size = columns[0].size
  var encoder = start_encoding(possible_byte_sizes(block_size), size, watch)
  for phase in 0..8 {
    _ = uniform(edit encoder, Bounds { low: 0, high: size }, phases.zeros_at(columns, phase))
  }

  watch(:length(Tally { length: 1, visited: 0, written: 8 }), encoder)

  var model = Model.new(encoder)
  enumerate.send_with_phases(
    columns,
    edit model,
    (tally, sent) => watch(:length(tally), sent.coder),
  )
  finish_encoding(take model.coder, size, origin, watch)
}

// Starts a stream with its period, which is one of the sizes that the circle could have.
fn start_encoding(sizes: [Int], size: Count, watch: fn(Part, Encoder)) -> Encoder {
  var encoder = Encoder.new()
  size_index = sizes.find(size) else panic("a period divides the block's size")
  _ = uniform(edit encoder, indexes(sizes.size), size_index)
  watch(:period, encoder)
  encoder
}

// Ends a stream with its rotation, which is one of the circle's `size` rows.
fn finish_encoding(
  take coder: Encoder,
  size: Count,
  origin: Count,
  watch: fn(Part, Encoder),
) -> List<u8> {
  var encoder = coder
  _ = uniform(edit encoder, indexes(size), origin)
  watch(:rotation, encoder)
  encoder.finish()
}

// How a block's work is split among cores. Tests use it to split a small block as if it were large.
pub data Sharing {
  // A circle has crews if it has this many bits.
  crew_from: Size = enumerate.large,

  // How far apart the places are that a block is spelled from. This does nothing with phases, where
  // a block is spelled from one place.
  spacing: spell.Spacing = spell.usual_spacing,
}

pub fn decode(
  stream: [u8],
  block_size: BlockSize,
  counting: Counting,
  sharing: Sharing = Sharing {},
) -> List<u8> {
  // Whatever the stream holds.
  claim never panics
  claim terminates
  claim if succeeds { result.size == block_size }

  match counting {
    :without_phases => decode_without_phases(stream, block_size, sharing)
    :with_phases => decode_with_phases(stream, block_size, sharing)
  }
}

fn decode_without_phases(stream: [u8], block_size: BlockSize, sharing: Sharing) -> List<u8> {
  claim never panics
  claim terminates
  claim if succeeds { result.size == block_size }

  var (decoder, size) = start_decoding(stream, possible_sizes(block_size))
  zeros = uniform(edit decoder, possible_zeros(size), 0)
  var model = Model.new(decoder)
  column = enumerate.receive(size, zeros, edit model, sharing.crew_from) else fail Invalid {}
  origin = finish_decoding(edit model.coder, size)
  spell.block(column, origin, block_size, sharing.spacing) else fail Invalid {}
}

fn decode_with_phases(stream: [u8], block_size: BlockSize, sharing: Sharing) -> List<u8> {
  claim never panics
  claim terminates
  claim if succeeds { result.size == block_size }

  var (decoder, size) = start_decoding(stream, possible_byte_sizes(block_size))
  var zeros: [Count; 8] = [0; 8]
  for phase in 0..8 {
    zeros[phase] = uniform(edit decoder, Bounds { low: 0, high: size }, 0)
  }

  var model = Model.new(decoder)
  columns = enumerate.receive_with_phases(size, zeros, edit model, sharing.crew_from)
    else fail Invalid {}
  origin = finish_decoding(edit model.coder, size)
  spell.block_with_phases(columns, origin, block_size) else fail Invalid {}
}

// Reads the period, and returns the rest of the stream and the circle's size.
inline fn start_decoding(stream: [u8], sizes: [Int]) -> (Decoder, Int) {
  var decoder = Decoder.of(stream) else fail Invalid {}
  size = sizes[uniform(edit decoder, indexes(sizes.size), 0)]
  (decoder, size)
}

// Reads the rotation, after which the stream has to end.
inline fn finish_decoding(edit decoder: Decoder, size: Count) -> Count {
  origin = uniform(edit decoder, indexes(size), 0)
  if not decoder.is_finished() { fail Invalid {} }
  origin
}

// Returns the sizes in bytes that a circle with phases could have, in increasing order.
fn possible_byte_sizes(block_size: BlockSize) -> List<Int> {
  claim never panics
  claim result.has(block_size) and every size in result { 1 <= size <= block_size }

  sizes = possible_sizes(block_size)

  // The circle can always be the whole block, so there's at least one size.
  prove circle.divides(8 * block_size, 8 * block_size) and sizes.has(8 * block_size)
  sizes.filter(bits => bits % 8 == 0).map(bits => bits / 8)
}

fn indexes(size: Count) -> Bounds { Bounds { low: 0, high: size - 1 } }

// A longer circle has both bits, or it would be a single bit repeated.
fn possible_zeros(size: Count) -> Bounds {
  if size == 1 { Bounds { low: 0, high: 1 } } else { Bounds { low: 1, high: size - 1 } }
}
