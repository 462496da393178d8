// Compresses one block. Its range-coded stream holds, in order:
//
//   the size of its circle, as a choice among the divisors of the block's size in bits
//   the number of zeros on the circle
//   each count that leaves a choice, from short patterns to long
//   which of the sorted rotations the block starts at
//
// With phases, the circle's size and the rotation are in whole bytes, and there's a number of zeros
// for each phase.
import ./circle { BlockSize, Circle, possible_sizes }
import ./coder { Decoder, Encoder, uniform }
import ./counts { Bounds, Count }
import ./enumerate { Tally }
import ./phases
import ./spell
import ./transform { Sorted }
import ./trees { Model }

// The stream isn't one that `encode` writes for a block of that size.
pub data Invalid {}

// A part of the stream.
pub type Part = period | length(Tally) | rotation

// With phases, a pattern has a count for each place in a byte where it can start.
pub type Counting = without_phases | with_phases

pub fn encode(take block: List<u8>, counting: Counting) -> List<u8> {
  encode_watched(block, counting, (_, _) => {})
}

// Calls `watch` after each part has been written.
pub fn encode_watched(
  take block: List<u8>,
  counting: Counting,
  watch: fn(Part, Encoder),
) -> List<u8> {
  block_size = block.size
  match counting {
    :without_phases => encode_sorted(transform.sort(Circle.of(block)), block_size, watch)
    :with_phases => encode_with_phases(phases.sort(Circle.of(block)), block_size, watch)
  }
}

fn encode_sorted(sorted: Sorted, block_size: BlockSize, watch: fn(Part, Encoder)) -> List<u8> {
  proved require sorted.column.is_whole() and sorted.column.size > 0

  Sorted { column, origin } = sorted
  sizes = possible_sizes(block_size)
  var encoder = Encoder.new()
  size_index = sizes.find(column.size) else panic("a period divides the block's size")
  _ = uniform(edit encoder, indexes(sizes.size), size_index)
  watch(:period, encoder)

  zeros = possible_zeros(column.size)
  _ = uniform(edit encoder, zeros, column.zeros)
  watch(:length(Tally { length: 1, visited: 0, written: Int(zeros.low < zeros.high) }), encoder)

  var model = Model.new(encoder)
  enumerate.send(column, edit model, (tally, sent) => watch(:length(tally), sent.coder))
  _ = uniform(edit model.coder, indexes(column.size), origin)
  watch(:rotation, model.coder)
  (take model.coder).finish()
}

fn encode_with_phases(
  sorted: phases.Sorted,
  block_size: BlockSize,
  watch: fn(Part, Encoder),
) -> List<u8> {
  proved require phases.are_whole(sorted.columns, sorted.columns[0].size)
  proved require 0 < sorted.columns[0].size <= circle.max_block_bytes

  phases.Sorted { columns, origin } = sorted
  (size, sizes) = (columns[0].size, possible_byte_sizes(block_size))
  var encoder = Encoder.new()
  size_index = sizes.find(size) else panic("a period divides the block's size")
  _ = uniform(edit encoder, indexes(sizes.size), size_index)
  watch(:period, encoder)

  for phase in 0..8 {
    _ = uniform(edit encoder, Bounds { low: 0, high: size }, phases.zeros_at(columns, phase))
  }

  watch(:length(Tally { length: 1, visited: 0, written: 8 }), encoder)

  var model = Model.new(encoder)
  enumerate.send_with_phases(
    columns,
    edit model,
    (tally, sent) => watch(:length(tally), sent.coder),
  )
  _ = uniform(edit model.coder, indexes(size), origin)
  watch(:rotation, model.coder)
  (take model.coder).finish()
}

// How a block's work is split among cores. Tests use it to split a small block as if it were large.
pub data Sharing { crew_from: Size = enumerate.large, spacing: spell.Spacing = spell.usual_spacing }

pub fn decode(
  stream: [u8],
  block_size: BlockSize,
  counting: Counting,
  sharing: Sharing = Sharing {},
) -> List<u8> {
  // Whatever the stream holds.
  claim never panics
  claim terminates
  claim if succeeds { result.size == block_size }

  match counting {
    :without_phases => decode_without_phases(stream, block_size, sharing)
    :with_phases => decode_with_phases(stream, block_size, sharing)
  }
}

fn decode_without_phases(stream: [u8], block_size: BlockSize, sharing: Sharing) -> List<u8> {
  claim never panics
  claim terminates
  claim if succeeds { result.size == block_size }

  var decoder = Decoder.of(stream) else fail Invalid {}
  sizes = possible_sizes(block_size)
  size = sizes[uniform(edit decoder, indexes(sizes.size), 0)]
  zeros = uniform(edit decoder, possible_zeros(size), 0)
  var model = Model.new(decoder)
  column = enumerate.receive(size, zeros, edit model, sharing.crew_from) else fail Invalid {}
  origin = uniform(edit model.coder, indexes(size), 0)
  if not model.coder.is_finished() { fail Invalid {} }
  spell.block(column, origin, block_size, sharing.spacing) else fail Invalid {}
}

fn decode_with_phases(stream: [u8], block_size: BlockSize, sharing: Sharing) -> List<u8> {
  claim never panics
  claim terminates
  claim if succeeds { result.size == block_size }

  var decoder = Decoder.of(stream) else fail Invalid {}
  sizes = possible_byte_sizes(block_size)
  size = sizes[uniform(edit decoder, indexes(sizes.size), 0)]
  var zeros: [Count; 8] = [0; 8]
  for phase in 0..8 {
    zeros[phase] = uniform(edit decoder, Bounds { low: 0, high: size }, 0)
  }

  var model = Model.new(decoder)
  columns = enumerate.receive_with_phases(size, zeros, edit model, sharing.crew_from)
    else fail Invalid {}
  origin = uniform(edit model.coder, indexes(size), 0)
  if not model.coder.is_finished() { fail Invalid {} }
  spell.block_with_phases(columns, origin, block_size) else fail Invalid {}
}

// Returns the sizes in bytes that a circle with phases could have, in increasing order.
fn possible_byte_sizes(block_size: BlockSize) -> List<Int> {
  claim never panics
  claim result.has(block_size) and every size in result { 1 <= size <= block_size }

  sizes = possible_sizes(block_size)

  // The circle can always be the whole block, so there's at least one size.
  prove circle.divides(8 * block_size, 8 * block_size) and sizes.has(8 * block_size)
  sizes.filter(bits => bits % 8 == 0).map(bits => bits / 8)
}

fn indexes(size: Count) -> Bounds { Bounds { low: 0, high: size - 1 } }

// A longer circle has both bits, or it would be a single bit repeated.
fn possible_zeros(size: Count) -> Bounds {
  if size == 1 { Bounds { low: 0, high: 1 } } else { Bounds { low: 1, high: size - 1 } }
}
