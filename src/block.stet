// Compresses one block. Its range-coded stream holds, in order:
//
//   the size of its circle, as a choice among the divisors of the block's size in bits
//   the number of zeros on the circle
//   each count that leaves a choice, from short patterns to long
//   which of the sorted rotations the block starts at
import ./circle { BlockSize, Circle, possible_sizes }
import ./coder { Decoder, Encoder, uniform }
import ./counts { Bounds, Count }
import ./enumerate { Tally }
import ./spell
import ./transform { Sorted }
import ./trees { Model }

// The stream isn't one that `encode` writes for a block of that size.
pub data Invalid {}

// A part of the stream.
pub type Part = period | length(Tally) | rotation

pub fn encode(take block: List<u8>) -> List<u8> {
  encode_watched(block, (_, _) => {})
}

// Calls `watch` after each part has been written.
pub fn encode_watched(take block: List<u8>, watch: fn(Part, Encoder)) -> List<u8> {
  block_size = block.size
  encode_sorted(transform.sort(Circle.of(block)), block_size, watch)
}

fn encode_sorted(sorted: Sorted, block_size: BlockSize, watch: fn(Part, Encoder)) -> List<u8> {
  proved require sorted.column.is_whole() and sorted.column.size > 0

  Sorted { column, origin } = sorted
  sizes = possible_sizes(block_size)
  var encoder = Encoder.new()
  size_index = sizes.find(column.size) else panic("a period divides the block's size")
  _ = uniform(edit encoder, indexes(sizes.size), size_index)
  watch(:period, encoder)

  zeros = possible_zeros(column.size)
  _ = uniform(edit encoder, zeros, column.zeros)
  watch(:length(Tally { length: 1, visited: 0, written: Int(zeros.low < zeros.high) }), encoder)

  var model = Model.new(encoder)
  enumerate.send(column, edit model, (tally, sent) => watch(:length(tally), sent.coder))
  _ = uniform(edit model.coder, indexes(column.size), origin)
  watch(:rotation, model.coder)
  (take model.coder).finish()
}

// How a block's work is split among cores. Tests use it to split a small block as if it were large.
pub data Sharing { crew_from: Size = enumerate.large, spacing: spell.Spacing = spell.usual_spacing }

pub fn decode(stream: [u8], block_size: BlockSize, sharing: Sharing = Sharing {}) -> List<u8> {
  // Whatever the stream holds.
  claim never panics
  claim terminates
  claim if succeeds { result.size == block_size }

  var decoder = Decoder.of(stream) else fail Invalid {}
  sizes = possible_sizes(block_size)
  size = sizes[uniform(edit decoder, indexes(sizes.size), 0)]
  zeros = uniform(edit decoder, possible_zeros(size), 0)
  var model = Model.new(decoder)
  column = enumerate.receive(size, zeros, edit model, sharing.crew_from) else fail Invalid {}
  origin = uniform(edit model.coder, indexes(size), 0)
  if not model.coder.is_finished() { fail Invalid {} }
  spell.block(column, origin, block_size, sharing.spacing)
}

fn indexes(size: Count) -> Bounds { Bounds { low: 0, high: size - 1 } }

// A longer circle has both bits, or it would be a single bit repeated.
fn possible_zeros(size: Count) -> Bounds {
  if size == 1 { Bounds { low: 0, high: 1 } } else { Bounds { low: 1, high: size - 1 } }
}
