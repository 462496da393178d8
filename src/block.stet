// Compresses one block. Its range-coded stream holds, in order:
//
//   the size of its circle, as a choice among the divisors of the block's size in bits
//   the number of zeros on the circle
//   each count that leaves a choice, from short patterns to long
//   which of the sorted rotations the block starts at
import ./circle { BlockSize, Circle, possible_sizes }
import ./coder { Decoder, Encoder, uniform }
import ./counts { Bounds, Count }
import ./enumerate
import ./model
import ./predictor { Predictor }
import ./spell
import ./transform { Sorted }

// The stream isn't one that `encode` writes for a block of that size.
pub data Invalid {}

// A part of the stream. For a length, it says how many patterns were visited to find the counts of
// that length, and how many of those counts were written.
pub type Part = period | length(length: Size, visited: Size, written: Size) | rotation

pub fn encode(block: [u8]) -> List<u8> {
  encode_watched(block, (_, _) => {})
}

// Calls `watch` after each part has been written.
pub fn encode_watched(block: [u8], watch: fn(Part, Encoder)) -> List<u8> {
  Sorted { column, origin } = transform.sort(Circle.of(block))
  var encoder = Encoder.new(), predictor = Predictor.new()
  sizes = possible_sizes(block.size)
  size_index = sizes.find(column.size) else panic("a period divides the block's size")
  _ = uniform(edit encoder, indexes(sizes.size), size_index)
  watch(:period, encoder)

  zeros = possible_zeros(column.size)
  _ = uniform(edit encoder, zeros, column.zeros)
  watch(:length(1, 0, Int(zeros.low < zeros.high)), encoder)

  var sender = enumerate.Sender.new(column)
  while not sender.is_done() {
    var written = 0
    visited = sender.send_length((choice, count) => {
      coded = model.code_count(edit encoder, edit predictor, choice, count)
      if coded != count { panic("a count lies outside its bounds") }
      written += 1
    })

    watch(:length(sender.length, visited, written), encoder)
  }

  _ = uniform(edit encoder, indexes(column.size), origin)
  watch(:rotation, encoder)
  encoder.finish()
}

pub fn decode(stream: [u8], block_size: BlockSize) -> List<u8> {
  var decoder = Decoder.of(stream) else fail Invalid {}
  var predictor = Predictor.new()
  sizes = possible_sizes(block_size)
  size = sizes[uniform(edit decoder, indexes(sizes.size), 0)]
  zeros = uniform(edit decoder, possible_zeros(size), 0)
  column = enumerate.receive(size, zeros, choice => {
    if decoder.has_run_out() { fail Invalid {} }
    model.code_count(edit decoder, edit predictor, choice, 0)
  }) else fail Invalid {}

  origin = uniform(edit decoder, indexes(size), 0)
  if not decoder.is_finished() { fail Invalid {} }
  spell.block(column, origin, block_size)
}

fn indexes(size: Count) -> Bounds { Bounds { low: 0, high: size - 1 } }

// A longer circle has both bits, or it would be a single bit repeated.
fn possible_zeros(size: Count) -> Bounds {
  if size == 1 { Bounds { low: 0, high: 1 } } else { Bounds { low: 1, high: size - 1 } }
}
