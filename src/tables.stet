// What a report and a list share: the columns of their tables, and the line that ends them.
import ./archive
import ./block { Counting }

// A line has a label and three numbers. A number's width doesn't include the space before it.
const label_width = 17
const count_width = 11
const bits_width = 14

// Where each number ends, in a line that has nothing too wide for its column.
pub const first_end = label_width + 1 + count_width
pub const second_end = first_end + 1 + count_width
pub const bits_end = second_end + 1 + bits_width

pub fn line(label: Str, first: Str, second: Str, bits: Str) -> Text {
  (left, right) = (first.pad_start(count_width), second.pad_start(count_width))
  "{label.pad_end(label_width)} {left} {right} {bits.pad_start(bits_width)}\n"
}

pub fn bits_a_byte(input_bytes: Size, output_bytes: Size) -> Text {
  (F64(8 * output_bytes) / F64(input_bytes)).to_fixed(3)
}

// The sizes of a file's blocks, added up.
pub type Totals { pub readonly blocks: Size, input_bytes: Size, stream_bytes: Size }

pub fn Totals.new() -> Totals { Totals { blocks: 0, input_bytes: 0, stream_bytes: 0 } }

pub fn Totals.add_block(edit self, block_size: Size, stream_size: Size) {
  @blocks += 1
  @input_bytes += block_size
  @stream_bytes += stream_size
}

pub fn Totals.add(edit self, other: Totals) {
  @blocks += other.blocks
  @input_bytes += other.input_bytes
  @stream_bytes += other.stream_bytes
}

pub fn Totals.file_size(self) -> Size { @stream_bytes + archive.framing_size(@blocks) }

// Returns the line that ends both a report and a list.
pub fn Totals.summary(self, counting: Counting) -> Text {
  input = "{@input_bytes.with_noun("byte", "bytes")} in {@blocks.with_noun("block", "blocks")}"
  output_bytes = @file_size()
  var text = "{input} became {output_bytes} bytes"
  if @input_bytes > 0 {
    text.add(", or {bits_a_byte(@input_bytes, output_bytes)} bits a byte")
  }

  text.add(if counting is :with_phases { ", with phases.\n" } else { ".\n" })
  text
}
