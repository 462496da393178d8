// Lists the blocks of a compressed file.
import ./archive
import ./reader
import ./report

const heading = report.line("block", "bytes", "stored", "bits a byte")

// The headers alone would give every number here, but a damaged one would pass for true. The
// checksums are of the original bytes, so each block is decoded before its row is written.
pub fn print<E>(read: fn(Size) -> List<u8> fails E, write: fn([u8]) fails E) {
  // Only a file that has passed every check gets a last line.
  claim before report.summary(_, _, _, _) { reader.each_block returned _ }

  // Whatever the input holds. The exceptions are for totals that would overflow at 64 PiB.
  claim never panics except [print, archive.framing_size]

  var blocks = 0, input_bytes = 0, stream_bytes = 0
  counting = reader.each_block(read, (bytes, stream_size) => {
    // The heading waits, so that input that's refused from the start prints nothing.
    if blocks == 0 { write(heading) }
    blocks += 1
    input_bytes += bytes.size
    stream_bytes += stream_size
    write(row(blocks, bytes.size, archive.frame_size(stream_size)))
  })

  if blocks == 0 { write(heading) }
  output_bytes = stream_bytes + archive.framing_size(blocks)
  write("\n" + report.summary(input_bytes, blocks, output_bytes, counting))
}

fn row(number: Size, bytes: Size, stored: Size) -> Text {
  report.line("{number}", "{bytes}", "{stored}", report.bits_a_byte(bytes, stored))
}
