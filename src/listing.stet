// Lists the blocks of a compressed file.
import ./archive
import ./reader
import ./tables { Totals }

const heading = tables.line("block", "bytes", "stored", "bits a byte")

// The headers alone would give every number here, but a damaged one would pass for true. The
// checksums are of the original bytes, so each block is decoded before its row is written.
pub fn print<E>(read: fn(Size) -> List<u8> fails E, write: fn([u8]) fails E) {
  // Only a file that has passed every check gets a last line.
  claim before Totals.summary(_, _) { reader.each_block returned _ }

  // Whatever the input holds. The exceptions are for totals that would overflow at 64 PiB.
  claim never panics except [Totals.add_block, Totals.file_size, archive.framing_size]

  var totals = Totals.new()
  counting = reader.each_block(read, (bytes, stream_size) => {
    // The heading waits, so that input that's refused from the start prints nothing.
    if totals.blocks == 0 { write(heading) }
    totals.add_block(bytes.size, stream_size)
    write(row(totals.blocks, bytes.size, archive.frame_size(stream_size)))
  })

  if totals.blocks == 0 { write(heading) }
  write("\n" + totals.summary(counting))
}

fn row(number: Size, bytes: Size, stored: Size) -> Text {
  tables.line("{number}", "{bytes}", "{stored}", tables.bits_a_byte(bytes, stored))
}
