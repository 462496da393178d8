// Makes compressed files in memory for the tests, and restores them.
import codec
import ./archive
import ./block { Counting }
import ./circle { BlockSize }
import ./reader
import ./samples { Input, read_up_to }
import ./writer

// In blocks of 8 this makes three, of which the second is one repeated pattern.
pub const sample = "abracadaxyxyxyxybra"

pub const shells = "she sells sea shells by the sea shore, and the shells she sells are sea shells"

// Returns the CSE1 file that an old version wrote for `shells`.
pub fn first_format_file() -> List<u8> {
  codec.from_hex(
    "435345314e00000037000000bbd3c401fa72bc73404b88f70f44e5f1cd0d8c4c5273b330b8338637"
      + "bee9c496d66da6e7c33e0e73f9206c44b4dbef26f4a92196ccc5a3571a54700000000000000000bb"
      + "d3c401"
  ) else panic("not hex")
}

pub fn packed(
  input: [u8],
  block_size: BlockSize,
  counting: Counting = :without_phases,
) -> List<u8> {
  var file = List<u8>()
  writer.compress(block_size, counting, Input { bytes: input }, read_up_to, bytes => {
    file.extend(bytes)
  })

  file
}

pub fn unpack_into(edit output: List<u8>, file: [u8]) {
  var input = Input { bytes: file }
  reader.decompress(size => read_up_to(edit input, size), bytes => output.extend(bytes))
}

pub fn unpacked(file: [u8]) -> List<u8> {
  var output = List<u8>()
  unpack_into(edit output, file)
  output
}

// Returns the magic bytes, each block's frame, and the frame at the end.
pub fn pieces_of(file: [u8]) -> List<List<u8>> {
  var pieces: List<List<u8>> = [copy file[..4]], at = 4
  while at < file.size {
    size = archive.header_size + Int(file.load_le32(at + 4))
    pieces.push(copy file[at..][..size])
    at += size
  }

  pieces
}
