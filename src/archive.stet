// The compressed file. It's four bytes that name its format, a frame for each block, and an empty
// frame at the end:
//
//   4 bytes   the size of the block, or 0 at the end
//   4 bytes   the size of its stream, or 0 at the end
//   4 bytes   the checksum of this block and all those before it
//   the rest  the stream
//
// Numbers have their lowest byte first. The checksum runs on from block to block, so it also shows
// a frame that was lost or moved.
import crc
import ./block { Counting }

// A format's checksum is the CRC-32 of `crc_start` and then the original bytes. If it counts those
// bytes, their number is added, modulo 2^32.
//
// CSE1 is only read. CSEP has its own `crc_start` so that neither way of counting passes for the
// other, even in a file that has no blocks.
pub table Format | magic: Str | counting: Counting | crc_start: Str | counts_bytes: Bool {
  cse2           | "CSE2"     | :without_phases    | ""             | true
  csep           | "CSEP"     | :with_phases       | "CSEP"         | true
  cse1           | "CSE1"     | :without_phases    | ""             | false
}

pub table format_to_write(counting: Counting) -> Format {
  :without_phases => :cse2
  :with_phases    => :csep
}

pub const magic_size = 4
pub const header_size = 12

// A CRC alone can stand still. After four 0xff bytes, any number of zeros leave it as it was.
pub type Checksum { format: Format, crc: u32, size: u32 = 0 }

pub fn Checksum.new(format: Format) -> Checksum {
  Checksum { format, crc: crc.crc32(0, format.crc_start) }
}

pub fn Checksum.add(edit self, bytes: [u8]) {
  @crc = crc.crc32(@crc, bytes)
  if @format.counts_bytes { @size = @size +% u32.wrap(bytes.size) }
}

pub fn Checksum.value(self) -> u32 { @crc +% @size }

// Returns how many bytes a block takes in a file.
pub fn frame_size(stream_size: Size) -> Size { header_size + stream_size }

// Returns how many bytes a file has besides its blocks' streams.
pub fn framing_size(blocks: Size) -> Size { magic_size + (blocks + 1) * header_size }

// The start of a frame. One that's been read may hold any numbers.
pub data Header { block_size: u32, stream_size: u32, checksum: u32 }

pub fn Header.of_end(checksum: u32) -> Header { Header { block_size: 0, stream_size: 0, checksum } }

pub fn Header.is_end(self) -> Bool { @block_size == 0 and @stream_size == 0 }

pub fn Header.bytes(self) -> List<u8> {
  var bytes = List<u8>()
  for number in [@block_size, @stream_size, @checksum] { bytes.put_le32(number) }
  bytes
}

// Returns none if there are too few bytes.
pub fn Header.parse(bytes: [u8]) -> Header? {
  Header {
    block_size: try bytes.le32(0),
    stream_size: try bytes.le32(4),
    checksum: try bytes.le32(8),
  }
}
