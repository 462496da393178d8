// The compressed file. It's the bytes "CSE1", a frame for each block, and an empty frame at the
// end:
//
//   4 bytes   the size of the block, or 0 at the end
//   4 bytes   the size of its stream, or 0 at the end
//   4 bytes   the CRC-32 of this block and all those before it
//   the rest  the stream
//
// Numbers have their lowest byte first. The checksum runs on from block to block, so it also shows
// a frame that was lost or moved.
//
// Input comes from a function `read`, which returns as many bytes as it's asked for, or else all
// that are left.
import crc
import parallel
import ./block
import ./circle { BlockSize }

const magic = "CSE1"
const header_size = 12

// Blocks are worked on side by side, in batches that end at either of these limits.
const batch_blocks = 256
const batch_bytes = 32 << 20

// Blocks are numbered from 1.
pub type Damaged = not_compressed | cut_short | bad_block(Int) | bad_end | trailing_bytes

pub Damaged is Shown {
  fn text(self) -> LogLine {
    match self {
      :not_compressed => "the input wasn't compressed by cse"
      :cut_short => "the input is cut short"
      :bad_block(number) => "block {number} is damaged"
      :bad_end => "the end of the input is damaged, or a block is missing"
      :trailing_bytes => "there's more data after the last block"
    }
  }
}

data Frame { number: Int, block_size: BlockSize, checksum: u32, stream: List<u8> }

type Entry = frame(Frame) | end(checksum: u32)

pub fn compress<E>(
  block_size: BlockSize,
  read: fn(Size) -> List<u8> fails E,
  write: fn([u8]) fails E,
) {
  write(magic)
  var checksum = u32(0)
  for_each_batch(block_size, read, blocks => {
    for at, stream in parallel.map(blocks, bytes => block.encode(bytes)) {
      checksum = crc.crc32(checksum, blocks[at])
      write(header(blocks[at].size, stream.size, checksum))
      write(stream)
    }
  })

  write(header(0, 0, checksum))
}

// Returns how many bytes a file has besides its blocks' streams.
pub fn framing_size(blocks: Size) -> Size { magic.size + (blocks + 1) * header_size }

// Cuts the input into blocks, and passes them on a batch at a time.
pub fn for_each_batch<E>(
  block_size: BlockSize,
  read: fn(Size) -> List<u8> fails E,
  handle: fn([List<u8>]) fails E,
) {
  var blocks = List<List<u8>>()
  loop {
    bytes = read(block_size)
    is_last = bytes.size < block_size
    if not bytes.is_empty() { blocks.push(bytes) }
    if is_last or is_full(blocks.size, blocks.size * block_size) {
      handle(blocks)
      blocks.clear()
    }

    if is_last { return }
  }
}

// No block is written until its checksum has matched.
pub fn decompress<E>(read: fn(Size) -> List<u8> fails E, write: fn([u8]) fails E) {
  if read(magic.size) != magic.bytes { fail Damaged.not_compressed }
  var frames = List<Frame>(), bytes_held = 0, number = 1, checksum = u32(0)
  loop {
    match read_entry(number, read) {
      :frame(frame) => {
        bytes_held += frame.block_size + frame.stream.size
        frames.push(frame)
        number += 1
      }
      :end(expected) => {
        if unpack(frames, checksum, write) != expected { fail Damaged.bad_end }
        if not read(1).is_empty() { fail Damaged.trailing_bytes }
        return
      }
    }

    if is_full(frames.size, bytes_held) {
      checksum = unpack(frames, checksum, write)
      frames.clear()
      bytes_held = 0
    }
  }
}

// Writes the frames' blocks, and returns the checksum of all that has been written.
fn unpack<E>(frames: [Frame], checksum_before: u32, write: fn([u8]) fails E) -> u32 {
  blocks = parallel.map(frames, frame => {
    block.decode(frame.stream, frame.block_size) catch _ { fail Damaged.bad_block(frame.number) }
  })

  var checksum = checksum_before
  for at, frame in frames {
    checksum = crc.crc32(checksum, blocks[at])
    if checksum != frame.checksum { fail Damaged.bad_block(frame.number) }
    write(blocks[at])
  }

  checksum
}

fn is_full(blocks: Size, bytes: Size) -> Bool { blocks >= batch_blocks or bytes >= batch_bytes }

fn header(block_size: Size, stream_size: Size, checksum: u32) -> List<u8> {
  var bytes = List<u8>()
  for number in [u32(block_size), u32(stream_size), checksum] { bytes.put_le32(number) }
  bytes
}

fn read_entry<E>(number: Int, read: fn(Size) -> List<u8> fails E) -> Entry {
  bytes = read(header_size)
  if bytes.size < header_size { fail Damaged.cut_short }
  (size, stream_size, checksum) = (bytes.load_le32(0), bytes.load_le32(4), bytes.load_le32(8))
  if size == 0 and stream_size == 0 { return :end(checksum) }

  block_size = BlockSize.of(size) else fail Damaged.bad_block(number)
  stream = read(stream_size)
  if stream.size < stream_size { fail Damaged.cut_short }
  :frame(Frame { number, block_size, checksum, stream })
}
