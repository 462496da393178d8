// The compressed file. It's four bytes that name its format, a frame for each block, and an empty
// frame at the end:
//
//   4 bytes   the size of the block, or 0 at the end
//   4 bytes   the size of its stream, or 0 at the end
//   4 bytes   the checksum of this block and all those before it
//   the rest  the stream
//
// Numbers have their lowest byte first. The checksum runs on from block to block, so it also shows
// a frame that was lost or moved.
//
// Input comes from a function `read`, which returns as many bytes as it's asked for, or else all
// that are left.
import crc
import parallel
import ./batches { batch_bytes }
import ./block { Counting }
import ./circle { BlockSize }

// A format's checksum is the CRC-32 of `crc_start` and then the original bytes. If it counts those
// bytes, their number is added, modulo 2^32.
//
// CSE1 is only read. CSEP has its own `crc_start` so that neither way of counting passes for the
// other, even in a file that has no blocks.
pub table Format | magic: Str | counting: Counting | crc_start: Str | counts_bytes: Bool {
  cse2           | "CSE2"     | :without_phases    | ""             | true
  csep           | "CSEP"     | :with_phases       | "CSEP"         | true
  cse1           | "CSE1"     | :without_phases    | ""             | false
}

pub table format_to_write(counting: Counting) -> Format {
  :without_phases => :cse2
  :with_phases    => :csep
}

const magic_size = 4
pub const header_size = 12

// Blocks are decoded side by side, in batches that end at this many, or at `batch_bytes`.
const batch_blocks = 256

// Blocks are numbered from 1.
pub type Damaged =
  | not_compressed
  | bad_start
  | cut_short
  | bad_block(Int)
  | bad_end
  | trailing_bytes

pub Damaged is Shown {
  fn text(self) -> LogLine {
    match self {
      :not_compressed => "the input wasn't compressed by cse"
      :bad_start => "the start of the input is damaged"
      :cut_short => "the input is cut short"
      :bad_block(number) => "block {number} is damaged"
      :bad_end => "the end of the input is damaged, or a block is missing"
      :trailing_bytes => "there's more data after the last block"
    }
  }
}

data Frame { number: Int, block_size: BlockSize, checksum: u32, stream: List<u8> }

type Entry = frame(Frame) | end(checksum: u32)

// A CRC alone can stand still. After four 0xff bytes, any number of zeros leave it as it was.
pub type Checksum { format: Format, crc: u32, size: u32 = 0 }

pub fn Checksum.new(format: Format) -> Checksum {
  Checksum { format, crc: crc.crc32(0, format.crc_start) }
}

pub fn Checksum.add(edit self, bytes: [u8]) {
  @crc = crc.crc32(@crc, bytes)
  if @format.counts_bytes { @size = @size +% u32.wrap(bytes.size) }
}

pub fn Checksum.value(self) -> u32 { @crc +% @size }

// Returns how many bytes a block takes in a file.
pub fn frame_size(stream_size: Size) -> Size { header_size + stream_size }

// Returns how many bytes a file has besides its blocks' streams.
pub fn framing_size(blocks: Size) -> Size { magic_size + (blocks + 1) * header_size }

pub fn decompress<E>(read: fn(Size) -> List<u8> fails E, write: fn([u8]) fails E) {
  // Whatever the input holds.
  claim never panics

  _ = each_block(read, (bytes, _) => write(bytes))
}

// Calls `visit` with each block and the size of its stream, but not until its checksum has matched.
// It fails with the first damage, after visiting every block before it. Returns how the file was
// made.
pub fn each_block<E>(
  read: fn(Size) -> List<u8> fails E,
  visit: fn([u8], Size) fails E,
) -> Counting {
  start = read(magic_size)
  format =
    Format.all.first_where(known => known.magic.bytes == start) else fail Damaged.not_compressed
  var checker = Checker.new(format), number = 1
  loop {
    var batch = List<Entry>()
    {
      // The frames that were read come first in the file. If one of them is damaged, the reading
      // may have failed where no frame starts.
      read_batch(edit batch, number, read) catch failure {
        checker.unpack(batch, visit)
        fail failure
      }

      checker.unpack(batch, visit)
    } catch Damaged(damage) {
      if checker.is_at_start and has_other_format(batch, format, read) { fail Damaged.bad_start }
      fail damage
    }

    if batch.last() is some(:end(_)) {
      if not read(1).is_empty() { fail Damaged.trailing_bytes }
      return format.counting
    }

    number = number.saturating_add(batch.size)
  }
}

// Reads entries, from the one with this number, until the batch is full or has the end.
fn read_batch<E>(edit batch: List<Entry>, first: Int, read: fn(Size) -> List<u8> fails E) {
  var bytes_held = 0
  while batch.size < batch_blocks and bytes_held < batch_bytes {
    batch.push(read_entry(first.saturating_add(batch.size), read))
    :frame(frame) = batch[batch.size - 1] else return
    bytes_held += frame.block_size + frame.stream.size
  }
}

// Checks a file's entries in order. It's at the start until a block has passed.
data Checker { format: Format, checksum: Checksum, is_at_start: Bool = true }

fn Checker.new(format: Format) -> Checker { Checker { format, checksum: Checksum.new(format) } }

// Visits the entries' blocks, as far as the first damage.
fn Checker.unpack<E>(edit self, entries: [Entry], visit: fn([u8], Size) fails E) {
  blocks = decode_all(entries, @format.counting)
  for at, entry in entries {
    match entry {
      :frame(frame) => {
        bytes = blocks[at] else fail Damaged.bad_block(frame.number)
        @checksum.add(bytes)
        if @checksum.value() != frame.checksum { fail Damaged.bad_block(frame.number) }
        @is_at_start = false
        visit(bytes, frame.stream.size)
      }
      :end(expected) => if @checksum.value() != expected { fail Damaged.bad_end }
    }
  }
}

fn Checker.accepts(edit self, entries: [Entry]) -> Bool {
  @unpack(entries, (_, _) => {}) catch _ { return false }
  true
}

// A stream that's refused gives none, and doesn't cost the blocks before it.
fn decode_all(entries: [Entry], counting: Counting) -> List<List<u8>?> {
  claim never panics
  claim result.size == entries.size

  parallel.map(entries, entry => entry.decode(counting))
}

fn Entry.decode(self, counting: Counting) -> List<u8>? {
  :frame(frame) = self else return none
  block.decode(frame.stream, frame.block_size, counting) catch _ { none }
}

// Whether the first entry is sound in another format, so that it's the file's start that's wrong.
fn has_other_format<E>(batch: [Entry], format: Format, read: fn(Size) -> List<u8> fails E) -> Bool {
  if batch.is_empty() { return false }
  for other in Format.all {
    var checker = Checker.new(other)
    if other == format or not checker.accepts(batch[..1]) { continue }
    if other.counting != format.counting { return true }

    // One flipped bit can turn CSE2's checksum into CSE1's, so here the next entry decides.
    if batch.size > 1 { return checker.accepts(batch[1..2]) }
    next = read_entry(2, read) catch _ { return false }
    return checker.accepts([next])
  }

  false
}

pub fn header(block_size: Size, stream_size: Size, checksum: u32) -> List<u8> {
  var bytes = List<u8>()
  for number in [u32(block_size), u32(stream_size), checksum] { bytes.put_le32(number) }
  bytes
}

fn read_entry<E>(number: Int, read: fn(Size) -> List<u8> fails E) -> Entry {
  bytes = read(header_size)
  if bytes.size < header_size { fail Damaged.cut_short }
  (size, stream_size, checksum) = (bytes.load_le32(0), bytes.load_le32(4), bytes.load_le32(8))
  if size == 0 and stream_size == 0 { return :end(checksum) }

  block_size = BlockSize.of(size) else fail Damaged.bad_block(number)
  stream = read(stream_size)
  if stream.size < stream_size { fail Damaged.cut_short }
  :frame(Frame { number, block_size, checksum, stream })
}
