// Reads a compressed file, and checks each block before it's used.
//
// Input comes from a function `read`, which returns as many bytes as it's asked for, or else all
// that are left.
import parallel
import ./archive { Checksum, Format, Header, header_size, magic_size }
import ./batches { batch_bytes }
import ./block { Counting }
import ./circle { BlockSize }

// Blocks are decoded side by side, in batches that end at this many, or at `batch_bytes`.
const batch_blocks = 256

// Blocks are numbered from 1.
pub type Damaged =
  | not_compressed
  | bad_start
  | cut_short
  | bad_block(Int)
  | bad_end
  | trailing_bytes

pub Damaged is Shown {
  fn text(self) -> LogLine {
    match self {
      :not_compressed => "the input wasn't compressed by cse"
      :bad_start => "the start of the input is damaged"
      :cut_short => "the input is cut short"
      :bad_block(number) => "block {number} is damaged"
      :bad_end => "the end of the input is damaged, or a block is missing"
      :trailing_bytes => "there's more data after the last block"
    }
  }
}

data Frame { number: Int, block_size: BlockSize, checksum: u32, stream: List<u8> }

type Entry = frame(Frame) | end(checksum: u32)

// Returns what's wrong with a file whose first damage is in this entry.
fn Entry.blame(self) -> Damaged {
  match self {
    :frame(frame) => :bad_block(frame.number)
    :end(_) => :bad_end
  }
}

pub fn decompress<E>(read: fn(Size) -> List<u8> fails E, write: fn([u8]) fails E) {
  // Whatever the input holds.
  claim never panics

  _ = each_block(read, (bytes, _) => write(bytes))
}

// Calls `visit` with each block and the size of its stream, but not until its checksum has matched.
// It fails with the first damage, after visiting every block before it. Returns how the file was
// made.
pub fn each_block<E>(
  read: fn(Size) -> List<u8> fails E,
  visit: fn([u8], Size) fails E,
) -> Counting {
  start = read(magic_size)
  format =
    Format.all.first_where(known => known.magic.bytes == start) else fail Damaged.not_compressed
  var checker = Checker.new(format), number = 1
  loop {
    // The entries that were read come first in the file, so they're checked before a failure to
    // read counts. If one of them is damaged, the reading may have failed where no frame starts.
    var batch = List<Entry>()
    failure = failure_of(() => read_batch(edit batch, number, read))
    passed = checker.unpack(batch, visit)
    if batch.get(passed) is some(damaged) {
      is_first = number == 1 and passed == 0
      if is_first and has_other_format(batch, format, read) { fail Damaged.bad_start }
      fail damaged.blame()
    }

    if take failure is some(reason) { fail reason }
    if batch.last() is some(:end(_)) {
      if not read(1).is_empty() { fail Damaged.trailing_bytes }
      return format.counting
    }

    number = number.saturating_add(batch.size)
  }
}

fn failure_of<E: Owned>(action: fn() fails E) -> E? {
  action() catch reason { return reason }
  none
}

// Reads entries, from the one with this number, until the batch is full or has the end.
fn read_batch<E>(edit batch: List<Entry>, first: Int, read: fn(Size) -> List<u8> fails E) {
  var bytes_held = 0
  while batch.size < batch_blocks and bytes_held < batch_bytes {
    batch.push(read_entry(first.saturating_add(batch.size), read))
    :frame(frame) = batch[batch.size - 1] else return
    bytes_held += frame.block_size + frame.stream.size
  }
}

// Checks a file's entries in order.
data Checker { format: Format, checksum: Checksum }

fn Checker.new(format: Format) -> Checker { Checker { format, checksum: Checksum.new(format) } }

// Visits the entries' blocks as far as the first damage, and returns how many entries have passed.
fn Checker.unpack<E>(edit self, entries: [Entry], visit: fn([u8], Size) fails E) -> Size {
  blocks = decode_all(entries, @format.counting)
  for at, entry in entries {
    match entry {
      :frame(frame) => {
        bytes = blocks[at] else return at
        @checksum.add(bytes)
        if @checksum.value() != frame.checksum { return at }
        visit(bytes, frame.stream.size)
      }
      :end(expected) => if @checksum.value() != expected { return at }
    }
  }

  entries.size
}

fn Checker.accepts(edit self, entries: [Entry]) -> Bool {
  @unpack(entries, (_, _) => {}) == entries.size
}

// A stream that's refused gives none, and doesn't cost the blocks before it.
fn decode_all(entries: [Entry], counting: Counting) -> List<List<u8>?> {
  claim never panics
  claim result.size == entries.size

  parallel.map(entries, entry => entry.decode(counting))
}

fn Entry.decode(self, counting: Counting) -> List<u8>? {
  :frame(frame) = self else return none
  block.decode(frame.stream, frame.block_size, counting) catch _ { none }
}

// Whether the first entry is sound in another format, so that it's the file's start that's wrong.
fn has_other_format<E>(batch: [Entry], format: Format, read: fn(Size) -> List<u8> fails E) -> Bool {
  require not batch.is_empty()

  for other in Format.all {
    var checker = Checker.new(other)
    if other == format or not checker.accepts(batch[..1]) { continue }
    if other.counting != format.counting { return true }

    // One flipped bit can turn CSE2's checksum into CSE1's, so here the next entry decides.
    if batch.size > 1 { return checker.accepts(batch[1..2]) }
    next = read_entry(2, read) catch _ { return false }
    return checker.accepts([next])
  }

  false
}

fn read_entry<E>(number: Int, read: fn(Size) -> List<u8> fails E) -> Entry {
  header = Header.parse(read(header_size)) else fail Damaged.cut_short
  if header.is_end() { return :end(header.checksum) }

  block_size = BlockSize.of(header.block_size) else fail Damaged.bad_block(number)
  stream = read(header.stream_size)
  if stream.size < header.stream_size { fail Damaged.cut_short }
  :frame(Frame { number, block_size, checksum: header.checksum, stream })
}
