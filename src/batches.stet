// Cuts some input into blocks, for the cores to work on side by side. A *job* is the blocks that a
// core takes at once. A *batch* is the jobs whose results are held until they can be written.
//
// Input comes from a function `read`, which returns as many bytes as it's asked for, or else all
// that are left.
import ./archive
import ./circle { BlockSize }

// A batch ends once it has this many bytes.
pub const batch_bytes = 32 << 20

// A job has several small blocks, up to either of these limits.
const job_blocks = 32
const job_bytes = 16 << 10

pub type Source<I> {
  input: I,
  block_size: BlockSize,
  in_batch: Size = 0,  // the bytes read for this batch, with a header for each block
  is_finished: Bool = false,
}

pub fn Source.new<I>(take input: I, block_size: BlockSize) -> Source<I> {
  Source { input, block_size }
}

// Returns false if the input has ended.
pub fn Source.start_batch(edit self) -> Bool {
  @in_batch = 0
  not @is_finished
}

// Returns none at the end of a batch.
pub fn Source.next_job<I, E>(
  edit self,
  read: fn(edit I, Size) -> List<u8> fails E,
) -> List<List<u8>>? {
  var blocks = List<List<u8>>(), size = 0
  while not @is_finished
      and @in_batch < batch_bytes
      and size < job_bytes
      and blocks.size < job_blocks {
    bytes = read(edit @input, @block_size)
    @is_finished = bytes.size < @block_size
    (size, @in_batch) = (size + bytes.size, @in_batch + archive.frame_size(bytes.size))
    if not bytes.is_empty() { blocks.push(bytes) }
  }

  if blocks.is_empty() { none } else { blocks }
}
