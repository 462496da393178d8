// Writes a compressed file.
import cores
import ./archive { Checksum, Header }
import ./batches { Source }
import ./block { Counting }
import ./circle { BlockSize }

// `read` returns as many bytes as it's asked for, or else all that are left.
pub fn compress<I: Owned, E: Copy>(
  block_size: BlockSize,
  counting: Counting,
  take input: I,
  read: concurrent fn(edit I, Size) -> List<u8> fails E,
  write: fn([u8]) fails E,
) {
  format = archive.format_to_write(counting)
  write(format.magic)
  var summed = Summed { source: Source.new(input, block_size), checksum: Checksum.new(format) }
  while summed.source.start_batch() {
    (frames, rest) = cores.fold_stream(
      summed,
      (edit from) => from.next_job(read),
      :in_order,
      List<List<u8>>(),
      (take job) => pack(job, counting),
      (edit frames, take more) => frames.push(more),
    )
    summed = rest
    for bytes in frames { write(bytes) }
  }

  write(Header.of_end(summed.checksum.value()).bytes())
}

// The checksum runs on from block to block, so it's worked out while they're read in order.
data Summed<I> { source: Source<I>, checksum: Checksum }

// Each checksum is that of its block and all those before it.
data Job { blocks: List<List<u8>>, checksums: List<u32> }

fn Summed.next_job<I, E>(edit self, read: fn(edit I, Size) -> List<u8> fails E) -> Job? {
  blocks = try @source.next_job(read)
  checksums = blocks.map(bytes => {
    @checksum.add(bytes)
    @checksum.value()
  })

  Job { blocks, checksums }
}

// Returns the frames of a job's blocks.
fn pack(take job: Job, counting: Counting) -> List<u8> {
  var frames = List<u8>()
  for at, bytes in take job.blocks {
    block_size = u32(bytes.size)
    stream = block.encode(take bytes, counting)
    header = Header { block_size, stream_size: u32(stream.size), checksum: job.checksums[at] }
    frames.extend(header.bytes())
    frames.extend(stream)
  }

  frames
}
