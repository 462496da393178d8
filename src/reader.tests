import crc
import ./archives { packed, pieces_of, sample, unpack_into, unpacked }
import ./samples { Input, SmallSize, read_up_to }

test "each block is visited in order, with the size of its stream" (
  input: List<u8>,
  block_size: SmallSize,
) {
  counting = each(Counting.all)
  var file = Input { bytes: packed(input, block_size, counting) }
  var visited = List<(List<u8>, Int)>()
  found = each_block(
    size => read_up_to(edit file, size),
    (bytes, stream_size) => { visited.push((copy bytes, stream_size)) },
  )

  expect found == counting
  expect visited
    == input.chunks(block_size).map(bytes => (copy bytes, block.encode(bytes, counting).size))
}

test "neither format passes for the other" {
  var file = packed(sample, 8)
  file[3] = '1'
  expect unpacked(file) fails :bad_start
}

fn frame(block_size: Size, stream: [u8], checksum: u32) -> List<u8> {
  header = Header { block_size: u32(block_size), stream_size: u32(stream.size), checksum }
  concat([header.bytes(), stream])
}

// Returns the file that an old version wrote for some input.
fn in_first_format(input: [u8], block_size: BlockSize) -> List<u8> {
  var file = copy "CSE1".bytes, sum = u32(0)
  for bytes in input.chunks(block_size) {
    stream = block.encode(bytes, :without_phases)
    sum = crc.crc32(sum, bytes)
    file.extend(frame(bytes.size, stream, sum))
  }

  file + frame(0, [], sum)
}

fn in_every_format(input: [u8], block_size: BlockSize) -> List<List<u8>> {
  [in_first_format(input, block_size)] + Counting.all.map(way => packed(input, block_size, way))
}

test "a file that starts like another format is refused for that, and no block is blamed" (
  input: List<u8>,
  block_size: SmallSize,
) {
  files = in_every_format(input, block_size)
  for file in files {
    expect unpacked(file) == input
    for other in files {
      var damaged = concat([other[..4], file[4..]]), output = List<u8>()

      // With no blocks, only those bytes tell CSE1 from CSE2.
      if damaged == other { continue }
      expect unpack_into(edit output, damaged) fails :bad_start
      expect output == []
    }
  }
}

test "a first block that has another format's checksum is blamed for it" (
  input: List<u8>,
  block_size: SmallSize,
) {
  files = in_every_format(input + [0], block_size)
  for file in files {
    for other in files {
      damaged = concat([file[..12], other[12..16], file[16..]])
      if damaged != file { expect unpacked(damaged) fails :bad_block(1) }
    }
  }
}

test "a file is refused if its record of phases is changed, even if it has no blocks" {
  input = each("", "A", "UU", sample)
  for byte in 0..256 {
    var pieces = pieces_of(packed(input, 8, :with_phases))
    pieces[0][3] = u8(byte)
    if byte != 'P' { check_restoring_refuses(pieces, input) }
  }

  check_restoring_refuses([copy "CSEP".bytes] + pieces_of(packed(input, 8))[1..], input)
}

test "a file comes back across the end of a batch" {
  input = List.filled_by(batch_blocks + each(-1, 0, 1), i => u8.wrap(i))
  expect unpacked(packed(input, 1, each(Counting.all))) == input
}

test "a file that's cut short or runs on is refused" {
  file = packed(sample, 8, each(Counting.all))
  for size in 0..4 { expect unpacked(file[..size]) fails :not_compressed }
  for size in 4..file.size { expect unpacked(file[..size]) fails :cut_short }
  expect unpacked(file + [0]) fails :trailing_bytes
}

test "a file with any byte changed is refused, and only true blocks are written" {
  file = packed(sample, 8, each(Counting.all))
  flip = each(u8(0x01), u8(0x10), u8(0x80))
  for at in 0..file.size {
    var damaged = copy file, output = List<u8>()
    damaged[at] ^= flip
    expect unpack_into(edit output, damaged) fails _
    expect sample.bytes.starts_with(output)
  }
}

test "a lost or moved frame is noticed" {
  file = packed("aaaabbbb", 4, each(Counting.all))
  second = 4 + header_size + Int(file.load_le32(8))
  end = file.size - header_size
  expect unpacked(concat([file[..second], file[end..]])) fails :bad_end
  expect unpacked(concat([file[..4], file[second..]])) fails :bad_block(1)
  expect unpacked(concat([
    file[..4],
    file[second..end],
    file[4..second],
    file[end..],
  ])) fails :bad_block(1)
}

// The 32-bit numbers -1, 0, 0 and so on. Each zero leaves their CRC-32 as it was.
test "damage is noticed in the zeros after a minus one" {
  pieces = pieces_of(packed(List.filled(4, u8(255)) + List.filled(16, u8(0)), 8))
  expect unpacked((pieces[..2] + pieces[3..]).flatten()) fails _

  // The last block has 4 bytes, and these bits say so.
  for bit in 0..8 {
    var damaged = copy pieces
    damaged[3][0] ^= u8(1) << bit
    expect unpacked(damaged.flatten()) fails _
  }
}

// Checks that a damaged file is refused, and that only true bytes are written before that.
fn check_restoring_refuses(pieces: [List<u8>], input: [u8]) {
  var output = List<u8>()
  expect unpack_into(edit output, pieces.flatten()) fails _
  expect input.starts_with(output)
}

const crc_polynomial = u32(0xedb8_8320)

// Returns the CRC-32 that a file has after some input.
fn crc_of(input: [u8], counting: Counting) -> u32 {
  crc.crc32(0, concat([if counting is :with_phases { "CSEP" } else { "" }, input]))
}

// Adds the four bytes that bring that to a given value.
fn steer(edit input: List<u8>, counting: Counting, target: u32) {
  var register = ~target
  for _ in 0..32 {
    register = if register >> 31 == 0 {
      register << 1
    } else {
      ((register ^ crc_polynomial) << 1) | 1
    }
  }

  input.put_le32(register ^ ~crc_of(input, counting))
  expect crc_of(input, counting) == target
}

// Any block can be made to end with the CRC-32 that it began with.
test "a lost or repeated block is noticed even if it leaves the CRC as it was" (
  first: [u8; 8],
  second: [u8; 4],
  rest: [u8; 8],
  rest_size: u8,
) {
  counting = each(Counting.all)
  var input = concat([first, second])
  steer(edit input, counting, crc_of(first, counting))
  input.extend(rest[..Int(rest_size % 9)])
  pieces = pieces_of(packed(input, 8, counting))
  check_restoring_refuses(pieces[..2] + pieces[3..], input)
  check_restoring_refuses(pieces[..3] + pieces[2..], input)
}

// For each kind of run, there's one CRC-32 that it leaves as it was, however long the run is.
test "a run's size is checked even if it leaves the CRC as it was" (
  start: [u8; 36],
  run: SmallSize,
) {
  (byte, still) = each((u8(0), u32(0xffff_ffff)), (u8(255), u32(0x492f_023f)))
  counting = each(Counting.all)
  var input = copy start[..]
  steer(edit input, counting, still)
  input.grow_by(run, byte)
  expect crc_of(input, counting) == still

  var pieces = pieces_of(packed(input, 40, counting))
  for size in 1..=80 {
    pieces[2][0] = u8(size)
    if size != run { check_restoring_refuses(pieces, input) }
  }
}

test "a sound stream in the wrong frame is never written" (input: [u8; 16]) {
  if input[..8] == input[8..] { return }
  counting = each(Counting.all)
  var pieces = pieces_of(packed(input, 8, counting))
  stream = block.encode(copy input[8..], counting)
  pieces[1] = frame(8, stream, pieces[1].load_le32(8))
  check_restoring_refuses(pieces, input)
}

// Returns what's wrong with a file, if its first changed byte is in the frame with this number and
// start.
fn damage_in(file: [u8], number: Int, start: Size) -> Damaged {
  if file.size < start + header_size { return :cut_short }
  (size, stream_size) = (file.load_le32(start), file.load_le32(start + 4))
  if size == 0 and stream_size == 0 { return :bad_end }
  runs_past_end = start + header_size + Int(stream_size) > file.size
  if runs_past_end and 1 <= size <= 128 << 20 { :cut_short } else { :bad_block(number) }
}

// Checks that a file gives just the blocks before its first changed or missing byte, and that the
// message is for that place. Its first four bytes are left as they were.
fn check_first_damage(damaged: [u8], sound: [u8], input: [u8], block_size: BlockSize) {
  var number = 1, start = 4, expected = Damaged.trailing_bytes
  for frame in pieces_of(sound)[1..] {
    if not damaged[start..].starts_with(frame) {
      expected = damage_in(damaged, number, start)
      break
    }

    (number, start) = (number + 1, start + frame.size)
  }

  var output = List<u8>()
  expect unpack_into(edit output, damaged) fails e and e == expected
  expect output == input.first_items((number - 1) * block_size)
}

test "any flip or cut gives the blocks before it, and is blamed on its own frame" {
  input = each(sample, "\0".repeat(19))
  file = packed(input, 8, each(Counting.all))
  for at in 4..file.size {
    check_first_damage(file[..at], file, input, 8)
    for bit in 0..8 {
      var damaged = copy file
      damaged[at] ^= u8(1) << bit
      check_first_damage(damaged, file, input, 8)
    }
  }
}

test "of several kinds of damage, the first ends the output and is blamed" (
  input: List<u8>,
  block_size: SmallSize,
  flips: List<u32>,
  cut: u32?,
  extra: List<u8>,
) {
  file = packed(input, block_size, each(Counting.all))
  var damaged = copy file
  for flip in flips.first_items(3) {
    damaged[4 + Int(flip / 8) % (file.size - 4)] ^= u8(1) << (flip % 8)
  }

  if cut is some(at) { damaged.truncate(4 + Int(at) % file.size) } else { damaged.extend(extra) }
  if damaged != file { check_first_damage(damaged, file, input, block_size) }
}

test "damage around the end of a batch gives the blocks before it, and is blamed on its frame" {
  input = samples.noise(batch_blocks + 3)
  file = packed(input, 1, each(Counting.all))
  start = pieces_of(file)[..batch_blocks + each(-1, 0, 1, 2)].flatten().size
  for at in [start, start + 4, start + 8, start + header_size] {
    var damaged = copy file
    damaged[at] ^= 2
    check_first_damage(damaged, file, input, 1)
    check_first_damage(damaged[..file.size - 1], file, input, 1)
    check_first_damage(file[..at], file, input, 1)
  }
}

data BadSector {}

test "the blocks before a part that can't be read are written too" {
  file = packed(sample, 8)
  var input = Input { bytes: file }, output = List<u8>()
  third = pieces_of(file)[..3].flatten().size
  expect decompress(
    size => if input.at < third { read_up_to(edit input, size) } else { fail BadSector {} },
    bytes => output.extend(bytes),
  ) fails BadSector {}
  expect output == sample.bytes[..16]
}
