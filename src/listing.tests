import ./archives { first_format_file, packed, sample }
import ./block { Counting }
import ./circle { BlockSize }
import ./report
import ./samples { Input, SmallSize, read_up_to }

fn list_into(edit printed: List<u8>, file: [u8]) {
  var input = Input { bytes: file }
  print(size => read_up_to(edit input, size), bytes => printed.extend(bytes))
}

fn lines_in(printed: [u8]) -> List<Text> {
  (printed.utf8() else panic("not text")).lines().map(line => Text(line))
}

fn listed(file: [u8]) -> List<Text> {
  var printed = List<u8>()
  list_into(edit printed, file)
  lines_in(printed)
}

// Checks a list against each block compressed as a file of its own, and against the report.
fn check_list(input: [u8], block_size: BlockSize, counting: Counting) {
  file = packed(input, block_size, counting)
  lines = listed(file)
  blocks = input.chunks(block_size).list()
  expect lines.size == blocks.size + 3 and lines[blocks.size + 1] == ""

  var total = 16
  for at, bytes in blocks {
    stored = packed(bytes, block_size, counting).size - 16
    bits = (F64(8 * stored) / F64(bytes.size)).to_fixed(3)
    expect lines[at + 1].words().list().join(" ") == "{at + 1} {bytes.size} {stored} {bits}"
    total += stored
  }

  expect total == file.size

  var reported = List<u8>()
  costs = report.measure(block_size, counting, 256, Input { bytes: input }, read_up_to)
  costs.print(bytes => reported.extend(bytes))
  expect lines.last() == lines_in(reported).last()
}

test "a list has a row for each block, and ends as the report does" (
  input: List<u8>,
  block_size: SmallSize,
) {
  check_list(input, block_size, each(Counting.all))
}

test "a list is right across the ends of batches, and past a thousand blocks" {
  check_list(samples.noise(each(255, 256, 257, 1025)), 1, each(Counting.all))
}

test "a tie is rounded up in a row, as it is in the last line" {
  lines = listed(packed(List.filled(128, u8(0)), 128, :with_phases))
  expect lines[1..] == [
    "1                         128          17          1.063",
    "",
    "128 bytes in 1 block became 33 bytes, or 2.063 bits a byte, with phases.",
  ]
}

test "a file in the first format is listed" {
  expect listed(first_format_file())[1..] == [
    "1                          78          67          6.872",
    "",
    "78 bytes in 1 block became 83 bytes, or 8.513 bits a byte.",
  ]
}

// Checks that a damaged file is refused as restoring refuses it, and that nothing is printed first
// but the heading and the rows of the blocks that restoring writes.
fn check_refused_as_in_restoring(damaged: [u8], sound: [u8]) {
  var input = Input { bytes: damaged }, printed = List<u8>(), blocks = 0
  reader.decompress(size => read_up_to(edit input, size), _ => { blocks += 1 }) catch damage {
    expect list_into(edit printed, damaged) fails e and e == damage
    table = listed(sound)
    expect blocks <= table.size - 3
    expect lines_in(printed) == table[..if blocks == 0 { 0 } else { blocks + 1 }]
    return
  }

  panic("the file was restored")
}

test "a file with any bit changed is refused, and only true rows are printed" {
  file = packed(each("", sample), 8, each(Counting.all))
  for at in 0..file.size {
    for bit in 0..8 {
      var damaged = copy file
      damaged[at] ^= u8(1) << bit
      check_refused_as_in_restoring(damaged, file)
    }
  }
}

test "a file is refused if it's cut short, runs on, or has the wrong record of phases" {
  file = packed(each("", sample), 8, each(Counting.all))
  for size in 0..file.size { check_refused_as_in_restoring(file[..size], file) }
  check_refused_as_in_restoring(file + file, file)
  check_refused_as_in_restoring(
    concat([if file.starts_with("CSEP") { "CSE2" } else { "CSEP" }, file[4..]]),
    file,
  )
}

test "damage is noticed after the first batch of blocks" {
  file = packed(samples.noise(300), 1, each(Counting.all))
  var damaged = copy file
  damaged[file.size - 13] ^= 1
  check_refused_as_in_restoring(damaged, file)
}
