import codec
import ./archives { first_format_file, packed, shells, unpacked }
import ./samples { SmallSize }

test "a file comes back, however it's cut into blocks" (input: List<u8>, block_size: SmallSize) {
  expect unpacked(packed(input, block_size, each(Counting.all))) == input
}

test "an empty file has no blocks" {
  expect packed([], 8) == concat(["CSE2", [u8(0); 12]])
  expect unpacked(packed([], 8)) == []
  expect packed([], 8, :with_phases).size == 16 and unpacked(packed([], 8, :with_phases)) == []
}

// A round trip would still pass if a change to the model made old files unreadable.
test "the format hasn't changed" {
  file = codec.from_hex(
    "435345324e0000003700000009d4c401fa72bc73404b88f70f44e5f1cd0d8c4c5273b330b8338637"
      + "bee9c496d66da6e7c33e0e73f9206c44b4dbef26f4a92196ccc5a3571a5470000000000000000009"
      + "d4c401"
  ) else panic("not hex")
  expect packed(shells, 100) == file
  expect unpacked(file) == shells.bytes
}

test "a file in the first format still comes back, and is still checked" {
  var file = first_format_file()
  expect unpacked(file) == shells.bytes
  file[12] ^= 1
  expect unpacked(file) fails :bad_block(1)
}

test "the format with phases hasn't changed" {
  file = codec.from_hex(
    "435345504e0000002a000000fa8eb993ffad509ec10fd33601e73bc1b2c292c051e0e6ebf0ced3ea"
      + "f114a209415df4d931fd650189053b08283f0000000000000000fa8eb993"
  ) else panic("not hex")
  expect packed(shells, 100, :with_phases) == file
  expect unpacked(file) == shells.bytes
}
