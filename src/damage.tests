// Gives damaged files to `cse decompress` and `cse list` on a simulated machine.
import server/scenarios { CommandResult, read_file, run_command, write_file }
import ./main { compressed, failure, poem, with_tool }

test "list exits with 1 for damaged input, and has no heading without a row" with scenarios {
  with_tool(() => {
    expect run_command("list poem") == failure(1, "the input wasn't compressed by cse")
    expect run_command("list") == failure(1, "the input wasn't compressed by cse")
    var file = compressed(poem)
    expect run_command("list", input: file[..20]) == failure(1, "the input is cut short")
    file[20] ^= 1
    expect run_command("list", input: file) == failure(1, "block 1 is damaged")
  })
}

test "damaged input exits with 1, and leaves the output file alone" with scenarios {
  with_tool(() => {
    expect run_command("decompress poem") == failure(1, "the input wasn't compressed by cse")
    var file = compressed(poem)
    expect run_command("decompress", input: file[..20]) == failure(1, "the input is cut short")
    file[20] ^= 1
    write_file("damaged", file)
    expect run_command("decompress damaged -o poem") == failure(1, "block 1 is damaged")
    expect read_file("poem") == poem
  })
}

test "a flipped bit is refused even if the stream still spells the same zeros" with scenarios {
  (size, sound, flipped) =
    each((4096, 0x07, 0x17), (1, 0x1f, 0x5f), (3, 0x0f, 0x2f), (5, 0x0f, 0x2f), (16, 0x0f, 0x2f))
  with_tool(() => {
    var file = compressed(List.filled(size, u8(0)))
    expect file[16] == sound
    file[16] = u8(flipped)
    expect run_command("decompress", input: file) == failure(1, "block 1 is damaged")
    expect run_command("list", input: file) == failure(1, "block 1 is damaged")
  })
}

test "a damaged size of a stream is blamed on its own block" with scenarios {
  (command, byte) = (each("list", "decompress"), each(u8(0x4b), u8(0x03), u8(0x42)))
  with_tool(() => {
    var file = compressed(List.filled_by(2000, i => "{i + 1}\n").join(""), "-b 2000")
    expect file[8] == 0x43
    file[8] = byte
    expect run_command(command, input: file) == failure(1, "block 1 is damaged")
  })
}

// Its frames start at 4, 22 and 40, and the one at the end at 58.
const three_blocks = "bMbMbMbMjDjDjDjDjUjUjUjU"

test "a file that's cut short gives its sound blocks first, but only on standard output"
    with scenarios {
  with_tool(() => {
    file = compressed(three_blocks, "-b 8 --phases")
    cut_short = failure(1, "the input is cut short")
    expect run_command("decompress", input: file[..69])
      == CommandResult { ..cut_short, stdout: three_blocks }
    expect run_command("decompress -o poem", input: file[..69]) == cut_short
    expect read_file("poem") == poem
    expect run_command("list", input: file[..55]) == CommandResult {
      ..cut_short,
      stdout: """
        block                   bytes      stored    bits a byte
        1                           8          18         18.000
        2                           8          18         18.000

        """,
    }
  })
}

test "the first damage ends the output, and is the one that's named" with scenarios {
  (changes, number) =
    each(([(37, 0x4d)], 2), ([(8, 0x0e)], 1), ([(26, 0x07)], 2), ([(12, 0x24), (55, 0x3c)], 1))
  with_tool(() => {
    var file = compressed(three_blocks, "-b 8 --phases")
    for (at, byte) in changes { file[at] = u8(byte) }
    expect run_command("decompress", input: file) == CommandResult {
      ..failure(1, "block {number} is damaged"),
      stdout: three_blocks[..8 * (number - 1)],
    }
  })
}

test "a changed start, a lost last block and a joined file each have their own message"
    with scenarios {
  with_tool(() => {
    file = compressed(three_blocks, "-b 8 --phases")
    expect run_command("decompress", input: concat(["CSE2", file[4..]]))
      == failure(1, "the start of the input is damaged")
    expect run_command("decompress", input: concat([file[..40], file[58..]])) == CommandResult {
      ..failure(1, "the end of the input is damaged, or a block is missing"),
      stdout: three_blocks[..16],
    }

    expect run_command("list", input: file + file) == CommandResult {
      ..failure(1, "there's more data after the last block"),
      stdout: """
        block                   bytes      stored    bits a byte
        1                           8          18         18.000
        2                           8          18         18.000
        3                           8          18         18.000

        """,
    }
  })
}
