// These tests run the real main on a simulated machine.
import server/scenarios {
  CommandResult, check_all_or_nothing, read_file, read_file_bytes, run_command, write_file,
}

const poem = "the rain in spain stays mainly in the plain\n"

fn with_tool(scene: fn()) {
  scenarios.run(main, autostart: false, files: [("poem", poem)], scene)
}

fn failure(exit_code: Int, message: Str) -> CommandResult {
  CommandResult { exit_code, stderr: "cse: {message}\n" }
}

fn compressed_poem() -> List<u8> {
  expect run_command("compress poem -o poem.cse") == CommandResult {}
  read_file_bytes("poem.cse") else panic("nothing was saved")
}

test "a file comes back" with scenarios {
  options = each("", "-b 1", "--block-size 16", "-b 128M")
  with_tool(() => {
    expect run_command("compress poem -o packed {options}") == CommandResult {}
    expect run_command("decompress packed -o unpacked") == CommandResult {}
    expect read_file("unpacked") == poem
  })
}

test "standard input and output are the defaults" with scenarios {
  with_tool(() => {
    expect run_command("compress -o packed", input: poem) == CommandResult {}
    expect read_file_bytes("packed") == compressed_poem()
    expect run_command("decompress", input: compressed_poem()) == CommandResult { stdout: poem }
    expect run_command("decompress - -o -", input: compressed_poem())
      == CommandResult { stdout: poem }
  })
}

test "a report" with scenarios {
  with_tool(() => {
    expect run_command("report -g 1", input: "UU").stdout == """
      length                visited     written           bits
      1                           0           0           0.00
      2                           1           1           1.00
      period                                              2.32
      rotation                                            1.00
      framing                                           251.68
      total                       1           1         256.00

      2 bytes in 1 block became 32 bytes, or 128.000 bits a byte.

      """
    expect run_command("report").stdout.ends_with("0 bytes in 0 blocks became 16 bytes.\n")
    expect run_command("report poem").stdout.contains("became {compressed_poem().size} bytes")
  })
}

test "damaged input exits with 1, and leaves the output file alone" with scenarios {
  with_tool(() => {
    expect run_command("decompress poem") == failure(1, "the input wasn't compressed by cse")
    var file = compressed_poem()
    expect run_command("decompress", input: file[..20]) == failure(1, "the input is cut short")
    file[20] ^= 1
    write_file("damaged", file)
    expect run_command("decompress damaged -o poem") == failure(1, "block 1 is damaged")
    expect read_file("poem") == poem
  })
}

test "a mistake on the command line exits with 2" with scenarios {
  with_tool(() => {
    expect run_command("compress x") == failure(2, "\"x\": no such file or folder")
    expect run_command("compress poem -o ./poem")
      == failure(2, "the output would replace the input")
    for size in ["0", "129M", "big"] {
      refused = run_command("compress poem -b {size}")
      expect refused.exit_code == 2 and refused.stderr.contains("must be a size from 1 to 128M")
    }
  })
}

test "whatever fails, the output file is whole or absent" with scenarios {
  with_tool(() => check_all_or_nothing("compress poem -o packed"))
}
