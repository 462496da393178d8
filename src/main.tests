// These tests run the real main on a simulated machine. So do report_command.tests,
// list_command.tests, damage.tests and saving.tests, which share the helpers here.
import codec
import server/scenarios { CommandResult, read_file, read_file_bytes, run_command, write_file }

pub const poem = "the rain in spain stays mainly in the plain\n"

pub fn with_files(files: [(Str, [u8])], scene: fn()) {
  scenarios.run(main, autostart: false, files: files, scene)
}

pub fn with_tool(scene: fn()) { with_files([("poem", poem)], scene) }

pub fn failure(exit_code: Int, message: Str) -> CommandResult {
  CommandResult { exit_code, stderr: "cse: {message}\n" }
}

// Returns a file that a command has to have saved.
pub fn saved(path: Str) -> List<u8> { read_file_bytes(path) else panic("nothing was saved") }

// Compresses standard input to the file `packed`, and returns that.
pub fn compressed(input: [u8], options: Str = "") -> List<u8> {
  expect run_command("compress {options} -o packed", input) == CommandResult {}
  saved("packed")
}

test "a file comes back" with scenarios {
  (options, phases) = (each("", "-b 1", "--block-size 16", "-b 128M"), each("", "--phases"))
  with_tool(() => {
    expect run_command("compress poem -o packed {options} {phases}") == CommandResult {}
    expect run_command("decompress packed -o unpacked") == CommandResult {}
    expect read_file("unpacked") == poem
  })
}

test "standard input and output are the defaults" with scenarios {
  with_tool(() => {
    file = compressed(poem)
    expect run_command("compress poem -o named") == CommandResult {}
    expect saved("named") == file
    expect run_command("decompress", input: file) == CommandResult { stdout: poem }
    expect run_command("decompress - -o -", input: file) == CommandResult { stdout: poem }
  })
}

test "a file that's made with phases is restored unasked" with scenarios {
  (text, options) = each(
    ("It was the best of times, it was the worst of times: café, naïve, 1 2 3.\n", ""),
    ("UUUUUUbcabcabananax", "-b 6"),
    ("ba".repeat(150) + "c" + "ba".repeat(49), ""),
  )
  with_tool(() => {
    write_file("text", text)
    expect run_command("compress text --phases {options} -o packed") == CommandResult {}
    expect run_command("decompress packed") == CommandResult { stdout: text }
    expect run_command("compress --phases {options} -o piped", input: text) == CommandResult {}
    expect read_file_bytes("piped") == read_file_bytes("packed")
    expect saved("packed").starts_with("CSEP")

    refused = run_command("decompress --phases packed")
    expect refused.exit_code == 2 and refused.stdout == "" and refused.stderr.contains("--phases")
  })
}

test "a file in the first format is restored with no warning" with scenarios {
  file = codec.from_hex("435345312200000008000000130a0a12772071473f5b5c000000000000000000130a0a12")
    else panic("not hex")
  with_tool(() => {
    expect run_command("decompress", input: file) == CommandResult { stdout: "FE".repeat(17) }
  })
}

test "a mistake on the command line exits with 2" with scenarios {
  with_tool(() => {
    expect run_command("compress x") == failure(2, "\"x\": no such file or folder")
    expect run_command("compress poem -o ./poem")
      == failure(2, "the output would replace the input")
    for size in ["0", "129M", "big"] {
      for command in ["compress", "report"] {
        refused = run_command("{command} poem -b {size}")
        expect refused.exit_code == 2 and refused.stdout == ""
        expect refused.stderr.contains("must be a size from 1 to 128M")
      }
    }
  })
}
