// These tests run the real main on a simulated machine.
import file_details
import sim
import server/scenarios {
  CommandResult, check_all_or_nothing, main_host, read_file, read_file_bytes, run_command,
  write_file,
}

const poem = "the rain in spain stays mainly in the plain\n"

fn with_tool(scene: fn()) {
  scenarios.run(main, autostart: false, files: [("poem", poem)], scene)
}

fn failure(exit_code: Int, message: Str) -> CommandResult {
  CommandResult { exit_code, stderr: "cse: {message}\n" }
}

// Returns a file that a command has to have saved.
fn saved(path: Str) -> List<u8> { read_file_bytes(path) else panic("nothing was saved") }

// Compresses standard input to the file `packed`, and returns that.
fn compressed(input: [u8], options: Str = "") -> List<u8> {
  expect run_command("compress {options} -o packed", input) == CommandResult {}
  saved("packed")
}

test "a file comes back" with scenarios {
  (options, phases) = (each("", "-b 1", "--block-size 16", "-b 128M"), each("", "--phases"))
  with_tool(() => {
    expect run_command("compress poem -o packed {options} {phases}") == CommandResult {}
    expect run_command("decompress packed -o unpacked") == CommandResult {}
    expect read_file("unpacked") == poem
  })
}

test "standard input and output are the defaults" with scenarios {
  with_tool(() => {
    file = compressed(poem)
    expect run_command("compress poem -o named") == CommandResult {}
    expect saved("named") == file
    expect run_command("decompress", input: file) == CommandResult { stdout: poem }
    expect run_command("decompress - -o -", input: file) == CommandResult { stdout: poem }
  })
}

test "a file that's made with phases is restored unasked" with scenarios {
  (text, options) = each(
    ("It was the best of times, it was the worst of times: café, naïve, 1 2 3.\n", ""),
    ("UUUUUUbcabcabananax", "-b 6"),
    ("ba".repeat(150) + "c" + "ba".repeat(49), ""),
  )
  with_tool(() => {
    write_file("text", text)
    expect run_command("compress text --phases {options} -o packed") == CommandResult {}
    expect run_command("decompress packed") == CommandResult { stdout: text }
    expect run_command("compress --phases {options} -o piped", input: text) == CommandResult {}
    expect read_file_bytes("piped") == read_file_bytes("packed")
    expect saved("packed").starts_with("CSEP")

    refused = run_command("decompress --phases packed")
    expect refused.exit_code == 2 and refused.stdout == "" and refused.stderr.contains("--phases")
  })
}

test "a report" with scenarios {
  grouping = each("1", "never")
  with_tool(() => {
    expect run_command("report -g {grouping}", input: "UU").stdout == """
      length                visited     written           bits
      1                           0           0           0.00
      2                           1           1           1.00
      period                                              2.32
      rotation                                            1.00
      framing                                           251.68
      total                       1           1         256.00

      2 bytes in 1 block became 32 bytes, or 128.000 bits a byte.

      """
    expect run_command("report").stdout.ends_with("0 bytes in 0 blocks became 16 bytes.\n")
    expect run_command("report poem").stdout.contains("became {compressed(poem).size} bytes")
  })
}

test "a report with phases" with scenarios {
  with_tool(() => {
    expect run_command("report --phases") == CommandResult {
      stdout: """
        length                visited     written           bits
        period                                              0.00
        rotation                                            0.00
        framing                                           128.00
        total                       0           0         128.00

        0 bytes in 0 blocks became 16 bytes, with phases.

        """,
    }

    expect run_command("report --phases", input: "A").stdout == """
      length                visited     written           bits
      1                           0           8           8.00
      period                                              0.00
      rotation                                            0.00
      framing                                           248.00
      total                       0           8         256.00

      1 byte in 1 block became 32 bytes, or 256.000 bits a byte, with phases.

      """
    expect run_command("compress poem --phases -b 16 -o packed") == CommandResult {}
    size = saved("packed").size
    expect run_command("report poem --phases -b 16").stdout.contains("became {size} bytes")
  })
}

// Returns the first 233 letters of the Fibonacci word, which has counts to write at long lengths.
fn fibonacci_word() -> Text {
  var word = "a", next = "ab"
  while word.size < 233 { (word, next) = (next, next + word) }
  word
}

// Returns that word's report, given its rows for the lengths past 160.
fn word_report(long_rows: Str) -> CommandResult {
  CommandResult {
    stdout: """
      length                visited     written           bits
      1                           0           1          10.86
      2                           1           1          13.00
      3                           2           2          14.53
      4                           3           3          11.99
      5                           4           3           8.66
      6                           2           0           0.00
      7                           2           1           4.27
      8                           1           1           2.14
      9-15                        7           0           0.00
      16                          1           1           1.00
      17-31                      15           0           0.00
      32                          1           1           1.00
      33-55                      23           0           0.00
      56                          1           1           1.00
      57-95                      39           0           0.00
      96                          1           1           1.00
      97-159                     63           0           0.00
      160                         1           1           1.00
      {long_rows}
      period                                              3.00
      rotation                                           10.87
      framing                                           254.68
      total                    1863          22         344.00

      233 bytes in 1 block became 43 bytes, or 1.476 bits a byte.

      """,
  }
}

test "a report groups the lengths past 256 by default" with scenarios {
  options = each("", "--group-after 256")
  with_tool(() => {
    expect run_command("report {options}", input: fibonacci_word()) == word_report("""
      161-256                    96           0           0.00
      257-512                   256           2           2.00
      513-1024                  512           1           1.00
      1025-1856                 832           2           2.00
      """)
  })
}

test "a report can group after another length, or never" with scenarios {
  with_tool(() => {
    write_file("word", fibonacci_word())
    expect run_command("report word -g 500") == word_report("""
      161-263                   103           0           0.00
      264                         1           1           1.00
      265-431                   167           0           0.00
      432                         1           1           1.00
      433-500                    68           0           0.00
      501-1000                  500           1           1.00
      1001-1856                 856           2           2.00
      """)
    expect run_command("report --group-after never", input: fibonacci_word()) == word_report("""
      161-263                   103           0           0.00
      264                         1           1           1.00
      265-431                   167           0           0.00
      432                         1           1           1.00
      433-703                   271           0           0.00
      704                         1           1           1.00
      705-1143                  439           0           0.00
      1144                        1           1           1.00
      1145-1855                 711           0           0.00
      1856                        1           1           1.00
      """)
  })
}

test "a report of several blocks is grouped by default too" with scenarios {
  with_tool(() => {
    expect run_command("report -b 144", input: fibonacci_word()).stdout == """
      length                visited     written           bits
      1                           0           2          19.64
      2                           2           2          24.00
      3                           4           4          25.05
      4                           6           6          35.48
      5                           8           6           8.64
      6                           4           0           0.00
      7                           4           2           4.00
      8                           2           2           5.17
      9-15                       14           0           0.00
      16                          2           2           2.00
      17-31                      30           0           0.00
      32                          2           2           2.00
      33-55                      46           0           0.00
      56                          2           2           2.00
      57-95                      78           0           0.00
      96                          2           2           2.00
      97-159                    126           0           0.00
      160                         2           2           2.00
      161-256                   192           0           0.00
      257-512                   512           4           4.00
      513-1024                  704           2           2.00
      1025-1144                 120           1           1.00
      period                                              7.58
      rotation                                           19.65
      framing                                           377.79
      total                    1862          41         544.00

      233 bytes in 2 blocks became 68 bytes, or 2.335 bits a byte.

      """
  })
}

test "any other grouping is refused, and the help says which there are" with scenarios {
  grouping = each("all", "0", "-1", "Never", "1K", "9223372036854775808")
  with_tool(() => {
    expect run_command("report -g {grouping}", input: "A")
      == failure(2, "--group-after must be a length of at least 1, or never (see --help)")
    expect run_command("report --help").stdout.contains("or `never` (256 by default)")
  })
}

test "a list, from a file or from standard input" with scenarios {
  with_tool(() => {
    expect run_command("compress -b 4 -o fruit.cse", input: "banana") == CommandResult {}
    listed = CommandResult {
      stdout: """
        block                   bytes      stored    bits a byte
        1                           4          22         44.000
        2                           2          20         80.000

        6 bytes in 2 blocks became 58 bytes, or 77.333 bits a byte.

        """,
    }

    file = saved("fruit.cse")
    expect run_command("list fruit.cse") == listed
    expect run_command("list", input: file) == listed
    expect run_command("list -", input: file) == listed
  })
}

test "a list with phases shows which part compressed well" with scenarios {
  squares = List.filled_by(191, i => "{i * i} ").join("")
  mixed = "a".repeat(1000) + squares + "banana".repeat(50)
  with_tool(() => {
    expect run_command("compress --phases -b 1000 -o mixed.cse", input: mixed) == CommandResult {}
    expect run_command("list mixed.cse") == CommandResult {
      stdout: """
        block                   bytes      stored    bits a byte
        1                        1000          17          0.136
        2                        1000         448          3.584
        3                         300          20          0.533

        2,300 bytes in 3 blocks became 501 bytes, or 1.743 bits a byte, with phases.

        """,
    }
  })
}

test "a list of no blocks has a heading and no rows" with scenarios {
  (phases, ending) = each(("", "."), ("--phases", ", with phases."))
  with_tool(() => {
    expect run_command("compress {phases} -o empty.cse") == CommandResult {}
    expect run_command("list empty.cse") == CommandResult {
      stdout: """
        block                   bytes      stored    bits a byte

        0 bytes in 0 blocks became 16 bytes{ending}

        """,
    }
  })
}

test "list takes one file that it can read, and no option but help" with scenarios {
  with_tool(() => {
    write_file("poem.cse", compressed(poem))
    expect run_command("list missing.cse") == failure(2, "\"missing.cse\": no such file or folder")
    for (arguments, named) in [
      ("poem.cse --phases", "--phases"),
      ("poem.cse -o out", "-o"),
      ("poem.cse -b 4", "-b"),
      ("poem.cse poem.cse", "too many arguments"),
      (".", "folder"),
    ] {
      refused = run_command("list {arguments}")
      expect refused.exit_code == 2 and refused.stdout == "" and refused.stderr.contains(named)
    }

    expect run_command("--help").stdout.contains("list [FILE]")
    expect run_command("list --help").stdout.starts_with("usage: cse list")
  })
}

test "list exits with 1 for damaged input, and has no heading without a row" with scenarios {
  with_tool(() => {
    expect run_command("list poem") == failure(1, "the input wasn't compressed by cse")
    expect run_command("list") == failure(1, "the input wasn't compressed by cse")
    var file = compressed(poem)
    expect run_command("list", input: file[..20]) == failure(1, "the input is cut short")
    file[20] ^= 1
    expect run_command("list", input: file) == failure(1, "block 1 is damaged")
  })
}

test "damaged input exits with 1, and leaves the output file alone" with scenarios {
  with_tool(() => {
    expect run_command("decompress poem") == failure(1, "the input wasn't compressed by cse")
    var file = compressed(poem)
    expect run_command("decompress", input: file[..20]) == failure(1, "the input is cut short")
    file[20] ^= 1
    write_file("damaged", file)
    expect run_command("decompress damaged -o poem") == failure(1, "block 1 is damaged")
    expect read_file("poem") == poem
  })
}

test "a flipped bit is refused even if the stream still spells the same zeros" with scenarios {
  (size, sound, flipped) =
    each((4096, 0x07, 0x17), (1, 0x1f, 0x5f), (3, 0x0f, 0x2f), (5, 0x0f, 0x2f), (16, 0x0f, 0x2f))
  with_tool(() => {
    var file = compressed(List.filled(size, u8(0)))
    expect file[16] == sound
    file[16] = u8(flipped)
    expect run_command("decompress", input: file) == failure(1, "block 1 is damaged")
    expect run_command("list", input: file) == failure(1, "block 1 is damaged")
  })
}

test "a damaged size of a stream is blamed on its own block" with scenarios {
  (command, byte) = (each("list", "decompress"), each(u8(0x4b), u8(0x03), u8(0x42)))
  with_tool(() => {
    var file = compressed(List.filled_by(2000, i => "{i + 1}\n").join(""), "-b 2000")
    expect file[8] == 0x43
    file[8] = byte
    expect run_command(command, input: file) == failure(1, "block 1 is damaged")
  })
}

// Its frames start at 4, 22 and 40, and the one at the end at 58.
const three_blocks = "bMbMbMbMjDjDjDjDjUjUjUjU"

test "a file that's cut short gives its sound blocks first, but only on standard output"
    with scenarios {
  with_tool(() => {
    file = compressed(three_blocks, "-b 8 --phases")
    cut_short = failure(1, "the input is cut short")
    expect run_command("decompress", input: file[..69])
      == CommandResult { ..cut_short, stdout: three_blocks }
    expect run_command("decompress -o poem", input: file[..69]) == cut_short
    expect read_file("poem") == poem
    expect run_command("list", input: file[..55]) == CommandResult {
      ..cut_short,
      stdout: """
        block                   bytes      stored    bits a byte
        1                           8          18         18.000
        2                           8          18         18.000

        """,
    }
  })
}

test "the first damage ends the output, and is the one that's named" with scenarios {
  (changes, number) =
    each(([(37, 0x4d)], 2), ([(8, 0x0e)], 1), ([(26, 0x07)], 2), ([(12, 0x24), (55, 0x3c)], 1))
  with_tool(() => {
    var file = compressed(three_blocks, "-b 8 --phases")
    for (at, byte) in changes { file[at] = u8(byte) }
    expect run_command("decompress", input: file) == CommandResult {
      ..failure(1, "block {number} is damaged"),
      stdout: three_blocks[..8 * (number - 1)],
    }
  })
}

test "a mistake on the command line exits with 2" with scenarios {
  with_tool(() => {
    expect run_command("compress x") == failure(2, "\"x\": no such file or folder")
    expect run_command("compress poem -o ./poem")
      == failure(2, "the output would replace the input")
    for size in ["0", "129M", "big"] {
      refused = run_command("compress poem -b {size}")
      expect refused.exit_code == 2 and refused.stderr.contains("must be a size from 1 to 128M")
    }
  })
}

test "whatever fails, the output file is whole or absent" with scenarios {
  phases = each("", "--phases")
  with_tool(() => check_all_or_nothing("compress poem -o packed {phases}"))
}

const diary = "Nobody else may read this.\n"

fn set_mode(path: Path, mode: Int) {
  main_host().run_function(() => file_details.chmod(path, mode))
}

fn mode_of(path: Path) -> Int? {
  main_host().run_function(() => file_details.metadata(path, follow: true))?.mode
}

fn make_link(at: Path, target: Path) {
  main_host().run_function(() => file_details.make_symlink(target, at))
}

// Runs a scene in which `diary` and its compressed copy, `packed`, both have this mode.
fn with_diary(mode: Int, scene: fn()) {
  scenarios.run(main, autostart: false, files: [("diary", diary)], () => {
    expect run_command("compress -o packed", input: diary) == CommandResult {}
    set_mode("diary", mode)
    set_mode("packed", mode)
    scene()
  })
}

test "a new output is private just if its input is" with scenarios {
  (mode, expected) = each(
    (0o600, 0o600),
    (0o400, 0o600),
    (0o640, 0o600),
    (0o604, 0o600),
    (0o733, 0o600),
    (0o644, 0o644),
    (0o444, 0o644),
    (0o777, 0o644),
  )
  with_diary(mode, () => {
    expect run_command("compress diary -o diary.cse") == CommandResult {}
    expect run_command("decompress packed -o unpacked") == CommandResult {}
    expect mode_of("diary.cse") == expected and mode_of("unpacked") == expected
    expect read_file_bytes("diary.cse") == read_file_bytes("packed")
    expect read_file("unpacked") == diary
    expect run_command("decompress diary.cse") == CommandResult { stdout: diary }
    expect run_command("compress diary --phases -o phased") == CommandResult {}
    expect run_command("decompress phased -o restored") == CommandResult {}
    expect mode_of("phased") == expected and mode_of("restored") == expected
  })
}

test "links lead to a private input and to a new output" with scenarios {
  with_diary(0o600, () => {
    make_link("from", "packed")
    make_link("to", "unpacked")
    expect run_command("decompress from -o to") == CommandResult {}
    expect read_file("unpacked") == diary and mode_of("unpacked") == 0o600
    write_file("unpacked", poem)
    expect run_command("decompress from -o to") == CommandResult {}
    expect read_file("unpacked") == diary
  })
}

test "an output that exists keeps its permissions" with scenarios {
  (input_mode, output_mode) = (each(0o600, 0o644), each(0o600, 0o664))
  with_diary(input_mode, () => {
    write_file("old", poem)
    set_mode("old", output_mode)
    expect run_command("decompress packed -o old") == CommandResult {}
    expect read_file("old") == diary and mode_of("old") == output_mode
  })
}

test "an output can go in a folder that can't be listed" with scenarios {
  mode = each(0o600, 0o644)
  with_diary(mode, () => {
    write_file("drop/other", poem)
    set_mode("drop", 0o300)
    expect run_command("decompress packed -o drop/unpacked") == CommandResult {}
    expect mode_of("drop/unpacked") == mode
  })
}

test "a private input is refused the same outputs as any other" with scenarios {
  (mode, output) =
    (each(0o600, 0o644), each("diary", "diary/x", "no/x", "no/", ".", "/dev/nothing"))
  with_diary(mode, () => expect run_command("compress diary -o {output}").exit_code == 2)
}

test "whatever fails, a private output is whole or absent" with scenarios {
  with_diary(0o600, () => check_all_or_nothing("compress diary -o diary.cse"))
}

test "whatever fails, nobody else can read a file that's left" with scenarios {
  command = each("compress diary", "compress diary --phases", "decompress packed")
  with_diary(0o600, () => {
    // Or else a power cut would undo the inputs' own modes.
    main_host().run_function(() => io.sync_tree("."))
    simulate(() => { _ = run_command("{command} -o new") })
    entries = main_host().run_function(() => io.list("."))
    for entry in entries {
      if entry.stat.kind is :file { expect mode_of("./{entry.name}") == 0o600 }
    }
  })
}

// Runs a command, and calls `meanwhile` just before one of its file operations. Returns none if it
// has fewer.
fn interrupt<T>(command: Str, operation: Int, meanwhile: concurrent fn() -> T) -> T? {
  (run, answer) =
    sim.pause_at_file_operation(operation, 1m, () => run_command(command), _ => meanwhile())
  expect run == CommandResult {}
  answer
}

// With no mode, there's no output.
fn set_output(mode: Int?) {
  bits = mode else return main_host().run_function(() => io.remove("out"))
  if mode_of("out") is none { write_file("out", poem) }
  set_mode("out", bits)
}

fn has_partial_file() -> Bool {
  names = main_host().run_function(() => io.list_names("."))
  names.any(name => name.starts_with("."))
}

// Runs a command that writes `out`, and calls `change` as soon as there's a partial file.
fn run_while(command: Str, set_up: fn(), change: concurrent fn()) {
  for operation in 1..100 {
    set_up()
    was_changed = interrupt(command, operation, () => {
      if has_partial_file() { change() }
      has_partial_file()
    })

    if was_changed == true { return }
  }

  panic("there was never a partial file")
}

test "an output that's made private or removed during a run ends up private" with scenarios {
  (command, later) = (each("compress diary", "decompress packed"), each(0o600, none))
  with_diary(0o600, () => {
    run_while("{command} -o out", () => set_output(0o644), () => set_output(later))
    expect mode_of("out") == 0o600
  })
}

type Mode = Int where 0 <= it <= 0o777

// No program can look at a file and replace it in one step. Replacing takes this many operations.
const operations_to_replace = 1

test "whenever an output changes, the finished file has only what both it and the change allow" (
  first: Mode?,
  later: Mode?,
) with scenarios {
  is_private = each(false, true)
  at_first = first.map(mode => mode | 0o600)
  as_new = if is_private { 0o600 } else { 0o644 }
  allowed = later else if is_private { 0o600 } else { 0o777 }
  with_diary(as_new, () => {
    var modes = List<Int?>()
    for operation in 1..100 {
      set_output(none)
      set_output(at_first)
      is_writing = interrupt("decompress packed -o out", operation, () => {
        if has_partial_file() { set_output(later) }
        has_partial_file()
      }) else break

      if is_writing { modes.push(mode_of("out")) }
    }

    expect modes.size > operations_to_replace
    for mode in modes[..modes.size - operations_to_replace] {
      expect mode == (at_first else as_new) & allowed
    }
  })
}

test "a link that's changed during a run doesn't hide what the output lacks" with scenarios {
  (input_mode, change) = each((0o600, "removed"), (0o644, "restricted"), (0o644, "replaced"))
  with_diary(input_mode, () => {
    write_file("secret", poem)
    set_mode("secret", 0o600)
    run_while(
      "decompress packed -o out",
      () => {
        write_file("target", poem)
        set_output(none)
        make_link("out", "target")
      },
      () => {
        set_output(none)
        if change == "restricted" { set_mode("target", 0o600) }
        if change == "replaced" { make_link("out", "secret") }
      },
    )

    expect read_file("target") == diary and mode_of("target") == 0o600
  })
}

test "an output's old owner and group don't get it back" with scenarios {
  (mode, expected) = each((0o640, 0o600), (0o664, 0o644), (0o604, 0o600))
  with_diary(0o600, () => {
    run_while(
      "decompress packed -o out",
      () => {
        set_output(none)
        set_output(mode)
        main_host().run_function(() => file_details.chown("out", 7, 7))
      },
      () => main_host().run_function(() => file_details.chown("out", 0, 0)),
    )

    found = main_host().run_function(() => file_details.metadata("out", follow: true))
    expect found?.user == 0 and found?.mode == expected
  })
}

test "a power cut after the run doesn't make the output public again" with scenarios {
  seed = each(0..10)
  with_diary(0o600, () => {
    run_while("decompress packed -o out", () => set_output(0o644), () => set_output(0o600))
    main_host().edit_disk(disk => disk.restart(seed))
    expect read_file("out") == diary and mode_of("out") == 0o600
  })
}

test "a private input can be saved on a disk that keeps no modes" with scenarios {
  with_diary(0o600, () => {
    main_host().edit_disk(disk => { disk.fixed_mode = 0o750 })
    expect run_command("decompress packed -o out") == CommandResult {}
    expect read_file("out") == diary and mode_of("out") == 0o750
  })
}

test "an input that's moved to the output's name during a run isn't replaced" with scenarios {
  (command, input) = each(("compress", "diary"), ("decompress", "packed"))
  with_diary(0o644, () => {
    before = read_file_bytes(input)
    for operation in 1..100 {
      (run, was_moved) = sim.pause_at_file_operation(
        operation,
        1m,
        () => run_command("{command} {input} -o out"),
        _ => has_partial_file() and main_host().run_function(() => {
          io.rename("./{input}", "out")
          true
        }),
      )

      if was_moved == true {
        expect run == failure(2, "the output would replace the input")
        break
      }
    }

    expect read_file_bytes("out") == before
  })
}
