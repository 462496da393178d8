// Checks the files that the commands save on a simulated machine, and their permissions.
import sim
import server/scenarios {
  CommandResult, check_all_or_nothing, main_host, read_file, read_file_bytes, run_command,
  write_file,
}
import ./main { compressed, failure, poem, with_files, with_tool }

test "whatever fails, the output file is whole or absent" with scenarios {
  phases = each("", "--phases")
  with_tool(() => check_all_or_nothing("compress poem -o packed {phases}"))
}

const diary = "Nobody else may read this.\n"

fn set_mode(path: Path, mode: Int) {
  main_host().run_function(() => file_details.chmod(path, mode))
}

fn mode_of(path: Path) -> Int? {
  main_host().run_function(() => file_details.metadata(path, follow: true))?.mode
}

fn make_link(at: Path, target: Path) {
  main_host().run_function(() => file_details.make_symlink(target, at))
}

// Runs a scene in which `diary` and its compressed copy, `packed`, both have this mode.
fn with_diary(mode: Int, scene: fn()) {
  with_files([("diary", diary)], () => {
    _ = compressed(diary)
    set_mode("diary", mode)
    set_mode("packed", mode)
    scene()
  })
}

test "a new output is private just if its input is" with scenarios {
  (mode, expected) = each(
    (0o600, 0o600),
    (0o400, 0o600),
    (0o640, 0o600),
    (0o604, 0o600),
    (0o733, 0o600),
    (0o644, 0o644),
    (0o444, 0o644),
    (0o777, 0o644),
  )
  with_diary(mode, () => {
    expect run_command("compress diary -o diary.cse") == CommandResult {}
    expect run_command("decompress packed -o unpacked") == CommandResult {}
    expect mode_of("diary.cse") == expected and mode_of("unpacked") == expected
    expect read_file_bytes("diary.cse") == read_file_bytes("packed")
    expect read_file("unpacked") == diary
    expect run_command("decompress diary.cse") == CommandResult { stdout: diary }
    expect run_command("compress diary --phases -o phased") == CommandResult {}
    expect run_command("decompress phased -o restored") == CommandResult {}
    expect mode_of("phased") == expected and mode_of("restored") == expected
  })
}

test "links lead to a private input and to a new output" with scenarios {
  with_diary(0o600, () => {
    make_link("from", "packed")
    make_link("to", "unpacked")
    expect run_command("decompress from -o to") == CommandResult {}
    expect read_file("unpacked") == diary and mode_of("unpacked") == 0o600
    write_file("unpacked", poem)
    expect run_command("decompress from -o to") == CommandResult {}
    expect read_file("unpacked") == diary
  })
}

test "an output that exists keeps its permissions" with scenarios {
  (input_mode, output_mode) = (each(0o600, 0o644), each(0o600, 0o664))
  with_diary(input_mode, () => {
    write_file("old", poem)
    set_mode("old", output_mode)
    expect run_command("decompress packed -o old") == CommandResult {}
    expect read_file("old") == diary and mode_of("old") == output_mode
  })
}

test "an output can go in a folder that can't be listed" with scenarios {
  mode = each(0o600, 0o644)
  with_diary(mode, () => {
    write_file("drop/other", poem)
    set_mode("drop", 0o300)
    expect run_command("decompress packed -o drop/unpacked") == CommandResult {}
    expect mode_of("drop/unpacked") == mode
  })
}

test "a private input is refused the same outputs as any other" with scenarios {
  (mode, output) =
    (each(0o600, 0o644), each("diary", "diary/x", "no/x", "no/", ".", "/dev/nothing"))
  with_diary(mode, () => expect run_command("compress diary -o {output}").exit_code == 2)
}

test "whatever fails, a private output is whole or absent" with scenarios {
  with_diary(0o600, () => check_all_or_nothing("compress diary -o diary.cse"))
}

test "whatever fails, nobody else can read a file that's left" with scenarios {
  command = each("compress diary", "compress diary --phases", "decompress packed")
  with_diary(0o600, () => {
    // Or else a power cut would undo the inputs' own modes.
    main_host().run_function(() => io.sync_tree("."))
    simulate(() => { _ = run_command("{command} -o new") })
    entries = main_host().run_function(() => io.list("."))
    for entry in entries {
      if entry.stat.kind is :file { expect mode_of("./{entry.name}") == 0o600 }
    }
  })
}

// Runs a command, and calls `meanwhile` just before one of its file operations. Returns none if it
// has fewer.
fn interrupt<T>(command: Str, operation: Int, meanwhile: concurrent fn() -> T) -> T? {
  (run, answer) =
    sim.pause_at_file_operation(operation, 1m, () => run_command(command), _ => meanwhile())
  expect run == CommandResult {}
  answer
}

// With no mode, there's no output.
fn set_output(mode: Int?) {
  bits = mode else return main_host().run_function(() => io.remove("out"))
  if mode_of("out") is none { write_file("out", poem) }
  set_mode("out", bits)
}

fn has_partial_file() -> Bool {
  names = main_host().run_function(() => io.list_names("."))
  names.any(name => name.starts_with("."))
}

// Runs a command that writes `out`, and calls `change` as soon as there's a partial file.
fn run_while(command: Str, set_up: fn(), change: concurrent fn()) {
  for operation in 1..100 {
    set_up()
    was_changed = interrupt(command, operation, () => {
      if has_partial_file() { change() }
      has_partial_file()
    })

    if was_changed == true { return }
  }

  panic("there was never a partial file")
}

test "an output that's made private or removed during a run ends up private" with scenarios {
  (command, later) = (each("compress diary", "decompress packed"), each(0o600, none))
  with_diary(0o600, () => {
    run_while("{command} -o out", () => set_output(0o644), () => set_output(later))
    expect mode_of("out") == 0o600
  })
}

type Mode = Int where 0 <= it <= 0o777

// No program can look at a file and replace it in one step. Replacing takes this many operations.
const operations_to_replace = 1

test "whenever an output changes, the finished file has only what both it and the change allow" (
  first: Mode?,
  later: Mode?,
) with scenarios {
  is_private = each(false, true)
  at_first = first.map(mode => mode | 0o600)
  as_new = if is_private { 0o600 } else { 0o644 }
  allowed = later else if is_private { 0o600 } else { 0o777 }
  with_diary(as_new, () => {
    var modes = List<Int?>()
    for operation in 1..100 {
      set_output(none)
      set_output(at_first)
      is_writing = interrupt("decompress packed -o out", operation, () => {
        if has_partial_file() { set_output(later) }
        has_partial_file()
      }) else break

      if is_writing { modes.push(mode_of("out")) }
    }

    expect modes.size > operations_to_replace
    for mode in modes[..modes.size - operations_to_replace] {
      expect mode == (at_first else as_new) & allowed
    }
  })
}

test "a link that's changed during a run doesn't hide what the output lacks" with scenarios {
  (input_mode, change) = each((0o600, "removed"), (0o644, "restricted"), (0o644, "replaced"))
  with_diary(input_mode, () => {
    write_file("secret", poem)
    set_mode("secret", 0o600)
    run_while(
      "decompress packed -o out",
      () => {
        write_file("target", poem)
        set_output(none)
        make_link("out", "target")
      },
      () => {
        set_output(none)
        if change == "restricted" { set_mode("target", 0o600) }
        if change == "replaced" { make_link("out", "secret") }
      },
    )

    expect read_file("target") == diary and mode_of("target") == 0o600
  })
}

test "an output's old owner and group don't get it back" with scenarios {
  (mode, expected) = each((0o640, 0o600), (0o664, 0o644), (0o604, 0o600))
  with_diary(0o600, () => {
    run_while(
      "decompress packed -o out",
      () => {
        set_output(none)
        set_output(mode)
        main_host().run_function(() => file_details.chown("out", 7, 7))
      },
      () => main_host().run_function(() => file_details.chown("out", 0, 0)),
    )

    found = main_host().run_function(() => file_details.metadata("out", follow: true))
    expect found?.user == 0 and found?.mode == expected
  })
}

test "a power cut after the run doesn't make the output public again" with scenarios {
  seed = each(0..10)
  with_diary(0o600, () => {
    run_while("decompress packed -o out", () => set_output(0o644), () => set_output(0o600))
    main_host().edit_disk(disk => disk.restart(seed))
    expect read_file("out") == diary and mode_of("out") == 0o600
  })
}

test "a private input can be saved on a disk that keeps no modes" with scenarios {
  with_diary(0o600, () => {
    main_host().edit_disk(disk => { disk.fixed_mode = 0o750 })
    expect run_command("decompress packed -o out") == CommandResult {}
    expect read_file("out") == diary and mode_of("out") == 0o750
  })
}

test "an input that's moved to the output's name during a run isn't replaced" with scenarios {
  (command, input) = each(("compress", "diary"), ("decompress", "packed"))
  with_diary(0o644, () => {
    before = read_file_bytes(input)
    for operation in 1..100 {
      (run, was_moved) = sim.pause_at_file_operation(
        operation,
        1m,
        () => run_command("{command} {input} -o out"),
        _ => has_partial_file() and main_host().run_function(() => {
          io.rename("./{input}", "out")
          true
        }),
      )

      if was_moved == true {
        expect run == failure(2, "the output would replace the input")
        break
      }
    }

    expect read_file_bytes("out") == before
  })
}
