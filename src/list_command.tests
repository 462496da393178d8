// Runs `cse list` on a simulated machine. Lists of damaged files are in damage.tests.
import server/scenarios { CommandResult, run_command, write_file }
import ./main { compressed, failure, poem, saved, with_tool }

test "a list, from a file or from standard input" with scenarios {
  with_tool(() => {
    expect run_command("compress -b 4 -o fruit.cse", input: "banana") == CommandResult {}
    listed = CommandResult {
      stdout: """
        block                   bytes      stored    bits a byte
        1                           4          22         44.000
        2                           2          20         80.000

        6 bytes in 2 blocks became 58 bytes, or 77.333 bits a byte.

        """,
    }

    file = saved("fruit.cse")
    expect run_command("list fruit.cse") == listed
    expect run_command("list", input: file) == listed
    expect run_command("list -", input: file) == listed
  })
}

test "a list with phases shows which part compressed well" with scenarios {
  squares = List.filled_by(191, i => "{i * i} ").join("")
  mixed = "a".repeat(1000) + squares + "banana".repeat(50)
  with_tool(() => {
    expect run_command("compress --phases -b 1000 -o mixed.cse", input: mixed) == CommandResult {}
    expect run_command("list mixed.cse") == CommandResult {
      stdout: """
        block                   bytes      stored    bits a byte
        1                        1000          17          0.136
        2                        1000         448          3.584
        3                         300          20          0.533

        2,300 bytes in 3 blocks became 501 bytes, or 1.743 bits a byte, with phases.

        """,
    }
  })
}

test "a list of no blocks has a heading and no rows" with scenarios {
  (phases, ending) = each(("", "."), ("--phases", ", with phases."))
  with_tool(() => {
    expect run_command("compress {phases} -o empty.cse") == CommandResult {}
    expect run_command("list empty.cse") == CommandResult {
      stdout: """
        block                   bytes      stored    bits a byte

        0 bytes in 0 blocks became 16 bytes{ending}

        """,
    }
  })
}

test "list takes one file that it can read, and no option but help" with scenarios {
  with_tool(() => {
    write_file("poem.cse", compressed(poem))
    expect run_command("list missing.cse") == failure(2, "\"missing.cse\": no such file or folder")
    for (arguments, named) in [
      ("poem.cse --phases", "--phases"),
      ("poem.cse -o out", "-o"),
      ("poem.cse -b 4", "-b"),
      ("poem.cse poem.cse", "too many arguments"),
      (".", "folder"),
    ] {
      refused = run_command("list {arguments}")
      expect refused.exit_code == 2 and refused.stdout == "" and refused.stderr.contains(named)
    }

    expect run_command("--help").stdout.contains("list [FILE]")
    expect run_command("list --help").stdout.starts_with("usage: cse list")
  })
}
