// Runs `cse report` on a simulated machine.
import server/scenarios { CommandResult, run_command, write_file }
import ./main { compressed, failure, poem, saved, with_tool }

test "a report" with scenarios {
  grouping = each("1", "never")
  with_tool(() => {
    expect run_command("report -g {grouping}", input: "UU").stdout == """
      length                visited     written           bits
      1                           0           0           0.00
      2                           1           1           1.00
      period                                              2.32
      rotation                                            1.00
      framing                                           251.68
      total                       1           1         256.00

      2 bytes in 1 block became 32 bytes, or 128.000 bits a byte.

      """
    expect run_command("report").stdout.ends_with("0 bytes in 0 blocks became 16 bytes.\n")
    expect run_command("report poem").stdout.contains("became {compressed(poem).size} bytes")
  })
}

test "a report with phases" with scenarios {
  with_tool(() => {
    expect run_command("report --phases") == CommandResult {
      stdout: """
        length                visited     written           bits
        period                                              0.00
        rotation                                            0.00
        framing                                           128.00
        total                       0           0         128.00

        0 bytes in 0 blocks became 16 bytes, with phases.

        """,
    }

    expect run_command("report --phases", input: "A").stdout == """
      length                visited     written           bits
      1                           0           8           8.00
      period                                              0.00
      rotation                                            0.00
      framing                                           248.00
      total                       0           8         256.00

      1 byte in 1 block became 32 bytes, or 256.000 bits a byte, with phases.

      """
    expect run_command("compress poem --phases -b 16 -o packed") == CommandResult {}
    size = saved("packed").size
    expect run_command("report poem --phases -b 16").stdout.contains("became {size} bytes")
  })
}

test "a report with phases adds up all eight in a row, and lengths that write nothing share one"
    with scenarios {
  with_tool(() => {
    expect run_command("report --phases", input: "AB") == CommandResult {
      stdout: """
        length                visited     written           bits
        1                           0           8          12.68
        2                           2           1           1.00
        3-7                         5           0           0.00
        8                           1           1           2.58
        period                                              1.00
        rotation                                            1.00
        framing                                           253.74
        total                       8          10         272.00

        2 bytes in 1 block became 34 bytes, or 136.000 bits a byte, with phases.

        """,
    }
  })
}

// Returns the first 233 letters of the Fibonacci word, which has counts to write at long lengths.
fn fibonacci_word() -> Text {
  var word = "a", next = "ab"
  while word.size < 233 { (word, next) = (next, next + word) }
  word
}

// Returns that word's report, given its rows for the lengths past 160.
fn word_report(long_rows: Str) -> CommandResult {
  CommandResult {
    stdout: """
      length                visited     written           bits
      1                           0           1          10.86
      2                           1           1          13.00
      3                           2           2          14.53
      4                           3           3          11.99
      5                           4           3           8.66
      6                           2           0           0.00
      7                           2           1           4.27
      8                           1           1           2.14
      9-15                        7           0           0.00
      16                          1           1           1.00
      17-31                      15           0           0.00
      32                          1           1           1.00
      33-55                      23           0           0.00
      56                          1           1           1.00
      57-95                      39           0           0.00
      96                          1           1           1.00
      97-159                     63           0           0.00
      160                         1           1           1.00
      {long_rows}
      period                                              3.00
      rotation                                           10.87
      framing                                           254.68
      total                    1863          22         344.00

      233 bytes in 1 block became 43 bytes, or 1.476 bits a byte.

      """,
  }
}

test "a report groups the lengths past 256 by default" with scenarios {
  options = each("", "--group-after 256")
  with_tool(() => {
    expect run_command("report {options}", input: fibonacci_word()) == word_report("""
      161-256                    96           0           0.00
      257-512                   256           2           2.00
      513-1024                  512           1           1.00
      1025-1856                 832           2           2.00
      """)
  })
}

test "a report can group after another length, or never" with scenarios {
  with_tool(() => {
    write_file("word", fibonacci_word())
    expect run_command("report word -g 500") == word_report("""
      161-263                   103           0           0.00
      264                         1           1           1.00
      265-431                   167           0           0.00
      432                         1           1           1.00
      433-500                    68           0           0.00
      501-1000                  500           1           1.00
      1001-1856                 856           2           2.00
      """)
    expect run_command("report --group-after never", input: fibonacci_word()) == word_report("""
      161-263                   103           0           0.00
      264                         1           1           1.00
      265-431                   167           0           0.00
      432                         1           1           1.00
      433-703                   271           0           0.00
      704                         1           1           1.00
      705-1143                  439           0           0.00
      1144                        1           1           1.00
      1145-1855                 711           0           0.00
      1856                        1           1           1.00
      """)
  })
}

test "a report of several blocks is grouped by default too" with scenarios {
  with_tool(() => {
    expect run_command("report -b 144", input: fibonacci_word()).stdout == """
      length                visited     written           bits
      1                           0           2          19.64
      2                           2           2          24.00
      3                           4           4          25.05
      4                           6           6          35.48
      5                           8           6           8.64
      6                           4           0           0.00
      7                           4           2           4.00
      8                           2           2           5.17
      9-15                       14           0           0.00
      16                          2           2           2.00
      17-31                      30           0           0.00
      32                          2           2           2.00
      33-55                      46           0           0.00
      56                          2           2           2.00
      57-95                      78           0           0.00
      96                          2           2           2.00
      97-159                    126           0           0.00
      160                         2           2           2.00
      161-256                   192           0           0.00
      257-512                   512           4           4.00
      513-1024                  704           2           2.00
      1025-1144                 120           1           1.00
      period                                              7.58
      rotation                                           19.65
      framing                                           377.79
      total                    1862          41         544.00

      233 bytes in 2 blocks became 68 bytes, or 2.335 bits a byte.

      """
  })
}

test "any other grouping is refused, and the help says which there are" with scenarios {
  grouping = each("all", "0", "-1", "Never", "1K", "9223372036854775808")
  with_tool(() => {
    expect run_command("report -g {grouping}", input: "A")
      == failure(2, "--group-after must be a length of at least 1, or never (see --help)")
    expect run_command("report --help").stdout.contains("or `never` (256 by default)")
  })
}
