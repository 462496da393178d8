// The command line. It opens the files for a report or a list, and saving.stet opens the others.
import cli
import cores
import io
import settings
import ./block { Counting }
import ./circle { BlockSize, margin }
import ./listing
import ./overlap
import ./reader
import ./report
import ./saving
import ./writer

// Compresses data by counting its bit patterns. With no FILE, it reads standard input.
type Command =
  | compress(file: cli.FileOrDash?, Compress)  // compress a file
  | decompress(file: cli.FileOrDash?, Decompress)  // restore a compressed file
  | report(file: cli.FileOrDash?, Report)  // show the bits that compressing spends at each length
  | list(file: cli.FileOrDash?)  // check a compressed file, and show the sizes of its blocks

data Compress {
  output: cli.FileOrDash?,                  // write to this file instead of standard output
  block_size: BlockOption = default_block,  // bytes in a block, from 1 to 128M
  phases: Bool,                             // count patterns apart at each place in a byte
}

data Decompress {
  output: cli.FileOrDash?,  // write to this file instead of standard output
}

data Report {
  block_size: BlockOption = default_block,   // bytes in a block, from 1 to 128M
  group_after: GroupOption = default_group,  // add up longer lengths in doubling ranges, or `never`
  phases: Bool,                              // count patterns apart at each place in a byte
}

Command is cli.Cli

Compress is cli.Cli {
  output as "-o --output FILE", block_size as "-b --block-size SIZE"
}

Decompress is cli.Cli { output as "-o --output FILE" }

Report is cli.Cli {
  block_size as "-b --block-size SIZE", group_after as "-g --group-after LENGTH"
}

data BlockOption { bytes: BlockSize }

const default_block = BlockOption { bytes: 1 << 20 }

BlockOption is Shown {
  fn text(self) -> Text { "{@bytes}" }
}

BlockOption is FromText {
  misfit = "must be a size from 1 to 128M"

  fn read(text: Str) -> BlockOption? {
    BlockOption { bytes: try BlockSize.of(try settings.SizeBase.binary.parse_size(text)) }
  }
}

// With no length, a report is never grouped.
data GroupOption { length: report.Length? }

const default_group = GroupOption { length: 256 }

GroupOption is Shown {
  fn text(self) -> Text {
    if @length is some(length) { "{length}" } else { "never" }
  }
}

GroupOption is FromText {
  misfit = "must be a length of at least 1, or never"

  fn read(text: Str) -> GroupOption? {
    if text == "never" { return GroupOption { length: none } }
    GroupOption { length: try report.Length.of(try text.to_int()) }
  }
}

fn counting(has_phases: Bool) -> Counting {
  if has_phases { :with_phases } else { :without_phases }
}

// Returns the next `size` bytes, or all that are left.
fn read_up_to(edit input: io.Reader, size: Size) -> List<u8> {
  // The size may come from a damaged file, so memory is only taken for bytes that exist. A block
  // gets room for its circle's margins too.
  var bytes = List<u8>()
  if input.size() is some(total) {
    bytes.reserve_exact(min(size, max(total - input.position(), 0)) + 2 * margin)
  }

  while bytes.size < size and input.fill(1) > 0 {
    before = bytes.size
    bytes.extend(input.buffered().first_items(size - before))
    input.skip(bytes.size - before)
  }

  bytes
}

fn list(file: Path?) {
  // No file is made or changed.
  claim never uses files except [files.read]

  var input = io.reader_or_stdin(file)
  io.with_stdout(write => listing.print(size => read_up_to(edit input, size), write))
}

// allow(unused-provider): the input isn't meant to be read through the output's disk.
fn run(command: Command) {
  match command {
    :compress(file, Compress { output, block_size, phases }) => saving.convert(
      file?.path(),
      output?.path(),
      (take input, write) => {
        writer.compress(block_size.bytes, counting(phases), input, read_up_to, write)
      },
    )
    :decompress(file, Decompress { output }) => saving.convert(
      file?.path(),
      output?.path(),
      (take opened, write) => {
        var input = opened
        reader.decompress(size => read_up_to(edit input, size), write)
      },
    )
    :report(file, options) => {
      input = io.reader_or_stdin(file?.path())
      group_after = options.group_after.length
      costs = report.measure(
        options.block_size.bytes,
        counting(options.phases),
        group_after,
        input,
        read_up_to,
      )
      io.with_stdout(write => costs.print(write))
    }
    :list(file) => list(file?.path())
  }
}

// Prints why a command failed, unless that would change the input of a command that must not.
fn complain(command: Command, code: u8, message: LogLine) -> u8 {
  :compress(file, _) | :decompress(file, _) = command else return io.report(code, message)
  is_silent = overlap.is_standard_error(file?.path()) catch _ { false }
  if is_silent { code } else { io.report(code, message) }
}

fn main() -> u8 {
  // Sorting and spelling jump about in memory.
  cores.use_huge_pages()
  command = cli.read<Command>("cse") catch e { return cli.report(e) }
  run(command) catch e {
    return match e {
      reader.Damaged(damage) => complain(command, 1, "cse: {damage}")
      overlap.WouldOverwriteInput(_) =>
        complain(command, 2, "cse: the output would replace the input")
      io.Error(reason) => complain(command, 2, "cse: {reason}")
    }
  }

  0
}
