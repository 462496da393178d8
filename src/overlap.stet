// Keeps a run from changing its own input. With no path, an input or an output is a standard
// stream.
import file_trees
import io

pub data WouldOverwriteInput {}

// Whether the input is a regular file, and a path leads to it.
fn is_at(input: io.Stat?, path: Path) -> Bool {
  file = input else return false
  file.kind is :file and io.stat(path) is some(found) and found.is_same_file(file)
}

// `input` is what the input was before the run. If it's still so, it must not be at the output's
// name. Its identity alone won't do, since a removed file's can be used again.
pub fn refuse_if_moved(input: io.Stat?, output: Path?) {
  if output is some(to) and input?.kind is :file and io.stat(to) == input {
    fail WouldOverwriteInput {}
  }
}

// Returns what the input is, unless the output is that too.
pub fn refuse_if_same(input: Path?, output: Path?) -> io.Stat? {
  // Two names are refused whatever they lead to.
  if input is some(from) and output is some(to) and io.is_same_file(from, to) {
    fail WouldOverwriteInput {}
  }

  stat = io.stat(input else "/dev/stdin")
  if is_at(stat, output else "/dev/stdout") { fail WouldOverwriteInput {} }
  stat
}

pub fn is_standard_error(input: Path?) -> Bool {
  is_at(io.stat(input else "/dev/stdin"), "/dev/stderr")
}

// A save removes the partial file that an earlier run left, unless a lock says that it's in use. If
// the input is one, this takes that lock until its result is dropped.
pub fn keep_if_partial(input: Path?) -> io.File? {
  path: Path = input else "/dev/stdin"

  // If its name can't be found, it isn't in the output's folder.
  real_path = io.real_path(path) catch _ { return none }
  if not file_trees.is_unfinished(real_path.cut_last('/').1 else "") { return none }
  file = io.open(path)
  if Disk.lock(file.handle, 1 << 62, 1, :shared) is :failed(reason)
      and reason is not :busy | :unsupported {
    fail file.error(reason)
  }

  file
}
