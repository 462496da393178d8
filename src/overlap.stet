// Keeps a run from changing its own input. With no path, an input or an output is a standard
// stream.
import file_trees
import io

pub data WouldOverwriteInput {}

// A run keeps this until its output is saved.
pub type Protection {
  input: io.Stat?,  // as it was before the run
  output: Path?,
  locked_partial: io.File?,  // dropping this ends its lock
}

// Fails if the output is the input.
pub fn Protection.new(from: Path?, to: Path?) -> Protection {
  // Two names are refused whatever they lead to.
  if from is some(one) and to is some(other) and io.is_same_file(one, other) {
    fail WouldOverwriteInput {}
  }

  path: Path = from else "/dev/stdin"
  input = io.stat(path)
  if is_at(input, to else "/dev/stdout") { fail WouldOverwriteInput {} }
  Protection { input, output: to, locked_partial: lock_if_partial(path) }
}

// Fails if the input is as it was, but is now at the output's name. Its identity alone won't do,
// since a removed file's can be used again.
pub fn Protection.refuse_if_moved(self) {
  if @output is some(to) and @input?.kind is :file and io.stat(to) == @input {
    fail WouldOverwriteInput {}
  }
}

pub fn is_standard_error(input: Path?) -> Bool {
  is_at(io.stat(input else "/dev/stdin"), "/dev/stderr")
}

// Whether the input is a regular file, and a path leads to it.
fn is_at(input: io.Stat?, path: Path) -> Bool {
  file = input else return false
  file.kind is :file and io.stat(path) is some(found) and found.is_same_file(file)
}

// Stet's own saves lock this byte of their partial files, to say that they're in use. It's the last
// at which a lock can start, and far past any data. Stet's manuals don't promise that, so
// test/input.sh checks that it works.
const in_use_byte = 1 << 62

// A save removes the partial file that an earlier run left, unless it's in use. If the input is
// one, this marks it so until the result is dropped.
fn lock_if_partial(path: Path) -> io.File? {
  // If its name can't be found, it isn't in the output's folder.
  real_path = io.real_path(path) catch _ { return none }
  if not file_trees.is_unfinished(real_path.cut_last('/').1 else "") { return none }
  file = io.open(path)
  if Disk.lock(file.handle, in_use_byte, 1, :shared) is :failed(reason)
      and reason is not :busy | :unsupported {
    fail file.error(reason)
  }

  file
}
