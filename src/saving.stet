// Writes a command's output safely:
//
// - The input is never changed. overlap.stet says when it would be.
// - A file is replaced whole or not at all, with the permissions that privacy.stet allows.
// - A stream gets all that was written, even if the command then fails.
import file_details
import io
import system { At, FileAccess, OpenFile, OpenMode, Overwrite }
import ./overlap { Protection }
import ./privacy

// Has `work` read the input and write the output. With no path, either is a standard stream.
pub fn convert<E>(
  from: Path?,
  to: Path?,
  work: fn(take io.Reader, fn([u8]) fails io.Error) fails E | io.Error,
) {
  protection = Protection.new(from, to)
  var input = Input.open(from)
  save(to, input.is_private, write => {
    work(input.hand_over(), write)
    protection.refuse_if_moved()
  })
}

// A reader stops at the size that its file had when it was made. So it's made before the output is
// opened, which for a named pipe can be a long wait.
type Input { reader: io.Reader?, is_private: Bool }

fn Input.open(path: Path?) -> Input {
  from = path else return Input { reader: io.stdin(), is_private: false }

  // The open file is asked for its mode, since its name may lead to another by now.
  file = io.open(from)
  is_private = privacy.is_private(file_details.metadata_of(file))
  Input { reader: file.into_reader(), is_private }
}

// The cores that compress have to own the reader, but the closure that a save calls can't own
// anything. So it takes the reader from here.
fn Input.hand_over(edit self) -> io.Reader {
  @reader.take() else panic("the output is only filled once")
}

// What a save has found its output to be.
port Saving {
  has_opened_stream() -> Bool
}

// Saves what `fill` writes, or prints it if there's no output. If `fill` fails, a file is left as
// it was, but a stream gets all that was written.
fn save<E: Owned>(output: Path?, is_private: Bool, fill: fn(fn([u8]) fails io.Error) fails E) {
  var failure: E? = none
  with Fs, Disk, Saving = OutputDisk { output, is_private } {
    io.save_or_print(output, write => fill(write) catch reason {
      // Failing here drops what's buffered for a stream that has a name.
      if not Saving.has_opened_stream() { fail reason }
      failure = reason
    })
  }

  if take failure is some(reason) { fail reason }
}

// The disk that an output is saved to. A save writes a hidden draft, which it then renames. If the
// draft replaces a file, it takes that file's permissions, and if not, this chooses its mode. Just
// before the rename, this narrows them. It also notices an output that's a stream, which has no
// draft.
//
// `io.save_or_print` takes no mode, and the other ways fall short. A folder's default ACL overrides
// a umask, a chmod comes too late, and `io.Folder.save_with` fails in a folder that can't be
// listed.
data OutputDisk { output: Path?, is_private: Bool, places: List<At> = [], is_stream: Bool = false }

OutputDisk is Disk {
  fn draft(
    edit self,
    folder: OpenFile,
    name: [u8],
    overwrite: Overwrite,
    mode: Int?,
  ) -> Disk.draft {
    // These are one file, unless a link is changed during the run.
    @places = [folder.entry(name)]
    if @output is some(path) { @places.push(:path(path)) }
    Disk.draft(folder, name, overwrite, privacy.new_mode(mode, @is_private))
  }

  fn publish(self, draft: OpenFile, even_if_canceled: Bool, stays_open: Bool) -> Disk.publish {
    privacy.narrow(draft, @places, @is_private) catch reason { return :failed(reason) }
    Disk.publish(draft, even_if_canceled, stays_open)
  }

  fn open(edit self, at: At, mode: OpenMode, access: FileAccess) -> Disk.open {
    opened = Disk.open(at, mode, access)
    if mode is :to_stream and opened is :ok(_) { @is_stream = true }
    opened
  }

  forward open_like,
    open_to_change,
    open_above,
    save_target,
    draft_in_turn,
    draft_like,
    create_to_replace,
    copy_range,
    read_at,
    read_at_yielding,
    write_at,
    sync,
    sync_yielding,
    resize,
    reserve,
    truncate_and_reopen,
    size,
    stat_file,
    lock,
    is_locked,
    sync_parent,
    unlink,
    keep_open,
    free_space,
    close,
    real_path
}

OutputDisk is Saving {
  fn has_opened_stream(self) -> Bool { @is_stream }
}

// A save uses this port too.
OutputDisk is Fs {
  forward begin,
    read,
    write,
    list,
    list_with_stat,
    stat_path,
    prefetch,
    mkdir,
    mkdir_above,
    rename,
    remove
}
