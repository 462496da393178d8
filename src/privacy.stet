// Saves an output. It stays private if its input is, or if it's made private in the meantime.
import io
import system { At, FileAccess, OpenFile, OpenMode, Overwrite }
import unix

pub fn is_private(input: unix.Metadata) -> Bool {
  input.kind is :file and input.mode & 0o044 != 0o044
}

// What a save has found its output to be.
port Saving {
  has_opened_stream() -> Bool
}

// Saves what `fill` writes, or prints it if there's no output. If `fill` fails, a file is left as
// it was, but a stream gets all that was written.
pub fn save<E: Owned>(output: Path?, is_private: Bool, fill: fn(fn([u8]) fails io.Error) fails E) {
  var failure: E? = none
  with Fs, Disk, Saving = OutputDisk { output, is_private } {
    io.save_or_print(output, write => fill(write) catch reason {
      // Failing here drops what's buffered for a stream that has a name.
      if not Saving.has_opened_stream() { fail reason }
      failure = reason
    })
  }

  if take failure is some(reason) { fail reason }
}

// Who may use a file. `acl` has the entries of its ACL that its mode doesn't show.
data Access { mode: u16, user: Int, group: Int, acl: List<AclEntry> }

data AclEntry { tag: u16, rights: u16, id: u32 }

// Returns the mode that a draft may have when it replaces an output, which is none if it has gone.
fn finished_mode(draft: Access, output: Access?, is_private: Bool) -> u16 {
  // It gains no permission, and loses any that the output lacks.
  claim result & ~draft.mode == 0
  claim if output is some(now) { result & ~now.mode == 0 }
  claim if output is none and is_private { result & ~0o600 == 0 }

  // It keeps all the rest, so long as the two modes are about the same people.
  claim if output is some(now) and now.group == draft.group and now.acl == draft.acl {
    result == draft.mode & now.mode
  }

  now = output else return if is_private { draft.mode & 0o600 } else { draft.mode }
  if now.group == draft.group and now.acl == draft.acl { return draft.mode & now.mode }

  // Anyone but the owner may be among those that the output allows least.
  var least = (now.mode >> 3) & now.mode & 7
  for entry in now.acl { least &= entry.rights }
  draft.mode & now.mode & (0o700 | (least << 3) | least)
}

fn acl_of(file: OpenFile) -> List<AclEntry> {
  bytes = match FileInfo.get_attribute(file, "system.posix_acl_access") {
    :ok(bytes) => bytes
    :failed(:missing | :unsupported) => return []
    :failed(reason) => fail reason
  }

  // The entries follow a version. These tags are for a user, the file's group and another group.
  List
    .filled_by(max(bytes.size - 4, 0) / 8, k => AclEntry {
      tag: bytes.load_le16(4 + 8 * k),
      rights: bytes.load_le16(6 + 8 * k),
      id: bytes.load_le32(8 + 8 * k),
    })
    .filter(entry => entry.tag is 2 | 4 | 8)
}

fn access_of(draft: OpenFile) -> Access {
  match FileInfo.stat_of(draft) {
    :ok(own) => Access { mode: u16(own.mode), user: own.user, group: own.group, acl: acl_of(draft) }
    :failed(reason) => fail reason
  }
}

// Returns none if nothing is there. If its ACL can't be read, it's taken to be the draft's.
fn access_at(place: At, draft: Access) -> Access? {
  acl = if Disk.open(place, :read, :default) is :ok(file) { acl_of(file) } else { copy draft.acl }
  match FileInfo.stat(place, true) {
    :ok(found) => Access { mode: u16(found.mode), user: found.user, group: found.group, acl }
    :failed(:missing | :not_folder) => none

    // A link that's new since the run began can't be followed, and may lead to a private file.
    :failed(:denied) => Access { ..draft, mode: 0o600 }
    :failed(reason) => fail reason
  }
}

// Takes from a draft any permission that the output now lacks, at any of its places.
fn narrow(draft: OpenFile, places: [At], is_private: Bool) {
  var own = access_of(draft)
  loop {
    (mode, user) = (own.mode, own.user)
    outputs = places.map(place => access_at(place, own))
    for output in outputs {
      own.mode = finished_mode(own, output, is_private)

      // Root gives a draft to the output's owner, and takes it back if that has changed.
      if output is some(now) and now.user != own.user and Process.user() == 0 {
        (own.mode, own.user) = (own.mode & 0o777, 0)
      }
    }

    if (own.mode, own.user) == (mode, user) { return }
    if own.user != user and FileControl.chown_in(draft, [], 0, none) is :failed(reason) {
      fail reason
    }

    if FileControl.chmod_in(draft, [], own.mode) is :failed(reason) {
      // A disk that keeps no modes, such as FAT, can still have a new file.
      if reason is :denied | :unsupported and outputs.all(output => output is none) { return }
      fail reason
    }

    // Or else a power cut could undo that. It takes time, so the output is then looked at again.
    if Disk.sync(draft, true) is :failed(reason) { fail reason }
  }
}

// The disk that an output is saved to. A save writes a hidden draft, which it then renames. If the
// draft replaces a file, it takes that file's permissions, and if not, this chooses its mode. Just
// before the rename, this narrows them.
//
// `io.save_or_print` takes no mode, and the other ways fall short. A folder's default ACL overrides
// a umask, a chmod comes too late, and `io.Folder.save_with` fails in a folder that can't be
// listed.
data OutputDisk { output: Path?, is_private: Bool, places: List<At> = [], is_stream: Bool = false }

OutputDisk is Disk {
  fn draft(
    edit self,
    folder: OpenFile,
    name: [u8],
    overwrite: Overwrite,
    mode: Int?,
  ) -> Disk.draft {
    // These are one file, unless a link is changed during the run.
    @places = [folder.entry(name)]
    if @output is some(path) { @places.push(:path(path)) }
    Disk.draft(folder, name, overwrite, if @is_private { 0o600 } else { mode })
  }

  fn publish(self, draft: OpenFile, even_if_canceled: Bool, stays_open: Bool) -> Disk.publish {
    narrow(draft, @places, @is_private) catch reason { return :failed(reason) }
    Disk.publish(draft, even_if_canceled, stays_open)
  }

  fn open(edit self, at: At, mode: OpenMode, access: FileAccess) -> Disk.open {
    opened = Disk.open(at, mode, access)
    if mode is :to_stream and opened is :ok(_) { @is_stream = true }
    opened
  }

  forward open_like,
    open_to_change,
    open_above,
    save_target,
    draft_in_turn,
    draft_like,
    create_to_replace,
    copy_range,
    read_at,
    read_at_yielding,
    write_at,
    sync,
    sync_yielding,
    resize,
    reserve,
    truncate_and_reopen,
    size,
    stat_file,
    lock,
    is_locked,
    sync_parent,
    unlink,
    keep_open,
    free_space,
    close,
    real_path
}

OutputDisk is Saving {
  fn has_opened_stream(self) -> Bool { @is_stream }
}

// A save uses this port too.
OutputDisk is Fs {
  forward begin,
    read,
    write,
    list,
    list_with_stat,
    stat_path,
    prefetch,
    mkdir,
    mkdir_above,
    rename,
    remove
}
