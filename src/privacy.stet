// Decides who may use an output. It stays private if its input is, or if it's made private during
// the run. A *draft* is the hidden partial file, which takes the output's name once it's finished.
import system { At, OpenFile }
import unix

pub fn is_private(input: unix.Metadata) -> Bool {
  input.kind is :file and input.mode & 0o044 != 0o044
}

// Returns the mode for a draft that doesn't take an old output's permissions.
pub fn new_mode(usual: Int?, is_private: Bool) -> Int? {
  if is_private { 0o600 } else { usual }
}

// Who may use a file. `acl` has the entries of its ACL that its mode doesn't show.
data Access { mode: u16, user: Int, group: Int, acl: List<AclEntry> }

data AclEntry { tag: u16, rights: u16, id: u32 }

// Returns the mode that a draft may have when it replaces an output, which is none if it has gone.
fn finished_mode(draft: Access, output: Access?, is_private: Bool) -> u16 {
  // It gains no permission, and loses any that the output lacks.
  claim result & ~draft.mode == 0
  claim if output is some(now) { result & ~now.mode == 0 }
  claim if output is none and is_private { result & ~0o600 == 0 }

  // It keeps all the rest, so long as the two modes are about the same people.
  claim if output is some(now) and now.group == draft.group and now.acl == draft.acl {
    result == draft.mode & now.mode
  }

  now = output else return if is_private { draft.mode & 0o600 } else { draft.mode }
  if now.group == draft.group and now.acl == draft.acl { return draft.mode & now.mode }

  // Anyone but the owner may be among those that the output allows least.
  var least = (now.mode >> 3) & now.mode & 7
  for entry in now.acl { least &= entry.rights }
  draft.mode & now.mode & (0o700 | (least << 3) | least)
}

fn acl_of(file: OpenFile) -> List<AclEntry> {
  bytes = match FileInfo.get_attribute(file, "system.posix_acl_access") {
    :ok(bytes) => bytes
    :failed(:missing | :unsupported) => return []
    :failed(reason) => fail reason
  }

  // The entries follow a version. These tags are for a user, the file's group and another group.
  List
    .filled_by(max(bytes.size - 4, 0) / 8, k => AclEntry {
      tag: bytes.load_le16(4 + 8 * k),
      rights: bytes.load_le16(6 + 8 * k),
      id: bytes.load_le32(8 + 8 * k),
    })
    .filter(entry => entry.tag is 2 | 4 | 8)
}

fn access_of(draft: OpenFile) -> Access {
  match FileInfo.stat_of(draft) {
    :ok(own) => Access { mode: u16(own.mode), user: own.user, group: own.group, acl: acl_of(draft) }
    :failed(reason) => fail reason
  }
}

// Returns none if nothing is there. If its ACL can't be read, it's taken to be the draft's.
fn access_at(place: At, draft: Access) -> Access? {
  acl = if Disk.open(place, :read, :default) is :ok(file) { acl_of(file) } else { copy draft.acl }
  match FileInfo.stat(place, true) {
    :ok(found) => Access { mode: u16(found.mode), user: found.user, group: found.group, acl }
    :failed(:missing | :not_folder) => none

    // A link that's new since the run began can't be followed, and may lead to a private file.
    :failed(:denied) => Access { ..draft, mode: 0o600 }
    :failed(reason) => fail reason
  }
}

// Takes from a draft any permission that the output now lacks, at any of its places.
pub fn narrow(draft: OpenFile, places: [At], is_private: Bool) {
  var own = access_of(draft)
  loop {
    (mode, user) = (own.mode, own.user)
    outputs = places.map(place => access_at(place, own))
    for output in outputs {
      own.mode = finished_mode(own, output, is_private)

      // Root gives a draft to the output's owner, and takes it back if that has changed.
      if output is some(now) and now.user != own.user and Process.user() == 0 {
        (own.mode, own.user) = (own.mode & 0o777, 0)
      }
    }

    if (own.mode, own.user) == (mode, user) { return }
    if own.user != user and FileControl.chown_in(draft, [], 0, none) is :failed(reason) {
      fail reason
    }

    if FileControl.chmod_in(draft, [], own.mode) is :failed(reason) {
      // A disk that keeps no modes, such as FAT, can still have a new file.
      if reason is :denied | :unsupported and outputs.all(output => output is none) { return }
      fail reason
    }

    // Or else a power cut could undo that. It takes time, so the output is then looked at again.
    if Disk.sync(draft, true) is :failed(reason) { fail reason }
  }
}
