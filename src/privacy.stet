// Keeps a file that's made from a private one private.
import system { OpenFile, Overwrite }
import unix

pub fn is_private(input: unix.Metadata) -> Bool {
  input.kind is :file and input.mode & 0o044 != 0o044
}

// The disk that an output is saved to. A save writes a hidden draft, which it then renames. If the
// draft replaces a file, it takes that file's permissions, and if not, this chooses its mode.
//
// `io.save_or_print` takes no mode, and the other ways fall short. A folder's default ACL overrides
// a umask, a chmod comes too late, and `io.Folder.save_with` fails in a folder that can't be
// listed.
pub data OutputDisk { is_private: Bool }

pub OutputDisk is Disk {
  fn draft(self, folder: OpenFile, name: [u8], overwrite: Overwrite, mode: Int?) -> Disk.draft {
    Disk.draft(folder, name, overwrite, if @is_private { 0o600 } else { mode })
  }

  forward open,
    open_like,
    open_to_change,
    open_above,
    save_target,
    draft_in_turn,
    draft_like,
    create_to_replace,
    publish,
    copy_range,
    read_at,
    read_at_yielding,
    write_at,
    sync,
    sync_yielding,
    resize,
    reserve,
    truncate_and_reopen,
    size,
    stat_file,
    lock,
    is_locked,
    sync_parent,
    unlink,
    keep_open,
    free_space,
    close,
    real_path
}

// A save uses this port too.
pub OutputDisk is Fs {
  forward begin,
    read,
    write,
    list,
    list_with_stat,
    stat_path,
    prefetch,
    mkdir,
    mkdir_above,
    rename,
    remove
}
