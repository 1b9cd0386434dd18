// Saves tree files. Nothing else in the program writes a file.
import file_changes { Writer }
import file_trees
import fnv
import io
import system { Disk, OpenFile }
import unix { FileInfo }
import ./inputs { Identity, Refused, Subject }

pub data NameOfInput { path: Text }

// Who may read and write a new file. It's created with this mode, less the umask.
pub table Permissions | mode: Int {
  usual               | 0o666
  owner_only          | 0o600
}

// What a save does if its name is taken. Only a regular file is replaced.
pub type IfTaken = refuse | replace

// How much of a file's name its hidden name has room for.
const max_stem_size = 222

// Saves a file whole or not at all, and touches no old one until the rename. Unless it may replace
// one, the rename itself fails if the name is taken, so neither a slip on the command line nor
// another run can make it do so. It neither replaces nor removes any of the inputs.
//
// It takes the steps of `io.save_new`, which needs the whole file in memory. Once the folder is
// open, none of them goes by the path, which leads elsewhere if someone moves that folder.
pub fn save<E>(
  path: Path,
  permissions: Permissions,
  if_taken: IfTaken,
  inputs: [Identity] = [],
  fill: fn(edit Writer) fails E | io.Error | NameOfInput,
) fails E | io.Error | NameOfInput | Refused {
  if io.exists(path) {
    if if_taken is :refuse { fail io.error(path, :exists) }
    confirm_replaceable(path, io.stat_no_follow(path), inputs)
  }

  if path.display().ends_with("/") { fail io.error(path, :invalid) }
  name = path.name() else fail io.error(path, :invalid)
  folder = match Disk.open_to_change(:path(path)) {
    :ok(handle) => handle
    :failed(reason) => fail io.error(path, reason)
  }

  // Starting a draft removes whatever an interrupted save left under its name.
  if look_in(folder, hidden_name(name.bytes), path) is some(left_over) {
    for input in inputs {
      if input.opened_as.is_same_file(left_over) {
        fail Refused { subject: input.subject, reason: :unfinished_name }
      }
    }
  }

  // The draft keeps other runs out, and takes no owner or mode from an old file.
  overwrite: system.Overwrite = if if_taken is :refuse { :nothing } else { :any_file }
  draft = match Disk.draft_in_turn(folder, name.bytes, overwrite, mode: permissions.mode) {
    :ok(handle) => io.File.of(handle, path.display())
    :failed(reason) => fail io.error(path, reason)
  }

  {
    file_changes.write_from(draft, 0, fill)
    draft.sync()

    // Something else may have been given the name while the draft was being written.
    if if_taken is :replace {
      confirm_replaceable(path, look_in(folder, name.bytes, path), inputs)
    }

    publish(draft)
  } catch e {
    _ = Disk.unlink(draft.handle)  // If this fails too, the next save removes it.
    fail e
  }

  // Some folders can't be synced, such as one that this user can't read.
  if Disk.sync(folder, whole: true) is :failed(reason) and reason is not :invalid | :unsupported {
    fail io.error(path, reason)
  }
}

// The name that std gives to the draft of a file. It has no call that tells us, and the limits
// don't let us list the folder. If this were wrong, they would deny the look at it, and every save
// would be refused.
pub fn hidden_name(name: [u8]) -> List<u8> {
  var end = min(name.size, max_stem_size)

  // It backs up by as many as three bytes, so as not to cut a character in two.
  while max_stem_size - 3 < end < name.size and (name[end] & 0xc0) == 0x80 { end -= 1 }
  concat([".", name[..end], ".{fnv.hash_64(name.lower_ascii()).hex(16)}.saving~"])
}

// Returns what has this name in the folder, and follows no link. The path is only for a message.
fn look_in(folder: OpenFile, name: [u8], path: Path) -> io.Stat? {
  match FileInfo.stat(folder.entry(name), follow: false) {
    :ok(it) => io.Stat {
      kind: it.kind,
      size: it.size,
      modified: it.modified,
      device: it.device,
      inode: it.inode,
    }
    :failed(:missing) => none
    :failed(reason) => fail io.error(path, reason)
  }
}

fn confirm_replaceable(path: Path, occupant: io.Stat?, inputs: [Identity]) {
  found = occupant else return
  if found.kind is not :file { fail io.error(path, :exists) }
  if inputs.any(input => input.opened_as.is_same_file(found)) {
    fail NameOfInput { path: path.display() }
  }
}

fn publish(draft: io.File) {
  match Disk.publish(draft.handle, even_if_canceled: false, stays_open: false) {
    :done => {}
    :failed(reason) => fail draft.error(reason)
    :canceled => fail draft.error(:canceled)
    else => fail draft.error(:other)
  }
}

// A save to some other name, by another run, may remove this file too. That can be told only by its
// real path, so `save` doesn't rely on this.
pub fn refuse_if_removable(original: Path, subject: Subject) {
  // There's none without /proc, and a file that was opened through /dev/fd may have lost its name.
  real_path = io.real_path(original) catch io.Error { reason: :missing, .. } { return }
  name = real_path.split('/').last() else panic("a split has at least one part")
  if file_trees.is_unfinished(name) { fail Refused { subject, reason: :unfinished_name } }
}
