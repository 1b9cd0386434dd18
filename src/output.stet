// Saves tree files. Nothing else in the program writes a file.
import file_changes { Writer }
import file_trees
import io
import system { Disk, OpenFile }
import unix { FileInfo }

pub data UnfinishedName {}
pub data NameOfInput { path: Text }

// Who may read and write a new file. It's created with this mode, less the umask.
pub table Permissions | mode: Int {
  usual               | 0o666
  owner_only          | 0o600
}

// What a save does if its name is taken. Only a regular file is replaced, and never one of the
// inputs that the new file is made from.
pub type IfTaken = refuse | replace(inputs: List<io.Stat>)

// Saves a file whole or not at all, and touches no old one until the rename. Unless it may replace
// one, the rename itself fails if the name is taken, so neither a slip on the command line nor
// another run can make it do so.
//
// It takes the steps of `io.save_new`, which needs the whole file in memory. Once the folder is
// open, none of them goes by the path, which leads elsewhere if someone moves that folder.
pub fn save<E>(
  path: Path,
  permissions: Permissions,
  if_taken: IfTaken,
  fill: fn(edit Writer) fails E | io.Error | NameOfInput,
) fails E | io.Error | NameOfInput {
  if io.exists(path) {
    :replace(inputs) = if_taken else fail io.error(path, :exists)
    confirm_replaceable(path, io.stat_no_follow(path), inputs)
  }

  if path.display().ends_with("/") { fail io.error(path, :invalid) }
  name = path.name() else fail io.error(path, :invalid)
  folder = match Disk.open_to_change(:path(path)) {
    :ok(handle) => handle
    :failed(reason) => fail io.error(path, reason)
  }

  // The draft keeps other runs out, and takes no owner or mode from an old file.
  overwrite: system.Overwrite = if if_taken is :refuse { :nothing } else { :any_file }
  draft = match Disk.draft_in_turn(folder, name.bytes, overwrite, mode: permissions.mode) {
    :ok(handle) => io.File.of(handle, path.display())
    :failed(reason) => fail io.error(path, reason)
  }

  {
    file_changes.write_from(draft, 0, fill)
    draft.sync()

    // Something else may have been given the name while the draft was being written.
    if if_taken is :replace(inputs) {
      confirm_replaceable(path, look_in(folder, name.bytes, path), inputs)
    }

    publish(draft)
  } catch e {
    _ = Disk.unlink(draft.handle)  // If this fails too, the next save removes it.
    fail e
  }

  // Some folders can't be synced, such as one that this user can't read.
  if Disk.sync(folder, whole: true) is :failed(reason) and reason is not :invalid | :unsupported {
    fail io.error(path, reason)
  }
}

// Returns what has this name in the folder, and follows no link. The path is only for a message.
fn look_in(folder: OpenFile, name: [u8], path: Path) -> io.Stat? {
  match FileInfo.stat(folder.entry(name), follow: false) {
    :ok(it) => io.Stat {
      kind: it.kind,
      size: it.size,
      modified: it.modified,
      device: it.device,
      inode: it.inode,
    }
    :failed(:missing) => none
    :failed(reason) => fail io.error(path, reason)
  }
}

fn confirm_replaceable(path: Path, occupant: io.Stat?, inputs: [io.Stat]) {
  found = occupant else return
  if found.kind is not :file { fail io.error(path, :exists) }
  if inputs.any(input => input.is_same_file(found)) { fail NameOfInput { path: path.display() } }
}

fn publish(draft: io.File) {
  match Disk.publish(draft.handle, even_if_canceled: false, stays_open: false) {
    :done => {}
    :failed(reason) => fail draft.error(reason)
    :canceled => fail draft.error(:canceled)
    else => fail draft.error(:other)
  }
}

// A save removes what an interrupted one left behind, which may be the very file to be rebuilt.
pub fn refuse_if_removable(original: Path) {
  // A file that was opened through /dev/fd may have no name left.
  real_path = io.real_path(original) catch io.Error { reason: :missing, .. } { return }
  name = real_path.split('/').last() else panic("a split has at least one part")
  if file_trees.is_unfinished(name) { fail UnfinishedName {} }
}
