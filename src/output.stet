// Saves tree files. Nothing else in the program writes a file.
import file_changes { Writer }
import file_trees
import io
import system { Disk }

pub data UnfinishedName {}

// Who may read and write a new file. It's created with this mode, less the umask.
pub table Permissions | mode: Int {
  usual               | 0o666
  owner_only          | 0o600
}

// Saves a file whole or not at all. The rename itself fails if the name is taken, so neither a slip
// on the command line nor another run can make it replace a file.
//
// It takes the steps of `io.save_new`, which needs the whole file in memory.
pub fn save_new<E>(path: Path, permissions: Permissions, fill: fn(edit Writer) fails E | io.Error)
    fails E | io.Error {
  if io.exists(path) { fail io.error(path, :exists) }
  if path.display().ends_with("/") { fail io.error(path, :invalid) }
  name = path.name() else fail io.error(path, :invalid)
  folder = match Disk.open_to_change(:path(path)) {
    :ok(handle) => handle
    :failed(reason) => fail io.error(path, reason)
  }

  draft = match Disk.draft(folder, name.bytes, :nothing, mode: permissions.mode) {
    :ok(handle) => io.File.of(handle, path.display())
    :failed(reason) => fail io.error(path, reason)
  }

  fill_and_publish(draft, fill) catch e {
    _ = Disk.unlink(draft.handle)  // If this fails too, the next save removes it.
    fail e
  }

  io.sync_parent(path)
}

fn fill_and_publish<E>(draft: io.File, fill: fn(edit Writer) fails E | io.Error)
    fails E | io.Error {
  file_changes.write_from(draft, 0, fill)
  draft.sync()
  match Disk.publish(draft.handle, even_if_canceled: false, stays_open: false) {
    :done => {}
    :failed(reason) => fail draft.error(reason)
    :canceled => fail draft.error(:canceled)
    else => fail draft.error(:other)
  }
}

// A save removes what an interrupted one left behind, which may be the very file to be rebuilt.
pub fn refuse_if_removable(original: Path) {
  // A file that was opened through /dev/fd may have no name left.
  real_path = io.real_path(original) catch io.Error { reason: :missing, .. } { return }
  name = real_path.split('/').last() else panic("a split has at least one part")
  if file_trees.is_unfinished(name) { fail UnfinishedName {} }
}
