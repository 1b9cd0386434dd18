// Saves tree files. Nothing else in the program writes a file.
import file_changes { Writer }
import io
import system { Disk, OpenFile }
import ./inputs { Identity, Refused }
import ./safeguards { NameOfInput }

// Who may read and write a new file. It's created with this mode, less the umask.
pub table Permissions | mode: Int {
  usual               | 0o666
  owner_only          | 0o600
}

// What a save does if its name is taken. Only a regular file is replaced.
pub type IfTaken = refuse | replace

// Saves a file whole or not at all, by writing a hidden file and renaming it. Unless it may replace
// a file, the rename itself fails if the name is taken, so neither a slip on the command line nor
// another run can make it do so. It neither replaces nor removes any of the inputs.
//
// It takes the steps of `io.save_new`, which needs the whole file in memory. Once the folder is
// open, none of them goes by the path, which leads elsewhere if someone moves that folder. From
// then on the path is only for messages.
pub fn save<E>(
  path: Path,
  permissions: Permissions,
  if_taken: IfTaken,
  inputs: [Identity] = [],
  fill: fn(edit Writer) fails E | io.Error | NameOfInput,
) fails E | io.Error | NameOfInput | Refused {
  safeguards.refuse_taken_name(path, may_replace: if_taken is :replace, inputs: inputs)
  name = file_name(path)
  folder = open_folder(path)

  safeguards.refuse_input_at_hidden_name(folder, name, path, inputs)
  hidden = create_hidden_file(folder, name, path, permissions, if_taken)
  {
    file_changes.write_from(hidden, 0, fill)
    hidden.sync()
    if if_taken is :replace { safeguards.refuse_late_arrival(folder, name, path, inputs) }
    rename_into_place(hidden)
  } catch e {
    _ = Disk.unlink(hidden.handle)  // If this fails too, the next save removes it.
    fail e
  }

  sync_folder(folder, path)
}

fn file_name(path: Path) -> List<u8> {
  if path.display().ends_with("/") { fail io.error(path, :invalid) }
  name = path.name() else fail io.error(path, :invalid)
  copy name.bytes
}

// Opens the folder that the file at this path is in.
fn open_folder(path: Path) -> OpenFile {
  match Disk.open_to_change(:path(path)) {
    :ok(handle) => handle
    :failed(reason) => fail io.error(path, reason)
  }
}

// The hidden file keeps other runs out, and takes no owner or mode from an old file. std calls it a
// draft, and removes any that an interrupted save left.
fn create_hidden_file(
  folder: OpenFile,
  name: [u8],
  path: Path,
  permissions: Permissions,
  if_taken: IfTaken,
) -> io.File {
  overwrite: system.Overwrite = if if_taken is :refuse { :nothing } else { :any_file }
  match Disk.draft_in_turn(folder, name, overwrite, mode: permissions.mode) {
    :ok(handle) => io.File.of(handle, path.display())
    :failed(reason) => fail io.error(path, reason)
  }
}

fn rename_into_place(hidden: io.File) {
  match Disk.publish(hidden.handle, even_if_canceled: false, stays_open: false) {
    :done => {}
    :failed(reason) => fail hidden.error(reason)
    :canceled => fail hidden.error(:canceled)
    else => fail hidden.error(:other)
  }
}

// Some folders can't be synced, such as one that this user can't read.
fn sync_folder(folder: OpenFile, path: Path) {
  if Disk.sync(folder, whole: true) is :failed(reason) and reason is not :invalid | :unsupported {
    fail io.error(path, reason)
  }
}
