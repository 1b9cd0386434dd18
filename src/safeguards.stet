// Keeps a save from destroying the files that the new one is made from. A save can destroy a file
// in two ways. Its rename replaces what has the new file's name, and creating its hidden file
// removes what has the hidden name. The checks come in the order in which a save makes them.
//
// They know nothing of saves by other runs, which is why `inputs` refuses an unfinished name.
import fnv
import io
import system { OpenFile }
import unix { FileInfo }
import ./inputs { Identity, Refused }

// The new file's name is also a name of one of the inputs.
pub data NameOfInput { path: Text }

pub fn NameOfInput.text(self) -> Text {
  "\"{@path}\": it already exists, and the file to rebuild or its backup is never replaced"
}

// How much of a file's name its hidden name has room for.
const max_stem_size = 222

// The danger: the user gave an input's name for the new file, or some other name that's taken. This
// refuses it before anything is printed or written, when there's only the path to go by.
pub fn refuse_taken_name(path: Path, may_replace: Bool, inputs: [Identity]) {
  if not io.exists(path) { return }
  if not may_replace { fail io.error(path, :exists) }
  confirm_replaceable(path, io.stat_no_follow(path), inputs)
}

// The danger: an input is the hidden file that an interrupted save left, so this save would remove
// it to make room for its own.
pub fn refuse_input_at_hidden_name(folder: OpenFile, name: [u8], path: Path, inputs: [Identity]) {
  left_over = look_in(folder, hidden_name(name), path) else return
  input = inputs.first_where(input => input.opened_as.is_same_file(left_over)) else return
  fail Refused { subject: input.subject, reason: :unfinished_name }
}

// The danger: while the hidden file was being written, an input was given the new file's name, so a
// rename that may replace a file would replace it. The same goes for a link, a pipe or a device.
pub fn refuse_late_arrival(folder: OpenFile, name: [u8], path: Path, inputs: [Identity]) {
  confirm_replaceable(path, look_in(folder, name, path), inputs)
}

// The name that std gives to the hidden file of a save. It has no call that tells us, and the
// limits don't let us list the folder. If this were wrong, they would deny the look at it, and
// every save would be refused.
pub fn hidden_name(name: [u8]) -> List<u8> {
  var end = min(name.size, max_stem_size)

  // It backs up by as many as three bytes, so as not to cut a character in two.
  while max_stem_size - 3 < end < name.size and (name[end] & 0xc0) == 0x80 { end -= 1 }
  concat([".", name[..end], ".{fnv.hash_64(name.lower_ascii()).hex(16)}.saving~"])
}

// Returns what has this name in the folder, and follows no link. The path is only for a message.
fn look_in(folder: OpenFile, name: [u8], path: Path) -> io.Stat? {
  match FileInfo.stat(folder.entry(name), follow: false) {
    :ok(it) => io.Stat {
      kind: it.kind,
      size: it.size,
      modified: it.modified,
      device: it.device,
      inode: it.inode,
    }
    :failed(:missing) => none
    :failed(reason) => fail io.error(path, reason)
  }
}

fn confirm_replaceable(path: Path, occupant: io.Stat?, inputs: [Identity]) {
  found = occupant else return
  if found.kind is not :file { fail io.error(path, :exists) }
  if inputs.any(input => input.opened_as.is_same_file(found)) {
    fail NameOfInput { path: path.display() }
  }
}
