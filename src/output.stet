// Saves tree files. Nothing else in the program writes a file.
import file_changes { Writer }
import file_trees
import io

pub data UnfinishedName {}

// Saves a file whole or not at all. The name has to be free, so that no slip on the command line
// can replace a damaged original.
pub fn save_new<E>(path: Path, fill: fn(edit Writer) fails E | io.Error) fails E | io.Error {
  refuse_if_taken(path)
  file_changes.save_by_writer(path, true, (edit writer) => {
    fill(edit writer)

    // A large file takes a while, so look again just before it gets its name. An exclusive rename
    // would need the right to edit the whole folder, where the original may be.
    writer.sync()
    refuse_if_taken(path)
  })
}

// A save removes what an interrupted one left behind, which may be the very file to be rebuilt.
pub fn refuse_if_removable(original: Path) {
  // A file that was opened through /dev/fd may have no name left.
  real_path = io.real_path(original) catch io.Error { reason: :missing, .. } { return }
  name = real_path.split('/').last() else panic("a split has at least one part")
  if file_trees.is_unfinished(name) { fail UnfinishedName {} }
}

fn refuse_if_taken(path: Path) {
  if io.stat_no_follow(path) is not none { fail io.error(path, :exists) }
}
