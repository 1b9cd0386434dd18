// Saves tree files. Nothing else in the program writes a file.
import file_changes { Writer }
import io

// Saves a file whole or not at all. The name has to be free, so that no slip on the command line
// can replace a damaged original.
pub fn save_new<E>(path: Path, fill: fn(edit Writer) fails E | io.Error) fails E | io.Error {
  if io.stat_no_follow(path) is not none { fail io.error(path, :exists) }
  file_changes.save_by_writer(path, true, fill)
}
