// Files that are written to while they're being read, as when the database has been started again.
import io
import system { FakeDisk }
import ./page { Head }
import ./records
import ./samples { file_with, leaf, middle_leaf }

with Fs, Disk, FileInfo, FileControl = FakeDisk.new()

fn write_later(at: Size, bytes: [u8]) {
  Fs.time += 1_000_000_000
  io.open_to_write("tree").write_at(at, bytes)
}

test "a dump is refused if a leaf splits while it's under way" {
  Fs.files["tree"] = file_with([])
  tree = open("tree")
  write_later(2 * 4096, leaf(Head { ..middle_leaf, next: 7 }, [110]))
  expect records.each(tree, (_, _) => {}) fails io.Error { reason: :changed, .. }
}
