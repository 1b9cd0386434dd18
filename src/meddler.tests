// Writes to files between the program's reads, and leaves their modification times alone, as a
// database does that has mapped them.
import file_details
import io
import system { Disk, OpenFile }

// The file gets these contents once this many reads have been made.
pub data Write { after_reads: Int, name: Text, contents: List<u8> }

pub type Meddler { pub writes: List<Write>, pub read_count: Int = 0 }

pub Meddler is Disk {
  forward open,
    open_like,
    open_to_change,
    open_above,
    save_target,
    draft,
    draft_in_turn,
    draft_like,
    create_to_replace,
    publish,
    copy_range,
    read_at,
    write_at,
    sync,
    sync_yielding,
    resize,
    reserve,
    truncate_and_reopen,
    size,
    stat_file,
    lock,
    is_locked,
    sync_parent,
    unlink,
    keep_open,
    free_space,
    close,
    real_path

  fn read_at_yielding(edit self, f: OpenFile, at: Int, edit into: [u8]) -> Disk.read_at_yielding {
    for write in @writes {
      if write.after_reads == @read_count {
        write.make() catch e { panic("{e}") }
      }
    }

    @read_count += 1
    Disk.read_at_yielding(f, at, edit into)
  }
}

fn Write.make(self) {
  path: Path = "./{@name}"
  file = io.open_to_write(path)
  modified = file.stat().modified
  file.write_at(0, @contents)
  file.resize(@contents.size)
  file_details.set_times(path, modified, modified)
}
