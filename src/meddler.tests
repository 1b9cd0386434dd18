// Every write that a test makes to a file during a run: between two steps by `write_now`, or
// between any two reads by a Meddler.
import file_details
import io
import random { Rng }
import system { Disk, OpenFile }
import ./forgeries
import ./trials { Trial }

// Gives the file these contents, in place. A mapped write leaves its modification time alone.
pub fn write_now(name: Str, contents: [u8], is_mapped: Bool) {
  path: Path = "./{name}"
  file = io.open_to_write(path)
  var modified = file.stat().modified
  if not is_mapped { modified.seconds += 1 }
  file.write_at(0, contents)
  file.resize(contents.size)
  file_details.set_times(path, modified, modified)
}

// A write that's made once there have been this many reads.
pub data Write { after_reads: Int, name: Text, contents: List<u8>, is_mapped: Bool = true }

pub data Meddler {
  writes: List<Write>,
  read_count: Int = 0,

  // Each file's bytes as they were first read, by its inode, and whether any were later read as
  // something else.
  first_seen: Map<Int, List<u8>> = Map(),
  has_mixed: Bool = false,
}

pub Meddler is Disk {
  forward open,
    open_like,
    open_to_change,
    open_above,
    save_target,
    draft,
    draft_in_turn,
    draft_like,
    create_to_replace,
    publish,
    copy_range,
    read_at,
    write_at,
    sync,
    sync_yielding,
    resize,
    reserve,
    truncate_and_reopen,
    size,
    stat_file,
    lock,
    is_locked,
    sync_parent,
    unlink,
    keep_open,
    free_space,
    close,
    real_path

  fn read_at_yielding(edit self, f: OpenFile, at: Int, edit into: [u8]) -> Disk.read_at_yielding {
    for write in @writes {
      if write.after_reads == @read_count {
        write_now(write.name, write.contents, write.is_mapped) catch e { panic("{e}") }
      }
    }

    @read_count += 1
    answer = Disk.read_at_yielding(f, at, edit into)
    if (answer, Disk.stat_file(f)) is (:ok(count), :ok(file)) {
      @note_read(file.inode, at, into[..count])
    }

    answer
  }
}

// A file is read in order the first time.
fn Meddler.note_read(edit self, inode: Int, at: Int, bytes: [u8]) {
  edit seen = @first_seen.get_or_insert(inode, [])
  if at == seen.size { seen.extend(bytes) }
  if seen.slice(at, at + bytes.size) != bytes { @has_mixed = true }
}

// Draws a few writes to one of these files, at any of its reads. Each may undo the earlier ones.
pub fn any_writes(
  name: Str,
  file: [u8],
  struck: Trial,
  read_count: Int,
  edit rng: Rng,
) -> List<Write> {
  var writes = List<Write>(), after_reads = rng.below(read_count)
  for _ in 0..1 + rng.below(4) {
    var contents = copy file
    (first, second) = (rng.below(file.size / 4096) * 4096, rng.below(file.size / 4096) * 4096)
    match rng.below(5) {
      0 => forgeries.forge(edit contents, 12, edit rng)
      1 => contents[first..first + 4096].copy_from(file[second..second + 4096])
      2 => contents[first + rng.below(4096)] ^= 1
      3 => contents = copies_of(file[first..first + 4096], file.size / 4096, edit rng)
      else => contents = struck.past.file_at(rng.between(0, struck.past.last_moment()))
    }

    contents.grow_to(file.size, 0)
    contents.truncate(file.size)
    writes.push(Write { after_reads, name, contents })
    after_reads += 1 + rng.below(if rng.chance(0.5) { 3 } else { read_count })
    if rng.chance(0.5) {
      writes.push(Write { after_reads, name, contents: copy file })
    }
  }

  writes
}

// Whichever page is read next, it's this one, which may have another number or other fields.
fn copies_of(original: [u8], count: Int, edit rng: Rng) -> List<u8> {
  var bytes = copy original, file = List<u8>()
  if rng.chance(0.5) { bytes.store_le32(8, u32(rng.below(2 * count))) }
  if rng.chance(0.5) { forgeries.forge_byte(edit bytes, edit rng) }
  for _ in 0..count { file.extend(bytes) }
  file
}
