// Whole commands, on files that are written to between their reads.
import io
import random
import system { FakeDisk, FakeStdout }
import ./main { no_tree_file, try_command }
import ./meddler { Meddler, Write }
import ./page { Head }
import ./rebuild { rebuild }
import ./samples { checksum_twin, file_with, file_with_torn, leaf, middle_leaf, node }
import ./trials { Source, trial }

fn changed(name: Str) -> Text { "\"{name}\": it has changed since it was read" }

const examinations = ["check live", "check live --all", "dump live"]

// Leaf 2 splits, and key 120 moves to a page that was free when the leaves were chosen.
test "a rebuild is refused if a leaf splits before it's copied, though the file's time stays"
    with Fs, Disk, FileInfo, FileControl = FakeDisk.new(), Stdout, Console = FakeStdout.new() {
  Fs.files["live"] = file_with([])
  _ = rebuild("live", "quiet")
  later = file_with([
    (2, leaf(Head { ..middle_leaf, stamp: 10, role: node(0, 100, 120), next: 5 }, [110])),
    (5, leaf(Head { number: 5, stamp: 10, role: node(0, 120, 200), previous: 2, next: 3 }, [120])),
  ])

  // The last three reads are of the leaves to copy.
  after_reads = Disk.read_at_yielding.calls.size - 3
  with Disk = Meddler { writes: [Write { after_reads, name: "live", contents: later }] } {
    expect rebuild("live", "new") fails io.Error { path: "live", reason: :changed, .. }
  }

  expect io.list_names(".") == ["live", "quiet"]
}

test "a rebuild is refused if a leaf gets another value, with the same head and checksum"
    with Fs, Disk, FileInfo, FileControl = FakeDisk.new(), Stdout, Console = FakeStdout.new() {
  Fs.files["live"] = file_with([])
  later = file_with([(2, checksum_twin(leaf(middle_leaf, [110, 120])))])
  expect page.decode(2, later[2 * 4096..3 * 4096]).head == middle_leaf
  with Disk = Meddler { writes: [Write { after_reads: 1, name: "live", contents: later }] } {
    expect rebuild("live", "new") fails io.Error { path: "live", reason: :changed, .. }
  }
}

test "whatever is written to its inputs, and whenever, a rebuild uses one version of each page" (
  seed: u32,
) with Fs, Disk, FileInfo, FileControl = FakeDisk.new(), Stdout, Console = FakeStdout.new() {
  var rng = random.new(seed)
  struck = trial(each(Source.all), seed, 3, 4)
  Fs.files["today"] = copy struck.file
  Fs.files["night"] = struck.past.file_at(struck.backup_moment(edit rng))
  (target, backup) = each(("today", ""), ("today", "--backup night"), ("night", "--backup night"))
  command = "rebuild today {backup} -o new"
  file = io.read("./{target}")
  var counter = Meddler { writes: [] }
  with Disk = edit counter { _ = try_command(command) }

  var writer = Meddler {
    writes: meddler.any_writes(target, file, struck, counter.read_count, edit rng),
  }

  found = with Disk = edit writer { try_command(command) }
  if writer.has_mixed {
    expect found.is_refusal(changed(target))
  } else {
    // It's then just like a rebuild of a file that holds what was read, and is left alone.
    inode = io.open("./{target}").stat().inode
    Fs.files[target] = writer.first_seen.get(inode) else panic("it was read")
    expect found == try_command(command)
    expect (found.new_file is none) == (found.result.exit_code == 2)
  }
}

// The torn page's head still reads well, and says that it's page 2.
test "check and dump refuse a file in which a torn page is written over a branch"
    with Fs, Disk, FileInfo, FileControl = FakeDisk.new(), Stdout, Console = FakeStdout.new() {
  file = file_with_torn([2])
  Fs.files["live"] = copy file
  later = concat([file[..4 * 4096], file[2 * 4096..3 * 4096], file[5 * 4096..]])
  _ = try_command("check live")
  after_reads = each(0..Disk.read_at_yielding.calls.size)
  write = Write { after_reads, name: "live", contents: later, is_mapped: false }
  with Disk = Meddler { writes: [write] } {
    expect try_command(each(examinations)).is_refusal(changed("live"))
  }
}

test "whatever is written to a file, and whenever, check and dump finish or refuse it" (seed: u32)
    with Fs, Disk, FileInfo, FileControl = FakeDisk.new(), Stdout, Console = FakeStdout.new() {
  var rng = random.new(seed), counter = Meddler { writes: [] }
  most_damage = if rng.chance(0.3) { 0 } else { 8 }
  (struck, command) = (trial(each(Source.all), seed, most_damage, most_damage), each(examinations))
  Fs.files["live"] = copy struck.file
  with Disk = edit counter { _ = try_command(command) }

  for _ in 0..8 {
    Fs.files["live"] = copy struck.file
    var writes = meddler.any_writes("live", struck.file, struck, counter.read_count, edit rng)
    is_mapped = rng.chance(0.7)
    for edit write in writes {
      write.is_mapped = is_mapped
      if not is_mapped and rng.chance(0.3) { write.contents.truncate(rng.below(struck.file.size)) }
    }

    var writer = Meddler { writes }
    found = with Disk = edit writer { try_command(command) }
    if found.is_refusal(changed("live")) {
      expect writer.has_mixed or not is_mapped
    } else {
      expect found.is_refusal(no_tree_file) or (is_mapped and found.result.exit_code != 2)
      Fs.files["live"] = writer.first_seen.values()[0]
      expect writer.has_mixed or found == try_command(command)
    }
  }
}
