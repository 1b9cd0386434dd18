// The rebuild command. Its steps come first, and then what's proved about them.
import file_changes
import io
import system { Disk }
import unix { FileInfo, Metadata }
import ./builder
import ./inputs { Inputs }
import ./layout
import ./output
import ./safeguards
import ./salvage { Tally }
import ./status { confirm_printed, damage_found, success }
import ./tree_file

fn run_steps(path: Path, out: Path, backup_path: Path?, is_forced: Bool) -> u8 {
  opened = inputs.open_to_rebuild(path, backup_path)
  plan = salvage.plan(opened)
  var tally = Tally { records: 0, from_backup: 0 }
  if_taken: output.IfTaken = if is_forced { :replace } else { :refuse }
  output.save(out, :owner_only, if_taken, opened.identities(), (edit writer) => {
    // The new file shows no sign of its doubts, so it mustn't exist until they've been listed.
    for range in plan.doubtful { Console.print("{range.keys}: {range.doubt.text()}") }
    confirm_printed()
    tally = plan.write(edit writer)
  })

  Console.print(summary(opened, tally, plan.doubtful.size))
  if plan.doubtful.is_empty() { success } else { damage_found }
}

fn summary(opened: Inputs, tally: Tally, doubt_count: Int) -> Text {
  records = tally.records.with_noun("record", "records")
  as_of = if opened.damaged.newest_stamp is some(stamp) { " as of stamp {stamp}" } else { "" }
  from_backup = tally.from_backup.with_commas()
  taken = if opened.backup is none { "" } else { ", {from_backup} from the backup" }
  doubts = doubt_count.with_noun("doubtful range", "doubtful ranges")
  "rebuilt: {records}{as_of}{taken}, {doubts}"
}

// Runs those steps, and returns the exit code. The claims are here so that they cover every step.
pub fn rebuild(path: Path, out: Path, backup_path: Path? = none, is_forced: Bool = false) -> u8 {
  // The new file's pages have every record of the leaf that wins that record's key, and no other.
  claim every file_bytes: List<u8>, backup_bytes: List<u8> {
    if succeeds
        and io.holds(path.display(), file_bytes)
        and backup_holds(backup_path, backup_bytes) {
      every record: layout.Record {
        builder.was_written(record) == layout.is_salvageable(file_bytes, backup_bytes, record)
      }
    }
  }

  // A page that holds records is never written over. Only whole pages are added, the first is the
  // blank that `builder.start` adds, and only that one is written again, never as a leaf.
  claim before file_changes.Writer.add(_, bytes) { bytes.size == 4096 }
  claim before builder.start(_) { not file_changes.Writer.add called }
  claim before file_changes.Writer.rewrite(_, at, bytes) {
    at == 0 and bytes.size == 4096 and not layout.says_leaf(bytes)
  }

  // The new file is its owner's alone from the start, and nothing in the program can change a mode.
  claim before Disk.draft_in_turn(_, _, _, mode) { mode == 0o600 }

  // The new file is saved only under the name after -o, and may replace a file only with --force.
  claim before Disk.open_to_change(at) { at is :path(name) and name.display() == out.display() }
  claim before Disk.draft_in_turn(_, name, overwrite, _) {
    out.name()?.bytes == name and (is_forced or overwrite is :nothing)
  }

  // The new file gets that name only once the rebuild has finished writing it.
  claim before Disk.publish(_, _, _) { salvage.Plan.write returned _ }

  // With --force, the rename replaces what has the name. So after the sync, the rebuild looks at
  // that name in the hidden file's own folder, wherever that has been moved. It has to find
  // nothing, or a regular file that's neither the damaged file nor the backup.
  claim before Disk.publish(_, _, _) {
    if is_forced {
      every Disk.draft_in_turn(folder, name, _, _) returned _ {
        after io.File.sync returned _ { may_go(folder.entry(name), even_if_not_file: false) }
      }
    }
  }

  // Creating the hidden file removes what has its name. So the rebuild first looks there, and has
  // to find neither the damaged file nor the backup.
  claim before Disk.draft_in_turn(folder, name, _, _) {
    may_go(folder.entry(safeguards.hidden_name(name)), even_if_not_file: true)
  }

  run_steps(path, out, backup_path, is_forced)
}

// A look at this place, which followed no link, found nothing there that has to be kept.
spec fn may_go(place: system.At, even_if_not_file: Bool) -> Bool {
  any FileInfo.stat(at, follow) returned found {
    at == place and not follow and match found {
      :ok(file) => (even_if_not_file or file.kind is :file) and is_no_input(file)
      :failed(reason) => reason is :missing
    }
  }
}

spec fn is_no_input(file: Metadata) -> Bool {
  every tree_file.open(_) returned input {
    (input.opened_as.device, input.opened_as.inode) != (file.device, file.inode)
  }
}

// Having no backup is like having an empty one.
spec fn backup_holds(backup_path: Path?, backup_bytes: [u8]) -> Bool {
  if backup_path is some(name) {
    io.holds(name.display(), backup_bytes)
  } else {
    backup_bytes.is_empty()
  }
}
