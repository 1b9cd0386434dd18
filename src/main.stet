// The command line. Each command returns its exit code, and any failure exits with 2.
import cli
import file_changes
import io
import random
import system { Disk }
import unix { FileInfo, Metadata }
import ./backup { Mismatch }
import ./builder
import ./checker
import ./database { Fanout }
import ./inputs { Refused }
import ./layout
import ./output { NameOfInput }
import ./power_failure { TooFewWrites }
import ./records
import ./report
import ./salvage
import ./tree_file
import ./workload

// The only file that the program writes is a draft.
claim never uses files except [
  files.read,
  Disk.open_to_change,
  Disk.draft_in_turn,
  Disk.publish,
  Disk.unlink,
  Disk.sync,
  file_changes.write_from,
  file_changes.Writer.add,
  file_changes.Writer.rewrite,
  io.File.sync,
]

// A draft can't replace anything without `rebuild --force`. Even then it can't replace a link, and
// takes no owner or mode from the old file.
claim before Disk.draft_in_turn(_, _, overwrite, _) {
  overwrite is :nothing
    or (overwrite is :any_file and any cli.read<Command>(_, _, _, _, _) returned command {
      command is :rebuild(_, options) and options.force
    })
}

// It gets its name only once all of it has been written, and is on the disk.
claim before Disk.publish(_, _, _) {
  file_changes.write_from returned _
    and after file_changes.write_from returned _ { io.File.sync returned _ }
}

// Whichever command has opened someone's records, it creates no file that others may read or write.
claim before Disk.draft_in_turn(_, _, _, mode) { mode == 0o600 or not tree_file.open called }

// Makes, checks and rebuilds tree files that a power failure has damaged.
type Command =
  | make(Make)                        // make a file, and damage it if asked to
  | check(file: cli.File, Check)      // list a file's complaints under their root causes
  | rebuild(file: cli.File, Rebuild)  // build a fresh file from the leaves that can be trusted
  | dump(file: cli.File)              // print the records of a healthy file

data Make {
  out: cli.File,            // the new file
  records: Count = 10_000,  // how many records the database starts with
  changes: Count = 2000,    // how many it then puts or deletes, before the power fails
  torn: Count = 0,          // how many of the pages that they wrote end up torn
  stale: Count = 0,         // how many of them miss their last write
  fanout: Fanout = 100,     // the most records or children in a page
  seed: Int = 1,            // the same seed gives the same file
}

data Check {
  all: Bool,  // list every cause and complaint, and not just the first of them
}

data Rebuild {
  out: cli.File,      // the new file
  backup: cli.File?,  // an earlier copy of the same database's file, to fill the holes from
  force: Bool,        // replace a regular file that has the new one's name, unless it's FILE or OLD
}

// Few enough that the pages can all be numbered.
type Count = Int where 0 <= it <= 1_000_000_000

Command is cli.Cli
Rebuild is cli.Cli { out as "-o --out FILE", backup as "--backup OLD" }
Make is cli.Cli { out as "-o --out FILE" }

// The bytes of a value that dump prints as they are.
const printable = ascii_set_where(c => c is ' '..='~' and c != '%')

const name_of_input_text =
  "it already exists, and the file to rebuild or its backup is never replaced"

const success: u8 = 0
const damage_found: u8 = 1
const trouble: u8 = 2

fn make(options: Make, out: Path) -> u8 {
  var rng = random.new(options.seed)
  synced = workload.load(options.records, options.fanout, edit rng)
  changes = workload.changes(options.changes, options.records, options.fanout, edit rng)
  aftermath = power_failure.strike(synced, changes, options.torn, options.stale, edit rng)
  output.save(out, :usual, :refuse, (edit writer) => {
    for number in 0..aftermath.page_count() { writer.add(aftermath.page(number)) }
  })

  for victim in aftermath.victims { Console.print("left page {victim.page} {victim.harm}") }
  Console.print("made {aftermath.page_count().with_noun("page", "pages")}")
  success
}

fn check_file(path: Path, options: Check) -> u8 {
  tree = inputs.open_to_examine(path)
  found = checker.diagnose(tree, if options.all { report.full } else { report.brief })
  found.print()
  if found.is_healthy() { success } else { damage_found }
}

fn rebuild(path: Path, out: Path, backup_path: Path? = none, is_forced: Bool = false) -> u8 {
  // The new file's pages have every record of the leaf that wins that record's key, and no other.
  claim every contents: List<u8>, kept: List<u8> {
    if succeeds and io.holds(path.display(), contents) and backup_holds(backup_path, kept) {
      every record: layout.Record {
        builder.was_written(record) == layout.is_salvageable(contents, kept, record)
      }
    }
  }

  // None is written over. That only happens to the first page, which `start` adds with no records.
  claim before file_changes.Writer.add(_, bytes) { bytes.size == 4096 }
  claim before builder.start(_) { not file_changes.Writer.add called }
  claim before file_changes.Writer.rewrite(_, at, bytes) {
    at == 0 and bytes.size == 4096 and not layout.says_leaf(bytes)
  }

  // The new file is its owner's alone from the start, and nothing in the program can change a mode.
  claim before Disk.draft_in_turn(_, _, _, mode) { mode == 0o600 }

  // Only a finished rebuild replaces a file, and only if it's forced. It first looks at what has
  // the name by then, in the very folder that holds the draft, wherever that has been moved. That
  // mustn't be anything but a regular file, nor one that it has opened.
  claim before Disk.open_to_change(at) { at is :path(name) and name.display() == out.display() }
  claim before Disk.draft_in_turn(_, name, overwrite, _) {
    out.name()?.bytes == name and (is_forced or overwrite is :nothing)
  }

  claim before Disk.publish(_, _, _) { salvage.Plan.write returned _ }
  claim before Disk.publish(_, _, _) {
    if is_forced {
      every Disk.draft_in_turn(folder, name, _, _) returned _ {
        after io.File.sync returned _ { may_go(folder.entry(name), even_if_not_file: false) }
      }
    }
  }

  // Starting the draft removes what has the hidden name, so that mustn't be one of them either.
  claim before Disk.draft_in_turn(folder, name, _, _) {
    may_go(folder.entry(output.hidden_name(name)), even_if_not_file: true)
  }

  opened = inputs.open_to_rebuild(path, backup_path)
  plan = salvage.plan(opened.damaged, opened.backup)
  var tally = salvage.Tally { records: 0, from_backup: 0 }
  if_taken: output.IfTaken = if is_forced { :replace } else { :refuse }
  output.save(out, :owner_only, if_taken, opened.identities(), (edit writer) => {
    // The new file shows no sign of its doubts, so it mustn't exist until they've been listed.
    for range in plan.doubtful { Console.print("{range.keys}: {range.doubt.text()}") }
    confirm_printed()
    tally = plan.write(opened.damaged, opened.backup, edit writer)
  })

  as_of = if opened.damaged.newest_stamp is some(stamp) { " as of stamp {stamp}" } else { "" }
  taken = if opened.backup is none {
    ""
  } else {
    ", {tally.from_backup.with_commas()} from the backup"
  }

  doubts = plan.doubtful.size.with_noun("doubtful range", "doubtful ranges")
  Console.print("rebuilt: {tally.records.with_noun("record", "records")}{as_of}{taken}, {doubts}")
  if plan.doubtful.is_empty() { success } else { damage_found }
}

spec fn may_go(place: system.At, even_if_not_file: Bool) -> Bool {
  any FileInfo.stat(at, follow) returned found {
    at == place and not follow and match found {
      :ok(file) => (even_if_not_file or file.kind is :file) and is_no_input(file)
      :failed(reason) => reason is :missing
    }
  }
}

spec fn is_no_input(file: Metadata) -> Bool {
  every tree_file.open(_) returned input {
    (input.opened_as.device, input.opened_as.inode) != (file.device, file.inode)
  }
}

// Having no backup is like having an empty one.
spec fn backup_holds(backup_path: Path?, kept: [u8]) -> Bool {
  if backup_path is some(name) { io.holds(name.display(), kept) } else { kept.is_empty() }
}

fn dump(path: Path) -> u8 {
  tree = inputs.open_to_examine(path)
  if not checker.diagnose(tree, report.brief).is_healthy() {
    return io.report(damage_found, "pagedoc: that file is damaged, so rebuild it first")
  }

  io.with_stdout(add => records.each(tree, (key, value) => {
    add("{key}\t{value.percent_encode(printable)}\n")
  }))

  success
}

fn confirm_printed() {
  if Stdout.flush() is :failed(reason) { fail io.Error { path: "standard output", reason } }
}

fn run() -> u8 {
  command = cli.read<Command>("pagedoc", reject_repeats: true, prints_help: false) catch e {
    return cli.report(e)
  }

  match command {
    :make(options) => make(options, options.out.path())
    :check(file, options) => check_file(file.path(), options)
    :rebuild(file, options) =>
      rebuild(file.path(), options.out.path(), options.backup?.path(), options.force)
    :dump(file) => dump(file.path())
  }
}

fn main() -> u8 {
  {
    code = run()
    confirm_printed()
    code
  } catch e {
    message = match e {
      io.Error(failure) => "{failure}"
      NameOfInput(name) => "\"{name.path}\": {name_of_input_text}"
      Refused(refusal) => refusal.text()
      Mismatch(why) => "wrong backup: {why.text()}"
      TooFewWrites(failure) =>
        "the changes wrote only {failure.pages_written} pages, so raise --changes or damage fewer"
    }

    io.report(trouble, "pagedoc: {system.unquoted_line(message)}")
  }
}
