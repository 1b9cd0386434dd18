// The command line. Each command returns its exit code, and any failure exits with 2.
import cli
import file_changes
import io
import random
import system { Disk }
import ./backup { Mismatch }
import ./checker
import ./database { Fanout }
import ./inputs { Refused }
import ./output
import ./power_failure { TooFewWrites }
import ./rebuild { rebuild }
import ./records
import ./report
import ./safeguards { NameOfInput }
import ./status { confirm_printed, damage_found, success, trouble }
import ./tree_file
import ./workload

// The only file that the program writes is the hidden file of a save, which std calls a draft.
claim never uses files except [
  files.read,
  Disk.open_to_change,
  Disk.draft_in_turn,
  Disk.publish,
  Disk.unlink,
  Disk.sync,
  file_changes.write_from,
  file_changes.Writer.add,
  file_changes.Writer.rewrite,
  io.File.sync,
]

// The hidden file can't replace anything without `rebuild --force`. Even then it can't replace a
// link, and takes no owner or mode from the old file.
claim before Disk.draft_in_turn(_, _, overwrite, _) {
  overwrite is :nothing
    or (overwrite is :any_file and any cli.read<Command>(_, _, _, _, _) returned command {
      command is :rebuild(_, options) and options.force
    })
}

// The hidden file is renamed only once all of it has been written, and is on the disk.
claim before Disk.publish(_, _, _) {
  file_changes.write_from returned _
    and after file_changes.write_from returned _ { io.File.sync returned _ }
}

// Whichever command has opened someone's records, it creates no file that others may read or write.
claim before Disk.draft_in_turn(_, _, _, mode) { mode == 0o600 or not tree_file.open called }

// Makes, checks and rebuilds tree files that a power failure has damaged.
type Command =
  | make(Make)                        // make a file, and damage it if asked to
  | check(file: cli.File, Check)      // list a file's complaints under their root causes
  | rebuild(file: cli.File, Rebuild)  // build a fresh file from the leaves that can be trusted
  | dump(file: cli.File)              // print the records of a healthy file

data Make {
  out: cli.File,            // the new file
  records: Count = 10_000,  // how many records the database starts with
  changes: Count = 2000,    // how many it then puts or deletes, before the power fails
  torn: Count = 0,          // how many of the pages that they wrote end up torn
  stale: Count = 0,         // how many of them miss their last write
  fanout: Fanout = 100,     // the most records or children in a page
  seed: Int = 1,            // the same seed gives the same file
}

data Check {
  all: Bool,  // list every cause and complaint, and not just the first of them
}

data Rebuild {
  out: cli.File,      // the new file
  backup: cli.File?,  // an earlier copy of the same database's file, to fill the holes from
  force: Bool,        // replace a regular file that has the new one's name, unless it's FILE or OLD
}

// Few enough that the pages can all be numbered.
type Count = Int where 0 <= it <= 1_000_000_000

Command is cli.Cli
Rebuild is cli.Cli { out as "-o --out FILE", backup as "--backup OLD" }
Make is cli.Cli { out as "-o --out FILE" }

// The bytes of a value that dump prints as they are.
const printable = ascii_set_where(c => c is ' '..='~' and c != '%')

fn make(options: Make, out: Path) -> u8 {
  var rng = random.new(options.seed)
  synced = workload.load(options.records, options.fanout, edit rng)
  changes = workload.changes(options.changes, options.records, options.fanout, edit rng)
  aftermath = power_failure.strike(synced, changes, options.torn, options.stale, edit rng)
  output.save(out, :usual, :refuse, (edit writer) => {
    for number in 0..aftermath.page_count() { writer.add(aftermath.page(number)) }
  })

  for victim in aftermath.victims { Console.print("left page {victim.page} {victim.harm}") }
  Console.print("made {aftermath.page_count().with_noun("page", "pages")}")
  success
}

fn check_file(path: Path, options: Check) -> u8 {
  tree = inputs.open_to_examine(path)
  found = checker.diagnose(tree, if options.all { report.full } else { report.brief })
  found.print()
  if found.is_healthy() { success } else { damage_found }
}

fn dump(path: Path) -> u8 {
  tree = inputs.open_to_examine(path)
  if not checker.diagnose(tree, report.brief).is_healthy() {
    return io.report(damage_found, "pagedoc: that file is damaged, so rebuild it first")
  }

  io.with_stdout(add => records.each(tree, (key, value) => {
    add("{key}\t{value.percent_encode(printable)}\n")
  }))

  success
}

fn run() -> u8 {
  command = cli.read<Command>("pagedoc", reject_repeats: true, prints_help: false) catch e {
    return cli.report(e)
  }

  match command {
    :make(options) => make(options, options.out.path())
    :check(file, options) => check_file(file.path(), options)
    :rebuild(file, options) =>
      rebuild(file.path(), options.out.path(), options.backup?.path(), options.force)
    :dump(file) => dump(file.path())
  }
}

fn main() -> u8 {
  {
    code = run()
    confirm_printed()
    code
  } catch e {
    message = match e {
      io.Error(failure) => "{failure}"
      NameOfInput(name) => name.text()
      Refused(refusal) => refusal.text()
      Mismatch(why) => "wrong backup: {why.text()}"
      TooFewWrites(failure) =>
        "the changes wrote only {failure.pages_written} pages, so raise --changes or damage fewer"
    }

    io.report(trouble, "pagedoc: {system.unquoted_line(message)}")
  }
}
