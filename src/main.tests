// Helpers that run the real main on a simulated machine, which other test files share. Then come
// the tests of make, check, dump and the options.
import file_details
import system { FakeEnv, FakeLog, FakeStdout }
import server/scenarios {
  CommandResult, main_host, read_file, read_file_bytes, run_command, write_file,
}
import ./samples { file_with, file_with_torn, forged, healthy_pages }

const small = "--records 40 --changes 30 --fanout 4"

pub fn with_tool(scene: fn()) {
  scenarios.run(main, autostart: false, files: [("notes", "not a tree\n")], scene)
}

pub fn refusal(message: Str) -> CommandResult {
  CommandResult { exit_code: 2, stderr: "pagedoc: {message}\n" }
}

pub const no_tree_file = "that isn't a tree file: none of its pages starts like one"

pub const unfinished = "a save may remove a file with that name as unfinished, so rename it first"

pub fn mode_of(path: Path) -> Int? { file_details.metadata(path, follow: false)?.mode }

pub fn list_files() -> List<io.Entry> { main_host().run_function(() => io.list(".")) }

pub const crash = "--records 16 --fanout 4 --seed 9"

// Makes crashed.db, after eight changes, and three true backups of it from earlier in the day.
pub fn make_crash_and_backups() {
  expect run_command("make -o crashed.db {crash} --changes 8 --torn 1 --stale 1")
    == CommandResult { stdout: "left page 1 stale\nleft page 9 torn\nmade 13 pages\n" }
  for (name, changes) in [("night.db", 0), ("noon.db", 3), ("afternoon.db", 4)] {
    expect run_command("make -o {name} {crash} --changes {changes}")
      == CommandResult { stdout: "made 12 pages\n" }
  }
}

pub const deep_crash = "--records 24 --fanout 4 --seed 33"

pub fn make_deep_crash() {
  expect run_command("make -o crashed.db {deep_crash} --changes 10 --torn 1 --stale 2")
    == CommandResult {
      stdout: "left page 19 stale\nleft page 21 stale\nleft page 22 torn\nmade 23 pages\n",
    }
}

pub data Outcome { result: CommandResult, new_file: List<u8>? }

// Runs the real main on the test's own disk, which a scenario wouldn't let a Meddler wrap. It takes
// away any file called "new" that the command made, and expects it to leave no other.
pub fn try_command(command: Str) -> Outcome {
  names = io.list_names(".")
  arguments = command.words().map(word => "{word}")
  var printer = FakeStdout.new(), log = FakeLog.new()
  exit_code = with Env = FakeEnv { arguments, trusts_arguments: true },
      Stdout, Console = edit printer,
      Log = edit log {
    main()
  }

  new_file = if io.exists("new") { io.read("new") } else { none }
  io.remove("new")
  expect io.list_names(".") == names
  stderr = log.lines.map(line => "{line}\n").join("")
  Outcome {
    result: CommandResult { exit_code, stdout: printer.out.utf8_lossy(), stderr },
    new_file,
  }
}

// Whatever it had printed by then, the command was refused with this message, and made no file.
pub fn Outcome.is_refusal(self, message: Str) -> Bool {
  @new_file is none and CommandResult { ..@result, stdout: "" } == refusal(message)
}

test "make gives the same file for the same seed" with scenarios {
  with_tool(() => {
    expect run_command("make -o a --records 5 --changes 0 --fanout 4")
      == CommandResult { stdout: "made 4 pages\n" }
    expect read_file_bytes("a")?.size == 4 * 4096
    for (name, seed) in [("b", 1), ("c", 1), ("d", 2)] {
      expect run_command("make -o {name} {small} --torn 1 --stale 1 --seed {seed}").exit_code == 0
    }

    expect read_file_bytes("b") == read_file_bytes("c")
    expect read_file_bytes("b") != read_file_bytes("d")
  })
}

test "make refuses what it can't do" with scenarios {
  with_tool(() => {
    expect run_command("make -o notes {small}") == refusal("\"notes\": it already exists")
    expect read_file("notes") == "not a tree\n"
    expect run_command("make -o a --records 0 --changes 1 --torn 3")
      == refusal("the changes wrote only 2 pages, so raise --changes or damage fewer")
    expect run_command("make -o a --fanout 3").exit_code == 2
    expect read_file_bytes("a") is none
  })
}

test "check says whether a file is healthy" with scenarios {
  with_tool(() => {
    write_file("good", file_with([]))
    expect run_command("check good")
      == CommandResult { stdout: "healthy: 7 pages, no complaints\n" }
    write_file("bad", file_with_torn([2]))
    expect run_command("check bad") == CommandResult { exit_code: 1, stdout: torn_leaf_report }
  })
}

const torn_leaf_report = """
  page 2 is torn: only part of a write reached it
    page 2 fails its checksum
    page 4 can't reach the leaf for keys 100 to 199 at page 2
    page 1 can't reach its next leaf at page 2
    page 3 can't reach its previous leaf at page 2
  damaged: 7 pages, 4 complaints, 1 root cause

  """

test "check lists five complaints for a cause and counts the rest, unless it's given --all"
    with scenarios {
  with_tool(() => {
    make_deep_crash()
    expect run_command("check crashed.db")
      == CommandResult { exit_code: 1, stdout: deep_crash_report("and 1 more (see --all)") }
    sixth = "nothing leads to page 19, the level 2 branch for keys from 80 up"
    expect run_command("check crashed.db --all")
      == CommandResult { exit_code: 1, stdout: deep_crash_report(sixth) }
    expect run_command("dump crashed.db") == CommandResult {
      exit_code: 1,
      stderr: "pagedoc: that file is damaged, so rebuild it first\n",
    }
  })
}

fn deep_crash_report(sixth_line: Str) -> Text {
  """
    page 19 is stale: its last write was lost
      page 18 expects page 19 to have stamp 34, but it has 24
      page 19 expects page 11 to have stamp 19, but it has 30
      page 19 expects page 17 to have stamp 24, but it has 34
      nothing leads to page 11, the level 1 branch for keys 80 to 119
      nothing leads to page 17, the level 1 branch for keys from 160 up
      {sixth_line}
    page 21 is blank: no write reached it
      page 21 is all zeros
      page 11 can't reach the leaf for keys 84 to 99 at page 21
      page 9 can't reach its previous leaf at page 21
      page 20 can't reach its next leaf at page 21
    page 22 is torn: only part of a write reached it
      page 22 fails its checksum
      page 17 can't reach the leaf for keys from 220 up at page 22
      page 16 can't reach its next leaf at page 22
    damaged: 23 pages, 13 complaints, 3 root causes

    """
}

test "dump prints a healthy file's records, and refuses a damaged one" with scenarios {
  with_tool(() => {
    write_file("good", file_with([(3, forged(healthy_pages()[3], 58, [0xff, '\n', '%']))]))
    expect run_command("dump good") == CommandResult {
      stdout: "10\tfrom 1\n20\tfrom 1\n110\tfrom 2\n120\tfrom 2\n210\t%FF%0A%25m 3\n",
    }

    write_file("bad", file_with_torn([2]))
    expect run_command("dump bad") == CommandResult {
      exit_code: 1,
      stderr: "pagedoc: that file is damaged, so rebuild it first\n",
    }
  })
}

test "only rebuild has --force" with scenarios {
  with_tool(() => {
    expect run_command("rebuild --help").stdout.contains("--force")
    expect not run_command("make --help").stdout.contains("--force")
    expect run_command("make -o notes {small} --force").exit_code == 2
    expect read_file("notes") == "not a tree\n"
  })
}

test "an option that takes a value is refused if it's given twice" with scenarios {
  with_tool(() => {
    make_crash_and_backups()
    var cases: List<(Text, Text)> = [
      ("rebuild crashed.db --backup notes --backup afternoon.db -o notes --force", "--backup"),
      ("rebuild crashed.db --backup afternoon.db --backup=afternoon.db -o fresh.db", "--backup"),
      ("rebuild crashed.db --backup afternoon.db -o fresh.db --out other.db", "--out"),
      ("rebuild crashed.db -o fresh.db -ofresh.db", "--out"),
      ("make --out fresh.db -o fresh.db", "--out"),
    ]

    for name in ["records", "changes", "torn", "stale", "fanout"] {
      cases.push(("make --{name} 4 -o fresh.db --{name}=5", "--{name}"))
    }

    cases.push(("make -o fresh.db --seed 1 --seed 1", "--seed"))
    before = list_files()
    for (command, option) in cases {
      expect run_command(command) == refusal("{option} was given twice (see --help)")
    }

    expect list_files() == before
    expect run_command("rebuild crashed.db --backup afternoon.db -o fresh.db") == CommandResult {
      exit_code: 1,
      stdout: "keys 100 to 110: restored (taken from the backup, as of stamp 20)\n"
        + "rebuilt: 21 records as of stamp 24, 6 from the backup, 1 doubtful range\n",
    }

    // One that takes no value may be repeated.
    expect run_command("rebuild afternoon.db -o fresh.db --force --force").exit_code == 0
    expect run_command("check fresh.db --all --all").exit_code == 0
  })
}
