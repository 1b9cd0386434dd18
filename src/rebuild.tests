// What a rebuild prints and makes: alone, with a backup, and with --force.
import file_details
import server/scenarios { CommandResult, main_host, read_file_bytes, run_command, write_file }
import ./main {
  crash, deep_crash, list_files, make_crash_and_backups, make_deep_crash, mode_of, no_tree_file,
  refusal, with_tool,
}
import ./samples { earlier_file, file_with_torn }

test "rebuild lists its doubts, and leaves the original alone" with scenarios {
  with_tool(() => {
    write_file("bad", file_with_torn([2]))
    expect run_command("rebuild bad -o new") == CommandResult {
      exit_code: 1,
      stdout: "keys 100 to 199: lost (no intact leaf claims them)\n"
        + "rebuilt: 3 records as of stamp 9, 1 doubtful range\n",
    }

    expect run_command("dump new")
      == CommandResult { stdout: "10\tfrom 1\n20\tfrom 1\n210\tfrom 3\n" }
    expect run_command("rebuild new -o newer")
      == CommandResult { stdout: "rebuilt: 3 records as of stamp 1, 0 doubtful ranges\n" }
    expect run_command("rebuild bad -o bad") == refusal("\"bad\": it already exists")
    expect read_file_bytes("bad") == file_with_torn([2])
  })
}

test "a file with no intact page is rebuilt as an empty one" with scenarios {
  with_tool(() => {
    write_file("bad", file_with_torn([0, 1, 2, 3, 4, 5, 6]))
    expect run_command("rebuild bad -o new") == CommandResult {
      exit_code: 1,
      stdout: "all keys: lost (no intact leaf claims them)\nrebuilt: 0 records, 1 doubtful range\n",
    }

    expect run_command("dump new") == CommandResult {}
  })
}

test "a file whose tail never reached the disk is checked and rebuilt" with scenarios {
  with_tool(() => {
    expect run_command("make -o crashed.db --records 73 --changes 5 --fanout 4 --seed 53 --torn 3")
      == CommandResult {
        stdout: "left page 0 torn\nleft page 44 torn\nleft page 64 torn\nmade 65 pages\n",
      }

    crashed = read_file_bytes("crashed.db") else panic("it was made")
    expect crashed[64 * 4096..].starts_with([0, 0, 0, 0])
    expect run_command("check crashed.db")
      == CommandResult { exit_code: 1, stdout: lost_tail_report }
    unconfirmed = "unconfirmed (taken from a leaf that no current page vouches for)"
    expect run_command("rebuild crashed.db -o fresh.db") == CommandResult {
      exit_code: 1,
      stdout: "keys 200 to 239: {unconfirmed}\nkeys from 680 up: {unconfirmed}\n"
        + "rebuilt: 76 records as of stamp 78, 2 doubtful ranges\n",
    }

    expect main_host().run_function(() => mode_of("fresh.db")) == 0o600
    expect run_command("check fresh.db")
      == CommandResult { stdout: "healthy: 2 pages, no complaints\n" }
  })
}

const lost_tail_report = """
  page 0 is torn: only part of a write reached it
    page 0 fails its checksum
    nothing leads to page 45, the level 4 branch for all keys
  page 44 is torn: only part of a write reached it
    page 44 fails its checksum
    page 46 can't reach the level 2 branch for keys 160 to 239 at page 44
    nothing leads to page 40, the level 1 branch for keys 160 to 199
    nothing leads to page 43, the level 1 branch for keys 200 to 239
  page 64 is torn: only part of a write reached it
    page 64 fails its checksum
    page 60 can't reach the level 1 branch for keys from 680 up at page 64
    nothing leads to page 58, the leaf for keys 680 to 699
    nothing leads to page 62, the leaf for keys 700 to 710
    nothing leads to page 63, the leaf for keys from 711 up
  damaged: 65 pages, 11 complaints, 3 root causes

  """

test "a small file with a wiped header is checked and rebuilt" with scenarios {
  with_tool(() => {
    write_file("headless.db", "x".repeat(4096) + "PFD1")
    expect run_command("check headless.db") == CommandResult {
      exit_code: 1,
      stdout: "page 0 is torn: only part of a write reached it\n  page 0 fails its checksum\n"
        + "page 1 is cut off: the file ends too soon\n  page 1 is incomplete\n"
        + "damaged: 2 pages, 2 complaints, 2 root causes\n",
    }

    expect run_command("rebuild headless.db -o fresh.db") == CommandResult {
      exit_code: 1,
      stdout: "all keys: lost (no intact leaf claims them)\nrebuilt: 0 records, 1 doubtful range\n",
    }

    expect main_host().run_function(() => mode_of("fresh.db")) == 0o600
  })
}

// What `rebuild` and then `dump` print for crashed.db with night.db.
const filled_report = """
  keys 0 to 19: outdated (taken from a leaf that missed a later write)
  keys 100 to 110: restored (taken from the backup, as of stamp 16)
  rebuilt: 19 records as of stamp 24, 2 from the backup, 2 doubtful ranges

  """

fn filled_records() -> Text {
  written = List.filled_by(12, at => (10 * at, at + 1))
    + [(111, 22), (112, 23), (113, 24), (120, 20), (130, 14), (140, 15), (150, 16)]
  written.map(((key, stamp)) => "{key}\twritten at {stamp}\n").join("")
}

test "a backup fills the holes, and keeps the day's work" with scenarios {
  with_tool(() => {
    make_crash_and_backups()
    before = ["crashed.db", "night.db"].map(name => read_file_bytes(name))
    expect run_command("rebuild crashed.db --backup night.db -o fresh.db")
      == CommandResult { exit_code: 1, stdout: filled_report }
    expect run_command("dump fresh.db") == CommandResult { stdout: filled_records() }
    expect main_host().run_function(() => mode_of("fresh.db")) == 0o600
    expect ["crashed.db", "night.db"].map(name => read_file_bytes(name)) == before
    expect run_command("rebuild crashed.db --backup noon.db -o fresher.db") == CommandResult {
      exit_code: 1,
      stdout: "keys 100 to 110: restored (taken from the backup, as of stamp 19)\n"
        + "rebuilt: 21 records as of stamp 24, 6 from the backup, 1 doubtful range\n",
    }
  })
}

// README.md gives this as the limit of what can be refused.
test "a stranger's backup can pass, and its records can come in with no doubt" with scenarios {
  with_tool(() => {
    make_crash_and_backups()
    _ = run_command("make -o stranger.db --records 16 --changes 3 --fanout 4 --seed 2")
    expect run_command("rebuild crashed.db --backup stranger.db -o mixed.db")
      == run_command("rebuild crashed.db --backup noon.db -o fresher.db")
    for (name, keys) in [("mixed.db", "0 10 11 12"), ("fresher.db", "0 1 2 10")] {
      lines = run_command("dump {name}").stdout.lines()
      expect lines[..4].map(line => line.cut('\t').0).join(" ") == keys
    }
  })
}

test "the count from the backup is given even if it's 0, and has commas" with scenarios {
  with_tool(() => {
    expect run_command("make -o whole --records 1200 --changes 0").exit_code == 0
    expect run_command("rebuild whole --backup whole -o same") == CommandResult {
      stdout: "rebuilt: 1,200 records as of stamp 1200, 0 from the backup, 0 doubtful ranges\n",
    }

    write_file("header", (read_file_bytes("whole") else panic("it was made"))[..4096])
    expect run_command("rebuild header --backup whole -o new") == CommandResult {
      stdout: "rebuilt: 1,200 records as of stamp 1200, 1,200 from the backup, 0 doubtful ranges\n",
    }

    expect read_file_bytes("new") == read_file_bytes("same")
  })
}

test "the wrong backup is refused with its reason, and makes no file" with scenarios {
  with_tool(() => {
    make_crash_and_backups()
    expect run_command("make -o other.db --records 16 --changes 0 --fanout 6 --seed 9")
      == CommandResult { stdout: "made 7 pages\n" }
    expect run_command("make -o later.db {crash} --changes 9").exit_code == 0
    too_late = "no intact page of the file to rebuild is as late as its stamp, 25, "
      + "so it may be the best copy that you have"
    for (name, reason) in [
      ("crashed.db", "it isn't healthy"),
      ("later.db", too_late),
      ("other.db", "it lacks a write to page 8 that it should have"),
    ] {
      expect run_command("rebuild crashed.db --backup {name} -o mixed.db")
        == refusal("wrong backup: {reason}")
    }

    write_file("moved", samples.file_with_moved_leaf(6))
    write_file("rival", samples.rival_file())
    expect run_command("rebuild moved --backup rival -o mixed.db") == refusal(
      "wrong backup: page 6 can be trusted without it, "
        + "but its own page 2 claims some of the same keys, with a stamp as late or later"
    )

    expect read_file_bytes("mixed.db") is none
  })
}

test "a backup that's later than the file is refused, though it can be its own backup"
    with scenarios {
  with_tool(() => {
    make_deep_crash()
    expect run_command("make -o later.db {deep_crash} --changes 11")
      == CommandResult { stdout: "made 25 pages\n" }
    before = list_files()
    expect run_command("rebuild crashed.db --backup later.db -o fresh.db") == refusal(
      "wrong backup: no intact page of the file to rebuild is as late as its stamp, 35, "
        + "so it may be the best copy that you have"
    )

    expect list_files() == before
    expect run_command("rebuild later.db --backup later.db -o same.db") == CommandResult {
      stdout: "rebuilt: 32 records as of stamp 35, 0 from the backup, 0 doubtful ranges\n",
    }
  })
}

test "a forced rebuild replaces an earlier try, and a refused one keeps it" with scenarios {
  with_tool(() => {
    make_crash_and_backups()
    write_file("fresh.db", "an earlier try\n")
    write_file("tries/notes.txt", "not a backup\n")
    expect run_command("rebuild crashed.db -o fresh.db")
      == refusal("\"fresh.db\": it already exists")
    expect run_command("rebuild crashed.db -o fresh.db --force") == CommandResult {
      exit_code: 1,
      stdout: "keys 0 to 19: outdated (taken from a leaf that missed a later write)\n"
        + "keys 100 to 110: lost (no intact leaf claims them)\n"
        + "rebuilt: 17 records as of stamp 24, 2 doubtful ranges\n",
    }

    expect run_command("rebuild crashed.db --backup night.db -o fresh.db --force")
      == CommandResult { exit_code: 1, stdout: filled_report }
    expect run_command("rebuild crashed.db --backup tries/notes.txt -o fresh.db --force")
      == refusal("backup \"tries/notes.txt\": {no_tree_file}")
    expect run_command("rebuild crashed.db --backup crashed.db -o fresh.db --force")
      == refusal("wrong backup: it isn't healthy")
    expect run_command("dump fresh.db") == CommandResult { stdout: filled_records() }
    expect run_command("rebuild crashed.db -o tries --force")
      == refusal("\"tries\": it already exists")
  })
}

test "a forced rebuild is just like one to a free name" with scenarios {
  with_tool(() => {
    write_file("bad", file_with_torn([2]))
    write_file("old", earlier_file(8, [110]))
    command = each("rebuild bad", "rebuild bad --backup old", "rebuild old")
    expected = run_command("{command} -o free")

    // A copy of an input isn't that input.
    write_file("copy", file_with_torn([2]))
    write_file("longer", "x".repeat(100_000))
    write_file("empty", "")
    main_host().run_function(() => file_details.chmod("notes", 0o444))
    for name in ["also_free", "copy", "longer", "empty", "notes"] {
      expect run_command("{command} -o {name} --force") == expected
      expect read_file_bytes(name) == read_file_bytes("free")
      expect main_host().run_function(() => mode_of("./{name}")) == 0o600
    }
  })
}
