// These tests run the real main on a simulated machine.
import server/scenarios { CommandResult, read_file, read_file_bytes, run_command, write_file }
import ./samples { file_with, file_with_torn, forged, healthy_pages }

const small = "--records 40 --changes 30 --fanout 4"

fn with_tool(scene: fn()) {
  scenarios.run(main, autostart: false, files: [("notes", "not a tree\n")], scene)
}

fn refusal(message: Str) -> CommandResult {
  CommandResult { exit_code: 2, stderr: "pagedoc: {message}\n" }
}

test "make gives the same file for the same seed" with scenarios {
  with_tool(() => {
    expect run_command("make -o a --records 5 --changes 0 --fanout 4")
      == CommandResult { stdout: "made 4 pages\n" }
    expect read_file_bytes("a")?.size == 4 * 4096
    for (name, seed) in [("b", 1), ("c", 1), ("d", 2)] {
      expect run_command("make -o {name} {small} --torn 1 --stale 1 --seed {seed}").exit_code == 0
    }

    expect read_file_bytes("b") == read_file_bytes("c")
    expect read_file_bytes("b") != read_file_bytes("d")
  })
}

test "make refuses what it can't do" with scenarios {
  with_tool(() => {
    expect run_command("make -o notes {small}") == refusal("\"notes\": it already exists")
    expect read_file("notes") == "not a tree\n"
    expect run_command("make -o a --records 0 --changes 1 --torn 3")
      == refusal("the changes wrote only 2 pages, so raise --changes or damage fewer")
    expect run_command("make -o a --fanout 3").exit_code == 2
    expect read_file_bytes("a") is none
  })
}

test "check says whether a file is healthy" with scenarios {
  with_tool(() => {
    write_file("good", file_with([]))
    expect run_command("check good")
      == CommandResult { stdout: "healthy: 7 pages, no complaints\n" }
    write_file("bad", file_with_torn([2]))
    expect run_command("check bad") == CommandResult { exit_code: 1, stdout: torn_leaf_report }
  })
}

const torn_leaf_report = """
  page 2 is torn: only part of a write reached it
    page 2 fails its checksum
    page 4 can't reach the leaf for keys 100 to 199 at page 2
    page 1 can't reach its next leaf at page 2
    page 3 can't reach its previous leaf at page 2
  damaged: 7 pages, 4 complaints, 1 root cause

  """

test "check refuses what isn't a tree file" with scenarios {
  with_tool(() => {
    write_file("empty", "")
    expect run_command("check {each("notes", "empty")}")
      == refusal("that isn't a tree file: none of its pages starts like one")
    expect run_command("check nothing") == refusal("\"nothing\": no such file or folder")
  })
}

test "dump prints a healthy file's records, and refuses a damaged one" with scenarios {
  with_tool(() => {
    write_file("good", file_with([(3, forged(healthy_pages()[3], 58, [0xff, '\n', '%']))]))
    expect run_command("dump good") == CommandResult {
      stdout: "10\tfrom 1\n20\tfrom 1\n110\tfrom 2\n120\tfrom 2\n210\t%FF%0A%25m 3\n",
    }

    write_file("bad", file_with_torn([2]))
    expect run_command("dump bad") == CommandResult {
      exit_code: 1,
      stderr: "pagedoc: that file is damaged, so rebuild it first\n",
    }
  })
}
