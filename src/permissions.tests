// Who may read and write a new file.
import file_details
import io
import system { FakeDisk, FakeStdout }
import server/scenarios { main_host, run_command, write_file }
import ./main { mode_of, with_tool }
import ./rebuild { rebuild }
import ./samples { file_with_torn }

test "a private file is rebuilt as a private one" with scenarios {
  with_tool(() => {
    write_file("bad", file_with_torn([2]))
    main_host().run_function(() => file_details.chmod("bad", 0o600))
    expect run_command("rebuild bad -o new").exit_code == 1
    expect main_host().run_function(() => mode_of("new")) == 0o600
  })
}

type Mode = Int where 0 <= it <= 0o777

// It kills the rebuild before each change to the disk in turn, until one run gets to the end.
test "whatever a rebuild leaves has mode 600 less the umask" (mode: Mode, umask: Mode) {
  (group, is_forced) = (each(0, 50), each(false, true))
  var changes = 0, left = Map<Text, Int?>(), was_killed = true, has_left_hidden = false
  while was_killed {
    (left, was_killed) = modes_after_rebuild(mode, group, umask, is_forced, changes)
    expect left.swap_remove("bad") == some(mode)
    for _, new_mode in left { expect new_mode == 0o600 & ~umask }
    has_left_hidden = has_left_hidden or left.any((name, _) => name != "new")
    changes += 1
  }

  expect left.keys() == ["new"] and has_left_hidden
}

// Returns the mode of every file, and whether the rebuild was killed after that many changes. If
// it's forced, it replaces a file with the original's mode, which is left out while it lasts.
fn modes_after_rebuild(
  mode: Mode,
  group: Int,
  umask: Mode,
  is_forced: Bool,
  changes: Int,
) -> (Map<Text, Int?>, Bool) {
  var disk = FakeDisk.new()
  disk.ignores_modes = true  // As for root, who can read an original of any mode.
  disk.default_umask = umask
  disk.files["bad"] = file_with_torn([2])
  with Fs, Disk, FileInfo, FileControl = edit disk, Stdout, Console = FakeStdout.new() {
    file_details.chown("bad", none, group)
    file_details.chmod("bad", mode)
    if is_forced {
      io.save("new", "an earlier try")
      file_details.chmod("new", mode)
    }

    Fs.snapshot_at = changes
    _ = rebuild("bad", "new", is_forced: is_forced)
  }

  with Fs, Disk, FileInfo, FileControl = disk.at_snapshot() {
    if Fs.files.get("new") == "an earlier try".bytes { io.remove("new") }
    (Map.of(io.list_names("."), name => (name, mode_of("./{name}"))), disk.has_snapshot())
  }
}

test "make gives the usual permissions" (umask: Mode) with scenarios {
  with_tool(() => {
    main_host().edit_disk(disk => { disk.default_umask = umask })
    expect run_command("make -o new --records 5 --changes 0").exit_code == 0
    expect main_host().run_function(() => mode_of("new")) == 0o666 & ~umask
  })
}
