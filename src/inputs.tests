// Which inputs are refused, and which file each message names.
import file_details
import system { FakeDisk, FakeStdout }
import server/scenarios { main_host, read_file_bytes, run_command, write_file }
import ./main { list_files, make_crash_and_backups, no_tree_file, refusal, unfinished, with_tool }
import ./rebuild { rebuild }
import ./samples { earlier_file, file_with, file_with_torn }
import ./status { trouble }

test "check refuses what isn't a tree file" with scenarios {
  with_tool(() => {
    write_file("empty", "")
    write_file("notes.txt", "xPFD1\n")
    expect run_command("check {each("notes", "empty", "notes.txt")}") == refusal(no_tree_file)
    expect run_command("check nothing") == refusal("\"nothing\": no such file or folder")
  })
}

test "a folder is refused as a folder, and a pipe as a pipe" with scenarios {
  with_tool(() => {
    make_crash_and_backups()
    write_file("tries/notes.txt", "first try\n")
    main_host().run_function(() => file_details.make_pipe("pipe", 0o600))
    before = list_files()
    for (name, what) in [
      (".", "a folder"),
      ("tries", "a folder"),
      ("pipe", "a pipe, a socket or a device that can't be used here"),
    ] {
      for command in [
        "check",
        "dump",
        "rebuild -o fresh.db",
        "rebuild -o fresh.db --backup afternoon.db",
      ] {
        expect run_command("{command} {name}") == refusal("\"{name}\": it's {what}")
      }

      expect run_command("rebuild crashed.db --backup {name} -o fresh.db")
        == refusal("backup \"{name}\": it's {what}")
    }

    expect list_files() == before
  })
}

test "a backup is refused for whatever the file would be, and the message says which"
    with scenarios {
  with_tool(() => {
    left_over = ".new.d9ebc1bd5bcb6e15.saving~"
    for name in ["good", left_over] { write_file(name, file_with([])) }
    for (name, reason) in [
      ("nothing", "no such file or folder"),
      ("notes", no_tree_file),
      (left_over, unfinished),
    ] {
      expect run_command("rebuild good --backup {name} -o new")
        == refusal("backup \"{name}\": {reason}")
      expect run_command("rebuild {name} --backup good -o new") == refusal("\"{name}\": {reason}")
    }

    write_file("bad", file_with_torn([2]))
    expect run_command("rebuild bad --backup good -o good")
      == refusal("\"good\": it already exists")
    expect read_file_bytes("new") is none
    expect ["good", left_over].all(name => read_file_bytes(name) == file_with([]))
  })
}

test "one read error refuses the whole file, whichever read it is"
    with Fs, Disk, FileInfo, FileControl = FakeDisk.new(), Stdout, Console = FakeStdout.new() {
  Fs.files["bad"] = file_with_torn([2])
  calls_before = each(0..=60)
  Fs.failing_calls = [calls_before]
  code = rebuild("bad", "new") catch e {
    if e is io.Error(_) | Refused(Refused { reason: :unreadable(_), .. }) {
      trouble
    } else {
      fail e
    }
  }

  if Disk.read_at_yielding returned :failed(_) {
    expect code == trouble and io.list_names(".") == ["bad"]
  }

  // The last run ends before its failure is due, so every read has had its turn.
  if calls_before == 60 { expect not Fs.failing_calls.is_empty() }
}

test "one read error in either file refuses both, and names the one that had it"
    with Fs, Disk, FileInfo, FileControl = FakeDisk.new(), Stdout, Console = FakeStdout.new() {
  (Fs.files["bad"], Fs.files["old"]) = (file_with_torn([2]), earlier_file(8, [110]))
  calls_before = each(0..=200)
  Fs.failing_calls = [calls_before]
  message = {
    _ = rebuild("bad", "new", "old")
    ""
  } catch e {
    match e {
      io.Error(failure) => "{failure}"
      Refused(refusal) => refusal.text()
      else => fail e
    }
  }

  if Disk.read_at_yielding returned :failed(_) {
    expect message.contains("\"bad\"") != message.contains("\"old\"")

    // The file is read first, and then the backup, each in one piece.
    if Disk.read_at_yielding.calls.size == 1 { expect message.starts_with("\"bad\": ") }
    if Disk.read_at_yielding.calls.size == 2 { expect message.starts_with("backup \"old\": ") }
    expect io.list_names(".") == ["bad", "old"]
  }

  // The last run ends before its failure is due, so every read has had its turn.
  if calls_before == 200 { expect not Fs.failing_calls.is_empty() }
}
