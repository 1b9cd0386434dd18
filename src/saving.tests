// A new file is whole or absent, whatever fails and whatever else is running.
import io
import system { FakeDisk, FakeStdout }
import server/scenarios {
  check_all_or_nothing, check_concurrent, read_file_bytes, run_command, start_command, write_file,
}
import ./inputs { Refused }
import ./main { with_tool }
import ./rebuild { rebuild }
import ./samples { earlier_file, file_with, file_with_torn }
import ./status { trouble }

const writers = ["rebuild bad -o new", "make -o new --records 5 --changes 5"]

test "whatever fails, a new file is whole or absent" with scenarios {
  with_tool(() => {
    write_file("bad", file_with_torn([0]))
    check_all_or_nothing(each(writers))
  })
}

test "whatever fails, a file that's rebuilt with a backup is whole or absent" with scenarios {
  with_tool(() => {
    write_file("bad", file_with_torn([1]))
    write_file("old", earlier_file(8, [110]))
    check_all_or_nothing("rebuild bad --backup old -o new")
  })
}

test "whatever fails, a forced rebuild leaves the old file or the new one" with scenarios {
  with_tool(() => {
    write_file("bad", file_with_torn([1]))
    write_file("old", earlier_file(8, [110]))
    write_file("headless", file_with_torn([0]))
    check_all_or_nothing("rebuild {each("headless", "bad --backup old")} -o notes --force")
  })
}

test "a forced rebuild that fails keeps the old file, unless the new one has taken its place"
    with Fs, Disk, FileInfo, FileControl = FakeDisk.new(), Stdout, Console = FakeStdout.new() {
  Fs.files["bad"] = file_with_torn([2])
  _ = rebuild("bad", "new")
  (rebuilt, lines_before) = (io.read("new"), Console.print.calls.size)
  Fs.files["new"] = copy "an earlier try".bytes
  calls_before = each(0..=70)
  Fs.failing_calls = [calls_before]
  code = rebuild("bad", "new", is_forced: true) catch e {
    if e is io.Error(_) | Refused(Refused { reason: :unreadable(_), .. }) {
      trouble
    } else {
      fail e
    }
  }

  // The last run ends before its failure is due, so every call has had its turn.
  if calls_before == 70 { expect not Fs.failing_calls.is_empty() }
  Fs.failing_calls = []
  if Disk.publish.calls.count(call => call.result == :done) == 2 {
    expect io.read("new") == rebuilt
  } else {
    expect code == trouble and io.read("new") == "an earlier try".bytes
  }

  // If creating the hidden file fails, there's no handle to remove it by. The next save removes it.
  has_listed_doubts = Console.print.calls.size > lines_before
  if not has_listed_doubts and Disk.unlink never called {
    _ = rebuild("bad", "new", is_forced: true)
  }

  expect io.list_names(".") == ["bad", "new"]
}

test "a rebuild whose doubts can't be printed makes no file"
    with Fs, Disk, FileInfo, FileControl = FakeDisk.new(), Stdout, Console = FakeStdout.new() {
  Fs.files["bad"] = file_with_torn([2])
  Stdout.lost = true
  expect rebuild("bad", "new") fails io.Error { .. }
  expect io.list_names(".") == ["bad"]
}

test "a forced rebuild whose doubts can't be printed keeps the old file"
    with Fs, Disk, FileInfo, FileControl = FakeDisk.new(), Stdout, Console = FakeStdout.new() {
  (Fs.files["bad"], Fs.files["new"]) = (file_with_torn([2]), file_with([]))
  Stdout.lost = true
  expect rebuild("bad", "new", is_forced: true) fails io.Error { .. }
  expect io.read("new") == file_with([]) and io.list_names(".") == ["bad", "new"]
}

test "a check beside a write acts as if one ran after the other" with scenarios {
  with_tool(() => {
    write_file("bad", file_with_torn([0]))
    (writer, reader) = (each(writers), each("check bad", "check new"))
    if each(true, false) {
      check_concurrent(writer, reader)
    } else {
      check_concurrent(reader, writer)
    }
  })
}

test "two writes to one name leave one whole file, and the original as it was" with scenarios {
  with_tool(() => {
    write_file("bad", file_with_torn([0]))
    for index, writer in writers { _ = run_command(writer.replace("new", "{index}")) }
    (first, second) = (start_command(writers[0]), start_command(writers[1]))
    codes = [first.wait_for_exit(1m), second.wait_for_exit(1m)]
    winner = if read_file_bytes("new") == read_file_bytes("0") { 0 } else { 1 }
    expect read_file_bytes("new") == read_file_bytes("{winner}") and codes[winner] == 0
    expect codes[1 - winner] == 2
    expect read_file_bytes("bad") == file_with_torn([0])
  })
}

test "two writes to one name never both succeed" with scenarios {
  with_tool(() => {
    write_file("bad", file_with_torn([0]))
    first = each(0, 1)
    check_concurrent(writers[first], writers[1 - first], busy: ["busy"])
  })
}

// The name may be free or taken. The other command may write it, read it or rebuild it.
test "a forced rebuild beside another command acts as if one ran after the other" with scenarios {
  with_tool(() => {
    write_file("bad", file_with_torn([0]))
    if each(false, true) { write_file("new", earlier_file(8, [110])) }
    write_file("other", file_with_torn([2]))
    forced = "rebuild other -o new --force"
    rival = each(writers[..] + ["rebuild bad -o new --force", "dump new", "rebuild new -o newer"])
    if each(true, false) {
      check_concurrent(forced, rival, busy: ["busy"])
    } else {
      check_concurrent(rival, forced, busy: ["busy"])
    }
  })
}
