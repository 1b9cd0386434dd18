// A rebuild never replaces or removes the damaged file or its backup. src/output.tests tries the
// same rule on a save by itself.
import file_details
import random
import system { FakeDisk, FakeStdout }
import server/scenarios { main_host, read_file, read_file_bytes, run_command, write_file }
import ./main { list_files, make_deep_crash, refusal, unfinished, with_tool }
import ./output
import ./rebuild { rebuild }
import ./samples { earlier_file, file_with, file_with_torn }
import ./status { damage_found, success, trouble }

test "--force never replaces the original or its backup, under any name" with scenarios {
  with_tool(() => {
    write_file("bad", file_with_torn([2]))
    write_file("old", earlier_file(8, [110]))
    main_host().run_function(() => {
      file_details.make_symlink(".", "here")
      for name in ["bad", "old"] {
        file_details.make_symlink(system.any_path(name), "./soft_{name}")
        file_details.make_hard_link("./{name}", "./hard_{name}")
      }
    })

    why = "it already exists, and the file to rebuild or its backup is never replaced"
    for given in ["", "soft_", "hard_"] {
      for out in ["bad", "./bad", "here/bad", "hard_bad", "old", "here/old", "hard_old"] {
        alone = "rebuild {given}bad -o {out} --force"
        expect run_command("{alone} --backup {given}old") == refusal("\"{out}\": {why}")
        if out.ends_with("bad") { expect run_command(alone) == refusal("\"{out}\": {why}") }
      }
    }

    expect read_file_bytes("bad") == file_with_torn([2])
    expect read_file_bytes("old") == earlier_file(8, [110])
  })
}

test "rebuild doesn't remove an original that an interrupted run left" with scenarios {
  with_tool(() => {
    left_over = ".fresh.db.d9ebc1bd5bcb6e15.saving~"
    write_file(left_over, file_with_torn([0]))
    expect run_command("rebuild {left_over} -o fresh.db") == refusal(unfinished)
    expect read_file_bytes(left_over) == file_with_torn([0])
  })
}

test "a backup with the hidden file's name is refused for that, before its health is judged"
    with scenarios {
  with_tool(() => {
    make_deep_crash()
    left_over = ".o.af63e24c8601f6be.saving~"
    write_file(left_over, "PFD1")
    before = list_files()
    expect run_command("rebuild crashed.db --backup {left_over} -o o")
      == refusal("backup \"{left_over}\": {unfinished}")
    expect list_files() == before and read_file(left_over) == "PFD1"
  })
}

// This doesn't depend on what a save calls its working files, or on how many it has.
test "an original survives a rebuild under any name that a save has used"
    with Fs, Disk, FileInfo, FileControl = FakeDisk.new(), Stdout, Console = FakeStdout.new() {
  var names = List<Text>()
  output.save("new", :owner_only, :refuse, (edit _writer) => { names = io.list_names(".") })
  io.remove("new")
  names.extend(["new", "other"])

  name = names[each(0..names.size)]
  Fs.files[name] = file_with_torn([0])
  file_details.make_symlink(system.any_path(name), "link")
  original: Path = if each(true, false) { "./{name}" } else { "link" }
  is_rebuilt =
    (rebuild(original, "new", is_forced: each(false, true)) catch _ { trouble }) == success
  expect Fs.files.get(name) == file_with_torn([0])
  expect is_rebuilt == (name == "other")
}

// The input's real path then doesn't give it away, as it doesn't on a system with no /proc.
test "rebuild doesn't remove an input that's its hidden file, but was opened by another name"
    with scenarios {
  with_tool(() => {
    left_over = ".o.af63e24c8601f6be.saving~"
    for name in ["good", left_over] { write_file(name, file_with([])) }
    main_host().run_function(() => file_details.make_hard_link("./{left_over}", "x.db"))
    (inputs, label) = each(
      ("x.db", ""),
      ("x.db --backup good", "\"x.db\": "),
      ("good --backup x.db", "backup \"x.db\": "),
    )

    expect run_command("rebuild {inputs} -o o{each("", " --force")}")
      == refusal("{label}{unfinished}")
    expect read_file_bytes(left_over) == file_with([]) and read_file_bytes("o") is none
  })
}

// The names in use are found by watching a save, so this knows nothing of how they're made up.
test "whatever the new file is called, a rebuild takes no name from its inputs" (seed: u32)
    with Fs, Disk, FileInfo, FileControl = FakeDisk.new(), Stdout, Console = FakeStdout.new() {
  out: Path = "./{any_file_name(seed)}"
  var names = List<Text>()
  output.save(out, :owner_only, :refuse, (edit _writer) => { names = io.list_names(".") })
  names.extend(io.list_names("."))
  io.remove(out)

  (Fs.files["today"], Fs.files["night"]) = (file_with_torn([2]), earlier_file(8, [110]))
  (input, is_forced) = (each("today", "night"), each(false, true))
  for name in names {
    file_details.make_hard_link("./{input}", "./{name}")
    before = io.list(".")
    expect (rebuild("today", out, "night", is_forced) catch _ { trouble }) == trouble
    expect io.list(".") == before
    io.remove("./{name}")
  }

  // What an interrupted run left is no obstacle, even if it has the same bytes.
  io.copy_file("./{input}", "./{names[0]}")
  expect rebuild("today", out, "night", is_forced) == damage_found and io.list_names(".").size == 3
}

// It may have capitals or not be UTF-8, and is often so long that a name made from it is cut short.
fn any_file_name(seed: Int) -> Text {
  var rng = random.new(seed), name: List<u8> = ['n']
  pieces = ["a", "Z", ".", " ", "É", "€", "𐐀"].map(it => copy it.bytes) + [[0x80], [0xc3], [0xff]]
  (first, second) = (rng.below(pieces.size), rng.below(pieces.size))
  while name.size < 255 {
    name.extend(pieces[if rng.chance(0.5) { first } else { second }])
  }

  size = if rng.chance(0.5) { rng.between(1, 255) } else { rng.between(215, 235) }
  system.decode_file_name(name[..size])
}
