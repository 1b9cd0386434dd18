import file_details
import system { FakeDisk }

with Fs, Disk, FileInfo, FileControl = FakeDisk.new()

test "a file that appears during the save isn't replaced" {
  expect save("out", :usual, :refuse, (edit writer) => {
    writer.add("mine")
    Fs.files["out"] = copy "theirs".bytes
  }) fails io.Error { reason: :exists, .. }

  expect io.read("out") == "theirs".bytes
}

test "a file is replaced only once the new one is finished, and passes on no owner or mode" {
  io.save("out", "old")
  file_details.chmod("out", each(0o000, 0o444, 0o666, 0o4755))
  file_details.chown("out", each(0, 1000), 50)
  before = io.stat("out")
  save("out", :owner_only, :replace, (edit writer) => {
    writer.add("new")
    expect io.stat("out") == before
  })

  expect io.read("out") == "new".bytes and io.list_names(".") == ["out"]
  details = file_details.metadata("out", follow: false) else panic("it was saved")
  expect (details.mode, details.user, details.group) == (0o600, 0, 0)
}

type Obstacle = folder | link | broken_link | pipe | input | hard_link_to_input

fn Obstacle.put_at(self, path: Path) {
  match self {
    :folder => io.make_folders(path)
    :link => file_details.make_symlink("other", path)
    :broken_link => file_details.make_symlink("nothing", path)
    :pipe => file_details.make_pipe(path, 0o600)
    :input => io.rename("input", path)
    :hard_link_to_input => file_details.make_hard_link("input", path)
  }
}

test "nothing but a regular file that's no input is replaced, whenever it gets the name" {
  io.save("input", "precious")
  io.save("other", "unrelated")
  inputs = [Identity { subject: :only_file, opened_as: io.open("input").stat() }]
  (obstacle, is_late) = (each(Obstacle.all), each(false, true))
  if is_late { io.save("out", "old") } else { obstacle.put_at("out") }
  var before = io.stat_no_follow("out")
  refusal = {
    save("out", :usual, :replace, inputs, (edit writer) => {
      expect is_late
      writer.add("new")
      io.remove("out")
      obstacle.put_at("out")
      before = io.stat_no_follow("out")
    })

    "none"
  } catch e {
    match e {
      io.Error(failure) => "{failure}"
      NameOfInput(name) => "{name.path} is an input"
      else => fail e
    }
  }

  is_input = obstacle is :input | :hard_link_to_input
  expect refusal == if is_input { "out is an input" } else { "\"out\": it already exists" }
  expect io.stat_no_follow("out") == before
  expect io.read("other") == "unrelated".bytes
  expect io.list_names(".").all(name => name is "input" | "other" | "out")
}

test "a save that may replace a file keeps other saves out" {
  io.save("out", "old")
  save("out", :usual, :replace, (edit writer) => {
    writer.add("first")
    expect replace_with_nothing("out") fails io.Error { reason: :busy, .. }
  })

  expect io.read("out") == "first".bytes
}

fn replace_with_nothing(path: Path) {
  save(path, :usual, :replace, (edit _writer) => {})
}

// The path then leads nowhere, or to another folder, which has a file that may be replaced.
test "no input, link, pipe or folder is replaced if the save's folder is renamed meanwhile" {
  io.save("input", "precious")
  io.save("other", "unrelated")
  io.make_folders("new")
  inputs = [Identity { subject: :only_file, opened_as: io.open("input").stat() }]
  var before: io.Stat? = none
  is_saved = {
    save("new/out", :usual, :replace, inputs, (edit writer) => {
      writer.add("new")
      io.rename("new", "moved")
      each(Obstacle.all).put_at("moved/out")
      before = io.stat_no_follow("moved/out")
      if each(false, true) {
        io.make_folders("new")
        io.save("new/out", "old")
      }
    })

    true
  } catch _ {
    false
  }

  expect not is_saved and io.stat_no_follow("moved/out") == before
  expect io.list_names("moved") == ["out"]
}

test "a save whose folder is renamed still survives a power loss" {
  io.make_folders("new")
  save("new/out", :usual, each(IfTaken.refuse, :replace), (edit writer) => {
    writer.add("new")
    io.rename("new", "moved")
    io.make_folders("new")
  })

  Disk.restart(each(0..10))
  expect io.read("moved/out") == "new".bytes
}

test "a folder that can't be synced, or can't be read, can still be saved in" {
  io.make_folders("drop")
  if each(true, false) { Fs.can_sync_folders = false } else { file_details.chmod("drop", 0o300) }
  for if_taken in [IfTaken.refuse, :replace] {
    save("drop/out", :usual, if_taken, (edit writer) => writer.add("new"))
  }

  expect io.read("drop/out") == "new".bytes
}

test "an input that's moved over the hidden file is neither removed nor given the name" {
  io.save("input", "precious")
  inputs = [Identity { subject: :only_file, opened_as: io.open("input").stat() }]
  var hidden = ""
  expect save("out", :usual, each(IfTaken.all), inputs, (edit writer) => {
    writer.add("new")
    hidden = io.list_names(".")[0]
    io.rename("input", "./{hidden}")
  }) fails io.Error { .. }

  expect io.list_names(".") == [hidden] and io.read("./{hidden}") == "precious".bytes
}
