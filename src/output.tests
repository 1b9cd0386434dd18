import system { FakeDisk }

test "a file that appears during the save isn't replaced"
    with Fs, Disk, FileInfo, FileControl = FakeDisk.new() {
  expect save_new("out", :usual, (edit writer) => {
    writer.add("mine")
    Fs.files["out"] = copy "theirs".bytes
  }) fails io.Error { reason: :exists, .. }

  expect io.read("out") == "theirs".bytes
}
