import file_changes
import system { FakeDisk }
import ./checker
import ./records
import ./report
import ./tree_file

with Fs, Disk, FileInfo, FileControl = FakeDisk.new()

// Builds a file whose record with key i has the size at index i, and checks that it's healthy and
// holds just those. Returns its number of pages.
fn build(sizes: [Size]) -> Int {
  file_changes.save_by_writer("tree", true, (edit out) => {
    var builder = start(edit out), source = Draft.new()
    for key, size in sizes {
      source.add_record(key, List.filled(size, u8.wrap(key)))
      if size <= 4000 { source.add_record(key + 1, "outside the range") }
      bytes = source.finish(Head { number: 1, stamp: 5, role: :node(0, page.all_keys) })
      builder.copy_records(page.decode(1, bytes), KeyRange { low: key, high: key + 1 }, edit out)
    }

    builder.finish(edit out)
  })

  tree = tree_file.open("tree")
  expect checker.diagnose(tree, report.full).is_healthy()
  var count = 0
  records.each(tree, (key, value) => {
    expect key == count and value == List.filled(sizes[key], u8.wrap(key))
    count += 1
  })

  expect count == sizes.size
  tree.page_count()
}

type ValueSize = Int where 0 <= it <= 4034
type ValueSizes = List<ValueSize> where it.size <= 40

test "a built file is healthy, and holds the records that it was given" (sizes: ValueSizes) {
  _ = build(sizes.map(size => Size(size)))
}

test "leaves and branches are filled to the brim" {
  expect build([]) == 2
  expect build([4034]) == 2
  expect build([4034, 0]) == 4
  expect build([2012, 2012]) == 2
  expect build([2012, 2013]) == 4
  expect build(List.filled(202, Size(4000))) == 1 + 202 + 1
  expect build(List.filled(203, Size(4000))) == 1 + 203 + 2 + 1
}
