// `dump` prints the records of any file that's called healthy. So these compare both that verdict
// and those records with a plain walk down from the header.
import random
import system { FakeDisk }
import ./checker
import ./forgeries
import ./plain { Record, Sheet }
import ./records
import ./report
import ./samples { file_with }
import ./tree_file
import ./trials { Source, trial }

with Fs, Disk, FileInfo, FileControl = FakeDisk.new()

// What `dump` would print, or none if it would refuse.
fn dumped(file: [u8]) -> List<Record>? {
  Fs.files["tree"] = copy file
  tree = tree_file.open("tree") catch :not_a_tree_file { return none }
  if not checker.diagnose(tree, report.brief).is_healthy() { return none }
  var found = List<Record>()
  records.each(tree, (key, value) => found.push(Record { key, value: copy value }))
  found
}

test "after a power failure, a file is healthy just if a plain walk gets through it" (seed: u32) {
  (max_torn, max_stale) = each((0, 0), (1, 1), (0, 60))
  file = trial(each(Source.all), seed, max_torn, max_stale).file
  expect dumped(file) == plain.walk(file)
  if max_stale == 0 { expect plain.walk(file) is not none }
}

test "a forged file is healthy just if a plain walk gets through it" (seed: u32) {
  var rng = random.new(seed)
  original = trial(each(Source.all), seed, 0, 0).file
  for _ in 0..8 {
    var file = copy original
    forgeries.forge(edit file, 2, edit rng)
    expect dumped(file) == plain.walk(file)
  }
}

test "a file is healthy only while each leaf's sibling links lead to its true neighbors" {
  var file = file_with([])
  leaf = plain.intact_sheet(file, each(1..=3)) else panic("it's intact")
  (previous, next) = (each(0..=7), each(0..=7))
  forgeries.put(edit file, Sheet { ..leaf, previous, next })
  expect dumped(file) == plain.walk(file)
  expect (dumped(file) is not none) == (previous == leaf.previous and next == leaf.next)
}

// Every link is answered by one that leads back, so only their ranges give them away.
test "leaves that are chained in a ring, or in the wrong order, aren't healthy" {
  links = each([(3, 2), (1, 3), (2, 1)], [(0, 3), (3, 0), (1, 2)], [(2, 0), (3, 1), (0, 2)])
  var file = file_with([])
  for index, (previous, next) in links {
    leaf = plain.intact_sheet(file, index + 1) else panic("it's intact")
    forgeries.put(edit file, Sheet { ..leaf, previous, next })
  }

  expect dumped(file) is none and plain.walk(file) is none
}

test "siblings that lead round the tree's own leaf, to a copy, aren't healthy" {
  var file = file_with([])
  [header, first, middle, last, ..] = plain.intact_sheets(file) else panic("they're intact")
  forgeries.put(edit file, Sheet { ..header, page_count: 8 })
  forgeries.put(edit file, Sheet { ..first, next: 7 })
  forgeries.put(edit file, Sheet { ..middle, number: 7, records: [] })
  forgeries.put(edit file, Sheet { ..last, previous: 7 })
  expect dumped(file) is none and plain.walk(file) is none
}

test "a file with bytes added or cut off isn't healthy" {
  var file = file_with([])
  size = file.size + each(-4096, -1, 1, 4096)
  file.grow_to(size, 0)
  expect dumped(file[..size]) is none and plain.walk(file[..size]) is none
}
