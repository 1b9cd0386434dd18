import io
import random
import system { FakeDisk }
import ./draft
import ./forgeries
import ./meddler
import ./plain { Sheet }
import ./samples {
  branch, file_with, file_with_torn, forged, healthy_pages, leaf, middle_leaf, node,
}
import ./trials { Source, trial }

with Fs, Disk, FileInfo, FileControl = FakeDisk.new()

fn diagnose_bytes(bytes: [u8], detail: Detail = report.full) -> Report {
  Fs.files["tree"] = copy bytes
  diagnose(tree_file.open("tree"), detail)
}

// Each root cause's page and verdict, in page order.
fn causes(bytes: [u8]) -> List<(Int, Verdict)> {
  diagnose_bytes(bytes).causes
    .map((number, cause) => (number, cause.verdict))
    .sorted_by(cause => cause.0)
}

// The complaints under one root cause, or with none, those that nothing explains.
fn complaints(bytes: [u8], culprit: Int?) -> List<Text> {
  found = diagnose_bytes(bytes)
  group = if culprit is some(number) {
    found.causes.get(number)?.complaints
  } else {
    found.unexplained
  }

  (group else report.Group {}).kept.map(each => each.describe())
}

test "a healthy file draws no complaints" { expect diagnose_bytes(file_with([])).is_healthy() }

test "a torn page is the only root cause" {
  number = each(0..7)
  expect causes(file_with_torn([number])) == [(number, :torn)]
}

test "a page that's blank, corrupt or cut off gets that verdict" {
  expect causes(file_with([(2, List.filled(4096, u8(0)))])) == [(2, :blank)]
  expect causes(file_with([(2, leaf(middle_leaf, [120, 110]))])) == [(2, :corrupt)]
  expect causes(file_with([(3, leaf(middle_leaf, []))])) == [(3, :corrupt)]
  expect causes(file_with([])[..6 * 4096 + 100]) == [(6, :cut_off)]
}

test "a brief report counts the causes that it doesn't keep" {
  found = diagnose_bytes(file_with_torn([1, 3, 6]), Detail { causes: 2, complaints_each: 1 })
  expect found.causes.keys() == [1, 3] and found.blamed.list() == [1, 3, 6]
}

test "a file that's written to during the check is refused" {
  Fs.files["tree"] = file_with([])
  tree = tree_file.open("tree")
  meddler.write_now("tree", concat([file_with([]), "more"]), is_mapped: true)
  expect diagnose(tree, report.full) fails io.Error { reason: :changed, .. }
}

test "a leaf that's older than its parent expects is stale" {
  bytes = file_with([(2, leaf(Head { ..middle_leaf, stamp: 4 }, [110]))])
  expect causes(bytes) == [(2, :stale)]
  expect complaints(bytes, 2) == [
    "page 4 expects page 2 to have stamp 9, but it has 4",
    "nothing leads to page 2, the leaf for keys 100 to 199",
  ]
}

test "a branch that's older than its child is stale" {
  root = Head { number: 4, stamp: 7, role: node(1, 0, page.key_end) }
  bytes = file_with([(4, branch(root, [(0, 1, 5), (100, 2, 4), (200, 3, 7)]))])
  expect causes(bytes) == [(4, :stale)]
  expect complaints(bytes, 4) == [
    "page 0 expects page 4 to have stamp 9, but it has 7",
    "page 4 expects page 2 to have stamp 4, but it has 9",
    "nothing leads to page 2, the leaf for keys 100 to 199",
    "nothing leads to page 4, the level 1 branch for all keys",
  ]
}

test "a header that's older than another page is stale" {
  root = Pointer { page: 4, stamp: 7, role: node(1, 0, page.key_end) }
  bytes = file_with([(0, copy draft.header_page(7, 5, root, none)[..])])
  expect causes(bytes) == [(0, :stale)]
  expect complaints(bytes, 0) == [
    "the header has stamp 7, but the file has writes up to 9",
    "the header counts 5 pages, but the file has 7",
    "page 0 expects page 4 to have stamp 7, but it has 9",
    "nothing leads to page 4, the level 1 branch for all keys",
    "nothing leads to page 5, free page 2 from the end",
  ]
}

test "a leaf that missed being freed is stale" {
  old_leaf = Head { number: 6, stamp: 1, role: node(0, 0, page.key_end) }
  bytes = file_with([(6, leaf(old_leaf, []))])
  expect causes(bytes) == [(6, :stale)]
  expect complaints(bytes, 6) == [
    "page 5 expects page 6 to have stamp 2, but it has 1",
    "page 5 expects page 6 to be the last free page, but it's the leaf for all keys",
    "nothing leads to page 6, the leaf for all keys",
  ]
}

test "all that's missing from a short file is one root cause" {
  whole_pages = each(1..7)
  bytes = file_with([])[..whole_pages * 4096 + each(0, 1)]
  expect causes(bytes) == [(whole_pages, :cut_off)] and complaints(bytes, none) == []
}

test "a wrong range with the right stamp isn't blamed on the power" {
  bytes = file_with([(2, leaf(Head { ..middle_leaf, role: node(0, 100, 201) }, []))])
  expect causes(bytes) == []
  expect complaints(bytes, none).has(
    "page 4 expects page 2 to be the leaf for keys 100 to 199, but it's the leaf for keys 100 to 200"
  )
}

test "a free list that loops, or leaves the file, isn't blamed on the power" {
  looping = file_with([(5, forged(healthy_pages()[5], 48, [5, 0, 0, 0, 3]))])
  expect complaints(looping, none)
    .has("page 5 expects page 5 to be the last free page, but it's free page 2 from the end")
  leaving = file_with([(5, forged(healthy_pages()[5], 48, [99]))])
  expect complaints(leaving, none).has("page 5 can't reach the last free page at page 99")
  expect causes(looping) == [] and causes(leaving) == []
}

test "a leaf that missed a split is stale, even if its parent is torn" {
  unsplit = Head { number: 1, stamp: 1, role: node(0, 0, 200), next: 3 }
  var bytes = file_with([(1, leaf(unsplit, [10, 110]))])
  bytes[4 * 4096 + 100] ^= 1
  expect causes(bytes) == [(1, :stale), (4, :torn)]
  expect complaints(bytes, 1).first_items(2) == [
    "page 1 has page 3 as its next leaf, but that doesn't link back",
    "page 2 has page 1 as its previous leaf, but that doesn't link back",
  ]
}

test "a bad sibling link between current pages isn't blamed on the power" {
  (head, expected) = each(
    (Head { ..middle_leaf, next: 0 }, "page 2 names no next leaf, but there should be one"),
    (Head { ..middle_leaf, previous: 0 }, "page 2 names no previous leaf, but there should be one"),
    (
      Head { ..middle_leaf, next: 6 },
      "page 2 has page 6 as its next leaf, but that's the last free page",
    ),
    (
      Head { ..middle_leaf, next: 2, previous: 2 },
      "page 2 has page 2 as its next leaf, but their ranges don't meet",
    ),
    (Head { ..middle_leaf, next: 99 }, "page 2 can't reach its next leaf at page 99"),
  )
  bytes = file_with([(2, leaf(head, []))])
  expect causes(bytes) == [] and complaints(bytes, none).has(expected)
}

test "a torn branch explains its children, and a torn free page the next one" {
  bytes = file_with_torn([4, 5])
  expect complaints(bytes, 4)[2..] == [
    "nothing leads to page 1, the leaf for keys 0 to 99",
    "nothing leads to page 2, the leaf for keys 100 to 199",
    "nothing leads to page 3, the leaf for keys from 200 up",
  ]
  expect complaints(bytes, 5)[2..] == ["nothing leads to page 6, the last free page"]
}

test "an orphan goes under the nearest damaged branch above it" {
  // Two more levels go above page 4. Page 7 is the root, and both it and page 4 are torn.
  root = Head { number: 7, stamp: 9, role: node(3, 0, page.key_end) }
  middle = Head { number: 8, stamp: 9, role: node(2, 0, page.key_end) }
  first_free = Pointer { page: 5, stamp: 3, role: :free(2) }
  header = draft.header_page(9, 9, Pointer { page: 7, stamp: 9, role: root.role }, first_free)
  var bytes = file_with([
    (0, copy header[..]),
    (7, branch(root, [(0, 8, 9)])),
    (8, branch(middle, [(0, 4, 9)])),
  ])
  expect diagnose_bytes(bytes).is_healthy()
  for number in [4, 7] { bytes[number * 4096] ^= 1 }
  expect complaints(bytes, 7)[2..] == ["nothing leads to page 8, the level 2 branch for all keys"]
  expect complaints(bytes, 4).count(text => text.starts_with("nothing leads")) == 3
}

test "a page that's in neither the tree nor the free list isn't blamed on the power" {
  root = Pointer { page: 4, stamp: 9, role: node(1, 0, page.key_end) }
  bytes = file_with([(0, copy draft.header_page(9, 7, root, none)[..])])
  expect causes(bytes) == []
  expect complaints(bytes, none) == ["nothing leads to page 5, free page 2 from the end"]
}

test "whatever the database did, an undamaged file draws no complaints" (seed: u32) {
  expect diagnose_bytes(trial(each(Source.all), seed, 0, 0).file).is_healthy()
}

test "one damaged page is always found, and explains every complaint" (seed: u32, is_torn: Bool) {
  (max_torn, max_stale) = if is_torn { (1, 0) } else { (0, 1) }
  struck = trial(each(Source.all), seed, max_torn, max_stale)
  found = diagnose_bytes(struck.file)
  expect found.blamed.list() == struck.victims.map(victim => victim.page)
  expect found.unexplained.count == 0
}

test "after any power failure, only damaged pages are blamed" (seed: u32, is_heavy: Bool) {
  (max_torn, max_stale) = if is_heavy { (6, 60) } else { (2, 4) }
  struck = trial(each(Source.all), seed, max_torn, max_stale)
  found = diagnose_bytes(struck.file)

  // If the header and all else that's stale stopped at one moment, the file is a healthy older one.
  if found.is_healthy() {
    expect struck.victims.is_empty() or struck.victims[0].page == 0
  }

  expect found.unexplained.kept == []
  for number, cause in found.causes {
    victim = struck.victims.first_where(victim => victim.page == number)
    expect victim?.harm == if cause.verdict is :torn { :torn } else { :stale }
  }

  for victim in struck.victims {
    if victim.harm is :torn { expect found.blamed.has(victim.page) }
  }
}

test "the size of a batch of orphans makes no difference to the report" (
  seed: u32,
  is_forged: Bool,
) {
  var rng = random.new(seed), file = trial(each(Source.all), seed, 12, 12).file
  if is_forged { forgeries.forge(edit file, 6, edit rng) }
  if not file.contains("PFD1") { return }
  Fs.files["tree"] = file
  tree = tree_file.open("tree")
  at_once = diagnose(tree, report.full)
  batched = diagnose(tree, report.full, batch_size: 1 + rng.below(24))
  expect batched.causes == at_once.causes and batched.unexplained == at_once.unexplained
}

test "a leaked page isn't called stale, even if it's a leaf or a leaf is torn" {
  root = Pointer { page: 4, stamp: 9, role: node(1, 0, page.key_end) }
  header = draft.header_page(9, 7, root, Pointer { page: 6, stamp: 2, role: :free(1) })
  leaked = each(leaf(Head { ..middle_leaf, number: 5, stamp: 1 }, []), healthy_pages()[5])
  var bytes = file_with([(0, copy header[..]), (5, leaked)])
  expect causes(bytes) == []
  bytes[2 * 4096] ^= 1
  expect causes(bytes) == [(2, :torn)]
}

// Other damage may hide the place where the page belongs, and then nothing shows that it leaked.
test "no leaked page is blamed, where the damaged pages led to no others" (seed: u32) {
  var rng = random.new(seed)
  struck = trial(each(Source.all), seed, 1, 1)
  truth = plain.intact_sheets(struck.true_file)
  victims = struck.victims.map(victim => victim.page)
  if not victims.all(number => truth.get(number)?.pointers.size == 0) { return }

  var file = copy struck.file, leaked = copy truth[1 + rng.below(truth.size - 1)]
  leaked.number = truth.size
  leaked.stamp = truth[rng.below(truth.size)].stamp
  for edit pointer in leaked.pointers { pointer.stamp = min(pointer.stamp, leaked.stamp) }
  forgeries.put(edit file, leaked)
  forgeries.put(edit file, Sheet { ..truth[0], page_count: truth.size + 1 })

  found = diagnose_bytes(file)
  expect found.blamed.list() == victims
  expect found.unexplained.kept.any(it => it is :orphan(number, _) and number == leaked.number)
}

// A stale page among other damage can mislead, as README.md warns, so this never mixes the two.
test "an unharmed page that's cut off goes under a damaged page on the way to it" (seed: u32) {
  (max_torn, max_stale) = each((12, 0), (0, 1))
  struck = trial(each(Source.all), seed, max_torn, max_stale)
  truth = plain.intact_sheets(struck.true_file)
  for culprit, cause in diagnose_bytes(struck.file).causes {
    for complaint in cause.complaints.kept {
      :orphan(number, _) = complaint else continue
      if struck.victims.any(victim => victim.page == number) { continue }
      expect way_to(number, truth).has(culprit)
    }
  }
}

// The pages that lead to this one in a healthy file, from the header down.
fn way_to(number: Int, sheets: [Sheet]) -> List<Int> {
  holder = sheets.first_where(sheet => sheet.pointers.any(it => it.page == number)) else return []
  way_to(holder.number, sheets) + [holder.number]
}
