// Files that are written to while they're being read, as when the database has been started again.
import io
import random
import system { FakeDisk }
import ./backup
import ./checker
import ./forgeries
import ./inputs { Inputs }
import ./meddler { write_now }
import ./page { Head }
import ./plain
import ./records
import ./report
import ./salvage
import ./samples { file_with, leaf, middle_leaf }
import ./steps
import ./trials { Source, trial }

with Fs, Disk, FileInfo, FileControl = FakeDisk.new()

test "a dump is refused if a leaf splits while it's under way" {
  Fs.files["tree"] = file_with([])
  tree = open("tree")
  later = file_with([(2, leaf(Head { ..middle_leaf, next: 7 }, [110]))])
  write_now("tree", later, is_mapped: false)
  expect records.each(tree, (_, _) => {}) fails io.Error { reason: :changed, .. }
}

// Page 7 is just past the end of the file.
test "a dump is refused wherever a pointer is turned while it's under way" {
  var file = file_with([])
  Fs.files["tree"] = file
  tree = open("tree")
  (holder, index) = each((0, 0), (4, 0), (4, 1), (4, 2))
  var sheet = plain.intact_sheet(file, holder) else panic("it's intact")
  sheet.pointers[index].page = each(0, 1, 2, 3, 4, 5, 6, 7, 8, page.max_page_count)
  forgeries.put(edit file, sheet)
  write_now("tree", file, is_mapped: false)
  expect dump(tree) fails io.Error { reason: :changed, .. }
}

test "whatever is written to an open file, each job refuses it" (seed: u32) {
  var rng = random.new(seed), file = trial(each(Source.all), seed, 0, 0).file
  Fs.files["tree"] = file
  opened = Inputs { damaged: open("tree", steps.with_and_without_pins()), backup: none }
  plan = salvage.plan(opened)
  forgeries.forge(edit file, 12, edit rng)
  write_now("tree", file, is_mapped: false)

  expect checker.diagnose(opened.damaged, report.brief) fails io.Error { reason: :changed, .. }
  expect steps.save(plan) fails io.Error { reason: :changed, .. }
  expect plan_and_save(opened) fails io.Error { reason: :changed, .. }
  expect dump(opened.damaged) fails io.Error { reason: :changed, .. }
  expect io.list_names(".") == ["tree"]
}

test "whatever is written to an open backup, and whenever, it's refused by name" (seed: u32) {
  var rng = random.new(seed)
  struck = trial(each(Source.all), seed, 3, 4)
  var backup_bytes = struck.past.file_at(struck.backup_moment(edit rng))
  (Fs.files["damaged"], Fs.files["tree"]) = (copy struck.file, copy backup_bytes)
  forgeries.forge(edit backup_bytes, 12, edit rng)
  expect rebuild_while_backup_changes(backup_bytes, each(0, 1, 2)) fails io.Error {
    path: "tree",
    reason: :changed,
    ..,
  }

  expect io.list_names(".") == ["damaged", "tree"]
}

// The first write comes between opening the backup and accepting it, so this opens the two by hand.
fn rebuild_while_backup_changes(bytes: [u8], step: Int) {
  is_pinned = steps.with_and_without_pins()
  (damaged, candidate) = (open("damaged", is_pinned), open("tree", is_pinned))
  if step == 0 { write_now("tree", bytes, is_mapped: false) }
  opened = Inputs { backup: backup.accept(candidate, damaged), damaged }
  if step == 1 { write_now("tree", bytes, is_mapped: false) }
  plan = salvage.plan(opened)
  if step == 2 { write_now("tree", bytes, is_mapped: false) }
  _ = steps.save(plan)
}

fn plan_and_save(opened: Inputs) { _ = steps.save(salvage.plan(opened)) }

fn dump(tree: TreeFile) {
  var last_key = -1
  records.each(tree, (key, _) => { expect key > replace(edit last_key, key) })
}
