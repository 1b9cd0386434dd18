import random
import system { FakeDisk }
import ./forgeries
import ./meddler
import ./page { Head }
import ./plain
import ./samples { checksum_twin, earlier_file, file_with, file_with_torn, leaf, middle_leaf, node }
import ./steps
import ./trials { Source, trial }

with Fs, Disk, FileInfo, FileControl = FakeDisk.new()

fn mismatch_of(file: [u8], backup_bytes: [u8]) -> Mismatch? {
  _ = steps.open(file, backup_bytes) catch Mismatch(why) { return why }
  none
}

test "a backup's own pages are those that aren't the same in the file" {
  opened = steps.open(file_with_torn([3]), earlier_file(8, [110]))
  backup = opened.backup else panic("it was given one")
  expect backup.stamp == 8 and backup.own_pages.list() == [0, 2, 3, 4]
}

test "a backup has to be healthy, even if it's too late as well" {
  expect mismatch_of(each(file_with([]), earlier_file(8, [])), file_with_torn([6])) == :unhealthy
}

test "a backup may be as late as the file's newest intact page, and no later" {
  expect mismatch_of(file_with_torn([0, 4]), file_with([])) is none
  expect mismatch_of(file_with_torn([0, 2, 4]), file_with([])) == :too_late(9)
  expect mismatch_of(file_with_torn([0, 1, 2, 3, 4, 5, 6]), file_with([])) == :too_late(9)
}

test "a backup has to have each write up to its stamp, or a later one to that page" {
  backup = earlier_file(6, [110])
  for (stamp, expected) in [(5, none), (7, some(Mismatch.lacks_write(2))), (9, none)] {
    expect mismatch_of(file_with([(2, leaf(Head { ..middle_leaf, stamp }, [110]))]), backup)
      == expected
  }

  other_bytes = leaf(Head { ..middle_leaf, stamp: 6 }, [111])
  expect mismatch_of(file_with([(2, other_bytes)]), backup) == :lacks_write(2)
  past_its_end = leaf(Head { number: 7, stamp: 8, role: node(0, 0, 5) }, [])
  expect mismatch_of(file_with([(7, past_its_end)]), backup) == :lacks_write(7)
}

test "pages with the same checksum and other bytes aren't the same" {
  twin = checksum_twin(leaf(middle_leaf, [110, 120]))
  expect mismatch_of(file_with([(2, twin)]), file_with([])) == :lacks_write(2)
}

test "a true backup is never refused" (seed: u32) {
  var rng = random.new(seed)
  (max_torn, max_stale) = each((2, 4), (6, 60))
  struck = trial(each(Source.all), seed, max_torn, max_stale)
  expect mismatch_of(struck.file, struck.past.file_at(struck.backup_moment(edit rng))) is none
}

// The first three reasons in README.md, as NOTES.md spells them out, by the plain reader.
fn mismatch_by_the_rules(file: [u8], backup_bytes: [u8]) -> Mismatch? {
  if plain.walk(backup_bytes) is none { return :unhealthy }
  (found, in_backup) = (plain.intact_sheets(file), plain.intact_sheets(backup_bytes))
  stamp = in_backup[0].stamp
  if not found.any(sheet => sheet.stamp >= stamp) { return :too_late(stamp) }
  for sheet in found.filter(sheet => sheet.stamp <= stamp) {
    twin = in_backup.get(sheet.number) else return :lacks_write(sheet.number)
    if twin.stamp < sheet.stamp or (twin.stamp == sheet.stamp and twin.bytes() != sheet.bytes()) {
      return :lacks_write(sheet.number)
    }
  }

  none
}

test "any backup is refused for just the first reason that fits" (seed: u32) {
  var rng = random.new(seed), struck = trial(each(Source.all), seed, 6, 20)
  if each(false, true) { forgeries.forge(edit struck.file, 4, edit rng) }
  for _ in 0..3 {
    backup_bytes = struck.any_backup(edit rng)
    expect mismatch_of(struck.file, backup_bytes)
      == mismatch_by_the_rules(struck.file, backup_bytes)
  }
}

test "a true backup isn't blamed for a write to the file while they're compared" {
  (Fs.files["damaged"], Fs.files["backup"]) = (file_with([]), earlier_file(8, [110]))
  is_pinned = steps.with_and_without_pins()
  (damaged, candidate) = (tree_file.open("damaged", is_pinned), tree_file.open("backup", is_pinned))
  later = file_with([(2, leaf(Head { ..middle_leaf, stamp: 8 }, []))])
  meddler.write_now("damaged", later, is_mapped: false)
  expect accept(candidate, damaged) fails io.Error { path: "damaged", reason: :changed, .. }
}
