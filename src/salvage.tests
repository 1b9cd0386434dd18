import io
import random
import system { FakeDisk }
import ./backup { Mismatch }
import ./checker
import ./forgeries
import ./meddler
import ./page { Head, key_end }
import ./plain { Record }
import ./records
import ./report
import ./samples { branch, earlier_file, file_with, file_with_torn, leaf, middle_leaf, node }
import ./steps
import ./trials { Source, trial }

with Fs, Disk, FileInfo, FileControl = FakeDisk.new()

data Rebuilt { records: List<Record>, doubtful: List<Doubtful>, from_backup: Int = 0 }

// Also checks that the fresh file is healthy.
fn rebuild(bytes: [u8], backup_bytes: [u8]? = none) -> Rebuilt {
  opened = steps.open(bytes, backup_bytes)
  chosen = plan(opened)
  tally = steps.save(chosen)

  fresh = tree_file.open("fresh")
  expect checker.diagnose(fresh, report.full).is_healthy()
  var found = List<Record>()
  records.each(fresh, (key, value) => found.push(Record { key, value: copy value }))
  expect plain.walk(io.read("fresh")) == found and tally.records == found.size
  Rebuilt { records: found, doubtful: chosen.doubtful, from_backup: tally.from_backup }
}

fn Rebuilt.keys(self) -> List<Int> { @records.map(record => record.key) }

fn doubtful(low: Int, high: Int, doubt: Doubt) -> Doubtful {
  Doubtful { keys: KeyRange { low, high }, doubt }
}

test "damage to the header or the free list costs nothing" {
  rebuilt = rebuild(file_with_torn(each(List<Int>(), [0], [5, 6])))
  expect rebuilt.keys() == [10, 20, 110, 120, 210] and rebuilt.doubtful == []
}

test "the keys of a leaf that isn't intact are lost" {
  rebuilt = rebuild(each(file_with_torn([2]), file_with([(2, leaf(middle_leaf, [120, 110]))])))
  expect rebuilt.keys() == [10, 20, 210] and rebuilt.doubtful == [doubtful(100, 200, :lost)]
  expect rebuild(file_with_torn([1, 2, 3]))
    == Rebuilt { records: [], doubtful: [doubtful(0, key_end, :lost)] }
}

test "under a torn branch, only the newest leaf is sure" {
  rebuilt = rebuild(file_with_torn([4]))
  expect rebuilt.keys() == [10, 20, 110, 120, 210]
  expect rebuilt.doubtful == [doubtful(0, 100, :unconfirmed), doubtful(200, key_end, :unconfirmed)]
}

test "a stale leaf is used if there's nothing later" {
  rebuilt = rebuild(file_with([(2, leaf(Head { ..middle_leaf, stamp: 4 }, [150]))]))
  expect rebuilt.keys() == [10, 20, 150, 210]
    and rebuilt.doubtful == [doubtful(100, 200, :outdated)]
}

test "a stale branch can still show that a leaf missed a write" {
  older_root = Head { number: 4, stamp: 8, role: node(1, 0, key_end) }
  rebuilt = rebuild(file_with([
    (2, leaf(Head { ..middle_leaf, stamp: 4 }, [150])),
    (4, branch(older_root, [(0, 1, 5), (100, 2, 8), (200, 3, 7)])),
  ]))
  expect rebuilt.doubtful == [
    doubtful(0, 100, :unconfirmed),
    doubtful(100, 200, :outdated),
    doubtful(200, key_end, :unconfirmed),
  ]
}

// Leaves 2 and 3 are torn, so some of their keys come from a leaf that was written long ago.
test "a leaf is outdated if it missed being freed, or a write to only its upper keys" {
  (number, low, high) = each((6, 100, 150), (7, 200, 300))
  root = Head { number: 4, stamp: 9, role: node(1, 0, key_end) }
  var bytes = file_with([
    (4, branch(root, [(0, 1, 5), (100, 2, 1), (250, 3, 7)])),
    (number, leaf(Head { number, stamp: 1, role: node(0, low, high) }, [])),
  ])
  for torn in [2, 3] { bytes[torn * 4096] ^= 1 }
  expect rebuild(bytes).doubtful.has(doubtful(low, high, :outdated))
}

test "a stale leaf neither replaces a later value nor brings back a deleted key" {
  unsplit = Head { number: 1, stamp: 1, role: node(0, 0, 200), next: 3 }
  rebuilt = rebuild(file_with([(1, leaf(unsplit, [10, 110, 150]))]))
  expect rebuilt.records.map(record => (record.key, record.value.utf8_lossy()))
    == [(10, "from 1"), (110, "from 2"), (120, "from 2"), (210, "from 3")]
  expect rebuilt.doubtful == [doubtful(0, 100, :outdated)]
}

test "of two leaves with one stamp, the first wins and is doubted" {
  rebuilt = rebuild(file_with([(7, leaf(Head { ..middle_leaf, number: 7 }, [150]))]))
  expect rebuilt.keys() == [10, 20, 110, 120, 210]
    and rebuilt.doubtful == [doubtful(100, 200, :tied)]
}

test "a destroyed leaf comes back from the backup, with no doubt if it's just the right version" {
  backup = earlier_file(8, [110, 150])
  exact = rebuild(file_with_torn([1]), backup)
  expect exact.keys() == [10, 20, 110, 120, 210] and exact.doubtful == [] and exact.from_backup == 2
  older = rebuild(file_with_torn([2]), backup)
  expect older.keys() == [10, 20, 110, 150, 210] and older.from_backup == 2
  expect older.doubtful == [doubtful(100, 200, :restored(8))]
}

test "the backup neither brings back a deleted key, nor is counted for a page that's in both" {
  rebuilt = rebuild(file_with([]), earlier_file(8, [110, 150]))
  expect rebuilt == rebuild(file_with([]))
}

test "a destroyed branch that the backup has vouches for the pages under it" {
  torn = each([4], [0, 4])
  expect rebuild(file_with_torn(torn), file_with([])) == rebuild(file_with([]))
}

test "restored ranges join, and have the backup's stamp and not their leaves'" {
  rebuilt = rebuild(file_with_torn([1, 2, 4]), earlier_file(6, [150]))
  expect rebuilt.keys() == [10, 20, 150, 210] and rebuilt.from_backup == 3
  expect rebuilt.doubtful == [doubtful(0, 200, :restored(8)), doubtful(200, key_end, :unconfirmed)]
}

test "a stale leaf loses to a later one in the backup, and beats an earlier one" {
  stale = file_with([(2, leaf(Head { ..middle_leaf, stamp: 4 }, [130]))])
  rebuilt = rebuild(stale, earlier_file(6, [150]))
  expect rebuilt.keys() == [10, 20, 150, 210]
    and rebuilt.doubtful == [doubtful(100, 200, :restored(8))]

  root = Head { number: 4, stamp: 10, role: node(1, 0, key_end) }
  later = file_with([(4, branch(root, [(0, 1, 5), (100, 2, 10), (200, 3, 7)]))])
  kept = rebuild(later, earlier_file(6, [150]))
  expect kept.keys() == [10, 20, 110, 120, 210] and kept.doubtful == [doubtful(100, 200, :outdated)]
}

test "a backup is refused if it would beat or tie with a trusted leaf" {
  stamp = each(5, 6, 7)
  var file = samples.file_with_moved_leaf(stamp)
  backup_bytes = samples.rival_file()
  if stamp == 7 {
    expect rebuild(file, backup_bytes) == rebuild(file)
  } else {
    expect rebuild(file, backup_bytes) fails Mismatch.contradicts(6, 2)
  }

  // Under a torn root, that leaf isn't trusted, and a tie goes to the lower page.
  file[4 * 4096] ^= 1
  expect rebuild(file, backup_bytes).keys() == [10, 20, if stamp == 7 { 130 } else { 150 }, 210]
}

// The rest compare with plain models, which read the bytes as FORMAT.md says to.
fn latest_records(file: [u8], backup_bytes: [u8] = []) -> List<Record> {
  sheets = plain.sheets_of_both(file, backup_bytes)
  sheets
    .flat_map(leaf => leaf.records.filter(record => plain.latest_leaf(sheets, record.key) == leaf))
    .sorted_by(record => record.key)
}

test "a healthy file is rebuilt whole, with no doubts" (seed: u32) {
  struck = trial(each(Source.all), seed, 0, 0)
  expect rebuild(struck.file) == Rebuilt { records: struck.true_records, doubtful: [] }
}

test "each record is the latest that passed a checksum, and right unless it's doubted" (
  seed: u32,
  is_heavy: Bool,
) {
  (max_torn, max_stale) = if is_heavy { (6, 60) } else { (2, 4) }
  struck = trial(each(Source.all), seed, max_torn, max_stale)
  rebuilt = rebuild(struck.file)
  expect rebuilt.records == latest_records(struck.file)
  expect undoubted(rebuilt.records, rebuilt.doubtful)
    == undoubted(struck.true_records, rebuilt.doubtful)
}

test "with a true backup, no key is lost or older than it, and each is right unless it's doubted" (
  seed: u32,
  is_heavy: Bool,
) {
  var rng = random.new(seed)
  (max_torn, max_stale) = if is_heavy { (20, 60) } else { (3, 4) }
  struck = trial(each(Source.all), seed, max_torn, max_stale)
  moment = struck.backup_moment(edit rng)
  backup_bytes = struck.past.file_at(moment)
  rebuilt = rebuild(struck.file, backup_bytes)
  expect rebuilt.records == latest_records(struck.file, backup_bytes)
  expect rebuilt.from_backup == count_from_backup(struck.file, backup_bytes)
  expect not rebuilt.doubtful.any(range => range.doubt is :lost | :tied)
  expect undoubted(rebuilt.records, rebuilt.doubtful)
    == undoubted(struck.true_records, rebuilt.doubtful)

  // A key that's missing has to have been missing at some moment too.
  since = List.filled_by(struck.surviving + 1 - moment, at => struck.past.records_at(moment + at))
  for key in Set.of((since[0] + rebuilt.records).map(record => record.key)) {
    found = rebuilt.records.first_where(record => record.key == key)
    expect since.any(held => held.first_where(record => record.key == key) == found)
  }
}

test "no backup changes or casts doubt on a key that's trusted without it" (seed: u32) {
  var rng = random.new(seed), struck = trial(each(Source.all), seed, 20, 20)
  if each(false, true) { forgeries.forge(edit struck.file, 4, edit rng) }
  alone = rebuild(struck.file)
  for _ in 0..3 {
    backup_bytes = struck.any_backup(edit rng)
    helped = rebuild(struck.file, backup_bytes) catch Mismatch(_) { continue }
    expect undoubted(helped.records, alone.doubtful) == undoubted(alone.records, alone.doubtful)
    for range in helped.doubtful {
      expect alone.doubtful.sum(other => shared_keys(range, other)) == shared_keys(range, range)
    }

    expect helped.records == latest_records(struck.file, backup_bytes)
    expect helped.from_backup == count_from_backup(struck.file, backup_bytes)
  }
}

fn shared_keys(a: Doubtful, b: Doubtful) -> Int {
  max(min(a.keys.high, b.keys.high) - max(a.keys.low, b.keys.low), 0)
}

fn count_from_backup(file: [u8], backup_bytes: [u8]) -> Int {
  (own, both) = (plain.intact_sheets(file), plain.sheets_of_both(file, backup_bytes))
  latest_records(file, backup_bytes).count(record => {
    plain.latest_leaf(both, record.key) is some(leaf) and not own.has(leaf)
  })
}

fn undoubted(all: [Record], ranges: [Doubtful]) -> List<Record> {
  all.filter(record => not ranges.any(range => range.keys.low <= record.key < range.keys.high))
}

test "forged pages never crash the doctor, or get into a rebuilt file's structure" (seed: u32) {
  var rng = random.new(seed), file = trial(each(Source.all), seed, 1, 2).file
  for _ in 0..1 + rng.below(8) { forgeries.forge_byte(edit file, edit rng) }

  // With no page that starts like a tree file's, it's refused as no tree file, as src/inputs.tests
  // shows.
  if not file.chunks(4096).any(bytes => bytes.starts_with("PFD1")) { return }
  Fs.files["forged"] = file
  is_healthy = checker.diagnose(tree_file.open("forged"), report.brief).is_healthy()
  rebuilt = rebuild(file)
  if is_healthy { expect rebuilt.doubtful == [] }
}

test "each record that's rebuilt from a forged file is the latest of an intact leaf" (seed: u32) {
  var rng = random.new(seed), file = trial(each(Source.all), seed, 1, 4).file
  forgeries.forge(edit file, 8, edit rng)
  if plain.intact_sheets(file).size > 0 { expect rebuild(file).records == latest_records(file) }
}

test "a leaf that goes bad after it was chosen isn't copied" {
  Fs.files["damaged"] = file_with([])
  damaged = tree_file.open("damaged", is_pinned: steps.with_and_without_pins())
  opened = Inputs { damaged, backup: none }
  chosen = plan(opened)
  var spoiled = file_with([])
  spoiled[2 * 4096 + 60] = '?'
  meddler.write_now("damaged", spoiled, is_mapped: true)
  expect steps.save(chosen) fails io.Error { reason: :changed, .. }
  expect not io.exists("fresh")
}
