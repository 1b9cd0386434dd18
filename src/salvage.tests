import crc
import file_changes
import io
import random
import system { FakeDisk }
import ./checker
import ./database { Change }
import ./page { Head, key_end }
import ./records
import ./report
import ./samples { file_with, file_with_torn, forged, leaf, middle_leaf, node }
import ./trials { trial }

with Fs, Disk, FileInfo, FileControl = FakeDisk.new()

data Rebuilt { records: List<(Int, Text)>, doubtful: List<Doubtful> }

// Also checks that the fresh file is healthy.
fn rebuild(bytes: [u8]) -> Rebuilt {
  Fs.files["damaged"] = copy bytes
  damaged = tree_file.open("damaged")
  chosen = plan(damaged)
  file_changes.save_by_writer("fresh", true, (edit out) => { _ = chosen.write(damaged, edit out) })

  fresh = tree_file.open("fresh")
  expect checker.diagnose(fresh, report.full).is_healthy()
  var found = List<(Int, Text)>()
  records.each(fresh, (key, value) => found.push((key, value.utf8_lossy())))
  Rebuilt { records: found, doubtful: chosen.doubtful }
}

fn Rebuilt.keys(self) -> List<Int> { @records.map(record => record.0) }

fn doubtful(low: Int, high: Int, doubt: Doubt) -> Doubtful {
  Doubtful { keys: KeyRange { low, high }, doubt }
}

test "damage to the header or the free list costs nothing" {
  rebuilt = rebuild(file_with_torn(each(List<Int>(), [0], [5, 6])))
  expect rebuilt.keys() == [10, 20, 110, 120, 210] and rebuilt.doubtful == []
}

test "the keys of a leaf that isn't intact are lost" {
  rebuilt = rebuild(each(file_with_torn([2]), file_with([(2, leaf(middle_leaf, [120, 110]))])))
  expect rebuilt.keys() == [10, 20, 210] and rebuilt.doubtful == [doubtful(100, 200, :lost)]
  expect rebuild(file_with_torn([1, 2, 3]))
    == Rebuilt { records: [], doubtful: [doubtful(0, key_end, :lost)] }
}

test "under a torn branch, only the newest leaf is sure" {
  rebuilt = rebuild(file_with_torn([4]))
  expect rebuilt.keys() == [10, 20, 110, 120, 210]
  expect rebuilt.doubtful == [doubtful(0, 100, :unconfirmed), doubtful(200, key_end, :unconfirmed)]
}

test "a stale leaf is used if there's nothing later" {
  rebuilt = rebuild(file_with([(2, leaf(Head { ..middle_leaf, stamp: 4 }, [150]))]))
  expect rebuilt.keys() == [10, 20, 150, 210]
    and rebuilt.doubtful == [doubtful(100, 200, :outdated)]
}

test "a stale leaf neither replaces a later value nor brings back a deleted key" {
  unsplit = Head { number: 1, stamp: 1, role: node(0, 0, 200), next: 3 }
  rebuilt = rebuild(file_with([(1, leaf(unsplit, [10, 110, 150]))]))
  expect rebuilt.records == [(10, "from 1"), (110, "from 2"), (120, "from 2"), (210, "from 3")]
  expect rebuilt.doubtful == [doubtful(0, 100, :outdated)]
}

test "of two leaves with one stamp, the first wins and is doubted" {
  rebuilt = rebuild(file_with([(7, leaf(Head { ..middle_leaf, number: 7 }, [150]))]))
  expect rebuilt.keys() == [10, 20, 110, 120, 210]
    and rebuilt.doubtful == [doubtful(100, 200, :tied)]
}

// The rest compare with plain models, which read the bytes as FORMAT.md says to.
fn passing_pages(file: [u8]) -> List<[u8]> {
  file.chunks(4096).filter(bytes => crc.crc32c(0, bytes[..4092]) == bytes.load_le32(4092))
}

fn latest_records(file: [u8]) -> List<(Int, Text)> {
  leaves = passing_pages(file).filter(bytes => bytes[4] == 2 and bytes[5] == 0)
  var kept = List<(Int, Text)>()
  for bytes in leaves {
    var at = 48
    for _ in 0..bytes.load_le16(6) {
      (key, size) = (bytes.load_le64(at), Int(bytes.load_le16(at + 8)))
      is_beaten = leaves.any(other => {
        other.load_le64(32) <= key < other.load_le64(40)
          and other.load_le64(24) > bytes.load_le64(24)
      })

      if not is_beaten {
        kept.push((Int(key), bytes[at + 10..at + 10 + size].utf8_lossy()))
      }

      at += 10 + size
    }
  }

  kept.sorted()
}

fn records_after(history: [Change]) -> List<(Int, Text)> {
  var model = Map<Int, Text>()
  for index, change in history {
    match change {
      :put(key) => model[key] = "written at {index + 1}"
      :delete(key) => _ = model.swap_remove(key)
    }
  }

  model.map((key, value) => (key, value)).sorted()
}

test "a healthy file is rebuilt whole, with no doubts" (seed: u32) {
  struck = trial(seed, 0, 0)
  expect rebuild(struck.file) == Rebuilt { records: records_after(struck.history), doubtful: [] }
}

test "each record is the latest that passed a checksum, and right unless it's doubted" (
  seed: u32,
  is_heavy: Bool,
) {
  struck = if is_heavy { trial(seed, 6, 60) } else { trial(seed, 2, 4) }
  rebuilt = rebuild(struck.file)
  expect rebuilt.records == latest_records(struck.file)

  newest = passing_pages(struck.file).map(bytes => Int(bytes.load_le64(24))).max()
    else panic("a page is spared")
  truth = records_after(struck.history[..newest])
  expect undoubted(rebuilt.records, rebuilt.doubtful) == undoubted(truth, rebuilt.doubtful)
}

fn undoubted(all: [(Int, Text)], ranges: [Doubtful]) -> List<(Int, Text)> {
  all.filter(((key, _)) => not ranges.any(range => range.keys.low <= key < range.keys.high))
}

// Random damage never gets past a checksum, so this repairs it, to reach the code behind it.
test "forged pages never crash the doctor, or get into a rebuilt file's structure" (seed: u32) {
  var rng = random.new(seed), file = trial(seed, 1, 2).file
  for _ in 0..1 + rng.below(6) {
    start = rng.below(file.size / 4096) * 4096
    byte = u8(rng.below(if rng.chance(0.5) { 8 } else { 256 }))
    file[start..start + 4096].copy_from(forged(file[start..start + 4096], 4 + rng.below(104), [
      byte,
    ]))
  }

  Fs.files["forged"] = file
  is_healthy = checker.diagnose(tree_file.open("forged"), report.brief).is_healthy()
  rebuilt = rebuild(file)
  if is_healthy { expect rebuilt.doubtful == [] }
}

test "a leaf that goes bad after it was chosen isn't copied" {
  Fs.files["damaged"] = file_with([])
  damaged = tree_file.open("damaged")
  chosen = plan(damaged)
  io.open_to_write("damaged").write_at(2 * 4096 + 60, "?")
  expect file_changes.save_by_writer("fresh", true, (edit out) => {
    _ = chosen.write(damaged, edit out)
  }) fails io.Error { reason: :changed, .. }

  expect not io.exists("fresh")
}
