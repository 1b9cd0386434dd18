// Simulated power failures whose true story is known, for tests.
import random { Rng }
import ./database { Change, Database }
import ./plain { Record }
import ./power_failure { Victim }
import ./stranger
import ./workload

// Whose database it was: the one behind `make`, or the stranger's.
pub type Source = own | stranger

pub data Trial {
  file: List<u8>,
  victims: List<Victim>,  // In page order.

  // The whole file, and its records, as of the newest stamp that survives.
  true_file: List<u8>,
  true_records: List<Record>,
}

// Trees of one to five levels, with up to this many torn pages and this many stale ones.
pub fn trial(source: Source, seed: Int, max_torn: Size, max_stale: Size) -> Trial {
  var rng = random.new(seed)
  match source {
    :own => own_trial(max_torn, max_stale, edit rng)
    :stranger => strangers_trial(max_torn, max_stale, edit rng)
  }
}

fn own_trial(max_torn: Size, max_stale: Size, edit rng: Rng) -> Trial {
  var synced = Database.new(4)
  record_count = rng.below(100)
  var history = List.filled_by(record_count, index => Change.put(index * 10))
  rng.shuffle(edit history)
  history.append(workload.changes(rng.below(80), record_count, 4, edit rng))
  for change in history { synced.apply(change) }

  changes = workload.changes(1 + rng.below(80), record_count, 4, edit rng)
  var latest = copy synced
  for change in changes { latest.apply(change) }
  written = numbers_below(latest.page_count()).count(at => latest.stamp_of(at) > synced.stamp())

  (torn, stale) = victim_counts(written, max_torn, max_stale, edit rng)
  aftermath = power_failure.strike(synced, changes, torn, stale, edit rng)
  var file = List<u8>()
  for number in 0..aftermath.page_count() { file.extend(aftermath.page(number)) }

  // The change at index i has stamp i + 1.
  surviving = (history + changes)[..newest_stamp(file)]
  var truth = Database.new(4), true_file = List<u8>()
  for change in surviving { truth.apply(change) }
  for number in 0..truth.page_count() { true_file.extend(truth.encode(number)) }
  Trial { file, victims: aftermath.victims, true_file, true_records: records_after(surviving) }
}

fn records_after(history: [Change]) -> List<Record> {
  var model = Map<Int, Text>()
  for index, change in history {
    match change {
      :put(key) => model[key] = "written at {index + 1}"
      :delete(key) => _ = model.swap_remove(key)
    }
  }

  model.map((key, value) => Record { key, value: copy value.bytes }).sorted_by(record => record.key)
}

fn strangers_trial(max_torn: Size, max_stale: Size, edit rng: Rng) -> Trial {
  moments = stranger.history(1 + rng.below(70), edit rng)
  (synced, latest) = (rng.below(moments.size - 1), moments[moments.size - 1])
  var written = copy latest.sheets
  written.retain(sheet => sheet.stamp > moments[synced].stamp())
  rng.shuffle(edit written)

  (torn, stale) = victim_counts(written.size, max_torn, max_stale, edit rng)
  var file = latest.file(), victims = List<Victim>()
  for index, sheet in written[..torn + stale] {
    write = moments.count(moment => moment.stamp() < sheet.stamp)
    saved = moments[if rng.chance(0.5) { synced } else { rng.between(synced, write - 1) }]
    earlier = saved.sheets.get(sheet.number).map(it => it.bytes()) else List.filled(4096, u8(0))
    arrived = if index < torn { 512 * rng.between(1, 7) } else { 0 }
    file[sheet.number * 4096 + arrived..(sheet.number + 1) * 4096].copy_from(earlier[arrived..])
    victims.push(Victim { page: sheet.number, harm: if index < torn { :torn } else { :stale } })
  }

  while file.last_items(4096).all(byte => byte == 0) { file.truncate(file.size - 4096) }
  newest = newest_stamp(file)
  truth = moments.first_where(moment => moment.stamp() == newest) else panic("a change made it")
  victims.sort_by(victim => victim.page)
  Trial { file, victims, true_file: truth.file(), true_records: truth.records }
}

// One page at least is spared, since with none left it wouldn't be a tree file.
fn victim_counts(written: Int, max_torn: Size, max_stale: Size, edit rng: Rng) -> (Size, Size) {
  torn = min(rng.below(max_torn + 1), written - 1)
  (torn, rng.below(min(max_stale, written - 1 - torn) + 1))
}

fn newest_stamp(file: [u8]) -> Int {
  plain.intact_sheets(file).map(sheet => sheet.stamp).max() else panic("a page is spared")
}

fn numbers_below(count: Size) -> List<Int> { List.filled_by(count, number => number) }
