// Simulated power failures whose true story is known, for tests.
import random { Rng }
import ./database { Change, Database }
import ./plain { Record }
import ./power_failure { Victim }
import ./stranger { Stranger }
import ./workload

// Whose database it was: the one behind `make`, or the stranger's.
pub type Source = own | stranger

pub data Trial {
  file: List<u8>,
  victims: List<Victim>,  // In page order.

  // The whole file, and its records, as of the newest stamp that survives.
  true_file: List<u8>,
  true_records: List<Record>,

  past: Past,
  surviving: Int,  // The moment of the past that has that stamp.
}

// All that a database went through. Moment 0 is before its first change.
pub type Past = own(changes: List<Change>) | stranger(moments: List<Stranger>)

pub fn Past.last_moment(self) -> Int {
  match self {
    :own(changes) => changes.size
    :stranger(moments) => moments.size - 1
  }
}

pub fn Past.file_at(self, moment: Int) -> List<u8> {
  match self {
    :own(changes) => file_after(changes[..moment])
    :stranger(moments) => moments[moment].file()
  }
}

pub fn Past.records_at(self, moment: Int) -> List<Record> {
  match self {
    :own(changes) => records_after(changes[..moment])
    :stranger(moments) => copy moments[moment].records
  }
}

// A true backup. It's often a recent one, and may have the very stamp that survives.
pub fn Trial.backup_moment(self, edit rng: Rng) -> Int {
  @surviving - rng.below(min(if rng.chance(0.5) { 4 } else { 100 }, @surviving) + 1)
}

// A backup that's often wrong: another database's, one from a copy that went its own way for a few
// changes, or this one's at any moment.
pub fn Trial.any_backup(self, edit rng: Rng) -> List<u8> {
  match rng.below(8) {
    0 => trial(if @past is :own(_) { :own } else { :stranger }, rng.below(1 << 32), 1, 1).file
    1 => @past.file_at(rng.between(@surviving, @past.last_moment()))
    2 => @past.file_at(@backup_moment(edit rng))
    else => @past.fork(@backup_moment(edit rng), 1 + rng.below(3), edit rng)
  }
}

// The file of a copy that was made at this moment, and then had up to this many other changes.
fn Past.fork(self, moment: Int, most: Size, edit rng: Rng) -> List<u8> {
  match self {
    :own(changes) => file_after(changes[..moment] + workload.changes(most, 50, 4, edit rng))
    :stranger(moments) => {
      var forked = copy moments[moment]
      for later in moments[moment + 1..].first_items(most) {
        forked.change(later.stamp(), edit rng)
      }

      forked.file()
    }
  }
}

// Trees of one to five levels, with up to this many torn pages and this many stale ones.
pub fn trial(source: Source, seed: Int, max_torn: Size, max_stale: Size) -> Trial {
  var rng = random.new(seed)
  match source {
    :own => own_trial(max_torn, max_stale, edit rng)
    :stranger => strangers_trial(max_torn, max_stale, edit rng)
  }
}

fn own_trial(max_torn: Size, max_stale: Size, edit rng: Rng) -> Trial {
  var synced = Database.new(4)
  record_count = rng.below(100)
  var history = List.filled_by(record_count, index => Change.put(index * 10))
  rng.shuffle(edit history)
  history.append(workload.changes(rng.below(80), record_count, 4, edit rng))
  for change in history { synced.apply(change) }

  changes = workload.changes(1 + rng.below(80), record_count, 4, edit rng)
  var latest = copy synced
  for change in changes { latest.apply(change) }
  written = numbers_below(latest.page_count()).count(at => latest.stamp_of(at) > synced.stamp())

  (torn, stale) = victim_counts(written, max_torn, max_stale, edit rng)
  aftermath = power_failure.strike(synced, changes, torn, stale, edit rng)
  var file = List<u8>()
  for number in 0..aftermath.page_count() { file.extend(aftermath.page(number)) }

  // The change at index i has stamp i + 1.
  history.append(changes)
  surviving = newest_stamp(file)
  (true_file, true_records) =
    (file_after(history[..surviving]), records_after(history[..surviving]))
  Trial {
    file,
    victims: aftermath.victims,
    true_file,
    true_records,
    past: :own(history),
    surviving,
  }
}

fn file_after(history: [Change]) -> List<u8> {
  var truth = Database.new(4), file = List<u8>()
  for change in history { truth.apply(change) }
  for number in 0..truth.page_count() { file.extend(truth.encode(number)) }
  file
}

fn records_after(history: [Change]) -> List<Record> {
  var model = Map<Int, Text>()
  for index, change in history {
    match change {
      :put(key) => model[key] = "written at {index + 1}"
      :delete(key) => _ = model.swap_remove(key)
    }
  }

  model.map((key, value) => Record { key, value: copy value.bytes }).sorted_by(record => record.key)
}

fn strangers_trial(max_torn: Size, max_stale: Size, edit rng: Rng) -> Trial {
  moments = stranger.history(1 + rng.below(70), edit rng)
  (synced, latest) = (rng.below(moments.size - 1), moments[moments.size - 1])
  var written = copy latest.sheets
  written.retain(sheet => sheet.stamp > moments[synced].stamp())
  rng.shuffle(edit written)

  (torn, stale) = victim_counts(written.size, max_torn, max_stale, edit rng)
  var file = latest.file(), victims = List<Victim>()
  for index, sheet in written[..torn + stale] {
    write = moments.count(moment => moment.stamp() < sheet.stamp)
    saved = moments[if rng.chance(0.5) { synced } else { rng.between(synced, write - 1) }]
    earlier = saved.sheets.get(sheet.number).map(it => it.bytes()) else List.filled(4096, u8(0))
    arrived = if index < torn { 512 * rng.between(1, 7) } else { 0 }
    file[sheet.number * 4096 + arrived..(sheet.number + 1) * 4096].copy_from(earlier[arrived..])
    victims.push(Victim { page: sheet.number, harm: if index < torn { :torn } else { :stale } })
  }

  while file.last_items(4096).all(byte => byte == 0) { file.truncate(file.size - 4096) }
  newest = newest_stamp(file)
  surviving = moments.find_where(moment => moment.stamp() == newest) else panic("a change made it")
  (true_file, true_records) = (moments[surviving].file(), copy moments[surviving].records)
  victims.sort_by(victim => victim.page)
  Trial { file, victims, true_file, true_records, past: :stranger(moments), surviving }
}

// One page at least is spared, since with none left it wouldn't be a tree file.
fn victim_counts(written: Int, max_torn: Size, max_stale: Size, edit rng: Rng) -> (Size, Size) {
  torn = min(rng.below(max_torn + 1), written - 1)
  (torn, rng.below(min(max_stale, written - 1 - torn) + 1))
}

fn newest_stamp(file: [u8]) -> Int {
  plain.intact_sheets(file).map(sheet => sheet.stamp).max() else panic("a page is spared")
}

fn numbers_below(count: Size) -> List<Int> { List.filled_by(count, number => number) }
