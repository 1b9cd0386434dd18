// Simulated power failures whose true story is known, for tests.
import random
import ./database { Change, Database }
import ./power_failure { Victim }
import ./workload

pub data Trial {
  file: List<u8>,
  victims: List<Victim>,
  history: List<Change>,  // The change at index i has stamp i + 1.
}

// Trees of one to five levels, with up to this many torn pages and this many stale ones.
pub fn trial(seed: Int, max_torn: Size, max_stale: Size) -> Trial {
  var rng = random.new(seed), synced = Database.new(4)
  record_count = rng.below(100)
  var history = List.filled_by(record_count, index => Change.put(index * 10))
  rng.shuffle(edit history)
  history.append(workload.changes(rng.below(80), record_count, 4, edit rng))
  for change in history { synced.apply(change) }

  changes = workload.changes(1 + rng.below(80), record_count, 4, edit rng)
  var latest = copy synced
  for change in changes { latest.apply(change) }
  written = numbers_below(latest.page_count()).count(at => latest.stamp_of(at) > synced.stamp())

  // One page at least is spared, since with none left it wouldn't be a tree file.
  torn = min(rng.below(max_torn + 1), written - 1)
  stale = rng.below(min(max_stale, written - 1 - torn) + 1)
  aftermath = power_failure.strike(synced, changes, torn, stale, edit rng)
  var file = List<u8>()
  for number in 0..aftermath.page_count() { file.extend(aftermath.page(number)) }
  Trial { file, victims: aftermath.victims, history: history + changes }
}

fn numbers_below(count: Size) -> List<Int> { List.filled_by(count, number => number) }
