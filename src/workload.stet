// Makes up the changes that a database goes through.
import random { Rng }
import ./database { Change, Database, Fanout }

// The first records have the keys 0, 10, 20 and so on, which leaves room to add more between them.
const key_spacing = 10

// Inserting neighbors together is several times faster than missing the cache for each record.
const load_run = 32

// Returns a database whose records were inserted in short runs, and those in a random order.
pub fn load(record_count: Size, fanout: Fanout, edit rng: Rng) -> Database {
  var starts = List.filled_by(record_count.ceil_div(load_run), run => run * load_run)
  rng.shuffle(edit starts)
  var loaded = Database.new(fanout)
  for start in starts {
    for index in start..min(start + load_run, record_count) {
      loaded.apply(:put(index * key_spacing))
    }
  }

  loaded
}

// Returns changes to such a database. Most come in runs of nearby keys, so that leaves split and
// merge.
pub fn changes(count: Size, record_count: Size, fanout: Fanout, edit rng: Rng) -> List<Change> {
  var made = List<Change>()
  while made.size < count {
    start = rng.below(record_count + 1) * key_spacing
    run = min(1 + rng.below(2 * fanout), count - made.size)
    match rng.below(3) {
      0 => for step in 0..run { made.push(:put(start + step)) }
      1 => for step in 0..run { made.push(:delete(start + step * key_spacing)) }
      else => made.push(:put(start))
    }
  }

  made
}
