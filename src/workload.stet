// Makes up the changes that a database goes through.
import random { Rng }
import ./database { Change, Database, Fanout }

// The first records have the keys 0, 10, 20 and so on, which leaves room to add more between them.
const key_spacing = 10

// Returns a database whose records were inserted in a random order.
pub fn load(record_count: Size, fanout: Fanout, edit rng: Rng) -> Database {
  var keys = List.filled_by(record_count, index => index * key_spacing)
  rng.shuffle(edit keys)
  var loaded = Database.new(fanout)
  for key in keys { loaded.apply(:put(key)) }
  loaded
}

// Returns changes to such a database. Most come in runs of nearby keys, so that leaves split and
// merge.
pub fn changes(count: Size, record_count: Size, fanout: Fanout, edit rng: Rng) -> List<Change> {
  var made = List<Change>()
  while made.size < count {
    start = rng.below(record_count + 1) * key_spacing
    run = min(1 + rng.below(2 * fanout), count - made.size)
    match rng.below(3) {
      0 => for step in 0..run { made.push(:put(start + step)) }
      1 => for step in 0..run { made.push(:delete(start + step * key_spacing)) }
      else => made.push(:put(start))
    }
  }

  made
}
