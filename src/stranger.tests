// Someone else's database, for tests. It keeps to FORMAT.md, but does much that the program's own
// never does. Its keys and stamps go up to the very top, and its values fill whole pages. It moves
// records between neighbors that both stay, merges in either direction, leaves nodes empty or with
// one child, and takes free pages from anywhere on the list.
import random { Rng }
import ./plain { Place, Pointer, Record, Sheet, key_end, node_place }

// A node's range ends where the next one's on its level starts.
data Node { page: Int, low: Int }

pub type Stranger {
  pub readonly records: List<Record> = [],
  levels: List<List<Node>> = [[Node { page: 1, low: 0 }]],  // From the leaves up to the root.
  free: List<Int> = [],                                     // By rank.
  page_count: Int = 2,
  pub readonly sheets: List<Sheet> = [],  // By page number, as of the last change.
}

pub fn Stranger.new(stamp: Int) -> Stranger {
  var empty = Stranger {}
  empty.write(stamp)
  empty
}

// Makes a few random edits, as one change.
pub fn Stranger.change(edit self, stamp: Int, edit rng: Rng) {
  before = copy @sheets[1..]
  while @sheets[1..] == before {
    for _ in 0..1 + rng.below(3) { @edit_at_random(edit rng) }
    while @overfull_leaf() is some(key) { @split(0, key, edit rng) }
    @write(stamp)
  }
}

fn Stranger.edit_at_random(edit self, edit rng: Rng) {
  level = if rng.chance(0.6) { 0 } else { rng.below(@levels.size) }
  index = rng.below(@levels[level].size)
  key = if level == 0 { any_key(edit rng) } else { rng.choice(@levels[level - 1])?.low else 0 }
  match rng.below(12) {
    0..=3 => @put(Record { key: any_key(edit rng), value: any_value(edit rng) })
    4 => if not @records.is_empty() { @records.remove(rng.below(@records.size)) }
    5 | 6 => if @levels.size < 5 or level < 4 { @split(level, key, edit rng) }
    7 => @merge(level, index, edit rng)
    8..=10 => @move_boundary(level, key, rng.chance(0.5))
    else => if @levels.size > 1 and @levels[@levels.size - 2].size == 1 {
      @free.push(@levels.remove(@levels.size - 1)[0].page)
    }
  }
}

// They're in three clusters, so that keys and boundaries often meet.
fn any_key(edit rng: Rng) -> Int {
  match rng.below(3) {
    0 => rng.below(12)
    1 => (1 << 32) - 6 + rng.below(12)
    else => key_end - 1 - rng.below(12)
  }
}

// Two values of 2,012 bytes fill a leaf, and so does one of 4,034.
fn any_value(edit rng: Rng) -> List<u8> {
  sizes = [0, 1, rng.below(300), rng.below(4035), 2012, 2013, 4033, 4034]
  size = sizes[rng.below(sizes.size)]
  if rng.chance(0.1) { List.filled(size, u8(0)) } else { rng.bytes(size) }
}

fn Stranger.put(edit self, take record: Record) {
  @records.retain(held => held.key != record.key)
  @records.insert(@records.count(held => held.key < record.key), record)
}

// Starts a new node at this key, unless one starts there.
fn Stranger.split(edit self, level: Int, key: Int, edit rng: Rng) {
  if @levels[level].any(node => node.low == key) { return }
  if level == @levels.size - 1 { @levels.push([Node { page: @allocate(edit rng), low: 0 }]) }
  index = @levels[level].count(node => node.low < key)
  var number = @allocate(edit rng)
  if rng.chance(0.5) { swap(edit number, edit @levels[level][index - 1].page) }
  @levels[level].insert(index, Node { page: number, low: key })
}

// Joins a node to the one before it, if they have the same parent.
fn Stranger.merge(edit self, level: Int, index: Int, edit rng: Rng) {
  low = @levels[level][index].low
  if index == 0 or @levels[level + 1].any(parent => parent.low == low) { return }
  var number = @levels[level].remove(index).page
  if rng.chance(0.5) { swap(edit number, edit @levels[level][index - 1].page) }
  @free.push(number)
}

// Moves the boundary just before or just after a key to that key, so that one node takes over part
// of its neighbor. They needn't have the same parent.
fn Stranger.move_boundary(edit self, level: Int, key: Int, is_before: Bool) {
  if @levels[level].any(node => node.low == key) { return }
  index = @levels[level].count(node => node.low < key) - Int(is_before)
  from = @levels[level].get(index)?.low else return
  if from == 0 { return }
  for edit nodes in @levels[level..] {
    for edit node in nodes {
      if node.low == from { node.low = key }
    }
  }
}

fn Stranger.allocate(edit self, edit rng: Rng) -> Int {
  if not @free.is_empty() { return @free.remove(rng.below(@free.size)) }
  @page_count += 1
  @page_count - 1
}

// Returns the last key of a leaf whose records don't fit.
fn Stranger.overfull_leaf(self) -> Int? {
  for index in 0..@levels[0].size {
    held = @records_in(@place_of(0, index))
    if held.sum(record => 10 + record.value.size) > 4044 { return held.last()?.key }
  }

  none
}

fn Stranger.place_of(self, level: Int, index: Int) -> Place {
  node_place(level, @levels[level][index].low, @levels[level].get(index + 1)?.low else key_end)
}

fn Stranger.records_in(self, place: Place) -> List<Record> {
  @records.filter(record => place.low <= record.key < place.high)
}

// Lays out every page, from the bottom up. Only those that differ get the new stamp.
fn Stranger.write(edit self, stamp: Int) {
  @sheets.grow_to(@page_count, Sheet { number: 0, stamp, place: Place { kind: :header } })
  var below = List<Pointer>()
  for level in 0..@levels.size {
    nodes = @levels[level]
    var written = List<Pointer>()
    for index, node in nodes {
      place = @place_of(level, index)
      var sheet = Sheet { number: node.page, stamp, place }
      sheet.pointers = below.filter(child => place.low <= child.place.low < place.high)
      if level == 0 {
        sheet.records = @records_in(place)
        sheet.previous = nodes.get(index - 1)?.page else 0
        sheet.next = nodes.get(index + 1)?.page else 0
      }

      written.push(@write_if_changed(sheet))
    }

    below = written
  }

  var first_free = List<Pointer>()
  for index, number in copy @free {
    place = Place { kind: :free, rank: index + 1 }
    first_free = [@write_if_changed(Sheet { number, stamp, place, pointers: first_free })]
  }

  (place, pointers) = (Place { kind: :header }, below + first_free)
  @sheets[0] = Sheet { number: 0, stamp, place, page_count: @page_count, pointers }
}

fn Stranger.write_if_changed(edit self, take sheet: Sheet) -> Pointer {
  edit held = @sheets[sheet.number]
  if Sheet { ..held, stamp: sheet.stamp } != sheet { held = sheet }
  Pointer { page: held.number, stamp: held.stamp, place: held.place }
}

// The pages and the records after each of some changes, oldest first.
pub fn history(change_count: Size, edit rng: Rng) -> List<Stranger> {
  var stamp = if rng.chance(0.5) { 0 } else { Int.max_value() - 2 * change_count }
  var database = Stranger.new(stamp), moments: List<Stranger> = [database]
  for _ in 0..change_count {
    stamp += 1 + rng.below(2)
    database.change(stamp, edit rng)
    moments.push(database)
  }

  moments
}

pub fn Stranger.stamp(self) -> Int { @sheets[0].stamp }

pub fn Stranger.file(self) -> List<u8> { @sheets.flat_map(sheet => sheet.bytes()) }

test "the stranger's files are sound, and hold its records" (seed: u32) {
  var rng = random.new(seed)
  for index, moment in history(60, edit rng) {
    if index % 20 == 0 { expect plain.walk(moment.file()) == moment.records }
  }
}

test "the stranger reaches the extremes, and moves records between leaves that both stay" {
  var rng = random.new(1)
  moments = history(300, edit rng)
  expect moments.any(moment => moment.records.last()?.key == key_end - 1)
  expect moments.any(moment => moment.records.any(record => record.value.size == 4034))
  expect moments.any(moment => moment.levels.size >= 4 and moment.free.size > 1)
  expect List.filled_by(300, at => at).any(at => has_borrowed(moments[at], moments[at + 1]))
}

fn has_borrowed(before: Stranger, after: Stranger) -> Bool {
  before.levels[0].map(leaf => leaf.page) == after.levels[0].map(leaf => leaf.page)
    and before.records == after.records
    and before.levels[0].any(leaf => {
      before.sheets[leaf.page].records != after.sheets[leaf.page].records
    })
}
