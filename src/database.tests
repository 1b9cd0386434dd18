import random
import ./workload

// Follows the encoded pages from a pointer, and collects the leaves, the records and every page
// seen.
data Found { pages: List<Int> = [], leaves: List<Head> = [], records: List<(Int, Text)> = [] }

fn follow(database: Database, pointer: Pointer, edit found: Found) {
  bytes = database.encode(pointer.page)
  decoded = page.decode(pointer.page, bytes)
  expect pointer.matches(decoded.head)
  found.pages.push(pointer.page)
  if pointer.role is :node(0, _) { found.leaves.push(decoded.head) }
  for (key, value) in decoded.records() { found.records.push((key, value.utf8_lossy())) }
  for child in decoded.pointers() { follow(database, child, edit found) }
}

test "the pages form a tree that holds what a plain map does" (seed: u32, record_count: u8) {
  var rng = random.new(seed), database = Database.new(4), model = Map<Int, Text>()
  var changes = List.filled_by(record_count, index => Change.put(index * 10))
  changes.append(workload.changes(300, record_count, 4, edit rng))
  for index, change in changes {
    database.apply(change)
    match change {
      :put(key) => model[key] = "written at {index + 1}"
      :delete(key) => _ = model.swap_remove(key)
    }
  }

  var found = Found {}
  follow(database, database.pointer_to(0), edit found)
  expect found.records == model.map((key, value) => (key, value)).sorted()
  expect found.pages.sorted() == List.filled_by(database.page_count(), number => number)
  order = [0] + found.leaves.map(leaf => Int(leaf.number)) + [0]
  for index, leaf in found.leaves {
    expect leaf.previous == order[index] and leaf.next == order[index + 2]
  }
}

// The doctor relies on this to tell a stale page from a current one.
test "a page's bytes change exactly when its stamp does" (seed: u32) {
  var rng = random.new(seed)
  var database = workload.load(30, 4, edit rng)
  for change in workload.changes(40, 30, 4, edit rng) {
    before = copy database
    database.apply(change)
    for number in 0..before.page_count() {
      is_written = database.stamp_of(number) == database.stamp()
      expect (database.encode(number) != before.encode(number)) == is_written
    }
  }
}

test "deleting everything frees the pages, and they're used again" {
  var rng = random.new(1)
  var database = workload.load(100, 4, edit rng)
  full_size = database.page_count()
  for index in 0..100 { database.apply(:delete(index * 10)) }
  expect database.nodes.count(node => node.head.role is :free(_)) == full_size - 2
  for key in 0..20 { database.apply(:put(key)) }
  expect database.page_count() == full_size
}
