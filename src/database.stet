// A small B+ tree database, held in memory, whose pages make up the files that the doctor examines.
// It splits and merges nodes and reuses free pages, as a real one would.
import ./draft { Draft, PageBytes }
import ./page { Head, KeyRange, PageNumber, Pointer, Role }

// The most records in a leaf, or children in a branch. A hundred of the longest records fit.
pub type Fanout = Int where 4 <= it <= 100

pub type Change = put(key: Int) | delete(key: Int)

// In a leaf, `held` is the stamp at which the record was written. In a branch it's a child's page,
// and `key` is where that child's range starts.
data Entry { key: Int, held: Int }

// For a free page, the head's `next` is the next page on the free list.
data Node { head: Head, entries: List<Entry> = [] }

pub type Database {
  fanout: Fanout,
  nodes: List<Node>,  // By page number. The header's `next` is the first free page.
  root: PageNumber = 1,
  relinked: Int? = none,  // The lowest key of a leaf whose previous link this change has moved.
}

pub fn Database.new(fanout: Fanout) -> Database {
  header = Node { head: Head { number: 0, stamp: 0, role: :header } }
  root = Node { head: Head { number: 1, stamp: 0, role: :node(0, page.all_keys) } }
  Database { fanout, nodes: [header, root] }
}

// The stamp of the latest change, which is also how many changes there have been.
pub fn Database.stamp(self) -> Int { @stamp_of(0) }

pub fn Database.stamp_of(self, number: Int) -> Int { @nodes[number].head.stamp }

pub fn Database.page_count(self) -> Size { @nodes.size }

pub fn Database.apply(edit self, change: Change) {
  @nodes[0].head.stamp += 1
  stamp = @stamp()
  key = match change {
    :put(key) | :delete(key) => key
  }

  path = @stamp_path_to(key)

  edit records = @nodes[path[path.size - 1]].entries
  at = records.partition_point(record => record.key < key)
  if at < records.size and records[at].key == key { records.remove(at) }
  if change is :put(_) { records.insert(at, Entry { key, held: stamp }) }

  for depth in reverse 1..path.size { @rebalance(path[depth - 1], key) }
  @rebalance_root()

  // A split or a merge may have changed the leaf to the right, which can be under another branch.
  if @relinked.take() is some(low) { _ = @stamp_path_to(low) }
}

pub fn Database.encode(self, number: Int) -> PageBytes {
  node = @nodes[number]
  next_free = if node.head.next == 0 { none } else { @pointer_to(node.head.next) }
  match node.head.role {
    :header => draft.header_page(@stamp(), @nodes.size, @pointer_to(@root), next_free)
    :free(_) => draft.free_page(Head { ..node.head, next: 0 }, next_free)
    :node(level, _) => {
      var bytes = Draft.new()
      for entry in node.entries {
        if level == 0 {
          bytes.add_record(entry.key, "written at {entry.held}")
        } else {
          bytes.add_child(entry.key, entry.held, @stamp_of(entry.held))
        }
      }

      bytes.finish(node.head)
    }
  }
}

fn Database.pointer_to(self, number: PageNumber) -> Pointer {
  Pointer { page: number, stamp: @stamp_of(number), role: @nodes[number].head.role }
}

// Marks each page from the root down to the key's leaf as written, and returns them in that order.
fn Database.stamp_path_to(edit self, key: Int) -> List<PageNumber> {
  var path = List<PageNumber>(), number = @root
  loop {
    path.push(number)
    @nodes[number].head.stamp = @stamp()
    node = @nodes[number]
    if node.level() == 0 { return path }
    number = node.entries[node.child_index(key)].held
  }
}

// Splits the child that covers the key if it's too full, or merges it if it's nearly empty.
fn Database.rebalance(edit self, parent: PageNumber, key: Int) {
  index = @nodes[parent].child_index(key)
  size = @child_size(parent, index)
  if size > @fanout {
    @split(parent, index)
  } else if size <= @fanout / 4 and @nodes[parent].entries.size > 1 {
    left = max(index - 1, 0)
    if @child_size(parent, left) + @child_size(parent, left + 1) <= @fanout { @merge(parent, left) }
  }
}

fn Database.rebalance_root(edit self) {
  if @nodes[@root].entries.size > @fanout {
    only_child = Entry { key: 0, held: @root }
    @root = @allocate(:node(@nodes[@root].level() + 1, page.all_keys), [only_child])
    @split(@root, 0)
  }

  while @nodes[@root].level() > 0 and @nodes[@root].entries is [only_child] {
    @release(replace(edit @root, only_child.held))
  }
}

fn Database.child_size(self, parent: PageNumber, index: Int) -> Size {
  @nodes[@nodes[parent].entries[index].held].entries.size
}

fn Database.split(edit self, parent: PageNumber, index: Int) {
  left = @nodes[parent].entries[index].held
  (level, keys) = (@nodes[left].level(), @nodes[left].keys())
  upper_half = @nodes[left].entries.split_off(@fanout / 2)
  middle = upper_half[0].key
  right = @allocate(:node(level, KeyRange { low: middle, high: keys.high }), upper_half)
  @nodes[left].head.role = :node(level, KeyRange { low: keys.low, high: middle })
  @nodes[parent].entries.insert(index + 1, Entry { key: middle, held: right })
  if level == 0 {
    @link_leaves(right, @nodes[left].head.next)
    (@nodes[left].head.next, @nodes[right].head.previous) = (right, left)
  }
}

// Moves the entries of the child after this one into it.
fn Database.merge(edit self, parent: PageNumber, index: Int) {
  left = @nodes[parent].entries[index].held
  right = @nodes[parent].entries.remove(index + 1).held
  level = @nodes[left].level()
  keys = KeyRange { low: @nodes[left].keys().low, high: @nodes[right].keys().high }
  moved = replace(edit @nodes[right].entries, [])
  @nodes[left].entries.append(moved)
  @nodes[left].head = Head { ..@nodes[left].head, stamp: @stamp(), role: :node(level, keys) }
  if level == 0 { @link_leaves(left, @nodes[right].head.next) }
  @release(right)
}

fn Database.link_leaves(edit self, left: PageNumber, right: PageNumber) {
  @nodes[left].head.next = right
  if right != 0 {
    @nodes[right].head.previous = left
    @relinked = @nodes[right].keys().low
  }
}

fn Database.allocate(edit self, role: Role, take entries: List<Entry>) -> PageNumber {
  first_free = @nodes[0].head.next
  number = if first_free == 0 { @nodes.size } else { first_free }
  node = Node { head: Head { number, stamp: @stamp(), role }, entries }
  if first_free == 0 {
    @nodes.push(node)
  } else {
    @nodes[0].head.next = @nodes[number].head.next
    @nodes[number] = node
  }

  number
}

fn Database.release(edit self, number: PageNumber) {
  next = replace(edit @nodes[0].head.next, number)
  rank = if @nodes[next].head.role is :free(next_rank) { next_rank + 1 } else { 1 }
  @nodes[number] = Node { head: Head { number, stamp: @stamp(), role: :free(rank), next } }
}

fn Node.level(self) -> Int {
  :node(level, _) = @head.role else panic("only a node has a level")
  level
}

fn Node.keys(self) -> KeyRange {
  :node(_, keys) = @head.role else panic("only a node has a range")
  keys
}

fn Node.child_index(self, key: Int) -> Int {
  @entries.partition_point(child => child.key <= key) - 1
}
