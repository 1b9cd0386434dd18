// Builds a fresh tree file from records that arrive in key order. The leaves come first, packed
// full and in order, and then each level of branches. It takes records only from a Page, which is
// how they're all known to have passed a checksum.
import file_changes { Writer }
import ./draft { Draft }
import ./layout { Record, records_in }
import ./page { Head, KeyRange, Page, Pointer, key_end, max_children, page_size }

// A fresh file has no history.
const stamp = 1

pub type Builder {
  leaf: Draft = Draft.new(),
  leaf_lows: List<Int> = [0],  // Where each leaf's range starts. The last is the unfinished one's.
  last_key: Int = -1,
  pub readonly record_count: Int = 0,
}
  claim @leaf.is_leaf()

// A page that has been added to the file has this record.
pub spec fn was_written(record: Record) -> Bool {
  any Writer.add(_, bytes) returned _ { records_in(bytes).has(record) }
}

// The record is in the unfinished leaf.
pub spec fn Builder.holds(self, record: Record) -> Bool { @leaf.records().has(record) }

pub fn start(edit out: Writer) -> Builder {
  claim if succeeds { Writer.add called }
  claim every record: Record {
    if succeeds { not was_written(record) and not result.holds(record) }
  }

  out.add([u8(0); page_size])  // The header is filled in last.
  Builder {}
}

// Copies the leaf's records that are in this range, which has to be above all the earlier ones.
pub fn Builder.copy_records(edit self, source: Page, keys: KeyRange, edit out: Writer) {
  require keys.low > @last_key
  claim every record: Record {
    if succeeds {
      (was_written(record) or @holds(record))
        == ((old self).holds(record) or is_among(records_in(source.bytes), keys, record))
    }
  }

  for (key, value) in source.records() {
    invariant _rest.bytes == source.bytes and _rest.count == records_in(source.bytes).size
    invariant every record: Record {
      (was_written(record) or @holds(record))
        == ((old self).holds(record)
          or is_among(layout.first_records(source.bytes, _rest.done), keys, record))
    }

    if keys.has(key) { @add_record(key, value, edit out) }
  }
}

pub spec fn is_among(records: [Record], keys: KeyRange, record: Record) -> Bool {
  records.has(record) and keys.low <= record.key < keys.high
}

fn Builder.add_record(edit self, key: Int, value: [u8], edit out: Writer) {
  claim every record: Record {
    if succeeds {
      (was_written(record) or @holds(record))
        == ((old self).holds(record) or record == Record { key, value })
    }
  }

  if not @leaf.has_room_for(value) {
    @write_leaf(key, edit out)
    @leaf_lows.push(key)
  }

  @leaf.add_record(key, value)
  @last_key = key
  @record_count += 1
}

pub fn Builder.finish(take self, edit out: Writer) {
  claim every record: Record {
    if succeeds { was_written(record) == (old self).holds(record) }
  }

  @write_leaf(key_end, edit out)
  var lows = take @leaf_lows, first_page = 1, level = 0
  while lows.size > 1 {
    level += 1
    parent_lows = write_branches(level, lows, first_page, edit out)
    first_page += lows.size
    lows = parent_lows
  }

  root = Pointer { page: first_page, stamp, role: :node(level, page.all_keys) }
  out.rewrite(0, draft.header_page(stamp, first_page + 1, root, none))
}

fn Builder.write_leaf(edit self, high: Int, edit out: Writer) {
  claim every record: Record {
    if succeeds {
      was_written(record) == (old self).holds(record) and not @holds(record)
    }
  }

  number = @leaf_lows.size
  keys = KeyRange { low: @leaf_lows[number - 1], high }
  next = if high == key_end { 0 } else { number + 1 }
  out.add(@leaf.finish(Head { number, stamp, role: :node(0, keys), previous: number - 1, next }))
}

// Writes the parents of the nodes that were just written, and returns where their ranges start.
fn write_branches(level: Int, child_lows: [Int], first_child: Int, edit out: Writer) -> List<Int> {
  proved require level > 0
  claim every record: Record {
    if succeeds { not was_written(record) }
  }

  var lows = List<Int>(), branch = Draft.new()
  for first in 0..child_lows.size by max_children {
    end = min(first + max_children, child_lows.size)
    for index in first..end {
      branch.add_child(child_lows[index], first_child + index, stamp)
    }

    high = if end < child_lows.size { child_lows[end] } else { key_end }
    keys = KeyRange { low: child_lows[first], high }
    number = first_child + child_lows.size + lows.size
    out.add(branch.finish(Head { number, stamp, role: :node(level, keys) }))
    lows.push(keys.low)
  }

  lows
}
