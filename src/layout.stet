// What FORMAT.md says of pages and leaves, for claims. The numbers are written out again, so that a
// slip in the code's constants can't change both.
import crc

// Each field reads as 0 where there are no bytes, so that these have a value for any input.
pub spec fn u16_at(bytes: [u8], at: Int) -> Int {
  if 0 <= at and at + 2 <= bytes.size { bytes.load_le16(at) } else { 0 }
}

pub spec fn u32_at(bytes: [u8], at: Int) -> Int {
  if 0 <= at and at + 4 <= bytes.size { bytes.load_le32(at) } else { 0 }
}

pub spec fn u64_at(bytes: [u8], at: Int) -> Int {
  if 0 <= at and at + 8 <= bytes.size { bytes.load_le64(at) } else { 0 }
}

pub spec fn says_leaf(bytes: [u8]) -> Bool { bytes.size >= 48 and bytes[4] == 2 and bytes[5] == 0 }
pub spec fn count_of(bytes: [u8]) -> Int { u16_at(bytes, 6) }
pub spec fn stamp_of(bytes: [u8]) -> Int { u64_at(bytes, 24) }
pub spec fn low_of(bytes: [u8]) -> Int { u64_at(bytes, 32) }
pub spec fn high_of(bytes: [u8]) -> Int { u64_at(bytes, 40) }

// Where the record with this index starts, which is where the one before it ends.
pub spec fn start_of(bytes: [u8], index: Int) -> Int {
  claim result >= 48

  if index <= 0 { return 48 }
  before = start_of(bytes, index - 1)
  before + 10 + u16_at(bytes, before + 8)
}

pub spec fn key_of(bytes: [u8], index: Int) -> Int { u64_at(bytes, start_of(bytes, index)) }

pub spec data Record { key: Int, value: [u8] }

pub spec fn record_of(bytes: [u8], index: Int) -> Record {
  (start, end) = (start_of(bytes, index) + 10, start_of(bytes, index + 1))
  Record {
    key: key_of(bytes, index),
    value: if start <= end <= bytes.size { bytes[start..end] } else { [] },
  }
}

pub spec fn first_records(bytes: [u8], count: Int) -> [Record] {
  claim result.size == max(count, 0)
  claim every index in 0..count { result[index] == record_of(bytes, index) }

  if count <= 0 {
    []
  } else {
    first_records(bytes, count - 1) + [record_of(bytes, count - 1)]
  }
}

// Only a leaf has any.
pub spec fn records_in(bytes: [u8]) -> [Record] {
  if says_leaf(bytes) { first_records(bytes, count_of(bytes)) } else { [] }
}

// Records depend on no bytes but their own.
pub proof fn same_records(a: [u8], b: [u8], count: Int) {
  require a.size == b.size, start_of(a, count) <= a.size
  require every at in 48..start_of(a, count) { a[at] == b[at] }
  claim start_of(b, count) == start_of(a, count)
    and first_records(b, count) == first_records(a, count)

  if count > 0 { same_records(a, b, count - 1) }
}

// The first `count` records fit, and their keys rise and are inside the leaf's range.
pub spec fn has_sound_records(bytes: [u8], count: Int) -> Bool {
  every index in 0..count {
    start_of(bytes, index + 1) <= 4092
      and low_of(bytes) <= key_of(bytes, index) < high_of(bytes)
      and (index == 0 or key_of(bytes, index - 1) < key_of(bytes, index))
  }
}

pub spec fn is_intact_leaf(bytes: [u8], number: Int) -> Bool {
  bytes.size == 4096
    and u32_at(bytes, 4092) == crc.crc32c(0, bytes[..4092])
    and bytes.starts_with("PFD1")
    and says_leaf(bytes)
    and u32_at(bytes, 8) == number
    and number != 0
    and u32_at(bytes, 20) == 0
    and stamp_of(bytes) < 1 << 63
    and low_of(bytes) < high_of(bytes) < 1 << 63
    and has_sound_records(bytes, count_of(bytes))
    and every at in start_of(bytes, count_of(bytes))..4092 { bytes[at] == 0 }
}

// The bytes of a page of a file, of which there may be too few, or none.
pub spec fn page_of(file: [u8], number: Int) -> [u8] {
  if 0 <= number * 4096 <= file.size {
    file[number * 4096..min((number + 1) * 4096, file.size)]
  } else {
    []
  }
}

// One of the pages below `end` starts as a tree file's do, even if it's damaged or cut short.
pub spec fn has_magic_below(file: [u8], end: Int) -> Bool {
  any number in 0..end { page_of(file, number).starts_with("PFD1") }
}

pub spec fn has_intact_leaf(file: [u8], number: Int) -> Bool {
  is_intact_leaf(page_of(file, number), number)
}

// This page is an intact leaf, and the key is in its range.
pub spec fn claims_key(file: [u8], number: Int, key: Int) -> Bool {
  has_intact_leaf(file, number)
    and low_of(page_of(file, number)) <= key < high_of(page_of(file, number))
}

// Of all the intact leaves of both files that claim the key, this page of the first is the latest,
// or is on the lowest page of the latest.
pub spec fn wins_key(file: [u8], other_file: [u8], number: Int, key: Int) -> Bool {
  stamp = stamp_of(page_of(file, number))
  claims_key(file, number, key)
    and is_unbeaten_in(file, stamp, number, key)
    and is_unbeaten_in(other_file, stamp, number, key)
}

pub spec fn is_unbeaten_in(file: [u8], stamp: Int, number: Int, key: Int) -> Bool {
  every other: Int {
    if claims_key(file, other, key) {
      stamp_of(page_of(file, other)) < stamp
        or (stamp_of(page_of(file, other)) == stamp and other >= number)
    }
  }
}

pub spec fn is_unclaimed(file: [u8], backup: [u8], key: Int) -> Bool {
  every number: Int {
    not claims_key(file, number, key) and not claims_key(backup, number, key)
  }
}

pub spec fn leaves_agree(file: [u8], backup: [u8]) -> Bool {
  every number: Int { agree_on(file, backup, number) }
}

// If both have an intact leaf on this page, with the same stamp, then it has the same bytes.
pub spec fn agree_on(file: [u8], backup: [u8], number: Int) -> Bool {
  (first, second) = (page_of(file, number), page_of(backup, number))
  if has_intact_leaf(file, number) and has_intact_leaf(backup, number) {
    stamp_of(first) != stamp_of(second) or first == second
  } else {
    true
  }
}

// The record is in the leaf that wins its key. A rebuilt file should have all such, and no others.
// Having no backup is like having an empty one.
pub spec fn is_salvageable(file: [u8], backup: [u8], record: Record) -> Bool {
  has_in_winner(file, backup, record) or has_in_winner(backup, file, record)
}

pub spec fn has_in_winner(file: [u8], other_file: [u8], record: Record) -> Bool {
  any number: Int {
    wins_key(file, other_file, number, record.key) and records_in(page_of(file, number)).has(record)
  }
}
