// Reads a tree file in the plainest way that FORMAT.md allows, for tests to compare with. It uses
// none of the program's code, so that one slip can't change both.
import crc

pub const key_end = Int.max_value()

pub type Kind = header | leaf | branch | free

pub data Record { key: Int, value: List<u8> }

// A pointer, with all that its holder implies about the page. Ranks are only for free pages.
pub data Pointer { page: Int, stamp: Int, place: Place }
pub data Place { kind: Kind, level: Int = 0, low: Int = 0, high: Int = 0, rank: Int = 0 }

pub data Sheet {
  number: Int,
  stamp: Int,
  place: Place,
  previous: Int = 0,
  next: Int = 0,
  page_count: Int = 0,  // Only in the header.
  records: List<Record> = [],
  pointers: List<Pointer> = [],
}

pub fn node_place(level: Int, low: Int, high: Int) -> Place {
  Place { kind: if level == 0 { :leaf } else { :branch }, level, low, high }
}

pub fn Sheet.bytes(self) -> List<u8> {
  var bytes = List.filled(4096, u8(0)), at = 48
  bytes[..4].copy_from("PFD1")
  bytes[4] = match @place.kind {
    :header => 1
    :leaf | :branch => 2
    :free => 3
  }

  bytes[5] = u8(if @place.kind is :header { @pointers[0].place.level } else { @place.level })
  bytes.store_le16(6, u16(if @place.kind is :branch { @pointers.size } else { @records.size }))
  bytes.store_le32(8, u32(@number))
  bytes.store_le32(12, u32(@previous))
  bytes.store_le32(16, u32(@next))
  bytes.store_le32(20, u32(@place.rank))
  bytes.store_le64(24, u64(@stamp))
  bytes.store_le64(32, u64(@place.low))
  bytes.store_le64(40, u64(@place.high))
  if @place.kind is :header {
    bytes.store_le32(20, u32(@pointers.get(1)?.place.rank else 0))
    bytes.store_le32(72, u32(@page_count))
  }

  for record in @records {
    bytes.store_le64(at, u64(record.key))
    bytes.store_le16(at + 8, u16(record.value.size))
    bytes[at + 10..at + 10 + record.value.size].copy_from(record.value)
    at += 10 + record.value.size
  }

  for pointer in @pointers {
    if @place.kind is :branch {
      bytes.store_le64(at, u64(pointer.place.low))
      at += 8
    }

    bytes.store_le32(at, u32(pointer.page))
    bytes.store_le64(at + 4, u64(pointer.stamp))
    at += 12
  }

  bytes.store_le32(4092, crc.crc32c(0, bytes[..4092]))
  bytes
}

// Returns none unless the page is intact. Writing it out again has to give the same bytes, which
// covers the magic, its own number, the unused bytes and the checksum.
pub fn intact_sheet(file: [u8], number: Int) -> Sheet? {
  bytes = try file.slice(number * 4096, number * 4096 + 4096)
  sheet = try read_sheet(bytes, number)
  keys = sheet.records.map(record => record.key)
  is_sound = (sheet.place.kind is :header) == (number == 0)
    and keys == Set.of(keys).keys().sorted()
    and keys.all(key => sheet.place.low <= key < sheet.place.high)
    and sheet.pointers.all(pointer => pointer.page != 0 and pointer.stamp <= sheet.stamp)
  if is_sound and sheet.bytes() == bytes { sheet } else { none }
}

pub fn intact_sheets(file: [u8]) -> List<Sheet> {
  List.filled_by(file.size / 4096, number => intact_sheet(file, number)).filter_map(sheet => sheet)
}

// The intact pages of a file, and then those that only its backup has.
pub fn sheets_of_both(file: [u8], backup: [u8]) -> List<Sheet> {
  own = intact_sheets(file)
  own + intact_sheets(backup).filter(sheet => not own.has(sheet))
}

// Of the leaves that claim the key, the one with the latest stamp, and then the lowest number.
pub fn latest_leaf(sheets: [Sheet], key: Int) -> Sheet? {
  sheets
    .filter(sheet => sheet.place.kind is :leaf and sheet.place.low <= key < sheet.place.high)
    .min_by(leaf => (-leaf.stamp, leaf.number))
}

fn read_sheet(bytes: [u8], number: Int) -> Sheet? {
  (level, count, rank) = (Int(bytes[5]), Int(bytes.load_le16(6)), Int(bytes.load_le32(20)))
  var sheet = Sheet { number, stamp: try int_at(bytes, 24), place: Place { kind: :header } }
  if bytes[4] == 1 {
    sheet.page_count = bytes.load_le32(72)
    sheet.pointers.push(try pointer_at(bytes, 48, node_place(level, 0, key_end)))
    if rank > 0 {
      sheet.pointers.push(try pointer_at(bytes, 60, Place { kind: :free, rank }))
    }

    return sheet
  }

  if bytes[4] == 3 and rank > 0 {
    sheet.place = Place { kind: :free, rank }
    if rank > 1 {
      sheet.pointers.push(try pointer_at(bytes, 48, Place { kind: :free, rank: rank - 1 }))
    }

    return sheet
  }

  sheet.place = node_place(level, try int_at(bytes, 32), try int_at(bytes, 40))
  if sheet.place.low >= sheet.place.high { return none }
  if level == 0 {
    (sheet.previous, sheet.next) = (bytes.load_le32(12), bytes.load_le32(16))
    var at = 48
    for _ in 0..count {
      end = at + 10 + Int(try bytes.le16(at + 8))
      if end > 4092 { return none }
      sheet.records.push(Record { key: try int_at(bytes, at), value: copy bytes[at + 10..end] })
      at = end
    }

    return sheet
  }

  if count < 1 or count > 202 or int_at(bytes, 48) != sheet.place.low { return none }
  for index in 0..count {
    low = try int_at(bytes, 48 + 20 * index)
    high = if index == count - 1 { sheet.place.high } else { try int_at(bytes, 68 + 20 * index) }
    if low >= high { return none }
    sheet.pointers.push(try pointer_at(bytes, 56 + 20 * index, node_place(level - 1, low, high)))
  }

  sheet
}

fn int_at(bytes: [u8], at: Int) -> Int? { Int.of(bytes.load_le64(at)) }

fn pointer_at(bytes: [u8], at: Int, place: Place) -> Pointer? {
  Pointer { page: bytes.load_le32(at), stamp: try int_at(bytes, at + 4), place }
}

// Walks down from the header, and returns the records that it finds, or none if anything is amiss.
pub fn walk(file: [u8]) -> List<Record>? {
  header = try intact_sheet(file, 0)
  var met = List<Sheet>()
  if file.size != header.page_count * 4096 or not descend(file, header, edit met) { return none }
  if met.map(sheet => sheet.number).sorted() != List.filled_by(header.page_count, at => at) {
    return none
  }

  leaves = met.filter(sheet => sheet.place.kind is :leaf)
  order = [0] + leaves.map(leaf => leaf.number) + [0]
  for index, leaf in leaves {
    if leaf.previous != order[index] or leaf.next != order[index + 2] { return none }
  }

  leaves.flat_map(leaf => leaf.records)
}

fn descend(file: [u8], holder: Sheet, edit met: List<Sheet>) -> Bool {
  met.push(holder)
  for pointer in holder.pointers {
    target = intact_sheet(file, pointer.page) else return false
    if target.stamp != pointer.stamp or target.place != pointer.place { return false }
    if not descend(file, target, edit met) { return false }
  }

  true
}
