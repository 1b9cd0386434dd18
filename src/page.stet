// The pages of a tree file, as FORMAT.md describes them. Only `decode` can make a Page, so code
// that holds one knows that its checksum passed.
import crc
import ./layout

pub const page_size = 4096
pub const magic = "PFD1"
pub const max_page_count = 0xffff_ffff

// Where each field starts.
pub const kind_at = 4
pub const level_at = 5
pub const count_at = 6
pub const number_at = 8
pub const previous_at = 12
pub const next_at = 16
pub const rank_at = 20
pub const stamp_at = 24
pub const low_at = 32
pub const high_at = 40
pub const body_at = 48
pub const checksum_at = page_size - 4

pub const header_kind: u8 = 1
pub const node_kind: u8 = 2
pub const free_kind: u8 = 3

pub const pointer_size = 12  // A page number and a stamp.
pub const child_size = 8 + pointer_size
pub const record_overhead = 10  // A key and the size of its value.
pub const max_children = (checksum_at - body_at) / child_size

// The header's body.
pub const root_at = body_at
pub const free_list_at = root_at + pointer_size
pub const page_count_at = free_list_at + pointer_size

pub const key_end = Int.max_value()  // Every key is below this.

pub type PageNumber = Int where 0 <= it <= max_page_count
pub type Level = Int where 0 <= it <= 255

// The keys from low up to high, but not high itself.
pub data KeyRange { low: Int, high: Int } where 0 <= low < high

pub const all_keys = KeyRange { low: 0, high: key_end }

pub fn KeyRange.has(self, key: Int) -> Bool { @low <= key < @high }

pub KeyRange is Shown {
  fn text(self) -> Text {
    match (@low, @high) {
      (0, page.key_end) => "all keys"
      (_, page.key_end) => "keys from {@low} up"
      _ if @high - 1 == @low => "key {@low}"
      _ => "keys {@low} to {@high - 1}"
    }
  }
}

// A page's place in the file. A leaf is a node at level 0, and a branch is any other node. A free
// page's rank is the length of the free list from that page to its end.
pub type Role = header | node(level: Level, keys: KeyRange) | free(rank: PageNumber)

pub fn Role.is_leaf(self) -> Bool { self is :node(0, _) }

// What a page says about itself. Only leaves have siblings, and 0 means that there's none.
pub data Head {
  number: PageNumber,
  stamp: Int,
  role: Role,
  previous: PageNumber = 0,
  next: PageNumber = 0,
}

// The head says that the page is a leaf just if its bytes do, and has its stamp and range right.
pub spec fn Head.is_read_from(self, bytes: [u8]) -> Bool {
  @stamp == layout.stamp_of(bytes) and match @role {
    :node(0, keys) => layout.says_leaf(bytes)
      and keys.low == layout.low_of(bytes)
      and keys.high == layout.high_of(bytes)
    else => not layout.says_leaf(bytes)
  }
}

// What one page expects of another: the header of the root and the first free page, a branch of
// its children, and a free page of the next. Only the page and the stamp are stored, and the role
// follows from the page that holds them. A leaf's links to its siblings aren't pointers.
pub data Pointer { page: PageNumber, stamp: Int, role: Role }

pub fn Pointer.matches(self, target: Head) -> Bool {
  @stamp == target.stamp and @role == target.role
}

// Why a page can't be trusted. The checksum passed in all but the first three.
pub type Defect =
  | missing  // The file ends before the page does.
  | blank
  | torn
  | misplaced(belongs_at: PageNumber)
  | out_of_order(key: Int)
  | out_of_range(key: Int)
  | bad_layout

// An intact page.
pub type Page { pub readonly head: Head, pub readonly bytes: [u8] } where bytes.size == page_size
  claim @bytes.load_le32(page_size - 4) == crc.crc32c(0, @bytes[..page_size - 4])
  claim @head.is_read_from(@bytes)
  claim @head.role.is_leaf() == layout.is_intact_leaf(@bytes, @head.number)

// Checks the bytes that were read from page `number` of a file.
pub fn decode(number: Int, bytes: [u8]) -> Page fails Defect {
  claim never panics
  claim if succeeds { result.bytes == bytes and result.head.number == number }
  claim if layout.is_intact_leaf(bytes, number) { succeeds }

  if bytes.size != page_size { fail Defect.missing }
  if bytes.load_le32(checksum_at) != crc.crc32c(0, bytes[..checksum_at]) {
    fail if is_zero(bytes) { Defect.blank } else { Defect.torn }
  }

  head = decode_head(bytes)
  if head.number != number { fail Defect.misplaced(head.number) }
  if (head.role is :header) != (number == 0) { fail Defect.bad_layout }
  if head.role is :node(0, keys) {
    body_end = check_records(bytes, keys)
    if not is_zero(bytes[body_end..checksum_at]) { fail Defect.bad_layout }
  } else {
    scan_pointers(bytes, head, _ => {})
  }

  if not has_zeros_where_unused(bytes, head.role) { fail Defect.bad_layout }
  Page { head, bytes }
}

// Covers all but the end of a leaf, which depends on its records.
fn has_zeros_where_unused(bytes: [u8], role: Role) -> Bool {
  require bytes.size == page_size

  has_no_siblings = is_zero(bytes[previous_at..rank_at])
  has_no_keys = is_zero(bytes[count_at..number_at]) and is_zero(bytes[low_at..body_at])
  rank = bytes.load_le32(rank_at)
  match role {
    :node(0, _) => rank == 0
    :node(_, _) => {
      body_end = body_at + min(Int(bytes.load_le16(count_at)), max_children) * child_size
      has_no_siblings and rank == 0 and is_zero(bytes[body_end..checksum_at])
    }
    :header => has_no_siblings
      and has_no_keys
      and (rank > 0 or is_zero(bytes[free_list_at..page_count_at]))
      and is_zero(bytes[page_count_at + 4..checksum_at])
    :free(_) => {
      body_end = if rank > 1 { body_at + pointer_size } else { body_at }
      has_no_siblings
        and has_no_keys
        and bytes[level_at] == 0
        and is_zero(bytes[body_end..checksum_at])
    }
  }
}

const zeros = [u8(0); page_size]

fn is_zero(bytes: [u8]) -> Bool {
  require bytes.size <= page_size
  claim result == every byte in bytes { byte == 0 }

  zeros.starts_with(bytes)
}

// Reads the fields at the start of a page, without looking at its checksum.
pub fn decode_head(bytes: [u8]) -> Head fails Defect {
  claim never panics
  claim if succeeds { result.is_read_from(bytes) }

  if bytes.size < body_at { fail Defect.missing }
  if not bytes.starts_with(magic) { fail Defect.bad_layout }
  role: Role = match bytes[kind_at] {
    page.header_kind => :header
    page.node_kind =>
      :node(bytes[level_at], key_range(int_at(bytes, low_at), int_at(bytes, high_at)))
    page.free_kind if bytes.load_le32(rank_at) > 0 => :free(bytes.load_le32(rank_at))
    else => fail Defect.bad_layout
  }

  Head {
    number: bytes.load_le32(number_at),
    stamp: int_at(bytes, stamp_at),
    role,
    previous: bytes.load_le32(previous_at),
    next: bytes.load_le32(next_at),
  }
}

// Each record's key and value, in order. Only a leaf has any.
pub fn Page.records(self) -> Records {
  Records {
    bytes: @bytes,
    count: if @head.role.is_leaf() { @bytes.load_le16(count_at) } else { 0 },
  }
}

pub type Records {
  pub readonly bytes: [u8],
  pub readonly count: Size,
  pub readonly done: Size = 0,
  at: Size = body_at,
}
  claim @bytes.size == page_size and @done <= @count
  claim @count == 0 or layout.high_of(@bytes) <= key_end
  claim layout.has_sound_records(@bytes, @count) and @at == layout.start_of(@bytes, @done)

pub Records is Iterator {
  fn next(edit self) -> (Int, [u8])? {
    claim never panics
    claim @bytes == old @bytes and @count == old @count
    claim match result {
      some((key, value)) => @done == old @done + 1
        and layout.record_of(@bytes, old @done) == layout.Record { key, value }
      none => @done == old @done and @done == @count
    }

    if @done == @count { return none }
    (key, value_at) = (Int(@bytes.load_le64(@at)), @at + record_overhead)
    (@at, @done) = (value_at + Int(@bytes.load_le16(@at + 8)), @done + 1)
    (key, @bytes[value_at..@at])
  }
}

// Returns the page's pointers, with a branch's in key order. A leaf has none.
pub fn Page.pointers(self) -> List<Pointer> fails Defect {
  claim never panics

  var pointers = List<Pointer>()
  scan_pointers(@bytes, @head, pointer => pointers.push(pointer))
  pointers
}

// Returns how many pages the header says that the file has, or none for any other page.
pub fn Page.file_page_count(self) -> PageNumber? {
  if @head.role is :header { @bytes.load_le32(page_count_at) } else { none }
}

// Returns where the records end.
fn check_records(bytes: [u8], keys: KeyRange) -> Int fails Defect {
  require bytes.size == page_size
  proved require keys.low == layout.low_of(bytes) and keys.high == layout.high_of(bytes)

  var at = body_at, last_key = -1
  for index in 0..Int(bytes.load_le16(count_at)) {
    invariant at == layout.start_of(bytes, index) and at <= checksum_at
    invariant last_key == if index == 0 { -1 } else { layout.key_of(bytes, index - 1) }
    invariant layout.has_sound_records(bytes, index)

    if at > checksum_at - record_overhead { fail Defect.bad_layout }
    key = int_at(bytes, at)
    end = at + record_overhead + Int(bytes.load_le16(at + 8))
    if end > checksum_at { fail Defect.bad_layout }
    if key <= last_key { fail Defect.out_of_order(key) }
    if not keys.has(key) { fail Defect.out_of_range(key) }
    (at, last_key) = (end, key)
  }

  at
}

fn scan_pointers(bytes: [u8], head: Head, visit: fn(Pointer)) fails Defect {
  require bytes.size == page_size

  match head.role {
    :header => {
      visit(pointer_at(bytes, root_at, head, :node(bytes[level_at], all_keys)))
      free_count = bytes.load_le32(rank_at)
      if free_count > 0 {
        visit(pointer_at(bytes, free_list_at, head, :free(free_count)))
      }
    }
    :free(rank) => if rank > 1 { visit(pointer_at(bytes, body_at, head, :free(rank - 1))) }
    :node(level, keys) => if level > 0 {
      count = Int(bytes.load_le16(count_at))
      if not (1 <= count <= max_children) { fail Defect.bad_layout }
      for index in 0..count {
        at = body_at + index * child_size
        low = int_at(bytes, at)
        if not keys.has(low) { fail Defect.out_of_range(low) }
        if index == 0 and low != keys.low { fail Defect.bad_layout }
        high = if index + 1 < count { int_at(bytes, at + child_size) } else { keys.high }
        if high <= low { fail Defect.out_of_order(high) }
        visit(pointer_at(bytes, at + 8, head, :node(level - 1, key_range(low, high))))
      }
    }
  }
}

fn pointer_at(bytes: [u8], at: Size, holder: Head, role: Role) -> Pointer fails Defect {
  require at + pointer_size <= bytes.size

  pointer = Pointer { page: bytes.load_le32(at), stamp: int_at(bytes, at + 4), role }

  // No page can know of a write that came after its own.
  if pointer.page == 0 or pointer.stamp > holder.stamp { fail Defect.bad_layout }
  pointer
}

fn key_range(low: Int, high: Int) -> KeyRange fails Defect {
  if 0 <= low < high { KeyRange { low, high } } else { fail Defect.bad_layout }
}

// Reads a key or a stamp, whose top bit has to be clear.
inline fn int_at(bytes: [u8], at: Size) -> Int fails Defect {
  require at + 8 <= bytes.size

  Int.of(bytes.load_le64(at)) else fail Defect.bad_layout
}
