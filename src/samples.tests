// Pages made by hand, for tests.
import crc
import ./draft { Draft }
import ./page { Head, KeyRange, Pointer, Role }

pub fn node(level: Int, low: Int, high: Int) -> Role { :node(level, KeyRange { low, high }) }

// Each record's value names the leaf that it's in.
pub fn leaf(head: Head, keys: [Int]) -> List<u8> {
  var bytes = Draft.new()
  for key in keys { bytes.add_record(key, "from {head.number}") }
  copy bytes.finish(head)[..]
}

// Each child is its lowest key, its page and its stamp.
pub fn branch(head: Head, children: [(Int, Int, Int)]) -> List<u8> {
  var bytes = Draft.new()
  for (low, child, stamp) in children { bytes.add_child(low, child, stamp) }
  copy bytes.finish(head)[..]
}

// Overwrites part of a page, and makes its checksum pass again.
pub fn forged(original: [u8], at: Int, patch: [u8]) -> List<u8> {
  var bytes = copy original
  bytes[at..at + patch.size].copy_from(patch)
  bytes.store_le32(4092, crc.crc32c(0, bytes[..4092]))
  bytes
}

// The leaf, with other bytes in its first value, and the same head and checksum. The bits that are
// flipped are CRC-32C's own polynomial, which the checksum can't see.
pub fn checksum_twin(original: [u8]) -> List<u8> {
  var twin = copy original
  for index, bits in [u8(0xf1), 0x76, 0xec, 0x05, 0x01] { twin[58 + index] ^= bits }
  expect forged(twin, 0, []) == twin
  twin
}

// A healthy file, in which the change at stamp 9 wrote leaf 2:
//
//   header 0 ── branch 4 ─┬─ leaf 1, keys below 100
//       │                 ├─ leaf 2, keys 100 to 199
//       │                 └─ leaf 3, keys from 200
//       └────── free 5 ── free 6
pub fn healthy_pages() -> List<List<u8>> {
  root = Pointer { page: 4, stamp: 9, role: node(1, 0, page.key_end) }
  last_free = Pointer { page: 6, stamp: 2, role: :free(1) }
  [
    copy draft.header_page(9, 7, root, Pointer { page: 5, stamp: 3, role: :free(2) })[..],
    leaf(Head { number: 1, stamp: 5, role: node(0, 0, 100), next: 2 }, [10, 20]),
    leaf(middle_leaf, [110, 120]),
    leaf(Head { number: 3, stamp: 7, role: node(0, 200, page.key_end), previous: 2 }, [210]),
    branch(Head { number: 4, stamp: 9, role: root.role }, [(0, 1, 5), (100, 2, 9), (200, 3, 7)]),
    copy draft.free_page(Head { number: 5, stamp: 3, role: :free(2) }, last_free)[..],
    copy draft.free_page(Head { number: 6, stamp: 2, role: :free(1) }, none)[..],
  ]
}

pub const middle_leaf = Head { number: 2, stamp: 9, role: node(0, 100, 200), previous: 1, next: 3 }

// That file, with some of its pages replaced or added.
pub fn file_with(replacements: [(Int, List<u8>)]) -> List<u8> {
  var pages = healthy_pages()
  for (number, bytes) in replacements {
    if number == pages.size { pages.push(bytes) } else { pages[number] = bytes }
  }

  pages.flat_map(bytes => copy bytes)
}

// That file, with some of its pages torn.
pub fn file_with_torn(numbers: [Int]) -> List<u8> {
  var bytes = file_with([])
  for number in numbers { bytes[number * 4096 + 4095] ^= 1 }
  bytes
}

// That file as it was at stamp 8, when leaf 2 had this stamp and these keys.
pub fn earlier_file(leaf_stamp: Int, keys: [Int]) -> List<u8> {
  root = Pointer { page: 4, stamp: 8, role: node(1, 0, page.key_end) }
  children = [(0, 1, 5), (100, 2, leaf_stamp), (200, 3, 7)]
  file_with([
    (0, copy draft.header_page(8, 7, root, Pointer { page: 5, stamp: 3, role: :free(2) })[..]),
    (2, leaf(Head { ..middle_leaf, stamp: leaf_stamp }, keys)),
    (4, branch(Head { number: 4, stamp: 8, role: root.role }, children)),
  ])
}

// That file, with leaf 2 torn, and its keys in a leaf on page 6 that has this stamp.
pub fn file_with_moved_leaf(stamp: Int) -> List<u8> {
  root = Head { number: 4, stamp: 9, role: node(1, 0, page.key_end) }
  var bytes = file_with([
    (4, branch(root, [(0, 1, 5), (100, 6, stamp), (200, 3, 7)])),
    (6, leaf(Head { ..middle_leaf, number: 6, stamp }, [130])),
  ])
  bytes[2 * 4096] ^= 1
  bytes
}

// A healthy file that has those keys in leaf 2, with stamp 6. Its free pages have stamp 8, so it
// lacks no write to page 6.
pub fn rival_file() -> List<u8> {
  var file = earlier_file(6, [150])
  for (number, stamp_at) in [(0, 64), (5, 24), (5, 52), (6, 24)] {
    edit bytes = file[number * 4096..(number + 1) * 4096]
    bytes.copy_from(forged(bytes, stamp_at, [8]))
  }

  file
}
