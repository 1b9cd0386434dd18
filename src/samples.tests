// Pages made by hand, for tests.
import crc
import ./draft { Draft }
import ./page { Head, KeyRange, Link, Role }

pub fn node(level: Int, low: Int, high: Int) -> Role { :node(level, KeyRange { low, high }) }

// Each record's value names the leaf that it's in.
pub fn leaf(head: Head, keys: [Int]) -> List<u8> {
  var bytes = Draft.new()
  for key in keys { bytes.add_record(key, "from {head.number}") }
  copy bytes.finish(head)[..]
}

// Each child is its lowest key, its page and its stamp.
pub fn branch(head: Head, children: [(Int, Int, Int)]) -> List<u8> {
  var bytes = Draft.new()
  for (low, child, stamp) in children { bytes.add_child(low, child, stamp) }
  copy bytes.finish(head)[..]
}

// Overwrites part of a page, and makes its checksum pass again.
pub fn forged(original: [u8], at: Int, patch: [u8]) -> List<u8> {
  var bytes = copy original
  bytes[at..at + patch.size].copy_from(patch)
  bytes.store_le32(4092, crc.crc32c(0, bytes[..4092]))
  bytes
}
