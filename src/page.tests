import ./draft
import ./plain
import ./samples { branch, file_with, forged, leaf, node }

const leaf_head = Head { number: 7, stamp: 9, role: node(0, 10, 50), previous: 3, next: 4 }
const branch_head = Head { number: 7, stamp: 9, role: node(2, 10, 50) }

test "a leaf has the layout in FORMAT.md" {
  bytes = leaf(leaf_head, [11])
  expect bytes[..24]
    == ['P', 'F', 'D', '1', 2, 0, 1, 0, 7, 0, 0, 0, 3, 0, 0, 0, 4, 0, 0, 0, 0, 0, 0, 0]
  expect [24, 32, 40, 48].map(at => Int(bytes.load_le64(at))) == [9, 10, 50, 11]
  expect bytes[56..64] == concat([[6, 0], "from 7"])
  expect bytes[64..4092].all(byte => byte == 0)
}

test "a leaf reads back" {
  bytes = leaf(leaf_head, [10, 49])
  decoded = decode(7, bytes)
  records = decoded.records().map(((key, value)) => "{key} {value.utf8_lossy()}")
  expect decoded.head == leaf_head and records == ["10 from 7", "49 from 7"]
  expect decoded.pointers() == []
}

test "a branch divides its range among its children" {
  expect decode(7, branch(branch_head, [(10, 1, 9), (30, 2, 5)])).pointers() == [
    Pointer { page: 1, stamp: 9, role: node(1, 10, 30) },
    Pointer { page: 2, stamp: 5, role: node(1, 30, 50) },
  ]
}

test "the header and a free page read back" {
  root = Pointer { page: 1, stamp: 9, role: node(3, 0, key_end) }
  first_free = Pointer { page: 2, stamp: 4, role: :free(2) }
  header = draft.header_page(9, 6, root, first_free)
  expect decode(0, header).pointers() == [root, first_free]
  expect decode(0, header).file_page_count() == 6

  last_free = Pointer { page: 5, stamp: 3, role: :free(1) }
  free = draft.free_page(Head { number: 2, stamp: 4, role: :free(2) }, last_free)
  expect decode(2, free).pointers() == [last_free]
}

test "a change to any byte fails the checksum" {
  var bytes = leaf(leaf_head, [11])
  for at in 0..page_size {
    bytes[at] ^= 1
    expect decode(7, bytes) fails :torn
    bytes[at] ^= 1
  }
}

test "each defect is named" {
  expect decode(7, leaf(leaf_head, [])[..4095]) fails :missing
  expect decode(7, [0; page_size]) fails :blank
  expect decode(8, leaf(leaf_head, [])) fails :misplaced(7)
  expect decode(7, leaf(leaf_head, [12, 12])) fails :out_of_order(12)
  expect decode(7, leaf(leaf_head, [9])) fails :out_of_range(9)
  expect decode(7, leaf(leaf_head, [50])) fails :out_of_range(50)
  expect decode(7, forged(leaf(leaf_head, [11]), 56, [0xff, 0x0f])) fails :bad_layout
  expect decode(0, leaf(Head { ..leaf_head, number: 0 }, [])) fails :bad_layout
  expect decode(7, branch(branch_head, [(10, 1, 9), (30, 2, 9), (20, 3, 9)])) fails :out_of_order(
    20
  )
  expect decode(7, branch(branch_head, [(10, 1, 9), (50, 2, 9)])) fails :out_of_range(50)
  expect decode(7, branch(branch_head, [(11, 1, 9)])) fails :bad_layout
  expect decode(7, branch(branch_head, [(10, 1, 10)])) fails :bad_layout
  expect decode(7, branch(branch_head, [(10, 0, 9)])) fails :bad_layout
  expect decode(7, branch(branch_head, [])) fails :bad_layout
}

test "a leaf whose count hides a record isn't intact" {
  expect decode(7, forged(leaf(leaf_head, [11, 12]), 6, [1])) fails :bad_layout
}

test "whichever byte is forged, a page is intact just if a plain reader finds it so" {
  number = each(0..7)
  var file = file_with([])
  original = copy file[number * 4096..(number + 1) * 4096]
  for at in List.filled_by(112, at => at) + [2000, 4091] {
    for byte in [0, 1, 2, 3, 0x80, original[at] ^ 1] {
      bytes = forged(original, at, [byte])
      file[number * 4096..(number + 1) * 4096].copy_from(bytes)
      expect (at, byte, is_intact(number, bytes))
        == (at, byte, plain.intact_sheet(file, number) is not none)
    }
  }
}

fn is_intact(number: Int, bytes: [u8]) -> Bool {
  _ = decode(number, bytes) catch _ { return false }
  true
}
