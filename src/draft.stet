// Writes pages in the layout that the page module reads.
import crc
import ./layout { Record }
import ./page { Head, PageNumber, Pointer, page_size }

pub type PageBytes = [u8; page_size]

// A node whose records or children are still being added.
pub type Draft { bytes: PageBytes = [0; page_size], end: Size = page.body_at, count: u16 = 0 }

pub fn Draft.new() -> Draft { Draft {} }

// Nothing but records has been added.
pub spec fn Draft.is_leaf(self) -> Bool { @end == layout.start_of(@bytes, @count) and @end <= 4092 }

pub spec fn Draft.records(self) -> [Record] { layout.first_records(@bytes, @count) }

pub fn Draft.has_room_for(self, value: [u8]) -> Bool {
  @end + page.record_overhead + value.size <= page.checksum_at
}

pub fn Draft.add_record(edit self, key: Int, value: [u8]) {
  require @has_room_for(value)
  claim if (old self).is_leaf() {
    @is_leaf() and @records() == (old self).records() + [Record { key, value }]
  }

  value_at = @end + page.record_overhead
  @bytes.store_le64(@end, u64(key))
  @bytes.store_le16(@end + 8, u16(value.size))
  @bytes[value_at..value_at + value.size].copy_from(value)
  spec before = old self
  prove if before.is_leaf() {
    layout.start_of(@bytes, @count) == @end and @records() == before.records()
  } by {
    layout.same_records(before.bytes, @bytes, @count)
  }

  @end = value_at + value.size
  @count += 1
}

// Adds the child whose keys start at `low`.
pub fn Draft.add_child(edit self, low: Int, child: PageNumber, stamp: Int) {
  require @count < page.max_children

  @bytes.store_le64(@end, u64(low))
  @store_pointer(@end + 8, child, stamp)
  @end += page.child_size
  @count += 1
}

// Returns the finished page, and leaves the draft empty for the next one.
pub fn Draft.finish(edit self, head: Head) -> PageBytes {
  claim @is_leaf() and @records() == []
  claim if not head.role.is_leaf() { not layout.says_leaf(result) }
  claim if head.role.is_leaf() and (old self).is_leaf() {
    layout.records_in(result) == (old self).records()
  }

  @bytes[..page.kind_at].copy_from(page.magic)
  match head.role {
    :header => @bytes[page.kind_at] = page.header_kind
    :node(level, keys) => {
      @bytes[page.kind_at] = page.node_kind
      @bytes[page.level_at] = u8(level)
      @bytes.store_le64(page.low_at, u64(keys.low))
      @bytes.store_le64(page.high_at, u64(keys.high))
    }
    :free(rank) => {
      @bytes[page.kind_at] = page.free_kind
      @bytes.store_le32(page.rank_at, u32(rank))
    }
  }

  @bytes.store_le16(page.count_at, @count)
  @bytes.store_le32(page.number_at, u32(head.number))
  @bytes.store_le32(page.previous_at, u32(head.previous))
  @bytes.store_le32(page.next_at, u32(head.next))
  @bytes.store_le64(page.stamp_at, u64(head.stamp))
  @bytes.store_le32(page.checksum_at, crc.crc32c(0, @bytes[..page.checksum_at]))
  spec before = old self
  prove if before.is_leaf() { @records() == before.records() } by {
    layout.same_records(before.bytes, @bytes, @count)
  }

  replace(edit self, Draft {}).bytes
}

pub fn header_page(
  stamp: Int,
  page_count: PageNumber,
  root: Pointer,
  free_list: Pointer?,
) -> PageBytes {
  :node(level, _) = root.role else panic("the root is a node")
  var draft = Draft {}
  draft.bytes[page.level_at] = u8(level)
  draft.store_pointer(page.root_at, root.page, root.stamp)
  if free_list is some(first) {
    :free(rank) = first.role else panic("the free list starts with a free page")
    draft.bytes.store_le32(page.rank_at, u32(rank))
    draft.store_pointer(page.free_list_at, first.page, first.stamp)
  }

  draft.bytes.store_le32(page.page_count_at, u32(page_count))
  draft.finish(Head { number: 0, stamp, role: :header })
}

pub fn free_page(head: Head, next: Pointer?) -> PageBytes {
  var draft = Draft {}
  if next is some(pointer) {
    draft.store_pointer(page.body_at, pointer.page, pointer.stamp)
  }

  draft.finish(head)
}

fn Draft.store_pointer(edit self, at: Size, target: PageNumber, stamp: Int) {
  @bytes.store_le32(at, u32(target))
  @bytes.store_le64(at + 4, u64(stamp))
}
