// Reads a tree file that may be damaged. Opening it checks every page once, in order, and keeps two
// bits about each. Anything else is read again when it's needed.
import bitset { BitSet }
import io
import ./page { Defect, Head, Link, Page, page_size }

const pages_per_read = 64

pub type Unusable = not_a_tree_file | too_many_pages

pub type TreeFile {
  file: io.File,
  opened_as: io.Stat,
  pub readonly intact: BitSet = BitSet.new(),

  // The highest stamp on an intact page, or none if there's no such page.
  pub readonly newest_stamp: Int? = none,

  // The pages with that stamp are those of `once_newest` from `first_newest` on. That saves
  // clearing the set each time that a higher stamp turns up.
  once_newest: BitSet = BitSet.new(),
  first_newest: Size = 0,
}

pub fn open(path: Path) -> TreeFile {
  claim never uses files except [files.read]

  file = io.open(path)
  opened_as = file.stat()
  if opened_as.kind is not :file { fail file.error(:not_file) }
  var tree = TreeFile { file, opened_as }
  if tree.page_count() > page.max_page_count { fail Unusable.too_many_pages }

  var buffer = List.filled(pages_per_read * page_size, u8(0)), has_magic = false
  for first in 0..tree.page_count() by pages_per_read {
    size = min(buffer.size, tree.size() - first * page_size)
    tree.read_exactly(first, edit buffer[..size])
    for at in 0..size by page_size {
      bytes = buffer[at..min(at + page_size, size)]
      has_magic = has_magic or bytes.starts_with(page.magic)
      decoded = page.decode(first + at / page_size, bytes) catch _ { continue }
      tree.add_intact(decoded.head)
    }
  }

  if not has_magic { fail Unusable.not_a_tree_file }
  tree
}

pub fn TreeFile.size(self) -> Size { @opened_as.size }

// Counts a last page that was cut short too.
pub fn TreeFile.page_count(self) -> Size { @size().ceil_div(page_size) }

pub fn TreeFile.whole_page_count(self) -> Size { @size() / page_size }

// The intact pages that have the newest stamp.
pub fn TreeFile.newest_pages(self) -> bitset.Iter { @once_newest.iter_from(@first_newest) }

// Returns none unless the page is intact.
pub fn TreeFile.head(self, number: Int) -> Head? {
  if @intact.has(number) { @intact_head(number) } else { none }
}

// Reads only the start of the page, since its checksum has already passed.
pub fn TreeFile.intact_head(self, number: Int) -> Head {
  require @intact.has(number)

  var bytes = [u8(0); page.body_at]
  @read_exactly(number, edit bytes)
  page.decode_head(bytes) catch _ { fail @file.error(:changed) }
}

// Reads a page that was found to be intact, and checks it again.
pub fn TreeFile.with_page<T: Owned, E>(
  self,
  number: Int,
  use: fn(Page) -> T fails E | Defect | io.Error,
) -> T fails E | io.Error {
  require @intact.has(number)

  var bytes = [u8(0); page_size]
  @read_exactly(number, edit bytes)
  use(page.decode(number, bytes)) catch Defect(_) { fail @file.error(:changed) }
}

pub fn TreeFile.links(self, number: Int) -> List<Link> { @with_page(number, it => it.links()) }

// Returns none unless the header is intact.
pub fn TreeFile.declared_page_count(self) -> Size? {
  if @intact.has(0) { @with_page(0, header => header.file_page_count()) } else { none }
}

// Returns none if the page is intact.
pub fn TreeFile.defect(self, number: Int) -> Defect? {
  if @intact.has(number) { return none }
  if number >= @whole_page_count() { return :missing }
  var bytes = [u8(0); page_size]
  @read_exactly(number, edit bytes)
  _ = page.decode(number, bytes) catch defect { return defect }
  fail @file.error(:changed)
}

// Conclusions are drawn from many reads, so they're void if something has written to the file.
pub fn TreeFile.confirm_unchanged(self) {
  now = @file.stat()
  if now.size != @size() or now.modified != @opened_as.modified { fail @file.error(:changed) }
}

fn TreeFile.add_intact(edit self, head: Head) {
  @intact.add(head.number)
  if @newest_stamp is some(newest) and head.stamp < newest { return }
  if @newest_stamp != head.stamp { (@newest_stamp, @first_newest) = (head.stamp, head.number) }
  @once_newest.add(head.number)
}

fn TreeFile.read_exactly(self, first_page: Int, edit into: [u8]) {
  if @file.read_at(first_page * page_size, edit into) < into.size { fail @file.error(:changed) }
}
