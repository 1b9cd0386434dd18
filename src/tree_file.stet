// Reads a tree file that may be damaged. Opening it checks every page once, in order, and keeps two
// bits about each, and if it's pinned, two hashes. Anything else is read again when it's needed.
import bitset { BitSet }
import io
import ./layout { page_of }
import ./page { Defect, Head, Page, Pointer, page_size }
import ./pins { Pins }

const pages_per_read = 64

pub table Unusable | text: Str {
  not_a_tree_file  | "that isn't a tree file: none of its pages starts like one"
  too_many_pages   | "that file has more pages than a tree file can number"
}

pub type TreeFile {
  file: io.File,
  pub readonly opened_as: io.Stat,
  pub readonly size: Size,
  pub readonly intact: BitSet = BitSet.new(),

  // The highest stamp on an intact page, or none if there's no such page.
  pub readonly newest_stamp: Int? = none,

  // The pages with that stamp are those of `once_newest` from `first_newest` on. That saves
  // clearing the set each time that a higher stamp turns up.
  once_newest: BitSet = BitSet.new(),
  first_newest: Size = 0,

  pins: Pins? = none,  // Only if the file is pinned.
}

pub fn TreeFile.name(self) -> Str { @file.name }

// Every read of the file so far has agreed with these contents.
pub spec fn TreeFile.holds(self, contents: [u8]) -> Bool { io.holds(@file.name, contents) }

// Of the pages that say that they're leaves, it knows just which are intact.
pub spec fn TreeFile.knows_leaves(self, contents: [u8]) -> Bool {
  @size == contents.size and has_leaves_below(@intact, @page_count(), contents)
}

// It has these contents, and was examined with them.
pub spec fn TreeFile.is_for(self, contents: [u8]) -> Bool {
  @holds(contents) and @knows_leaves(contents)
}

spec fn has_leaves_below(intact: BitSet, end: Int, contents: [u8]) -> Bool {
  every number: Int {
    if 0 <= number < end {
      is_judged(intact.has(number), page_of(contents, number), number)
    } else {
      not intact.has(number)
    }
  }
}

spec fn is_judged(is_intact: Bool, bytes: [u8], number: Int) -> Bool {
  opaque
  if is_intact {
    bytes.size == 4096 and layout.says_leaf(bytes) == layout.is_intact_leaf(bytes, number)
  } else {
    not layout.is_intact_leaf(bytes, number)
  }
}

// A write through a memory mapping may change neither a file's size nor its time. If the file is
// pinned, a page that's read again still has to be just as it was, at a cost of 16 bytes a page.
pub fn open(path: Path, is_pinned: Bool = false) -> TreeFile {
  claim never uses files except [files.read]
  claim if succeeds { result.file.name == path.display() }
  claim every contents: List<u8> {
    if succeeds and io.holds(path.display(), contents) { result.knows_leaves(contents) }
  }

  // A file is turned away as no tree file only if none of its pages starts like one, and no such
  // file is opened.
  claim every contents: List<u8> {
    if (succeeds or fails Unusable.not_a_tree_file) and io.holds(path.display(), contents) {
      succeeds == layout.has_magic_below(contents, contents.size.ceil_div(4096))
    }
  }

  file = io.open(path)
  opened_as = file.stat()
  if opened_as.kind is :folder { fail file.error(:is_folder) }
  if opened_as.kind is not :file { fail file.error(:not_file) }
  var tree = TreeFile { size: file.size(), file, opened_as }
  if tree.page_count() > page.max_page_count { fail Unusable.too_many_pages }
  if is_pinned { tree.pins = Pins.new(tree.whole_page_count()) }

  var buffer = List.filled(pages_per_read * page_size, u8(0)), has_magic = false, first = 0
  while first < tree.page_count() {
    invariant every contents: List<u8> {
      if tree.holds(contents) {
        tree.size == contents.size and has_leaves_below(tree.intact, first, contents)
      }
    }

    invariant every contents: List<u8> {
      if tree.holds(contents) { has_magic == layout.has_magic_below(contents, first) }
    }

    size = min(buffer.size, tree.size - first * page_size)
    tree.read_exactly(first, edit buffer[..size])
    has_magic = has_magic or buffer[..size].chunks(page_size).any(it => it.starts_with(page.magic))
    prove every contents: List<u8> {
      if tree.holds(contents) {
        has_magic == layout.has_magic_below(contents, first + size.ceil_div(4096))
      }
    } by {
      magic_in_run(contents, first, buffer[..size])
    }

    tree.add_pages(first, buffer[..size])
    if edit tree.pins is some(pins) { pins.add(buffer[..size]) }
    first += size.ceil_div(page_size)
  }

  if not has_magic { fail Unusable.not_a_tree_file }
  tree
}

// Counts a last page that was cut short too.
pub fn TreeFile.page_count(self) -> Size { @size.ceil_div(page_size) }

pub fn TreeFile.whole_page_count(self) -> Size { @size / page_size }

// The intact pages that have the newest stamp.
pub fn TreeFile.newest_pages(self) -> bitset.Iter { @once_newest.iter_from(@first_newest) }

// Returns none unless the page is intact.
pub fn TreeFile.head(self, number: Int) -> Head? {
  if @intact.has(number) { @intact_head(number) } else { none }
}

// Reads only the start of the page, since its checksum has already passed.
pub fn TreeFile.intact_head(self, number: Int) -> Head {
  require @intact.has(number)

  // Whatever has been written to the file, its number can be used to read that page again.
  claim if succeeds { result.number == number }
  claim every contents: List<u8> {
    if succeeds and @holds(contents) and number < contents.size / 4096 {
      result.is_read_from(page_of(contents, number))
    }
  }

  var bytes = [u8(0); page.body_at]
  @read_again(number, edit bytes)
  head = page.decode_head(bytes) catch _ { fail @file.error(:changed) }
  if head.number != number { fail @file.error(:changed) }
  head
}

// Reads a page that was found to be intact, and checks it again.
pub fn TreeFile.with_page<T: Owned, E>(
  self,
  number: Int,
  use: fn(Page) -> T fails E | Defect | io.Error,
) -> T fails E | io.Error {
  require @intact.has(number)

  var bytes = [u8(0); page_size]
  @read_again(number, edit bytes)
  use(page.decode(number, bytes)) catch Defect(_) { fail @file.error(:changed) }
}

// Reads the page that a pointer leads to, in a file where every pointer was found to match.
pub fn TreeFile.follow<E>(self, pointer: Pointer, use: fn(Page) fails E | Defect | io.Error)
    fails E | io.Error {
  // Whatever has been written to the file, and wherever the pointer leads.
  claim never panics

  if not @intact.has(pointer.page) { fail @file.error(:changed) }
  @with_page(pointer.page, target => {
    if not pointer.matches(target.head) { fail @file.error(:changed) }
    use(target)
  })
}

pub fn TreeFile.pointers(self, number: Int) -> List<Pointer> {
  @with_page(number, it => it.pointers())
}

// Returns none unless the header is intact.
pub fn TreeFile.declared_page_count(self) -> Size? {
  if @intact.has(0) { @with_page(0, header => header.file_page_count()) } else { none }
}

// Returns none if the page is intact.
pub fn TreeFile.defect(self, number: Int) -> Defect? {
  if @intact.has(number) { return none }
  if number >= @whole_page_count() { return :missing }
  var bytes = [u8(0); page_size]
  @read_again(number, edit bytes)
  _ = page.decode(number, bytes) catch defect { return defect }
  fail @file.error(:changed)
}

// Conclusions are drawn from many reads, so they're void if something has written to the file.
pub fn TreeFile.confirm_unchanged(self) {
  now = @file.stat()
  if now.size != @size or now.modified != @opened_as.modified { fail @file.error(:changed) }
}

// Checks a run of pages, of which only the file's last can be short.
fn TreeFile.add_pages(edit self, first: Size, run: [u8]) {
  claim @size == old @size and @file.name == old @file.name
  claim every contents: List<u8> {
    if is_run_of(contents, first, run) and has_leaves_below(old @intact, first, contents) {
      has_leaves_below(@intact, first + run.size.ceil_div(4096), contents)
    }
  }

  for index in 0..run.size.ceil_div(page_size) {
    invariant every contents: List<u8> {
      if is_run_of(contents, first, run) and has_leaves_below(old @intact, first, contents) {
        has_leaves_below(@intact, first + index, contents)
      }
    }

    bytes = run[index * page_size..min((index + 1) * page_size, run.size)]
    if head_if_intact(first + index, bytes) is some(head) { @add_intact(head) }
  }
}

spec fn is_run_of(contents: [u8], first: Int, run: [u8]) -> Bool {
  0 <= first
    and first * 4096 + run.size <= contents.size
    and run == contents[first * 4096..first * 4096 + run.size]
    and (run.size % 4096 == 0 or first * 4096 + run.size == contents.size)
}

// A run's chunks are the file's pages from `first` on.
proof fn magic_in_run(contents: [u8], first: Int, run: [u8]) {
  require is_run_of(contents, first, run)
  claim layout.has_magic_below(contents, first + run.size.ceil_div(4096))
    == (layout.has_magic_below(contents, first)
      or run.chunks(4096).any(it => it.starts_with("PFD1")))

  pages = run.chunks(4096).remaining()
  chunk_sizes(run)
  prove every index in 0..pages.size { pages[index] == page_of(contents, first + index) }
}

// Only the last chunk is short.
proof fn chunk_sizes(run: [u8]) {
  claim every index, chunk in run.chunks(4096).remaining() {
    chunk.size == min(4096, run.size - index * 4096)
  }

  if run.size > 4096 { chunk_sizes(run[4096..]) }
}

fn head_if_intact(number: Int, bytes: [u8]) -> Head? {
  claim is_judged(result is not none, bytes, number)
  claim if result is some(head) { head.number == number }

  page.decode(number, bytes).head catch _ { none }
}

fn TreeFile.add_intact(edit self, head: Head) {
  @intact.add(head.number)
  if @newest_stamp is some(newest) and head.stamp < newest { return }
  if @newest_stamp != head.stamp { (@newest_stamp, @first_newest) = (head.stamp, head.number) }
  @once_newest.add(head.number)
}

// Reads a page's head or all of it. Once the file is open, every read goes through here.
fn TreeFile.read_again(self, number: Int, edit into: [u8]) {
  @read_exactly(number, edit into)
  if @pins is some(pins) and not pins.has(number, into) { fail @file.error(:changed) }
}

fn TreeFile.read_exactly(self, first_page: Int, edit into: [u8]) {
  claim every contents: List<u8> {
    if succeeds and @holds(contents) and into.size > 0 {
      0 <= first_page
        and first_page * 4096 + into.size <= contents.size
        and into == contents[first_page * 4096..first_page * 4096 + into.size]
    }
  }

  if @file.read_at(first_page * page_size, edit into) < into.size { fail @file.error(:changed) }
}
