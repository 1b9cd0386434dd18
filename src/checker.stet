// Finds what's wrong with a tree file, and which page is to blame for each complaint.
//
// Each check compares one page with another that it names, so none needs a picture of the tree in
// memory. An intact page was right when it was written, so when two of them disagree, the older
// one has missed a write.
//
// Those local checks are enough. A pointer goes down one level or one rank, so if every pointer
// matches and every page has one, then the header reaches each page, and by just one path.
import bitset { BitSet }
import ./complaint { Complaint, Side }
import ./gaps
import ./page { Head, PageNumber, Pointer }
import ./report { Detail, Report, Verdict }
import ./trace
import ./tree_file { TreeFile }

// Orphans are explained a batch at a time, to bound the memory that they take. A batch's size makes
// no difference to what's found. Each has to look at every gap, so a huge file gets larger batches.
const usual_batch_size = 8192
const most_batches = 512

// What came of following every pointer once.
type Marks {
  is_pointed_to: BitSet = BitSet.new(),
  has_broken_pointer: BitSet = BitSet.new(),

  // Leaves that were met one after the other and agree, so that they needn't be read again.
  agrees_with_next: BitSet = BitSet.new(),
  agrees_with_previous: BitSet = BitSet.new(),
  last_leaf: Head? = none,
}

type Checker {
  tree: read TreeFile,
  current: BitSet,
  declared_page_count: Int?,  // What the header says, if it's current.
  report: Report,

  // Pages that point to a damaged branch or free page, and branches that are stale themselves.
  before_gap: BitSet = BitSet.new(),
  stale_branches: BitSet = BitSet.new(),

  // Every page that can be stale, or none if damage hides part of the tree or the free list.
  all_stale: BitSet? = none,
}

pub fn diagnose(tree: TreeFile, detail: Detail, batch_size: Int = usual_batch_size) -> Report {
  claim never uses files except [files.read]

  var marks = Marks {}
  current = trace.current_pages(
    tree,
    none,
    (holder, pointer, target) => marks.add(holder, pointer, target),
  ).in_file
  declared_page_count = if current.has(0) { tree.declared_page_count() } else { none }
  report = Report.new(tree.page_count(), detail)
  var checker = Checker { tree, current, declared_page_count, report }
  checker.all_stale = checker.find_all_stale(marks.has_broken_pointer)
  checker.check_pages()
  checker.check_header()
  for holder in marks.has_broken_pointer.iter() { checker.check_pointers(tree.intact_head(holder)) }
  for number in tree.intact.iter() {
    if not marks.agrees_with_previous.has(number) { checker.check_sibling(number, :previous) }
    if not marks.agrees_with_next.has(number) { checker.check_sibling(number, :next) }
  }

  checker.check_orphans(marks.is_pointed_to, max(batch_size, tree.page_count() / most_batches))
  tree.confirm_unchanged()
  checker.report
}

fn Marks.add(edit self, holder: Int, pointer: Pointer, target: Head?) {
  if target is some(head) and pointer.matches(head) {
    @is_pointed_to.add(pointer.page)
  } else {
    @has_broken_pointer.add(holder)
  }

  if target is some(leaf) and leaf.role.is_leaf() {
    if @last_leaf is some(last) and are_neighbors(last, leaf) {
      @agrees_with_next.add(last.number)
      @agrees_with_previous.add(leaf.number)
    }

    @last_leaf = leaf
  }
}

fn are_neighbors(left: Head, right: Head) -> Bool {
  (:node(0, left_keys), :node(0, right_keys)) = (left.role, right.role) else return false
  left.next == right.number and right.previous == left.number and left_keys.high == right_keys.low
}

// With no gap, the current pages name every page that's in use. Any other has leaked, and has no
// write to miss.
fn Checker.find_all_stale(self, has_broken_pointer: BitSet) -> BitSet? {
  if not @current.has(0) { return none }
  var stale = BitSet.new()
  for holder in has_broken_pointer.iter() {
    if not @current.has(holder) { continue }
    for pointer in @tree.pointers(holder) {
      if @leads_to_gap(pointer) { return none }
      if @tree.head(pointer.page) is some(target) and target.stamp < pointer.stamp {
        stale.add(pointer.page)
      }
    }
  }

  stale
}

fn Checker.check_pages(edit self) {
  for number in 0..@tree.page_count() {
    if @tree.defect(number) is some(defect) { @complain(:defective(number, defect), number) }
  }
}

fn Checker.check_header(edit self) {
  header = @tree.head(0) else return
  if @tree.newest_stamp is some(newest) and header.stamp < newest {
    @complain(:header_behind(header.stamp, newest), 0)
  }

  declared = @tree.declared_page_count() else panic("the header is intact")
  found = @tree.whole_page_count()
  if declared > found {
    @complain(:wrong_size(declared, found), found)
  } else if declared < found {
    // Either the header missed the file's growth, or a later write got as far as growing it.
    culprit = if @current.has(0) and not @tree.intact.has(declared) {
      declared
    } else {
      @if_stale(0)
    }

    @complain(:wrong_size(declared, found), culprit)
  }
}

fn Checker.check_pointers(edit self, holder: Head) {
  for pointer in @tree.pointers(holder.number) {
    if @leads_to_gap(pointer) { @before_gap.add(holder.number) }
    target = @tree.head(pointer.page) else {
      @complain(:unusable_target(holder.number, pointer), @if_damaged(pointer.page))
      continue
    }

    culprit = if target.stamp < pointer.stamp {
      @if_stale(target.number)
    } else if target.stamp > holder.stamp {
      @if_stale(holder.number)
    } else {
      none
    }

    if target.stamp != pointer.stamp {
      @complain(:wrong_stamp(holder.number, pointer, target.stamp), culprit)
    }

    if target.role != pointer.role {
      @complain(:wrong_role(holder.number, pointer, target.role), culprit)
    }
  }
}

// Whether the pointer is to a damaged page that should have led to others.
fn Checker.leads_to_gap(self, pointer: Pointer) -> Bool {
  if pointer.role is :node(0, _) | :free(1) or @current.has(pointer.page) { return false }
  target = @tree.head(pointer.page) else return @if_damaged(pointer.page) is not none
  target.stamp < pointer.stamp
}

fn Checker.check_sibling(edit self, number: Size, side: Side) {
  leaf = @tree.intact_head(number)
  :node(0, keys) = leaf.role else return
  (named, is_at_edge) = match side {
    :previous => (leaf.previous, keys.low == 0)
    :next => (leaf.next, keys.high == page.key_end)
  }

  if named == 0 {
    if not is_at_edge { @complain(:no_sibling(number, side), none) }
    return
  }

  sibling = @tree.head(named)
    else return @complain(:unusable_sibling(number, side, named), @if_damaged(named))

  (left, right) = match side {
    :previous => (sibling, leaf)
    :next => (leaf, sibling)
  }

  if not are_neighbors(left, right) {
    older = if sibling.stamp < leaf.stamp { named } else { number }
    culprit = if sibling.stamp == leaf.stamp { none } else { @if_stale(older) }
    @complain(:wrong_sibling(leaf, side, sibling), culprit)
  }
}

// This comes last, since it explains each orphan by the damage that the other checks have found.
fn Checker.check_orphans(edit self, is_pointed_to: BitSet, batch_size: Int) {
  for number in @report.blamed.iter() {
    if @tree.head(number)?.role is some(:node(level, _)) and level > 0 {
      @stale_branches.add(number)
    }
  }

  var batch = List<Head>()
  for number in @tree.intact.iter_from(1) {
    if not is_pointed_to.has(number) { batch.push(@tree.intact_head(number)) }
    if batch.size >= batch_size {
      @explain_orphans(batch, batch_size)
      batch.clear()
    }
  }

  if not batch.is_empty() { @explain_orphans(batch, batch_size) }
}

// The gaps are read again for each batch, as there may be too many to keep.
fn Checker.explain_orphans(edit self, orphans: [Head], batch_size: Int) {
  var search = gaps.Search.new(orphans.map(orphan => orphan.role), batch_size)
  for holder in @before_gap.iter() {
    for pointer in @tree.pointers(holder) {
      if @leads_to_gap(pointer) { search.add_gap(pointer.page, pointer.role, pointer.stamp) }
    }
  }

  // A stale branch knows nothing of the children that were written after it.
  for number in @stale_branches.iter() {
    stale = @tree.intact_head(number)
    search.add_gap(number, stale.role, stale.stamp)
  }

  for index, gap in search.culprits() {
    orphan = orphans[index]
    @complain(:orphan(orphan.number, orphan.role), @culprit_for_orphan(orphan, gap))
  }
}

fn Checker.culprit_for_orphan(self, orphan: Head, nearest_gap: PageNumber?) -> Size? {
  if @report.blamed.has(orphan.number) { return orphan.number }
  if @all_stale is not none { return none }
  if nearest_gap is some(culprit) { return culprit }
  if @report.blamed.has(0) { return 0 }

  // The way to its place is whole and leads to another page, so this one is left over.
  @if_stale(orphan.number)
}

// Returns a page that isn't intact, unless it's past the end of the file and should be.
fn Checker.if_damaged(self, number: Size) -> Size? {
  is_beyond_header = @declared_page_count is some(declared) and number >= declared
  if number >= @tree.page_count() and is_beyond_header { none } else { number }
}

// Returns a page that looks stale, unless it's known to be current or to have leaked.
fn Checker.if_stale(self, number: Size) -> Size? {
  if @all_stale is some(stale) and not stale.has(number) { return none }
  if @current.has(number) { none } else { number }
}

// With no culprit, the complaint is one that no power failure could cause.
fn Checker.complain(edit self, complaint: Complaint, culprit: Size?) {
  number = culprit else return @report.add_unexplained(complaint)
  verdict: Verdict = match @tree.defect(number) {
    none => :stale
    some(:torn) => :torn
    some(:blank) => :blank
    some(:missing) => :cut_off
    some(:misplaced(_) | :out_of_order(_) | :out_of_range(_) | :bad_layout) => :corrupt
  }

  // All the pages past the end of the file are one cause.
  @report.blame(min(number, @tree.whole_page_count()), verdict, complaint)
}
