// Opens an earlier copy of a damaged file, and refuses one that plainly isn't.
import bitset { BitSet }
import io
import ./checker
import ./layout { page_of }
import ./overlaps { Contender }
import ./page { Pointer }
import ./report
import ./tree_file { TreeFile }

// Why a backup is the wrong one. The first that fits is given. `accept` looks for the first three,
// and `refuse_if_contradicting` for the last, which has to wait until the leaves have been judged.
pub type Mismatch =
  | unhealthy
  | too_late(stamp: Int)
  | lacks_write(page: Int)
  | contradicts(trusted: Int, rival: Int)  // A leaf of the file, and one of the backup.

pub fn Mismatch.text(self) -> Text {
  match self {
    :unhealthy => "it isn't healthy"
    :too_late(stamp) => "no intact page of the file to rebuild is as late as its stamp, {stamp}, "
      + "so it may be the best copy that you have"
    :lacks_write(number) => "it lacks a write to page {number} that it should have"
    :contradicts(trusted, rival) => "page {trusted} can be trusted without it, "
      + "but its own page {rival} claims some of the same keys, with a stamp as late or later"
  }
}

pub type Backup {
  pub readonly tree: TreeFile,
  pub readonly stamp: Int,

  // The pages that only it has. The rest are the same in the damaged file, and count as that one's.
  pub readonly own_pages: BitSet,
}

// It knows the backup's intact leaves, and leaves out none but those that the damaged file has too.
pub spec fn Backup.is_for(self, file_bytes: [u8], backup_bytes: [u8]) -> Bool {
  @tree.knows_leaves(backup_bytes)
    and layout.leaves_agree(file_bytes, backup_bytes)
    and @shares_rest(file_bytes, backup_bytes)
}

spec fn Backup.shares_rest(self, file_bytes: [u8], backup_bytes: [u8]) -> Bool {
  every number: Int {
    if layout.has_intact_leaf(backup_bytes, number) and not @own_pages.has(number) {
      page_of(file_bytes, number) == page_of(backup_bytes, number)
    }
  }
}

// Fails with the first mismatch that it finds.
pub fn accept(take candidate: TreeFile, damaged: TreeFile) -> Backup {
  claim never uses files except [files.read]
  claim if succeeds { result.tree.name() == (old candidate).name() }
  claim every file_bytes: List<u8>, backup_bytes: List<u8> {
    if succeeds and damaged.is_for(file_bytes) and (old candidate).is_for(backup_bytes) {
      result.is_for(file_bytes, backup_bytes)
    }
  }

  if not checker.diagnose(candidate, report.brief).is_healthy() { fail Mismatch.unhealthy }
  stamp = candidate.intact_head(0).stamp
  var backup = Backup { stamp, own_pages: copy candidate.intact, tree: candidate }
  if not (damaged.newest_stamp is some(newest) and newest >= stamp) {
    backup.refuse(:too_late(stamp), damaged)
  }

  backup.drop_shared_pages(damaged)
  backup
}

// Refuses the backup if it lacks a write.
fn Backup.drop_shared_pages(edit self, damaged: TreeFile) {
  proved require every number: Int { @own_pages.has(number) == @tree.intact.has(number) }
  claim identical(@tree, old @tree)
  claim every file_bytes: List<u8>, backup_bytes: List<u8> {
    if succeeds and damaged.is_for(file_bytes) and @tree.is_for(backup_bytes) {
      @is_for(file_bytes, backup_bytes)
    }
  }

  for number in 0..damaged.page_count() {
    invariant every file_bytes: List<u8>, backup_bytes: List<u8> {
      if damaged.is_for(file_bytes) and @tree.is_for(backup_bytes) {
        @shares_rest(file_bytes, backup_bytes)
      }
    }

    invariant every file_bytes: List<u8>, backup_bytes: List<u8> {
      if damaged.is_for(file_bytes) and @tree.is_for(backup_bytes) {
        every done in 0..number { layout.agree_on(file_bytes, backup_bytes, done) }
      }
    }

    match @compare(damaged, number) {
      :same => @own_pages.remove(number)
      :different => {}
      :lacking => @refuse(:lacks_write(number), damaged)
    }
  }
}

// Refuses the backup if it would change or cast doubt on a key that's trusted without it. That's
// when one of its own leaves would beat or tie with one of the damaged file's trusted leaves.
pub fn Backup.refuse_if_contradicting(
  self,
  damaged: TreeFile,
  trusted: [Contender],
  take own_leaves: List<Contender>,
) {
  // A healthy file's leaves don't overlap, so each of these wins all its keys.
  rivals = overlaps.settle(own_leaves)
  for leaf in trusted {
    for overlap in overlaps.touching(rivals, leaf.keys) {
      if overlap.winner is some(rival) and rival.stamp >= leaf.stamp {
        @refuse(:contradicts(trusted: leaf.page, rival: rival.page), damaged)
      }
    }
  }
}

// Whether the page that the pointer expects is one that only the backup has.
pub fn Backup.has_target(self, pointer: Pointer) -> Bool {
  @own_pages.has(pointer.page) and pointer.matches(@tree.intact_head(pointer.page))
}

// A file that's being written to can make a true backup look wrong, so that's ruled out first.
fn Backup.refuse(self, mismatch: Mismatch, damaged: TreeFile) {
  claim fails

  damaged.confirm_unchanged()
  @tree.confirm_unchanged()
  fail mismatch
}

// What the backup has in the place of a page of the damaged file.
type Counterpart = same | different | lacking

fn Backup.compare(self, damaged: TreeFile, number: Int) -> Counterpart {
  claim every file_bytes: List<u8>, backup_bytes: List<u8> {
    if succeeds and damaged.is_for(file_bytes) and @tree.is_for(backup_bytes) {
      (result is :lacking or layout.agree_on(file_bytes, backup_bytes, number))
        and if result is :same { page_of(file_bytes, number) == page_of(backup_bytes, number) }
    }
  }

  if not damaged.intact.has(number) { return :different }
  damaged.with_page(number, found => {
    is_due = found.head.stamp <= @stamp
    if not @tree.intact.has(number) {
      return if is_due { Counterpart.lacking } else { :different }
    }

    @tree.with_page(number, twin => {
      if twin.bytes == found.bytes { return Counterpart.same }
      is_behind = is_due and twin.head.stamp < found.head.stamp
      if is_behind or twin.head.stamp == found.head.stamp { :lacking } else { :different }
    })
  })
}
