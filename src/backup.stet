// Opens an earlier copy of a damaged file, and refuses one that plainly isn't.
import bitset { BitSet }
import io
import ./checker
import ./page { Link, Page }
import ./report
import ./tree_file { TreeFile }

// Why a backup is the wrong one. The first that fits is given. Salvage looks for the last, since it
// depends on which leaves can be trusted.
pub type Mismatch =
  | unhealthy
  | too_late(stamp: Int)
  | lacks_write(page: Int)
  | contradicts(trusted: Int, rival: Int)  // A leaf of the file, and one of the backup.

pub fn Mismatch.text(self) -> Text {
  match self {
    :unhealthy => "it isn't healthy"
    :too_late(stamp) => "no intact page of the file to rebuild is as late as its stamp, {stamp}, "
      + "so it may be the best copy that you have"
    :lacks_write(number) => "it lacks a write to page {number} that it should have"
    :contradicts(trusted, rival) => "page {trusted} can be trusted without it, "
      + "but its own page {rival} claims some of the same keys, with a stamp as late or later"
  }
}

pub type Backup {
  pub readonly tree: TreeFile,
  pub readonly stamp: Int,

  // The pages that only it has. The rest are the same in the damaged file, and count as that one's.
  pub readonly own_pages: BitSet,
}

pub fn accept(take tree: TreeFile, damaged: TreeFile) -> Backup {
  claim never uses files except [files.read]

  if not checker.diagnose(tree, report.brief).is_healthy() { fail Mismatch.unhealthy }
  stamp = tree.intact_head(0).stamp
  var backup = Backup { stamp, own_pages: copy tree.intact, tree }
  if not (damaged.newest_stamp is some(newest) and newest >= stamp) {
    backup.refuse(:too_late(stamp), damaged)
  }

  for number in damaged.intact.iter() {
    match damaged.with_page(number, found => backup.compare(found)) {
      :same => backup.own_pages.remove(number)
      :another_version => {}
      :lacking => backup.refuse(:lacks_write(number), damaged)
    }
  }

  backup
}

// Whether the page that the link expects is one that only the backup has.
pub fn Backup.has_target(self, link: Link) -> Bool {
  @own_pages.has(link.page) and link.matches(@tree.intact_head(link.page))
}

// A file that's being written to can make a true backup look wrong, so that's ruled out first.
pub fn Backup.refuse(self, mismatch: Mismatch, damaged: TreeFile) {
  damaged.confirm_unchanged()
  @tree.confirm_unchanged()
  fail mismatch
}

// What the backup has in the place of an intact page of the damaged file.
type Counterpart = same | another_version | lacking

fn Backup.compare(self, found: Page) -> Counterpart fails io.Error {
  if found.head.stamp > @stamp { return :another_version }
  if not @tree.intact.has(found.head.number) { return :lacking }
  @tree.with_page(found.head.number, kept => {
    if kept.bytes == found.bytes { return Counterpart.same }
    if kept.head.stamp > found.head.stamp { :another_version } else { :lacking }
  })
}
