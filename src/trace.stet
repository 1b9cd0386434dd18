// Finds the pages that are known to be current, which means that they hold what the database had in
// them at the newest stamp in the file. A page with that stamp is current. So is any page that a
// current one links to, if it's just as the link expects. That works even if the header is lost.
// A backup's pages count as the file's own do.
import io
import ./backup { Backup }
import ./origin { Origin, PageSet }
import ./page { Head, Link }
import ./tree_file { TreeFile }

// Calls visit once for each link of an intact page, with the number of the page that holds it, and
// the head of its target in `damaged` if that's intact. In a healthy file, the leaves come in key
// order.
pub fn current_pages(
  damaged: TreeFile,
  backup_if_any: Backup?,
  visit: fn(Int, Link, Head?),
) -> PageSet fails io.Error {
  var walk = Walk {}
  for start in damaged.newest_pages() {
    walk.reach(damaged, :file, start)
    walk.follow_links(damaged, backup_if_any, visit)
  }

  if backup_if_any is some(backup) {
    // If it has the newest stamp, then its header does, and leads to all its other pages.
    if backup.stamp == damaged.newest_stamp and backup.own_pages.has(0) {
      walk.reach(backup.tree, :backup, 0)
      walk.follow_links(damaged, backup_if_any, visit)
    }

    for holder in backup.own_pages.iter() {
      if not walk.current.in_backup.has(holder) { visit_links(backup.tree, holder, damaged, visit) }
    }
  }

  for holder in damaged.intact.iter() {
    if not walk.current.in_file.has(holder) { visit_links(damaged, holder, damaged, visit) }
  }

  walk.current
}

type Walk { current: PageSet = PageSet {}, to_follow: List<(Int, Link)> = [] }

fn Walk.reach(edit self, source: TreeFile, origin: Origin, number: Size, is_leaf: Bool = false) {
  if @current.add(origin, number) and not is_leaf {
    for link in reverse source.links(number) { @to_follow.push((number, link)) }
  }
}

fn Walk.follow_links(
  edit self,
  damaged: TreeFile,
  backup_if_any: Backup?,
  visit: fn(Int, Link, Head?),
) {
  while @to_follow.pop() is some((holder, link)) {
    target = damaged.head(link.page)
    visit(holder, link, target)
    if target is some(head) and link.matches(head) {
      @reach(damaged, :file, link.page, link.role.is_leaf())
    } else if backup_if_any is some(backup) and backup.has_target(link) {
      @reach(backup.tree, :backup, link.page, link.role.is_leaf())
    }
  }
}

fn visit_links(source: TreeFile, holder: Int, damaged: TreeFile, visit: fn(Int, Link, Head?)) {
  if source.intact_head(holder).role.is_leaf() { return }
  for link in source.links(holder) { visit(holder, link, damaged.head(link.page)) }
}
