// Finds the pages that are known to be current, which means that they hold what the database had in
// them at the newest stamp in the file. A page with that stamp is current. So is any page that a
// current one points to, if it's just as the pointer expects. That works even if the header is
// lost. A backup's pages count as the file's own do.
import io
import ./backup { Backup }
import ./origin { Origin, PageSet }
import ./page { Head, Pointer }
import ./tree_file { TreeFile }

// Calls visit once for each pointer of an intact page, with the number of the page that holds it,
// and the head of its target in `damaged` if that's intact. In a healthy file, the leaves come in
// key order.
pub fn current_pages(
  damaged: TreeFile,
  backup_if_any: Backup?,
  visit: fn(Int, Pointer, Head?),
) -> PageSet fails io.Error {
  var walk = Walk {}
  for start in damaged.newest_pages() {
    walk.reach(damaged, :file, start)
    walk.follow_pointers(damaged, backup_if_any, visit)
  }

  if backup_if_any is some(backup) {
    // If it has the newest stamp, then its header does, and leads to all its other pages.
    if backup.stamp == damaged.newest_stamp and backup.own_pages.has(0) {
      walk.reach(backup.tree, :backup, 0)
      walk.follow_pointers(damaged, backup_if_any, visit)
    }

    for holder in backup.own_pages.iter() {
      if not walk.current.in_backup.has(holder) {
        visit_pointers(backup.tree, holder, damaged, visit)
      }
    }
  }

  for holder in damaged.intact.iter() {
    if not walk.current.in_file.has(holder) { visit_pointers(damaged, holder, damaged, visit) }
  }

  walk.current
}

type Walk { current: PageSet = PageSet {}, to_follow: List<(Int, Pointer)> = [] }

fn Walk.reach(edit self, source: TreeFile, origin: Origin, number: Size, is_leaf: Bool = false) {
  if @current.add(origin, number) and not is_leaf {
    for pointer in reverse source.pointers(number) { @to_follow.push((number, pointer)) }
  }
}

fn Walk.follow_pointers(
  edit self,
  damaged: TreeFile,
  backup_if_any: Backup?,
  visit: fn(Int, Pointer, Head?),
) {
  while @to_follow.pop() is some((holder, pointer)) {
    target = damaged.head(pointer.page)
    visit(holder, pointer, target)
    if target is some(head) and pointer.matches(head) {
      @reach(damaged, :file, pointer.page, pointer.role.is_leaf())
    } else if backup_if_any is some(backup) and backup.has_target(pointer) {
      @reach(backup.tree, :backup, pointer.page, pointer.role.is_leaf())
    }
  }
}

fn visit_pointers(
  source: TreeFile,
  holder: Int,
  damaged: TreeFile,
  visit: fn(Int, Pointer, Head?),
) {
  if source.intact_head(holder).role.is_leaf() { return }
  for pointer in source.pointers(holder) { visit(holder, pointer, damaged.head(pointer.page)) }
}
