// Finds the pages that are known to be current, which means that they hold what the database had in
// them at the newest stamp in the file. A page with that stamp is current. So is any page that a
// current one links to, if it's just as the link expects. That works even if the header is lost.
import bitset { BitSet }
import io
import ./page { Head, Link }
import ./tree_file { TreeFile }

// Calls visit once for each link of an intact page, with the number of the page that holds it, and
// the head of its target if that's intact. In a healthy file, the leaves come in key order.
pub fn current_pages(tree: TreeFile, visit: fn(Int, Link, Head?)) -> BitSet fails io.Error {
  var current = BitSet.new(), to_follow = List<(Int, Link)>()
  for start in tree.newest_pages() {
    if current.add(start) { push_links(tree, start, edit to_follow) }
    while to_follow.pop() is some((holder, link)) {
      target = tree.head(link.page)
      visit(holder, link, target)
      if target is some(head) and link.matches(head) and current.add(link.page) {
        if not head.role.is_leaf() { push_links(tree, link.page, edit to_follow) }
      }
    }
  }

  for holder in tree.intact.iter() {
    if current.has(holder) or tree.intact_head(holder).role.is_leaf() { continue }
    for link in tree.links(holder) { visit(holder, link, tree.head(link.page)) }
  }

  current
}

fn push_links(tree: TreeFile, holder: Int, edit to_follow: List<(Int, Link)>) {
  for link in reverse tree.links(holder) { to_follow.push((holder, link)) }
}
