// Reads the records of a healthy file, as a database would.
import io
import ./tree_file { TreeFile }

// Calls visit with each key and value, in order. The file has to have drawn no complaints.
pub fn each<E>(tree: TreeFile, visit: fn(Int, [u8]) fails E | io.Error) fails E | io.Error {
  var number: Int = tree.links(0)[0].page
  while not tree.intact_head(number).role.is_leaf() { number = tree.links(number)[0].page }
  while number != 0 {
    number = tree.with_page(number, leaf => {
      for (key, value) in leaf.records() { visit(key, value) }
      leaf.head.next
    })
  }

  tree.confirm_unchanged()
}
