// Reads the records of a healthy file, as a database would.
import io
import ./page { Pointer }
import ./tree_file { TreeFile }

// Calls visit with each key and value, in order. The file has to have drawn no complaints.
pub fn each<E>(tree: TreeFile, visit: fn(Int, [u8]) fails E | io.Error) fails E | io.Error {
  var to_follow: List<Pointer> = [tree.pointers(0)[0]]
  while to_follow.pop() is some(pointer) {
    tree.follow(pointer, node => {
      for (key, value) in node.records() { visit(key, value) }
      for child in reverse node.pointers() { to_follow.push(child) }
    })
  }

  tree.confirm_unchanged()
}
