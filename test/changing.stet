// Rewrites a branch while `dump` is held up by a full pipe, so that its last pointer is to the page
// just past the end of the file. `dump` has checked the file by then, and has yet to walk that far.
import crc
import exec
import io
import /src/page { page_size }
import /src/tree_file

// Returns the number of the branch above the last leaf.
fn last_branch(tree: tree_file.TreeFile) -> Int {
  var pointer = tree.pointers(0)[0]
  while pointer.role is :node(level, _) and level > 1 {
    pointer = tree.pointers(pointer.page).last() else panic("a branch has children")
  }

  pointer.page
}

fn point_past_end() {
  tree = tree_file.open("tree.db")
  number = last_branch(tree)
  var bytes = tree.with_page(number, branch => copy branch.bytes)
  body_end = page.body_at + tree.pointers(number).size * page.child_size
  bytes.store_le32(body_end - page.pointer_size, u32(tree.page_count()))
  bytes.store_le32(page.checksum_at, crc.crc32c(0, bytes[..page.checksum_at]))
  io.open_to_write("tree.db").write_at(number * page_size, bytes)
}

fn main() -> u8 {
  program = Env.get("PROGRAM") else panic("PROGRAM names the built program")
  _ = exec.output("{program} make -o tree.db --records 50000 --changes 0")

  // Nothing more is read from the pipe until the closure returns.
  var is_rewritten = false
  run = exec.run_streaming("{program} dump tree.db", timeout: 1m, on_output: _ => {
    if not replace(edit is_rewritten, true) { point_past_end() }
  })

  refusal = "pagedoc: \"tree.db\": it has changed since it was read\n"
  if run.code() == 2 and run.error == refusal.bytes { return 0 }
  io.report(1, "dump exited with {run.code()}: {run.error.utf8_lossy()}")
}
