// Measures the peak memory of `check` on a file of 250 MB and on one of 1 GB, healthy and with each
// kind of wholesale damage. The difference has to be a few bits for each page that was added. Even
// the smaller file has enough damage to fill all that has a fixed size, such as the brief report.
import exec
import file_changes { Writer }
import io
import /src/draft { Draft, PageBytes }
import /src/page { Head, KeyRange, Pointer, Role, key_end }

// It needs eleven. The rest is room for growing sets, and for how roughly the system counts.
const most_bits_per_page = 24

const fanout = 4
const newest = 9

type Harm = healthy | branches_torn | third_torn | third_stale | forged

fn Harm.stamp_for(self, number: Int) -> Int {
  if self is :third_stale and number % 3 == 0 { newest - 1 } else { newest }
}

fn Harm.apply(self, head: Head, take bytes: PageBytes) -> PageBytes {
  is_branch = head.role is :node(level, _) and level > 0
  match self {
    :third_torn if head.number % 3 == 0 => bytes[100] ^= 1
    :forged if head.number % 256 == 0 => return branch_to_nowhere(head.number)
    :branches_torn | :forged if is_branch => bytes[100] ^= 1
    else => {}
  }

  bytes
}

// It names as many other branches as will fit, and they all turn out to be the same stale page.
fn branch_to_nowhere(number: Int) -> PageBytes {
  var branch = Draft.new()
  for child in 0..page.max_children { branch.add_child(number + child, 1, newest + 1) }
  keys = KeyRange { low: number, high: key_end }
  branch.finish(Head { number, stamp: newest + 1, role: :node(2, keys) })
}

// Half of the pages are leaves, a sixth are branches and a third are free. Returns how many.
fn write_pages(leaf_count: Int, harm: Harm, edit out: Writer) -> Int {
  out.add([u8(0); page.page_size])
  var first = 1, child_count = 0, level = 0, width = 1
  while child_count != 1 {
    count = leaf_count.ceil_div(width)
    for index in 0..count {
      (number, high) =
        (first + index, if index < count - 1 { (index + 1) * width } else { key_end })
      role: Role = :node(level, KeyRange { low: index * width, high })
      var node = Draft.new(), head = Head { number, stamp: harm.stamp_for(number), role }
      if level == 0 and index > 0 { head.previous = number - 1 }
      if level == 0 and index < count - 1 { head.next = number + 1 }
      for child in index * fanout..min((index + 1) * fanout, child_count) {
        node.add_child(child * width / fanout, first - child_count + child, head.stamp)
      }

      out.add(harm.apply(head, node.finish(head)))
    }

    (first, child_count, level, width) = (first + count, count, level + 1, width * fanout)
  }

  free_count = leaf_count * 2 / 3
  var next: Pointer? = none
  for number in first..first + free_count {
    head = Head { number, stamp: harm.stamp_for(number), role: :free(number - first + 1) }
    out.add(harm.apply(head, draft.free_page(head, next.map(it => Pointer {
      ..it,
      stamp: head.stamp,
    }))))

    next = Pointer { page: number, stamp: newest, role: head.role }
  }

  root = Pointer { page: first - 1, stamp: newest, role: :node(level - 1, page.all_keys) }
  out.rewrite(0, draft.header_page(newest, first + free_count, root, next))
  first + free_count
}

// Returns the number of pages, and the peak memory in bits.
fn measure(leaf_count: Int, harm: Harm) -> (Int, Int) {
  var page_count = 0
  file_changes.save_by_writer("tree.db", false, (edit out) => {
    page_count = write_pages(leaf_count, harm, edit out)
  })

  program = Env.get("PROGRAM") else panic("PROGRAM names the built program")
  run = exec.run("time -f %M {exec.any_argument(program)} check tree.db", timeout: 5m)
  io.remove("tree.db")
  if run.code() != (if harm is :healthy { 0 } else { 1 }) {
    panic("check exited with {run.code()}")
  }

  kilobytes = run.error.trim().split('\n').last()?.to_int() else panic("time prints the peak last")
  (page_count, kilobytes * 1024 * 8)
}

fn main() -> u8 {
  if (exec.run("time -f %M true").code() catch _ { 1 }) != 0 {
    skip_file = Env.get("SKIP_FILE") else panic("it's run as a script")
    io.save("{skip_file}", "this needs GNU time")
    return 0
  }

  var code: u8 = 0
  for harm in Harm.all {
    (small, large) = (measure(1 << 15, harm), measure(1 << 17, harm))
    bits = (large.1 - small.1) / (large.0 - small.0)
    Console.print("{harm.name}: {bits} bits for each page, and {large.1 / 8192} KB in all")
    if bits > most_bits_per_page { code = 1 }
  }

  code
}
