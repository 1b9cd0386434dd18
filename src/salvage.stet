// Chooses the leaves to rebuild a file from, and says which keys are in doubt.
import bitset { BitSet }
import file_changes { Writer }
import ./builder
import ./overlaps { Contender, Span }
import ./page { KeyRange }
import ./trace
import ./tree_file { TreeFile }

pub table Doubt | text: Str {
  lost          | "lost (no intact leaf claims them)"
  tied          | "tied (taken from one of two leaves with the same stamp)"
  outdated      | "outdated (taken from a leaf that missed a later write)"
  unconfirmed   | "unconfirmed (taken from a leaf that no current page vouches for)"
}

pub data Doubtful { keys: KeyRange, doubt: Doubt }

pub type Plan {
  spans: List<Span>,
  pub readonly doubtful: List<Doubtful>,  // In key order.
}

// What's known about whether each leaf is the database's last word on its keys.
type Evidence {
  current: BitSet,
  tied: BitSet,
  behind: BitSet,           // The pages that are older than some link to them expects.
  lost_writes: List<Span>,  // The leaves that an intact page names, but that aren't there.
}

pub fn plan(tree: TreeFile) -> Plan {
  claim never uses files except [files.read]

  var leaves = List<Contender>()
  for number in tree.intact.iter() {
    head = tree.intact_head(number)
    if head.role is :node(0, keys) {
      leaves.push(Contender { keys, stamp: head.stamp, page: number })
    }
  }

  var behind = BitSet.new(), lost_writes = List<Contender>()
  current = trace.current_pages(tree, (_, link, target) => {
    if target is some(found) and found.stamp < link.stamp { behind.add(link.page) }
    is_there = target is some(head) and link.matches(head)
    if not is_there and link.role is :node(0, keys) {
      lost_writes.push(Contender { keys, stamp: link.stamp, page: link.page })
    }
  })

  tied = overlaps.tied_pages(edit leaves)
  evidence = Evidence { current, tied, behind, lost_writes: overlaps.settle(lost_writes) }
  spans = overlaps.settle(leaves)
  doubtful = doubtful_ranges(spans, evidence)
  Plan { spans, doubtful }
}

// Writes the fresh file, and returns how many records it has.
pub fn Plan.write(self, tree: TreeFile, edit out: Writer) -> Int {
  var fresh = builder.start(edit out)
  for span in @spans {
    if span.winner is some(leaf) {
      tree.with_page(leaf.page, source => fresh.copy_records(source, span.keys, edit out))
    }
  }

  record_count = fresh.record_count
  fresh.finish(edit out)
  tree.confirm_unchanged()
  record_count
}

fn doubtful_ranges(spans: [Span], evidence: Evidence) -> List<Doubtful> {
  var ranges = List<Doubtful>()
  for span in spans {
    doubt = evidence.doubt_about(span) else continue
    if edit ranges.last() is some(last)
        and last.doubt == doubt
        and last.keys.high == span.keys.low {
      last.keys.high = span.keys.high
    } else {
      ranges.push(Doubtful { keys: span.keys, doubt })
    }
  }

  ranges
}

fn Evidence.doubt_about(self, span: Span) -> Doubt? {
  leaf = span.winner else return :lost
  if @tied.has(leaf.page) { return :tied }

  // If a later leaf has taken some of its keys, then this one should have been written too.
  if span.keys != leaf.keys { return :outdated }
  if @current.has(leaf.page) { return none }
  is_superseded = overlaps.touching(@lost_writes, leaf.keys)
    .any(lost => lost.winner is some(write) and write.stamp > leaf.stamp)
  if is_superseded or @behind.has(leaf.page) { :outdated } else { :unconfirmed }
}
