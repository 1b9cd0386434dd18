// Chooses the leaves to rebuild a file from, and says which keys are in doubt.
import bitset { BitSet }
import file_changes { Writer }
import ./backup { Backup, Mismatch }
import ./builder
import ./layout { page_of }
import ./origin { Origin, PageSet }
import ./overlaps { Contender, Span }
import ./page { KeyRange }
import ./trace
import ./tree_file { TreeFile }

pub type Doubt = lost | tied | outdated | unconfirmed | restored(as_of: Int)

pub fn Doubt.text(self) -> Text {
  match self {
    :lost => "lost (no intact leaf claims them)"
    :tied => "tied (taken from one of two leaves with the same stamp)"
    :outdated => "outdated (taken from a leaf that missed a later write)"
    :unconfirmed => "unconfirmed (taken from a leaf that no current page vouches for)"
    :restored(stamp) => "restored (taken from the backup, as of stamp {stamp})"
  }
}

pub data Doubtful { keys: KeyRange, doubt: Doubt }

pub type Plan {
  spans: List<Span>,
  pub readonly doubtful: List<Doubtful>,  // In key order.
}

// How many records a fresh file has, and how many of those are from leaves that only the backup
// has.
pub data Tally { records: Int, from_backup: Int }

// What's known about whether each leaf is the database's last word on its keys.
type Evidence {
  current: PageSet,
  tied: PageSet,
  behind: BitSet,           // The file's pages that are older than some link to them expects.
  lost_writes: List<Span>,  // The leaves that an intact page names, but that aren't in the file.
  backup_stamp: Int?,
}

// The spans cover every key, and each has the leaf that wins its keys in a file and a backup with
// these contents.
pub spec fn Plan.is_for(self, contents: [u8], kept: [u8]) -> Bool {
  overlaps.runs_up_to(@spans, page.key_end)
    and layout.leaves_agree(contents, kept)
    and every span in @spans { is_right(span, contents, kept) }
}

spec fn is_right(span: Span, contents: [u8], kept: [u8]) -> Bool {
  every key in span.keys.low..span.keys.high {
    match span.winner {
      some(leaf) => match leaf.origin {
        :file => layout.wins_key(contents, kept, leaf.page, key)
        :backup => layout.wins_key(kept, contents, leaf.page, key)
      }
      none => layout.is_unclaimed(contents, kept, key)
    }
  }
}

// The file and its backup have these contents, and were examined with them.
spec fn are_known(tree: TreeFile, earlier: Backup?, contents: [u8], kept: [u8]) -> Bool {
  tree.is_for(contents)
    and backup.holds(earlier, kept)
    and if earlier is some(backup) { backup.is_for(contents, kept) }
}

// The key is in one of the ranges that have this doubt.
pub spec fn is_listed(ranges: [Doubtful], doubt: Doubt, key: Int) -> Bool {
  any range in ranges {
    range.doubt == doubt and range.keys.low <= key < range.keys.high
  }
}

spec fn is_given_up(spans: [Span], key: Int) -> Bool {
  any span in spans {
    span.winner is none and span.keys.low <= key < span.keys.high
  }
}

pub fn plan(tree: TreeFile, earlier: Backup? = none) -> Plan {
  claim never uses files except [files.read]
  claim every contents: List<u8>, kept: List<u8> {
    if succeeds and are_known(tree, earlier, contents, kept) { result.is_for(contents, kept) }
  }

  // A key is listed as lost just if no intact leaf claims it.
  claim every contents: List<u8>, kept: List<u8> {
    if succeeds and are_known(tree, earlier, contents, kept) {
      every key in 0..page.key_end {
        is_listed(result.doubtful, :lost, key) == layout.is_unclaimed(contents, kept, key)
      }
    }
  }

  var leaves = leaves_of_both(tree, earlier)
  evidence = gather_evidence(tree, earlier, edit leaves)
  spans = choose(leaves)
  doubtful = doubtful_ranges(spans, evidence)
  Plan { spans, doubtful }
}

// The winners among these leaves are the winners in the files that they're from.
fn choose(take leaves: List<Contender>) -> List<Span> {
  claim overlaps.runs_up_to(result, page.key_end)
  claim every contents: List<u8>, kept: List<u8> {
    if are_leaves_of(old leaves, contents, kept) {
      every span in result { is_right(span, contents, kept) }
    }
  }

  claim every contents: List<u8>, kept: List<u8> {
    if are_leaves_of(old leaves, contents, kept) {
      every key in 0..page.key_end {
        is_given_up(result, key) == layout.is_unclaimed(contents, kept, key)
      }
    }
  }

  overlaps.settle(leaves)
}

// Refuses a backup that would change or cast doubt on a key that's trusted without it.
fn leaves_of_both(tree: TreeFile, earlier: Backup?) -> List<Contender> {
  claim every contents: List<u8>, kept: List<u8> {
    if succeeds and are_known(tree, earlier, contents, kept) {
      are_leaves_of(result, contents, kept)
    }
  }

  leaves = intact_leaves(tree, :file)
  backup = earlier else return leaves
  spares = intact_leaves(backup.tree, :backup).filter(leaf => backup.own_pages.has(leaf.page))
  if find_contradiction(tree, leaves, spares) is some(mismatch) { backup.refuse(mismatch, tree) }
  leaves + spares
}

// Each is an intact leaf of the file that it names, and every intact leaf of either is among them.
spec fn are_leaves_of(leaves: [Contender], contents: [u8], kept: [u8]) -> Bool {
  (every leaf in leaves {
    if leaf.origin is :file { describes(leaf, contents) } else { describes(leaf, kept) }
  })
    and has_all(leaves, contents)
    and has_all(leaves, kept)
}

spec fn has_all(leaves: [Contender], contents: [u8]) -> Bool {
  every number: Int {
    if layout.has_intact_leaf(contents, number) {
      any leaf in leaves { leaf.page == number and describes(leaf, contents) }
    }
  }
}

spec fn describes(leaf: Contender, contents: [u8]) -> Bool {
  layout.has_intact_leaf(contents, leaf.page)
    and leaf.stamp == layout.stamp_of(page_of(contents, leaf.page))
    and leaf.keys.low == layout.low_of(page_of(contents, leaf.page))
    and leaf.keys.high == layout.high_of(page_of(contents, leaf.page))
}

// Looks for a leaf that the file alone would trust, and that one of the backup's would beat or tie.
fn find_contradiction(
  tree: TreeFile,
  take leaves: List<Contender>,
  spares: [Contender],
) -> Mismatch? {
  alone = gather_evidence(tree, none, edit leaves)

  // A healthy file's leaves don't overlap, so each of these wins all its keys.
  rivals = overlaps.settle(copy spares)
  for span in overlaps.settle(leaves) {
    leaf = span.winner else continue
    if alone.doubt_about(span) is not none { continue }
    for overlap in overlaps.touching(rivals, leaf.keys) {
      if overlap.winner is some(rival) and rival.stamp >= leaf.stamp {
        return :contradicts(trusted: leaf.page, rival: rival.page)
      }
    }
  }

  none
}

// It reorders the leaves.
fn gather_evidence(tree: TreeFile, earlier: Backup?, edit leaves: [Contender]) -> Evidence {
  claim is_permutation(leaves, old leaves)

  var behind = BitSet.new(), lost_writes = List<Contender>()
  current = trace.current_pages(tree, earlier, (_, link, target) => {
    if target is some(found) and found.stamp < link.stamp { behind.add(link.page) }
    is_there = target is some(head) and link.matches(head)
    if not is_there and link.role is :node(0, keys) {
      lost_writes.push(Contender { keys, stamp: link.stamp, page: u32(link.page) })
    }
  })

  Evidence {
    current,
    tied: overlaps.tied_pages(edit leaves),
    behind,
    lost_writes: overlaps.settle(lost_writes),
    backup_stamp: earlier?.stamp,
  }
}

fn intact_leaves(tree: TreeFile, origin: Origin) -> List<Contender> {
  claim every contents: List<u8> {
    if succeeds and tree.holds(contents) and tree.knows_leaves(contents) {
      are_leaves_below(result, origin, tree.page_count(), contents)
    }
  }

  var leaves = List<Contender>()
  for number in 0..tree.page_count() {
    invariant every contents: List<u8> {
      if tree.holds(contents) and tree.knows_leaves(contents) {
        are_leaves_below(leaves, origin, number, contents)
      }
    }

    if tree.head(number) is some(head) and head.role is :node(0, keys) {
      leaves.push(Contender { keys, stamp: head.stamp, page: u32(number), origin })
    }
  }

  leaves
}

// Each is an intact leaf of the file, and none of those below `end` is left out.
spec fn are_leaves_below(leaves: [Contender], origin: Origin, end: Int, contents: [u8]) -> Bool {
  (every leaf in leaves { leaf.origin == origin and describes(leaf, contents) })
    and every number in 0..end {
      if layout.has_intact_leaf(contents, number) {
        any leaf in leaves { leaf.page == number }
      }
    }
}

// Writes the fresh file, from the files that the plan was made for.
pub fn Plan.write(self, tree: TreeFile, earlier: Backup?, edit out: Writer) -> Tally {
  claim every contents: List<u8>, kept: List<u8> {
    if succeeds
        and tree.holds(contents)
        and backup.holds(earlier, kept)
        and @is_for(contents, kept) {
      every record: layout.Record {
        builder.was_written(record) == layout.is_salvageable(contents, kept, record)
      }
    }
  }

  var fresh = builder.start(edit out), from_backup = 0
  for done, span in @spans {
    invariant every contents: List<u8>, kept: List<u8> {
      if tree.holds(contents) and backup.holds(earlier, kept) and @is_for(contents, kept) {
        every record: layout.Record {
          (builder.was_written(record) or fresh.holds(record))
            == (layout.is_salvageable(contents, kept, record)
              and done > 0
              and record.key < @spans[done - 1].keys.high)
        }
      }
    }

    leaf = span.winner else continue
    match leaf.origin {
      :file => tree.with_page(leaf.page, source => fresh.copy_records(source, span.keys, edit out))
      :backup => {
        backup = earlier else panic("the plan was made with a backup")
        count_before = fresh.record_count
        backup.tree.with_page(leaf.page, source => fresh.copy_records(source, span.keys, edit out))
        from_backup += fresh.record_count - count_before
      }
    }
  }

  tally = Tally { records: fresh.record_count, from_backup }
  fresh.finish(edit out)
  tree.confirm_unchanged()
  if earlier is some(backup) { backup.tree.confirm_unchanged() }
  tally
}

fn doubtful_ranges(spans: [Span], evidence: Evidence) -> List<Doubtful> {
  claim every key: Int { is_listed(result, :lost, key) == is_given_up(spans, key) }

  var ranges = List<Doubtful>()
  for span in spans {
    doubt = evidence.doubt_about(span) else continue
    if edit ranges.last() is some(last)
        and last.doubt == doubt
        and last.keys.high == span.keys.low {
      last.keys.high = span.keys.high
    } else {
      ranges.push(Doubtful { keys: span.keys, doubt })
    }
  }

  ranges
}

fn Evidence.doubt_about(self, span: Span) -> Doubt? {
  claim (result == :lost) == (span.winner is none)

  leaf = span.winner else return :lost
  is_tied = @tied.has(leaf.origin, leaf.page)

  // If a later leaf has taken some of its keys, then this one should have been written too.
  is_overtaken = span.keys != leaf.keys
  if @current.has(leaf.origin, leaf.page) and not is_tied and not is_overtaken { return none }
  if leaf.origin is :backup { return :restored(@backup_stamp else panic("it has a leaf")) }
  if is_tied { return :tied }
  if is_overtaken { return :outdated }
  is_superseded = overlaps.touching(@lost_writes, leaf.keys)
    .any(lost => lost.winner is some(write) and write.stamp > leaf.stamp)
  if is_superseded or @behind.has(leaf.page) { :outdated } else { :unconfirmed }
}
