// Chooses the leaves to rebuild a file from, and says which keys are in doubt.
import bitset { BitSet }
import file_changes { Writer }
import ./backup { Backup }
import ./builder
import ./inputs { Inputs }
import ./layout { page_of }
import ./origin { Origin, PageSet }
import ./overlaps { Contender, Span }
import ./page { KeyRange }
import ./trace
import ./tree_file { TreeFile }

pub type Doubt = lost | tied | outdated | unconfirmed | restored(as_of: Int)

pub fn Doubt.text(self) -> Text {
  match self {
    :lost => "lost (no intact leaf claims them)"
    :tied => "tied (taken from one of two leaves with the same stamp)"
    :outdated => "outdated (taken from a leaf that missed a later write)"
    :unconfirmed => "unconfirmed (taken from a leaf that no current page vouches for)"
    :restored(stamp) => "restored (taken from the backup, as of stamp {stamp})"
  }
}

pub data Doubtful { keys: KeyRange, doubt: Doubt }

pub type Plan {
  inputs: read Inputs,
  spans: List<Span>,
  pub readonly doubtful: List<Doubtful>,  // In key order.
}
  // No leaf is to be copied from a backup unless there is one.
  claim every span in @spans {
    if span.winner is some(leaf) { @inputs.has(leaf.origin) }
  }

// How many records a fresh file has, and how many of those are from leaves that only the backup
// has.
pub data Tally { records: Int, from_backup: Int }

// What's known about whether each leaf is the database's last word on its keys.
type Evidence {
  current: PageSet,
  tied: PageSet,
  behind: BitSet,           // The file's pages that are older than some pointer to them expects.
  lost_writes: List<Span>,  // The leaves that an intact page names, but that aren't in the file.
}

// The spans cover every key, and each has the leaf that wins its keys in a file and a backup with
// these contents.
pub spec fn Plan.is_for(self, file_bytes: [u8], backup_bytes: [u8]) -> Bool {
  overlaps.runs_up_to(@spans, page.key_end)
    and layout.leaves_agree(file_bytes, backup_bytes)
    and every span in @spans { is_right(span, file_bytes, backup_bytes) }
}

spec fn is_right(span: Span, file_bytes: [u8], backup_bytes: [u8]) -> Bool {
  every key in span.keys.low..span.keys.high {
    match span.winner {
      some(leaf) => match leaf.origin {
        :file => layout.wins_key(file_bytes, backup_bytes, leaf.page, key)
        :backup => layout.wins_key(backup_bytes, file_bytes, leaf.page, key)
      }
      none => layout.is_unclaimed(file_bytes, backup_bytes, key)
    }
  }
}

// The key is in one of the ranges that have this doubt.
pub spec fn is_listed(ranges: [Doubtful], doubt: Doubt, key: Int) -> Bool {
  any range in ranges {
    range.doubt == doubt and range.keys.low <= key < range.keys.high
  }
}

spec fn is_given_up(spans: [Span], key: Int) -> Bool {
  any span in spans {
    span.winner is none and span.keys.low <= key < span.keys.high
  }
}

// It also refuses a backup that contradicts the damaged file, which takes the leaves of both to
// see.
pub fn plan(inputs: Inputs) -> Plan {
  claim never uses files except [files.read]
  claim if succeeds { identical(result.inputs, inputs) }
  claim every file_bytes: List<u8>, backup_bytes: List<u8> {
    if succeeds and inputs.is_for(file_bytes, backup_bytes) {
      result.is_for(file_bytes, backup_bytes)
    }
  }

  // A key is listed as lost just if no intact leaf claims it.
  claim every file_bytes: List<u8>, backup_bytes: List<u8> {
    if succeeds and inputs.is_for(file_bytes, backup_bytes) {
      every key in 0..page.key_end {
        is_listed(result.doubtful, :lost, key) == layout.is_unclaimed(file_bytes, backup_bytes, key)
      }
    }
  }

  var leaves = leaves_of_both(inputs)
  if inputs.backup is some(backup) {
    trusted = trusted_alone(inputs.damaged, leaves.filter(leaf => leaf.origin is :file))
    own_leaves = leaves.filter(leaf => leaf.origin is :backup)
    backup.refuse_if_contradicting(inputs.damaged, trusted, own_leaves)
  }

  evidence = gather_evidence(inputs.damaged, inputs.backup, edit leaves)
  spans = choose(leaves)
  doubtful = doubtful_ranges(spans, evidence, inputs.backup)
  Plan { inputs, spans, doubtful }
}

// The winners among these leaves are the winners in the files that they're from.
fn choose(take leaves: List<Contender>) -> List<Span> {
  claim overlaps.runs_up_to(result, page.key_end)
  claim every span in result {
    if span.winner is some(leaf) { (old leaves).has(leaf) }
  }

  claim every file_bytes: List<u8>, backup_bytes: List<u8> {
    if are_leaves_of(old leaves, file_bytes, backup_bytes) {
      every span in result { is_right(span, file_bytes, backup_bytes) }
    }
  }

  claim every file_bytes: List<u8>, backup_bytes: List<u8> {
    if are_leaves_of(old leaves, file_bytes, backup_bytes) {
      every key in 0..page.key_end {
        is_given_up(result, key) == layout.is_unclaimed(file_bytes, backup_bytes, key)
      }
    }
  }

  overlaps.settle(leaves)
}

// Returns the damaged file's intact leaves, and then those that only the backup has.
fn leaves_of_both(inputs: Inputs) -> List<Contender> {
  claim if succeeds {
    every leaf in result { inputs.has(leaf.origin) }
  }

  claim every file_bytes: List<u8>, backup_bytes: List<u8> {
    if succeeds and inputs.is_for(file_bytes, backup_bytes) {
      are_leaves_of(result, file_bytes, backup_bytes)
    }
  }

  leaves = intact_leaves(inputs.damaged, :file)
  backup = inputs.backup else return leaves
  leaves + intact_leaves(backup.tree, :backup).filter(leaf => backup.own_pages.has(leaf.page))
}

// Each is an intact leaf of the file that it names, and every intact leaf of either is among them.
spec fn are_leaves_of(leaves: [Contender], file_bytes: [u8], backup_bytes: [u8]) -> Bool {
  (every leaf in leaves {
    if leaf.origin is :file { describes(leaf, file_bytes) } else { describes(leaf, backup_bytes) }
  })
    and has_all(leaves, file_bytes)
    and has_all(leaves, backup_bytes)
}

spec fn has_all(leaves: [Contender], contents: [u8]) -> Bool {
  every number: Int {
    if layout.has_intact_leaf(contents, number) {
      any leaf in leaves { leaf.page == number and describes(leaf, contents) }
    }
  }
}

spec fn describes(leaf: Contender, contents: [u8]) -> Bool {
  layout.has_intact_leaf(contents, leaf.page)
    and leaf.stamp == layout.stamp_of(page_of(contents, leaf.page))
    and leaf.keys.low == layout.low_of(page_of(contents, leaf.page))
    and leaf.keys.high == layout.high_of(page_of(contents, leaf.page))
}

// Returns the damaged file's leaves that would be trusted with no backup, in key order.
fn trusted_alone(damaged: TreeFile, take leaves: List<Contender>) -> List<Contender> {
  evidence = gather_evidence(damaged, none, edit leaves)
  overlaps.settle(leaves).filter_map(span => if evidence.trusts(span) { span.winner } else { none })
}

// It reorders the leaves.
fn gather_evidence(damaged: TreeFile, backup: Backup?, edit leaves: [Contender]) -> Evidence {
  claim is_permutation(leaves, old leaves)

  var behind = BitSet.new(), lost_writes = List<Contender>()
  current = trace.current_pages(damaged, backup, (_, pointer, target) => {
    if target is some(found) and found.stamp < pointer.stamp { behind.add(pointer.page) }
    is_there = target is some(head) and pointer.matches(head)
    if not is_there and pointer.role is :node(0, keys) {
      lost_writes.push(Contender { keys, stamp: pointer.stamp, page: u32(pointer.page) })
    }
  })

  Evidence {
    current,
    tied: overlaps.tied_pages(edit leaves),
    behind,
    lost_writes: overlaps.settle(lost_writes),
  }
}

fn intact_leaves(source: TreeFile, origin: Origin) -> List<Contender> {
  claim if succeeds {
    every leaf in result { leaf.origin == origin }
  }

  claim every contents: List<u8> {
    if succeeds and source.holds(contents) and source.knows_leaves(contents) {
      are_leaves_below(result, origin, source.page_count(), contents)
    }
  }

  var leaves = List<Contender>()
  for number in 0..source.page_count() {
    invariant every contents: List<u8> {
      if source.holds(contents) and source.knows_leaves(contents) {
        are_leaves_below(leaves, origin, number, contents)
      }
    }

    if source.head(number) is some(head) and head.role is :node(0, keys) {
      leaves.push(Contender { keys, stamp: head.stamp, page: u32(number), origin })
    }
  }

  leaves
}

// Each is an intact leaf of the file, and none of those below `end` is left out.
spec fn are_leaves_below(leaves: [Contender], origin: Origin, end: Int, contents: [u8]) -> Bool {
  (every leaf in leaves { leaf.origin == origin and describes(leaf, contents) })
    and every number in 0..end {
      if layout.has_intact_leaf(contents, number) {
        any leaf in leaves { leaf.page == number }
      }
    }
}

// Writes the fresh file.
pub fn Plan.write(self, edit out: Writer) -> Tally {
  claim every file_bytes: List<u8>, backup_bytes: List<u8> {
    if succeeds and @inputs.holds(file_bytes, backup_bytes) and @is_for(file_bytes, backup_bytes) {
      every record: layout.Record {
        builder.was_written(record) == layout.is_salvageable(file_bytes, backup_bytes, record)
      }
    }
  }

  var fresh = builder.start(edit out), from_backup = 0
  for done, span in @spans {
    invariant every file_bytes: List<u8>, backup_bytes: List<u8> {
      if @inputs.holds(file_bytes, backup_bytes) and @is_for(file_bytes, backup_bytes) {
        every record: layout.Record {
          (builder.was_written(record) or fresh.holds(record))
            == (layout.is_salvageable(file_bytes, backup_bytes, record)
              and done > 0
              and record.key < @spans[done - 1].keys.high)
        }
      }
    }

    leaf = span.winner else continue
    count_before = fresh.record_count
    source = @inputs.tree_of(leaf.origin)
    source.with_page(leaf.page, intact => fresh.copy_records(intact, span.keys, edit out))
    if leaf.origin is :backup { from_backup += fresh.record_count - count_before }
  }

  tally = Tally { records: fresh.record_count, from_backup }
  fresh.finish(edit out)
  @inputs.confirm_unchanged()
  tally
}

fn doubtful_ranges(spans: [Span], evidence: Evidence, backup: Backup?) -> List<Doubtful> {
  claim every key: Int { is_listed(result, :lost, key) == is_given_up(spans, key) }

  var ranges = List<Doubtful>()
  for span in spans {
    doubt = evidence.doubt_about(span, backup) else continue
    if edit ranges.last() is some(last)
        and last.doubt == doubt
        and last.keys.high == span.keys.low {
      last.keys.high = span.keys.high
    } else {
      ranges.push(Doubtful { keys: span.keys, doubt })
    }
  }

  ranges
}

// Whether the span's leaf is known to be the database's last word on its keys.
fn Evidence.trusts(self, span: Span) -> Bool {
  leaf = span.winner else return false
  @current.has(leaf.origin, leaf.page)
    and not @tied.has(leaf.origin, leaf.page)
    and not is_overtaken(leaf, span)
}

// If a later leaf has taken some of its keys, then this one should have been written too.
fn is_overtaken(leaf: Contender, won: Span) -> Bool { won.keys != leaf.keys }

// A leaf is the backup's only if there is a backup, as the claim on Plan says.
fn Evidence.doubt_about(self, span: Span, backup: Backup?) -> Doubt? {
  claim (result == :lost) == (span.winner is none)

  leaf = span.winner else return :lost
  if @trusts(span) { return none }
  if (leaf.origin, backup?.stamp) is (:backup, some(stamp)) { return :restored(stamp) }
  if @tied.has(leaf.origin, leaf.page) { return :tied }
  if is_overtaken(leaf, span) { return :outdated }
  is_superseded = overlaps.touching(@lost_writes, leaf.keys)
    .any(lost => lost.winner is some(write) and write.stamp > leaf.stamp)
  if is_superseded or @behind.has(leaf.page) { :outdated } else { :unconfirmed }
}
