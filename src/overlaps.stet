// Settles which page has each key, where the ranges of several overlap.
import ./origin { Origin, PageSet }
import ./page { KeyRange, key_end }

// There's one for each leaf, so the page is kept narrow, to share a word with the origin.
pub data Contender { keys: KeyRange, stamp: Int, page: u32, origin: Origin = :file }

// A run of keys with one winner, or with none if nothing claims them.
pub data Span { keys: KeyRange, winner: Contender? }

// Divides all the keys into spans, in order. The latest stamp wins, and then the lowest page.
pub fn settle(take contenders: List<Contender>) -> List<Span> {
  claim runs_up_to(result, key_end)
  claim every span in result { goes_to_latest(span, old contenders) }

  contenders.sort_by_int(contender => contender.keys.low)
  sweep(contenders)
}

// Returns the winner of the span that has this key.
pub fn winner_of(spans: [Span], key: Int) -> Contender? {
  spans[spans.partition_point(span => span.keys.high <= key)].winner
}

// Returns the spans that have any of these keys.
pub fn touching(spans: [Span], keys: KeyRange) -> [Span] {
  rest = spans[spans.partition_point(span => span.keys.high <= keys.low)..]
  rest[..rest.partition_point(span => span.keys.low < keys.high)]
}

// Returns the pages that overlap another with the same stamp. It reorders the list.
pub fn tied_pages(edit contenders: [Contender]) -> PageSet {
  claim is_permutation(contenders, old contenders)

  contenders.sort_by_int(contender => contender.keys.low)
  contenders.sort_by_int(contender => contender.stamp)
  var tied = PageSet {}, furthest: Contender? = none
  for contender in contenders {
    if furthest is some(rival) and rival.stamp == contender.stamp {
      if contender.keys.low < rival.keys.high {
        tied.add(rival.origin, rival.page)
        tied.add(contender.origin, contender.page)
      }

      if contender.keys.high <= rival.keys.high { continue }
    }

    furthest = contender
  }

  tied
}

// Moves up through the keys, with a heap of the contenders whose ranges have started.
fn sweep(contenders: [Contender]) -> List<Span> {
  proved require every i in 0..contenders.size {
    every j in 0..i { contenders[j].keys.low <= contenders[i].keys.low }
  }

  claim runs_up_to(result, key_end)
  claim every span in result { goes_to_latest(span, contenders) }

  var spans = List<Span>(), started = Heap<Contender>(), next = 0, low = 0
  while low < key_end {
    // So the top of the heap, once those that have ended are gone, is the latest to claim `low`.
    invariant is_tracked(started.items(), contenders, next, low)
    invariant if spans.is_empty() { low == 0 } else { runs_up_to(spans, low) }

    while next < contenders.size and contenders[next].keys.low <= low {
      started.push(contenders[next], beats)
      next += 1
    }

    while started.peek() is some(best) and best.keys.high <= low {
      invariant is_tracked(started.items(), contenders, next, low)

      started.pop(beats)
    }

    winner: Contender? = started.peek()
    var high = if next < contenders.size { contenders[next].keys.low } else { key_end }
    if winner is some(best) { high = min(high, best.keys.high) }
    if edit spans.last() is some(last) and last.winner == winner {
      last.keys.high = high
    } else {
      spans.push(Span { keys: KeyRange { low, high }, winner })
    }

    low = high
  }

  spans
}

fn beats(a: Contender, b: Contender) -> Bool {
  a.stamp > b.stamp or (a.stamp == b.stamp and a.page < b.page)
}

pub spec fn runs_up_to(spans: [Span], high: Int) -> Bool {
  spans.size > 0
    and spans[0].keys.low == 0
    and spans[spans.size - 1].keys.high == high
    and every i in 1..spans.size { spans[i - 1].keys.high == spans[i].keys.low }
}

// The winner claims the whole span. Whatever else claims any of it is older, or is as old and on no
// lower a page.
pub spec fn goes_to_latest(span: Span, contenders: [Contender]) -> Bool {
  match span.winner {
    none => every other in contenders { are_apart(other.keys, span.keys) }
    some(winner) => contenders.has(winner)
      and winner.keys.low <= span.keys.low
      and span.keys.high <= winner.keys.high
      and every other in contenders {
        are_apart(other.keys, span.keys)
          or other.stamp < winner.stamp
          or (other.stamp == winner.stamp and other.page >= winner.page)
      }
  }
}

spec fn are_apart(a: KeyRange, b: KeyRange) -> Bool { a.high <= b.low or b.high <= a.low }

// The heap holds only contenders that start by `low`, and all of the first `next` that go past it.
spec fn is_tracked(heap: [Contender], contenders: [Contender], next: Int, low: Int) -> Bool {
  0 <= next <= contenders.size
    and is_heap(heap, beats)
    and (every held in heap { contenders.has(held) and held.keys.low <= low })
    and every i in 0..next { contenders[i].keys.high <= low or heap.has(contenders[i]) }
}
