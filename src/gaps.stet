// Tells which damaged page cut off each of a batch of orphans, which are pages that nothing points
// to. It's given every gap that damage has left in the tree or the free list, but holds only a few
// at once, since there can be more of them than there are pages.
import ./overlaps { Contender, Span }
import ./page { PageNumber, Role }

// How many orphans a batch has for each gap that's held. Using up the held gaps visits every
// orphan, so each gap costs this many visits, however large the batch is. A lower number would be
// faster, but would hold more gaps, and `check` may not use more memory to save time.
const orphans_per_gap = 8

data LevelGaps { level: Int, spans: List<Span> }
data FreeGap { rank: Int, culprit: PageNumber }

// The lower distance is the better explanation.
data Candidate { distance: (Int, Int, Int), culprit: PageNumber }

data Orphan { role: Role, nearest: Candidate? = none }

pub type Search {
  orphans: List<Orphan>,
  most_held: Int,
  held: Int = 0,
  branches: List<List<Contender>> = [],  // By level.
  free_pages: List<FreeGap> = [],
}

pub fn Search.new(orphans: [Role], batch_size: Int) -> Search {
  Search { orphans: orphans.map(role => Orphan { role }), most_held: batch_size / orphans_per_gap }
}

// Records that the culprit had this role at this stamp, but can't be followed.
pub fn Search.add_gap(edit self, culprit: PageNumber, role: Role, stamp: Int) {
  match role {
    :header | :node(0, _) => return
    :node(level, keys) => {
      @branches.grow_to(level + 1, [])
      @branches[level].push(Contender { keys, stamp, page: u32(culprit) })
    }
    :free(rank) => @free_pages.push(FreeGap { rank, culprit })
  }

  @held += 1
  if @held >= @most_held { @use_up_gaps() }
}

// Returns the nearest damaged page above each node, or before each free page.
pub fn Search.culprits(take self) -> List<PageNumber?> {
  @use_up_gaps()
  @orphans.map(orphan => orphan.nearest?.culprit)
}

fn Search.use_up_gaps(edit self) {
  var branches = List<LevelGaps>()
  for level, gaps in @branches {
    if not gaps.is_empty() {
      branches.push(LevelGaps { level, spans: overlaps.settle(gaps) })
    }
  }

  @free_pages.sort_by_int(gap => gap.rank)
  for edit orphan in @orphans {
    found = nearest_gap(orphan.role, branches, @free_pages) else continue
    if orphan.nearest is some(best) and best.distance <= found.distance { continue }
    orphan.nearest = found
  }

  @branches.clear()
  @free_pages.clear()
  @held = 0
}

fn nearest_gap(orphan: Role, branches: [LevelGaps], free_pages: [FreeGap]) -> Candidate? {
  match orphan {
    :header => none
    :node(level, keys) => {
      for above in branches[branches.partition_point(each => each.level <= level)..] {
        gap = overlaps.winner_of(above.spans, keys.low) else continue
        return Candidate { distance: (above.level, -gap.stamp, gap.page), culprit: gap.page }
      }

      none
    }
    :free(rank) => {
      gap = try free_pages.get(free_pages.partition_point(each => each.rank <= rank))
      Candidate { distance: (gap.rank, 0, 0), culprit: gap.culprit }
    }
  }
}
