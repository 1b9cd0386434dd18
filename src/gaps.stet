// Remembers where damage has cut the tree or the free list, in order to tell which damaged page cut
// off a page that nothing links to. A leaf can't cut anything off, so damaged leaves cost nothing.
import ./overlaps { Contender, Span }
import ./page { PageNumber, Role }

data FreeGap { rank: Int, culprit: PageNumber }

pub type Gaps {
  branches: List<List<Contender>> = [],  // By level.
  free_pages: List<FreeGap> = [],
}

pub type GapIndex { branches: List<List<Span>>, free_pages: List<FreeGap> }

pub fn Gaps.new() -> Gaps { Gaps {} }

// Records that the culprit had this role at this stamp, but can't be followed.
pub fn Gaps.add(edit self, culprit: PageNumber, role: Role, stamp: Int) {
  match role {
    :header | :node(0, _) => {}
    :node(level, keys) => {
      @branches.grow_to(level + 1, [])
      @branches[level].push(Contender { keys, stamp, page: culprit })
    }
    :free(rank) => @free_pages.push(FreeGap { rank, culprit })
  }
}

pub fn Gaps.into_index(take self) -> GapIndex {
  GapIndex {
    branches: @branches.map(level => overlaps.settle(level)),
    free_pages: @free_pages.sorted_by(gap => gap.rank),
  }
}

// Returns the nearest damaged page above a node, or before a free page.
pub fn GapIndex.culprit_for(self, orphan: Role) -> PageNumber? {
  match orphan {
    :header => none
    :node(level, keys) => {
      for above in level + 1..@branches.size {
        if overlaps.winner_of(@branches[above], keys.low) is some(gap) { return gap.page }
      }

      none
    }
    :free(rank) => @free_pages.get(@free_pages.partition_point(gap => gap.rank <= rank))?.culprit
  }
}
