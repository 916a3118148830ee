// Ranks a grid's spaces, and keeps the best.
part proofs/search

import ./geometry { Distance, Rect }
import ./grid { Grid }
import ./query { Query, may_lead }
import ./spaces { Sweep }

pub type Count = Int where it >= 1, "must be at least 1"

// A result, and the space that it's in. They only differ at a fixed proportion or size.
pub data Placement { rect: Rect, space: Rect }

pub type Rank = (Int, Int, Int, Int)

// The larger comes first, then the lower, then the one further left, and then the wider.
fn rank(rect: Rect) -> Rank { (-rect.area(), rect.bottom, rect.left, rect.top) }

// Where several spaces give the same rectangle, the best of them comes first.
pub fn Placement.rank(self) -> (Rank, Rank) { (rank(@rect), rank(@space)) }

pub spec fn is_ranked(list: [Placement]) -> Bool {
  every j in 0..list.size {
    every i in 0..j { list[i].rect.beats(list[j].rect) }
  }
}

// Whether a rectangle is on the list, or the list starts with `count` better ones.
pub spec fn accounts_for(list: [Placement], count: Int, rect: Rect) -> Bool {
  (any placement in list { placement.rect == rect })
    or (0 < count <= list.size and is_ranked(list[..count]) and list[count - 1].rect.beats(rect))
}

// Spaces overlap, so several can give the same rectangle. It's kept once, with the best of them.
fn keep_best(edit found: List<Placement>, count: Count) {
  claim is_ranked(found) and found.size <= count
  claim every placement in found { (old found).has(placement) }
  claim every rect: Rect {
    if accounts_for(old found, count, rect) { accounts_for(found, count, rect) }
  }

  found.sort_by(placement => placement.rank())
  spec sorted = found
  found.dedup_by(placement => placement.rect)
  proof dedup_ranks(sorted)
  proof cut_accounts(old found, found, count)
  found.truncate(min(count, found.size))
}

pub fn placements_in(spaces: [Rect], query: Query, is_centered: Bool = false) -> List<Placement> {
  claim every placement in result {
    spaces.has(placement.space) and query.is_best_in(placement.space, placement.rect, is_centered)
  }

  claim every space in spaces { is_listed(result, query, is_centered, space) }
  claim every space in spaces {
    if query.fits_in(space) {
      any placement in result { placement.space == space }
    }
  }

  var placements = List<Placement>()
  placements.reserve(spaces.size)
  for space in spaces {
    if query.fit(space, is_centered) is some(rect) { placements.push(Placement { rect, space }) }
  }

  placements
}

pub fn best_placements(
  grid: Grid,
  query: Query,
  count: Count,
  margin: Distance = 0,
  is_centered: Bool = false,
) -> List<Placement> {
  claim is_ranked(result) and result.size <= count
  claim every placement in result {
    grid.is_space_with_margin(placement.space, margin)
      and query.is_best_in(placement.space, placement.rect, is_centered)
  }

  // No space is passed over.
  claim every space: Rect {
    every rect: Rect {
      if grid.is_space_with_margin(space, margin) and query.is_best_in(space, rect, is_centered) {
        accounts_for(result, count, rect)
      }
    }
  }

  // Nobody can find a better rectangle than the first, whether or not it fills a space.
  claim every rival: Rect {
    if grid.is_clear_with_margin(rival, margin) and query.allows(rival) {
      result.first() is some(first) and may_lead(first.rect, rival, is_centered)
    }
  }

  var sweep = Sweep(grid), found = List<Placement>()
  while sweep.rows_done < grid.rows.size {
    invariant every placement in found {
      grid.is_space_with_margin(placement.space, margin)
        and query.is_best_in(placement.space, placement.rect, is_centered)
    }

    invariant every space: Rect {
      if grid.is_space_with_margin(space, margin)
          and space.top + margin <= grid.frame.bottom + sweep.rows_done {
        is_handled(found, query, is_centered, count, space)
      }
    }

    spec before = found
    spaces = sweep.advance_with_margin(grid, margin)
    fits = placements_in(spaces, query, is_centered)
    found.extend(fits)
    proof more_accounts(before, fits, count)

    // Waiting until half can go keeps both the memory and the total cost of sorting low.
    if found.size / 2 >= count { keep_best(edit found, count) }
  }

  keep_best(edit found, count)
  proof handled_is_complete(grid, margin, query, is_centered, count, found)
  found
}
