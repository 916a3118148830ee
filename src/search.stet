// Ranks a grid's spaces, and keeps the best.
import ./geometry { Rect }
import ./grid { Grid }
import ./query { Query }
import ./spaces { Sweep }

pub type Count = Int where it >= 1, "must be at least 1"

// A result, and the space that it's in. They only differ at a fixed proportion.
pub data Placement { rect: Rect, space: Rect }

// The larger comes first, then the lower, then the one further left, and then the wider.
fn rank(rect: Rect) -> (Int, Int, Int, Int) { (-rect.area(), rect.bottom, rect.left, rect.top) }

// Spaces overlap, so several can give the same rectangle. It's kept once, with the best of them.
fn keep_best(edit found: List<Placement>, count: Count) {
  found.sort_by(placement => (rank(placement.rect), rank(placement.space)))
  found.dedup_by(placement => placement.rect)
  found.truncate(min(count, found.size))
}

pub fn best_placements(grid: Grid, query: Query, count: Count) -> List<Placement> {
  var sweep = Sweep(grid), found = List<Placement>()
  while sweep.rows_done < grid.rows.size {
    for space in sweep.advance(grid) {
      if query.fit(space) is some(rect) { found.push(Placement { rect, space }) }
    }

    // Waiting until half can go keeps both the memory and the total cost of sorting low.
    if found.size / 2 >= count { keep_best(edit found, count) }
  }

  keep_best(edit found, count)
  found
}
