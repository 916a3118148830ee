// Ranks a grid's spaces, and keeps the best.
import ./geometry { Rect }
import ./grid { Grid }
import ./query { Query }
import ./spaces { Sweep }

pub type Count = Int where it >= 1, "must be at least 1"

// The larger comes first, then the lower, then the one further left, and then the wider.
fn rank(rect: Rect) -> (Int, Int, Int, Int) { (-rect.area(), rect.bottom, rect.left, rect.top) }

fn keep_best(edit found: List<Rect>, count: Count) {
  found.sort_by(rect => rank(rect))
  found.truncate(min(count, found.size))
}

pub fn best_spaces(grid: Grid, query: Query, count: Count) -> List<Rect> {
  var sweep = Sweep(grid), found = List<Rect>()
  while sweep.rows_done < grid.rows.size {
    for space in sweep.advance(grid) {
      if query.fit(space) is some(rect) { found.push(rect) }
    }

    // Waiting until half can go keeps both the memory and the total cost of sorting low.
    if found.size / 2 >= count { keep_best(edit found, count) }
  }

  keep_best(edit found, count)
  found
}
