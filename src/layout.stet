// Places rectangles one at a time, each the best that's left.
import ./geometry { Distance, Rect, Side }
import ./grid { Grid }
import ./pool { Pool }
import ./query { Query }
import ./search { Count, Placement, best_placements }

// Each placement has the space that it had when it was placed.
pub data Layout { placements: List<Placement>, has_room_for_more: Bool }

// What a result has to keep: a margin from the plan's shapes, and a gap from the earlier results of
// its layout. A plain list has none of those.
pub data Spacing { margin: Distance, gap: Distance = 0, earlier: [Placement] = [] }

pub fn place_all(grid: Grid, query: Query, gap: Distance, count: Count) -> Layout {
  var placements = List<Placement>(), next = best_placements(grid, query, 1).first()

  // Only the first result has to include the point.
  var pool = Pool(grid, Query { ..query, include: none })
  while placements.size < count and next is some(placement) {
    placements.push(placement)
    pool.remove(placement.rect, gap)
    next = pool.best()
  }

  Layout { placements, has_room_for_more: next is not none }
}

// The indexes of the earlier results that one side of a space would come too close to, if it moved
// out by a step.
pub fn Spacing.results_stopping(self, space: Rect, side: Side) -> List<Int> {
  reach = space.strip_beyond(side).padded(@gap)
  var indexes = List<Int>()
  for index, placement in @earlier {
    if placement.rect.overlaps(reach) { indexes.push(index) }
  }

  indexes
}
