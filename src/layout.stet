// Places rectangles one at a time, each the best that's left.
part proofs/layout

import ./batches { is_best_for, is_unbeaten_in }
import ./geometry { Distance, Rect }
import ./plan { Plan }
import ./pool { Capacity, Pool, max_batches }
import ./query { Query }
import ./search { Count, Placement, larger_beats }
import ./spacing { Spacing }

// Each placement has the space that it had when it was placed.
pub data Layout { placements: List<Placement>, has_room_for_more: Bool }

// Returns a pool for the later results, and the first result. The grid isn't kept, since a pool
// needs about as much memory again while a large result cuts it.
fn begin(plan: Plan, query: Query, spacing: Spacing, capacity: Capacity) -> (Pool, Placement?) {
  proved require spacing.earlier.size == 0
  claim result.0.query() == query.without_point() and is_pool_for(result.0, plan, spacing)
  claim comes_next(result.1, plan, query, spacing)

  grid = spacing.free_cells(plan)

  // Only the first result has to include the point.
  pool = Pool(grid, query.without_point(), capacity)
  if query.include is none {
    first = pool.best()
    return (pool, first)
  }

  // One batch is enough, since this pool is only asked for its best. A pool drops its worst
  // batches, so it can't lose the best until something is removed from it.
  at_point = Pool(grid, query, capacity: 1)
  first = at_point.best()
  proof best_comes_next(first, at_point, plan, query, spacing)
  (pool, first)
}

pub fn place_all(
  plan: Plan,
  query: Query,
  margin: Distance,
  gap: Distance,
  count: Count,
  capacity: Capacity = max_batches,
) -> Layout {
  claim every index, placement in result.placements {
    Spacing { margin, gap, earlier: result.placements[..index] }.has_next(plan, query, placement)
  }

  claim result.has_room_for_more == any rect: Rect {
    Spacing { margin, gap, earlier: result.placements }.admits(plan, query, rect)
  }

  claim result.placements.size == count
    or (result.placements.size < count and not result.has_room_for_more)

  var (pool, next) = begin(plan, query, Spacing { margin, gap }, capacity)
  var placements = List<Placement>()
  while placements.size < count and next is some(placement) {
    // The pool stands for just what the results so far have left free, so its best comes next.
    invariant is_pool_for(pool, plan, Spacing { margin, gap, earlier: placements })
    invariant comes_next(next, plan, query, Spacing { margin, gap, earlier: placements })
    invariant every index, done in placements {
      Spacing { margin, gap, earlier: placements[..index] }.has_next(plan, query, done)
    }

    placements.push(placement)
    spacing = Spacing { margin, gap, earlier: placements }
    pool.remove(placement.rect, gap)
    if pool.needs_filling() { pool.fill(spacing.free_cells(plan)) }
    next = pool.best()
    proof best_comes_next(next, pool, plan, query, spacing)
  }

  Layout { placements, has_room_for_more: next is not none }
}
