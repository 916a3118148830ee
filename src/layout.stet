// Places rectangles one at a time, each the best that's left.
part proofs/layout

import ./batches { is_best_for, is_unbeaten_in }
import ./geometry { Distance, Rect, Side }
import ./grid { Grid, margins_agree }
import ./plan { Plan }
import ./pool { Capacity, Pool, max_batches }
import ./query { Query }
import ./search { Count, Placement, larger_beats }

// Each placement has the space that it had when it was placed.
pub data Layout { placements: List<Placement>, has_room_for_more: Bool }

// What a result has to keep: a margin from the plan's shapes, and a gap from the earlier results of
// its layout. A plain list has none of those.
pub data Spacing { margin: Distance, gap: Distance = 0, earlier: [Placement] = [] }

pub spec fn Spacing.keeps_gap(self, rect: Rect) -> Bool {
  every placement in @earlier { rect.is_apart_from(placement.rect, @gap) }
}

pub spec fn Spacing.results_too_close_to(self, rect: Rect) -> [Int] {
  range_list(0, @earlier.size).filter(index => not rect.is_apart_from(@earlier[index].rect, @gap))
}

pub spec fn Spacing.is_free(self, plan: Plan, rect: Rect) -> Bool {
  plan.has_room_around(rect, @margin) and @keeps_gap(rect)
}

// Whether the rectangle is free, and no larger one around it is.
pub spec fn Spacing.has_space(self, plan: Plan, rect: Rect) -> Bool {
  @is_free(plan, rect) and every larger: Rect {
    if larger.holds(rect) and larger != rect { not @is_free(plan, larger) }
  }
}

// Whether the rectangle could be the next result. Only the first has to include the point.
pub spec fn Spacing.admits(self, plan: Plan, query: Query, rect: Rect) -> Bool {
  @is_free(plan, rect)
    and if @earlier.size == 0 { query.allows(rect) } else { query.allows_size(rect) }
}

// Whether it's the best rectangle that could be next, with a space that holds it.
pub spec fn Spacing.has_next(self, plan: Plan, query: Query, next: Placement) -> Bool {
  @admits(plan, query, next.rect)
    and @has_space(plan, next.space)
    and next.space.holds(next.rect)
    and every rival: Rect {
      if @admits(plan, query, rival) { rival == next.rect or next.rect.beats(rival) }
    }
}

// A grid whose clear rectangles are the free ones.
fn Spacing.free_cells(self, plan: Plan) -> Grid {
  claim every rect: Rect { result.is_clear(rect) == @is_free(plan, rect) }

  var grid = Grid.of(plan)
  proof margins_agree(grid, plan, @margin)
  grid.block_margin(@margin)
  for index, placement in @earlier {
    invariant every rect: Rect {
      grid.is_clear(rect) == Spacing { ..self, earlier: @earlier[..index] }.is_free(plan, rect)
    }

    grid.block_rect(placement.rect.padded(@gap))
  }

  grid
}

// Returns a pool for the later results, and the first result. The grid isn't kept, since a pool
// needs about as much memory again while a large result cuts it.
fn begin(plan: Plan, query: Query, spacing: Spacing, capacity: Capacity) -> (Pool, Placement?) {
  proved require spacing.earlier.size == 0
  claim result.0.query() == query.without_point() and is_pool_for(result.0, plan, spacing)
  claim comes_next(result.1, plan, query, spacing)

  grid = spacing.free_cells(plan)

  // Only the first result has to include the point.
  pool = Pool(grid, query.without_point(), capacity)
  if query.include is none {
    first = pool.best()
    return (pool, first)
  }

  // One batch is enough, since this pool is only asked for its best. A pool drops its worst
  // batches, so it can't lose the best until something is removed from it.
  at_point = Pool(grid, query, capacity: 1)
  first = at_point.best()
  proof best_comes_next(first, at_point, plan, query, spacing)
  (pool, first)
}

pub fn place_all(
  plan: Plan,
  query: Query,
  margin: Distance,
  gap: Distance,
  count: Count,
  capacity: Capacity = max_batches,
) -> Layout {
  claim every index, placement in result.placements {
    Spacing { margin, gap, earlier: result.placements[..index] }.has_next(plan, query, placement)
  }

  claim result.has_room_for_more == any rect: Rect {
    Spacing { margin, gap, earlier: result.placements }.admits(plan, query, rect)
  }

  claim result.placements.size == count
    or (result.placements.size < count and not result.has_room_for_more)

  var (pool, next) = begin(plan, query, Spacing { margin, gap }, capacity)
  var placements = List<Placement>()
  while placements.size < count and next is some(placement) {
    invariant placements.size <= count and pool.query() == query.without_point()

    // The pool stands for just what the results so far have left free, so its best comes next.
    invariant is_pool_for(pool, plan, Spacing { margin, gap, earlier: placements })
    invariant comes_next(next, plan, query, Spacing { margin, gap, earlier: placements })
    invariant every index, done in placements {
      Spacing { margin, gap, earlier: placements[..index] }.has_next(plan, query, done)
    }

    placements.push(placement)
    spacing = Spacing { margin, gap, earlier: placements }
    pool.remove(placement.rect, gap)
    if pool.needs_filling() { pool.fill(spacing.free_cells(plan)) }
    next = pool.best()
    proof best_comes_next(next, pool, plan, query, spacing)
  }

  Layout { placements, has_room_for_more: next is not none }
}

// The indexes of the earlier results that one side of a space would come too close to, if it moved
// out by a step.
pub fn Spacing.results_stopping(self, space: Rect, side: Side) -> List<Int> {
  proved require @keeps_gap(space)
  claim every grown: Rect {
    if space.grows_into(grown, side) { result == @results_too_close_to(grown) }
  }

  reach = space.strip_beyond(side).padded(@gap)
  var indexes = List<Int>()
  for index, placement in @earlier {
    if placement.rect.overlaps(reach) { indexes.push(index) }
  }

  indexes
}
