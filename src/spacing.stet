// Says which rectangles are free, for a plain list and for a layout.
//
// There's one rule for the margin, `Plan.has_room_with_margin`, and there are two ways to keep it:
// - A list takes it off each space that the sweep finds, in `Sweep.advance_with_margin`. That costs
//   next to nothing, where blocking it in the grid would double the time for a large, open plan.
// - A layout blocks it in the grid, in `Spacing.free_cells`, and then blocks its earlier results
//   there too. Taking it off each space would keep the margin from those as well as the gap.
part proofs/spacing

import ./geometry { Distance, Rect, Side }
import ./grid { Grid }
import ./plan { Plan }
import ./query { Query }
import ./search { Placement }

// What a result has to keep: a margin from the plan's shapes, and a gap from the earlier results of
// its layout. A plain list has none of those.
pub data Spacing { margin: Distance, gap: Distance = 0, earlier: [Placement] = [] }

pub spec fn Spacing.keeps_gap(self, rect: Rect) -> Bool {
  every placement in @earlier { rect.is_apart_from(placement.rect, @gap) }
}

pub spec fn Spacing.results_too_close_to(self, rect: Rect) -> [Int] {
  range_list(0, @earlier.size).filter(index => not rect.is_apart_from(@earlier[index].rect, @gap))
}

pub spec fn Spacing.is_free(self, plan: Plan, rect: Rect) -> Bool {
  plan.has_room_with_margin(rect, @margin) and @keeps_gap(rect)
}

// What the user means by a space: a free rectangle that no larger free one holds.
pub spec fn Spacing.has_space(self, plan: Plan, rect: Rect) -> Bool {
  @is_free(plan, rect) and every larger: Rect {
    if larger.holds(rect) and larger != rect { not @is_free(plan, larger) }
  }
}

// Whether the rectangle could be the next result. Only the first has to include the point.
pub spec fn Spacing.admits(self, plan: Plan, query: Query, rect: Rect) -> Bool {
  @is_free(plan, rect)
    and if @earlier.size == 0 { query.allows(rect) } else { query.allows_size(rect) }
}

// Whether it's the best rectangle that could be next, with a space that holds it.
pub spec fn Spacing.has_next(self, plan: Plan, query: Query, next: Placement) -> Bool {
  @admits(plan, query, next.rect)
    and @has_space(plan, next.space)
    and next.space.holds(next.rect)
    and every rival: Rect {
      if @admits(plan, query, rival) { rival == next.rect or next.rect.beats(rival) }
    }
}

// A grid whose clear rectangles are the free ones.
pub fn Spacing.free_cells(self, plan: Plan) -> Grid {
  claim every rect: Rect { result.is_clear(rect) == @is_free(plan, rect) }

  var grid = Grid.of(plan)
  proof margins_agree(grid, plan, @margin)
  grid.block_margin(@margin)
  for index, placement in @earlier {
    invariant every rect: Rect {
      grid.is_clear(rect) == Spacing { ..self, earlier: @earlier[..index] }.is_free(plan, rect)
    }

    grid.block_rect(placement.rect.padded(@gap))
  }

  grid
}

// The indexes of the earlier results that one side of a space would come too close to, if it moved
// out by a step.
pub fn Spacing.results_stopping(self, space: Rect, side: Side) -> List<Int> {
  proved require @keeps_gap(space)
  claim every grown: Rect {
    if space.grows_into(grown, side) { result == @results_too_close_to(grown) }
  }

  reach = space.strip_beyond(side).padded(@gap)
  var indexes = List<Int>()
  for index, placement in @earlier {
    if placement.rect.overlaps(reach) { indexes.push(index) }
  }

  indexes
}
