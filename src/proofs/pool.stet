// Why the pool covers only rectangles that are still free, and all the best of those.
part of pool

spec fn may_drop(best_dropped: Placement?, query: Query, space: Rect) -> Bool {
  best_dropped is some(dropped) and is_unbeaten_in(dropped, query, space)
}

// Whether the space is kept, or may have been dropped.
spec fn Pool.has_met(self, space: Rect) -> Bool {
  @kept.has(space) or may_drop(@best_dropped, @query(), space)
}

proof fn spaces_cover(pool: Pool, grid: Grid, rect: Rect) {
  require every space: Rect {
    if grid.is_space(space) and pool.query().fits_in(space) { pool.has_met(space) }
  }

  claim if pool.query().fits_in(rect) and grid.is_clear(rect) { pool.accounts_for(rect) }

  if pool.query().fits_in(rect) and grid.is_clear(rect) {
    prove pool.has_met(space_around(grid, 0, rect))
    larger_beats(rect)
  }
}
