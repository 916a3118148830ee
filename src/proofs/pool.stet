// Why the pool covers only rectangles that are still free, and all the best of those.
part of pool

spec fn may_have_dropped(best_dropped: Placement?, query: Query, space: Rect) -> Bool {
  best_dropped is some(dropped) and is_unbeaten_in(dropped, query, space)
}

// Whether the space is kept, or may have been dropped.
spec fn Pool.keeps_or_dropped(self, space: Rect) -> Bool {
  @kept.has(space) or may_have_dropped(@best_dropped, @query(), space)
}

proof fn spaces_cover(pool: Pool, grid: Grid, rect: Rect) {
  require every space: Rect {
    if grid.is_space(space) and pool.query().fits_in(space) { pool.keeps_or_dropped(space) }
  }

  claim if pool.query().fits_in(rect) and grid.is_clear(rect) { pool.covers_or_dropped(rect) }

  if pool.query().fits_in(rect) and grid.is_clear(rect) {
    prove pool.keeps_or_dropped(space_holding(grid, 0, rect))
    larger_beats(rect)
  }
}
