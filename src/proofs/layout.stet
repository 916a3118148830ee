// Why the best of the pool is the best that's left.
part of layout

spec fn is_pool_for(pool: Pool, plan: Plan, spacing: Spacing) -> Bool {
  every rect: Rect {
    if pool.query().fits_in(rect) {
      if spacing.is_free(plan, rect) { pool.covers_or_dropped(rect) } else { not pool.covers(rect) }
    }
  }
}

spec fn comes_next(next: Placement?, plan: Plan, query: Query, spacing: Spacing) -> Bool {
  if next is some(placement) { return spacing.has_next(plan, query, placement) }
  every rect: Rect { not spacing.admits(plan, query, rect) }
}

proof fn best_comes_next(next: Placement?, pool: Pool, plan: Plan, query: Query, spacing: Spacing) {
  require pool.query() == if spacing.earlier.size == 0 { query } else { query.without_point() }
  require is_pool_for(pool, plan, spacing)
  require if next is some(best) { pool.covers(best.space) and is_best_for(best, pool.query()) }

  require every space: Rect {
    if pool.covers_or_dropped(space) and pool.query().fits_in(space) {
      next is some(best) and is_unbeaten_in(best, pool.query(), space)
    }
  }

  claim comes_next(next, plan, query, spacing)

  if next is some(best) { larger_beats(best.space) }
}
