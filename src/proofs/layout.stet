// Why the best of the pool is the best that's left.
part of layout

spec fn is_pool_for(pool: Pool, plan: Plan, spacing: Spacing) -> Bool {
  every rect: Rect {
    if pool.query.fits_in(rect) { pool.covers(rect) == spacing.is_free(plan, rect) }
  }
}

spec fn comes_next(next: Placement?, plan: Plan, query: Query, spacing: Spacing) -> Bool {
  if next is some(placement) { return spacing.has_next(plan, query, placement) }
  every rect: Rect { not spacing.admits(plan, query, rect) }
}

proof fn one_more_result(
  plan: Plan,
  query: Query,
  gap: Distance,
  earlier: [Placement],
  next: Placement,
) {
  claim every rect: Rect {
    (every placement in earlier + [next] { rect.is_apart_from(placement.rect, gap) })
      == (spacing_after(earlier, query, gap).keeps_gap(rect) and rect.is_apart_from(next.rect, gap))
  }

  claim every index in 0..=earlier.size { (earlier + [next])[..index] == earlier[..index] }
}

proof fn best_comes_next(next: Placement?, pool: Pool, plan: Plan, query: Query, spacing: Spacing) {
  require spacing.earlier.size > 0, pool.query == Query { ..query, include: none }
  require is_pool_for(pool, plan, spacing)
  require if next is some(best) {
    pool.covers(best.space) and pool.query.is_best_in(best.space, best.rect)
  }

  require every space: Rect {
    if pool.covers(space) and pool.query.fits_in(space) {
      next is some(best) and is_unbeaten_in(best, pool.query, space)
    }
  }

  claim comes_next(next, plan, query, spacing)

  prove every rect: Rect {
    if query.allows_size(rect) { pool.query.allows(rect) and pool.query.fits_in(rect) }
  }

  if next is some(best) {
    larger_beats(best.space)
    prove spacing.admits(plan, query, best.rect)
    prove spacing.has_space(plan, best.space)
  }
}
