// Why the pool covers only rectangles that are still free, and all the best of those.
part of pool

spec fn is_among(batches: [Batch], space: Rect) -> Bool {
  any batch in batches { batch.spaces.has(space) }
}

spec fn Batch.is_right(self, query: Query) -> Bool {
  @spaces.has(@best.space) and is_best_for(@best, query) and every space in @spaces {
    @bounds.holds(space) and query.fits_in(space) and is_unbeaten_in(@best, query, space)
  }
}

proof fn one_more_batch(batches: [Batch], batch: Batch) {
  claim every space: Rect {
    is_among(batches + [batch], space) == (is_among(batches, space) or batch.spaces.has(space))
  }
}

spec fn is_as_good(first: Placement, second: Placement) -> Bool {
  first.rect.beats(second.rect)
    or (first.rect == second.rect and not second.space.beats(first.space))
}

spec fn may_drop(best_dropped: Placement?, query: Query, space: Rect) -> Bool {
  best_dropped is some(dropped) and is_unbeaten_in(dropped, query, space)
}

// Whether the space is kept, or may have been dropped.
spec fn Pool.has_met(self, space: Rect) -> Bool {
  is_among(@batches, space) or may_drop(@best_dropped, @query, space)
}

spec fn has_as_good(batches: [Batch], best_dropped: Placement?) -> Bool {
  best_dropped is not some(dropped) or any batch in batches { is_as_good(batch.best, dropped) }
}

proof fn better_is_unbeaten(better: Placement, worse: Placement, query: Query, space: Rect) {
  claim if is_as_good(better, worse) and is_unbeaten_in(worse, query, space) {
    is_unbeaten_in(better, query, space)
  }
}

// The batches from `kept` on are dropped, and `now` is the better of their best and `earlier`.
proof fn worst_can_go(
  batches: [Batch],
  sorted: [Batch],
  kept: Int,
  query: Query,
  earlier: Placement?,
  now: Placement?,
) {
  require 0 < kept < sorted.size, every batch in batches { sorted.has(batch) }
  require every batch in sorted {
    batch.is_right(query) and is_as_good(sorted[0].best, batch.best)
  }

  require every i in kept..sorted.size { is_as_good(sorted[kept].best, sorted[i].best) }
  require now == sorted[kept].best or now == earlier
  require now is some(best)
    and is_as_good(best, sorted[kept].best)
    and (earlier is not some(other) or is_as_good(best, other))
  claim if has_as_good(batches, earlier) { has_as_good(sorted[..kept], now) }
  claim every space: Rect {
    if is_among(batches, space) or may_drop(earlier, query, space) {
      is_among(sorted[..kept], space) or may_drop(now, query, space)
    }
  } by {
    if now is some(dropped) {
      prove every i in kept..sorted.size {
        if sorted[i].spaces.has(space) { may_drop(now, query, space) }
      } by {
        better_is_unbeaten(dropped, sorted[i].best, query, space)
      }
    }
  }
}

proof fn spaces_cover(pool: Pool, grid: Grid, rect: Rect) {
  require every space: Rect {
    if grid.is_space(space) and pool.query.fits_in(space) { pool.has_met(space) }
  }

  claim if pool.query.fits_in(rect) and grid.is_clear(rect) { pool.accounts_for(rect) }

  if pool.query.fits_in(rect) and grid.is_clear(rect) {
    prove pool.has_met(space_around(grid, 0, rect))
    larger_beats(rect)
  }
}

pub proof fn larger_beats(inner: Rect) {
  claim every outer: Rect {
    if outer.holds(inner) and outer != inner { outer.beats(inner) }
  }
}
