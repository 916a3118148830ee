// Why the pool covers just the rectangles that are still free.
part of pool

spec fn is_among(batches: [Batch], space: Rect) -> Bool {
  any batch in batches { batch.spaces.has(space) }
}

spec fn Batch.is_right(self, query: Query) -> Bool {
  @spaces.has(@best.space)
    and query.is_best_in(@best.space, @best.rect)
    and every space in @spaces {
      @bounds.holds(space) and query.fits_in(space) and is_unbeaten_in(@best, query, space)
    }
}

proof fn one_more_batch(batches: [Batch], batch: Batch) {
  claim every space: Rect {
    is_among(batches + [batch], space) == (is_among(batches, space) or batch.spaces.has(space))
  }
}

spec fn is_beyond(rect: Rect, zone: Rect, side: Side) -> Bool {
  match side {
    :left => rect.right <= zone.left
    :right => rect.left >= zone.right
    :bottom => rect.top <= zone.bottom
    :top => rect.bottom >= zone.top
  }
}

// Whether the rectangle is in the part of one of the spaces that's past this side of the zone.
spec fn is_left_over(spaces: [Rect], zone: Rect, side: Side, rect: Rect) -> Bool {
  is_beyond(rect, zone, side) and any space in spaces {
    space.holds(rect) and (space.overlaps(zone) or is_beyond(space, zone, side))
  }
}

proof fn spaces_cover(pool: Pool, grid: Grid, rect: Rect) {
  spec margin = pool.query.margin

  require every space: Rect {
    if is_among(pool.batches, space) { grid.is_space_around(space, margin) }
  }

  require every space: Rect {
    if grid.is_space_around(space, margin) and pool.query.fits_in(space) {
      is_among(pool.batches, space)
    }
  }

  claim if pool.query.fits_in(rect) { pool.covers(rect) == grid.is_clear_around(rect, margin) }

  if pool.query.fits_in(rect) and grid.is_clear_around(rect, margin) {
    prove is_among(pool.batches, space_around(grid, margin, rect))
  }
}

pub proof fn larger_beats(inner: Rect) {
  claim every outer: Rect {
    if outer.holds(inner) and outer != inner { outer.beats(inner) }
  }
}
