// Why each batch knows its best, and why dropping the worst batches loses nothing better.
part of batches

spec fn is_among(batches: [Batch], space: Rect) -> Bool {
  any batch in batches { batch.spaces.has(space) }
}

spec fn Batch.is_right(self, query: Query) -> Bool {
  @spaces.has(@best.space) and is_best_for(@best, query) and every space in @spaces {
    @bounds.holds(space) and query.fits_in(space) and is_unbeaten_in(@best, query, space)
  }
}

pub proof fn better_is_unbeaten(better: Placement, worse: Placement, query: Query) {
  require is_as_good(better, worse)
  claim every space: Rect {
    if is_unbeaten_in(worse, query, space) { is_unbeaten_in(better, query, space) }
  }
}

// The batches from `kept` on are dropped.
proof fn worst_can_go(batches: [Batch], sorted: [Batch], kept: Int, query: Query) {
  require 0 < kept < sorted.size, every batch in batches { sorted.has(batch) }
  require every batch in sorted {
    batch.is_right(query) and is_as_good(sorted[0].best, batch.best)
  }

  require every i in kept..sorted.size { is_as_good(sorted[kept].best, sorted[i].best) }
  claim every other: Placement {
    if any batch in batches { is_as_good(batch.best, other) } { is_as_good(sorted[0].best, other) }
  }

  claim every space: Rect {
    if is_among(batches, space) {
      is_among(sorted[..kept], space) or is_unbeaten_in(sorted[kept].best, query, space)
    }
  } by {
    prove every i in kept..sorted.size {
      if sorted[i].spaces.has(space) { is_unbeaten_in(sorted[kept].best, query, space) }
    } by {
      better_is_unbeaten(sorted[kept].best, sorted[i].best, query)
    }
  }
}
