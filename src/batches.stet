// Holds many spaces in batches of neighbors, so that a result only has to look into those near it.
// Each batch knows its best rectangle, so the best of all is quick to find too.
part proofs/batches

import ./geometry { Rect }
import ./query { Query }
import ./search { Placement, order_is_total, placements_in }

const batch_size = 256

type Batch { spaces: List<Rect>, bounds: Rect, best: Placement }
  claim @spaces.size <= batch_size

// It leaves out the spaces that have no room for a rectangle that the query allows.
pub type Batches { pub readonly query: Query, list: List<Batch> }
  claim every batch in @list { batch.is_right(@query) }

pub spec fn Batches.has(self, space: Rect) -> Bool { is_among(@list, space) }

// Whether one of the spaces gives a placement that's at least as good as this one.
pub spec fn Batches.has_as_good_as(self, other: Placement) -> Bool {
  any batch in @list { is_as_good(batch.best, other) }
}

pub spec fn is_as_good(first: Placement, second: Placement) -> Bool {
  first.rect.beats(second.rect)
    or (first.rect == second.rect and not second.space.beats(first.space))
}

// Whether it has the best rectangle in its space. A layout is never centered.
pub spec fn is_best_for(placement: Placement, query: Query) -> Bool {
  query.is_best_in(placement.space, placement.rect, is_centered: false)
}

// Whether the space gives nothing better than this placement.
pub spec fn is_unbeaten_in(placement: Placement, query: Query, space: Rect) -> Bool {
  every rival: Rect {
    if space.holds(rival) and query.allows(rival) {
      placement.rect.beats(rival) or (placement.rect == rival and not space.beats(placement.space))
    }
  }
}

fn Batch.of(placements: [Placement]) -> Batch {
  proved require placements.size <= batch_size
  claim every space: Rect {
    result.spaces.has(space) == any placement in placements { placement.space == space }
  }

  claim every query: Query {
    if every placement in placements { is_best_for(placement, query) } { result.is_right(query) }
  }

  best = placements.min_by(placement => placement.rank()) else panic("a batch isn't empty")
  var bounds = best.space
  for index, placement in placements {
    invariant every done in placements[..index] { bounds.holds(done.space) }

    bounds = bounds.box_with(placement.space)
  }

  Batch { spaces: placements.map(placement => placement.space), bounds, best }
}

fn Batch.touches(self, zone: Rect) -> Bool {
  @bounds.touches(zone) and @spaces.any(space => space.touches(zone))
}

pub fn Batches.new(query: Query) -> Batches {
  claim result.query == query and result.count() == 0
  claim every space: Rect { not result.has(space) }

  Batches { query, list: [] }
}

pub fn Batches.count(self) -> Int { @list.size }

pub fn Batches.add(edit self, spaces: [Rect]) {
  claim @query == old @query
  claim every space: Rect {
    @has(space) == ((old self).has(space) or (spaces.has(space) and @query.fits_in(space)))
  }

  claim every other: Placement {
    if (old self).has_as_good_as(other) { @has_as_good_as(other) }
  }

  placements = placements_in(spaces, @query)
  var start = 0
  while start < placements.size {
    invariant every space: Rect {
      @has(space)
        == ((old self).has(space) or any done in placements[..start] { done.space == space })
    }

    end = min(start + batch_size, placements.size)
    batch = Batch.of(placements[start..end])
    @list.push(batch)
    start = end
  }
}

// Takes out the spaces that touch a zone, and returns them.
pub fn Batches.take_touching(edit self, zone: Rect) -> List<Rect> {
  claim @query == old @query
  claim every space: Rect {
    @has(space) == ((old self).has(space) and not space.touches(zone))
  }

  claim every space: Rect {
    result.has(space) == ((old self).has(space) and space.touches(zone))
  }

  var touching = List<Rect>(), batches = replace(edit @list, [])
  for index, batch in take batches {
    invariant every space: Rect {
      @has(space) == (is_among((old @list)[..index], space) and not space.touches(zone))
    }

    // Each space of the batches so far has gone either back into the list or into `touching`.
    invariant every space: Rect {
      touching.has(space) == (is_among((old @list)[..index], space) and space.touches(zone))
    }

    if batch.touches(zone) {
      touching.extend(batch.spaces.filter(space => space.touches(zone)))
      @add(batch.spaces.filter(space => not space.touches(zone)))
    } else {
      @list.push(batch)
    }
  }

  touching
}

// The best rectangle, in the best of the spaces that give it.
pub fn Batches.best(self) -> Placement? {
  claim if result is some(best) { @has(best.space) and is_best_for(best, @query) }
  claim every space: Rect {
    if @has(space) { result is some(best) and is_unbeaten_in(best, @query, space) }
  }

  claim every other: Placement {
    if @has_as_good_as(other) { result is some(best) and is_as_good(best, other) }
  }

  @list.min_by(batch => batch.best.rank())?.best
}

pub fn Batches.are_all_worse_than(self, other: Placement) -> Bool {
  claim result == not @has_as_good_as(other)

  @list.all(batch => other.rank() < batch.best.rank())
}

fn put_best_first(edit batches: List<Batch>) {
  claim is_permutation(batches, old batches)
  claim every j in 0..batches.size {
    every i in 0..j { is_as_good(batches[i].best, batches[j].best) }
  }

  batches.sort_by(batch => batch.best.rank())
  prove every j in 0..batches.size {
    every i in 0..j { is_as_good(batches[i].best, batches[j].best) }
  } by {
    order_is_total(batches[i].best.rect, batches[j].best.rect)
  }
}

// Keeps only the best `count` batches, and returns the best placement of those that are dropped.
pub fn Batches.drop_worst(edit self, count: Int) -> Placement {
  proved require 0 < count < @count()
  claim @query == old @query and @count() == count
  claim every space: Rect {
    if @has(space) { (old self).has(space) }
  }

  claim every space: Rect {
    if (old self).has(space) { @has(space) or is_unbeaten_in(result, @query, space) }
  }

  // The best of all is still there.
  claim @has_as_good_as(result)
  claim every other: Placement {
    if (old self).has_as_good_as(other) { @has_as_good_as(other) }
  }

  put_best_first(edit @list)
  best_dropped = @list[count].best
  proof worst_can_go(old @list, @list, count, @query)
  @list.truncate(count)
  best_dropped
}
