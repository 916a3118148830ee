// The spaces that are still free, while a layout takes one rectangle after another out of them.
//
// Sweeping the grid again for each result would be far too slow. So the spaces are kept, and those
// that a result cuts into are replaced by their parts on each side of it.
//
// A slanted plan can have too many to keep, so the worst are dropped. No part of a space gives more
// than the whole did, so they aren't missed until all the better ones are used up. Only then is the
// pool filled again.
part proofs/pool

import ./cutting { is_left_over, parts_beyond }
import ./geometry { Distance, Rect, Side }
import ./grid { Grid }
import ./query { Query }
import ./search { Placement, order_is_total, placements_in, space_around }
import ./spaces { Sweep }

// Spaces are kept in batches of neighbors, so that a result only has to look into those near it.
const batch_size = 256

// That's about 10 million spaces, or 330 MB.
pub const max_batches = 40_000

// How many batches a pool keeps. It changes the time and the memory, but never an answer.
pub type Capacity = Int where 1 <= it <= max_batches

type Batch { spaces: List<Rect>, bounds: Rect, best: Placement }
  claim @spaces.size <= batch_size

// It leaves out the spaces that have no room for a rectangle that the query allows.
pub type Pool {
  pub readonly query: Query,
  capacity: Capacity,
  batches: List<Batch>,
  best_dropped: Placement?,
}
  claim every batch in @batches { batch.is_right(@query) }
  claim every pub method { @batches.size <= max_batches }

// Whether the rectangle is in one of the spaces.
pub spec fn Pool.covers(self, rect: Rect) -> Bool {
  any space: Rect { is_among(@batches, space) and space.holds(rect) }
}

// Whether it's covered, or is so poor that it may have been dropped.
pub spec fn Pool.accounts_for(self, rect: Rect) -> Bool {
  @covers(rect) or may_drop(@best_dropped, @query, rect)
}

// Whether the best that's kept is at least as good as all that was dropped.
pub spec fn Pool.holds_best(self) -> Bool { has_as_good(@batches, @best_dropped) }

// Whether it has the best rectangle in its space. A layout is never centered.
pub spec fn is_best_for(placement: Placement, query: Query) -> Bool {
  query.is_best_in(placement.space, placement.rect, is_centered: false)
}

// Whether the space gives nothing better than this placement.
pub spec fn is_unbeaten_in(placement: Placement, query: Query, space: Rect) -> Bool {
  every rival: Rect {
    if space.holds(rival) and query.allows(rival) {
      placement.rect.beats(rival) or (placement.rect == rival and not space.beats(placement.space))
    }
  }
}

fn Batch.of(placements: [Placement]) -> Batch {
  proved require placements.size <= batch_size
  claim every space: Rect {
    result.spaces.has(space) == any placement in placements { placement.space == space }
  }

  claim every query: Query {
    if every placement in placements { is_best_for(placement, query) } { result.is_right(query) }
  }

  best = placements.min_by(placement => placement.rank()) else panic("a batch isn't empty")
  var bounds = best.space
  for index, placement in placements {
    invariant every done in placements[..index] { bounds.holds(done.space) }

    bounds = bounds.box_with(placement.space)
  }

  Batch { spaces: placements.map(placement => placement.space), bounds, best }
}

fn Batch.touches(self, zone: Rect) -> Bool {
  @bounds.touches(zone) and @spaces.any(space => space.touches(zone))
}

fn Pool.add(edit self, spaces: [Rect]) {
  claim @query == old @query and @best_dropped == old @best_dropped
  claim every space: Rect {
    is_among(@batches, space)
      == (is_among(old @batches, space) or (spaces.has(space) and @query.fits_in(space)))
  }

  placements = placements_in(spaces, @query)
  var start = 0
  while start < placements.size {
    invariant every space: Rect {
      is_among(@batches, space)
        == (is_among(old @batches, space)
          or any done in placements[..start] { done.space == space })
    }

    end = min(start + batch_size, placements.size)
    batch = Batch.of(placements[start..end])
    @batches.push(batch)
    start = end
  }
}

fn put_best_first(edit batches: List<Batch>) {
  claim is_permutation(batches, old batches)
  claim every j in 0..batches.size {
    every i in 0..j { is_as_good(batches[i].best, batches[j].best) }
  }

  batches.sort_by(batch => batch.best.rank())
  prove every j in 0..batches.size {
    every i in 0..j { is_as_good(batches[i].best, batches[j].best) }
  } by {
    order_is_total(batches[i].best.rect, batches[j].best.rect)
  }
}

// Drops the worst batches if there are too many, and an eighth more so that it seldom has to sort.
fn Pool.trim(edit self) {
  claim @query == old @query and @batches.size <= @capacity
  claim if (old self).holds_best() { @holds_best() }
  claim every space: Rect {
    if is_among(@batches, space) { is_among(old @batches, space) }
  }

  claim every space: Rect {
    if (old self).has_met(space) { @has_met(space) }
  }

  if @batches.size <= @capacity { return }

  put_best_first(edit @batches)
  kept = @capacity - @capacity / 8
  best = @batches[kept].best
  if @best_dropped is not some(earlier) or best.rank() < earlier.rank() { @best_dropped = best }
  proof worst_can_go(old @batches, @batches, kept, @query, old @best_dropped, @best_dropped)
  @batches.truncate(kept)
}

fn gives_better(space: Rect, query: Query, other: Placement) -> Bool {
  claim result or is_unbeaten_in(other, query, space)

  rect = query.fit(space) else return false
  proof order_is_total(rect, other.rect)
  Placement { rect, space }.rank() < other.rank()
}

// Leaves out the spaces that give nothing better than what was dropped.
fn Pool.worth_keeping(self, take spaces: List<Rect>) -> List<Rect> {
  claim every space in result { (old spaces).has(space) }
  claim every space in old spaces { result.has(space) or may_drop(@best_dropped, @query, space) }

  dropped = @best_dropped else return spaces
  var kept = List<Rect>()
  kept.reserve(spaces.size)
  for space in spaces {
    if gives_better(space, @query, dropped) { kept.push(space) }
  }

  kept
}

// Adds the spaces that are worth keeping, and keeps within the capacity.
fn Pool.offer(edit self, take spaces: List<Rect>) {
  claim @query == old @query and @batches.size <= @capacity
  claim if (old self).holds_best() { @holds_best() }
  claim every space: Rect {
    if is_among(@batches, space) { is_among(old @batches, space) or (old spaces).has(space) }
  }

  claim every space: Rect {
    if (old self).has_met(space) or ((old spaces).has(space) and @query.fits_in(space)) {
      @has_met(space)
    }
  }

  @add(@worth_keeping(spaces))
  @trim()
}

// Starts again from the grid's spaces.
pub fn Pool.fill(edit self, grid: Grid) {
  claim @query == old @query and @holds_best()
  claim every rect: Rect {
    if @covers(rect) { grid.is_clear(rect) }
  }

  claim every rect: Rect {
    if @query.fits_in(rect) and grid.is_clear(rect) { @accounts_for(rect) }
  } by {
    spaces_cover(self, grid, rect)
  }

  @batches.clear()
  @best_dropped = none
  var sweep = Sweep(grid)
  while sweep.rows_done < grid.rows.size {
    // The limit on memory holds all the way, and not just at the end.
    invariant @batches.size <= max_batches

    // The pool has only spaces, and has kept or dropped every one with room that the sweep passed.
    invariant every space: Rect {
      if is_among(@batches, space) { grid.is_space(space) }
    }

    invariant every space: Rect {
      if grid.is_space(space)
          and @query.fits_in(space)
          and space.top <= grid.frame.bottom + sweep.rows_done {
        @has_met(space)
      }
    }

    @offer(sweep.advance(grid, 0))
  }
}

pub fn Pool.new(grid: Grid, query: Query, capacity: Capacity = max_batches) -> Pool {
  claim result.query == query and result.batches.size <= max_batches and result.holds_best()
  claim every rect: Rect {
    if result.covers(rect) { grid.is_clear(rect) }
  }

  claim every rect: Rect {
    if query.fits_in(rect) and grid.is_clear(rect) { result.accounts_for(rect) }
  }

  var pool = Pool { query, capacity, batches: [], best_dropped: none }
  pool.fill(grid)
  pool
}

pub fn Pool.needs_filling(self) -> Bool {
  claim result == not @holds_best()

  @best_dropped is some(dropped) and @batches.all(batch => dropped.rank() < batch.best.rank())
}

// The best rectangle that's left, in the best of the spaces that give it.
pub fn Pool.best(self) -> Placement? {
  proved require @holds_best()
  claim if result is some(best) { @covers(best.space) and is_best_for(best, @query) }

  claim every space: Rect {
    if @accounts_for(space) and @query.fits_in(space) {
      result is some(best) and is_unbeaten_in(best, @query, space)
    }
  } by {
    larger_beats(space)
  }

  @batches.min_by(batch => batch.best.rank())?.best
}

// Takes out the spaces that touch a zone, and returns them.
fn Pool.take_touching(edit self, zone: Rect) -> List<Rect> {
  claim @query == old @query
  claim every space: Rect {
    is_among(@batches, space) == (is_among(old @batches, space) and not space.touches(zone))
  }

  claim every space: Rect {
    result.has(space) == (is_among(old @batches, space) and space.touches(zone))
  }

  var touching = List<Rect>(), batches = replace(edit @batches, [])
  for index, batch in take batches {
    invariant every space: Rect {
      is_among(@batches, space)
        == (is_among((old @batches)[..index], space) and not space.touches(zone))
    }

    invariant every space: Rect {
      touching.has(space) == (is_among((old @batches)[..index], space) and space.touches(zone))
    }

    proof one_more_batch(@batches, batch)
    prove (old @batches)[..index + 1] == (old @batches)[..index] + [batch]
    if batch.touches(zone) {
      touching.extend(batch.spaces.filter(space => space.touches(zone)))
      @add(batch.spaces.filter(space => not space.touches(zone)))
    } else {
      @batches.push(batch)
    }
  }

  touching
}

// Puts back what's left of some spaces past one side of a zone.
fn Pool.add_parts(edit self, spaces: [Rect], zone: Rect, side: Side) {
  claim @query == old @query
  claim every rect: Rect {
    if @query.fits_in(rect) {
      @covers(rect) == ((old self).covers(rect) or is_left_over(spaces, zone, side, rect))
    }
  }

  @add(parts_beyond(spaces, zone, side))
}

// Replaces the spaces near a rectangle by their parts that are `gap` or more from it.
fn Pool.cut(edit self, taken: Rect, gap: Distance) {
  claim @query == old @query and @best_dropped == old @best_dropped
  claim every rect: Rect {
    if @query.fits_in(rect) {
      @covers(rect) == ((old self).covers(rect) and rect.is_apart_from(taken, gap))
    }
  }

  zone = taken.padded(gap)

  // A space that only touches the zone isn't cut, but may hold a part of one that is.
  near = @take_touching(zone)
  @add_parts(near, zone, :left)
  @add_parts(near, zone, :right)
  @add_parts(near, zone, :bottom)
  @add_parts(near, zone, :top)
}

// Takes out a rectangle, and all that's less than `gap` from it.
pub fn Pool.remove(edit self, taken: Rect, gap: Distance) {
  claim @query == old @query
  claim every rect: Rect {
    if @query.fits_in(rect) and @covers(rect) {
      (old self).covers(rect) and rect.is_apart_from(taken, gap)
    }
  }

  claim every rect: Rect {
    if @query.fits_in(rect) and (old self).accounts_for(rect) and rect.is_apart_from(taken, gap) {
      @accounts_for(rect)
    }
  } by {
    larger_beats(rect)
  }

  @cut(taken, gap)
  @trim()
}
