// The spaces that are still free, while a layout takes one rectangle after another out of them.
//
// Sweeping the grid again for each result would be far too slow. So the spaces are kept, and those
// that a result cuts into are replaced by their parts on each side of it.
//
// A slanted plan can have too many to keep, so the worst are dropped. No part of a space gives more
// than the whole did, so they aren't missed until all the better ones are used up. Only then is the
// pool filled again.
part proofs/pool

import ./batches { Batches, better_is_unbeaten, is_as_good, is_best_for, is_unbeaten_in }
import ./cutting { is_left_over, parts_beyond }
import ./geometry { Distance, Rect, Side }
import ./grid { Grid }
import ./query { Query }
import ./search { Placement, larger_beats, order_is_total, space_holding }
import ./spaces { Sweep }

// That's about 10 million spaces, or 330 MB.
pub const max_batches = 40_000

// How many batches a pool keeps. It changes the time and the memory, but never an answer.
pub type Capacity = Int where 1 <= it <= max_batches

pub type Pool { kept: Batches, capacity: Capacity, best_dropped: Placement? }
  claim every pub method { @kept.count() <= max_batches }

pub fn Pool.query(self) -> Query { @kept.query }

// Whether the rectangle is in one of the spaces.
pub spec fn Pool.covers(self, rect: Rect) -> Bool {
  any space: Rect { @kept.has(space) and space.holds(rect) }
}

// Whether it's covered, or is so poor that it may have been dropped.
pub spec fn Pool.covers_or_dropped(self, rect: Rect) -> Bool {
  @covers(rect) or may_have_dropped(@best_dropped, @query(), rect)
}

// Whether the best that's kept is at least as good as all that was dropped.
pub spec fn Pool.holds_best(self) -> Bool {
  @best_dropped is not some(dropped) or @kept.has_as_good_as(dropped)
}

// Drops the worst batches if there are too many, and an eighth more so that it seldom has to sort.
fn Pool.drop_excess(edit self) {
  claim @query() == (old self).query() and @kept.count() <= @capacity
  claim if (old self).holds_best() { @holds_best() }
  claim every space: Rect {
    if @kept.has(space) { (old @kept).has(space) }
  }

  claim every space: Rect {
    if (old self).keeps_or_dropped(space) { @keeps_or_dropped(space) }
  }

  if @kept.count() <= @capacity { return }

  best = @kept.drop_worst(@capacity - @capacity / 8)
  better = better_of(best, @best_dropped)

  // All that was dropped, now or before, gives nothing better than this.
  proof better_is_unbeaten(better, best, @query())
  if @best_dropped is some(earlier) {
    proof better_is_unbeaten(better, earlier, @query())
  }

  @best_dropped = better
}

fn better_of(best: Placement, earlier: Placement?) -> Placement {
  claim result == best or result == earlier
  claim is_as_good(result, best) and (earlier is not some(other) or is_as_good(result, other))

  other = earlier else return best
  if best.rank() < other.rank() { best } else { other }
}

fn gives_better(space: Rect, query: Query, other: Placement) -> Bool {
  claim result or is_unbeaten_in(other, query, space)

  rect = query.fit(space) else return false
  proof order_is_total(rect, other.rect)
  Placement { rect, space }.rank() < other.rank()
}

// Leaves out the spaces that give nothing better than what was dropped.
fn Pool.worth_keeping(self, take spaces: List<Rect>) -> List<Rect> {
  claim every space in result { (old spaces).has(space) }
  claim every space in old spaces {
    result.has(space) or may_have_dropped(@best_dropped, @query(), space)
  }

  dropped = @best_dropped else return spaces
  var kept = List<Rect>()
  kept.reserve(spaces.size)
  for space in spaces {
    if gives_better(space, @query(), dropped) { kept.push(space) }
  }

  kept
}

// Adds the spaces that beat all that was dropped, and keeps within the capacity.
fn Pool.add_if_worth_keeping(edit self, take spaces: List<Rect>) {
  claim @query() == (old self).query() and @kept.count() <= @capacity
  claim if (old self).holds_best() { @holds_best() }
  claim every space: Rect {
    if @kept.has(space) { (old @kept).has(space) or (old spaces).has(space) }
  }

  claim every space: Rect {
    if (old self).keeps_or_dropped(space) or ((old spaces).has(space) and @query().fits_in(space)) {
      @keeps_or_dropped(space)
    }
  }

  @kept.add(@worth_keeping(spaces))
  @drop_excess()
}

// Starts again from the grid's spaces.
pub fn Pool.fill(edit self, grid: Grid) {
  claim @query() == (old self).query() and @holds_best()
  claim every rect: Rect {
    if @covers(rect) { grid.is_clear(rect) }
  }

  claim every rect: Rect {
    if @query().fits_in(rect) and grid.is_clear(rect) { @covers_or_dropped(rect) }
  } by {
    spaces_cover(self, grid, rect)
  }

  @kept = Batches(@query())
  @best_dropped = none
  var sweep = Sweep(grid)
  while sweep.rows_done < grid.rows.size {
    // The limit on memory holds all the way, and not just at the end.
    invariant @kept.count() <= max_batches

    // The pool has only spaces, and has kept or dropped every one with room that the sweep passed.
    invariant every space: Rect {
      if @kept.has(space) { grid.is_space(space) }
    }

    invariant every space: Rect {
      if grid.is_space(space)
          and @query().fits_in(space)
          and space.top <= grid.frame.bottom + sweep.rows_done {
        @keeps_or_dropped(space)
      }
    }

    @add_if_worth_keeping(sweep.advance(grid))
  }
}

pub fn Pool.new(grid: Grid, query: Query, capacity: Capacity = max_batches) -> Pool {
  claim result.query() == query and result.kept.count() <= max_batches and result.holds_best()
  claim every rect: Rect {
    if result.covers(rect) { grid.is_clear(rect) }
  }

  claim every rect: Rect {
    if query.fits_in(rect) and grid.is_clear(rect) { result.covers_or_dropped(rect) }
  }

  var pool = Pool { kept: Batches(query), capacity, best_dropped: none }
  pool.fill(grid)
  pool
}

pub fn Pool.needs_filling(self) -> Bool {
  claim result == not @holds_best()

  @best_dropped is some(dropped) and @kept.are_all_worse_than(dropped)
}

// The best rectangle that's left, in the best of the spaces that give it.
pub fn Pool.best(self) -> Placement? {
  proved require @holds_best()
  claim if result is some(best) { @covers(best.space) and is_best_for(best, @query()) }

  claim every space: Rect {
    if @covers_or_dropped(space) and @query().fits_in(space) {
      result is some(best) and is_unbeaten_in(best, @query(), space)
    }
  } by {
    larger_beats(space)
  }

  @kept.best()
}

// Puts back what's left of some spaces past one side of a zone.
fn Pool.add_parts(edit self, spaces: [Rect], zone: Rect, side: Side) {
  claim @query() == (old self).query()
  claim every rect: Rect {
    if @query().fits_in(rect) {
      @covers(rect) == ((old self).covers(rect) or is_left_over(spaces, zone, side, rect))
    }
  }

  @kept.add(parts_beyond(spaces, zone, side))
}

// Replaces the spaces near a rectangle by their parts that are `gap` or more from it.
fn Pool.replace_by_parts(edit self, taken: Rect, gap: Distance) {
  claim @query() == (old self).query() and @best_dropped == old @best_dropped
  claim every rect: Rect {
    if @query().fits_in(rect) {
      @covers(rect) == ((old self).covers(rect) and rect.is_apart_from(taken, gap))
    }
  }

  zone = taken.padded(gap)

  // A space that only touches the zone isn't cut, but may hold a part of one that is.
  near = @kept.take_touching(zone)
  @add_parts(near, zone, :left)
  @add_parts(near, zone, :right)
  @add_parts(near, zone, :bottom)
  @add_parts(near, zone, :top)
}

// Takes out a rectangle, and all that's less than `gap` from it. That can leave more spaces than
// before, so some may have to be dropped.
pub fn Pool.remove(edit self, taken: Rect, gap: Distance) {
  claim @query() == (old self).query()
  claim every rect: Rect {
    if @query().fits_in(rect) and @covers(rect) {
      (old self).covers(rect) and rect.is_apart_from(taken, gap)
    }
  }

  claim every rect: Rect {
    if @query().fits_in(rect)
        and (old self).covers_or_dropped(rect)
        and rect.is_apart_from(taken, gap) {
      @covers_or_dropped(rect)
    }
  } by {
    larger_beats(rect)
  }

  @replace_by_parts(taken, gap)
  @drop_excess()
}
