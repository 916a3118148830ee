// The spaces that are still free, while a layout takes one rectangle after another out of them.
//
// Sweeping the grid again for each result would be far too slow. So the spaces are found once, and
// those that a result cuts into are replaced by their parts on each side of it.
part proofs/pool

import ./geometry { Distance, Rect, Side }
import ./grid { Grid }
import ./query { Query }
import ./search { Placement, placements_in, space_around }
import ./spaces { Sweep }

// A long slanted plan has millions of spaces. They're kept in batches of neighbors, so that a
// result only has to look into the batches near it.
const batch_size = 256

// That's about 10 million spaces, or 330 MB.
const max_batches = 40_000

type Batch { spaces: List<Rect>, bounds: Rect, best: Placement }
  claim @spaces.size <= batch_size

// It leaves out the spaces that have no room for a rectangle that the query allows.
pub type Pool { pub readonly query: Query, batches: List<Batch> }
  claim not @query.is_centered
  claim every batch in @batches { batch.is_right(@query) }
  claim every pub method { @batches.size <= max_batches }

// Whether the rectangle is in one of the spaces.
pub spec fn Pool.covers(self, rect: Rect) -> Bool {
  any space: Rect { is_among(@batches, space) and space.holds(rect) }
}

// Whether the space gives nothing better than this placement.
pub spec fn is_unbeaten_in(placement: Placement, query: Query, space: Rect) -> Bool {
  every rival: Rect {
    if space.holds(rival) and query.allows(rival) {
      placement.rect.beats(rival) or (placement.rect == rival and not space.beats(placement.space))
    }
  }
}

fn Batch.of(placements: [Placement]) -> Batch {
  proved require placements.size <= batch_size
  claim every space: Rect {
    result.spaces.has(space) == any placement in placements { placement.space == space }
  }

  claim every query: Query {
    if not query.is_centered
        and every placement in placements { query.is_best_in(placement.space, placement.rect) } {
      result.is_right(query)
    }
  }

  best = placements.min_by(placement => placement.rank()) else panic("a batch isn't empty")
  var bounds = best.space
  for index, placement in placements {
    invariant every done in placements[..index] { bounds.holds(done.space) }

    bounds = bounds.box_with(placement.space)
  }

  Batch { spaces: placements.map(placement => placement.space), bounds, best }
}

fn Batch.touches(self, zone: Rect) -> Bool {
  @bounds.touches(zone) and @spaces.any(space => space.touches(zone))
}

fn Pool.add(edit self, spaces: [Rect]) {
  claim @query == old @query
  claim every space: Rect {
    is_among(@batches, space)
      == (is_among(old @batches, space) or (spaces.has(space) and @query.fits_in(space)))
  }

  placements = placements_in(spaces, @query)
  var start = 0
  while start < placements.size {
    invariant every space: Rect {
      is_among(@batches, space)
        == (is_among(old @batches, space)
          or any done in placements[..start] { done.space == space })
    }

    end = min(start + batch_size, placements.size)
    batch = Batch.of(placements[start..end])
    @batches.push(batch)
    start = end
  }
}

pub fn Pool.new(grid: Grid, query: Query) -> Pool {
  proved require not query.is_centered
  claim result.query == query and result.batches.size <= max_batches
  claim every rect: Rect {
    if query.fits_in(rect) {
      result.covers(rect) == grid.is_clear_around(rect, query.margin)
    }
  } by {
    spaces_cover(result, grid, rect)
  }

  var pool = Pool { query, batches: [] }, sweep = Sweep(grid)
  while sweep.rows_done < grid.rows.size {
    invariant pool.batches.size <= max_batches

    // The pool has only spaces, and has every one with room that the sweep has passed.
    invariant every space: Rect {
      if is_among(pool.batches, space) { grid.is_space_around(space, query.margin) }
    }

    invariant every space: Rect {
      if grid.is_space_around(space, query.margin)
          and query.fits_in(space)
          and space.top + query.margin <= grid.frame.bottom + sweep.rows_done {
        is_among(pool.batches, space)
      }
    }

    pool.add(sweep.advance(grid, query.margin))
  }

  pool
}

// The best rectangle that's left, in the best of the spaces that give it.
pub fn Pool.best(self) -> Placement? {
  claim if result is some(best) {
    @covers(best.space) and @query.is_best_in(best.space, best.rect)
  }

  claim every space: Rect {
    if @covers(space) and @query.fits_in(space) {
      result is some(best) and is_unbeaten_in(best, @query, space)
    }
  } by {
    larger_beats(space)
  }

  @batches.min_by(batch => batch.best.rank())?.best
}

// What's left of a space past one side of a zone. One that the zone doesn't cut into stays whole.
fn part_beyond(space: Rect, zone: Rect, side: Side) -> Rect? {
  claim if result is some(part) {
    space.holds(part)
      and is_beyond(part, zone, side)
      and (space.overlaps(zone) or is_beyond(space, zone, side))
  }

  claim every rect: Rect {
    if space.holds(rect)
        and is_beyond(rect, zone, side)
        and (space.overlaps(zone) or is_beyond(space, zone, side)) {
      result is some(part) and part.holds(rect)
    }
  }

  part = try match side {
    :left => if space.left < zone.left {
      Rect { ..space, right: min(space.right, zone.left) }
    } else {
      none
    }
    :right => if space.right > zone.right {
      Rect { ..space, left: max(space.left, zone.right) }
    } else {
      none
    }
    :bottom => if space.bottom < zone.bottom {
      Rect { ..space, top: min(space.top, zone.bottom) }
    } else {
      none
    }
    :top => if space.top > zone.top {
      Rect { ..space, bottom: max(space.bottom, zone.top) }
    } else {
      none
    }
  }

  if part == space or space.overlaps(zone) { part } else { none }
}

// Leaves out each of the parts along one side of a zone that's inside another. Such a part can't
// grow toward the zone or away from it, so in this order it follows one that holds it.
fn outermost(take parts: List<Rect>, side: Side) -> List<Rect> {
  claim every part in result { (old parts).has(part) }
  claim every part in old parts {
    any outer in result { outer.holds(part) }
  }

  match side {
    :left | :right => parts.sort_by(part => (part.left, part.right, part.bottom, -part.top))
    :bottom | :top => parts.sort_by(part => (part.bottom, part.top, part.left, -part.right))
  }

  var kept = List<Rect>()
  for index, part in parts {
    invariant every done in parts[..index] {
      any outer in kept { outer.holds(done) }
    }

    if not (kept.last() is some(last) and last.contains(part)) { kept.push(part) }
  }

  kept
}

fn outer_parts(spaces: [Rect], zone: Rect, side: Side) -> List<Rect> {
  claim every rect: Rect {
    (any part in result { part.holds(rect) }) == is_left_over(spaces, zone, side, rect)
  }

  outermost(spaces.filter_map(space => part_beyond(space, zone, side)), side)
}

// Takes out the spaces that touch a zone, and returns them.
fn Pool.take_touching(edit self, zone: Rect) -> List<Rect> {
  claim @query == old @query
  claim every space: Rect {
    is_among(@batches, space) == (is_among(old @batches, space) and not space.touches(zone))
  }

  claim every space: Rect {
    result.has(space) == (is_among(old @batches, space) and space.touches(zone))
  }

  var touching = List<Rect>(), batches = replace(edit @batches, [])
  for index, batch in take batches {
    invariant @query == old @query and every kept in @batches { kept.is_right(@query) }
    invariant every space: Rect {
      is_among(@batches, space)
        == (is_among((old @batches)[..index], space) and not space.touches(zone))
    }

    invariant every space: Rect {
      touching.has(space) == (is_among((old @batches)[..index], space) and space.touches(zone))
    }

    proof one_more_batch(@batches, batch)
    proof one_more_batch((old @batches)[..index], batch)
    prove (old @batches)[..index + 1] == (old @batches)[..index] + [batch]
    if batch.touches(zone) {
      touching.extend(batch.spaces.filter(space => space.touches(zone)))
      @add(batch.spaces.filter(space => not space.touches(zone)))
    } else {
      @batches.push(batch)
    }
  }

  touching
}

// A result can cut millions of spaces, and nearly all their parts are inside others. Thinning those
// out a group at a time takes less time and memory than sorting them all.
const group_size = 65_536

// Puts back what's left of some spaces past one side of a zone.
fn Pool.add_parts(edit self, spaces: [Rect], zone: Rect, side: Side) {
  claim @query == old @query
  claim every rect: Rect {
    if @query.fits_in(rect) {
      @covers(rect) == ((old self).covers(rect) or is_left_over(spaces, zone, side, rect))
    }
  }

  var parts = List<Rect>(), start = 0
  while start < spaces.size {
    invariant 0 <= start <= spaces.size
    invariant every rect: Rect {
      (any part in parts { part.holds(rect) }) == is_left_over(spaces[..start], zone, side, rect)
    }

    end = min(start + group_size, spaces.size)
    parts.append(outer_parts(spaces[start..end], zone, side))
    start = end
  }

  @add(outermost(parts, side))
}

// Takes out a rectangle, and all that's less than `gap` from it.
pub fn Pool.remove(edit self, taken: Rect, gap: Distance) {
  claim @query == old @query
  claim every rect: Rect {
    if @query.fits_in(rect) {
      @covers(rect) == ((old self).covers(rect) and rect.is_apart_from(taken, gap))
    }
  }

  zone = taken.padded(gap)

  // A space that only touches the zone isn't cut, but may hold a part of one that is.
  near = @take_touching(zone)
  @add_parts(near, zone, :left)
  @add_parts(near, zone, :right)
  @add_parts(near, zone, :bottom)
  @add_parts(near, zone, :top)
}
