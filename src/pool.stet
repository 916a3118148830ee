// The spaces that are still free, while a layout takes one rectangle after another out of them.
//
// Sweeping the grid again for each result would be far too slow. So the spaces are found once, and
// those that a result cuts into are replaced by their parts on each side of it.
import ./geometry { Distance, Rect, Side }
import ./grid { Grid }
import ./query { Query }
import ./search { Placement, placements_in }
import ./spaces { Sweep }

// A long slanted plan has millions of spaces. They're kept in batches of neighbors, so that a
// result only has to look into the batches near it.
const batch_size = 256

data Batch { spaces: List<Rect>, bounds: Rect, best: Placement }

// It leaves out the spaces that have no room for a rectangle that the query allows.
pub type Pool { pub readonly query: Query, batches: List<Batch> }

fn Batch.of(placements: [Placement]) -> Batch {
  best = placements.min_by(placement => placement.rank()) else panic("a batch isn't empty")
  var bounds = best.space
  for placement in placements { bounds = bounds.box_with(placement.space) }
  Batch { spaces: placements.map(placement => placement.space), bounds, best }
}

fn Batch.touches(self, zone: Rect) -> Bool {
  @bounds.touches(zone) and @spaces.any(space => space.touches(zone))
}

fn Pool.add(edit self, spaces: [Rect]) {
  placements = placements_in(spaces, @query)
  for neighbors in placements.chunks(batch_size) { @batches.push(Batch.of(neighbors)) }
}

pub fn Pool.new(grid: Grid, query: Query) -> Pool {
  var pool = Pool { query, batches: [] }, sweep = Sweep(grid)
  while sweep.rows_done < grid.rows.size { pool.add(sweep.advance(grid, query.margin)) }
  pool
}

// The best rectangle that's left, in the best of the spaces that give it.
pub fn Pool.best(self) -> Placement? { @batches.min_by(batch => batch.best.rank())?.best }

// What's left of a space past one side of a zone. One that the zone doesn't cut into stays whole.
fn part_beyond(space: Rect, zone: Rect, side: Side) -> Rect? {
  part = try match side {
    :left => if space.left < zone.left {
      Rect { ..space, right: min(space.right, zone.left) }
    } else {
      none
    }
    :right => if space.right > zone.right {
      Rect { ..space, left: max(space.left, zone.right) }
    } else {
      none
    }
    :bottom => if space.bottom < zone.bottom {
      Rect { ..space, top: min(space.top, zone.bottom) }
    } else {
      none
    }
    :top => if space.top > zone.top {
      Rect { ..space, bottom: max(space.bottom, zone.top) }
    } else {
      none
    }
  }

  if part == space or space.overlaps(zone) { part } else { none }
}

// Leaves out each of the parts along one side of a zone that's inside another. Such a part can't
// grow toward the zone or away from it, so in this order it follows one that holds it.
fn outermost(take parts: List<Rect>, side: Side) -> List<Rect> {
  match side {
    :left | :right => parts.sort_by(part => (part.left, part.right, part.bottom, -part.top))
    :bottom | :top => parts.sort_by(part => (part.bottom, part.top, part.left, -part.right))
  }

  var kept = List<Rect>()
  for part in parts {
    if not (kept.last() is some(last) and last.contains(part)) { kept.push(part) }
  }

  kept
}

// Takes out the spaces that touch a zone, and returns them.
fn Pool.take_touching(edit self, zone: Rect) -> List<Rect> {
  var touching = List<Rect>(), batches = replace(edit @batches, [])
  for batch in take batches {
    if batch.touches(zone) {
      touching.extend(batch.spaces.filter(space => space.touches(zone)))
      @add(batch.spaces.filter(space => not space.touches(zone)))
    } else {
      @batches.push(batch)
    }
  }

  touching
}

// Takes out a rectangle, and all that's less than `gap` from it.
pub fn Pool.remove(edit self, taken: Rect, gap: Distance) {
  zone = taken.padded(gap)

  // A space that only touches the zone isn't cut, but may hold a part of one that is.
  near = @take_touching(zone)
  for side in Side.all {
    @add(outermost(near.filter_map(space => part_beyond(space, zone, side)), side))
  }
}
