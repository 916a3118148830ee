// Cuts spaces around a zone that's been taken, and finds what's left of them on each side of it.
import ./geometry { Rect, Side }

// A result can cut millions of spaces, and nearly all their parts are inside others. Thinning those
// out a group at a time takes less time and memory than sorting them all.
const group_size = 16_384

spec fn is_beyond(rect: Rect, zone: Rect, side: Side) -> Bool {
  match side {
    :left => rect.right <= zone.left
    :right => rect.left >= zone.right
    :bottom => rect.top <= zone.bottom
    :top => rect.bottom >= zone.top
  }
}

// Whether the rectangle is in the part of one of the spaces that's past this side of the zone.
pub spec fn is_left_over(spaces: [Rect], zone: Rect, side: Side, rect: Rect) -> Bool {
  is_beyond(rect, zone, side) and any space in spaces {
    space.holds(rect) and (space.overlaps(zone) or is_beyond(space, zone, side))
  }
}

// What's left of some spaces past one side of a zone, without the parts that are inside others.
pub fn parts_beyond(spaces: [Rect], zone: Rect, side: Side) -> List<Rect> {
  claim every rect: Rect {
    (any part in result { part.holds(rect) }) == is_left_over(spaces, zone, side, rect)
  }

  var parts = List<Rect>(), start = 0
  while start < spaces.size {
    invariant every rect: Rect {
      (any part in parts { part.holds(rect) }) == is_left_over(spaces[..start], zone, side, rect)
    }

    end = min(start + group_size, spaces.size)
    parts.append(parts_of_group(spaces[start..end], zone, side))
    start = end
  }

  outermost(parts, side)
}

fn parts_of_group(spaces: [Rect], zone: Rect, side: Side) -> List<Rect> {
  claim every rect: Rect {
    (any part in result { part.holds(rect) }) == is_left_over(spaces, zone, side, rect)
  }

  outermost(spaces.filter_map(space => part_beyond(space, zone, side)), side)
}

// What's left of a space past one side of a zone. One that the zone doesn't cut into stays whole.
fn part_beyond(space: Rect, zone: Rect, side: Side) -> Rect? {
  claim if result is some(part) {
    space.holds(part)
      and is_beyond(part, zone, side)
      and (space.overlaps(zone) or is_beyond(space, zone, side))
  }

  claim every rect: Rect {
    if space.holds(rect)
        and is_beyond(rect, zone, side)
        and (space.overlaps(zone) or is_beyond(space, zone, side)) {
      result is some(part) and part.holds(rect)
    }
  }

  part = try match side {
    :left => if space.left < zone.left {
      Rect { ..space, right: min(space.right, zone.left) }
    } else {
      none
    }
    :right => if space.right > zone.right {
      Rect { ..space, left: max(space.left, zone.right) }
    } else {
      none
    }
    :bottom => if space.bottom < zone.bottom {
      Rect { ..space, top: min(space.top, zone.bottom) }
    } else {
      none
    }
    :top => if space.top > zone.top {
      Rect { ..space, bottom: max(space.bottom, zone.top) }
    } else {
      none
    }
  }

  if part == space or space.overlaps(zone) { part } else { none }
}

// Leaves out each of the parts along one side of a zone that's inside another. Such a part can't
// grow toward the zone or away from it, so in this order it follows one that holds it.
fn outermost(take parts: List<Rect>, side: Side) -> List<Rect> {
  claim every part in result { (old parts).has(part) }
  claim every part in old parts {
    any outer in result { outer.holds(part) }
  }

  match side {
    :left | :right => parts.sort_by(part => (part.left, part.right, part.bottom, -part.top))
    :bottom | :top => parts.sort_by(part => (part.bottom, part.top, part.left, -part.right))
  }

  var kept = List<Rect>()
  for index, part in parts {
    invariant every done in parts[..index] {
      any outer in kept { outer.holds(done) }
    }

    if not (kept.last() is some(last) and last.contains(part)) { kept.push(part) }
  }

  kept
}
