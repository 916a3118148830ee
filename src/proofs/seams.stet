// Why two rectangles on the same side of an outline make one that's on that side too.
//
// An edge could only enter the whole, and neither part, by running along the seam between them. But
// no other edge runs there too, so a step across the seam would go from inside to outside.
part of polygon

// The two spots half a millionth either side of the seam, and the one between them.
spec data Step { before: Spot, middle: Spot, after: Spot }

spec fn Step.is_across(self, first: Rect, second: Rect) -> Bool {
  (x, y) = (@middle.x, @middle.y)
  @middle.scale == 2
    and first.has_within(@before)
    and second.has_within(@after)
    and if first.right == second.left {
      x == first.right * 2_000_000
        and y % 2 != 0
        and @before == Spot { x: x - 1, y, scale: 2 }
        and @after == Spot { x: x + 1, y, scale: 2 }
    } else {
      y == first.top * 2_000_000
        and x % 2 != 0
        and @before == Spot { x, y: y - 1, scale: 2 }
        and @after == Spot { x, y: y + 1, scale: 2 }
    }
}

spec fn step_over(edge: Edge, first: Rect, second: Rect) -> Step {
  if first.right == second.left {
    (x, y) = (first.right * 2_000_000, 2 * max(edge.low.y, first.bottom * 1_000_000) + 1)
    Step {
      before: Spot { x: x - 1, y, scale: 2 },
      middle: Spot { x, y, scale: 2 },
      after: Spot { x: x + 1, y, scale: 2 },
    }
  } else {
    (x, y) =
      (2 * max(min(edge.low.x, edge.high.x), first.left * 1_000_000) + 1, first.top * 2_000_000)
    Step {
      before: Spot { x, y: y - 1, scale: 2 },
      middle: Spot { x, y, scale: 2 },
      after: Spot { x, y: y + 1, scale: 2 },
    }
  }
}

spec fn View.enters(self) -> Bool {
  @bottom < @rise and 0 < @top and not @stays_left() and not @mirrored().stays_left()
}

proof fn is_on_upright_seam(first: View, second: View) {
  require second == View { ..first, left: second.left, right: second.right },
    first.right == second.left
  require first.run != 0 or first.rise != 0, first.bottom < first.rise, 0 < first.top
  require first.mirrored().stays_left(), second.stays_left()
  claim first.run == 0 and first.right == 0
}

proof fn is_on_level_seam(whole: View, seam: Int) {
  require whole.bottom < seam < whole.top, whole.run != 0 or whole.rise != 0, whole.enters()
  require not View { ..whole, top: seam }.enters(), not View { ..whole, bottom: seam }.enters()
  claim whole.rise == 0 and seam == 0

  // The same holds of its right, in a mirror.
  stays_left_of_whole(whole, seam)
  stays_left_of_whole(whole.mirrored(), seam)
}

proof fn stays_left_of_whole(whole: View, seam: Int) {
  require whole.bottom < seam < whole.top, whole.rise > 0 or whole.run != 0

  (lower, upper) = (View { ..whole, top: seam }, View { ..whole, bottom: seam })
  claim if lower.stays_left() and upper.stays_left() { whole.stays_left() }
  claim if whole.rise > 0 and seam <= 0 and upper.stays_left() { whole.stays_left() }
  claim if whole.rise > 0 and seam >= whole.rise and lower.stays_left() { whole.stays_left() }
  claim if 0 < seam < whole.rise { not (lower.stays_left() and upper.mirrored().stays_left()) }
}

proof fn runs_along_seam(edge: Edge, whole: Rect, first: Rect, second: Rect) {
  require whole.splits_into(first, second), edge.low != edge.high
  require edge.enters(whole), not edge.enters(first), not edge.enters(second)
  claim step_over(edge, first, second).is_across(first, second)
  claim edge.has(step_over(edge, first, second).middle)

  if first.right == second.left {
    is_on_upright_seam(view_of(edge, first), view_of(edge, second))
  } else {
    is_on_level_seam(view_of(edge, whole), first.top * 1_000_000 - edge.low.y)
  }
}

// The corners that lie between the rays from either end of a step upward.
spec fn is_on_seam_line(corner: Point, step: Step) -> Bool {
  step.before.y < 2 * corner.y < step.after.y and 2 * corner.x < step.middle.x
}

proof fn edge_beside_step(edge: Edge, whole: Rect, first: Rect, second: Rect, step: Step) {
  require whole.splits_into(first, second), step.is_across(first, second), edge.low != edge.high
  require not edge.enters(first), not edge.enters(second)
  claim (edge.crosses_ray_from(step.before)
      != (edge.crosses_ray_from(step.after) != edge.has(step.middle)))
    == (is_on_seam_line(edge.low, step) != is_on_seam_line(edge.high, step))

  if first.right == second.left {
    edge_beside_level_step(edge, whole, first, second, step)
  } else {
    edge_beside_upward_step(edge, whole, first, second, step)
  }
}

proof fn edge_beside_level_step(edge: Edge, whole: Rect, first: Rect, second: Rect, step: Step) {
  require whole.splits_into(first, second), step.is_across(first, second), edge.low != edge.high
  require not edge.enters(first), not edge.enters(second), first.right == second.left
  claim (edge.crosses_ray_from(step.before) != edge.crosses_ray_from(step.after))
    == edge.has(step.middle)

  if 2 * edge.low.y < step.middle.y < 2 * edge.high.y {
    is_to_one_side(edge, first, step.before)
    is_to_one_side(edge, second, step.after)
    if edge.is_right_of(first) and edge.is_left_of(second) {
      is_on_upright_seam(view_of(edge, first), view_of(edge, second))
    }
  }
}

proof fn is_to_one_side(edge: Edge, rect: Rect, spot: Spot) {
  require rect.has_within(spot), spot.scale == 2, 2 * edge.low.y < spot.y < 2 * edge.high.y
  claim if edge.is_left_of(rect) { edge.offset_of(spot) > 0 }
  claim if edge.is_right_of(rect) { edge.offset_of(spot) < 0 }

  view = view_of(edge, rect)
  (x, y) = (spot.x - edge.low.x * 2, spot.y - edge.low.y * 2)
  if edge.is_left_of(rect) { passes_left(view, x, y, 2) }
  if edge.is_right_of(rect) { passes_left(view.mirrored(), -x, y, 2) }
}

// An edge that stays out of a rectangle passes its top and bottom on the side that it passes the
// rest.
proof fn passes_corners(view: View, x: Int, y: Int) {
  require view.stays_left(), view.rise > 0, 2 * view.left < x, 0 <= y <= view.rise
  require y == view.bottom or y == view.top
  claim 2 * view.run * y < view.rise * x
}

proof fn edge_beside_upward_step(edge: Edge, whole: Rect, first: Rect, second: Rect, step: Step) {
  require whole.splits_into(first, second), step.is_across(first, second), edge.low != edge.high
  require not edge.enters(first), not edge.enters(second), first.right != second.left
  claim (edge.crosses_ray_from(step.before)
      != (edge.crosses_ray_from(step.after) != edge.has(step.middle)))
    == (is_on_seam_line(edge.low, step) != is_on_seam_line(edge.high, step))

  seam = first.top * 1_000_000
  (x, y) = (step.middle.x - edge.low.x * 2, seam - edge.low.y)
  if edge.low.y < seam <= edge.high.y {
    is_to_one_side(edge, first, step.before)
    if edge.is_left_of(first) {
      passes_corners(view_of(edge, first), x, y)
    } else {
      passes_corners(view_of(edge, first).mirrored(), -x, y)
    }

    prove edge.offset_of(step.middle) != 0
      and edge.crosses_ray_from(step.before) == (edge.offset_of(step.middle) > 0)
  }

  if edge.low.y <= seam < edge.high.y {
    is_to_one_side(edge, second, step.after)
    if edge.is_left_of(second) {
      passes_corners(view_of(edge, second), x, y)
    } else {
      passes_corners(view_of(edge, second).mirrored(), -x, y)
    }

    prove edge.offset_of(step.middle) != 0
      and edge.crosses_ray_from(step.after) == (edge.offset_of(step.middle) > 0)
  }

  if edge.low.y == seam and seam < edge.high.y {
    prove is_on_seam_line(edge.low, step) == (edge.offset_of(step.middle) > 0)
  }

  if edge.low.y < seam and seam == edge.high.y {
    prove is_on_seam_line(edge.high, step) == (edge.offset_of(step.middle) > 0)
  }
}

proof fn only_one_edge_has(polygon: Polygon, index: Int, spot: Spot) {
  require 0 <= index < polygon.corners.size, polygon.outline()[index].has(spot)
  require spot.scale == 2, spot.x % 2 != 0 or spot.y % 2 != 0
  claim every other, edge in polygon.outline() { other == index or not edge.has(spot) } by {
    prove other == index
      or share_only_a_corner(polygon.corners, min(other, index), max(other, index))
  }
}

proof fn step_changes_side(
  polygon: Polygon,
  index: Int,
  whole: Rect,
  first: Rect,
  second: Rect,
  step: Step,
) {
  require whole.splits_into(first, second), step.is_across(first, second)
  require every edge in polygon.outline() { not edge.enters(first) and not edge.enters(second) }
  require 0 <= index < polygon.corners.size, polygon.outline()[index].has(step.middle)
  claim polygon.surrounds(step.before) != polygon.surrounds(step.after)

  prove every edge in polygon.outline() {
    (edge.crosses_ray_from(step.before)
        != (edge.crosses_ray_from(step.after) != edge.has(step.middle)))
      == (is_on_seam_line(edge.low, step) != is_on_seam_line(edge.high, step))
  } by {
    edge_beside_step(edge, whole, first, second, step)
  }

  parities_agree(
    polygon,
    edge => edge.crosses_ray_from(step.before),
    edge => edge.crosses_ray_from(step.after) != edge.has(step.middle),
    corner => is_on_seam_line(corner, step),
  )
  only_one_edge_has(polygon, index, step.middle)
  count_differs_at(
    polygon.outline(),
    index,
    edge => edge.crosses_ray_from(step.after),
    edge => edge.crosses_ray_from(step.after) != edge.has(step.middle),
  )
}

proof fn parts_are_within(whole: Rect, first: Rect, second: Rect) {
  require whole.splits_into(first, second)
  claim every spot: Spot {
    if first.has_within(spot) or second.has_within(spot) { whole.has_within(spot) }
  }
}

pub proof fn parts_decide(polygon: Polygon, whole: Rect, first: Rect, second: Rect) {
  require whole.splits_into(first, second)
  claim polygon.encloses(whole) == (polygon.encloses(first) and polygon.encloses(second))
  claim polygon.avoids(whole) == (polygon.avoids(first) and polygon.avoids(second))

  parts_are_within(whole, first, second)
  edges_give_position(polygon, whole)
  edges_give_position(polygon, first)
  edges_give_position(polygon, second)

  if (polygon.encloses(first) and polygon.encloses(second))
      or (polygon.avoids(first) and polygon.avoids(second)) {
    prove every index, edge in polygon.outline() { not edge.enters(whole) } by {
      if edge.enters(whole) {
        runs_along_seam(edge, whole, first, second)
        step_changes_side(polygon, index, whole, first, second, step_over(edge, first, second))
      }
    }
  }
}
