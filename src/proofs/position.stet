// Why a rectangle's position can be told from the edges alone.
part of polygon

spec fn turn(edge: Edge, x: Int, y: Int) -> Int {
  (edge.high.x - edge.low.x) * (y * 1_000_000 - edge.low.y)
    - (edge.high.y - edge.low.y) * (x * 1_000_000 - edge.low.x)
}

pub spec fn Edge.is_level(self, rect: Rect) -> Bool {
  @low.y < rect.top * 1_000_000 and @high.y > rect.bottom * 1_000_000
}

pub spec fn Edge.is_left_of(self, rect: Rect) -> Bool {
  max(@low.x, @high.x) <= rect.left * 1_000_000
    or (turn(self, rect.left, rect.bottom) <= 0 and turn(self, rect.left, rect.top) <= 0)
}

pub spec fn Edge.is_right_of(self, rect: Rect) -> Bool {
  min(@low.x, @high.x) >= rect.right * 1_000_000
    or (turn(self, rect.right, rect.bottom) >= 0 and turn(self, rect.right, rect.top) >= 0)
}

pub spec fn Edge.enters(self, rect: Rect) -> Bool {
  @is_level(rect) and not @is_left_of(rect) and not @is_right_of(rect)
}

// Whether it crosses a ray that goes left from just above the rectangle's bottom.
pub spec fn Edge.is_counted_for(self, rect: Rect) -> Bool {
  @low.y <= rect.bottom * 1_000_000 < @high.y and @is_left_of(rect)
}

pub spec fn position_among(edges: [Edge], rect: Rect) -> Position {
  if any edge in edges { edge.enters(rect) } { return :across }
  if edges.count(edge => edge.is_counted_for(rect)) % 2 == 1 { :inside } else { :outside }
}

spec fn is_in_band(corner: Point, rect: Rect, spot: Spot) -> Bool {
  rect.bottom * 1_000_000 < corner.y
    and corner.y * spot.scale <= spot.y
    and corner.x <= rect.left * 1_000_000
}

// An edge and a rectangle in millionths, measured from the edge's low end. What's proved of the
// left of a view holds for the right too, by the view in a mirror.
spec data View { run: Int, rise: Int, left: Int, right: Int, bottom: Int, top: Int }
  where rise >= 0 and left < right and bottom < top

spec fn view_of(edge: Edge, rect: Rect) -> View {
  View {
    run: edge.high.x - edge.low.x,
    rise: edge.high.y - edge.low.y,
    left: rect.left * 1_000_000 - edge.low.x,
    right: rect.right * 1_000_000 - edge.low.x,
    bottom: rect.bottom * 1_000_000 - edge.low.y,
    top: rect.top * 1_000_000 - edge.low.y,
  }
}

spec fn View.mirrored(self) -> View { View { ..self, run: -@run, left: -@right, right: -@left } }

spec fn View.stays_left(self) -> Bool {
  max(0, @run) <= @left or (@run * @bottom <= @rise * @left and @run * @top <= @rise * @left)
}

// Where it's level with the rectangle, such an edge is left of any x,y that's past the left side.
proof fn passes_left(view: View, x: Int, y: Int, scale: Int) {
  require view.stays_left(), view.run != 0 or view.rise != 0, scale > 0
  require view.left * scale < x, view.bottom * scale < y < view.top * scale
  require 0 <= y <= view.rise * scale
  claim view.run * y < view.rise * x or (view.rise == 0 and max(0, view.run) * scale < x)

  View { run, rise, left, bottom, top, .. } = view
  scaling_keeps_order(left * scale, x, rise)
}

proof fn ends_are_left(view: View) {
  require view.stays_left(), view.run != 0 or view.rise != 0
  claim if view.bottom < 0 < view.top { 0 <= view.left }
  claim if view.bottom < view.rise < view.top { view.run <= view.left }
}

// The ray from a spot in the rectangle and the ray along its bottom enclose a band to the left of
// it. An edge that stays out crosses just one of the rays exactly when it enters or leaves the
// band.
proof fn edge_stays_out(edge: Edge, rect: Rect, spot: Spot) {
  require rect.has_within(spot), not edge.enters(rect), edge.low != edge.high
  claim not edge.has(spot)
  claim (edge.crosses_ray_from(spot) != edge.is_counted_for(rect))
    == (is_in_band(edge.low, rect, spot) != is_in_band(edge.high, rect, spot))

  view = view_of(edge, rect)
  (x, y) = (spot.x - edge.low.x * spot.scale, spot.y - edge.low.y * spot.scale)
  if edge.is_left_of(rect) {
    ends_are_left(view)
    if 0 <= y <= view.rise * spot.scale { passes_left(view, x, y, spot.scale) }
  } else if edge.is_right_of(rect) {
    ends_are_left(view.mirrored())
    if 0 <= y <= view.rise * spot.scale { passes_left(view.mirrored(), -x, y, spot.scale) }
  }
}

// A closed outline leaves any region as often as it enters. So two tests that only disagree on the
// edges that do either are passed by both an odd or both an even number of edges.
pub proof fn parities_agree(
  polygon: Polygon,
  first: fn(Edge) -> Bool,
  second: fn(Edge) -> Bool,
  is_in_region: fn(Point) -> Bool,
) {
  require every edge in polygon.outline() {
    (first(edge) != second(edge)) == (is_in_region(edge.low) != is_in_region(edge.high))
  }

  claim polygon.outline().count(first) % 2 == polygon.outline().count(second) % 2

  parities_so_far(polygon, first, second, is_in_region, polygon.corners.size)
}

proof fn parities_so_far(
  polygon: Polygon,
  first: fn(Edge) -> Bool,
  second: fn(Edge) -> Bool,
  is_in_region: fn(Point) -> Bool,
  count: Int,
) {
  require 0 < count <= polygon.corners.size
  require every edge in polygon.outline() {
    (first(edge) != second(edge)) == (is_in_region(edge.low) != is_in_region(edge.high))
  }

  decreases count

  spec edges = polygon.outline()[..count]
  claim (edges.count(first) % 2 == edges.count(second) % 2)
    == (is_in_region(polygon.corners[0]) == is_in_region(corner_after(polygon.corners, count - 1)))

  if count > 1 {
    parities_so_far(polygon, first, second, is_in_region, count - 1)
  }

  prove edges == polygon.outline()[..count - 1] + [polygon.outline()[count - 1]]
}

// How far along an edge is, as a fraction.
spec data Share { part: Int, whole: Int }

spec fn View.has_within(self, share: Share) -> Bool {
  0 < share.part < share.whole
    and @left * share.whole < @run * share.part < @right * share.whole
    and @bottom * share.whole < @rise * share.part < @top * share.whole
}

// Just past where an edge that leans right has entered the rectangle. It's cut into so many parts
// that it reaches the line of each side after an even number of them.
spec fn View.past_entry(self) -> Share {
  (across, up) = (max(@run, 1), max(@rise, 1))
  Share { part: 1 + 2 * max(0, max(@left * up, @bottom * across)), whole: 2 * across * up }
}

proof fn entry_is_within(view: View) {
  require view.run >= 0, view.bottom < view.rise, 0 < view.top
  require not view.stays_left(), not view.mirrored().stays_left()
  claim view.has_within(view.past_entry())

  View { run, rise, left, right, bottom, top } = view
  Share { part, whole } = view.past_entry()
  (across, up) = (max(run, 1), max(rise, 1))
  prove left < run and 0 < right
  scaling_keeps_order(left, across, up)
  scaling_keeps_order(bottom, top, across)

  if run > 0 { prove 2 * left * up < part < 2 * right * up }

  if rise > 0 { prove 2 * bottom * across < part < 2 * top * across }
}

spec fn spot_along(edge: Edge, share: Share) -> Spot {
  require share.whole > 0

  Spot {
    x: edge.low.x * share.whole + (edge.high.x - edge.low.x) * share.part,
    y: edge.low.y * share.whole + (edge.high.y - edge.low.y) * share.part,
    scale: share.whole,
  }
}

proof fn spot_is_on_edge(edge: Edge, share: Share) {
  require 0 < share.part < share.whole
  claim edge.has(spot_along(edge, share))
}

proof fn edge_enters(edge: Edge, rect: Rect) {
  require edge.enters(rect)
  claim any spot: Spot { rect.has_within(spot) and edge.has(spot) }

  view = view_of(edge, rect)
  leaning_right = if view.run >= 0 { view } else { view.mirrored() }
  entry_is_within(leaning_right)
  share = leaning_right.past_entry()
  spot_is_on_edge(edge, share)
  prove view.has_within(share)
  prove rect.has_within(spot_along(edge, share))
}

pub proof fn edges_give_position(polygon: Polygon, rect: Rect) {
  claim polygon.encloses(rect) == (position_among(polygon.outline(), rect) is :inside)
  claim polygon.avoids(rect) == (position_among(polygon.outline(), rect) is :outside)

  if polygon.outline().first_where(edge => edge.enters(rect)) is some(entering) {
    edge_enters(entering, rect)
  } else {
    prove every spot: Spot {
      if rect.has_within(spot) {
        not polygon.has_on_outline(spot)
          and polygon.surrounds(spot) == (position_among(polygon.outline(), rect) is :inside)
      }
    } by {
      outline_stays_out(polygon, rect, spot)
    }

    prove rect.has_within(Spot {
      x: rect.left * 1_000_000 + 1,
      y: rect.bottom * 1_000_000 + 1,
      scale: 1,
    })
  }
}

proof fn outline_stays_out(polygon: Polygon, rect: Rect, spot: Spot) {
  require rect.has_within(spot), every edge in polygon.outline() { not edge.enters(rect) }
  claim not polygon.has_on_outline(spot)
  claim polygon.surrounds(spot) == (position_among(polygon.outline(), rect) is :inside)

  prove every edge in polygon.outline() {
    not edge.has(spot)
      and (edge.crosses_ray_from(spot) != edge.is_counted_for(rect))
        == (is_in_band(edge.low, rect, spot) != is_in_band(edge.high, rect, spot))
  } by {
    edge_stays_out(edge, rect, spot)
  }

  parities_agree(
    polygon,
    edge => edge.crosses_ray_from(spot),
    edge => edge.is_counted_for(rect),
    corner => is_in_band(corner, rect, spot),
  )
}

// Above a frame, below it or to its left, the ray crosses nothing. To its right, it crosses the
// outline going up as often as coming down.
proof fn outside_frame(polygon: Polygon, frame: Rect, x: Int, y: Int) {
  require every edge in polygon.outline() {
    frame.holds_point(edge.low) and frame.holds_point(edge.high)
  }

  require not (frame.left * 1_000_000 <= x <= frame.right * 1_000_000
    and frame.bottom * 1_000_000 <= y <= frame.top * 1_000_000)
  claim not polygon.surrounds(Spot { x, y, scale: 1 })

  spot = Spot { x, y, scale: 1 }
  is_right = x > frame.right * 1_000_000

  parities_agree(
    polygon,
    edge => edge.crosses_ray_from(spot),
    _ => false,
    corner => is_right and corner.y <= y,
  )
}

proof fn frame_holds(polygon: Polygon, frame: Rect, rect: Rect) {
  require every edge in polygon.outline() {
    frame.holds_point(edge.low) and frame.holds_point(edge.high)
  }

  require polygon.encloses(rect)
  claim frame.holds(rect)

  x = if rect.left < frame.left { rect.left * 1_000_000 + 1 } else { rect.right * 1_000_000 - 1 }
  y = if rect.bottom < frame.bottom {
    rect.bottom * 1_000_000 + 1
  } else {
    rect.top * 1_000_000 - 1
  }

  if not frame.holds(rect) { outside_frame(polygon, frame, x, y) }
}
