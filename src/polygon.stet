// Simple polygons. An outline never meets itself, so each edge has the inside on one side of it and
// the outside on the other. The rest of the program relies on that to tell which cells are clear.
//
// simple.stet checks that an outline doesn't meet itself, and position.stet finds where a rectangle
// lies. The spec functions at the end of this file say what both of them have to get right.
part simple, position, proofs/simple, proofs/position, proofs/seams

import ./geometry { Point, Rect, Spot, cell_size, round_down, round_up }

// An edge, with its ends in order of height.
pub data Edge { low: Point, high: Point } where low.y <= high.y

pub type Polygon { pub readonly corners: List<Point> } where corners.size >= 3
  claim has_no_repeats(@corners) and is_simple(@corners)

pub type Flaw = too_few_corners | meets_itself(Edge, Edge)

pub Edge is Shown {
  fn text(self) -> Text { "the edge from {@low} to {@high}" }
}

fn edge_between(a: Point, b: Point) -> Edge {
  if a.y <= b.y { Edge { low: a, high: b } } else { Edge { low: b, high: a } }
}

// Positive if x,y is to the left of the edge's line, looking from `low` to `high`, and 0 on it.
fn Edge.turn_to(self, x: Int, y: Int) -> i128 {
  i128(@high.x - @low.x) * (y - @low.y) - i128(@high.y - @low.y) * (x - @low.x)
}

pub fn Edge.min_x(self) -> Int { min(@low.x, @high.x) }
pub fn Edge.max_x(self) -> Int { max(@low.x, @high.x) }

// Makes a polygon from its corners, in either direction. A corner that's repeated at once, or the
// first one repeated at the end, counts once.
pub fn Polygon.new(take corners: List<Point>) -> Polygon {
  corners.dedup()
  if corners.size > 1 and corners.first() == corners.last() { corners.truncate(corners.size - 1) }
  if corners.size < 3 { fail Flaw.too_few_corners }

  check_is_simple(corners)
  Polygon { corners }
}

fn next(corners: [Point], index: Int) -> Int {
  if index + 1 == corners.size { 0 } else { index + 1 }
}

// The edge from a corner to the next one.
fn edge_at(corners: [Point], index: Int) -> Edge {
  claim result == edge_after(corners, index)

  edge_between(corners[index], corners[next(corners, index)])
}

pub fn Polygon.edges(self) -> List<Edge> {
  claim result == @outline()

  List.filled_by(@corners.size, index => edge_at(@corners, index))
}

// The bottom left and top right corners of an upright box, which may be flat.
data Bounds { low: Point, high: Point }

spec fn Bounds.holds(self, edge: Edge) -> Bool {
  @low.x <= min(edge.low.x, edge.high.x)
    and max(edge.low.x, edge.high.x) <= @high.x
    and @low.y <= edge.low.y
    and edge.high.y <= @high.y
}

fn bounds_of(edges: [Edge]) -> Bounds {
  require not edges.is_empty()
  claim every edge in edges { result.holds(edge) }

  var low = edges[0].low, high = edges[0].high
  for edge in edges {
    low = Point { x: min(low.x, edge.min_x()), y: min(low.y, edge.low.y) }
    high = Point { x: max(high.x, edge.max_x()), y: max(high.y, edge.high.y) }
  }

  Bounds { low, high }
}

// The smallest rectangle with whole-number corners around the polygon.
pub fn Polygon.frame(self) -> Rect {
  claim every edge in @outline() {
    result.holds_point(edge.low) and result.holds_point(edge.high)
  }

  claim every rect: Rect {
    if @encloses(rect) { result.holds(rect) }
  } by {
    frame_holds(self, result, rect)
  }

  Bounds { low, high } = bounds_of(@edges())
  Rect {
    left: round_down(low.x),
    bottom: round_down(low.y),
    right: round_up(high.x),
    top: round_up(high.y),
  }
}

spec fn index_after(corners: [Point], index: Int) -> Int {
  if index + 1 == corners.size { 0 } else { index + 1 }
}

spec fn corner_after(corners: [Point], index: Int) -> Point {
  require 0 <= index < corners.size

  corners[index_after(corners, index)]
}

spec fn edge_after(corners: [Point], index: Int) -> Edge {
  require 0 <= index < corners.size

  (a, b) = (corners[index], corner_after(corners, index))
  if a.y <= b.y { Edge { low: a, high: b } } else { Edge { low: b, high: a } }
}

pub spec fn Polygon.outline(self) -> [Edge] {
  claim result.size == @corners.size
  claim every index, edge in result {
    edge == edge_after(@corners, index) and edge.low != edge.high
  }

  range_list(0, @corners.size).map(index => edge_after(@corners, index))
}

// Positive if the spot is to the right of the edge's line, negative to its left, and 0 on it.
spec fn Edge.offset_of(self, spot: Spot) -> Int {
  (spot.x - @low.x * spot.scale) * (@high.y - @low.y)
    - (spot.y - @low.y * spot.scale) * (@high.x - @low.x)
}

// Whether the spot is on the edge, which includes its ends.
spec fn Edge.has(self, spot: Spot) -> Bool {
  @offset_of(spot) == 0
    and min(@low.x, @high.x) * spot.scale <= spot.x <= max(@low.x, @high.x) * spot.scale
    and @low.y * spot.scale <= spot.y <= @high.y * spot.scale
}

spec fn has_no_repeats(corners: [Point]) -> Bool {
  every index in 0..corners.size { corners[index] != corner_after(corners, index) }
}

// Whether two edges have no spot in common, apart from a corner where one follows the other.
spec fn share_only_a_corner(corners: [Point], a: Int, b: Int) -> Bool {
  opaque
  0 <= a < corners.size and 0 <= b < corners.size and every spot: Spot {
    if edge_after(corners, a).has(spot) and edge_after(corners, b).has(spot) {
      (index_after(corners, a) == b and spot.is_at(corners[b]))
        or (index_after(corners, b) == a and spot.is_at(corners[a]))
    }
  }
}

spec fn is_simple(corners: [Point]) -> Bool {
  opaque
  every b in 0..corners.size {
    every a in 0..b { share_only_a_corner(corners, a, b) }
  }
}

// Whether a ray going left from the spot crosses the edge.
spec fn Edge.crosses_ray_from(self, spot: Spot) -> Bool {
  @low.y * spot.scale <= spot.y < @high.y * spot.scale and @offset_of(spot) > 0
}

// The usual definition of being inside a polygon: the ray crosses an odd number of edges.
spec fn Polygon.surrounds(self, spot: Spot) -> Bool {
  @outline().count(edge => edge.crosses_ray_from(spot)) % 2 == 1
}

spec fn Polygon.has_on_outline(self, spot: Spot) -> Bool {
  any edge in @outline() { edge.has(spot) }
}

// Whether all of the rectangle's interior is strictly inside the polygon.
pub spec fn Polygon.encloses(self, rect: Rect) -> Bool {
  every spot: Spot {
    if rect.has_within(spot) { @surrounds(spot) and not @has_on_outline(spot) }
  }
}

// Whether all of it is strictly outside.
pub spec fn Polygon.avoids(self, rect: Rect) -> Bool {
  every spot: Spot {
    if rect.has_within(spot) { not @surrounds(spot) and not @has_on_outline(spot) }
  }
}
