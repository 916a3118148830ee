// Simple polygons. An outline never meets itself, so each edge has the inside on one side of it and
// the outside on the other. The rest of the program relies on that to tell which cells are clear.
part proofs/polygon, proofs/simple, proofs/seams

import ./geometry { Point, Rect, Spot, cell_size, round_down, round_up }

// An edge, with its ends in order of height.
pub data Edge { low: Point, high: Point } where low.y <= high.y

pub type Polygon { pub readonly corners: List<Point> } where corners.size >= 3
  claim has_no_repeats(@corners) and is_simple(@corners)

pub type Flaw = too_few_corners | meets_itself(Edge, Edge)

pub Edge is Shown {
  fn text(self) -> Text { "the edge from {@low} to {@high}" }
}

fn edge_between(a: Point, b: Point) -> Edge {
  if a.y <= b.y { Edge { low: a, high: b } } else { Edge { low: b, high: a } }
}

// Positive if x,y is to the left of the edge's line, looking from `low` to `high`, and 0 on it.
fn Edge.turn_to(self, x: Int, y: Int) -> i128 {
  i128(@high.x - @low.x) * (y - @low.y) - i128(@high.y - @low.y) * (x - @low.x)
}

pub fn Edge.min_x(self) -> Int { min(@low.x, @high.x) }
pub fn Edge.max_x(self) -> Int { max(@low.x, @high.x) }

fn Edge.straddles(self, other: Edge) -> Bool {
  @turn_to(other.low.x, other.low.y).sign() * @turn_to(other.high.x, other.high.y).sign() <= 0
}

fn Edge.meets(self, other: Edge) -> Bool {
  claim result == boxes_and_lines_meet(self, other)

  @min_x() <= other.max_x()
    and other.min_x() <= @max_x()
    and @low.y <= other.high.y
    and other.low.y <= @high.y
    and @straddles(other)
    and other.straddles(self)
}

fn Edge.passes_through(self, point: Point) -> Bool { @meets(Edge { low: point, high: point }) }

// Makes a polygon from its corners, in either direction. A corner that's repeated at once, or the
// first one repeated at the end, counts once.
pub fn Polygon.new(take corners: List<Point>) -> Polygon {
  corners.dedup()
  if corners.size > 1 and corners.first() == corners.last() { corners.truncate(corners.size - 1) }
  if corners.size < 3 { fail Flaw.too_few_corners }

  check_is_simple(corners)
  Polygon { corners }
}

fn next(corners: [Point], index: Int) -> Int {
  if index + 1 == corners.size { 0 } else { index + 1 }
}

// The edge from a corner to the next one.
fn edge_at(corners: [Point], index: Int) -> Edge {
  claim result == edge_after(corners, index)

  edge_between(corners[index], corners[next(corners, index)])
}

pub fn Polygon.edges(self) -> List<Edge> {
  claim result == @outline()

  List.filled_by(@corners.size, index => edge_at(@corners, index))
}

// The smallest rectangle with whole-number corners around the polygon.
pub fn Polygon.frame(self) -> Rect {
  claim every edge in @outline() {
    result.holds_point(edge.low) and result.holds_point(edge.high)
  }

  claim every rect: Rect {
    if @encloses(rect) { result.holds(rect) }
  } by {
    frame_holds(self, result, rect)
  }

  var low = @corners[0], high = @corners[0]
  for index, corner in @corners {
    invariant every done in @corners[..index] {
      low.x <= done.x <= high.x and low.y <= done.y <= high.y
    }

    low = Point { x: min(low.x, corner.x), y: min(low.y, corner.y) }
    high = Point { x: max(high.x, corner.x), y: max(high.y, corner.y) }
  }

  Rect {
    left: round_down(low.x),
    bottom: round_down(low.y),
    right: round_up(high.x),
    top: round_up(high.y),
  }
}

fn doubles_back_after(corners: [Point], index: Int) -> Bool {
  proved require 0 <= index < corners.size, has_no_repeats(corners)
  claim result or share_only_a_corner(corners, index, index_after(corners, index))

  following = next(corners, index)
  proof neighbors_part(corners, index)
  edge_at(corners, index).passes_through(corners[next(corners, following)])
    or edge_at(corners, following).passes_through(corners[index])
}

fn check_is_simple(corners: [Point]) {
  proved require has_no_repeats(corners)
  claim if succeeds { is_simple(corners) }

  edges = List.filled_by(corners.size, index => edge_at(corners, index))
  for index, edge in edges {
    invariant every done in 0..index {
      share_only_a_corner(corners, done, index_after(corners, done))
    }

    if doubles_back_after(corners, index) {
      fail Flaw.meets_itself(edge, edges[next(corners, index)])
    }
  }

  // Going upward, each edge is only compared with those that start before it ends.
  upward = List.filled_by(edges.size, index => index).sorted_by(index => edges[index].low.y)
  for position, a in upward {
    invariant every i in 0..position {
      every j in i + 1..upward.size { keep_apart(corners, upward[i], upward[j]) }
    }

    for step, b in upward[position + 1..] {
      invariant every j in position + 1..position + 1 + step { keep_apart(corners, a, upward[j]) }

      if edges[b].low.y > edges[a].high.y { break }
      are_neighbors = next(corners, a) == b or next(corners, b) == a
      if not are_neighbors and edges[a].meets(edges[b]) {
        fail Flaw.meets_itself(edges[a], edges[b])
      }
    }
  }

  proof every_pair_was_tried(corners, upward)
}

spec fn index_after(corners: [Point], index: Int) -> Int {
  if index + 1 == corners.size { 0 } else { index + 1 }
}

spec fn corner_after(corners: [Point], index: Int) -> Point {
  require 0 <= index < corners.size

  corners[index_after(corners, index)]
}

spec fn edge_after(corners: [Point], index: Int) -> Edge {
  require 0 <= index < corners.size

  (a, b) = (corners[index], corner_after(corners, index))
  if a.y <= b.y { Edge { low: a, high: b } } else { Edge { low: b, high: a } }
}

pub spec fn Polygon.outline(self) -> [Edge] {
  claim result.size == @corners.size
  claim every index, edge in result {
    edge == edge_after(@corners, index) and edge.low != edge.high
  }

  range_list(0, @corners.size).map(index => edge_after(@corners, index))
}

// Positive if the spot is to the right of the edge's line, negative to its left, and 0 on it.
spec fn Edge.offset_of(self, spot: Spot) -> Int {
  (spot.x - @low.x * spot.scale) * (@high.y - @low.y)
    - (spot.y - @low.y * spot.scale) * (@high.x - @low.x)
}

// Whether the spot is on the edge, which includes its ends.
spec fn Edge.has(self, spot: Spot) -> Bool {
  @offset_of(spot) == 0
    and min(@low.x, @high.x) * spot.scale <= spot.x <= max(@low.x, @high.x) * spot.scale
    and @low.y * spot.scale <= spot.y <= @high.y * spot.scale
}

spec fn has_no_repeats(corners: [Point]) -> Bool {
  every index in 0..corners.size { corners[index] != corner_after(corners, index) }
}

// Whether two edges have no spot in common, apart from a corner where one follows the other.
spec fn share_only_a_corner(corners: [Point], a: Int, b: Int) -> Bool {
  opaque
  0 <= a < corners.size and 0 <= b < corners.size and every spot: Spot {
    if edge_after(corners, a).has(spot) and edge_after(corners, b).has(spot) {
      (index_after(corners, a) == b and spot.is_at(corners[b]))
        or (index_after(corners, b) == a and spot.is_at(corners[a]))
    }
  }
}

spec fn is_simple(corners: [Point]) -> Bool {
  opaque
  every b in 0..corners.size {
    every a in 0..b { share_only_a_corner(corners, a, b) }
  }
}

// Whether a ray going left from the spot crosses the edge.
spec fn Edge.crosses_ray_from(self, spot: Spot) -> Bool {
  @low.y * spot.scale <= spot.y < @high.y * spot.scale and @offset_of(spot) > 0
}

// The usual definition of being inside a polygon: the ray crosses an odd number of edges.
spec fn Polygon.surrounds(self, spot: Spot) -> Bool {
  @outline().count(edge => edge.crosses_ray_from(spot)) % 2 == 1
}

spec fn Polygon.has_on_outline(self, spot: Spot) -> Bool {
  any edge in @outline() { edge.has(spot) }
}

// Whether all of the rectangle's interior is strictly inside the polygon.
pub spec fn Polygon.encloses(self, rect: Rect) -> Bool {
  every spot: Spot {
    if rect.has_within(spot) { @surrounds(spot) and not @has_on_outline(spot) }
  }
}

// Whether all of it is strictly outside.
pub spec fn Polygon.avoids(self, rect: Rect) -> Bool {
  every spot: Spot {
    if rect.has_within(spot) { not @surrounds(spot) and not @has_on_outline(spot) }
  }
}

// Where a rectangle's interior is. It's `across` if part of it is inside and part is outside.
pub type Position = inside | outside | across

// A rectangle's interior, in millionths.
data Window { left: Int, bottom: Int, right: Int, top: Int } where left < right and bottom < top

fn window_of(rect: Rect) -> Window {
  Window {
    left: rect.left * cell_size,
    bottom: rect.bottom * cell_size,
    right: rect.right * cell_size,
    top: rect.top * cell_size,
  }
}

fn Edge.is_level_with(self, window: Window) -> Bool {
  @low.y < window.top and @high.y > window.bottom
}

fn Edge.stays_left_of(self, window: Window) -> Bool {
  @max_x() <= window.left
    or (@turn_to(window.left, window.bottom) <= 0 and @turn_to(window.left, window.top) <= 0)
}

fn Edge.stays_right_of(self, window: Window) -> Bool {
  @min_x() >= window.right
    or (@turn_to(window.right, window.bottom) >= 0 and @turn_to(window.right, window.top) >= 0)
}

pub fn Polygon.position_of(self, rect: Rect) -> Position {
  claim (result is :inside) == @encloses(rect)
  claim (result is :outside) == @avoids(rect)

  proof edges_give_position(self, rect)
  window = window_of(rect)

  // If no edge enters the window, all of it is on the same side. To find which, count the edges
  // that a ray crosses as it goes left from just above the window's bottom.
  var is_inside = false
  for index in 0..@corners.size {
    invariant every edge in @outline()[..index] { not edge.enters(rect) }
    invariant is_inside == (@outline()[..index].count(edge => edge.is_counted_for(rect)) % 2 == 1)

    edge = edge_at(@corners, index)
    if not edge.is_level_with(window) { continue }
    if edge.stays_left_of(window) {
      if edge.low.y <= window.bottom { is_inside = not is_inside }
    } else if not edge.stays_right_of(window) {
      return :across
    }
  }

  if is_inside { :inside } else { :outside }
}
