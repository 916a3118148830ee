// Simple polygons. An outline never meets itself, so each edge has the inside on one side of it and
// the outside on the other. The rest of the program relies on that to tell which cells are clear.
part proofs/polygon, proofs/simple, proofs/seams

import ./geometry { Point, Rect, Spot, cell_size, round_down, round_up }

// An edge, with its ends in order of height.
pub data Edge { low: Point, high: Point } where low.y <= high.y

pub type Polygon { pub readonly corners: List<Point> } where corners.size >= 3
  claim has_no_repeats(@corners) and is_simple(@corners)

pub type Flaw = too_few_corners | meets_itself(Edge, Edge)

pub Edge is Shown {
  fn text(self) -> Text { "the edge from {@low} to {@high}" }
}

fn edge_between(a: Point, b: Point) -> Edge {
  if a.y <= b.y { Edge { low: a, high: b } } else { Edge { low: b, high: a } }
}

// Positive if x,y is to the left of the edge's line, looking from `low` to `high`, and 0 on it.
fn Edge.turn_to(self, x: Int, y: Int) -> i128 {
  i128(@high.x - @low.x) * (y - @low.y) - i128(@high.y - @low.y) * (x - @low.x)
}

pub fn Edge.min_x(self) -> Int { min(@low.x, @high.x) }
pub fn Edge.max_x(self) -> Int { max(@low.x, @high.x) }

fn Edge.turns_to(self, other: Edge) -> (i128, i128) {
  (@turn_to(other.low.x, other.low.y), @turn_to(other.high.x, other.high.y))
}

fn Edge.straddles(self, other: Edge) -> Bool {
  (low, high) = @turns_to(other)
  low.sign() * high.sign() <= 0
}

fn Edge.meets(self, other: Edge) -> Bool {
  claim result == boxes_and_lines_meet(self, other)

  @min_x() <= other.max_x()
    and other.min_x() <= @max_x()
    and @low.y <= other.high.y
    and other.low.y <= @high.y
    and @straddles(other)
    and other.straddles(self)
}

fn Edge.passes_through(self, point: Point) -> Bool { @meets(Edge { low: point, high: point }) }

// Makes a polygon from its corners, in either direction. A corner that's repeated at once, or the
// first one repeated at the end, counts once.
pub fn Polygon.new(take corners: List<Point>) -> Polygon {
  corners.dedup()
  if corners.size > 1 and corners.first() == corners.last() { corners.truncate(corners.size - 1) }
  if corners.size < 3 { fail Flaw.too_few_corners }

  check_is_simple(corners)
  Polygon { corners }
}

fn next(corners: [Point], index: Int) -> Int {
  if index + 1 == corners.size { 0 } else { index + 1 }
}

// The edge from a corner to the next one.
fn edge_at(corners: [Point], index: Int) -> Edge {
  claim result == edge_after(corners, index)

  edge_between(corners[index], corners[next(corners, index)])
}

pub fn Polygon.edges(self) -> List<Edge> {
  claim result == @outline()

  List.filled_by(@corners.size, index => edge_at(@corners, index))
}

// The bottom left and top right corners of an upright box, which may be flat.
data Bounds { low: Point, high: Point }

fn bounds_of(edges: [Edge]) -> Bounds {
  require not edges.is_empty()
  claim every edge in edges { result.holds(edge) }

  var low = edges[0].low, high = edges[0].high
  for edge in edges {
    low = Point { x: min(low.x, edge.min_x()), y: min(low.y, edge.low.y) }
    high = Point { x: max(high.x, edge.max_x()), y: max(high.y, edge.high.y) }
  }

  Bounds { low, high }
}

fn Bounds.is_near(self, edge: Edge) -> Bool {
  @low.x <= edge.max_x()
    and edge.min_x() <= @high.x
    and @low.y <= edge.high.y
    and edge.low.y <= @high.y
}

// A line from one corner to the one that's furthest from it. Whichever corner it starts from, it
// runs roughly the long way, so a band along it isn't much wider than the edges need.
fn long_axis_of(edges: [Edge]) -> Edge {
  require not edges.is_empty()

  start = edges[0].low
  var furthest = start, reach = 0
  for edge in edges {
    for corner in [edge.low, edge.high] {
      distance = (corner.x - start.x).abs() + (corner.y - start.y).abs()
      if distance > reach { (furthest, reach) = (corner, distance) }
    }
  }

  edge_between(start, furthest)
}

// The strip between two parallels to an edge, where `line.turn_to` is from `least` to `most`.
data Band { line: Edge, least: i128, most: i128 }

fn band_of(edges: [Edge]) -> Band {
  require not edges.is_empty()
  claim every edge in edges { result.holds(edge) }

  line = long_axis_of(edges)
  var least: i128 = 0, most: i128 = 0
  for edge in edges {
    (low, high) = line.turns_to(edge)
    least = min(least, min(low, high))
    most = max(most, max(low, high))
  }

  Band { line, least, most }
}

fn Band.is_near(self, edge: Edge) -> Bool {
  (low, high) = @line.turns_to(edge)
  @least <= max(low, high) and min(low, high) <= @most
}

// The smallest rectangle with whole-number corners around the polygon.
pub fn Polygon.frame(self) -> Rect {
  claim every edge in @outline() {
    result.holds_point(edge.low) and result.holds_point(edge.high)
  }

  claim every rect: Rect {
    if @encloses(rect) { result.holds(rect) }
  } by {
    frame_holds(self, result, rect)
  }

  Bounds { low, high } = bounds_of(@edges())
  Rect {
    left: round_down(low.x),
    bottom: round_down(low.y),
    right: round_up(high.x),
    top: round_up(high.y),
  }
}

fn doubles_back_after(corners: [Point], index: Int) -> Bool {
  proved require 0 <= index < corners.size, has_no_repeats(corners)
  claim result or share_only_a_corner(corners, index, index_after(corners, index))

  following = next(corners, index)
  proof neighbors_part(corners, index)
  edge_at(corners, index).passes_through(corners[next(corners, following)])
    or edge_at(corners, following).passes_through(corners[index])
}

fn check_is_simple(corners: [Point]) {
  proved require corners.size >= 3, has_no_repeats(corners)
  claim if succeeds { is_simple(corners) }

  edges = List.filled_by(corners.size, index => edge_at(corners, index))
  for index, edge in edges {
    if doubles_back_after(corners, index) {
      fail Flaw.meets_itself(edge, edges[next(corners, index)])
    }
  }

  check_stretch(corners, edges, 0, edges.size, List.filled_by(edges.size, index => index))
  proof every_pair_was_tried(corners)
}

// Checks the edges from `start` up to `end` against the later ones among `others`. A short stretch
// of an outline has few edges near it, so halving it soon leaves few pairs to compare.
fn check_stretch(corners: [Point], edges: [Edge], start: Int, end: Int, others: [Int]) {
  proved require 0 <= start < end <= edges.size, edges.size == corners.size, has_no_repeats(corners)
  proved require every index, edge in edges { edge == edge_after(corners, index) }
  proved require every b in others { 0 <= b < edges.size }
  claim if succeeds {
    every a in start..end {
      every b in others { b <= a or keep_apart(corners, a, b) }
    }
  }

  if end - start == 1 {
    for b in others {
      are_neighbors = next(corners, start) == b or next(corners, b) == start
      if b > start and not are_neighbors and edges[start].meets(edges[b]) {
        fail Flaw.meets_itself(edges[start], edges[b])
      }

      proof meeting_is_seen(edges[start], edges[b])
    }

    return
  }

  // A box alone would hold many neighbors of edges that slant.
  (bounds, band) = (bounds_of(edges[start..end]), band_of(edges[start..end]))
  near = others.filter(b => b > start and bounds.is_near(edges[b]) and band.is_near(edges[b]))
  prove every a in start..end {
    every b in others { b <= a or near.has(b) or keep_apart(corners, a, b) }
  } by {
    far_edges_are_apart(bounds, band, edges[start..end][a - start], edges[b])
  }

  middle = (start + end) / 2
  check_stretch(corners, edges, start, middle, near)
  check_stretch(corners, edges, middle, end, near)
}

spec fn Bounds.holds(self, edge: Edge) -> Bool {
  @low.x <= min(edge.low.x, edge.high.x)
    and max(edge.low.x, edge.high.x) <= @high.x
    and @low.y <= edge.low.y
    and edge.high.y <= @high.y
}

spec fn Band.holds(self, edge: Edge) -> Bool {
  @least <= -offset_at(@line, edge.low) <= @most and @least <= -offset_at(@line, edge.high) <= @most
}

spec fn index_after(corners: [Point], index: Int) -> Int {
  if index + 1 == corners.size { 0 } else { index + 1 }
}

spec fn corner_after(corners: [Point], index: Int) -> Point {
  require 0 <= index < corners.size

  corners[index_after(corners, index)]
}

spec fn edge_after(corners: [Point], index: Int) -> Edge {
  require 0 <= index < corners.size

  (a, b) = (corners[index], corner_after(corners, index))
  if a.y <= b.y { Edge { low: a, high: b } } else { Edge { low: b, high: a } }
}

pub spec fn Polygon.outline(self) -> [Edge] {
  claim result.size == @corners.size
  claim every index, edge in result {
    edge == edge_after(@corners, index) and edge.low != edge.high
  }

  range_list(0, @corners.size).map(index => edge_after(@corners, index))
}

// Positive if the spot is to the right of the edge's line, negative to its left, and 0 on it.
spec fn Edge.offset_of(self, spot: Spot) -> Int {
  (spot.x - @low.x * spot.scale) * (@high.y - @low.y)
    - (spot.y - @low.y * spot.scale) * (@high.x - @low.x)
}

// Whether the spot is on the edge, which includes its ends.
spec fn Edge.has(self, spot: Spot) -> Bool {
  @offset_of(spot) == 0
    and min(@low.x, @high.x) * spot.scale <= spot.x <= max(@low.x, @high.x) * spot.scale
    and @low.y * spot.scale <= spot.y <= @high.y * spot.scale
}

spec fn has_no_repeats(corners: [Point]) -> Bool {
  every index in 0..corners.size { corners[index] != corner_after(corners, index) }
}

// Whether two edges have no spot in common, apart from a corner where one follows the other.
spec fn share_only_a_corner(corners: [Point], a: Int, b: Int) -> Bool {
  opaque
  0 <= a < corners.size and 0 <= b < corners.size and every spot: Spot {
    if edge_after(corners, a).has(spot) and edge_after(corners, b).has(spot) {
      (index_after(corners, a) == b and spot.is_at(corners[b]))
        or (index_after(corners, b) == a and spot.is_at(corners[a]))
    }
  }
}

spec fn is_simple(corners: [Point]) -> Bool {
  opaque
  every b in 0..corners.size {
    every a in 0..b { share_only_a_corner(corners, a, b) }
  }
}

// Whether a ray going left from the spot crosses the edge.
spec fn Edge.crosses_ray_from(self, spot: Spot) -> Bool {
  @low.y * spot.scale <= spot.y < @high.y * spot.scale and @offset_of(spot) > 0
}

// The usual definition of being inside a polygon: the ray crosses an odd number of edges.
spec fn Polygon.surrounds(self, spot: Spot) -> Bool {
  @outline().count(edge => edge.crosses_ray_from(spot)) % 2 == 1
}

spec fn Polygon.has_on_outline(self, spot: Spot) -> Bool {
  any edge in @outline() { edge.has(spot) }
}

// Whether all of the rectangle's interior is strictly inside the polygon.
pub spec fn Polygon.encloses(self, rect: Rect) -> Bool {
  every spot: Spot {
    if rect.has_within(spot) { @surrounds(spot) and not @has_on_outline(spot) }
  }
}

// Whether all of it is strictly outside.
pub spec fn Polygon.avoids(self, rect: Rect) -> Bool {
  every spot: Spot {
    if rect.has_within(spot) { not @surrounds(spot) and not @has_on_outline(spot) }
  }
}

// Where a rectangle's interior is. It's `across` if part of it is inside and part is outside.
pub type Position = inside | outside | across

// A rectangle's interior, in millionths.
data Window { left: Int, bottom: Int, right: Int, top: Int } where left < right and bottom < top

fn window_of(rect: Rect) -> Window {
  Window {
    left: rect.left * cell_size,
    bottom: rect.bottom * cell_size,
    right: rect.right * cell_size,
    top: rect.top * cell_size,
  }
}

fn Edge.is_level_with(self, window: Window) -> Bool {
  @low.y < window.top and @high.y > window.bottom
}

fn Edge.stays_left_of(self, window: Window) -> Bool {
  @max_x() <= window.left
    or (@turn_to(window.left, window.bottom) <= 0 and @turn_to(window.left, window.top) <= 0)
}

fn Edge.stays_right_of(self, window: Window) -> Bool {
  @min_x() >= window.right
    or (@turn_to(window.right, window.bottom) >= 0 and @turn_to(window.right, window.top) >= 0)
}

pub fn Polygon.position_of(self, rect: Rect) -> Position {
  claim (result is :inside) == @encloses(rect)
  claim (result is :outside) == @avoids(rect)

  proof edges_give_position(self, rect)
  window = window_of(rect)

  // If no edge enters the window, all of it is on the same side. To find which, count the edges
  // that a ray crosses as it goes left from just above the window's bottom.
  var is_inside = false
  for index in 0..@corners.size {
    invariant every edge in @outline()[..index] { not edge.enters(rect) }
    invariant is_inside == (@outline()[..index].count(edge => edge.is_counted_for(rect)) % 2 == 1)

    edge = edge_at(@corners, index)
    if not edge.is_level_with(window) { continue }
    if edge.stays_left_of(window) {
      if edge.low.y <= window.bottom { is_inside = not is_inside }
    } else if not edge.stays_right_of(window) {
      return :across
    }
  }

  if is_inside { :inside } else { :outside }
}
