// Checks that an outline is simple, which means that it never crosses or touches itself.
part of polygon

fn Edge.turns_to(self, other: Edge) -> (i128, i128) {
  (@turn_to(other.low.x, other.low.y), @turn_to(other.high.x, other.high.y))
}

fn Edge.straddles(self, other: Edge) -> Bool {
  (low, high) = @turns_to(other)
  low.sign() * high.sign() <= 0
}

fn Edge.meets(self, other: Edge) -> Bool {
  claim result == boxes_and_lines_meet(self, other)

  @min_x() <= other.max_x()
    and other.min_x() <= @max_x()
    and @low.y <= other.high.y
    and other.low.y <= @high.y
    and @straddles(other)
    and other.straddles(self)
}

fn Edge.passes_through(self, point: Point) -> Bool { @meets(Edge { low: point, high: point }) }

fn Bounds.is_near(self, edge: Edge) -> Bool {
  @low.x <= edge.max_x()
    and edge.min_x() <= @high.x
    and @low.y <= edge.high.y
    and edge.low.y <= @high.y
}

// A line from one corner to the one that's furthest from it. Whichever corner it starts from, it
// runs roughly the long way, so a band along it isn't much wider than the edges need.
fn long_axis_of(edges: [Edge]) -> Edge {
  require not edges.is_empty()

  start = edges[0].low
  var furthest = start, reach = 0
  for edge in edges {
    for corner in [edge.low, edge.high] {
      distance = (corner.x - start.x).abs() + (corner.y - start.y).abs()
      if distance > reach { (furthest, reach) = (corner, distance) }
    }
  }

  edge_between(start, furthest)
}

// The strip between two parallels to an edge, where `line.turn_to` is from `least` to `most`.
data Band { line: Edge, least: i128, most: i128 }

spec fn Band.holds(self, edge: Edge) -> Bool {
  @least <= -offset_at(@line, edge.low) <= @most and @least <= -offset_at(@line, edge.high) <= @most
}

fn band_of(edges: [Edge]) -> Band {
  require not edges.is_empty()
  claim every edge in edges { result.holds(edge) }

  line = long_axis_of(edges)
  var least: i128 = 0, most: i128 = 0
  for edge in edges {
    (low, high) = line.turns_to(edge)
    least = min(least, min(low, high))
    most = max(most, max(low, high))
  }

  Band { line, least, most }
}

fn Band.is_near(self, edge: Edge) -> Bool {
  (low, high) = @line.turns_to(edge)
  @least <= max(low, high) and min(low, high) <= @most
}

fn doubles_back_after(corners: [Point], index: Int) -> Bool {
  proved require 0 <= index < corners.size, has_no_repeats(corners)
  claim result or share_only_a_corner(corners, index, index_after(corners, index))

  following = next(corners, index)
  proof neighbors_part(corners, index)
  edge_at(corners, index).passes_through(corners[next(corners, following)])
    or edge_at(corners, following).passes_through(corners[index])
}

fn check_is_simple(corners: [Point]) {
  proved require corners.size >= 3, has_no_repeats(corners)
  claim if succeeds { is_simple(corners) }

  edges = List.filled_by(corners.size, index => edge_at(corners, index))
  for index, edge in edges {
    if doubles_back_after(corners, index) {
      fail Flaw.meets_itself(edge, edges[next(corners, index)])
    }
  }

  check_stretch(corners, edges, 0, edges.size, List.filled_by(edges.size, index => index))
  proof every_pair_was_tried(corners)
}

// Checks the edges from `start` up to `end` against the later ones among `others`. A short stretch
// of an outline has few edges near it, so halving it soon leaves few pairs to compare.
fn check_stretch(corners: [Point], edges: [Edge], start: Int, end: Int, others: [Int]) {
  proved require 0 <= start < end <= edges.size, edges.size == corners.size, has_no_repeats(corners)
  proved require every index, edge in edges { edge == edge_after(corners, index) }
  proved require every b in others { 0 <= b < edges.size }
  claim if succeeds {
    every a in start..end {
      every b in others { b <= a or keep_apart(corners, a, b) }
    }
  }

  if end - start == 1 {
    for b in others {
      are_neighbors = next(corners, start) == b or next(corners, b) == start
      if b > start and not are_neighbors and edges[start].meets(edges[b]) {
        fail Flaw.meets_itself(edges[start], edges[b])
      }

      proof meeting_is_seen(edges[start], edges[b])
    }

    return
  }

  // A box alone would hold many neighbors of edges that slant.
  (bounds, band) = (bounds_of(edges[start..end]), band_of(edges[start..end]))
  near = others.filter(b => b > start and bounds.is_near(edges[b]) and band.is_near(edges[b]))
  prove every a in start..end {
    every b in others { b <= a or near.has(b) or keep_apart(corners, a, b) }
  } by {
    far_edges_are_apart(bounds, band, edges[start..end][a - start], edges[b])
  }

  middle = (start + end) / 2
  check_stretch(corners, edges, start, middle, near)
  check_stretch(corners, edges, middle, end, near)
}
