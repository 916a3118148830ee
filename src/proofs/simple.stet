// Why an outline that passes the check never meets itself.
part of polygon

spec fn offset_at(edge: Edge, point: Point) -> Int {
  (point.x - edge.low.x) * (edge.high.y - edge.low.y)
    - (point.y - edge.low.y) * (edge.high.x - edge.low.x)
}

spec fn line_meets(line: Edge, edge: Edge) -> Bool {
  (low, high) = (offset_at(line, edge.low), offset_at(line, edge.high))
  min(low, high) <= 0 <= max(low, high)
}

spec fn boxes_and_lines_meet(a: Edge, b: Edge) -> Bool {
  min(a.low.x, a.high.x) <= max(b.low.x, b.high.x)
    and min(b.low.x, b.high.x) <= max(a.low.x, a.high.x)
    and a.low.y <= b.high.y
    and b.low.y <= a.high.y
    and line_meets(a, b)
    and line_meets(b, a)
}

// A spot on an edge is a weighted mean of its ends. These are the weights of `low` and `high`.
spec fn weights_of(edge: Edge, spot: Spot) -> (Int, Int) {
  if edge.low.y < edge.high.y {
    (edge.high.y * spot.scale - spot.y, spot.y - edge.low.y * spot.scale)
  } else if edge.low.x < edge.high.x {
    (edge.high.x * spot.scale - spot.x, spot.x - edge.low.x * spot.scale)
  } else {
    (spot.x - edge.high.x * spot.scale, edge.low.x * spot.scale - spot.x)
  }
}

proof fn is_weighted_mean(edge: Edge, spot: Spot) {
  require edge.low != edge.high, edge.has(spot)

  (low, high) = (weights_of(edge, spot).0, weights_of(edge, spot).1)
  claim low >= 0 and high >= 0 and low + high > 0
  claim spot.x * (low + high) == (edge.low.x * low + edge.high.x * high) * spot.scale
  claim spot.y * (low + high) == (edge.low.y * low + edge.high.y * high) * spot.scale
}

// So its offset from any line is the same mean of theirs.
proof fn shared_spot_meets_line(line: Edge, edge: Edge, spot: Spot) {
  require edge.low != edge.high, edge.has(spot), line.offset_of(spot) == 0
  claim line_meets(line, edge)
  claim if offset_at(line, edge.low) == 0 and not spot.is_at(edge.low) {
    offset_at(line, edge.high) == 0
  }

  claim if offset_at(line, edge.high) == 0 and not spot.is_at(edge.high) {
    offset_at(line, edge.low) == 0
  }

  is_weighted_mean(edge, spot)
  (low, high) = weights_of(edge, spot)
  prove offset_at(line, edge.low) * low + offset_at(line, edge.high) * high == 0
  prove if low == 0 { spot.is_at(edge.high) }
}

proof fn shared_spot_meets(a: Edge, b: Edge, spot: Spot) {
  require a.low != a.high, b.low != b.high, a.has(spot), b.has(spot)
  claim boxes_and_lines_meet(a, b)

  shared_spot_meets_line(a, b, spot)
  shared_spot_meets_line(b, a, spot)
}

spec fn has_point(edge: Edge, point: Point) -> Bool {
  offset_at(edge, point) == 0
    and min(edge.low.x, edge.high.x) <= point.x <= max(edge.low.x, edge.high.x)
    and edge.low.y <= point.y <= edge.high.y
}

spec fn joins(edge: Edge, a: Point, b: Point) -> Bool {
  a != b and ((edge.low == a and edge.high == b) or (edge.low == b and edge.high == a))
}

// Two edges from one corner that share another spot lie along one line, so the longer has the
// shorter one's far end.
proof fn neighbors_overlap(
  first: Edge,
  second: Edge,
  start: Point,
  corner: Point,
  end: Point,
  spot: Spot,
) {
  require joins(first, start, corner), joins(second, corner, end)
  require first.has(spot), second.has(spot), not spot.is_at(corner)
  claim has_point(first, end) or has_point(second, start)

  shared_spot_meets_line(first, second, spot)
  shared_spot_meets_line(second, first, spot)
  prove offset_at(first, end) == 0 and offset_at(second, start) == 0
  if spot.y != corner.y * spot.scale {
    prove (start.y - corner.y).sign() == (end.y - corner.y).sign() and start.y != corner.y
    if (end.y - corner.y).abs() <= (start.y - corner.y).abs() {
      level_is_enough(first, end)
    } else {
      level_is_enough(second, start)
    }
  }
}

proof fn level_is_enough(edge: Edge, point: Point) {
  require offset_at(edge, point) == 0,
    edge.low.y <= point.y <= edge.high.y,
    edge.low.y < edge.high.y
  claim has_point(edge, point)
}

proof fn neighbors_part(corners: [Point], index: Int) {
  require 0 <= index < corners.size, has_no_repeats(corners)

  spec following = index_after(corners, index)
  (first, second) = (edge_after(corners, index), edge_after(corners, following))
  claim has_point(first, corner_after(corners, following))
    or has_point(second, corners[index])
    or share_only_a_corner(corners, index, following)

  prove every spot: Spot {
    if first.has(spot) and second.has(spot) and not spot.is_at(corners[following]) {
      has_point(first, corner_after(corners, following)) or has_point(second, corners[index])
    }
  } by {
    neighbors_overlap(
      first,
      second,
      corners[index],
      corners[following],
      corner_after(corners, following),
      spot,
    )
  }
}

spec fn are_apart(a: Edge, b: Edge) -> Bool {
  opaque
  every spot: Spot { not (a.has(spot) and b.has(spot)) }
}

proof fn meeting_is_seen(a: Edge, b: Edge) {
  require a.low != a.high, b.low != b.high
  claim boxes_and_lines_meet(a, b) or are_apart(a, b)

  prove every spot: Spot {
    if a.has(spot) and b.has(spot) { boxes_and_lines_meet(a, b) }
  } by {
    shared_spot_meets(a, b, spot)
  }
}

// A spot on an edge is no further from a line, either way, than one of the edge's ends.
proof fn offset_is_between(line: Edge, edge: Edge, spot: Spot) {
  require edge.low != edge.high, edge.has(spot)

  (first, second) = (offset_at(line, edge.low), offset_at(line, edge.high))
  claim min(first, second) * spot.scale <= line.offset_of(spot) <= max(first, second) * spot.scale

  is_weighted_mean(edge, spot)
  (low, high) = weights_of(edge, spot)
  prove line.offset_of(spot) * (low + high) == (first * low + second * high) * spot.scale
}

proof fn far_edges_are_apart(bounds: Bounds, band: Band, a: Edge, b: Edge) {
  require a.low != a.high, b.low != b.high, bounds.holds(a), band.holds(a)
  claim (bounds.is_near(b) and band.is_near(b)) or are_apart(a, b)

  prove every spot: Spot {
    if a.has(spot) and b.has(spot) { band.is_near(b) }
  } by {
    offset_is_between(band.line, a, spot)
    offset_is_between(band.line, b, spot)
  }
}

spec fn keep_apart(corners: [Point], a: Int, b: Int) -> Bool {
  0 <= a < corners.size
    and 0 <= b < corners.size
    and (index_after(corners, a) == b
      or index_after(corners, b) == a
      or are_apart(edge_after(corners, a), edge_after(corners, b)))
}

proof fn every_pair_was_tried(corners: [Point]) {
  require has_no_repeats(corners)
  require every index in 0..corners.size {
    share_only_a_corner(corners, index, index_after(corners, index))
  }

  require every b in 0..corners.size {
    every a in 0..b { keep_apart(corners, a, b) }
  }

  claim is_simple(corners)
}
