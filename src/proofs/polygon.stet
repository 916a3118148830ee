// Why all of a window is on one side of an outline that never enters it.
//
// The ray from a point in the window and the ray along its bottom enclose a band to the left of it.
// An edge crosses just one of the two rays exactly when it enters or leaves that band, and a closed
// outline leaves as often as it enters. So the two counts are both odd or both even.
part of polygon

spec fn Window.has(self, point: Point) -> Bool {
  @left < point.x < @right and @bottom < point.y < @top
}

spec fn is_in_band(corner: Point, window: Window, point: Point) -> Bool {
  window.bottom < corner.y <= point.y and corner.x <= window.left
}

spec fn Polygon.is_tracking(self, window: Window, point: Point, count: Int, is_odd: Bool) -> Bool {
  0 <= count <= @corners.size and {
    end = if count == @corners.size { @corners[0] } else { @corners[count] }
    (@has_odd_crossings(point, count) != is_odd)
      == (is_in_band(@corners[0], window, point) != is_in_band(end, window, point))
  }
}

spec fn turn(edge: Edge, x: Int, y: Int) -> Int {
  (edge.high.x - edge.low.x) * (y - edge.low.y) - (edge.high.y - edge.low.y) * (x - edge.low.x)
}

spec fn is_left(edge: Edge, window: Window) -> Bool {
  max(edge.low.x, edge.high.x) <= window.left
    or (turn(edge, window.left, window.bottom) <= 0 and turn(edge, window.left, window.top) <= 0)
}

spec fn is_right(edge: Edge, window: Window) -> Bool {
  min(edge.low.x, edge.high.x) >= window.right
    or (turn(edge, window.right, window.bottom) >= 0 and turn(edge, window.right, window.top) >= 0)
}

proof fn left_edge(edge: Edge, window: Window, point: Point) {
  require window.has(point), is_left(edge, window), edge.low != edge.high
  claim ray_crosses(edge.low, edge.high, point) == (edge.low.y <= point.y < edge.high.y)
  claim if window.bottom < edge.low.y <= point.y { edge.low.x <= window.left }
  claim if window.bottom < edge.high.y <= point.y { edge.high.x <= window.left }
}

proof fn right_edge(edge: Edge, window: Window, point: Point) {
  require window.has(point), is_right(edge, window), edge.low != edge.high
  claim not ray_crosses(edge.low, edge.high, point)
  claim not is_in_band(edge.low, window, point) and not is_in_band(edge.high, window, point)
}

proof fn edge_keeps_track(polygon: Polygon, window: Window, edge: Edge, index: Int, is_odd: Bool) {
  require 0 <= index < polygon.corners.size

  spec start = polygon.corners[index]
  spec end = polygon.corners[if index + 1 == polygon.corners.size { 0 } else { index + 1 }]

  require (edge.low == start and edge.high == end) or (edge.low == end and edge.high == start)

  spec is_level = edge.low.y < window.top and edge.high.y > window.bottom
  spec is_counted = is_level and is_left(edge, window) and edge.low.y <= window.bottom
  claim every point: Point {
    if window.has(point)
        and polygon.is_tracking(window, point, index, is_odd)
        and (not is_level or is_left(edge, window) or is_right(edge, window)) {
      polygon.is_tracking(window, point, index + 1, is_odd != is_counted)
    }
  } by {
    if edge.low != edge.high {
      if is_left(edge, window) {
        left_edge(edge, window, point)
      } else if is_right(edge, window) {
        right_edge(edge, window, point)
      }
    }
  }
}
