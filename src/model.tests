// A slow model of the spec's geometry. It measures areas by clipping, where the program counts
// crossings, and it calls none of the program's functions.
import ./geometry { Point, Rect }
import ./plan { Plan, Shape }

// Generated corners are on half cells, so a real overlap is never anywhere near this small.
const rounding_error = 1e-9

fn in_cells(point: Point) -> [F64; 2] { [F64(point.x) / 1e6, F64(point.y) / 1e6] }

// Keeps the part of an outline where `depth` isn't negative.
fn clip(corners: [[F64; 2]], depth: fn([F64; 2]) -> F64) -> List<[F64; 2]> {
  var kept = List<[F64; 2]>()
  for index, a in corners {
    b = corners[(index + 1) % corners.size]
    if depth(a) >= 0.0 { kept.push(a) }
    if (depth(a) >= 0.0) != (depth(b) >= 0.0) {
      share = depth(a) / (depth(a) - depth(b))
      kept.push([a[0] + share * (b[0] - a[0]), a[1] + share * (b[1] - a[1])])
    }
  }

  kept
}

fn shared_area(outline: [Point], rect: Rect) -> F64 {
  var corners = outline.map(corner => in_cells(corner))
  corners = clip(corners, p => p[0] - F64(rect.left))
  corners = clip(corners, p => F64(rect.right) - p[0])
  corners = clip(corners, p => p[1] - F64(rect.bottom))
  corners = clip(corners, p => F64(rect.top) - p[1])

  var doubled = 0.0
  for index, a in corners {
    b = corners[(index + 1) % corners.size]
    doubled += a[0] * b[1] - a[1] * b[0]
  }

  doubled.abs() / 2.0
}

pub fn area(rect: Rect) -> Int { (rect.right - rect.left) * (rect.top - rect.bottom) }

pub fn includes(rect: Rect, point: Point) -> Bool {
  at = in_cells(point)
  F64(rect.left) <= at[0] <= F64(rect.right) and F64(rect.bottom) <= at[1] <= F64(rect.top)
}

pub fn blocks(shape: Shape, rect: Rect) -> Bool {
  match shape {
    :boundary(polygon) => shared_area(polygon.corners, rect) < F64(area(rect)) - rounding_error
    :obstacle(polygon) => shared_area(polygon.corners, rect) > rounding_error
    :point(point) => includes(rect, point)
  }
}

pub fn is_clear(plan: Plan, rect: Rect) -> Bool {
  plan.features.all(feature => not blocks(feature.shape, rect))
}
