// A slow model of the spec's rules. It measures areas by clipping, where the program counts
// crossings, it tries every rectangle, and it calls none of the program's functions.
import ./geometry { Point, Rect, Side }
import ./plan { Plan, Shape }
import ./query { Query }
import ./samples { every_rect, reach }
import ./search { Placement }

// Generated corners are on half cells, so a real overlap is never anywhere near this small.
const rounding_error = 1e-9

fn in_cells(point: Point) -> [F64; 2] { [F64(point.x) / 1e6, F64(point.y) / 1e6] }

// Keeps the part of an outline where `depth` isn't negative.
fn clip(corners: [[F64; 2]], depth: fn([F64; 2]) -> F64) -> List<[F64; 2]> {
  var kept = List<[F64; 2]>()
  for index, a in corners {
    b = corners[(index + 1) % corners.size]
    if depth(a) >= 0.0 { kept.push(a) }
    if (depth(a) >= 0.0) != (depth(b) >= 0.0) {
      share = depth(a) / (depth(a) - depth(b))
      kept.push([a[0] + share * (b[0] - a[0]), a[1] + share * (b[1] - a[1])])
    }
  }

  kept
}

fn shared_area(outline: [Point], rect: Rect) -> F64 {
  var corners = outline.map(corner => in_cells(corner))
  corners = clip(corners, p => p[0] - F64(rect.left))
  corners = clip(corners, p => F64(rect.right) - p[0])
  corners = clip(corners, p => p[1] - F64(rect.bottom))
  corners = clip(corners, p => F64(rect.top) - p[1])

  var doubled = 0.0
  for index, a in corners {
    b = corners[(index + 1) % corners.size]
    doubled += a[0] * b[1] - a[1] * b[0]
  }

  doubled.abs() / 2.0
}

pub fn area(rect: Rect) -> Int { (rect.right - rect.left) * (rect.top - rect.bottom) }

pub fn includes(rect: Rect, point: Point) -> Bool {
  rect.left * 1_000_000 <= point.x <= rect.right * 1_000_000
    and rect.bottom * 1_000_000 <= point.y <= rect.top * 1_000_000
}

pub fn blocks(shape: Shape, rect: Rect) -> Bool {
  match shape {
    :boundary(polygon) => shared_area(polygon.corners, rect) < F64(area(rect)) - rounding_error
    :obstacle(polygon) => shared_area(polygon.corners, rect) > rounding_error
    :point(point) => includes(rect, point)
  }
}

pub fn is_clear(plan: Plan, rect: Rect) -> Bool {
  plan.features.all(feature => not blocks(feature.shape, rect))
}

pub fn grown(rect: Rect, side: Side) -> Rect {
  Rect {
    left: rect.left - Int(side is :left),
    bottom: rect.bottom - Int(side is :bottom),
    right: rect.right + Int(side is :right),
    top: rect.top + Int(side is :top),
  }
}

pub fn moved_out(rect: Rect, margin: Int) -> Rect {
  var outer = rect
  for _ in 0..margin {
    for side in Side.all { outer = grown(outer, side) }
  }

  outer
}

// Given every clear rectangle, keeps those that would be clear with all four sides moved out.
pub fn keeping_margin(clear: [Rect], margin: Int) -> List<Rect> {
  known = Set.of(clear)
  clear.filter(rect => known.has(moved_out(rect, margin)))
}

pub fn qualifies(rect: Rect, query: Query) -> Bool {
  if query.include is some(point) and not includes(rect, point) { return false }
  (width, height) = (rect.right - rect.left, rect.top - rect.bottom)
  if query.min_size is some(least) and (width < least.width or height < least.height) {
    return false
  }

  if query.size is some(size) and (width != size.width or height != size.height) { return false }
  ratio = query.ratio else return true
  width * ratio.height == height * ratio.width
}

fn is_better(a: Rect, b: Rect) -> Bool {
  if area(a) != area(b) { return area(a) > area(b) }
  if a.bottom != b.bottom { return a.bottom < b.bottom }
  if a.left != b.left { return a.left < b.left }
  a.right > b.right
}

// Every clear rectangle, best first.
pub fn clear_rects(plan: Plan) -> List<Rect> {
  var rects = every_rect(reach).filter(rect => is_clear(plan, rect))
  rects.sort_with(is_better)
  rects
}

pub fn holds(outer: Rect, inner: Rect) -> Bool {
  outer.left <= inner.left
    and inner.right <= outer.right
    and outer.bottom <= inner.bottom
    and inner.top <= outer.top
}

// How uneven the room around a rectangle is, from left to right and from bottom to top together.
fn imbalance(space: Rect, rect: Rect) -> Int {
  ((rect.left - space.left) - (space.right - rect.right)).abs()
    + ((rect.bottom - space.bottom) - (space.top - rect.top)).abs()
}

// Of the rectangles in a space that are as wide and as high as `like`, the nearest to its middle.
// They're best first, so a tie leaves the spare cell on the right or at the top.
fn most_central(rects: [Rect], space: Rect, like: Rect) -> Rect {
  alike = rects.filter(
    it => holds(space, it)
      and it.right - it.left == like.right - like.left
      and it.top - it.bottom == like.top - like.bottom
  )
  alike.min_by(it => imbalance(space, it)) else panic("a rectangle is like itself")
}

// Given every clear rectangle, finds the best qualifying one in each that can't grow. They're best
// first, with no repeats.
pub fn placements(
  take clear: List<Rect>,
  query: Query,
  is_centered: Bool = false,
) -> List<Placement> {
  clear.sort_with(is_better)
  known = Set.of(clear)
  qualifying = clear.filter(rect => qualifies(rect, query))
  var found = List<Placement>()
  for space in clear {
    if Side.all.any(side => known.has(grown(space, side))) { continue }
    best = qualifying.first_where(it => holds(space, it)) else continue
    rect = if is_centered { most_central(qualifying, space, best) } else { best }
    if not found.any(earlier => earlier.rect == rect) { found.push(Placement { rect, space }) }
  }

  found.sort_with((a, b) => is_better(a.rect, b.rect))
  found
}

pub fn are_apart(a: Rect, b: Rect, gap: Int) -> Bool {
  across = max(a.left, b.left) - min(a.right, b.right)
  up = max(a.bottom, b.bottom) - min(a.top, b.top)
  across >= gap or up >= gap
}

// Given every clear rectangle, takes the best again and again, and strikes out all that are too
// near.
pub fn layout(take clear: List<Rect>, take query: Query, gap: Int, count: Int) -> List<Placement> {
  clear.sort_with(is_better)
  var found = List<Placement>()
  while found.size < count {
    rect = clear.first_where(it => qualifies(it, query)) else break

    // The best rectangle around it can't grow, or there would be a better one.
    space = clear.first_where(it => holds(it, rect)) else panic("a rectangle holds itself")
    found.push(Placement { rect, space })
    clear.retain(it => are_apart(it, rect, gap))
    query.include = none
  }

  found
}
