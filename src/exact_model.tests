// A second model of what a shape blocks, for the near misses and far coordinates that are lost in
// the first one's floats. It follows each edge from end to end, where the program tests sides of
// lines, and it counts turns around a point, where the program counts crossings.
import ./geometry { Point, Rect }
import ./model
import ./plan { Plan, Shape }
import ./samples { any_polygon, every_rect, reach, rect }

const million = 1_000_000

data Fraction { part: i128, whole: i128 } where whole > 0

fn Fraction.is_below(self, other: Fraction) -> Bool { @part * other.whole < other.part * @whole }

// When a number that moves steadily from `start` to `end` is strictly between two grid lines.
fn times_between(start: Int, end: Int, low: Int, high: Int) -> (Fraction, Fraction)? {
  if end < start { return times_between(-start, -end, -high, -low) }
  if end == start {
    if not (low * million < start < high * million) { return none }
    return (Fraction { part: 0, whole: 1 }, Fraction { part: 1, whole: 1 })
  }

  whole = end - start
  (
    Fraction { part: low * million - start, whole },
    Fraction { part: high * million - start, whole },
  )
}

fn enters(a: Point, b: Point, area: Rect) -> Bool {
  across = times_between(a.x, b.x, area.left, area.right) else return false
  up = times_between(a.y, b.y, area.bottom, area.top) else return false
  starts = [Fraction { part: 0, whole: 1 }, across.0, up.0]
  ends = [Fraction { part: 1, whole: 1 }, across.1, up.1]
  starts.all(start => ends.all(end => start.is_below(end)))
}

fn quadrant(x: i128, y: i128) -> Int {
  if x > 0 and y >= 0 { 0 } else if y > 0 { 1 } else if x < 0 { 2 } else { 3 }
}

// How many times the outline goes around the rectangle's middle, or none if it enters it.
fn laps_around(corners: [Point], area: Rect) -> Int? {
  x: i128 = (area.left + area.right) * million / 2
  y: i128 = (area.bottom + area.top) * million / 2
  var quarters = 0
  for index, a in corners {
    b = corners[(index + 1) % corners.size]
    if enters(a, b, area) { return none }
    quarters += match (quadrant(b.x - x, b.y - y) - quadrant(a.x - x, a.y - y)).floor_mod(4) {
      0 => 0
      1 => 1
      3 => -1
      else => if (a.x - x) * (b.y - y) > (a.y - y) * (b.x - x) { 2 } else { -2 }
    }
  }

  quarters.abs() / 4
}

pub fn blocks(shape: Shape, area: Rect) -> Bool {
  match shape {
    :boundary(polygon) => laps_around(polygon.corners, area) != 1
    :obstacle(polygon) => laps_around(polygon.corners, area) != 0
    :point(point) => model.includes(area, point)
  }
}

// Every rectangle in the site whose cells are all clear.
pub fn clear_rects(plan: Plan, site: Rect) -> List<Rect> {
  var cells = Set<(Int, Int)>()
  for y in site.bottom..site.top {
    for x in site.left..site.right {
      cell = rect(x, y, x + 1, y + 1)
      if not plan.features.any(feature => blocks(feature.shape, cell)) { cells.add((x, y)) }
    }
  }

  var rects = List<Rect>()
  for (left, bottom) in cells {
    var furthest = site.right
    for top in bottom + 1..=site.top {
      for right in left + 1..=furthest {
        if not cells.has((right - 1, top - 1)) {
          furthest = right - 1
          break
        }

        rects.push(Rect { left, bottom, right, top })
      }
    }
  }

  rects
}

test "it agrees with the model that measures areas" (extra_corners: u8) {
  polygon = any_polygon(extra_corners % 12)
  for shape in [Shape.boundary(polygon), :obstacle(polygon)] {
    for area in every_rect(reach - 1) { expect blocks(shape, area) == model.blocks(shape, area) }
  }
}
