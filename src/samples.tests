// Shapes for tests to use, written out or generated.
import sim
import ./geometry { Point, Rect, cell_size }
import ./plan { Feature, Plan, Shape }
import ./polygon { Polygon }

// A side of a generated size, or a term of a generated ratio.
pub type Part = Int where 1 <= it <= 4

// A generated gap or margin, which is small enough to leave some room in a generated plan.
pub type SmallDistance = Int where 0 <= it <= 2

pub fn point(text: Str) -> Point { Point.read(text) else panic("a test's point is mistyped") }

// Reads corners such as "0,0 4,0 0,4".
pub fn outline(text: Str) -> Polygon { Polygon(text.words().map(word => point(word))) }

pub fn rect(left: Int, bottom: Int, right: Int, top: Int) -> Rect {
  Rect { left, bottom, right, top }
}

// Puts each shape on a line of its own.
pub fn plan_of(shapes: [Shape]) -> Plan {
  var features = List<Feature>()
  for index, shape in shapes {
    features.push(Feature { shape, name: "thing", line: index + 1 })
  }

  Plan { features }
}

// The keyword and the points that give a shape in a plan's text.
pub fn as_written(shape: Shape) -> (Text, List<Point>) {
  match shape {
    :boundary(polygon) => ("boundary", copy polygon.corners)
    :obstacle(polygon) => ("obstacle", copy polygon.corners)
    :point(at) => ("point", List.filled(1, at))
  }
}

pub fn plan_text(plan: Plan) -> Text {
  var text = ""
  for feature in plan.features {
    (keyword, points) = as_written(feature.shape)
    text.add("{keyword} {feature.name}: {points.map(point => "{point}").join(" ")}\n")
  }

  text
}

// Generated shapes lie within this many cells of 0.
pub const reach = 4

fn any_coordinate(steps_per_cell: Int) -> Int {
  Sim.below(2 * reach * steps_per_cell + 1) * cell_size / steps_per_cell - reach * cell_size
}

// Over half of the points are on whole numbers, where edges and cells most often just touch.
pub fn any_point() -> Point {
  steps_per_cell = 1 + Sim.below(2)
  Point { x: any_coordinate(steps_per_cell), y: any_coordinate(steps_per_cell) }
}

// Starts from a triangle, and adds any corners that leave the outline simple.
pub fn any_polygon(extra_corners: Int) -> Polygon {
  var polygon = Polygon([any_point(), any_point(), any_point()]) catch _ { outline("0,0 2,0 0,1") }
  for _ in 0..extra_corners {
    var corners = copy polygon.corners
    corners.insert(Sim.below(corners.size), any_point())
    polygon = Polygon(corners) catch _ { continue }
  }

  polygon
}

// Half of these have a roomy boundary, since a generated one leaves few cells clear.
pub fn any_plan(extra_corners: u8) -> Plan {
  is_roomy = Sim.below(2) == 0
  boundary = if is_roomy {
    outline("-4,-4 3.5,-4 4,4 -3,4")
  } else {
    any_polygon(extra_corners % 12)
  }

  var shapes: List<Shape> = [:boundary(boundary)]
  for _ in 0..Sim.below(3) { shapes.push(:obstacle(any_polygon(Sim.below(4)))) }
  for _ in 0..Sim.below(3) { shapes.push(:point(any_point())) }
  shapes.swap(0, Sim.below(shapes.size))
  plan_of(shapes)
}

// Every rectangle with whole-number corners within `limit` cells of 0.
pub fn every_rect(limit: Int) -> List<Rect> {
  var rects = List<Rect>()
  for bottom in -limit..limit {
    for left in -limit..limit {
      for top in bottom + 1..=limit {
        for right in left + 1..=limit { rects.push(Rect { left, bottom, right, top }) }
      }
    }
  }

  rects
}

const furthest = 1_000_000_000

// Where a rough plan lies: around 0, against either end of the range of numbers, or anywhere.
pub fn any_site() -> Rect {
  (width, height) = (4 + Sim.below(21), 4 + Sim.below(21))
  (left, bottom) = (any_start(width), any_start(height))
  Rect { left, bottom, right: left + width, top: bottom + height }
}

fn any_start(size: Int) -> Int {
  match Sim.below(4) {
    0 => -Sim.below(size)
    1 => -furthest
    2 => furthest - size
    else => Sim.below(2 * furthest - size) - furthest
  }
}

// On a grid line, a millionth to either side of it, or anywhere in the next cell.
fn any_near(line: Int, low: Int, high: Int) -> Int {
  offset = match Sim.below(5) {
    0 => -1
    1 => 1
    2 => Sim.below(cell_size)
    else => 0
  }

  (line * cell_size + offset).clamp(low * cell_size, high * cell_size)
}

fn any_point_near(x: Int, y: Int, site: Rect) -> Point {
  Point { x: any_near(x, site.left, site.right), y: any_near(y, site.bottom, site.top) }
}

pub fn any_point_in(site: Rect) -> Point {
  x = site.left + Sim.below(site.right - site.left + 1)
  any_point_near(x, site.bottom + Sim.below(site.top - site.bottom + 1), site)
}

// Nearly fills the site, but for up to `dents` more corners.
fn any_room(site: Rect, dents: Int) -> Polygon {
  Rect { left, bottom, right, top } = site
  box = [(left, bottom), (right, bottom), (right, top), (left, top)]
  var polygon = Polygon(box.map(((x, y)) => any_point_near(x, y, site))) catch _ {
    return any_room(site, dents)
  }

  for _ in 0..dents {
    var corners = copy polygon.corners
    corners.insert(Sim.below(corners.size), any_point_in(site))
    polygon = Polygon(corners) catch _ { continue }
  }

  polygon
}

fn any_obstacle(site: Rect) -> Polygon? {
  (a, b) = (any_point_in(site), any_point_in(site))
  (x, y) =
    (site.left + Sim.below(site.right - site.left), site.bottom + Sim.below(site.top - site.bottom))
  everywhere = rect(-furthest, -furthest, furthest, furthest)
  corners: List<Point> = match Sim.below(4) {
    // A sliver that's a millionth wide, and a spike from far away.
    0 => [a, b, Point { x: b.x - b.x.sign(), y: b.y }]
    1 => [a, any_point_near(a.x / cell_size, a.y / cell_size + 1, site), any_point_in(everywhere)]
    else => return any_room(
      rect(x, y, min(x + 1 + Sim.below(4), site.right), min(y + 1 + Sim.below(4), site.top)),
      Sim.below(3),
    )
  }

  Polygon(corners) catch _ { return none }
}

// A plan of up to 8 obstacles and 6 points, full of near misses. Its boundary is within the site.
pub fn any_rough_plan(site: Rect, dents: u8) -> Plan {
  var shapes: List<Shape> = [:boundary(any_room(site, dents % 8))]
  for _ in 0..Sim.below(9) {
    if any_obstacle(site) is some(polygon) { shapes.push(:obstacle(polygon)) }
  }

  for _ in 0..Sim.below(7) { shapes.push(:point(any_point_in(site))) }
  shapes.swap(0, Sim.below(shapes.size))
  plan_of(shapes)
}
