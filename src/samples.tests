// Shapes for tests to use, written out or generated.
import sim
import ./geometry { Point, Rect, cell_size }
import ./plan { Feature, Plan, Shape }
import ./polygon { Polygon }

pub fn point(text: Str) -> Point { Point.read(text) else panic("a test's point is mistyped") }

// Reads corners such as "0,0 4,0 0,4".
pub fn outline(text: Str) -> Polygon { Polygon(text.words().map(word => point(word))) }

pub fn rect(left: Int, bottom: Int, right: Int, top: Int) -> Rect {
  Rect { left, bottom, right, top }
}

// Puts each shape on a line of its own.
pub fn plan_of(shapes: [Shape]) -> Plan {
  var features = List<Feature>()
  for index, shape in shapes {
    features.push(Feature { shape, name: "thing", line: index + 1 })
  }

  Plan { features }
}

// Generated shapes lie within this many cells of 0.
pub const reach = 4

fn any_coordinate(steps_per_cell: Int) -> Int {
  Sim.below(2 * reach * steps_per_cell + 1) * cell_size / steps_per_cell - reach * cell_size
}

// Over half of the points are on whole numbers, where edges and cells most often just touch.
pub fn any_point() -> Point {
  steps_per_cell = 1 + Sim.below(2)
  Point { x: any_coordinate(steps_per_cell), y: any_coordinate(steps_per_cell) }
}

// Starts from a triangle, and adds any corners that leave the outline simple.
pub fn any_polygon(extra_corners: Int) -> Polygon {
  var polygon = Polygon([any_point(), any_point(), any_point()]) catch _ { outline("0,0 2,0 0,1") }
  for _ in 0..extra_corners {
    var corners = copy polygon.corners
    corners.insert(Sim.below(corners.size), any_point())
    polygon = Polygon(corners) catch _ { continue }
  }

  polygon
}

// Half of these have a roomy boundary, since a generated one leaves few cells clear.
pub fn any_plan(extra_corners: u8) -> Plan {
  is_roomy = Sim.below(2) == 0
  boundary = if is_roomy {
    outline("-4,-4 3.5,-4 4,4 -3,4")
  } else {
    any_polygon(extra_corners % 12)
  }

  var shapes: List<Shape> = [:boundary(boundary)]
  for _ in 0..Sim.below(3) { shapes.push(:obstacle(any_polygon(Sim.below(4)))) }
  for _ in 0..Sim.below(3) { shapes.push(:point(any_point())) }
  shapes.swap(0, Sim.below(shapes.size))
  plan_of(shapes)
}

// Every rectangle with whole-number corners within `limit` cells of 0.
pub fn every_rect(limit: Int) -> List<Rect> {
  var rects = List<Rect>()
  for bottom in -limit..limit {
    for left in -limit..limit {
      for top in bottom + 1..=limit {
        for right in left + 1..=limit { rects.push(Rect { left, bottom, right, top }) }
      }
    }
  }

  rects
}
