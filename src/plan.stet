// A plan is a boundary, with obstacles and points to avoid.
import ./geometry { Point, Rect, Side }
import ./polygon { Polygon }

pub type Shape = boundary(Polygon) | obstacle(Polygon) | point(Point)

// A shape, with what the user knows it by.
pub data Feature { shape: Shape, name: Text, line: Int }

pub data Plan { features: List<Feature> }

// A rectangle may touch the boundary and obstacles, but not a point to avoid.
pub fn Shape.blocks(self, rect: Rect) -> Bool {
  match self {
    :boundary(polygon) => polygon.position_of(rect) is not :inside
    :obstacle(polygon) => polygon.position_of(rect) is not :outside
    :point(point) => rect.includes(point)
  }
}

pub fn Plan.is_clear(self, rect: Rect) -> Bool {
  not @features.any(feature => feature.shape.blocks(rect))
}

// Everything that keeps one side of a rectangle from moving out by a step, in the plan's order.
pub fn Plan.stops(self, rect: Rect, side: Side) -> List<Feature> {
  strip = rect.strip_beyond(side)
  @features.filter(feature => feature.shape.blocks(strip))
}
