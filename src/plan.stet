// A plan is a boundary, with obstacles and points to avoid.
part proofs/plan

import ./geometry { Point, Rect }
import ./polygon { Polygon, parts_decide }

pub type Shape = boundary(Polygon) | obstacle(Polygon) | point(Point)

// A shape, with what the user knows it by.
pub data Feature { shape: Shape, name: Text, line: Int }

pub data Plan { features: List<Feature> }
  where features.count(feature => feature.shape is :boundary(_)) == 1

// The cells that the boundary may reach.
pub fn Plan.frame(self) -> Rect {
  claim every rect: Rect {
    if @has_room_for(rect) { result.holds(rect) }
  }

  for feature in @features {
    if feature.shape is :boundary(polygon) { return polygon.frame() }
  }

  panic("a plan has a boundary")
}

// Whether the rectangle does none of the harm that this shape is there to prevent.
pub spec fn Shape.is_respected_by(self, rect: Rect) -> Bool {
  match self {
    :boundary(polygon) => polygon.encloses(rect)
    :obstacle(polygon) => polygon.avoids(rect)
    :point(point) => not rect.holds_point(point)
  }
}

// A rectangle may touch the boundary and obstacles, but not a point to avoid.
pub fn Shape.blocks(self, rect: Rect) -> Bool {
  claim result == not @is_respected_by(rect)

  match self {
    :boundary(polygon) => polygon.position_of(rect) is not :inside
    :obstacle(polygon) => polygon.position_of(rect) is not :outside
    :point(point) => rect.includes(point)
  }
}

pub spec fn Plan.has_room_for(self, rect: Rect) -> Bool {
  every feature in @features { feature.shape.is_respected_by(rect) }
}

// The same, for a rectangle that has to keep a margin from every shape.
pub spec fn Plan.has_room_with_margin(self, rect: Rect, margin: Int) -> Bool {
  any outer: Rect { rect.pads_to(outer, margin) and @has_room_for(outer) }
}
