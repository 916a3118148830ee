// The conditions that a user can put on a rectangle.
import ./geometry { Point, Rect }

pub data Query { include: Point? = none }

// The best rectangle in a space that meets the conditions, if any does.
pub fn Query.fit(self, space: Rect) -> Rect? {
  if @include is some(point) and not space.includes(point) { return none }
  space
}
