// Finds whether a rectangle lies inside a polygon, outside it or across its outline.
part of polygon

// Where a rectangle's interior is. It's `across` if part of it is inside and part is outside.
pub type Position = inside | outside | across

// A rectangle's interior, in millionths.
data Window { left: Int, bottom: Int, right: Int, top: Int } where left < right and bottom < top

fn window_of(rect: Rect) -> Window {
  Window {
    left: rect.left * cell_size,
    bottom: rect.bottom * cell_size,
    right: rect.right * cell_size,
    top: rect.top * cell_size,
  }
}

fn Edge.is_level_with(self, window: Window) -> Bool {
  @low.y < window.top and @high.y > window.bottom
}

fn Edge.stays_left_of(self, window: Window) -> Bool {
  @max_x() <= window.left
    or (@turn_to(window.left, window.bottom) <= 0 and @turn_to(window.left, window.top) <= 0)
}

fn Edge.stays_right_of(self, window: Window) -> Bool {
  @min_x() >= window.right
    or (@turn_to(window.right, window.bottom) >= 0 and @turn_to(window.right, window.top) >= 0)
}

pub fn Polygon.position_of(self, rect: Rect) -> Position {
  claim (result is :inside) == @encloses(rect)
  claim (result is :outside) == @avoids(rect)

  proof edges_give_position(self, rect)
  window = window_of(rect)

  // If no edge enters the window, all of it is on the same side. To find which, count the edges
  // that a ray crosses as it goes left from just above the window's bottom.
  var is_inside = false
  for index in 0..@corners.size {
    invariant every edge in @outline()[..index] { not edge.enters(rect) }
    invariant is_inside == (@outline()[..index].count(edge => edge.is_counted_for(rect)) % 2 == 1)

    edge = edge_at(@corners, index)
    if not edge.is_level_with(window) { continue }
    if edge.stays_left_of(window) {
      if edge.low.y <= window.bottom { is_inside = not is_inside }
    } else if not edge.stays_right_of(window) {
      return :across
    }
  }

  if is_inside { :inside } else { :outside }
}
