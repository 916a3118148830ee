// Why the sweep finds every space, and nothing else.
part of spaces

// Whether a band of columns is as tall as its shortest, and has a shorter one on each side.
spec fn is_plateau(heights: [Size], left: Int, right: Int, height: Int) -> Bool {
  0 <= left < right <= heights.size
    and height > 0
    and (every x in left..right { heights[x] >= height })
    and (any x in left..right { heights[x] == height })
    and (left == 0 or heights[left - 1] < height)
    and (right == heights.size or heights[right] < height)
}

spec fn is_capped(grid: Grid, top: Int, left: Int, right: Int) -> Bool {
  not grid.is_clear_at(left, top, right, top + 1)
}

proof fn space_by_heights(
  grid: Grid,
  top: Int,
  heights: [Size],
  left: Int,
  bottom: Int,
  right: Int,
) {
  require are_heights(heights, grid, top), left < right, bottom < top
  claim grid.is_space_at(left, bottom, right, top)
    == (is_plateau(heights, left, right, top - bottom) and is_capped(grid, top, left, right))
}

// Whether `rect` is a space that ends at this row, and x is the first of its shortest columns.
spec fn reports(grid: Grid, top: Int, heights: [Size], x: Int, rect: Rect) -> Bool {
  (left, right) = (rect.left - grid.frame.left, rect.right - grid.frame.left)
  rect.top == grid.frame.bottom + top
    and is_plateau(heights, left, right, rect.top - rect.bottom)
    and is_capped(grid, top, left, right)
    and left <= x < right
    and heights[x] == rect.top - rect.bottom
    and every i in left..x { heights[i] > heights[x] }
}

proof fn has_reporter(grid: Grid, top: Int, heights: [Size], rect: Rect) {
  require are_heights(heights, grid, top), grid.is_space(rect), rect.top == grid.frame.bottom + top
  claim any x in 0..heights.size { reports(grid, top, heights, x, rect) }

  (left, right) = (rect.left - grid.frame.left, rect.right - grid.frame.left)
  space_by_heights(grid, top, heights, left, rect.bottom - grid.frame.bottom, right)
}
