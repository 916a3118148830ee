// Why the sweep finds every space, and nothing else.
part of spaces

proof fn clear_by_heights(
  grid: Grid,
  top: Int,
  heights: [Size],
  left: Int,
  bottom: Int,
  right: Int,
) {
  require are_heights(heights, grid, top), left < right, bottom < top
  claim grid.is_clear_at(left, bottom, right, top)
    == (0 <= left
      and right <= heights.size
      and every x in left..right { heights[x] >= top - bottom })

  if 0 <= left and right <= heights.size { prove heights[left] <= top }
}

// Whether a band of columns is as tall as its shortest, and has a shorter one on each side.
spec fn is_plateau(heights: [Size], left: Int, right: Int, height: Int) -> Bool {
  0 <= left < right <= heights.size
    and height > 0
    and (every x in left..right { heights[x] >= height })
    and (any x in left..right { heights[x] == height })
    and (left == 0 or heights[left - 1] < height)
    and (right == heights.size or heights[right] < height)
}

spec fn is_capped(grid: Grid, top: Int, left: Int, right: Int) -> Bool {
  not grid.is_clear_at(left, top, right, top + 1)
}

proof fn space_by_heights(
  grid: Grid,
  top: Int,
  heights: [Size],
  left: Int,
  bottom: Int,
  right: Int,
) {
  require are_heights(heights, grid, top), left < right, bottom < top
  claim grid.is_space_at(left, bottom, right, top)
    == (is_plateau(heights, left, right, top - bottom) and is_capped(grid, top, left, right))

  clear_by_heights(grid, top, heights, left, bottom, right)
  clear_by_heights(grid, top, heights, left - 1, bottom, right)
  clear_by_heights(grid, top, heights, left, bottom - 1, right)
  clear_by_heights(grid, top, heights, left, bottom, right + 1)
  prove if grid.is_clear_at(left, bottom, right, top) {
    grid.is_clear_at(left, bottom, right, top + 1) == grid.is_clear_at(left, top, right, top + 1)
  }
}

// Whether `rect` is a space that ends at this row, and x is the first of its shortest columns.
spec fn reports(grid: Grid, top: Int, heights: [Size], x: Int, rect: Rect) -> Bool {
  (left, right) = (rect.left - grid.frame.left, rect.right - grid.frame.left)
  rect.top == grid.frame.bottom + top
    and is_plateau(heights, left, right, rect.top - rect.bottom)
    and is_capped(grid, top, left, right)
    and left <= x < right
    and heights[x] == rect.top - rect.bottom
    and every i in left..x { heights[i] > heights[x] }
}

spec fn first_as_short(heights: [Size], from: Int, height: Int) -> Int {
  require 0 <= from <= heights.size
  decreases heights.size - from
  claim from <= result <= heights.size
  claim every i in from..result { heights[i] > height }
  claim result == heights.size or heights[result] <= height

  if from == heights.size or heights[from] <= height { return from }
  first_as_short(heights, from + 1, height)
}

proof fn has_reporter(grid: Grid, top: Int, heights: [Size], rect: Rect) {
  require are_heights(heights, grid, top), grid.is_space(rect), rect.top == grid.frame.bottom + top
  claim any x in 0..heights.size { reports(grid, top, heights, x, rect) }

  (left, right) = (rect.left - grid.frame.left, rect.right - grid.frame.left)
  space_by_heights(grid, top, heights, left, rect.bottom - grid.frame.bottom, right)
  prove reports(grid, top, heights, first_as_short(heights, left, rect.top - rect.bottom), rect)
}

// A column reports the space that spans its run, or nothing.
proof fn space_from_column(grid: Grid, top: Int, heights: [Size], x: Int, left: Int, right: Int) {
  require are_heights(heights, grid, top),
    is_run_start(heights, x, left),
    is_run_end(heights, x, right)
  claim if heights[x] > 0
      and (left == 0 or heights[left - 1] != heights[x])
      and is_capped(grid, top, left, right) {
    grid.is_space_at(left, top - heights[x], right, top)
  }

  claim every rect: Rect {
    if reports(grid, top, heights, x, rect) {
      rect.left == grid.frame.left + left and rect.right == grid.frame.left + right
    }
  }

  if heights[x] > 0 {
    space_by_heights(grid, top, heights, left, top - heights[x], right)
  }
}
