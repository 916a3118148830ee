// Why the sweep finds every space, and nothing else.
part of spaces

// Whether a band of columns is as tall as its shortest, and has a shorter one on each side.
spec fn is_plateau(heights: [Size], left: Int, right: Int, height: Int) -> Bool {
  0 <= left < right <= heights.size
    and height > 0
    and (every x in left..right { heights[x] >= height })
    and (any x in left..right { heights[x] == height })
    and (left == 0 or heights[left - 1] < height)
    and (right == heights.size or heights[right] < height)
}

spec fn is_capped(grid: Grid, top: Int, left: Int, right: Int) -> Bool {
  not grid.is_clear_at(left, top, right, top + 1)
}

proof fn space_by_heights(
  grid: Grid,
  top: Int,
  heights: [Size],
  left: Int,
  bottom: Int,
  right: Int,
) {
  require are_heights(heights, grid, top), left < right, bottom < top
  claim grid.is_space_at(left, bottom, right, top)
    == (is_plateau(heights, left, right, top - bottom) and is_capped(grid, top, left, right))
}

spec fn is_capped_plateau(heights: [Size], above: [Bool], left: Int, top: Int, rect: Rect) -> Bool {
  above.size == heights.size
    and rect.top == top
    and is_plateau(heights, rect.left - left, rect.right - left, top - rect.bottom)
    and any x in rect.left - left..rect.right - left { not above[x] }
}

proof fn spaces_are_plateaus(grid: Grid, top: Int, heights: [Size], above: [Bool]) {
  require are_heights(heights, grid, top), above.size == heights.size
  require every x, is_clear in above { is_clear == (top < grid.rows.size and grid.rows[top][x]) }

  (x, y) = (grid.frame.left, grid.frame.bottom)
  claim every rect: Rect {
    is_capped_plateau(heights, above, x, y + top, rect)
      == (grid.is_space(rect) and rect.top == y + top)
  } by {
    if rect.top == y + top {
      space_by_heights(grid, top, heights, rect.left - x, rect.bottom - y, rect.right - x)
    }
  }
}

spec fn is_run_start(heights: [Size], x: Int, start: Int) -> Bool {
  0 <= start <= x < heights.size
    and (every i in start..x { heights[i] >= heights[x] })
    and (start == 0 or heights[start - 1] < heights[x])
}

// Whether `last` is the last blocked cell of the row before `end`, or -1 if there's none.
spec fn is_last_blocked(row: [Bool], end: Int, last: Int) -> Bool {
  -1 <= last < end <= row.size
    and (every i in last + 1..end { row[i] })
    and (last == -1 or not row[last])
}

// If only taller columns come between x and `right`, a plateau that ends there and starts in x's
// run has all of that run, and x's height.
proof fn plateau_is_run(heights: [Size], x: Int, start: Int, right: Int) {
  require is_run_start(heights, x, start), x < right <= heights.size
  require every i in x + 1..right { heights[i] > heights[x] }
  claim every left in start..x + 1 {
    every height: Int {
      if is_plateau(heights, left, right, height) { left == start and height == heights[x] }
    }
  }
}
