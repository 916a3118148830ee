// Lists a grid's spaces: the rectangles of clear cells that can't grow in any direction.
//
// A sweep goes up the grid, and keeps each column's height, which is how many clear cells in a row
// end at the current one. A space is as tall as its shortest column, and is found where a shorter
// one ends it on the right. A row takes time in proportion to its width.
part proofs/spaces

import ./geometry { Distance, Rect }
import ./grid { Grid }

// A large grid can have many millions of spaces, so they're handed out a row at a time.
pub type Sweep { pub readonly rows_done: Size, heights: List<Size> }

spec fn are_heights(heights: [Size], grid: Grid, top: Int) -> Bool {
  heights.size == grid.frame.right - grid.frame.left
    and 0 <= top <= grid.rows.size
    and every x, height in heights {
      height <= top
        and (every y in top - height..top { grid.rows[y][x] })
        and (height == top or not grid.rows[top - height - 1][x])
    }
}

pub spec fn Sweep.is_on(self, grid: Grid) -> Bool { are_heights(@heights, grid, @rows_done) }

pub fn Sweep.new(grid: Grid) -> Sweep {
  claim result.is_on(grid) and result.rows_done == 0

  Sweep { rows_done: 0, heights: List.filled(grid.frame.width(), Size(0)) }
}

// Moves up a row, and returns the spaces whose top row that is.
pub fn Sweep.advance(edit self, grid: Grid) -> List<Rect> {
  proved require @is_on(grid), @rows_done < grid.rows.size
  claim @is_on(grid) and @rows_done == old @rows_done + 1
  claim every rect in result { grid.is_space(rect) }
  claim every rect: Rect {
    if grid.is_space(rect) and rect.top == grid.frame.bottom + @rows_done { result.has(rect) }
  }

  raise(edit @heights, grid.rows[@rows_done])
  @rows_done += 1
  spaces_under(grid, @rows_done, @heights)
}

// The same, less a margin on every side. A rectangle can grow just when it and its margin can
// together, so those are the margin's spaces. spacing.stet says why a layout doesn't use this.
pub fn Sweep.advance_with_margin(edit self, grid: Grid, margin: Distance) -> List<Rect> {
  proved require @is_on(grid), @rows_done < grid.rows.size
  claim @is_on(grid) and @rows_done == old @rows_done + 1
  claim every rect in result { grid.is_space_with_margin(rect, margin) }
  claim every rect: Rect {
    if grid.is_space_with_margin(rect, margin)
        and rect.top + margin == grid.frame.bottom + @rows_done {
      result.has(rect)
    }
  } by {
    if grid.is_space_with_margin(rect, margin) { prove grid.is_space(grid.outer_of(rect, margin)) }
  }

  spaces = @advance(grid)
  if margin == 0 { spaces } else { spaces.filter_map(space => space.inset(margin)) }
}

fn raise(edit heights: [Size], row: [Bool]) {
  require row.size == heights.size
  claim every x in 0..heights.size {
    heights[x] == if row[x] { (old heights)[x] + 1 } else { 0 }
  }

  for x in 0..heights.size {
    heights[x] = if row[x] { heights[x] + 1 } else { 0 }
  }
}

// Whether any clear cell of a row has a blocked one above it.
simd fn is_any_capped(row: [Bool], above: [Bool]) -> Bool {
  require row.size == above.size
  claim result == any x in 0..row.size { row[x] and not above[x] }

  var is_found = false
  for x in 0..row.size { is_found = is_found | (row[x] & (not above[x])) }
  is_found
}

fn spaces_under(grid: Grid, top: Size, heights: [Size]) -> List<Rect> {
  proved require are_heights(heights, grid, top), top > 0
  claim every rect in result { grid.is_space(rect) }
  claim every rect: Rect {
    if grid.is_space(rect) and rect.top == grid.frame.bottom + top { result.has(rect) }
  }

  above = if top < grid.rows.size { copy grid.rows[top] } else { List.filled(heights.size, false) }
  if not is_any_capped(grid.rows[top - 1], above) { return [] }

  capped_plateaus(heights, above, grid.frame.left, grid.frame.bottom + top)
}

// The widest rectangles that hang from `top` within the columns, and can't move it up. The first
// column is at `left`.
fn capped_plateaus(heights: [Size], above: [Bool], left: Int, top: Int) -> List<Rect> {
  require above.size == heights.size
  claim every rect: Rect {
    result.has(rect) == is_capped_plateau(heights, above, left, top, rect)
  }

  // For each column so far, `starts` has where the run of those that are at least as tall starts.
  var found = List<Rect>(), starts = List.filled(heights.size, Size(0)), last_capped = -1
  found.reserve(heights.size)
  for x in 0..heights.size + 1 {
    invariant every i in 0..min(x, heights.size) { is_run_start(heights, i, starts[i]) }
    invariant is_last_blocked(above, min(x, heights.size), last_capped)

    // Each rectangle is found at the column that ends it.
    invariant every rect: Rect {
      found.has(rect)
        == (is_capped_plateau(heights, above, left, top, rect) and rect.right < left + x)
    }

    // The frame's side ends every run.
    height = if x < heights.size { heights[x] } else { 0 }
    var start: Size = x
    while start > 0 and heights[start - 1] >= height {
      invariant start <= x
      invariant every i in start..x {
        heights[i] >= height and (start == 0 or heights[i] > heights[start - 1])
      }

      invariant every rect: Rect {
        found.has(rect)
          == (is_capped_plateau(heights, above, left, top, rect)
            and (rect.right < left + x or (rect.right == left + x and rect.left >= left + start)))
      }

      run_height = heights[start - 1]
      start = starts[start - 1]
      if run_height > height and last_capped >= start {
        found.push(Rect { left: left + start, bottom: top - run_height, right: left + x, top })
      }
    }

    if x < heights.size {
      starts[x] = start
      if not above[x] { last_capped = x }
    }
  }

  found
}
