// Lists a grid's spaces: the rectangles of clear cells that can't grow in any direction.
//
// A sweep goes up the grid, and keeps each column's height, which is how many clear cells in a row
// end at the current one. A space is as tall as its shortest column, so it's found from that
// column. A row takes time in proportion to its width.
part proofs/spaces

import ./geometry { Distance, Rect }
import ./grid { Grid }

// A large grid can have many millions of spaces, so they're handed out a row at a time.
pub type Sweep { pub readonly rows_done: Size, heights: List<Size> }

spec fn are_heights(heights: [Size], grid: Grid, top: Int) -> Bool {
  heights.size == grid.frame.right - grid.frame.left
    and 0 <= top <= grid.rows.size
    and every x, height in heights {
      height <= top
        and (every y in top - height..top { grid.rows[y][x] })
        and (height == top or not grid.rows[top - height - 1][x])
    }
}

pub spec fn Sweep.is_on(self, grid: Grid) -> Bool { are_heights(@heights, grid, @rows_done) }

pub fn Sweep.new(grid: Grid) -> Sweep {
  claim result.is_on(grid) and result.rows_done == 0

  Sweep { rows_done: 0, heights: List.filled(grid.frame.width(), Size(0)) }
}

// Moves up a row, and returns the spaces whose top row that is, less the margin on every side. A
// rectangle can grow just when it and its margin can together, so those are the margin's spaces.
pub fn Sweep.advance(edit self, grid: Grid, margin: Distance) -> List<Rect> {
  proved require @is_on(grid), @rows_done < grid.rows.size
  claim @is_on(grid) and @rows_done == old @rows_done + 1
  claim every rect in result { grid.is_space_around(rect, margin) }
  claim every rect: Rect {
    if grid.is_space_around(rect, margin) and rect.top + margin == grid.frame.bottom + @rows_done {
      result.has(rect)
    }
  } by {
    if grid.is_space_around(rect, margin) { prove grid.is_space(grid.outer_of(rect, margin)) }
  }

  raise(edit @heights, grid.rows[@rows_done])
  @rows_done += 1
  spaces = spaces_under(grid, @rows_done, @heights)
  if margin == 0 { spaces } else { spaces.filter_map(space => space.inset(margin)) }
}

fn raise(edit heights: [Size], row: [Bool]) {
  require row.size == heights.size
  claim every x in 0..heights.size {
    heights[x] == if row[x] { (old heights)[x] + 1 } else { 0 }
  }

  for x in 0..heights.size {
    heights[x] = if row[x] { heights[x] + 1 } else { 0 }
  }
}

spec fn is_run_start(heights: [Size], x: Int, start: Int) -> Bool {
  0 <= start <= x < heights.size
    and (every i in start..x { heights[i] > heights[x] })
    and (start == 0 or heights[start - 1] <= heights[x])
}

// For each column, where the run of taller columns just left of it starts.
fn run_starts(heights: [Size]) -> List<Size> {
  claim result.size == heights.size
  claim every x, start in result { is_run_start(heights, x, start) }

  var starts = List.filled(heights.size, Size(0))
  for x in 0..heights.size {
    var start: Size = x
    while start > 0 and heights[start - 1] > heights[x] {
      // A taller column's own run is taller still, so the search can jump over all of it.
      invariant start <= x and every i in start..x { heights[i] > heights[x] }

      start = starts[start - 1]
    }

    starts[x] = start
  }

  starts
}

spec fn is_run_end(heights: [Size], x: Int, end: Int) -> Bool {
  0 <= x < end <= heights.size
    and (every i in x..end { heights[i] >= heights[x] })
    and (end == heights.size or heights[end] < heights[x])
}

// For each column, the next shorter one, or the row's end.
fn run_ends(heights: [Size]) -> List<Size> {
  claim result.size == heights.size
  claim every x, end in result { is_run_end(heights, x, end) }

  var ends = List.filled(heights.size, Size(0))
  for x in reverse 0..heights.size {
    invariant every i in x..heights.size { is_run_end(heights, i, ends[i]) }

    var end: Size = x + 1
    while end < heights.size and heights[end] >= heights[x] {
      invariant x < end <= heights.size and every i in x..end { heights[i] >= heights[x] }

      end = ends[end]
    }

    ends[x] = end
  }

  ends
}

spec fn is_next_blocked(row: [Bool], x: Int, next: Int) -> Bool {
  0 <= x <= next <= row.size
    and (every i in x..next { row[i] })
    and (next == row.size or not row[next])
}

// For each column, the first blocked cell of the row from there on, or the row's end.
fn next_blocked(row: [Bool]) -> List<Size> {
  claim result.size == row.size
  claim every x, next in result { is_next_blocked(row, x, next) }

  var found = List.filled(row.size, Size(0)), next = row.size
  for x in reverse 0..row.size {
    invariant is_next_blocked(row, x, next)

    if not row[x] { next = x }
    found[x] = next
  }

  found
}

fn spaces_under(grid: Grid, top: Size, heights: [Size]) -> List<Rect> {
  proved require are_heights(heights, grid, top), top > 0
  claim every rect in result { grid.is_space(rect) }
  claim every rect: Rect {
    if grid.is_space(rect) and rect.top == grid.frame.bottom + top { result.has(rect) }
  } by {
    has_reporter(grid, top, heights, rect)
  }

  starts = run_starts(heights)
  ends = run_ends(heights)
  is_last_row = top == grid.rows.size
  blocked_above = if is_last_row { List<Size>() } else { next_blocked(grid.rows[top]) }

  var spaces = List<Rect>()
  for x, height in heights {
    invariant every rect: Rect {
      every i in 0..x {
        if reports(grid, top, heights, i, rect) { spaces.has(rect) }
      }
    }

    (left, right) = (starts[x], ends[x])

    // If a space has several shortest columns, only the first of them reports it.
    if height == 0 or (left > 0 and heights[left - 1] == height) { continue }
    if is_last_row or blocked_above[left] < right {
      spaces.push(grid.rect_at(left, top - height, right, top))
    }
  }

  spaces
}
