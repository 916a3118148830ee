// Lists a grid's spaces: the rectangles of clear cells that can't grow in any direction.
//
// A sweep goes up the grid, and keeps each column's height, which is how many clear cells in a row
// end at the current one. A space is as tall as its shortest column, so it's found from that
// column. A row takes time in proportion to its width.
import ./geometry { Rect }
import ./grid { Grid }

// A large grid can have many millions of spaces, so they're handed out a row at a time.
pub type Sweep { pub readonly rows_done: Size, heights: List<Size> }

pub fn Sweep.new(grid: Grid) -> Sweep {
  Sweep { rows_done: 0, heights: List.filled(grid.frame.width(), Size(0)) }
}

// Moves up a row, and returns the spaces whose top row that is.
pub fn Sweep.advance(edit self, grid: Grid) -> List<Rect> {
  raise(edit @heights, grid.rows[@rows_done])
  @rows_done += 1
  spaces_under(grid, @rows_done, @heights)
}

fn raise(edit heights: [Size], row: [Bool]) {
  require row.size == heights.size

  for x in 0..heights.size {
    heights[x] = if row[x] { heights[x] + 1 } else { 0 }
  }
}

// For each column, where the run of taller columns just left of it starts.
fn run_starts(heights: [Size]) -> List<Size> {
  var starts = List.filled(heights.size, Size(0))
  for x in 0..heights.size {
    var start: Size = x
    while start > 0 and heights[start - 1] > heights[x] { start = starts[start - 1] }
    starts[x] = start
  }

  starts
}

// For each column, the next shorter one, or the row's end.
fn run_ends(heights: [Size]) -> List<Size> {
  var ends = List.filled(heights.size, Size(0))
  for x in reverse 0..heights.size {
    var end: Size = x + 1
    while end < heights.size and heights[end] >= heights[x] { end = ends[end] }
    ends[x] = end
  }

  ends
}

// For each column, the first blocked cell of the row from there on, or the row's end.
fn next_blocked(row: [Bool]) -> List<Size> {
  var found = List.filled(row.size, Size(0)), next = row.size
  for x in reverse 0..row.size {
    if not row[x] { next = x }
    found[x] = next
  }

  found
}

fn spaces_under(grid: Grid, top: Size, heights: [Size]) -> List<Rect> {
  starts = run_starts(heights)
  ends = run_ends(heights)
  is_last_row = top == grid.rows.size
  blocked_above = if is_last_row { List<Size>() } else { next_blocked(grid.rows[top]) }

  var spaces = List<Rect>()
  for x, height in heights {
    (left, right) = (starts[x], ends[x])

    // If a space has several shortest columns, only the first of them reports it.
    if height == 0 or (left > 0 and heights[left - 1] == height) { continue }
    if is_last_row or blocked_above[left] < right {
      spaces.push(grid.rect_at(left, top - height, right, top))
    }
  }

  spaces
}
