// Finds the wholly clear cells of a plan, by scanning each shape a row at a time.
import ./geometry { Point, Rect, cell_size, round_down, round_up }
import ./plan { Plan }
import ./polygon { Edge, Polygon, Position }

// `rows[0][0]` is the frame's bottom left cell, and is true if it's clear. Nothing outside the
// frame is clear.
pub type Grid { pub readonly frame: Rect, pub readonly rows: List<List<Bool>> }
  claim @rows.size == @frame.top - @frame.bottom
  claim every row in @rows { row.size == @frame.right - @frame.left }

// Whether all the cells between some columns and rows are clear.
pub spec fn Grid.is_clear_at(self, left: Int, bottom: Int, right: Int, top: Int) -> Bool {
  0 <= left < right <= @frame.right - @frame.left
    and 0 <= bottom < top <= @rows.size
    and every y in bottom..top {
      every x in left..right { @rows[y][x] }
    }
}

// Whether they're clear, and no side could move out by a step.
pub spec fn Grid.is_space_at(self, left: Int, bottom: Int, right: Int, top: Int) -> Bool {
  @is_clear_at(left, bottom, right, top)
    and not @is_clear_at(left - 1, bottom, right, top)
    and not @is_clear_at(left, bottom - 1, right, top)
    and not @is_clear_at(left, bottom, right + 1, top)
    and not @is_clear_at(left, bottom, right, top + 1)
}

// The same two, in the plan's coordinates.
pub spec fn Grid.is_clear(self, rect: Rect) -> Bool {
  (x, y) = (@frame.left, @frame.bottom)
  @is_clear_at(rect.left - x, rect.bottom - y, rect.right - x, rect.top - y)
}

pub spec fn Grid.is_space(self, rect: Rect) -> Bool {
  (x, y) = (@frame.left, @frame.bottom)
  @is_space_at(rect.left - x, rect.bottom - y, rect.right - x, rect.top - y)
}

pub fn Grid.all_clear(frame: Rect) -> Grid {
  Grid { frame, rows: List.filled(frame.height(), List.filled(frame.width(), true)) }
}

// The rectangle between some columns and rows, in the plan's coordinates.
pub fn Grid.rect_at(self, left: Int, bottom: Int, right: Int, top: Int) -> Rect {
  require left < right, bottom < top

  Rect {
    left: @frame.left + left,
    bottom: @frame.bottom + bottom,
    right: @frame.left + right,
    top: @frame.bottom + top,
  }
}

// Blocks the cells of row y from `from` up to `to`, any of which may be outside the frame.
pub fn Grid.block(edit self, y: Int, from: Int, to: Int) {
  start = max(from, @frame.left) - @frame.left
  end = min(to, @frame.right) - @frame.left
  if @frame.bottom <= y < @frame.top and start < end {
    @rows[y - @frame.bottom][start..end].fill(false)
  }
}

// The cells of one row that an edge passes through. There are none if it runs along a grid line.
// Past the edge, inside and outside have changed places if it rises from the row's bottom or below.
type Cut { from: Int, to: Int, switches_side: Bool }

fn cut_in_row(edge: Edge, y: Int) -> Cut {
  switches_side = edge.low.y <= y * cell_size
  rise = edge.high.y - edge.low.y
  if rise == 0 {
    return Cut { from: round_down(edge.min_x()), to: round_up(edge.max_x()), switches_side }
  }

  // Where the edge enters and leaves the row, as fractions of this denominator.
  denominator = i128(rise) * cell_size
  start = i128(edge.low.x) * rise
  run = i128(edge.high.x - edge.low.x)
  entry = start + run * (max(edge.low.y, y * cell_size) - edge.low.y)
  exit = start + run * (min(edge.high.y, (y + 1) * cell_size) - edge.low.y)
  Cut {
    from: Int(min(entry, exit).floor_div(denominator)),
    to: -Int((-max(entry, exit)).floor_div(denominator)),
    switches_side,
  }
}

// Blocks each cell of a row that isn't wholly on the `free` side of the outline that made the cuts.
fn Grid.block_row(edit self, y: Int, edit cuts: [Cut], free: Position) {
  cuts.sort_by(cut => cut.from)

  var x = @frame.left, is_free = free is :outside
  for cut in cuts {
    @block(y, if is_free { max(x, cut.from) } else { x }, cut.to)
    x = max(x, cut.to)
    if cut.switches_side { is_free = not is_free }
  }

  if not is_free { @block(y, x, @frame.right) }
}

// Rows that the polygon doesn't reach are left alone. The boundary reaches every row.
fn Grid.block_polygon(edit self, polygon: Polygon, free: Position) {
  var waiting = polygon.edges(), active = List<Edge>(), cuts = List<Cut>()
  waiting.sort_by_int(edge => -edge.low.y)

  reach = polygon.frame()
  for y in max(reach.bottom, @frame.bottom)..min(reach.top, @frame.top) {
    while waiting.last() is some(edge) and edge.low.y < (y + 1) * cell_size {
      active.push(edge)
      _ = waiting.pop()
    }

    active.retain(edge => edge.high.y > y * cell_size)
    cuts.clear()
    for edge in active { cuts.push(cut_in_row(edge, y)) }
    @block_row(y, edit cuts, free)
  }
}

// A point on a grid line blocks the cells on both sides of it.
fn Grid.block_point(edit self, point: Point) {
  for y in round_up(point.y) - 1..=round_down(point.y) {
    @block(y, round_up(point.x) - 1, round_down(point.x) + 1)
  }
}

pub fn Grid.of(plan: Plan) -> Grid {
  var grid = Grid.all_clear(plan.frame())
  for feature in plan.features {
    match feature.shape {
      :boundary(polygon) => grid.block_polygon(polygon, free: :inside)
      :obstacle(polygon) => grid.block_polygon(polygon, free: :outside)
      :point(point) => grid.block_point(point)
    }
  }

  grid
}
