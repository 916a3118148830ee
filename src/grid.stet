// Finds the wholly clear cells of a plan, by scanning each shape a row at a time.
part proofs/grid

import ./geometry { Distance, Point, Rect, cell_size, round_down, round_up }
import ./plan { Plan, parts_respect }
import ./polygon { Edge, Polygon, Position, edges_give_position, position_among }

// `rows[0][0]` is the frame's bottom left cell, and is true if it's clear. Nothing outside the
// frame is clear.
pub type Grid { pub readonly frame: Rect, pub readonly rows: List<List<Bool>> }
  claim @rows.size == @frame.top - @frame.bottom
  claim every row in @rows { row.size == @frame.right - @frame.left }

// Whether all the cells between some columns and rows are clear.
pub spec fn Grid.is_clear_at(self, left: Int, bottom: Int, right: Int, top: Int) -> Bool {
  0 <= left < right <= @frame.right - @frame.left
    and 0 <= bottom < top <= @rows.size
    and every y in bottom..top {
      every x in left..right { @rows[y][x] }
    }
}

// Whether they're clear, and no side could move out by a step. That's all that a sweep can see, and
// `margins_agree` shows that it comes to the same as `Spacing.has_space`.
pub spec fn Grid.is_space_at(self, left: Int, bottom: Int, right: Int, top: Int) -> Bool {
  @is_clear_at(left, bottom, right, top)
    and not @is_clear_at(left - 1, bottom, right, top)
    and not @is_clear_at(left, bottom - 1, right, top)
    and not @is_clear_at(left, bottom, right + 1, top)
    and not @is_clear_at(left, bottom, right, top + 1)
}

// The same two, in the plan's coordinates.
pub spec fn Grid.is_clear(self, rect: Rect) -> Bool {
  (x, y) = (@frame.left, @frame.bottom)
  @is_clear_at(rect.left - x, rect.bottom - y, rect.right - x, rect.top - y)
}

pub spec fn Grid.is_space(self, rect: Rect) -> Bool {
  (x, y) = (@frame.left, @frame.bottom)
  @is_space_at(rect.left - x, rect.bottom - y, rect.right - x, rect.top - y)
}

// And for a rectangle together with a margin around it.
pub spec fn Grid.is_clear_with_margin(self, rect: Rect, margin: Int) -> Bool {
  (left, right) = (rect.left - @frame.left, rect.right - @frame.left)
  (bottom, top) = (rect.bottom - @frame.bottom, rect.top - @frame.bottom)
  @is_clear_at(left - margin, bottom - margin, right + margin, top + margin)
}

pub spec fn Grid.is_space_with_margin(self, rect: Rect, margin: Int) -> Bool {
  (left, right) = (rect.left - @frame.left, rect.right - @frame.left)
  (bottom, top) = (rect.bottom - @frame.bottom, rect.top - @frame.bottom)
  @is_space_at(left - margin, bottom - margin, right + margin, top + margin)
}

spec fn Grid.has_clear(self, cell: Rect) -> Bool {
  cell.is_cell()
    and @frame.holds(cell)
    and @rows[cell.bottom - @frame.bottom][cell.left - @frame.left]
}

pub fn Grid.all_clear(frame: Rect) -> Grid {
  claim every cell: Rect {
    result.has_clear(cell) == (cell.is_cell() and frame.holds(cell))
  }

  Grid { frame, rows: List.filled(frame.height(), List.filled(frame.width(), true)) }
}

// Blocks the cells of row y from `from` up to `to`, any of which may be outside the frame.
pub fn Grid.block(edit self, y: Int, from: Int, to: Int) {
  claim @frame == old @frame
  claim every cell: Rect {
    @has_clear(cell)
      == ((old self).has_clear(cell) and not (cell.bottom == y and from <= cell.left < to))
  }

  start = max(from, @frame.left) - @frame.left
  end = min(to, @frame.right) - @frame.left
  if @frame.bottom <= y < @frame.top and start < end {
    @rows[y - @frame.bottom][start..end].fill(false)
  }
}

pub fn Grid.block_rect(edit self, zone: Rect) {
  claim every rect: Rect {
    @is_clear(rect) == ((old self).is_clear(rect) and rect.is_apart_from(zone, 0))
  }

  for y in zone.bottom..zone.top { @block(y, zone.left, zone.right) }

  proof zone_is_blocked(old self, self, zone)
}

// Blocks the cells within a margin of a blocked one, or of the frame.
pub fn Grid.block_margin(edit self, margin: Distance) {
  claim every rect: Rect {
    @is_clear(rect) == (old self).is_clear_with_margin(rect, margin)
  }

  if margin == 0 { return }

  // For each column, its last blocked row. A row is changed once all of its margin has been read.
  var floors = List.filled(@frame.width(), -1)
  for y in 0..@rows.size + margin {
    invariant every x, floor in floors { (old self).is_floor(x, y, floor) }
    invariant every j in max(y - margin, 0)..@rows.size { @rows[j] == (old @rows)[j] }

    // The rows that are a margin or more behind are done.
    invariant every j in 0..y - margin {
      every x in 0..floors.size { @rows[j][x] == (old self).has_margin_at(x, j, margin) }
    }

    if y < @rows.size { note_blocked(edit floors, @rows[y], y) } else { floors.fill(y) }
    if y >= margin {
      mark_above(edit @rows[y - margin], floors, y - 2 * margin, margin)
    }
  }

  proof cells_give_margin(old self, self, margin)
}

fn note_blocked(edit floors: [Int], row: [Bool], y: Int) {
  require row.size == floors.size
  claim every x in 0..floors.size {
    floors[x] == if row[x] { (old floors)[x] } else { y }
  }

  for x in 0..floors.size {
    floors[x] = if row[x] { floors[x] } else { y }
  }
}

// Leaves a cell clear if all the floors within a margin of its column are below `bottom`.
fn mark_above(edit row: [Bool], floors: [Int], bottom: Int, margin: Distance) {
  require row.size == floors.size
  claim every x in 0..row.size {
    row[x] == are_below(floors, x - margin, x + margin + 1, bottom)
  }

  var start = 0
  for x in 0..row.size + margin {
    invariant start <= x and (start == x or are_below(floors, start, x, bottom))

    if x >= floors.size or floors[x] >= bottom { start = x + 1 }
    if x >= margin { row[x - margin] = start <= x - 2 * margin }
  }
}

// The cells of one row that an edge passes through. There are none if it runs along a grid line.
// Past the edge, inside and outside have changed places if it rises from the row's bottom or below.
type Cut { from: Int, to: Int, switches_side: Bool }
  claim @from <= @to

fn cut_in_row(edge: Edge, y: Int) -> Cut {
  proved require edge.low != edge.high, is_in_row(edge, y)
  claim result.stands_for(edge, y)

  switches_side = edge.low.y <= y * cell_size
  rise = edge.high.y - edge.low.y
  if rise == 0 {
    proof flat_cut_is_exact(edge, y)
    return Cut { from: round_down(edge.min_x()), to: round_up(edge.max_x()), switches_side }
  }

  // Where the edge enters and leaves the row, as fractions of this denominator.
  denominator = i128(rise) * cell_size
  start = i128(edge.low.x) * rise
  run = i128(edge.high.x - edge.low.x)
  entry = start + run * (max(edge.low.y, y * cell_size) - edge.low.y)
  exit = start + run * (min(edge.high.y, (y + 1) * cell_size) - edge.low.y)
  proof cut_is_exact(edge, y, entry, exit)
  Cut {
    from: Int(min(entry, exit).floor_div(denominator)),
    to: -Int((-max(entry, exit)).floor_div(denominator)),
    switches_side,
  }
}

// Blocks each cell of a row that isn't wholly on the `free` side of the outline that made the cuts.
fn Grid.block_row(edit self, y: Int, edit cuts: [Cut], free: Position) {
  proved require free is not :across
  claim @frame == old @frame
  claim every cell: Rect {
    @has_clear(cell)
      == ((old self).has_clear(cell)
        and (cell.bottom != y or position_by_cuts(old cuts, cell.left) == free))
  }

  cuts.sort_by(cut => cut.from)
  proof order_is_ignored(cuts, old cuts)

  var x = @frame.left, is_free = free is :outside
  for index, cut in cuts {
    invariant is_free
      == ((cuts[..index].count(it => it.switches_side) % 2 == 1) == (free is :inside))
    invariant every cell: Rect {
      @has_clear(cell)
        == ((old self).has_clear(cell)
          and (cell.bottom != y or cell.left >= x or position_by_cuts(cuts, cell.left) == free))
    }

    proof gap_is_on_one_side(cuts, index, x)
    @block(y, if is_free { max(x, cut.from) } else { x }, cut.to)
    x = max(x, cut.to)
    if cut.switches_side { is_free = not is_free }
  }

  proof gap_is_on_one_side(cuts, cuts.size, x)
  if not is_free { @block(y, x, @frame.right) }
}

// Blocks each cell that isn't wholly on the `free` side of a polygon.
fn Grid.block_polygon(edit self, polygon: Polygon, free: Position) {
  proved require free is not :across
  claim @frame == old @frame
  claim every cell: Rect {
    is_free = if free is :inside { polygon.encloses(cell) } else { polygon.avoids(cell) }
    @has_clear(cell) == ((old self).has_clear(cell) and is_free)
  } by {
    edges_give_position(polygon, cell)
  }

  var waiting = polygon.edges(), active = List<Edge>(), cuts = List<Cut>()
  waiting.sort_by_int(edge => -edge.low.y)

  // The rows that an obstacle doesn't reach are outside it, and can be left alone.
  reach = if free is :outside { polygon.frame() } else { @frame }
  (bottom, top) = (max(reach.bottom, @frame.bottom), min(reach.top, @frame.top))
  spec var passed = List<Edge>()
  for y in bottom..top {
    invariant @frame == old @frame
    invariant are_dealt_out(polygon.outline(), waiting, active, passed, y)
    invariant every cell: Rect {
      @has_clear(cell)
        == ((old self).has_clear(cell)
          and (not (bottom <= cell.bottom < y) or position_among(polygon.outline(), cell) == free))
    }

    while waiting.last() is some(edge) and edge.low.y < (y + 1) * cell_size {
      invariant are_dealt_out(polygon.outline(), waiting, active, passed, y)

      active.push(edge)
      _ = waiting.pop()
    }

    proof ended_edges_pass(polygon.outline(), waiting, active, passed, y)
    spec passed = active.filter(edge => edge.high.y <= y * cell_size) + passed
    active.retain(edge => edge.high.y > y * cell_size)

    cuts.clear()
    for index, edge in active {
      invariant cuts.size == index and every i, cut in cuts { cut.stands_for(active[i], y) }

      cuts.push(cut_in_row(edge, y))
    }

    proof row_has_every_cut(polygon.outline(), waiting, active, passed, cuts, y)
    @block_row(y, edit cuts, free)
  }

  proof others_are_outside(polygon.outline(), reach)
}

// A point on a grid line blocks the cells on both sides of it.
fn Grid.block_point(edit self, point: Point) {
  claim @frame == old @frame
  claim every cell: Rect {
    @has_clear(cell) == ((old self).has_clear(cell) and not cell.holds_point(point))
  }

  for y in round_up(point.y) - 1..=round_down(point.y) {
    invariant every cell: Rect {
      @has_clear(cell)
        == ((old self).has_clear(cell) and not (cell.bottom < y and cell.holds_point(point)))
    }

    @block(y, round_up(point.x) - 1, round_down(point.x) + 1)
  }
}

pub fn Grid.of(plan: Plan) -> Grid {
  claim every rect: Rect { result.is_clear(rect) == plan.has_room_for(rect) } by {
    cells_decide(result, plan, rect)
  }

  frame = plan.frame()
  var grid = Grid.all_clear(frame)
  for index, feature in plan.features {
    invariant every cell: Rect {
      grid.has_clear(cell)
        == (cell.is_cell()
          and frame.holds(cell)
          and every done in plan.features[..index] { done.shape.is_respected_by(cell) })
    }

    match feature.shape {
      :boundary(polygon) => grid.block_polygon(polygon, free: :inside)
      :obstacle(polygon) => grid.block_polygon(polygon, free: :outside)
      :point(point) => grid.block_point(point)
    }
  }

  grid
}
