// Why a scan along a row tells each cell's position just as its edges do.
part of grid

spec fn is_in_row(edge: Edge, y: Int) -> Bool {
  edge.low.y < (y + 1) * cell_size and edge.high.y > y * cell_size
}

// Each edge is in one of three lists: still to come with the lowest last, reached, or left behind.
spec fn are_dealt_out(
  outline: [Edge],
  waiting: [Edge],
  active: [Edge],
  passed: [Edge],
  y: Int,
) -> Bool {
  is_permutation(waiting + active + passed, outline)
    and (every j in 0..waiting.size {
      every i in 0..j { waiting[i].low.y >= waiting[j].low.y }
    })
    and (every edge in active { edge.low.y < (y + 1) * cell_size and edge.low != edge.high })
    and (every edge in waiting { edge.low != edge.high })
    and every edge in passed { edge.high.y <= y * cell_size }
}

proof fn ended_edges_pass(
  outline: [Edge],
  waiting: [Edge],
  active: [Edge],
  passed: [Edge],
  y: Int,
) {
  require are_dealt_out(outline, waiting, active, passed, y)

  spec kept = active.filter(edge => edge.high.y > y * cell_size)
  spec ended = active.filter(edge => edge.high.y <= y * cell_size)
  claim are_dealt_out(outline, waiting, kept, ended + passed, y)
}

spec fn Cut.enters(self, x: Int) -> Bool { @from <= x < @to }
spec fn Cut.is_counted_for(self, x: Int) -> Bool { @switches_side and @to <= x }

spec fn Cut.stands_for(self, edge: Edge, y: Int) -> Bool {
  every cell: Rect {
    if cell.is_cell() and cell.bottom == y {
      @enters(cell.left) == edge.enters(cell)
        and @is_counted_for(cell.left) == edge.is_counted_for(cell)
    }
  }
}

spec fn position_by_cuts(cuts: [Cut], x: Int) -> Position {
  if any cut in cuts { cut.enters(x) } { return :across }
  if cuts.count(cut => cut.is_counted_for(x)) % 2 == 1 { :inside } else { :outside }
}

// An edge that starts at 0,0 is left of a line, at the heights that it shares with a row, if all of
// the edge is or if its own line is at both the row's bottom and top.
proof fn clipped_is_left(run: Int, rise: Int, bottom: Int, top: Int, line: Int) {
  require rise > 0, bottom < top, bottom < rise, top > 0
  claim (max(run * max(0, bottom), run * min(rise, top)) <= rise * line)
    == (max(0, run) <= line or (run * bottom <= rise * line and run * top <= rise * line))
}

proof fn rounding_keeps_side(number: Int, denominator: Int, x: Int) {
  require denominator > 0
  claim (number.floor_div(denominator) >= x) == (number >= x * denominator)
}

proof fn cut_is_exact(edge: Edge, y: Int, entry: Int, exit: Int) {
  spec run = edge.high.x - edge.low.x
  spec rise = edge.high.y - edge.low.y

  require is_in_row(edge, y), rise > 0
  require entry == edge.low.x * rise + run * (max(edge.low.y, y * cell_size) - edge.low.y)
  require exit == edge.low.x * rise + run * (min(edge.high.y, (y + 1) * cell_size) - edge.low.y)

  claim every cell: Rect {
    if cell.is_cell() and cell.bottom == y {
      edge.is_left_of(cell) == (-(-max(entry, exit)).floor_div(rise * cell_size) <= cell.left)
        and edge.is_right_of(cell) == (min(entry, exit).floor_div(rise * cell_size) > cell.left)
    }
  } by {
    (bottom, top) = (y * cell_size - edge.low.y, (y + 1) * cell_size - edge.low.y)
    clipped_is_left(run, rise, bottom, top, cell.left * cell_size - edge.low.x)
    clipped_is_left(-run, rise, bottom, top, edge.low.x - cell.right * cell_size)
    rounding_keeps_side(-max(entry, exit), rise * cell_size, -cell.left)
    rounding_keeps_side(min(entry, exit), rise * cell_size, cell.right)
  }
}

proof fn flat_cut_is_exact(edge: Edge, y: Int) {
  require is_in_row(edge, y), edge.low.y == edge.high.y, edge.low != edge.high
  claim every cell: Rect {
    if cell.is_cell() and cell.bottom == y {
      edge.is_left_of(cell) == (max(edge.low.x, edge.high.x) <= cell.left * cell_size)
        and edge.is_right_of(cell) == (min(edge.low.x, edge.high.x) >= cell.right * cell_size)
    }
  }
}

proof fn order_is_ignored(sorted: [Cut], cuts: [Cut]) {
  require is_permutation(sorted, cuts)
  claim every x: Int { position_by_cuts(sorted, x) == position_by_cuts(cuts, x) }
}

// The cells between the cuts that are done and the next one are past just those that are done.
proof fn gap_is_on_one_side(cuts: [Cut], done: Int, start: Int) {
  require 0 <= done <= cuts.size
  require every cut in cuts[..done] { cut.to <= start }
  require every cut in cuts[done..] { cut.from >= cuts[done].from }
  claim every x: Int {
    if start <= x and (done == cuts.size or x < cuts[done].from) {
      position_by_cuts(cuts, x)
        == if cuts[..done].count(cut => cut.switches_side) % 2 == 1 { :inside } else { :outside }
    }
  }
}

proof fn cuts_give_position(edges: [Edge], cuts: [Cut], cell: Rect) {
  require cell.is_cell(), cuts.size == edges.size
  require every index, cut in cuts { cut.stands_for(edges[index], cell.bottom) }
  claim position_by_cuts(cuts, cell.left) == position_among(edges, cell)
}

// The edges that are still above a row, or already below it, make no difference to it.
proof fn row_has_every_cut(
  outline: [Edge],
  waiting: [Edge],
  active: [Edge],
  passed: [Edge],
  cuts: [Cut],
  y: Int,
) {
  require is_permutation(waiting + active + passed, outline)
  require every edge in waiting { not is_in_row(edge, y) },
    every edge in passed { not is_in_row(edge, y) }
  require cuts.size == active.size, every index, cut in cuts { cut.stands_for(active[index], y) }
  claim every cell: Rect {
    if cell.is_cell() and cell.bottom == y {
      position_by_cuts(cuts, cell.left) == position_among(outline, cell)
    }
  } by {
    cuts_give_position(active, cuts, cell)
    count_range(waiting, edge => edge.is_counted_for(cell))
    count_range(passed, edge => edge.is_counted_for(cell))
    prove position_among(waiting + active + passed, cell) == position_among(active, cell)
  }
}

proof fn others_are_outside(edges: [Edge], reach: Rect) {
  claim if every edge in edges { reach.holds_point(edge.low) and reach.holds_point(edge.high) } {
    every cell: Rect {
      if cell.top <= reach.bottom or cell.bottom >= reach.top {
        position_among(edges, cell) is :outside
      }
    }
  }
}

// A grid that's right about each cell is right about each rectangle, a column or a row at a time.
proof fn cells_decide(grid: Grid, plan: Plan, rect: Rect) {
  require every cell: Rect {
    grid.has_clear(cell) == (cell.is_cell() and plan.has_room_for(cell))
  }

  decreases (rect.right - rect.left) + (rect.top - rect.bottom)
  claim grid.is_clear(rect) == plan.has_room_for(rect)

  if rect.is_cell() {} else {
    is_wide = rect.right - rect.left > 1
    first = if is_wide {
      Rect { ..rect, right: rect.left + 1 }
    } else {
      Rect { ..rect, top: rect.bottom + 1 }
    }

    second = if is_wide {
      Rect { ..rect, left: rect.left + 1 }
    } else {
      Rect { ..rect, bottom: rect.bottom + 1 }
    }

    cells_decide(grid, plan, first)
    cells_decide(grid, plan, second)
    parts_agree(grid, plan, rect, first, second)
  }
}

proof fn parts_agree(grid: Grid, plan: Plan, whole: Rect, first: Rect, second: Rect) {
  require whole.splits_into(first, second)
  claim grid.is_clear(whole) == (grid.is_clear(first) and grid.is_clear(second))
  claim plan.has_room_for(whole) == (plan.has_room_for(first) and plan.has_room_for(second))

  prove every feature in plan.features {
    feature.shape.is_respected_by(whole)
      == (feature.shape.is_respected_by(first) and feature.shape.is_respected_by(second))
  } by {
    parts_respect(feature.shape, whole, first, second)
  }
}

// A clear rectangle together with its margin.
pub spec fn Grid.outer_of(self, rect: Rect, margin: Int) -> Rect {
  require margin >= 0, @is_clear_with_margin(rect, margin)
  claim rect.pads_to(result, margin) and @is_clear(result)

  Rect {
    left: rect.left - margin,
    bottom: rect.bottom - margin,
    right: rect.right + margin,
    top: rect.top + margin,
  }
}

proof fn zone_is_blocked(before: Grid, after: Grid, zone: Rect) {
  require after.frame == before.frame
  require every cell: Rect {
    after.has_clear(cell) == (before.has_clear(cell) and not zone.holds(cell))
  }

  claim every rect: Rect {
    after.is_clear(rect) == (before.is_clear(rect) and rect.is_apart_from(zone, 0))
  } by {
    (x, y) = (max(rect.left, zone.left), max(rect.bottom, zone.bottom))
    prove if after.is_clear(rect) and not rect.is_apart_from(zone, 0) {
      after.has_clear(Rect { left: x, bottom: y, right: x + 1, top: y + 1 })
    }
  }

  (left, bottom) = (before.frame.left, before.frame.bottom)
  prove every y in 0..before.rows.size {
    every x in 0..before.frame.right - left {
      after.rows[y][x]
        == (before.rows[y][x]
          and not (zone.left <= left + x < zone.right and zone.bottom <= bottom + y < zone.top))
    }
  } by {
    cell = Rect { left: left + x, bottom: bottom + y, right: left + x + 1, top: bottom + y + 1 }
    prove after.has_clear(cell) == (before.has_clear(cell) and not zone.holds(cell))
  }
}

spec fn Grid.is_clear_cell(self, x: Int, y: Int) -> Bool {
  0 <= y < @rows.size and 0 <= x < @frame.right - @frame.left and @rows[y][x]
}

// Whether `floor` is the last row below `top` that's blocked in a column, or outside the frame.
spec fn Grid.is_floor(self, x: Int, top: Int, floor: Int) -> Bool {
  floor < top
    and not @is_clear_cell(x, floor)
    and every y in floor + 1..top { @is_clear_cell(x, y) }
}

spec fn are_below(floors: [Int], from: Int, to: Int, bottom: Int) -> Bool {
  0 <= from and to <= floors.size and every x in from..to { floors[x] < bottom }
}

spec fn Grid.has_margin_at(self, x: Int, y: Int, margin: Int) -> Bool {
  @is_clear_at(x - margin, y - margin, x + margin + 1, y + margin + 1)
}

// A rectangle keeps a margin just when each of its cells does.
proof fn cells_give_margin(before: Grid, after: Grid, margin: Int) {
  require margin >= 0, after.frame == before.frame
  require every y, row in after.rows {
    every x, is_clear in row { is_clear == before.has_margin_at(x, y, margin) }
  }

  claim every rect: Rect {
    after.is_clear(rect) == before.is_clear_with_margin(rect, margin)
  }
}
