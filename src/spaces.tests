import ./model { holds }
import ./samples { every_rect, rect }

fn grid_without(frame: Rect, blocked: [(Int, Int)]) -> Grid {
  var grid = Grid.all_clear(frame)
  for (x, y) in blocked { grid.block(y, x, x + 1) }
  grid
}

fn in_order(spaces: [Rect]) -> List<Rect> {
  spaces.sorted_by(space => (space.bottom, space.left, space.top, space.right))
}

fn all_spaces(grid: Grid, margin: Distance = 0) -> List<Rect> {
  var sweep = Sweep(grid), spaces = List<Rect>()
  while sweep.rows_done < grid.rows.size { spaces.append(sweep.advance_with_margin(grid, margin)) }
  in_order(spaces)
}

test "a clear grid is one space, and a blocked one has none" {
  expect all_spaces(grid_without(rect(-2, 3, 5, 6), [])) == [rect(-2, 3, 5, 6)]
  expect all_spaces(grid_without(rect(0, 0, 2, 1), [(0, 0), (1, 0)])) == []
}

test "a blocked cell has a space on each side" {
  expect all_spaces(grid_without(rect(0, 0, 5, 4), [(2, 1)]))
    == [rect(0, 0, 5, 1), rect(0, 0, 2, 4), rect(3, 0, 5, 4), rect(0, 2, 5, 4)]
}

test "a margin comes off every side, and may leave nothing of a space" {
  grid = grid_without(rect(0, 0, 9, 5), [(2, 1)])
  expect all_spaces(grid, 1) == [rect(4, 1, 8, 4), rect(1, 3, 8, 4)]
  expect all_spaces(grid, 2) == [rect(5, 2, 7, 3)]
  expect all_spaces(grid, each(3, 20_000)) == []
}

// Tries every rectangle, and keeps the clear ones that no other clear one holds.
fn spaces_by_trial(frame: Rect, blocked: [(Int, Int)]) -> List<Rect> {
  clear = every_rect(3).filter(candidate => {
    holds(frame, candidate)
      and not blocked.any(((x, y)) => holds(candidate, rect(x, y, x + 1, y + 1)))
  })

  in_order(clear.filter(inner => clear.count(outer => holds(outer, inner)) == 1))
}

test "every 4 x 3 grid gives each of its spaces once" {
  frame = rect(-2, -1, 2, 2)
  for pattern in 0..1 << 12 {
    var blocked = List<(Int, Int)>()
    for cell in 0..12 {
      if ((pattern >> cell) & 1) == 1 { blocked.push((cell % 4 - 2, cell / 4 - 1)) }
    }

    expect all_spaces(grid_without(frame, blocked)) == spaces_by_trial(frame, blocked)
  }
}

type Place = Int where -3 <= it < 3

test "a larger grid gives each of its spaces once" (places: List<(Place, Place)>) {
  frame = rect(-3, -3, 3, 3)
  blocked = places.map(((x, y)) => (Int(x), Int(y)))
  expect all_spaces(grid_without(frame, blocked)) == spaces_by_trial(frame, blocked)
}
