import ./exact_model
import ./model
import ./plan_file
import ./samples { any_plan, any_rough_plan, any_site, reach, rect }
import ./survey { Survey }

// Draws the cells with the top row first, and # for each blocked one.
fn Grid.picture(self) -> List<Text> {
  @rows.reversed().map(row => row.map(is_clear => if is_clear { "." } else { "#" }).join(""))
}

fn picture(plan_text: Str) -> List<Text> { Grid.of(plan_file.read(plan_text)).picture() }

const box = "boundary 0,0 5,0 5,3 0,3\n"

test "a slanted edge blocks the cells that it cuts, and not those that it touches" {
  expect picture("boundary 0,0 6,0 0,3") == ["######", "..####", "....##"]
  expect picture(box + "obstacle 1,0 4,3 4,0") == ["...#.", "..##.", ".###."]
}

test "an obstacle blocks a cell however little of it it covers" {
  expect picture(box + "obstacle 1.4,1.4 1.6,1.4 1.5,1.5") == [".....", ".#...", "....."]
  expect picture(box + "obstacle 1,1 2.000001,1 1,2") == [".....", ".##..", "....."]
}

test "a point blocks every cell that it touches" {
  expect picture(box + "point 0.5,0.5\npoint 3,2") == ["..##.", "..##.", "#...."]
  expect picture(box + "point 1,0.5\npoint 5,3\npoint 9,9") == ["....#", ".....", "##..."]
}

test "a blocked rectangle may reach past the frame" {
  var grid = Grid.all_clear(rect(0, 0, 5, 3))
  grid.block_rect(rect(3, -9, 9, 2))
  expect grid.picture() == [".....", "...##", "...##"]
}

test "a margin is blocked along the frame, and all around a blocked cell" {
  var grid = Grid.all_clear(rect(0, 0, 8, 5))
  grid.block(1, 4, 5)
  grid.block_margin(1)
  expect grid.picture() == ["########", "#......#", "#..###.#", "#..###.#", "########"]

  grid.block_margin(each(2, 20_000))
  expect grid.picture().all(row => row == "########")
}

test "overlapping obstacles don't cancel out" {
  expect picture(box + "obstacle 0,0 3,0 3,3 0,3\n".repeat(2)) == ["###..", "###..", "###.."]
}

test "an obstacle may reach as far as numbers go" {
  expect picture(box + "obstacle -1e9,-1e9 1e9,1e9 -1e9,1e9") == ["###..", "##...", "#...."]
}

test "the clear cells are just those that the model finds" (extra_corners: u8) {
  plan = any_plan(extra_corners)
  grid = Grid.of(plan)
  for y in -reach..reach {
    for x in -reach..reach {
      is_clear = grid.rows.get(y - grid.frame.bottom)?.get(x - grid.frame.left) == true
      expect is_clear == model.is_clear(plan, rect(x, y, x + 1, y + 1))
    }
  }
}

// The model's floats can't tell a millionth's overlap from none, so this uses the exact `blocks`.
type Nudge = Int where -1 <= it <= 1

test "the scan agrees with `blocks` on near misses, far from 0" (nudges: [(Nudge, Nudge); 4]) {
  far = 999_999_990
  var corners = List<Point>()
  for index, (x, y) in [(0, 0), (8, 4), (6, 8), (0, 2)] {
    (right, up) = nudges[index]
    corners.push(Point { x: (far + x) * cell_size + right, y: (y - far) * cell_size + up })
  }

  plan = samples.plan_of([:boundary(Polygon(corners))])
  grid = Grid.of(plan)
  var survey = Survey(plan)
  for row, cells in grid.rows {
    for column, is_clear in cells {
      (x, y) = (grid.frame.left + column, grid.frame.bottom + row)
      expect is_clear == survey.is_clear(rect(x, y, x + 1, y + 1))
    }
  }
}

test "the clear cells of a rough plan are just those that the exact model finds" (dents: u8) {
  site = any_site()
  plan = any_rough_plan(site, dents)
  grid = Grid.of(plan)
  var survey = Survey(plan)
  for y in site.bottom - 1..=site.top {
    for x in site.left - 1..=site.right {
      cell = rect(x, y, x + 1, y + 1)
      is_clear = grid.rows.get(y - grid.frame.bottom)?.get(x - grid.frame.left) == true
      expect is_clear == not plan.features.any(feature => exact_model.blocks(feature.shape, cell))
      expect is_clear == survey.is_clear(cell)
    }
  }
}
