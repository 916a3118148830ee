import ./model
import ./plan_file
import ./query { Ratio }
import ./samples { Part, any_plan, any_point, point, rect }

fn best(
  plan_text: Str,
  count: Count,
  query: Query = Query {},
  is_centered: Bool = false,
) -> List<Rect> {
  best_placements(Grid.of(plan_file.read(plan_text)), query, count, is_centered: is_centered)
    .map(found => found.rect)
}

test "the largest comes first, even if it's the highest" {
  expect best("boundary 0,0 2,0 2,3 9,3 9,5 0,5", 9) == [rect(0, 3, 9, 5), rect(0, 0, 2, 5)]
}

test "a tie goes to the lowest, then the leftmost, then the widest" {
  ring = "boundary 0,0 5,0 5,5 0,5\npoint 2.5,2.5"
  expect best(ring, 9) == [rect(0, 0, 5, 2), rect(0, 0, 2, 5), rect(3, 0, 5, 5), rect(0, 3, 5, 5)]
  expect best(ring, 1) == [rect(0, 0, 5, 2)]
}

test "a sliver has no room" { expect best("boundary 0,0 9,8.5 9,9", 9) == [] }

test "a required point passes over larger spaces, and may be on an edge" {
  elbow = "boundary 0,0 2,0 2,3 9,3 9,5 0,5"
  expect best(elbow, 9, Query { include: point("1,2.999999") }) == [rect(0, 0, 2, 5)]
  expect best(elbow, 9, Query { include: point("1,3") }) == [rect(0, 3, 9, 5), rect(0, 0, 2, 5)]
  expect best(elbow, 9, Query { include: point("5,1") }) == []
}

test "at a fixed proportion, a smaller space can win" {
  elbow = "boundary 0,0 3,0 3,3 20,3 20,5 0,5"
  expect best(elbow, 9, Query { ratio: Ratio(1, 1) }) == [rect(0, 0, 3, 3), rect(0, 3, 2, 5)]
}

test "a rectangle that two spaces give is listed once, with the larger" {
  grid = Grid.of(plan_file.read("boundary 0,0 5,0 5,2 2,2 2,9 0,9"))
  expect best_placements(grid, Query { ratio: Ratio(1, 1) }, 9)
    == [Placement { rect: rect(0, 0, 2, 2), space: rect(0, 0, 2, 9) }]
}

test "centered rectangles are ranked where they end up, and only then cut" {
  // The tall space starts lower, but its middle is higher.
  tee = "boundary 0,0 2,0 2,2 8,2 8,4 2,4 2,12 0,12"
  square = Query { ratio: Ratio(1, 1) }
  expect best(tee, 9, square) == [rect(0, 0, 2, 2), rect(0, 2, 2, 4)]
  expect best(tee, 9, square, is_centered: true) == [rect(3, 2, 5, 4), rect(0, 5, 2, 7)]
  expect best(tee, 1, square, is_centered: true) == [rect(3, 2, 5, 4)]
}

test "spaces that share a corner give a centered rectangle each" {
  elbow = "boundary 0,0 5,0 5,2 2,2 2,9 0,9"
  expect best(elbow, 9, Query { ratio: Ratio(1, 1) }, is_centered: true)
    == [rect(1, 0, 3, 2), rect(0, 3, 2, 5)]
}

type ListLength = Int where 1 <= it <= 12

test "a list is the start of the model's, and centering keeps its first area" (
  extra_corners: u8,
  count: ListLength,
  parts: (Part, Part),
) {
  plan = any_plan(extra_corners)
  (grid, clear) = (Grid.of(plan), model.clear_rects(plan))
  for include in [none, some(any_point())] {
    for ratio in [none, some(Ratio(parts.0, parts.1))] {
      query = Query { include, ratio }
      plain = best_placements(grid, query, count)
      centered = best_placements(grid, query, count, is_centered: true)
      expect plain == model.placements(clear, query).first_items(count)
      expect centered == model.placements(clear, query, is_centered: true).first_items(count)
      expect plain.first()?.rect == clear.first_where(it => model.qualifies(it, query))
      expect centered.first()?.rect.area() == best_placements(grid, query, 1).first()?.rect.area()
    }
  }
}
