import ./model
import ./plan_file
import ./samples { any_plan, any_point, point, rect }

fn best(plan_text: Str, count: Count, query: Query = Query {}) -> List<Rect> {
  best_spaces(Grid.of(plan_file.read(plan_text)), query, count)
}

test "the largest comes first, even if it's the highest" {
  expect best("boundary 0,0 2,0 2,3 9,3 9,5 0,5", 9) == [rect(0, 3, 9, 5), rect(0, 0, 2, 5)]
}

test "a tie goes to the lowest, then the leftmost, then the widest" {
  ring = "boundary 0,0 5,0 5,5 0,5\npoint 2.5,2.5"
  expect best(ring, 9) == [rect(0, 0, 5, 2), rect(0, 0, 2, 5), rect(3, 0, 5, 5), rect(0, 3, 5, 5)]
  expect best(ring, 1) == [rect(0, 0, 5, 2)]
}

test "a sliver has no room" { expect best("boundary 0,0 9,8.5 9,9", 9) == [] }

test "a required point passes over larger spaces, and may be on an edge" {
  elbow = "boundary 0,0 2,0 2,3 9,3 9,5 0,5"
  expect best(elbow, 9, Query { include: point("1,2.999999") }) == [rect(0, 0, 2, 5)]
  expect best(elbow, 9, Query { include: point("1,3") }) == [rect(0, 3, 9, 5), rect(0, 0, 2, 5)]
  expect best(elbow, 9, Query { include: point("5,1") }) == []
}

type Few = Int where 1 <= it <= 12

test "the list is the start of the model's" (extra_corners: u8, count: Few, has_point: Bool) {
  plan = any_plan(extra_corners)
  query = Query { include: if has_point { any_point() } else { none } }
  found = best_spaces(Grid.of(plan), query, count)
  expect found
    == model.spaces(plan).filter(space => model.qualifies(space, query)).first_items(count)
  expect found.first() == model.clear_rects(plan).first_where(it => model.qualifies(it, query))
}
