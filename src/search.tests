import ./model
import ./plan_file
import ./samples { any_plan, rect }

fn best(plan_text: Str, count: Count) -> List<Rect> {
  best_spaces(Grid.of(plan_file.read(plan_text)), count)
}

test "the largest comes first, even if it's the highest" {
  expect best("boundary 0,0 2,0 2,3 9,3 9,5 0,5", 9) == [rect(0, 3, 9, 5), rect(0, 0, 2, 5)]
}

test "a tie goes to the lowest, then the leftmost, then the widest" {
  ring = "boundary 0,0 5,0 5,5 0,5\npoint 2.5,2.5"
  expect best(ring, 9) == [rect(0, 0, 5, 2), rect(0, 0, 2, 5), rect(3, 0, 5, 5), rect(0, 3, 5, 5)]
  expect best(ring, 1) == [rect(0, 0, 5, 2)]
}

test "a sliver has no room" { expect best("boundary 0,0 9,8.5 9,9", 9) == [] }

type Few = Int where 1 <= it <= 12

test "the list is the start of the model's" (extra_corners: u8, count: Few) {
  plan = any_plan(extra_corners)
  found = best_spaces(Grid.of(plan), count)
  expect found == model.spaces(plan).first_items(count)
  expect found.first() == model.clear_rects(plan).first()
}
