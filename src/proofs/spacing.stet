// Why a grid's spaces are the plan's, whatever the margin.
part of spacing

// A grid that's right about each rectangle is right about it with any margin.
pub proof fn margins_agree(grid: Grid, plan: Plan, margin: Distance) {
  require every other: Rect { grid.is_clear(other) == plan.has_room_for(other) }
  claim every rect: Rect {
    grid.is_clear_with_margin(rect, margin) == plan.has_room_with_margin(rect, margin)
  }

  claim every rect: Rect {
    grid.is_space_with_margin(rect, margin) == Spacing { margin }.has_space(plan, rect)
  } by {
    spaces_agree(grid, plan, rect, margin)
  }

  prove every rect: Rect {
    grid.is_clear_with_margin(rect, margin) == plan.has_room_with_margin(rect, margin)
  } by {
    margin_agrees(grid, plan, rect, margin)
  }
}

proof fn margin_agrees(grid: Grid, plan: Plan, rect: Rect, margin: Distance) {
  require every other: Rect { grid.is_clear(other) == plan.has_room_for(other) }
  claim grid.is_clear_with_margin(rect, margin) == plan.has_room_with_margin(rect, margin)

  if grid.is_clear_with_margin(rect, margin) {
    prove plan.has_room_for(grid.outer_of(rect, margin))
  }
}

// A rectangle that can't grow by a step can't grow at all.
proof fn spaces_agree(grid: Grid, plan: Plan, rect: Rect, margin: Distance) {
  require every other: Rect {
    grid.is_clear_with_margin(other, margin) == plan.has_room_with_margin(other, margin)
  }

  claim grid.is_space_with_margin(rect, margin) == Spacing { margin }.has_space(plan, rect)

  if grid.is_clear_with_margin(rect, margin) and not grid.is_space_with_margin(rect, margin) {
    prove (rect.left > grid.frame.left
        and grid.is_clear_with_margin(Rect { ..rect, left: rect.left - 1 }, margin))
      or (rect.bottom > grid.frame.bottom
        and grid.is_clear_with_margin(Rect { ..rect, bottom: rect.bottom - 1 }, margin))
      or (rect.right < grid.frame.right
        and grid.is_clear_with_margin(Rect { ..rect, right: rect.right + 1 }, margin))
      or (rect.top < grid.frame.top
        and grid.is_clear_with_margin(Rect { ..rect, top: rect.top + 1 }, margin))
  }
}
