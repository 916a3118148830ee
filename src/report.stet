// Answers the user's question: where the best rectangles are, and what stops each side.
import ./geometry { Rect, Side }
import ./grid { Grid }
import ./plan { Plan }
import ./query { Query }
import ./search { Count, Placement, best_placements }

// The search only sees cells. Each answer is checked against the shapes themselves, by other code.
pub fn solve(plan: Plan, query: Query, count: Count) -> List<Placement> {
  claim every placement in result {
    every feature in plan.features { feature.shape.is_respected_by(placement.rect) }
  }

  claim every placement in result { query.allows(placement.rect) }

  found = best_placements(Grid.of(plan), query, count)
  for placement in found {
    if not plan.is_clear(placement.space) { panic("the cells disagree with the plan's shapes") }
  }

  found
}

fn rect_text(rect: Rect) -> Text {
  size = "{rect.width()} x {rect.height()}, area {rect.area()}"
  "{size}, from {rect.left},{rect.bottom} to {rect.right},{rect.top}"
}

fn stops_text(plan: Plan, space: Rect, side: Side) -> Text {
  stops = plan.stops(space, side)
  if stops.is_empty() { panic("a space could grow") }
  stops.map(stop => "{stop.name} (line {stop.line})").join(", ")
}

// One entry of the list. Positions start at 1.
pub fn describe(plan: Plan, position: Int, placement: Placement) -> Text {
  Placement { rect, space } = placement
  var text = "{position}. {rect_text(rect)}\n"
  if rect != space { text.add("   in the space {rect_text(space)}\n") }
  for side in Side.all {
    label = "{side.name}:"
    text.add("   {label.pad_end(8)}{stops_text(plan, space, side)}\n")
  }

  text
}

pub fn describe_nothing(query: Query) -> Text {
  place = if query.include is some(point) { "includes {point}" } else { "fits" }
  proportion = if query.ratio is some(ratio) { "{ratio} " } else { "" }
  "no clear {proportion}rectangle {place}"
}
