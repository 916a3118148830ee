// Puts answers and messages into words.
import ./answer { Answer }
import ./geometry { Distance, Rect, Side }
import ./plan { Plan }
import ./query { Query, Ratio }
import ./search { Placement }
import ./solver { stops_of }
import ./spacing { Spacing }
import ./survey { Survey }

fn rect_text(rect: Rect) -> Text {
  size = "{rect.width()} x {rect.height()}, area {rect.area()}"
  "{size}, from {rect.left},{rect.bottom} to {rect.right},{rect.top}"
}

fn stops_text(edit survey: Survey, space: Rect, side: Side, spacing: Spacing) -> Text {
  proved require spacing.has_space(survey.plan, space)
  claim survey.plan == old survey.plan

  (shapes, results) = stops_of(edit survey, space, side, spacing)
  if shapes.is_empty() and results.is_empty() { panic("a space could grow") }
  names = shapes.map(stop => "{stop.name} (line {stop.line})")
    + results.map(index => "result {index + 1}")
  names.join(", ")
}

// One entry of the list. Positions start at 1.
fn describe(edit survey: Survey, position: Int, placement: Placement, spacing: Spacing) -> Text {
  proved require spacing.has_space(survey.plan, placement.space)
  claim survey.plan == old survey.plan

  Placement { rect, space } = placement
  var text = "{position}. {rect_text(rect)}\n"
  if rect != space { text.add("   in the space {rect_text(space)}\n") }
  for side in Side.all {
    label = "{side.name}:"
    text.add("   {label.pad_end(8)}{stops_text(edit survey, space, side, spacing)}\n")
  }

  text
}

// The last line of a layout.
fn describe_total(placements: [Placement], has_room_for_more: Bool) -> Text {
  area = placements.sum(placement => placement.rect.area())
  more = if has_room_for_more { "More would fit" } else { "No more would fit beside these" }
  "Placed {placements.size}, total area {area}. {more}.\n"
}

// A list can be very long, so it's passed to `print` an entry at a time.
pub fn write_answer<E>(answer: Answer, plan: Plan, print: fn([u8]) fails E) {
  proved require answer.has_spaces_in(plan)

  var survey = Survey(plan)
  for index, placement in answer.placements {
    print(describe(edit survey, index + 1, placement, answer.spacing_at(index)))
  }

  if answer.kind is :layout(_, has_room_for_more) {
    print(describe_total(answer.placements, has_room_for_more))
  }
}

pub fn describe_multiples(ratio: Ratio) -> Text {
  "the ratio is exactly {ratio}, so only multiples of {ratio.width} x {ratio.height} can be listed"
}

// A margin of 0 is the default, so it's only mentioned if it was given.
pub fn describe_nothing(query: Query, margin: Distance?) -> Text {
  place = if query.include is some(point) { "includes {point}" } else { "fits" }
  proportion = if query.ratio is some(ratio) { "{ratio} " } else { "" }
  exact = if query.size is some(size) { "{size} " } else { "" }
  least = if query.min_size is some(size) { "of at least {size} " } else { "" }
  setback = if margin is some(given) { " with a margin of {given}" } else { "" }
  "no clear {proportion}{exact}rectangle {least}{place}{setback}"
}
