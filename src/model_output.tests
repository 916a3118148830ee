// What the command should print for a model's results. It shares no code with report.stet, so that
// one slip can't change both.
import ./geometry { Rect, Side }
import ./model
import ./plan { Plan, Shape }
import ./search { Placement }

fn expected_rect(rect: Rect) -> Text {
  Rect { left, bottom, right, top } = rect
  "{right - left} x {top - bottom}, area {model.area(rect)}, from {left},{bottom} to {right},{top}"
}

// It's a layout if there's a gap.
pub fn expected_list(
  plan: Plan,
  placements: [Placement],
  margin: Int,
  gap: Int?,
  blocks: fn(Shape, Rect) -> Bool,
) -> Text {
  var text = ""
  for index, found in placements {
    text.add("{index + 1}. {expected_rect(found.rect)}\n")
    if found.rect != found.space { text.add("   in the space {expected_rect(found.space)}\n") }
    for side in Side.all {
      grown = model.grown(found.space, side)
      stops = plan.features.filter(feature => blocks(feature.shape, model.moved_out(grown, margin)))
      var names = stops.map(stop => "{stop.name} (line {stop.line})")
      for number in 1..=index {
        if gap is some(least) and not model.are_apart(grown, placements[number - 1].rect, least) {
          names.push("result {number}")
        }
      }

      text.add("   {side.name}:".pad_end(11) + names.join(", ") + "\n")
    }
  }

  text
}

// The last line of a layout.
pub fn expected_total(placements: [Placement], has_room_for_more: Bool) -> Text {
  area = placements.sum(found => model.area(found.rect))
  more = if has_room_for_more { "More would fit" } else { "No more would fit beside these" }
  "Placed {placements.size}, total area {area}. {more}."
}
