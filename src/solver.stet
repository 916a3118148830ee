// Answers the user's question: where the best rectangles are, and what stops each side.
// The program's main claims are here, and proofs/solver.stet has one more about centering.
part proofs/solver

import ./geometry { Distance, Rect, Side }
import ./grid { Grid }
import ./layout { Layout, place_all }
import ./plan { Feature, Plan, margin_leaves_room }
import ./query { Query, may_lead }
import ./search { Count, Placement, accounts_for, best_placements, is_ranked }
import ./spacing { Spacing, margins_agree }
import ./survey { Survey }

// Lists the best rectangle of each space, best first. They may overlap.
pub fn solve(
  plan: Plan,
  query: Query,
  margin: Distance,
  is_centered: Bool,
  count: Count,
) -> List<Placement> {
  // No result does any harm, and each meets the conditions.
  claim every placement in result {
    every feature in plan.features { feature.shape.is_respected_by(placement.rect) }
  }

  claim every placement in result { plan.has_room_with_margin(placement.rect, margin) }
  claim every placement in result { query.allows(placement.rect) }

  // Nobody can find a better rectangle than the first, or find any if the list is empty.
  claim every rival: Rect {
    if plan.has_room_with_margin(rival, margin) and query.allows(rival) {
      result.first() is some(first) and may_lead(first.rect, rival, is_centered)
    }
  }

  // A centered result can't be moved nearer the middle of its space, and still meet the conditions.
  claim every placement in result {
    Placement { rect, space } = placement
    every other: Rect {
      if is_centered
          and space.holds(other)
          and query.allows(other)
          and other.cell_count() == rect.cell_count() {
        rect.is_as_central_as(other, space)
      }
    }
  }

  // Each result is the best in a space that can't grow, and no such space is passed over.
  claim is_ranked(result) and result.size <= count
  claim every placement in result {
    Spacing { margin }.has_space(plan, placement.space)
      and query.is_best_in(placement.space, placement.rect, is_centered)
  }

  claim every space: Rect {
    every rect: Rect {
      if Spacing { margin }.has_space(plan, space) and query.is_best_in(space, rect, is_centered) {
        accounts_for(result, count, rect)
      }
    }
  }

  grid = Grid.of(plan)
  proof margins_agree(grid, plan, margin)
  found = best_placements(grid, query, count, margin, is_centered)
  check_against_shapes(plan, margin, found)
  found
}

// Places rectangles one at a time, each the best that's left and at least `gap` from the others.
pub fn lay_out(plan: Plan, query: Query, margin: Distance, gap: Distance, count: Count) -> Layout {
  // No two results overlap or are closer than the gap, and none is too close to a shape.
  claim every j in 0..result.placements.size {
    every i in 0..j {
      (first, second) = (result.placements[i].rect, result.placements[j].rect)
      not first.overlaps(second) and first.is_apart_from(second, gap)
    }
  }

  claim every placement in result.placements {
    plan.has_room_for(placement.rect) and plan.has_room_with_margin(placement.rect, margin)
  }

  // Each has the size and the proportion that were asked for, and the first includes the point.
  claim every placement in result.placements { query.allows_size(placement.rect) }
  claim if result.placements.first() is some(first) { query.allows(first.rect) }

  // Each is the best that the earlier ones left, in a space that couldn't grow at the time.
  claim every index, placement in result.placements {
    Spacing { margin, gap, earlier: result.placements[..index] }.has_next(plan, query, placement)
  }

  // It only ends early if no more would fit, and it says whether any would.
  claim result.placements.size == count
    or (result.placements.size < count and not result.has_room_for_more)
  claim result.has_room_for_more == any rect: Rect {
    Spacing { margin, gap, earlier: result.placements }.admits(plan, query, rect)
  }

  proof margin_leaves_room(plan, margin)
  layout = place_all(plan, query, margin, gap, count)
  check_against_shapes(plan, margin, layout.placements)
  layout
}

fn check_against_shapes(plan: Plan, margin: Distance, found: [Placement]) {
  // So no claim rests on this check, which only backs up the proof.
  proved require every placement in found { plan.has_room_with_margin(placement.space, margin) }

  var survey = Survey(plan)
  for placement in found {
    if not survey.is_clear(placement.space.padded(margin)) {
      panic("the cells disagree with the plan's shapes")
    }
  }
}

// The shapes and the earlier results that a space would come too close to if one side moved out.
pub fn stops_of(
  edit survey: Survey,
  space: Rect,
  side: Side,
  spacing: Spacing,
) -> (List<Feature>, List<Int>) {
  proved require spacing.has_space(survey.plan, space)
  claim survey.plan == old survey.plan
  claim every grown: Rect {
    every outer: Rect {
      if space.grows_into(grown, side) and grown.pads_to(outer, spacing.margin) {
        result.0 == survey.plan.features.filter(feature => not feature.shape.is_respected_by(outer))
      }
    }
  }

  claim every grown: Rect {
    if space.grows_into(grown, side) { result.1 == spacing.results_too_close_to(grown) }
  }

  claim not (result.0.is_empty() and result.1.is_empty())

  padded = space.padded(spacing.margin)
  shapes = survey.stops(padded, side)
  results = spacing.results_stopping(space, side)
  spec grown = space.box_with(space.strip_beyond(side))
  spec outer = padded.box_with(padded.strip_beyond(side))
  prove space.grows_into(grown, side)
    and padded.grows_into(outer, side)
    and grown.pads_to(outer, spacing.margin)
  prove not spacing.is_free(survey.plan, grown)
  prove if shapes.is_empty() { survey.plan.has_room_for(outer) }
  (shapes, results)
}
