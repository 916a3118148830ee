import sim
import ./exact_model
import ./samples { any_rough_plan, outline, plan_of, point, rect }

test "a side is stopped by everything in the next strip, and not by what's past a corner" {
  plan = plan_of([
    :boundary(outline("0,0 9,0 9,9 0,9")),
    :obstacle(outline("4,0 6,0 6,1")),
    :point(point("4.5,2.5")),
    :obstacle(outline("4,4 6,4 6,6")),
  ])

  var survey = Survey(plan)
  space = rect(0, 0, 4, 4)
  expect survey.is_clear(space) and not survey.is_clear(rect(0, 0, 5, 4))
  expect Side.all.map(side => survey.stops(space, side).map(stop => stop.line))
    == [[1], [2, 3], [1], []]
}

test "one survey gives the model's answers, across several districts" (dents: u8) {
  (low, high) = (-5 * finest_step, 5 * finest_step)
  plan = any_rough_plan(rect(low, low, high, high), dents)
  var survey = Survey(plan)
  for _ in 0..50 {
    (left, bottom) = (low + Sim.below(high - low), low + Sim.below(high - low))
    area = rect(left, bottom, left + 1 + Sim.below(200), bottom + 1 + Sim.below(200))
    expect survey.in_way_of(area)
      == plan.features.filter(feature => exact_model.blocks(feature.shape, area))
  }
}
