// Says which of a plan's features are in the way of a rectangle.
//
// A long list asks that many times, so only the features in the rectangle's district are tried. A
// district is a rectangle that's rounded outward to a grid, and its features are found just once,
// among those of a coarser district.
part proofs/survey

import ./geometry { Rect, Side }
import ./plan { Feature, Plan, inner_is_respected, parts_respect }

const finest_step = 64
const coarsest_step = 1024

// For each district so far, `districts` has the indexes of the features that are in its way.
pub type Survey { pub readonly plan: read Plan, districts: Map<Rect, List<Int>> }
  claim every district, indexes in @districts { indexes == blocking(@plan.features, district) }

spec fn blocking(features: [Feature], rect: Rect) -> [Int] {
  range_list(0, features.size).filter(index => not features[index].shape.is_respected_by(rect))
}

pub fn Survey.new(plan: Plan) -> Survey {
  claim result.plan == plan

  Survey { plan, districts: Map() }
}

fn district_holding(rect: Rect, step: Int) -> Rect {
  require step > 0
  claim result.holds(rect)

  Rect {
    left: rect.left.floor_div(step) * step,
    bottom: rect.bottom.floor_div(step) * step,
    right: rect.right.ceil_div(step) * step,
    top: rect.top.ceil_div(step) * step,
  }
}

fn Survey.find_blocking(edit self, rect: Rect, step: Int) -> List<Int> {
  require step > 0
  claim @plan == old @plan
  claim result == blocking(@plan.features, rect)

  features = @plan.features
  if step > coarsest_step {
    every_index = List.filled_by(features.size, index => index)
    return every_index.filter(index => features[index].shape.blocks(rect))
  }

  district = district_holding(rect, step)
  if not @districts.has(district) {
    indexes = @find_blocking(district, step * 4)
    @districts[district] = indexes
  }

  proof district_is_enough(features, district, rect, features.size)
  nearby = @districts.get(district) else panic("the district was just added")
  nearby.filter(index => features[index].shape.blocks(rect))
}

fn Survey.in_way_of(edit self, rect: Rect) -> List<Feature> {
  claim @plan == old @plan
  claim result == @plan.features.filter(feature => not feature.shape.is_respected_by(rect))

  indexes = @find_blocking(rect, finest_step)
  proof indexes_give_features(@plan.features, rect, @plan.features.size)
  indexes.map(index => @plan.features[index])
}

pub fn Survey.is_clear(edit self, rect: Rect) -> Bool {
  claim @plan == old @plan
  claim result == @plan.has_room_for(rect)

  @in_way_of(rect).is_empty()
}

// Everything that keeps one side of a rectangle from moving out by a step, in the plan's order.
pub fn Survey.stops(edit self, rect: Rect, side: Side) -> List<Feature> {
  proved require @plan.has_room_for(rect)
  claim @plan == old @plan
  claim every grown: Rect {
    if rect.grows_into(grown, side) {
      result == @plan.features.filter(feature => not feature.shape.is_respected_by(grown))
    }
  }

  strip = rect.strip_beyond(side)
  proof strip_decides(@plan, rect, strip, rect.box_with(strip))
  @in_way_of(strip)
}
