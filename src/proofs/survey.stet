// Why a strip's features stop a side, and why a district has all those of a rectangle in it.
part of survey

proof fn strip_decides(plan: Plan, rect: Rect, strip: Rect, grown: Rect) {
  require plan.has_room_for(rect), grown.splits_into(rect, strip) or grown.splits_into(strip, rect)
  claim plan.features.filter(feature => not feature.shape.is_respected_by(grown))
    == plan.features.filter(feature => not feature.shape.is_respected_by(strip))

  prove every feature in plan.features {
    feature.shape.is_respected_by(grown) == feature.shape.is_respected_by(strip)
  } by {
    // The strip comes second at the right and the top, and first at the left and the bottom.
    if grown.splits_into(rect, strip) {
      parts_respect(feature.shape, grown, rect, strip)
    } else {
      parts_respect(feature.shape, grown, strip, rect)
    }
  }

  // The prover finds this by itself, but only after a long search.
  filter_same(
    plan.features,
    feature => not feature.shape.is_respected_by(grown),
    feature => not feature.shape.is_respected_by(strip),
  )
}

proof fn district_is_enough(features: [Feature], district: Rect, rect: Rect, count: Int) {
  require district.holds(rect), 0 <= count <= features.size
  claim range_list(0, count)
      .filter(index => not features[index].shape.is_respected_by(district))
      .filter(index => not features[index].shape.is_respected_by(rect))
    == range_list(0, count).filter(index => not features[index].shape.is_respected_by(rect))

  if count > 0 {
    district_is_enough(features, district, rect, count - 1)
    inner_is_respected(features[count - 1].shape, district, rect)
    prove range_list(0, count) == range_list(0, count - 1) + [count - 1]
  }
}

proof fn indexes_give_features(features: [Feature], rect: Rect, count: Int) {
  require 0 <= count <= features.size
  claim range_list(0, count)
      .filter(index => not features[index].shape.is_respected_by(rect))
      .map(index => features[index])
    == features[..count].filter(feature => not feature.shape.is_respected_by(rect))

  if count > 0 { indexes_give_features(features, rect, count - 1) }
}
