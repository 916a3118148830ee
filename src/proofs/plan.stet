// Why a rectangle is clear just when its parts are.
part of plan

pub proof fn parts_respect(shape: Shape, whole: Rect, first: Rect, second: Rect) {
  require whole.splits_into(first, second)
  claim shape.is_respected_by(whole)
    == (shape.is_respected_by(first) and shape.is_respected_by(second))

  if shape is :boundary(polygon) | :obstacle(polygon) {
    parts_decide(polygon, whole, first, second)
  }
}

spec fn box_around(a: Rect, b: Rect) -> Rect {
  Rect {
    left: min(a.left, b.left),
    bottom: min(a.bottom, b.bottom),
    right: max(a.right, b.right),
    top: max(a.top, b.top),
  }
}

proof fn strip_decides(plan: Plan, rect: Rect, strip: Rect, grown: Rect) {
  require plan.has_room_for(rect), grown.splits_into(rect, strip) or grown.splits_into(strip, rect)
  claim every feature in plan.features {
    feature.shape.is_respected_by(grown) == feature.shape.is_respected_by(strip)
  } by {
    // The strip comes second at the right and the top, and first at the left and the bottom.
    if grown.splits_into(rect, strip) {
      parts_respect(feature.shape, grown, rect, strip)
    } else {
      parts_respect(feature.shape, grown, strip, rect)
    }
  }
}
