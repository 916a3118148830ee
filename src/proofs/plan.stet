// Why a rectangle is clear just when its parts are.
part of plan

pub proof fn parts_respect(shape: Shape, whole: Rect, first: Rect, second: Rect) {
  require whole.splits_into(first, second)
  claim shape.is_respected_by(whole)
    == (shape.is_respected_by(first) and shape.is_respected_by(second))

  if shape is :boundary(polygon) | :obstacle(polygon) {
    parts_decide(polygon, whole, first, second)
  }
}

pub proof fn inner_is_respected(shape: Shape, outer: Rect, inner: Rect) {
  require outer.holds(inner)
  claim if shape.is_respected_by(outer) { shape.is_respected_by(inner) }
}

pub proof fn margin_leaves_room(plan: Plan, margin: Int) {
  require margin >= 0
  claim every rect: Rect {
    if plan.has_room_with_margin(rect, margin) { plan.has_room_for(rect) }
  } by {
    prove every outer: Rect {
      every feature in plan.features {
        if outer.holds(rect) and feature.shape.is_respected_by(outer) {
          feature.shape.is_respected_by(rect)
        }
      }
    } by {
      // The rectangle is inside the one that it makes with its margin.
      if outer.holds(rect) { inner_is_respected(feature.shape, outer, rect) }
    }
  }
}
