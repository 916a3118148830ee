// Why a rectangle is clear just when its parts are.
part of plan

pub proof fn parts_respect(shape: Shape, whole: Rect, first: Rect, second: Rect) {
  require whole.splits_into(first, second)
  claim shape.is_respected_by(whole)
    == (shape.is_respected_by(first) and shape.is_respected_by(second))

  if shape is :boundary(polygon) | :obstacle(polygon) {
    parts_decide(polygon, whole, first, second)
  }
}
