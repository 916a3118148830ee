import ./model
import ./samples { any_point, any_polygon, every_rect, outline, reach, rect }

test "a rectangle may touch a slanted boundary, but not cross it by a millionth" {
  expect not Shape.boundary(outline("0,0 8,0 0,8")).blocks(rect(0, 0, 4, 4))
  expect Shape.boundary(outline("0,0 7.999999,0 0,8")).blocks(rect(0, 0, 4, 4))
}

test "a notch in the boundary blocks a rectangle whose corners are all inside" {
  expect Shape.boundary(outline("0,0 9,0 9,9 5,9 4.5,1 4,9 0,9")).blocks(rect(1, 2, 8, 4))
}

test "an obstacle blocks what it's in, what it's around and what it equals" {
  square = Shape.obstacle(outline("2,2 6,2 6,6 2,6"))
  expect square.blocks(each(rect(0, 0, 9, 9), rect(3, 3, 4, 4), rect(2, 2, 6, 6)))
  expect not square.blocks(each(rect(0, 0, 2, 9), rect(6, 6, 7, 7), rect(2, 6, 6, 7)))
}

test "a shape blocks just the rectangles that the model says" (extra_corners: u8) {
  polygon = any_polygon(extra_corners % 12)
  for shape in [Shape.boundary(polygon), :obstacle(polygon), :point(any_point())] {
    for candidate in every_rect(reach) {
      expect shape.blocks(candidate) == model.blocks(shape, candidate)
    }
  }
}
