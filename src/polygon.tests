import ./samples { outline, rect }

test "convex and concave outlines are accepted, in either direction" {
  expect outline(each("0,0 4,0 0,4", "0,4 4,0 0,0")).corners.size == 3
  expect outline("0,0 4,0 4,4 2,1 0,4").corners.size == 5
}

test "a corner may lie on a straight side" { expect outline("0,0 1,0 2,0 3,0 3,3") succeeds }

test "a repeated corner counts once" {
  expect outline("0,0 4,0 4,0 0,4 0,0").corners == outline("0,0 4,0 0,4").corners
}

test "a polygon needs three corners" {
  expect outline(each("", "1,1", "1,1 1,1 1,1", "0,0 1,1", "0,0 1,1 0,0")) fails :too_few_corners
}

test "a frame reaches out to the next grid lines" {
  expect outline("-0.5,1 4,1.5 2,3.000001").frame() == rect(-1, 1, 4, 4)
}
