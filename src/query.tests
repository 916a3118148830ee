import ./samples { point, rect }

test "a ratio is read in lowest terms" {
  expect ["16:9", "1920:1080", "1.5:1", "2.35:1"].map(
    text => "{Ratio.read(text) else panic("a ratio")}"
  ) == ["16:9", "16:9", "3:2", "47:20"]
  expect Ratio.read(each("", "2", "2:", "0:1", "1:0", "-2:-1", "1:2:3", "2x1")) is none
}

test "a fit has the exact proportion, and isn't turned on its side" {
  query = Query { ratio: Ratio(3, 2) }
  expect query.fit(rect(1, 1, 9, 9)) == rect(1, 1, 7, 5)
  expect query.fit(rect(0, 0, 2, 3)) is none
}

test "a fit moves no further than it must to include the point" {
  for (place, left, bottom) in [("1,1", -2, 0), ("2,4", -2, 0), ("2.1,0", -1, 0), ("9,4", 5, 0)] {
    query = Query { ratio: Ratio(1, 1), include: point(place) }
    expect query.fit(rect(-2, 0, 9, 4)) == rect(left, bottom, left + 4, bottom + 4)
  }

  expect Query { ratio: Ratio(1, 1), include: point("1,6.5") }.fit(rect(0, 0, 2, 9))
    == rect(0, 5, 2, 7)
}

test "a size is two whole numbers from 1 to 20,000" {
  expect Dimensions.read("113x172") == Dimensions { width: 113, height: 172 }
  expect Dimensions.read("1x20000") == Dimensions { width: 1, height: 20_000 }
  expect Dimensions.read(each("", "3", "3x", "x4", "3x4x5", "3X4", "3 x 4", "3:4")) is none

  bad = each("0", "20001", "-3", "+3", "3.0", "1e2", "1,000", "18446744073709551619")
  expect Dimensions.read("{bad}x4") is none and Dimensions.read("4x{bad}") is none
}

test "a least size leaves out slivers, and isn't turned on its side" {
  query = Query { min_size: Dimensions { width: 3, height: 2 } }
  expect query.fit(rect(1, 1, 4, 3)) == rect(1, 1, 4, 3)
  expect query.fit(each(rect(0, 0, 2, 3), rect(0, 0, 99, 1))) is none
}

test "at a proportion, it's the rectangle that has to have the least size" {
  query = Query { ratio: Ratio(1, 1), min_size: Dimensions { width: 3, height: 2 } }
  expect query.fit(rect(0, 0, 9, 2)) is none
  expect query.fit(rect(0, 0, 9, 3)) == rect(0, 0, 3, 3)
}

test "an exact size sits low and left, reaches the point, and isn't turned on its side" {
  size = Dimensions { width: 4, height: 2 }
  expect Query { size }.fit(rect(1, 1, 9, 9)) == rect(1, 1, 5, 3)
  expect Query { size, include: point("6.5,9") }.fit(rect(1, 1, 9, 9)) == rect(3, 7, 7, 9)
  expect Query { size }.fit(each(rect(0, 0, 3, 9), rect(0, 0, 9, 1))) is none
}

test "a centered fit leaves an odd cell on the right and at the top, on either side of 0" {
  query = Query { size: Dimensions { width: 4, height: 2 } }
  expect query.fit(rect(0, 0, 10, 10), is_centered: true) == rect(3, 4, 7, 6)
  expect query.fit(rect(0, 0, 7, 5), is_centered: true) == rect(1, 1, 5, 3)
  expect query.fit(rect(-7, -5, 0, 0), is_centered: true) == rect(-6, -4, -2, -2)
  expect query.fit(rect(-3, -2, 2, 1), is_centered: true) == rect(-3, -2, 1, 0)
}

test "a centered fit moves no further than it must to include the point" {
  size = Dimensions { width: 4, height: 2 }
  for (place, left, bottom) in [
    ("0,0", -2, -1),
    ("2,-1", -2, -1),
    ("2.000001,0", -1, -1),
    ("-2.000001,0", -3, -1),
    ("0,-3.5", -2, -4),
    ("-5,5", -5, 3),
    ("5,-5", 1, -5),
  ] {
    query = Query { size, include: point(place) }
    expect query.fit(rect(-5, -5, 5, 5), is_centered: true)
      == rect(left, bottom, left + 4, bottom + 2)
  }
}
