import ./samples { point, rect }

test "a ratio is read in lowest terms" {
  expect ["16:9", "1920:1080", "1.5:1", "2.35:1"].map(
    text => "{Ratio.read(text) else panic("a ratio")}"
  ) == ["16:9", "16:9", "3:2", "47:20"]
  expect Ratio.read(each("", "2", "2:", "0:1", "1:0", "-2:-1", "1:2:3", "2x1")) is none
}

test "a fit has the exact proportion, and isn't turned on its side" {
  query = Query { ratio: Ratio(3, 2) }
  expect query.fit(rect(1, 1, 9, 9)) == rect(1, 1, 7, 5)
  expect query.fit(rect(0, 0, 2, 3)) is none
}

test "a fit moves no further than it must to include the point" {
  for (place, left, bottom) in [("1,1", -2, 0), ("2,4", -2, 0), ("2.1,0", -1, 0), ("9,4", 5, 0)] {
    query = Query { ratio: Ratio(1, 1), include: point(place) }
    expect query.fit(rect(-2, 0, 9, 4)) == rect(left, bottom, left + 4, bottom + 4)
  }

  expect Query { ratio: Ratio(1, 1), include: point("1,6.5") }.fit(rect(0, 0, 2, 9))
    == rect(0, 5, 2, 7)
}
