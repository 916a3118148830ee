test read_number {
  "12"            => 12_000_000
  "-0.25"         => -250_000
  "0.000001"      => 1
  "1000000000"    => 1_000_000_000_000_000
  "0.0000001"     => none
  "-1000000000.5" => none
  "1e3"           => 1_000_000_000
  ""              => none
}

type Digit = Int where 1 <= it <= 9

test "a number is read exactly, and a seventh decimal place is refused" (
  units: Millionths,
  digit: Digit,
) {
  sign = if units < 0 { "-" } else { "" }
  text = "{sign}{units.abs() / 1_000_000}.{(units.abs() % 1_000_000).zero_pad(6)}"
  expect read_number(text) == units
  expect read_number("{text}0") == units
  expect read_number("{text}{digit}") is none
}

test "a point is two numbers and a comma" {
  expect Point.read("3,-4.5") == Point { x: 3_000_000, y: -4_500_000 }
  expect Point.read(each("3", "3,", ",4", "3,4,5", "3, 4", "a,b")) is none
}

test "a point reads back from its text" (point: Point) { expect Point.read("{point}") == point }

test "rounding goes the same way on both sides of 0" {
  expect [-1_500_000, -1_000_000, 1, 2_000_000].map(n => round_down(n)) == [-2, -1, 0, 2]
  expect [-1_500_000, -1_000_000, 1, 2_000_000].map(n => round_up(n)) == [-1, -1, 1, 2]
}

const sample = Rect { left: -1, bottom: 2, right: 3, top: 5 }

test "a rectangle includes its edges, and nothing past them" {
  expect sample.includes(Point { x: -1_000_000, y: 2_000_000 })
  expect sample.includes(Point { x: 3_000_000, y: 5_000_000 })
  expect not sample.includes(Point { x: each(-1_000_001, 3_000_001), y: 3_000_000 })
  expect not sample.includes(Point { x: 0, y: each(1_999_999, 5_000_001) })
}

test "a strip lies along the whole of its side" {
  expect sample.strip_beyond(:left) == Rect { left: -2, bottom: 2, right: -1, top: 5 }
  expect sample.strip_beyond(:right) == Rect { left: 3, bottom: 2, right: 4, top: 5 }
  expect sample.strip_beyond(:bottom) == Rect { left: -1, bottom: 1, right: 3, top: 2 }
  expect sample.strip_beyond(:top) == Rect { left: -1, bottom: 5, right: 3, top: 6 }
}
