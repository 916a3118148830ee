// The conditions that a user can put on a rectangle.
part proofs/query

import ./geometry { Point, Rect, read_number, round_up }

// A proportion in lowest terms, which is also the smallest rectangle that has it.
pub type Ratio { pub readonly width: Int, pub readonly height: Int } where width > 0 and height > 0
  claim are_coprime(@width, @height)

spec fn are_coprime(a: Int, b: Int) -> Bool {
  every divisor in 2..min(a, b) + 1 { a % divisor != 0 or b % divisor != 0 }
}

pub fn Ratio.new(width: Int, height: Int) -> Ratio {
  require width > 0, height > 0
  claim result.width * height == result.height * width

  common = width.gcd(height)
  proof reduced_is_coprime(width, height, common)
  Ratio { width: width / common, height: height / common }
}

pub Ratio is Shown {
  fn text(self) -> Text { "{@width}:{@height}" }
}

pub Ratio is FromText {
  misfit = "must be WIDTH:HEIGHT, each above 0 and up to a billion, with at most 6 decimal places"

  fn read(text: Str) -> Ratio? {
    (before, after) = text.cut(':')
    (width, height) = (try read_number(before), try read_number(try after))
    if width > 0 and height > 0 { Ratio(width, height) } else { none }
  }
}

pub data Query { include: Point? = none, ratio: Ratio? = none }

pub spec fn Query.allows(self, rect: Rect) -> Bool {
  (if @include is some(point) { rect.holds_point(point) } else { true })
    and if @ratio is some(ratio) {
      (rect.right - rect.left) * ratio.height == (rect.top - rect.bottom) * ratio.width
    } else {
      true
    }
}

// Whether `rect` is in the space and meets the conditions, and beats any other that does.
pub spec fn Query.is_best_in(self, space: Rect, rect: Rect) -> Bool {
  space.holds(rect) and @allows(rect) and every other: Rect {
    if space.holds(other) and @allows(other) { other == rect or rect.beats(other) }
  }
}

// The best rectangle in a space that meets the conditions, if any does.
pub fn Query.fit(self, space: Rect) -> Rect? {
  claim if result is some(rect) { @is_best_in(space, rect) }
  claim if result is none {
    every other: Rect { not (space.holds(other) and @allows(other)) }
  }

  if @include is some(point) and not space.includes(point) { return none }
  ratio = @ratio else return space

  scale = min(space.width() / ratio.width, space.height() / ratio.height)
  proof scale_is_largest(ratio, space, scale)
  if scale == 0 { return none }
  (width, height) = (scale * ratio.width, scale * ratio.height)

  // It sits in the space's bottom left corner, unless it has to move to reach the point.
  var left = space.left, bottom = space.bottom
  if @include is some(point) {
    left = max(left, round_up(point.x) - width)
    bottom = max(bottom, round_up(point.y) - height)
  }

  Rect { left, bottom, right: left + width, top: bottom + height }
}
