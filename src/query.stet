// The conditions that a user can put on a rectangle.
import ./geometry { Point, Rect, read_number, round_up }

// A proportion in lowest terms, which is also the smallest rectangle that has it.
pub type Ratio { pub readonly width: Int, pub readonly height: Int } where width > 0 and height > 0

pub fn Ratio.new(width: Int, height: Int) -> Ratio {
  require width > 0, height > 0

  common = width.gcd(height)
  Ratio { width: width / common, height: height / common }
}

pub Ratio is Shown {
  fn text(self) -> Text { "{@width}:{@height}" }
}

pub Ratio is FromText {
  misfit = "must be WIDTH:HEIGHT, each above 0 and up to a billion, with at most 6 decimal places"

  fn read(text: Str) -> Ratio? {
    (before, after) = text.cut(':')
    (width, height) = (try read_number(before), try read_number(try after))
    if width > 0 and height > 0 { Ratio(width, height) } else { none }
  }
}

pub data Query { include: Point? = none, ratio: Ratio? = none }

// The best rectangle in a space that meets the conditions, if any does.
pub fn Query.fit(self, space: Rect) -> Rect? {
  if @include is some(point) and not space.includes(point) { return none }
  ratio = @ratio else return space

  scale = min(space.width() / ratio.width, space.height() / ratio.height)
  if scale == 0 { return none }
  (width, height) = (scale * ratio.width, scale * ratio.height)

  // It sits in the space's bottom left corner, unless it has to move to reach the point.
  var left = space.left, bottom = space.bottom
  if @include is some(point) {
    left = max(left, round_up(point.x) - width)
    bottom = max(bottom, round_up(point.y) - height)
  }

  Rect { left, bottom, right: left + width, top: bottom + height }
}
