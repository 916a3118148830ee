// The conditions that a user can put on a rectangle.
part proofs/query

import ./geometry { Point, Rect, read_number, round_down, round_up }

// A proportion in lowest terms, which is also the smallest rectangle that has it.
pub type Ratio { pub readonly width: Int, pub readonly height: Int } where width > 0 and height > 0
  claim are_coprime(@width, @height)

spec fn are_coprime(a: Int, b: Int) -> Bool {
  every divisor in 2..min(a, b) + 1 { a % divisor != 0 or b % divisor != 0 }
}

pub fn Ratio.new(width: Int, height: Int) -> Ratio {
  require width > 0, height > 0
  claim result.width * height == result.height * width

  common = width.gcd(height)
  proof reduced_is_coprime(width, height, common)
  Ratio { width: width / common, height: height / common }
}

// Whether its multiples are so far apart that one may fall well short of a space.
pub fn Ratio.is_coarse(self) -> Bool { min(@width, @height) > 10 }

pub Ratio is Shown {
  fn text(self) -> Text { "{@width}:{@height}" }
}

pub Ratio is FromText {
  misfit = "must be WIDTH:HEIGHT, each above 0 and up to a billion, with at most 6 decimal places"

  fn read(text: Str) -> Ratio? {
    (before, after) = text.cut(':')
    (width, height) = (try read_number(before), try read_number(try after))
    if width > 0 and height > 0 { Ratio(width, height) } else { none }
  }
}

type Length = Int where 1 <= it <= 20_000

pub data Dimensions { width: Length, height: Length }

pub Dimensions is Shown {
  fn text(self) -> Text { "{@width} x {@height}" }
}

fn read_length(text: Str) -> Length? { Length.of(try text.parse_digits(10)) }

pub Dimensions is FromText {
  misfit = "must be WIDTHxHEIGHT, as in 113x172, each a whole number from 1 to 20,000"

  fn read(text: Str) -> Dimensions? {
    (width, height) = text.cut('x')
    Dimensions { width: try read_length(width), height: try read_length(try height) }
  }
}

// Which rectangles are allowed, among those that are clear.
pub data Query {
  include: Point? = none,
  ratio: Ratio? = none,
  min_size: Dimensions? = none,
  size: Dimensions? = none,
} where size is none or (ratio is none and min_size is none)

pub fn Query.without_point(self) -> Query { Query { ..self, include: none } }

pub spec fn Query.allows(self, rect: Rect) -> Bool {
  (@include is not some(point) or rect.holds_point(point)) and @allows_size(rect)
}

pub spec fn Query.allows_size(self, rect: Rect) -> Bool {
  (width, height) = (rect.right - rect.left, rect.top - rect.bottom)
  (@ratio is not some(ratio) or width * ratio.height == height * ratio.width)
    and (@min_size is not some(least) or (width >= least.width and height >= least.height))
    and (@size is not some(exact) or (width == exact.width and height == exact.height))
}

pub spec fn Query.fits_in(self, space: Rect) -> Bool {
  any rect: Rect { space.holds(rect) and @allows(rect) }
}

// Which of two rectangles a space should give. When centering, being nearer its middle counts for
// less than being larger, and for more than being lower or further left.
spec fn is_preferred(rect: Rect, other: Rect, space: Rect, is_centered: Bool) -> Bool {
  if not is_centered or rect.cell_count() != other.cell_count() { return rect.beats(other) }
  rect.is_as_central_as(other, space)
    and (rect.beats(other) or not other.is_as_central_as(rect, space))
}

// Whether `first` may start a list, given a rival that's clear and allowed. Centering may move it
// above or to the right of a rival, but never makes it smaller.
pub spec fn may_lead(first: Rect, rival: Rect, is_centered: Bool) -> Bool {
  if is_centered { return first.cell_count() >= rival.cell_count() }
  first == rival or first.beats(rival)
}

// Whether `rect` is in the space, meets the conditions, and is preferred to any other that does.
pub spec fn Query.is_best_in(self, space: Rect, rect: Rect, is_centered: Bool) -> Bool {
  space.holds(rect) and @allows(rect) and every other: Rect {
    if space.holds(other) and @allows(other) {
      other == rect or is_preferred(rect, other, space, is_centered)
    }
  }
}

// The greatest width and height that fit in a space, at the size or proportion that's asked for.
fn Query.largest_in(self, space: Rect) -> (Int, Int)? {
  if @size is some(size) {
    if size.width > space.width() or size.height > space.height() { return none }
    return (size.width, size.height)
  }

  ratio = @ratio else return (space.width(), space.height())
  scale = min(space.width() / ratio.width, space.height() / ratio.height)
  proof scale_is_largest(ratio, space, scale)
  if scale == 0 { none } else { (scale * ratio.width, scale * ratio.height) }
}

// The best rectangle in a space that meets the conditions, if any does. It's inlined because a
// search calls it for each of many millions of spaces.
pub inline fn Query.fit(self, space: Rect, is_centered: Bool = false) -> Rect? {
  claim if result is some(rect) { @is_best_in(space, rect, is_centered) }
  claim if result is none {
    every other: Rect { not (space.holds(other) and @allows(other)) }
  }

  if @include is some(point) and not space.includes(point) { return none }
  (width, height) = try @largest_in(space)
  if @min_size is some(least) and (width < least.width or height < least.height) { return none }

  // It sits in the space's bottom left corner or its middle, unless it has to move to reach the
  // point. An odd spare cell is left over on the right, or at the top.
  var left = space.left, bottom = space.bottom
  if is_centered {
    left += (space.width() - width) / 2
    bottom += (space.height() - height) / 2
    if @include is some(point) {
      left = min(left, round_down(point.x))
      bottom = min(bottom, round_down(point.y))
    }
  }

  if @include is some(point) {
    left = max(left, round_up(point.x) - width)
    bottom = max(bottom, round_up(point.y) - height)
  }

  Rect { left, bottom, right: left + width, top: bottom + height }
}
