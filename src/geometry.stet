// Points and upright rectangles. All arithmetic is exact, and y grows upward.

// A plan's numbers have up to six decimal places, and are kept as counts of millionths.
type Written = Decimal(6)
pub const cell_size = 1_000_000

// Up to a billion cells either side of 0, so that a product of two differences fits in an i128.
pub type Millionths = Int where -1_000_000_000 * cell_size <= it <= 1_000_000_000 * cell_size

pub data Point { x: Millionths, y: Millionths }

// A rectangle with whole-number corners. The cell at x,y is the one from x,y to x + 1,y + 1.
pub data Rect { left: Int, bottom: Int, right: Int, top: Int } where left < right and bottom < top

pub type Side = left | right | bottom | top

// A margin or a gap, in cells. It's measured along the axes.
pub type Distance = Int where 0 <= it <= 20_000, "must be from 0 to 20,000"

pub fn read_number(text: Str) -> Millionths? { Millionths.of((try Written.read(text)).units) }

fn number_text(number: Millionths) -> Text { Written.units(number).text().without_trailing_zeros() }

pub Point is Shown {
  fn text(self) -> Text { "{number_text(@x)},{number_text(@y)}" }
}

pub const point_rule = "must be X,Y, each with at most 6 decimal places and within a billion of 0"

pub Point is FromText {
  misfit = point_rule

  fn read(text: Str) -> Point? {
    (x, y) = text.cut(',')
    Point { x: try read_number(x), y: try read_number(try y) }
  }
}

// The nearest grid line at or below a coordinate.
pub fn round_down(coordinate: Millionths) -> Int { coordinate.floor_div(cell_size) }

// The nearest grid line at or above a coordinate.
pub fn round_up(coordinate: Millionths) -> Int { coordinate.ceil_div(cell_size) }

pub fn Rect.width(self) -> Int { @right - @left }
pub fn Rect.height(self) -> Int { @top - @bottom }
pub fn Rect.area(self) -> Int { @width() * @height() }

// A rectangle includes its own edges.
pub fn Rect.includes(self, point: Point) -> Bool {
  @left * cell_size <= point.x <= @right * cell_size
    and @bottom * cell_size <= point.y <= @top * cell_size
}

pub fn Rect.contains(self, inner: Rect) -> Bool {
  @left <= inner.left and inner.right <= @right and @bottom <= inner.bottom and inner.top <= @top
}

// Whether they share a cell.
pub fn Rect.overlaps(self, other: Rect) -> Bool {
  @left < other.right and other.left < @right and @bottom < other.top and other.bottom < @top
}

// Whether they share so much as a corner.
pub fn Rect.touches(self, other: Rect) -> Bool {
  @left <= other.right and other.left <= @right and @bottom <= other.top and other.bottom <= @top
}

// The smallest rectangle that holds both.
pub fn Rect.box_with(self, other: Rect) -> Rect {
  Rect {
    left: min(@left, other.left),
    bottom: min(@bottom, other.bottom),
    right: max(@right, other.right),
    top: max(@top, other.top),
  }
}

// The cells that the rectangle would gain if one side moved out by a step.
pub fn Rect.strip_beyond(self, side: Side) -> Rect {
  match side {
    :left => Rect { ..self, left: @left - 1, right: @left }
    :right => Rect { ..self, left: @right, right: @right + 1 }
    :bottom => Rect { ..self, bottom: @bottom - 1, top: @bottom }
    :top => Rect { ..self, bottom: @top, top: @top + 1 }
  }
}

// The rectangle with all four sides moved out.
pub fn Rect.padded(self, distance: Distance) -> Rect {
  claim @pads_to(result, distance)

  Rect {
    left: @left - distance,
    bottom: @bottom - distance,
    right: @right + distance,
    top: @top + distance,
  }
}

// The rectangle with all four sides moved in, if that leaves anything.
pub fn Rect.inset(self, distance: Distance) -> Rect? {
  if min(@width(), @height()) <= 2 * distance { return none }
  Rect {
    left: @left + distance,
    bottom: @bottom + distance,
    right: @right - distance,
    top: @top - distance,
  }
}

// Whether moving all four sides out by `distance` gives `outer`.
pub spec fn Rect.pads_to(self, outer: Rect, distance: Int) -> Bool {
  outer.left == @left - distance
    and outer.bottom == @bottom - distance
    and outer.right == @right + distance
    and outer.top == @top + distance
}

// Whether they're at least `gap` apart from left to right, or from bottom to top.
pub spec fn Rect.is_apart_from(self, other: Rect, gap: Int) -> Bool {
  @right + gap <= other.left
    or other.right + gap <= @left
    or @top + gap <= other.bottom
    or other.top + gap <= @bottom
}

pub spec fn Rect.holds(self, inner: Rect) -> Bool {
  @left <= inner.left and inner.right <= @right and @bottom <= inner.bottom and inner.top <= @top
}

pub spec fn Rect.holds_point(self, point: Point) -> Bool {
  @left * 1_000_000 <= point.x <= @right * 1_000_000
    and @bottom * 1_000_000 <= point.y <= @top * 1_000_000
}

// A place that's x / scale and y / scale millionths from 0. Unlike a Point, it can be any fraction,
// however fine or far away, so no sliver is too thin to have one.
pub spec data Spot { x: Int, y: Int, scale: Int } where scale > 0

pub spec fn Spot.is_at(self, point: Point) -> Bool {
  @x == point.x * @scale and @y == point.y * @scale
}

pub spec fn Rect.has_within(self, spot: Spot) -> Bool {
  @left * 1_000_000 * spot.scale < spot.x < @right * 1_000_000 * spot.scale
    and @bottom * 1_000_000 * spot.scale < spot.y < @top * 1_000_000 * spot.scale
}

pub spec fn Rect.is_cell(self) -> Bool { @right == @left + 1 and @top == @bottom + 1 }

// Whether moving one side out by a step gives `grown`.
pub spec fn Rect.grows_into(self, grown: Rect, side: Side) -> Bool {
  grown.left == @left - Int(side is :left)
    and grown.right == @right + Int(side is :right)
    and grown.bottom == @bottom - Int(side is :bottom)
    and grown.top == @top + Int(side is :top)
}

// Whether one straight cut makes these two of it, with the left or lower one first.
pub spec fn Rect.splits_into(self, first: Rect, second: Rect) -> Bool {
  (first.left, first.bottom, second.right, second.top) == (@left, @bottom, @right, @top)
    and (((first.top, second.bottom) == (@top, @bottom) and first.right == second.left)
      or ((first.right, second.left) == (@right, @left) and first.top == second.bottom))
}

pub spec fn Rect.cell_count(self) -> Int { (@right - @left) * (@top - @bottom) }

// The order that results have to be in: largest, then lowest, then leftmost, and then widest.
pub spec fn Rect.beats(self, other: Rect) -> Bool {
  if @cell_count() != other.cell_count() { return @cell_count() > other.cell_count() }
  if @bottom != other.bottom { return @bottom < other.bottom }
  if @left != other.left { return @left < other.left }
  @top < other.top
}

// Whether its middle is at least as near the space's as the other's is, along each axis.
pub spec fn Rect.is_as_central_as(self, other: Rect, space: Rect) -> Bool {
  (across, up) = (space.left + space.right, space.bottom + space.top)
  (@left + @right - across).abs() <= (other.left + other.right - across).abs()
    and (@bottom + @top - up).abs() <= (other.bottom + other.top - up).abs()
}
