import ./samples { outline }

table SelfContact | corners: Str {
  bow_tie         | "0,0 4,4 4,0 0,4"
  flat            | "0,0 2,2 4,4"
  spike           | "0,0 4,0 8,0 6,0 0,4"
  corner_on_edge  | "0,0 4,0 4,4 2,0 0,4"
  corner_on_top   | "0,4 4,4 4,0 2,4 0,0"
  shared_corner   | "0,0 2,2 4,0 4,4 2,2 0,4"
  twice_around    | "0,0 4,0 0,4 0,0 4,0 0,4"
}

test "an outline may not cross or touch itself" {
  expect outline(each(SelfContact.all).corners) fails :meets_itself(_, _)
}

test "a near miss is no contact, even at the largest coordinates" {
  expect outline("-1e9,-1e9 1e9,1e9 -1e9,1e9 0,0.000001 -1e9,0") succeeds
  expect outline("-1e9,-1e9 1e9,1e9 -1e9,1e9 0,0 -1e9,0") fails :meets_itself(_, _)
}

type Coordinate = Int where 0 <= it <= 4
type Corners = List<(Coordinate, Coordinate)> where 3 <= it.size <= 7

// Solves a + s (b - a) = c + t (d - c) for s and t between 0 and 1, with no code from `meets`.
fn segments_share_a_point(a: Point, b: Point, c: Point, d: Point) -> Bool {
  across = (b.x - a.x) * (d.y - c.y) - (b.y - a.y) * (d.x - c.x)
  s = (c.x - a.x) * (d.y - c.y) - (c.y - a.y) * (d.x - c.x)
  t = (c.x - a.x) * (b.y - a.y) - (c.y - a.y) * (b.x - a.x)
  if across != 0 {
    return [s, t].all(part => 0 <= part * across.sign() <= across.abs())
  }

  along = [c, d].map(p => (p.x - a.x) * (b.x - a.x) + (p.y - a.y) * (b.y - a.y))
  length = (b.x - a.x).pow(2) + (b.y - a.y).pow(2)
  t == 0 and along.any(it => it >= 0) and along.any(it => it <= length)
}

test "just the outlines that meet themselves are refused" (pairs: Corners) {
  corners = pairs.map(((x, y)) => Point { x, y })
  n = corners.size
  var is_simple = true
  for i, a in corners {
    b = corners[(i + 1) % n]
    if a == b { return }  // Repeats have a test of their own.

    c = corners[(i + 2) % n]
    is_straight = (b.x - a.x) * (c.y - b.y) == (b.y - a.y) * (c.x - b.x)
    if is_straight and (b.x - a.x) * (c.x - b.x) + (b.y - a.y) * (c.y - b.y) < 0 {
      is_simple = false
    }

    for j in i + 2..i + n - 1 {
      if segments_share_a_point(a, b, corners[j % n], corners[(j + 1) % n]) { is_simple = false }
    }
  }

  if is_simple { expect Polygon(corners) succeeds } else { expect Polygon(corners) fails _ }
}

type Slope = Int where -9 <= it <= 9
type Pieces = Int where 1 <= it <= 5
type Length = Int where 2 <= it <= 40

// Otherwise the check would compare nearly every pair of edges.
test "a stretch of a comb has few edges near it, wherever it starts and whichever way it runs" (
  slant: (Slope, Slope),
  pieces: Pieces,
  first: u8,
  length: Length,
  is_reversed: Bool,
) {
  (run, rise) = if slant == (0, 0) { (1, 0) } else { (Int(slant.0), Int(slant.1)) }

  // Each side of a tooth is 60,000 long, in several pieces, and the next side is 1 further along.
  var corners = List<Point>()
  for side in 0..600 {
    for piece in 0..=pieces {
      depth = 60_000 / pieces * if side % 2 == 0 { piece } else { pieces - piece }
      corners.push(Point { x: side * run - depth * rise, y: side * rise + depth * run })
    }
  }

  if is_reversed { corners.reverse() }
  edges = List.filled_by(corners.size - 1, index => edge_at(corners, index))
  stretch = edges[first..first + length]
  (bounds, band) = (bounds_of(stretch), band_of(stretch))
  expect edges.count(edge => bounds.is_near(edge) and band.is_near(edge)) <= 4 * (length + pieces)
}
