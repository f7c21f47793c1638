import math { pi }
import random

fn at(lng: Longitude, lat: Latitude) -> Point { Point { lat, lng } }

fn outline(corners: [(Longitude, Latitude)]) -> List<Point> {
  corners.map(((lng, lat)) => at(lng, lat))
}

// Draws the points from (0, 0) to (6, 4), with north at the top and # for those that are enclosed.
fn picture(corners: [(Longitude, Latitude)]) -> Text {
  var rows = List<Text>()
  for lat in reverse 0..5 {
    var row = ""
    for lng in 0..7 {
      row.add(if encloses(outline(corners), at(lng, lat)) { "#" } else { "." })
    }

    rows.push(row)
  }

  rows.join("\n")
}

test "a diamond has its edges, and nothing else that's level with a corner" {
  expect picture([(3, 0), (5, 2), (3, 4), (1, 2)]) == """
    ...#...
    ..###..
    .#####.
    ..###..
    ...#...
    """
}

test "a notch is outside, and the first corner may be repeated at the end" {
  expect picture([(0, 0), (6, 0), (6, 4), (5, 4), (5, 1), (1, 1), (1, 4), (0, 4), (0, 0)]) == """
    ##...##
    ##...##
    ##...##
    #######
    #######
    """
}

test "both halves of a figure of eight are inside" {
  expect picture([(1, 0), (5, 4), (5, 0), (1, 4)]) == """
    .#...#.
    .##.##.
    .#####.
    .##.##.
    .#...#.
    """
}

test "what an outline goes round twice is inside" {
  square = outline([(0, 0), (4, 0), (4, 4), (0, 4)])
  expect encloses(square + square, at(2, 2))
}

test "what an outline goes round once each way is outside" {
  clockwise_hole = outline([(1, 1), (1, 3), (5, 3), (5, 1), (1, 1)])
  ring = outline([(0, 0), (6, 0), (6, 4), (0, 4), (0, 0)]) + clockwise_hole
  expect encloses(ring, at(3, 1)) and not encloses(ring, at(3, 2))
}

test "a comb with the most corners allowed has its teeth, and none of the gaps" {
  // Tooth n runs from x = 4n to 4n + 2, and the spine from y = 0 to 2.
  var comb = outline([(0, 0)])
  for n in 0..50 {
    (west, east) = (4 * n, 4 * n + 2)
    comb += outline([(west, 2), (west, 4 + n), (east, 4 + n), (east, if n == 49 { 0 } else { 2 })])
  }

  comb.remove(1)
  expect comb.size == max_corners and is_outline(comb)
  for x in -1..=199 {
    for y in -1..=54 {
      height = if x % 4 == 3 { 2 } else { 4 + x / 4 }
      is_in = 0 <= x <= 198 and 0 <= y <= height
      expect encloses(comb, at(x, y)) == is_in
      expect encloses(comb.map(corner => at(corner.lat, corner.lng)), at(y, x)) == is_in
    }
  }
}

test "the geometry is exact at the ends of the world" {
  half =
    outline([(-180_000_000, -90_000_000), (180_000_000, -90_000_000), (180_000_000, 90_000_000)])
  expect encloses(half, at(2, 1)) and not encloses(half, at(1, 1))
}

// On a small grid, points often fall on edges and level with corners.
type Small = Int where -4 <= it <= 4
data GridPoint { lng: Small, lat: Small }

fn GridPoint.point(self) -> Point { at(@lng, @lat) }

// Twice the triangle's size, by the shoelace formula.
fn size_of(a: GridPoint, b: GridPoint, c: GridPoint) -> Int {
  (a.lng * (b.lat - c.lat) + b.lng * (c.lat - a.lat) + c.lng * (a.lat - b.lat)).abs()
}

test "a triangle encloses just the points that split it into three" (
  a: GridPoint,
  b: GridPoint,
  c: GridPoint,
) {
  corners = [a.point(), b.point(), c.point()]
  expect is_outline(corners) == (size_of(a, b, c) > 0)
  if not is_outline(corners) { return }
  for lng in -4..=4 {
    for lat in -4..=4 {
      p = GridPoint { lng, lat }
      parts = size_of(p, b, c) + size_of(a, p, c) + size_of(a, b, p)
      expect encloses(corners, p.point()) == (parts == size_of(a, b, c))
    }
  }
}

// Someone at the point watches the pen go round. They're inside if they have to turn right round.
fn is_circled(corners: [Point], point: Point) -> Bool {
  var angle = 0.0
  for i, from in corners {
    to = corners[(i + 1) % corners.size]
    (x1, y1) = (from.lng - point.lng, from.lat - point.lat)
    (x2, y2) = (to.lng - point.lng, to.lat - point.lat)
    (sine, cosine) = (x1 * y2 - y1 * x2, x1 * x2 + y1 * y2)
    if sine == 0 and cosine <= 0 { return true }  // The pen goes through them.
    angle += F64(sine).atan2(F64(cosine))
  }

  angle.abs() > pi
}

type CornerCount = Int where 3 <= it <= max_corners

test "a scribble of any size encloses just the points that it circles" (
  seed: u32,
  count: CornerCount,
) {
  var rng = random.new(seed)

  // The corners are on a grid. The points are on it, between its lines, and a hair to either side.
  half_step = [1, 37, 4_000_000][rng.below(3)]
  corners = List.filled_by(count, _ => {
    at((rng.below(21) - 10) * 2 * half_step, (rng.below(21) - 10) * 2 * half_step)
  })

  for _ in 0..100 {
    point =
      at((rng.below(43) - 21) * half_step + rng.below(3) - 1, (rng.below(43) - 21) * half_step)
    expect encloses(corners, point) == is_circled(corners, point)
  }
}

test "an outline may be drawn either way round, from any corner" (
  drawn: List<GridPoint>,
  p: GridPoint,
) {
  corners = drawn.map(corner => corner.point())
  is_enclosed = encloses(corners, p.point())
  expect encloses(corners.reversed(), p.point()) == is_enclosed
  for start in 0..corners.size {
    expect encloses(copy corners[start..] + copy corners[..start], p.point()) == is_enclosed
  }
}

expect bounds(outline([(1, 9), (-2, 3), (5, 4)]))
  == Bounds { south: 3, north: 9, west: -2, east: 5 }

expect not is_outline([])
expect not is_outline(outline([(0, 0), (1, 1)]))
expect not is_outline(outline([(0, 0), (0, 0), (1, 1), (5, 5)]))
expect not is_outline(outline([(179_000_000, 0), (-179_000_000, 0), (179_000_000, 5)]))
expect is_outline(List.filled(198, at(0, 0)) + outline([(1, 0), (0, 1)]))
expect not is_outline(List.filled(199, at(0, 0)) + outline([(1, 0), (0, 1)]))

expect json.decode<Point>(`{"lat":51.50735091234,"lng":-0.1277583}`) == at(-127_758, 51_507_351)
expect json.try_decode<Point>(`{"lat":90.1,"lng":0}`) is none
expect json.try_decode<Point>(`{"lat":0,"lng":1e300}`) is none

test "a point reads back as it was written" (point: Point) {
  expect json.decode<Point>(json.encode(point)) == point
}
