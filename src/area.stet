// Points on the map, and the areas that buyers draw. Coordinates are kept as whole millionths of a
// degree, which is about 11 cm, so the geometry is exact.
part area_meaning, proofs/area

import json { Json }
import sql { Row }

const per_degree = 1_000_000

pub type Latitude = Int where -90 * per_degree <= it <= 90 * per_degree
pub type Longitude = Int where -180 * per_degree <= it <= 180 * per_degree

pub data Point { lat: Latitude, lng: Longitude }

// An edge is a straight line in latitude and longitude, and the last corner is joined to the first.
pub type Area = List<Point>
  where is_outline(it),
    "must have 3 to 200 corners that aren't all in line, and no edge across the 180th meridian"

const max_corners = 200

fn is_outline(corners: [Point]) -> Bool {
  if not (3 <= corners.size <= max_corners) { return false }
  first = corners[0]
  second = corners.first_where(corner => corner != first) else return false
  if corners.all(corner => side_of_line(first, second, corner) == 0) { return false }

  // Such an edge would be taken the long way round the world, which isn't what its buyer drew.
  var from = corners[corners.size - 1]
  for to in corners {
    if (to.lng - from.lng).abs() > 180 * per_degree { return false }
    from = to
  }

  true
}

// Whether the point is on the outline or enclosed by it. Where an outline loops over itself, as one
// that's drawn by hand may, the overlap is inside too, unless the loops go opposite ways.
// area_meaning.stet says exactly what that means.
pub fn encloses(corners: [Point], point: Point) -> Bool {
  claim if result { bounds(corners).has(point) } by {
    if not corners.is_empty() and not bounds(corners).has(point) {
      nothing_winds_beyond(corners, point.place())
    }
  }

  claim result
    == (is_on_outline(corners, point.place())
      or winding_after(corners, point.place(), corners.size) != 0)

  last = corners.last() else return false
  var from = last, winding = 0
  for i, to in corners {
    invariant from.place() == corner_at(corners, i - 1)

    // The edges so far have been counted.
    invariant winding == winding_after(corners, point.place(), i)

    // The point is on none of them.
    invariant every j in 0..i {
      not touches(corner_at(corners, j - 1), corner_at(corners, j), point.place())
    }

    proof code_agrees_on_edge(from, to, point)
    if is_on_edge(from, to, point) { return true }
    winding += crossing(from, to, point)
    from = to
  }

  winding != 0
}

// Positive if the point is to the left of the line, negative to its right, and 0 if it's on it.
fn side_of_line(from: Point, to: Point, point: Point) -> Int {
  (to.lng - from.lng) * (point.lat - from.lat) - (to.lat - from.lat) * (point.lng - from.lng)
}

fn is_on_edge(from: Point, to: Point, point: Point) -> Bool {
  min(from.lat, to.lat) <= point.lat <= max(from.lat, to.lat)
    and min(from.lng, to.lng) <= point.lng <= max(from.lng, to.lng)
    and side_of_line(from, to, point) == 0
}

// 1 if the edge passes east of the point going north, -1 going south, and otherwise 0. A corner
// that's level with the point counts as south of it, so that its two edges don't both count.
fn crossing(from: Point, to: Point, point: Point) -> Int {
  if from.lat <= point.lat < to.lat and side_of_line(from, to, point) > 0 { return 1 }
  if to.lat <= point.lat < from.lat and side_of_line(from, to, point) < 0 { return -1 }
  0
}

// ## Bounds

data Bounds { south: Latitude, north: Latitude, west: Longitude, east: Longitude }

fn Bounds.has(self, point: Point) -> Bool {
  @south <= point.lat <= @north and @west <= point.lng <= @east
}

// The smallest box that has all of the corners.
fn bounds(corners: [Point]) -> Bounds {
  require not corners.is_empty()
  claim every corner in corners { result.has(corner) }

  first = corners[0]
  var box = Bounds { south: first.lat, north: first.lat, west: first.lng, east: first.lng }
  for corner in corners {
    box = Bounds {
      south: min(box.south, corner.lat),
      north: max(box.north, corner.lat),
      west: min(box.west, corner.lng),
      east: max(box.east, corner.lng),
    }
  }

  box
}

// ## Points in JSON and in SQL

// A map sends more digits than are kept, so a point is read as floats and rounded.
pub data Degrees is Json, Row { lat: F64, lng: F64 }

pub fn Point.degrees(self) -> Degrees {
  Degrees { lat: F64(@lat) / F64(per_degree), lng: F64(@lng) / F64(per_degree) }
}

pub Point is StandIn {
  As = Degrees
  rejection = "must have a lat from -90 to 90 and a lng from -180 to 180"

  fn stand_in(self) -> Degrees { @degrees() }

  fn from_stand_in(take value: Degrees) -> Point? {
    Point {
      lat: try Latitude.of(try millionths(value.lat)),
      lng: try Longitude.of(try millionths(value.lng)),
    }
  }
}

fn millionths(degrees: F64) -> Int? { (degrees * F64(per_degree)).round().to_int() }

// Storing a point and reading it back never moves it, so a home stays on the edge that it was on.
pub proof fn a_point_survives_floats(point: Point) {
  claim millionths(point.degrees().lat) == point.lat
  claim millionths(point.degrees().lng) == point.lng
  claim Point.from_stand_in(point.stand_in()) == point
}

// The database looks an area up by this, and compares it with a home's `degrees`.
pub data LookupBox { low: Degrees, high: Degrees }

pub spec fn LookupBox.has(self, at: Degrees) -> Bool {
  @low.lat <= at.lat <= @high.lat and @low.lng <= at.lng <= @high.lng
}

pub fn lookup_box(corners: [Point]) -> LookupBox {
  require not corners.is_empty()

  // The lookup misses no home, even after rounding to floats.
  claim every point: Point {
    if encloses(corners, point) { result.has(point.degrees()) }
  }

  box = bounds(corners)
  LookupBox {
    low: Point { lat: box.south, lng: box.west }.degrees(),
    high: Point { lat: box.north, lng: box.east }.degrees(),
  }
}
