// Why counting the edges to a point's east agrees with a walk from any direction.
//
// As a point moves, the line east from it sweeps out a strip. An edge that starts or stops passing
// east of the point has either been stepped over, or has one end in that strip. Each corner ends
// one edge and begins the next, so round the whole outline only the steps are left.
part of area

// What `encloses` has counted after this many edges.
spec fn winding_after(corners: [Point], at: Place, edges: Int) -> Int {
  if edges <= 0 { return 0 }
  (a, b) = (corner_at(corners, edges - 2), corner_at(corners, edges - 1))
  winding_after(corners, at, edges - 1) + passes_east(a, b, at, turn(a, b, at))
}

spec fn passes_east(a: Place, b: Place, at: Place, side: Int) -> Int {
  if a.lat <= at.lat < b.lat and side > 0 { return 1 }
  if b.lat <= at.lat < a.lat and side < 0 { return -1 }
  0
}

proof fn code_agrees_on_edge(a: Point, b: Point, point: Point) {
  spec side = turn(a.place(), b.place(), point.place())
  claim is_on_edge(a, b, point) == touches(a.place(), b.place(), point.place())
  claim crossing(a, b, point) == passes_east(a.place(), b.place(), point.place(), side)
}

// ## Round the outline

proof fn nothing_winds_beyond(corners: [Point], at: Place) {
  require is_beyond(corners, at)

  claim not is_on_outline(corners, at)
  claim winding_after(corners, at, corners.size) == 0

  winding_beyond(corners, at, corners.size)
}

// From the west, every edge that passes the point's latitude counts, so they cancel out.
proof fn winding_beyond(corners: [Point], at: Place, edges: Int) {
  require is_beyond(corners, at), 0 <= edges <= corners.size

  claim winding_after(corners, at, edges)
    == if every each in corners { at.lng < each.lng } {
      Int(corner_at(corners, edges - 1).lat > at.lat) - Int(corner_at(corners, -1).lat > at.lat)
    } else {
      0
    }

  if edges > 0 {
    winding_beyond(corners, at, edges - 1)
    side_from_afar(corner_at(corners, edges - 2), corner_at(corners, edges - 1), at)
  }
}

proof fn side_from_afar(a: Place, b: Place, at: Place) {
  spec passes = passes_east(a, b, at, turn(a, b, at))
  claim if at.lng < min(a.lng, b.lng) { passes == Int(b.lat > at.lat) - Int(a.lat > at.lat) }
  claim if at.lng > max(a.lng, b.lng) { passes == 0 }
}

proof fn walking_changes_winding(corners: [Point], start: Place, end: Place, edges: Int) {
  require not is_on_outline(corners, start), not is_on_outline(corners, end)
  require 0 <= edges <= corners.size

  spec first = corner_at(corners, -1)
  spec last = corner_at(corners, edges - 1)
  claim winding_after(corners, end, edges) - winding_after(corners, start, edges)
    == range_list(0, edges)
        .sum(i => steps_over(corner_at(corners, i - 1), corner_at(corners, i), start, end))
      + swept(last, start, end, turn(start, end, last))
      - swept(first, start, end, turn(start, end, first))

  if edges > 0 {
    walking_changes_winding(corners, start, end, edges - 1)
    one_edge_balances(corner_at(corners, edges - 2), last, start, end)
  }
}

// ## One edge

// 0 unless the corner is in the strip. `side` is which side of the walk it's on.
spec fn swept(at: Place, start: Place, end: Place, side: Int) -> Int {
  if start.lat < at.lat <= end.lat and side <= 0 { return -1 }
  if end.lat < at.lat <= start.lat and side > 0 { return 1 }
  if start.lat == at.lat == end.lat and end.lng < at.lng < start.lng { return -1 }
  0
}

// The `turn` of each end of the walk from the edge, and of each end of the edge from the walk. The
// last two lemmas take these as plain numbers, which keeps their products small enough to prove.
spec data Sides { start: Int, end: Int, a: Int, b: Int }

spec fn balances(a: Place, b: Place, start: Place, end: Place, side: Sides) -> Bool {
  is_across = (side.a > 0) != (side.b > 0)
  steps =
    Int(is_across and side.start < 0 < side.end) - Int(is_across and side.end < 0 < side.start)
  passes_east(a, b, end, side.end) - passes_east(a, b, start, side.start)
    == steps + swept(b, start, end, side.b) - swept(a, start, end, side.a)
}

proof fn one_edge_balances(a: Place, b: Place, start: Place, end: Place) {
  require not touches(a, b, start), not touches(a, b, end)

  claim passes_east(a, b, end, turn(a, b, end)) - passes_east(a, b, start, turn(a, b, start))
    == steps_over(a, b, start, end)
      + swept(b, start, end, turn(start, end, b))
      - swept(a, start, end, turn(start, end, a))

  side = Sides {
    start: turn(a, b, start),
    end: turn(a, b, end),
    a: turn(start, end, a),
    b: turn(start, end, b),
  }

  lines_meet(a, b, start, end, end.lat)  // This ties the edge's sides to the walk's.
  turn_of_level_pair(a, b, start)
  if start.lat == end.lat {
    level_walk_balances(a, b, start, end, side)
  } else {
    sloping_walk_balances(a, b, start, end, side)
  }
}

spec fn is_past_an_end(a: Place, b: Place, at: Place) -> Bool {
  not (min(a.lat, b.lat) <= at.lat <= max(a.lat, b.lat))
    or (a.lat == b.lat and not (min(a.lng, b.lng) <= at.lng <= max(a.lng, b.lng)))
}

// The two lines meet at one latitude, whichever of them it's measured along.
proof fn lines_meet(a: Place, b: Place, start: Place, end: Place, lat: Int) {
  claim turn(a, b, end) - turn(a, b, start) == turn(start, end, a) - turn(start, end, b)
  claim turn(a, b, end) * (start.lat - lat) - turn(a, b, start) * (end.lat - lat)
    == turn(start, end, a) * (b.lat - lat) - turn(start, end, b) * (a.lat - lat)
}

proof fn turn_of_level_pair(a: Place, b: Place, c: Place) {
  claim if a.lat == b.lat { turn(a, b, c) == (b.lng - a.lng) * (c.lat - a.lat) }
  claim if a.lat == c.lat { turn(a, b, c) == (b.lat - a.lat) * (a.lng - c.lng) }
  claim if b.lat == c.lat { turn(a, b, c) == (b.lat - a.lat) * (b.lng - c.lng) }
}

proof fn sloping_walk_balances(a: Place, b: Place, start: Place, end: Place, side: Sides) {
  require start.lat != end.lat
  require side.start != 0 or is_past_an_end(a, b, start), side.end != 0 or is_past_an_end(a, b, end)
  require side.end - side.start == side.a - side.b
  require side.start * (start.lat - end.lat)
    == side.a * (b.lat - start.lat) - side.b * (a.lat - start.lat)
  require side.end * (start.lat - end.lat)
    == side.a * (b.lat - end.lat) - side.b * (a.lat - end.lat)
  require side.a * (b.lat - a.lat)
    == side.end * (start.lat - a.lat) - side.start * (end.lat - a.lat)
  require side.b * (b.lat - a.lat)
    == side.end * (start.lat - b.lat) - side.start * (end.lat - b.lat)
  require if a.lat == b.lat and (a.lat == start.lat or a.lat == end.lat) {
    (side.a > 0) == (side.b > 0)
  }

  claim balances(a, b, start, end, side)
}

proof fn level_walk_balances(a: Place, b: Place, start: Place, end: Place, side: Sides) {
  require start.lat == end.lat
  require side.start != 0 or is_past_an_end(a, b, start), side.end != 0 or is_past_an_end(a, b, end)
  require side.end - side.start == side.a - side.b
  require side.a == (end.lng - start.lng) * (a.lat - start.lat)
  require side.b == (end.lng - start.lng) * (b.lat - start.lat)
  require if a.lat == start.lat {
    side.start == (b.lat - a.lat) * (a.lng - start.lng)
      and side.end == (b.lat - a.lat) * (a.lng - end.lng)
  }

  require if b.lat == start.lat {
    side.start == (b.lat - a.lat) * (b.lng - start.lng)
      and side.end == (b.lat - a.lat) * (b.lng - end.lng)
  }

  claim balances(a, b, start, end, side)
}
