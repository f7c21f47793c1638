// What it means to be in an area, for any outline, however concave or tangled. The code looks due
// east from a point, while this walks to it from any direction. It shares none of the code's
// helpers, so that a slip in one of those can't be in both.
part of area

// A point is inside if it's on the outline, or if a straight walk to it from beyond the area
// crosses the outline more often one way than the other. It makes no difference where that starts.
pub proof fn a_walk_from_outside_agrees(corners: [Point], point: Point, start: Place) {
  require is_beyond(corners, start)

  claim encloses(corners, point)
    == (is_on_outline(corners, point.place()) or net_crossings(corners, start, point.place()) != 0)

  nothing_winds_beyond(corners, start)
  if not is_on_outline(corners, point.place()) {
    walking_changes_winding(corners, start, point.place(), corners.size)
  }
}

// No home is shut out while its neighbor is let in, unless the buyer drew a line between them.
pub proof fn only_an_edge_parts_neighbors(corners: [Point], home: Point, neighbor: Point) {
  require not is_on_outline(corners, home.place()), not is_on_outline(corners, neighbor.place())
  require every i in 0..corners.size {
    steps_over(corner_at(corners, i - 1), corner_at(corners, i), home.place(), neighbor.place())
      == 0
  }

  claim encloses(corners, home) == encloses(corners, neighbor)

  walking_changes_winding(corners, home.place(), neighbor.place(), corners.size)
}

// A point with no limits, so that a walk can start beyond an area that fills the map.
pub spec data Place { lat: Int, lng: Int }

spec fn Point.place(self) -> Place { Place { lat: @lat, lng: @lng } }

// Corner -1 is the last, so edge i always runs from corner i - 1 to corner i.
spec fn corner_at(corners: [Point], i: Int) -> Place {
  point = corners.get(if i < 0 { corners.size + i } else { i }) else return Place { lat: 0, lng: 0 }
  point.place()
}

spec fn is_beyond(corners: [Point], at: Place) -> Bool {
  every each in corners { at.lat < each.lat }
    or every each in corners { at.lat > each.lat }
    or every each in corners { at.lng < each.lng }
    or every each in corners { at.lng > each.lng }
}

spec fn is_on_outline(corners: [Point], at: Place) -> Bool {
  any i in 0..corners.size {
    touches(corner_at(corners, i - 1), corner_at(corners, i), at)
  }
}

spec fn net_crossings(corners: [Point], start: Place, end: Place) -> Int {
  range_list(0, corners.size)
    .sum(i => steps_over(corner_at(corners, i - 1), corner_at(corners, i), start, end))
}

// In line with the edge from `a` to `b`, and not past either end.
spec fn touches(a: Place, b: Place, at: Place) -> Bool {
  turn(a, b, at) == 0
    and (a.lat <= at.lat <= b.lat or b.lat <= at.lat <= a.lat)
    and (a.lng <= at.lng <= b.lng or b.lng <= at.lng <= a.lng)
}

// 1 if the walk crosses the edge from its right to its left, -1 the other way, and otherwise 0. A
// corner that's in the walker's path counts as just to their right.
spec fn steps_over(a: Place, b: Place, start: Place, end: Place) -> Int {
  if (turn(start, end, a) > 0) == (turn(start, end, b) > 0) { return 0 }
  if turn(a, b, start) < 0 and turn(a, b, end) > 0 { return 1 }
  if turn(a, b, start) > 0 and turn(a, b, end) < 0 { return -1 }
  0
}

// Twice the triangle's size, by the shoelace formula. It's positive if `c` is to the left of the
// line from `a` to `b`, and negative to its right.
spec fn turn(a: Place, b: Place, c: Place) -> Int {
  opaque
  a.lng * (b.lat - c.lat) + b.lng * (c.lat - a.lat) + c.lng * (a.lat - b.lat)
}
