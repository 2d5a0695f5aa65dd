// Plain geometry, with which tests judge what was drawn. The program places its labels another way.
import ./svg { Area }

// Positive if `place` is on one side of the line from a to b, and negative if it's on the other.
fn side(a: (F64, F64), b: (F64, F64), place: (F64, F64)) -> F64 {
  (b.0 - a.0) * (place.1 - a.1) - (b.1 - a.1) * (place.0 - a.0)
}

fn edge_meets(a: (F64, F64), b: (F64, F64), area: Area) -> Bool {
  if max(a.0, b.0) < area.left or min(a.0, b.0) > area.right() { return false }
  if max(a.1, b.1) < area.top or min(a.1, b.1) > area.bottom() { return false }
  sides =
    [area.left, area.right()].flat_map(x => [area.top, area.bottom()].map(y => side(a, b, (x, y))))
  sides.any(one => one <= 0.0) and sides.any(one => one >= 0.0)
}

pub fn passes_through(line: [(F64, F64)], area: Area) -> Bool {
  for i in 1..line.size {
    if edge_meets(line[i - 1], line[i], area) { return true }
  }

  false
}

// A line ends at an area if one of its ends is within `slack` of it. This returns the other end.
pub fn far_end(line: [(F64, F64)], area: Area, slack: F64) -> (F64, F64)? {
  if distance(line[0], area) <= slack { return line[1] }
  if distance(line[1], area) <= slack { line[0] } else { none }
}

// In a straight line, to the area's nearest edge.
pub fn distance(place: (F64, F64), area: Area) -> F64 {
  (place.0 - place.0.clamp(area.left, area.right())).hypot(
    place.1 - place.1.clamp(area.top, area.bottom())
  )
}

pub fn lines_meet(first: [(F64, F64)], second: [(F64, F64)]) -> Bool {
  (a, b, c, d) = (first[0], first[1], second[0], second[1])
  span = Area {
    left: min(c.0, d.0),
    top: min(c.1, d.1),
    width: (c.0 - d.0).abs(),
    height: (c.1 - d.1).abs(),
  }

  edge_meets(a, b, span)
    and side(a, b, c) * side(a, b, d) <= 0.0
    and side(c, d, a) * side(c, d, b) <= 0.0
}
