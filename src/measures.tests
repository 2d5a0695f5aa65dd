// Plain geometry, with which tests judge what was drawn. The program places its labels another way.
import ./rectangles { Rect }

// Positive if `place` is on one side of the line from a to b, and negative if it's on the other.
fn side(a: (F64, F64), b: (F64, F64), place: (F64, F64)) -> F64 {
  (b.0 - a.0) * (place.1 - a.1) - (b.1 - a.1) * (place.0 - a.0)
}

fn edge_meets(a: (F64, F64), b: (F64, F64), rect: Rect) -> Bool {
  if max(a.0, b.0) < rect.left or min(a.0, b.0) > rect.right() { return false }
  if max(a.1, b.1) < rect.top or min(a.1, b.1) > rect.bottom() { return false }
  sides =
    [rect.left, rect.right()].flat_map(x => [rect.top, rect.bottom()].map(y => side(a, b, (x, y))))
  sides.any(one => one <= 0.0) and sides.any(one => one >= 0.0)
}

pub fn passes_through(line: [(F64, F64)], rect: Rect) -> Bool {
  for i in 1..line.size {
    if edge_meets(line[i - 1], line[i], rect) { return true }
  }

  false
}

// A line ends at a rectangle if one of its ends is within `slack` of it. This returns the other
// end.
pub fn far_end(line: [(F64, F64)], rect: Rect, slack: F64) -> (F64, F64)? {
  if distance(line[0], rect) <= slack { return line[1] }
  if distance(line[1], rect) <= slack { line[0] } else { none }
}

// In a straight line, to the rectangle's nearest edge.
pub fn distance(place: (F64, F64), rect: Rect) -> F64 {
  (place.0 - place.0.clamp(rect.left, rect.right())).hypot(
    place.1 - place.1.clamp(rect.top, rect.bottom())
  )
}

// How far apart two rectangles are, across or down. That's negative if they overlap.
pub fn gap_between(a: Rect, b: Rect) -> F64 {
  max(max(a.left - b.right(), b.left - a.right()), max(a.top - b.bottom(), b.top - a.bottom()))
}

pub fn lines_meet(first: [(F64, F64)], second: [(F64, F64)]) -> Bool {
  (a, b, c, d) = (first[0], first[1], second[0], second[1])
  span = Rect {
    left: min(c.0, d.0),
    top: min(c.1, d.1),
    width: (c.0 - d.0).abs(),
    height: (c.1 - d.1).abs(),
  }

  edge_meets(a, b, span)
    and side(a, b, c) * side(a, b, d) <= 0.0
    and side(c, d, a) * side(c, d, b) <= 0.0
}
