import ./shapes { at, circle, diamond }

test "the outline passes through every point" (points: List<Point>) {
  if not points.is_empty() and smooth(points) is some(outline) {
    for index, point in points { expect outline[index * edges_per_span] == point }
  }
}

test "four points make a round outline" {
  for point in circle(7, 100).outline {
    expect 98_000.0 < length(F64(point.x), F64(point.y)) <= 100_000.0
  }
}

test "two points aren't a curve" {
  expect Curve(7, [at(0, 0), at(9, 9)]) fails Fault.too_few_points
}

test "a figure of eight, a flat curve and a repeated point are refused" {
  expect Curve(7, [at(0, 0), at(9, 9), at(9, 0), at(0, 9)]) fails Fault.crosses_itself
  expect Curve(7, [at(0, 0), at(5, 0), at(9, 0)]) fails Fault.crosses_itself
  expect Curve(7, diamond(0, 0, 9) + [at(0, -9)]) fails Fault.crosses_itself
}

test "a curve that would swing past the pole is refused" {
  expect Curve(7, [at(0, 9000), at(100, 9000), at(50, 8900)]) fails Fault.off_the_map
}
