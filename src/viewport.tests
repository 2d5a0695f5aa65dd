import ./shapes { at }

fn umbria() -> Viewport { Viewport.around([at(1240, 4220), at(1390, 4320)], 60, 20) }

fn shows(view: Viewport, place: Point) -> Bool {
  (column, row) = view.cell_of(place)
  0 <= column < view.columns and 0 <= row < view.rows
}

test "every place that it's made around is shown" (first: Point, others: List<Point>) {
  view = Viewport.around(others + [first], 60, 20)
  expect (others + [first]).all(place => shows(view, place))
}

test "north is up, and a kilometer is as long across as it is down" {
  (x, y) = umbria().dot_of(at(1315, 4270))

  // At this latitude, 0.68° of longitude is as long as 0.5° of latitude.
  (east, north) = umbria().dot_of(at(1383, 4320))
  expect north < y and ((east - x) - (y - north)).abs() < 0.2
}

test "a cell's place is in that cell" {
  (column, row) = (each(0, 29, 59), each(0, 10, 19))
  expect umbria().cell_of(umbria().place_of(column, row)) == (column, row)
}

test "zooming keeps its anchor still" {
  var view = umbria()
  is_closer = each(true, false)
  for _ in 0..5 { view.zoom(is_closer, at(1250, 4300)) }
  expect view.cell_of(at(1250, 4300)) == umbria().cell_of(at(1250, 4300))
  expect (view.scale < umbria().scale) == is_closer
}

test "a place that's followed is shown at any zoom" (zooms: List<Bool>, place: Point) {
  var view = umbria()
  for is_closer in zooms { view.zoom(is_closer, place) }
  view.follow(place)
  expect shows(view, place)
}

test "the scale is that of Sicily once she has gone there from a map that reaches the Alps" {
  var view = Viewport.around([at(1500, 3700), at(1100, 4700)], 60, 20)
  for _ in 0..6 { view.zoom(true, at(1500, 3700)) }

  // At 37°, a degree of longitude is 88.8 km.
  columns = (view.dot_of(at(1600, 3700)).0 - view.dot_of(at(1500, 3700)).0) / F64(dots_across)
  expect (columns * view.km_per_column() - 88.8).abs() < 1.0
}

type North = Int where -8000 <= it <= 8000

test "a column is as long as the scale says, wherever she has panned and zoomed" (
  fitted: North,
  followed: North,
  zooms: u8,
) {
  var view = Viewport.around([at(0, fitted)], 60, 20)
  for _ in 0..zooms % 20 { view.zoom(true, view.center) }
  view.follow(at(0, followed))
  degrees = F64(view.step(view.center, 1, 0).x - view.center.x) / 1e5
  km = degrees * 111.195 * (F64(view.center.y) / 1e5).to_radians().cos()
  expect (view.km_per_column() / km - 1.0).abs() < 0.001
}
