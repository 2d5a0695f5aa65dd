import ./shapes { at }

type Places = List<Point> where it.size > 0

fn check_fit(places: Places) {
  paper = Projection.around(places, 10)
  frame = paper.frame()
  for place in places {
    (x, y) = paper.mm_of(place)
    expect frame.left + 6.9 < x < frame.right() - 6.9 and frame.top + 6.9 < y < frame.bottom() - 6.9
  }

  expect frame.height <= 164.0 and 4.0 < paper.scale_bar().1 <= 40.0
  expect paper.meridians().all(tick => frame.left <= tick.at <= frame.right())
  expect paper.parallels().all(tick => frame.top <= tick.at <= frame.bottom())
  expect not paper.meridians().is_empty() and not paper.parallels().is_empty()
  expect (F64(paper.per_x) / F64(paper.per_y) / earth.narrowing(paper.center.y) - 1.0).abs() < 0.001
}

test "any places fit in the frame, in true proportion" (places: Places) { check_fit(places) }

test "so do the poles, and the whole world" {
  corners = [at(-18000, 9000), at(18000, 9000), at(18000, -9000)]
  check_fit(copy corners[..each(1..=3)])
}

test "north is up, east is right, and at 60° a degree is half as wide as it's tall" {
  paper = Projection.around([at(0, 5950), at(100, 6050)], 10)
  (southwest, northeast) = (paper.mm_of(at(0, 5950)), paper.mm_of(at(100, 6050)))
  expect (northeast.0 - southwest.0).round() == 75.0
    and (southwest.1 - northeast.1).round() == 150.0
}

type Fine = Decimal(15)

fn written(paper: Projection, spot: Spot) -> List<Int> {
  paper.coordinates(spot).split(',').map(part => (Fine.read(part) else panic("not a number")).units)
}

test "the smallest step on the map is the same step on the page, everywhere" (places: Places) {
  paper = Projection.around(places, 10)
  first = strokes.spot_at(places[0])
  for spot in places.map(strokes.spot_at) {
    (from, to) = (written(paper, first), written(paper, Spot { x: spot.x + 1, y: spot.y + 1 }))
    expect to[0] - from[0] == (spot.x + 1 - first.x) * paper.per_x
    expect from[1] - to[1] == (spot.y + 1 - first.y) * paper.per_y
  }
}

test "the degrees along the frame are where those places are" {
  paper = Projection.around([at(-30, -30), at(30, 30)], 10)
  expect paper.meridians().map(tick => tick.label)[2..5] == ["0.1°W", "0.0°E", "0.1°E"]
  expect paper.parallels()[0] == Tick { label: "0.3°S", at: paper.mm_of(at(0, -30)).1 }
  expect paper.meridians().last() == Tick { label: "0.3°E", at: paper.mm_of(at(30, 0)).0 }
}

test "the scale bar is as long as its distance" {
  // A degree of latitude is 111.2 km.
  paper = Projection.around([at(1300, 4200), at(1300, 4300)], 10)
  expect paper.scale_bar().0 == 20.0 and (paper.scale_bar().1 - 150.0 * 20.0 / 111.2).abs() < 0.01
}
