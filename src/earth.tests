import ./shapes { at }

fn ring_of(corners: [Point]) -> Ring { corners + [corners[0]] }

test "a square degree is smaller in Italy than at the equator" {
  equator = ring_of([at(0, 0), at(100, 0), at(100, 100), at(0, 100)])
  italy = ring_of([at(1300, 4200), at(1400, 4200), at(1400, 4300), at(1300, 4300)])
  expect area_km2(equator).round() == 12_364.0
  expect area_km2(italy).round() == 9116.0 and area_km2(italy.reversed()).round() == 9116.0
}

test "the center is that of the area, and not of the corners" {
  // A 40 by 10 foot, centered at (20, 5), and a 10 by 40 post, centered at (5, 30).
  shape = ring_of([at(0, 0), at(40, 0), at(40, 10), at(10, 10), at(10, 50), at(0, 50)])
  expect center(shape) == Point { x: 12_500, y: 17_500 }
  expect center(shape.reversed()) == center(shape)
}

test "the whole map can be measured" {
  world = ring_of([at(-18_000, -9000), at(18_000, -9000), at(18_000, 9000), at(-18_000, 9000)])
  expect (area_km2(world) / 1e6).round() == 510.0 and center(world) == at(0, 0)
}

test "a place is written with its hemispheres" {
  expect place_label(at(1309, 4279)) == "42.79°N 13.09°E"
  expect place_label(at(-50, -3305)) == "33.05°S 0.50°W"
}
