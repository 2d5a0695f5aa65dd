import ./shapes { at, circle, town }

fn square() -> Ring { [at(0, 0), at(100, 0), at(100, 100), at(0, 100), at(0, 0)] }

fn unsupported(all: [Town], reach: Reach) -> Int {
  percent_unsupported(stretches(square(), Witnesses(all, []), reach))
}

// The great-circle distance, by the haversine formula.
fn distance_km(a: Point, b: Point) -> F64 {
  (north_a, north_b) = ((F64(a.y) / 1e5).to_radians(), (F64(b.y) / 1e5).to_radians())
  east = (F64(b.x - a.x) / 1e5).to_radians()
  share = ((north_b - north_a) / 2.0).sin().powi(2)
    + north_a.cos() * north_b.cos() * (east / 2.0).sin().powi(2)
  2.0 * 6371.0 * share.sqrt().asin()
}

test "a town supports just the part of a long edge that's near it" {
  pieces = stretches(square(), Witnesses([town("A", "VI", 50, 8)], []), 15)
  [near] = pieces.filter(piece => piece.has_evidence) else panic("expected one stretch")

  // The town is 8.9 km from the edge, so its reach covers 12.1 km each way.
  expect near.km.round() == 24.0 and near.from.x / 1000 == 39 and near.to.x / 1000 == 60
}

test "a town with no report is no evidence, but one that felt nothing is" {
  expect unsupported([town("A", "?", 50)], 500) == 100
  expect unsupported([town("A", "I", 50)], 500) == 0
}

test "towns in one place count once" {
  expect unsupported([town("A", "V", 50), town("B", "VI", 50)], 15) == 94
}

type Offset = Int where -50 <= it <= 50

test "a stretch has evidence just if a town is in reach, to within 100 m" (
  places: List<(Offset, Offset)>,
) {
  all = places.map(((x, y)) => town("A", "VI", 1300 + x, 4200 + y))
  outline = circle(6, 40, 1300, 4200).outline
  var end = outline[0]
  for piece in stretches(outline, Witnesses(all, []), 15) {
    expect piece.from == end
    end = piece.to
    place = between(piece.from, piece.to, 0.5)
    if piece.has_evidence {
      expect all.any(near => distance_km(near.place, place) < 15.1)
    } else {
      expect all.all(near => distance_km(near.place, place) > 14.9)
    }
  }

  expect end == outline[0]
}
