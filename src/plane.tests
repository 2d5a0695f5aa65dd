// Places on a small grid, so that generated edges often touch or share a line.
type Step = Int where 0 <= it <= 4
type Spot = (Step, Step)

fn at(x: Longitude, y: Latitude) -> Point { Point { x, y } }

fn ring_of(corners: [(Longitude, Latitude)]) -> Ring {
  points = corners.map(((x, y)) => at(x, y))
  points + [points[0]]
}

fn square(low: Latitude, high: Latitude) -> Ring {
  ring_of([(low, low), (high, low), (high, high), (low, high)])
}

// Walks both edges in equal steps. On this grid, any shared place is at a fraction of each whose
// denominator is at most 32.
fn share_a_place(a: Spot, b: Spot, c: Spot, d: Spot) -> Bool {
  for n in 1..=32 {
    for s in 0..=n {
      for t in 0..=n {
        if a.0 * n + (b.0 - a.0) * s == c.0 * n + (d.0 - c.0) * t
            and a.1 * n + (b.1 - a.1) * s == c.1 * n + (d.1 - c.1) * t {
          return true
        }
      }
    }
  }

  false
}

test "edges meet just when they share a place" (a: Spot, b: Spot, c: Spot, d: Spot) {
  expect edges_meet(at(a.0, a.1), at(b.0, b.1), at(c.0, c.1), at(d.0, d.1))
    == share_a_place(a, b, c, d)
}

test "edges across the whole map are told apart to the unit" {
  (south_west, north_east) = (at(-max_x, -max_y), at(max_x, max_y))
  expect edges_meet(south_west, north_east, at(-max_x, max_y), at(0, 0))
  expect not edges_meet(south_west, north_east, at(-max_x, max_y), at(0, 1))
}

test "rings meet if they cross or touch, but not if they're nested or apart" {
  expect rings_meet(square(0, 4), each(square(2, 6), square(4, 6), square(0, 4)))
  expect not rings_meet(square(0, 4), each(square(1, 3), square(5, 6)))
}

test "a ring meets itself if it crosses, doubles back or repeats a corner" {
  expect not meets_itself(square(0, 4))
  expect meets_itself(ring_of([(0, 0), (4, 4), (4, 0), (0, 4)]))
  expect meets_itself(ring_of([(0, 0), (4, 0), (0, 4), (4, 4)]))
  expect meets_itself(ring_of([(0, 0), (4, 0), (2, 0), (0, 4)]))
  expect meets_itself(ring_of([(0, 0), (4, 0), (4, 0), (0, 4)]))
}

test "a diamond encloses its inside and its edge, even level with a corner" {
  diamond = ring_of([(3, 0), (0, 3), (-3, 0), (0, -3)])
  (x, y) = (each(-4..5), each(-4..5))
  expect encloses(diamond, at(x, y)) == (x.abs() + y.abs() <= 3)
  expect encloses(diamond.reversed(), at(x, y)) == (x.abs() + y.abs() <= 3)
}

test "the hollow of a U is outside it" {
  shape = ring_of([(0, 0), (6, 0), (6, 6), (4, 6), (4, 2), (2, 2), (2, 6), (0, 6)])
  expect encloses(shape, at(1, 4)) and encloses(shape, at(5, 4))
  expect not encloses(shape, at(3, 4)) and not encloses(shape, at(3, 6))
}
