import ./earth
import ./evidence { Witnesses }
import ./shapes { at, circle, town }
import ./towns { Town }

fn square() -> Ring { [at(0, 0), at(100, 0), at(100, 100), at(0, 100), at(0, 0)] }

fn strokes_of(outline: Ring, all: [Town]) -> List<Stroke> {
  join(outline, evidence.stretches(outline, Witnesses(all, []), 15))
}

test "an outline with no evidence is one closed line" {
  expect strokes_of(square(), []) == [Stroke { has_evidence: false, spots: square().map(spot_at) }]
}

test "a stretch that passes the first corner is one line, and overlapping evidence is another" {
  [solid, dashed] =
    strokes_of(square(), [town("A", "V", 45), town("B", "V", 55)]) else panic("expected two lines")
  expect solid.has_evidence and solid.spots.size == 2 and not dashed.has_evidence
  expect dashed.spots == [solid.spots[1]] + square()[1..].map(spot_at) + [solid.spots[0]]
}

fn lies_between(spot: Spot, a: Spot, b: Spot) -> Bool {
  i128(b.x - a.x) * i128(spot.y - a.y) == i128(b.y - a.y) * i128(spot.x - a.x)
    and min(a.x, b.x) <= spot.x <= max(a.x, b.x)
    and min(a.y, b.y) <= spot.y <= max(a.y, b.y)
}

fn km_along(spots: [Spot]) -> F64 {
  var units = 0.0
  for i in 1..spots.size {
    (x, y) = (F64(spots[i].x - spots[i - 1].x), F64(spots[i].y - spots[i - 1].y))
    units += (x * x + y * y).sqrt() / F64(steps)
  }

  units * earth.km_per_unit
}

type Offset = Int where -50 <= it <= 50

test "solid and dashed lines take turns round the very outline, at their measured lengths" (
  places: List<(Offset, Offset)>,
) {
  all = places.map(((x, y)) => town("A", "VI", x, y))
  outline = circle(6, 40).outline
  corners = outline.map(spot_at)
  strokes = strokes_of(outline, all)
  for index, stroke in strokes {
    next = strokes[(index + 1) % strokes.size]
    expect stroke.spots.last() == next.spots.first()
    expect strokes.size == 1 or stroke.has_evidence != next.has_evidence
    for i in 1..stroke.spots.size {
      expect any j in 1..corners.size {
        stroke.spots[i - 1..i + 1].all(spot => lies_between(spot, corners[j - 1], corners[j]))
      }
    }
  }

  pieces = evidence.stretches(outline, Witnesses(all, []), 15)
  for kind in [false, true] {
    drawn = strokes.filter(one => one.has_evidence == kind).sum(one => km_along(one.spots))
    measured = pieces.filter(one => one.has_evidence == kind).sum(one => one.km)
    expect (drawn - measured).abs() < 0.01
  }
}
