// An outline as the unbroken lines that are published, each either solid or dashed.
//
// Two curves may pass within a fraction of a unit of each other. A line that was cut at a rounded
// place could then cross its neighbor, so the cuts here lie exactly on the outline's edges.
import ./evidence { Stretch }
import ./plane { Point, Ring }

// An edge can be cut at this many even steps.
pub const steps = 1_000_000

type Step = Int where 0 <= it <= steps

// A place, in units of the map that are divided by `steps`.
pub data Spot { x: Int, y: Int }

pub data Stroke { has_evidence: Bool, spots: List<Spot> }

pub fn spot_at(place: Point) -> Spot { Spot { x: place.x * steps, y: place.y * steps } }

// Whether a spot is exactly on the edge from a to b.
spec fn is_on_edge(spot: Spot, a: Point, b: Point) -> Bool {
  (b.x - a.x) * (spot.y - a.y * steps) == (b.y - a.y) * (spot.x - a.x * steps)
    and min(a.x, b.x) * steps <= spot.x <= max(a.x, b.x) * steps
    and min(a.y, b.y) * steps <= spot.y <= max(a.y, b.y) * steps
}

spec fn is_on(spot: Spot, outline: [Point]) -> Bool {
  any i in 1..outline.size { is_on_edge(spot, outline[i - 1], outline[i]) }
}

fn spot_between(a: Point, b: Point, step: Step) -> Spot {
  claim is_on_edge(result, a, b)

  Spot { x: a.x * steps + (b.x - a.x) * step, y: a.y * steps + (b.y - a.y) * step }
}

fn nearest_step(fraction: F64) -> Step {
  (fraction * F64(steps)).round().to_int(0, steps) else panic("a fraction is from 0 to 1")
}

// Joins the outline's stretches wherever the next is of the same kind, even past its first corner.
pub fn join(outline: Ring, pieces: [Stretch]) -> List<Stroke> {
  claim every stroke in result {
    every spot in stroke.spots { is_on(spot, outline) }
  }

  var strokes = List<Stroke>()
  for piece in pieces {
    (a, b) = (outline[piece.edge - 1], outline[piece.edge])
    (start, end) = (nearest_step(piece.part.start), nearest_step(piece.part.end))
    if start == end { continue }

    var spots: List<Spot> = [spot_between(a, b, start)]
    if strokes.last()?.has_evidence == some(piece.has_evidence) {
      spots = (strokes.pop() else panic("there's a last one")).spots
      if start > 0 { _ = spots.pop() }  // That was no corner.
    }

    spots.push(spot_between(a, b, end))
    strokes.push(Stroke { has_evidence: piece.has_evidence, spots })
  }

  if strokes.size > 1 and strokes[0].has_evidence == strokes[strokes.size - 1].has_evidence {
    first = strokes.remove(0)
    strokes[strokes.size - 1].spots.extend(first.spots[1..])
  }

  strokes
}
