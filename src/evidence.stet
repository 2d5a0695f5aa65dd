// Which stretches of an outline have evidence nearby, and which are guesswork. Evidence is a report
// that survives and isn't set aside.
import ./earth
import ./plane { Point, Ring }
import ./setting_aside { ReportId, is_set_aside }
import ./towns { Town }

// How near a town has to be to count as evidence, in kilometers.
pub type Reach = Int where it >= 1

pub const usual_reach = 15

// A part of an edge, in fractions of the way along it.
pub data Part { start: F64, end: F64 }

// A straight piece of an outline. `edge` is the position of the corner at which its edge ends.
// `from` and `to` are rounded, so they may be just off that edge.
pub data Stretch { edge: Size, part: Part, from: Point, to: Point, km: F64, has_evidence: Bool }

// The places that can support a curve. Only `Witnesses.new` makes one.
pub type Witnesses { places: List<Point> }

pub spec fn counted_places(all: [Town], set_aside: [ReportId]) -> [Point] {
  all
    .filter(town => town.report is not :lost and not is_set_aside(town, set_aside))
    .map(town => town.place)
}

pub fn Witnesses.new(all: [Town], set_aside: [ReportId]) -> Witnesses {
  claim result.places == counted_places(all, set_aside)

  // A town with no report is no evidence, nor is one that's set aside, and every other town is.
  claim every place in result.places {
    any town in all {
      town.place == place and town.report is not :lost and not is_set_aside(town, set_aside)
    }
  }

  claim every town in all {
    town.report is :lost or is_set_aside(town, set_aside) or result.places.has(town.place)
  }

  counted = all.filter(town => town.report is :graded(_) and not is_set_aside(town, set_aside))
  Witnesses { places: counted.map(town => town.place) }
}

// Returns the edge's length, and its parts that are within reach of each witness, by their starts.
// The ground is taken to be flat around the edge.
fn parts_in_reach(a: Point, b: Point, witnesses: Witnesses, reach: Reach) -> (F64, List<Part>) {
  km_per_x = earth.km_per_unit * earth.narrowing((a.y + b.y) / 2)
  (edge_x, edge_y) = (F64(b.x - a.x) * km_per_x, F64(b.y - a.y) * earth.km_per_unit)
  length = (edge_x * edge_x + edge_y * edge_y).sqrt()
  var parts = List<Part>()
  for place in witnesses.places {
    (x, y) = (F64(place.x - a.x) * km_per_x, F64(place.y - a.y) * earth.km_per_unit)
    (along, across) = ((x * edge_x + y * edge_y) / length, (x * edge_y - y * edge_x) / length)
    spare = F64(reach) * F64(reach) - across * across
    if spare > 0.0 {
      (start, end) = ((along - spare.sqrt()) / length, (along + spare.sqrt()) / length)
      if start < 1.0 and end > 0.0 { parts.push(Part { start, end: min(end, 1.0) }) }
    }
  }

  parts.sort_by(part => part.start)
  (length, parts)
}

fn between(a: Point, b: Point, fraction: F64) -> Point {
  x = (F64(b.x - a.x) * fraction).to_int() else panic("a fraction is from 0 to 1")
  y = (F64(b.y - a.y) * fraction).to_int() else panic("a fraction is from 0 to 1")
  Point { x: a.x + x, y: a.y + y }
}

fn stretch(outline: Ring, edge: Size, length: F64, part: Part, has_evidence: Bool) -> Stretch {
  (a, b) = (outline[edge - 1], outline[edge])
  Stretch {
    edge,
    part,
    from: between(a, b, part.start),
    to: between(a, b, part.end),
    km: length * (part.end - part.start),
    has_evidence,
  }
}

// Cuts the outline wherever it comes into or goes out of reach of the witnesses.
pub fn stretches(outline: Ring, witnesses: Witnesses, reach: Reach) -> List<Stretch> {
  // With no evidence at all, nothing is drawn solid.
  claim if witnesses.places.is_empty() {
    every piece in result { not piece.has_evidence }
  }

  var pieces = List<Stretch>()
  for i in 1..outline.size {
    (length, parts) = parts_in_reach(outline[i - 1], outline[i], witnesses, reach)
    var done = 0.0
    for part in parts {
      if part.end <= done { continue }
      start = max(part.start, done)
      if start > done {
        pieces.push(stretch(outline, i, length, Part { start: done, end: start }, false))
      }

      pieces.push(stretch(outline, i, length, Part { start, end: part.end }, true))
      done = part.end
    }

    if done < 1.0 {
      pieces.push(stretch(outline, i, length, Part { start: done, end: 1.0 }, false))
    }
  }

  pieces
}

// How much of an outline has no evidence. It's rounded up, so that 0 means none of it.
pub fn percent_unsupported(pieces: [Stretch]) -> Int {
  unsupported = pieces.sum(piece => if piece.has_evidence { 0.0 } else { piece.km })
  share = unsupported / pieces.sum(piece => piece.km)
  (100.0 * share).ceil().to_int(0, 100) else panic("an outline has a length")
}
