// Distances, areas and centers on the ground. The earth is taken to be a sphere.
import ./plane { Point, Ring }

const radius_km = 6371.0

fn radians(units: Int) -> F64 { (F64(units) / F64(plane.units_per_degree)).to_radians() }

// The length of one unit of latitude.
pub const km_per_unit = radius_km * radians(1)

// The lengths that a scale bar may have, in kilometers.
pub const round_distances: [F64] = [
  5000.0, 2000.0, 1000.0, 500.0, 200.0, 100.0, 50.0, 20.0, 10.0, 5.0, 2.0, 1.0, 0.5, 0.2, 0.1,
]

// How long a unit of longitude is at this latitude, as a share of a unit of latitude.
pub fn narrowing(latitude: Int) -> F64 { radians(latitude).cos() }

// This is the shoelace formula on an equal-area projection.
pub fn area_km2(ring: Ring) -> F64 {
  var twice = 0.0
  base = radians(ring[0].y).sin()
  for i in 1..ring.size {
    (a, b) = (ring[i - 1], ring[i])
    twice += radians(b.x - a.x) * (radians(a.y).sin() + radians(b.y).sin() - 2.0 * base)
  }

  twice.abs() / 2.0 * radius_km * radius_km
}

// The center of gravity of what the ring encloses, as it lies on the map. The ring has to
// enclose something, as one that never meets itself does.
pub fn center(ring: Ring) -> Point {
  var weights: i128 = 0, x: i128 = 0, y: i128 = 0
  for i in 1..ring.size {
    (a, b) = (ring[i - 1], ring[i])
    weight = i128(a.x * b.y - b.x * a.y)
    weights += weight
    x += weight * i128(a.x + b.x)
    y += weight * i128(a.y + b.y)
  }

  Point { x: Int(x / (3 * weights)), y: Int(y / (3 * weights)) }
}

fn degrees(units: Int) -> Text { (F64(units.abs()) / F64(plane.units_per_degree)).to_fixed(2) }

pub fn place_label(place: Point) -> Text {
  (north, east) = (if place.y < 0 { "S" } else { "N" }, if place.x < 0 { "W" } else { "E" })
  "{degrees(place.y)}°{north} {degrees(place.x)}°{east}"
}

pub fn area_label(km2: F64) -> Text {
  if km2 < 10.0 { return "{km2.to_fixed(2)} km²" }
  "{(km2.round().to_int() else panic("the earth is finite")).with_commas()} km²"
}
