// Places on the map. They're whole numbers, so that questions of crossing and enclosing have exact
// answers.
part proofs/plane

// A unit is about a meter on the ground.
pub const units_per_degree = 100_000
pub const max_x = 180 * units_per_degree
pub const max_y = 90 * units_per_degree

pub type Longitude = Int where -max_x <= it <= max_x
pub type Latitude = Int where -max_y <= it <= max_y

// x grows eastward, and y northward.
pub data Point { x: Longitude, y: Latitude }

// Returns none for a place that's off the map.
pub fn point_at(x: Int, y: Int) -> Point? {
  Point { x: try Longitude.of(x), y: try Latitude.of(y) }
}

pub data Bounds { west: Longitude, east: Longitude, south: Latitude, north: Latitude }

// How far these places reach each way.
pub fn bounds_of(places: [Point]) -> Bounds {
  require not places.is_empty()

  var west = places[0].x, east = west, south = places[0].y, north = south
  for place in places {
    (west, east) = (min(west, place.x), max(east, place.x))
    (south, north) = (min(south, place.y), max(north, place.y))
  }

  Bounds { west, east, south, north }
}

// A closed line of straight edges, whose last point is its first again.
pub type Ring = List<Point> where it.size >= 5 and it[0] == it[it.size - 1]

// Positive if `point` is left of the line from a to b, negative if it's right, and 0 if it's on it.
fn side(a: Point, b: Point, point: Point) -> Int {
  (b.x - a.x) * (point.y - a.y) - (b.y - a.y) * (point.x - a.x)
}

fn boxes_overlap(a: Point, b: Point, c: Point, d: Point) -> Bool {
  min(a.x, b.x) <= max(c.x, d.x)
    and min(c.x, d.x) <= max(a.x, b.x)
    and min(a.y, b.y) <= max(c.y, d.y)
    and min(c.y, d.y) <= max(a.y, b.y)
}

// Whether c and d are both strictly on one side of the line through a and b.
fn are_on_one_side(a: Point, b: Point, c: Point, d: Point) -> Bool {
  (side(a, b, c) > 0 and side(a, b, d) > 0) or (side(a, b, c) < 0 and side(a, b, d) < 0)
}

// Whether the edge from a to b crosses or touches the one from c to d.
fn edges_meet(a: Point, b: Point, c: Point, d: Point) -> Bool {
  boxes_overlap(a, b, c, d) and not are_on_one_side(a, b, c, d) and not are_on_one_side(c, d, a, b)
}

fn ring_meets_edge(ring: Ring, a: Point, b: Point) -> Bool {
  claim result == any j in 1..ring.size { edges_meet(a, b, ring[j - 1], ring[j]) }

  for j in 1..ring.size {
    if edges_meet(a, b, ring[j - 1], ring[j]) { return true }
  }

  false
}

pub fn rings_meet(first: Ring, second: Ring) -> Bool {
  claim result == any i in 1..first.size { ring_meets_edge(second, first[i - 1], first[i]) }

  for i in 1..first.size {
    if ring_meets_edge(second, first[i - 1], first[i]) { return true }
  }

  false
}

// Edges go by the position of their second point. The first edge and the last are neighbors.
spec fn are_neighbors(ring: [Point], earlier: Int, later: Int) -> Bool {
  later == earlier + 1 or (earlier == 1 and later == ring.size - 1)
}

fn meets_earlier_edge(ring: Ring, i: Int) -> Bool {
  require 1 <= i < ring.size

  claim result == any j in 1..i {
    not are_neighbors(ring, j, i) and edges_meet(ring[i - 1], ring[i], ring[j - 1], ring[j])
  }

  first = if i == ring.size - 1 { 2 } else { 1 }
  for j in first..i - 1 {
    if edges_meet(ring[i - 1], ring[i], ring[j - 1], ring[j]) { return true }
  }

  false
}

// Neighboring edges always share a corner, so they aren't compared. If one doubles back along the
// other, then the edge before or after them touches one of the two, and that is found.
pub fn meets_itself(ring: Ring) -> Bool {
  claim result == any i in 1..ring.size { meets_earlier_edge(ring, i) }

  for i in 1..ring.size {
    if meets_earlier_edge(ring, i) { return true }
  }

  false
}

// Whether a ray that goes east from `point` crosses the edge from a to b. An edge has its southern
// end and not its northern one, so a ray through a corner isn't counted twice.
fn ray_crosses(point: Point, a: Point, b: Point) -> Bool {
  (a.y <= point.y < b.y and side(a, b, point) > 0)
    or (b.y <= point.y < a.y and side(a, b, point) < 0)
}

// Whether that ray crosses an odd number of the edges between the ring's first `count` points.
spec fn has_odd_crossings(ring: [Point], point: Point, count: Int) -> Bool {
  if count <= 1 or count > ring.size { return false }
  has_odd_crossings(ring, point, count - 1) != ray_crosses(point, ring[count - 2], ring[count - 1])
}

// A place on the line itself is enclosed.
pub fn encloses(ring: Ring, point: Point) -> Bool {
  claim result == (ring_meets_edge(ring, point, point) or has_odd_crossings(ring, point, ring.size))

  var is_inside = false
  for i in 1..ring.size {
    invariant is_inside == has_odd_crossings(ring, point, i)

    if edges_meet(point, point, ring[i - 1], ring[i]) { return true }
    if ray_crosses(point, ring[i - 1], ring[i]) { is_inside = not is_inside }
  }

  is_inside
}

// The ring has to enclose something, as one that never meets itself does.
pub fn is_clockwise(ring: Ring) -> Bool {
  var twice_area: i128 = 0
  for i in 1..ring.size { twice_area += i128(side(ring[0], ring[i - 1], ring[i])) }
  twice_area < 0
}
