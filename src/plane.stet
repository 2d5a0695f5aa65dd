// Places on the map. They're whole numbers, so that questions of crossing and enclosing have exact
// answers.

// A unit is about a meter on the ground.
pub const units_per_degree = 100_000
pub const max_x = 180 * units_per_degree
pub const max_y = 90 * units_per_degree

pub type Longitude = Int where -max_x <= it <= max_x
pub type Latitude = Int where -max_y <= it <= max_y

// x grows eastward, and y northward.
pub data Point { x: Longitude, y: Latitude }

// Returns none for a place that's off the map.
pub fn point_at(x: Int, y: Int) -> Point? {
  Point { x: try Longitude.of(x), y: try Latitude.of(y) }
}
