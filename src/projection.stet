// Where each place is in the figure. North is up, and proportions are true at the middle latitude.
//
// A place's coordinates are only multiplied by whole numbers and shifted, and are written in full.
// Rounding them could make curves touch that are apart.
import ./earth
import ./plane { Bounds, Point }
import ./rectangles { Rect }
import ./strokes { Spot }

// These are in millimeters. The frame has room for degrees on its left, and labels inside its edge.
const left = 16
const width = 146
const min_height = 80
const max_height = 164
const padding = 7

// A lone town gets a map of some 2 km.
const min_reach = 1000

const pm_per_mm = 1_000_000_000
const fine_per_mm = pm_per_mm * strokes.steps

pub type Projection {
  pub readonly center: Point,
  // The picometers of paper for a unit of longitude, and for one of latitude.
  per_x: Int,
  per_y: Int,
  top: Int,
  height: Int,
}

// Fits these places in a frame that begins `top` millimeters down the page.
pub fn Projection.around(places: [Point], top: Int) -> Projection {
  require not places.is_empty()

  Bounds { west, east, south, north } = plane.bounds_of(places)

  // At a pole itself, the map would have no width.
  limit = plane.max_y - min_reach
  center = Point { x: (west + east) / 2, y: ((south + north) / 2).clamp(-limit, limit) }
  wide = 2 * max(max(east - center.x, center.x - west), 1)
  tall = 2 * max(max(north - center.y, center.y - south), min_reach)

  narrowing = earth.narrowing(center.y)
  scale = min(
    F64((width - 2 * padding) * pm_per_mm) / F64(wide) / narrowing,
    F64((max_height - 2 * padding) * pm_per_mm) / F64(tall),
  )
  per_y = scale.to_int() else panic("the height limits it")
  per_x = (scale * narrowing).to_int() else panic("the height limits it")
  height = max((tall * per_y).ceil_div(pm_per_mm) + 2 * padding, min_height)
  Projection { center, per_x, per_y, top, height }
}

pub fn Projection.frame(self) -> Rect {
  Rect { left: F64(left), top: F64(@top), width: F64(width), height: F64(@height) }
}

// How far a spot is right of and below the frame's corner, in `fine_per_mm`.
fn Projection.offset_of(self, spot: Spot) -> (Int, Int) {
  middle = strokes.spot_at(@center)
  (
    width * fine_per_mm / 2 + (spot.x - middle.x) * @per_x,
    @height * fine_per_mm / 2 - (spot.y - middle.y) * @per_y,
  )
}

fn in_full(edge: Int, offset: Int) -> Text {
  require offset >= 0

  "{edge + offset / fine_per_mm}.{(offset % fine_per_mm).zero_pad(15)}".without_trailing_zeros()
}

// A spot's exact place on the page, as SVG writes one.
pub fn Projection.coordinates(self, spot: Spot) -> Text {
  (right, down) = @offset_of(spot)
  "{in_full(left, right)},{in_full(@top, down)}"
}

// A place on the page, nearly enough for marks and labels.
pub fn Projection.mm_of(self, place: Point) -> (F64, F64) {
  (right, down) = @offset_of(strokes.spot_at(place))
  (F64(left) + F64(right) / F64(fine_per_mm), F64(@top) + F64(down) / F64(fine_per_mm))
}

// A round longitude or latitude, and how far across or down the page it is.
pub data Tick { label: Text, at: F64 }

// These are in units of the map.
const tick_steps: [Int] = [
  200, 500, 1000, 2000, 5000, 10_000, 20_000, 50_000, 100_000, 200_000, 500_000, 1_000_000,
  2_000_000, 3_000_000, 6_000_000,
]

const min_tick_gap = 18

// The round values along a side of the frame, each with its number of degrees.
fn round_values(middle: Int, per_unit: Int, side: Int, limit: Int) -> List<(Int, Text)> {
  step = tick_steps.first_where(units => units * per_unit >= min_tick_gap * pm_per_mm)
    else panic("the whole world has room for the largest")
  places = [100_000, 10_000, 1000].count(unit => step % unit != 0)
  reach = side * pm_per_mm / 2 / per_unit
  var values = List<(Int, Text)>()
  for count in max(middle - reach, -limit).ceil_div(step)..=min(middle + reach, limit)
      .floor_div(step) {
    degrees = F64((count * step).abs()) / F64(plane.units_per_degree)
    values.push((count * step, degrees.to_fixed(places)))
  }

  values
}

pub fn Projection.meridians(self) -> List<Tick> {
  round_values(@center.x, @per_x, width, plane.max_x).map(((x, degrees)) => Tick {
    label: "{degrees}°{if x < 0 { "W" } else { "E" }}",
    at: @mm_of(Point { ..@center, x }).0,
  })
}

pub fn Projection.parallels(self) -> List<Tick> {
  round_values(@center.y, @per_y, @height, plane.max_y).map(((y, degrees)) => Tick {
    label: "{degrees}°{if y < 0 { "S" } else { "N" }}",
    at: @mm_of(Point { ..@center, y }).1,
  })
}

const max_bar_mm = 40.0

// The longest round distance that fits a scale bar, in kilometers and in millimeters of paper.
pub fn Projection.scale_bar(self) -> (F64, F64) {
  mm_per_km = F64(@per_y) / F64(pm_per_mm) / earth.km_per_unit
  km = earth.round_distances.first_where(length => length * mm_per_km <= max_bar_mm)
    else panic("the closest map has room for the shortest")
  (km, km * mm_per_km)
}
