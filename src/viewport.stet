// The part of the map that's on the screen. A cell has 2 by 4 braille dots, which are square.
import ./earth
import ./plane { Bounds, Point }

pub const dots_across = 2
pub const dots_down = 4

// The height of a dot in map units. At the largest, the whole map fits in a few rows.
type Scale = Int where 1 <= it <= plane.max_y

pub data Viewport {
  center: Point,
  scale: Scale,
  // A dot's width over its height in map units. It's fixed, so that panning doesn't bend the map.
  aspect: F64,
  columns: Size,
  rows: Size,
}

// Shows all of these places with a margin for their labels, and at least some 20 km.
pub fn Viewport.around(places: [Point], columns: Size, rows: Size) -> Viewport {
  require not places.is_empty()

  Bounds { west, east, south, north } = plane.bounds_of(places)
  center = Point { x: (west + east) / 2, y: (south + north) / 2 }

  // Meridians meet at a pole, so a map there is stretched no more than one at 87°.
  aspect = 1.0 / max(earth.narrowing(center.y), 0.05)
  wide = F64(east - west) / aspect / F64(max(columns - 12, 1) * dots_across)
  tall = F64(max(north - south, 18_000)) / F64(max(rows - 3, 1) * dots_down)
  scale = max(wide, tall).ceil().to_int_clamped(1, plane.max_y)
  Viewport { center, scale, aspect, columns, rows }
}

fn Viewport.dot_width(self) -> Int {
  (F64(@scale) * @aspect).round().to_int_clamped(1, plane.max_x)
}

// This is at the center's latitude, which changes as she pans, though `aspect` doesn't.
pub fn Viewport.km_per_column(self) -> F64 {
  F64(@dot_width() * dots_across) * earth.km_per_unit * earth.narrowing(@center.y)
}

// Where a place is, in dots from the top left. The center is in the middle of a cell.
pub fn Viewport.dot_of(self, place: Point) -> (F64, F64) {
  (
    F64(place.x - @center.x) / F64(@dot_width()) + F64(@columns / 2 * dots_across + 1),
    F64(@center.y - place.y) / F64(@scale) + F64(@rows / 2 * dots_down + 2),
  )
}

// The column and the row of a place, which may be off the screen.
pub fn Viewport.cell_of(self, place: Point) -> (Int, Int) {
  (width, height) = (@dot_width() * dots_across, @scale * dots_down)
  (
    (place.x - @center.x + width / 2).floor_div(width) + @columns / 2,
    (@center.y - place.y + height / 2).floor_div(height) + @rows / 2,
  )
}

// The place that's this many cells right of and below another. It stops at the edge of the map.
pub fn Viewport.step(self, from: Point, right: Int, down: Int) -> Point {
  Point {
    x: (from.x + right * dots_across * @dot_width()).clamp(-plane.max_x, plane.max_x),
    y: (from.y - down * dots_down * @scale).clamp(-plane.max_y, plane.max_y),
  }
}

pub fn Viewport.has_cell(self, column: Int, row: Int) -> Bool {
  0 <= column < @columns and 0 <= row < @rows
}

// The place in the middle of a cell.
pub fn Viewport.place_of(self, column: Int, row: Int) -> Point {
  @step(@center, column - @columns / 2, row - @rows / 2)
}

// How many columns or rows apart two places are, whichever is more.
pub fn Viewport.cells_apart(self, a: Point, b: Point) -> Int {
  (first, second) = (@cell_of(a), @cell_of(b))
  max((first.0 - second.0).abs(), (first.1 - second.1).abs())
}

// The square of the distance on the screen, in dots.
pub fn Viewport.gap(self, a: Point, b: Point) -> F64 {
  (F64(a.x - b.x) / F64(@dot_width())).powi(2) + (F64(a.y - b.y) / F64(@scale)).powi(2)
}

// Pans as little as it takes to show a place.
pub fn Viewport.follow(edit self, place: Point) {
  (column, row) = @cell_of(place)
  right = column - column.clamp(0, max(@columns - 1, 0))
  down = row - row.clamp(0, max(@rows - 1, 0))
  @center = @step(@center, right, down)
}

// Zooms by one step, and keeps `anchor` in its cell.
pub fn Viewport.zoom(edit self, is_closer: Bool, anchor: Point) {
  (column, row) = @cell_of(anchor)
  @scale = if is_closer {
    max(@scale * 2 / 3, 1)
  } else {
    min((@scale * 3).ceil_div(2), plane.max_y)
  }

  @center = @step(anchor, @columns / 2 - column, @rows / 2 - row)
}
