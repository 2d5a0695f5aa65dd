// The state of the interface, and what the archivist can do to it. It uses no ports.
import ./plane { Point }
import ./study { Study }
import ./viewport { Viewport }

pub type Desk {
  pub readonly study: Study,
  pub readonly viewport: Viewport,
  pub readonly cursor: Point,
  // Until she pans or zooms, the map is fitted again whenever the screen changes size.
  is_fitted: Bool = true,
}

// The places that a fitted map shows.
fn landmarks(shown: Study) -> List<Point> {
  shown.towns.map(town => town.place)
    + shown.current().contours.curves.flat_map(curve => curve.outline)
}

pub fn Desk.new(take opened: Study) -> Desk {
  // The size is a stand-in until the screen gives its own.
  fitted = Viewport.around(landmarks(opened), 80, 24)
  Desk { study: opened, viewport: fitted, cursor: fitted.center }
}

pub fn Desk.fit(edit self) {
  @viewport = Viewport.around(landmarks(@study) + [@cursor], @viewport.columns, @viewport.rows)
  @is_fitted = true
}

pub fn Desk.resize(edit self, columns: Size, rows: Size) {
  if (columns, rows) == (@viewport.columns, @viewport.rows) { return }
  (@viewport.columns, @viewport.rows) = (columns, rows)
  if @is_fitted { @fit() } else { @viewport.follow(@cursor) }
}

pub fn Desk.zoom(edit self, is_closer: Bool) {
  @viewport.zoom(is_closer, @cursor)
  @is_fitted = false
}

fn Desk.put_cursor(edit self, place: Point) {
  center = @viewport.center
  @cursor = place
  @viewport.follow(place)
  if @viewport.center != center { @is_fitted = false }
}

pub fn Desk.move_by(edit self, right: Int, down: Int) {
  @put_cursor(@viewport.step(@cursor, right, down))
}

// The position of the town in the cursor's cell, or of the nearest if there are several.
pub fn Desk.town_at_cursor(self) -> Size? {
  index = try @study.towns.find_min_by(town => @viewport.gap(town.place, @cursor))
  is_here = @viewport.cell_of(@study.towns[index].place) == @viewport.cell_of(@cursor)
  if is_here { index } else { none }
}
