// Picking up, adding and removing the points of curves that are already drawn.
part of desk

// A point of a curve, by their positions.
data Handle { curve: Size, point: Size, place: Point }

// The point that she means by a place, of those that are at most `max_cells` from it. One in that
// very cell beats a nearer one in the next, and the selected curve's, which is shown, beats others.
fn Desk.nearest_handle(self, place: Point, max_cells: Int = Int.max_value()) -> Handle? {
  var handles = List<Handle>()
  for curve, drawn in @contours().curves {
    for point, at in drawn.points {
      if @viewport.cells_apart(at, place) <= max_cells {
        handles.push(Handle { curve, point, place: at })
      }
    }
  }

  copy handles.min_by(handle => {
    is_elsewhere = @viewport.cells_apart(handle.place, place) > 0
    is_unseen = @selected != some(handle.curve)
    (is_elsewhere, is_elsewhere or is_unseen, @viewport.gap(handle.place, place), is_unseen)
  })
}

fn Desk.hold(edit self, handle: Handle) {
  @selected = handle.curve
  @put_cursor(handle.place)
  @mode = :dragging(Grip { curve: handle.curve, point: handle.point })
}

// Picks up the point that's nearest to the cursor.
pub fn Desk.pick_up(edit self) {
  handle =
    @nearest_handle(@cursor) else return @notice.add("There's no curve yet. Press d to draw one.")
  @hold(handle)
}

pub fn Desk.drop_point(edit self) {
  claim @mode is :browsing and @settled.rivals == old @study.rivals

  @settle()
}

// Adds a point where the selected curve comes nearest to the cursor, and picks it up.
pub fn Desk.add_point(edit self) {
  index = @selected else return
  curve = @contours().curves[index]
  var candidates = List<Handle>()
  for corner, place in curve.outline {
    // The corners at each end of a span are points already, and those beside them are too close.
    if 1 < corner % curves.edges_per_span < curves.edges_per_span - 1 {
      candidates.push(Handle { curve: index, point: corner / curves.edges_per_span + 1, place })
    }
  }

  added = candidates.min_by(handle => @viewport.gap(handle.place, @cursor))
    else panic("an outline has corners between its points")
  var points = curve.points
  points.insert(added.point, added.place)
  @reshape(index, curve.grade, points) catch fault { return @refuse(fault) }
  @hold(added)
}

// Removes the point that's held, or else the one under the cursor.
pub fn Desk.remove_point(edit self) {
  handle = if @mode is :dragging(grip) {
    Handle { curve: grip.curve, point: grip.point, place: @cursor }
  } else {
    @nearest_handle(@cursor, max_cells: 0)
      else return @notice.add("There's no point here. Press . to go to one.")
  }

  curve = @contours().curves[handle.curve]
  var points = curve.points
  points.remove(handle.point)
  @reshape(handle.curve, curve.grade, points) catch fault { return @refuse(fault) }
  @selected = handle.curve
  @settle()
}

// Goes to the selected curve's nearest point, or from one of its points to the next.
pub fn Desk.visit_point(edit self, step: Int) {
  points = @contours().curves[@selected else return].points
  nearest =
    points.find_min_by(point => @viewport.gap(point, @cursor)) else panic("a curve has points")
  next = if points[nearest] == @cursor { (nearest + step).floor_mod(points.size) } else { nearest }
  @put_cursor(points[next])
}

// A click places a draft's point, picks up a point that's in or beside its cell, or else just moves
// the cursor.
pub fn Desk.click(edit self, column: Int, row: Int) {
  place = @viewport.place_of(column, row)
  @move_to(place)
  match @mode {
    :drawing(_) => @place_point()
    :dragging(_) => {}
    :browsing => if @nearest_handle(place, max_cells: 1) is some(handle) { @hold(handle) }
  }
}

// The map would run away under a pointer that has left it, so the cursor stops at its edge.
pub fn Desk.drag_to(edit self, column: Int, row: Int) {
  claim @mode == old @mode and identical(@settled, old @settled)

  if @viewport.has_cell(column, row) { @move_to(@viewport.place_of(column, row)) }
}
