// Draws the map.
import extra/tui { Color, Frame, Style }
import ./curves { CurveGrade }
import ./desk { Desk, Draft }
import ./earth
import ./evidence { Stretch }
import ./grades
import ./palette
import ./plane { Point }
import ./prominence { stands_out_on_screen }
import ./sheet { Cells, MayHide, Sheet, Trail }
import ./verdicts { Verdict }
import ./viewport { Viewport }

// A town that's on the screen.
data Pin { column: Int, row: Int, name: Text, grade: Text, verdict: Verdict }

// A cell has one pin, or a hidden town's name and grade would stand beside another's mark. Those
// that come first get the room for their labels.
fn visible_pins(state: Desk, page: Sheet) -> List<Pin> {
  order = List
    .filled_by(state.study.towns.size, index => Size(index))
    .sorted_by(index => state.precedence(index))
  var pins = List<Pin>(), taken = Set<(Int, Int)>()
  for index in order {
    town = state.study.towns[index]
    (column, row) = state.viewport.cell_of(town.place)
    if not page.has_cell(column, row) or taken.has((column, row)) { continue }
    taken.add((column, row))
    grade = if town.report is :graded(range) { range.label() } else { "" }
    verdict = state.study.current_findings().towns[index].verdict
    pins.push(Pin { column, row, name: town.name, grade, verdict })
  }

  pins
}

// A grade has a clear cell at its far end, or X beside I would read as XI. So would × beside I, so
// there's a blank between those too. Only a town that stands out may hide a line, since a gap in a
// line looks like a dash.
fn draw_town_grade(edit page: Sheet, pin: Pin) {
  blank = if pin.verdict == :set_aside { " " } else { "" }
  width = blank.size + pin.grade.size
  at_most: MayHide = if stands_out_on_screen(pin.verdict) { :lines } else { :nothing }
  for may_hide in [MayHide.nothing, at_most] {
    for (label, column, far_end) in [
      (blank + pin.grade, pin.column + 1, pin.column + width + 1),
      (pin.grade + blank, pin.column - width, pin.column - width - 1),
    ] {
      if page.has_room(column, pin.row, width, may_hide)
          and page.has_room(far_end, pin.row, 1, may_hide: :lines) {
        return page.write(column, pin.row, label, palette.town_style(pin.verdict))
      }
    }
  }
}

// A name goes wherever it has a clear cell at each end, and is left out if there's no such place.
fn draw_town_name(edit page: Sheet, pin: Pin) {
  width = tui.display_width(pin.name)
  style = Style { color: if pin.verdict.disagrees { palette.bright } else { palette.faint } }
  for (right, down) in [(0, 1), (0, -1), (1 - width, 1), (1 - width, -1)] {
    (column, row) = (pin.column + right, pin.row + down)
    if page.has_room(column - 1, row, width + 2, may_hide: :nothing) {
      return page.write(column, row, pin.name, style)
    }
  }
}

// Draws the longest bar of a round length that takes at most 16 columns.
fn draw_scale(edit page: Sheet, view: Viewport) {
  for km in earth.round_distances {
    if (km / view.km_per_column()).round().to_int(2, 16) is some(width) {
      bar = "├{"─".repeat(width - 1)}┤ {km} km"
      return page.write(1, page.rows - 1, bar, Style { color: palette.faint })
    }
  }
}

// Returns the cells that it's drawn in, gaps included.
fn draw_stretches(
  edit page: Sheet,
  view: Viewport,
  pieces: [Stretch],
  solid: Color,
  dashes: Color,
) -> Cells {
  var trail = Trail {}
  for piece in pieces {
    (from, to) = (view.dot_of(piece.from), view.dot_of(piece.to))
    ink = if piece.has_evidence { solid } else { dashes }
    page.line(from, to, ink, is_dashed: not piece.has_evidence, trail: edit trail)
  }

  trail.cells
}

// The cells that a curve is in. Its own grade stands where it's `drawn`, with a dot or a gap. Other
// grades keep out of all that it has `crossed`, where it may only cut a corner.
data Footprint { grade: CurveGrade, drawn: Cells, crossed: Cells }

fn draw_curves(edit page: Sheet, state: Desk) -> List<Footprint> {
  var footprints = List<Footprint>()
  (view, drawn) = (state.viewport, state.contours())
  for index in drawn.weakest_first() {
    curve = drawn.curves[index]
    corners = curve.outline.map(corner => view.dot_of(corner))
    page.fill(corners, palette.shade(curve.grade))
    pieces = state.study.current_findings().curves[index].stretches
    (solid, dashes) = (palette.line(curve.grade), palette.dashes(curve.grade))
    cells = draw_stretches(edit page, view, pieces, solid, dashes)
    crossed = page.cells_along(corners).union(cells)
    footprints.push(Footprint { grade: curve.grade, drawn: cells, crossed })
  }

  footprints
}

// Writes a curve's grade on its line. It never covers a curve of another grade, nor another island
// if that can be helped. The brackets and a clear cell at each end keep it from reading as a town's
// report, even with no color.
fn draw_curve_grade(edit page: Sheet, footprints: [Footprint], own: Size, points: Cells) {
  grade = footprints[own].grade
  tag = "[{grades.roman(grade)}]"
  indents = List.filled_by(tag.size, indent => indent).sorted_by(at => (at - tag.size / 2).abs())
  for may_hide_islands in [false, true] {
    for indent in indents {
      for (column, row) in footprints[own].drawn {
        first = column - indent
        if not page.has_room(first - 1, row, tag.size + 2, may_hide: :lines) { continue }
        covered = Set.of(List.filled_by(tag.size, offset => (first + offset, row)))
        if points.has_any(covered) { continue }
        if footprints.any(other => other.grade != grade and other.crossed.has_any(covered)) {
          continue
        }

        if may_hide_islands or footprints.count(curve => curve.crossed.has_any(covered)) == 1 {
          return page.write(first, row, tag, palette.chip(grade))
        }
      }
    }
  }
}

// The grades keep off the points that aren't shown too, so that they stay put as she selects a
// curve. The strongest curves are the shortest, and choose first.
fn draw_curve_grades(edit page: Sheet, state: Desk, footprints: [Footprint]) {
  places = state.contours().curves.flat_map(curve => curve.points)
  points = Set.of(places.map(place => state.viewport.cell_of(place)))
  for own in reverse 0..footprints.size { draw_curve_grade(edit page, footprints, own, points) }
}

fn draw_outline(edit page: Sheet, view: Viewport, outline: [Point], ink: Color) {
  var trail = Trail {}
  for i in 1..outline.size {
    (from, to) = (view.dot_of(outline[i - 1]), view.dot_of(outline[i]))
    page.line(from, to, ink, is_dashed: false, trail: edit trail)
  }
}

// Draws a rival's curves in gray, under those of the open interpretation. It keeps out of their
// gaps too, or it would fill in the dashes.
fn draw_traced(edit page: Sheet, state: Desk, rival: Size, footprints: [Footprint]) {
  var tracing = Sheet(page.columns, page.rows)
  for found in state.study.findings[rival].curves {
    _ = draw_stretches(edit tracing, state.viewport, found.stretches, palette.faint, palette.faint)
  }

  var kept: Cells = Set()
  for curve in footprints { kept.add_all(curve.drawn) }
  page.underlay(tracing, kept)
  page.write(1, 0, "Gray: {state.study.rivals[rival].name}", Style { color: palette.faint })
}

// Shows in white the curve that closing the draft would give, and in gray what another point at the
// cursor would make of it.
fn draw_draft(edit page: Sheet, state: Desk, draft: Draft) {
  last = draft.points.last() else return
  if last != state.cursor and curves.smooth(draft.points + [state.cursor]) is some(outline) {
    draw_outline(edit page, state.viewport, outline, palette.faint)
  }

  if curves.smooth(draft.points) is some(outline) {
    draw_outline(edit page, state.viewport, outline, palette.bright)
  }
}

fn draw_points(edit page: Sheet, view: Viewport, grade: CurveGrade, points: [Point]) {
  for point in points {
    (column, row) = view.cell_of(point)
    page.write(column, row, "◆", Style { color: palette.line(grade) })
  }
}

// Draws the points of the draft, or else of the selected curve.
fn draw_active_points(edit page: Sheet, state: Desk) {
  if state.mode is :drawing(draft) {
    draw_points(edit page, state.viewport, draft.grade, draft.points)
  } else if state.selected is some(index) {
    curve = state.contours().curves[index]
    draw_points(edit page, state.viewport, curve.grade, curve.points)
  }
}

fn draw_town_mark(edit page: Sheet, pin: Pin) {
  page.write(pin.column, pin.row, palette.mark(pin.verdict), palette.town_style(pin.verdict))
}

pub fn draw(edit frame: Frame, state: Desk) {
  var page = Sheet(frame.columns, frame.rows)
  footprints = draw_curves(edit page, state)
  if state.traced is some(rival) { draw_traced(edit page, state, rival, footprints) }
  if state.mode is :drawing(draft) { draw_draft(edit page, state, draft) }
  draw_scale(edit page, state.viewport)

  // A curve's point may hide a town, but not one that stands out.
  pins = visible_pins(state, page)
  for pin in pins { draw_town_mark(edit page, pin) }
  draw_active_points(edit page, state)
  for pin in pins {
    if stands_out_on_screen(pin.verdict) { draw_town_mark(edit page, pin) }
  }

  for pin in pins { draw_town_grade(edit page, pin) }
  for pin in pins { draw_town_name(edit page, pin) }
  draw_curve_grades(edit page, state, footprints)

  (column, row) = state.viewport.cell_of(state.cursor)
  under = pins.first_where(pin => (pin.column, pin.row) == (column, row))
  glyph = if state.mode is :dragging(_) {
    "◆"
  } else if under is some(pin) {
    palette.mark(pin.verdict)
  } else {
    "+"
  }

  page.write(column, row, glyph, Style { color: palette.bright, reverse: true, bold: true })
  page.paint(edit frame)
}
