import ./shapes { circle, contours_of, town }
import ./study { Interpretation, Study }

fn labelled(pins: [Pin]) -> Text {
  var page = Sheet(12, 1), frame = Frame.new((12, 1))
  for pin in pins { draw_mark(edit page, pin) }
  for pin in pins { draw_grade(edit page, pin) }
  page.paint(edit frame)
  frame.text().trim()
}

test "the grades of neighboring towns don't run together" {
  west = Pin { column: 2, row: 0, name: "A", grade: "X", verdict: :agrees }
  expect labelled([west, Pin { ..west, column: 5, grade: "I" }]) == "●X ●I"
  expect labelled([west, Pin { ..west, column: 4, grade: "I" }]) == "X● ●I"
}

fn cells_of(state: Desk) -> List<Char> {
  (columns, rows) = (state.viewport.columns, state.viewport.rows)
  var frame = Frame.new((columns, rows))
  draw(edit frame, state)
  frame.text().lines().flat_map(line => line.pad_end(columns).char_list())
}

// The braille dots of each cell, as bits.
fn dots_of(state: Desk) -> List<Int> {
  cells_of(state).map(char => if char is '\u{2800}'..='⣿' { Int(char) - 0x2800 } else { 0 })
}

// A circle around the only town. It's dashed all the way if the reach is 1 km, and solid at 99 km.
fn ring(reach: Int, radius: Int, x: Int = 0) -> Interpretation {
  Interpretation { name: "A", reach, contours: contours_of([circle(6, radius, x)]) }
}

// The first of these is open. Starting a draft takes away the points, which hide some dots.
fn desk_with(take rivals: List<Interpretation>) -> Desk {
  var state = Desk(Study.of([town("A", "VI", 0)], rivals, 0))
  state.start_curve()
  state
}

type Shift = Int where -3 <= it <= 3
type Distance = Int where 1 <= it <= 99

test "the open curve's dashes and gaps stay as they are, whatever rival is traced" (
  reach: Distance,
  growth: Shift,
  x: Shift,
) {
  var state = desk_with([ring(1, 30), ring(reach, 30 + growth, x)])
  (solid, dashed) = (dots_of(desk_with([ring(99, 30)])), dots_of(state))
  state.trace_next()
  for cell, dots in dots_of(state) {
    if solid[cell] != 0 { expect dots == dashed[cell] }
  }
}

test "a rival has the same dashes when it's traced as when it's open" (reach: Distance, x: Shift) {
  var state = desk_with([ring(reach, 30, 3 * x), Interpretation { name: "Blank" }])
  own = dots_of(state)
  grade = cells_of(state).find('[') else panic("the open curve has its grade")
  state.open_rival(1)
  state.trace_next()
  var traced = dots_of(state)
  for cell in grade..grade + "[VI]".size { traced[cell] = 0 }
  expect traced == own
}

type Offset = Int where -35 <= it <= 35
type Zooms = Int where 0 <= it <= 4

test "a curve's grade is on its line, and hides no town or point" (
  places: List<(Offset, Offset)>,
  zooms: Zooms,
) {
  all = [town("A", "VI", 0)] + places.map(((x, y)) => town("B", "?", x, y))
  drawn = contours_of([circle(6, 30), circle(7, 27), circle(8, 8)])
  var state = Desk(Study.of(all, [Interpretation { name: "A", contours: drawn }], 0))
  for _ in 0..zooms { state.zoom(true) }

  view = state.viewport
  cells = cells_of(state)
  points = all.map(one => one.place) + drawn.curves.flat_map(curve => curve.points)
  for first, char in cells {
    if char != '[' { continue }
    size = (cells[first..].find(']') else panic("a grade is whole")) + 1
    covered = List.filled_by(size, at => ((first + at) % view.columns, first / view.columns))
    expect not points.any(point => covered.has(view.cell_of(point)))

    tag = cells[first..first + size].map(letter => "{letter}").join("")
    curve = drawn.curves.first_where(one => tag == "[{grades.roman(one.grade)}]")
      else panic("{tag} is no curve's grade")
    var alone = Sheet(view.columns, view.rows)
    draw_outline(edit alone, view, curve.outline, palette.faint)
    expect alone.take_trail().any(((column, row)) => {
      covered.any(cell => (cell.0 - column).abs() <= 1 and (cell.1 - row).abs() <= 1)
    })
  }
}
