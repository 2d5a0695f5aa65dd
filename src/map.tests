import ./shapes { circle, contours_of, town }
import ./study { Interpretation, Study }

fn labelled(pins: [Pin]) -> Text {
  var page = Sheet(12, 1), frame = Frame.new((12, 1))
  for pin in pins { draw_mark(edit page, pin) }
  for pin in pins { draw_grade(edit page, pin) }
  page.paint(edit frame)
  frame.text().trim()
}

test "the grades of neighboring towns don't run together" {
  west = Pin { column: 2, row: 0, name: "A", grade: "X", verdict: :agrees }
  expect labelled([west, Pin { ..west, column: 5, grade: "I" }]) == "●X ●I"
  expect labelled([west, Pin { ..west, column: 4, grade: "I" }]) == "X● ●I"
}

// The braille dots of each cell, as bits.
fn dots_of(state: Desk) -> List<Int> {
  (columns, rows) = (state.viewport.columns, state.viewport.rows)
  var frame = Frame.new((columns, rows))
  draw(edit frame, state)
  frame.text()
    .lines()
    .flat_map(line => line.pad_end(columns).char_list())
    .map(char => if char is '\u{2800}'..='⣿' { Int(char) - 0x2800 } else { 0 })
}

// A circle around the only town. It's dashed all the way if the reach is 1 km, and solid at 99 km.
fn ring(reach: Int, radius: Int, x: Int = 0) -> Interpretation {
  Interpretation { name: "A", reach, contours: contours_of([circle(6, radius, x)]) }
}

// The first of these is open. Starting a draft takes away the points, which hide some dots.
fn desk_with(take rivals: List<Interpretation>) -> Desk {
  var state = Desk(Study.of([town("A", "VI", 0)], rivals, 0))
  state.start_curve()
  state
}

type Shift = Int where -3 <= it <= 3
type Distance = Int where 1 <= it <= 99

test "the open curve's dashes and gaps stay as they are, whatever rival is traced" (
  reach: Distance,
  growth: Shift,
  x: Shift,
) {
  var state = desk_with([ring(1, 30), ring(reach, 30 + growth, x)])
  (solid, dashed) = (dots_of(desk_with([ring(99, 30)])), dots_of(state))
  state.trace_next()
  for cell, dots in dots_of(state) {
    if solid[cell] != 0 { expect dots == dashed[cell] }
  }
}

test "a rival has the same dashes when it's traced as when it's open" (reach: Distance, x: Shift) {
  var state = desk_with([ring(reach, 30, 3 * x), Interpretation { name: "Blank" }])
  own = dots_of(state)
  state.open_rival(1)
  state.trace_next()
  expect dots_of(state) == own
}
