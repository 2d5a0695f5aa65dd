import ./measures
import ./rectangles { Rect }
import ./samples
import ./shapes { circle, contours_of, town }
import ./sitting { Sitting }
import ./study { Interpretation, Study }

fn labelled(pins: [Pin]) -> Text {
  var page = Sheet(12, 1), frame = Frame.new((12, 1))
  for pin in pins { draw_town_mark(edit page, pin) }
  for pin in pins { draw_town_grade(edit page, pin) }
  page.paint(edit frame)
  frame.text().trim()
}

test "the grades of neighboring towns don't run together" {
  west = Pin { column: 2, row: 0, name: "A", grade: "X", verdict: :agrees }
  expect labelled([west, Pin { ..west, column: 5, grade: "I" }]) == "●X ●I"
  expect labelled([west, Pin { ..west, column: 4, grade: "I" }]) == "X● ●I"
}

fn cells_of(state: Desk) -> List<Char> {
  (columns, rows) = (state.viewport.columns, state.viewport.rows)
  var frame = Frame.new((columns, rows))
  draw(edit frame, state)
  frame.text().lines().flat_map(line => line.pad_end(columns).char_list())
}

// The braille dots of each cell, as bits.
fn dots_of(state: Desk) -> List<Int> {
  cells_of(state).map(char => if char is '\u{2800}'..='⣿' { Int(char) - 0x2800 } else { 0 })
}

// A circle around the only town. It's dashed all the way if the reach is 1 km, and solid at 99 km.
fn ring(reach: Int, radius: Int, x: Int = 0) -> Interpretation {
  Interpretation { name: "A", reach, contours: contours_of([circle(6, radius, x)]) }
}

// The first of these is open. Starting a draft takes away the points, which hide some dots.
fn desk_with(take rivals: List<Interpretation>) -> Desk {
  var state = Desk(Study.of([town("A", "VI", 0)], rivals, 0))
  state.start_curve()
  state
}

type Shift = Int where -3 <= it <= 3
type Distance = Int where 1 <= it <= 99

test "the open curve's dashes and gaps stay as they are, whatever rival is traced" (
  reach: Distance,
  growth: Shift,
  x: Shift,
) {
  var state = desk_with([ring(1, 30), ring(reach, 30 + growth, x)])
  (solid, dashed) = (dots_of(desk_with([ring(99, 30)])), dots_of(state))
  state.trace_next()
  for cell, dots in dots_of(state) {
    if solid[cell] != 0 { expect dots == dashed[cell] }
  }
}

test "a rival has the same dashes when it's traced as when it's open" (reach: Distance, x: Shift) {
  var state = desk_with([ring(reach, 30, 3 * x), Interpretation { name: "Blank" }])
  own = dots_of(state)
  grade = cells_of(state).find('[') else panic("the open curve has its grade")
  state.open_rival(1)
  state.trace_next()
  var traced = dots_of(state)
  for cell in grade..grade + "[VI]".size { traced[cell] = 0 }
  expect traced == own
}

// A grade in brackets, and the cells that it takes.
data Tag { text: Text, cells: List<(Int, Int)> }

fn tags_of(state: Desk) -> List<Tag> {
  (cells, columns) = (cells_of(state), state.viewport.columns)
  var tags = List<Tag>()
  for first, char in cells {
    if char != '[' { continue }
    size = (cells[first..].find(']') else panic("a grade is whole")) + 1
    tags.push(Tag {
      text: cells[first..first + size].map(letter => "{letter}").join(""),
      cells: List.filled_by(size, at => (first % columns + at, first / columns)),
    })
  }

  tags
}

// The dots of its cells.
fn Tag.rect(self) -> Rect {
  (column, row) = @cells[0]
  Rect { left: F64(2 * column), top: F64(4 * row), width: F64(2 * @cells.size), height: 4.0 }
}

type Offset = Int where -35 <= it <= 35
type Zooms = Int where 0 <= it <= 4

test "a curve's grade is on its line, and hides no town or point" (
  places: List<(Offset, Offset)>,
  zooms: Zooms,
) {
  all = [town("A", "VI", 0)] + places.map(((x, y)) => town("B", "?", x, y))
  drawn = contours_of([circle(6, 30), circle(7, 27), circle(8, 8)])
  var state = Desk(Study.of(all, [Interpretation { name: "A", contours: drawn }], 0))
  for _ in 0..zooms { state.zoom(true) }

  view = state.viewport
  points = all.map(one => one.place) + drawn.curves.flat_map(curve => curve.points)
  for tag in tags_of(state) {
    expect not points.any(point => tag.cells.has(view.cell_of(point)))

    curve = drawn.curves.first_where(one => tag.text == "[{grades.roman(one.grade)}]")
      else panic("{tag.text} is no curve's grade")
    var alone = Sheet(view.columns, view.rows), trail = Trail {}
    corners = curve.outline.map(corner => view.dot_of(corner))
    for i in 1..corners.size {
      alone.line(corners[i - 1], corners[i], :red, false, edit trail)
    }

    expect trail.cells.any(((column, row)) => {
      tag.cells.any(cell => (cell.0 - column).abs() <= 1 and (cell.1 - row).abs() <= 1)
    })
  }
}

// Names each grade that covers a cell of a curve of another grade. A curve that only runs along a
// cell's edge doesn't pass through it.
fn misplaced_tags(state: Desk) -> List<Text> {
  var faults = List<Text>()
  for tag in tags_of(state) {
    for curve in state.contours().curves {
      grade = grades.roman(curve.grade)
      corners = curve.outline.map(corner => state.viewport.dot_of(corner))
      if tag.text != "[{grade}]" and measures.passes_through(corners, tag.rect().grown(-1e-6)) {
        faults.push("{tag.text} is on the {grade}")
      }
    }
  }

  faults
}

test "the sample shows its four grades" {
  state = Sitting.of(samples.study(), (120, 40)).state
  expect tags_of(state).map(tag => tag.text).sorted() == ["[IX]", "[VIII]", "[VII]", "[VI]"]
  expect misplaced_tags(state) == []
}

test "with a distant city, no grade lies across another curve" {
  seat = Sitting.of(samples.study(samples.milano), each((120, 40), (80, 24)))
  expect misplaced_tags(seat.state) == []
}

type Gap = Int where 1 <= it <= 6
type Gaps = List<Gap> where 1 <= it.size <= 5
type Far = Int where -400 <= it <= 400

// The curves lie that far apart, and have two islands in their middle.
test "at any scale, no grade covers a cell of a curve of another grade" (
  gaps: Gaps,
  city: (Far, Far),
  zooms: Zooms,
) {
  var drawn = contours_of([circle(10, 2, -3), circle(10, 2, 3)]), radius = 6
  for index, gap in gaps {
    radius += gap
    drawn.add(circle(9 - index, radius))
  }

  all = [town("A", "X", 0), town("City", "II", city.0, city.1)]
  var state = Desk(Study.of(all, [Interpretation { name: "A", contours: drawn }], 0))
  state.move_to(all[0].place)
  for _ in 0..zooms { state.zoom(true) }
  expect misplaced_tags(state) == []
}
