fn drawn_line(from: (F64, F64), to: (F64, F64), is_dashed: Bool) -> Text {
  var page = Sheet(8, 1), frame = Frame.new((8, 1)), trail = Trail {}
  page.line(from, to, :red, is_dashed, edit trail)
  page.paint(edit frame)
  frame.text().trim()
}

test "a line is solid or dashed" {
  expect drawn_line((0.0, 0.5), (16.0, 0.5), false) == "⠉⠉⠉⠉⠉⠉⠉⠉"
  expect drawn_line((0.0, 0.5), (16.0, 0.5), true) == "⠉⠁ ⠉⠁ ⠉⠁"
  expect drawn_line((0.5, 4.0), (0.5, 0.0), false) == "⡇"
}

test "a line from far off the sheet is cut to it" {
  expect drawn_line((-1e12, 3.5), (1e12, 3.5), false) == "⣀⣀⣀⣀⣀⣀⣀⣀"
}

test "only the cells inside a line are shaded" {
  var page = Sheet(4, 2)
  page.fill([(2.0, -9.0), (6.0, -9.0), (6.0, 4.0), (2.0, 4.0), (2.0, -9.0)], :red)
  expect page.cells.map(cell => cell.shade == :red)
    == [false, true, true, false, false, false, false, false]
}

test "a line passes through a cell though it only cuts a corner, or is shorter than a dot" {
  page = Sheet(3, 2)
  expect page.cells_along([(1.0, 3.1), (3.0, 5.1)]) == Set.of([(0, 0), (0, 1), (1, 1)])
  expect page.cells_along([(2.1, 1.0), (2.2, 1.0)]) == Set.of([(1, 0)])
  expect page.cells_along([(-1e12, 5.0), (1e12, 5.0)]) == Set.of([(0, 1), (1, 1), (2, 1)])
}
