fn labelled(pins: [Pin]) -> Text {
  var page = Sheet(12, 1), frame = Frame.new((12, 1))
  for pin in pins { draw_mark(edit page, pin) }
  for pin in pins { draw_grade(edit page, pin) }
  page.paint(edit frame)
  frame.text().trim()
}

test "the grades of neighboring towns don't run together" {
  west = Pin { column: 2, row: 0, name: "A", grade: "X", verdict: :agrees }
  expect labelled([west, Pin { ..west, column: 5, grade: "I" }]) == "●X ●I"
  expect labelled([west, Pin { ..west, column: 4, grade: "I" }]) == "X● ●I"
}
