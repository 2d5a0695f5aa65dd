import ./sitting { Sitting }

test "the map shows each town with its grade, and a lost report as a question" {
  var desk = Sitting()
  screen = desk.screen()
  expect screen.contains("●VI-VII") and screen.contains("Terni")
  expect screen.contains(" ? ") and screen.contains("Sellano")
}

test "the town under the cursor is described" {
  var desk = Sitting()
  expect desk.screen().contains("Norcia IX-X · band I-XII: agrees")
  expect desk.press("kl").contains("0.03°N 0.02°E · band I-XII")
  expect desk.press("\x1b[B\x1b[D").contains("Norcia IX-X · band")
}

test "the map follows the cursor, and f brings the towns back" {
  var desk = Sitting()
  expect not desk.press("+++" + "L".repeat(20)).contains("Norcia")
  expect desk.press("f").contains("Terni")
}

test "a screen of any size can be drawn" (columns: u8, rows: u8) {
  _ = Sitting((Int(columns), Int(rows)))
}
