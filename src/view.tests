import ./shapes { circle }
import ./sitting { Sitting }

test "the map shows each town with its grade, and a lost report as a question" {
  var desk = Sitting()
  screen = desk.screen()
  expect screen.contains("●VI-VII") and screen.contains("Terni")
  expect screen.contains(" ? ") and screen.contains("Sellano")
}

test "the town under the cursor is described" {
  var desk = Sitting()
  expect desk.screen().contains("Norcia IX-X · band I-XII: agrees")
  expect desk.press("kl").contains("0.03°N 0.02°E · band I-XII")
  expect desk.press("\x1b[B\x1b[D").contains("Norcia IX-X · band")
}

test "the map follows the cursor, and f brings the towns back" {
  var desk = Sitting()
  expect not desk.press("+++" + "L".repeat(20)).contains("Norcia")
  expect desk.press("f").contains("Terni")
}

test "a screen of any size can be drawn" (columns: u8, rows: u8) {
  _ = Sitting([circle(6, 30)], (Int(columns), Int(rows)))
}

test "a screen with no columns can be drawn" { _ = Sitting([circle(6, 30)], (0, 7)) }

test "disagreeing towns are marked, and a town with no report isn't" {
  var desk = Sitting([circle(7, 20), circle(11, 2, x: 10)])
  screen = desk.screen()
  expect screen.contains("▼V ") and screen.contains("●VI-VII") and screen.contains(" ? ")
  expect screen.count("▼") == 1 and not screen.contains("▲")

  desk = Sitting([circle(4, 20)])
  expect desk.screen().contains("▲VI-VII") and desk.screen().contains("▲IV")
}

fn dots_on(screen: Str) -> Int {
  screen.char_list()
    .sum(char => if char is '\u{2800}'..='⣿' { Int(u8.wrap(Int(char)).count_ones()) } else { 0 })
}

test "a curve with no evidence nearby has half the dots of one that has some" {
  var near = Sitting([circle(6, 10, x: 40, y: 40)]), far = Sitting([circle(6, 10, x: -40, y: 40)])
  expect 35 < 100 * dots_on(far.screen()) / dots_on(near.screen()) < 65
}
