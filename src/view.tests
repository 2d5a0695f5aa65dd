import ./plane { Point }
import ./samples
import ./shapes { at, circle, town }
import ./sitting { Sitting, escape, large_ring, small_ring }
import ./towns { Town }

test "the map shows each town with its grade, and a lost report as a question" {
  var desk = Sitting()
  screen = desk.map_text()
  expect screen.contains("●VI-VII") and screen.contains("Terni")
  expect screen.contains(" ? ") and screen.contains("Sellano")
}

test "the town under the cursor is described" {
  var desk = Sitting()
  expect desk.screen().contains("Norcia IX-X · band I-XII: agrees")
  expect desk.press("kl").contains("0.03°N 0.02°E · band I-XII")
  expect desk.press("\x1b[B\x1b[D").contains("Norcia IX-X · band")
}

test "the town under the cursor is described even if one in the next cell is nearer" {
  var desk = Sitting.among([town("Under", "V", 0, 2), town("Beside", "VI", 1, 3)])
  expect desk.press("k").contains("Under V · band")
}

test "the map follows the cursor, and f brings the towns back" {
  var desk = Sitting()
  expect not desk.press("+++" + "L".repeat(20)).contains("Norcia")
  expect desk.press("f").contains("Terni")
}

test "= and the wheel zoom as + and - do" {
  var desk = Sitting.of(samples.study(), (120, 40))
  var by_equals = copy desk, by_wheel = copy desk
  (fitted, closer) = (desk.screen(), desk.press("+"))
  expect closer != fitted and by_equals.press("=") == closer
  expect by_wheel.point(:scroll_up, desk.state.cursor) == closer

  farther = desk.press("-")
  expect farther != closer and by_wheel.point(:scroll_down, desk.state.cursor) == farther
}

test "f shows all of a draft that goes round the outermost towns" {
  var desk = Sitting()
  _ = desk.press("d{"K".repeat(8)} {"J".repeat(16)} LL KKKKKKKKf")
  expect desk.map_text().count("◆") == 3
}

test "a screen of any size can be drawn" (columns: u8, rows: u8) {
  _ = Sitting([circle(6, 30)], (Int(columns), Int(rows)))
}

test "a screen with no columns can be drawn" { _ = Sitting([circle(6, 30)], (0, 7)) }

test "disagreeing towns are marked, and a town with no report isn't" {
  var desk = Sitting([circle(7, 20), circle(11, 2, x: 10)])
  screen = desk.map_text()
  expect screen.contains("▼V ") and screen.contains("●VI-VII") and screen.contains(" ? ")
  expect screen.count("▼") == 1 and not screen.contains("▲")

  desk = Sitting([circle(4, 20)])
  expect desk.screen().contains("▲VI-VII") and desk.screen().contains("▲IV")
}

// What's in the cell of a place, and in the cell on each side of it.
fn cells_around(edit desk: Sitting, x: Int, y: Int) -> List<Char> {
  (column, row) = desk.state.viewport.cell_of(at(x, y))
  copy desk.screen().lines()[row].char_list()[column - 1..column + 2]
}

test "a town with no report has no grade beside it, whatever band it's in" {
  var desk = Sitting([circle(7, each(2, 30))])
  expect cells_around(edit desk, -9, 4) == [' ', '?', ' ']
}

test "a town that disagrees isn't hidden by a curve's point, or by the towns in its cell" {
  var desk = Sitting([circle(7, 10, x: -7, y: -4)])
  expect cells_around(edit desk, 3, -4)[1] == '▼'

  // Norcia and Sellano are now in Posta's cell, and so is the cursor.
  _ = desk.press("-".repeat(7))
  expect desk.state.viewport.cell_of(at(3, -4)) == desk.state.viewport.cell_of(at(-9, 4))
  expect cells_around(edit desk, 3, -4)[1] == '▼'
}

test "a town with no report isn't named at the mark of one that felt nothing" {
  var desk = Sitting.among([town("Sellano", "?", 0, 10), town("Penne", "I", 0, 11)])
  expect desk.map_text().contains("●I\n") and desk.map_text().contains("Penne")
  expect not desk.map_text().contains("Sellano")
}

type Choice = Int where 0 <= it <= 3
type Nudge = Int where -1 <= it <= 1
type Crowd = List<(Choice, Nudge)> where 1 <= it.size <= 5

// Each report, and its mark in the band VI-VII.
const reports: [(Str, Str); 4] = [("IV", "▼"), ("IX", "▲"), ("VII", "●"), ("?", "?")]

test "a cell's mark, grade, name and description are all one town's" (crowd: Crowd, visit: u8?) {
  var all = List<Town>()
  for index, (choice, y) in crowd { all.push(town("Town{index}", reports[choice].0, 0, y)) }
  var desk = Sitting.among(all, [circle(6, 38), circle(8, 3, y: 25)])
  visited = visit.map(choice => choice % crowd.size)
  if visited is some(index) { desk.state.visit_town(index) }

  // The crowd is under the cursor, and has these rows to itself.
  lines = desk.map_text().lines()
  around = lines[13..16].join("\n")
  named = all.filter(one => around.contains(one.name))
  expect named.size == 1

  (grade, mark) = reports[crowd[all.find(named[0]) else panic("it's one of them")].0]
  expect lines[14].words().has(if grade == "?" { mark } else { mark + grade })
  expect lines[28].starts_with("{named[0].name} {named[0].report.label()} · band")
  if visited is some(index) {
    expect named[0] == all[index]
  } else {
    expect (mark is "▼" | "▲") == crowd.any(((choice, _)) => choice <= 1)
  }
}

fn dots_on(screen: Str) -> Int {
  screen.char_list()
    .sum(char => if char is '\u{2800}'..='⣿' { Int(u8.wrap(Int(char)).count_ones()) } else { 0 })
}

test "a curve with no evidence nearby has half the dots of one that has some" {
  var near = Sitting([circle(6, 10, x: 40, y: 40)]), far = Sitting([circle(6, 10, x: -40, y: 40)])
  expect 35 < 100 * dots_on(far.screen()) / dots_on(near.screen()) < 65
}

test "each of several curves is drawn with its own dashes" {
  (solid, dashed) = (circle(6, 10), circle(6, 10, x: -25, y: 25))
  var near = Sitting([solid]), far = Sitting([dashed]), both = Sitting([solid, dashed])

  // Starting a draft takes away the selected curve's points, which hide some dots.
  (near_dots, far_dots) = (dots_on(near.press("d")), dots_on(far.press("d")))
  expect 0 < far_dots < near_dots and dots_on(both.press("d")) == near_dots + far_dots
}

test "a traced rival is drawn with its own curves" {
  var desk = Sitting([circle(6, 10)])
  expect dots_on(desk.press("rb\r")) == 0
  expect dots_on(desk.press("o")) > 0
}

test "tracing a copy doesn't fill in the dashes" {
  var desk = Sitting([circle(6, 10, x: -25, y: 25)])
  dashed = dots_on(desk.press("rc\r"))
  expect dots_on(desk.press("o")) == dashed
}

test "an island that holds a stronger curve stays, and she's told why" {
  var desk = Sitting([circle(6, 10), circle(6, 10, x: 25), circle(8, 5)])
  expect desk.press("\tX").contains("Refused: every VIII has to lie inside a VI.")
  expect desk.grades() == [6, 6, 8]
}

test "an island can't be regraded by itself, and the attempt is no step to undo" {
  var desk = Sitting.of(samples.study(), (120, 40))
  expect desk.press("rj\r").contains("▸ X#2")
  expect desk.press(">").contains("Refused: every XI has to lie inside a X.")
  expect desk.press("<").contains("Refused: a IX can't lie inside a IX.")
  expect desk.press("u").contains("There's nothing to undo.")
}

test "a curve is drawn point by point, and the next is offered a grade stronger" {
  var desk = Sitting()
  expect desk.press("d{large_ring}").contains("Drawing VI ")
  expect desk.press("\r").contains("▼V ") and desk.grades() == [6]
  _ = desk.press("d>>{small_ring}\r")
  expect desk.grades() == [6, 9]
}

test "a draft that's refused says why, and can be mended" {
  var desk = Sitting([circle(7, 30)])
  expect desk.press("d<<{small_ring}\r").contains("Refused: a VI can't lie inside a VII.")
  expect not desk.press(">>").contains("Refused")
  expect desk.press("LLLLLLLJ \r").contains("would cross a curve of grade VII")
  _ = desk.press("\x7f\r")
  expect desk.grades() == [7, 8]
}

test "a draft needs three points, and Esc drops it" {
  var desk = Sitting()
  expect desk.press("d  L \r").contains("at least three points")
  expect not desk.press(escape).contains("Drawing") and desk.grades().is_empty()
}

test "the selected curve can be regraded within its neighbors, or removed" {
  var desk = Sitting([circle(6, 30), circle(8, 10)])
  expect desk.press("<<").contains("Refused") and desk.grades() == [6, 7]
  _ = desk.press("\t<")
  expect desk.grades() == [5, 7]
  _ = desk.press("X")
  expect desk.grades() == [7]
  _ = desk.press("XX\t>")
  expect desk.grades().is_empty()
}

test "the keys fit on one row of a small terminal, and ? explains the rest" {
  var desk = Sitting([], (80, 24))
  expect desk.screen().lines().last() is some(keys)
    and keys.starts_with("d draw")
    and keys.contains("q quit")
  expect desk.press("?").contains("Pick up the nearest point") and desk.screen().contains("Publish")
  expect desk.press(escape).contains("Norcia")
}

test "coming back to the first point closes the curve" {
  var desk = Sitting()
  _ = desk.press("d{large_ring}LLL ")
  expect desk.grades() == [6] and desk.state.contours().curves[0].points.size == 4
}

test "a curve carries its grade though none of its corners is on the screen" {
  var desk = Sitting([circle(6, 30)])
  [from, to, ..] = desk.state.contours().curves[0].outline else panic("an outline has corners")
  desk.state.move_to(Point { x: (from.x + to.x) / 2, y: (from.y + to.y) / 2 })
  expect desk.press("+".repeat(10)).contains("[VI]")
}

test "the help names the key that sets a report aside, and its mark" {
  var desk = Sitting.sample()
  help = desk.press("?")
  expect help.contains(" s Set a town's report aside")
    and help.contains("× The report is set aside")
}

test "outside a name, a paste changes nothing on any page, not even a message" (text: Text) {
  var desk = Sitting([circle(6, 30)])
  screen = desk.press(each("", "u", "d l", "ds", " l", "t", "tu", "r", "rX", "?"))
  before = desk.state
  desk.session.send_event(:paste("dXq\r{text}"))
  expect desk.screen() == screen and desk.state == before and not desk.session.has_quit()
}
