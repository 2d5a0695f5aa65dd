import extra/term_ui as ui
import server/scenarios
import ./curves { Curve, CurveGrade }
import ./main
import ./samples
import ./shapes { circle, contours_of, town }
import ./sitting { Sitting, escape }
import ./study { Interpretation }
import ./study_file
import ./window { Window, text_of }

const up = "\x1b[A"
const down = "\x1b[B"

fn names(seat: Sitting) -> List<Text> { seat.state.study.rivals.map(rival => rival.name) }

test "a copy is changed by itself, and both are listed with their figures" {
  var seat = Sitting([circle(7, 10)])
  screen = seat.press("rc\rj kkk wwr")
  expect screen.contains("First · 3 agree, 1 disagree · evidence within 15 km")
  expect screen.contains("383 km²  0.00°N 0.00°E       0%  1: Posta")
  expect screen.contains("▸ Interpretation 2 · 4 agree, 0 disagree · evidence within 17 km")
  expect seat.press("{up}\r").contains("▼ Posta")
}

test "each row has the figures of its own curve, in its own interpretation" {
  var seat = Sitting([circle(4, 30), circle(8, 10, x: 2)])
  rows = seat.press("rc\r\tXr").lines().map(line => line.words().list().join(" "))
  expect rows[1..7] == [
    "First · 1 agree, 3 disagree · evidence within 15 km",
    "IV 3,446 km² 0.00°N 0.00°E 100% 2: Terni, Fermo",
    "VIII 383 km² 0.00°N 0.02°E 0% 1: Posta",
    "",
    "▸ Interpretation 2 · 3 agree, 1 disagree · evidence within 15 km",
    "VIII 383 km² 0.00°N 0.02°E 0% 1: Posta",
  ]
}

test "a name is typed, and its letters aren't taken as commands" {
  var seat = Sitting()
  _ = seat.press("rbn Baratta's quake \r")
  expect names(seat) == ["First", "Baratta's quake"] and not seat.session.has_quit()
  _ = seat.press("n  \rnOther{escape}")
  expect names(seat) == ["First", "Baratta's quake"] and seat.state.page is :rivals(_)
}

test "a removal can be undone, and the last interpretation stays" {
  var seat = Sitting([circle(7, 10)])
  expect seat.press("rb{up}X").contains("Removed First") and seat.grades().is_empty()
  expect seat.press("X").contains("can't be removed")
  _ = seat.press("u")
  expect names(seat) == ["First", "Interpretation 2"] and seat.grades() == [7]
}

test "undo and redo open the interpretation that they change, whichever she was looking at" {
  var seat = Sitting([circle(7, 10)])
  _ = seat.press("rc{up}\r>")
  for (key, grade) in [("u", 7), ("U", 8), ("u", 7), ("U", 8)] {
    _ = seat.press("r{down}\r")
    expect seat.state.study.open == 1 and seat.grades() == [7]
    _ = seat.press(key)
    expect seat.state.study.open == 0 and seat.grades() == [grade]
  }
}

test "the status line says when undo or redo has opened another interpretation, and only then" {
  var seat = Sitting([circle(7, 10)])
  _ = seat.press("rc{up}\rwr{down}\r")
  expect seat.press("u").contains(`Undo opened "First".`) and seat.state.study.current().reach == 15
  expect not seat.press("U").contains("opened") and seat.state.study.current().reach == 16
  expect seat.press("ur{down}U").contains(`Redo opened "First".`)
}

test "undo doesn't take a new name or position for another interpretation, nor go by either" {
  var seat = Sitting()
  expect not seat.press("rnOther\ru").contains("opened")

  // She goes back to the first before she undoes the copy.
  expect not seat.press("c{up}u").contains("opened")

  // Another of the same name has taken its position.
  expect seat.press("cnFirst\r{up}Xu").contains(`Undo opened "First".`)
}

test "Esc stays in the interpretation that she has just opened" {
  var seat = Sitting([circle(7, 10)])
  _ = seat.press("rc\r>r{up}\r")
  before = seat.state.study
  _ = seat.press("{each(" ll", "al", "d L ")}{escape}")
  expect seat.state.study == before and before.open == 0
}

test "each rival can be traced over the map in turn" {
  var seat = Sitting([circle(7, 10)])
  expect seat.press("o").contains("There's no rival yet")
  expect seat.press("rbb{up}\ro").contains("Gray: First")
  expect seat.press("o").contains("Gray: Interpretation 3")
  expect not seat.press("o").contains("Gray")
}

test "the reach of evidence stops at 1 km" {
  var seat = Sitting([circle(7, 10)])
  expect seat.press("W".repeat(20)).contains("100%: no evidence in 1 km")
}

const page_up = "\x1b[5~"
const page_down = "\x1b[6~"

// A VI around this many islands of a grade.
fn islands(count: Int, grade: CurveGrade = 7) -> List<Curve> {
  [circle(6, 38)] + List.filled_by(count, i => circle(grade, 2, i % 6 * 6 - 15, i / 6 * 6 - 15))
}

// Where "km²" is, in the row that has this text.
fn area_column(screen: Str, text: Str) -> Int {
  row = screen.lines().first_where(line => line.contains(text)) else panic("{text} isn't shown")
  row.cut_text("km²").0.char_count()
}

test "the keys that the page names reach the last of 25 curves, and open nothing" {
  var seat = Sitting(islands(24), (80, 24))
  if each(false, true) { _ = seat.press("rb{up}\r") }
  expect seat.press("r").contains("Page Up and Page Down")
  expect seat.press(page_down).contains("VII#24") and seat.state.study.open == 0
  expect seat.press(page_up).contains(" VI ") and seat.state.study.open == 0
}

test "the columns line up past the ninth island" {
  var seat = Sitting(islands(24), (80, 24))
  screen = seat.press("r")
  expect area_column(screen, "VII#9 ") == area_column(screen, "VII#10 ")
}

type IslandCount = Int where 0 <= it <= 14
type Lineup = List<(IslandCount, Bool)> where 1 <= it.size <= 3
type Height = Int where 5 <= it <= 30

// Each interpretation has some islands of VIII, and may lie in a III of millions of km².
fn seat_with(lineup: Lineup, rows: Height) -> Sitting {
  var rivals = List<Interpretation>()
  for index, (count, is_vast) in lineup {
    drawn =
      contours_of(if is_vast { islands(count, 8) + [circle(3, 2000)] } else { islands(count, 8) })
    rivals.push(Interpretation { name: "Rival{index}", contours: drawn })
  }

  state = Desk(Study.of([town("A", "V", 0)], rivals, 0))
  Sitting { state, session: ui.Session.new((80, rows)) }
}

test "paging shows every row of every interpretation, whichever is open, and opens no other" (
  lineup: Lineup,
  rows: Height,
  steps_down: u8,
) {
  var seat = seat_with(lineup, rows)
  open = steps_down % lineup.size
  expect seat.press("r" + down.repeat(open)).contains("▸ Rival{open}")

  var wanted = List<Text>()
  for rival in seat.state.study.rivals {
    wanted += [rival.name]
      + rival.contours.weakest_first().map(curve => rival.contours.name_of(curve))
  }

  // The screens may overlap, so this counts how many of the wanted rows have gone by in order.
  var screen = seat.press(page_up.repeat(wanted.size + 3)), seen = 0
  for _ in 0..wanted.size {
    for line in screen.lines() {
      if seen < wanted.size and line.words().has(wanted[seen]) { seen += 1 }
    }

    if seen == wanted.size { break }
    expect screen.contains("Page Up and Page Down")
    screen = seat.press(page_down)
  }

  expect seen == wanted.size and seat.state.study.open == open
}

// Where a text ends in each row that has it.
fn ends_of(screen: Str, text: Str) -> Set<Int> {
  rows = screen.lines().filter(line => line.contains(text))
  Set.of(rows.map(row => row.cut_text(text).0.char_count() + text.char_count()))
}

test "figures line up under their headings, on this page and in the panel" (lineup: Lineup) {
  var seat = seat_with(lineup, 30)
  seat.session.resize((80, 70))
  beside_map = seat.screen()
  expect ends_of(beside_map, "km²") == ends_of(beside_map, "area")
  page = seat.press("r")
  expect ends_of(page, "km²") == ends_of(page, "area")
    and ends_of(page, "%") == ends_of(page, "dashed")
}

fn use_button(edit seat: Sitting, act: tui.MouseAction, row: Int) -> Text {
  seat.session.send_event(:mouse(MouseEvent { act, column: 5, row, mods: :plain }))
  seat.screen()
}

test "the wheel scrolls, and a click opens the interpretation that's under it" {
  var seat = seat_with([(4, false), (4, false)], 10)
  expect seat.press("r").contains("rows 1 to 7 of 13")
  expect use_button(edit seat, :scroll_down, 3).contains("rows 4 to 10")
    and seat.state.revision == 0
  expect use_button(edit seat, :press(:left), 5).contains("▸ Rival1")
  expect use_button(edit seat, :scroll_up, 3).contains("rows 4 to 10")
  expect use_button(edit seat, :press(:left), 3).contains("▸ Rival0")
}

test "after scrolling, whatever opens an interpretation brings it into view" {
  var seat = seat_with([(14, false), (14, false), (14, false)], 10)
  _ = seat.press("r{page_down}")
  (keys, title) = each(
    (up, "Rival0"),
    (down, "Rival1"),
    ("\x1b[F", "Rival2"),
    ("\x1b[F\x1b[H", "Rival0"),
    ("c", "Interpretation 4"),
    ("cu", "Rival0"),
    ("X", "Rival1"),
  )
  expect seat.press(keys).contains("▸ {title}")
}

test "the page can be drawn at any size, and the dialog keeps its keys" (columns: u8, rows: u8) {
  var seat = Sitting(islands(3), (Int(columns), Int(rows)))
  _ = seat.press("rc{page_down}{page_up}n{up}\x1b[H")
  expect seat.state.study.open == 1
}

test "Alt-B in a name closes the dialog, and adds a blank interpretation" with scenarios {
  scenarios.run(main.main, autostart: false, files: samples.files, () => {
    desk = Window.open(size: (120, 40))
    desk.press("rnOld")
    expect desk.shows("Name of this interpretation")
    desk.press("{escape}b")
    expect not desk.shows("Name of this interpretation")

    saved = study_file.decode(text_of("study.json"), samples.study().towns.value)
    expect saved.rivals.map(rival => rival.name) == ["One shock", "Two shocks", "Interpretation 3"]
    expect saved.rivals[2].contours.curves.is_empty()
  })
}
