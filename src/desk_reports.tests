import ./earth
import ./figure
import ./samples
import ./shapes { at, circle, town }
import ./sitting { Sitting, escape }
import ./svg_reading { groups, texts }

// How many towns agree, disagree, have no report and are set aside.
fn counts(seat: Sitting) -> List<Size> {
  found = seat.state.study.current_findings()
  [found.count(:agrees), found.disagreeing(), found.count(:no_report), found.count(:set_aside)]
}

fn exceptions(seat: Sitting) -> List<Text> {
  shown = seat.state.study
  shown.current_findings().curves
    .map(curve => curve.exceptions.map(index => shown.towns[index].name).join(", "))
}

test "Posta is set aside with its grade, is no exception, and e skips it" {
  var seat = Sitting.sample()
  drawn = copy seat.state.contours()
  expect counts(seat) == [29, 2, 7, 0]
  expect seat.press("es").contains("Posta VI · band VIII: set aside")
  expect counts(seat) == [29, 1, 7, 1] and exceptions(seat) == ["", "", "Trevi", ""]
  expect seat.map_text().contains("× VI") and seat.state.contours() == drawn
  expect seat.state.study.current_findings().curves.map(curve => earth.area_label(curve.area_km2))
    == ["8,004 km²", "4,476 km²", "1,717 km²", "750 km²"]
  for _ in 0..3 { expect seat.press("e").contains("Trevi VIII · band") }
  expect seat.map_text().contains("× VI")
}

test "setting aside and taking back are each one step to undo" {
  var seat = Sitting.sample()
  (start, screen) = (copy seat.state.study, seat.press("e"))
  expect seat.press("su") == screen and seat.map_text().contains("▼VI")
  expect exceptions(seat) == ["", "Posta", "Posta, Trevi", ""]
  expect seat.press("U").contains("VIII: set aside")
  expect seat.press("s") == screen and seat.state.study == start
  expect seat.press("u").contains("VIII: set aside")
  expect seat.press("uu").contains("nothing to undo") and seat.state.study == start
}

test "s says why it does nothing with no town, no report, a draft or a point that's held" {
  var seat = Sitting.sample()
  sellano =
    seat.state.study.towns.find_where(one => one.name == "Sellano") else panic("it's listed")
  seat.state.visit_town(sellano)
  (keys, why) = each(
    ("", "There's no report to set aside for Sellano."),
    ("k", "There's no town here to set aside."),
    ("ed", "Not set aside: close or cancel the draft first."),
    ("e k", "Not set aside: drop the point that's held first."),
  )
  _ = seat.press(keys)
  before = seat.state
  expect seat.press("s").contains(why)
  expect seat.state == Desk { ..before, notice: why }
  _ = seat.press(escape)
  expect seat.press("u").contains("nothing to undo")
}

test "another report of the same town still counts" {
  var seat = Sitting.sample("Posta,42.525,13.097,VIII,A parish book\n")
  expect seat.press("es").contains("Posta VI · band VIII: set aside")
  expect counts(seat) == [30, 1, 7, 1]
}

test "rows that are alike in name, place and grades go together" {
  var seat = Sitting.sample("Posta,42.52500,13.097,6,A copy of the deposition\n")
  _ = seat.press("es")
  expect counts(seat) == [29, 1, 7, 2]
  _ = seat.press("s")
  expect counts(seat) == [29, 3, 7, 0]
}

type Choice = Int where 0 <= it <= 3
type Nudge = Int where -1 <= it <= 1
type Crowd = List<(Choice, Nudge)> where 1 <= it.size <= 5

test "in a crowded cell, s acts on the town that's described, and another s takes it back" (
  crowd: Crowd,
) {
  reports = ["IV", "IX", "VII", "?"]
  all = List.filled_by(
    crowd.size,
    index => town("Town{index}", reports[crowd[index].0], 0, crowd[index].1),
  )
  var seat = Sitting.among(all, [circle(6, 38), circle(8, 3, y: 25)])
  (start, screen) = (copy seat.state.study, seat.screen())
  described = all.first_where(one => screen.lines()[28].starts_with(one.name)) else panic("one is")
  if described.report is :lost { return }

  expect seat.press("s")
    .contains("{described.name} {described.report.label()} · band VI-VII: set aside")
  expect counts(seat)[3] == 1
  expect seat.press("s") == screen and seat.state.study == start
}

test "a town that's set aside isn't hidden by a curve's point, or by one that agrees" {
  var seat = Sitting.among([town("A", "VII", 10), town("B", "V", 10)], [circle(7, 10)])
  seat.state.toggle_set_aside(1)
  expect seat.map_text().contains("× V") and seat.state.cursor != at(10, 0)
}

test "a rival keeps its own verdicts, a copy takes along what's set aside, and a blank doesn't" {
  var seat = Sitting.sample()
  start = seat.state.study
  _ = seat.press("rc\resrcb")
  expect seat.state.study.findings.map(found => found.count(:set_aside)) == [0, 1, 1, 0]
  expect seat.state.study.findings[0] == start.findings[0]
}

fn Sitting.toggle(edit self, name: Str) {
  @state.toggle_set_aside(
    @state.study.towns.find_where(one => one.name == name) else panic("it's listed")
  )
}

fn Sitting.figure(self) -> Text { figure.encode(@state.settled, @state.traced) }

test "the dashes by L'Aquila are put down to a lack of evidence, once it's set aside" {
  var seat = Sitting.sample()
  before = seat.figure()
  seat.toggle("L'Aquila")
  expect seat.press("\t\t").contains("33%: no evidence in 15 km")
  expect seat.press("?").contains("This stretch of the curve has no evidence")

  said = texts(seat.figure())
  expect said.has("Evidence: a counted report within 15 km")
  expect said.has("No counted report within 15 km")
  expect said.last() == "Set aside: L&#39;Aquila VII"
  seat.toggle("L'Aquila")
  expect seat.figure() == before
}

test "Penne's cross isn't read as an X, and the figure says which of Posta's reports is set aside" {
  var seat = Sitting.of(samples.study("Posta,42.525,13.097,VIII,A parish book\n"), (120, 40))
  for name in ["Posta", "Penne"] { seat.toggle(name) }
  shown = seat.map_text().replace("\n", " \n")  // A line has no blanks at its end.
  expect shown.contains("× I ") or shown.contains(" I ×")
  expect texts(seat.figure()).has("Set aside: Posta VI, Penne I")

  _ = seat.press("rj\ro")
  expect texts(seat.figure()).has("The rival sets aside Posta VI, Penne I")
}

type Grade = Int where 1 <= it <= 12
type Offset = Int where -30 <= it <= 30

data Row { is_posta: Bool, grades: (Grade, Grade), place: (Offset, Offset), is_set_aside: Bool }

type Rows = List<Row> where 1 <= it.size <= 6

// A desk with two curves among these towns, some of whose reports are set aside.
fn desk_among(rows: Rows) -> Sitting {
  all = rows.map(row => {
    (a, b) = row.grades
    town(
      if row.is_posta { "Posta" } else { "Penne" },
      "{min(a, b)}-{max(a, b)}",
      row.place.0,
      row.place.1,
    )
  })

  var seat = Sitting.among(all, [circle(6, 20), circle(8, 10)])
  for index, row in rows {
    if row.is_set_aside { seat.state.toggle_set_aside(index) }
  }

  seat
}

// Each report that's set aside, as she would write it.
fn reports_set_aside(seat: Sitting) -> List<Text> {
  shown = seat.state.study
  shown.towns
    .filter(one => setting_aside.is_set_aside(one, shown.current().set_aside))
    .map(one => "{one.name} {one.report.label()}")
}

test "the figure gives every report that's set aside, whether it's open or traced" (rows: Rows) {
  var seat = desk_among(rows)
  named = reports_set_aside(seat).join(", ")
  expect texts(seat.figure()).join("").ends_with("Set aside: {named}") == (named != "")
  _ = seat.press("rb\ro")
  legend = texts(groups(seat.figure(), "legend")[0]).join("")
  expect legend.ends_with("The rival sets aside {named}") == (named != "")
}

test "dashes are put down to a lack of evidence, which stays true when a report is set aside" (
  rows: Rows,
) {
  var seat = desk_among(rows)
  is_any_set_aside = not reports_set_aside(seat).is_empty()
  legend = texts(groups(seat.figure(), "legend")[0]).filter(line => line.contains(" km"))
  nearby = if is_any_set_aside { "counted report" } else { "graded town" }
  expect legend == ["Evidence: a {nearby} within 15 km", "No {nearby} within 15 km"]

  for page in ["", "t", "tr", "r?"] {
    for line in seat.press(page).lower_ascii().lines() {
      if line.contains("15 km") or line.contains("stretch") {
        expect line.contains("evidence") and not line.contains("no report")
        expect not line.contains("graded town")
      }
    }
  }
}

test "on the map, no numeral touches a cross, and a blank cell leads to its own" (rows: Rows) {
  var seat = desk_among(rows)
  for line in seat.map_text().lines() {
    cells = line.char_list()
    for at, cell in cells {
      if cell != '×' { continue }
      for side in [-1, 1] { expect cells.get(at + side) is not some('I' | 'V' | 'X') }
    }
  }

  // A town that's alone has room for its grade, on a curve or not. Starting a draft takes away the
  // points, which could stand on both sides of it.
  var alone = desk_among([Row { ..rows[0], is_set_aside: true }])
  grade = alone.state.study.towns[0].report.label()
  alone.state.visit_town(0)
  alone.state.start_curve()
  expect alone.map_text().contains("× {grade}") or alone.map_text().contains("{grade} ×")
}
