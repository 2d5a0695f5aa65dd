import extra/tui
import ./shapes { at, circle }
import ./sitting { Sitting, escape }

fn rows_of(screen: Str) -> List<Text> { screen.lines().map(line => line.words().list().join(" ")) }

test "every town is listed, and those that disagree come first" {
  var seat = Sitting([circle(6, 30), circle(8, 15)])
  expect rows_of(seat.press("t"))[1..6] == [
    "Posta V VIII-XII ▼ weaker than drawn VI, VIII",
    "Terni VI-VII I-V ▲ stronger than drawn VI",
    "Norcia IX-X VIII-XII ● agrees",
    "Sellano no report VIII-XII ? not judged",
    "Fermo IV I-V ● agrees",
  ]
}

test "Enter goes to the town, and selects a curve that contradicts it" {
  var seat = Sitting([circle(6, 30), circle(8, 15)])
  expect seat.press("t\x1b[B\r").contains("Terni VI-VII · band I-V: stronger than drawn")
  expect seat.state.cursor == at(-40, -40) and seat.state.selected == 0
}

test "e goes round the towns that disagree" {
  var seat = Sitting([circle(6, 30), circle(8, 15)])
  for name in ["Posta V ·", "Terni VI-VII ·", "Posta V ·"] { expect seat.press("e").contains(name) }
  expect seat.press("XXe").contains("No town disagrees")
}

test "j and k move in both lists as the arrows do, to their ends and off the screen" (
  downs: List<Bool>,
) {
  var letters = Sitting([circle(6, 30)], (80, 8)), arrows = Sitting([circle(6, 30)], (80, 8))
  opening = each("t", "rccc")
  expect letters.press(opening) == arrows.press(opening)
  for is_down in downs {
    (letter, arrow) = if is_down { ("j", "\x1b[B") } else { ("k", "\x1b[A") }
    expect letters.press(letter) == arrows.press(arrow)
    expect letters.state.page == arrows.state.page
  }
}

test "j and k are just letters in a name" {
  var seat = Sitting()
  _ = seat.press("rcknjk\r")
  expect seat.state.study.rivals.map(rival => rival.name) == ["jk", "Interpretation 2"]
}

// Opens the list, and moves down to a town.
fn list_at(name: Str) -> Sitting {
  var seat = Sitting.sample()
  shown = copy seat.state.study
  row = listed_towns(shown).find_where(town => shown.towns[town].name == name)
    else panic("no {name}")
  _ = seat.press("t" + "j".repeat(row))
  seat
}

fn selected_row(edit seat: Sitting) -> Text {
  :towns(row) = seat.state.page else panic("the list isn't shown")
  name = copy seat.state.study.towns[listed_towns(seat.state.study)[row]].name
  without_scroll_bar = seat.screen().replace("┃", "").replace("│", "")
  copy rows_of(without_scroll_bar).first_where(line => line.starts_with(name))
    else panic("it's off the screen")
}

fn dashed_shares(seat: Sitting) -> List<Int> {
  seat.state.study.current_findings().curves.map(curve => curve.percent_unsupported)
}

test "s sets the selected town aside, which is then no evidence, and another s takes it back" {
  var seat = list_at("L'Aquila")
  _ = seat.press("s")
  expect selected_row(edit seat) == "L'Aquila VII VII × set aside"
  found = seat.state.study.current_findings()
  expect found.count(:agrees) == 28 and found.disagreeing() == 2
  expect dashed_shares(seat) == [32, 33, 0, 0]

  _ = seat.press("s")
  expect selected_row(edit seat) == "L'Aquila VII VII ● agrees"
  expect dashed_shares(seat) == [27, 20, 0, 0]
}

test "a town stays selected and in sight as s, undo and redo move it in the list" {
  var seat = list_at("Trevi")
  seat.session.resize((120, each(40, 10)))
  for keys in ["s", "U"] {
    expect seat.press(keys).contains("the houses on the plain ruined")
    expect selected_row(edit seat) == "Trevi VIII VII × set aside"
    _ = seat.press("u")
    expect selected_row(edit seat) == "Trevi VIII VII ▲ stronger than drawn VIII"
  }
}

test "the list says why a town with no report isn't set aside, until she moves on" {
  var seat = list_at("Sellano")
  expect seat.press("s").contains("There's no report to set aside for Sellano.")
  expect selected_row(edit seat) == "Sellano no report VII ? not judged"

  seat.session.send_event(:mouse(tui.MouseEvent {
    act: :press(:left),
    column: 2,
    row: 1,
    mods: :plain,
  }))

  expect seat.screen().contains("Innkeeper's deposition")
  _ = seat.press(escape)
  expect seat.press("u").contains("nothing to undo")
}
