import ./shapes { at, circle }
import ./sitting { Sitting }

fn rows_of(screen: Str) -> List<Text> { screen.lines().map(line => line.words().list().join(" ")) }

test "every town is listed, and those that disagree come first" {
  var seat = Sitting([circle(6, 30), circle(8, 15)])
  expect rows_of(seat.press("t"))[1..6] == [
    "Posta V VIII-XII ▼ weaker than drawn VI, VIII",
    "Terni VI-VII I-V ▲ stronger than drawn VI",
    "Norcia IX-X VIII-XII ● agrees",
    "Sellano no report VIII-XII ? not judged",
    "Fermo IV I-V ● agrees",
  ]
}

test "Enter goes to the town, and selects a curve that contradicts it" {
  var seat = Sitting([circle(6, 30), circle(8, 15)])
  expect seat.press("t\x1b[B\r").contains("Terni VI-VII · band I-V: stronger than drawn")
  expect seat.state.cursor == at(-40, -40) and seat.state.selected == 0
}

test "e goes round the towns that disagree" {
  var seat = Sitting([circle(6, 30), circle(8, 15)])
  for name in ["Posta V ·", "Terni VI-VII ·", "Posta V ·"] { expect seat.press("e").contains(name) }
  expect seat.press("XXe").contains("No town disagrees")
}

test "j and k move in both lists as the arrows do, to their ends and off the screen" (
  downs: List<Bool>,
) {
  var letters = Sitting([circle(6, 30)], (80, 8)), arrows = Sitting([circle(6, 30)], (80, 8))
  opening = each("t", "rccc")
  expect letters.press(opening) == arrows.press(opening)
  for is_down in downs {
    (letter, arrow) = if is_down { ("j", "\x1b[B") } else { ("k", "\x1b[A") }
    expect letters.press(letter) == arrows.press(arrow)
    expect letters.state.page == arrows.state.page
  }
}

test "j and k are just letters in a name" {
  var seat = Sitting()
  _ = seat.press("rcknjk\r")
  expect seat.state.study.rivals.map(rival => rival.name) == ["jk", "Interpretation 2"]
}
