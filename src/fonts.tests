import ./typefaces { Typeface }

test "wrapping loses nothing, and no line is too wide" (phrases: List<Text>) {
  lines = Font.note.wrap(phrases, 40.0)
  expect lines.join("") == phrases.join("") and lines.all(line => Font.note.width(line) <= 40.0)
}

test "a name is kept on one line if it fits, and else breaks between its words" {
  expect Font.note.wrap(["Posta, ", "Poggio Mirteto"], 28.0) == ["Posta, ", "Poggio Mirteto"]
  expect Font.note.wrap(["Poggio Mirteto"], 15.0) == ["Poggio ", "Mirteto"]
}

test "each character's true width is between the two estimates" {
  face = each(Typeface.all)
  letters = List.filled_by(95, at => "{Char(u8(32 + at))}")
  expect letters.filter(letter => {
    width = face.width(letter, Font.label.size)
    not (Font.label.least_width(letter) <= width <= Font.label.width(letter))
  }) == []
}
