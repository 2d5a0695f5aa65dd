import ./typefaces { Typeface }

test "a name is escaped, and only what XML can't hold becomes a space" {
  name = "<a> & \u{1}b\u{ffff}\tc\r\u{85}\u{fffd}ì🌍"
  expect document("", 10.0, [text(name, :label, 0.0, 0.0)])
    .contains(">&lt;a&gt; &amp;  b \tc&#13;\u{85}\u{fffd}ì🌍</text>")
}

test "wrapping loses nothing, and no line is too wide" (phrases: List<Text>) {
  lines = Font.note.wrap(phrases, 40.0)
  expect lines.join("") == phrases.join("") and lines.all(line => Font.note.width(line) <= 40.0)
}

test "a name is kept on one line if it fits, and else breaks between its words" {
  expect Font.note.wrap(["Posta, ", "Poggio Mirteto"], 28.0) == ["Posta, ", "Poggio Mirteto"]
  expect Font.note.wrap(["Poggio Mirteto"], 15.0) == ["Poggio ", "Mirteto"]
}

test "each character's true width is between the two estimates" {
  face = each(Typeface.all)
  letters = List.filled_by(95, at => "{Char(u8(32 + at))}")
  expect letters.filter(letter => {
    width = face.width(letter, Font.label.size)
    not (Font.label.least_width(letter) <= width <= Font.label.width(letter))
  }) == []
}
