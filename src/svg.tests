test "a name is escaped, and only what XML can't hold becomes a space" {
  name = "<a> & \u{1}b\u{ffff}\tc\r\u{85}\u{fffd}ì🌍"
  expect document("", 10.0, [text(name, :label, 0.0, 0.0)])
    .contains(">&lt;a&gt; &amp;  b \tc&#13;\u{85}\u{fffd}ì🌍</text>")
}
