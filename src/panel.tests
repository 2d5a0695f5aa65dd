import ./shapes { circle }
import ./sitting { Sitting }

test "the panel counts the towns, and measures the selected curve" {
  var desk = Sitting([circle(4, 30), circle(8, 10, x: 2)])
  screen = desk.screen()
  expect screen.contains("1 agree, 3 disagree") and screen.contains("1 with no report")
  expect screen.contains("▸ VIII         383 km²    1")
  expect screen.contains("  IV         3,446 km²    2")
  expect screen.contains("Center 0.00°N 0.02°E") and screen.contains("0%: no evidence in 15 km")
  expect screen.contains("Contradicts 1 report") and screen.contains("▼ Posta")
}

test "Tab shows what the next curve contradicts" {
  var desk = Sitting([circle(4, 30), circle(8, 10, x: 2)])
  screen = desk.press("\t")
  expect screen.contains("▲ Terni")
    and screen.contains("▲ Fermo")
    and not screen.contains("▼ Posta")
  expect screen.contains("100%: no evidence")
}

test "exceptions that don't fit are counted" {
  var desk = Sitting([circle(4, 2, x: 20)], (80, 16))
  expect desk.screen().contains("Contradicts 4 reports") and desk.screen().contains("and 3 more")
}

test "reports that are set aside are counted apart, and only when there are any" {
  var desk = Sitting.sample()
  expect not desk.screen().contains("aside") and not desk.press("r").contains("aside")

  screen = desk.press("resk")
  for text in ["29 agree, 1 disagree", "7 with no report", "1 set aside", "× set aside"] {
    expect screen.contains(text)
  }

  rivals = desk.press("rb")
  expect rivals.contains("One shock · 29 agree, 1 disagree, 1 set aside · evidence")
  expect rivals.count("aside") == 1
}
