test "a range reads back from its label" (range: Range) {
  expect parse_range(range.label()) == range
}

test "a range can be written in several ways" {
  expect parse_range(each("VII-VIII", "vii – viii", "7/8", "7-VIII")) == Range { low: 7, high: 8 }
}

test "what isn't a grade is refused" {
  expect parse_range(each("", "0", "13", "XIII", "VIII-VII", "7-", "-7", "6-7-8", "7.5")) is none
}
