// Grades of shaking, from I (not felt) to XII (total ruin), and ranges of them.

pub type Grade = Int where 1 <= it <= 12

// Every grade from `low` to `high`. A single grade is a range whose ends are the same.
pub data Range { low: Grade, high: Grade } where low <= high

const numerals: [Str; 12] = [
  "I", "II", "III", "IV", "V", "VI", "VII", "VIII", "IX", "X", "XI", "XII",
]

pub fn roman(grade: Grade) -> Str { numerals[grade - 1] }

pub fn Range.label(self) -> Text {
  if @low == @high { roman(@low) } else { "{roman(@low)}-{roman(@high)}" }
}

fn parse_grade(text: Str) -> Grade? {
  word = text.trim().upper_ascii()
  if numerals.find_where(numeral => numeral == word) is some(index) { return Grade.of(index + 1) }
  Grade.of(try word.parse_digits(10))
}

// Reads a grade such as VII or 7, or a range such as VII-VIII, 7/8 or one with an en dash.
pub fn parse_range(text: Str) -> Range? {
  plain = text.replace("–", "-").replace("/", "-")
  (first, rest) = plain.cut('-')
  low = try parse_grade(first)
  high = try parse_grade(rest else first)
  if low <= high { Range { low, high } } else { none }
}
