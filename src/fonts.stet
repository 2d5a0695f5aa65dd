// How much room the figure's text takes, in millimeters, whichever typeface it's shown in.
import ./rectangles { Rect }

pub table Font | size: F64 | weight: Str {
  title        | 4.5       | "bold"
  note         | 2.8       | "normal"
  label        | 2.5       | "normal"
  grade        | 2.5       | "bold"
}

pub fn Font.height(self) -> F64 { 1.2 * @size }

// The reader's machine chooses the typeface, so these allow for the widest of those that are named.
table ems(char: Char) -> F64 {
  ' ' or '\'' or ',' or '-' or '.' or ':' or 'I' or 'f' or 'i' or 'j' or 'l' or 'r' or 't' => 0.42
  'M' or 'W' or 'm' or 'w' or '%' or 'æ' => 1.0
  'A'..='Z' or '#' or '&' or '+' or '<'..='>' or '^' or '~' or '÷' => 0.84
  '@'                                    => 1.02
  '\0'..='~' or 'à'..='ÿ' or '°' or '²'  => 0.64
  '\u{300}'..='\u{36f}'                  => 0.0
  '\u{7f}'..='\u{1fff}'                  => 1.15
  else                                   => 1.4
}

// These allow for the narrowest. A character of another script may take no room at all.
table least_ems(char: Char) -> F64 {
  'i' or 'j' or 'l'                      => 0.22
  ' ' or 'I' or 'J' or 'f' or 'r' or 't' => 0.27
  'F' or 'L' or 'T' or 'Z'               => 0.5
  'A'..='Z'                              => 0.6
  'a'..='z' or '0'..='9'                 => 0.5
  '!'..='~' or 'À'..='ž'                 => 0.19
  else                                   => 0.0
}

// The least room that this text should take.
pub fn Font.least_width(self, words: Str) -> F64 {
  words.char_list().sum(char => least_ems(char)) * @size
}

// The most room that this text should take.
pub fn Font.width(self, words: Str) -> F64 {
  boldness = if @weight == "bold" { 1.15 } else { 1.0 }
  words.char_list().sum(char => ems(char)) * boldness * @size
}

// A phrase whole if it fits on a line, or else its words, which are cut if they don't.
fn Font.pieces(self, phrase: Str, width: F64) -> List<Text> {
  if @width(phrase) <= width { return [copy phrase] }
  var pieces = List<Text>(), word = ""
  for char in phrase.chars {
    if @width("{word}{char}") > width { pieces.push(replace(edit word, "")) }
    word.push_char(char)
    if char == ' ' { pieces.push(replace(edit word, "")) }
  }

  pieces + [word]
}

// Fills lines with the phrases. No character is added or lost, not even a space at a line's end.
pub fn Font.wrap(self, phrases: [Text], width: F64) -> List<Text> {
  var lines = List<Text>(), line = ""
  for piece in phrases.flat_map(phrase => @pieces(phrase, width)) {
    if not line.is_empty() and @width(line + piece) > width { lines.push(replace(edit line, "")) }
    line.add(piece)
  }

  lines + [line]
}

// `share` is how much of a text is left of its anchor.
pub table Anchor | share: F64 {
  start          | 0.0
  middle         | 0.5
  end            | 1.0
}

// The part of its rectangle that a text fills in any typeface, from its capitals' tops to its
// baseline.
pub fn least_filled(rect: Rect, words: Str, font: Font, anchor: Anchor) -> Rect {
  width = font.least_width(words)
  left = rect.left + anchor.share * (rect.width - width)
  Rect { left, top: rect.top + 0.25 * font.size, width, height: 0.7 * font.size }
}
