// Text and shapes for an SVG file whose unit is a millimeter.
import markup

pub const page_width = 170.0

// y grows downward.
pub data Area { left: F64, top: F64, width: F64, height: F64 }

pub fn Area.around(x: F64, y: F64, width: F64, height: F64) -> Area {
  Area { left: x - width / 2.0, top: y - height / 2.0, width, height }
}

pub fn Area.square(middle: (F64, F64), size: F64) -> Area {
  Area.around(middle.0, middle.1, size, size)
}

pub fn Area.right(self) -> F64 { @left + @width }
pub fn Area.bottom(self) -> F64 { @top + @height }
pub fn Area.middle(self) -> (F64, F64) { (@left + @width / 2.0, @top + @height / 2.0) }

// How far it is to another area, across or down. That's negative if they overlap.
pub fn Area.distance(self, to: Area) -> F64 {
  max(max(@left - to.right(), to.left - @right()), max(@top - to.bottom(), to.top - @bottom()))
}

// How far it is in a straight line from the nearest edge to a place outside.
pub fn Area.distance_to(self, place: (F64, F64)) -> F64 {
  across = max(max(@left - place.0, place.0 - @right()), 0.0)
  across.hypot(max(max(@top - place.1, place.1 - @bottom()), 0.0))
}

pub fn Area.grown(self, more: F64) -> Area {
  Area {
    left: @left - more,
    top: @top - more,
    width: @width + 2.0 * more,
    height: @height + 2.0 * more,
  }
}

pub fn Area.without_left(self, cut: F64) -> Area {
  Area { ..self, left: @left + cut, width: @width - cut }
}

pub fn mm(length: F64) -> Text { length.to_fixed(3).without_trailing_zeros() }

pub table Font | size: F64 | weight: Str {
  title        | 4.5       | "bold"
  note         | 2.8       | "normal"
  label        | 2.5       | "normal"
  grade        | 2.5       | "bold"
}

pub fn Font.height(self) -> F64 { 1.2 * @size }

// The reader's machine chooses the typeface, so these allow for the widest of those that are named.
table ems(char: Char) -> F64 {
  ' ' or '\'' or ',' or '-' or '.' or ':' or 'I' or 'f' or 'i' or 'j' or 'l' or 'r' or 't' => 0.42
  'M' or 'W' or 'm' or 'w' or '%' or 'æ' => 1.0
  'A'..='Z' or '#' or '&' or '+' or '<'..='>' or '^' or '~' or '÷' => 0.84
  '@'                                    => 1.02
  '\0'..='~' or 'à'..='ÿ' or '°' or '²'  => 0.64
  '\u{300}'..='\u{36f}'                  => 0.0
  '\u{7f}'..='\u{1fff}'                  => 1.15
  else                                   => 1.4
}

// These allow for the narrowest. A character of another script may take no room at all.
table least_ems(char: Char) -> F64 {
  'i' or 'j' or 'l'                      => 0.22
  ' ' or 'I' or 'J' or 'f' or 'r' or 't' => 0.27
  'F' or 'L' or 'T' or 'Z'               => 0.5
  'A'..='Z'                              => 0.6
  'a'..='z' or '0'..='9'                 => 0.5
  '!'..='~' or 'À'..='ž'                 => 0.19
  else                                   => 0.0
}

// The least room that this text should take.
pub fn Font.least_width(self, words: Str) -> F64 {
  words.char_list().sum(char => least_ems(char)) * @size
}

// The most room that this text should take.
pub fn Font.width(self, words: Str) -> F64 {
  boldness = if @weight == "bold" { 1.15 } else { 1.0 }
  words.char_list().sum(char => ems(char)) * boldness * @size
}

// A phrase whole if it fits on a line, or else its words, which are cut if they don't.
fn Font.pieces(self, phrase: Str, width: F64) -> List<Text> {
  if @width(phrase) <= width { return [copy phrase] }
  var pieces = List<Text>(), word = ""
  for char in phrase.chars {
    if @width("{word}{char}") > width { pieces.push(replace(edit word, "")) }
    word.push_char(char)
    if char == ' ' { pieces.push(replace(edit word, "")) }
  }

  pieces + [word]
}

// Fills lines with the phrases. No character is added or lost, not even a space at a line's end.
pub fn Font.wrap(self, phrases: [Text], width: F64) -> List<Text> {
  var lines = List<Text>(), line = ""
  for piece in phrases.flat_map(phrase => @pieces(phrase, width)) {
    if not line.is_empty() and @width(line + piece) > width { lines.push(replace(edit line, "")) }
    line.add(piece)
  }

  lines + [line]
}

// Puts a space for each character that XML can't hold.
pub fn holdable(words: Str) -> Text {
  var kept = ""
  for char in words.chars {
    is_held = char is '\t' | '\n' | '\r' | ' '..='\u{fffd}' | '\u{10000}'..='\u{10ffff}'
    kept.push_char(if is_held { char } else { ' ' })
  }

  kept
}

// `share` is how much of a text is left of its anchor.
pub table Anchor | share: F64 {
  start          | 0.0
  middle         | 0.5
  end            | 1.0
}

// The part of its area that a text fills in any typeface, from its capitals' tops to its baseline.
pub fn least_filled(area: Area, words: Str, font: Font, anchor: Anchor) -> Area {
  width = font.least_width(words)
  left = area.left + anchor.share * (area.width - width)
  Area { left, top: area.top + 0.25 * font.size, width, height: 0.7 * font.size }
}

// One line of text, whose box has its top at `top`.
pub fn text(words: Str, font: Font, x: F64, top: F64, anchor: Anchor = :start) -> Html {
  y = top + 0.95 * font.size
  """
    <text x="{mm(x)}" y="{mm(y)}" font-size="{mm(font.size)}" font-weight="{font.weight}" text-anchor="{anchor.name}">{holdable(words)}</text>

    """
}

pub fn text_in(area: Area, words: Str, font: Font, anchor: Anchor) -> Html {
  x = area.left + anchor.share * area.width
  text(words, font, x, area.middle().1 - font.height() / 2.0, anchor)
}

pub fn rect(area: Area, fill: Str) -> Html {
  """
    <rect x="{mm(area.left)}" y="{mm(area.top)}" width="{mm(area.width)}" height="{mm(area.height)}" fill="{fill}" stroke="black" stroke-width="0.15"/>

    """
}

pub fn rule(from: (F64, F64), to: (F64, F64), width: F64 = 0.15) -> Html {
  """
    <line x1="{mm(from.0)}" y1="{mm(from.1)}" x2="{mm(to.0)}" y2="{mm(to.1)}" stroke="black" stroke-width="{mm(width)}"/>

    """
}

pub fn group(name: Str, parts: [Html]) -> Html { "<g class=\"{name}\">\n{Html.join(parts)}</g>\n" }

pub fn document(title: Str, height: F64, parts: [Html]) -> Text {
  (wide, tall) = (mm(page_width), mm(height))
  page: Html = """
    <svg xmlns="http://www.w3.org/2000/svg" width="{wide}mm" height="{tall}mm" viewBox="0 0 {wide} {tall}" font-family="Helvetica, Arial, 'DejaVu Sans', sans-serif" xml:space="preserve">
    <title>{holdable(title)}</title>
    <rect width="{wide}" height="{tall}" fill="white"/>
    {Html.join(parts)}</svg>

    """

  // A reader of XML would take a bare carriage return for a line feed.
  `<?xml version="1.0" encoding="UTF-8"?>` + "\n" + page.xml().replace("\r", "&#13;")
}
