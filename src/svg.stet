// The markup of an SVG file whose unit is a millimeter.
import markup
import ./fonts { Anchor, Font }
import ./rectangles { Rect }

pub const page_width = 170.0

pub fn mm(length: F64) -> Text { length.to_fixed(3).without_trailing_zeros() }

// Puts a space for each character that XML can't hold.
pub fn holdable(words: Str) -> Text {
  var kept = ""
  for char in words.chars {
    is_held = char is '\t' | '\n' | '\r' | ' '..='\u{fffd}' | '\u{10000}'..='\u{10ffff}'
    kept.push_char(if is_held { char } else { ' ' })
  }

  kept
}

// One line of text, whose box has its top at `top`.
pub fn text(words: Str, font: Font, x: F64, top: F64, anchor: Anchor = :start) -> Html {
  y = top + 0.95 * font.size
  """
    <text x="{mm(x)}" y="{mm(y)}" font-size="{mm(font.size)}" font-weight="{font.weight}" text-anchor="{anchor.name}">{holdable(words)}</text>

    """
}

pub fn text_in(rect: Rect, words: Str, font: Font, anchor: Anchor) -> Html {
  x = rect.left + anchor.share * rect.width
  text(words, font, x, rect.middle().1 - font.height() / 2.0, anchor)
}

pub fn rectangle(rect: Rect, fill: Str) -> Html {
  """
    <rect x="{mm(rect.left)}" y="{mm(rect.top)}" width="{mm(rect.width)}" height="{mm(rect.height)}" fill="{fill}" stroke="black" stroke-width="0.15"/>

    """
}

pub fn rule(from: (F64, F64), to: (F64, F64), width: F64 = 0.15) -> Html {
  """
    <line x1="{mm(from.0)}" y1="{mm(from.1)}" x2="{mm(to.0)}" y2="{mm(to.1)}" stroke="black" stroke-width="{mm(width)}"/>

    """
}

pub fn group(name: Str, parts: [Html]) -> Html { "<g class=\"{name}\">\n{Html.join(parts)}</g>\n" }

pub fn document(title: Str, height: F64, parts: [Html]) -> Text {
  (wide, tall) = (mm(page_width), mm(height))
  page: Html = """
    <svg xmlns="http://www.w3.org/2000/svg" width="{wide}mm" height="{tall}mm" viewBox="0 0 {wide} {tall}" font-family="Helvetica, Arial, 'DejaVu Sans', sans-serif" xml:space="preserve">
    <title>{holdable(title)}</title>
    <rect width="{wide}" height="{tall}" fill="white"/>
    {Html.join(parts)}</svg>

    """

  // A reader of XML would take a bare carriage return for a line feed.
  `<?xml version="1.0" encoding="UTF-8"?>` + "\n" + page.xml().replace("\r", "&#13;")
}
