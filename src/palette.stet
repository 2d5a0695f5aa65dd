// The colors and marks. Every verdict has its own mark, so that none depends on color.
import extra/tui { Color, Style }
import ./curves { CurveGrade }
import ./verdicts { Verdict }

// The map has a dark ground of its own, so that it reads the same on a light terminal.
pub const ground: Color = :rgb(18, 18, 18)
pub const bright: Color = :rgb(255, 255, 255)
pub const faint: Color = :rgb(138, 138, 138)
const quiet: Color = :rgb(208, 208, 208)

pub const muted = Style { dim: true }
pub const strong = Style { bold: true }
pub const warning = Style { color: :red, bold: true }

table hue(grade: CurveGrade) -> (u8, u8, u8) {
  2  => (175, 175, 255)
  3  => (135, 175, 255)
  4  => (95, 215, 255)
  5  => (95, 215, 175)
  6  => (135, 215, 95)
  7  => (255, 235, 95)
  8  => (255, 175, 55)
  9  => (255, 115, 75)
  10 => (255, 95, 155)
  11 => (225, 115, 255)
  12 => (255, 215, 255)
}

pub fn line(grade: CurveGrade) -> Color {
  (red, green, blue) = hue(grade)
  :rgb(red, green, blue)
}

pub fn dashes(grade: CurveGrade) -> Color {
  (red, green, blue) = hue(grade)
  :rgb(red - red / 4, green - green / 4, blue - blue / 4)
}

// The ground inside a curve.
pub fn shade(grade: CurveGrade) -> Color {
  (red, green, blue) = hue(grade)
  :rgb(12 + red / 7, 12 + green / 7, 12 + blue / 7)
}

// A curve's name on its own color.
pub fn chip(grade: CurveGrade) -> Style {
  Style { color: ground, background: line(grade), bold: true }
}

pub table mark(verdict: Verdict) -> Str {
  :agrees    => "●"
  :stronger  => "▲"
  :weaker    => "▼"
  :no_report => "?"
  :set_aside => "×"
}

pub table meaning(verdict: Verdict) -> Str {
  :agrees    => "agrees"
  :stronger  => "stronger than drawn"
  :weaker    => "weaker than drawn"
  :no_report => "not judged"
  :set_aside => "set aside"
}

pub fn town_style(verdict: Verdict) -> Style {
  match verdict {
    :agrees => Style { color: quiet }
    :stronger | :weaker => Style { color: bright, background: :rgb(205, 0, 0), bold: true }
    :no_report => Style { color: faint }
    :set_aside => Style { color: bright, background: :rgb(88, 88, 88) }
  }
}
