// How the figure's lines and marks look, on the map and in its legend. None depends on color.
import markup
import ./curves { CurveGrade }
import ./fonts { Font }
import ./grades
import ./rectangles { Rect }
import ./svg { mm }
import ./verdicts { Verdict }

pub table Pen | color: Str | width: F64 {
  open        | "black"    | 0.3
  rival       | "gray"     | 0.15
}

// A dashed line begins with half a dash, so that even a short one has a gap.
pub fn line(points: Str, pen: Pen, has_evidence: Bool) -> Html {
  dashes = if has_evidence { "none" } else { "1.2 0.9" }
  """
    <polyline points="{points}" fill="none" stroke="{pen.color}" stroke-width="{mm(pen.width)}" stroke-linejoin="round" stroke-dasharray="{dashes}" stroke-dashoffset="0.6"/>

    """
}

// The line that joins a label to its curve or its town is thinner than any curve.
pub fn join(from: (F64, F64), to: (F64, F64)) -> Html { svg.rule(from, to, 0.1) }

fn triangle(rect: Rect, tip: F64, base: F64) -> Text {
  "{mm(rect.middle().0)},{mm(tip)} {mm(rect.right())},{mm(base)} {mm(rect.left)},{mm(base)}"
}

// It's square, small and heavy, so that it doesn't read as the grade X. The strokes' ends are in
// the rectangle.
fn cross(rect: Rect) -> Html {
  width = rect.width / 5.0
  ends = rect.grown(-width / 2.0)
  Html.join([
    svg.rule((ends.left, ends.top), (ends.right(), ends.bottom()), width),
    svg.rule((ends.left, ends.bottom()), (ends.right(), ends.top), width),
  ])
}

table mark_share(verdict: Verdict) -> F64 {
  :agrees              => 0.6
  :no_report           => 0.7
  :set_aside           => 0.8
  :stronger or :weaker => 1.0
}

// The part of its square that a town's mark fills.
pub fn mark_extent(verdict: Verdict, rect: Rect) -> Rect {
  Rect.square(rect.middle(), mark_share(verdict) * rect.width)
}

// A town's mark, within a square. A lost report isn't a ring, which on such maps means "not felt".
pub fn mark(verdict: Verdict, rect: Rect) -> Html {
  ((x, y), extent) = (rect.middle(), mark_extent(verdict, rect))
  match verdict {
    :agrees => "<circle cx=\"{mm(x)}\" cy=\"{mm(y)}\" r=\"{mm(extent.width / 2.0)}\"/>\n"
    :stronger => "<polygon points=\"{triangle(rect, rect.top, rect.bottom())}\"/>\n"
    :weaker => "<polygon points=\"{triangle(rect, rect.bottom(), rect.top)}\"/>\n"
    :no_report => svg.rectangle(extent, "none")
    :set_aside => cross(extent)
  }
}

pub fn grade_size(grade: CurveGrade) -> (F64, F64) {
  (Font.grade.width(grades.roman(grade)) + 0.4, Font.grade.height())
}

// A curve's grade is bold and in a box, unlike a town's report.
pub fn grade_box(grade: CurveGrade, rect: Rect) -> Html {
  Html.join([svg.rectangle(rect, "white"), svg.text_in(rect, grades.roman(grade), :grade, :middle)])
}
