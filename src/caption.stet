// The figure's running text: its title, and the legend and the curves' figures beneath the map.
import markup
import ./earth
import ./findings { CurveFinding }
import ./fonts { Font }
import ./rectangles { Rect }
import ./study { Study }
import ./svg
import ./symbols
import ./towns { Town }
import ./verdicts { Verdict }

const max_names = 20

const line_spacing = 1.15
const sample_width = 9.0

// A column of text, which grows downward.
pub data Column { left: F64, width: F64, bottom: F64, parts: List<Html> = [] }

// A phrase is only split if it's longer than a line.
pub fn Column.write(edit self, phrases: [Text], font: Font, indent: F64 = 0.0) {
  for line in font.wrap(phrases, @width - indent) {
    @parts.push(svg.text(line, font, @left + indent, @bottom))
    @bottom += line_spacing * font.height()
  }
}

// The middle of the sample that the next entry begins with.
fn Column.sample(self) -> (F64, F64) {
  (@left + sample_width / 2.0 - 1.0, @bottom + Font.note.height() / 2.0)
}

fn Column.explain(edit self, take sample: Html, phrases: [Text]) {
  @parts.push(sample)
  @write(phrases, :note, sample_width)
}

fn Column.explain_line(edit self, pen: symbols.Pen, has_evidence: Bool, phrases: [Text]) {
  (x, y) = @sample()
  points = "{svg.mm(x - 3.2)},{svg.mm(y)} {svg.mm(x + 3.2)},{svg.mm(y)}"
  @explain(symbols.line(points, pen, has_evidence), phrases)
}

fn name_phrases(heading: Str, names: [Text]) -> List<Text> {
  var phrases: List<Text> = [heading]
  for position, name in names.first_items(max_names) {
    phrases.push(name + if position + 1 < names.size { ", " } else { "" })
  }

  more = names.size - max_names
  if more > 0 { phrases.push("and {more} more") }
  phrases
}

// Writes nothing if the interpretation at `rival` has nothing set aside.
fn Column.name_set_aside(edit self, heading: Str, current: Study, rival: Size, indent: F64 = 0.0) {
  var reports = List<Text>()
  for index, town in current.towns.value {
    if current.findings[rival].towns[index].verdict == :set_aside {
      reports.push("{town.name} {town.report.label()}")
    }
  }

  if not reports.is_empty() { @write(name_phrases(heading, reports), :note, indent) }
}

table meaning(verdict: Verdict) -> Str {
  :agrees    => "Report agrees with the curves"
  :stronger  => "Report is stronger than drawn"
  :weaker    => "Report is weaker than drawn"
  :no_report => "No report survives: not judged"
  :set_aside => "Report set aside: not counted"
}

pub fn Column.add_legend(edit self, current: Study, traced: Size?) {
  is_any_set_aside = current.current_findings().count(:set_aside) > 0
  var marks = Column { left: @left, width: 0.45 * @width, bottom: @bottom }
  for verdict in Verdict.all {
    if verdict == :set_aside and not is_any_set_aside { continue }
    (x, y) = marks.sample()
    marks.explain(symbols.mark(verdict, Rect.around(x, y, 2.2, 2.2)), [copy meaning(verdict)])
  }

  var lines = Column { left: @left + marks.width, width: @width - marks.width, bottom: @bottom }
  evidence = if is_any_set_aside { "counted report" } else { "graded town" }
  nearby = "{evidence} within {current.current().reach} km"
  lines.explain_line(:open, true, ["Evidence: a {nearby}"])
  lines.explain_line(:open, false, ["No {nearby}"])
  if traced is some(index) {
    rival = current.rivals[index]
    lines.explain_line(:rival, true, ["Rival: ", "{rival.name} ", "(nearby is {rival.reach} km)"])
    lines.name_set_aside("The rival sets aside ", current, index, sample_width)
  }

  @parts.push(svg.group("legend", marks.parts + lines.parts))
  @bottom = max(marks.bottom, lines.bottom) + 1.5
  if not current.current().contours.curves.is_empty() {
    @write(
      ["Each curve encloses the places shaken at least as hard as the grade in its box."],
      :note,
    )
    @bottom += 0.6
  }
}

fn exception_phrases(found: CurveFinding, all: [Town]) -> List<Text> {
  if found.exceptions.is_empty() { return ["No exceptions."] }
  name_phrases("Exceptions: ", found.exceptions.map(town => all[town].name))
}

pub fn Column.add_figures(edit self, current: Study) {
  drawn = current.current().contours
  for index in drawn.weakest_first() {
    found = current.current_findings().curves[index]
    (area, center) = (earth.area_label(found.area_km2), earth.place_label(found.center))
    figures: List<Text> = ["{drawn.name_of(index)}: {area}, center {center}. "]
    @write(figures + exception_phrases(found, current.towns), :note)
    @bottom += 0.6
  }

  @name_set_aside("Set aside: ", current, current.open)
}
