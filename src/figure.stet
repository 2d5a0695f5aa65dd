// The open interpretation as an SVG figure, for print.
import markup
import ./caption { Column }
import ./fonts { Font }
import ./labels
import ./plane { Point }
import ./projection { Projection }
import ./rectangles { Rect }
import ./strokes
import ./study { Study }
import ./svg
import ./symbols { Pen }

const margin = 4.0
const tick = 1.2

fn places_shown(current: Study, traced: Size?) -> List<Point> {
  var places = current.landmarks()
  if traced is some(rival) { places += current.rivals[rival].corners() }
  places
}

fn frame_with_degrees(paper: Projection) -> Html {
  frame = paper.frame()
  var parts: List<Html> = [svg.rectangle(frame, "none")]
  for meridian in paper.meridians() {
    parts.push(svg.rule((meridian.at, frame.bottom()), (meridian.at, frame.bottom() + tick)))
    parts.push(svg.text(meridian.label, :label, meridian.at, frame.bottom() + 1.5 * tick, :middle))
  }

  for parallel in paper.parallels() {
    parts.push(svg.rule((frame.left - tick, parallel.at), (frame.left, parallel.at)))
    top = parallel.at - Font.label.height() / 2.0
    parts.push(svg.text(parallel.label, :label, frame.left - 1.5 * tick, top, :end))
  }

  svg.group("frame", parts)
}

fn scale_bar(paper: Projection, top: F64) -> Html {
  (km, length) = paper.scale_bar()
  bar = Rect { left: paper.frame().left, top: top + 1.3, width: length, height: 0.8 }
  svg.group("scale", [
    svg.rectangle(bar, "black"),
    svg.text("{km} km", :note, bar.right() + 1.5, top),
  ])
}

fn curves_of(current: Study, rival: Size, pen: Pen, paper: Projection) -> List<Html> {
  drawn = current.rivals[rival].contours
  drawn.weakest_first().map(index => {
    pieces = current.findings[rival].curves[index].stretches
    lines = strokes.join(drawn.curves[index].outline, pieces).map(stroke => {
      points = stroke.spots.map(spot => paper.coordinates(spot)).join(" ")
      symbols.line(points, pen, stroke.has_evidence)
    })

    svg.group("{pen.name} curve", lines)
  })
}

// The square that each town's mark takes. Marks shrink in a crowd, or they'd hide the curves.
fn mark_rects(current: Study, paper: Projection) -> List<Rect> {
  size = (50.0 / F64(current.towns.size).sqrt()).clamp(1.0, 2.2)
  current.towns.map(town => {
    (x, y) = paper.mm_of(town.place)
    Rect.around(x, y, size, size)
  })
}

// A mark has its town's name as a title, so that it can be told even if it has no label.
fn marks(current: Study, rects: [Rect]) -> List<Html> {
  var all = List<Html>()
  for index, found in current.current_findings().towns {
    title: Html = "<title>{svg.holdable(current.towns[index].name)}</title>"
    all.push(svg.group("town {found.verdict.name}", [
      title,
      symbols.mark(found.verdict, rects[index]),
    ]))
  }

  all
}

fn map_labels(current: Study, paper: Projection, rects: [Rect]) -> List<Html> {
  placed = labels.place(current, paper, rects)
  lines =
    placed.grades.filter_map(label => label.join) + placed.towns.filter_map(label => label.join)
  [
    svg.group("joins", lines.map(line => symbols.join(line.from, line.to))),
    svg.group("grades", placed.grades.map(label => symbols.grade_box(label.grade, label.rect))),
    svg.group(
      "names",
      placed.towns.map(label => svg.text_in(label.rect, label.text, :label, label.anchor)),
    ),
  ]
}

// `traced` is the position of a rival to draw in gray.
pub fn encode(current: Study, traced: Size?) -> Text {
  name = current.current().name
  var page = Column { left: margin, width: svg.page_width - 2.0 * margin, bottom: margin }
  page.write([name], :title)

  top = (page.bottom + 2.0).ceil().to_int() else panic("a page is finite")
  paper = Projection.around(places_shown(current, traced), top)
  page.parts.push(frame_with_degrees(paper))
  if traced is some(rival) { page.parts += curves_of(current, rival, :rival, paper) }
  page.parts += curves_of(current, current.open, :open, paper)
  rects = mark_rects(current, paper)
  page.parts += marks(current, rects)
  page.parts += map_labels(current, paper, rects)

  page.bottom = paper.frame().bottom() + 7.0
  page.parts.push(scale_bar(paper, page.bottom))
  page.bottom += 6.0
  page.add_legend(current, traced)
  page.add_figures(current)
  svg.document(name, page.bottom + margin, page.parts)
}
