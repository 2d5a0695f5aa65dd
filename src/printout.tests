// What a reader finds on the figure's map, which is read back from the SVG.
import ./figure
import ./grades
import ./measures { distance, far_end, gap_between, lines_meet, passes_through }
import ./rectangles { Rect }
import ./study { Study }
import ./svg_reading { attribute, elements, groups, number, points_of, texts }
import ./towns { Town }
import ./typefaces { Typeface }

// A curve is in several lines if some of it is dashed.
data Line { grade: Text, parts: List<List<(F64, F64)>> }
data GradeBox { grade: Text, rect: Rect }

// `town` is a position in the list of towns. The rectangle is from the capitals' tops to the
// baseline.
data Name { text: Text, town: Size, rect: Rect, report: Rect? }

pub type Printout {
  // The smallest square around each town's mark.
  marks: List<Rect>,
  names: List<Name>,
  curves: List<Line>,
  boxes: List<GradeBox>,
  // The two ends of each joining line.
  joins: List<List<(F64, F64)>>,
}

// Half the width of a curve's line, and half that of a box's.
const ink = 0.15 + 0.075

fn rect_of(element: Str) -> Rect {
  [left, top, width, height] =
    ["x", "y", "width", "height"].map(name => number(element, name)) else panic("there are four")
  Rect { left, top, width, height }
}

fn mark_of(group: Str) -> Rect {
  if elements(group, "rect") is [square] { return rect_of(square) }
  if elements(group, "circle") is [dot] {
    size = 2.0 * number(dot, "r")
    return Rect.around(number(dot, "cx"), number(dot, "cy"), size, size)
  }

  if elements(group, "line") is [arm, _] {
    [x1, y1, x2, y2, width] = ["x1", "y1", "x2", "y2", "stroke-width"].map(
      name => number(arm, name)
    ) else panic("there are five")
    return Rect.square(((x1 + x2) / 2.0, (y1 + y2) / 2.0), x2 - x1 + width)
  }

  [tip, right, left] = points_of(elements(group, "polygon")[0]) else panic("it's a triangle")
  Rect.around(tip.0, (tip.1 + left.1) / 2.0, right.0 - left.0, right.0 - left.0)
}

// No two of the towns may have the same label.
fn name_of(element: Str, all: [Town], face: Typeface) -> Name {
  text = (element.cut('>').1 else panic("the tag is open")).replace("&#39;", "'")
  town = all.find_where(one => {
    text == if one.report is :graded(range) { "{one.name} {range.label()}" } else { one.name }
  }) else panic("{text} is no town's label")

  size = number(element, "font-size")
  (width, height) = (face.width(text, size), 0.73 * size)
  left = number(element, "x") - match attribute(element, "text-anchor") {
    "start" => 0.0
    "middle" => width / 2.0
    else => width
  }

  rect = Rect { left, top: number(element, "y") - height, width, height }
  numerals = rect.without_left(face.width("{all[town].name} ", size))
  Name { text, town, rect, report: if all[town].report is :lost { none } else { numerals } }
}

// A test that calls this runs once for each typeface.
pub fn Printout.new(current: Study) -> Printout {
  face = each(Typeface.all)
  page = figure.encode(current, none)
  drawn = current.current().contours
  (order, outlines) = (drawn.weakest_first(), groups(page, "open curve"))
  boxed = groups(page, "grades")[0]
  (rects, numerals) = (elements(boxed, "rect"), texts(boxed))
  Printout {
    marks: groups(page, "town").map(group => mark_of(group)),
    names: elements(groups(page, "names")[0], "text")
      .map(text => name_of(text, current.towns, face)),
    curves: List.filled_by(order.size, at => Line {
      grade: grades.roman(drawn.curves[order[at]].grade),
      parts: elements(outlines[at], "polyline").map(line => points_of(line)),
    }),
    boxes: List.filled_by(rects.size, at => GradeBox {
      grade: numerals[at],
      rect: rect_of(rects[at]),
    }),
    joins: groups(page, "joins")
      .flat_map(joins => elements(joins, "line"))
      .map(line => [1, 2].map(end => (number(line, "x{end}"), number(line, "y{end}")))),
  }
}

fn Line.meets(self, rect: Rect) -> Bool { @parts.any(part => passes_through(part, rect)) }

// Where a box points: at the far end of its line if it has one, or else at what it stands on.
fn Printout.target(self, rect: Rect) -> Rect {
  (x, y) = @joins.filter_map(join => far_end(join, rect, 0.01)).first() else return rect
  Rect.around(x, y, 0.01, 0.01)
}

// The grades of the curves that have a box of their own, weakest first.
pub fn Printout.graded_curves(self) -> Text {
  @curves
    .filter(curve => @boxes.any(box => box.grade == curve.grade and curve.meets(@target(box.rect))))
    .map(curve => curve.grade)
    .join(" ")
}

pub fn Printout.joined_grades(self) -> List<Text> {
  @boxes.filter(box => @target(box.rect) != box.rect).map(box => box.grade)
}

fn Printout.misplaced_grades(self) -> List<Text> {
  var faults = List<Text>()
  for box in @boxes {
    target = @target(box.rect)
    if not @curves.any(curve => curve.grade == box.grade and curve.meets(target)) {
      faults.push("{box.grade} is off its curve")
    }

    for curve in @curves {
      if curve.grade != box.grade and [box.rect, target].any(rect => curve.meets(rect.grown(ink))) {
        faults.push("{box.grade} touches the {curve.grade}")
      }
    }
  }

  faults
}

pub fn Printout.named(self) -> List<Text> { @names.map(name => name.text) }

// Whether a line runs from just short of a town's label to that town's mark.
fn Printout.links(self, join: [(F64, F64)], name: Name) -> Bool {
  far_end(join, @marks[name.town], 0.01) is some(end) and distance(end, name.rect) < 1.0
}

// A reader may take the text to end at its capitals, or at the room for accents and descenders.
fn Printout.misplaced_names(self) -> List<Text> {
  var faults = List<Text>()
  for name in @names {
    if @joins.any(join => @links(join, name)) { continue }
    tall = Rect { ..name.rect, top: name.rect.top - 0.5, height: name.rect.height + 1.1 }
    for rect in [name.rect, tall] {
      own = distance(@marks[name.town].middle(), rect)
      if @marks.count(mark => distance(mark.middle(), rect) <= own) > 1 {
        faults.push_unique("{name.text} stands by another town")
      }
    }
  }

  faults
}

fn Printout.crossed_reports(self) -> List<Text> {
  @names
    .filter(
      name => name.report is some(rect) and @curves.any(curve => curve.meets(rect.grown(ink)))
    )
    .map(name => "a curve runs through {name.text}")
}

fn Printout.labels(self) -> List<(Text, Rect)> {
  @boxes.map(box => (box.grade, box.rect)) + @names.map(name => (name.text, name.rect))
}

fn Printout.overlaps(self) -> List<Text> {
  labels = @labels()
  var faults = List<Text>()
  for at, (text, rect) in labels {
    if (labels[..at].map(label => label.1) + @marks).any(other => gap_between(rect, other) <= 0.0) {
      faults.push("{text} covers a label or a mark")
    }
  }

  faults
}

// Each joining line belongs to one label, and meets nothing else but curves and its own mark.
fn Printout.stray_joins(self) -> List<Text> {
  var faults = List<Text>()
  for at, join in @joins {
    owners = @names.count(name => @links(join, name))
    if owners + @boxes.count(box => far_end(join, box.rect, 0.01) is not none) != 1 {
      faults.push("{join} isn't one label's")
    }

    if owners > 0 and @curves.any(curve => curve.meets(Rect.square(join[1], 2.0 * ink))) {
      faults.push("{join} leads from a town to a curve")
    }

    if @joins[..at].any(other => lines_meet(join, other)) { faults.push("{join} meets a line") }
    if @marks.count(mark => passes_through(join, mark.grown(0.01))) > owners {
      faults.push("{join} meets a mark")
    }

    if @labels().any(((_, rect)) => passes_through(join, rect.grown(-0.01))) {
      faults.push("{join} crosses a label")
    }
  }

  faults
}

// All the ways in which the labels could mislead a reader.
pub fn Printout.faults(self) -> List<Text> {
  @misplaced_grades() + @misplaced_names() + @crossed_reports() + @overlaps() + @stray_joins()
}
