// What a reader finds on the figure's map, which is read back from the SVG.
import ./figure
import ./grades
import ./measures { far_end, passes_through }
import ./study { Study }
import ./svg { Area }
import ./svg_reading { elements, groups, number, points_of, texts }

// A curve is in several lines if some of it is dashed.
data Line { grade: Text, parts: List<List<(F64, F64)>> }
data GradeBox { grade: Text, area: Area }

pub type Printout {
  curves: List<Line>,
  boxes: List<GradeBox>,
  // The two ends of each joining line.
  joins: List<List<(F64, F64)>>,
}

// Half the width of a curve's line, and half that of a box's.
const ink = 0.15 + 0.075

fn area_of(rect: Str) -> Area {
  [left, top, width, height] = ["x", "y", "width", "height"].map(name => number(rect, name))
    else panic("there are four")
  Area { left, top, width, height }
}

pub fn Printout.new(current: Study, traced: Size? = none) -> Printout {
  page = figure.encode(current, traced)
  drawn = current.current().contours
  (order, outlines) = (drawn.weakest_first(), groups(page, "open curve"))
  boxed = groups(page, "grades")[0]
  (rects, numerals) = (elements(boxed, "rect"), texts(boxed))
  Printout {
    curves: List.filled_by(order.size, at => Line {
      grade: grades.roman(drawn.curves[order[at]].grade),
      parts: elements(outlines[at], "polyline").map(line => points_of(line)),
    }),
    boxes: List.filled_by(rects.size, at => GradeBox { grade: numerals[at], area: area_of(rects[at]) }),
    joins: groups(page, "joins")
      .flat_map(joins => elements(joins, "line"))
      .map(line => [1, 2].map(end => (number(line, "x{end}"), number(line, "y{end}")))),
  }
}

fn Line.meets(self, area: Area) -> Bool { @parts.any(part => passes_through(part, area)) }

// Where a box points: at the far end of its line if it has one, or else at what it stands on.
fn Printout.target(self, area: Area) -> Area {
  (x, y) = @joins.filter_map(join => far_end(join, area, 0.01)).first() else return area
  Area.around(x, y, 0.01, 0.01)
}

// The grades of the curves that have a box of their own, weakest first.
pub fn Printout.graded_curves(self) -> Text {
  @curves
    .filter(curve => @boxes.any(box => box.grade == curve.grade and curve.meets(@target(box.area))))
    .map(curve => curve.grade)
    .join(" ")
}

pub fn Printout.joined_grades(self) -> List<Text> {
  @boxes.filter(box => @target(box.area) != box.area).map(box => box.grade)
}

pub fn Printout.misplaced_grades(self) -> List<Text> {
  var faults = List<Text>()
  for box in @boxes {
    target = @target(box.area)
    if not @curves.any(curve => curve.grade == box.grade and curve.meets(target)) {
      faults.push("{box.grade} is off its curve")
    }

    for curve in @curves {
      if curve.grade != box.grade and [box.area, target].any(area => curve.meets(area.grown(ink))) {
        faults.push("{box.grade} touches the {curve.grade}")
      }
    }
  }

  faults
}

// All the ways in which the labels could mislead a reader.
pub fn Printout.faults(self) -> List<Text> { @misplaced_grades() }
