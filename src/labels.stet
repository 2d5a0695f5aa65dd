// Finds room on the figure's map for the curves' grades, and then for the towns' names.
import ./curves { CurveGrade }
import ./plane { Ring }
import ./projection { Projection }
import ./room { Room }
import ./study { Study }
import ./svg { Anchor, Area, Font }
import ./symbols
import ./towns { Town }
import ./verdicts { Verdict }

pub data GradeLabel { grade: CurveGrade, area: Area }

// The text may well be narrower than its area, so it's anchored on the side of its town.
pub data TownLabel { text: Text, area: Area, anchor: Anchor }

pub data Labels { grades: List<GradeLabel> = [], towns: List<TownLabel> = [] }

// From a mark to its own label.
const gap = 2.2 * room.cell_mm

// Kept clear around a town with no report, so that no other town's report seems to be its own.
const berth = 0.8

// A grade keeps this far from every mark if it can.
const clearance = 2.0

// Places along an outline, at most a cell apart.
fn places_along(outline: Ring, paper: Projection) -> List<(F64, F64)> {
  var places = List<(F64, F64)>()
  for i in 1..outline.size {
    (a, b) = (paper.mm_of(outline[i - 1]), paper.mm_of(outline[i]))
    count = ((b.0 - a.0).hypot(b.1 - a.1) / room.cell_mm).to_int() else panic("a page is finite")
    for step in 0..=count {
      share = F64(step) / F64(count + 1)
      places.push((a.0 + share * (b.0 - a.0), a.1 + share * (b.1 - a.1)))
    }
  }

  places
}

// A grade goes on its curve, unless it would hide too much of it, or else just outside.
fn grade_areas(grade: CurveGrade, line: [(F64, F64)]) -> List<Area> {
  (width, height) = symbols.grade_size(grade)
  (across, down) = (line.sorted_by(place => place.0), line.sorted_by(place => place.1))
  (west, east, north, south) = (across[0], across[line.size - 1], down[0], down[line.size - 1])
  is_large = max(east.0 - west.0, south.1 - north.1) > 2.0 * width
  var middles = List<(F64, F64)>()
  if is_large {
    // In a crowd, there may only be room with the line off its middle.
    for (right, below) in [(0.0, 0.0), (0.0, -0.4), (0.0, 0.4), (-0.4, 0.0), (0.4, 0.0)] {
      middles += line.map(((x, y)) => (x + right * width, y + below * height))
    }
  }

  for away in [0.3, 2.5] {
    (right, below) = (width / 2.0 + away, height / 2.0 + away)
    middles += [
      (north.0, north.1 - below),
      (south.0, south.1 + below),
      (east.0 + right, east.1),
      (west.0 - right, west.1),
    ]
  }

  middles.map(((x, y)) => Area.around(x, y, width, height))
}

fn grade_label(free: Room, grade: CurveGrade, own: Size, line: [(F64, F64)]) -> GradeLabel? {
  choices = grade_areas(grade, line).filter(area => free.is_free(area))
  best = choices.min_by(area => (free.ink_in(area, own), not free.is_free(area.grown(clearance))))
  GradeLabel { grade, area: try best }
}

// The places for a label that touch `around`, from the best to the worst.
fn label_areas(around: Area, width: F64) -> List<(Area, Anchor)> {
  height = Font.label.height()
  (x, y) = around.middle()
  (right, left) = (around.right(), around.left - width)
  (above, level, below) = (around.top - height, y - height / 2.0, around.bottom())
  corners: List<(F64, F64, Anchor)> = [
    (right, level, :start),
    (left, level, :end),
    (x - width / 2.0, above, :middle),
    (x - width / 2.0, below, :middle),
    (right, y - height, :start),
    (right, y, :start),
    (left, y - height, :end),
    (left, y, :end),
    (around.left, above, :start),
    (around.left, below, :start),
    (right - width, above, :end),
    (right - width, below, :end),
  ]
  corners.map(((from, top, anchor)) => (Area { left: from, top, width, height }, anchor))
}

// `marks` has all the room that each town's mark takes, and this town's is at `own`.
fn town_label(free: Room, town: Town, marks: [Area], own: Size) -> TownLabel? {
  text = if town.report is :graded(range) { "{town.name} {range.label()}" } else { town.name }
  width = Font.label.width(text)
  choices = [gap, gap + berth]
    .flat_map(away => label_areas(marks[own].grown(away), width))
    .filter(((area, _)) => free.is_free(area))
  if choices.is_empty() { return none }

  // It's worst to stand by another town's mark. Next is to have curves run through it, which counts
  // double in the report, where one could be read as an I.
  neighbors = marks.filter(mark => mark != marks[own] and mark.distance(marks[own]) < 2.0 * width)
  name_width = 0.8 * Font.label.width(town.name)
  (area, anchor) = try choices.min_by(
    ((area, _)) => (
      neighbors.any(mark => mark.distance(area) < marks[own].distance(area) + gap),
      free.ink_in(area.without_left(name_width)) + free.ink_in(area),
    )
  )
  TownLabel { text, area, anchor }
}

// A town with no report and no label could be taken for the one whose label is nearest.
table turn(verdict: Verdict) -> Int {
  :stronger or :weaker => 1
  :no_report           => 2
  :agrees              => 3
}

// `marks` has the area of each town's mark.
pub fn place(current: Study, paper: Projection, marks: [Area]) -> Labels {
  (drawn, found) = (current.current().contours, current.current_findings())
  var free = Room(paper.frame())
  for mark in marks { free.occupy(mark) }

  lines = drawn.curves.map(curve => places_along(curve.outline, paper))
  for index, line in lines {
    for place in line { free.plot(place, index) }
    for run in found.curves[index].stretches.chunks_by(piece => piece.has_evidence) {
      if run[0].edge > 1 or run[0].part.start > 0.0 { free.plot(paper.mm_of(run[0].from), none) }
    }
  }

  // The strongest curves are the shortest, and choose first.
  var placed = Labels {}
  for index in drawn.weakest_first().reversed() {
    label = grade_label(free, drawn.curves[index].grade, index, lines[index]) else continue
    free.occupy(label.area)
    placed.grades.push(label)
  }

  var spaces = List<Area>()
  for index, town in current.towns.value {
    spaces.push(if town.report is :lost { marks[index].grown(berth) } else { marks[index] })
    free.occupy(spaces[index])
  }

  order = List.filled_by(marks.size, index => Size(index))
  for index in order.sorted_by(index => turn(found.towns[index].verdict)) {
    label = town_label(free, current.towns[index], spaces, index) else continue
    free.occupy(label.area)
    placed.towns.push(label)
  }

  placed
}
