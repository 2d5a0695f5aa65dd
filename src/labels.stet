// Finds room on the figure's map for the curves' grades, and then for the towns' names.
import ./contours { Contours }
import ./curves { CurveGrade }
import ./fonts { Anchor, Font }
import ./joins { Join, Ray }
import ./plane { Ring }
import ./projection { Projection }
import ./rectangles { Rect }
import ./room { Room }
import ./study { Study }
import ./symbols
import ./towns { Town }
import ./verdicts { Verdict }

pub data GradeLabel { grade: CurveGrade, rect: Rect, join: Join? = none }

// The text may well be narrower than its rectangle, so it's anchored on the side of its town.
pub data TownLabel { text: Text, rect: Rect, anchor: Anchor, join: Join? = none }

pub data Labels { grades: List<GradeLabel>, towns: List<TownLabel> }

// From a mark to its own label.
const gap = 2.2 * room.cell_mm

// Kept clear around a town with no report, so that no other town's report seems to be its own.
const berth = 0.8

// A grade keeps this far from every mark if it can.
const clearance = 2.0

// A curve that's this far from a rectangle doesn't touch it, for all the width of its line, and
// though only some of its places are plotted.
const ink_margin = 0.4

// A shorter joining line would hardly be seen.
const min_join = 1.5

// Around a label that has a joining line. If that touched the text, it could be read as an I.
const text_gap = 0.3

// Places along an outline, at most a cell apart.
fn places_along(outline: Ring, paper: Projection) -> List<(F64, F64)> {
  var places = List<(F64, F64)>()
  for i in 1..outline.size {
    places += joins.places_between(paper.mm_of(outline[i - 1]), paper.mm_of(outline[i]))
  }

  places
}

// The places for a grade on its curve. There are none if it would hide too much of that.
fn grade_rects(grade: CurveGrade, line: [(F64, F64)]) -> List<Rect> {
  (width, height) = symbols.grade_size(grade)
  (across, down) = (line.map(place => place.0).sorted(), line.map(place => place.1).sorted())
  last = line.size - 1
  if max(across[last] - across[0], down[last] - down[0]) <= 2.0 * width { return [] }

  // In a crowd, there may only be room with the line off its middle.
  [(0.0, 0.0), (0.0, -0.4), (0.0, 0.4), (-0.4, 0.0), (0.4, 0.0)].flat_map(((right, below)) => {
    line.map(((x, y)) => Rect.around(x + right * width, y + below * height, width, height))
  })
}

fn grade_on_curve(free: Room, grade: CurveGrade, own: Size, line: [(F64, F64)]) -> GradeLabel? {
  best = grade_rects(grade, line)
    .filter(rect => free.is_free(rect) and not free.has_curve(rect.grown(ink_margin), own))
    .min_by(rect => (free.dash_ends_in(rect), not free.is_free(rect.grown(clearance))))
  GradeLabel { grade, rect: try best }
}

// The ways to leave a curve at a clear angle, from some 200 places around it.
fn rays_off_curve(line: [(F64, F64)]) -> List<Ray> {
  var rays = List<Ray>()
  for at in 1..line.size by line.size.ceil_div(200) {
    (right, down) = (line[at].0 - line[at - 1].0, line[at].1 - line[at - 1].1)
    rays += joins.rays_from(line[at])
      .filter(ray => (ray.right * right + ray.down * down).abs() < 0.8 * right.hypot(down))
  }

  rays
}

// The line never ends on another curve. If it can, it ends well away from those and from marks.
fn joined_grade(free: Room, grade: CurveGrade, own: Size, line: [(F64, F64)]) -> GradeLabel? {
  (width, height) = symbols.grade_size(grade)
  all = rays_off_curve(line)
    .filter(ray => not free.has_curve(Rect.square(ray.from, 2.0 * ink_margin), own))
  plainest = all.filter(ray => {
    around = Rect.square(ray.from, 2.0 * berth)
    free.is_open(around) and not free.has_curve(around, own)
  })

  for rays in [plainest, all] {
    (ray, tip) = joins.shortest(free, rays, none, min_join, (ray, tip) => {
      around = ray.rect_at(tip, width, height).grown(ink_margin)
      free.is_free(around) and not free.has_curve(around)
    }) else continue

    join = Join { from: ray.from, to: tip }
    return GradeLabel { grade, rect: ray.rect_at(tip, width, height), join }
  }

  none
}

// The places for a label that touch `around`, from the best to the worst.
fn label_rects(around: Rect, width: F64) -> List<(Rect, Anchor)> {
  height = Font.label.height()
  (x, y) = around.middle()
  (right, left) = (around.right(), around.left - width)
  (above, level, below) = (around.top - height, y - height / 2.0, around.bottom())
  corners: List<(F64, F64, Anchor)> = [
    (right, level, :start),
    (left, level, :end),
    (x - width / 2.0, above, :middle),
    (x - width / 2.0, below, :middle),
    (right, y - height, :start),
    (right, y, :start),
    (left, y - height, :end),
    (left, y, :end),
    (around.left, above, :start),
    (around.left, below, :start),
    (right - width, above, :end),
    (right - width, below, :end),
  ]
  corners.map(((from, top, anchor)) => (Rect { left: from, top, width, height }, anchor))
}

// A label's text, and the most room that it takes. `name_widths` is the least and the most that
// comes before its report, if it has one.
data Wording { text: Text, width: F64, name_widths: (F64, F64)? }

fn Wording.new(town: Town) -> Wording {
  :graded(range) = town.report
    else return Wording { text: town.name, width: Font.label.width(town.name), name_widths: none }

  name = "{town.name} "
  text = name + range.label()
  Wording {
    text,
    width: Font.label.width(text),
    name_widths: (Font.label.least_width(name), Font.label.width(name)),
  }
}

// Whether the label fits in a rectangle with no curve through its report, in any typeface. A narrow
// name draws the report to the left, unless the text is anchored at its end.
fn Wording.fits(self, free: Room, rect: Rect, anchor: Anchor) -> Bool {
  if not free.is_free(rect) { return false }
  (least, most) = @name_widths else return true
  report = rect.without_left(least + anchor.share * (most - least))
  not free.has_curve(report.grown(ink_margin))
}

// Whether a label is plainly nearest to its own mark, however wide its text turns out to be.
fn TownLabel.is_nearest(self, own: (F64, F64), others: [Rect]) -> Bool {
  reach = fonts.least_filled(@rect, @text, :label, @anchor).distance_to(own)
  others.all(other => @rect.distance_to(other.middle()) > reach + room.cell_mm)
}

// `spaces` has all the room that each town's mark takes, and this town's is at `own`.
fn label_beside(free: Room, town: Town, spaces: [Rect], own: Size) -> TownLabel? {
  (wording, space) = (Wording(town), spaces[own])
  choices = [gap, gap + berth]
    .flat_map(away => label_rects(space.grown(away), wording.width))
    .filter(((rect, anchor)) => wording.fits(free, rect, anchor))
  if choices.is_empty() { return none }

  // It's best to have no curve run through the name either.
  others = spaces[..own] + spaces[own + 1..]
  choices
    .map(((rect, anchor)) => TownLabel { text: wording.text, rect, anchor })
    .filter(label => label.is_nearest(space.middle(), others))
    .min_by(label => free.ink_in(label.rect))
}

// A text is anchored where its line comes to it, so that the two meet in any typeface.
fn anchor_for(ray: Ray) -> Anchor {
  if not ray.is_level() { :middle } else if ray.right > 0.0 { :start } else { :end }
}

// The line doesn't stop on a curve, or it would seem to join the town to that.
fn joined_label(free: Room, town: Town, mark: Rect, own: Size) -> TownLabel? {
  (wording, height) = (Wording(town), Font.label.height())
  least = mark.width / 2.0 + min_join + text_gap
  (ray, tip) = try joins.shortest(free, joins.rays_from(mark.middle()), own, least, (ray, tip) => {
    rect = ray.rect_at(tip, wording.width, height)
    free.is_free(rect.grown(text_gap))
      and wording.fits(free, rect, anchor_for(ray))
      and not free.has_curve(Rect.square(tip, 2.0 * (text_gap + ink_margin)))
  })

  // The mark of a lost report is hollow, so its line begins at the edge.
  inside = if town.report is :lost {
    symbols.mark_extent(:no_report, mark).width / 2.0
  } else {
    0.0
  }

  join = Join {
    from: ray.at(inside / max(ray.right.abs(), ray.down.abs())),
    to: (tip.0 - text_gap * ray.right, tip.1 - text_gap * ray.down),
  }

  rect = ray.rect_at(tip, wording.width, height)
  TownLabel { text: wording.text, rect, anchor: anchor_for(ray), join }
}

// A town with no report and no label could be taken for the one whose label is nearest.
table turn(verdict: Verdict) -> Int {
  :stronger or :weaker or :set_aside => 1
  :no_report                         => 2
  :agrees                            => 3
}

// The positions of the towns that have a cell to themselves. No label or line could tell the
// others apart, and it would be slow to find that out for each of thousands.
fn told_apart(marks: [Rect]) -> List<Size> {
  cells = marks.map(mark => (room.cells(mark.middle().0), room.cells(mark.middle().1)))
  var counts = Map<(Int, Int), Int>()
  for cell in cells { counts.increment(cell) }
  List
    .filled_by(marks.size, index => Size(index))
    .filter(index => counts.get(cells[index]) == some(1))
}

// `lines` has the places along each curve.
fn place_grades(edit free: Room, drawn: Contours, lines: [List<(F64, F64)>]) -> List<GradeLabel> {
  // The strongest curves are the shortest, and choose first.
  var placed = List<GradeLabel>()
  for index in drawn.weakest_first().reversed() {
    (grade, line) = (drawn.curves[index].grade, lines[index])
    best = grade_on_curve(free, grade, index, line) else joined_grade(free, grade, index, line)
    label = best else continue
    free.occupy(label.rect)
    if label.join is some(join) { join.occupy(edit free) }
    placed.push(label)
  }

  placed
}

fn place_towns(edit free: Room, current: Study, marks: [Rect]) -> List<TownLabel> {
  found = current.current_findings()
  var spaces = List<Rect>()
  for index, town in current.towns.value {
    spaces.push(if town.report is :lost { marks[index].grown(berth) } else { marks[index] })
    free.reserve(spaces[index])
  }

  var placed = List<TownLabel>()

  // A line could take the room beside another town, so in each turn the lines come last.
  order = told_apart(marks).sorted_by(index => turn(found.towns[index].verdict))
  for equals in order.chunks_by(index => turn(found.towns[index].verdict)) {
    var waiting = List<Size>()
    for index in equals {
      if label_beside(free, current.towns[index], spaces, index) is some(label) {
        free.occupy(label.rect)
        placed.push(label)
      } else {
        waiting.push(index)
      }
    }

    for index in waiting {
      label = joined_label(free, current.towns[index], marks[index], index) else continue
      free.occupy(label.rect)
      if label.join is some(join) { join.occupy(edit free) }
      placed.push(label)
    }
  }

  placed
}

// `marks` has the rectangle of each town's mark.
pub fn place(current: Study, paper: Projection, marks: [Rect]) -> Labels {
  (drawn, found) = (current.current().contours, current.current_findings())
  var free = Room(paper.frame())
  for index, mark in marks {
    free.reserve(mark)
    free.put_mark(symbols.mark_extent(found.towns[index].verdict, mark), index)
  }

  lines = drawn.curves.map(curve => places_along(curve.outline, paper))
  for index, line in lines {
    for place in line { free.plot(place, index) }
    for run in found.curves[index].stretches.chunks_by(piece => piece.has_evidence) {
      if run[0].edge > 1 or run[0].part.start > 0.0 {
        free.plot(paper.mm_of(run[0].from), index, is_dash_end: true)
      }
    }
  }

  grades = place_grades(edit free, drawn, lines)
  Labels { grades, towns: place_towns(edit free, current, marks) }
}
