// Finds room in the figure for each curve's grade: on the curve, or else joined to it by a line.
import ./contours { Contours }
import ./curves { CurveGrade }
import ./joins { Join, Ray }
import ./rectangles { Rect }
import ./room { Room, ink_margin }
import ./symbols

pub data GradeLabel { grade: CurveGrade, rect: Rect, join: Join? = none }

// A grade keeps this far from every mark if it can.
const clearance = 2.0

// A line that meets a curve this far from marks and other curves plainly belongs to it.
const join_clearance = 0.8

// The places for a grade on its curve. There are none if it would hide too much of that.
fn grade_rects(grade: CurveGrade, line: [(F64, F64)]) -> List<Rect> {
  (width, height) = symbols.grade_size(grade)
  (across, down) = (line.map(place => place.0).sorted(), line.map(place => place.1).sorted())
  last = line.size - 1
  if max(across[last] - across[0], down[last] - down[0]) <= 2.0 * width { return [] }

  // In a crowd, there may only be room with the line off its middle.
  [(0.0, 0.0), (0.0, -0.4), (0.0, 0.4), (-0.4, 0.0), (0.4, 0.0)].flat_map(((right, below)) => {
    line.map(((x, y)) => Rect.around(x + right * width, y + below * height, width, height))
  })
}

fn grade_on_curve(free: Room, grade: CurveGrade, own: Size, line: [(F64, F64)]) -> GradeLabel? {
  best = grade_rects(grade, line)
    .filter(rect => free.is_free(rect) and not free.has_curve(rect.grown(ink_margin), own))
    .min_by(rect => (free.dash_ends_in(rect), not free.is_free(rect.grown(clearance))))
  GradeLabel { grade, rect: try best }
}

// The ways to leave a curve at a clear angle, from some 200 places around it.
fn rays_off_curve(line: [(F64, F64)]) -> List<Ray> {
  var rays = List<Ray>()
  for at in 1..line.size by line.size.ceil_div(200) {
    (right, down) = (line[at].0 - line[at - 1].0, line[at].1 - line[at - 1].1)
    rays += joins.rays_from(line[at])
      .filter(ray => (ray.right * right + ray.down * down).abs() < 0.8 * right.hypot(down))
  }

  rays
}

// The line never ends on another curve. If it can, it ends well away from those and from marks.
fn joined_grade(free: Room, grade: CurveGrade, own: Size, line: [(F64, F64)]) -> GradeLabel? {
  (width, height) = symbols.grade_size(grade)
  all = rays_off_curve(line)
    .filter(ray => not free.has_curve(Rect.square(ray.from, 2.0 * ink_margin), own))
  plainest = all.filter(ray => {
    around = Rect.square(ray.from, 2.0 * join_clearance)
    free.is_open(around) and not free.has_curve(around, own)
  })

  for rays in [plainest, all] {
    (ray, tip) = joins.shortest(free, rays, none, joins.min_length, (ray, tip) => {
      around = ray.rect_at(tip, width, height).grown(ink_margin)
      free.is_free(around) and not free.has_curve(around)
    }) else continue

    join = Join { from: ray.from, to: tip }
    return GradeLabel { grade, rect: ray.rect_at(tip, width, height), join }
  }

  none
}

// `lines` has the places along each curve.
pub fn place(edit free: Room, drawn: Contours, lines: [List<(F64, F64)>]) -> List<GradeLabel> {
  // The strongest curves are the shortest, and choose first.
  var placed = List<GradeLabel>()
  for index in drawn.weakest_first().reversed() {
    (grade, line) = (drawn.curves[index].grade, lines[index])
    best = grade_on_curve(free, grade, index, line) else joined_grade(free, grade, index, line)
    label = best else continue
    joins.take_room(edit free, label.rect, label.join)
    placed.push(label)
  }

  placed
}
