// One closed curve: the points that the archivist placed, and the smooth outline through them.
// The outline is what's checked, drawn and measured.
import ./grades { Grade }
import ./plane { Point, Ring }

// Every place is shaken at least as hard as I, so that grade has no curve.
pub type CurveGrade = Int where 2 <= it <= 12

pub type Curve {
  pub readonly grade: CurveGrade,
  pub readonly points: List<Point>,
  pub readonly outline: Ring,
}
  claim @points.size >= min_points
  claim smooth(@points) == some(@outline)
  claim not plane.meets_itself(@outline)

// Why a curve can't be drawn or changed.
pub type Fault =
  | too_few_points
  | off_the_map
  | crosses_itself
  | crosses(Grade)
  | misplaced(inner: Grade, outer: Grade)
  | unenclosed(stronger: Grade, weaker: Grade)

pub fn Fault.message(self) -> Text {
  match self {
    :too_few_points => "a curve needs at least three points"
    :off_the_map => "the curve would leave the map"
    :crosses_itself => "the curve would cross itself"
    :crosses(grade) => "the curve would cross a curve of grade {grades.roman(grade)}"
    :misplaced(inner, outer) => "a {grades.roman(inner)} can't lie inside a {grades.roman(outer)}"
    :unenclosed(stronger, weaker) =>
      "every {grades.roman(stronger)} has to lie inside a {grades.roman(weaker)}"
  }
}

const min_points = 3

// The outline has this many edges from one point to the next. Saved files hold only the points, so
// a change to this or to `tension` could make saved curves cross.
pub const edges_per_span = 8

// How far along a span its ends keep their direction. This makes a few points look round.
const tension = 0.38

pub fn Curve.new(grade: CurveGrade, take points: List<Point>) -> Curve {
  claim if succeeds { result.grade == grade and result.points == old points }

  // Its grade and its points are all that it takes to make a curve again.
  claim every curve: Curve {
    if curve.grade == grade and curve.points == old points { succeeds and result == curve }
  }

  if points.size < min_points { fail Fault.too_few_points }
  outline = smooth(points) else fail Fault.off_the_map
  if plane.meets_itself(outline) { fail Fault.crosses_itself }
  Curve { grade, points, outline }
}

fn length(x: F64, y: F64) -> F64 { (x * x + y * y).sqrt() }

fn unit_vector(x: F64, y: F64) -> (F64, F64) {
  size = length(x, y)
  if size == 0.0 { (0.0, 0.0) } else { (x / size, y / size) }
}

// The direction in which the outline passes a point: halfway between those of its two spans.
fn heading(points: [Point], index: Int) -> (F64, F64) {
  before = points[(index - 1).floor_mod(points.size)]
  here = points[index % points.size]
  after = points[(index + 1) % points.size]
  (in_x, in_y) = unit_vector(F64(here.x - before.x), F64(here.y - before.y))
  (out_x, out_y) = unit_vector(F64(after.x - here.x), F64(after.y - here.y))
  unit_vector(in_x + out_x, in_y + out_y)
}

// One coordinate of a cubic Bézier curve, which leaves `from` along `leaving` and reaches `to`
// along `arriving`.
fn bezier(from: Int, leaving: F64, arriving: F64, to: Int, t: F64) -> Int {
  span = F64(to - from)
  offset = 3.0 * (1.0 - t) * t * ((1.0 - t) * leaving + t * (span - arriving)) + t * t * t * span
  from + (offset.round().to_int() else panic("an offset is smaller than the map"))
}

// Returns the closed outline through these points, or none if it swings off the map.
pub fn smooth(points: [Point]) -> Ring? {
  require not points.is_empty()

  var outline = List<Point>()
  for index, from in points {
    to = points[(index + 1) % points.size]
    pull = tension * length(F64(to.x - from.x), F64(to.y - from.y))
    (leaving, arriving) = (heading(points, index), heading(points, index + 1))
    for step in 0..edges_per_span {
      t = F64(step) / F64(edges_per_span)
      x = bezier(from.x, leaving.0 * pull, arriving.0 * pull, to.x, t)
      y = bezier(from.y, leaving.1 * pull, arriving.1 * pull, to.y, t)
      outline.push(try plane.point_at(x, y))
    }
  }

  outline.push(points[0])
  outline
}
