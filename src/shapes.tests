// Places and curves for tests. Distances are in hundredths of a degree, which is about 1.1 km, and
// are counted from where the equator meets the prime meridian.
import ./contours { Contours }
import ./curves { Curve, CurveGrade }
import ./grades
import ./plane { Point }
import ./setting_aside { ReportId }
import ./towns { Town }

pub fn at(x: Int, y: Int) -> Point { Point { x: x * 1000, y: y * 1000 } }

pub fn diamond(x: Int, y: Int, radius: Int) -> List<Point> {
  [at(x + radius, y), at(x, y + radius), at(x - radius, y), at(x, y - radius)]
}

// The outline through a diamond's corners is nearly a circle.
pub fn circle(grade: CurveGrade, radius: Int, x: Int = 0, y: Int = 0) -> Curve {
  Curve(grade, diamond(x, y, radius))
}

pub fn contours_of(all: [Curve]) -> Contours {
  var drawn = Contours.new()
  for curve in all { drawn.add(curve) }
  drawn
}

// A grade of ? makes a town with no report.
pub fn town(name: Str, grade: Str, x: Int, y: Int = 0) -> Town {
  if grade == "?" { return Town { name, place: at(x, y), report: :lost } }
  range = grades.parse_range(grade) else panic("{grade} isn't a grade")
  Town { name, place: at(x, y), report: :graded(range) }
}

// What sets aside the reports of those of these towns that have one.
pub fn report_ids(all: [Town]) -> List<ReportId> {
  all.filter_map(one => setting_aside.report_id(one))
}
