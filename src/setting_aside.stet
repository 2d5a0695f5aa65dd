// The reports that an interpretation sets aside.
import ./grades { Range }
import ./plane { Point }
import ./towns { Town }

// A report is known by its town's name, place and grades, and not by its row or its source.
pub data ReportId { name: Text, place: Point, range: Range }

// Returns none for a town with no report.
pub fn report_id(town: Town) -> ReportId? {
  :graded(range) = town.report else return none
  ReportId { name: town.name, place: town.place, range }
}

// Sets a report aside, or takes it back if it was.
pub fn toggled(set_aside: [ReportId], id: ReportId) -> List<ReportId> {
  claim result.has(id) != set_aside.has(id)
  claim every other: ReportId { other == id or result.has(other) == set_aside.has(other) }

  if set_aside.has(id) { set_aside.filter(other => other != id) } else { set_aside + [id] }
}

pub fn is_set_aside(town: Town, set_aside: [ReportId]) -> Bool {
  claim result == (report_id(town) is some(id) and set_aside.has(id))

  :graded(range) = town.report else return false
  set_aside.any(id => id.place == town.place and id.range == range and id.name == town.name)
}
