// The reports that an interpretation sets aside.
import ./grades { Range }
import ./plane { Point }
import ./towns { Town }

// A report is known by its town's name, place and grades, and not by its row or its source.
pub data Doubt { name: Text, place: Point, range: Range }

// Returns none for a town with no report.
pub fn doubt_of(town: Town) -> Doubt? {
  :graded(range) = town.report else return none
  Doubt { name: town.name, place: town.place, range }
}

// Sets a report aside, or takes it back if it was.
pub fn toggled(aside: [Doubt], doubt: Doubt) -> List<Doubt> {
  claim result.has(doubt) != aside.has(doubt)
  claim every other: Doubt { other == doubt or result.has(other) == aside.has(other) }

  if aside.has(doubt) { aside.filter(other => other != doubt) } else { aside + [doubt] }
}

pub fn is_set_aside(town: Town, aside: [Doubt]) -> Bool {
  claim result == (doubt_of(town) is some(doubt) and aside.has(doubt))

  :graded(range) = town.report else return false
  aside.any(doubt => doubt.place == town.place and doubt.range == range and doubt.name == town.name)
}
