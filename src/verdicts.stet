// What the curves say about a place, and whether a town's report agrees with that.
import ./contours { Contours }
import ./curves { Curve }
import ./grades { Grade, Range }
import ./plane { Point }
import ./towns { Report, Town }

// `stronger` and `weaker` say how the report compares with the band that the town is in.
pub table Verdict | disagrees: Bool {
  agrees          | false
  stronger        | true
  weaker          | true
  no_report       | false
  set_aside       | false
}

// The grades that the curves allow at a place: from that of the strongest curve around it, up to
// just below the next grade that's drawn.
pub fn band_at(drawn: Contours, place: Point) -> Range {
  claim every curve in drawn.curves {
    if plane.encloses(curve.outline, place) { curve.grade <= result.low }
  }

  claim result.low == 1 or any curve in drawn.curves {
    curve.grade == result.low and plane.encloses(curve.outline, place)
  }

  claim every curve in drawn.curves { not (result.low < curve.grade <= result.high) }
  claim result.high == 12 or any curve in drawn.curves { curve.grade == result.high + 1 }

  var low: Grade = 1, high: Grade = 12
  for curve in drawn.curves {
    if curve.grade > low and plane.encloses(curve.outline, place) { low = curve.grade }
  }

  for curve in drawn.curves {
    if low < curve.grade <= high { high = curve.grade - 1 }
  }

  Range { low, high }
}

pub fn judge(report: Report, band: Range) -> Verdict {
  claim (result == :no_report) == (report is :lost) and result != :set_aside
  claim if report is :graded(range) {
    (result == :agrees) == any grade in range.low..=range.high { band.low <= grade <= band.high }
  }

  claim if report is :graded(range) { (result == :stronger) == (range.low > band.high) }

  match report {
    :lost => :no_report
    :graded(range) if range.low > band.high => :stronger
    :graded(range) if range.high < band.low => :weaker
    :graded(_) => :agrees
  }
}

// A curve contradicts a town that it encloses but that was surely shaken less, and one that was
// surely shaken as hard but is in no curve of its grade. `band` is the one that the town is in.
pub fn contradicts(curve: Curve, town: Town, band: Range) -> Bool {
  claim if town.report is :lost { not result }

  match town.report {
    :lost => false
    :graded(range) if range.high < curve.grade => plane.encloses(curve.outline, town.place)
    :graded(range) => band.low < curve.grade <= range.low
  }
}

// The marks on the map and the curves' lists of exceptions tell the same story.
pub proof fn marked_just_if_contradicted(drawn: Contours, town: Town) {
  claim judge(town.report, band_at(drawn, town.place)).disagrees
    == any curve in drawn.curves { contradicts(curve, town, band_at(drawn, town.place)) }
}
