// The JSON file that holds a study. Beside each curve's points, it has the area, the center and the
// exceptions for other readers. Those are worked out afresh when it's opened.
part proofs/study_file

import json { Json }
import ./contours { Contours }
import ./curves { Curve, CurveGrade, Fault }
import ./evidence { Reach }
import ./findings { CurveFinding, Findings, TownFinding }
import ./grades { Grade, Range }
import ./plane { Point }
import ./setting_aside { ReportId }
import ./study { Interpretation, Study }
import ./towns { Town }

// The last place is one unit of the map, so nothing is rounded.
pub type Degrees = Decimal(5)
pub type Area = Decimal(2)

pub data SavedPlace { latitude: Degrees, longitude: Degrees }
data SavedException { town: Text, place: SavedPlace, report: Text, band: Text }

data SavedCurve {
  grade: CurveGrade,
  area_km2: Area? = none,
  center: SavedPlace? = none,
  percent_without_evidence: Int? = none,
  exceptions: List<SavedException> = [],
  points: List<SavedPlace>,
}

data SavedReportId { town: Text, place: SavedPlace, low: Grade, high: Grade }
  where low <= high, "low can't be above high",
    plane.point_at(place.longitude.units, place.latitude.units) is not none,
    "the place is off the map"

data SavedInterpretation {
  name: Text,
  evidence_km: Reach,
  // It's left out if there are none, so that opening an older study doesn't rewrite it.
  set_aside: List<SavedReportId>? = none,
  curves: List<SavedCurve>,
}

data SavedStudy { open: Size, interpretations: List<SavedInterpretation> }
  where open < interpretations.size, "open has to be the position of an interpretation, from 0"

SavedStudy is Json { is_saved = true }

pub data BadCurves { interpretation: Text, fault: Fault }

pub fn saved_place(point: Point) -> SavedPlace {
  claim is_at(result, point)

  SavedPlace { latitude: Degrees.units(point.y), longitude: Degrees.units(point.x) }
}

pub fn saved_area(km2: F64) -> Area {
  Area.from_float(km2, :half_even) else panic("the earth is finite")
}

fn saved_exception(town: Town, found: TownFinding) -> SavedException {
  SavedException {
    town: town.name,
    place: saved_place(town.place),
    report: town.report.label(),
    band: found.band.label(),
  }
}

fn saved_curve(
  curve: Curve,
  found: CurveFinding,
  all: [Town],
  judged: [TownFinding],
) -> SavedCurve {
  claim draws_curve(result, curve) and has_figures(result, found, all, judged)

  SavedCurve {
    grade: curve.grade,
    area_km2: saved_area(found.area_km2),
    center: saved_place(found.center),
    percent_without_evidence: found.percent_unsupported,
    exceptions: found.exceptions.map(index => saved_exception(all[index], judged[index])),
    points: curve.points.map(saved_place),
  }
}

fn saved_report_id(id: ReportId) -> SavedReportId {
  claim names_report(result, id)

  SavedReportId {
    town: id.name,
    place: saved_place(id.place),
    low: id.range.low,
    high: id.range.high,
  }
}

fn saved_interpretation(
  rival: Interpretation,
  found: Findings,
  all: [Town],
) -> SavedInterpretation {
  claim draws(result, rival) and has_findings(result, found, all)

  var saved = SavedInterpretation { name: rival.name, evidence_km: rival.reach, curves: [] }
  if not rival.set_aside.is_empty() { saved.set_aside = rival.set_aside.map(saved_report_id) }
  for index, curve in rival.contours.curves {
    saved.curves.push(saved_curve(curve, found.curves[index], all, found.towns))
  }

  saved
}

fn saved_study(current: Study) -> SavedStudy {
  claim records(result, current)

  var interpretations = List<SavedInterpretation>()
  for index, rival in current.rivals {
    interpretations.push(saved_interpretation(rival, current.findings[index], current.towns))
  }

  SavedStudy { open: current.open, interpretations }
}

pub fn encode(current: Study) -> Text {
  claim records(json.decode_saved<SavedStudy>(result), current)

  json.pretty(json.encode(saved_study(current))) + "\n"
}

fn read_curve(saved: SavedCurve) -> Frozen<Curve> {
  claim if succeeds { draws_curve(saved, result) }
  claim every curve: Curve {
    if draws_curve(saved, curve) { succeeds and result.value == curve }
  }

  var points = List<Point>()
  for place in saved.points {
    point = plane.point_at(place.longitude.units, place.latitude.units) else fail Fault.off_the_map
    points.push(point)
  }

  Frozen.of(Curve(saved.grade, points))
}

fn read_report_id(saved: SavedReportId) -> ReportId {
  claim names_report(saved, result)

  place = Point { x: saved.place.longitude.units, y: saved.place.latitude.units }
  ReportId { name: saved.town, place, range: Range { low: saved.low, high: saved.high } }
}

fn read_interpretation(saved: SavedInterpretation) -> Interpretation {
  claim if succeeds { draws(saved, result) }
  claim every rival: Interpretation {
    if draws(saved, rival) { succeeds and result == rival }
  }

  drawn = Contours.of(saved.curves.map(curve => read_curve(curve))) catch fault {
    fail BadCurves { interpretation: saved.name, fault }
  }

  set_aside = (saved.set_aside else []).map(read_report_id)
  Interpretation { name: saved.name, reach: saved.evidence_km, contours: drawn, set_aside }
}

// A file may have been edited by hand, so its curves are checked as if they'd just been drawn.
pub fn decode(bytes: [u8], take all: List<Town>) -> Study {
  claim if succeeds { result.towns.value == old all }

  // A file that records a study, as all that `encode` writes do, is never refused.
  claim if json.decode_saved<SavedStudy>(bytes) returns held {
    every written: Study {
      if records(held, written) {
        succeeds and result.rivals == written.rivals and result.open == written.open
      }
    }
  }

  saved = json.decode_saved<SavedStudy>(bytes)
  Study.of(all, saved.interpretations.map(rival => read_interpretation(rival)), saved.open)
}

// What she saved comes back as she drew it, even if the towns have changed.
pub proof fn reads_back(current: Study, all: List<Town>) {
  claim if encode(current) returns text {
    if decode(text, all) returns opened {
      opened.rivals == current.rivals and opened.open == current.open
    }
  }
}
