// All that follows from a set of curves: each town's verdict, and each curve's measurements and
// exceptions.
import ./contours { Contours }
import ./curves { Curve }
import ./earth
import ./evidence { Reach, Stretch, Witnesses }
import ./grades { Range }
import ./plane { Point }
import ./setting_aside { ReportId, is_set_aside }
import ./towns { Town }
import ./verdicts { Verdict }

pub data TownFinding { band: Range, verdict: Verdict }

pub data CurveFinding {
  area_km2: F64,
  center: Point,
  stretches: List<Stretch>,
  percent_unsupported: Int,
  // The towns that this curve contradicts, by their positions in the list of towns.
  exceptions: List<Size>,
}

// The lists are in the order of the towns and the curves that they're about.
pub data Findings { towns: List<TownFinding>, curves: List<CurveFinding> }

fn assess_town(town: Town, drawn: Contours, set_aside: [ReportId]) -> TownFinding {
  band = verdicts.band_at(drawn, town.place)
  if is_set_aside(town, set_aside) { return TownFinding { band, verdict: :set_aside } }
  TownFinding { band, verdict: verdicts.judge(town.report, band) }
}

fn exceptions_to(curve: Curve, all: [Town], judged: [TownFinding]) -> List<Size> {
  require judged.size == all.size

  claim every index in result { index < all.size }
  claim every index, town in all {
    result.has(index)
      == (judged[index].verdict != :set_aside
        and verdicts.contradicts(curve, town, judged[index].band))
  }

  var exceptions = List<Size>()
  for index, town in all {
    if judged[index].verdict == :set_aside { continue }
    if verdicts.contradicts(curve, town, judged[index].band) { exceptions.push(index) }
  }

  exceptions
}

// Whether these are the area, the center and the stretches of this very curve.
spec fn measures(found: CurveFinding, curve: Curve, witnesses: Witnesses, reach: Reach) -> Bool {
  identical(found.area_km2, earth.area_km2(curve.outline))
    and found.center == earth.center(curve.outline)
    and identical(found.stretches, evidence.stretches(curve.outline, witnesses, reach))
    and found.percent_unsupported == evidence.percent_unsupported(found.stretches)
}

pub fn assess(all: [Town], drawn: Contours, reach: Reach, set_aside: [ReportId]) -> Findings {
  claim result.towns.size == all.size and result.curves.size == drawn.curves.size
  claim every index, town in all {
    result.towns[index].band == verdicts.band_at(drawn, town.place)
      and result.towns[index].verdict
        == if is_set_aside(town, set_aside) {
          :set_aside
        } else {
          verdicts.judge(town.report, result.towns[index].band)
        }
  }

  claim every index, curve in drawn.curves {
    result.curves[index].exceptions == exceptions_to(curve, all, result.towns)
  }

  claim every index, curve in drawn.curves {
    measures(result.curves[index], curve, Witnesses(all, set_aside), reach)
  }

  // A report that's set aside never passes for a lost one, and no curve has it as an exception.
  claim every index, town in all {
    (result.towns[index].verdict == :no_report) == (town.report is :lost)
      and (result.towns[index].verdict == :set_aside) == is_set_aside(town, set_aside)
  }

  claim every curve in result.curves {
    every index in curve.exceptions { not is_set_aside(all[index], set_aside) }
  }

  judged = all.map(town => assess_town(town, drawn, set_aside))
  witnesses = Witnesses(all, set_aside)
  measured = drawn.curves.map(curve => {
    stretches = evidence.stretches(curve.outline, witnesses, reach)
    CurveFinding {
      area_km2: earth.area_km2(curve.outline),
      center: earth.center(curve.outline),
      percent_unsupported: evidence.percent_unsupported(stretches),
      stretches,
      exceptions: exceptions_to(curve, all, judged),
    }
  })

  Findings { towns: judged, curves: measured }
}

// Adding, moving or removing towns with no report, or with one that's set aside, never changes
// what's dashed.
pub proof fn dashes_ignore_uncounted_reports(
  all: [Town],
  set_aside: [ReportId],
  others: [Town],
  others_set_aside: [ReportId],
  drawn: Contours,
  reach: Reach,
) {
  require evidence.counted_places(all, set_aside)
    == evidence.counted_places(others, others_set_aside)

  claim if assess(all, drawn, reach, set_aside) returns found
      and assess(others, drawn, reach, others_set_aside) returns again {
    every index, curve in found.curves {
      identical(curve.stretches, again.curves[index].stretches)
        and curve.percent_unsupported == again.curves[index].percent_unsupported
    }
  }
}

// Taking a report back restores every verdict, dash and exception, whatever she has set aside or
// taken back in between: all that matters is which reports are set aside now.
pub proof fn taking_back_restores(
  all: [Town],
  drawn: Contours,
  reach: Reach,
  before: [ReportId],
  after: [ReportId],
) {
  require every town in all { is_set_aside(town, before) == is_set_aside(town, after) }

  claim if assess(all, drawn, reach, before) returns found
      and assess(all, drawn, reach, after) returns again {
    found.towns == again.towns and every index, curve in found.curves {
      identical(curve.stretches, again.curves[index].stretches)
        and curve.percent_unsupported == again.curves[index].percent_unsupported
        and curve.exceptions == again.curves[index].exceptions
    }
  }
}

pub fn Findings.count(self, verdict: Verdict) -> Size {
  @towns.count(town => town.verdict == verdict)
}

pub fn Findings.disagreeing(self) -> Size { @towns.count(town => town.verdict.disagrees) }
