// What a file has to say about a study. None of this uses the code that writes or reads one.
part of study_file

spec fn is_at(saved: SavedPlace, point: Point) -> Bool {
  saved.longitude.units == point.x and saved.latitude.units == point.y
}

// The grade and the points, as she drew them.
spec fn draws_curve(saved: SavedCurve, curve: Curve) -> Bool {
  saved.grade == curve.grade
    and saved.points.size == curve.points.size
    and every index, point in curve.points { is_at(saved.points[index], point) }
}

spec fn names_report(saved: SavedReportId, id: ReportId) -> Bool {
  saved.town == id.name
    and is_at(saved.place, id.place)
    and saved.low == id.range.low
    and saved.high == id.range.high
}

spec fn sets_aside(saved: SavedInterpretation, set_aside: [ReportId]) -> Bool {
  if saved.set_aside is some(listed) {
    listed.size == set_aside.size
      and every index, id in set_aside { names_report(listed[index], id) }
  } else {
    set_aside.is_empty()
  }
}

spec fn draws(saved: SavedInterpretation, rival: Interpretation) -> Bool {
  saved.name == rival.name
    and saved.evidence_km == rival.reach
    and sets_aside(saved, rival.set_aside)
    and saved.curves.size == rival.contours.curves.size
    and every index, curve in rival.contours.curves { draws_curve(saved.curves[index], curve) }
}

spec fn names_town(saved: SavedException, town: Size, all: [Town], judged: [TownFinding]) -> Bool {
  town < all.size
    and town < judged.size
    and saved.town == all[town].name
    and is_at(saved.place, all[town].place)
    and saved.report == all[town].report.label()
    and saved.band == judged[town].band.label()
}

spec fn has_figures(
  saved: SavedCurve,
  found: CurveFinding,
  all: [Town],
  judged: [TownFinding],
) -> Bool {
  saved.area_km2 is not none
    and saved.area_km2 == Area.from_float(found.area_km2, :half_even)
    and saved.center is some(center)
    and is_at(center, found.center)
    and saved.percent_without_evidence == some(found.percent_unsupported)
    and saved.exceptions.size == found.exceptions.size
    and every index, town in found.exceptions {
      names_town(saved.exceptions[index], town, all, judged)
    }
}

spec fn has_findings(saved: SavedInterpretation, found: Findings, all: [Town]) -> Bool {
  every index, curve in saved.curves {
    index < found.curves.size and has_figures(curve, found.curves[index], all, found.towns)
  }
}

// Every interpretation is there, and each of its curves has its own figures.
spec fn records(saved: SavedStudy, current: Study) -> Bool {
  saved.open == current.open
    and saved.interpretations.size == current.rivals.size
    and every index, rival in current.rivals {
      draws(saved.interpretations[index], rival)
        and has_findings(saved.interpretations[index], current.findings[index], current.towns)
    }
}
