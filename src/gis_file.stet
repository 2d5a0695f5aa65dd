// The open interpretation as a GeoJSON feature collection (RFC 7946).
import json { Json }
import ./contours { Contours }
import ./curves { Curve, CurveGrade }
import ./findings { CurveFinding, Findings, TownFinding }
import ./grades { Grade }
import ./plane { Point }
import ./strokes { Stroke }
import ./study { Study }
import ./study_file { Area, Degrees, SavedPlace }
import ./towns { Town }
import ./verdicts { Verdict }

// The last place is one unit of a Spot, so nothing is rounded.
type FineDegrees = Decimal(11)

// Every position is a longitude and then a latitude.
data Polygon { coordinates: List<List<(Degrees, Degrees)>> }
data Line { coordinates: List<(FineDegrees, FineDegrees)> }
data Place { coordinates: (Degrees, Degrees) }

type Geometry = polygon(Polygon) | line_string(Line) | point(Place)

data CurveProperties {
  grade: CurveGrade,
  area_km2: Area,
  center: SavedPlace,
  percent_without_evidence: Int,
  exceptions: List<Text>,
}

data DashedProperties { grade: CurveGrade }

data TownProperties {
  name: Text,
  source: Text,
  report: Text?,
  low: Grade?,
  high: Grade?,
  band: Text,
  verdict: Text,
}

type Properties = curve(CurveProperties) | dashed(DashedProperties) | town(TownProperties)

data Feature { object: Text = "Feature", properties: Properties, geometry: Geometry }
data Collection { object: Text = "FeatureCollection", features: List<Feature> }

Geometry is Json {
  tag = :member("type")
  polygon as "Polygon"
  line_string as "LineString"
  point as "Point"
}

TownProperties is Json { writes_null = true }
Properties is Json { tag = :member("kind") }
Feature is Json { object as "type" }
Collection is Json { object as "type" }

table verdict_name(verdict: Verdict) -> Str {
  :agrees    => "agrees"
  :stronger  => "stronger"
  :weaker    => "weaker"
  :no_report => "no report"
  :set_aside => "set aside"
}

fn position(place: Point) -> (Degrees, Degrees) { (Degrees.units(place.x), Degrees.units(place.y)) }

spec fn is_at(written: (Degrees, Degrees), place: Point) -> Bool {
  written.0.units == place.x and written.1.units == place.y
}

// Whether a feature has this town's name, place, grades and verdict. A lost report has no grades.
spec fn tells_of(feature: Feature, town: Town, verdict: Verdict) -> Bool {
  feature.geometry is :point(place)
    and is_at(place.coordinates, town.place)
    and feature.properties is :town(told)
    and told.name == town.name
    and told.verdict == verdict_name(verdict)
    and match town.report {
      :graded(range) => told.low == some(range.low) and told.high == some(range.high)
      :lost => told.report is none and told.low is none and told.high is none
    }
}

fn curve_feature(curve: Curve, found: CurveFinding, all: [Town]) -> Feature {
  // It has every corner of the outline, in one direction or the other.
  claim result.geometry is :polygon(polygon)
    and polygon.coordinates is [ring]
    and ring.size == curve.outline.size
    and (every index, corner in curve.outline { is_at(ring[index], corner) }
      or every index, corner in curve.outline { is_at(ring[ring.size - 1 - index], corner) })

  var corners = curve.outline.map(position)
  if plane.is_clockwise(curve.outline) { corners.reverse() }
  properties = CurveProperties {
    grade: curve.grade,
    area_km2: study_file.saved_area(found.area_km2),
    center: study_file.saved_place(found.center),
    percent_without_evidence: found.percent_unsupported,
    exceptions: found.exceptions.map(index => all[index].name),
  }

  Feature { properties: :curve(properties), geometry: :polygon(Polygon { coordinates: [corners] }) }
}

fn dashed_feature(grade: CurveGrade, stroke: Stroke) -> Feature {
  coordinates = stroke.spots.map(spot => (FineDegrees.units(spot.x), FineDegrees.units(spot.y)))
  Feature {
    properties: :dashed(DashedProperties { grade }),
    geometry: :line_string(Line { coordinates }),
  }
}

fn town_feature(town: Town, found: TownFinding) -> Feature {
  claim tells_of(result, town, found.verdict)

  range = if town.report is :graded(graded) { some(graded) } else { none }
  properties = TownProperties {
    name: town.name,
    source: town.source,
    report: range?.label(),
    low: range?.low,
    high: range?.high,
    band: found.band.label(),
    verdict: verdict_name(found.verdict),
  }

  Feature {
    properties: :town(properties),
    geometry: :point(Place { coordinates: position(town.place) }),
  }
}

fn features(drawn: Contours, found: Findings, all: [Town]) -> List<Feature> {
  require found.towns.size == all.size

  // It ends with every town, in order.
  claim result.size >= all.size and every at, town in all {
    tells_of(result[result.size - all.size + at], town, found.towns[at].verdict)
  }

  order = drawn.weakest_first()
  var listed = order.map(at => curve_feature(drawn.curves[at], found.curves[at], all))
  for at in order {
    for stroke in strokes.join(drawn.curves[at].outline, found.curves[at].stretches) {
      if not stroke.has_evidence { listed.push(dashed_feature(drawn.curves[at].grade, stroke)) }
    }
  }

  for at, town in all { listed.push(town_feature(town, found.towns[at])) }
  listed
}

pub fn encode(current: Study) -> Text {
  listed = features(current.current().contours, current.current_findings(), current.towns)
  json.encode(Collection { features: listed }) + "\n"
}
