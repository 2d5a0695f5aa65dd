import codec
import sha256
import ./samples
import ./shapes { circle, contours_of, diamond, town }
import ./study { Interpretation }

// These tests read the file as any GIS would, without the types that wrote it.
fn of_kind(file: json.Doc, kind: Str) -> List<json.Node> {
  file.at("features").items().filter(one => property(one, "kind").as_text() == some(kind))
}

fn property(feature: json.Node, name: Str) -> json.Node { feature.at("properties").at(name) }

fn line_of(feature: json.Node) -> List<(F64, F64)> {
  geometry = feature.at("geometry")
  match geometry.at("type").text() {
    "Polygon" => geometry.at("coordinates").item(0).decode<List<(F64, F64)>>()
    "LineString" => geometry.at("coordinates").decode<List<(F64, F64)>>()
    other => panic("{other} has no line")
  }
}

fn turns_left(ring: [(F64, F64)]) -> Bool {
  var twice = 0.0
  for i in 1..ring.size {
    twice += (ring[i - 1].0 - ring[i].0) * (ring[i - 1].1 + ring[i].1)
  }

  twice > 0.0
}

fn length(line: [(F64, F64)]) -> F64 {
  var total = 0.0
  for i in 1..line.size {
    east = (line[i].0 - line[i - 1].0) * line[i].1.to_radians().cos()
    total += east.hypot(line[i].1 - line[i - 1].1)
  }

  total
}

test "the sample's curves have every corner of their outlines, and their figures" {
  file = json.parse(encode(samples.study()))
  expect file.at("type").text() == "FeatureCollection"
  expect file.at("features")
      .items()
      .map(one => property(one, "kind").text())
      .chunks_by(kind => kind[..])
      .map(run => run[0])
    == ["curve", "dashed", "town"]

  polygons = of_kind(file, "curve")
  expect polygons.map(one => (property(one, "grade").int(), line_of(one).size - 1))
    == [(6, 56), (7, 56), (8, 48), (9, 40)]
  for ring in polygons.map(one => line_of(one)) {
    expect ring.first() == ring.last() and turns_left(ring)
  }

  expect line_of(polygons[0]).has((13.05, 43.19))
  expect property(polygons[3], "area_km2").float() == 749.96
  expect property(polygons[2], "exceptions").decode<List<Text>>() == ["Posta", "Trevi"]

  saved = json.parse(study_file.encode(samples.study()))
  for index, curve in saved.at("interpretations").item(0).at("curves").items() {
    for name in ["area_km2", "center", "percent_without_evidence"] {
      expect property(polygons[index], name).tree() == curve.at(name).tree()
    }
  }
}

test "only the sample's VI and VII have dashed lines" {
  file = json.parse(encode(samples.study()))
  percents = of_kind(file, "curve").map(polygon => {
    grade = property(polygon, "grade").int()
    lines = of_kind(file, "dashed").filter(line => property(line, "grade").int() == grade)
    100.0 * lines.sum(line => length(line_of(line))) / length(line_of(polygon))
  })

  expect 26.0 <= percents[0] <= 28.0 and 19.0 <= percents[1] <= 21.0 and percents[2..] == [0.0, 0.0]
}

test "the sample's towns have their reports and verdicts, and a lost report has no grade" {
  text = encode(samples.study())
  file = json.parse(text)
  listed = of_kind(file, "town")
  expect listed.map(one => property(one, "name").text())
    == samples.study().towns.map(one => one.name)
  expect listed.size == 38
    and listed[0].at("geometry").at("coordinates").decode<(F64, F64)>() == (13.093, 42.793)

  judged = listed.group_by(one => property(one, "verdict").text())
  expect judged["agrees"].size == 29 and judged["no report"].size == 7
  expect judged["stronger"].map(one => property(one, "name").text()) == ["Trevi"]
  expect judged["weaker"].map(one => property(one, "name").text()) == ["Posta"]
  expect text.contains(`every house","report":"VII-VIII","low":7,"high":8,"band":"VII",`)
  expect text.contains(`nothing here","report":"I","low":1,"high":1,"band":"I-V",`)
  expect text.contains(
    `"Sellano","source":"The archive burned","report":null,"low":null,"high":null,"band":"VII",`
  )
}

fn study_of(take all: List<Town>, drawn: Contours) -> Study {
  Study.of(
    all,
    [Interpretation { name: "Other" }, Interpretation { name: "A", contours: drawn }],
    1,
  )
}

test "the open interpretation's curves come weakest first and counterclockwise, however drawn" {
  points = each(diamond(0, 0, 10), diamond(0, 0, 10).reversed())
  drawn = contours_of([Curve(8, points), circle(6, 30)])
  file = json.parse(encode(study_of([town("A", "?", 0)], drawn)))
  for kind in ["curve", "dashed"] {
    expect of_kind(file, kind).map(one => property(one, "grade").int()) == [6, 8]
  }

  expect of_kind(file, "curve").all(one => turns_left(line_of(one)))
}

test "with no curves there are just the towns, whatever their names" (name: Text) {
  file = json.parse(encode(study_of([town(name, "V", -3, -4)], Contours())))
  [feature] = file.at("features").items().list() else panic("expected one feature")
  expect property(feature, "name").text() == name
  expect feature.at("geometry").at("coordinates").decode<(F64, F64)>() == (-0.03, -0.04)
}

test "the sample's file stays the same, byte for byte" {
  expect codec.hex(sha256.sha256(encode(samples.study())))
    == "4c0da0f2b977e271ae361869acea24a898c6e1d4d409eec7b85b89fc2e9fbb1e"
}

test "a town that's set aside keeps its report, and is no exception and no evidence" {
  text = encode(samples.setting_aside(["Posta", "L'Aquila"]))
  file = json.parse(text)
  expect of_kind(file, "town").size == 38
  expect text.contains(
    `no more","report":"VI","low":6,"high":6,"band":"VIII","verdict":"set aside"`
  )

  seventh = of_kind(file, "curve")[1]
  expect property(seventh, "percent_without_evidence").int() == 33
  expect property(seventh, "exceptions").decode<List<Text>>().is_empty()
}
