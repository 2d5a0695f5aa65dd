import ./shapes { at, circle, contours_of, report_ids, town }

fn reports() -> List<Town> { [town("Posta", "V-VI", 0), town("Lost", "?", 2)] }

fn study_of(drawn: Contours) -> Study {
  Study.of(reports(), [Interpretation { name: "First", contours: drawn }], 0)
}

// A file with one triangle for each grade and western longitude.
fn file_with(triangles: [(Int, Int)]) -> Text {
  saved = triangles.map(((grade, west)) => {
    corners = [(0, west), (0, west + 4), (3, west + 2)]
    points = corners.map(((north, east)) => "\{\"latitude\":{north},\"longitude\":{east}}")
    "\{\"grade\":{grade},\"points\":[{points.join(",")}]}"
  })

  `{"open":0,"interpretations":[{"name":"A","evidence_km":15,"curves":[` + saved.join(",") + "]}]}"
}

test "a curve is saved with its area, center and exceptions" {
  text = encode(study_of(contours_of([circle(7, 10)])))
  curve = json.decode_saved<SavedStudy>(text).interpretations[0].curves[0]
  expect curve.area_km2 is some(area) and 380 < area < 388
  expect curve.center == saved_place(at(0, 0)) and curve.percent_without_evidence == 0
  expect curve.exceptions == [
    SavedException { town: "Posta", place: saved_place(at(0, 0)), report: "V-VI", band: "VII-XII" },
  ]
}

fn SavedPlace.words(self) -> Text { "{@latitude.text()} {@longitude.text()}" }

// A line for the curve's figures, and one for each of its exceptions.
fn SavedCurve.lines(self) -> List<Text> {
  (some(area), some(center), some(percent)) =
    (@area_km2, @center, @percent_without_evidence) else panic("a figure is missing")
  ["{@grade}: {area.text()} km² around {center.words()}, {percent}% dashed"]
    + @exceptions.map(odd => "{odd.town} at {odd.place.words()} is {odd.report} in {odd.band}")
}

// The areas and the shares were worked out separately, by small steps along each outline on a
// sphere.
test "every curve of every interpretation is saved with its own figures" {
  all = [
    town("Lost", "?", 1270, 4200),
    town("Posta", "V", 1308, 4203),
    town("Cascia", "VIII-IX", 1325, 4200),
    town("Faraway", "VII", -7000, -3300),
  ]
  nest = contours_of([circle(6, 30, 1300, 4200), circle(8, 10, 1305, 4202)])
  rivals = [
    Interpretation { name: "Nest", contours: nest },
    Interpretation {
      name: "West",
      reach: 30,
      contours: contours_of([circle(9, 20, -7000, -3300)]),
    },
  ]

  saved = json.decode_saved<SavedStudy>(encode(Study.of(all, rivals, each(0, 1))))
  expect saved.interpretations[0].curves.flat_map(curve => curve.lines()) == [
    "6: 2560.68 km² around 42.00000 13.00000, 84% dashed",
    "Posta at 42.03000 13.08000 is V in VIII-XII",
    "Faraway at -33.00000 -70.00000 is VII in I-V",
    "8: 284.43 km² around 42.02000 13.05000, 0% dashed",
    "Posta at 42.03000 13.08000 is V in VIII-XII",
    "Cascia at 42.00000 13.25000 is VIII-IX in VI-VII",
  ]

  expect saved.interpretations[1].curves.flat_map(curve => curve.lines()) == [
    "9: 1284.34 km² around -33.00000 -70.00000, 0% dashed",
    "Faraway at -33.00000 -70.00000 is VII in IX-XII",
  ]
}

test "a study reads back as it was" (
  name: Text,
  reach: Reach,
  points: List<Point>,
  set_aside: List<ReportId>,
) {
  var current = study_of(contours_of([circle(7, 10), circle(6, 20)]))
  var rival = Interpretation { name, reach, set_aside }
  rival.contours.add(Curve(5, points)) catch Fault(_) {}
  current.add(rival)
  expect decode(encode(current), reports()) == current
}

test "islands read back whatever order they're listed in" {
  all = [circle(8, 5), circle(8, 5, x: 50), circle(7, 10), circle(7, 10, x: 50)]
  current = study_of(Contours.of(all.map(curve => Frozen.of(curve))))
  expect decode(encode(current), reports()) == current
}

test "the exceptions follow the towns, if those were regraded since the save" {
  text = encode(study_of(contours_of([circle(7, 10)])))
  expect decode(text, [town("Posta", "VI-VII", 0)]).current_findings().disagreeing() == 0
}

test "a file whose curves break the rules is refused" {
  expect decode(file_with([(6, 0), (6, 10)]), reports()).current().contours.curves.size == 2
  expect decode(file_with([(6, 0), (7, 1)]), reports()) fails BadCurves { fault: :crosses(6), .. }
  expect decode(file_with([(6, 0), (7, 10)]), reports()) fails BadCurves {
    fault: :unenclosed(7, 6),
    ..,
  }

  expect decode(file_with([(6, 179)]), reports()) fails BadCurves { fault: :off_the_map, .. }
}

test "a file with a wrong number or an unknown field is refused" {
  (right, wrong) = each(
    (`"open":0`, `"open":1`),
    (`"grade":6`, `"grade":1`),
    (`"evidence_km":15`, `"evidence_km":0`),
    (`"name":"A"`, `"name":"A","author":"B"`),
  )
  expect decode(file_with([(6, 0)]).replace(right, wrong), reports()) fails json.Error { .. }
}

fn without_posta() -> Study {
  var current = study_of(contours_of([circle(7, 10)]))
  current.revise(Interpretation { ..current.current(), set_aside: report_ids(reports()) })
  current
}

test "a report that's set aside is saved by its town's name, place and grades, and is no exception" {
  saved = json.parse(encode(without_posta())).at("interpretations").item(0).tree()
  expect saved.at("set_aside").json()
    == `[{"town":"Posta","place":{"latitude":0.00000,"longitude":0.00000},"low":5,"high":6}]`
  expect saved.at("curves").item(0).at("exceptions").json() == "[]"
}

test "an older study opens with nothing set aside, and is saved without a word of that" {
  opened = decode(file_with([(6, 0)]), reports())
  expect opened.current().set_aside.is_empty() and not encode(opened).contains("aside")
}

test "a report counts again once its row is changed, until that's changed back" {
  changed = decode(encode(without_posta()), [town("Posta", "V", 0)])
  expect changed.current_findings().towns[0].verdict == :weaker
  expect decode(encode(changed), reports()) == without_posta()
}

test "a file that sets aside an impossible report is refused" {
  (right, wrong) = each(
    (`"low": 5`, `"low": 7`),
    (`"high": 6`, `"high": 13`),
    (`"latitude": 0.00000`, `"latitude": 91`),
  )
  expect decode(encode(without_posta()).replace(right, wrong), reports()) fails json.Error { .. }
}
