import ./shapes { at, circle, contours_of, town }

fn reports() -> List<Town> { [town("Posta", "V-VI", 0), town("Lost", "?", 2)] }

fn study_of(drawn: Contours) -> Study {
  Study.of(reports(), [Interpretation { name: "First", contours: drawn }], 0)
}

// A file with one triangle for each grade and western longitude.
fn file_with(triangles: [(Int, Int)]) -> Text {
  saved = triangles.map(((grade, west)) => {
    corners = [(0, west), (0, west + 4), (3, west + 2)]
    points = corners.map(((north, east)) => "\{\"latitude\":{north},\"longitude\":{east}}")
    "\{\"grade\":{grade},\"points\":[{points.join(",")}]}"
  })

  `{"open":0,"interpretations":[{"name":"A","evidence_km":15,"curves":[` + saved.join(",") + "]}]}"
}

test "a curve is saved with its area, center and exceptions" {
  text = encode(study_of(contours_of([circle(7, 10)])))
  curve = json.decode_saved<SavedStudy>(text).interpretations[0].curves[0]
  expect curve.area_km2 is some(area) and 380 < area < 388
  expect curve.center == saved_place(at(0, 0)) and curve.percent_without_evidence == 0
  expect curve.exceptions == [
    SavedException { town: "Posta", place: saved_place(at(0, 0)), report: "V-VI", band: "VII-XII" },
  ]
}

test "a study reads back as it was" (name: Text, reach: Reach, points: List<Point>) {
  var current = study_of(contours_of([circle(7, 10), circle(6, 20)]))
  var rival = Interpretation { name, reach }
  rival.contours.add(Curve(5, points)) catch Fault(_) {}
  current.add(rival)
  expect decode(encode(current), reports()) == current
}

test "islands read back whatever order they're listed in" {
  all = [circle(8, 5), circle(8, 5, x: 50), circle(7, 10), circle(7, 10, x: 50)]
  current = study_of(Contours.of(all.map(curve => Frozen.of(curve))))
  expect decode(encode(current), reports()) == current
}

test "the exceptions follow the towns, if those were regraded since the save" {
  text = encode(study_of(contours_of([circle(7, 10)])))
  expect decode(text, [town("Posta", "VI-VII", 0)]).current_findings().disagreeing() == 0
}

test "a file whose curves break the rules is refused" {
  expect decode(file_with([(6, 0), (6, 10)]), reports()).current().contours.curves.size == 2
  expect decode(file_with([(6, 0), (7, 1)]), reports()) fails BadCurves { fault: :crosses(6), .. }
  expect decode(file_with([(6, 0), (7, 10)]), reports()) fails BadCurves {
    fault: :unenclosed(7, 6),
    ..,
  }

  expect decode(file_with([(6, 179)]), reports()) fails BadCurves { fault: :off_the_map, .. }
}

test "a file with a wrong number or an unknown field is refused" {
  (right, wrong) = each(
    (`"open":0`, `"open":1`),
    (`"grade":6`, `"grade":1`),
    (`"evidence_km":15`, `"evidence_km":0`),
    (`"name":"A"`, `"name":"A","author":"B"`),
  )
  expect decode(file_with([(6, 0)]).replace(right, wrong), reports()) fails json.Error { .. }
}
