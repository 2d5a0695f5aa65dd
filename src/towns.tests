const header = "town,latitude,longitude,grade\n"

test "a town has a place, a report and a source" {
  expect parse("town,latitude,longitude,grade,source\nNorcia,42.793,13.093,IX-X,A letter\n") == [
    Town {
      name: "Norcia",
      place: Point { x: 1_309_300, y: 4_279_300 },
      report: :graded(Range { low: 9, high: 10 }),
      source: "A letter",
    },
  ]
}

test "a place is read to the last unit" (place: Point) {
  (north, east) = ((F64(place.y) / 1e5).to_fixed(5), (F64(place.x) / 1e5).to_fixed(5))
  expect parse("{header}A,{north},{east},V")[0].place == place
}

test "a row that's cut short isn't taken for a lost report" {
  expect parse("{header}A,1,1") fails csv.ParseError { line: 2, .. }
}

test "a file from an Italian spreadsheet is read" {
  towns = parse("\u{feff}Grade;Town;Latitude;Longitude\r\n7;Forlì ;44,22;12,04\r\n;;;\r\n")
  expect towns == parse("{header}Forlì,44.22,12.04,VII")
}

test "a blank grade is a lost report, and I is a report that nothing was felt" {
  expect parse("{header}A,1,1,{each("", " ", "?")}")[0].report == :lost
  expect parse("{header}A,1,1,I")[0].report == :graded(Range { low: 1, high: 1 })
}

test "a mistake is refused with its line" {
  expect parse("{header}A,1,1,V\nB,1,1,0") fails BadLine { line: 3, problem: :bad_grade }
  expect parse("{header} ,1,1,V") fails BadLine { line: 2, problem: :no_name }
  place = each("91,1", "1,-181", ",1", "nan,1", "1,inf", "1e300,1", "north,1")
  expect parse("{header}A,{place},V") fails BadLine { line: 2, problem: :bad_place }
}

test "a missing grade column doesn't make every report a lost one" {
  expect parse("town,latitude,longitude,grado\nA,1,1,V") fails BadLine {
    problem: :missing_column,
    ..,
  }
}

test "a file with no towns is refused" {
  expect parse(header) fails BadLine { problem: :no_towns, .. }
  expect parse("") fails BadLine { problem: :missing_column, .. }
}
