import server/scenarios { write_file }
import ./main
import ./samples
import ./window { Window }

const header = "town,latitude,longitude,grade\n"

test "a town has a place, a report and a source" {
  expect parse("town,latitude,longitude,grade,source\nNorcia,42.793,13.093,IX-X,A letter\n") == [
    Town {
      name: "Norcia",
      place: Point { x: 1_309_300, y: 4_279_300 },
      report: :graded(Range { low: 9, high: 10 }),
      source: "A letter",
    },
  ]
}

test "a place is read to the last unit" (place: Point) {
  (north, east) = ((F64(place.y) / 1e5).to_fixed(5), (F64(place.x) / 1e5).to_fixed(5))
  expect parse("{header}A,{north},{east},V")[0].place == place
}

test "a row that's cut short isn't taken for a lost report" {
  expect parse("{header}A,1,1") fails csv.ParseError { line: 2, .. }
}

test "a file from an Italian spreadsheet is read" {
  towns = parse("\u{feff}Grade;Town;Latitude;Longitude\r\n7;Forlì ;44,22;12,04\r\n;;;\r\n")
  expect towns == parse("{header}Forlì,44.22,12.04,VII")
}

test "a blank grade is a lost report, and I is a report that nothing was felt" {
  expect parse("{header}A,1,1,{each("", " ", "?")}")[0].report == :lost
  expect parse("{header}A,1,1,I")[0].report == :graded(Range { low: 1, high: 1 })
}

test "a mistake is refused with its line" {
  expect parse("{header}A,1,1,V\nB,1,1,0") fails BadLine { line: 3, problem: :bad_grade }
  expect parse("{header} ,1,1,V") fails BadLine { line: 2, problem: :no_name }
  place = each("91,1", "1,-181", ",1", "nan,1", "1,inf", "1e300,1", "north,1")
  expect parse("{header}A,{place},V") fails BadLine { line: 2, problem: :bad_place }
}

test "a missing grade column doesn't make every report a lost one" {
  expect parse("town,latitude,longitude,grado\nA,1,1,V") fails BadLine {
    problem: :missing_column,
    ..,
  }
}

test "a file with no towns is refused" {
  expect parse(header) fails BadLine { problem: :no_towns, .. }
  expect parse("") fails BadLine { problem: :missing_column, .. }
}

fn refusal(text: Str) -> Text? {
  _ = parse(text) catch e {
    return match e {
      BadLine(bad) => "{bad.line}: {bad.problem.message}"
      csv.ParseError(problem) => "{problem}"
    }
  }

  none
}

type Column = Int where 0 <= it <= 4

// How she fills a row's source, or puts a ditto mark in one of its cells.
type Filling = plain | quoted | several_lines | ditto(Column)
type Fillings = List<Filling> where 1 <= it.size <= 6

// The columns may begin with any of the five.
test "a list gives a town for each row that she typed, or is refused for its ditto marks" (
  fillings: Fillings,
  first_column: Column,
  is_italian: Bool,
) {
  (between, point, ending) = if is_italian { (";", ",", "\r\n") } else { (",", ".", "\n") }
  var rows: List<List<Text>> = [["town", "latitude", "longitude", "grade", "source"]]
  for filling in fillings {
    var cells: List<Text> = ["Posta", "42{point}5", " 13 ", "VI", "A letter"]
    match filling {
      :plain => {}
      :quoted => cells[4] = `"A ""true"" account` + between + ` of 1703"`
      :several_lines => cells[4] = "\"A letter{ending}{ending}of 1703{between} in \"\"two\"\"\""
      :ditto(column) => cells[column] = `"`
    }

    rows.push(cells)
  }

  lines = rows.map(cells => (cells[first_column..] + cells[..first_column]).join(between) + ending)
  text = "\u{feff}{lines.join("")}"

  // With the grade first, the source's last line has its own row's place in just those columns.
  first = fillings.find_where(
    one => one is :ditto(_) or (one is :several_lines and first_column == 3)
  ) else {
    expect parse(text).size == fillings.size
    return
  }

  // The mark is named if the next line has its place in the right columns. A separator in a quoted
  // source shifts those that come after it.
  next = fillings.get(first + 1)
  is_plain =
    next is some(:plain | :ditto(0 | 3 | 4)) or (next is some(:quoted) and first_column <= 1)
  if is_plain or fillings[first] is :several_lines {
    line = 1 + lines[..first + 1].join("").count("\n")
    expect refusal(text) is some(why) and why.starts_with("{line}: ") and why.contains("ditto mark")
  } else {
    expect refusal(text) is not none
  }
}

test "the line that's given is where the cell opens, whatever quotes come before or inside it" {
  rows = "A,1,1,V,\"two\nlines\"\nB,1,1,V,\"one\n\"\" more\nC,1703,-1e3,V,\"\n"
  expect parse("town,latitude,longitude,grade,source\n{rows}") fails BadLine {
    line: 4,
    problem: :ditto_mark,
  }
}

test "a cell's later line may have a number in one of the two columns" {
  later = each("of,1703,Nan", "of,inf,1703", "of,1703", "1703,1704,in")
  expect parse("town,latitude,longitude,grade,source\nA,1,1,V,\"A letter\n{later}\"").size == 1
}

test "a stray quote in the middle of a cell isn't called a ditto mark" {
  expect parse("{header}A 5\" nail,1,1,V\nB,1,1,V") fails csv.ParseError { line: 2, .. }
}

test "a ditto mark in the first row doesn't hide the separator" {
  listed =
    "town,latitude,longitude,grade\nA,1,\",V\nB,1,1,\"V\"\n".replace(",", each(";", "\t", "|"))
  expect parse(listed) fails BadLine { line: 2, problem: :ditto_mark }
}

test "a name of two lines can't be told from two ditto marks, unless it shifts the columns" {
  expect parse("{header}\"Monte\nleone\",1,1,V") fails BadLine { line: 2, problem: :ditto_mark }
  expect parse("{header}\"Monte\nleone, old\",1,1,V")[0].name == "Monte\nleone, old"
}

test "tabs or bars between the columns give the same first screen as commas" with scenarios {
  scenarios.run(main.main, autostart: false, files: samples.files, () => {
    with_commas = Window.open(size: (120, 40)).screen()
    write_file("towns.csv", samples.towns_csv.replace(",", each("\t", "|")))
    write_file("study.json", samples.study_json)
    expect with_commas.contains("Norcia") and Window.open(size: (120, 40)).screen() == with_commas
  })
}
