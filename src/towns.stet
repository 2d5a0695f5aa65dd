// The towns and their reports, which are read from the archivist's CSV file.
import csv
import unicode
import ./grades { Range }
import ./plane { Point }

// A lost report has no grade at all, so no code can mistake it for a low one.
pub type Report = graded(Range) | lost

pub data Town { name: Text, place: Point, report: Report, source: Text = "" }

pub fn Report.label(self) -> Text {
  match self {
    :graded(range) => range.label()
    :lost => "no report"
  }
}

pub table Problem | message: LogLine {
  missing_column  | "the first row has to name the columns town, latitude, longitude and grade"
  no_name         | "the town has no name"
  bad_place       | "expected a latitude from -90 to 90 and a longitude from -180 to 180"
  bad_grade       | "expected a grade from I to XII, a range such as VII-VIII, or ? for no report"
  no_towns        | "there are no towns"
}

pub data BadLine { line: Size, problem: Problem }

const required_columns: [Str; 4] = ["town", "latitude", "longitude", "grade"]

// Reads degrees, with a decimal point or an Italian decimal comma.
fn parse_units(text: Str) -> Int? {
  degrees = try text.replace(",", ".").to_float()
  (degrees * F64(plane.units_per_degree)).round().to_int()
}

fn parse_place(latitude: Str, longitude: Str) -> Point? {
  plane.point_at(try parse_units(longitude), try parse_units(latitude))
}

fn parse_report(text: Str) -> Report? {
  claim (result == some(:lost)) == (text == "" or text == "?")

  if text == "" or text == "?" { :lost } else { :graded(try grades.parse_range(text)) }
}

fn cell(reader: csv.Reader, column: Str) -> Text { unicode.trim(reader.get(column) else "") }

fn read_town(reader: csv.Reader) -> Town {
  line = reader.line
  name = cell(reader, "town")
  if name.is_empty() { fail BadLine { line, problem: :no_name } }
  place = parse_place(cell(reader, "latitude"), cell(reader, "longitude"))
    else fail BadLine { line, problem: :bad_place }
  report = parse_report(cell(reader, "grade")) else fail BadLine { line, problem: :bad_grade }
  Town { name, place, report, source: cell(reader, "source") }
}

pub fn parse(text: Str) -> List<Town> {
  claim if succeeds { not result.is_empty() }

  var reader = csv.named_reader(text, csv.guess_separator(text))
  reader.rename_columns(name => name.trim().lower_ascii())
  if not required_columns.all(column => reader.names.any(name => name == column)) {
    fail BadLine { line: 1, problem: :missing_column }
  }

  var towns = List<Town>()
  while reader.next() {
    // A spreadsheet writes an empty row as a line of separators.
    if not reader.row.all(value => value.is_blank()) { towns.push(read_town(reader)) }
  }

  if towns.is_empty() { fail BadLine { line: 1, problem: :no_towns } }
  towns
}
