// The towns and their reports, which are read from the archivist's CSV file.
import csv
import unicode
import ./grades { Range }
import ./plane { Point }

// A lost report has no grade at all, so no code can mistake it for a low one.
pub type Report = graded(Range) | lost

pub data Town { name: Text, place: Point, report: Report, source: Text = "" }

pub fn Report.label(self) -> Text {
  match self {
    :graded(range) => range.label()
    :lost => "no report"
  }
}

pub table Problem | message: LogLine {
  missing_column  | "the first row has to name the columns town, latitude, longitude and grade"
  no_name         | "the town has no name"
  bad_place       | "expected a latitude from -90 to 90 and a longitude from -180 to 180"
  bad_grade       | "expected a grade from I to XII, a range such as VII-VIII, or ? for no report"
  no_towns        | "there are no towns"
  ditto_mark      | "a quote opens here and swallows a later town's row, so it may be a ditto mark"
}

pub data BadLine { line: Size, problem: Problem }

const required_columns: [Str; 4] = ["town", "latitude", "longitude", "grade"]
const separators: [csv.Separator; 4] = [',', ';', '\t', '|']

// Reads a number with a decimal point or an Italian decimal comma.
fn parse_number(text: Str) -> F64? {
  number = try text.replace(",", ".").to_float()
  if number.is_finite() { number } else { none }
}

fn parse_units(text: Str) -> Int? {
  degrees = try parse_number(text)
  (degrees * F64(plane.units_per_degree)).round().to_int()
}

fn parse_place(latitude: Str, longitude: Str) -> Point? {
  plane.point_at(try parse_units(longitude), try parse_units(latitude))
}

fn parse_report(text: Str) -> Report? {
  claim (result == some(:lost)) == (text == "" or text == "?")

  if text == "" or text == "?" { :lost } else { :graded(try grades.parse_range(text)) }
}

fn cell(reader: csv.Reader, column: Str) -> Text { unicode.trim(reader.get(column) else "") }

fn read_town(reader: csv.Reader) -> Town {
  line = reader.line
  name = cell(reader, "town")
  if name.is_empty() { fail BadLine { line, problem: :no_name } }
  place = parse_place(cell(reader, "latitude"), cell(reader, "longitude"))
    else fail BadLine { line, problem: :bad_place }
  report = parse_report(cell(reader, "grade")) else fail BadLine { line, problem: :bad_grade }
  Town { name, place, report, source: cell(reader, "source") }
}

// Whether a line has a town's place in it, if its quotes are taken for plain text.
fn has_place(line: Str, separator: csv.Separator, columns: [Text]) -> Bool {
  cells = line.split(separator).list()
  ["latitude", "longitude"].all(name => {
    at = columns.find_where(column => column == name) else panic("the column is required")
    cells.get(at) is some(text) and parse_number(unicode.trim(text)) is not none
  })
}

// Two lone quotes, typed for "the same again", are valid CSV: one cell, with every row between them
// in it. Returns the line of the first quote that runs on into a town's row.
fn find_ditto_mark(text: Str, separator: csv.Separator, columns: [Text]) -> Size? {
  var is_quoted = false, opened_on: Size = 0
  for index, line in text.trim_prefix("\u{feff}").lines() {
    if is_quoted and has_place(line, separator, columns) { return opened_on }
    for at, byte in line.bytes {
      if byte != '"' { continue }
      if not is_quoted {
        if at == 0 or line[at - 1] == separator {
          opened_on = index + 1
        } else if line[at - 1] != '"' {
          return none  // It's in the middle of a cell, which the reader refuses.
        }
      }

      is_quoted = not is_quoted
    }
  }

  none
}

// A reader that has read the header.
fn open_list(text: Str, separator: csv.Separator) -> csv.Reader {
  var reader = csv.named_reader(text, separator)
  reader.rename_columns(name => name.trim().lower_ascii())
  if not required_columns.all(column => reader.names.any(name => name == column)) {
    fail BadLine { line: 1, problem: :missing_column }
  }

  reader
}

// The header decides if it can, since a guess goes by the rows too, and a ditto mark misleads it.
fn find_separator(text: Str) -> csv.Separator {
  for separator in separators {
    _ = open_list(text, separator) catch _ { continue }
    return separator
  }

  csv.guess_separator(text)
}

pub fn parse(text: Str) -> List<Town> {
  claim if succeeds { not result.is_empty() }

  separator = find_separator(text)
  var reader = open_list(text, separator)
  if find_ditto_mark(text, separator, reader.names) is some(line) {
    fail BadLine { line, problem: :ditto_mark }
  }

  var towns = List<Town>()
  while reader.next() {
    // A spreadsheet writes an empty row as a line of separators.
    if not reader.row.all(value => value.is_blank()) { towns.push(read_town(reader)) }
  }

  if towns.is_empty() { fail BadLine { line: 1, problem: :no_towns } }
  towns
}
