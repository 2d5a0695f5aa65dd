// The sample's files, for tests.
import ./shapes
import ./study { Interpretation, Study }
import ./study_file
import ./towns

pub const towns_csv: Str = embed "../sample/towns.csv"
pub const study_json: Str = embed "../sample/study.json"

// Both files, for a simulated disk.
pub const files: [(Str, [u8])] = [("towns.csv", towns_csv.bytes), ("study.json", study_json.bytes)]

pub const milano: Str = "Milano,45.46,9.19,II,\n"

// The sample, with some more rows in its file of towns.
pub fn study(more_towns: Str = "") -> Study {
  study_file.decode(study_json, towns.parse("{towns_csv}{more_towns}"))
}

// The sample, with these towns' reports set aside in its open interpretation, in this order.
pub fn setting_aside(names: [Str]) -> Study {
  var current = study()
  chosen = names.flat_map(name => current.towns.filter(town => town.name == name))
  current.revise(Interpretation { ..current.current(), set_aside: shapes.report_ids(chosen) })
  current
}
