import ./main { has_logged, open_state, prepare_regrade, saved_grades, saved_text, towns_csv }
import ./samples

with main

test "a mistake in the towns is reported with its line" {
  Fs.files["towns.csv"] = copy towns_csv.replace("VII", "VIIII").bytes
  expect main.main() == 1 and has_logged("line 3: expected a grade")
}

test "a list whose ditto marks would swallow towns is refused, and nothing is written" {
  run_as_written()
  rows = each(
    "Alfa,42.1,13.1,VI,\"\nBeta,42.2,13.2,IX,A letter\nGamma,42.3,13.3,V,\"\n",
    "Alfa,42.1,13.1,VI,\"\nGamma,42.3,13.3,V,\"\n",
    "\",42.525,13.097,VIII,A book\n\",42.525,13.097,VII,A letter\n",
  )
  Fs.files["towns.csv"] = concat([samples.towns_csv, rows])
  Fs.files["study.json"] = copy samples.study_json.bytes
  Stdin.after(1s, "q")
  expect main.main() == 1 and has_logged("line 40: ") and has_logged("may be a ditto mark")
  expect Fs.changes_tried == 0
}

test "a source may run over two lines" {
  run_as_written()
  Fs.files["towns.csv"] =
    concat([samples.towns_csv, "Alfa,42.1,13.1,VI,\"A letter\nof 1703, in two parts\"\n"])
  Fs.files["study.json"] = copy samples.study_json.bytes
  opened = open_state().desk.study
  found = opened.current_findings()
  expect opened.towns.size == 39 and found.count(:agrees) == 29 and found.disagreeing() == 3
}

test "a file that isn't a study is left alone" {
  run_as_written()
  Fs.files["study.json"] = copy "shopping list".bytes
  expect main.main() == 1 and has_logged("can't open the study")
  expect Fs.files["study.json"] == "shopping list"
}

test "a study that's empty, cut short, against the rules or from a newer version is left alone" {
  run_as_written()
  whole = prepare_regrade()
  damaged = each(
    "",
    copy whole.first_bytes(whole.size / 2),
    whole.replace(`"latitude": 42.`, `"latitude": 92.`),
    whole.replace(`"open"`, `"author": "B", "open"`),
  )
  Fs.files["study.json"] = copy damaged.bytes
  expect main.main() == 1 and has_logged("can't open the study") and saved_text() == damaged
}

test "a study that she isn't allowed to read isn't taken for a missing one" {
  run_as_written()
  _ = prepare_regrade()
  Fs.denied = ["study.json"]
  expect main.main() == 1 and has_logged("can't open the study")
}

test "the sample opens, and is saved with its exceptions" {
  run_as_written()
  Fs.files["towns.csv"] = copy samples.towns_csv.bytes
  Fs.files["study.json"] = copy samples.study_json.bytes
  Stdin.after(1s, "q")
  expect main.main() == 0 and saved_grades() == [6, 7, 8, 9]
  named = saved_text().lines().filter_map(line => line.trim().strip_prefix(`"town": `))
  expect named.join("") == `"Posta","Posta","Trevi","Posta",`
}

test "opening a study saves its figures again if the towns have changed, and only then" {
  run_as_written()
  _ = prepare_regrade()
  changes = Fs.changes_tried
  Stdin.after(1s, "q")
  expect main.main() == 0 and Fs.changes_tried == changes and saved_text().contains("Norcia")

  Fs.files["towns.csv"] = copy towns_csv.replace("IX-X", "?").bytes
  Stdin.after(1s, "q")
  expect main.main() == 0 and saved_grades() == [6] and not saved_text().contains("Norcia")
}

// Runs the desk on these towns, and returns Posta's verdict and the saved curves that it's an
// exception of. The list of towns has to be left as it was.
fn posta_after(keys: Str, listed: Str) -> (Text, List<Int>) {
  Fs.files["towns.csv"] = copy listed.bytes
  Stdin.after(1s, "{keys}q")
  expect main.main() == 0 and Fs.files["towns.csv"] == listed

  opened = open_state().desk.study
  posta = opened.towns.find_where(town => town.name == "Posta") else panic("it's listed")
  saved = json.parse(saved_text())
  grades = saved.at("interpretations")
    .item(0)
    .at("curves")
    .items()
    .filter(curve => curve.at("exceptions").json().contains("Posta"))
    .map(curve => curve.at("grade").int())
  (opened.current_findings().towns[posta].verdict.name, grades)
}

test "a report stays set aside when its row is moved, and counts again when it's regraded" {
  run_as_written()
  Fs.files["study.json"] = copy samples.study_json.bytes
  listed = samples.towns_csv
  expect posta_after("es", listed) == ("set_aside", [])

  row = listed.lines().first_where(line => line.starts_with("Posta,")) else panic("it's listed")
  moved = listed.replace("{row}\n", "") + row
  expect posta_after("", moved) == ("set_aside", [])
  expect posta_after("", moved.replace("13.097,VI,", "13.097,VII,")) == ("weaker", [8])
}
