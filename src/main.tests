// These tests run the real main on a fake terminal. Time is simulated, so waiting takes no time.
import file_details
import sockets { FakeSignals }
import system { FakeDisk, FakeEnv, FakeLog, FakeStdin, FakeStdout }
import tasks
import unix { FakeTerminal }
import ./samples

const towns_csv = """
  town,latitude,longitude,grade
  Norcia,42.8,13.1,IX-X
  Spoleto,42.7,12.7,VII
  Posta,42.5,13.1,?
  """

fn disk_with_towns() -> FakeDisk {
  var disk = FakeDisk.new()
  disk.files["towns.csv"] = copy towns_csv.bytes
  disk
}

with Env = FakeEnv { vars: Map(), arguments: ["towns.csv", "study.json"] },
  Fs, Disk, FileInfo, FileControl = disk_with_towns(),
  Log = FakeLog.new(),
  Signals = FakeSignals.new(),
  Stdin = FakeStdin { input: [], stays_open: true },
  Stdout, Console = FakeStdout.new(),
  Terminal = FakeTerminal.new()

// Draws a triangle around the middle of the map.
const triangle = "dKK LLJJJJ HHHH \r"

fn saved_grades() -> List<Int> {
  state = open_study("study.json", load_towns("towns.csv"))
  state.desk.contours().curves.map(curve => Int(curve.grade))
}

fn saved_text() -> Text { io.read_text("study.json") }

// Saves a VI, and returns what the file will hold once that's regraded to VII.
fn prepare_regrade() -> Text {
  Stdin.after(1s, "{triangle}>q")
  expect main() == 0 and saved_grades() == [7]
  regraded = saved_text()
  Stdin.after(1s, "<q")
  expect main() == 0 and saved_grades() == [6]
  regraded
}

// These keys leave a point moved, a point added and a curve drawn, but none of them finished.
const unfinished: [Str; 3] = [" hh", "aj", "dl k h "]

fn has_logged(text: Str) -> Bool { Log.lines.any(line => line.contains(text)) }

test "the towns are shown, q quits, and the terminal is put back" {
  run_as_written()  // If the q were lost, the program would rightly keep running.
  Stdin.after(1s, "q")
  expect main() == 0 and Terminal.mode is :normal
  expect Stdout.out.contains("Norcia")
}

test "Ctrl-C isn't a success" {
  run_as_written()
  Stdin.after(1s, "\x03")
  expect main() == 130
}

test "the terminal is put back after SIGTERM" {
  run_as_written()
  Signals.after(1s, :term)
  _ = main()
  expect Terminal.mode is :normal and Signals.exit_signal == :term
}

test "it says so if there's no terminal" {
  Terminal.attached = false
  expect main() == 1 and has_logged("can't use the terminal")
}

test "a mistake in the towns is reported with its line" {
  Fs.files["towns.csv"] = copy towns_csv.replace("VII", "VIIII").bytes
  expect main() == 1 and has_logged("line 3: expected a grade")
}

test "a curve is saved however the program ends, and is there the next time" {
  run_as_written()
  Stdin.after(1s, triangle)
  match each("quit", "interrupt", "signal") {
    "quit" => Stdin.after(1010ms, "q")
    "interrupt" => Stdin.after(1010ms, "\x03")
    else => Signals.after(1100ms, :term)
  }

  _ = main()
  expect saved_grades() == [6]

  Stdin.after(1s, ">q")
  expect main() == 0 and saved_grades() == [7]
}

test "a signal in the middle of a save loses nothing, and makes no needless spare" {
  run_as_written()
  regraded = prepare_regrade()
  is_overwritten = each(false, true)
  Stdin.after(1s, ">")
  Signals.after(1190ms + 2ms * each(0..40), :term)
  _ = tasks.all(
    () => main(),
    () => {
      _ = tasks.sleep(500ms)
      if is_overwritten { Fs.files["study.json"] = copy "mine".bytes }
    },
  )

  expect io.read_text(keeper.file_for("study.json", if is_overwritten { 1 } else { 0 })) == regraded
  expect io.list_names(".").size == if is_overwritten { 3 } else { 2 }
}

test "a change is saved before Ctrl-Z suspends the program, and its timers with it" {
  run_as_written()
  regraded = prepare_regrade()
  Stdin.after(1s, ">\x1a")
  Stdin.after(2s, "q")
  _ = tasks.all(
    () => main(),
    () => {
      _ = tasks.sleep(1150ms)  // The timer would save at 1200 ms.
      expect saved_text() == regraded
    },
  )
}

test "a save that falls in the middle of a drag leaves it out, until the point is dropped" {
  run_as_written()
  regraded = prepare_regrade()
  Stdin.after(1s, ">{each(" hh", "aj")}")
  Stdin.after(3s, " ")
  Stdin.after(5s, "q")
  (code, _) = tasks.all(
    () => main(),
    () => {
      _ = tasks.sleep(2s)
      expect saved_text() == regraded
      _ = tasks.sleep(2s)
      expect saved_text() != regraded and saved_grades() == [7]
    },
  )

  expect code == 0
}

test "a drag or a draft isn't saved if the program is stopped in the middle of it" {
  run_as_written()
  regraded = prepare_regrade()
  Stdin.after(1s, ">{each(unfinished)}")
  if each(true, false) { Stdin.after(1010ms, "\x03") } else { Signals.after(1100ms, :term) }
  expect main() == 130 and saved_text() == regraded
}

test "a drag or a draft isn't in the study that's printed when saving fails" {
  run_as_written()
  regraded = prepare_regrade()
  Fs.free_bytes = 0
  Stdin.after(1s, ">{each(unfinished)}")
  Stdin.after(2s, "\x03")
  expect main() == 1 and Stdout.out.contains(regraded) and saved_grades() == [6]
}

test "a file that isn't a study is left alone" {
  run_as_written()
  Fs.files["study.json"] = copy "shopping list".bytes
  expect main() == 1 and has_logged("can't open the study")
  expect Fs.files["study.json"] == "shopping list"
}

test "a study that's empty, cut short, against the rules or from a newer version is left alone" {
  run_as_written()
  whole = prepare_regrade()
  damaged = each(
    "",
    copy whole.first_bytes(whole.size / 2),
    whole.replace(`"latitude": 42.`, `"latitude": 92.`),
    whole.replace(`"open"`, `"author": "B", "open"`),
  )
  Fs.files["study.json"] = copy damaged.bytes
  expect main() == 1 and has_logged("can't open the study") and saved_text() == damaged
}

test "a study that she isn't allowed to read isn't taken for a missing one" {
  run_as_written()
  _ = prepare_regrade()
  Fs.denied = ["study.json"]
  expect main() == 1 and has_logged("can't open the study")
}

test "opening a study saves its figures again if the towns have changed, and only then" {
  run_as_written()
  _ = prepare_regrade()
  changes = Fs.changes_tried
  Stdin.after(1s, "q")
  expect main() == 0 and Fs.changes_tried == changes and saved_text().contains("Norcia")

  Fs.files["towns.csv"] = copy towns_csv.replace("IX-X", "?").bytes
  Stdin.after(1s, "q")
  expect main() == 0 and saved_grades() == [6] and not saved_text().contains("Norcia")
}

test "a study that can't be saved is printed at the end" {
  run_as_written()
  Fs.free_bytes = 0
  Stdin.after(1s, triangle)
  Stdin.after(2s, "q")
  expect main() == 1 and Stdout.out.contains("Not saved") and Stdout.out.contains(`"grade": 6`)
}

test "saving carries on after a sync has failed" {
  run_as_written()
  Fs.syncs_before_failure = each(0..4)
  Stdin.after(1s, triangle)
  Stdin.after(3s, ">")
  Stdin.after(9s, "q")
  (code, _) = tasks.all(
    () => main(),
    () => {
      _ = tasks.sleep(2s)
      Fs.syncs_before_failure = none
    },
  )

  expect code == 0 and saved_grades() == [7]
}

test "saving carries on when a disk comes back, wherever in a save it went away" {
  run_as_written()
  var state = open_study("study.json", load_towns("towns.csv"))
  calls_that_work = each(0..80)
  Fs.failing_calls = [calls_that_work] + List.filled(1000, 0)
  var failures = 0
  while failures < 2 {
    state.desk.widen_reach(1)
    save("study.json", edit state)
    if not state.is_saved() { failures += 1 }
  }

  Fs.failing_calls = []
  save("study.json", edit state)
  expect state.keeper.problem == none and state.is_saved()
  expect saved_text() == study_file.encode(state.desk.settled)
}

// Opens a study and saves it, and then makes a change.
fn unsaved_change() -> State {
  var state = open_study("study.json", load_towns("towns.csv"))
  save("study.json", edit state)
  state.desk.widen_reach(1)
  state
}

test "a failing disk costs just one spare, wherever in a save it went away" {
  run_as_written()
  var state = unsaved_change()
  Fs.files["study.json"] = copy "mine".bytes
  Fs.failing_calls = [each(0..80)] + List.filled(1000, 0)
  for _ in 0..3 {
    save("study.json", edit state)
    state.desk.widen_reach(1)
  }

  Fs.failing_calls = []
  save("study.json", edit state)
  expect io.read_text("study.json.unsaved-1") == study_file.encode(state.desk.settled)
  expect state.is_saved() and saved_text() == "mine" and not io.exists("study.json.unsaved-2")
}

test "whatever has taken the place of the study or of a spare is left there" {
  run_as_written()
  var state = unsaved_change()
  io.remove("study.json")
  if each(true, false) {
    io.make_folders("study.json")
  } else {
    io.save("study.json", "mine")
    file_details.chmod("study.json", 0o444)
  }

  io.make_folders("study.json.unsaved-1")
  file_details.make_symlink("nowhere", "study.json.unsaved-2")
  save("study.json", edit state)
  expect io.read_text("study.json.unsaved-3") == study_file.encode(state.desk.settled)
  expect not io.exists("nowhere")
}

test "a study that's read-only or unreadable gets one spare, and she's told why" {
  run_as_written()
  var state = unsaved_change()
  before = saved_text()
  (mode, why) = each((0o444, "read-only"), (0o200, "unreadable"), (0, "unreadable"))
  file_details.chmod("study.json", mode)
  for _ in 0..2 {
    state.desk.widen_reach(1)
    save("study.json", edit state)
    expect io.read_text("study.json.unsaved-1") == study_file.encode(state.desk.settled)
    expect save_warning("study.json", state.keeper)
      == "The study is {why}. Saving to study.json.unsaved-1"
  }

  finish("study.json", edit state) catch failure { Log.line(failure.message) }
  expect has_logged("is {why}, so your work is in ./study.json.unsaved-1")
  expect Fs.files["study.json"] == before and io.list_names(".").size == 3
}

test "the screen says within two seconds that the study is read-only, and names the spare" {
  run_as_written()
  _ = prepare_regrade()
  file_details.chmod("study.json", 0o444)
  Stdin.after(1s, "w")
  Stdin.after(3s, "q")
  (code, _) = tasks.all(
    () => main(),
    () => {
      _ = tasks.sleep(2900ms)
      expect io.read_text("study.json.unsaved-1").contains(`"evidence_km": 16`)
      expect Stdout.out.contains("read-only") and Stdout.out.contains("unsaved-1")
    },
  )

  expect code == 1
}

test "a study that has become a loop of links is unreadable too" {
  run_as_written()
  var state = unsaved_change()
  io.remove("study.json")
  file_details.make_symlink("study.json", "study.json")
  save("study.json", edit state)
  expect state.keeper.cause == :unreadable and state.is_saved()
}

test "a spare that's made read-only is left for the next" {
  run_as_written()
  var state = unsaved_change()
  for name in ["study.json", "study.json.unsaved-1"] {
    file_details.chmod("./{name}", 0o444)
    state.desk.widen_reach(1)
    save("study.json", edit state)
  }

  expect io.read_text("study.json.unsaved-2") == study_file.encode(state.desk.settled)
}

test "a folder that can't be written costs no spare, and is retried" {
  run_as_written()
  var state = unsaved_change()
  file_details.chmod(".", each(0o555, 0o444))
  for _ in 0..3 { save("study.json", edit state) }
  expect save_warning("study.json", state.keeper) is some(text) and text.starts_with("Not saved")

  file_details.chmod("/here", 0o755)
  save("study.json", edit state)
  expect saved_text() == study_file.encode(state.desk.settled) and io.list_names(".").size == 2
}

test "a read-only study costs just one spare, whichever sync fails" {
  run_as_written()
  var state = unsaved_change()
  file_details.chmod("study.json", 0o444)
  Fs.syncs_before_failure = each(0..3)
  for _ in 0..3 {
    save("study.json", edit state)
    state.desk.widen_reach(1)
  }

  Fs.syncs_before_failure = none
  save("study.json", edit state)
  expect io.read_text("study.json.unsaved-1") == study_file.encode(state.desk.settled)
  expect io.list_names(".").size == 3
}

test "a study is printed if its spare can't be written either" {
  run_as_written()
  var state = unsaved_change()
  Fs.files["study.json"] = copy "mine".bytes
  Fs.free_bytes = 0
  expect finish("study.json", edit state) fails Failure { .. }
  expect Stdout.out.contains(study_file.encode(state.desk.settled)) and saved_text() == "mine"
}

test "a study that's in its file isn't printed, though the last save failed" {
  run_as_written()
  _ = prepare_regrade()
  Fs.free_bytes = 0
  Stdin.after(1s, ">")
  Stdin.after(2s, "uq")
  expect main() == 1 and not Stdout.out.contains("area_km2") and saved_grades() == [6]
}

test "the sample opens, and is saved with its exceptions" {
  run_as_written()
  Fs.files["towns.csv"] = copy samples.towns_csv.bytes
  Fs.files["study.json"] = copy samples.study_json.bytes
  Stdin.after(1s, "q")
  expect main() == 0 and saved_grades() == [6, 7, 8, 9]
  named = saved_text().lines().filter_map(line => line.trim().strip_prefix(`"town": `))
  expect named.join("") == `"Posta","Posta","Trevi","Posta",`
}

// Runs the desk on these towns, and returns Posta's verdict and the saved curves that it's an
// exception of. The list of towns has to be left as it was.
fn posta_after(keys: Str, listed: Str) -> (Text, List<Int>) {
  Fs.files["towns.csv"] = copy listed.bytes
  Stdin.after(1s, "{keys}q")
  expect main() == 0 and Fs.files["towns.csv"] == listed

  opened = open_study("study.json", load_towns("towns.csv")).desk.study
  posta = opened.towns.find_where(town => town.name == "Posta") else panic("it's listed")
  saved = json.parse(saved_text())
  grades = saved.at("interpretations")
    .item(0)
    .at("curves")
    .items()
    .filter(curve => curve.at("exceptions").json().contains("Posta"))
    .map(curve => curve.at("grade").int())
  (opened.current_findings().towns[posta].verdict.name, grades)
}

test "a report stays set aside when its row is moved, and counts again when it's regraded" {
  run_as_written()
  Fs.files["study.json"] = copy samples.study_json.bytes
  listed = samples.towns_csv
  expect posta_after("es", listed) == ("set_aside", [])

  row = listed.lines().first_where(line => line.starts_with("Posta,")) else panic("it's listed")
  moved = listed.replace("{row}\n", "") + row
  expect posta_after("", moved) == ("set_aside", [])
  expect posta_after("", moved.replace("13.097,VI,", "13.097,VII,")) == ("weaker", [8])
}

test "a signal at any moment of publishing leaves both files or neither" {
  run_as_written()
  Stdin.after(1s, "p")
  Signals.after(990ms + 4ms * each(0..30), :term)
  _ = main()
  expect io.list_names(".").size is 2 | 4
}

test "a file that takes the GIS file's name at the last moment is kept, and the next number used" {
  run_as_written()
  (number, _) = tasks.all(
    () => publisher.write("study.json", "figure", "features"),
    () => {
      while not Fs.files.has("study.json.map-1.svg") { _ = tasks.sleep(100us) }
      Fs.files["study.json.map-1.geojson"] = copy "mine".bytes
    },
  )

  expect number == 2 and Fs.files["study.json.map-1.geojson"] == "mine"
  expect not io.exists("study.json.map-1.svg")
}

test "a read-only study's map is named after it, and not after its spare" {
  run_as_written()
  var state = unsaved_change()
  file_details.chmod("study.json", 0o444)
  expect publish("study.json", edit state).starts_with("Published study.json.map-1.svg and")
  expect io.read_text("study.json.unsaved-1") == study_file.encode(state.desk.settled)
}

test "a name can be pasted" {
  run_as_written()
  Stdin.after(1s, "rn\x1b[200~Old Baratta\x1b[201~\rq")
  expect main() == 0 and saved_text().contains(`"name": "Old Baratta"`)
}

test "a canceled drag isn't saved, though the keys after Esc were already waiting" {
  run_as_written()
  regraded = prepare_regrade()
  key = each("h", "\x1b[D")
  Stdin.after(1s, "> hlh\x1b{key}{key} ")
  Stdin.after(3s, "\x03")
  expect main() == 130 and saved_text() == regraded
}

test "a list whose ditto marks would swallow towns is refused, and nothing is written" {
  run_as_written()
  rows = each(
    "Alfa,42.1,13.1,VI,\"\nBeta,42.2,13.2,IX,A letter\nGamma,42.3,13.3,V,\"\n",
    "Alfa,42.1,13.1,VI,\"\nGamma,42.3,13.3,V,\"\n",
    "\",42.525,13.097,VIII,A book\n\",42.525,13.097,VII,A letter\n",
  )
  Fs.files["towns.csv"] = concat([samples.towns_csv, rows])
  Fs.files["study.json"] = copy samples.study_json.bytes
  Stdin.after(1s, "q")
  expect main() == 1 and has_logged("line 40: ") and has_logged("may be a ditto mark")
  expect Fs.changes_tried == 0
}

test "a source may run over two lines" {
  run_as_written()
  Fs.files["towns.csv"] =
    concat([samples.towns_csv, "Alfa,42.1,13.1,VI,\"A letter\nof 1703, in two parts\"\n"])
  Fs.files["study.json"] = copy samples.study_json.bytes
  opened = open_study("study.json", load_towns("towns.csv")).desk.study
  found = opened.current_findings()
  expect opened.towns.size == 39 and found.count(:agrees) == 29 and found.disagreeing() == 3
}
