import file_details
import io
import tasks
import ./main { unsaved_change }
import ./study_file

with main

test "a signal at any moment of publishing leaves both files or neither" {
  run_as_written()
  Stdin.after(1s, "p")
  Signals.after(990ms + 4ms * each(0..30), :term)
  _ = main.main()
  expect io.list_names(".").size is 2 | 4
}

test "a file that takes the GIS file's name at the last moment is kept, and the next number used" {
  run_as_written()
  (number, _) = tasks.all(
    () => publisher.write("study.json", "figure", "features"),
    () => {
      while not Fs.files.has("study.json.map-1.svg") { _ = tasks.sleep(100us) }
      Fs.files["study.json.map-1.geojson"] = copy "mine".bytes
    },
  )

  expect number == 2 and Fs.files["study.json.map-1.geojson"] == "mine"
  expect not io.exists("study.json.map-1.svg")
}

test "a read-only study's map is named after it, and not after its spare" {
  run_as_written()
  var state = unsaved_change()
  file_details.chmod("study.json", 0o444)
  expect publish("study.json", edit state).starts_with("Published study.json.map-1.svg and")
  expect io.read_text("study.json.unsaved-1") == study_file.encode(state.desk.settled)
}
