import file_details
import io
import tasks
import ./main {
  has_logged, open_state, prepare_regrade, saved_grades, saved_text, triangle, unsaved_change,
}

with main

// When a change is saved.

test "a curve is saved however the program ends, and is there the next time" {
  run_as_written()
  Stdin.after(1s, triangle)
  match each("quit", "interrupt", "signal") {
    "quit" => Stdin.after(1010ms, "q")
    "interrupt" => Stdin.after(1010ms, "\x03")
    else => Signals.after(1100ms, :term)
  }

  _ = main.main()
  expect saved_grades() == [6]

  Stdin.after(1s, ">q")
  expect main.main() == 0 and saved_grades() == [7]
}

test "a signal in the middle of a save loses nothing, and makes no needless spare" {
  run_as_written()
  regraded = prepare_regrade()
  is_overwritten = each(false, true)
  Stdin.after(1s, ">")
  Signals.after(1190ms + 2ms * each(0..40), :term)
  _ = tasks.all(
    () => main.main(),
    () => {
      _ = tasks.sleep(500ms)
      if is_overwritten { Fs.files["study.json"] = copy "mine".bytes }
    },
  )

  expect io.read_text(keeper.file_for("study.json", if is_overwritten { 1 } else { 0 })) == regraded
  expect io.list_names(".").size == if is_overwritten { 3 } else { 2 }
}

test "a change is saved before Ctrl-Z suspends the program, and its timers with it" {
  run_as_written()
  regraded = prepare_regrade()
  Stdin.after(1s, ">\x1a")
  Stdin.after(2s, "q")
  _ = tasks.all(
    () => main.main(),
    () => {
      _ = tasks.sleep(1150ms)  // The timer would save at 1200 ms.
      expect saved_text() == regraded
    },
  )
}

test "a save that falls in the middle of a drag leaves it out, until the point is dropped" {
  run_as_written()
  regraded = prepare_regrade()
  Stdin.after(1s, ">{each(" hh", "aj")}")
  Stdin.after(3s, " ")
  Stdin.after(5s, "q")
  (code, _) = tasks.all(
    () => main.main(),
    () => {
      _ = tasks.sleep(2s)
      expect saved_text() == regraded
      _ = tasks.sleep(2s)
      expect saved_text() != regraded and saved_grades() == [7]
    },
  )

  expect code == 0
}

// These keys leave a point moved, a point added and a curve drawn, but none of them finished.
const unfinished: [Str; 3] = [" hh", "aj", "dl k h "]

test "a drag or a draft isn't saved if the program is stopped in the middle of it" {
  run_as_written()
  regraded = prepare_regrade()
  Stdin.after(1s, ">{each(unfinished)}")
  if each(true, false) { Stdin.after(1010ms, "\x03") } else { Signals.after(1100ms, :term) }
  expect main.main() == 130 and saved_text() == regraded
}

test "a drag or a draft isn't in the study that's printed when saving fails" {
  run_as_written()
  regraded = prepare_regrade()
  Fs.free_bytes = 0
  Stdin.after(1s, ">{each(unfinished)}")
  Stdin.after(2s, "\x03")
  expect main.main() == 1 and Stdout.out.contains(regraded) and saved_grades() == [6]
}

// When the disk fails.

test "saving carries on after a sync has failed" {
  run_as_written()
  Fs.syncs_before_failure = each(0..4)
  Stdin.after(1s, triangle)
  Stdin.after(3s, ">")
  Stdin.after(9s, "q")
  (code, _) = tasks.all(
    () => main.main(),
    () => {
      _ = tasks.sleep(2s)
      Fs.syncs_before_failure = none
    },
  )

  expect code == 0 and saved_grades() == [7]
}

test "saving carries on when a disk comes back, wherever in a save it went away" {
  run_as_written()
  var state = open_state()
  calls_that_work = each(0..80)
  Fs.failing_calls = [calls_that_work] + List.filled(1000, 0)
  var failures = 0
  while failures < 2 {
    state.desk.widen_reach(1)
    save("study.json", edit state)
    if not state.is_saved() { failures += 1 }
  }

  Fs.failing_calls = []
  save("study.json", edit state)
  expect state.keeper.problem == none and state.is_saved()
  expect saved_text() == study_file.encode(state.desk.settled)
}

test "a folder that can't be written costs no spare, and is retried" {
  run_as_written()
  var state = unsaved_change()
  file_details.chmod(".", each(0o555, 0o444))
  for _ in 0..3 { save("study.json", edit state) }
  expect state.warning("study.json") is some(text) and text.starts_with("Not saved")

  file_details.chmod("/here", 0o755)
  save("study.json", edit state)
  expect saved_text() == study_file.encode(state.desk.settled) and io.list_names(".").size == 2
}

test "a study that can't be saved is printed at the end" {
  run_as_written()
  Fs.free_bytes = 0
  Stdin.after(1s, triangle)
  Stdin.after(2s, "q")
  expect main.main() == 1 and Stdout.out.contains("Not saved") and Stdout.out.contains(`"grade": 6`)
}

test "a study is printed if its spare can't be written either" {
  run_as_written()
  var state = unsaved_change()
  Fs.files["study.json"] = copy "mine".bytes
  Fs.free_bytes = 0
  expect finish("study.json", edit state) fails Failure { .. }
  expect Stdout.out.contains(study_file.encode(state.desk.settled)) and saved_text() == "mine"
}

test "a study that's in its file isn't printed, though the last save failed" {
  run_as_written()
  _ = prepare_regrade()
  Fs.free_bytes = 0
  Stdin.after(1s, ">")
  Stdin.after(2s, "uq")
  expect main.main() == 1 and not Stdout.out.contains("area_km2") and saved_grades() == [6]
}

// When the study needs a spare.

test "whatever has taken the place of the study or of a spare is left there" {
  run_as_written()
  var state = unsaved_change()
  io.remove("study.json")
  if each(true, false) {
    io.make_folders("study.json")
  } else {
    io.save("study.json", "mine")
    file_details.chmod("study.json", 0o444)
  }

  io.make_folders("study.json.unsaved-1")
  file_details.make_symlink("nowhere", "study.json.unsaved-2")
  save("study.json", edit state)
  expect io.read_text("study.json.unsaved-3") == study_file.encode(state.desk.settled)
  expect not io.exists("nowhere")
}

test "a study that's read-only or unreadable gets one spare, and she's told why" {
  run_as_written()
  var state = unsaved_change()
  before = saved_text()
  (mode, why) = each((0o444, "read-only"), (0o200, "unreadable"), (0, "unreadable"))
  file_details.chmod("study.json", mode)
  for _ in 0..2 {
    state.desk.widen_reach(1)
    save("study.json", edit state)
    expect io.read_text("study.json.unsaved-1") == study_file.encode(state.desk.settled)
    expect state.warning("study.json") == "The study is {why}. Saving to study.json.unsaved-1"
  }

  finish("study.json", edit state) catch failure { Log.line(failure.message) }
  expect has_logged("is {why}, so your work is in ./study.json.unsaved-1")
  expect Fs.files["study.json"] == before and io.list_names(".").size == 3
}

test "the screen says within two seconds that the study is read-only, and names the spare" {
  run_as_written()
  _ = prepare_regrade()
  file_details.chmod("study.json", 0o444)
  Stdin.after(1s, "w")
  Stdin.after(3s, "q")
  (code, _) = tasks.all(
    () => main.main(),
    () => {
      _ = tasks.sleep(2900ms)
      expect io.read_text("study.json.unsaved-1").contains(`"evidence_km": 16`)
      expect Stdout.out.contains("read-only") and Stdout.out.contains("unsaved-1")
    },
  )

  expect code == 1
}

test "a study that has become a loop of links is unreadable too" {
  run_as_written()
  var state = unsaved_change()
  io.remove("study.json")
  file_details.make_symlink("study.json", "study.json")
  save("study.json", edit state)
  expect state.keeper.spare?.cause == :unreadable and state.is_saved()
}

test "a spare that's made read-only is left for the next" {
  run_as_written()
  var state = unsaved_change()
  for name in ["study.json", "study.json.unsaved-1"] {
    file_details.chmod("./{name}", 0o444)
    state.desk.widen_reach(1)
    save("study.json", edit state)
  }

  expect io.read_text("study.json.unsaved-2") == study_file.encode(state.desk.settled)
}

test "a failing disk costs just one spare, wherever in a save it went away" {
  run_as_written()
  var state = unsaved_change()
  Fs.files["study.json"] = copy "mine".bytes
  Fs.failing_calls = [each(0..80)] + List.filled(1000, 0)
  for _ in 0..3 {
    save("study.json", edit state)
    state.desk.widen_reach(1)
  }

  Fs.failing_calls = []
  save("study.json", edit state)
  expect io.read_text("study.json.unsaved-1") == study_file.encode(state.desk.settled)
  expect state.is_saved() and saved_text() == "mine" and not io.exists("study.json.unsaved-2")
}

test "a read-only study costs just one spare, whichever sync fails" {
  run_as_written()
  var state = unsaved_change()
  file_details.chmod("study.json", 0o444)
  Fs.syncs_before_failure = each(0..3)
  for _ in 0..3 {
    save("study.json", edit state)
    state.desk.widen_reach(1)
  }

  Fs.syncs_before_failure = none
  save("study.json", edit state)
  expect io.read_text("study.json.unsaved-1") == study_file.encode(state.desk.settled)
  expect io.list_names(".").size == 3
}
