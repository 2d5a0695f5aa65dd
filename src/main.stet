// contour_desk TOWNS STUDY
//
// Reads the towns, and runs the desk on the terminal until the user quits. The interpretations
// are saved in STUDY as they change, and published beside it when she asks.
import cli
import csv
import io
import json
import screen_io { ScreenIo }
import system
import terminal
import extra/term_ui as ui
import ./desk { Desk }
import ./figure
import ./gis_file
import ./keeper { Cause, Keeper }
import ./publisher
import ./study_file
import ./towns { Town }
import ./type_ahead { OneAtATime }
import ./view

// The only ways to write a file are by `save` and `publish`.
claim never uses files except [files.read, Keeper.save, publisher.write]
claim never uses Keeper.save except [save]
claim never uses publisher.write except [publish]

// Draws outlines of shaking strength around the towns of old chronicles.
data Options {
  towns: cli.File,  // a CSV file with the columns town, latitude, longitude and grade
  study: cli.File,  // the JSON file that holds the interpretations, which is made if it's missing
}

Options is cli.Cli { towns as "TOWNS", study as "STUDY" }

type Failure { message: LogLine }

// How long the program has to finish after a signal such as SIGTERM.
const time_to_stop = 5s

const save_delay = 200ms
const retry_delay = 2s

// `saved` is the desk's revision at the last save that worked.
type State { desk: Desk, keeper: Keeper, saved: Int? = none }

fn load_towns(path: Path) -> List<Town> {
  towns.parse(io.read_text(path)) catch e {
    reason: LogLine = match e {
      io.Error(problem) => "{problem}"
      csv.ParseError(problem) => "{problem}"
      towns.BadLine(bad) => "line {bad.line}: {bad.problem.message}"
    }

    fail Failure { message: "can't read the towns: {reason}" }
  }
}

fn open_study(path: Path, take all: List<Town>) -> State {
  (opened, file) = keeper.open(path, all) catch e {
    reason: LogLine = match e {
      io.Error(problem) => "{problem}"
      json.Error(problem) => "{problem}"
      study_file.BadCurves(bad) =>
        "in {bad.interpretation}, {system.unquoted_line(bad.fault.message())}"
    }

    fail Failure { message: "can't open the study: {reason}" }
  }

  State { desk: Desk(opened), keeper: file }
}

fn State.is_saved(self) -> Bool { @saved == some(@desk.revision) }

fn save(path: Path, edit state: State) {
  // A point that's still held is saved where she picked it up.
  claim before Keeper.save(_, _, written) { identical(written, (old state).desk.settled.value) }

  claim before Keeper.save(_, to, _) { identical(to, path) }

  // A save that failed is still owed.
  claim if state.keeper.problem is not none { state.saved == old state.saved }

  state.keeper.save(path, state.desk.settled)
  if state.keeper.problem is none { state.saved = state.desk.revision }
}

// She can go on working after a failure, and the save is tried again.
fn autosave(path: Path, edit state: State) {
  delay = if state.keeper.problem is none { save_delay } else { retry_delay }
  if not state.is_saved() and ui.every("save", delay) { save(path, edit state) }

  // Ctrl-Z suspends the program, and the timer with it.
  ui.intercept_keys(event => {
    if event is :key(:char('z'), :ctrl) and not state.is_saved() { save(path, edit state) }
    false
  })
}

fn name_of(file: Path) -> Text {
  "{file.name() else panic("a file beside the study has a name")}"
}

// Writes the open interpretation's figure and GIS file, and returns what to tell her.
fn publish(path: Path, edit state: State) -> Text {
  claim identical(state.desk, old state.desk)
  claim before publisher.write(to, drawing, features) {
    identical(to, path)
      and (old state).desk.mode is :browsing
      and drawing == figure.encode((old state).desk.settled, (old state).desk.traced)
      and features == gis_file.encode((old state).desk.settled)
  }

  // No change waits for it to be saved.
  claim before publisher.write(_, _, _) { (old state).is_saved() or save called }

  match state.desk.mode {
    :dragging(_) => return "Not published: drop the point that's held first."
    :drawing(_) => return "Not published: close or cancel the draft first."
    :browsing => {}
  }

  // The timer that saves can't run until this is over.
  if not state.is_saved() { save(path, edit state) }

  current = state.desk.settled
  (drawing, features) = (figure.encode(current, state.desk.traced), gis_file.encode(current))
  number = publisher.write(path, drawing, features) catch e {
    return "Not published: {e.reason.error()}"
  }

  first = "Published {name_of(publisher.figure_path(path, number))} and"
  both = "{first} {name_of(publisher.gis_path(path, number))}"
  if view.fits_status_line(state.desk, both) { both } else { "{first} .geojson" }
}

table screen_reason(cause: Cause) -> Str {
  :changed    => "Another program changed or removed the file."
  :unreadable => "The study is unreadable."
  :read_only  => "The study is read-only."
}

table exit_reason(cause: Cause) -> LogLine {
  :changed    => "another program changed or removed the study's file"
  :unreadable => "the study's file is unreadable"
  :read_only  => "the study's file is read-only"
}

// What she has to know if her changes aren't reaching the study's own file.
fn save_warning(path: Path, file: Keeper) -> Text? {
  why = if file.cause is some(cause) { "{screen_reason(cause)} " } else { "" }
  if file.problem is some(problem) { return "{why}Not saved: {problem}" }
  if file.spare == 0 { return none }
  "{why}Saving to {name_of(keeper.file_for(path, file.spare))}"
}

// Saves for the last time, and fails unless her work is in the study's own file.
fn finish(path: Path, edit state: State) {
  // If she has changed anything, it only succeeds by a save to that file, made now.
  claim if succeeds and old state.desk.revision > 0 {
    save called and state.keeper.problem is none and state.keeper.spare == 0
  }

  if not state.is_saved() or state.desk.revision > 0 or state.keeper.spare > 0 {
    save(path, edit state)
  }

  if state.keeper.problem is some(problem) {
    reason = system.unquoted_line(problem)
    if state.keeper.is_in_file(path, state.desk.settled) {
      fail Failure { message: "the last save failed, but the study is in its file: {reason}" }
    }

    Console.print(study_file.encode(state.desk.settled))
    fail Failure { message: "can't save the study, so it's printed above: {reason}" }
  }

  if state.keeper.cause is some(cause) {
    spare = keeper.file_for(path, state.keeper.spare).display()
    fail Failure { message: "{exit_reason(cause)}, so your work is in {spare}" }
  }
}

fn run(options: Options) -> ui.Ending {
  claim if succeeds { finish returned _ }

  path = options.study.path()
  var state = open_study(path, load_towns(options.towns.path()))
  (ending, received) = terminal.full_screen(time_to_stop, screen => with ScreenIo = screen.io() {
    with ScreenIo = OneAtATime {} {
      ui.run(edit state, (edit draft, edit provider) => with ui.View = edit provider {
        autosave(path, edit draft)
        view.show(edit draft.desk, save_warning(path, draft.keeper))
        if view.asks_to_publish(draft.desk) { draft.desk.notice = publish(path, edit draft) }
      })
    }
  }) catch e {
    fail Failure { message: "can't use the terminal: {e}" }
  }

  // If a signal stopped the program, it exits by that signal once main has returned.
  if received is some(signal) { Signals.exit_with_signal(signal) }

  finish(path, edit state)
  ending
}

fn main() -> u8 {
  options = cli.read<Options>("contour_desk") catch e { return cli.report(e) }
  ending = run(options) catch failure { return io.report(1, "contour_desk: {failure.message}") }
  match ending {
    :quit => 0
    :interrupted => 130  // as a shell reports Ctrl-C
  }
}
