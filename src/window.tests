// A whole copy of the program in a terminal of its own, for tests that run it on a simulated disk.
import extra/tui
import server/scenarios { HostProcess, read_file, start_command, wait }

pub data Window { process: HostProcess, columns: Int = 80, rows: Int = 24 }

// Returns at once, before the desk has read its files.
pub fn Window.start(study: Str = "study.json") -> Window {
  Window { process: start_command("towns.csv {study}", has_terminal: true) }
}

// Returns once the desk has drawn its first screen and made its first save.
pub fn Window.open(study: Str = "study.json", size: (Int, Int)? = none) -> Window {
  var desk = Window.start(study)
  if size is some((columns, rows)) { desk.resize(columns, rows) }
  wait(1s)
  desk
}

pub fn Window.resize(edit self, columns: Int, rows: Int) {
  @process.resize(columns, rows)
  (@columns, @rows) = (columns, rows)
}

// Types the keys, and returns before the desk has acted on them.
pub fn Window.type_text(self, keys: Str) { @process.type_text(keys) }

// Types the keys, and gives the desk time to act on them and save.
pub fn Window.press(self, keys: Str, pause: Duration = 1s) {
  @type_text(keys)
  wait(pause)
}

pub fn Window.screen(self) -> Text {
  var pane = tui.Pane.new(@columns, @rows, 0)
  _ = pane.push(@process.terminal_output().bytes)
  pane.frame(0).text()
}

pub fn Window.shows(self, text: Str) -> Bool { @screen().contains(text) }

// This is for the map's page, on a screen whose keys fit on one row.
pub fn Window.status_line(self) -> Text { @screen().lines()[@rows - 2].trim() }

// Waits for the program to end, and returns none if it doesn't.
pub fn Window.exit_code(self, patience: Duration = 5s) -> Int? { @process.wait_for_exit(patience) }

// A file on the simulated disk.
pub fn text_of(name: Str) -> Text { read_file(name) else panic("{name} is missing") }
