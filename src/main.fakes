// For tests that run the real main, or its parts, on a fake disk and terminal. Time is simulated,
// so waiting takes no time.
import sockets { FakeSignals }
import system { FakeDisk, FakeEnv, FakeLog, FakeStdin, FakeStdout }
import unix { FakeTerminal }
import ./saving { State }

with Env = FakeEnv { vars: Map(), arguments: ["towns.csv", "study.json"] },
  Fs, Disk, FileInfo, FileControl = disk_with_towns(),
  Log = FakeLog.new(),
  Signals = FakeSignals.new(),
  Stdin = FakeStdin { input: [], stays_open: true },
  Stdout, Console = FakeStdout.new(),
  Terminal = FakeTerminal.new()

pub const towns_csv = """
  town,latitude,longitude,grade
  Norcia,42.8,13.1,IX-X
  Spoleto,42.7,12.7,VII
  Posta,42.5,13.1,?
  """

fn disk_with_towns() -> FakeDisk {
  var disk = FakeDisk.new()
  disk.files["towns.csv"] = copy towns_csv.bytes
  disk
}

// Draws a triangle around the middle of the map.
pub const triangle = "dKK LLJJJJ HHHH \r"

pub fn open_state() -> State { opening.open("towns.csv", "study.json") }

pub fn saved_grades() -> List<Int> {
  state = open_state()
  state.desk.contours().curves.map(curve => Int(curve.grade))
}

pub fn saved_text() -> Text { io.read_text("study.json") }

// Saves a VI, and returns what the file will hold once that's regraded to VII.
pub fn prepare_regrade() -> Text {
  Stdin.after(1s, "{triangle}>q")
  expect main() == 0 and saved_grades() == [7]
  regraded = saved_text()
  Stdin.after(1s, "<q")
  expect main() == 0 and saved_grades() == [6]
  regraded
}

// Opens a study and saves it, and then makes a change.
pub fn unsaved_change() -> State {
  var state = open_state()
  save("study.json", edit state)
  state.desk.widen_reach(1)
  state
}

pub fn has_logged(text: Str) -> Bool { Log.lines.any(line => line.contains(text)) }
