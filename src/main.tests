// These tests run the real main on a fake terminal. Time is simulated, so waiting takes no time.
import sockets { FakeSignals }
import system { FakeDisk, FakeEnv, FakeLog, FakeStdin, FakeStdout }
import unix { FakeTerminal }

const towns_csv = """
  town,latitude,longitude,grade
  Norcia,42.8,13.1,IX-X
  Spoleto,42.7,12.7,VII
  Posta,42.5,13.1,?
  """

fn disk_with_towns() -> FakeDisk {
  var disk = FakeDisk.new()
  disk.files["towns.csv"] = copy towns_csv.bytes
  disk
}

with Env = FakeEnv { vars: Map(), arguments: ["towns.csv"] },
  Fs, Disk = disk_with_towns(),
  Log = FakeLog.new(),
  Signals = FakeSignals.new(),
  Stdin = FakeStdin { input: [], stays_open: true },
  Stdout, Console = FakeStdout.new(),
  Terminal = FakeTerminal.new()

fn has_logged(text: Str) -> Bool { Log.lines.any(line => line.contains(text)) }

test "the towns are shown, q quits, and the terminal is put back" {
  run_as_written()  // If the q were lost, the program would rightly keep running.
  Stdin.after(1s, "q")
  expect main() == 0 and Terminal.mode is :normal
  expect Stdout.out.contains("Norcia")
}

test "Ctrl-C isn't a success" {
  run_as_written()
  Stdin.after(1s, "\x03")
  expect main() == 130
}

test "the terminal is put back after SIGTERM" {
  run_as_written()
  Signals.after(1s, :term)
  _ = main()
  expect Terminal.mode is :normal and Signals.exit_signal == :term
}

test "it says so if there's no terminal" {
  Terminal.attached = false
  expect main() == 1 and has_logged("can't use the terminal")
}

test "a mistake in the towns is reported with its line" {
  Fs.files["towns.csv"] = copy towns_csv.replace("VII", "VIIII").bytes
  expect main() == 1 and has_logged("line 3: expected a grade")
}
