import sockets { FakeSignals }
import system { FakeEnv, FakeStdin, FakeStdout }
import terminal
import unix { FakeTerminal }
import extra/term_ui as ui

with Env = FakeEnv { vars: Map(), arguments: [] },
  Signals = FakeSignals.new(),
  Stdin = FakeStdin { input: [], stays_open: true },
  Stdout, Console = FakeStdout.new(),
  Terminal = FakeTerminal.new()

const inputs: [Str; 8] = [
  "w", "\r", "à", "\x1b[A", "\x1bOB", "\x1b[1;2C", "\x1b[<32;86;21M", "\x1b[200~a\x1b[Ab\x1b[201~",
]

test "keys, clicks and pastes come out whole, in order and one at a time" (choices: List<u8>) {
  typed = choices.map(choice => inputs[choice % inputs.size])
  var backlog = Backlog {}
  backlog.add(typed.join(""))
  for input in typed {
    expect backlog.next(4096) is some(event) and event == input.bytes
  }

  expect backlog.next(4096) is none
}

test "Esc is held back for 50 ms at most, in case it's the start of a key" {
  var backlog = Backlog {}
  backlog.add("w\x1b")
  expect backlog.next(4096) is none and backlog.patience() == 50ms
  backlog.flush()
  for key in ["w", escape] {
    expect backlog.next(4096) is some(event) and event == key.bytes
  }
}

test "the start of a key that never ends doesn't take the next key with it" {
  run_as_written()
  Stdin.after(100ms, "w\x1b[1;")
  Stdin.after(1200ms, "t\x03")
  expect events_seen(1ms) == [letter('w'), letter('t')]
}

test "an arrow that follows Esc isn't split" {
  var backlog = Backlog {}
  backlog.add("\x1b\x1b[Aw")
  for key in [escape, "\x1b[A", "w"] {
    expect backlog.next(4096) is some(event) and event == key.bytes
  }
}

// Runs the real event loop until Ctrl-C, and returns the keys and pastes that its view was given.
// Each pass of the view takes `pass_time`.
fn events_seen(pass_time: Duration) -> List<tui.Event> {
  var seen = List<tui.Event>()
  _ = terminal.full_screen(1s, screen => with ScreenIo = screen.io() {
    with ScreenIo = OneAtATime {} {
      ui.run(edit seen, (edit draft, edit provider) => with ui.View = edit provider {
        _ = tasks.sleep(pass_time)
        ui.intercept_keys(event => {
          draft.push(event)
          false
        })
      })
    }
  })

  seen.filter(event => event is not :key(:char('c'), :ctrl))
}

fn letter(char: Char) -> tui.Event { :key(:char(char), :plain) }

const scraps: [Str; 8] = ["dXq", "à", "\r", "\x03", "\x1b", "\x1b[A", "\x1b[200~", "\x1b[201"]

type Scraps = List<u8> where 1 <= it.size <= 8
type Kilobytes = Int where 0 <= it <= 100

// A slow line may hold back the rest of the input at any byte.
test "a paste of up to 100 KB comes whole and never as keys, and the next key within two seconds" (
  choices: Scraps,
  kilobytes: Kilobytes,
  split: u16,
) {
  run_as_written()
  unit = choices.map(choice => scraps[choice % scraps.size]).join("")
  text = unit.repeat(kilobytes * 1024 / unit.size)
  input = "w\x1b[200~{text}\x1b[201~t\x03"
  at = Int(split) % input.size
  Stdin.after(100ms, input.bytes[..at])
  Stdin.after(120ms, input.bytes[at..])

  start = Clock.monotonic()
  seen = events_seen(10ms)
  expect Clock.monotonic() - start < 2s
  expect seen == [letter('w'), :paste(text), letter('t')]
}

const escape_key: tui.Event = :key(:escape, :plain)

test "Esc and any character that's waiting right behind it are two keys" {
  run_as_written()
  typed = "{Char(u8(each(32..127)))}{each("", " ", "h ")}"
  Stdin.after(100ms, "\x1b{typed}")
  Stdin.after(2s, "\x03")
  expect events_seen(1ms) == [escape_key] + typed.char_list().map(char => letter(char))
}

test "a key that the desk doesn't know isn't taken for Esc and some letters" {
  run_as_written()
  Stdin.after(100ms, "\x1b{each("[E", "OE", "[G", "Ou", "Ox", "[1;2E", "[99~")}w\x03")
  expect events_seen(1ms) == [letter('w')]
}

test "a paste whose start is held up after its first byte is still a paste" {
  run_as_written()
  Stdin.after(100ms, "\x1b")
  Stdin.after(500ms, "[200~dXq\x1b[201~w\x03")
  expect events_seen(1ms) == [escape_key, :paste("dXq"), letter('w')]
}

type Press = escape | left | shift_up | paste | enter | character(u8)
type Presses = List<(Press, Bool)> where it.size <= 12

// What the terminal sends, and what that means.
fn Press.input(self) -> (Text, tui.Event) {
  match self {
    :escape => ("\x1b", escape_key)
    :left => ("\x1b[D", :key(:left, :plain))
    :shift_up => ("\x1b[1;2A", :key(:up, :shift))
    :paste => ("\x1b[200~dXq\x1b[201~", :paste("dXq"))
    :enter => ("\r", :key(:enter, :plain))
    :character(choice) => {
      chars = "h[OHa Xà".char_list()
      char = chars[choice % chars.size]
      ("{char}", letter(char))
    }
  }
}

// A key follows the last at once or after half a second. Esc with [ or O right behind it could
// spell another key, so there she always pauses.
test "every key arrives as she pressed it, however far behind the desk is" (
  presses: Presses,
  behind: u8,
) {
  run_as_written()
  Stdin.after(100ms, "\x1b[C".repeat(behind))
  var pressed = List<tui.Event>.filled(behind, :key(:right, :plain)), time = 100ms
  for (press, pauses) in presses {
    (bytes, event) = press.input()
    if pauses or (pressed.last() == escape_key and bytes is "[" | "O") { time += 500ms }
    Stdin.after(time, bytes)
    pressed.push(event)
  }

  Stdin.after(time + 500ms, "\x03")
  expect events_seen(40ms) == pressed
}

test "keys that are waiting when the input ends are still acted on" {
  run_as_written()
  Stdin.stays_open = false
  Stdin.after(100ms, "wt\x1b")
  expect events_seen(1ms) == [letter('w'), letter('t'), escape_key]
}
