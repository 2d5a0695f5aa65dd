// Stands between the terminal and the event loop. It decides where each key, click or paste ends,
// and hands them on one at a time.
//
// - Esc is always a key of its own. Alt with a character is sent as Esc and that character, so it's
//   taken as those two keys.
// - A paste is read to its end before it's handed on, so none of its text can act as keys.
// - Keys that are typed ahead wait here, since the event loop acts on all that one read gives it
//   before it saves, draws or heeds a signal. Its own option `leaves_type_ahead` would leave them
//   for the shell to run after a signal.
import screen_io { ScreenIo }
import tasks
import extra/term_ui as ui
import extra/tui

pub shared port Waiting = Backlog { add, flush, is_empty, next, patience }

// Esc as kitty's protocol sends it, which can't be read as the start of whatever follows.
const escape = "\x1b[27u"

// Long enough to read what the terminal has sent already, and too short to hold up the keys that
// are waiting. A limit of 0s would cancel the read without looking.
const glance = 100us

// The parser lasts from one read to the next, since a key or a paste can be split between them.
// `events` has the bytes of each whole one.
pub type Backlog {
  parser: tui.InputParser = tui.InputParser.new(ui.Options {}.max_paste_bytes),
  events: Deque<List<u8>> = Deque(),
}

default Waiting = Backlog {}

pub fn Backlog.add(edit self, typed: [u8]) {
  @parser.push(typed)
  @parse()
}

pub fn Backlog.is_empty(self) -> Bool { @events.is_empty() }

// How long to wait for more input. Only the pause after Esc shows that it isn't the start of a
// longer key, so the terminal is read between any two events, however many are waiting.
pub fn Backlog.patience(self) -> Duration {
  @parser.next_timeout() else if @is_empty() { forever } else { glance }
}

// Takes the start of a key for all of it.
pub fn Backlog.flush(edit self) {
  @parser.flush()
  @parse()
}

// Whether a terminal could have sent these bytes after ESC, though the parser doesn't know them.
// Most such sequences have a number, and the others are keys of the keypad.
fn is_sequence(rest: [u8]) -> Bool {
  rest.any(byte => byte.is_digit() or byte is not ' '..='~')
    or rest is ['[', 'E' | 'G' | 'e'] | ['O', 'E' | 'G' | 'X' | 'e' | 'j'..='y']
}

// Whether the bytes of this event are Esc and any characters that she typed after it. That includes
// Alt with a character, which is sent in the same way.
fn is_typed_escape(event: tui.Event, bytes: [u8]) -> Bool {
  rest = bytes.strip_prefix("\x1b") else return false
  if event is :unknown(_) { not is_sequence(rest) } else { rest.size <= 1 }
}

fn Backlog.parse(edit self) {
  while @parser.next_without_alt() is some(event) {
    bytes = @parser.last_bytes()
    match event {
      :paste(text) => @events.push_back(concat(["\x1b[200~", text, "\x1b[201~"]))
      _ if is_typed_escape(event, bytes) => {
        @events.push_back(escape.bytes)
        for byte in bytes[1..] { @events.push_back([byte]) }
      }
      // The event loop could take the next key for the rest of it.
      :unknown(_) => {}
      else => @events.push_back(bytes)
    }
  }
}

// The first key, click or paste, or as much of a long paste as fits. There's none while the end of
// a key is awaited, since a slow step would hide the pause after it.
pub fn Backlog.next(edit self, max_bytes: Size) -> List<u8>? {
  if @parser.is_waiting() { return none }
  var event = try @events.pop_front()
  if event.size > max_bytes { @events.push_front(event.split_off(max_bytes)) }
  event
}

pub data OneAtATime {}

pub OneAtATime is ScreenIo {
  forward size, palette, is_full_screen, hold, release, draw, write, wait_for_resize, suspend

  fn read(self, max_bytes: Size) -> ScreenIo.read {
    // This lets a timer or a signal come first.
    if tasks.sleep(0s) is not :woke { return :canceled }
    loop {
      match tasks.limit_waits(Waiting.patience(), () => ScreenIo.read(max_bytes)) {
        :bytes(typed) => Waiting.add(typed)
        :timed_out if tasks.deadline_left() > 0s => Waiting.flush()
        :closed if not Waiting.is_empty() => Waiting.flush()
        other => return other
      }

      if Waiting.next(max_bytes) is some(event) { return :bytes(event) }
    }
  }
}
