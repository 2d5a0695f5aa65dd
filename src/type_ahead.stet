// The event loop acts on all the input that one read gives it before it saves, draws or heeds a
// signal. So keys that are typed ahead wait here, and it's given them one at a time.
//
// Its own option `leaves_type_ahead` would leave them for the shell to run after a signal.
import screen_io { ScreenIo }
import tasks
import extra/term_ui as ui
import extra/tui

pub shared port Waiting = Backlog { add, flush, next, patience }

// The parser lasts from one read to the next, since a key or a paste can be split between them.
// `events` has the bytes of each whole one.
pub type Backlog {
  parser: tui.InputParser = tui.InputParser.new(ui.Options {}.max_paste_bytes),
  events: Deque<List<u8>> = Deque(),
}

default Waiting = Backlog {}

pub fn Backlog.add(edit self, typed: [u8]) {
  @parser.push(typed)
  @parse()
}

// How long to wait for the rest of a key, if only its start has come.
pub fn Backlog.patience(self) -> Duration? { @parser.next_timeout() }

// Takes the start of a key for all of it.
pub fn Backlog.flush(edit self) {
  @parser.flush()
  @parse()
}

fn Backlog.parse(edit self) {
  while @parser.next() is some(event) {
    match event {
      :paste(text) => @events.push_back(concat(["\x1b[200~", text, "\x1b[201~"]))
      // The event loop could take the next key for the rest of it.
      :unknown(_) => {}
      else => @events.push_back(@parser.last_bytes())
    }
  }
}

// The first key, click or paste, or as much of a long paste as fits.
pub fn Backlog.next(edit self, max_bytes: Size) -> List<u8>? {
  var event = try @events.pop_front()
  if event.size > max_bytes { @events.push_front(event.split_off(max_bytes)) }
  event
}

pub data OneAtATime {}

pub OneAtATime is ScreenIo {
  forward size, palette, is_full_screen, hold, release, draw, write, wait_for_resize, suspend

  fn read(self, max_bytes: Size) -> ScreenIo.read {
    // This lets a timer or a signal come first.
    if tasks.sleep(0s) is not :woke { return :canceled }
    loop {
      if Waiting.next(max_bytes) is some(event) { return :bytes(event) }
      match tasks.limit_waits(Waiting.patience() else forever, () => ScreenIo.read(max_bytes)) {
        :bytes(typed) => Waiting.add(typed)
        :timed_out if tasks.deadline_left() > 0s => Waiting.flush()
        other => return other
      }
    }
  }
}
