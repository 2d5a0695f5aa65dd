// The event loop acts on all the input that one read gives it before it saves, draws or heeds a
// signal. So keys that are typed ahead wait here, and it's given them one at a time.
//
// Its own option `leaves_type_ahead` would leave them for the shell to run after a signal.
import screen_io { ScreenIo }
import tasks
import extra/tui

pub shared port Waiting = Backlog { add, next }

pub type Backlog { bytes: List<u8> = [] }

default Waiting = Backlog {}

pub fn Backlog.add(edit self, typed: [u8]) { @bytes.extend(typed) }

pub fn Backlog.next(edit self, max_bytes: Size) -> List<u8>? {
  if @bytes.is_empty() { return none }
  rest = @bytes.split_off(first_event_size(@bytes.first_items(max_bytes)))
  replace(edit @bytes, rest)
}

// How many of these bytes the first key, click or paste takes. One that was split by a slow save
// could be read as Esc and some letters.
fn first_event_size(bytes: [u8]) -> Size {
  var parser = tui.InputParser.new(bytes.size)
  for size in 1..bytes.size {
    parser.push(bytes[size - 1..size])
    if parser.next() is not none { return size }
  }

  bytes.size
}

pub data OneAtATime {}

pub OneAtATime is ScreenIo {
  forward size, palette, is_full_screen, hold, release, draw, write, wait_for_resize, suspend

  fn read(self, max_bytes: Size) -> ScreenIo.read {
    // This lets a timer or a signal come first.
    if tasks.sleep(0s) is not :woke { return :canceled }
    loop {
      if Waiting.next(max_bytes) is some(event) { return :bytes(event) }
      match ScreenIo.read(max_bytes) {
        :bytes(typed) => Waiting.add(typed)
        other => return other
      }
    }
  }
}
