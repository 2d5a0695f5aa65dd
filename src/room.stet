// What's already on each part of the figure's map. It's a grid, so that finding room for a label
// takes no longer among thousands of towns.
import ./rectangles { Rect }

// A rectangle takes every cell that it touches, so two that are closer than two cells may collide.
pub const cell_mm = 0.25

// A curve that's this far from a rectangle doesn't touch it, for all the width of its line, and
// though only some of its places are plotted.
pub const ink_margin = 0.4

// What passes through a cell. A curve goes by its position, and may begin or end its dashes there.
type Ink = blank | curve(Size) | dash_end(Size) | several

// A label needs empty cells. A joining line may also pass through those that are reserved, and
// those that hold nothing but its own town's mark.
type Use = empty | reserved | mark(Size) | filled

pub type Room { frame: Rect, columns: Size, rows: Size, used: List<Use>, ink: List<Ink> }

pub fn cells(length: F64) -> Int {
  (length / cell_mm).floor().to_int() else panic("a page is finite")
}

pub fn Room.new(frame: Rect) -> Room {
  (columns, rows) = (cells(frame.width), cells(frame.height))
  Room {
    frame,
    columns,
    rows,
    used: List.filled(columns * rows, Use.empty),
    ink: List.filled(columns * rows, Ink.blank),
  }
}

// The first and last columns and rows that a rectangle touches.
data Span { left: Int, right: Int, top: Int, bottom: Int }

fn Room.span(self, rect: Rect) -> Span {
  Span {
    left: cells(rect.left - @frame.left),
    right: cells(rect.right() - @frame.left),
    top: cells(rect.top - @frame.top),
    bottom: cells(rect.bottom() - @frame.top),
  }
}

// Whether a rectangle is wholly in the frame, and all its cells pass the test.
fn Room.allows(self, rect: Rect, passes: fn(Use) -> Bool) -> Bool {
  span = @span(rect)
  if span.left < 1 or span.right >= @columns - 1 or span.top < 1 or span.bottom >= @rows - 1 {
    return false
  }

  for row in span.top..=span.bottom {
    cells_in_row = @used[row * @columns + span.left..row * @columns + span.right + 1]
    if not cells_in_row.all(cell => passes(cell)) { return false }
  }

  true
}

// Whether a label may take a rectangle.
pub fn Room.is_free(self, rect: Rect) -> Bool { @allows(rect, cell => cell is :empty) }

// Whether a joining line may pass through a rectangle. `own` is the position of its town, if it has
// one.
pub fn Room.is_open(self, rect: Rect, own: Size? = none) -> Bool {
  @allows(rect, cell => cell is :empty | :reserved or (cell is :mark(town) and own == some(town)))
}

// Whether any curve passes through a rectangle, leaving out the one at position `own`.
pub fn Room.has_curve(self, rect: Rect, own: Size? = none) -> Bool {
  @count_ink(rect, ink => ink is not :blank and not (own is some(index) and ink.is_only(index))) > 0
}

pub fn Room.dash_ends_in(self, rect: Rect) -> Int { @count_ink(rect, ink => ink is :dash_end(_)) }

// How many of a rectangle's cells have a line in them.
pub fn Room.ink_in(self, rect: Rect) -> Int { @count_ink(rect, ink => ink is not :blank) }

fn Ink.is_only(self, own: Size) -> Bool { self == :curve(own) or self == :dash_end(own) }

// Some of the rectangle may be outside the frame, where there are no curves.
fn Room.count_ink(self, rect: Rect, counts: fn(Ink) -> Bool) -> Int {
  span = @span(rect)
  (left, right) = (max(span.left, 0), min(span.right + 1, @columns))
  var count = 0
  for row in max(span.top, 0)..min(span.bottom + 1, @rows) {
    count += @ink[row * @columns + left..row * @columns + right].count(ink => counts(ink))
  }

  count
}

// The rectangle has to be in the frame.
fn Room.change(edit self, rect: Rect, changed: fn(Use) -> Use) {
  span = @span(rect)
  for row in span.top..=span.bottom {
    for column in span.left..=span.right {
      edit cell = @used[row * @columns + column]
      cell = changed(cell)
    }
  }
}

// Keeps labels and joining lines out of a rectangle.
pub fn Room.occupy(edit self, rect: Rect) { @change(rect, _ => :filled) }

pub fn Room.put_mark(edit self, rect: Rect, town: Size) {
  @change(rect, cell => if cell is :empty | :reserved { :mark(town) } else { :filled })
}

// Keeps only labels out of a rectangle.
pub fn Room.reserve(edit self, rect: Rect) {
  @change(rect, cell => if cell is :empty { :reserved } else { cell })
}

// Notes a place on the curve at position `own`.
pub fn Room.plot(edit self, place: (F64, F64), own: Size, is_dash_end: Bool = false) {
  edit ink = @ink[cells(place.1 - @frame.top) * @columns + cells(place.0 - @frame.left)]
  if ink is not :blank and not ink.is_only(own) {
    ink = :several
  } else if is_dash_end {
    ink = :dash_end(own)
  } else if ink is :blank {
    ink = :curve(own)
  }
}
