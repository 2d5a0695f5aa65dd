// What's already on each part of the figure's map. It's a grid, so that finding room for a label
// takes no longer among thousands of towns.
import ./svg { Area }

// An area takes every cell that it touches, so two that are closer than two cells may collide.
pub const cell_mm = 0.25

// What passes through a cell. A curve goes by its position, and may begin or end its dashes there.
type Ink = blank | curve(Size) | dash_end(Size) | several

// A label needs empty cells. A joining line may also pass through those that are reserved, and
// those that hold nothing but its own town's mark.
type Use = empty | reserved | mark(Size) | filled

pub type Room { frame: Area, columns: Size, rows: Size, used: List<Use>, ink: List<Ink> }

pub fn cells(length: F64) -> Int {
  (length / cell_mm).floor().to_int() else panic("a page is finite")
}

pub fn Room.new(frame: Area) -> Room {
  (columns, rows) = (cells(frame.width), cells(frame.height))
  Room {
    frame,
    columns,
    rows,
    used: List.filled(columns * rows, Use.empty),
    ink: List.filled(columns * rows, Ink.blank),
  }
}

// The first and last columns and rows that an area touches.
data Span { left: Int, right: Int, top: Int, bottom: Int }

fn Room.span(self, area: Area) -> Span {
  Span {
    left: cells(area.left - @frame.left),
    right: cells(area.right() - @frame.left),
    top: cells(area.top - @frame.top),
    bottom: cells(area.bottom() - @frame.top),
  }
}

// Whether an area is wholly in the frame, and all its cells pass the test.
fn Room.allows(self, area: Area, passes: fn(Use) -> Bool) -> Bool {
  span = @span(area)
  if span.left < 1 or span.right >= @columns - 1 or span.top < 1 or span.bottom >= @rows - 1 {
    return false
  }

  for row in span.top..=span.bottom {
    cells_in_row = @used[row * @columns + span.left..row * @columns + span.right + 1]
    if not cells_in_row.all(cell => passes(cell)) { return false }
  }

  true
}

// Whether a label may take an area.
pub fn Room.is_free(self, area: Area) -> Bool { @allows(area, cell => cell is :empty) }

// Whether a joining line may pass through an area. `own` is the position of its town, if it has
// one.
pub fn Room.is_open(self, area: Area, own: Size? = none) -> Bool {
  @allows(area, cell => cell is :empty | :reserved or (cell is :mark(town) and own == some(town)))
}

// Whether any curve passes through an area, leaving out the one at position `own`.
pub fn Room.has_curve(self, area: Area, own: Size? = none) -> Bool {
  @count_ink(area, ink => ink is not :blank and not (own is some(index) and ink.is_only(index))) > 0
}

pub fn Room.dash_ends_in(self, area: Area) -> Int { @count_ink(area, ink => ink is :dash_end(_)) }

// How many of an area's cells have a line in them.
pub fn Room.ink_in(self, area: Area) -> Int { @count_ink(area, ink => ink is not :blank) }

fn Ink.is_only(self, own: Size) -> Bool { self == :curve(own) or self == :dash_end(own) }

// Some of the area may be outside the frame, where there are no curves.
fn Room.count_ink(self, area: Area, counts: fn(Ink) -> Bool) -> Int {
  span = @span(area)
  (left, right) = (max(span.left, 0), min(span.right + 1, @columns))
  var count = 0
  for row in max(span.top, 0)..min(span.bottom + 1, @rows) {
    count += @ink[row * @columns + left..row * @columns + right].count(ink => counts(ink))
  }

  count
}

// The area has to be in the frame.
fn Room.change(edit self, area: Area, changed: fn(Use) -> Use) {
  span = @span(area)
  for row in span.top..=span.bottom {
    for column in span.left..=span.right {
      edit cell = @used[row * @columns + column]
      cell = changed(cell)
    }
  }
}

// Keeps labels and joining lines out of an area.
pub fn Room.occupy(edit self, area: Area) { @change(area, _ => :filled) }

pub fn Room.put_mark(edit self, area: Area, town: Size) {
  @change(area, cell => if cell is :empty | :reserved { :mark(town) } else { :filled })
}

// Keeps only labels out of an area.
pub fn Room.reserve(edit self, area: Area) {
  @change(area, cell => if cell is :empty { :reserved } else { cell })
}

// Notes a place on the curve at position `own`.
pub fn Room.plot(edit self, place: (F64, F64), own: Size, is_dash_end: Bool = false) {
  edit ink = @ink[cells(place.1 - @frame.top) * @columns + cells(place.0 - @frame.left)]
  if ink is not :blank and not ink.is_only(own) {
    ink = :several
  } else if is_dash_end {
    ink = :dash_end(own)
  } else if ink is :blank {
    ink = :curve(own)
  }
}
