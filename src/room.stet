// What's already on each part of the figure's map. It's a grid, so that finding room for a label
// takes no longer among thousands of towns.
import ./svg { Area }

// An area takes every cell that it touches, so two that are closer than two cells may collide.
pub const cell_mm = 0.25

// What passes through a cell. `other` is several curves, or the end of a dashed stretch.
type Ink = blank | curve(Size) | other

pub type Room { frame: Area, columns: Size, rows: Size, taken: List<Bool>, ink: List<Ink> }

fn cells(length: F64) -> Int {
  (length / cell_mm).floor().to_int() else panic("a page is finite")
}

pub fn Room.new(frame: Area) -> Room {
  (columns, rows) = (cells(frame.width), cells(frame.height))
  Room {
    frame,
    columns,
    rows,
    taken: List.filled(columns * rows, false),
    ink: List.filled(columns * rows, Ink.blank),
  }
}

// The first and last columns and rows that an area touches.
data Span { left: Int, right: Int, top: Int, bottom: Int }

fn Room.span(self, area: Area) -> Span {
  Span {
    left: cells(area.left - @frame.left),
    right: cells(area.right() - @frame.left),
    top: cells(area.top - @frame.top),
    bottom: cells(area.bottom() - @frame.top),
  }
}

// Whether an area is wholly in the frame, and nothing has taken any of it.
pub fn Room.is_free(self, area: Area) -> Bool {
  span = @span(area)
  if span.left < 1 or span.right >= @columns - 1 or span.top < 1 or span.bottom >= @rows - 1 {
    return false
  }

  for row in span.top..=span.bottom {
    if @taken[row * @columns + span.left..row * @columns + span.right + 1].has(true) {
      return false
    }
  }

  true
}

// How many cells of a free area have a line in them, leaving out the curve at position `own`.
pub fn Room.ink_in(self, area: Area, own: Size? = none) -> Int {
  span = @span(area)
  var count = 0
  for row in span.top..=span.bottom {
    for ink in @ink[row * @columns + span.left..row * @columns + span.right + 1] {
      if ink is :other or (ink is :curve(index) and own != some(index)) { count += 1 }
    }
  }

  count
}

// The area has to be in the frame.
pub fn Room.occupy(edit self, area: Area) {
  span = @span(area)
  for row in span.top..=span.bottom {
    for column in span.left..=span.right { @taken[row * @columns + column] = true }
  }
}

// Notes a place on the curve at position `own`, or with none a place that no grade should hide.
pub fn Room.plot(edit self, place: (F64, F64), own: Size?) {
  edit ink = @ink[cells(place.1 - @frame.top) * @columns + cells(place.0 - @frame.left)]
  ink = if own is some(index) and (ink is :blank or ink == :curve(index)) {
    :curve(index)
  } else {
    :other
  }
}
