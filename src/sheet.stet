// A grid of cells that the map is built up on, in layers, before it goes to the screen.
import unicode
import extra/tui { Color, Frame, Style }
import ./palette
import ./viewport { dots_across, dots_down }

data Cell {
  shade: Color = palette.ground,
  // The bits of a braille pattern. All of a cell's dots have the color of the last to be drawn.
  dots: u8 = 0,
  ink: Color = :usual,
  has_text: Bool = false,
}

const blank_braille = 0x2800
const dot_bits: [[u8; 2]; 4] = [[0x01, 0x08], [0x02, 0x10], [0x04, 0x20], [0x40, 0x80]]

// The length of a dash, and of the gap after it, in dots.
const dash_dots = 3.0

data Label { column: Int, row: Int, text: Text, style: Style }

// Each is a column and a row.
pub type Cells = Set<(Int, Int)>

// What has been drawn of one outline so far: each cell that has had a dot or a gap, in order, and
// its length in dots, so that the dashes carry on from one line to the next.
pub data Trail { cells: Cells = Set(), length: F64 = 0.0 }

// What a text may be written over.
pub type MayHide = nothing | lines

pub type Sheet {
  pub readonly columns: Size,
  pub readonly rows: Size,
  cells: List<Cell>,
  labels: List<Label>,
}

pub fn Sheet.new(columns: Size, rows: Size) -> Sheet {
  Sheet { columns, rows, cells: List.filled(columns * rows, Cell {}), labels: [] }
}

fn Sheet.index_of(self, column: Int, row: Int) -> Size? {
  if 0 <= column < @columns and 0 <= row < @rows { row * @columns + column } else { none }
}

pub fn Sheet.has_cell(self, column: Int, row: Int) -> Bool { @index_of(column, row) is not none }

// Whether these cells are all on the sheet, with no text in them, and no line unless that may be
// hidden.
pub fn Sheet.has_room(self, column: Int, row: Int, width: Size, may_hide: MayHide) -> Bool {
  for offset in 0..width {
    index = @index_of(column + offset, row) else return false
    if @cells[index].has_text or (@cells[index].dots != 0 and may_hide is :nothing) { return false }
  }

  true
}

// Text covers whatever was written before it. With no background, it takes that of its cells.
pub fn Sheet.write(edit self, column: Int, row: Int, text: Str, style: Style) {
  for offset in 0..tui.display_width(text) {
    if @index_of(column + offset, row) is some(index) { @cells[index].has_text = true }
  }

  @labels.push(Label { column, row, text, style })
}

// Shades the cells whose middles are inside a closed line, which is given in dots.
pub fn Sheet.fill(edit self, corners: [(F64, F64)], shade: Color) {
  for row in 0..@rows {
    y = (F64(row) + 0.5) * F64(dots_down)
    var crossings = List<Int>()
    for i in 1..corners.size {
      (a, b) = (corners[i - 1], corners[i])
      if (a.1 <= y) != (b.1 <= y) {
        x = a.0 + (b.0 - a.0) * (y - a.1) / (b.1 - a.1)
        crossings.push((x / F64(dots_across)).round().to_int_clamped(0, @columns))
      }
    }

    crossings.sort()
    for pair in crossings.chunks(2) {
      for column in pair[0]..pair[1] { @cells[row * @columns + column].shade = shade }
    }
  }
}

fn Sheet.plot(edit self, x: F64, y: F64, ink: Color, is_gap: Bool, edit trail: Trail) {
  across = x.floor().to_int(0, Size.largest()) else return
  down = y.floor().to_int(0, Size.largest()) else return
  index = @index_of(across / dots_across, down / dots_down) else return
  trail.cells.add((across / dots_across, down / dots_down))
  if is_gap { return }
  edit cell = @cells[index]
  cell.dots |= dot_bits[down % dots_down][across % dots_across]
  cell.ink = ink
}

// Draws a line between two dots, which may be far off the sheet, and adds it to its trail.
pub fn Sheet.line(
  edit self,
  from: (F64, F64),
  to: (F64, F64),
  ink: Color,
  is_dashed: Bool,
  edit trail: Trail,
) {
  (run, rise) = (to.0 - from.0, to.1 - from.1)
  length = (run * run + rise * rise).sqrt()

  // The line gets one dot for each column or row of dots that it passes, along its longer side.
  (start, end, limit) = if run.abs() >= rise.abs() {
    (from.0, to.0, @columns * dots_across)
  } else {
    (from.1, to.1, @rows * dots_down)
  }

  first = min(start, end).round().to_int_clamped(0, limit)
  last = max(start, end).round().to_int_clamped(0, limit)
  for step in first..last {
    t = (F64(step) + 0.5 - start) / (end - start)
    is_gap = is_dashed and (trail.length + t * length) % (2.0 * dash_dots) >= dash_dots
    @plot(from.0 + t * run, from.1 + t * rise, ink, is_gap, edit trail)
  }

  trail.length += length
}

// Each cell that a line passes through, even if it cuts too little off a corner to get a dot there.
pub fn Sheet.cells_along(self, corners: [(F64, F64)]) -> Cells {
  places = corners.map(((x, y)) => (x / F64(dots_across), y / F64(dots_down)))
  var cells: Cells = Set()
  for i in 1..places.size {
    (a, b) = (places[i - 1], places[i])
    (upper, lower) = if a.1 <= b.1 { (a, b) } else { (b, a) }
    slope = (lower.0 - upper.0) / (lower.1 - upper.1)
    (top, bottom) = cells_between(upper.1, lower.1, @rows)
    for row in top..bottom {
      enters = if upper.1 >= F64(row) { upper.0 } else { upper.0 + slope * (F64(row) - upper.1) }
      leaves = if lower.1 < F64(row + 1) {
        lower.0
      } else {
        upper.0 + slope * (F64(row + 1) - upper.1)
      }

      (left, right) = cells_between(min(enters, leaves), max(enters, leaves), @columns)
      for column in left..right { cells.add((column, row)) }
    }
  }

  cells
}

// The first of `count` columns or rows that a span touches, and the one after its last.
fn cells_between(low: F64, high: F64, count: Size) -> (Int, Int) {
  (low.floor().to_int_clamped(0, count), (high.floor() + 1.0).to_int_clamped(0, count))
}

// Adds the lines of another sheet, except in the cells that are `kept`. Those have to include all
// that this one has lines in.
pub fn Sheet.underlay(edit self, below: Sheet, kept: Cells) {
  require below.columns == @columns, below.rows == @rows

  for index, under in below.cells {
    if under.dots == 0 or kept.has((index % @columns, index / @columns)) { continue }
    edit cell = @cells[index]
    (cell.dots, cell.ink) = (under.dots, under.ink)
  }
}

pub fn Sheet.paint(self, edit frame: Frame) {
  for index, cell in @cells {
    pattern = Char.of(blank_braille + u32(cell.dots)) else panic("every pattern is a character")
    glyph = if cell.dots == 0 { " " } else { "{pattern}" }
    style = Style { color: cell.ink, background: cell.shade }
    frame.put(index % @columns, index / @columns, glyph, style)
  }

  for label in @labels {
    var column = label.column
    for letter in unicode.graphemes(label.text) {
      if @index_of(column, label.row) is some(index) {
        var style = label.style
        if style.background is :usual { style.background = @cells[index].shade }
        frame.put(column, label.row, letter, style)
      }

      column += tui.display_width(letter)
    }
  }
}
