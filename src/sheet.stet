// A grid of cells that the map is built up on, in layers, before it goes to the screen.
import unicode
import extra/tui { Color, Frame, Style }
import ./palette

data Cell { shade: Color = palette.ground, has_text: Bool = false }
data Label { column: Int, row: Int, text: Text, style: Style }

pub type Sheet {
  pub readonly columns: Size,
  pub readonly rows: Size,
  cells: List<Cell>,
  labels: List<Label>,
}

pub fn Sheet.new(columns: Size, rows: Size) -> Sheet {
  Sheet { columns, rows, cells: List.filled(columns * rows, Cell {}), labels: [] }
}

fn Sheet.index_of(self, column: Int, row: Int) -> Size? {
  if 0 <= column < @columns and 0 <= row < @rows { row * @columns + column } else { none }
}

pub fn Sheet.has_cell(self, column: Int, row: Int) -> Bool { @index_of(column, row) is not none }

// Whether these cells are all on the sheet, with no text in them.
pub fn Sheet.has_room(self, column: Int, row: Int, width: Size) -> Bool {
  for offset in 0..width {
    index = @index_of(column + offset, row) else return false
    if @cells[index].has_text { return false }
  }

  true
}

// Text covers whatever was written before it. With no background, it takes that of its cells.
pub fn Sheet.write(edit self, column: Int, row: Int, text: Str, style: Style) {
  for offset in 0..tui.display_width(text) {
    if @index_of(column + offset, row) is some(index) { @cells[index].has_text = true }
  }

  @labels.push(Label { column, row, text, style })
}

pub fn Sheet.paint(self, edit frame: Frame) {
  for index, cell in @cells {
    frame.put(index % @columns, index / @columns, " ", Style { background: cell.shade })
  }

  for label in @labels {
    var column = label.column
    for letter in unicode.graphemes(label.text) {
      if @index_of(column, label.row) is some(index) {
        var style = label.style
        if style.background is :usual { style.background = @cells[index].shade }
        frame.put(column, label.row, letter, style)
      }

      column += tui.display_width(letter)
    }
  }
}
