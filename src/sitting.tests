// A desk on a screen with no terminal, for tests of the keys.
import extra/term_ui as ui
import extra/tui
import ./curves { Curve }
import ./desk { Desk }
import ./plane { Point }
import ./samples
import ./shapes { contours_of, town }
import ./study { Interpretation, Study }
import ./towns { Town }
import ./view

pub const escape = "\x1b"

// From the middle, these keys place four points around Norcia and Posta, and come back.
pub const small_ring = "L hhhhhhK HJ LJ K"
pub const large_ring = "LLL HHHKKK HHHJJJ LLLJJJ KKK"

pub data Sitting { state: Desk, session: ui.Session }

// The cursor starts on Norcia, in the middle.
pub fn Sitting.new(curves: [Curve] = [], size: (Int, Int) = (130, 30)) -> Sitting {
  middle = [town("Norcia", "IX-X", 0), town("Posta", "V", 3, -4), town("Sellano", "?", -9, 4)]
  Sitting.among(middle, curves, size)
}

// Two more towns mark the map's corners. At the usual size, a cell is then 1.6 wide and 3.2 tall.
pub fn Sitting.among(
  middle: [Town],
  curves: [Curve] = [],
  size: (Int, Int) = (130, 30),
) -> Sitting {
  all = middle + [town("Terni", "VI-VII", -40, -40), town("Fermo", "IV", 40, 40)]
  first = Interpretation { name: "First", contours: contours_of(curves) }
  Sitting.of(Study.of(all, [first], 0), size)
}

// The sample's "One shock" alone, with some more rows in its file of towns.
pub fn Sitting.sample(more_towns: Str = "") -> Sitting {
  whole = samples.study(more_towns)
  Sitting.of(Study.of(whole.towns.value, [whole.current()], 0), (120, 40))
}

pub fn Sitting.of(take opened: Study, size: (Int, Int)) -> Sitting {
  var sitting = Sitting { state: Desk(opened), session: ui.Session.new(size) }
  _ = sitting.screen()
  sitting
}

pub fn Sitting.screen(edit self) -> Text {
  frame =
    @session.render((edit provider) => with ui.View = edit provider { view.show(edit @state) })
  frame.text()
}

// Types the keys, and returns what the screen then shows.
pub fn Sitting.press(edit self, keys: Str) -> Text {
  @session.send_keys(keys)
  @screen()
}

pub fn Sitting.grades(self) -> List<Int> { @state.contours().curves.map(curve => Int(curve.grade)) }

// The screen without the panel, which has marks of its own.
pub fn Sitting.map_text(edit self) -> Text {
  columns = @state.viewport.columns
  @screen().lines().map(line => tui.truncate(line, columns)).join("\n")
}

// Uses the mouse at the cell of a place, and returns what the screen then shows.
pub fn Sitting.point(edit self, act: tui.MouseAction, place: Point) -> Text {
  (column, row) = @state.viewport.cell_of(place)
  @session.send_event(:mouse(tui.MouseEvent { act, column, row, mods: :plain }))
  @screen()
}
