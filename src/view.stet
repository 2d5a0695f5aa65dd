// The main screen, and what each key does there.
import extra/term_ui as ui
import extra/tui { Key, MouseEvent, Run }
import ./curves { CurveGrade }
import ./desk { Desk, Scroll }
import ./earth
import ./grades
import ./help_page
import ./map
import ./palette
import ./panel
import ./rivals_page
import ./towns_page
import ./verdicts

// Each direction has an arrow and a letter. With Shift, either takes a stride.
data Direction { arrow: Key, letter: Char, capital: Char, right: Int, down: Int }

const directions = [
  Direction { arrow: :left, letter: 'h', capital: 'H', right: -1, down: 0 },
  Direction { arrow: :down, letter: 'j', capital: 'J', right: 0, down: 1 },
  Direction { arrow: :up, letter: 'k', capital: 'K', right: 0, down: -1 },
  Direction { arrow: :right, letter: 'l', capital: 'L', right: 1, down: 0 },
]

// A cell is twice as tall as it's wide, so a stride is as long either way.
const stride_columns = 6
const stride_rows = 3

// `warning` says why her changes aren't reaching the study's file, if they aren't.
pub fn show(edit state: Desk, warning: Text? = none) {
  ui.intercept_keys(event => {
    if event is :key(_, _) { state.notice.clear() }
    false
  })

  // The map's page places the warning and the keys itself, so that they never move the map.
  is_map = state.page is :map
  if not is_map { panel.show_warning(warning) }
  match state.page {
    :map => ui.with_size((columns, _) => map_page(edit state, warning, columns))
    :rivals(scroll) => rivals_page.show(edit state, scroll)
    :towns(row) => towns_page.show(edit state, row)
    :help => help_page.show(edit state)
  }

  if state.mode is :browsing and ui.is_pressed(:char('q'), help: "quit") { ui.quit() }
  if not is_map { ui.key_help() }
}

// Whether she has just pressed the key that publishes, which the caller has to act on.
pub fn asks_to_publish(state: Desk) -> Bool { state.page is :map and ui.is_pressed(:char('p')) }

pub fn fits_status_line(state: Desk, notice: Str) -> Bool {
  tui.display_width(notice) <= state.viewport.columns + panel.width
}

// The rows that the longest mode's keys wrap to, on a screen of this width.
table key_rows(columns: Size) -> Size {
  0..=38  => 3
  39..=76 => 2
  else    => 1
}

// What's below the map has a fixed height, or the map would move whenever that changed.
fn map_page(edit state: Desk, warning: Text?, screen_columns: Size) {
  ui.row(height: :fill, () => {
    ui.with_size((columns, rows) => {
      state.resize(columns, rows)
      ui.canvas((edit frame) => map.draw(edit frame, state))
      ui.on_event(event => event is :mouse(mouse) and use_mouse(edit state, mouse))
    })

    panel.show(state, warning)
  })

  status_line(state)
  ui.column(height: :fixed(key_rows(screen_columns)), () => ui.key_help())
  movement_keys(edit state)
  if ui.is_pressed(:char('s')) { state.toggle_set_aside_at_cursor() }
  match state.mode {
    :browsing => browsing_keys(edit state)
    :drawing(_) => drawing_keys(edit state)
    :dragging(_) => dragging_keys(edit state)
  }
}

// Returns whether the map has a use for this event.
fn use_mouse(edit state: Desk, mouse: MouseEvent) -> Bool {
  // The button comes up at once after a click, before she could read why that was refused.
  if mouse.act is not :release(_) { state.notice.clear() }
  match mouse.act {
    :press(:left) => state.click(mouse.column, mouse.row)
    :drag(:left) => state.drag_to(mouse.column, mouse.row)
    :release(_) => if state.mode is :dragging(_) { state.drop_point() }
    :scroll_up => state.zoom(true)
    :scroll_down => state.zoom(false)
    else => return false
  }

  true
}

fn browsing_keys(edit state: Desk) {
  if ui.is_pressed(:char('d'), help: "draw") { state.start_curve() }
  if ui.is_pressed(:char(' '), help: "drag") or ui.is_pressed(:enter) { state.pick_up() }
  if ui.is_pressed(:char('a'), help: "add point") { state.add_point() }
  if ui.is_pressed(:char('x')) { state.remove_point() }
  if ui.is_pressed(:char('.')) { state.visit_point(1) }
  if ui.is_pressed(:char(',')) { state.visit_point(-1) }
  if ui.is_pressed(:tab) { state.select_next(1) }
  if ui.is_pressed(:tab, mods: :shift) { state.select_next(-1) }
  if ui.is_pressed(:char('<')) { state.regrade(-1) }
  if ui.is_pressed(:char('>')) { state.regrade(1) }
  if ui.is_pressed(:char('X')) { state.remove_curve() }
  if ui.is_pressed(:char('u'), help: "undo") { state.undo() }
  if ui.is_pressed(:char('U')) { state.redo() }
  if ui.is_pressed(:char('w')) { state.widen_reach(1) }
  if ui.is_pressed(:char('W')) { state.widen_reach(-1) }
  if ui.is_pressed(:char('o')) { state.trace_next() }
  if ui.is_pressed(:char('e')) { state.visit_exception() }
  if ui.is_pressed(:char('t'), help: "towns") { state.page = :towns(0) }
  if ui.is_pressed(:char('r'), help: "rivals") { state.page = :rivals(Scroll {}) }
  if ui.is_pressed(:char('?'), help: "help") { state.page = :help }
}

fn drawing_keys(edit state: Desk) {
  if ui.is_pressed(:char(' '), help: "point") { state.place_point() }
  if ui.is_pressed(:enter, help: "close") { state.close_curve() }
  if ui.is_pressed(:char('<'), help: "weaker") { state.regrade(-1) }
  if ui.is_pressed(:char('>'), help: "stronger") { state.regrade(1) }
  if ui.is_pressed(:backspace, help: "back") { state.take_back_point() }
  if ui.is_pressed(:escape, help: "cancel") { state.cancel() }
}

fn dragging_keys(edit state: Desk) {
  if ui.is_pressed(:char(' '), help: "drop") or ui.is_pressed(:enter) { state.drop_point() }
  if ui.is_pressed(:char('x'), help: "remove the point") { state.remove_point() }
  if ui.is_pressed(:escape, help: "put it back") { state.cancel() }
}

fn mode_label(activity: Str, grade: CurveGrade) {
  ui.label(" {activity} {grades.roman(grade)} ", style: palette.chip(grade))
}

fn status_line(state: Desk) {
  ui.row(height: :fixed(1), gap: 1, () => {
    match state.mode {
      :browsing => {}
      :drawing(draft) => mode_label("Drawing", draft.grade)
      :dragging(grip) => mode_label("Dragging", state.contours().curves[grip.curve].grade)
    }

    if state.notice.is_empty() {
      cursor_line(state)
    } else {
      ui.label(state.notice, style: palette.warning, width: :fill)
    }
  })
}

fn movement_keys(edit state: Desk) {
  for way in directions {
    if ui.is_pressed(way.arrow) or ui.is_pressed(:char(way.letter)) {
      state.move_by(way.right, way.down)
    }

    if ui.is_pressed(way.arrow, mods: :shift) or ui.is_pressed(:char(way.capital)) {
      state.move_by(way.right * stride_columns, way.down * stride_rows)
    }
  }

  if ui.is_pressed(:char('+')) or ui.is_pressed(:char('=')) { state.zoom(true) }
  if ui.is_pressed(:char('-')) { state.zoom(false) }
  if ui.is_pressed(:char('f')) { state.fit() }
}

// Describes the town under the cursor, or else the place.
fn cursor_line(state: Desk) {
  index = state.town_at_cursor() else {
    band = verdicts.band_at(state.contours(), state.cursor)
    return ui.label("{earth.place_label(state.cursor)} · band {band.label()}", width: :fill)
  }

  (town, found) = (state.study.towns[index], state.study.current_findings().towns[index])
  verdict = "band {found.band.label()}: {palette.meaning(found.verdict)}"
  ui.styled_text(
    runs: [
      Run { text: "{town.name} {town.report.label()}", style: palette.strong },
      Run { text: " · {verdict}  " },
      Run { text: town.source, style: palette.muted },
    ],
    wraps: false,
    width: :fill,
  )
}
