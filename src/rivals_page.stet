// The page that sets the interpretations one above another, with their figures.
import extra/term_ui as ui
import extra/tui { MouseEvent, Run, Style }
import ./desk { Desk, Scroll }
import ./earth
import ./palette
import ./panel { Widths }
import ./study { Study }

const wheel_rows = 3

// The page scrolls by rows, since one interpretation can be taller than the screen.
data Row { rival: Size, content: Content }
type Content = title | curve(Size) | gap

fn all_rows(shown: Study) -> List<Row> {
  var rows = List<Row>()
  for rival, listed in shown.rivals {
    if rival > 0 { rows.push(Row { rival: rival - 1, content: :gap }) }
    rows.push(Row { rival, content: :title })
    for curve in listed.contours.weakest_first() {
      rows.push(Row { rival, content: :curve(curve) })
    }
  }

  rows
}

fn curve_row(shown: Study, rival: Size, curve: Size, widths: Widths) {
  found = shown.findings[rival].curves[curve]
  area = earth.area_label(found.area_km2).pad_start(widths.area)
  dashed = "{found.percent_unsupported}%".pad_start(6)
  names = found.exceptions.map(index => shown.towns[index].name).join(", ")
  ui.styled_text(
    [
      Run { text: "  " },
      panel.curve_chip(shown.rivals[rival].contours, curve, widths),
      Run { text: "{area}  {earth.place_label(found.center).pad_end(16)}{dashed}  " },
      Run { text: if names.is_empty() { "none" } else { "{found.exceptions.size}: {names}" } },
    ],
    wraps: false,
  )
}

fn title_row(shown: Study, index: Size) {
  rival = shown.rivals[index]
  mark = if index == shown.open { "▸" } else { " " }
  var counts = panel.tally(shown.findings[index])
  if panel.set_aside_tally(shown.findings[index]) is some(tally) { counts.add(", {tally}") }
  summary = "{counts} · evidence within {rival.reach} km"
  ui.label("{mark} {rival.name} · {summary}", style: palette.strong)
}

fn show_row(shown: Study, row: Row, widths: Widths) {
  style = if row.rival == shown.open { ui.theme().selection } else { Style {} }
  ui.column(height: :fixed(1), style: style, () => match row.content {
    :title => title_row(shown, row.rival)
    :curve(curve) => curve_row(shown, row.rival, curve, widths)
    :gap => {}
  })
}

// The first row to show, on a page with room for `height`.
fn top_row(state: Desk, rows: [Row], scroll: Scroll, height: Size) -> Size {
  var top: Int = scroll.top
  if scroll.scrolled_at != some(state.revision) {
    title = rows.find_where(row => row.rival == state.study.open) else panic("each has a title")
    top = min(max(top, title + 1 + state.contours().curves.size - height), title)
  }

  top.clamp(0, max(rows.size - height, 0))
}

fn scroll_to(edit state: Desk, top: Int) {
  state.page = :rivals(Scroll { top: max(top, 0), scrolled_at: state.revision })
}

// Opens an interpretation and shows it, even if it was open already.
fn go_to(edit state: Desk, rival: Int, top: Size) {
  state.open_rival(rival.clamp(0, state.study.rivals.size - 1))
  state.page = :rivals(Scroll { top })
}

// Returns whether the list has a use for this event.
fn use_mouse(edit state: Desk, mouse: MouseEvent, visible: [Row], top: Size) -> Bool {
  match mouse.act {
    :press(:left) => if visible.get(mouse.row) is some(row) { go_to(edit state, row.rival, top) }
    :scroll_up => scroll_to(edit state, top - wheel_rows)
    :scroll_down => scroll_to(edit state, top + wheel_rows)
    else => return false
  }

  true
}

fn list_keys(edit state: Desk, top: Size, height: Size) {
  if ui.is_pressed(:up) or ui.is_pressed(:char('k')) {
    go_to(edit state, state.study.open - 1, top)
  }

  if ui.is_pressed(:down) or ui.is_pressed(:char('j')) {
    go_to(edit state, state.study.open + 1, top)
  }

  if ui.is_pressed(:home) { go_to(edit state, 0, top) }
  if ui.is_pressed(:end) { go_to(edit state, state.study.rivals.size - 1, top) }
  if ui.is_pressed(:page_up) { scroll_to(edit state, top - height) }
  if ui.is_pressed(:page_down) { scroll_to(edit state, top + height) }
}

// The rows that fit in `height`, and the status line below them.
fn list(edit state: Desk, scroll: Scroll, widths: Widths, height: Size) {
  rows = all_rows(state.study)
  top = top_row(state, rows, scroll, height)
  visible = rows[top..].first_items(height)
  state.page = :rivals(Scroll { ..scroll, top })
  ui.column(height: :fill, () => {
    for row in visible { show_row(state.study, row, widths) }
    ui.on_event(event => event is :mouse(mouse) and use_mouse(edit state, mouse, visible, top))
  })

  if state.notice.is_empty() and visible.size < rows.size {
    ui.label("Page Up and Page Down scroll · rows {top + 1} to {top + visible.size} of {rows.size}")
  } else {
    ui.label(state.notice, style: palette.warning)
  }

  list_keys(edit state, top, height)
}

fn name_dialog(edit state: Desk) {
  ui.dialog("name", "Name of this interpretation", () => {
    if edit state.typed_name is some(typed) {
      if ui.text_input("name", edit typed, placeholder: state.study.current().name) {
        state.rename()
      }
    }

    if ui.is_pressed(:escape, help: "keep the old name") { state.typed_name = none }
    ui.key_help()
  })
}

pub fn show(edit state: Desk, scroll: Scroll) {
  var widths = Widths {}
  for index, rival in state.study.rivals { widths.fit(rival.contours, state.study.findings[index]) }
  ui.label("  {widths.heading()}  center          dashed  exceptions", style: palette.muted)
  ui.with_size((_, rows) => list(edit state, scroll, widths, max(rows - 1, 0)))

  if ui.is_pressed(:enter, help: "map") or ui.is_pressed(:escape) or ui.is_pressed(:char('r')) {
    state.page = :map
  }

  if ui.is_pressed(:char('c'), help: "copy") { state.add_rival(true) }
  if ui.is_pressed(:char('b'), help: "blank") { state.add_rival(false) }
  if ui.is_pressed(:char('n'), help: "name") { state.typed_name = "" }
  if ui.is_pressed(:char('X'), help: "remove") { state.remove_rival() }
  if ui.is_pressed(:char('u'), help: "undo") { state.undo() }
  if ui.is_pressed(:char('U')) { state.redo() }
  if state.typed_name is not none { name_dialog(edit state) }
}
