// The page that sets the interpretations one above another, with their figures.
import extra/term_ui as ui
import extra/tui { Run }
import ./desk { Desk }
import ./earth
import ./palette
import ./panel
import ./study { Study }

fn curve_row(shown: Study, rival: Size, curve: Size) {
  found = shown.findings[rival].curves[curve]
  area = panel.area_label(found.area_km2).pad_start(12)
  dashed = "{found.percent_unsupported}%".pad_start(6)
  names = found.exceptions.map(index => shown.towns[index].name).join(", ")
  ui.styled_text(
    [
      Run { text: "  " },
      panel.curve_chip(shown.rivals[rival].contours, curve),
      Run { text: "{area}  {earth.place_label(found.center).pad_end(16)}{dashed}  " },
      Run { text: if names.is_empty() { "none" } else { "{found.exceptions.size}: {names}" } },
    ],
    wraps: false,
  )
}

fn rival_rows(shown: Study, index: Size) {
  rival = shown.rivals[index]
  mark = if index == shown.open { "▸" } else { " " }
  summary = "{panel.tally(shown.findings[index])} · evidence within {rival.reach} km"
  ui.label("{mark} {rival.name} · {summary}", style: palette.strong)
  for curve in rival.contours.weakest_first() { curve_row(shown, index, curve) }
  ui.label("")
}

fn name_dialog(edit state: Desk) {
  ui.dialog("name", "Name of this interpretation", () => {
    if edit state.typed_name is some(typed) {
      if ui.text_input("name", edit typed, placeholder: state.study.current().name) {
        state.rename()
      }
    }

    if ui.is_pressed(:escape, help: "keep the old name") { state.typed_name = none }
    ui.key_help()
  })
}

pub fn show(edit state: Desk) {
  ui.label("   curve         area  center          dashed  exceptions", style: palette.muted)
  count = state.study.rivals.size
  state.open_rival(
    ui.list("rivals", count, state.study.open, index => rival_rows(state.study, index))
  )
  ui.label(state.notice, style: palette.warning)

  if ui.is_pressed(:enter, help: "map") or ui.is_pressed(:escape) or ui.is_pressed(:char('r')) {
    state.page = :map
  }

  if ui.is_pressed(:char('c'), help: "copy") { state.add_rival(true) }
  if ui.is_pressed(:char('b'), help: "blank") { state.add_rival(false) }
  if ui.is_pressed(:char('n'), help: "name") { state.typed_name = "" }
  if ui.is_pressed(:char('X'), help: "remove") { state.remove_rival() }
  if ui.is_pressed(:char('u'), help: "undo") { state.undo() }
  if ui.is_pressed(:char('U')) { state.redo() }
  if state.typed_name is not none { name_dialog(edit state) }
}
