// The panel beside the map: the curves, and what the selected one contradicts.
import extra/term_ui as ui
import extra/tui { Run }
import ./contours { Contours }
import ./desk { Desk }
import ./earth
import ./findings { CurveFinding, Findings }
import ./palette { mark }

pub const width = 30

// The widths of the first two columns in a table of curves.
pub data Widths { chip: Int = 7, area: Int = 12 }

// Makes room for these curves' names and areas.
pub fn Widths.fit(edit self, drawn: Contours, found: Findings) {
  for index, curve in found.curves {
    @chip = max(@chip, drawn.name_of(index).size + 2)
    @area = max(@area, earth.area_label(curve.area_km2).char_count())
  }
}

pub fn Widths.heading(self) -> Text { " curve".pad_end(@chip) + "area".pad_start(@area) }

pub fn curve_chip(drawn: Contours, index: Size, widths: Widths) -> Run {
  Run {
    text: " {drawn.name_of(index)} ".pad_end(widths.chip),
    style: palette.chip(drawn.curves[index].grade),
  }
}

pub fn tally(found: Findings) -> Text {
  "{found.count(:agrees)} agree, {found.disagreeing()} disagree"
}

// Returns none if nothing is set aside.
pub fn set_aside_tally(found: Findings) -> Text? {
  count = found.count(:set_aside)
  if count > 0 { "{count} set aside" } else { none }
}

fn curve_row(state: Desk, index: Size, widths: Widths) {
  found = state.study.current_findings().curves[index]
  is_selected = state.selected == some(index)
  figures =
    earth.area_label(found.area_km2).pad_start(widths.area) + "{found.exceptions.size}".pad_start(5)
  ui.styled_text(
    [
      Run { text: if is_selected { "▸" } else { " " } },
      curve_chip(state.contours(), index, widths),
      Run { text: figures, style: tui.Style { bold: is_selected } },
    ],
    wraps: false,
  )
}

// With many curves, this shows those around the selected one.
fn curve_rows(state: Desk, selected: Size, max_rows: Size) {
  order = state.contours().weakest_first()
  position = order.find(selected) else panic("the selected curve is drawn")
  first = (position - max_rows / 2).clamp(0, max(order.size - max_rows, 0))
  var widths = Widths {}
  widths.fit(state.contours(), state.study.current_findings())
  widths.area = max(widths.area, 21 - widths.chip)  // The areas take any room that's left.
  ui.label(" {widths.heading()}   {mark(:stronger)}{mark(:weaker)}", style: palette.muted)
  for index in order[first..].first_items(max_rows) { curve_row(state, index, widths) }
}

fn exception_rows(state: Desk, found: CurveFinding, max_rows: Int) {
  count = found.exceptions.size
  ui.label("Contradicts {count.with_noun("report", "reports")}", style: palette.strong)
  shown = if count <= max_rows { count } else { max(max_rows - 1, 0) }
  for index in found.exceptions.first_items(shown) {
    (town, verdict) =
      (state.study.towns[index], state.study.current_findings().towns[index].verdict)
    ui.row(gap: 1, () => {
      ui.label(mark(verdict), style: palette.town_style(verdict))
      ui.label(town.name, width: :fill)
      ui.label(town.report.label())
    })
  }

  if shown < count { ui.label("and {count - shown} more", style: palette.muted) }
}

fn curve_details(state: Desk, index: Size) {
  found = state.study.current_findings().curves[index]
  ui.label("Center {earth.place_label(found.center)}")
  ui.label("{found.percent_unsupported}%: no evidence in {state.study.current().reach} km")
  ui.with_size((_, rows) => exception_rows(state, found, rows - 1))
}

fn open_interpretation(state: Desk) {
  found = state.study.current_findings()
  set_aside = set_aside_tally(found)
  ui.with_size((_, rows) => ui.column(height: :fill, () => {
    ui.label(state.study.current().name, style: palette.strong)
    ui.label(tally(found))
    ui.label("{found.count(:no_report)} with no report", style: palette.muted)
    if set_aside is some(text) { ui.label(text) }
    ui.separator()
    if state.selected is some(index) {
      curve_rows(state, index, max(rows / 3, 1))
      ui.separator()
      curve_details(state, index)
    } else {
      ui.text(
        "No curves yet. Press d, and place points with Space around the towns that were shaken at least so hard."
      )
      ui.spacer()
    }

    ui.label("{mark(:agrees)} agrees    {mark(:no_report)} no report", style: palette.muted)
    ui.label("{mark(:stronger)} stronger  {mark(:weaker)} weaker", style: palette.muted)
    if set_aside is not none {
      ui.label("{mark(:set_aside)} set aside", style: palette.muted)
    }
  }))
}

pub fn show_warning(warning: Text?) {
  if warning is some(text) { ui.text(text, style: palette.warning) }
}

pub fn show(state: Desk, warning: Text?) {
  ui.column(width: :fixed(width), height: :fill, padding: (1, 0), () => {
    show_warning(warning)
    open_interpretation(state)
  })
}
