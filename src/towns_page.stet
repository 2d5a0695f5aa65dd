// The page that lists every report, with the curves that contradict it.
import extra/term_ui as ui
import ./desk { Desk }
import ./palette
import ./study { Study }

const columns = [
  ui.TableColumn { title: "Town" },
  ui.TableColumn { title: "Report", width: :fixed(9) },
  ui.TableColumn { title: "Band", width: :fixed(8) },
  ui.TableColumn { title: "Verdict", width: :fixed(21) },
  ui.TableColumn { title: "Contradicted by" },
]

// The towns that disagree come first, and otherwise they're in the order of their file.
fn listed_towns(shown: Study) -> List<Size> {
  found = shown.current_findings().towns
  List
    .filled_by(found.size, index => Size(index))
    .sorted_by(index => not found[index].verdict.disagrees)
}

fn contradicting_curves(shown: Study, town: Size) -> Text {
  drawn = shown.current().contours
  drawn.weakest_first()
    .filter(curve => shown.current_findings().curves[curve].exceptions.has(town))
    .map(curve => drawn.name_of(curve))
    .join(", ")
}

fn cell_text(shown: Study, town: Size, column: Size) -> Text {
  found = shown.current_findings().towns[town]
  match column {
    0 => shown.towns[town].name
    1 => shown.towns[town].report.label()
    2 => found.band.label()
    3 => "{palette.mark(found.verdict)} {palette.meaning(found.verdict)}"
    else => contradicting_curves(shown, town)
  }
}

// A change to the verdicts can reorder the list, so the selection follows its town.
fn select(edit state: Desk, town: Size) {
  state.page = :towns(listed_towns(state.study).find(town) else panic("every town is listed"))
}

pub fn show(edit state: Desk, row: Size) {
  listed = listed_towns(state.study)
  chosen = ui.table_list("towns", columns, listed.size, row, (at, column) => {
    ui.label(cell_text(state.study, listed[at], column))
  })

  if chosen != row { state.notice.clear() }
  state.page = :towns(chosen)
  town = listed[chosen]
  ui.column(height: :fixed(3), () => {
    ui.separator()
    if state.notice.is_empty() {
      ui.text(state.study.towns[town].source)
    } else {
      ui.text(state.notice, style: palette.warning)
    }
  })

  if ui.is_pressed(:char('k')) { state.page = :towns(max(chosen - 1, 0)) }
  if ui.is_pressed(:char('j')) { state.page = :towns(min(chosen + 1, listed.size - 1)) }
  if ui.is_pressed(:enter, help: "go to the town") { state.visit_town(town) }
  if ui.is_pressed(:char('s'), help: "set aside") {
    state.toggle_set_aside(town)
    select(edit state, town)
  }

  if ui.is_pressed(:char('u'), help: "undo") {
    state.undo()
    select(edit state, town)
  }

  if ui.is_pressed(:char('U')) {
    state.redo()
    select(edit state, town)
  }

  if ui.is_pressed(:escape, help: "map") or ui.is_pressed(:char('t')) { state.page = :map }
}
