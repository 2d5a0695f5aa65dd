// What the screen shows, and what each key does.
import extra/term_ui as ui
import ./towns { Town }

pub fn show(towns: [Town]) {
  ui.scroll_list("towns", towns.size, index => {
    ui.label("{towns[index].name} {towns[index].report.label()}")
  })

  if ui.is_pressed(:char('q'), help: "quit") { ui.quit() }
  ui.key_help()
}
