// The page that explains the keys and the marks.
import extra/term_ui as ui
import ./desk { Desk }
import ./palette { mark }

const entries: List<(Text, Text)> = [
  ("arrows, hjkl", "Move the cursor, or the point that's held. With Shift, take a stride."),
  ("+ - f", "Zoom in, zoom out, and fit everything. Zoom in for finer steps."),
  ("d", "Draw a curve: Space places a point, < and > set the grade, and Enter closes it."),
  ("Space", "Pick up the nearest point. Space drops it, and Esc puts it back."),
  ("a x", "Add a point to the selected curve, or remove the one under the cursor."),
  (". ,", "Go to the selected curve's next or previous point."),
  ("Tab, Shift-Tab", "Select the next or previous curve."),
  ("< > X", "Make the selected curve weaker or stronger, or remove it."),
  ("e t", "Go to the next town that disagrees, or list all the towns."),
  ("w W", "Widen or narrow the distance within which a report is evidence."),
  ("r o", "Compare and make rival interpretations, or trace one over the map."),
  ("p", "Publish this interpretation beside the study: an SVG figure, and GeoJSON for a GIS."),
  ("s", "Set a town's report aside in this interpretation, or take it back. Also in the list."),
  ("j k", "In either list, move down or up, as the arrows do."),
  ("u U", "Undo and redo. Every change is saved as you make it."),
  ("mouse", "Click to place a point, drag to move one, and scroll to zoom."),
  ("", ""),
  (mark(:agrees), "The report agrees: some grade in its range is in the town's band."),
  (
    "{mark(:stronger)} {mark(:weaker)}",
    "The report is stronger, or weaker, than every grade in the band.",
  ),
  (mark(:no_report), "No report survives. The town is not judged, and is no evidence."),
  (mark(:set_aside), "The report is set aside. It is not judged, and is no evidence."),
  ("[VII]", "The grade of the curve that it's on."),
  ("⠤⠤ ⠤⠤ ⠤⠤", "This stretch of the curve has no evidence near it."),
]

pub fn show(edit state: Desk) {
  ui.scroll(
    "help",
    () => for (keys, meaning) in entries {
      ui.row(gap: 1, () => {
        ui.label(keys, style: palette.strong, align: :right, width: :fixed(14))
        ui.text(meaning, width: :fill)
      })
    },
  )

  if ui.is_pressed(:escape, help: "map") or ui.is_pressed(:char('?')) { state.page = :map }
}
