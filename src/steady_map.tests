// The map has to stay where it is, whatever comes and goes around it.
import server/scenarios { set_disk_fault, wait, write_file }
import ./main
import ./samples
import ./shapes { circle, town }
import ./sitting { Sitting, escape }
import ./towns { Town }
import ./window { Window }

// The column and the row where a text first appears.
fn Window.cell_of(self, text: Str) -> (Int, Int) {
  (before, some(_)) = @screen().cut_text(text) else panic("{text} isn't shown")
  ((before.cut_last('\n').1 else before).char_count(), before.count("\n"))
}

test "Borgorose stays in its cell as she picks up a point and starts a draft" with scenarios {
  scenarios.run(main.main, autostart: false, files: samples.files, () => {
    desk = Window.open(size: (each(60, 76), 24))
    cell = desk.cell_of("Borgorose")
    for key in [".", " ", escape, "d", escape] {
      desk.press(key, pause: 3s)
      expect desk.cell_of("Borgorose") == cell
    }
  })
}

// The panel takes 30 columns, so these are the sizes that have a map.
type Columns = Int where 31 <= it <= 130
type Rows = Int where 6 <= it <= 40

// These drop a point, put one back, have a draft refused, and come back from another page.
const tour: [Str; 9] = [" ", " ", " ", escape, "d", " ", "\r", escape, "r\r"]

// No mode moves the map, and each still shows all of its keys.
fn check_modes(columns: Int, rows: Int, zooms: Bool) {
  // Picking up the first point puts the cursor on this town.
  long_winded = Town { ..town("Norcia", "IX", 1), source: "Minutes,\nand a letter" }
  var seat = Sitting.among([long_winded], [circle(6, 1)], (columns, rows))
  if zooms { _ = seat.press("+") }
  before = seat.state.viewport
  for key in tour {
    screen = seat.press(key)
    expect seat.state.viewport == before
    last_word = match seat.state.mode {
      :browsing => "quit"
      :drawing(_) => "cancel"
      :dragging(_) => "back"
    }

    expect screen.trim_end().ends_with(last_word)
  }
}

test "no mode moves the map, at each width where the keys may wrap" {
  check_modes(each(31..=80), 10, false)
}

test "no mode moves the map, at any size or zoom" (columns: Columns, rows: Rows, zooms: Bool) {
  check_modes(columns, rows, zooms)
}

// All that's left of the panel.
fn Window.map_cells(self) -> List<List<Char>> {
  var cells = List<List<Char>>()
  for line in @screen().lines() {
    cells.push(copy line.pad_end(@columns).char_list()[..@columns - 30])
  }

  cells
}

test "no message about saving moves or hides the map, as it comes or goes" (
  columns: Columns,
  rows: Rows,
) with scenarios {
  scenarios.run(main.main, autostart: false, files: samples.files, () => {
    desk = Window.open(size: (columns, rows))
    before = desk.map_cells()

    // A new name is a change that doesn't show on the map.
    set_disk_fault(:full)
    desk.press("rnA\r\r", pause: 3s)
    expect desk.shows("Not saved") and desk.map_cells() == before

    set_disk_fault(:ok)
    wait(3s)
    expect not desk.shows("Not saved") and desk.map_cells() == before

    write_file("study.json", "mine")
    desk.press("rnB\r\r", pause: 3s)
    expect desk.map_cells() == before
    if rows >= 8 { expect desk.shows("study.json.unsaved-1") }
  })
}

test "each of the sample's curves carries its grade, even on a small screen" with scenarios {
  scenarios.run(main.main, autostart: false, files: samples.files, () => {
    (columns, rows) = each((80, 24), (120, 40))
    screen = Window.open(size: (columns, rows)).screen()
    for grade in ["VI", "VII", "VIII", "IX"] { expect screen.count("[{grade}]") == 1 }
  })
}
