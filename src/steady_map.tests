// The map has to stay where it is, whatever comes and goes around it.
import extra/tui
import server/scenarios { HostProcess, start_command, wait }
import ./main
import ./sitting { escape }

const sample_towns: [u8] = embed "../sample/towns.csv"
const sample_study: [u8] = embed "../sample/study.json"
const sample: [(Str, [u8])] = [("towns.csv", sample_towns), ("study.json", sample_study)]

data Window { desk: HostProcess, columns: Int, rows: Int }

fn Window.new(columns: Int, rows: Int) -> Window {
  desk = start_command("towns.csv study.json", has_terminal: true)
  desk.resize(columns, rows)
  wait(1s)
  Window { desk, columns, rows }
}

fn Window.press(self, keys: Str) {
  @desk.type_text(keys)
  wait(3s)
}

fn Window.screen(self) -> Text {
  var pane = tui.Pane.new(@columns, @rows, 0)
  _ = pane.push(@desk.terminal_output().bytes)
  pane.frame(0).text()
}

// The column and the row where a text first appears.
fn Window.cell_of(self, text: Str) -> (Int, Int) {
  (before, some(_)) = @screen().cut_text(text) else panic("{text} isn't shown")
  ((before.cut_last('\n').1 else before).char_count(), before.count("\n"))
}

test "Borgorose stays in its cell as she picks up a point and starts a draft" with scenarios {
  scenarios.run(main.main, autostart: false, files: sample, () => {
    window = Window(each(60, 76), 24)
    cell = window.cell_of("Borgorose")
    for key in [".", " ", escape, "d", escape] {
      window.press(key)
      expect window.cell_of("Borgorose") == cell
    }
  })
}
