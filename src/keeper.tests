// These tests run whole copies of the program on one simulated disk.
import extra/tui
import server/scenarios {
  HostProcess, becomes_true, read_file, read_file_bytes, start_command, wait, write_file,
}
import ./main
import ./towns

const towns_csv = "town,latitude,longitude,grade\nNorcia,42.8,13.1,IX\nPosta,42.5,12.7,V\n"
const triangle = "KK LLJJJJ HHHH \r"

fn start_desk() -> HostProcess { start_command("towns.csv study.json", has_terminal: true) }

fn shows(desk: HostProcess, text: Str) -> Bool {
  var pane = tui.Pane.new(80, 24, 0)
  _ = pane.push(desk.terminal_output().bytes)
  pane.frame(0).text().contains(text)
}

fn saved_grades() -> List<Int> {
  bytes = read_file_bytes("study.json") else panic("the study is missing")
  saved = study_file.decode(bytes, towns.parse(towns_csv))
  saved.current().contours.curves.map(curve => Int(curve.grade))
}

test "of two desks that change one file at once, one saves and the other is told" with scenarios {
  scenarios.run(main.main, autostart: false, files: [("towns.csv", towns_csv)], () => {
    first = start_desk()
    wait(1s)
    second = start_desk()
    wait(1s)
    first.type_text("d{triangle}")
    second.type_text("d>{triangle}")
    wait(5s)

    (winner, loser) = if saved_grades() == [6] { (first, second) } else { (second, first) }
    kept = saved_grades()
    expect kept.size == 1 and shows(loser, "another program has changed the file")
    for desk in [winner, loser] { desk.type_text("q") }
    expect winner.wait_for_exit(5s) == 0 and loser.wait_for_exit(5s) == 1
    expect saved_grades() == kept and loser.stdout().contains("area_km2")
  })
}

test "a crash or a bad disk leaves the study as it was before the change, or after" with scenarios {
  scenarios.run(main.main, autostart: false, files: [("towns.csv", towns_csv)], () => {
    desk = start_desk()
    expect becomes_true(1s, () => shows(desk, "Norcia"))
    desk.type_text("d{triangle}")
    wait(1s)
    expect saved_grades() == [6]

    code = simulate(() => {
      desk.type_text(">q")
      desk.wait_for_exit(1m)
    })

    expect saved_grades() == [7] or (saved_grades() == [6] and code != 0)
  })
}

test "a file that's edited by hand during a sitting is kept, whatever she does next"
    with scenarios {
  scenarios.run(main.main, autostart: false, files: [("towns.csv", towns_csv)], () => {
    desk = start_desk()
    wait(1s)
    edited = (read_file("study.json") else panic("the study is missing")).replace("15", "20")
    write_file("study.json", edited)
    for keys in ["d{triangle}", ">", "uu", "q"] {
      desk.type_text(keys)
      wait(5s)
      expect read_file("study.json") == edited
    }

    expect desk.wait_for_exit(5s) == 1
  })
}
