// These tests run whole copies of the program on one simulated disk.
import server/scenarios { becomes_true, main_host, read_file, wait, write_file }
import ./main
import ./samples
import ./towns
import ./window { Window, text_of }

const towns_csv = "town,latitude,longitude,grade\nNorcia,42.8,13.1,IX\nPosta,42.5,12.7,V\n"
const triangle = "KK LLJJJJ HHHH \r"

fn study_in(name: Str) -> Study {
  study_file.decode(text_of(name), towns.parse(text_of("towns.csv")))
}

fn saved_grades(name: Str = "study.json") -> List<Int> {
  study_in(name).current().contours.curves.map(curve => Int(curve.grade))
}

test "of two desks that change one file at once, one saves there and the other in a spare"
    with scenarios {
  scenarios.run(main.main, autostart: false, files: [("towns.csv", towns_csv)], () => {
    first = Window.open()
    second = Window.open()
    first.type_text("d{triangle}")
    second.type_text("d>{triangle}")
    wait(5s)

    (winner, loser) = if saved_grades() == [6] { (first, second) } else { (second, first) }
    kept = saved_grades()
    expect kept.size == 1 and loser.shows("Another program changed")
    for desk in [winner, loser] { desk.type_text("q") }
    expect winner.exit_code() == 0 and loser.exit_code() == 1
    expect saved_grades() == kept and saved_grades("study.json.unsaved-1") == [13 - kept[0]]
  })
}

test "a crash or a bad disk leaves the study as it was before the change, or after" with scenarios {
  scenarios.run(main.main, autostart: false, files: [("towns.csv", towns_csv)], () => {
    desk = Window.start()
    expect becomes_true(1s, () => desk.shows("Norcia"))
    desk.press("d{triangle}")
    expect saved_grades() == [6]

    code = simulate(() => {
      desk.type_text(">q")
      desk.exit_code(patience: 1m)
    })

    expect saved_grades() == [7] or (saved_grades() == [6] and code != 0)
  })
}

test "a file that's edited by hand during a sitting is kept, whatever she does next"
    with scenarios {
  scenarios.run(main.main, autostart: false, files: [("towns.csv", towns_csv)], () => {
    desk = Window.open()
    edited = text_of("study.json").replace("15", "20")
    write_file("study.json", edited)
    for keys in ["d{triangle}", ">", "uu", "q"] {
      desk.press(keys, pause: 5s)
      expect read_file("study.json") == edited
    }

    expect desk.exit_code() == 1
  })
}

// The open interpretation of a saved study, and its distance.
fn open_in(name: Str) -> Text {
  saved = study_in(name)
  "{saved.current().name} at {saved.current().reach} km"
}

// The names of all the files but the towns.
fn study_files() -> List<Text> {
  main_host().edit_disk(disk => disk.files.keys()).filter(name => name != "towns.csv").sorted()
}

// Opens a second desk, looks at "Two shocks" there and quits.
fn look_at_rival(after: Duration = 1s) {
  wait(after)
  other = Window.open()
  other.type_text("r\x1b[B\rq")
  expect other.exit_code() == 0
}

test "her work survives a second desk's look at a rival, and then a closed terminal"
    with scenarios {
  scenarios.run(main.main, autostart: false, files: samples.files, () => {
    desk = Window.start()
    look_at_rival(after: each(1s, 0s))
    left = text_of("study.json")
    desk.type_text("w")
    expect becomes_true(2s, () => desk.shows("study.json.unsaved-1"))
    desk.process.signal(:hup)
    _ = desk.exit_code()

    expect text_of("study.json") == left
    expect open_in("study.json.unsaved-1") == "One shock at 16 km"
    rival = study_in("study.json.unsaved-1").rivals[1]
    expect rival.name == "Two shocks" and rival.reach == 15
  })
}

test "a spare's name that's taken is passed over, and quitting names the spare" with scenarios {
  scenarios.run(main.main, autostart: false, files: samples.files, () => {
    write_file("study.json.unsaved-1", "keep me")
    desk = Window.start()
    look_at_rival()
    desk.press("w", pause: 3s)
    desk.type_text("wq")

    expect desk.exit_code() == 1 and desk.process.stderr().contains("study.json.unsaved-2")
    expect not desk.process.stdout().contains("area_km2")
    expect study_files() == ["study.json", "study.json.unsaved-1", "study.json.unsaved-2"]
    expect text_of("study.json.unsaved-1") == "keep me"
    expect open_in("study.json.unsaved-2") == "One shock at 17 km"
  })
}

test "a spare that's changed is left too, and she never goes back to the first file"
    with scenarios {
  scenarios.run(main.main, autostart: false, files: samples.files, () => {
    desk = Window.open()
    written = text_of("study.json")
    look_at_rival()
    desk.type_text("w")
    expect becomes_true(2s, () => desk.shows("study.json.unsaved-1"))
    write_file("study.json", written)
    write_file("study.json.unsaved-1", "mine")
    desk.press("w", pause: 2s)

    expect text_of("study.json") == written and text_of("study.json.unsaved-1") == "mine"
    expect open_in("study.json.unsaved-2") == "One shock at 17 km"
  })
}

test "a run with nothing to save makes no spare" with scenarios {
  scenarios.run(main.main, autostart: false, files: samples.files, () => {
    desk = Window.open()
    write_file("study.json", "mine")
    for keys in ["lj+ l", "\x1b", "q"] { desk.press(keys) }

    expect desk.exit_code() == 0
    expect study_files() == ["study.json"] and text_of("study.json") == "mine"
  })
}

// 0 is the study's own file, and the others are its spares.
type Slot = Int where 0 <= it <= 3
type Event = widen | overwrite(Slot) | remove(Slot) | turn_to(Slot)
type Events = List<Event> where it.size <= 12

fn name_in(slot: Int) -> Text {
  if slot == 0 { "study.json" } else { "study.json.unsaved-{slot}" }
}

const page_keys: [Str; 4] = ["", "r", "t", "?"]

test "whatever others do to the files, her change is in the one that's named, and theirs are kept" (
  events: Events,
) with scenarios {
  scenarios.run(main.main, autostart: false, files: [("towns.csv", towns_csv)], () => {
    desk = Window.open()
    var files = Map<Text, Text>()
    files["study.json"] = text_of("study.json")
    var hers = 0, is_disturbed = false, reach = 15, page = 0
    for event in events + [:widen] {
      match event {
        :overwrite(slot) => {
          files[name_in(slot)] = "mine"
          write_file(name_in(slot), "mine")
          if slot == hers { is_disturbed = true }
        }
        :remove(slot) => if files.swap_remove(name_in(slot)) is not none {
          scenarios.remove_file(name_in(slot))
          if slot == hers { is_disturbed = true }
        }
        :turn_to(next) => {
          desk.type_text("{page_keys[page]}{page_keys[next]}")
          page = next
        }
        :widen => {
          desk.type_text("{page_keys[page]}w{page_keys[page]}")
          reach += 1
          while is_disturbed {
            hers += 1
            is_disturbed = files.has(name_in(hers))
          }

          wait(1s)
          expect open_in(name_in(hers)) == "Interpretation 1 at {reach} km"
          files[name_in(hers)] = text_of(name_in(hers))
        }
      }

      wait(1s)
      expect study_files() == files.keys().sorted()
      expect files.all((name, text) => text_of(name) == text)
      expect desk.shows("unsaved") == (hers > 0)
      if hers > 0 { expect desk.shows(name_in(hers)) and desk.shows("changed") }
    }

    desk.type_text("q")
    expect desk.exit_code() == min(hers, 1) and not desk.process.stdout().contains("evidence_km")
    expect study_files() == files.keys().sorted()
  })
}

test "a desk isn't taken for the author of the same change made at another" with scenarios {
  scenarios.run(main.main, autostart: false, files: samples.files, () => {
    (first, second) = (Window.start(), Window.start())
    for (desk, keys) in [(first, ""), (first, "w"), (second, "w"), (second, "w")] {
      desk.press(keys)
    }

    expect study_files() == ["study.json", "study.json.unsaved-1"]
    expect open_in("study.json") == "One shock at 16 km"
    expect open_in("study.json.unsaved-1") == "One shock at 17 km"
  })
}

// Returns a desk that has just saved "One shock" at 16 km in its first spare.
fn desk_on_spare() -> Window {
  desk = Window.open()
  write_file("study.json", "mine")
  desk.press("w")
  desk
}

test "two desks that need a spare at once each get their own" with scenarios {
  scenarios.run(main.main, autostart: false, files: samples.files, () => {
    desks = [Window.start(), Window.start()]
    wait(1s)
    write_file("study.json", "mine")
    for desk in desks { desk.type_text("w") }
    wait(1s)
    desks[0].press("w")

    spares = ["study.json.unsaved-1", "study.json.unsaved-2"]
    for (desk, km) in [(desks[0], 17), (desks[1], 16)] {
      named = spares.filter(name => desk.shows(name))
      expect named.size == 1 and open_in(named[0]) == "One shock at {km} km"
    }
  })
}

test "quitting doesn't send her to a spare that has lost her work" with scenarios {
  scenarios.run(main.main, autostart: false, files: samples.files, () => {
    desk = desk_on_spare()
    write_file("study.json.unsaved-1", "mine too")
    desk.type_text("q")
    expect desk.exit_code() == 1 and desk.process.stderr().contains("study.json.unsaved-2")
    expect text_of("study.json.unsaved-1") == "mine too"
    expect open_in("study.json.unsaved-2") == "One shock at 16 km"
  })
}

test "a crash or a bad disk leaves a spare whole, and the other program's file alone"
    with scenarios {
  scenarios.run(main.main, autostart: false, files: samples.files, () => {
    desk = desk_on_spare()
    write_file("study.json.unsaved-1", "mine too")
    simulate(() => {
      desk.type_text("wq")
      _ = desk.exit_code(patience: 1m)
    })

    expect text_of("study.json") == "mine" and text_of("study.json.unsaved-1") == "mine too"
    if read_file("study.json.unsaved-2") is not none {
      expect open_in("study.json.unsaved-2") == "One shock at 17 km"
    }
  })
}

test "a change is saved while a name is being typed" with scenarios {
  scenarios.run(main.main, autostart: false, files: samples.files, () => {
    desk = Window.open()
    desk.press("wrnThree", pause: 2s)
    expect desk.shows("Three") and open_in("study.json") == "One shock at 16 km"
  })
}

test "an undo that opens another interpretation says so, and is saved" with scenarios {
  scenarios.run(main.main, autostart: false, files: samples.files, () => {
    desk = Window.open()
    desk.press("wr\x1b[B\ru")
    expect desk.shows(`Undo opened "One shock"`) and open_in("study.json") == "One shock at 15 km"
    desk.press("U")
    expect not desk.shows("opened") and open_in("study.json") == "One shock at 16 km"
  })
}

test "saved work that's overwritten or removed goes to a spare when she quits" with scenarios {
  scenarios.run(main.main, autostart: false, files: samples.files, () => {
    desk = Window.open()
    desk.press("es", pause: 2s)
    is_removed = each(false, true)
    if is_removed {
      scenarios.remove_file("study.json")
    } else {
      write_file("study.json", samples.study_json)
    }

    desk.type_text("q")

    expect desk.exit_code() == 1 and desk.process.stderr().contains("study.json.unsaved-1")
    expect study_in("study.json.unsaved-1").current().set_aside.map(id => id.name) == ["Posta"]
    expect read_file("study.json") == if is_removed { none } else { some(copy samples.study_json) }
  })
}

test "quitting makes no spare if she has changed nothing, or nobody else has" with scenarios {
  scenarios.run(main.main, autostart: false, files: samples.files, () => {
    desk = Window.open()
    is_hers = each(false, true)
    desk.press(if is_hers { "es" } else { "lj" }, pause: 2s)
    if not is_hers { write_file("study.json", samples.study_json) }
    desk.type_text("q")
    expect desk.exit_code() == 0 and study_files() == ["study.json"]
  })
}

// A change that's undone at once leaves nothing new to save.
type Deed = widen | widen_and_undo | overwrite(Slot) | remove(Slot)

// After a deed, there may be time for a save.
type Deeds = List<(Deed, Bool)> where it.size <= 8

test "however a sitting ends, her changes are in the study or in the spare that's named" (
  deeds: Deeds,
  is_interrupted: Bool,
) with scenarios {
  scenarios.run(main.main, autostart: false, files: [("towns.csv", towns_csv)], () => {
    desk = Window.open()
    var theirs = Set<Text>(), reach = 15, has_changed = false
    for (deed, is_hurried) in deeds {
      match deed {
        :widen => {
          desk.type_text("w")
          (reach, has_changed) = (reach + 1, true)
        }
        :widen_and_undo => {
          desk.type_text("wu")
          has_changed = true
        }
        :overwrite(slot) => {
          write_file(name_in(slot), "mine")
          theirs.add(name_in(slot))
        }
        :remove(slot) => if read_file(name_in(slot)) is not none {
          scenarios.remove_file(name_in(slot))
          _ = theirs.swap_remove(name_in(slot))
        }
      }

      if not is_hurried { wait(1s) }
    }

    desk.type_text(if is_interrupted { "\x03" } else { "q" })
    code = desk.exit_code()
    named = study_files()
      .last_where(name => name != "study.json" and desk.process.stderr().contains(name))
    expect code == if named is not none { 1 } else if is_interrupted { 130 } else { 0 }
    expect theirs.all(name => text_of(name) == "mine")
    if has_changed {
      hers = read_file(named else "study.json") else "nothing"
      expect hers.contains(`"evidence_km": ` + "{reach},")
    } else {
      expect study_files().all(name => name == "study.json" or theirs.has(name))
    }
  })
}

test "opening another interpretation is a change of hers, which quitting keeps" with scenarios {
  scenarios.run(main.main, autostart: false, files: samples.files, () => {
    desk = Window.open(size: (120, 40))
    desk.press("rj\r", pause: 2s)
    write_file("study.json", samples.study_json)
    desk.type_text("q")
    expect desk.exit_code() == 1 and desk.process.stderr().contains("study.json.unsaved-1")
    expect open_in("study.json.unsaved-1") == "Two shocks at 15 km"
    expect text_of("study.json") == samples.study_json
  })
}
