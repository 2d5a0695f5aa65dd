// These tests run whole copies of the program on one simulated disk.
import codec
import sha256
import server/scenarios { becomes_true, main_host, read_file, set_disk_fault, wait, write_file }
import ./figure
import ./gis_file
import ./main
import ./samples
import ./window { Window, text_of }

// What follows the study's name in each of the other files' names.
fn new_files() -> List<Text> {
  main_host()
    .edit_disk(disk => disk.files.keys())
    .filter(name => name is not "towns.csv" | "study.json")
    .map(name => copy name.trim_prefix("study.json."))
    .sorted()
}

test "p writes both files and names them, and the study is as it was" with scenarios {
  scenarios.run(main.main, autostart: false, files: samples.files, () => {
    desk = Window.open()
    saved = text_of("study.json")
    desk.press("p")
    expect desk.status_line() == "Published study.json.map-1.svg and study.json.map-1.geojson"
    expect new_files() == ["map-1.geojson", "map-1.svg"] and text_of("study.json") == saved
    expect text_of("study.json.map-1.svg") == figure.encode(samples.study(), none)
    expect text_of("study.json.map-1.geojson") == gis_file.encode(samples.study())
    desk.press("u")
    expect desk.status_line() == "There's nothing to undo."
  })
}

test "the zoom, the selection and the terminal's size make no difference" with scenarios {
  scenarios.run(main.main, autostart: false, files: samples.files, () => {
    var desk = Window.open()
    desk.press("p+++\te")
    desk.resize(60, 20)
    desk.press("p")
    for kind in ["svg", "geojson"] {
      expect text_of("study.json.map-2.{kind}") == text_of("study.json.map-1.{kind}")
    }
  })
}

test "a traced rival is in the figure, and not in the GIS file" with scenarios {
  scenarios.run(main.main, autostart: false, files: samples.files, () => {
    Window.open().press("op")
    expect text_of("study.json.map-1.svg") == figure.encode(samples.study(), 1)
    expect text_of("study.json.map-1.geojson") == gis_file.encode(samples.study())
  })
}

test "nothing is published in the middle of a change, and no name that's taken is used"
    with scenarios {
  scenarios.run(main.main, autostart: false, files: samples.files, () => {
    write_file("study.json.map-1.geojson", "mine")
    main_host().edit_disk(disk => disk.folders["study.json.map-2.svg"] = true)
    desk = Window.open()
    saved = text_of("study.json")
    (keys, why) = each((". p", "point that's held"), ("d p", "draft"))
    desk.press(keys)
    status = desk.status_line()
    expect status.contains("Not published") and status.contains(why)
    expect new_files() == ["map-1.geojson"]

    for more in ["\x1b", "wpu"] { desk.press(more) }
    expect new_files() == ["map-1.geojson", "map-3.geojson", "map-3.svg"]
    expect text_of("study.json.map-3.svg").contains("within 16 km")
    expect text_of("study.json.map-1.geojson") == "mine" and text_of("study.json") == saved
  })
}

test "p only publishes on the map" with scenarios {
  scenarios.run(main.main, autostart: false, files: samples.files, () => {
    Window.open().press(each("tp", "?p", "rp", "rnp\r"))
    expect new_files().is_empty()
  })
}

test "a long name is only given once, if twice wouldn't fit" with scenarios {
  scenarios.run(main.main, autostart: false, files: samples.files, () => {
    desk = Window.open("the-great-earthquake-of-1703.json")
    desk.press("p")
    expect desk.status_line()
      == "Published the-great-earthquake-of-1703.json.map-1.svg and .geojson"
  })
}

test "a disk with no room for both files gets neither, and she's told why" with scenarios {
  scenarios.run(main.main, autostart: false, files: samples.files, () => {
    desk = Window.open()
    room = each(0, 100, figure.encode(samples.study(), none).size + 100)
    main_host().edit_disk(disk => disk.free_bytes = room)
    desk.press("p")
    expect desk.status_line() == "Not published: the disk is full" and new_files().is_empty()
  })
}

test "two desks that publish at once each get a pair of their own" with scenarios {
  scenarios.run(main.main, autostart: false, files: samples.files, () => {
    desks = [Window.open(), Window.open()]
    desks[0].type_text("p")
    desks[1].type_text("op")
    wait(1s)
    expect new_files() == ["map-1.geojson", "map-1.svg", "map-2.geojson", "map-2.svg"]
    for index, desk in desks {
      name = desk.status_line().words().list()[1]
      expect text_of(name).contains("Two shocks") == (index == 1)
    }
  })
}

test "a crash or a bad disk leaves no published file half written" with scenarios {
  scenarios.run(main.main, autostart: false, files: samples.files, () => {
    desk = Window.open()
    saved = text_of("study.json")
    simulate(() => {
      desk.type_text("pq")
      _ = desk.exit_code(patience: 1m)
    })

    if read_file("study.json.map-1.svg") is some(text) {
      expect text == figure.encode(samples.study(), none)
    }

    if read_file("study.json.map-1.geojson") is some(text) {
      expect text == gis_file.encode(samples.study())
    }

    expect text_of("study.json") == saved
  })
}

test "a change is saved before it's published, so a slow disk doesn't make it late" with scenarios {
  scenarios.run(main.main, autostart: false, files: samples.files, () => {
    desk = Window.open()
    set_disk_fault(:slow(600ms))
    desk.type_text("wppp")
    expect becomes_true(2s, () => text_of("study.json").contains(`"evidence_km": 16`))
  })
}

test "what's set aside is published, and taking it back gives the same files as before"
    with scenarios {
  scenarios.run(main.main, autostart: false, files: samples.files, () => {
    desk = Window.open()
    for keys in ["p", "esp", "sp"] { desk.press(keys) }
    expect text_of("study.json.map-2.svg") == figure.encode(samples.setting_aside(["Posta"]), none)
    expect text_of("study.json.map-2.geojson") == gis_file.encode(samples.setting_aside(["Posta"]))
    for kind in ["svg", "geojson"] {
      expect text_of("study.json.map-3.{kind}") == text_of("study.json.map-1.{kind}")
      expect not text_of("study.json.map-3.{kind}").contains("aside")
    }
  })
}

fn checksum_of(name: Str) -> Text { codec.hex(sha256.sha256(text_of(name))) }

// These two catch any change to what's published. If it's meant, look at the figure before you
// change a checksum.
test "the sample's figure is the same to the byte" with scenarios {
  scenarios.run(main.main, autostart: false, files: samples.files, () => {
    Window.open(size: (120, 40)).press("p")
    expect checksum_of("study.json.map-1.svg")
      == "9d698632f78fbe9f6717c49c95e38444e90a02957de55786949a57152bcdb1b7"
  })
}

test "so are both files with a distant city, a report set aside and a traced rival" with scenarios {
  scenarios.run(main.main, autostart: false, files: samples.files, () => {
    write_file("towns.csv", samples.towns_csv + samples.milano)
    Window.open(size: (120, 40)).press("esop")
    expect checksum_of("study.json.map-1.svg")
      == "24d1d71baceb2421fdea1dbe8a586dfcb03df0bfc42c6815d20e6a784f6bb669"
    expect checksum_of("study.json.map-1.geojson")
      == "44af921cfcd1dd79115c45b5b98624047924c56efd0319d78faa2d086e24d00f"
  })
}
