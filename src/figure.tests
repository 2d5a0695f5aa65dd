import ./samples
import ./study { Interpretation }
import ./svg_reading { attribute, elements, groups, number, points_of, texts }
import ./towns { Town }
import ./shapes { circle, contours_of, report_ids, town }

fn is_dashed(line: Str) -> Bool { attribute(line, "stroke-dasharray") != "none" }

fn length(line: Str) -> F64 {
  points = points_of(line)
  var total = 0.0
  for i in 1..points.size {
    total += (points[i].0 - points[i - 1].0).hypot(points[i].1 - points[i - 1].1)
  }

  total
}

// How much of each curve is dashed, as a percentage that is rounded up like the desk's.
fn dashed_shares(figure: Str, class: Str) -> List<F64> {
  groups(figure, class).map(curve => {
    lines = elements(curve, "polyline")
    dashed = lines.filter(line => is_dashed(line))
    share = dashed.sum(line => length(line)) / lines.sum(line => length(line))
    (100.0 * share).ceil()
  })
}

test "the sample is 17 cm wide, with its curves' dashes and a mark for each town's verdict" {
  figure = encode(samples.study(), none)
  expect attribute(figure, "width") == "170mm" and not figure.contains("gray")
  expect dashed_shares(figure, "open curve") == [27.0, 20.0, 0.0, 0.0]
  expect ["town", "town agrees", "town no_report"].map(class => groups(figure, class).size)
    == [38, 29, 7]
  expect groups(figure, "town stronger")[0].contains("Trevi")
  expect groups(figure, "town weaker")[0].contains("Posta")
}

test "a traced rival is thin and gray, and alters no verdict or label" {
  figure = encode(samples.study(), 1)
  expect dashed_shares(figure, "rival curve") == [27.0, 20.0, 0.0, 0.0, 0.0, 0.0]
  for line in groups(figure, "rival curve").flat_map(curve => elements(curve, "polyline")) {
    expect attribute(line, "stroke") == "gray" and number(line, "stroke-width") < 0.2
  }

  for class in ["town", "open curve", "joins", "grades", "names"] {
    expect groups(figure, class) == groups(encode(samples.study(), none), class)
  }
}

test "a traced rival that lies far from the towns is in the frame too" {
  far = samples.study().current()
  current = Study.of([town("A", "V", 0)], [Interpretation { name: "Blank" }, far], 0)
  figure = encode(current, 1)
  for line in groups(figure, "rival curve").flat_map(curve => elements(curve, "polyline")) {
    expect points_of(line).all(((x, y)) => 16.0 < x < 162.0 and 0.0 < y < 180.0)
  }
}

test "the sample has degrees along its frame, and a scale bar" {
  figure = encode(samples.study(), none)
  expect ["42.4°N", "13.0°E"].all(label => groups(figure, "frame")[0].contains(">{label}<"))
  expect groups(figure, "scale")[0].contains(">20 km<")
}

test "the sample's curves have their grades, and its towns their names and any report" {
  figure = encode(samples.study(), none)
  expect texts(groups(figure, "grades")[0]) == ["IX", "VIII", "VII", "VI"]
  names = texts(groups(figure, "names")[0])
  expect names.size == 38 and names[..2] == ["Posta VI", "Trevi VIII"]
  expect ["Spoleto VII-VIII", "Penne I", "Sellano"].all(label => names.has(label))
}

test "a joining line is solid and black, and under half as wide as a curve" {
  figure = encode(samples.study(samples.milano), none)
  curve = elements(groups(figure, "open curve")[0], "polyline")[0]
  lines = elements(groups(figure, "joins")[0], "line")
  expect not lines.is_empty()
  for line in lines {
    expect attribute(line, "stroke") == "black" and not line.contains("dash")
    expect number(line, "stroke-width") < number(curve, "stroke-width") / 2.0
  }
}

test "the sample has its title, and beneath the map its distance and each curve's figures" {
  figure = encode(samples.study(), none)
  said = texts(figure)
  expect said[0] == "One shock" and said.has("No graded town within 15 km")
  expect said.last_items(4) == [
    "VI: 8,004 km², center 42.69°N 13.09°E. No exceptions.",
    "VII: 4,476 km², center 42.63°N 13.08°E. Exceptions: Posta",
    "VIII: 1,717 km², center 42.69°N 13.11°E. Exceptions: Posta, Trevi",
    "IX: 750 km², center 42.69°N 13.12°E. No exceptions.",
  ]
}

test "a traced rival is named in the legend" {
  expect groups(encode(samples.study(), 1), "legend")[0].contains("Rival: Two shocks")
  expect not encode(samples.study(), none).contains("Two shocks")
}

test "after twenty names a list says how many more there are" {
  count = each(19, 20, 21, 45)
  all = List.filled_by(count, index => town("Town {index}", "IV", 0))
  drawn = Interpretation { name: "A", contours: contours_of([circle(6, 10)]) }
  notes = texts(encode(Study.of(all, [drawn], 0), none)).join("")
  names = all.first_items(20).map(one => one.name).join(", ")
  expect notes.ends_with(
    "Exceptions: {names}{if count > 20 { ", and {count - 20} more" } else { "" }}"
  )
}

test "with no curves, the towns are published" {
  figure = encode(Study([town("A", "V", 0)]), none)
  expect groups(figure, "town").size == 1 and texts(figure).has("A V")
}

type Places = List<Point> where 1 <= it.size <= 8

test "towns anywhere on earth are drawn, with a curve at the edge of the map" (places: Places) {
  all = places.map(place => Town { name: "A", place, report: :lost })
  curve = each(circle(6, 1), circle(6, 50, 17_900, 8900), circle(6, 8000))
  drawn = Interpretation { name: "A", contours: contours_of([curve]) }
  figure = encode(Study.of(all, [drawn], 0), none)
  expect groups(figure, "town").size == all.size and dashed_shares(figure, "open curve") == [100.0]
}

test "towns that are set aside have crosses and their reports, and are named beneath the figures" {
  figure = encode(samples.setting_aside(["L'Aquila", "Posta"]), none)
  crosses = groups(figure, "town set_aside")
  expect crosses.map(mark => elements(mark, "line").size) == [2, 2]
  expect groups(figure, "town no_report").size == 7
  expect dashed_shares(figure, "open curve") == [32.0, 33.0, 0.0, 0.0]
  expect texts(groups(figure, "names")[0])[..3] == ["Posta VI", "Trevi VIII", "L&#39;Aquila VII"]

  legend = groups(figure, "legend")[0]
  expect legend.contains("Report set aside") and elements(legend, "line").size == 2
  expect texts(figure).last_items(4) == [
    "VII: 4,476 km², center 42.63°N 13.08°E. No exceptions.",
    "VIII: 1,717 km², center 42.69°N 13.11°E. Exceptions: Trevi",
    "IX: 750 km², center 42.69°N 13.12°E. No exceptions.",
    "Set aside: Posta VI, L&#39;Aquila VII",
  ]
}

test "twenty towns that are set aside are named, even with no curves, and the rest are counted" {
  all = List.filled_by(23, index => town("Town {index}", "IV", 0))
  rival = Interpretation { name: "A", set_aside: report_ids(all) }
  names = all.first_items(20).map(one => "{one.name} IV").join(", ")
  expect texts(encode(Study.of(all, [rival], 0), none))
    .join("")
    .ends_with("Set aside: {names}, and 3 more")
}

test "a report that's set aside but no longer in her list isn't mentioned" {
  all = [town("Posta", "VII", 0)]
  stale = Interpretation { name: "A", set_aside: report_ids([town("Posta", "VI", 0)]) }
  expect encode(Study.of(all, [stale], 0), none)
    == encode(Study.of(all, [Interpretation { name: "A" }], 0), none)
}

test "what a rival sets aside is only told in the legend, and only if it's traced" {
  var current = samples.setting_aside(["L'Aquila"])
  current.switch_to(1)
  expect not encode(current, none).contains("aside")

  figure = encode(current, 0)
  expect dashed_shares(figure, "rival curve") == [32.0, 33.0, 0.0, 0.0]
  expect texts(groups(figure, "legend")[0]).last_items(2)
    == ["Rival: One shock (nearby is 15 km)", "The rival sets aside L&#39;Aquila VII"]
  expect figure.count("aside") == 1
}
