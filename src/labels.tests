import random
import ./curves { Curve }
import ./measures { gap_between }
import ./printout { Printout }
import ./samples
import ./shapes { circle, contours_of, report_ids, town }
import ./study { Interpretation }
import ./towns { Town }

data Layout { paper: Projection, marks: List<Rect>, placed: Labels }

// Two more towns mark the map's corners, so that a hundredth of a degree is some 1.3 mm.
fn Layout.new(middle: [Town], curves: [Curve]) -> Layout {
  all = middle + [town("SW", "V", -50, -50), town("NE", "V", 50, 50)]
  current = Study.of(all, [Interpretation { name: "A", contours: contours_of(curves) }], 0)
  paper = Projection.around(current.landmarks(), 0)
  marks = all.map(one => paper.mm_of(one.place)).map(((x, y)) => Rect.around(x, y, 2.2, 2.2))
  Layout { paper, marks, placed: place(current, paper, marks) }
}

type Offset = Int where -12 <= it <= 12
type Choice = Int where 0 <= it <= 3
const reports: [Str; 4] = ["IV", "IX-X", "VII", "?"]

// How near a label stands to its own mark, in millimeters.
const own_label_gap = 0.55

test "no label covers another or a mark, leaves the frame, or seems to grade a lost report" (
  crowd: List<(Text, Choice, Offset, Offset)>,
) {
  all = crowd.map(((name, choice, x, y)) => town(name, reports[choice], x, y))
  layout = Layout(all, [circle(6, 11), circle(7, 10), circle(8, 1)])
  rects = layout.placed.grades.map(one => one.rect) + layout.placed.towns.map(one => one.rect)
  frame = layout.paper.frame()
  for index, rect in rects {
    expect (rects[..index] + layout.marks).all(other => gap_between(rect, other) > 0.0)
    expect frame.left < rect.left and rect.right() < frame.right()
    expect frame.top < rect.top and rect.bottom() < frame.bottom()
  }

  for at, one in all {
    if one.report is :lost {
      expect layout.placed.towns.all(
        label => gap_between(label.rect, layout.marks[at]) > own_label_gap
      )
    }
  }
}

test "in a crowd, towns that disagree get the room first, and those with none are left out" {
  all = List.filled_by(25, at => {
    (name, report) = if at == 24 {
      ("Weaker", "IV")
    } else if at < 12 {
      ("Agrees", "VI")
    } else {
      ("Lost", "?")
    }

    town(name, report, at % 5 * 2, at / 5 * 2)
  })

  named = Layout(all, [circle(6, 30)]).placed.towns.map(label => label.text)
  expect named.size < 20
  expect named
      .filter(text => text is not "SW V" | "NE V")
      .chunks_by(text => text)
      .map(run => run[0])
    == ["Weaker IV", "Lost", "Agrees VI"]
}

test "two towns at one place have no labels, since any line would meet both marks" {
  named = Layout([town("A", "V", 0), town("B", "?", 0)], []).placed.towns.map(label => label.text)
  expect named == ["SW V", "NE V"]
}

test "a name that's too long for the map is left out" {
  named = Layout([town("Long".repeat(40), "V", 0)], []).placed.towns.map(label => label.text)
  expect named == ["SW V", "NE V"]
}

test "a grade is on its own curve, though the next one is close" {
  curves = [circle(6, 32), circle(7, 30)]
  layout = Layout([], curves)
  expect layout.placed.grades.map(label => label.grade) == [7, 6]
  for label in layout.placed.grades {
    for curve in curves {
      is_on = places_along(curve.outline, layout.paper)
        .any(((x, y)) => gap_between(label.rect, Rect.around(x, y, 0.0, 0.0)) < 0.0)
      expect is_on == (curve.grade == label.grade)
    }
  }
}

test "a small curve has its grade beside it, even if a town's mark fills it" {
  layout = Layout([town("A", each("X", "?"), 0)], [circle(10, 1)])
  expect 0.0 < gap_between(layout.placed.grades[0].rect, layout.marks[0]) < 3.0
  expect layout.placed.grades[0].join is not none
}

test "the sample's grades stand on their own curves" {
  page = Printout(samples.study())
  expect page.faults() == []
  expect page.graded_curves() == "VI VII VIII IX" and page.joined_grades() == []
}

test "with Milano, each curve has its own grade, and the towns that disagree have labels" {
  page = Printout(samples.study(samples.milano))
  expect page.faults() == []
  expect page.graded_curves() == "VI VII VIII IX"
  expect page.named()[..2].sorted() == ["Posta VI", "Trevi VIII"]
}

test "with Venezia and Napoli, each curve has its own grade" {
  page = Printout(samples.study("Venezia,45.44,12.33,III,\nNapoli,40.85,14.27,III,\n"))
  expect page.faults() == []
  expect page.graded_curves() == "VI VII VIII IX"
}

test "each island of two shocks has its own grade, with or without Milano" {
  var current = samples.study(each("", samples.milano))
  current.switch_to(1)
  page = Printout(current)
  expect page.faults() == []
  expect page.graded_curves() == "VI VII VIII IX X X"
}

const stems: [Str] = ["", "Ro", "Norcia", "Filetti", "Mammola", "Sant'Elia Fiumerapido", "Jesi "]
const all_reports: [Str] = ["I", "V", "VI-VII", "VIII", "VIII-IX", "X", "?"]

// Towns that lie at random, up to `reach` from the middle.
fn scattered(count: Size, reach: Int, edit rng: random.Rng) -> List<Town> {
  List.filled_by(count, index => {
    name = "{stems[rng.below(stems.size)]}{index}"
    report = all_reports[rng.below(all_reports.size)]
    town(name, report, rng.between(-reach, reach), rng.between(-reach, reach))
  })
}

type Gap = Int where 1 <= it <= 12
type Gaps = List<Gap> where it.size <= 5
type Count = Int where 0 <= it <= 60
type Far = Int where -900 <= it <= 900

// The curves lie that far apart around two islands, and the city sets the scale.
test "no label misleads, however close the curves and the towns are" (
  gaps: Gaps,
  count: Count,
  city: (Far, Far),
  seed: u16,
  set_aside_count: Count,
) {
  var rng = random.new(seed), radius = 8
  var curves: List<Curve> = [circle(10, 2, -4), circle(10, 3, 3)]
  for index, more in gaps {
    radius += more
    curves.push(circle(9 - index, radius))
  }

  all = scattered(count, radius + 10, edit rng) + [town("City", "II", city.0, city.1)]
  set_aside = report_ids(all.first_items(set_aside_count))
  drawn = Interpretation { name: "A", contours: contours_of(curves), set_aside }
  expect Printout(Study.of(all, [drawn], 0)).faults() == []
}

test "a grade is left out if no place on its curve is clear of the next one" {
  drawn = Interpretation { name: "A", contours: contours_of([circle(6, 31), circle(7, 30)]) }
  expect Printout(Study.of([town("City", "II", 3000)], [drawn], 0)).graded_curves() == ""
}

test "the sample's labels belong to their own towns, and few are left out" {
  page = Printout(samples.study())
  expect page.faults() == []
  expect page.named().size >= 34
  lost = [
    "Sellano", "Scheggino", "Campotosto", "Castelluccio", "Acquasanta", "Poggio Mirteto",
    "Borgorose",
  ]
  expect ["Posta VI", "Trevi VIII"].all(label => page.named().has(label))
  expect lost.all(label => page.named().has(label))
}

test "with Roma, no report stands by Acquasanta or another town, and few are left out" {
  page = Printout(samples.study("Roma,41.9,12.5,V,\n"))
  expect page.faults() == []
  expect page.named().size >= 34
}

test "no label misleads among 3,000 towns and eleven curves" {
  var rng = random.new(1703)
  curves = List.filled_by(11, index => circle(index + 2, 25 * (11 - index)))
  drawn = Interpretation { name: "A", contours: contours_of(curves) }
  page = Printout(Study.of(scattered(3000, 300, edit rng), [drawn], 0))
  expect page.faults() == [] and not page.named().is_empty()
}

test "the labels of towns that are set aside belong to their own crosses" {
  page = Printout(samples.setting_aside(["Posta", "L'Aquila"]))
  expect page.faults() == []
  expect ["Posta VI", "L'Aquila VII"].all(label => page.named().has(label))
}
