import ./shapes { at, circle, contours_of, report_ids, town }

fn nest() -> Contours { contours_of([circle(6, 30), circle(8, 10, x: 5)]) }

fn reports() -> List<Town> {
  [town("A", "IX", 5), town("B", "V", 8), town("C", "VIII", 20), town("D", "VII-VIII", -20)]
}

test "each curve has its own area, center and exceptions" {
  found = assess(reports(), nest(), 15, [])
  expect found.curves.map(curve => curve.exceptions) == [[1], [1, 2]]
  expect found.curves.map(curve => curve.center) == [at(0, 0), at(5, 0)]
  expect found.count(:agrees) == 2 and found.disagreeing() == 2

  // A true circle of 11.12 km would enclose 388 km².
  expect 380.0 < found.curves[1].area_km2 < 388.0
}

type Offset = Int where -40 <= it <= 40

test "towns with no report change nothing about any curve" (places: List<(Offset, Offset)>) {
  without = assess(reports(), nest(), 15, [])
  found = assess(reports() + places.map(((x, y)) => town("Lost", "?", x, y)), nest(), 15, [])
  expect found.curves == without.curves
  expect found.count(:agrees) == without.count(:agrees)
  expect found.disagreeing() == without.disagreeing()
  expect found.count(:no_report) == places.size
}

test "each curve has its own stretches, by the reach that's given" {
  // The graded town is 11 km from the inner curve, and from 28 to 39 km from the outer one.
  all = [town("A", "IX", 5), town("Lost", "?", -30)]
  (reach, shares) = each((10, [100, 100]), (15, [100, 0]), (40, [0, 0]))
  for index, found in assess(all, nest(), reach, []).curves {
    expect found.percent_unsupported == shares[index]
    expect found.stretches.map(piece => piece.to) == nest().curves[index].outline[1..]
  }
}

type Choice = Int where 0 <= it <= 3
const choices: [Str; 4] = ["V", "VI-VII", "IX", "?"]

test "a report that's set aside counts as little as a blank one, but has a verdict of its own" (
  rows: List<(Choice, Offset, Offset, Bool)>,
) {
  var all = List<Town>(), chosen = List<Town>(), blanked = List<Town>()
  for index, (choice, x, y, is_chosen) in rows {
    all.push(town("Town {index}", choices[choice], x, y))
    blanked.push(if is_chosen { town("Town {index}", "?", x, y) } else { all[index] })
    if is_chosen { chosen.push(all[index]) }
  }

  (found, without) = (assess(all, nest(), 15, report_ids(chosen)), assess(blanked, nest(), 15, []))
  expect found.curves == without.curves
  for index, blank in without.towns {
    was_blanked = blanked[index] != all[index]
    expect found.towns[index]
      == if was_blanked { TownFinding { ..blank, verdict: :set_aside } } else { blank }
  }
}
