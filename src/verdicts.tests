import ./shapes { at, circle, contours_of, town }

fn nest() -> Contours { contours_of([circle(6, 30), circle(7, 20), circle(9, 10)]) }

fn verdict(grade: Str, x: Int) -> Verdict {
  judge(town("A", grade, x).report, band_at(nest(), at(x, 0)))
}

fn contradicting_grades(drawn: Contours, place: Town) -> List<Int> {
  band = band_at(drawn, place.place)
  drawn.curves.filter(curve => contradicts(curve, place, band)).map(curve => Int(curve.grade))
}

test "a band runs from the curve around it to just below the next that's drawn" {
  expect [35, 25, 15, 5].map(x => band_at(nest(), at(x, 0)).label())
    == ["I-V", "VI", "VII-VIII", "IX-XII"]
  expect band_at(Contours.new(), at(0, 0)).label() == "I-XII"
}

test "a town on a curve is inside it" { expect band_at(nest(), at(30, 0)).label() == "VI" }

test "a range agrees with each band in it, and no other" {
  expect [35, 25, 15, 5].map(x => verdict("VI-VII", x)) == [:stronger, :agrees, :agrees, :weaker]
}

test "a lost report is judged nowhere, but a report of nothing felt is" {
  expect verdict("?", each(35, 25, 15, 5)) == :no_report
  expect verdict("I", 35) == :agrees and verdict("I", 25) == :weaker
}

test "each curve that's on the wrong side of a town contradicts it" {
  expect contradicting_grades(nest(), town("A", "VI", 5)) == [7, 9]
  expect contradicting_grades(nest(), town("A", "VII-IX", 35)) == [6, 7]
  expect contradicting_grades(nest(), town("A", "?", 5)).is_empty()
}

test "an island doesn't contradict a town in another island of its grade" {
  islands = contours_of([circle(7, 10), circle(7, 10, x: 40)])
  expect contradicting_grades(islands, town("A", "VII", 40)).is_empty()
  expect contradicting_grades(islands, town("A", "VII", 20)) == [7, 7]
}
