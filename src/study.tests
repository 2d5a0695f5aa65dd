import ./shapes { circle, contours_of, town }

fn with_one_curve() -> Study {
  var study = Study([town("A", "V", 0)])
  study.revise(Interpretation { name: "First", contours: contours_of([circle(6, 10)]) })
  study
}

test "a copy can be changed, and the original keeps its curves and its findings" {
  var study = with_one_curve()
  study.add(study.current())
  study.revise(Interpretation { name: "Second", contours: contours_of([circle(5, 10)]) })
  expect study.current_findings().disagreeing() == 0

  study.switch_to(0)
  expect study.current() == with_one_curve().current()
  expect study.current_findings().disagreeing() == 1
}

test "removing an interpretation opens its neighbor" {
  var study = with_one_curve()
  study.add(Interpretation { name: "Second" })
  removed = each(0, 1)
  study.switch_to(removed)
  study.remove()
  expect study.current().name == if removed == 0 { "Second" } else { "First" }
}

test "a new name isn't one that's taken" {
  var study = with_one_curve()
  study.add(Interpretation { name: "Interpretation 3" })
  expect study.unused_name() == "Interpretation 4"
}
