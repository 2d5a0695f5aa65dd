// The curves of one interpretation. Every change goes through this module, which refuses any that
// would make curves cross or put them in the wrong order.
import ./curves { Curve, Fault }
import ./grades
import ./plane

// The curves are shared, so that a copy for undo or for a rival is cheap.
pub type Contours { pub readonly curves: List<Frozen<Curve>> = [] }
  claim never_cross(@curves)
  claim lie_only_in_weaker(@curves)
  claim lie_in_each_weaker(@curves)

// No two curves cross or touch.
spec fn never_cross(all: [Frozen<Curve>]) -> Bool {
  every i in 0..all.size {
    every j in 0..all.size {
      i == j or not plane.rings_meet(all[i].outline, all[j].outline)
    }
  }
}

// No curve lies inside one that's as strong as it is, or stronger.
spec fn lie_only_in_weaker(all: [Frozen<Curve>]) -> Bool {
  every i, inner in all {
    every j, outer in all {
      i == j or outer.grade < inner.grade or not holds(outer, inner)
    }
  }
}

// Each curve lies inside a curve of every weaker grade that's drawn.
spec fn lie_in_each_weaker(all: [Frozen<Curve>]) -> Bool {
  every inner in all {
    every weaker in all {
      if weaker.grade < inner.grade {
        any host in all { host.grade == weaker.grade and holds(host, inner) }
      }
    }
  }
}

spec fn is_allowed(all: [Frozen<Curve>]) -> Bool {
  never_cross(all) and lie_only_in_weaker(all) and lie_in_each_weaker(all)
}

// Curves don't cross, so one place on `inner` decides for all of it.
fn holds(outer: Curve, inner: Curve) -> Bool { plane.encloses(outer.outline, inner.outline[0]) }

// No part of a stronger curve pokes out: one curve of each weaker grade encloses all its corners.
pub proof fn stronger_lies_wholly_inside(drawn: Contours, strong: Size, weak: Size) {
  require strong < drawn.curves.size, weak < drawn.curves.size
  require drawn.curves[weak].grade < drawn.curves[strong].grade
  claim any host in drawn.curves {
    host.grade == drawn.curves[weak].grade
      and every corner in drawn.curves[strong].outline { plane.encloses(host.outline, corner) }
  }

  inner = drawn.curves[strong]
  grade = drawn.curves[weak].grade
  if drawn.curves.find_where(host => host.grade == grade and holds(host, inner)) is some(index) {
    plane.one_corner_decides(inner.outline, drawn.curves[index].outline)
  }
}

pub fn Contours.new() -> Contours { Contours {} }

fn check_crossing(others: [Frozen<Curve>], curve: Curve) {
  claim succeeds == every other in others {
    not plane.rings_meet(curve.outline, other.outline)
      and not plane.rings_meet(other.outline, curve.outline)
  }

  for other in others {
    // One test settles both orders of the pair.
    proof plane.meeting_is_mutual(curve.outline, other.outline)
    if plane.rings_meet(curve.outline, other.outline) { fail Fault.crosses(other.grade) }
  }
}

fn check_order(all: [Frozen<Curve>]) {
  claim succeeds == lie_only_in_weaker(all)

  for i, inner in all {
    for j, outer in all {
      if i != j and outer.grade >= inner.grade and holds(outer, inner) {
        fail Fault.misplaced(inner: inner.grade, outer: outer.grade)
      }
    }
  }
}

fn check_hosts(all: [Frozen<Curve>]) {
  claim succeeds == lie_in_each_weaker(all)

  for inner in all {
    for weaker in all {
      if weaker.grade < inner.grade
          and not all.any(host => host.grade == weaker.grade and holds(host, inner)) {
        fail Fault.unenclosed(stronger: inner.grade, weaker: weaker.grade)
      }
    }
  }
}

// Checks the curves as a whole, since islands can't be added one by one in every order.
pub fn Contours.of(take all: List<Frozen<Curve>>) -> Contours {
  claim succeeds == is_allowed(old all)
  claim if succeeds { result.curves == old all }

  for index, curve in all { check_crossing(all[..index], curve) }
  check_order(all)
  check_hosts(all)
  Contours { curves: all }
}

pub fn Contours.add(edit self, take curve: Curve) {
  claim succeeds == is_allowed(old @curves + [Frozen.of(old curve)])
  claim @curves == if succeeds { old @curves + [Frozen.of(old curve)] } else { old @curves }

  check_crossing(@curves, curve)
  var changed = @curves
  changed.push(Frozen.of(curve))
  check_order(changed)
  check_hosts(changed)
  @curves = changed
}

pub fn Contours.replace(edit self, index: Size, take curve: Curve) {
  require index < @curves.size

  claim succeeds
    == is_allowed((old @curves)[..index] + [Frozen.of(old curve)] + (old @curves)[index + 1..])
  claim if fails { @curves == old @curves }
  claim @curves.size == old @curves.size
  claim every i, kept in old @curves { i == index or @curves[i] == kept }
  claim if succeeds { @curves[index].value == old curve }

  check_crossing(@curves[..index], curve)
  check_crossing(@curves[index + 1..], curve)
  var changed = @curves
  changed[index] = Frozen.of(curve)
  check_order(changed)
  check_hosts(changed)
  @curves = changed
}

// This is refused if it would strand a stronger curve outside the other curves of this one's grade.
pub fn Contours.remove(edit self, index: Size) {
  require index < @curves.size

  claim succeeds == is_allowed((old @curves)[..index] + (old @curves)[index + 1..])
  claim if fails { @curves == old @curves }
  claim if succeeds {
    @curves == (old @curves)[..index] + (old @curves)[index + 1..]
  }

  var changed = @curves
  changed.remove(index)
  check_order(changed)
  check_hosts(changed)
  @curves = changed
}

// The positions of the curves, from the outermost grade inward.
pub fn Contours.weakest_first(self) -> List<Size> {
  List.filled_by(@curves.size, index => Size(index)).sorted_by(index => @curves[index].grade)
}

// A curve goes by its grade, and by a number too if that grade has several.
pub fn Contours.name_of(self, index: Size) -> Text {
  require index < @curves.size

  grade = @curves[index].grade
  if @curves.count(curve => curve.grade == grade) == 1 { return grades.roman(grade) }
  "{grades.roman(grade)}#{@curves[..index].count(curve => curve.grade == grade) + 1}"
}
