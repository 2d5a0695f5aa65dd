import ./curves { CurveGrade }
import ./shapes { at, circle, contours_of }

test "nested curves can be drawn in any order" {
  (six, seven, nine) = (circle(6, 30), circle(7, 20), circle(9, 10))
  for order in [[six, seven, nine], [nine, seven, six], [nine, six, seven]] {
    expect contours_of(order).curves.size == 3
  }
}

test "a curve that crosses or touches another is refused" {
  var drawn = contours_of([circle(6, 30)])
  expect drawn.add(circle(7, 10, x: each(20, 25, 40))) fails Fault.crosses(6)
  expect drawn == contours_of([circle(6, 30)])
}

test "a stronger curve can't lie outside or around a weaker one" {
  var drawn = contours_of([circle(6, 30)])
  expect drawn.add(circle(7, 10, x: 50)) fails Fault.unenclosed(stronger: 7, weaker: 6)
  expect drawn.add(circle(7, 40)) fails Fault.misplaced(inner: 6, outer: 7)
  expect drawn.add(circle(5, 10, x: 50)) fails Fault.unenclosed(stronger: 6, weaker: 5)
}

test "curves of one grade may lie apart, but not one inside the other" {
  var drawn = contours_of([circle(6, 30), circle(6, 10, x: 50), circle(8, 5, x: 50)])
  expect drawn.add(circle(6, 10)) fails Fault.misplaced(inner: 6, outer: 6)
}

test "an island can't be removed or moved from around a stronger curve" {
  var drawn = contours_of([circle(6, 30), circle(6, 10, x: 50), circle(8, 5, x: 50)])
  expect drawn.remove(1) fails Fault.unenclosed(stronger: 8, weaker: 6)
  expect drawn.replace(1, circle(6, 10, x: 90)) fails Fault.unenclosed(stronger: 8, weaker: 6)
  drawn.remove(0)
  drawn.remove(0)
  expect drawn == contours_of([circle(8, 5, x: 50)])
}

type Small = Int where 0 <= it <= 12
data Circle { grade: CurveGrade, radius: Small, x: Small, y: Small }
type Change = add(Circle) | replace(Small, Circle) | remove(Small)

// Stronger circles tend to be smaller, so that many changes are accepted.
fn Circle.curve(self) -> Curve { circle(@grade, 1 + (12 - @grade) * 2 + @radius / 4, @x, @y) }

fn apply(edit drawn: Contours, change: Change) {
  match change {
    :add(shape) => drawn.add(shape.curve())
    :replace(index, shape) => if index < drawn.curves.size { drawn.replace(index, shape.curve()) }
    :remove(index) => if index < drawn.curves.size { drawn.remove(index) }
  }
}

test "after any changes, a place in a curve is in one curve of each weaker grade" (
  changes: List<Change>,
) {
  var drawn = Contours.new()
  for change in changes {
    apply(edit drawn, change) catch Fault(_) {}
  }

  for x in -24..36 by 3 {
    for y in -24..36 by 3 {
      around = drawn.curves.filter(curve => plane.encloses(curve.outline, at(x, y)))
      strongest = around.map(curve => curve.grade).max() else continue
      for weaker in drawn.curves.filter(curve => curve.grade <= strongest) {
        expect around.count(curve => curve.grade == weaker.grade) == 1
      }
    }
  }
}

test "islands are numbered, and listed after weaker curves" {
  drawn = contours_of([circle(8, 5, x: -10), circle(6, 30), circle(8, 5, x: 10)])
  expect drawn.weakest_first().map(index => drawn.name_of(index)) == ["VI", "VIII#1", "VIII#2"]
}
