import ./shapes { at, circle, diamond }
import ./sitting { Sitting, escape, small_ring }

fn points_of(seat: Sitting, curve: Size) -> List<Point> {
  seat.state.contours().curves[curve].points
}

test "dragging a point past a town changes its verdict at once" {
  var seat = Sitting([circle(7, 10)])
  expect seat.press("j ").contains("Dragging VII") and seat.state.cursor == at(0, -10)
  expect seat.press("k").contains("1 disagree")
  expect seat.press("kk").contains("0 disagree")
  _ = seat.press(" k")
  expect points_of(seat, 0)[3] == seat.state.viewport.step(at(0, -10), 0, -3)
}

test "a point stops short of another curve" {
  var seat = Sitting([circle(6, 20), circle(7, 10)])
  expect seat.press("l " + "l".repeat(30)).contains("would cross a curve of grade VI.")
  expect 17_000 < points_of(seat, 1)[0].x < 20_000 and seat.state.cursor == points_of(seat, 1)[0]
}

test "Esc puts back a point that was moved or added" {
  var seat = Sitting([circle(7, 10)])
  _ = seat.press("{each(" ", "a")}Lk")
  expect points_of(seat, 0) != diamond(0, 0, 10)
  _ = seat.press(escape)
  expect points_of(seat, 0) == diamond(0, 0, 10)
}

test "a point is added between its neighbors, on the side nearest the cursor" {
  var seat = Sitting([circle(7, 10)])
  _ = seat.press("HKa ")
  added = seat.state.cursor
  expect added.x < 0 and added.y > 0
  expect points_of(seat, 0) == [at(10, 0), at(0, 10), added, at(-10, 0), at(0, -10)]
}

test "only a point under the cursor is removed, and three have to stay" {
  var seat = Sitting([circle(7, 10)])
  expect seat.press("lx").contains("There's no point here")
  _ = seat.press("..x")
  expect points_of(seat, 0) == [at(10, 0), at(-10, 0), at(0, -10)]
  expect seat.press(" x").contains("at least three points") and points_of(seat, 0).size == 3
}

test "each change is one step to undo and redo" {
  var seat = Sitting([circle(7, 30)])
  before = seat.state.study
  _ = seat.press(each("d{small_ring}\r", " lllk ", "alk ", ".x", "alx.x", ">", "X"))
  after = seat.state.study
  expect after != before

  _ = seat.press("u")
  expect seat.state.study == before
  expect seat.press("u").contains("nothing to undo")
  _ = seat.press("U")
  expect seat.state.study == after
}

test "a new change ends what can be redone, but a point that wasn't moved doesn't" {
  var seat = Sitting([circle(7, 30)])
  _ = seat.press(">u  U")
  expect seat.grades() == [8]
  expect seat.press("u<U").contains("nothing to redo") and seat.grades() == [6]
}
