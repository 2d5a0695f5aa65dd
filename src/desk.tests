import extra/tui
import ./earth
import ./samples
import ./shapes { at, circle, contours_of, diamond, town }
import ./sitting { Sitting, escape, small_ring }
import ./study_file

fn points_of(seat: Sitting, curve: Size) -> List<Point> {
  seat.state.contours().curves[curve].points
}

test "dragging a point past a town changes its verdict at once" {
  var seat = Sitting([circle(7, 10)])
  expect seat.press("j ").contains("Dragging VII") and seat.state.cursor == at(0, -10)
  expect seat.press("k").contains("1 disagree")
  expect seat.press("kk").contains("0 disagree")
  _ = seat.press(" k")
  expect points_of(seat, 0)[3] == seat.state.viewport.step(at(0, -10), 0, -3)
}

test "Shift-Tab selects the next curve outward, . and , go round its points, and Enter drags one" {
  var seat = Sitting.of(samples.study(), (120, 40))
  expect seat.press("\x1b[Z").contains("▸ VIII       1,717 km²")
  for (key, place) in [
    (".", "42.80°N 13.32°E"),
    (",", "42.91°N 13.05°E"),
    (",", "42.82°N 12.87°E"),
  ] {
    _ = seat.press(key)
    expect earth.place_label(seat.state.cursor) == place
  }

  expect seat.press(".\r").contains("Dragging VIII")
  expect seat.press("l\r").contains("▸ VIII       1,718 km²") and seat.state.mode is :browsing
  expect earth.place_label(seat.state.cursor) == "42.91°N 13.07°E"
  expect points_of(seat, 2).has(seat.state.cursor)
  expect seat.press("u").contains("▸ VIII       1,717 km²")
}

test "a point stops short of another curve" {
  var seat = Sitting([circle(6, 20), circle(7, 10)])
  expect seat.press("l " + "l".repeat(30)).contains("would cross a curve of grade VI.")
  expect 17_000 < points_of(seat, 1)[0].x < 20_000 and seat.state.cursor == points_of(seat, 1)[0]
}

test "Esc puts back a point that was moved or added" {
  var seat = Sitting([circle(7, 10)])
  _ = seat.press("{each(" ", "a")}Lk")
  expect points_of(seat, 0) != diamond(0, 0, 10)
  _ = seat.press(escape)
  expect points_of(seat, 0) == diamond(0, 0, 10)
}

test "a point is added between its neighbors, on the side nearest the cursor" {
  var seat = Sitting([circle(7, 10)])
  _ = seat.press("HKa ")
  added = seat.state.cursor
  expect added.x < 0 and added.y > 0
  expect points_of(seat, 0) == [at(10, 0), at(0, 10), added, at(-10, 0), at(0, -10)]
}

test "only a point under the cursor is removed, and three have to stay" {
  var seat = Sitting([circle(7, 10)])
  expect seat.press("lx").contains("There's no point here")
  _ = seat.press("..x")
  expect points_of(seat, 0) == [at(10, 0), at(-10, 0), at(0, -10)]
  expect seat.press(" x").contains("at least three points") and points_of(seat, 0).size == 3
}

test "the point under the cursor is removed even if one in the next cell is nearer" {
  others = [at(1, 3), at(20, 3), at(20, -20), at(0, -20)]
  var seat = Sitting([Curve(7, [at(0, 2)] + others)])
  _ = seat.press("kx")
  expect points_of(seat, 0) == others
}

test "each change is one step to undo and redo" {
  var seat = Sitting([circle(7, 30)])
  before = seat.state.study
  _ = seat.press(each("d{small_ring}\r", " lllk ", "alk ", ".x", "alx.x", ">", "X", "s"))
  after = seat.state.study
  expect after != before

  _ = seat.press("u")
  expect seat.state.study == before
  expect seat.press("u").contains("nothing to undo")
  _ = seat.press("U")
  expect seat.state.study == after
}

test "a new change ends what can be redone, but a point that wasn't moved doesn't" {
  var seat = Sitting([circle(7, 30)])
  _ = seat.press(">u  U")
  expect seat.grades() == [8]
  expect seat.press("u<U").contains("nothing to redo") and seat.grades() == [6]
}

test "a point is dragged with the mouse, and stays at its last good place" {
  var seat = Sitting([circle(6, 20), circle(7, 10)])
  _ = seat.point(:press(:left), at(10, 0))
  _ = seat.point(:drag(:left), at(15, 0))
  expect seat.point(:drag(:left), at(30, 0)).contains("would cross")
  expect seat.state.settled.current().contours.curves[1].points == diamond(0, 0, 10)
  expect not seat.point(:release(:left), at(30, 0)).contains("Dragging")
  expect (points_of(seat, 1)[0].x - 15_000).abs() < 1000

  _ = seat.press("u")
  expect points_of(seat, 1) == diamond(0, 0, 10)
}

// Presses the button and lets it go, and returns what the screen then shows.
fn click(edit seat: Sitting, place: Point) -> Text {
  _ = seat.point(:press(:left), place)
  seat.point(:release(:left), place)
}

test "a click on a point selects its curve without moving it" {
  var seat = Sitting([circle(6, 20), circle(7, 10)])
  _ = click(edit seat, at(20, 0))
  expect seat.state.selected == 0 and seat.state.revision == 0
}

test "a click on a point that's shown doesn't pick up another curve's, which isn't" {
  inner = Curve(7, [at(0, 2), at(-10, 2), at(-10, -8), at(0, -8)])
  outer = Curve(6, [at(1, 3), at(-12, 4), at(-12, -10), at(2, -10)])
  var seat = Sitting([outer, inner])
  expect seat.point(:press(:left), at(0, 2)).contains("Dragging VII")
}

test "a curve can be drawn by clicks" {
  var seat = Sitting()
  _ = seat.press("d")
  for corner in diamond(0, 0, 20) { _ = click(edit seat, corner) }
  expect seat.press("\r").contains("▼ Posta") and points_of(seat, 0).size == 4
}

test "a curve that's closed by a click and refused still says why once the button is up" {
  var seat = Sitting([circle(6, 20)])
  _ = seat.press("d")
  for corner in diamond(20, 0, 10) { _ = click(edit seat, corner) }
  expect click(edit seat, at(30, 0)).contains("Refused: the curve would cross a curve of grade VI.")
}

type Position = Int where 0 <= it <= 3
type Work = widen | duplicate | remove | look_at(Position) | drag_and_cancel | undo | redo

// The model gives each interpretation an id of its own, since a copy has the same reach.
data Model { reaches: List<Int>, ids: List<Int>, open: Int }

test "undo and redo among rivals agree with a plain list of her changes" (works: List<Work>) {
  first = Interpretation { name: "First", contours: contours_of([circle(7, 10)]) }
  var state = Desk(Study.of([town("A", "V", 0)], [first, Interpretation { ..first, reach: 50 }], 0))
  var model = Model { reaches: [15, 50], ids: [-2, -1], open: 0 }
  var changes = List<(Model, Model)>()
  var done = 0
  for turn, work in works {
    before = model
    state.notice.clear()
    match work {
      :widen => {
        state.widen_reach(1)
        model.reaches[model.open] += 1
      }
      :duplicate => {
        state.add_rival(true)
        model = Model {
          reaches: model.reaches + [model.reaches[model.open]],
          ids: model.ids + [turn],
          open: model.reaches.size,
        }
      }
      :remove => {
        state.remove_rival()
        if model.reaches.size > 1 {
          model.reaches.remove(model.open)
          model.ids.remove(model.open)
        }

        model.open = max(model.open - 1, 0)
      }
      :look_at(position) => {
        model.open = position % model.reaches.size
        state.open_rival(model.open)
      }
      :drag_and_cancel => {
        state.pick_up()
        state.move_by(1, 0)
        state.cancel()
      }
      :undo => {
        state.undo()
        if done > 0 { (model, done) = (changes[done - 1].0, done - 1) }
      }
      :redo => {
        state.redo()
        if done < changes.size { (model, done) = (changes[done].1, done + 1) }
      }
    }

    if work is :widen | :duplicate | :remove and model != before {
      changes = changes[..done] + [(before, model)]
      done += 1
    }

    if work is :undo | :redo {
      is_another = model.ids[model.open] != before.ids[before.open]
      expect state.notice.contains("opened") == is_another
      if is_another { expect state.notice.contains(state.study.current().name) }
    }

    expect state.study.rivals.map(rival => Int(rival.reach)) == model.reaches
    expect state.study.open == model.open and state.settled.value == state.study
    expect state.study.rivals.all(rival => rival.contours == first.contours)
  }
}

type Offset = Int where -60 <= it <= 60

test "a point that the mouse moves either gets there, or the screen says why not" (
  x: Offset,
  y: Offset,
  is_dragged: Bool,
) {
  var seat = Sitting([circle(6, 30), circle(7, 15)])
  (view, target) = (seat.state.viewport, at(x / 2, y / 2))
  if is_dragged {
    _ = seat.point(:press(:left), at(15, 0))
    _ = seat.point(:drag(:left), target)
  } else {
    _ = seat.press("l ")
    _ = seat.point(:press(:left), target)
  }

  screen = seat.point(:release(:left), target)
  has_arrived = view.cell_of(points_of(seat, 1)[0]) == view.cell_of(target)
  expect has_arrived != screen.contains("Refused: ")
}

test "fitting shows every town and line, of a draft and a traced rival too" (
  open: (Offset, Offset),
  traced: (Offset, Offset),
  drafted: List<(Offset, Offset)>,
) {
  rings = [circle(6, 10, open.0, open.1), circle(6, 10, traced.0, traced.1)]
  rivals = rings.map(ring => Interpretation { name: "A", contours: contours_of([ring]) })
  var state = Desk(Study.of([town("A", "V", 0)], rivals, 0))
  state.trace_next()
  state.start_curve()
  for (x, y) in drafted {
    state.move_to(at(x, y))
    state.place_point()
  }

  state.fit()
  var shown = rings.flat_map(ring => ring.outline) + [at(0, 0), state.cursor]
  if state.mode is :drawing(draft) and not draft.points.is_empty() {
    shown += curves.smooth(draft.points) else panic("it's far from the map's edge")
  }

  for place in shown {
    (column, row) = state.viewport.cell_of(place)
    expect state.viewport.has_cell(column, row)
  }
}

type Spot = Int where -4 <= it <= 4
type Way = Int where 0 <= it <= 3

test "Space, x and a click all act on the point that's shown in the cell, however close others are" (
  x: Spot,
  y: Spot,
  corner: Way,
) {
  var seat = Sitting([circle(6, 11, x, y), circle(7, 10, x, y)])
  (view, shown) = (seat.state.viewport, diamond(x, y, 10)[corner])
  (column, row) = view.cell_of(shown)
  seat.state.move_to(view.place_of(column, row))
  match each("space", "x", "click") {
    "space" => _ = seat.press(" ")
    "click" => _ = seat.point(:press(:left), shown)
    else => {
      _ = seat.press("x")
      expect points_of(seat, 1) == diamond(x, y, 10).filter(point => point != shown)
      return
    }
  }

  expect seat.state.mode == :dragging(Grip { curve: 1, point: corner })
}

test "a click picks up a point just if one is in or beside its cell" (
  x: Spot,
  y: Spot,
  right: Spot,
  down: Spot,
) {
  var seat = Sitting([circle(7, 3, x, y)])
  view = seat.state.viewport
  (column, row) = (view.columns / 2 + right, view.rows / 2 + down / 2)
  is_beside = diamond(x, y, 3)
    .map(point => view.cell_of(point))
    .any(cell => (cell.0 - column).abs() <= 1 and (cell.1 - row).abs() <= 1)
  expect seat.point(:press(:left), view.place_of(column, row)).contains("Dragging") == is_beside
}

type Input = key(u8) | draw_ring | mouse(u8, Offset, Offset)

const mouse_acts: [tui.MouseAction; 4] = [:press(:left), :drag(:left), :release(:left), :scroll_up]

fn send(edit seat: Sitting, input: Input) {
  match input {
    :key(choice) => {
      events = seat.session.active_events().filter(event => event != :key(:char('q'), :plain))
      seat.session.send_event(events[choice % events.size])
      _ = seat.screen()
    }
    :draw_ring => _ = seat.press("dl hk hj lj \r")
    :mouse(choice, x, y) => _ = seat.point(mouse_acts[choice % 4], at(x, y))
  }
}

test "whatever she does, the study can be read back, and undo leads to where she began" (
  inputs: List<Input>,
) {
  set_time_limit(480s)
  var seat = Sitting([circle(6, 30), circle(7, 15)], (70, 16))
  start = seat.state.study
  for input in inputs { send(edit seat, input) }

  var state = seat.state
  state.cancel()
  expect study_file.decode(study_file.encode(state.study), state.study.towns.value) == state.study
  while not state.past.is_empty() { state.undo() }
  expect state.study == start
}
