// The state of the interface, and what the archivist can do to it. It uses no ports.
part desk_points, desk_reports, desk_rivals

import unicode
import ./contours { Contours }
import ./curves { Curve, CurveGrade, Fault }
import ./evidence { Reach }
import ./plane { Point }
import ./prominence
import ./setting_aside
import ./study { Interpretation, Study, keeps_rivals, lacks_open }
import ./towns { Town }
import ./viewport { Viewport }

// A curve that's being drawn. It's no part of the study until it's closed and accepted.
pub data Draft { grade: CurveGrade, points: List<Point> = [] }

// A point that has been picked up.
pub data Grip { curve: Size, point: Size }

pub type Mode = browsing | drawing(Draft) | dragging(Grip)

// What she has to do before anything that needs a finished study, if she's in the middle of a
// change.
pub table unfinished_work(mode: Mode) -> Str? {
  :browsing    => none
  :drawing(_)  => "close or cancel the draft"
  :dragging(_) => "drop the point that's held"
}

// The first row that the rivals page shows. Unless she has scrolled since the desk's last revision,
// it follows the open interpretation.
pub data Scroll { top: Size = 0, scrolled_at: Int? = none }

pub type Page = map | rivals(Scroll) | towns(row: Size) | help

// The grade that's offered for the first curve, at which damage begins.
const first_grade = 6

// One finished change. Each side has the interpretation open that she was working on then, so undo
// and redo show her what they change, whichever rival she has opened since.
type Step { before: Frozen<Study>, after: Frozen<Study> }
  // It revised, removed or added one interpretation.
  claim keeps_rivals(@before, @after) or lacks_open(@before, @after) or lacks_open(@after, @before)

pub type Desk {
  pub readonly study: Study,
  // The study after the last finished change. It differs from `study` only during a drag.
  pub readonly settled: Frozen<Study>,
  // This goes up whenever `settled` changes.
  pub readonly revision: Int = 0,
  past: List<Step> = [],
  future: List<Step> = [],
  pub readonly viewport: Viewport,
  pub readonly cursor: Point,
  pub readonly mode: Mode = :browsing,
  // The position of a curve in the open interpretation.
  pub readonly selected: Size? = none,
  // The position of a rival whose curves are traced over the map.
  pub readonly traced: Size? = none,
  pub page: Page = :map,
  // The new name of the open interpretation, while it's being typed.
  pub typed_name: Text? = none,
  // What she should know about the last key, such as why it did nothing.
  pub notice: Text = "",
  // The position of the last town that she went to, which may share its place with others.
  visited: Size? = none,
  // Until she pans or zooms, the map is fitted again whenever the screen changes size.
  is_fitted: Bool = true,
}
  // No action changes a rival. Those that are left out here each claim what they do.
  claim every pub method except [open_rival, add_rival, remove_rival, undo, redo] {
    keeps_rivals(old @study, @study)
  }

  claim keeps_rivals(@settled, @study)
  claim every pub method {
    if shows_settled(old @mode, old @study, old @settled) { shows_settled(@mode, @study, @settled) }
  }

  // Nothing is settled, and so nothing is saved, while a point is held or a draft is open.
  claim every method {
    if @mode is not :browsing { identical(@settled, old @settled) }
  }

  // No change goes unseen by whoever saves.
  claim every method {
    @revision > old @revision or (@revision == old @revision and identical(@settled, old @settled))
  }

  // Each step of the history starts where the one before it ended.
  claim every index, step in @past {
    step.after.rivals
      == if index + 1 < @past.size { @past[index + 1].before.rivals } else { @settled.rivals }
  }

  claim every index, step in @future {
    step.before.rivals
      == if index + 1 < @future.size { @future[index + 1].after.rivals } else { @settled.rivals }
  }

// Unless she's in the middle of a change, what she sees is the settled study.
spec fn shows_settled(mode: Mode, shown: Study, settled: Study) -> Bool {
  mode is not :browsing or shown.rivals == settled.rivals
}

// Whether every interpretation that isn't open afterward is as it was. One may have gone.
spec fn hides_no_change(before: Study, after: Study) -> Bool {
  if after.rivals.size == before.rivals.size {
    every index, rival in before.rivals { index == after.open or after.rivals[index] == rival }
  } else if after.rivals.size > before.rivals.size {
    lacks_open(after, before)
  } else {
    any gone in 0..before.rivals.size {
      after.rivals == before.rivals[..gone] + before.rivals[gone + 1..]
    }
  }
}

pub fn Desk.new(take opened: Study) -> Desk {
  claim identical(result.study, old opened) and identical(result.settled.value, old opened)

  // The size is a stand-in until the screen gives its own.
  fitted = Viewport.around(opened.landmarks(), 80, 24)
  var state = Desk {
    settled: Frozen.of(opened),
    study: opened,
    viewport: fitted,
    cursor: fitted.center,
  }

  state.select_strongest()
  state
}

pub fn Desk.contours(self) -> read Contours { @study.current().contours }

fn Desk.select_strongest(edit self) { @selected = @contours().weakest_first().last() }

fn Desk.refuse(edit self, fault: Fault) { @notice = "Refused: {fault.message()}." }

fn Desk.set_contours(edit self, take drawn: Contours) {
  @study.revise(Interpretation { ..@study.current(), contours: drawn })
}

// Ends a change to the open interpretation.
fn Desk.settle(edit self) { @settle_on(@study) }

// Ends a change, which is then one step for undo.
fn Desk.settle_on(edit self, take changed: Study) {
  proved require keeps_rivals(@settled, changed)
    or lacks_open(@settled, changed)
    or lacks_open(changed, @settled)

  @mode = :browsing
  @study = changed
  if @study.rivals == @settled.rivals { return }
  before = replace(edit @settled, Frozen.of(@study))
  @past.push(Step { before, after: @settled })
  @future.clear()
  @revision += 1
}

// Whether going from one side of a step to the other opens another interpretation than the one at
// `open`. If one comes or goes, it's the open one of the side that has it.
fn opens_another(open: Size, from: Study, to: Study) -> Bool {
  if to.rivals.size == from.rivals.size { return open != to.open }
  if to.rivals.size > from.rivals.size or open == from.open { return true }
  to.open != if open > from.open { open - 1 } else { open }
}

// Ends a jump from `left` to a study that was settled already. The traced rival and the selected
// curve go by their positions, which may now mean others.
fn Desk.arrive_from(edit self, left: Study) {
  @mode = :browsing
  @revision += 1
  is_other_open = @study.open != left.open
  if is_other_open or @study.rivals.size != left.rivals.size { @traced = none }
  if is_other_open or @contours().curves.size != left.current().contours.curves.size {
    @select_strongest()
  }
}

pub fn Desk.undo(edit self) {
  claim hides_no_change(old @settled, @settled)
  claim if (old @past).last() is some(step) {
    identical(@study, step.before.value) and identical(@future, old @future + [step])
  }

  step = @past.pop() else return @notice.add("There's nothing to undo.")
  if opens_another(@study.open, step.after, step.before) {
    @notice = "Undo opened \"{step.before.current().name}\"."
  }

  @settled = step.before
  @future.push(step)
  left = replace(edit @study, @settled.value)
  @arrive_from(left)
}

pub fn Desk.redo(edit self) {
  claim hides_no_change(old @settled, @settled)
  claim if (old @future).last() is some(step) {
    identical(@study, step.after.value) and identical(@past, old @past + [step])
  }

  step = @future.pop() else return @notice.add("There's nothing to redo.")
  if opens_another(@study.open, step.before, step.after) {
    @notice = "Redo opened \"{step.after.current().name}\"."
  }

  @settled = step.after
  @past.push(step)
  left = replace(edit @study, @settled.value)
  @arrive_from(left)
}

pub fn Desk.fit(edit self) {
  var places = @study.landmarks() + [@cursor]
  if @traced is some(rival) { places += @study.rivals[rival].corners() }
  if @mode is :drawing(draft) and not draft.points.is_empty() {
    places += curves.smooth(draft.points) else draft.points
  }

  @viewport = Viewport.around(places, @viewport.columns, @viewport.rows)
  @is_fitted = true
}

pub fn Desk.resize(edit self, columns: Size, rows: Size) {
  if (columns, rows) == (@viewport.columns, @viewport.rows) { return }
  (@viewport.columns, @viewport.rows) = (columns, rows)
  if @is_fitted { @fit() } else { @viewport.follow(@cursor) }
}

pub fn Desk.zoom(edit self, is_closer: Bool) {
  @viewport.zoom(is_closer, @cursor)
  @is_fitted = false
}

fn Desk.put_cursor(edit self, place: Point) {
  center = @viewport.center
  @cursor = place
  @viewport.follow(place)
  if @viewport.center != center { @is_fitted = false }
}

// A point that's held moves with the cursor, and stops it if the curve can't follow.
pub fn Desk.move_to(edit self, place: Point) {
  claim @mode == old @mode and identical(@settled, old @settled)

  if @mode is :dragging(grip) {
    curve = @contours().curves[grip.curve]
    var points = curve.points
    points[grip.point] = place
    @reshape(grip.curve, curve.grade, points) catch fault { return @refuse(fault) }
  }

  @put_cursor(place)
}

pub fn Desk.move_by(edit self, right: Int, down: Int) {
  claim @mode == old @mode and identical(@settled, old @settled)

  @move_to(@viewport.step(@cursor, right, down))
}

// Where towns crowd together, the lowest gets the room, and in a tie the first in the file. A town
// that she has gone to comes first for as long as the cursor is on it.
pub fn Desk.precedence(self, town: Size) -> Int {
  if @visited == some(town) and @study.towns[town].place == @cursor { return 0 }
  prominence.rank_on_screen(@study.current_findings().towns[town].verdict)
}

// The position of the town that's shown in the cursor's cell.
pub fn Desk.town_at_cursor(self) -> Size? {
  claim (result is not none) == any town in @study.towns.value {
    @viewport.cell_of(town.place) == @viewport.cell_of(@cursor)
  }

  var here = List<Size>()
  for index, town in @study.towns.value {
    if @viewport.cells_apart(town.place, @cursor) == 0 { here.push(index) }
  }

  here.min_by(index => @precedence(index))
}

// Goes to a town, and selects a curve that contradicts it if the selected one doesn't.
pub fn Desk.visit_town(edit self, index: Size) {
  @page = :map
  @put_cursor(@study.towns[index].place)
  @visited = index
  found = @study.current_findings().curves
  if @selected is some(curve) and found[curve].exceptions.has(index) { return }
  if found.find_where(curve => curve.exceptions.has(index)) is some(curve) { @selected = curve }
}

// Goes to each town that disagrees in turn.
pub fn Desk.visit_exception(edit self) {
  count = @study.towns.size
  first = if @visited is some(index) { index + 1 } else { 0 }
  for step in first..first + count {
    if @study.current_findings().towns[step % count].verdict.disagrees {
      return @visit_town(step % count)
    }
  }

  @notice = "No town disagrees."
}

// Offers the grade after the strongest that's drawn, since curves are mostly drawn from the
// outside.
pub fn Desk.start_curve(edit self) {
  strongest = @contours().curves.map(curve => curve.grade).max()
  grade = if strongest is some(drawn) { min(drawn + 1, 12) } else { first_grade }
  @mode = :drawing(Draft { grade })
}

// Coming back to the first point closes the curve.
pub fn Desk.place_point(edit self) {
  :drawing(draft) = edit @mode else return
  if draft.points.last() == some(@cursor) { return }
  if draft.points.first() is some(first)
      and @viewport.cell_of(first) == @viewport.cell_of(@cursor) {
    return @close_curve()
  }

  draft.points.push(@cursor)
}

pub fn Desk.take_back_point(edit self) {
  if edit @mode is :drawing(draft) { _ = draft.points.pop() }
}

// A draft that's refused stays open, so that it can be mended.
pub fn Desk.close_curve(edit self) {
  :drawing(draft) = @mode else return
  var drawn = copy @contours()
  drawn.add(Curve(draft.grade, draft.points)) catch fault { return @refuse(fault) }
  @selected = drawn.curves.size - 1
  @set_contours(drawn)
  @settle()
}

// Drops the draft, or puts back the point that's held.
pub fn Desk.cancel(edit self) {
  claim identical(@settled, old @settled) and identical(@study, @settled.value)

  @study = @settled.value
  @mode = :browsing
}

// Changes the grade of the draft, or else of the selected curve.
pub fn Desk.regrade(edit self, change: Int) {
  if edit @mode is :drawing(draft) {
    draft.grade = CurveGrade.of(draft.grade + change) else return
    return
  }

  index = @selected else return
  curve = @contours().curves[index]
  grade = CurveGrade.of(curve.grade + change) else return
  @reshape(index, grade, curve.points) catch fault { return @refuse(fault) }
  @settle()
}

fn Desk.reshape(edit self, index: Size, grade: CurveGrade, take points: List<Point>) {
  var drawn = copy @contours()
  drawn.replace(index, Curve(grade, points))
  @set_contours(drawn)
}

// Selects the next curve inward, or outward if `step` is -1.
pub fn Desk.select_next(edit self, step: Int) {
  order = @contours().weakest_first()
  position = order.find(@selected else return) else panic("the selected curve is drawn")
  @selected = order[(position + step).floor_mod(order.size)]
}

pub fn Desk.remove_curve(edit self) {
  var drawn = copy @contours()
  drawn.remove(@selected else return) catch fault { return @refuse(fault) }
  @set_contours(drawn)
  @select_strongest()
  @settle()
}
