// Finds room in the figure for each town's name and report: beside its mark, or else joined to it
// by a line.
import ./fonts { Anchor, Font }
import ./joins { Join, Ray }
import ./prominence { rank_in_figure }
import ./rectangles { Rect }
import ./room { Room, ink_margin }
import ./study { Study }
import ./symbols
import ./towns { Town }

// The text may well be narrower than its rectangle, so it's anchored on the side of its town.
pub data TownLabel { text: Text, rect: Rect, anchor: Anchor, join: Join? = none }

// From a mark to its own label.
const gap = 2.2 * room.cell_mm

// Kept clear around a town with no report, so that no other town's report seems to be its own.
const berth = 0.8

// Around a label that has a joining line. If that touched the text, it could be read as an I.
const text_gap = 0.3

// The places for a label that touch `around`, from the best to the worst.
fn label_rects(around: Rect, width: F64) -> List<(Rect, Anchor)> {
  height = Font.label.height()
  (x, y) = around.middle()
  (right, left) = (around.right(), around.left - width)
  (above, level, below) = (around.top - height, y - height / 2.0, around.bottom())
  corners: List<(F64, F64, Anchor)> = [
    (right, level, :start),
    (left, level, :end),
    (x - width / 2.0, above, :middle),
    (x - width / 2.0, below, :middle),
    (right, y - height, :start),
    (right, y, :start),
    (left, y - height, :end),
    (left, y, :end),
    (around.left, above, :start),
    (around.left, below, :start),
    (right - width, above, :end),
    (right - width, below, :end),
  ]
  corners.map(((from, top, anchor)) => (Rect { left: from, top, width, height }, anchor))
}

// A label's text, and the most room that it takes. `name_widths` is the least and the most that
// comes before its report, if it has one.
data Wording { text: Text, width: F64, name_widths: (F64, F64)? }

fn Wording.new(town: Town) -> Wording {
  :graded(range) = town.report
    else return Wording { text: town.name, width: Font.label.width(town.name), name_widths: none }

  name = "{town.name} "
  text = name + range.label()
  Wording {
    text,
    width: Font.label.width(text),
    name_widths: (Font.label.least_width(name), Font.label.width(name)),
  }
}

// Whether the label fits in a rectangle with no curve through its report, in any typeface. A narrow
// name draws the report to the left, unless the text is anchored at its end.
fn Wording.fits(self, free: Room, rect: Rect, anchor: Anchor) -> Bool {
  if not free.is_free(rect) { return false }
  (least, most) = @name_widths else return true
  report = rect.without_left(least + anchor.share * (most - least))
  not free.has_curve(report.grown(ink_margin))
}

// Whether a label is plainly nearest to its own mark, however wide its text turns out to be.
fn TownLabel.is_nearest(self, own: (F64, F64), others: [Rect]) -> Bool {
  reach = fonts.least_filled(@rect, @text, :label, @anchor).distance_to(own)
  others.all(other => @rect.distance_to(other.middle()) > reach + room.cell_mm)
}

// `spaces` has all the room that each town's mark takes, and this town's is at `own`.
fn label_beside(free: Room, town: Town, spaces: [Rect], own: Size) -> TownLabel? {
  (wording, space) = (Wording(town), spaces[own])
  choices = [gap, gap + berth]
    .flat_map(away => label_rects(space.grown(away), wording.width))
    .filter(((rect, anchor)) => wording.fits(free, rect, anchor))
  if choices.is_empty() { return none }

  // It's best to have no curve run through the name either.
  others = spaces[..own] + spaces[own + 1..]
  choices
    .map(((rect, anchor)) => TownLabel { text: wording.text, rect, anchor })
    .filter(label => label.is_nearest(space.middle(), others))
    .min_by(label => free.ink_in(label.rect))
}

// A text is anchored where its line comes to it, so that the two meet in any typeface.
fn anchor_for(ray: Ray) -> Anchor {
  if not ray.is_level() { :middle } else if ray.right > 0.0 { :start } else { :end }
}

// The line doesn't stop on a curve, or it would seem to join the town to that.
fn joined_label(free: Room, town: Town, mark: Rect, own: Size) -> TownLabel? {
  (wording, height) = (Wording(town), Font.label.height())
  least = mark.width / 2.0 + joins.min_length + text_gap
  (ray, tip) = try joins.shortest(free, joins.rays_from(mark.middle()), own, least, (ray, tip) => {
    rect = ray.rect_at(tip, wording.width, height)
    free.is_free(rect.grown(text_gap))
      and wording.fits(free, rect, anchor_for(ray))
      and not free.has_curve(Rect.square(tip, 2.0 * (text_gap + ink_margin)))
  })

  // The mark of a lost report is hollow, so its line begins at the edge.
  inside = if town.report is :lost {
    symbols.mark_extent(:no_report, mark).width / 2.0
  } else {
    0.0
  }

  join = Join {
    from: ray.at(inside / max(ray.right.abs(), ray.down.abs())),
    to: (tip.0 - text_gap * ray.right, tip.1 - text_gap * ray.down),
  }

  rect = ray.rect_at(tip, wording.width, height)
  TownLabel { text: wording.text, rect, anchor: anchor_for(ray), join }
}

// The positions of the towns that have a cell to themselves. No label or line could tell the
// others apart, and it would be slow to find that out for each of thousands.
fn told_apart(marks: [Rect]) -> List<Size> {
  cells = marks.map(mark => (room.cells(mark.middle().0), room.cells(mark.middle().1)))
  var counts = Map<(Int, Int), Int>()
  for cell in cells { counts.increment(cell) }
  List
    .filled_by(marks.size, index => Size(index))
    .filter(index => counts.get(cells[index]) == some(1))
}

pub fn place(edit free: Room, current: Study, marks: [Rect]) -> List<TownLabel> {
  found = current.current_findings()
  var spaces = List<Rect>()
  for index, town in current.towns.value {
    spaces.push(if town.report is :lost { marks[index].grown(berth) } else { marks[index] })
    free.reserve(spaces[index])
  }

  var placed = List<TownLabel>()

  // A line could take the room beside another town, so in each rank the lines come last.
  order = told_apart(marks).sorted_by(index => rank_in_figure(found.towns[index].verdict))
  for equals in order.chunks_by(index => rank_in_figure(found.towns[index].verdict)) {
    var waiting = List<Size>()
    for index in equals {
      if label_beside(free, current.towns[index], spaces, index) is some(label) {
        joins.take_room(edit free, label.rect, label.join)
        placed.push(label)
      } else {
        waiting.push(index)
      }
    }

    for index in waiting {
      label = joined_label(free, current.towns[index], marks[index], index) else continue
      joins.take_room(edit free, label.rect, label.join)
      placed.push(label)
    }
  }

  placed
}
