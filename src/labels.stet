// Notes what's on the figure's map, and gives the room that's left to the curves' grades, and then
// to the towns' names.
import ./evidence { Stretch }
import ./grade_labels { GradeLabel }
import ./joins
import ./plane { Point, Ring }
import ./projection { Projection }
import ./rectangles { Rect }
import ./room { Room }
import ./study { Study }
import ./symbols
import ./town_labels { TownLabel }

pub data Labels { grades: List<GradeLabel>, towns: List<TownLabel> }

// Places along an outline, at most a cell apart.
fn places_along(outline: Ring, paper: Projection) -> List<(F64, F64)> {
  var places = List<(F64, F64)>()
  for i in 1..outline.size {
    places += joins.places_between(paper.mm_of(outline[i - 1]), paper.mm_of(outline[i]))
  }

  places
}

// Where an outline turns from solid to dashed, or back. The first run doesn't count, since it only
// begins where the closed line happens to.
fn dash_ends(pieces: [Stretch]) -> List<Point> {
  pieces.chunks_by(piece => piece.has_evidence)[1..].map(run => run[0].from)
}

// `marks` has the rectangle of each town's mark.
pub fn place(current: Study, paper: Projection, marks: [Rect]) -> Labels {
  (drawn, found) = (current.current().contours, current.current_findings())
  var free = Room(paper.frame())
  for index, mark in marks {
    free.reserve(mark)
    free.put_mark(symbols.mark_extent(found.towns[index].verdict, mark), index)
  }

  lines = drawn.curves.map(curve => places_along(curve.outline, paper))
  for index, line in lines {
    for place in line { free.plot(place, index) }
    for end in dash_ends(found.curves[index].stretches) {
      free.plot(paper.mm_of(end), index, is_dash_end: true)
    }
  }

  grades = grade_labels.place(edit free, drawn, lines)
  Labels { grades, towns: town_labels.place(edit free, current, marks) }
}
