// Finds the way for a straight line that joins a label to what it names.
import math { tau }
import ./rectangles { Rect }
import ./room { Room }

// It runs from the curve or the mark to the label.
pub data Join { from: (F64, F64), to: (F64, F64) }

// A way that a line might go. Its direction has a length of 1.
pub data Ray { from: (F64, F64), right: F64, down: F64 }

const directions = 48

// A shorter joining line would hardly be seen.
pub const min_length = 1.5

// The room that a line needs, and the room that it then keeps to itself.
const needed_width = 0.5
const kept_width = 0.7

pub fn rays_from(place: (F64, F64)) -> List<Ray> {
  List.filled_by(directions, index => {
    angle = tau * F64(index) / F64(directions)
    Ray { from: place, right: angle.cos(), down: angle.sin() }
  })
}

pub fn Ray.at(self, length: F64) -> (F64, F64) {
  (@from.0 + length * @right, @from.1 + length * @down)
}

// The rectangle that a ray meets squarely at `tip`, in the middle of one side.
pub fn Ray.rect_at(self, tip: (F64, F64), width: F64, height: F64) -> Rect {
  if @is_level() {
    Rect.around(tip.0 + (width / 2.0).copysign(@right), tip.1, width, height)
  } else {
    Rect.around(tip.0, tip.1 + (height / 2.0).copysign(@down), width, height)
  }
}

// A ray is level up to some 53° from the horizontal. That takes in the diagonals, since a wide
// label that was centered on a slanting ray's tip would reach back over its start. No ray has this
// very slope, so rounding never treats two that mirror each other differently.
const min_level_share = 0.6

// Whether the ray meets a label at its left or right end, and not at its top or bottom.
pub fn Ray.is_level(self) -> Bool { @right.abs() > min_level_share }

// Lengthens all the rays together until `fits` accepts a label at the tip of one. A ray stops at
// the frame, a label, another line, and any mark but that of the town at position `own`.
pub fn shortest(
  free: Room,
  take rays: List<Ray>,
  own: Size?,
  least: F64,
  fits: fn(Ray, (F64, F64)) -> Bool,
) -> (Ray, (F64, F64))? {
  var length = 0.0
  while not rays.is_empty() {
    rays.retain(ray => free.is_open(Rect.square(ray.at(length), needed_width), own))
    if length >= least and rays.first_where(ray => fits(ray, ray.at(length))) is some(ray) {
      return (ray, ray.at(length))
    }

    length += room.cell_mm
  }

  none
}

// Places along a line, at most a cell apart. The last is just short of its end.
pub fn places_between(a: (F64, F64), b: (F64, F64)) -> List<(F64, F64)> {
  count = ((b.0 - a.0).hypot(b.1 - a.1) / room.cell_mm).to_int() else panic("a page is finite")
  List.filled_by(count + 1, step => {
    share = F64(step) / F64(count + 1)
    (a.0 + share * (b.0 - a.0), a.1 + share * (b.1 - a.1))
  })
}

// Keeps later labels and lines away from a label, and from its own line if it has one.
pub fn take_room(edit free: Room, label: Rect, join: Join?) {
  free.occupy(label)
  line = join else return
  for place in places_between(line.from, line.to) { free.occupy(Rect.square(place, kept_width)) }
}
