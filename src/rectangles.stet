// Rectangles on the figure's page, in millimeters.

// y grows downward.
pub data Rect { left: F64, top: F64, width: F64, height: F64 }

pub fn Rect.around(x: F64, y: F64, width: F64, height: F64) -> Rect {
  Rect { left: x - width / 2.0, top: y - height / 2.0, width, height }
}

pub fn Rect.square(middle: (F64, F64), size: F64) -> Rect {
  Rect.around(middle.0, middle.1, size, size)
}

pub fn Rect.right(self) -> F64 { @left + @width }
pub fn Rect.bottom(self) -> F64 { @top + @height }
pub fn Rect.middle(self) -> (F64, F64) { (@left + @width / 2.0, @top + @height / 2.0) }

// How far it is in a straight line from the nearest edge to a place outside.
pub fn Rect.distance_to(self, place: (F64, F64)) -> F64 {
  across = max(max(@left - place.0, place.0 - @right()), 0.0)
  across.hypot(max(max(@top - place.1, place.1 - @bottom()), 0.0))
}

pub fn Rect.grown(self, more: F64) -> Rect {
  Rect {
    left: @left - more,
    top: @top - more,
    width: @width + 2.0 * more,
    height: @height + 2.0 * more,
  }
}

pub fn Rect.without_left(self, cut: F64) -> Rect {
  Rect { ..self, left: @left + cut, width: @width - cut }
}
