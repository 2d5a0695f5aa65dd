// Making, naming and choosing interpretations.
part of desk

// Looking at another interpretation is saved, but isn't a step to undo.
pub fn Desk.open_rival(edit self, index: Size) {
  claim @study.open == index and @settled.rivals == old @settled.rivals

  if index == @study.open { return }
  var switched = @settled.value
  switched.switch_to(index)
  @settled = Frozen.of(switched)
  left = replace(edit @study, @settled.value)
  @arrive_from(left)
}

// Adds an interpretation, which is either blank or a copy of the open one.
pub fn Desk.add_rival(edit self, is_copy: Bool) {
  claim lacks_open(@study, old @settled)

  var grown = @settled.value
  name = grown.unused_name()
  grown.add(
    if is_copy { Interpretation { ..grown.current(), name } } else { Interpretation { name } }
  )
  @settle_on(grown)
  @select_strongest()
}

pub fn Desk.remove_rival(edit self) {
  claim if old @study.rivals.size == 1 {
    identical(@study, old @study)
  } else {
    lacks_open(old @settled, @study)
  }

  if @study.rivals.size == 1 {
    return @notice.add("The only interpretation can't be removed.")
  }

  @notice = "Removed {@study.current().name}. Press u to undo."
  var rest = @settled.value
  rest.remove()
  @settle_on(rest)
  @traced = none
  @select_strongest()
}

// Gives the open interpretation the name that was typed, unless that's blank.
pub fn Desk.rename(edit self) {
  typed = @typed_name.take() else return
  name = unicode.trim(typed)
  if name.is_empty() { return }
  @study.revise(Interpretation { ..@study.current(), name })
  @settle()
}

// Traces each of the other interpretations in turn, and then none.
pub fn Desk.trace_next(edit self) {
  if @study.rivals.size == 1 {
    return @notice.add("There's no rival yet. Press r to make one.")
  }

  var next = if @traced is some(index) { index + 1 } else { 0 }
  if next == @study.open { next += 1 }
  @traced = if next < @study.rivals.size { next } else { none }
}
