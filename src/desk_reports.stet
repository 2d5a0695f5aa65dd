// Setting a town's report aside, and taking it back.
part of desk

pub fn Desk.toggle_set_aside(edit self, town: Size) {
  require @mode is :browsing

  // It moves no curve, and changes nothing else about the interpretation.
  claim @study.current()
    == Interpretation { ..(old @study).current(), set_aside: @study.current().set_aside }

  // It affects just the rows that are alike in name, place and grades, and none with no report.
  claim every other in @study.towns.value {
    (setting_aside.is_set_aside(other, @study.current().set_aside)
        != setting_aside.is_set_aside(other, (old @study).current().set_aside))
      == (other.report is not :lost
        and Town { ..other, source: @study.towns[town].source } == @study.towns[town])
  }

  id = setting_aside.report_id(@study.towns[town])
    else return @notice.add("There's no report to set aside for {@study.towns[town].name}.")
  set_aside = setting_aside.toggled(@study.current().set_aside, id)
  @study.revise(Interpretation { ..@study.current(), set_aside })
  @settle()
}

// Acts on the town that the status line describes.
pub fn Desk.toggle_set_aside_at_cursor(edit self) {
  claim @contours() == (old self).contours()
  claim if old @mode is not :browsing { identical(@study, old @study) and @mode == old @mode }

  match @mode {
    :dragging(_) => return @notice.add("Not set aside: drop the point that's held first.")
    :drawing(_) => return @notice.add("Not set aside: close or cancel the draft first.")
    :browsing => {}
  }

  index = @town_at_cursor() else return @notice.add("There's no town here to set aside.")
  town = @study.towns[index]

  // She goes to the town, or its new verdict could give the cell, and the next key, to another.
  if town.report is not :lost { (@cursor, @visited) = (town.place, index) }
  @toggle_set_aside(index)
}
