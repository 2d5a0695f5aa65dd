// Choosing which reports count: setting one aside, taking it back, and how near they have to be.
part of desk

pub fn Desk.toggle_set_aside(edit self, town: Size) {
  require @mode is :browsing

  // It moves no curve, and changes nothing else about the interpretation.
  claim @study.current()
    == Interpretation { ..(old @study).current(), set_aside: @study.current().set_aside }

  // It affects just the rows that are alike in name, place and grades, and none with no report.
  claim every other in @study.towns.value {
    (setting_aside.is_set_aside(other, @study.current().set_aside)
        != setting_aside.is_set_aside(other, (old @study).current().set_aside))
      == (other.report is not :lost
        and Town { ..other, source: @study.towns[town].source } == @study.towns[town])
  }

  id = setting_aside.report_id(@study.towns[town])
    else return @notice.add("There's no report to set aside for {@study.towns[town].name}.")
  set_aside = setting_aside.toggled(@study.current().set_aside, id)
  @study.revise(Interpretation { ..@study.current(), set_aside })
  @settle()
}

// Acts on the town that the status line describes.
pub fn Desk.toggle_set_aside_at_cursor(edit self) {
  claim @contours() == (old self).contours()
  claim if old @mode is not :browsing { identical(@study, old @study) and @mode == old @mode }

  if unfinished_work(@mode) is some(work) { return @notice.add("Not set aside: {work} first.") }

  index = @town_at_cursor() else return @notice.add("There's no town here to set aside.")
  town = @study.towns[index]

  // She goes to the town, or its new verdict could give the cell, and the next key, to another.
  if town.report is not :lost { (@cursor, @visited) = (town.place, index) }
  @toggle_set_aside(index)
}

// Changes how near a town has to be to count as evidence.
pub fn Desk.widen_reach(edit self, km: Int) {
  reach = Reach.of(@study.current().reach.checked_add(km) else return) else return
  @study.revise(Interpretation { ..@study.current(), reach })
  @settle()
}
