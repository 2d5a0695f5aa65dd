import ./shapes { at, report_ids, town }

test "a report is known by its town's name, place and grades, whatever its source" {
  posta = town("Posta", "VI", 3)
  set_aside = report_ids([town("Trevi", "VIII", 9), posta])
  expect is_set_aside(posta, set_aside) and not is_set_aside(posta, [])
  expect is_set_aside(Town { ..town("Posta", "6", 3), source: "A parish book" }, set_aside)

  other = each(
    town("posta", "VI", 3),
    Town { ..posta, place: Point { ..at(3, 0), y: 1 } },
    town("Posta", "VI-VII", 3),
    town("Posta", "V-VI", 3),
    town("Posta", "?", 3),
    town("Posta", "VIII", 9),
  )
  expect not is_set_aside(other, set_aside)
}
