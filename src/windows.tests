import ./helpers { moment, rules_with }

// Windows take one number at 06:00 on Thursdays, and three at 20:00 on weekdays. The one on
// Wednesday 23 December 2026 has two already, and that Friday is a holiday.
fn window_for(number_count: Size, earliest: Str) -> Text {
  with_mornings = rules.parse(
    rules_with(`"capacity": 3}`, `"capacity": 3}, {"days": ["thu"], "at": "06:00", "capacity": 1}`)
  )
  loads = Map.of_pairs([(moment("2026-12-23T20:00:00+01:00"), 2)])
  slot = first_with_room(with_mornings, loads, moment(earliest), number_count)
  with_mornings.calendar.format(slot.window)
}

test "a case gets the first window that has room for all of its numbers" {
  expect window_for(1, "2026-12-23T20:00:00+01:00") == "2026-12-23T20:00:00+01:00"
  expect window_for(1, "2026-12-23T20:00:01+01:00") == "2026-12-24T06:00:00+01:00"
  expect window_for(2, "2026-12-23T09:00:00+01:00") == "2026-12-24T20:00:00+01:00"
}

test "no window is held on a holiday" {
  expect window_for(1, "2026-12-25T09:00:00+01:00") == "2026-12-28T20:00:00+01:00"
}
