// A case's date, and the reschedules that change it.
import ./helpers { dated, december, request, reschedule, rules_with }
import ./rules
import ./sample_case {
  desk_with_booking, desk_with_request, pause, reply_at, reschedule_at, strict_rules, with_id,
}

test "an approval books the first window from the case's date on, after the lead time" {
  (date, window) = each(
    ("2026-12-15", "15T20:00"),
    ("2026-12-25", "28T20:00"),
    ("2026-12-01", "02T20:00"),
    ("0000-01-01", "02T20:00"),
  )
  var desk = desk_with_request(not_before: date)
  expect desk.run(december(1, "17:00"), [reply_at(december(1, "16:00"), :approval)])
    == ["blue/a scheduled for {window}"]
}

test "silence is still judged at its deadline, and books a window from local midnight on" {
  var desk = desk_with_request(rules_with("20:00", "00:00"), not_before: "2026-12-15")
  expect desk.run(december(2, "10:01")) == ["blue/a missed by red", "blue/a scheduled for 15T00:00"]
}

test "a reschedule leaves the clock running, and the approval goes by its date" {
  var desk = desk_with_request()
  expect desk.run(december(2, "10:00"), [reschedule_at(december(1, "15:00"), "2026-12-15")])
    == ["blue/a not before 2026-12-15"]
  expect desk.run(december(2, "10:01")) == ["blue/a missed by red", "blue/a scheduled for 15T20:00"]
}

test "a transfer can be put off up to the very moment of its window" {
  var desk = desk_with_booking("2026-12-03")
  expect desk.run(december(8, "20:00"), [reschedule_at(december(3, "20:00"), "2026-12-08")])
    == ["blue/a not before 2026-12-08", "blue/a scheduled for 08T20:00"]
  expect desk.run(december(9, "10:00"), [reschedule_at(december(8, "20:01"), "2026-12-15")])
    == ["blue/a completed", "blue/a refused: not_awaited"]
}

test "a transfer that's brought forward keeps the lead time from the reschedule" {
  var desk = desk_with_booking("2026-12-15")
  (received, window) = each(("15:00", "02T20:00"), ("15:01", "03T20:00"))
  expect desk.run(december(31, "10:00"), [reschedule_at(december(2, received), "2026-12-01")])
    == ["blue/a not before 2026-12-01", "blue/a scheduled for {window}", "blue/a completed"]
}

test "a case keeps a window that suits its new date, even inside the lead time or too small now" {
  var desk = desk_with_booking("2026-12-03")
  desk.rules = rules.parse(rules_with(`"capacity": 3`, `"capacity": ` + each("1", "2", "4")))
  expect desk.run(december(3, "20:01"), [
    reschedule_at(december(3, each("09:00", "19:00")), "2026-12-03"),
  ]) == ["blue/a not before 2026-12-03", "blue/a completed"]
}

test "a reschedule takes no other case's place, and the room it leaves goes to a later booking" {
  var desk = desk_with_booking("2026-12-03")
  noon = december(1, "12:00")
  batch = [
    dated(request("blue", "b", noon, ["+3", "+4"]), "2026-12-03"),
    reply_at(noon, :approval, "blue/b"),
    reschedule_at(noon, "2026-12-04"),
    reschedule("blue", "blue/b", noon, "2026-12-03"),
  ]
  expect desk.run(noon, batch)[1..] == [
    "blue/b scheduled for 04T20:00",
    "blue/a not before 2026-12-04",
    "blue/a scheduled for 07T20:00",
    "blue/b not before 2026-12-03",
    "blue/b scheduled for 03T20:00",
  ]
}

test "a refused reschedule changes nothing" {
  var desk = desk_with_booking("2026-12-15")
  before = desk.registry.register.cases
  at = december(9, "10:00")
  (message, reason) = each(
    (reschedule("red", "blue/a", at, "2026-12-10"), "wrong_sender"),
    (reschedule_at(at, "2027-03-02"), "date_too_far"),
    (reschedule_at(december(1, "09:00"), "2026-12-10"), "unknown_case"),
    (with_id("a", reschedule_at(at, "2026-12-10")), "duplicate_id"),
  )
  expect desk.run(at, [message]) == ["blue/a refused: {reason}"]
  expect desk.registry.register.cases == before
}

test "a delayed reschedule's lead time counts from the end of its run" {
  var desk = desk_with_booking("2026-12-15")
  _ = desk.run(december(2, "09:00"))
  expect desk.run(december(7, "16:00"), [reschedule_at(december(1, "13:00"), "2026-12-02")])
    == ["blue/a not before 2026-12-02", "blue/a scheduled for 08T20:00"]
}

test "a delayed reschedule is superseded by a later one, even once the numbers have moved" {
  var desk = desk_with_booking("2026-12-15")
  until = december(each(2, 9), "10:00")
  _ = desk.run(until, [reschedule_at(december(1, "14:00"), "2026-12-08")])
  expect desk.run(until, [reschedule_at(december(1, "13:00"), "2026-12-10")])
    == ["blue/a refused: superseded"]
}

test "of two reschedules from the same moment, the one that's given last stands" {
  var desk = desk_with_request()
  _ = desk.run(december(1, "15:00"), [reschedule_at(december(1, "14:00"), "2026-12-08")])
  expect desk.run(december(1, "15:00"), [reschedule_at(december(1, "14:00"), "2026-12-10")])
    == ["blue/a not before 2026-12-10"]
}

test "a reschedule is only overtaken if it would have counted" {
  var desk = desk_with_booking("2026-12-03")
  _ = desk.run(december(4, "10:00"))
  (received, date, reason) = each(
    ("20:00", "2026-12-15", "overtaken"),
    ("20:01", "2026-12-15", "not_awaited"),
    ("20:00", "2027-12-15", "date_too_far"),
  )
  expect desk.run(december(4, "10:00"), [reschedule_at(december(3, received), date)])
    == ["blue/a refused: {reason}"]
}

test "a delayed reschedule doesn't revive a lapsed case, but holds if an approval does" {
  var desk = desk_with_request(strict_rules())
  _ = desk.run(december(4, "10:00"))
  expect desk.run(december(4, "11:00"), [reschedule_at(december(2, "10:00"), "2026-12-15")])
    == ["blue/a not before 2026-12-15"]
  expect desk.run(december(4, "12:00"), [reply_at(december(1, "11:00"), :approval)])
    == ["blue/a not missed by red", "blue/a scheduled for 15T20:00"]
}

test "a delayed pause doesn't undo a reschedule" {
  var desk = desk_with_request()
  _ = desk.run(december(2, "12:00"), [reschedule_at(december(2, "11:00"), "2026-12-15")])
  batch = [
    reply_at(december(1, "11:00"), pause),
    reply_at(december(2, "13:00"), :correction),
    reply_at(december(2, "14:00"), :approval),
  ]
  expect desk.run(december(2, "15:00"), batch).last() == "blue/a scheduled for 15T20:00"
}
