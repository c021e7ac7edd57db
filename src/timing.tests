// When the clocks start if a message is delayed.
import ./desk { Desk }
import ./helpers { dated, december, request, reschedule, rules_with }
import ./rules
import ./sample_case {
  addition_at, desk_with_booking, desk_with_request, fraud, pause, reply_at,
  request_for_third_number, reschedule_at,
}

// Blue's request from the 1st only turns up for the run that ends on the 9th at 10:00.
fn desk_with_delayed_request() -> Desk {
  var desk = Desk()
  _ = desk.run(december(8, "14:00"))
  expect desk.run(december(9, "10:00"), [request("blue", "a", december(1, "10:00"), ["+1"])])
    == ["blue/a opened, due 10T10:00"]
  desk
}

test "a delayed request leaves the donor all of its time after the run that accepts it" {
  var desk = desk_with_delayed_request()
  expect desk.run(december(10, "10:00")) == []
  expect desk.run(december(10, "10:01"))
    == ["blue/a missed by red", "blue/a scheduled for 10T20:00"]
}

test "a reply is in time from a delayed request's receipt up to the new deadline" {
  var desk = desk_with_delayed_request()
  received = each(december(1, "10:00"), december(7, "10:00"), december(10, "10:00"))
  expect desk.run(december(31, "10:00"), [reply_at(received, fraud)]) == ["blue/a rejected"]
}

test "a pause only uses up the donor's time once its clock has started" {
  var desk = desk_with_delayed_request()
  (objected, due) = each(
    (december(1, "15:00"), "11T11:00"),
    (december(9, "10:00"), "11T10:00"),
    (december(9, "13:00"), "10T15:00"),
  )
  batch = [reply_at(objected, pause), reply_at(december(10, "10:00"), :correction)]
  expect desk.run(december(10, "11:00"), batch).last() == "blue/a resumed, due {due}"
}

test "a pause before the clock starts keeps that clock's allowance, even under new rules" {
  var desk = desk_with_delayed_request()
  desk.rules = rules.parse(
    each(
      rules_with("2026-12-25", "2026-12-09"),
      rules_with(`"from": "09:00"`, `"from": "06:00"`),
      rules_with(`"answer_hours": 8`, `"answer_hours": 2`),
    )
  )
  batch = [reply_at(december(2, "15:00"), pause), reply_at(december(10, "09:00"), :correction)]
  expect desk.run(december(10, "09:00"), batch).last() == "blue/a resumed, due 10T17:00"
}

test "a refused correction that's made good starts the donor's clock at the end of that run" {
  var desk = desk_with_request()
  correction = reply_at(december(1, "12:00"), :correction)
  expect desk.run(december(1, "13:00"), [correction]) == ["blue/a refused: not_awaited"]
  expect desk.run(december(9, "10:00"), [reply_at(december(1, "11:00"), pause)])
    == ["blue/a paused, due 11T10:00", "blue/a resumed, due 09T17:00"]
}

test "a message from the very end of the last run isn't delayed" {
  var desk = desk_with_request()
  objection = reply_at(december(1, "10:00"), pause)
  expect desk.run(december(9, "10:00"), [objection])
    == ["blue/a paused, due 03T10:00", "blue/a missed by blue", "blue/a lapsed"]
}

test "a later pause and correction don't take back the time that a delayed correction gave" {
  var desk = desk_with_request()
  _ = desk.run(december(1, "15:00"), [reply_at(december(1, "13:00"), pause)])
  batch = [
    addition_at(december(1, "14:00"), ["+3"]),
    reply_at(december(1, "15:30"), pause),
    reply_at(december(1, "16:00"), :correction),
  ]
  expect desk.run(december(4, "09:00"), batch) == [
    "blue/a resumed, due 04T17:00, for +1 +2 +3",
    "blue/a paused, due 07T17:00",
    "blue/a resumed, due 04T17:00",
  ]
}

test "a delayed request defers only its own case's clocks, and only in its own run" {
  var desk = desk_with_request()
  _ = desk.run(december(1, "12:00"))
  batch = [
    request_for_third_number(),
    reply_at(december(1, "13:00"), pause, "blue/b"),
    reply_at(december(1, "13:00"), pause),
  ]
  expect desk.run(december(2, "09:00"), batch)[1..]
    == ["blue/b paused, due 03T17:00", "blue/a paused, due 03T13:00"]
  correction = reply_at(december(2, "10:00"), :correction, "blue/b")
  expect desk.run(december(2, "16:00"), [correction]) == ["blue/b resumed, due 03T10:00"]
}

test "a reply from the very end of the last run that's made good starts its clock after this one" {
  var desk = desk_with_request()
  _ = desk.run(december(1, "13:00"), [reply_at(december(1, "13:00"), :correction)])
  expect desk.run(december(9, "10:00"), [reply_at(december(1, "11:00"), pause)])
    == ["blue/a paused, due 11T10:00", "blue/a resumed, due 09T17:00"]
}

test "a delayed request doesn't put off the lead time of a prompt approval or reschedule" {
  var desk = desk_with_booking("2026-12-15")
  batch = [
    dated(request_for_third_number(), "2026-12-03"),
    reply_at(december(1, "13:00"), :approval, "blue/b"),
    reschedule("blue", "blue/b", december(1, "14:00"), "2026-12-01"),
  ]
  expect desk.run(december(9, "10:00"), batch)[1..] == [
    "blue/b scheduled for 03T20:00",
    "blue/b not before 2026-12-01",
    "blue/b scheduled for 01T20:00",
    "blue/b completed",
  ]
}

test "a delayed reschedule, or a delayed message that's refused, defers no clock" {
  var desk = desk_with_request()
  _ = desk.run(december(1, "12:00"))
  found = each(
    reschedule_at(december(1, "11:00"), "2026-12-15"),
    reply_at(december(1, "11:00"), :correction),
  )
  expect desk.run(december(2, "09:00"), [found, reply_at(december(1, "13:00"), pause)]).last()
    == "blue/a paused, due 03T13:00"
}
