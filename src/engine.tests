import ./desk { Desk }
import ./helpers { addition, dated, december, example_rules, request, reschedule, rules_with }
import ./sample_case {
  addition_at, desk_after_correction, desk_with_booking, desk_with_pause, desk_with_request, fraud,
  pause, reply_at, reschedule_at, strict_rules, request_for_third_number, with_id,
}

test "an approved case moves in its window, and not before" {
  var desk = desk_with_request()
  expect desk.run(december(1, "20:00"), [reply_at(december(1, "15:00"), :approval)])
    == ["blue/a scheduled for 01T20:00"]
  expect desk.carriers() == ["red", "red", "red"]
  expect desk.run(december(1, "20:01")) == ["blue/a completed"]
  expect desk.carriers() == ["blue", "blue", "red"]
}

test "an approval too close to a window gets the next one" {
  var desk = desk_with_request()
  expect desk.run(december(1, "21:00"), [reply_at(december(1, "15:01"), :approval)])
    == ["blue/a scheduled for 02T20:00"]
}

test "silence has its consequence once" {
  var desk = desk_with_request()
  expect desk.run(december(2, "10:00")) == []
  expect desk.run(december(2, "10:01")) == ["blue/a missed by red", "blue/a scheduled for 02T20:00"]
  expect desk.run(december(2, "10:01")) == [] and desk.run(december(2, "19:00")) == []
}

test "the rules can make silence a no" {
  var desk = desk_with_request(strict_rules())
  expect desk.run(december(31, "10:00")) == ["blue/a missed by red", "blue/a lapsed"]
  expect desk.carriers() == ["red", "red", "red"]
}

test "a late run judges a jumbled batch by when each message was received" {
  var desk = desk_with_request(strict_rules())
  batch = [
    reply_at(december(3, "16:00"), :approval),
    reply_at(december(3, "11:00"), :correction),
    reply_at(december(1, "13:00"), pause),
  ]
  expect desk.run(december(31, "10:00"), batch) == [
    "blue/a paused, due 03T13:00",
    "blue/a resumed, due 03T16:00",
    "blue/a scheduled for 04T20:00",
    "blue/a completed",
  ]
  expect desk.run(december(31, "11:00"), batch) == []
}

test "a case lapses if its correction doesn't come" {
  var desk = desk_with_request()
  objection = reply_at(december(1, "13:00"), pause)
  expect desk.run(december(31, "10:00"), [objection])
    == ["blue/a paused, due 03T13:00", "blue/a missed by blue", "blue/a lapsed"]
}

test "a message from after the run's end is kept for a later run" {
  var desk = desk_with_request()
  cancellation = reply_at(december(1, "13:00"), :cancellation)
  expect desk.run(december(1, "12:00"), [cancellation]) == []
  expect desk.run(december(31, "10:00")) == ["blue/a cancelled"]
}

test "a reply from before its request has no case" {
  var desk = desk_with_request()
  expect desk.run(december(1, "12:00"), [reply_at(december(1, "09:00"), :approval)])
    == ["blue/a refused: unknown_case"]
}

test "an accepted message's id can't be used again" {
  var desk = desk_with_request()
  expect desk.run(december(1, "12:00"), [request("blue", "a", december(1, "11:00"), ["+3"])])
    == ["blue/a refused: duplicate_id"]
}

test "a delayed objection that was in time stops a transfer that silence had approved" {
  var desk = desk_with_request()
  _ = desk.run(december(2, "11:00"))
  objection = reply_at(december(2, "10:00"), fraud)
  expect desk.run(december(31, "10:00"), [objection])
    == ["blue/a not missed by red", "blue/a rejected"]
  expect desk.carriers() == ["red", "red", "red"] and desk.registry.misses.is_empty()
}

test "numbers that have moved stay moved, but the miss is still withdrawn" {
  var desk = desk_with_request()
  _ = desk.run(december(3, "11:00"))
  objection = reply_at(december(2, "10:00"), fraud)
  expect desk.run(december(31, "10:00"), [objection])
    == ["blue/a not missed by red", "blue/a refused: overtaken"]
  expect desk.carriers() == ["blue", "blue", "red"] and desk.registry.misses.is_empty()
}

test "a delayed cancellation from the very moment of the window is overtaken" {
  var desk = desk_with_request()
  _ = desk.run(december(3, "11:00"))
  cancellation = reply_at(december(2, "20:00"), :cancellation)
  expect desk.run(december(3, "12:00"), [cancellation]) == ["blue/a refused: overtaken"]
}

test "an overtaken cancellation doesn't excuse the donor's silence" {
  var desk = desk_with_request()
  _ = desk.run(december(3, "11:00"))
  cancellation = reply_at(december(1, "10:00"), :cancellation)
  expect desk.run(december(3, "12:00"), [cancellation]) == ["blue/a refused: overtaken"]
}

test "a delayed approval only withdraws the miss if silence has approved already" {
  var desk = desk_with_request()
  until = december(each(2, 3), "11:00")
  _ = desk.run(until)
  expect desk.run(until, [reply_at(december(1, "11:00"), :approval)])
    == ["blue/a not missed by red"]
}

test "a delayed approval revives a lapsed case, for a window that's still to come" {
  var desk = desk_with_request(strict_rules())
  _ = desk.run(december(4, "11:00"))
  expect desk.run(december(4, "12:00"), [reply_at(december(1, "11:00"), :approval)])
    == ["blue/a not missed by red", "blue/a scheduled for 04T20:00"]
}

test "a lapsed case isn't revived once another has one of its numbers" {
  var desk = desk_with_request(strict_rules())
  _ = desk.run(december(4, "11:00"), [request("green", "b", december(4, "10:00"), ["+2"])])
  expect desk.run(december(4, "12:00"), [reply_at(december(1, "11:00"), :approval)])
    == ["blue/a not missed by red", "blue/a refused: overtaken"]
}

test "a cancellation that found its case lapsed counts when the case is revived" {
  var desk = desk_with_request(strict_rules())
  _ = desk.run(december(4, "11:00"), [reply_at(december(3, "11:00"), :cancellation)])
  expect desk.run(december(31, "12:00"), [reply_at(december(1, "11:00"), :approval)])
    == ["blue/a not missed by red", "blue/a scheduled for 04T20:00", "blue/a cancelled"]
}

test "a cancellation counts even if it reaches the command before its request" {
  var desk = desk_with_request()
  cancellation = reply_at(december(1, "12:00"), :cancellation, "blue/b")
  expect desk.run(december(1, "13:00"), [cancellation]) == ["blue/b refused: unknown_case"]
  expect desk.run(december(1, "14:00"), [request("blue", "b", december(1, "11:00"), ["+3"])])
    == ["blue/b opened, due 02T14:00", "blue/b cancelled"]
}

test "a delayed request is refused if its number was busy then, or has been asked for since" {
  var desk = desk_with_request()
  _ = desk.run(december(4, "11:00"))
  batch = [
    request("green", "early", december(1, "09:00"), ["+1"]),
    request("green", "busy", december(1, "11:00"), ["+1"]),
  ]
  expect desk.run(december(4, "12:00"), batch)
    == ["green/early refused: overtaken", "green/busy refused: number_busy"]
}

test "a delayed final objection from before a pause ends its case" {
  var desk = desk_after_correction()
  expect desk.run(december(1, "15:00"), [reply_at(december(1, "11:00"), fraud)])
    == ["blue/a rejected"]
  expect desk.run(december(31, "10:00")) == []
  expect desk.carriers() == ["red", "red", "red"] and desk.registry.misses.is_empty()
}

test "a delayed final objection from before a pause undoes the silence after it" {
  var desk = desk_after_correction()
  _ = desk.run(december(2, "20:00"))
  expect desk.run(december(31, "10:00"), [reply_at(december(1, "11:00"), fraud)])
    == ["blue/a not missed by red", "blue/a rejected"]
  expect desk.carriers() == ["red", "red", "red"]
}

test "a delayed final objection stops a transfer that a later approval had booked" {
  var desk = desk_with_request()
  _ = desk.run(december(1, "14:00"), [reply_at(december(1, "12:00"), :approval)])
  expect desk.run(december(31, "10:00"), [reply_at(december(1, "11:00"), fraud)])
    == ["blue/a rejected"]
}

test "a final objection ends a paused case, whether it's prompt or delayed" {
  var desk = desk_with_request()
  objection = reply_at(december(1, "12:00"), pause)
  correction = reply_at(december(1, "13:00"), :correction)
  _ = desk.run(each(objection.received, december(2, "19:00")), [objection, correction])
  _ = desk.run(december(31, "10:00"), [reply_at(december(1, "12:30"), fraud)])
  expect desk.carriers() == ["red", "red", "red"] and desk.registry.misses.is_empty()
}

test "a final objection counts after a delayed correction that was sent again" {
  var desk = desk_after_correction()
  batch = [reply_at(december(1, "12:15"), :correction), reply_at(december(1, "12:30"), fraud)]
  expect desk.run(december(31, "10:00"), batch) == ["blue/a refused: overtaken", "blue/a rejected"]
}

test "a delayed approval from before a pause leaves no correction owing" {
  var desk = desk_with_request()
  objection = reply_at(december(1, "12:00"), pause)
  _ = desk.run(december(4, "11:00"), [objection])
  expect desk.run(december(4, "12:00"), [reply_at(december(1, "11:00"), :approval)])
    == ["blue/a not missed by blue", "blue/a scheduled for 04T20:00"]
}

test "a delayed pause or correction that was sent again moves no deadline" {
  var desk = desk_after_correction()
  first_try =
    each(reply_at(december(1, "11:00"), pause), reply_at(december(1, "12:30"), :correction))
  expect desk.run(december(2, "11:00"), [first_try]) == ["blue/a refused: overtaken"]
  expect desk.run(december(2, "11:01")) == ["blue/a missed by red", "blue/a scheduled for 02T20:00"]
}

test "a delayed reply that was late or out of turn anyway isn't called overtaken" {
  var desk = desk_after_correction()
  until = december(each(2, 3), "13:00")
  _ = desk.run(until)
  misplaced = each(
    reply_at(december(1, "11:00"), :correction),
    reply_at(december(1, "12:30"), :approval),
    reply_at(december(2, "11:01"), fraud),
  )
  expect desk.run(until, [misplaced]) == ["blue/a refused: not_awaited"]
}

test "a late reply isn't called overtaken once its deadline's miss has been withdrawn" {
  var desk = desk_with_request()
  _ = desk.run(december(3, "11:00"))
  expect desk.run(december(3, "12:00"), [reply_at(december(1, "11:00"), fraud)])
    == ["blue/a not missed by red", "blue/a refused: overtaken"]
  expect desk.run(december(3, "13:00"), [reply_at(december(2, "10:01"), :approval)])
    == ["blue/a refused: not_awaited"]
  expect desk.run(december(3, "14:00"), [reply_at(december(2, "10:00"), :approval)])
    == ["blue/a refused: overtaken"]
}

test "an objection that the rules don't list isn't called overtaken" {
  var desk = desk_with_request()
  _ = desk.run(december(1, "14:00"), [reply_at(december(1, "12:00"), :cancellation)])
  expect desk.run(december(1, "15:00"), [reply_at(december(1, "11:00"), :objection("unpaid"))])
    == ["blue/a refused: unknown_reason"]
}

test "a delayed answer is overtaken by a cancellation" {
  var desk = desk_with_request()
  _ = desk.run(december(1, "14:00"), [reply_at(december(1, "12:00"), :cancellation)])
  expect desk.run(december(1, "15:00"), [reply_at(december(1, "11:00"), :approval)])
    == ["blue/a refused: overtaken"]
}

test "a reply that's tried again keeps its place among the messages of its moment" {
  var desk = desk_with_request()
  noon = december(1, "12:00")
  _ = desk.run(noon, [reply_at(noon, fraud, "blue/b")])
  batch = [request("blue", "b", december(1, "11:00"), ["+3"]), reply_at(noon, :approval, "blue/b")]
  expect desk.run(december(1, "13:00"), batch)
    == ["blue/b opened, due 02T13:00", "blue/b rejected", "blue/b refused: not_awaited"]
}

test "a reply is tried again after a delayed message from the same moment" {
  var desk = desk_with_request()
  noon = december(1, "12:00")
  _ = desk.run(december(1, "13:00"), [reply_at(noon, :cancellation, "blue/b")])
  expect desk.run(december(1, "14:00"), [request("blue", "b", noon, ["+3"])])
    == ["blue/b opened, due 02T14:00", "blue/b cancelled"]
}

test "nothing is awaited after a delayed reply has settled a case" {
  var desk = desk_after_correction()
  _ = desk.run(december(1, "15:00"), [reply_at(december(1, "15:00"), :approval)])
  next = each(reply_at(december(1, "11:30"), fraud), reply_at(december(1, "11:30"), :correction))
  first = reply_at(december(1, "11:00"), each(Reply.approval, fraud))
  expect desk.run(december(1, "16:00"), [first, next]).last() == "blue/a refused: not_awaited"
}

test "a delayed objection counts after a pause and a correction from its own moment" {
  var desk = desk_with_request()
  objection = reply_at(december(1, "11:00"), pause)
  correction = reply_at(objection.received, :correction)
  _ = desk.run(december(2, "11:00"), [objection, correction])
  expect desk.run(december(2, "12:00"), [with_id("again", objection)])
    == ["blue/a not missed by red", "blue/a paused, due 04T12:00"]
}

// Blue's request from the 1st only turns up for the run that ends on the 9th at 10:00.
fn desk_with_delayed_request() -> Desk {
  var desk = Desk()
  _ = desk.run(december(8, "14:00"))
  expect desk.run(december(9, "10:00"), [request("blue", "a", december(1, "10:00"), ["+1"])])
    == ["blue/a opened, due 10T10:00"]
  desk
}

test "a delayed request leaves the donor all of its time after the run that accepts it" {
  var desk = desk_with_delayed_request()
  expect desk.run(december(10, "10:00")) == []
  expect desk.run(december(10, "10:01"))
    == ["blue/a missed by red", "blue/a scheduled for 10T20:00"]
}

test "a reply is in time from a delayed request's receipt up to the new deadline" {
  var desk = desk_with_delayed_request()
  received = each(december(1, "10:00"), december(7, "10:00"), december(10, "10:00"))
  expect desk.run(december(31, "10:00"), [reply_at(received, fraud)]) == ["blue/a rejected"]
}

test "a pause only uses up the donor's time once its clock has started" {
  var desk = desk_with_delayed_request()
  (objected, due) = each(
    (december(1, "15:00"), "11T11:00"),
    (december(9, "10:00"), "11T10:00"),
    (december(9, "13:00"), "10T15:00"),
  )
  batch = [reply_at(objected, pause), reply_at(december(10, "10:00"), :correction)]
  expect desk.run(december(10, "11:00"), batch).last() == "blue/a resumed, due {due}"
}

test "a pause before the clock starts keeps that clock's allowance, even under new rules" {
  var desk = desk_with_delayed_request()
  desk.rules = rules.parse(
    each(
      rules_with("2026-12-25", "2026-12-09"),
      rules_with(`"from": "09:00"`, `"from": "06:00"`),
      rules_with(`"answer_hours": 8`, `"answer_hours": 2`),
    )
  )
  batch = [reply_at(december(2, "15:00"), pause), reply_at(december(10, "09:00"), :correction)]
  expect desk.run(december(10, "09:00"), batch).last() == "blue/a resumed, due 10T17:00"
}

test "a refused correction that's made good starts the donor's clock at the end of that run" {
  var desk = desk_with_request()
  correction = reply_at(december(1, "12:00"), :correction)
  expect desk.run(december(1, "13:00"), [correction]) == ["blue/a refused: not_awaited"]
  expect desk.run(december(9, "10:00"), [reply_at(december(1, "11:00"), pause)])
    == ["blue/a paused, due 11T10:00", "blue/a resumed, due 09T17:00"]
}

test "a message from the very end of the last run isn't delayed" {
  var desk = desk_with_request()
  objection = reply_at(december(1, "10:00"), pause)
  expect desk.run(december(9, "10:00"), [objection])
    == ["blue/a paused, due 03T10:00", "blue/a missed by blue", "blue/a lapsed"]
}

test "an approval books the first window from the case's date on, after the lead time" {
  (date, window) = each(
    ("2026-12-15", "15T20:00"),
    ("2026-12-25", "28T20:00"),
    ("2026-12-01", "02T20:00"),
    ("0000-01-01", "02T20:00"),
  )
  var desk = desk_with_request(not_before: date)
  expect desk.run(december(1, "17:00"), [reply_at(december(1, "16:00"), :approval)])
    == ["blue/a scheduled for {window}"]
}

test "silence is still judged at its deadline, and books a window from local midnight on" {
  var desk = desk_with_request(rules_with("20:00", "00:00"), not_before: "2026-12-15")
  expect desk.run(december(2, "10:01")) == ["blue/a missed by red", "blue/a scheduled for 15T00:00"]
}

test "a reschedule leaves the clock running, and the approval goes by its date" {
  var desk = desk_with_request()
  expect desk.run(december(2, "10:00"), [reschedule_at(december(1, "15:00"), "2026-12-15")])
    == ["blue/a not before 2026-12-15"]
  expect desk.run(december(2, "10:01")) == ["blue/a missed by red", "blue/a scheduled for 15T20:00"]
}

test "a transfer can be put off up to the very moment of its window" {
  var desk = desk_with_booking("2026-12-03")
  expect desk.run(december(8, "20:00"), [reschedule_at(december(3, "20:00"), "2026-12-08")])
    == ["blue/a not before 2026-12-08", "blue/a scheduled for 08T20:00"]
  expect desk.run(december(9, "10:00"), [reschedule_at(december(8, "20:01"), "2026-12-15")])
    == ["blue/a completed", "blue/a refused: not_awaited"]
}

test "a transfer that's brought forward keeps the lead time from the reschedule" {
  var desk = desk_with_booking("2026-12-15")
  (received, window) = each(("15:00", "02T20:00"), ("15:01", "03T20:00"))
  expect desk.run(december(31, "10:00"), [reschedule_at(december(2, received), "2026-12-01")])
    == ["blue/a not before 2026-12-01", "blue/a scheduled for {window}", "blue/a completed"]
}

test "a case keeps a window that suits its new date, even inside the lead time or too small now" {
  var desk = desk_with_booking("2026-12-03")
  desk.rules = rules.parse(rules_with(`"capacity": 3`, `"capacity": ` + each("1", "2", "4")))
  expect desk.run(december(3, "20:01"), [
    reschedule_at(december(3, each("09:00", "19:00")), "2026-12-03"),
  ]) == ["blue/a not before 2026-12-03", "blue/a completed"]
}

test "a reschedule takes no other case's place, and the room it leaves goes to a later booking" {
  var desk = desk_with_booking("2026-12-03")
  noon = december(1, "12:00")
  batch = [
    dated(request("blue", "b", noon, ["+3", "+4"]), "2026-12-03"),
    reply_at(noon, :approval, "blue/b"),
    reschedule_at(noon, "2026-12-04"),
    reschedule("blue", "blue/b", noon, "2026-12-03"),
  ]
  expect desk.run(noon, batch)[1..] == [
    "blue/b scheduled for 04T20:00",
    "blue/a not before 2026-12-04",
    "blue/a scheduled for 07T20:00",
    "blue/b not before 2026-12-03",
    "blue/b scheduled for 03T20:00",
  ]
}

test "a refused reschedule changes nothing" {
  var desk = desk_with_booking("2026-12-15")
  before = desk.registry.register.cases
  at = december(9, "10:00")
  (message, reason) = each(
    (reschedule("red", "blue/a", at, "2026-12-10"), "wrong_sender"),
    (reschedule_at(at, "2027-03-02"), "date_too_far"),
    (reschedule_at(december(1, "09:00"), "2026-12-10"), "unknown_case"),
    (with_id("a", reschedule_at(at, "2026-12-10")), "duplicate_id"),
  )
  expect desk.run(at, [message]) == ["blue/a refused: {reason}"]
  expect desk.registry.register.cases == before
}

test "a delayed reschedule's lead time counts from the end of its run" {
  var desk = desk_with_booking("2026-12-15")
  _ = desk.run(december(2, "09:00"))
  expect desk.run(december(7, "16:00"), [reschedule_at(december(1, "13:00"), "2026-12-02")])
    == ["blue/a not before 2026-12-02", "blue/a scheduled for 08T20:00"]
}

test "a delayed reschedule is superseded by a later one, even once the numbers have moved" {
  var desk = desk_with_booking("2026-12-15")
  until = december(each(2, 9), "10:00")
  _ = desk.run(until, [reschedule_at(december(1, "14:00"), "2026-12-08")])
  expect desk.run(until, [reschedule_at(december(1, "13:00"), "2026-12-10")])
    == ["blue/a refused: superseded"]
}

test "of two reschedules from the same moment, the one that's given last stands" {
  var desk = desk_with_request()
  _ = desk.run(december(1, "15:00"), [reschedule_at(december(1, "14:00"), "2026-12-08")])
  expect desk.run(december(1, "15:00"), [reschedule_at(december(1, "14:00"), "2026-12-10")])
    == ["blue/a not before 2026-12-10"]
}

test "a reschedule is only overtaken if it would have counted" {
  var desk = desk_with_booking("2026-12-03")
  _ = desk.run(december(4, "10:00"))
  (received, date, reason) = each(
    ("20:00", "2026-12-15", "overtaken"),
    ("20:01", "2026-12-15", "not_awaited"),
    ("20:00", "2027-12-15", "date_too_far"),
  )
  expect desk.run(december(4, "10:00"), [reschedule_at(december(3, received), date)])
    == ["blue/a refused: {reason}"]
}

test "a delayed reschedule doesn't revive a lapsed case, but holds if an approval does" {
  var desk = desk_with_request(strict_rules())
  _ = desk.run(december(4, "10:00"))
  expect desk.run(december(4, "11:00"), [reschedule_at(december(2, "10:00"), "2026-12-15")])
    == ["blue/a not before 2026-12-15"]
  expect desk.run(december(4, "12:00"), [reply_at(december(1, "11:00"), :approval)])
    == ["blue/a not missed by red", "blue/a scheduled for 15T20:00"]
}

test "a reschedule that found its case lapsed counts when the case is revived" {
  var desk = desk_with_request(strict_rules())
  expect desk.run(december(4, "10:00"), [reschedule_at(december(3, "10:00"), "2026-12-15")]).last()
    == "blue/a refused: not_awaited"
  expect desk.run(december(9, "10:00"), [reply_at(december(1, "11:00"), :approval)])[2..]
    == ["blue/a not before 2026-12-15", "blue/a scheduled for 15T20:00"]
}

test "a delayed pause doesn't undo a reschedule" {
  var desk = desk_with_request()
  _ = desk.run(december(2, "12:00"), [reschedule_at(december(2, "11:00"), "2026-12-15")])
  batch = [
    reply_at(december(1, "11:00"), pause),
    reply_at(december(2, "13:00"), :correction),
    reply_at(december(2, "14:00"), :approval),
  ]
  expect desk.run(december(2, "15:00"), batch).last() == "blue/a scheduled for 15T20:00"
}

test "a delayed reschedule has refused reschedules tried again, but no reply" {
  var desk = desk_with_request()
  noon = december(1, "12:00")
  _ = desk.run(december(4, "10:00"), [
    reply_at(noon, :correction),
    reply_at(noon, pause),
    reschedule_at(noon, "2027-03-02"),
  ])
  desk.rules.max_days_ahead = 91
  expect desk.run(december(4, "11:00"), [reschedule_at(december(1, "11:00"), "2026-12-15")])
    == ["blue/a not before 2026-12-15", "blue/a not before 2027-03-02"]
}

test "a correction's new numbers join its case in order, once each, and move with it" {
  var desk = desk_with_pause(rules_with(`"capacity": 3`, `"capacity": 4`))
  expect desk.run(december(2, "13:00"), [
    addition_at(december(1, "13:00"), ["+5", "+2", "+3", "+5"]),
  ]) == ["blue/a resumed, due 02T13:00, for +1 +2 +5 +3"]
  expect desk.run(december(3, "10:00"), [request("green", "b", december(2, "13:00"), ["+3"])]) == [
    "green/b refused: number_busy",
    "blue/a missed by red",
    "blue/a scheduled for 02T20:00",
    "blue/a completed",
  ]
  expect desk.carriers() == ["blue", "blue", "blue"]
}

test "a correction that adds no number is an ordinary one, even if the windows have shrunk" {
  var desk = desk_with_pause()
  desk.rules = rules.parse(rules_with(`"capacity": 3`, `"capacity": 1`))
  expect desk.run(december(1, "14:00"), [addition_at(december(1, "13:00"), ["+2", "+1"])])
    == ["blue/a resumed, due 02T11:00"]
}

test "a new number leaves the donor its usual time if that's more than a request's" {
  var desk = desk_with_pause()
  (changed, due) = each(
    (rules_with(`"review_hours": 1`, `"review_hours": 10`), "02T15:00"),
    (rules_with(`"answer_hours": 8`, `"answer_hours": 2`), "02T11:00"),
  )
  desk.rules = rules.parse(changed)
  expect desk.run(december(1, "14:00"), [addition_at(december(1, "13:00"), ["+3"])])
    == ["blue/a resumed, due {due}, for +1 +2 +3"]
}

test "a correction is refused whole for its first fault, and another can follow" {
  var desk = desk_with_pause()
  _ = desk.run(december(1, "12:00"), [request("green", "b", december(1, "12:00"), ["+5"])])
  before = desk.registry.register
  (listed, reason) = each(
    ("+3 +4 +5 +6 +9", "unknown_number"),
    ("+3 +4 +5 +6 3", "unknown_number"),
    ("fax", "unknown_number"),
    ("+3 +4 +5 +6", "several_donors"),
    ("+7", "several_donors"),
    ("+5 +3", "too_many_numbers"),
    ("+1 +5", "number_busy"),
  )
  expect desk.run(december(1, "13:00"), [
    addition_at(december(1, "13:00"), listed.words().map(word => "{word}")),
  ]) == ["blue/a refused: {reason}"]
  expect desk.registry.register == before
  expect desk.run(december(1, "13:00"), [addition_at(december(1, "13:00"), ["+3"])])
    == ["blue/a resumed, due 02T13:00, for +1 +2 +3"]
}

test "a correction that's out of turn is refused for that, whatever its numbers" {
  var desk = desk_with_request()
  numbers: List<Text> = [each("+3", "+9")]
  batch = [
    addition_at(december(1, "13:00"), numbers),
    addition("red", "blue/a", december(1, "13:00"), numbers),
  ]
  expect desk.run(december(1, "13:00"), batch)
    == ["blue/a refused: not_awaited", "blue/a refused: wrong_sender"]
}

test "a delayed correction adds its numbers, even to a lapsed case, with time after its run" {
  var desk = desk_with_pause()
  _ = desk.run(december(each(2, 4), "10:00"))
  expect desk.run(december(7, "10:00"), [addition_at(december(1, "13:00"), ["+3"])]).last()
    == "blue/a resumed, due 08T10:00, for +1 +2 +3"
  expect desk.registry.misses.is_empty()
}

test "a refused correction that's made good adds its numbers" {
  var desk = desk_with_request()
  _ = desk.run(december(1, "14:00"), [addition_at(december(1, "13:00"), ["+3"])])
  expect desk.run(december(7, "10:00"), [reply_at(december(1, "11:00"), pause)]).last()
    == "blue/a resumed, due 08T10:00, for +1 +2 +3"
}

test "a delayed correction's numbers are judged by its receipt, and a refusal leaves its miss" {
  (asked, number, reason) = each(
    ("13:00", "+3", "number_busy"),
    ("13:01", "+3", "overtaken"),
    ("13:01", "+6", "several_donors"),
    ("13:01", "+9", "unknown_number"),
  )
  var desk = desk_with_pause(each(example_rules, strict_rules()))
  _ = desk.run(december(each(1, 4), "16:00"), [
    request("green", "b", december(1, asked), ["+3"]),
    request("red", "c", december(1, asked), ["+6"]),
  ])
  before = desk.registry
  expect desk.run(before.clock, [addition_at(december(1, "13:00"), [number])])
    == ["blue/a refused: {reason}"]
  expect desk.registry.register == before.register and desk.registry.misses == before.misses
  expect desk.run(before.clock, [addition_at(december(1, "13:00"), ["+4"])])
      .last()
      ?.ends_with("for +1 +2 +4")
    == true
}

test "a lost correction has its miss withdrawn after the recipient has asked again" {
  var desk = desk_with_pause()
  again = request("blue", "b", december(4, "10:00"), ["+1", "+2", "+3"])
  until = december(each(4, 9), "11:00")
  _ = desk.run(until, [again])
  expect desk.run(until, [addition_at(december(1, "13:00"), ["+9"])])
    == ["blue/a refused: unknown_number"]
  expect desk.run(until, [addition_at(december(1, "13:00"), ["+3"])])
    == ["blue/a not missed by blue", "blue/a refused: overtaken"]
}

test "a delayed correction that a later one has replaced adds nothing" {
  var desk = desk_with_pause()
  _ = desk.run(december(1, "15:00"), [addition_at(december(1, "14:00"), ["+3"])])
  before = desk.registry.register
  expect desk.run(december(1, "15:00"), [addition_at(december(1, "13:00"), [each("+3", "+4")])])
    == ["blue/a refused: overtaken"]
  expect desk.registry.register == before
}

test "a delayed request is judged by when its number was added to another case" {
  var desk = desk_with_pause()
  _ = desk.run(december(1, "15:00"), [addition_at(december(1, "13:00"), ["+3"])])
  (received, reason) = each(("12:59", "overtaken"), ("13:00", "number_busy"))
  expect desk.run(december(1, "15:00"), [request("green", "b", december(1, received), ["+3"])])
    == ["green/b refused: {reason}"]
}

test "a request is refused for its first faulty number, and a correction for its first reason" {
  var desk = desk_with_pause(rules_with(`"capacity": 3`, `"capacity": 4`))
  _ = desk.run(december(1, "15:00"), [
    request("green", "before", december(1, "12:00"), ["+3"]),
    request("green", "after", december(1, "14:00"), ["+4"]),
  ])
  (first, second, reason) = each(("+3", "+4", "number_busy"), ("+4", "+3", "overtaken"))
  batch = [
    request("blue", "b", december(1, "13:00"), [first, second]),
    addition_at(december(1, "13:00"), [first, second]),
  ]
  expect desk.run(december(1, "15:00"), batch)
    == ["blue/b refused: {reason}", "blue/a refused: number_busy"]
}

test "a delayed approval doesn't answer for a number that was added after it" {
  var desk = desk_with_pause(each(example_rules, strict_rules()))
  _ = desk.run(december(each(1, 2, 3), "15:00"), [addition_at(december(1, "13:00"), ["+3"])])
  before = desk.registry
  expect desk.run(before.clock, [reply_at(december(1, "11:00"), :approval)])
    == ["blue/a refused: overtaken"]
  expect desk.registry.register == before.register and desk.registry.misses == before.misses
}

test "a delayed final objection from before a number was added frees that one too" {
  var desk = desk_with_pause()
  _ = desk.run(december(1, "15:00"), [addition_at(december(1, "13:00"), ["+3"])])
  batch = [
    reply_at(december(1, "11:00"), fraud),
    request("blue", "b", december(1, "15:00"), ["+3"]),
  ]
  expect desk.run(december(1, "15:00"), batch) == ["blue/a rejected", "blue/b opened, due 02T15:00"]
}

test "a delayed correction only makes a refused approval good if it adds no number" {
  var desk = desk_with_pause()
  _ = desk.run(december(1, "15:00"), [reply_at(december(1, "14:00"), :approval)])
  (number, outcome) =
    each(("+2", "blue/a completed"), ("+3", "blue/a resumed, due 03T10:00, for +1 +2 +3"))
  expect desk.run(december(2, "10:00"), [addition_at(december(1, "13:00"), [number])]).last()
    == outcome
}

test "a refused objection is made good though its id has been used again, and both stand" {
  var desk = desk_with_request()
  _ = desk.run(december(1, "12:00"), [
    with_id("7", reply_at(december(1, "11:00"), fraud, "blue/b")),
  ])
  again = request("red", "7", december(1, each("11:00", "13:00")), ["+7"])
  _ = desk.run(december(1, "14:00"), [again])
  expect desk.run(december(1, "15:00"), [request_for_third_number()])
    == ["blue/b opened, due 02T15:00", "blue/b rejected"]
  expect desk.registry.register.case("red/7").stage.is_open()
}

test "a refused cancellation is made good though its id has been used again" {
  var desk = desk_with_pause()
  cancellation = with_id("2", reply_at(december(3, "15:00"), :cancellation))
  _ = desk.run(december(3, "16:00"), [cancellation])
  _ = desk.run(december(3, "17:00"), [request("blue", "2", december(3, "16:30"), ["+3"])])
  expect desk.run(december(4, "10:00"), [reply_at(december(1, "13:00"), :correction)]).last()
    == "blue/a cancelled"
}

test "two refused objections with one id are both made good, whichever request turns up first" {
  var desk = desk_with_request()
  _ = desk.run(december(1, "12:00"), [
    with_id("7", reply_at(december(1, "11:00"), fraud, "blue/b")),
  ])
  _ = desk.run(december(1, "14:00"), [
    with_id("7", reply_at(december(1, "13:00"), fraud, "blue/c")),
  ])
  var found = [request_for_third_number(), request("blue", "c", december(1, "10:00"), ["+4"])]
  if each(false, true) { found.reverse() }
  for asked in found {
    expect desk.run(december(1, "15:00"), [asked]).last() == "{asked.case} rejected"
  }
}

test "a message that was refused for its id stays refused" {
  var desk = desk_with_request()
  _ = desk.run(december(1, "14:00"), [request("red", "7", december(1, "12:00"), ["+7"])])
  expect desk.run(december(1, "14:00"), [
    with_id("7", reply_at(december(1, each("11:00", "13:00")), fraud, "blue/b")),
  ]) == ["blue/b refused: duplicate_id"]
  expect desk.run(december(1, "15:00"), [request_for_third_number()])
    == ["blue/b opened, due 02T15:00"]
}

test "a new message can't use the id of one that has been made good" {
  var desk = desk_with_request()
  _ = desk.run(december(1, "12:00"), [
    with_id("7", reply_at(december(1, "11:00"), fraud, "blue/b")),
  ])
  if each(false, true) {
    _ = desk.run(december(1, "12:00"), [request_for_third_number()])
  }

  batch = [request_for_third_number(), request("red", "7", december(1, "13:00"), ["+7"])]
  expect desk.run(december(1, "14:00"), batch).last() == "red/7 refused: duplicate_id"
}

test "a refused message isn't made good if an earlier one with its id was never refused" {
  var desk = desk_with_request()
  _ = desk.run(december(1, "12:00"), [
    with_id("7", reply_at(december(1, "11:00"), fraud, "blue/b")),
  ])
  earlier = request("red", "7", december(1, "10:30"), ["+6"])
  if each(false, true) { _ = desk.run(december(1, "12:00"), [earlier]) }
  expect desk.run(december(1, "15:00"), [earlier, request_for_third_number()])
    == ["blue/b opened, due 02T15:00"]
}

test "a later pause and correction don't take back the time that a delayed correction gave" {
  var desk = desk_with_request()
  _ = desk.run(december(1, "15:00"), [reply_at(december(1, "13:00"), pause)])
  batch = [
    addition_at(december(1, "14:00"), ["+3"]),
    reply_at(december(1, "15:30"), pause),
    reply_at(december(1, "16:00"), :correction),
  ]
  expect desk.run(december(4, "09:00"), batch) == [
    "blue/a resumed, due 04T17:00, for +1 +2 +3",
    "blue/a paused, due 07T17:00",
    "blue/a resumed, due 04T17:00",
  ]
}

test "a delayed request defers only its own case's clocks, and only in its own run" {
  var desk = desk_with_request()
  _ = desk.run(december(1, "12:00"))
  batch = [
    request_for_third_number(),
    reply_at(december(1, "13:00"), pause, "blue/b"),
    reply_at(december(1, "13:00"), pause),
  ]
  expect desk.run(december(2, "09:00"), batch)[1..]
    == ["blue/b paused, due 03T17:00", "blue/a paused, due 03T13:00"]
  correction = reply_at(december(2, "10:00"), :correction, "blue/b")
  expect desk.run(december(2, "16:00"), [correction]) == ["blue/b resumed, due 03T10:00"]
}

test "a reply from the very end of the last run that's made good starts its clock after this one" {
  var desk = desk_with_request()
  _ = desk.run(december(1, "13:00"), [reply_at(december(1, "13:00"), :correction)])
  expect desk.run(december(9, "10:00"), [reply_at(december(1, "11:00"), pause)])
    == ["blue/a paused, due 11T10:00", "blue/a resumed, due 09T17:00"]
}

test "a delayed request doesn't put off the lead time of a prompt approval or reschedule" {
  var desk = desk_with_booking("2026-12-15")
  batch = [
    dated(request_for_third_number(), "2026-12-03"),
    reply_at(december(1, "13:00"), :approval, "blue/b"),
    reschedule("blue", "blue/b", december(1, "14:00"), "2026-12-01"),
  ]
  expect desk.run(december(9, "10:00"), batch)[1..] == [
    "blue/b scheduled for 03T20:00",
    "blue/b not before 2026-12-01",
    "blue/b scheduled for 01T20:00",
    "blue/b completed",
  ]
}

test "a delayed reschedule, or a delayed message that's refused, defers no clock" {
  var desk = desk_with_request()
  _ = desk.run(december(1, "12:00"))
  found = each(
    reschedule_at(december(1, "11:00"), "2026-12-15"),
    reply_at(december(1, "11:00"), :correction),
  )
  expect desk.run(december(2, "09:00"), [found, reply_at(december(1, "13:00"), pause)]).last()
    == "blue/a paused, due 03T13:00"
}

// Blue's correction from 13:00 adds a number, but only turns up for the run that ends on the 2nd.
fn add_late(edit desk: Desk, others: [Message] = []) -> List<Text> {
  _ = desk.run(december(1, "15:00"))
  desk.run(december(2, "09:00"), [addition_at(december(1, "13:00"), ["+3"])] + others)
}

test "an approval doesn't answer for a number that its own run is the first to announce" {
  var desk = desk_with_pause()
  expect add_late(edit desk, [reply_at(december(1, each("13:00", "15:00")), :approval)])
    == ["blue/a resumed, due 02T17:00, for +1 +2 +3", "blue/a refused: overtaken"]
  expect desk.carriers() == ["red", "red", "red"]
}

test "an approval from before a delayed addition was announced is overtaken in later runs too" {
  var desk = desk_with_pause(each(example_rules, strict_rules()))
  _ = add_late(edit desk)
  _ = desk.run(december(each(2, 3, 4), "09:00"))
  before = desk.registry
  expect desk.run(before.clock, [reply_at(december(2, "09:00") - 1us, :approval)])
    == ["blue/a refused: overtaken"]
  expect desk.registry.register == before.register and desk.registry.misses == before.misses
}

test "an approval from the very end of the run that announces an added number counts" {
  var desk = desk_with_pause()
  approval = reply_at(december(2, "09:00"), :approval)
  _ = add_late(edit desk, if each(false, true) { [approval] } else { [] })
  expect desk.run(december(3, "09:00"), [approval]).last() == "blue/a completed"
  expect desk.registry.misses.is_empty()
}

test "an approval that's out of turn after a delayed addition isn't called overtaken" {
  var desk = desk_with_pause()
  expect add_late(edit desk, [
    reply_at(december(1, "15:00"), pause),
    reply_at(december(1, "16:00"), :approval),
  ]).last() == "blue/a refused: not_awaited"
}

test "an approval answers for a prompt addition, even if a delayed pause has deferred its clock" {
  var desk = desk_with_request()
  _ = desk.run(december(1, "13:00"))
  batch = [
    reply_at(december(1, "11:00"), pause),
    addition_at(december(1, "13:00"), ["+3"]),
    reply_at(december(1, "14:00"), :approval),
  ]
  expect desk.run(december(2, "09:00"), batch).last() == "blue/a completed"
}
