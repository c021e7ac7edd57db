// Messages that reach the command after their case has moved on.
import ./helpers { december, request }
import ./sample_case {
  desk_after_correction, desk_with_request, fraud, pause, reply_at, strict_rules, with_id,
}

test "a delayed objection that was in time stops a transfer that silence had approved" {
  var desk = desk_with_request()
  _ = desk.run(december(2, "11:00"))
  objection = reply_at(december(2, "10:00"), fraud)
  expect desk.run(december(31, "10:00"), [objection])
    == ["blue/a not missed by red", "blue/a rejected"]
  expect desk.carriers() == ["red", "red", "red"] and desk.registry.misses.is_empty()
}

test "numbers that have moved stay moved, but the miss is still withdrawn" {
  var desk = desk_with_request()
  _ = desk.run(december(3, "11:00"))
  objection = reply_at(december(2, "10:00"), fraud)
  expect desk.run(december(31, "10:00"), [objection])
    == ["blue/a not missed by red", "blue/a refused: overtaken"]
  expect desk.carriers() == ["blue", "blue", "red"] and desk.registry.misses.is_empty()
}

test "a delayed cancellation from the very moment of the window is overtaken" {
  var desk = desk_with_request()
  _ = desk.run(december(3, "11:00"))
  cancellation = reply_at(december(2, "20:00"), :cancellation)
  expect desk.run(december(3, "12:00"), [cancellation]) == ["blue/a refused: overtaken"]
}

test "an overtaken cancellation doesn't excuse the donor's silence" {
  var desk = desk_with_request()
  _ = desk.run(december(3, "11:00"))
  cancellation = reply_at(december(1, "10:00"), :cancellation)
  expect desk.run(december(3, "12:00"), [cancellation]) == ["blue/a refused: overtaken"]
}

test "a delayed approval only withdraws the miss if silence has approved already" {
  var desk = desk_with_request()
  until = december(each(2, 3), "11:00")
  _ = desk.run(until)
  expect desk.run(until, [reply_at(december(1, "11:00"), :approval)])
    == ["blue/a not missed by red"]
}

test "a delayed approval revives a lapsed case, for a window that's still to come" {
  var desk = desk_with_request(strict_rules())
  _ = desk.run(december(4, "11:00"))
  expect desk.run(december(4, "12:00"), [reply_at(december(1, "11:00"), :approval)])
    == ["blue/a not missed by red", "blue/a scheduled for 04T20:00"]
}

test "a lapsed case isn't revived once another has one of its numbers" {
  var desk = desk_with_request(strict_rules())
  _ = desk.run(december(4, "11:00"), [request("green", "b", december(4, "10:00"), ["+2"])])
  expect desk.run(december(4, "12:00"), [reply_at(december(1, "11:00"), :approval)])
    == ["blue/a not missed by red", "blue/a refused: overtaken"]
}

test "a delayed final objection from before a pause ends its case" {
  var desk = desk_after_correction()
  expect desk.run(december(1, "15:00"), [reply_at(december(1, "11:00"), fraud)])
    == ["blue/a rejected"]
  expect desk.run(december(31, "10:00")) == []
  expect desk.carriers() == ["red", "red", "red"] and desk.registry.misses.is_empty()
}

test "a delayed final objection from before a pause undoes the silence after it" {
  var desk = desk_after_correction()
  _ = desk.run(december(2, "20:00"))
  expect desk.run(december(31, "10:00"), [reply_at(december(1, "11:00"), fraud)])
    == ["blue/a not missed by red", "blue/a rejected"]
  expect desk.carriers() == ["red", "red", "red"]
}

test "a delayed final objection stops a transfer that a later approval had booked" {
  var desk = desk_with_request()
  _ = desk.run(december(1, "14:00"), [reply_at(december(1, "12:00"), :approval)])
  expect desk.run(december(31, "10:00"), [reply_at(december(1, "11:00"), fraud)])
    == ["blue/a rejected"]
}

test "a final objection ends a paused case, whether it's prompt or delayed" {
  var desk = desk_with_request()
  objection = reply_at(december(1, "12:00"), pause)
  correction = reply_at(december(1, "13:00"), :correction)
  _ = desk.run(each(objection.received, december(2, "19:00")), [objection, correction])
  _ = desk.run(december(31, "10:00"), [reply_at(december(1, "12:30"), fraud)])
  expect desk.carriers() == ["red", "red", "red"] and desk.registry.misses.is_empty()
}

test "a final objection counts after a delayed correction that was sent again" {
  var desk = desk_after_correction()
  batch = [reply_at(december(1, "12:15"), :correction), reply_at(december(1, "12:30"), fraud)]
  expect desk.run(december(31, "10:00"), batch) == ["blue/a refused: overtaken", "blue/a rejected"]
}

test "a delayed approval from before a pause leaves no correction owing" {
  var desk = desk_with_request()
  objection = reply_at(december(1, "12:00"), pause)
  _ = desk.run(december(4, "11:00"), [objection])
  expect desk.run(december(4, "12:00"), [reply_at(december(1, "11:00"), :approval)])
    == ["blue/a not missed by blue", "blue/a scheduled for 04T20:00"]
}

test "a delayed pause or correction that was sent again moves no deadline" {
  var desk = desk_after_correction()
  first_try =
    each(reply_at(december(1, "11:00"), pause), reply_at(december(1, "12:30"), :correction))
  expect desk.run(december(2, "11:00"), [first_try]) == ["blue/a refused: overtaken"]
  expect desk.run(december(2, "11:01")) == ["blue/a missed by red", "blue/a scheduled for 02T20:00"]
}

test "a delayed reply that was late or out of turn anyway isn't called overtaken" {
  var desk = desk_after_correction()
  until = december(each(2, 3), "13:00")
  _ = desk.run(until)
  misplaced = each(
    reply_at(december(1, "11:00"), :correction),
    reply_at(december(1, "12:30"), :approval),
    reply_at(december(2, "11:01"), fraud),
  )
  expect desk.run(until, [misplaced]) == ["blue/a refused: not_awaited"]
}

test "a late reply isn't called overtaken once its deadline's miss has been withdrawn" {
  var desk = desk_with_request()
  _ = desk.run(december(3, "11:00"))
  expect desk.run(december(3, "12:00"), [reply_at(december(1, "11:00"), fraud)])
    == ["blue/a not missed by red", "blue/a refused: overtaken"]
  expect desk.run(december(3, "13:00"), [reply_at(december(2, "10:01"), :approval)])
    == ["blue/a refused: not_awaited"]
  expect desk.run(december(3, "14:00"), [reply_at(december(2, "10:00"), :approval)])
    == ["blue/a refused: overtaken"]
}

test "an objection that the rules don't list isn't called overtaken" {
  var desk = desk_with_request()
  _ = desk.run(december(1, "14:00"), [reply_at(december(1, "12:00"), :cancellation)])
  expect desk.run(december(1, "15:00"), [reply_at(december(1, "11:00"), :objection("unpaid"))])
    == ["blue/a refused: unknown_reason"]
}

test "a delayed answer is overtaken by a cancellation" {
  var desk = desk_with_request()
  _ = desk.run(december(1, "14:00"), [reply_at(december(1, "12:00"), :cancellation)])
  expect desk.run(december(1, "15:00"), [reply_at(december(1, "11:00"), :approval)])
    == ["blue/a refused: overtaken"]
}

test "nothing is awaited after a delayed reply has settled a case" {
  var desk = desk_after_correction()
  _ = desk.run(december(1, "15:00"), [reply_at(december(1, "15:00"), :approval)])
  next = each(reply_at(december(1, "11:30"), fraud), reply_at(december(1, "11:30"), :correction))
  first = reply_at(december(1, "11:00"), each(Reply.approval, fraud))
  expect desk.run(december(1, "16:00"), [first, next]).last() == "blue/a refused: not_awaited"
}

test "a delayed objection counts after a pause and a correction from its own moment" {
  var desk = desk_with_request()
  objection = reply_at(december(1, "11:00"), pause)
  correction = reply_at(objection.received, :correction)
  _ = desk.run(december(2, "11:00"), [objection, correction])
  expect desk.run(december(2, "12:00"), [with_id("again", objection)])
    == ["blue/a not missed by red", "blue/a paused, due 04T12:00"]
}

test "a delayed request is refused if its number was busy then, or has been asked for since" {
  var desk = desk_with_request()
  _ = desk.run(december(4, "11:00"))
  batch = [
    request("green", "early", december(1, "09:00"), ["+1"]),
    request("green", "busy", december(1, "11:00"), ["+1"]),
  ]
  expect desk.run(december(4, "12:00"), batch)
    == ["green/early refused: overtaken", "green/busy refused: number_busy"]
}
