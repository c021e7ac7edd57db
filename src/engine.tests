// Messages that reach the command in time, and the deadlines and windows between them.
import ./helpers { december }
import ./sample_case { desk_with_request, pause, reply_at, strict_rules }

test "an approved case moves in its window, and not before" {
  var desk = desk_with_request()
  expect desk.run(december(1, "20:00"), [reply_at(december(1, "15:00"), :approval)])
    == ["blue/a scheduled for 01T20:00"]
  expect desk.carriers() == ["red", "red", "red"]
  expect desk.run(december(1, "20:01")) == ["blue/a completed"]
  expect desk.carriers() == ["blue", "blue", "red"]
}

test "an approval too close to a window gets the next one" {
  var desk = desk_with_request()
  expect desk.run(december(1, "21:00"), [reply_at(december(1, "15:01"), :approval)])
    == ["blue/a scheduled for 02T20:00"]
}

test "silence has its consequence once" {
  var desk = desk_with_request()
  expect desk.run(december(2, "10:00")) == []
  expect desk.run(december(2, "10:01")) == ["blue/a missed by red", "blue/a scheduled for 02T20:00"]
  expect desk.run(december(2, "10:01")) == [] and desk.run(december(2, "19:00")) == []
}

test "the rules can make silence a no" {
  var desk = desk_with_request(strict_rules())
  expect desk.run(december(31, "10:00")) == ["blue/a missed by red", "blue/a lapsed"]
  expect desk.carriers() == ["red", "red", "red"]
}

test "a late run judges a jumbled batch by when each message was received" {
  var desk = desk_with_request(strict_rules())
  batch = [
    reply_at(december(3, "16:00"), :approval),
    reply_at(december(3, "11:00"), :correction),
    reply_at(december(1, "13:00"), pause),
  ]
  expect desk.run(december(31, "10:00"), batch) == [
    "blue/a paused, due 03T13:00",
    "blue/a resumed, due 03T16:00",
    "blue/a scheduled for 04T20:00",
    "blue/a completed",
  ]
  expect desk.run(december(31, "11:00"), batch) == []
}

test "a case lapses if its correction doesn't come" {
  var desk = desk_with_request()
  objection = reply_at(december(1, "13:00"), pause)
  expect desk.run(december(31, "10:00"), [objection])
    == ["blue/a paused, due 03T13:00", "blue/a missed by blue", "blue/a lapsed"]
}

test "a message from after the run's end is kept for a later run" {
  var desk = desk_with_request()
  cancellation = reply_at(december(1, "13:00"), :cancellation)
  expect desk.run(december(1, "12:00"), [cancellation]) == []
  expect desk.run(december(31, "10:00")) == ["blue/a cancelled"]
}

test "a reply from before its request has no case" {
  var desk = desk_with_request()
  expect desk.run(december(1, "12:00"), [reply_at(december(1, "09:00"), :approval)])
    == ["blue/a refused: unknown_case"]
}
