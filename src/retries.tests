// Ids, and refused messages that are tried again.
import ./helpers { december, request }
import ./sample_case {
  addition_at, desk_with_pause, desk_with_request, fraud, pause, reply_at, request_for_third_number,
  reschedule_at, strict_rules, with_id,
}

test "a cancellation that found its case lapsed counts when the case is revived" {
  var desk = desk_with_request(strict_rules())
  _ = desk.run(december(4, "11:00"), [reply_at(december(3, "11:00"), :cancellation)])
  expect desk.run(december(31, "12:00"), [reply_at(december(1, "11:00"), :approval)])
    == ["blue/a not missed by red", "blue/a scheduled for 04T20:00", "blue/a cancelled"]
}

test "a cancellation counts even if it reaches the command before its request" {
  var desk = desk_with_request()
  cancellation = reply_at(december(1, "12:00"), :cancellation, "blue/b")
  expect desk.run(december(1, "13:00"), [cancellation]) == ["blue/b refused: unknown_case"]
  expect desk.run(december(1, "14:00"), [request("blue", "b", december(1, "11:00"), ["+3"])])
    == ["blue/b opened, due 02T14:00", "blue/b cancelled"]
}

test "a reschedule that found its case lapsed counts when the case is revived" {
  var desk = desk_with_request(strict_rules())
  expect desk.run(december(4, "10:00"), [reschedule_at(december(3, "10:00"), "2026-12-15")]).last()
    == "blue/a refused: not_awaited"
  expect desk.run(december(9, "10:00"), [reply_at(december(1, "11:00"), :approval)])[2..]
    == ["blue/a not before 2026-12-15", "blue/a scheduled for 15T20:00"]
}

test "a delayed reschedule has refused reschedules tried again, but no reply" {
  var desk = desk_with_request()
  noon = december(1, "12:00")
  _ = desk.run(december(4, "10:00"), [
    reply_at(noon, :correction),
    reply_at(noon, pause),
    reschedule_at(noon, "2027-03-02"),
  ])
  desk.rules.max_days_ahead = 91
  expect desk.run(december(4, "11:00"), [reschedule_at(december(1, "11:00"), "2026-12-15")])
    == ["blue/a not before 2026-12-15", "blue/a not before 2027-03-02"]
}

test "a refused correction that's made good adds its numbers" {
  var desk = desk_with_request()
  _ = desk.run(december(1, "14:00"), [addition_at(december(1, "13:00"), ["+3"])])
  expect desk.run(december(7, "10:00"), [reply_at(december(1, "11:00"), pause)]).last()
    == "blue/a resumed, due 08T10:00, for +1 +2 +3"
}

test "a delayed correction only makes a refused approval good if it adds no number" {
  var desk = desk_with_pause()
  _ = desk.run(december(1, "15:00"), [reply_at(december(1, "14:00"), :approval)])
  (number, outcome) =
    each(("+2", "blue/a completed"), ("+3", "blue/a resumed, due 03T10:00, for +1 +2 +3"))
  expect desk.run(december(2, "10:00"), [addition_at(december(1, "13:00"), [number])]).last()
    == outcome
}

test "a reply that's tried again keeps its place among the messages of its moment" {
  var desk = desk_with_request()
  noon = december(1, "12:00")
  _ = desk.run(noon, [reply_at(noon, fraud, "blue/b")])
  batch = [request("blue", "b", december(1, "11:00"), ["+3"]), reply_at(noon, :approval, "blue/b")]
  expect desk.run(december(1, "13:00"), batch)
    == ["blue/b opened, due 02T13:00", "blue/b rejected", "blue/b refused: not_awaited"]
}

test "a reply is tried again after a delayed message from the same moment" {
  var desk = desk_with_request()
  noon = december(1, "12:00")
  _ = desk.run(december(1, "13:00"), [reply_at(noon, :cancellation, "blue/b")])
  expect desk.run(december(1, "14:00"), [request("blue", "b", noon, ["+3"])])
    == ["blue/b opened, due 02T14:00", "blue/b cancelled"]
}

test "an accepted message's id can't be used again" {
  var desk = desk_with_request()
  expect desk.run(december(1, "12:00"), [request("blue", "a", december(1, "11:00"), ["+3"])])
    == ["blue/a refused: duplicate_id"]
}

test "a refused objection is made good though its id has been used again, and both stand" {
  var desk = desk_with_request()
  _ = desk.run(december(1, "12:00"), [
    with_id("7", reply_at(december(1, "11:00"), fraud, "blue/b")),
  ])
  again = request("red", "7", december(1, each("11:00", "13:00")), ["+7"])
  _ = desk.run(december(1, "14:00"), [again])
  expect desk.run(december(1, "15:00"), [request_for_third_number()])
    == ["blue/b opened, due 02T15:00", "blue/b rejected"]
  expect desk.registry.register.case("red/7").stage.is_open()
}

test "a refused cancellation is made good though its id has been used again" {
  var desk = desk_with_pause()
  cancellation = with_id("2", reply_at(december(3, "15:00"), :cancellation))
  _ = desk.run(december(3, "16:00"), [cancellation])
  _ = desk.run(december(3, "17:00"), [request("blue", "2", december(3, "16:30"), ["+3"])])
  expect desk.run(december(4, "10:00"), [reply_at(december(1, "13:00"), :correction)]).last()
    == "blue/a cancelled"
}

test "two refused objections with one id are both made good, whichever request turns up first" {
  var desk = desk_with_request()
  _ = desk.run(december(1, "12:00"), [
    with_id("7", reply_at(december(1, "11:00"), fraud, "blue/b")),
  ])
  _ = desk.run(december(1, "14:00"), [
    with_id("7", reply_at(december(1, "13:00"), fraud, "blue/c")),
  ])
  var found = [request_for_third_number(), request("blue", "c", december(1, "10:00"), ["+4"])]
  if each(false, true) { found.reverse() }
  for asked in found {
    expect desk.run(december(1, "15:00"), [asked]).last() == "{asked.case} rejected"
  }
}

test "a message that was refused for its id stays refused" {
  var desk = desk_with_request()
  _ = desk.run(december(1, "14:00"), [request("red", "7", december(1, "12:00"), ["+7"])])
  expect desk.run(december(1, "14:00"), [
    with_id("7", reply_at(december(1, each("11:00", "13:00")), fraud, "blue/b")),
  ]) == ["blue/b refused: duplicate_id"]
  expect desk.run(december(1, "15:00"), [request_for_third_number()])
    == ["blue/b opened, due 02T15:00"]
}

test "a new message can't use the id of one that has been made good" {
  var desk = desk_with_request()
  _ = desk.run(december(1, "12:00"), [
    with_id("7", reply_at(december(1, "11:00"), fraud, "blue/b")),
  ])
  if each(false, true) {
    _ = desk.run(december(1, "12:00"), [request_for_third_number()])
  }

  batch = [request_for_third_number(), request("red", "7", december(1, "13:00"), ["+7"])]
  expect desk.run(december(1, "14:00"), batch).last() == "red/7 refused: duplicate_id"
}

test "a refused message isn't made good if an earlier one with its id was never refused" {
  var desk = desk_with_request()
  _ = desk.run(december(1, "12:00"), [
    with_id("7", reply_at(december(1, "11:00"), fraud, "blue/b")),
  ])
  earlier = request("red", "7", december(1, "10:30"), ["+6"])
  if each(false, true) { _ = desk.run(december(1, "12:00"), [earlier]) }
  expect desk.run(december(1, "15:00"), [earlier, request_for_third_number()])
    == ["blue/b opened, due 02T15:00"]
}
