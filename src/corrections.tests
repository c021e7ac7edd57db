// Corrections that add numbers, and the approvals that answer for those.
import ./desk { Desk }
import ./helpers { addition, december, example_rules, request, rules_with }
import ./sample_case {
  addition_at, desk_with_pause, desk_with_request, fraud, pause, reply_at, strict_rules,
}

// Blue's correction from 13:00 adds a number, but only turns up for the run that ends on the 2nd.
fn add_late(edit desk: Desk, others: [Message] = []) -> List<Text> {
  _ = desk.run(december(1, "15:00"))
  desk.run(december(2, "09:00"), [addition_at(december(1, "13:00"), ["+3"])] + others)
}

test "a correction's new numbers join its case in order, once each, and move with it" {
  var desk = desk_with_pause(rules_with(`"capacity": 3`, `"capacity": 4`))
  expect desk.run(december(2, "13:00"), [
    addition_at(december(1, "13:00"), ["+5", "+2", "+3", "+5"]),
  ]) == ["blue/a resumed, due 02T13:00, for +1 +2 +5 +3"]
  expect desk.run(december(3, "10:00"), [request("green", "b", december(2, "13:00"), ["+3"])]) == [
    "green/b refused: number_busy",
    "blue/a missed by red",
    "blue/a scheduled for 02T20:00",
    "blue/a completed",
  ]
  expect desk.carriers() == ["blue", "blue", "blue"]
}

test "a correction that adds no number is an ordinary one, even if the windows have shrunk" {
  var desk = desk_with_pause()
  desk.rules = rules.parse(rules_with(`"capacity": 3`, `"capacity": 1`))
  expect desk.run(december(1, "14:00"), [addition_at(december(1, "13:00"), ["+2", "+1"])])
    == ["blue/a resumed, due 02T11:00"]
}

test "a new number leaves the donor its usual time if that's more than a request's" {
  var desk = desk_with_pause()
  (changed, due) = each(
    (rules_with(`"review_hours": 1`, `"review_hours": 10`), "02T15:00"),
    (rules_with(`"answer_hours": 8`, `"answer_hours": 2`), "02T11:00"),
  )
  desk.rules = rules.parse(changed)
  expect desk.run(december(1, "14:00"), [addition_at(december(1, "13:00"), ["+3"])])
    == ["blue/a resumed, due {due}, for +1 +2 +3"]
}

test "a correction is refused whole for its first fault, and another can follow" {
  var desk = desk_with_pause()
  _ = desk.run(december(1, "12:00"), [request("green", "b", december(1, "12:00"), ["+5"])])
  before = desk.registry.register
  (listed, reason) = each(
    ("+3 +4 +5 +6 +9", "unknown_number"),
    ("+3 +4 +5 +6 3", "unknown_number"),
    ("fax", "unknown_number"),
    ("+3 +4 +5 +6", "several_donors"),
    ("+7", "several_donors"),
    ("+5 +3", "too_many_numbers"),
    ("+1 +5", "number_busy"),
  )
  expect desk.run(december(1, "13:00"), [
    addition_at(december(1, "13:00"), listed.words().map(word => "{word}")),
  ]) == ["blue/a refused: {reason}"]
  expect desk.registry.register == before
  expect desk.run(december(1, "13:00"), [addition_at(december(1, "13:00"), ["+3"])])
    == ["blue/a resumed, due 02T13:00, for +1 +2 +3"]
}

test "a correction that's out of turn is refused for that, whatever its numbers" {
  var desk = desk_with_request()
  numbers: List<Text> = [each("+3", "+9")]
  batch = [
    addition_at(december(1, "13:00"), numbers),
    addition("red", "blue/a", december(1, "13:00"), numbers),
  ]
  expect desk.run(december(1, "13:00"), batch)
    == ["blue/a refused: not_awaited", "blue/a refused: wrong_sender"]
}

test "a delayed correction adds its numbers, even to a lapsed case, with time after its run" {
  var desk = desk_with_pause()
  _ = desk.run(december(each(2, 4), "10:00"))
  expect desk.run(december(7, "10:00"), [addition_at(december(1, "13:00"), ["+3"])]).last()
    == "blue/a resumed, due 08T10:00, for +1 +2 +3"
  expect desk.registry.misses.is_empty()
}

test "a delayed correction's numbers are judged by its receipt, and a refusal leaves its miss" {
  (asked, number, reason) = each(
    ("13:00", "+3", "number_busy"),
    ("13:01", "+3", "overtaken"),
    ("13:01", "+6", "several_donors"),
    ("13:01", "+9", "unknown_number"),
  )
  var desk = desk_with_pause(each(example_rules, strict_rules()))
  _ = desk.run(december(each(1, 4), "16:00"), [
    request("green", "b", december(1, asked), ["+3"]),
    request("red", "c", december(1, asked), ["+6"]),
  ])
  before = desk.registry
  expect desk.run(before.clock, [addition_at(december(1, "13:00"), [number])])
    == ["blue/a refused: {reason}"]
  expect desk.registry.register == before.register and desk.registry.misses == before.misses
  expect desk.run(before.clock, [addition_at(december(1, "13:00"), ["+4"])])
      .last()
      ?.ends_with("for +1 +2 +4")
    == true
}

test "a lost correction has its miss withdrawn after the recipient has asked again" {
  var desk = desk_with_pause()
  again = request("blue", "b", december(4, "10:00"), ["+1", "+2", "+3"])
  until = december(each(4, 9), "11:00")
  _ = desk.run(until, [again])
  expect desk.run(until, [addition_at(december(1, "13:00"), ["+9"])])
    == ["blue/a refused: unknown_number"]
  expect desk.run(until, [addition_at(december(1, "13:00"), ["+3"])])
    == ["blue/a not missed by blue", "blue/a refused: overtaken"]
}

test "a delayed correction that a later one has replaced adds nothing" {
  var desk = desk_with_pause()
  _ = desk.run(december(1, "15:00"), [addition_at(december(1, "14:00"), ["+3"])])
  before = desk.registry.register
  expect desk.run(december(1, "15:00"), [addition_at(december(1, "13:00"), [each("+3", "+4")])])
    == ["blue/a refused: overtaken"]
  expect desk.registry.register == before
}

test "a delayed request is judged by when its number was added to another case" {
  var desk = desk_with_pause()
  _ = desk.run(december(1, "15:00"), [addition_at(december(1, "13:00"), ["+3"])])
  (received, reason) = each(("12:59", "overtaken"), ("13:00", "number_busy"))
  expect desk.run(december(1, "15:00"), [request("green", "b", december(1, received), ["+3"])])
    == ["green/b refused: {reason}"]
}

test "a request is refused for its first faulty number, and a correction for its first reason" {
  var desk = desk_with_pause(rules_with(`"capacity": 3`, `"capacity": 4`))
  _ = desk.run(december(1, "15:00"), [
    request("green", "before", december(1, "12:00"), ["+3"]),
    request("green", "after", december(1, "14:00"), ["+4"]),
  ])
  (first, second, reason) = each(("+3", "+4", "number_busy"), ("+4", "+3", "overtaken"))
  batch = [
    request("blue", "b", december(1, "13:00"), [first, second]),
    addition_at(december(1, "13:00"), [first, second]),
  ]
  expect desk.run(december(1, "15:00"), batch)
    == ["blue/b refused: {reason}", "blue/a refused: number_busy"]
}

test "a delayed final objection from before a number was added frees that one too" {
  var desk = desk_with_pause()
  _ = desk.run(december(1, "15:00"), [addition_at(december(1, "13:00"), ["+3"])])
  batch = [
    reply_at(december(1, "11:00"), fraud),
    request("blue", "b", december(1, "15:00"), ["+3"]),
  ]
  expect desk.run(december(1, "15:00"), batch) == ["blue/a rejected", "blue/b opened, due 02T15:00"]
}

test "a delayed approval doesn't answer for a number that was added after it" {
  var desk = desk_with_pause(each(example_rules, strict_rules()))
  _ = desk.run(december(each(1, 2, 3), "15:00"), [addition_at(december(1, "13:00"), ["+3"])])
  before = desk.registry
  expect desk.run(before.clock, [reply_at(december(1, "11:00"), :approval)])
    == ["blue/a refused: overtaken"]
  expect desk.registry.register == before.register and desk.registry.misses == before.misses
}

test "an approval doesn't answer for a number that its own run is the first to announce" {
  var desk = desk_with_pause()
  expect add_late(edit desk, [reply_at(december(1, each("13:00", "15:00")), :approval)])
    == ["blue/a resumed, due 02T17:00, for +1 +2 +3", "blue/a refused: overtaken"]
  expect desk.carriers() == ["red", "red", "red"]
}

test "an approval from before a delayed addition was announced is overtaken in later runs too" {
  var desk = desk_with_pause(each(example_rules, strict_rules()))
  _ = add_late(edit desk)
  _ = desk.run(december(each(2, 3, 4), "09:00"))
  before = desk.registry
  expect desk.run(before.clock, [reply_at(december(2, "09:00") - 1us, :approval)])
    == ["blue/a refused: overtaken"]
  expect desk.registry.register == before.register and desk.registry.misses == before.misses
}

test "an approval from the very end of the run that announces an added number counts" {
  var desk = desk_with_pause()
  approval = reply_at(december(2, "09:00"), :approval)
  _ = add_late(edit desk, if each(false, true) { [approval] } else { [] })
  expect desk.run(december(3, "09:00"), [approval]).last() == "blue/a completed"
  expect desk.registry.misses.is_empty()
}

test "an approval that's out of turn after a delayed addition isn't called overtaken" {
  var desk = desk_with_pause()
  expect add_late(edit desk, [
    reply_at(december(1, "15:00"), pause),
    reply_at(december(1, "16:00"), :approval),
  ]).last() == "blue/a refused: not_awaited"
}

test "an approval answers for a prompt addition, even if a delayed pause has deferred its clock" {
  var desk = desk_with_request()
  _ = desk.run(december(1, "13:00"))
  batch = [
    reply_at(december(1, "11:00"), pause),
    addition_at(december(1, "13:00"), ["+3"]),
    reply_at(december(1, "14:00"), :approval),
  ]
  expect desk.run(december(2, "09:00"), batch).last() == "blue/a completed"
}
