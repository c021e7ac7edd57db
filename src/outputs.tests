import ./desk { Desk }
import ./helpers { december, reply, request, rules_with }
import ./messages { Message }

// Red says nothing, so the numbers are due to move on Wednesday evening.
fn desk_after_silence() -> Desk {
  var desk = Desk()
  _ = desk.run(december(2, "11:00"), [request("blue", "a", december(1, "10:00"), ["+1", "+2"])])
  desk
}

test "a miss is listed for the carrier that missed it" {
  desk = desk_after_silence()
  expect desk.written("missed/red.csv")
    == ["due,case,owed", "2026-12-02T10:00:00+01:00,blue/a,answer"]
  expect desk.written("missed/blue.csv") == ["due,case,owed"]
}

test "a day's transfers are listed ahead, and again when a later run completes them" {
  var desk = desk_after_silence()
  expect desk.written("transfers/2026-12-02.csv")[1..] == [
    "2026-12-02T20:00:00+01:00,blue/a,+1,red,blue,scheduled",
    "2026-12-02T20:00:00+01:00,blue/a,+2,red,blue,scheduled",
  ]

  _ = desk.run(december(9, "00:30"))
  expect desk.written("transfers/2026-12-02.csv").count(row => row.ends_with(",completed")) == 2
  expect desk.written("transfers/2026-12-09.csv") == ["window,case,number,donor,recipient,status"]
}

test "a cancelled transfer leaves the list of its day" {
  var desk = Desk()
  asked = request("blue", "a", december(1, "10:00"), ["+1"])
  approval = reply("red", "blue/a", december(1, "16:00"), :approval)
  _ = desk.run(december(1, "17:00"), [asked, approval])
  expect desk.written("transfers/2026-12-02.csv").size == 2
  cancellation = reply("blue", "blue/a", december(1, "18:00"), :cancellation)
  _ = desk.run(december(1, "19:00"), [cancellation])
  expect desk.written("transfers/2026-12-02.csv").size == 1
}

test "an overtaken objection clears the miss, and is reported to its sender and the operator" {
  var desk = desk_after_silence()
  _ = desk.run(december(3, "11:00"))
  objection = reply("red", "blue/a", december(2, "09:00"), :objection("fraud"))
  _ = desk.run(december(3, "12:00"), [Message { ..objection, id: "x" }])
  expect desk.written("missed/red.csv") == ["due,case,owed"]
  expect desk.written("operator/overtaken.csv")[1..] == ["2026-12-02T09:00:00+01:00,blue/a,red/x"]
  expect desk.written("notices/red/000000005.jsonl")[1]
    == `{"type":"refused","sequence":6,"at":"2026-12-02T08:00:00.000Z","case":"blue/a",`
      + `"id":"x","reason":"overtaken"}`
  expect desk.written("notices/blue/000000005.jsonl").size == 1
}

test "a withdrawn miss leaves the list of a carrier that the rules have dropped" {
  var desk = Desk()
  batch = [
    request("green", "b", december(1, "09:00"), ["+7"]),  // This is Blue's only number.
    reply("blue", "green/b", december(1, "09:00"), :approval),
    request("blue", "a", december(1, "10:00"), ["+1"]),
    reply("red", "blue/a", december(1, "11:00"), :objection("wrong_account")),
  ]
  _ = desk.run(december(4, "10:00"), batch)
  listed = desk.written("missed/blue.csv")
  expect listed[1..] == ["2026-12-03T11:00:00+01:00,blue/a,correction"]

  desk.rules = rules.parse(rules_with(`"blue", `, ""))
  _ = desk.run(december(4, "11:00"))
  expect desk.written("missed/blue.csv") == listed
  objection = reply("red", "blue/a", december(1, "12:00"), :objection("fraud"))
  _ = desk.run(december(4, "12:00"), [objection])
  expect desk.written("missed/blue.csv") == ["due,case,owed"]
}

// Tuesday's window at 20:00 in Berlin is on Wednesday in Tokyo.
test "a new time zone leaves a transfer on the list of its day, until it's cancelled" {
  var desk = Desk()
  asked = request("blue", "a", december(1, "10:00"), ["+1"])
  approval = reply("red", "blue/a", december(1, "11:00"), :approval)
  _ = desk.run(december(1, "12:00"), [asked, approval])
  listed = desk.written("transfers/2026-12-01.csv")
  expect listed[1..] == ["2026-12-01T20:00:00+01:00,blue/a,+1,red,blue,scheduled"]

  desk.rules = rules.parse(rules_with("Europe/Berlin", "Asia/Tokyo"))
  _ = desk.run(december(1, "13:00"))
  expect desk.written("transfers/2026-12-01.csv") == listed
  cancellation = reply("blue", "blue/a", december(1, "17:00"), :cancellation)
  _ = desk.run(december(1, "18:00"), [cancellation])
  expect desk.written("transfers/2026-12-01.csv") == listed[..1]
}
