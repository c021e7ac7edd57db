// The case that most tests follow. Blue asks for Red's numbers 1 and 2 on Tuesday 1 December at
// 10:00, which opens blue/a. The answer is due a day later.
import ./desk { Desk }
import ./helpers {
  addition, date_of, december, example_rules, reply, request, reschedule, rules_with,
}
import ./messages { Message, Reply }

pub const pause = Reply.objection("wrong_account")
pub const fraud = Reply.objection("fraud")  // This objection is final.

// It's from Red if it's an answer, and otherwise from Blue.
pub fn reply_at(received: Moment, content: Reply, case: Str = "blue/a") -> Message {
  reply(if content is :approval | :objection(_) { "red" } else { "blue" }, case, received, content)
}

pub fn addition_at(received: Moment, numbers: [Text]) -> Message {
  addition("blue", "blue/a", received, numbers)
}

pub fn reschedule_at(received: Moment, date: Str) -> Message {
  reschedule("blue", "blue/a", received, date)
}

// Blue asks for the number 3 at 10:00 too. Any run that's given this after that finds it delayed.
pub fn request_for_third_number() -> Message { request("blue", "b", december(1, "10:00"), ["+3"]) }

pub fn with_id(id: Str, message: Message) -> Message { Message { ..message, id } }

pub fn strict_rules() -> Text { rules_with(`"silence": "approve"`, `"silence": "reject"`) }

pub fn desk_with_request(rules_text: Str = example_rules, not_before: Str? = none) -> Desk {
  var desk = Desk(rules_text), asked = request("blue", "a", december(1, "10:00"), ["+1", "+2"])
  asked.not_before = not_before.map(date_of)
  expect desk.run(asked.received, [asked]) == ["blue/a opened, due 02T10:00"]
  desk
}

// Red approves on Tuesday at 11:00, and the run ends at noon.
pub fn desk_with_booking(not_before: Str) -> Desk {
  var desk = desk_with_request(not_before: not_before)
  _ = desk.run(december(1, "12:00"), [reply_at(december(1, "11:00"), :approval)])
  desk
}

// Red pauses the case on Tuesday at 12:00 with 6 hours left, so the correction is due on Thursday.
pub fn desk_with_pause(rules_text: Str = example_rules) -> Desk {
  var desk = desk_with_request(rules_text)
  expect desk.run(december(1, "12:00"), [reply_at(december(1, "12:00"), pause)])
    == ["blue/a paused, due 03T12:00"]
  desk
}

// Red pauses the case at 12:00 and Blue corrects it at 13:00, both in a run that ends at 14:00.
pub fn desk_after_correction() -> Desk {
  var desk = desk_with_request()
  batch = [reply_at(december(1, "12:00"), pause), reply_at(december(1, "13:00"), :correction)]
  expect desk.run(december(1, "14:00"), batch)
    == ["blue/a paused, due 03T12:00", "blue/a resumed, due 02T11:00"]
  desk
}
