// Helpers that the tests of several modules share.
import time
import ./messages { Message, Reply }
import ./register { Register }

pub fn moment(text: Str) -> Moment { time.parse(text) else panic("that isn't a time") }

pub fn hour(number: Int) -> time.TimeOfDay {
  time.TimeOfDay.of(number, 0, 0) else panic("that isn't an hour")
}

pub const example_rules: Str = embed "../example/rules.json"

// The example's rules, with a piece of their text replaced.
pub fn rules_with(from: Str, to: Str) -> Text {
  if not example_rules.contains(from) { panic("the example's rules don't have that text") }
  example_rules.replace(from, to)
}

// A time in the example's zone in December 2026, whose first day is a Tuesday.
pub fn december(day: Int, time_of_day: Str) -> Moment {
  moment("2026-12-{day.zero_pad(2)}T{time_of_day}:00+01:00")
}

pub fn date_of(text: Str) -> time.Date { time.Date.parse(text) else panic("that isn't a date") }

// Generated histories count their hours from midnight on Tuesday 22 December 2026.
const first_hour = december(22, "00:00")

pub fn moment_of(hours: Int) -> Moment { first_hour + 1h * hours }

pub fn hour_of(at: Moment) -> Int { (at - first_hour) / 1h }

// Red has the numbers 1 to 5, Green has 6 and Blue has 7.
pub fn sample_register() -> Register {
  var register = Register.new()
  for number in 1..=5 { _ = register.allocate(number, "red") }
  _ = register.allocate(6, "green")
  _ = register.allocate(7, "blue")
  register
}

pub fn request(sender: Str, id: Str, received: Moment, numbers: [Text]) -> Message {
  Message { sender, id, received, case: "{sender}/{id}", body: :request(numbers), details: none }
}

pub fn reply(sender: Str, case: Str, received: Moment, content: Reply) -> Message {
  id = "{content} for {case} at {received}"
  Message { sender, id, received, case, body: :reply(content), details: none }
}

pub fn dated(request: Message, date: Str) -> Message {
  Message { ..request, not_before: date_of(date) }
}

pub fn reschedule(sender: Str, case: Str, received: Moment, date: Str) -> Message {
  id = "{date} for {case} at {received}"
  Message { sender, id, received, case, body: :reschedule(date_of(date)), details: none }
}

pub fn addition(sender: Str, case: Str, received: Moment, numbers: [Text]) -> Message {
  Message { ..reply(sender, case, received, :correction), add_numbers: numbers }
}
