// Helpers that the tests of several modules share.
import time

pub fn moment(text: Str) -> Moment { time.parse(text) else panic("that isn't a time") }

pub fn hour(number: Int) -> time.TimeOfDay {
  time.TimeOfDay.of(number, 0, 0) else panic("that isn't an hour")
}

pub const example_rules: Str = embed "../example/rules.json"

// The example's rules, with a piece of their text replaced.
pub fn rules_with(from: Str, to: Str) -> Text {
  if not example_rules.contains(from) { panic("the example's rules don't have that text") }
  example_rules.replace(from, to)
}

// A time in the example's zone in December 2026, whose first day is a Tuesday.
pub fn december(day: Int, time_of_day: Str) -> Moment {
  moment("2026-12-{day.zero_pad(2)}T{time_of_day}:00+01:00")
}
