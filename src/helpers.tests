// Helpers that the tests of several modules share.
import time

pub fn moment(text: Str) -> Moment { time.parse(text) else panic("that isn't a time") }

pub fn hour(number: Int) -> time.TimeOfDay {
  time.TimeOfDay.of(number, 0, 0) else panic("that isn't an hour")
}
