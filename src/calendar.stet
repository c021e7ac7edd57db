// The registry's working calendar, and arithmetic on working time.
part working_time

import json { Json }
import time { Date, TimeOfDay }
import zone { LocalTime, Zone }

pub type Weekday = mon | tue | wed | thu | fri | sat | sun
pub type Weekdays = List<Weekday> where not it.is_empty(), "must name a day"

pub fn Weekday.of(date: Date) -> Weekday { Weekday.all[date.weekday() - 1] }

const midnight = TimeOfDay { hour: 0, minute: 0, second: 0, ms: 0 }

// Working hours by the local clock. A shift that ends at 00:00 lasts until the end of its day.
pub data Shift { days: Weekdays, from: TimeOfDay, to: TimeOfDay }
  where from < to or to == midnight, "must end after it starts"

pub Shift is Json

pub type Calendar { zone: Zone, shifts: List<Shift>, holidays: Set<Date> }
  claim every later in 0..@shifts.size {
    every earlier in 0..later { @shifts[earlier].from <= @shifts[later].from }
  }

// Dates end with the year 9999, and the time that was asked for would come later.
pub data OutOfCalendar {}

data Span { start: Moment, end: Moment }

// Shifts may overlap, and may come in any order.
pub fn Calendar.new(take zone: Zone, shifts: [Shift], holidays: [Date]) -> Calendar {
  Calendar { zone, shifts: shifts.sorted_by(shift => shift.from), holidays: Set.of(holidays) }
}

pub fn Calendar.date_of(self, moment: Moment) -> Date { @zone.to_local(moment).date }

pub fn Calendar.start_of(self, date: Date) -> Moment { @moment_of(date, midnight) }

pub fn Calendar.format(self, moment: Moment) -> Text { @zone.format("%FT%T%.f%:z", moment) }

// Whether something that's held every week on these days is held on this date.
pub fn Calendar.is_held(self, days: [Weekday], date: Date) -> Bool {
  days.has(Weekday.of(date)) and not @holidays.has(date)
}

// The first moment at which the local clock shows this time, or has jumped past it. So a later
// time of day never gives an earlier moment.
pub fn Calendar.moment_of(self, date: Date, time_of_day: TimeOfDay) -> Moment {
  claim result == @instant(date, time_of_day)

  match @zone.to_moment(LocalTime { date, time: time_of_day }) {
    :unique(moment) | :ambiguous(moment, _) => moment
    :skipped(before, _) => @zone.next_change(before) else panic("a skipped time is in a change")
  }
}

pub fn day_after(date: Date) -> Date {
  claim if succeeds {
    every day: Date { (day < result) == (day <= date) }
  }

  date.plus_days(1) else fail OutOfCalendar {}
}

// The first stretch of working time that's left from this moment on.
fn Calendar.next_span(self, from: Moment) -> Span {
  claim if succeeds { from <= result.start < result.end }
  claim if succeeds {
    every tick in result.start.micros()..result.end.micros() { @is_working(tick) }
  }

  claim if succeeds and @keeps_order() {
    every tick in from.micros()..result.start.micros() { not @is_working(tick) }
  }

  var date = @date_of(from)
  loop {
    // The days that have been passed over had no work left in them.
    invariant every day: Date {
      if @date_of(from) <= day < date {
        every shift in @shifts { @is_over(day, shift, from) }
      }
    }

    tomorrow = day_after(date)
    for index, shift in @shifts {
      invariant every earlier in 0..index { @is_over(date, @shifts[earlier], from) }

      if not @is_held(shift.days, date) { continue }
      start = max(from, @moment_of(date, shift.from))
      end = @moment_of(if shift.to == midnight { tomorrow } else { date }, shift.to)
      if start < end {
        prove every tick in start.micros()..end.micros() { @is_working(tick) } by {
          prove @covers(date, shift, tick)
        }

        prove if @keeps_order() {
          every tick in from.micros()..start.micros() { not @is_working(tick) }
        } by {
          none_is_skipped(self, from, date, index)
        }

        return Span { start, end }
      }
    }

    date = tomorrow
  }
}

// The earliest moment by which this much working time has passed since `start`.
pub fn Calendar.after(self, start: Moment, working_time: Duration) -> Moment {
  claim if succeeds and @keeps_order() { @is_deadline(result, start, working_time) }

  var at = start, left = working_time
  while left > 0s {
    invariant start <= at
      and (left >= 0s or at == start)
      and (at > start) == (left < working_time)
      and left <= working_time
    invariant if @keeps_order() { @worked(start, at) + left.micros() == working_time.micros() }

    span = @next_span(at)
    used = min(left, span.end - span.start)
    proof counts_up(
      self,
      start.micros(),
      at.micros(),
      span.start.micros(),
      (span.start + used).micros(),
    )
    at = span.start + used
    left -= used
  }

  at
}

pub fn Calendar.working_time(self, from: Moment, to: Moment) -> Duration {
  claim if succeeds and @keeps_order() { result.micros() == @worked(from, to) }

  var at = from, total = 0s
  while at < to {
    invariant from <= at <= max(from, to) and 0s <= total <= at - from

    // The total is all of the working time so far.
    invariant if @keeps_order() { total.micros() == @worked(from, at) }

    span = @next_span(at)
    proof counts_up(
      self,
      from.micros(),
      at.micros(),
      min(span.start, to).micros(),
      min(span.end, to).micros(),
    )
    if span.start >= to { break }
    at = min(span.end, to)
    total += at - span.start
  }

  total
}
