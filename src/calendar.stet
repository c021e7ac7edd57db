// The registry's working calendar, and arithmetic on working time.
import json { Json }
import time { Date, TimeOfDay }
import zone { LocalTime, Zone }

pub type Weekday = mon | tue | wed | thu | fri | sat | sun
pub type Weekdays = List<Weekday> where not it.is_empty(), "must name a day"

pub fn Weekday.of(date: Date) -> Weekday { Weekday.all[date.weekday() - 1] }

const midnight = TimeOfDay { hour: 0, minute: 0, second: 0, ms: 0 }

// Working hours by the local clock. A shift that ends at 00:00 lasts until the end of its day.
pub data Shift { days: Weekdays, from: TimeOfDay, to: TimeOfDay }
  where from < to or to == midnight, "must end after it starts"

pub Shift is Json

pub type Calendar { zone: Zone, shifts: List<Shift>, holidays: Set<Date> }

// Dates end with the year 9999, and the time that was asked for would come later.
pub data OutOfCalendar {}

data Span { start: Moment, end: Moment }

// Shifts may overlap, and may come in any order.
pub fn Calendar.new(take zone: Zone, shifts: [Shift], holidays: [Date]) -> Calendar {
  Calendar { zone, shifts: shifts.sorted_by(shift => shift.from), holidays: Set.of(holidays) }
}

pub fn Calendar.date_of(self, moment: Moment) -> Date { @zone.to_local(moment).date }

pub fn Calendar.format(self, moment: Moment) -> Text { @zone.format("%FT%T%.f%:z", moment) }

// Whether something that's held every week on these days is held on this date.
pub fn Calendar.is_held(self, days: [Weekday], date: Date) -> Bool {
  days.has(Weekday.of(date)) and not @holidays.has(date)
}

// The first moment at which the local clock shows this time, or has jumped past it. So a later
// time of day never gives an earlier moment.
pub fn Calendar.moment_of(self, date: Date, time_of_day: TimeOfDay) -> Moment {
  match @zone.to_moment(LocalTime { date, time: time_of_day }) {
    :unique(moment) | :ambiguous(moment, _) => moment
    :skipped(before, _) => @zone.next_change(before) else panic("a skipped time is in a change")
  }
}

pub fn day_after(date: Date) -> Date { date.plus_days(1) else fail OutOfCalendar {} }

// The first stretch of working time that's left from this moment on.
fn Calendar.next_span(self, from: Moment) -> Span {
  claim if succeeds { from <= result.start < result.end }

  var date = @date_of(from)
  loop {
    tomorrow = day_after(date)
    for shift in @shifts {
      if not @is_held(shift.days, date) { continue }
      start = max(from, @moment_of(date, shift.from))
      end = @moment_of(if shift.to == midnight { tomorrow } else { date }, shift.to)
      if start < end { return Span { start, end } }
    }

    date = tomorrow
  }
}

// The earliest moment by which this much working time has passed since `start`.
pub fn Calendar.after(self, start: Moment, working_time: Duration) -> Moment {
  var at = start, left = working_time
  while left > 0s {
    span = @next_span(at)
    used = min(left, span.end - span.start)
    at = span.start + used
    left -= used
  }

  at
}

pub fn Calendar.working_time(self, from: Moment, to: Moment) -> Duration {
  var at = from, total = 0s
  while at < to {
    span = @next_span(at)
    if span.start >= to { break }
    at = min(span.end, to)
    total += at - span.start
  }

  total
}
