import tzdata
import ./helpers { hour, moment }

const weekdays: Weekdays = [:mon, :tue, :wed, :thu, :fri]

fn in_berlin(shifts: [Shift], holidays: [Date] = []) -> Calendar {
  Calendar.new(tzdata.load("Europe/Berlin") else panic("that's a zone"), shifts, holidays)
}

// Open from 9 to 12 and from 13 to 17, and closed on Christmas Day 2026, which is a Friday.
fn office() -> Calendar {
  in_berlin(
    [
      Shift { days: weekdays, from: hour(13), to: hour(17) },
      Shift { days: weekdays, from: hour(9), to: hour(12) },
    ],
    [Date { year: 2026, month: 12, day: 25 }],
  )
}

fn Calendar.due(self, start: Str, allowed: Duration) -> Text {
  @format(@after(moment(start), allowed))
}

test "lunch, nights, weekends and holidays don't count" {
  expect office().due("2026-12-01T11:30:00+01:00", 1h) == "2026-12-01T13:30:00+01:00"
  expect office().due("2026-12-01T16:30:00.25+01:00", 1h) == "2026-12-02T09:30:00.250+01:00"
  expect office().due("2026-12-05T12:00:00Z", 1h) == "2026-12-07T10:00:00+01:00"
  expect office().due("2026-12-24T16:00:00+01:00", 2h) == "2026-12-28T10:00:00+01:00"
}

test "time that runs out at closing is due then, and not the next morning" {
  expect office().due("2026-12-04T16:00:00+01:00", 1h) == "2026-12-04T17:00:00+01:00"
}

test "no time at all is due at once, even out of hours" {
  expect office().due("2026-12-05T12:00:00+01:00", 0s) == "2026-12-05T12:00:00+01:00"
}

test "a day on which the clocks change has 23 or 25 hours" {
  sundays = in_berlin([Shift { days: [:sun], from: hour(0), to: hour(0) }])
  expect sundays.working_time(moment("2026-03-27T00:00:00Z"), moment("2026-03-31T00:00:00Z")) == 23h
  expect sundays.working_time(moment("2026-10-23T00:00:00Z"), moment("2026-10-27T00:00:00Z")) == 25h
}

test "a time that the clocks skip comes at the jump, and one that they repeat comes first" {
  half_past_two = hour(2).plus(30m)
  expect office().moment_of(Date { year: 2026, month: 3, day: 29 }, half_past_two)
    == moment("2026-03-29T03:00:00+02:00")
  expect office().moment_of(Date { year: 2026, month: 10, day: 25 }, half_past_two)
    == moment("2026-10-25T02:30:00+02:00")
}

test "a deadline after the year 9999 is a failure" {
  expect office().due("9999-12-30T09:00:00Z", 100h) fails OutOfCalendar {}
}

type Hour = Int where 0 <= it < 24
type Quarters = Int where 0 <= it <= 900
data ShiftPlan { day: Weekday, from: Hour, last: Hour }

// The model reads the wall clock every quarter of an hour, in weeks when the clocks change.
test "working time matches a count of quarter hours" (
  plans: [ShiftPlan; 4],
  is_spring: Bool,
  skipped: Quarters,
  length: Quarters,
) {
  shifts = plans.map(plan => Shift {
    days: [plan.day],
    from: hour(min(plan.from, plan.last)),
    to: hour((max(plan.from, plan.last) + 1) % 24),
  })

  first = moment(if is_spring { "2026-03-23T00:00:00Z" } else { "2026-10-19T00:00:00Z" })
  holiday = time.date(first + 48h)
  calendar = in_berlin(shifts, [holiday])
  start = first + 15m * skipped

  var counted = 0s, last_worked = start
  for quarter in 0..length {
    at = start + 15m * quarter
    wall = calendar.zone.to_local(at)
    is_working = wall.date != holiday
      and plans.any(
        plan => Int(plan.day) + 1 == wall.date.weekday()
          and min(plan.from, plan.last) <= wall.time.hour <= max(plan.from, plan.last)
      )
    if is_working { (counted, last_worked) = (counted + 15m, at + 15m) }
  }

  expect calendar.working_time(start, start + 15m * length) == counted
  expect calendar.after(start, counted) == last_worked
}

// Tries `keeps_order` on the times from a day before this moment to a day after it.
fn Calendar.expect_order_around(self, middle: Moment) {
  wall = @zone.to_local(middle)
  var moments = List<Moment>()
  for step in -50..=50 {
    if wall.plus(30m * step) is some(local) { moments.push(@moment_of(local.date, local.time)) }
    at = middle + 30m * step
    expect @date_of(at) == first_day or @moment_of(@date_of(at), midnight) <= at
  }

  expect moments.is_sorted()
}

// Among these are zones that change at midnight or across it, by half an hour, and by a whole day.
test "time zones keep the order that the proofs take for granted" {
  name = each(
    "UTC",
    "Europe/Berlin",
    "America/Havana",
    "America/Nuuk",
    "America/Goose_Bay",
    "America/Juneau",
    "Australia/Lord_Howe",
    "Pacific/Apia",
    "Africa/Casablanca",
  )
  calendar = Calendar.new(tzdata.load(name) else panic("that's a zone"), [], [])
  calendar.expect_order_around(Moment.from_ms(time.min_millis))
  calendar.expect_order_around(Moment.from_ms(time.max_millis))
  var at = moment("1800-01-01T00:00:00Z")
  while calendar.zone.next_change(at) is some(change) and time.date(change).year <= 2060 {
    calendar.expect_order_around(change)
    at = change
  }
}
