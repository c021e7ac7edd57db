// What working time is, for the claims. It's counted one tick, or microsecond, at a time.
part of calendar

// The same as `moment_of`, but with no panic, so that it has a value for every local time.
pub spec fn Calendar.instant(self, date: Date, time_of_day: TimeOfDay) -> Moment {
  opaque
  match @zone.to_moment(LocalTime { date, time: time_of_day }) {
    :unique(moment) | :ambiguous(moment, _) => moment
    :skipped(before, after) => @zone.next_change(before) else after
  }
}

pub spec fn Calendar.has_begun(self, date: Date, at: Moment) -> Bool {
  @instant(date, midnight) <= at
}

spec fn Calendar.end_of(self, date: Date, shift: Shift) -> Moment {
  @instant(if shift.to == midnight { date.plus_days(1) else date } else { date }, shift.to)
}

spec fn Calendar.covers(self, date: Date, shift: Shift, tick: Int) -> Bool {
  @is_held(shift.days, date)
    and @instant(date, shift.from).micros() <= tick < @end_of(date, shift).micros()
}

pub spec fn Calendar.is_working(self, tick: Int) -> Bool {
  opaque
  any date: Date {
    any shift in @shifts { @covers(date, shift, tick) }
  }
}

spec fn Calendar.working_ticks(self, from: Int, to: Int) -> Int {
  decreases to - from

  if to <= from { return 0 }
  @working_ticks(from, to - 1) + if @is_working(to - 1) { 1 } else { 0 }
}

pub spec fn Calendar.worked(self, from: Moment, to: Moment) -> Int {
  @working_ticks(from.micros(), to.micros())
}

// Exactly the allowed working time has passed, and its last tick has only just ended.
pub spec fn Calendar.is_deadline(self, due: Moment, start: Moment, allowed: Duration) -> Bool {
  if allowed <= 0s { return due == start }
  @worked(start, due) == allowed.micros() and @is_working(due.micros() - 1)
}

// Any moment before this day is given its date.
const first_day = Date { year: 0, month: 1, day: 1 }

// What the proofs take for granted of a time zone: a later local time never comes first, and a day
// has begun by each of its moments.
pub spec fn Calendar.keeps_order(self) -> Bool {
  opaque
  is_rising = every a: LocalTime {
    every b: LocalTime {
      if (a.date, a.time) <= (b.date, b.time) {
        @instant(a.date, a.time) <= @instant(b.date, b.time)
      }
    }
  }

  is_rising and every at: Moment {
    @date_of(at) == first_day or @instant(@date_of(at), midnight) <= at
  }
}

// Nothing is left of this day's shift.
spec fn Calendar.is_over(self, date: Date, shift: Shift, at: Moment) -> Bool {
  not @is_held(shift.days, date) or @end_of(date, shift) <= max(at, @instant(date, shift.from))
}

proof fn none_is_skipped(calendar: Calendar, from: Moment, date: Date, index: Int) {
  require calendar.keeps_order(), 0 <= index < calendar.shifts.size
  require every day: Date {
    if calendar.date_of(from) <= day < date {
      every shift in calendar.shifts { calendar.is_over(day, shift, from) }
    }
  }

  require every earlier in 0..index { calendar.is_over(date, calendar.shifts[earlier], from) }
  claim every tick in from.micros()..calendar.instant(date, calendar.shifts[index].from).micros() {
    not calendar.is_working(tick)
  }
}

// A break until `start` adds nothing, and work from then until `end` adds all of its length.
proof fn counts_up(calendar: Calendar, from: Int, at: Int, start: Int, end: Int) {
  require from <= at <= start <= end, every tick in start..end { calendar.is_working(tick) }
  claim if every tick in at..start { not calendar.is_working(tick) } {
    calendar.working_ticks(from, end) == calendar.working_ticks(from, at) + end - start
  }

  decreases end - at

  if end > at { counts_up(calendar, from, at, min(start, end - 1), end - 1) }
}

pub proof fn adds_up(calendar: Calendar, from: Int, middle: Int, to: Int) {
  claim if from <= middle <= to {
    calendar.working_ticks(from, middle) + calendar.working_ticks(middle, to)
      == calendar.working_ticks(from, to)
  }
}
