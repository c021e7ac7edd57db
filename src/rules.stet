// The registry's own rules, which its operator writes in a JSON file.
import json { Json }
import time { Date, TimeOfDay }
import tzdata
import ./calendar { Calendar, Shift, Weekdays }
import ./names { Carrier }

// What it means if a donor doesn't answer in time.
pub type Silence = approve | reject

// What an objection does. It pauses the case until the request is corrected, or ends it.
pub type Effect = pause | reject

// A changeover window that's held every week, and how many numbers it can take.
pub data Window { days: Weekdays, at: TimeOfDay, capacity: Capacity }
pub type Capacity = Int where it >= 1

// How many calendar days after its request a case's date may be.
pub type DaysAhead = Int where 0 <= it <= 3650

// Every Duration here is working time.
pub data Rules {
  calendar: Calendar,
  carriers: Set<Text>,
  answer_time: Duration,
  correction_time: Duration,
  review_time: Duration,  // The least that a donor has left after a correction.
  lead_time: Duration,    // The least from an approval or a reschedule to the window that it books.
  max_days_ahead: DaysAhead,
  silence: Silence,
  objections: Map<Text, Effect>,
  windows: List<Window>,  // In order of their times of day.
}

pub data InvalidRules { reason: Text }

type Hours = Decimal(2)
type Allowance = Hours where it > 0, "must be more than 0"
type Margin = Hours where it >= 0, "can't be negative"
type Shifts = List<Shift> where not it.is_empty(), "can't be empty"
type Windows = List<Window> where not it.is_empty(), "can't be empty"

data RulesFile {
  time_zone: Text,
  working_hours: Shifts,
  holidays: List<Date> = [],
  carriers: List<Carrier>,
  answer_hours: Allowance,
  correction_hours: Allowance,
  review_hours: Margin = 0,
  lead_hours: Margin = 0,
  max_days_ahead: DaysAhead = 90,
  silence: Silence,
  objections: Map<Text, Effect>,
  windows: Windows,
}

RulesFile is Json

fn duration_of(hours: Hours) -> Duration { (1h / 100) * hours.units }

fn clash(a: Window, b: Window) -> Bool { a.at == b.at and a.days.any(day => b.days.has(day)) }

pub fn parse(text: Str) -> Rules {
  file = json.decode_strict<RulesFile>(text) catch e { fail InvalidRules { reason: "{e}" } }
  zone = tzdata.load(file.time_zone)
    else fail InvalidRules { reason: "there's no time zone called {file.time_zone}" }
  for index, window in file.windows {
    if file.windows[..index].any(earlier => clash(earlier, window)) {
      fail InvalidRules { reason: "two windows open at {window.at} on the same day" }
    }
  }

  Rules {
    calendar: Calendar.new(zone, file.working_hours, file.holidays),
    carriers: Set.of(file.carriers.map(name => "{name}")),
    answer_time: duration_of(file.answer_hours),
    correction_time: duration_of(file.correction_hours),
    review_time: duration_of(file.review_hours),
    lead_time: duration_of(file.lead_hours),
    max_days_ahead: file.max_days_ahead,
    silence: file.silence,
    objections: file.objections,
    windows: file.windows.sorted_by(window => window.at),
  }
}

// A case with more numbers than any window can take would wait forever.
pub fn Rules.has_window_for(self, number_count: Int) -> Bool {
  @windows.any(window => number_count <= window.capacity)
}

// A date with no limit could tie up a number for ever.
pub fn Rules.allows_date(self, date: Date, requested: Moment) -> Bool {
  date.day_number() - @calendar.date_of(requested).day_number() <= @max_days_ahead
}
