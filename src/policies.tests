// Rules in a form that tests can generate and the model can read. The program gets them as JSON.
import json
import time { Date }
import tzdata
import zone { Zone }
import ./rules { Rules, Silence }

// These are far enough apart that a window's moment often has different dates in them.
pub table Place | zone_name: Str {
  berlin        | "Europe/Berlin"
  tokyo         | "Asia/Tokyo"
  honolulu      | "Pacific/Honolulu"
}

pub fn Place.zone(self) -> Zone { tzdata.load(@zone_name) else panic("that's a zone") }

pub table Days | names: Str {
  weekdays     | "mon tue wed thu fri"
  daily        | "mon tue wed thu fri sat sun"
  alternate    | "mon wed fri"
  others       | "tue thu sat sun"
}

pub fn Days.has(self, date: Date) -> Bool {
  @names.contains(["mon", "tue", "wed", "thu", "fri", "sat", "sun"][date.weekday() - 1])
}

pub table Span | from: Int | to: Int {
  office       | 9         | 17
  morning      | 6         | 12
  evening      | 16        | 24
  whole_day    | 0         | 24
}

// Some windows are in working hours or at their end, where they can tie with a deadline.
pub table Opening | hour: Int {
  evening         | 20
  midnight        | 0
  noon            | 12
  closing         | 17
}

pub type Allowance = Int where 1 <= it <= 16
pub type Margin = Int where 0 <= it <= 3
pub type Reach = Int where 0 <= it <= 9
pub type Room = Int where 1 <= it <= 4

pub data Shift { days: Days, span: Span }
pub data Window { days: Days, opening: Opening, room: Room }

pub data Policy {
  place: Place,
  shifts: [Shift; 2],
  windows: [Window; 3],
  has_holidays: Bool,
  answer_hours: Allowance,
  correction_hours: Allowance,
  review_hours: Margin,
  lead_hours: Margin,
  max_days_ahead: Reach,
  silence: Silence,
}

pub fn Policy.holidays(self) -> List<Date> {
  if not @has_holidays { return [] }
  [Date { year: 2026, month: 12, day: 25 }, Date { year: 2027, month: 1, day: 1 }]
}

// Leaves out a window that would share a day and a time with an earlier one, as the rules refuse
// it.
pub fn Policy.held_windows(self) -> List<Window> {
  var held = List<Window>()
  for window in @windows {
    clashes = held.any(
      other => other.opening == window.opening
        and other.days.names.words().any(day => window.days.names.contains(day))
    )
    if not clashes { held.push(window) }
  }

  held
}

// What an operator does if new rules have left no window large enough for an open case.
pub fn Policy.mended(take self) -> Policy {
  @windows[0].room = 4
  self
}

fn Days.json(self) -> Text { json.encode(@names.words().map(day => "{day}")) }

pub fn Policy.rules(self) -> Rules {
  shifts = @shifts.map(shift => """
    \{"days": {shift.days.json()}, "from": "{shift.span.from.zero_pad(2)}:00",
      "to": "{(shift.span.to % 24).zero_pad(2)}:00"}
    """)
  windows = @held_windows().map(window => """
    \{"days": {window.days.json()}, "at": "{window.opening.hour.zero_pad(2)}:00",
      "capacity": {window.room}}
    """)
  holidays = json.encode(@holidays().map(date => "{date}"))
  rules.parse("""
    \{
      "time_zone": "{@place.zone_name}",
      "working_hours": [{shifts.join(", ")}],
      "holidays": {holidays},
      "carriers": ["blue", "green", "red"],
      "answer_hours": {@answer_hours},
      "correction_hours": {@correction_hours},
      "review_hours": {@review_hours},
      "lead_hours": {@lead_hours},
      "max_days_ahead": {@max_days_ahead},
      "silence": "{@silence.name}",
      "objections": \{"wrong_account": "pause", "fraud": "reject"},
      "windows": [{windows.join(", ")}]
    }
    """)
}
