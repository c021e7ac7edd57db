// Finds the changeover window for an approved case.
import time { Date }
import ./calendar { day_after }
import ./cases { Case }
import ./rules { Rules }

// One of the rules' weekly windows, on a particular day.
pub data Slot { window: Moment, capacity: Int }

// The windows have been made too small for a case that was admitted under earlier rules.
pub data NoWindow { number_count: Int }

// The rules have a window at the slot's own day and time, and that window has the slot's capacity.
pub spec fn is_offered(rules: Rules, slot: Slot) -> Bool {
  any date: Date {
    any weekly in rules.windows {
      rules.calendar.is_held(weekly.days, date)
        and slot.window == rules.calendar.moment_of(date, weekly.at)
        and slot.capacity == weekly.capacity
    }
  }
}

// If the case is booked or has moved, that's not before its date.
pub spec fn keeps_date(rules: Rules, case: Case) -> Bool {
  if case.stage.window() is some(window) and case.not_before is some(date) {
    rules.calendar.has_begun(date, window)
  }
}

// No window before this may be booked for the case, if its lead time counts from `start`.
pub fn earliest_for(rules: Rules, case: Case, start: Moment) -> Moment {
  after_lead = rules.calendar.after(start, rules.lead_time)
  date = case.not_before else return after_lead
  max(after_lead, rules.calendar.start_of(date))
}

// The first window from `earliest` on that has room for all of a case's numbers.
pub fn first_with_room(
  rules: Rules,
  loads: Map<Moment, Int>,
  earliest: Moment,
  number_count: Size,
) -> Slot {
  claim if succeeds {
    result.window >= earliest
      and (loads.get(result.window) else 0) + number_count <= result.capacity
      and is_offered(rules, result)
  }

  if not rules.has_window_for(number_count) { fail NoWindow { number_count } }
  var date = rules.calendar.date_of(earliest)
  loop {
    for weekly in rules.windows {
      if not rules.calendar.is_held(weekly.days, date) { continue }
      window = rules.calendar.moment_of(date, weekly.at)
      if window >= earliest and (loads.get(window) else 0) + number_count <= weekly.capacity {
        return Slot { window, capacity: weekly.capacity }
      }
    }

    date = day_after(date)
  }
}

// Where a case that's booked for `present` goes now that it has a new date, or none if it stays.
pub fn replacement(
  rules: Rules,
  loads: Map<Moment, Int>,
  case: Case,
  present: Moment,
  start: Moment,
) -> Slot? {
  may_stay = is_from_date(rules, case, present)
  if may_stay and not rules.has_window_for(case.numbers.size) { return none }
  slot = first_with_room(rules, loads, earliest_for(rules, case, start), case.numbers.size)
  if may_stay and slot.window >= present { none } else { slot }
}

fn is_from_date(rules: Rules, case: Case, window: Moment) -> Bool {
  date = case.not_before else return true
  window >= rules.calendar.start_of(date)
}
