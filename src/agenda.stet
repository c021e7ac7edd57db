// The deadlines and windows that are still to come, soonest first.
import ./cases { Case }
import ./register { Register }

// Where deadlines tie, the earlier request goes first, and so gets the earlier window.
data Alarm { at: Moment, requested: Moment, case: Text }
Alarm is Ordered

// An alarm stays here when its case moves on, and is skipped when its time comes.
pub type Agenda { alarms: Heap<Alarm> = Heap() }

fn next_event(case: Case) -> Moment? {
  match case.stage {
    :waiting(wait) => wait.due
    :scheduled(window) => window
    :completed(_) | :ended(_) => none
  }
}

pub fn Agenda.of(register: Register) -> Agenda {
  var agenda = Agenda {}
  for name, case in register.cases { agenda.watch(name, case) }
  agenda
}

pub fn Agenda.watch(edit self, name: Str, case: Case) {
  at = next_event(case) else return
  @alarms.push(Alarm { at, requested: case.requested, case: name }, (a, b) => a < b)
}

// Takes the next case whose deadline or window is before `until`. One that's exactly at `until`
// has to wait, since a message from that same moment would be in time.
pub fn Agenda.next_before(edit self, until: Moment, register: Register) -> Text? {
  claim if result is some(name) { next_event(register.case(name)) is some(at) and at < until }

  while @alarms.peek() is some(first) and first.at < until {
    alarm = copy first
    @alarms.pop((a, b) => a < b)
    if next_event(register.case(alarm.case)) == alarm.at { return alarm.case }
  }

  none
}
