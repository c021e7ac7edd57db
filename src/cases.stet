// A case is one request to move some numbers from their carrier, the donor, to the recipient.
import time { Date }
import ./names { Number, format_number }

// The donor owes an answer, and the recipient a correction. While a correction is owed, the donor's
// clock is paused, with this much working time left on it.
pub type Owed = answer | correction(answer_time_left: Duration)

// A reply is in time from `since` up to `due`. The clock starts at `since`, unless it's deferred.
pub data Wait { owed: Owed, since: Moment, due: Moment, deferral: Deferral? = none }

// A clock that starts after its message's receipt, as timing.stet explains. The allowance is kept,
// since a new calendar could change the working time from `start` to `due`.
pub data Deferral { start: Moment, allowance: Duration }

pub type Ending =
  | rejected  // The donor's objection was final.
  | lapsed    // A deadline was missed.
  | cancelled

pub type Stage =
  | waiting(Wait)
  | scheduled(window: Moment)
  | completed(window: Moment)
  | ended(Ending)

// All of a case's numbers share its one stage, so they can't go separate ways.
pub data Case {
  donor: Text,
  recipient: Text,
  numbers: Set<Number>,
  requested: Moment,
  stage: Stage,
  changed: Moment,                     // When it reached that stage.
  not_before: Date? = none,            // The first day on which its numbers may move.
  rescheduled: Moment? = none,         // When its latest accepted reschedule was received.
  added: Map<Number, Moment> = Map(),  // The numbers that corrections added, with their receipts.
  announced: Moment? = none,           // The latest `announced_at` of the corrections that did.
}

// Whether the case reached its stage after a message from this time. Deadlines and windows come
// after the messages of the same moment.
pub fn Case.changed_after(self, received: Moment) -> Bool {
  if @stage is :completed(_) | :ended(:lapsed) { received <= @changed } else { received < @changed }
}

// When the message that asked for one of its numbers was received.
pub fn Case.asked_at(self, number: Number) -> Moment { @added.get(number) else @requested }

// Whether the case has an added number that hadn't been announced by this time. An earlier release
// only saved when each was added.
pub fn Case.has_unannounced_number(self, time: Moment) -> Bool {
  (@announced is some(latest) and latest > time) or @added.any((_, received) => received > time)
}

// The case as it was during an earlier wait.
pub fn Case.during(self, wait: Wait) -> Case {
  Case { ..self, stage: :waiting(wait), changed: wait.since }
}

pub fn Case.number_texts(self) -> List<Text> { @numbers.map(number => format_number(number)) }

pub fn Stage.is_open(self) -> Bool { self is :waiting(_) | :scheduled(_) }

pub fn Stage.window(self) -> Moment? {
  match self {
    :scheduled(window) | :completed(window) => window
    :waiting(_) | :ended(_) => none
  }
}
