// A message has three times, each of which is the one before it or else the end of the run:
// - `received` says whether it was in time, and dates its notices.
// - `announced_at` is when the other party could first have heard of it. A case keeps this for the
//   numbers that it gains.
// - `clock_start` is when any clock that it sets going starts. If that's after its receipt, the
//   clock is deferred, and its Wait has a Deferral.
import ./messages { Message }

pub type Timing {
  pub readonly last_run_end: Moment,
  pub readonly run_end: Moment,

  // The cases in which a delayed message has started a clock in this run.
  pub readonly deferred_cases: Set<Text> = Set(),
}

pub fn Timing.new(last_run_end: Moment, run_end: Moment) -> Timing {
  Timing { last_run_end, run_end }
}

// A delayed message is one that reached the command after a run had passed the time it was
// received.
pub fn Timing.is_delayed(self, message: Message) -> Bool { message.received < @last_run_end }

// The other party only hears of a delayed message from this run.
pub fn Timing.announced_at(self, message: Message) -> Moment {
  if @is_delayed(message) { @run_end } else { message.received }
}

// A clock that started sooner than a deferred one would take back the time which that one gave.
pub fn Timing.clock_start(self, message: Message) -> Moment {
  if @deferred_cases.has(message.case) { @run_end } else { @announced_at(message) }
}

pub fn Timing.note_clock_started(edit self, message: Message) {
  if @is_delayed(message) { @deferred_cases.add(message.case) }
}
