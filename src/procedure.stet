// What a reply, or the lack of one, does to a case. A reply is only judged by when it was received,
// even if the clock that it sets going has a later `start`.
import time { Date }
import ./calendar { adds_up }
import ./cases { Case, Deferral, Ending, Owed, Wait }
import ./messages { Reply }
import ./rules { Rules }

pub type Decision = wait(Wait) | approve | end(Ending)

pub type Refusal =
  | duplicate_id
  | no_numbers
  | unknown_number
  | number_busy  // It's in another open case.
  | several_donors
  | already_yours
  | too_many_numbers  // No window could take them all.
  | unknown_case
  | wrong_sender  // It's the other party's to send, or the sender isn't a party.
  | unknown_reason  // The rules don't list this objection.
  | not_awaited  // The case is past this reply, or isn't ready for it.
  | overtaken  // It reached the command after something later had been done, which has to stand.
  | date_too_far
  | superseded  // Its case has accepted a reschedule that was received later.

// The carrier that has to send this.
pub fn debtor(case: Case, owed: Owed) -> Str {
  if owed is :answer { case.donor } else { case.recipient }
}

pub fn rightful_sender(case: Case, reply: Reply) -> Str {
  if reply is :approval | :objection(_) { case.donor } else { case.recipient }
}

// The wait takes replies from `since` on, and is due exactly this much working time after `start`.
pub spec fn allows(
  rules: Rules,
  wait: Wait,
  since: Moment,
  start: Moment,
  allowed: Duration,
) -> Bool {
  wait.since == since
    and rules.calendar.is_deadline(wait.due, start, allowed)
    and if start > since {
      wait.deferral == Deferral { start, allowance: allowed }
    } else {
      wait.deferral is none
    }
}

pub fn start_clock(
  rules: Rules,
  owed: Owed,
  since: Moment,
  start: Moment,
  allowance: Duration,
) -> Wait {
  deferral = if start > since { some(Deferral { start, allowance }) } else { none }
  Wait { owed, since, due: rules.calendar.after(start, allowance), deferral }
}

spec fn awaits_answer(case: Case, at: Moment) -> Bool {
  case.stage is :waiting(wait) and wait.owed is :answer and wait.since <= at <= wait.due
}

pub fn on_reply(
  rules: Rules,
  case: Case,
  sender: Str,
  reply: Reply,
  received: Moment,
  start: Moment,
  adds_numbers: Bool,
) -> Decision {
  // An approval counts if it's the donor's and came in time, and no other reply approves.
  claim (succeeds and result is :approve)
    == (reply is :approval and sender == case.donor and awaits_answer(case, received))

  // The recipient can cancel any open case, and nobody else can.
  claim (succeeds and result is :end(:cancelled))
    == (reply is :cancellation and sender == case.recipient and case.stage.is_open())

  // Until a deadline has passed, the donor can always stop a case with a final objection.
  claim if reply is :objection(reason)
      and rules.objections.get(reason) == :reject
      and sender == case.donor {
    (succeeds and result is :end(:rejected))
      == (case.stage is :waiting(wait) and wait.since <= received <= wait.due)
  }

  // An objection that pauses, or a correction, is never refused if it came in turn and in time.
  claim if reply is :objection(reason)
      and rules.objections.get(reason) == :pause
      and sender == case.donor {
    (fails Refusal) == not awaits_answer(case, received)
  }

  claim if reply is :correction and sender == case.recipient and case.stage is :waiting(wait) {
    (fails Refusal) == not (wait.owed is :correction(_) and wait.since <= received <= wait.due)
  }

  claim if succeeds { case.stage.is_open() }

  // A pause keeps all the working time that the donor had left, and starts the recipient's clock.
  // Until the donor's clock starts, what it has left is that clock's allowance.
  claim if succeeds
      and reply is :objection(reason)
      and rules.objections.get(reason) == :pause
      and rules.calendar.keeps_order() {
    case.stage is :waiting(running)
      and result is :wait(paused)
      and paused.owed is :correction(time_left)
      and time_left.micros()
        == if running.deferral is some(deferral) and received < deferral.start {
          deferral.allowance.micros()
        } else {
          rules.calendar.worked(received, running.due)
        }
      and allows(rules, paused, received, start, rules.correction_time)
  }

  // A correction gives the donor that time back, or the time for a review if that's longer. If
  // it adds numbers, the donor has the time for a new request if that's longer still.
  claim if succeeds and reply is :correction and rules.calendar.keeps_order() {
    case.stage is :waiting(paused)
      and paused.owed is :correction(time_left)
      and result is :wait(resumed)
      and resumed.owed is :answer
      and if adds_numbers and rules.answer_time > max(time_left, rules.review_time) {
        allows(rules, resumed, received, start, rules.answer_time)
      } else {
        allows(rules, resumed, received, start, max(time_left, rules.review_time))
      }
  }

  if sender != rightful_sender(case, reply) { fail Refusal.wrong_sender }
  if reply is :cancellation and case.stage.is_open() { return :end(:cancelled) }
  :waiting(wait) = case.stage else fail Refusal.not_awaited
  if not (wait.since <= received <= wait.due) { fail Refusal.not_awaited }

  match (wait.owed, reply) {
    (:answer, :approval) => :approve
    (:answer, :objection(reason)) => on_objection(rules, wait, reason, received, start)
    (:correction(_), :objection(reason)) if rules.objections.get(reason) == :reject =>
      :end(:rejected)
    (:correction(time_left), :correction) => {
      usual = max(time_left, rules.review_time)
      allowance = if adds_numbers { max(usual, rules.answer_time) } else { usual }
      :wait(start_clock(rules, :answer, received, start, allowance))
    }
    else => fail Refusal.not_awaited
  }
}

fn on_objection(
  rules: Rules,
  running: Wait,
  reason: Str,
  received: Moment,
  start: Moment,
) -> Decision {
  effect = rules.objections.get(reason) else fail Refusal.unknown_reason
  if effect is :reject { return :end(:rejected) }
  time_left = match running.deferral {
    some(deferral) if received < deferral.start => deferral.allowance
    else => rules.calendar.working_time(received, running.due)
  }

  :wait(start_clock(rules, :correction(time_left), received, start, rules.correction_time))
}

// A pause never costs the donor any time, however long the correction takes and whichever messages
// are delayed: its working time before and after the pause adds up to at least its allowance.
pub proof fn a_pause_costs_the_donor_nothing(
  rules: Rules,
  case: Case,
  running: Wait,
  started: Moment,
  allowance: Duration,
  reason: Text,
  objected: Moment,
  pause_started: Moment,
  corrected: Moment,
  restarted: Moment,
  adds_numbers: Bool,
) {
  require rules.calendar.keeps_order(), allows(rules, running, running.since, started, allowance)
  claim if on_reply(
    rules,
    case.during(running),
    case.donor,
    :objection(reason),
    objected,
    pause_started,
    adds_numbers: false,
  ) returns :wait(paused)
      and on_reply(
        rules,
        case.during(paused),
        case.recipient,
        :correction,
        corrected,
        restarted,
        adds_numbers,
      ) returns :wait(resumed) {
    rules.calendar.worked(started, objected) + rules.calendar.worked(restarted, resumed.due)
      >= allowance.micros()
  }

  // If the clock had started, the time used and the time left make up the allowance.
  adds_up(rules.calendar, started.micros(), objected.micros(), running.due.micros())
}

// A reschedule owes nothing to the case's waits. It only has to have found the case open.
pub fn check_reschedule(rules: Rules, case: Case, sender: Str, date: Date, received: Moment) {
  if sender != case.recipient { fail Refusal.wrong_sender }
  if case.rescheduled is some(latest) and latest > received { fail Refusal.superseded }
  if not (case.stage.is_open() or case.changed_after(received)) { fail Refusal.not_awaited }
  if not rules.allows_date(date, case.requested) { fail Refusal.date_too_far }
}

pub fn on_silence(rules: Rules, owed: Owed) -> Decision {
  claim (result is :approve) == (owed is :answer and rules.silence is :approve)
  claim result is not :wait(_)  // So a deadline can't be missed twice.

  match (owed, rules.silence) {
    (:answer, :approve) => :approve
    (:answer, :reject) | (:correction(_), _) => :end(:lapsed)
  }
}
