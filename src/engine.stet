// A run plays messages, deadlines and windows in the order they happened, each at its own time. So
// unless a message is delayed, one late run has the same outcome as many prompt ones. This file
// runs the agenda, and its parts take up each message.
part judging, replying

import time { Date }
import ./agenda { Agenda }
import ./cases { Case, Stage, Wait }
import ./messages { Message, Reply }
import ./names { parse_number }
import ./notices { DateChange, Event, Miss, Notice, Refused, Remarks }
import ./past { Past }
import ./procedure { Decision, Refusal }
import ./register { Register }
import ./registry { Registry, Verdict }
import ./replies { Ruling, allows_full_answer, covers_list, settles, was_known_by }
import ./requests
import ./retries { Retries }
import ./roster { Unlisted, lists_everyone, lists_parties }
import ./rules { Rules }
import ./timing { Timing }
import ./windows

pub data Outcome { registry: Registry, notices: List<Notice>, changed_windows: Set<Moment> }

type Run {
  rules: read Rules,
  timing: Timing,
  registry: Registry,
  agenda: Agenda,
  retries: Retries,
  past: Past,
  notices: List<Notice> = [],
  changed_windows: Set<Moment> = Set(),
}
  claim lists_everyone(@rules, @registry.register)
  claim @timing.last_run_end == @registry.clock

  // No step of a run books a case before its date. This can't be a claim about every Run, since a
  // new time zone can leave a booking before its date when the run starts.
  claim every method {
    if succeeds and keeps_dates(@rules, (old @registry).register) {
      keeps_dates(@rules, @registry.register)
    }
  }

pub fn advance(rules: Rules, take registry: Registry, until: Moment) -> Outcome {
  require until >= registry.clock
  claim never uses Register.add_numbers except [Run.accept]
  claim before Register.schedule(_, _, slot, _) { windows.is_offered(rules, slot) }
  claim before Register.rebook(_, _, _, slot) { windows.is_offered(rules, slot) }

  // Each step keeps the dates, so the whole run does.
  claim if succeeds and keeps_dates(rules, (old registry).register) {
    keeps_dates(rules, result.registry.register)
  }

  // A message from before the last run's end uses up nobody's time until this run is over.
  // `Run.accept` says which of the others start their clocks at their receipts.
  claim before procedure.start_clock(_, _, since, start, _) {
    start == until or (start == since and since >= (old registry).clock)
  }

  // No number moves to or from a carrier that the rules don't list.
  claim before Register.complete(register, name, _) {
    register.cases.get(name) is some(case) and lists_parties(rules, case)
  }

  claim if succeeds {
    lists_everyone(rules, (old registry).register)
      and lists_everyone(rules, result.registry.register)
  }

  roster.check_everyone(rules, registry.register)
  timing = Timing.new(registry.clock, until)
  inbox = retries.inbox(registry, timing)
  var run = Run {
    rules,
    agenda: Agenda.of(registry.register),
    retries: Retries.of(registry),
    past: Past.of(registry, inbox, timing),
    timing,
    registry,
  }

  for message in inbox {
    invariant if keeps_dates(rules, (old registry).register) {
      keeps_dates(rules, run.registry.register)
    }

    run.pass_time(message.received)
    run.judge(message)
  }

  run.pass_time(until)
  run.registry.clock = until
  Outcome { registry: run.registry, notices: run.notices, changed_windows: run.changed_windows }
}

spec fn keeps_dates(rules: Rules, register: Register) -> Bool {
  every _, case in register.cases { windows.keeps_date(rules, case) }
}

fn Run.pass_time(edit self, until: Moment) {
  while @agenda.next_before(until, @registry.register) is some(name) {
    invariant if keeps_dates(@rules, (old @registry).register) {
      keeps_dates(@rules, @registry.register)
    }

    match @registry.register.case(name).stage {
      :waiting(wait) => @miss(name, wait)
      :scheduled(window) => @complete(name, window)
      :completed(_) | :ended(_) => panic("only open cases are on the agenda")
    }
  }
}

fn Run.complete(edit self, name: Str, window: Moment) {
  proved require @registry.register.cases.get(name)?.stage == :scheduled(window)

  @registry.register.complete(name, window)
  @changed_windows.add(window)
  @tell_parties(name, window, Event.of_stage(@registry.register.case(name)))
}

fn Run.miss(edit self, name: Str, wait: Wait) {
  // Silence only wins a window if it's the donor's, and the rules make it a yes.
  claim before Register.schedule(_, booked, _, _) {
    booked == name and wait.owed is :answer and procedure.on_silence returned :approve
  }

  @registry.misses[name] = wait
  @tell_parties(name, wait.due, :deadline_missed(Miss.of(@registry.register.case(name), wait)))
  @carry_out(name, procedure.on_silence(@rules, wait.owed), wait.due)
  @tell_parties(name, wait.due, Event.of_stage(@registry.register.case(name)))
}

fn Run.carry_out(edit self, name: Str, decision: Decision, at: Moment) {
  // The deadline that's saved is the one that was decided.
  claim if decision is :wait(wait) {
    (fails Unlisted) or @registry.register.cases.get(name)?.stage == :waiting(wait)
  }

  edit register = @registry.register

  // This may revive a lapsed case, whose recipient the rules were free to drop.
  if decision is not :end(_) { roster.check_parties(@rules, register.case(name)) }
  if register.case(name).stage is :scheduled(window) { @changed_windows.add(window) }
  match decision {
    :wait(wait) => register.set_stage(name, :waiting(wait), at)
    :end(ending) => register.set_stage(name, :ended(ending), at)
    :approve => {
      // An earlier run has held the windows before its clock, so nothing can be added to those.
      earliest = max(windows.earliest_for(@rules, register.case(name), at), @registry.clock)
      number_count = register.case(name).numbers.size
      slot = windows.first_with_room(@rules, register.loads, earliest, number_count)
      register.schedule(name, slot, at)
      @changed_windows.add(slot.window)
    }
  }

  @agenda.watch(name, register.case(name))
}

fn Run.tell_parties(edit self, name: Str, at: Moment, event: Event) {
  case = @registry.register.case(name)
  for to in [case.donor, case.recipient] { @notices.push(Notice { to, at, case: name, event }) }
}
