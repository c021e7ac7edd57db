// A run plays messages, deadlines and windows in the order they happened, each at its own time. So
// unless a message is delayed, one late run has the same outcome as many prompt ones.
import time { Date }
import ./agenda { Agenda }
import ./cases { Case, Wait }
import ./ids { TakenIds }
import ./messages { Message, Reply, RetryGroup }
import ./names { Number, parse_number }
import ./notices { DateChange, Event, Miss, Notice, Refused, Remarks }
import ./past { Past }
import ./procedure { Decision, Refusal }
import ./register { Register }
import ./registry { Registry, Verdict }
import ./replies { Ruling, allows_full_answer, settles, was_known_by }
import ./requests
import ./roster { Unlisted, lists_everyone, lists_parties }
import ./rules { Rules }
import ./windows

pub data Outcome { registry: Registry, notices: List<Notice>, changed_windows: Set<Moment> }

type Run {
  rules: read Rules,
  until: Moment,
  registry: Registry,
  agenda: Agenda,
  taken_ids: TakenIds,
  past: Past,
  to_retry: Set<RetryGroup> = Set(),  // For cases that have accepted a delayed message.
  deferred: Set<Text> = Set(),        // The cases in which a delayed message has started a clock.
  notices: List<Notice> = [],
  changed_windows: Set<Moment> = Set(),
}
  claim lists_everyone(@rules, @registry.register)

  // No step of a run books a case before its date. This can't be a claim about every Run, since a
  // new time zone can leave a booking before its date when the run starts.
  claim every method {
    if succeeds and keeps_dates(@rules, (old @registry).register) {
      keeps_dates(@rules, @registry.register)
    }
  }

pub fn advance(rules: Rules, take registry: Registry, until: Moment) -> Outcome {
  require until >= registry.clock
  claim never uses Register.add_numbers except [Run.accept]
  claim before Register.schedule(_, _, slot, _) { windows.is_offered(rules, slot) }
  claim before Register.rebook(_, _, _, slot) { windows.is_offered(rules, slot) }

  // Each step keeps the dates, so the whole run does.
  claim if succeeds and keeps_dates(rules, (old registry).register) {
    keeps_dates(rules, result.registry.register)
  }

  // A message from before the last run's end uses up nobody's time until this run is over.
  // `Run.accept` says which of the others start their clocks at their receipts.
  claim before procedure.start_clock(_, _, since, start, _) {
    start == until or (start == since and since >= (old registry).clock)
  }

  // No number moves to or from a carrier that the rules don't list.
  claim before Register.complete(register, name, _) {
    register.cases.get(name) is some(case) and lists_parties(rules, case)
  }

  claim if succeeds {
    lists_everyone(rules, (old registry).register)
      and lists_everyone(rules, result.registry.register)
  }

  roster.check_everyone(rules, registry.register)
  inbox = registry.inbox(until)
  agenda = Agenda.of(registry.register)
  past = Past.of(registry, inbox)
  var taken_ids = TakenIds.new()
  for message, verdict in registry.messages {
    if verdict.stands() { taken_ids.add(message, was_refused: verdict is :made_good) }
  }

  var run = Run { rules, until, registry, agenda, taken_ids, past }
  for message in inbox {
    invariant if keeps_dates(rules, (old registry).register) {
      keeps_dates(rules, run.registry.register)
    }

    run.pass_time(message.received)
    run.judge(message)
  }

  run.pass_time(until)
  run.registry.clock = until
  Outcome { registry: run.registry, notices: run.notices, changed_windows: run.changed_windows }
}

spec fn keeps_dates(rules: Rules, register: Register) -> Bool {
  every _, case in register.cases { windows.keeps_date(rules, case) }
}

fn Run.pass_time(edit self, until: Moment) {
  while @agenda.next_before(until, @registry.register) is some(name) {
    invariant if keeps_dates(@rules, (old @registry).register) {
      keeps_dates(@rules, @registry.register)
    }

    match @registry.register.case(name).stage {
      :waiting(wait) => @miss(name, wait)
      :scheduled(window) => {
        @registry.register.complete(name, window)
        @changed_windows.add(window)
        @tell_parties(name, window, Event.of_stage(@registry.register.case(name)))
      }
      :completed(_) | :ended(_) => panic("only open cases are on the agenda")
    }
  }
}

fn Run.miss(edit self, name: Str, wait: Wait) {
  // Silence only wins a window if it's the donor's, and the rules make it a yes.
  claim before Register.schedule(_, booked, _, _) {
    booked == name and wait.owed is :answer and procedure.on_silence returned :approve
  }

  @registry.misses[name] = wait
  @tell_parties(name, wait.due, :deadline_missed(Miss.of(@registry.register.case(name), wait)))
  @carry_out(name, procedure.on_silence(@rules, wait.owed), wait.due)
  @tell_parties(name, wait.due, Event.of_stage(@registry.register.case(name)))
}

fn Run.judge(edit self, message: Message) {
  // However often it has been tried, an overtaken message is listed, and gets one notice of that.
  claim every Run.accept(tried, _, _) failed problem {
    if problem is Refusal.overtaken {
      was_listed = (old @registry).messages.get(message) == :refused(:overtaken)
      @registry.messages.get(message) == :refused(:overtaken)
        and @notices.size == tried.notices.size + if was_listed { 0 } else { 1 }
        and (was_listed or (@notices.last() is some(notice) and says_overtaken(notice, message)))
    }
  }

  // A refused reply gets another try if what came before it has changed.
  so_far = @registry.messages[message]
  is_retry = so_far is :refused(_)
  if is_retry and not @may_retry(message) { return }

  @accept(message, so_far) catch Refusal(reason) {
    // Another refusal is only news if the message has now been overtaken.
    if is_retry and (reason is not :overtaken or so_far == :refused(:overtaken)) { return }
    @registry.messages[message] = :refused(reason)
    @notices.push(Notice.of_refusal(message, reason))
    return
  }

  @registry.messages[message] = if is_retry { :made_good } else { :accepted }
  @taken_ids.add(message, was_refused: is_retry)
  if @registry.is_delayed(message) { @to_retry.extend(message.groups_to_retry()) }
}

spec fn says_overtaken(notice: Notice, message: Message) -> Bool {
  notice.to == message.sender
    and notice.event == :refused(Refused { id: message.id, reason: :overtaken })
}

// A refused approval may be from before the donor could have heard of an added number.
fn Run.may_retry(self, message: Message) -> Bool {
  has_grown = @registry.register.cases.get(message.case) is some(case) and not case.added.is_empty()
  @to_retry.has(message.retry_group()) and not (has_grown and message.body is :reply(:approval))
}

fn Run.accept(edit self, message: Message, so_far: Verdict) {
  // A message only wins a window if it's an approval that counts, and then only for its own case.
  claim before Register.schedule(_, booked, _, _) {
    booked == message.case
      and procedure.on_reply(sender: message.sender, received: message.received) returned :approve
  }

  // No approval books a number that was added, or announced, after its receipt.
  claim before Register.schedule(register, booked, _, _) {
    register.cases.get(booked) is some(case) and was_known_by(case, message.received)
  }

  // A delayed correction's numbers are only announced at the end of the run.
  claim before Register.add_numbers(_, enlarged, _, at, announced) {
    message.body is :reply(:correction)
      and enlarged == message.case
      and at == message.received
      and announced == if at < (old @registry).clock { old @until } else { at }
  }

  // A delayed request, pause or correction defers its case's clocks from then on, and no others.
  claim before procedure.start_clock(_, _, since, start, _) {
    is_deferred = since < (old @registry).clock or (old @deferred).has(message.case)
    since == message.received and start == if is_deferred { old @until } else { since }
  }

  claim every name: Text {
    @deferred.has(name)
      == ((old @deferred).has(name)
        or (succeeds
          and name == message.case
          and message.received < @registry.clock
          and starts_clock(@rules, message)))
  }

  claim before Register.schedule(_, _, slot, _) { windows.is_offered(old @rules, slot) }
  claim before Register.rebook(_, _, _, slot) { windows.is_offered(old @rules, slot) }

  if @taken_ids.bars(message, so_far) { fail Refusal.duplicate_id }
  match message.body {
    :request(numbers) => @open_case(message, numbers)
    :reply(reply) => @apply_reply(message, reply)
    :reschedule(date) => @reschedule(message, date)
  }

  @past.note_accepted(message)
  if not @registry.is_delayed(message) or message.body is :reschedule(_) { return }
  if @registry.register.case(message.case).stage is :waiting(_) { @deferred.add(message.case) }
}

spec fn starts_clock(rules: Rules, message: Message) -> Bool {
  message.body is :request(_) or (message.body is :reply(reply) and not settles(rules, reply))
}

fn Run.open_case(edit self, request: Message, numbers: [Text]) {
  case = requests.admit(@rules, @registry.register, request, numbers, @clock_start(request))
  roster.check_parties(@rules, case)
  @registry.register.open(request.case, case)
  @agenda.watch(request.case, case)
  @tell_parties(request.case, request.received, Event.of_opening(case, request.details))
}

fn Run.case_for(self, message: Message) -> read Case {
  case = @registry.register.cases.get(message.case) else fail Refusal.unknown_case
  if message.received < case.requested { fail Refusal.unknown_case }
  case
}

fn Run.reschedule(edit self, message: Message, date: Date) {
  // It sets the date, which any booking then keeps to. Of the stage, only the window can change.
  claim if succeeds {
    (old @registry).register.cases.get(message.case) is some(was)
      and message.sender == was.recipient
      and @registry.register.cases.get(message.case) is some(now)
      and now.not_before == date
      and now.rescheduled == message.received
      and windows.keeps_date(@rules, now)
      and (now.stage == was.stage or (was.stage is :scheduled(_) and now.stage is :scheduled(_)))
  }

  // No other case loses its place, and no miss is withdrawn.
  claim every other, was in (old @registry).register.cases {
    if other != message.case { identical(@registry.register.cases.get(other), some(was)) }
  }

  claim identical(@registry.misses, (old @registry).misses)
  claim if fails Refusal(_) { identical(@registry, old @registry) }

  // The recipient can change an open case's date within the limit, unless it has done so since.
  claim if (old @registry).register.cases.get(message.case) is some(was) and was.stage.is_open() {
    (fails Refusal)
      == (message.sender != was.recipient
        or message.received < was.requested
        or message.received < (was.rescheduled else message.received)
        or not @rules.allows_date(date, was.requested))
  }

  Message { case: name, sender, received, details, .. } = message
  procedure.check_reschedule(@rules, @case_for(message), sender, date, received)
  if not @registry.register.can_change(name) { fail Refusal.overtaken }
  @registry.register.set_date(name, date, received)
  @tell_parties(name, received, :date_changed(DateChange { not_before: date, details }))

  case = @registry.register.case(name)
  :scheduled(present) = case.stage else return
  slot = windows.replacement(@rules, @registry.register.loads, case, present, @heard_at(message))
    else return
  @registry.register.rebook(name, present, slot)
  @changed_windows.extend([present, slot.window])
  @agenda.watch(name, @registry.register.case(name))
  @tell_parties(name, received, Event.of_stage(@registry.register.case(name)))
}

fn Run.apply_reply(edit self, message: Message, reply: Reply) {
  // While a case can still change, no reply that would settle it is overtaken, apart from an
  // approval from before added numbers were announced.
  claim if settles(@rules, reply)
      and (old @registry).register.can_change(message.case)
      and not (reply is :approval
        and (old @registry).register.case(message.case).grew_after(message.received)) {
    never fails Refusal.overtaken
  }

  // However late it turns up, the recipient's cancellation stops any case that's still open.
  claim if (old @registry).register.cases.get(message.case) is some(was) and was.stage.is_open() {
    if reply is :cancellation
        and message.sender == was.recipient
        and message.received >= was.requested {
      succeeds and @registry.register.cases.get(message.case)?.stage == :ended(:cancelled)
    }
  }

  // A final objection that's accepted ends its case, whatever had been booked.
  claim if succeeds and reply is :objection(_) and settles(@rules, reply) {
    @registry.register.cases.get(message.case)?.stage == :ended(:rejected)
  }

  // Only a pause or a correction leaves its case with a clock running.
  claim if succeeds {
    (@registry.register.cases.get(message.case)?.stage is some(:waiting(_)))
      == not settles(@rules, reply)
  }

  // A correction adds all of the numbers that it lists, or is refused and changes no case.
  claim if succeeds and reply is :correction { has_listed_numbers(@registry.register, message) }
  claim if fails Refusal(_) { identical(@registry.register, (old @registry).register) }

  // If the case gains a number, its donor has at least as long to answer as for a new request.
  claim if succeeds
      and @rules.calendar.keeps_order()
      and not keeps_numbers((old @registry).register, @registry.register, message.case) {
    @registry.register.cases.get(message.case)?.stage is some(:waiting(wait))
      and allows_full_answer(@rules, wait, @clock_start(message))
  }

  case = @case_for(message)
  match @past.sequel_to(message, case, @registry) {
    :nothing => @follow_reply(message, reply, @decide(case, message, reply))
    :missed(wait) => @revise(case, message, reply, @decide(case.during(wait), message, reply))
    :met(wait) => {
      ruling = @decide(case.during(wait), message, reply)

      // The later reply's pause, resumption or booking stands, since both parties have gone by it.
      if ruling.decision is :wait(_) { fail Refusal.overtaken }
      @revise(case, message, reply, ruling)
    }
    :closed => fail @refusal_after_closing(case, message, reply)
  }
}

spec fn has_listed_numbers(register: Register, correction: Message) -> Bool {
  register.cases.get(correction.case) is some(case) and every text in correction.add_numbers {
    parse_number(text) is some(number) and case.numbers.has(number)
  }
}

spec fn keeps_numbers(before: Register, after: Register, name: Text) -> Bool {
  before.cases.get(name) is some(was)
    and after.cases.get(name) is some(now)
    and identical(now.numbers, was.numbers)
}

// A reply to a case that has since been closed for good is overtaken if it would have counted.
// Otherwise it gets the refusal that it would have had then.
fn Run.refusal_after_closing(self, case: Case, message: Message, reply: Reply) -> Refusal {
  if message.sender != procedure.rightful_sender(case, reply) { return :wrong_sender }
  if reply is :cancellation { return :overtaken }
  wait = @past.wait_before_closing(message, @registry) else return :not_awaited
  _ = @decide(case.during(wait), message, reply) catch Refusal(reason) { return reason }
  :overtaken
}

// Follows a delayed reply in place of all that its case has done since. A carrier that replied in
// time has its own miss withdrawn, even where it's too late to undo the consequence.
fn Run.revise(edit self, case: Case, message: Message, reply: Reply, ruling: Ruling) {
  can_undo = @registry.register.can_change(message.case)
  if @registry.misses.get(message.case) is some(wait) {
    miss = Miss.of(case, wait)
    if can_undo or message.sender == miss.carrier {
      _ = @registry.misses.swap_remove(message.case)
      if not can_undo { @registry.excused[message.case] = wait.due }
      @tell_parties(message.case, message.received, :miss_withdrawn(miss))
    }
  }

  // The case has been approved already, and it keeps the window that was announced.
  if ruling.decision is :approve and case.stage.window() is not none {
    details = message.details else return
    @tell_parties(message.case, message.received, :approved(Remarks { details }))
    return
  }

  if not can_undo { fail Refusal.overtaken }
  @follow_reply(message, reply, ruling)
}

fn Run.decide(self, case: Case, message: Message, reply: Reply) -> Ruling {
  replies.decide(@rules, @registry.register, case, message, reply, @clock_start(message))
}

// The other party only hears of a delayed message from this run, so its time starts after that.
fn Run.heard_at(self, message: Message) -> Moment {
  if @registry.is_delayed(message) { @until } else { message.received }
}

// A clock that started sooner than a deferred one would take back the time which that one gave.
fn Run.clock_start(self, message: Message) -> Moment {
  if @deferred.has(message.case) { @until } else { @heard_at(message) }
}

fn Run.follow_reply(edit self, message: Message, reply: Reply, ruling: Ruling) {
  // The case gains the ruling's new numbers, and is otherwise left with those that it had.
  claim if succeeds {
    (old @registry).register.cases.get(message.case) is some(was)
      and @registry.register.cases.get(message.case) is some(now)
      and every number: Number {
        now.numbers.has(number) == (was.numbers.has(number) or ruling.new_numbers.has(number))
      }
  }

  claim if succeeds and ruling.new_numbers.is_empty() {
    keeps_numbers((old @registry).register, @registry.register, message.case)
  }

  claim if ruling.decision is :end(ending) {
    succeeds and @registry.register.cases.get(message.case)?.stage == :ended(ending)
  }

  claim if succeeds and ruling.decision is :wait(wait) {
    @registry.register.cases.get(message.case)?.stage == :waiting(wait)
  }

  Message { case: name, received, details, .. } = message
  @carry_out(name, ruling.decision, received)
  if ruling.adds_numbers() {
    @registry.register.add_numbers(name, ruling.new_numbers, received, @heard_at(message))
  }

  remarks = Remarks { reason: reply.reason(), details }
  event = Event.of_stage(@registry.register.case(name), remarks, ruling.adds_numbers())
  @tell_parties(name, received, event)
}

fn Run.carry_out(edit self, name: Str, decision: Decision, at: Moment) {
  // The deadline that's saved is the one that was decided.
  claim if decision is :wait(wait) {
    (fails Unlisted) or @registry.register.cases.get(name)?.stage == :waiting(wait)
  }

  edit register = @registry.register

  // This may revive a lapsed case, whose recipient the rules were free to drop.
  if decision is not :end(_) { roster.check_parties(@rules, register.case(name)) }
  if register.case(name).stage is :scheduled(window) { @changed_windows.add(window) }
  match decision {
    :wait(wait) => register.set_stage(name, :waiting(wait), at)
    :end(ending) => register.set_stage(name, :ended(ending), at)
    :approve => {
      // An earlier run has held the windows before its clock, so nothing can be added to those.
      earliest = max(windows.earliest_for(@rules, register.case(name), at), @registry.clock)
      number_count = register.case(name).numbers.size
      slot = windows.first_with_room(@rules, register.loads, earliest, number_count)
      register.schedule(name, slot, at)
      @changed_windows.add(slot.window)
    }
  }

  @agenda.watch(name, register.case(name))
}

fn Run.tell_parties(edit self, name: Str, at: Moment, event: Event) {
  case = @registry.register.case(name)
  for to in [case.donor, case.recipient] { @notices.push(Notice { to, at, case: name, event }) }
}
