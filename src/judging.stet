// Accepts or refuses each message, and carries out the requests and the reschedules.
part of engine

fn Run.judge(edit self, message: Message) {
  // However often it has been tried, an overtaken message is listed, and gets one notice of that.
  claim every Run.accept(tried, _, _) failed problem {
    if problem is Refusal.overtaken {
      was_listed = (old @registry).messages.get(message) == :refused(:overtaken)
      @registry.messages.get(message) == :refused(:overtaken)
        and @notices.size == tried.notices.size + if was_listed { 0 } else { 1 }
        and (was_listed or (@notices.last() is some(notice) and says_overtaken(notice, message)))
    }
  }

  so_far = @registry.messages[message]
  if not @retries.should_try(message, so_far, @registry.register) { return }

  @accept(message, so_far) catch Refusal(reason) {
    if retries.is_news(reason, so_far) {
      @registry.messages[message] = :refused(reason)
      @notices.push(Notice.of_refusal(message, reason))
    }

    return
  }

  @registry.messages[message] = @retries.note_accepted(message, so_far, @timing)
  @past.note_accepted(message)
}

spec fn says_overtaken(notice: Notice, message: Message) -> Bool {
  notice.to == message.sender
    and notice.event == :refused(Refused { id: message.id, reason: :overtaken })
}

fn Run.accept(edit self, message: Message, so_far: Verdict) {
  // A message only wins a window if it's an approval that counts, and then only for its own case.
  claim before Register.schedule(_, booked, _, _) {
    booked == message.case
      and procedure.on_reply(sender: message.sender, received: message.received) returned :approve
  }

  // No approval books a number that was added, or announced, after its receipt.
  claim before Register.schedule(register, booked, _, _) {
    register.cases.get(booked) is some(case) and was_known_by(case, message.received)
  }

  // A delayed correction's numbers are only announced at the end of the run.
  claim before Register.add_numbers(_, enlarged, _, at, announced) {
    message.body is :reply(:correction)
      and enlarged == message.case
      and at == message.received
      and announced == if at < (old @registry).clock { (old @timing).run_end } else { at }
  }

  // A delayed request, pause or correction defers its case's clocks from then on, and no others.
  claim before procedure.start_clock(_, _, since, start, _) {
    is_deferred = since < (old @registry).clock or (old @timing).deferred_cases.has(message.case)
    since == message.received and start == if is_deferred { (old @timing).run_end } else { since }
  }

  claim every name: Text {
    @timing.deferred_cases.has(name)
      == ((old @timing).deferred_cases.has(name)
        or (succeeds
          and name == message.case
          and message.received < @registry.clock
          and starts_clock(@rules, message)))
  }

  claim before Register.schedule(_, _, slot, _) { windows.is_offered(old @rules, slot) }
  claim before Register.rebook(_, _, _, slot) { windows.is_offered(old @rules, slot) }

  if @retries.is_duplicate(message, so_far) { fail Refusal.duplicate_id }
  match message.body {
    :request(numbers) => @open_case(message, numbers)
    :reply(reply) => @apply_reply(message, reply)
    :reschedule(date) => @reschedule(message, date)
  }
}

spec fn starts_clock(rules: Rules, message: Message) -> Bool {
  message.body is :request(_) or (message.body is :reply(reply) and not settles(rules, reply))
}

fn Run.open_case(edit self, request: Message, numbers: [Text]) {
  case = requests.admit(@rules, @registry.register, request, numbers, @timing.clock_start(request))
  roster.check_parties(@rules, case)
  @registry.register.open(request.case, case)
  @timing.note_clock_started(request)
  @agenda.watch(request.case, case)
  @tell_parties(request.case, request.received, Event.of_opening(case, request.details))
}

fn Run.reschedule(edit self, message: Message, date: Date) {
  // It sets the date, which any booking then keeps to. Of the stage, only the window can change.
  claim if succeeds {
    (old @registry).register.cases.get(message.case) is some(was)
      and message.sender == was.recipient
      and @registry.register.cases.get(message.case) is some(now)
      and now.not_before == date
      and now.rescheduled == message.received
      and windows.keeps_date(@rules, now)
      and (now.stage == was.stage or (was.stage is :scheduled(_) and now.stage is :scheduled(_)))
  }

  // No other case loses its place, and no miss is withdrawn.
  claim every other, was in (old @registry).register.cases {
    if other != message.case { identical(@registry.register.cases.get(other), some(was)) }
  }

  claim identical(@registry.misses, (old @registry).misses)
  claim if fails Refusal(_) { identical(@registry, old @registry) }

  // The recipient can change an open case's date within the limit, unless it has done so since.
  claim if (old @registry).register.cases.get(message.case) is some(was) and was.stage.is_open() {
    (fails Refusal)
      == (message.sender != was.recipient
        or message.received < was.requested
        or message.received < (was.rescheduled else message.received)
        or not @rules.allows_date(date, was.requested))
  }

  Message { case: name, sender, received, details, .. } = message
  procedure.check_reschedule(@rules, @case_for(message), sender, date, received)
  if not @registry.register.can_change(name) { fail Refusal.overtaken }
  @registry.register.set_date(name, date, received)
  @tell_parties(name, received, :date_changed(DateChange { not_before: date, details }))

  case = @registry.register.case(name)
  :scheduled(present) = case.stage else return
  announced = @timing.announced_at(message)
  slot = windows.replacement(@rules, @registry.register.loads, case, present, announced) else return
  @registry.register.rebook(name, present, slot)
  @changed_windows.extend([present, slot.window])
  @agenda.watch(name, @registry.register.case(name))
  @tell_parties(name, received, Event.of_stage(@registry.register.case(name)))
}

fn Run.case_for(self, message: Message) -> read Case {
  case = @registry.register.cases.get(message.case) else fail Refusal.unknown_case
  if message.received < case.requested { fail Refusal.unknown_case }
  case
}
