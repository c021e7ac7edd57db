// Carries out a reply. A delayed one may take the place of what its case has done since.
part of engine

fn Run.apply_reply(edit self, message: Message, reply: Reply) {
  // While a case can still change, no reply that would settle it is overtaken, apart from an
  // approval from before added numbers were announced.
  claim if settles(@rules, reply)
      and (old @registry).register.can_change(message.case)
      and not (reply is :approval
        and (old @registry).register.case(message.case).has_unannounced_number(message.received)) {
    never fails Refusal.overtaken
  }

  // However late it turns up, the recipient's cancellation stops any case that's still open.
  claim if (old @registry).register.cases.get(message.case) is some(was) and was.stage.is_open() {
    if reply is :cancellation
        and message.sender == was.recipient
        and message.received >= was.requested {
      succeeds and @registry.register.cases.get(message.case)?.stage == :ended(:cancelled)
    }
  }

  // A final objection that's accepted ends its case, whatever had been booked.
  claim if succeeds and reply is :objection(_) and settles(@rules, reply) {
    @registry.register.cases.get(message.case)?.stage == :ended(:rejected)
  }

  // Only a pause or a correction leaves its case with a clock running.
  claim if succeeds {
    (@registry.register.cases.get(message.case)?.stage is some(:waiting(_)))
      == not settles(@rules, reply)
  }

  // A correction adds all of the numbers that it lists, or is refused and changes no case.
  claim if succeeds and reply is :correction { has_listed_numbers(@registry.register, message) }
  claim if fails Refusal(_) { identical(@registry.register, (old @registry).register) }

  // If the case gains a number, its donor has at least as long to answer as for a new request.
  claim if succeeds
      and @rules.calendar.keeps_order()
      and not keeps_numbers((old @registry).register, @registry.register, message.case) {
    @registry.register.cases.get(message.case)?.stage is some(:waiting(wait))
      and allows_full_answer(@rules, wait, @timing.clock_start(message))
  }

  case = @case_for(message)
  match @past.sequel_to(message, case, @registry) {
    :nothing => @follow_reply(message, reply, @decide(case, message, reply))
    :missed(wait) => @revise(case, message, reply, @decide(case.during(wait), message, reply))
    :met(wait) => {
      ruling = @decide(case.during(wait), message, reply)

      // The later reply's pause, resumption or booking stands, since both parties have gone by it.
      if ruling.decision is :wait(_) { fail Refusal.overtaken }
      @revise(case, message, reply, ruling)
    }
    :closed => fail @refusal_after_closing(case, message, reply)
  }
}

spec fn has_listed_numbers(register: Register, correction: Message) -> Bool {
  register.cases.get(correction.case) is some(case) and every text in correction.add_numbers {
    parse_number(text) is some(number) and case.numbers.has(number)
  }
}

spec fn keeps_numbers(before: Register, after: Register, name: Text) -> Bool {
  before.cases.get(name) is some(was)
    and after.cases.get(name) is some(now)
    and identical(now.numbers, was.numbers)
}

// A reply to a case that has since been closed for good is overtaken if it would have counted.
// Otherwise it gets the refusal that it would have had then.
fn Run.refusal_after_closing(self, case: Case, message: Message, reply: Reply) -> Refusal {
  if message.sender != procedure.rightful_sender(case, reply) { return :wrong_sender }
  if reply is :cancellation { return :overtaken }
  wait = @past.wait_before_closing(message, @registry) else return :not_awaited
  _ = @decide(case.during(wait), message, reply) catch Refusal(reason) { return reason }
  :overtaken
}

// Follows a delayed reply in place of all that its case has done since. A carrier that replied in
// time has its own miss withdrawn, even where it's too late to undo the consequence.
fn Run.revise(edit self, case: Case, message: Message, reply: Reply, ruling: Ruling) {
  can_undo = @registry.register.can_change(message.case)
  if @registry.misses.get(message.case) is some(wait) {
    miss = Miss.of(case, wait)
    if can_undo or message.sender == miss.carrier {
      _ = @registry.misses.swap_remove(message.case)
      if not can_undo { @registry.excused[message.case] = wait.due }
      @tell_parties(message.case, message.received, :miss_withdrawn(miss))
    }
  }

  // The case has been approved already, and it keeps the window that was announced.
  if ruling.decision is :approve and case.stage.window() is not none {
    details = message.details else return
    @tell_parties(message.case, message.received, :approved(Remarks { details }))
    return
  }

  if not can_undo { fail Refusal.overtaken }
  @follow_reply(message, reply, ruling)
}

fn Run.decide(self, case: Case, message: Message, reply: Reply) -> Ruling {
  replies.decide(@rules, @registry.register, case, message, reply, @timing.clock_start(message))
}

fn Run.follow_reply(edit self, message: Message, reply: Reply, ruling: Ruling) {
  // The case gains the ruling's new numbers, and is otherwise left with those that it had.
  claim if succeeds {
    (old @registry).register.cases.get(message.case) is some(was)
      and @registry.register.cases.get(message.case) is some(now)
      and every number: Number {
        now.numbers.has(number) == (was.numbers.has(number) or ruling.new_numbers.has(number))
      }
  }

  claim if succeeds and ruling.new_numbers.is_empty() {
    keeps_numbers((old @registry).register, @registry.register, message.case)
  }

  claim if ruling.decision is :end(ending) {
    succeeds and @registry.register.cases.get(message.case)?.stage == :ended(ending)
  }

  claim if succeeds and ruling.decision is :wait(wait) {
    @registry.register.cases.get(message.case)?.stage == :waiting(wait)
  }

  Message { case: name, received, details, .. } = message
  @carry_out(name, ruling.decision, received)
  if ruling.decision is :wait(_) { @timing.note_clock_started(message) }
  if ruling.adds_numbers() {
    @registry.register.add_numbers(
      name,
      ruling.new_numbers,
      received,
      @timing.announced_at(message),
    )
  }

  remarks = Remarks { reason: reply.reason(), details }
  event = Event.of_stage(@registry.register.case(name), remarks, ruling.adds_numbers())
  @tell_parties(name, received, event)
}
