// Carries out a reply. A delayed one may take the place of what its case has done since.
part of engine

fn Run.apply_reply(edit self, message: Message, reply: Reply) {
  // While a case can still change, no reply that would settle it is overtaken, apart from an
  // approval from before added numbers were announced.
  claim if settles(@rules, reply)
      and (old @registry).register.can_change(message.case)
      and not (reply is :approval
        and (old @registry).register.case(message.case).has_unannounced_number(message.received)) {
    never fails Refusal.overtaken
  }

  // However late it turns up, the recipient's cancellation stops any case that's still open.
  claim if (old @registry).register.cases.get(message.case) is some(was) and was.stage.is_open() {
    if reply is :cancellation
        and message.sender == was.recipient
        and message.received >= was.requested {
      succeeds and @registry.register.cases.get(message.case)?.stage == :ended(:cancelled)
    }
  }

  // A final objection that's accepted ends its case, whatever had been booked.
  claim if succeeds and reply is :objection(_) and settles(@rules, reply) {
    @registry.register.cases.get(message.case)?.stage == :ended(:rejected)
  }

  // Only a pause or a correction leaves its case with a clock running.
  claim if succeeds {
    (@registry.register.cases.get(message.case)?.stage is some(:waiting(_)))
      == not settles(@rules, reply)
  }

  // A correction adds all of the numbers that it lists, or is refused and changes no case.
  claim if succeeds and reply is :correction { has_listed_numbers(@registry.register, message) }
  claim if fails Refusal(_) { identical(@registry.register, (old @registry).register) }

  // If the case gains a number, its donor has at least as long to answer as for a new request.
  claim if succeeds
      and @rules.calendar.keeps_order()
      and not keeps_numbers((old @registry).register, @registry.register, message.case) {
    @registry.register.cases.get(message.case)?.stage is some(:waiting(wait))
      and allows_full_answer(@rules, wait, (old @timing).clock_start(message))
  }

  case = @case_for(message)
  match @past.sequel_to(message, case, @registry) {
    :nothing => @follow_reply(message, reply, @decide(case, message, reply))
    :missed(wait) => @revise(message, reply, @decide(case.during(wait), message, reply))
    :met(wait) => {
      ruling = @decide(case.during(wait), message, reply)

      // The later reply's pause, resumption or booking stands, since both parties have gone by it.
      if ruling.decision is :wait(_) { fail Refusal.overtaken }
      @revise(message, reply, ruling)
    }
    :closed => fail @refusal_after_closing(case, message, reply)
  }
}

spec fn has_listed_numbers(register: Register, correction: Message) -> Bool {
  register.cases.get(correction.case) is some(case) and every text in correction.add_numbers {
    parse_number(text) is some(number) and case.numbers.has(number)
  }
}

spec fn keeps_numbers(before: Register, after: Register, name: Text) -> Bool {
  before.cases.get(name) is some(was)
    and after.cases.get(name) is some(now)
    and identical(now.numbers, was.numbers)
}

// A reply to a case that has since been closed for good is overtaken if it would have counted.
// Otherwise it gets the refusal that it would have had then.
fn Run.refusal_after_closing(self, case: Case, message: Message, reply: Reply) -> Refusal {
  if message.sender != procedure.rightful_sender(case, reply) { return :wrong_sender }
  if reply is :cancellation { return :overtaken }
  wait = @past.wait_before_closing(message, @registry) else return :not_awaited
  _ = @decide(case.during(wait), message, reply) catch Refusal(reason) { return reason }
  :overtaken
}

// Follows a delayed reply in place of all that its case has done since.
fn Run.revise(edit self, message: Message, reply: Reply, ruling: Ruling) {
  proved require @registry.register.cases.has(message.case)
  proved require if ruling.decision is :approve { not ruling.adds_numbers() }
  claim if succeeds {
    has_followed((old @registry).register, @registry.register, message, ruling)
  }

  @withdraw_miss(message)

  // The case has been approved already, and it keeps the window that was announced.
  is_booked = @registry.register.case(message.case).stage.window() is not none
  if ruling.decision is :approve and is_booked {
    details = message.details else return
    @tell_parties(message.case, message.received, :approved(Remarks { details }))
    return
  }

  if not @registry.register.can_change(message.case) { fail Refusal.overtaken }
  @follow_reply(message, reply, ruling)
}

// A carrier that replied in time has its own miss withdrawn, even where it's too late to undo the
// consequence.
fn Run.withdraw_miss(edit self, message: Message) {
  Message { case: name, sender, received, .. } = message
  wait = @registry.misses.get(name) else return
  miss = Miss.of(@registry.register.case(name), wait)
  can_undo = @registry.register.can_change(name)
  if not can_undo and sender != miss.carrier { return }

  _ = @registry.misses.swap_remove(name)
  if not can_undo { @registry.excused[name] = miss.due }
  @tell_parties(name, received, :miss_withdrawn(miss))
}

fn Run.decide(self, case: Case, message: Message, reply: Reply) -> Ruling {
  replies.decide(@rules, @registry.register, case, message, reply, @timing.clock_start(message))
}

fn Run.follow_reply(edit self, message: Message, reply: Reply, ruling: Ruling) {
  claim if succeeds {
    has_followed((old @registry).register, @registry.register, message, ruling)
  }

  claim if ruling.decision is :end(_) { succeeds }

  Message { case: name, received, details, .. } = message
  @carry_out(name, ruling.decision, received)
  if ruling.decision is :wait(_) { @timing.note_clock_started(message) }
  if ruling.adds_numbers() {
    announced = @timing.announced_at(message)
    @registry.register.add_numbers(name, ruling.new_numbers, received, announced)
  }

  remarks = Remarks { reason: reply.reason(), details }
  event = Event.of_stage(@registry.register.case(name), remarks, ruling.adds_numbers())
  @tell_parties(name, received, event)
}

// The case is at the stage that was decided. It has every number that the message listed if the
// ruling covers them, and just its old ones if the ruling adds none.
spec fn has_followed(before: Register, after: Register, message: Message, ruling: Ruling) -> Bool {
  before.cases.get(message.case) is some(was)
    and after.cases.get(message.case) is some(now)
    and is_decided_stage(now.stage, ruling.decision)
    and (if covers_list(was, ruling.new_numbers, message) { has_listed_numbers(after, message) })
    and (ruling.adds_numbers() or keeps_numbers(before, after, message.case))
}

spec fn is_decided_stage(stage: Stage, decision: Decision) -> Bool {
  match decision {
    :wait(wait) => stage == :waiting(wait)
    :end(ending) => stage == :ended(ending)
    :approve => stage is :scheduled(_) | :completed(_)
  }
}
