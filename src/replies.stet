// Decides what a reply does to the case that it was received in, or why it's refused. This joins
// the procedure's rules about turns and deadlines with the rules about added numbers.
import ./cases { Case, Wait }
import ./corrections
import ./messages { Message, Reply }
import ./names { Number, parse_number }
import ./procedure { Decision, Refusal }
import ./register { Register }
import ./rules { Rules }

pub data Ruling { decision: Decision, new_numbers: Set<Number> }

pub fn Ruling.adds_numbers(self) -> Bool { not @new_numbers.is_empty() }

// Any clock that the reply sets going counts from `start`.
pub fn decide(
  rules: Rules,
  register: Register,
  case: Case,
  message: Message,
  reply: Reply,
  start: Moment,
) -> Ruling {
  claim if settles(rules, reply)
      and not (reply is :approval and case.has_unannounced_number(message.received)) {
    never fails Refusal.overtaken
  }

  claim if reply is :cancellation and message.sender == case.recipient and case.stage.is_open() {
    succeeds
  }

  claim if succeeds {
    match reply {
      :approval => result.decision is :approve and was_known_by(case, message.received)
      :objection(_) => if settles(rules, reply) {
        result.decision is :end(:rejected)
      } else {
        result.decision is :wait(_)
      }
      :correction => result.decision is :wait(_) and covers_list(case, result.new_numbers, message)
      :cancellation => result.decision is :end(:cancelled)
    }
  }

  claim if succeeds {
    result.adds_numbers() == (reply is :correction and corrections.adds_any(case, message))
  }

  claim if succeeds and result.adds_numbers() and rules.calendar.keeps_order() {
    result.decision is :wait(wait) and allows_full_answer(rules, wait, start)
  }

  Message { sender, received, .. } = message
  new_numbers = if reply is :correction {
    corrections.new_numbers(case, message)
  } else {
    Set<Number>()
  }

  decision =
    procedure.on_reply(rules, case, sender, reply, received, start, not new_numbers.is_empty())
  if reply is :correction {
    corrections.check(rules, register, case, message, new_numbers)
  }

  // An approval doesn't cover numbers that were announced later, and the rest can't go alone.
  if decision is :approve and case.has_unannounced_number(received) { fail Refusal.overtaken }
  Ruling { decision, new_numbers }
}

// All that the correction lists are numbers, and each is in the case or about to join it.
pub spec fn covers_list(case: Case, new_numbers: Set<Number>, correction: Message) -> Bool {
  every text in correction.add_numbers {
    parse_number(text) is some(number) and (case.numbers.has(number) or new_numbers.has(number))
  }
}

pub spec fn was_known_by(case: Case, received: Moment) -> Bool {
  (case.announced else received) <= received and every _, at in case.added { at <= received }
}

pub spec fn allows_full_answer(rules: Rules, wait: Wait, start: Moment) -> Bool {
  wait.owed is :answer and rules.calendar.worked(start, wait.due) >= rules.answer_time.micros()
}

pub spec fn settles(rules: Rules, reply: Reply) -> Bool {
  reply is :approval | :cancellation
    or (reply is :objection(reason) and rules.objections.get(reason) == :reject)
}
