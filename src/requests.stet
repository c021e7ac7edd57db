// Decides whether a request opens a case. One number that can't move refuses them all.
import ./cases { Case }
import ./messages { Message }
import ./names { Number, parse_number }
import ./procedure { Refusal, allows, start_clock }
import ./register { Register }
import ./rules { Rules }

pub fn admit(
  rules: Rules,
  register: Register,
  request: Message,
  asked_for: [Text],
  start: Moment,
) -> Case {
  // The donor may answer once the request was received, and has all of its time after `start`.
  claim if succeeds and rules.calendar.keeps_order() {
    result.stage is :waiting(wait)
      and wait.owed is :answer
      and allows(rules, wait, request.received, start, rules.answer_time)
  }

  claim if succeeds { result.not_before == request.not_before }

  if request.not_before is some(date) and not rules.allows_date(date, request.received) {
    fail Refusal.date_too_far
  }

  // Unlike a correction, a request is refused for the first of its numbers that has a fault.
  var numbers = Set<Number>(), donors = Set<Text>()
  for text in asked_for {
    number = parse_number(text) else fail Refusal.unknown_number
    donors.add(register.carriers.get(number) else fail Refusal.unknown_number)
    match register.availability_at(number, request.received) {
      :free => numbers.add(number)
      :busy => fail Refusal.number_busy
      :asked_for_later => fail Refusal.overtaken
    }
  }

  if numbers.is_empty() { fail Refusal.no_numbers }
  [donor] = donors.keys() else fail Refusal.several_donors
  if donor == request.sender { fail Refusal.already_yours }
  if not rules.has_window_for(numbers.size) { fail Refusal.too_many_numbers }

  Case {
    donor,
    recipient: request.sender,
    numbers,
    requested: request.received,
    stage: :waiting(start_clock(rules, :answer, request.received, start, rules.answer_time)),
    changed: request.received,
    not_before: request.not_before,
  }
}
