// Decides which numbers a correction adds to its case. One that can't join refuses them all.
import ./cases { Case }
import ./messages { Message }
import ./names { Number, parse_number }
import ./procedure { Refusal }
import ./register { Register }
import ./rules { Rules }

fn listed_numbers(correction: Message) -> Set<Number> {
  Set.of(correction.add_numbers.filter_map(text => parse_number(text)))
}

pub spec fn adds_any(case: Case, correction: Message) -> Bool {
  any text in correction.add_numbers {
    parse_number(text) is some(number) and not case.numbers.has(number)
  }
}

pub fn new_numbers(case: Case, correction: Message) -> Set<Number> {
  claim result.is_empty() == not adds_any(case, correction)
  claim every text in correction.add_numbers {
    if parse_number(text) is some(number) { result.has(number) == not case.numbers.has(number) }
  }

  listed_numbers(correction).difference(case.numbers)
}

// Each reason is tried on all of the new `numbers` before the next, since their order is fixed.
pub fn check(
  rules: Rules,
  register: Register,
  case: Case,
  correction: Message,
  numbers: Set<Number>,
) {
  if correction.add_numbers.any(text => parse_number(text) is none) { fail Refusal.unknown_number }
  if numbers.is_empty() { return }

  (listed, received) = (listed_numbers(correction), correction.received)
  if numbers.any(number => not register.carriers.has(number)) { fail Refusal.unknown_number }
  if numbers.any(number => carrier_at(register, number, received) != case.donor) {
    fail Refusal.several_donors
  }

  // What only a later correction asked for doesn't count against this one.
  others =
    case.numbers.count(number => case.asked_at(number) <= received and not listed.has(number))
  if not rules.has_window_for(others + listed.size) { fail Refusal.too_many_numbers }
  found = numbers.map(number => register.availability_at(number, received))
  if found.has(:busy) { fail Refusal.number_busy }

  // A case that's closed for good overtakes it too, but first has the sender's miss withdrawn.
  if found.has(:asked_for_later) and register.can_change(correction.case) { fail Refusal.overtaken }
}

fn carrier_at(register: Register, number: Number, at: Moment) -> read Text? {
  if register.latest_case(number) is some(other) and other.changed_after(at) { return other.donor }
  register.carriers.get(number)
}
