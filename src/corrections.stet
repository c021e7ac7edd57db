// Decides which numbers a correction adds to its case. One that can't join refuses them all.
import ./cases { Case }
import ./messages { Message }
import ./names { Number, parse_number }
import ./procedure { Refusal }
import ./register { Register }
import ./rules { Rules }

pub fn new_numbers(case: Case, correction: Message) -> Set<Number> {
  var numbers = Set<Number>()
  for text in correction.add_numbers {
    if parse_number(text) is some(number) and not case.numbers.has(number) { numbers.add(number) }
  }

  numbers
}

// Each reason is tried on all of the numbers before the next, since their order is fixed.
pub fn check(rules: Rules, register: Register, case: Case, correction: Message) {
  if correction.add_numbers.any(text => parse_number(text) is none) { fail Refusal.unknown_number }
  numbers = new_numbers(case, correction)
  if numbers.is_empty() { return }

  if numbers.any(number => not register.carriers.has(number)) { fail Refusal.unknown_number }
  if numbers.any(number => register.carriers.get(number) != case.donor) {
    fail Refusal.several_donors
  }

  if not rules.has_window_for(case.numbers.size + numbers.size) { fail Refusal.too_many_numbers }
  if not register.are_free(numbers, case.donor) { fail Refusal.number_busy }
}
