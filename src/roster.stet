// Which carriers the rules have to list. One that they omit can't send messages, so it mustn't have
// a number or an open case.
import ./cases { Case }
import ./register { Register }
import ./rules { Rules }

pub data Unlisted { carrier: Text }

pub spec fn lists_parties(rules: Rules, case: Case) -> Bool {
  rules.carriers.has(case.donor) and rules.carriers.has(case.recipient)
}

pub spec fn lists_everyone(rules: Rules, register: Register) -> Bool {
  (every _, carrier in register.carriers { rules.carriers.has(carrier) })
    and every _, case in register.cases {
      if case.stage.is_open() { lists_parties(rules, case) }
    }
}

pub fn check_everyone(rules: Rules, register: Register) {
  claim succeeds == lists_everyone(rules, register)

  for _, carrier in register.carriers { check_carrier(rules, carrier) }
  for _, case in register.cases {
    if case.stage.is_open() { check_parties(rules, case) }
  }
}

pub fn check_parties(rules: Rules, case: Case) {
  check_carrier(rules, case.donor)
  check_carrier(rules, case.recipient)
}

fn check_carrier(rules: Rules, carrier: Str) {
  if not rules.carriers.has(carrier) { fail Unlisted { carrier } }
}
