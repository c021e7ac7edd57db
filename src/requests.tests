import ./helpers { dated, december, example_rules, request, sample_register }

fn ask(register: Register, numbers: [Text]) -> Case {
  admit(
    rules.parse(example_rules),
    register,
    request("blue", "a", december(1, "10:00"), numbers),
    numbers,
    december(1, "10:00"),
  )
}

test "a request starts the clock of the carrier that has its numbers" {
  case = ask(sample_register(), ["+2", "+1", "+2", "+3"])
  expect case.donor == "red" and case.recipient == "blue" and case.numbers.keys() == [2, 1, 3]
  expect case.stage is :waiting(wait) and wait.due == december(2, "10:00")
}

test "a request is refused whole, with the reason" {
  expect ask(sample_register(), []) fails :no_numbers
  expect ask(sample_register(), ["+1", each("+9", "2")]) fails :unknown_number
  expect ask(sample_register(), ["+1", "+6"]) fails :several_donors
  expect ask(sample_register(), ["+7"]) fails :already_yours
  expect ask(sample_register(), ["+1", "+2", "+3", "+4"]) fails :too_many_numbers
}

test "a number in an open case can't be asked for" {
  var register = sample_register()
  register.open("blue/a", ask(register, ["+1"]))
  expect ask(register, ["+2", "+1"]) fails :number_busy
}

fn ask_for_date(received: Moment, date: Str) -> Case {
  asked = dated(request("blue", "a", received, ["+1"]), date)
  admit(rules.parse(example_rules), sample_register(), asked, ["+1"], december(9, "10:00"))
}

test "a date's limit is counted in calendar days from the local day of the request's receipt" {
  received = december(1, each("00:00", "23:59"))
  expect ask_for_date(received, "2027-03-01").not_before is not none
  expect ask_for_date(received, each("2027-03-02", "9999-12-31")) fails :date_too_far
}
