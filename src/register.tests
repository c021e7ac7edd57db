import ./cases { Ending, Wait }

const noon = Moment.epoch() + 12h

fn request(donor: Str, numbers: [Number]) -> Case {
  Case {
    donor,
    recipient: "blue",
    numbers: Set.of(numbers),
    requested: noon,
    stage: :waiting(Wait { owed: :answer, since: noon, due: noon }),
    changed: noon,
  }
}

// Red has the numbers 1 to 3, and a case is open for the first two.
fn sample() -> Register {
  var register = Register.new()
  for number in 1..=3 { _ = register.allocate(number, "red") }
  register.open("a", request("red", [1, 2]))
  register
}

test "allocating a number again can't change its carrier" {
  var register = sample()
  expect register.allocate(1, "red") and not register.allocate(1, "blue")
  expect register.carriers.get(1) == "red"
}

test "a case needs a new name, and all of its numbers to be free and its donor's" {
  expect sample().can_open("b", request("red", [3]))
  expect not sample().can_open("a", request("red", [3]))
  expect not sample().can_open("b", request("red", [3, 2]))
  expect not sample().can_open("b", request("red", [3, 4]))
  expect not sample().can_open("b", request("green", [3]))
}

test "completing a case moves its numbers and frees them" {
  var register = sample()
  register.schedule("a", Slot { window: noon, capacity: 2 }, noon)
  register.complete("a", noon)
  expect register.carriers.values() == ["blue", "blue", "red"]
  expect register.can_open("b", request("blue", [1, 2])) and not register.can_change("a")
}

test "any other ending frees the numbers where they are" {
  var register = sample()
  register.set_stage("a", :ended(each(Ending.all)), noon)
  expect register.can_open("b", request("red", [1, 2, 3]))
}

test "a lapsed case can be revived until another asks for one of its numbers" {
  var register = sample()
  register.set_stage("a", :ended(:lapsed), noon)
  expect register.can_change("a")
  register.open("b", request("red", [2]))
  expect not register.can_change("a")
}

test "a cancelled case gives up its place in a window" {
  var register = sample()
  register.schedule("a", Slot { window: noon, capacity: 2 }, noon)
  expect register.loads.get(noon) == 2
  register.set_stage("a", :ended(:cancelled), noon)
  expect register.loads.get(noon) == 0
}

test "records that put a number in two open cases aren't read" {
  var records = sample().stand_in()
  records.cases["b"] = request("red", [2, 3])
  expect Register.from_stand_in(records) is none
}

test "an added number is taken, and moves with its case" {
  var register = sample()
  register.add_numbers("a", Set.of([3]), noon, noon)
  expect not register.can_open("b", request("red", [3]))
  register.schedule("a", Slot { window: noon, capacity: 3 }, noon)
  register.complete("a", noon)
  expect register.carriers.values() == ["blue", "blue", "blue"] and register.loads.get(noon) == 3
}

test "a number that went from a later case to an earlier one reads back with its latest" {
  var register = sample()
  register.open("b", request("red", [3]))
  register.set_stage("b", :ended(:lapsed), noon)
  register.add_numbers("a", Set.of([3]), noon, noon)
  if each(false, true) {
    register.set_stage("a", :ended(:lapsed), noon)
    if each(false, true) { register.open("c", request("red", [3])) }
  }

  expect not register.can_change("b")
  expect Register.from_stand_in(register.stand_in()) == register
}

test "records that give an open case's number to another aren't read" {
  var records = sample().stand_in()
  records.cases["b"] = request("red", [2, 3])
  records.added_to[2] = each("a", "b", "c")
  expect Register.from_stand_in(records) is none
}
