// The register says who carries each number, and which case has it. Only this module can change it.
import time { Date }
import ./cases { Case, Stage }
import ./names { Number }
import ./windows { Slot }

pub type Register {
  // A Map has one value for each key, so no number has two carriers.
  pub readonly carriers: Map<Number, Text> = Map(),
  pub readonly cases: Map<Text, Case> = Map(),
  pub readonly latest_cases: Map<Number, Text> = Map(),
  pub readonly loads: Map<Moment, Int> = Map(),  // How many numbers each window has been given.
}
  // An open case has all of its numbers to itself, and they're still its donor's.
  claim every name, case in @cases {
    if case.stage.is_open() {
      every number in case.numbers {
        @latest_cases.get(number) == name and @carriers.get(number) == case.donor
      }
    }
  }

  claim every window: Moment {
    (@loads.get(window) else 0) == @cases.values().sum(case => share_of(case, window))
  }

  // Only `schedule` and `rebook` add to a window, and their callers have to prove that there's
  // room.
  claim every method except [schedule, rebook, restore] {
    every window: Moment {
      (@loads.get(window) else 0) <= ((old self).loads.get(window) else 0)
    }
  }

  // No number loses its carrier.
  claim every method {
    every number, _ in (old self).carriers { @carriers.has(number) }
  }

  claim every method except [complete] {
    every number, carrier in (old self).carriers { @carriers.get(number) == carrier }
  }

  // A case keeps its numbers and its parties. Once it's completed, cancelled or rejected, it stays
  // so. `add_numbers` has a claim of its own, which only lets a waiting case gain numbers.
  claim every method except [add_numbers] {
    every name, was in (old self).cases { @cases.get(name) is some(now) and may_become(was, now) }
  }

  // Nothing but a reschedule changes a case's date.
  claim every method except [set_date] {
    every name, was in (old self).cases {
      @cases.get(name) is some(now)
        and now.not_before == was.not_before
        and now.rescheduled == was.rescheduled
    }
  }

spec fn may_become(was: Case, now: Case) -> Bool {
  identical(now, Case {
    ..was,
    stage: now.stage,
    changed: now.changed,
    not_before: now.not_before,
    rescheduled: now.rescheduled,
  }) and (now.stage == was.stage or was.stage is not :completed(_) | :ended(:cancelled | :rejected))
}

spec fn share_of(case: Case, window: Moment) -> Int {
  if case.stage.window() == window { case.numbers.size } else { 0 }
}

pub proof fn no_number_is_in_two_open_cases(register: Register, a: Text, b: Text, number: Number) {
  require register.cases.get(a) is some(case) and case.stage.is_open() and case.numbers.has(number)
  require register.cases.get(b) is some(case) and case.stage.is_open() and case.numbers.has(number)
  claim a == b
}

pub fn Register.new() -> Register { Register {} }

pub fn Register.case(self, name: Str) -> read Case {
  @cases.get(name) else panic("cases are never removed")
}

// The last case that asked for this number, which may have ended.
pub fn Register.latest_case(self, number: Number) -> read Case? {
  @cases.get(try @latest_cases.get(number))
}

// How a number stood for a message from some time, as far as the number's latest case shows.
pub type Availability = free | busy | asked_for_later

pub fn Register.availability_at(self, number: Number, at: Moment) -> Availability {
  case = @latest_case(number) else return :free
  if case.asked_at(number) > at { return :asked_for_later }
  if case.stage.is_open() or case.changed_after(at) { :busy } else { :free }
}

// Gives a new number its first carrier. Returns false if the number belongs to another.
pub fn Register.allocate(edit self, number: Number, carrier: Str) -> Bool {
  claim result == (@carriers.get(number) == carrier)
  claim result or (old @carriers).has(number)
  claim every known, owner in old @carriers { @carriers.get(known) == owner }

  if @carriers.get(number) is some(owner) { return owner == carrier }
  @carriers[number] = carrier
  true
}

fn Register.is_busy(self, number: Number) -> Bool {
  @latest_case(number) is some(case) and case.stage.is_open()
}

pub fn Register.can_open(self, name: Str, case: Case) -> Bool {
  not @cases.has(name) and @are_free(case.numbers, case.donor)
}

pub fn Register.are_free(self, numbers: Set<Number>, donor: Text) -> Bool {
  numbers.all(number => @carriers.get(number) == donor and not @is_busy(number))
}

// allow(slow-guard): it only goes through one case's numbers.
pub fn Register.open(edit self, name: Str, case: Case) {
  require case.stage is :waiting(_), @can_open(name, case)
  claim @cases.get(name) == case
  claim @carriers == old @carriers

  assign(edit @latest_cases, case.numbers, name)
  @cases[name] = case
}

// allow(slow-guard): it only goes through one correction's numbers.
pub fn Register.add_numbers(
  edit self,
  name: Str,
  numbers: Set<Number>,
  received: Moment,
  announced: Moment,
) {
  require @cases.get(name)?.stage is some(:waiting(_)), @are_free(numbers, @case(name).donor)
  claim identical(@carriers, old @carriers)
  claim every other, was in old @cases {
    @cases.get(other) is some(now)
      and if other == name {
        has_gained(was, now, numbers, received, announced)
      } else {
        identical(now, was)
      }
  }

  assign(edit @latest_cases, numbers, name)
  edit case = @cases.get(name) else panic("the case is waiting")
  spec before = case.added
  for number in numbers {
    invariant every each: Number {
      case.added.get(each)
        == if numbers.has(each) and not _rest.has(each) { some(received) } else { before.get(each) }
    }

    case.added[number] = received
  }

  case.numbers.add_all(numbers)
  case.announced = max(case.announced else announced, announced)
}

spec fn has_gained(was: Case, now: Case, numbers: Set<Number>, at: Moment, told: Moment) -> Bool {
  announced = max(was.announced else told, told)
  identical(now, Case { ..was, numbers: now.numbers, added: now.added, announced })
    and every number: Number {
      now.numbers.has(number) == (was.numbers.has(number) or numbers.has(number))
        and now.added.get(number)
          == if numbers.has(number) { some(at) } else { was.added.get(number) }
    }
}

// Whether the case is open, or has lapsed and nobody has asked for its numbers since.
pub fn Register.can_change(self, name: Str) -> Bool {
  case = @cases.get(name) else return false
  if case.stage != :ended(:lapsed) { return case.stage.is_open() }
  case.numbers.all(number => {
    @latest_cases.get(number) == name and @carriers.get(number) == case.donor
  })
}

// Makes a case wait or end. If it had a place in a window, it gives that up.
// allow(slow-guard): it only goes through one case's numbers.
pub fn Register.set_stage(edit self, name: Str, stage: Stage, at: Moment) {
  require @can_change(name), stage.window() is none
  claim @cases.get(name)?.stage == stage
  claim @carriers == old @carriers

  edit case = @cases.get(name) else panic("the case can change")
  if case.stage is :scheduled(window) { @loads.get_or_insert(window, 0) -= case.numbers.size }
  (case.stage, case.changed) = (stage, at)
}

// allow(slow-guard): it only goes through one case's numbers.
pub fn Register.schedule(edit self, name: Str, slot: Slot, at: Moment) {
  require @can_change(name), @case(name).stage.window() is none
  proved require (@loads.get(slot.window) else 0) + @case(name).numbers.size <= slot.capacity
  claim @cases.get(name)?.stage == :scheduled(slot.window)
  claim @cases.values().sum(case => share_of(case, slot.window)) <= slot.capacity
  claim @carriers == old @carriers

  edit case = @cases.get(name) else panic("the case can change")
  @loads.get_or_insert(slot.window, 0) += case.numbers.size
  (case.stage, case.changed) = (:scheduled(slot.window), at)
}

// allow(slow-guard): it only goes through one case's numbers.
pub fn Register.set_date(edit self, name: Str, date: Date, received: Moment) {
  require @can_change(name)
  proved require (@case(name).rescheduled else received) <= received
  claim @carriers == old @carriers

  edit case = @cases.get(name) else panic("the case can change")
  (case.not_before, case.rescheduled) = (date, received)
}

// Moves a scheduled case to another window. It has still been scheduled since its approval.
pub fn Register.rebook(edit self, name: Str, from: Moment, slot: Slot) {
  require @cases.get(name)?.stage == :scheduled(from)
  proved require (@loads.get(slot.window) else 0) + @case(name).numbers.size <= slot.capacity
  claim @cases.get(name)?.stage == :scheduled(slot.window)
  claim @cases.values().sum(case => share_of(case, slot.window)) <= slot.capacity
  claim @carriers == old @carriers

  edit case = @cases.get(name) else panic("the case is scheduled")
  @loads.get_or_insert(from, 0) -= case.numbers.size
  @loads.get_or_insert(slot.window, 0) += case.numbers.size
  case.stage = :scheduled(slot.window)
}

// This is the only way for a number to change its carrier.
pub fn Register.complete(edit self, name: Str, window: Moment) {
  require @cases.get(name)?.stage == :scheduled(window)
  claim @cases.get(name)?.stage == :completed(window)

  // All of the case's numbers move, and no others.
  claim (old @cases).get(name) is some(case) and every number: Number {
    @carriers.get(number)
      == if case.numbers.has(number) { some(case.recipient) } else { (old @carriers).get(number) }
  }

  case = Case { ..@case(name), stage: :completed(window), changed: window }
  assign(edit @carriers, case.numbers, case.recipient)
  @cases[name] = case
}

fn assign(edit names: Map<Number, Text>, numbers: Set<Number>, name: Text) {
  claim every number: Number {
    names.get(number) == if numbers.has(number) { some(name) } else { (old names).get(number) }
  }

  for number in numbers { names[number] = name }
}

// A register is saved without its indexes, which are rebuilt as it's read.
pub data Records {
  numbers: Map<Text, List<Number>>,
  cases: Map<Text, Case>,

  // A number's latest case is the last that lists it, unless a correction has added it to this one.
  added_to: Map<Number, Text> = Map(),
}

pub Register is StandIn {
  fn stand_in(self) -> Records {
    var numbers = Map<Text, List<Number>>()
    for number, carrier in @carriers { numbers.get_or_insert(carrier, []).push(number) }
    var added_to = Map<Number, Text>()
    for name, case in @cases {
      for number, _ in case.added {
        if @latest_cases.get(number) == name { added_to[number] = name }
      }
    }

    Records { numbers, cases: @cases, added_to }
  }

  fn from_stand_in(take records: Records) -> Register? {
    var register = Register.new()
    for carrier, numbers in records.numbers {
      for number in numbers {
        if not register.allocate(number, carrier) { return none }
      }
    }

    for name, case in records.cases {
      if not register.restore(name, case, records.added_to) { return none }
    }

    register
  }
}

// Puts back the next saved case, unless it contradicts those before it.
fn Register.restore(edit self, name: Str, case: Case, added_to: Map<Number, Text>) -> Bool {
  var kept = copy case.numbers
  kept.retain(number => (added_to.get(number) else name) == name)
  if @cases.has(name) or kept.any(number => @is_busy(number)) { return false }
  if case.stage.is_open() and not (kept.has_all(case.numbers) and @can_open(name, case)) {
    return false
  }

  assign(edit @latest_cases, kept, name)
  if case.stage.window() is some(window) { @loads.get_or_insert(window, 0) += case.numbers.size }
  @cases[name] = case
  true
}
