// What has to hold once a delayed history is over, even if the registry's rules changed along the
// way.
import ./cases { Case }
import ./helpers { moment_of }
import ./model { Letter }
import ./record { Record, standing_miss, story_of }

pub fn expect_sound_ending(record: Record) {
  for letter in record.letters {
    expect_details_passed_on(record, letter)
    expect_refusals_to_match_verdict(record, letter)
  }

  for name, case in record.desk.registry.register.cases { expect_settled(record, name, case) }
}

// Each party's files have an accepted letter's details once, and nobody's have any other's.
fn expect_details_passed_on(record: Record, letter: Letter) {
  var readers = List<Text>()
  for path, text in record.desk.folder {
    for _ in 0..text.count("\"details\":\"{letter.details()}\"") {
      readers.push(path.cut_last('/').0)
    }
  }

  if record.verdict(letter).stands() {
    case = record.desk.registry.register.case(letter.case)
    expect readers.sorted() == ["notices/{case.donor}", "notices/{case.recipient}"].sorted()
  } else {
    expect readers.is_empty()
  }
}

fn expect_refusals_to_match_verdict(record: Record, letter: Letter) {
  refusals = record.refusals(letter)
  expect match record.verdict(letter) {
    :pending => false
    :accepted => refusals.is_empty()
    :made_good => refusals.size == 1
    :refused(reason) => refusals == [reason.name]
      or (reason is :overtaken and refusals is [first, "overtaken"] and first != "overtaken")
  }
}

fn expect_settled(record: Record, name: Str, case: Case) {
  expect not case.stage.is_open()
  expect (standing_miss(record.entries, name) is not none) == record.desk.registry.misses.has(name)
  expect story_of(record.entries, name).count(news => news is :completed)
    == if case.stage is :completed(_) { 1 } else { 0 }

  :completed(window) = case.stage else return
  expect_no_objection(record, name, case)
  expect_consent_to_additions(record, name)
  for letter in record.letters {
    is_cancellation =
      letter.case == name and letter.action is :cancel and letter.sender.text == case.recipient
    if is_cancellation and case.requested < moment_of(letter.hour) <= window {
      expect record.verdict(letter) == :refused(:overtaken)
    }
  }
}

// Numbers never move against a final objection from before the donor's approval or its silence,
// unless that turned up too late.
fn expect_no_objection(record: Record, name: Str, case: Case) {
  moved = record.entries.find_where(entry => entry.case == name and entry.news is :completed)
    else panic("it was announced")
  silence = standing_miss(record.entries[..moved], name)?.1
  approvals = record.accepted_letters(name).filter(letter => letter.action is :approve)
  for letter in record.letters {
    if letter.case != name or letter.sender.text != case.donor or letter.action is not :reject {
      continue
    }

    is_in_time = case.requested < moment_of(letter.hour)
      and letter.hour <= (silence else letter.hour)
      and approvals.all(approval => letter.hour < approval.hour)
    if is_in_time { expect record.verdict(letter) == :refused(:overtaken) }
  }
}

// An added number only moves on an approval from after it was added and could have been heard of,
// which its carrier wasn't told had been refused, or on silence since then.
fn expect_consent_to_additions(record: Record, name: Str) {
  added = record.entries.last_where(
    entry => entry.case == name and entry.news is :resumed(_, _, some(_))
  ) else return
  moved = record.entries.find_where(entry => entry.case == name and entry.news is :completed)
    else panic("it was announced")
  is_approved = record.accepted_letters(name).any(
    letter => letter.action is :approve
      and letter.hour >= added.hour
      and not record.is_before_late_addition(letter, record.entries.size)
      and record.refusals(letter).is_empty()
  )
  expect is_approved
    or (standing_miss(record.entries[..moved], name) is some((_, due)) and due > added.hour)
}
