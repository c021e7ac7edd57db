// Compares a delayed history, under rules that don't change, with the model's prompt one.
import time { Date }
import ./cases { Case }
import ./helpers { hour_of, moment_of }
import ./model { Letter, Model, Party }
import ./policies { Policy }
import ./record {
  Record, announced_date, asks_for_any, last_stage, owners_since, standing_miss, starts_clock,
  story_of,
}

// Each case has the model's deadlines and ends as the model's would, given the same letters in
// order. Those that were overtaken are left out, and `expect_sound_run` has checked that they had
// to be.
pub fn expect_prompt_outcomes(record: Record, policy: Policy) {
  for (letter, accepted) in record.overtaken {
    if letter.action is :ask(_) or has_retried_tie(record, accepted) { continue }
    expect would_have_counted(record, policy, letter, accepted)
  }

  for name, case in record.desk.registry.register.cases {
    letters = record.letters.filter(letter => letter.case == name)
    overtaken = letters.filter(letter => record.verdict(letter) == :refused(:overtaken))
    miss = standing_miss(record.entries, name)
    expect_date_kept(record, Model.new(policy), name, case)
    if case.stage is :completed(_) {
      is_approved = letters.any(
        letter => letter.action is :approve
          and letter.sender.text == case.donor
          and record.verdict(letter).stands()
      )
      moved = record.entries.find_where(entry => entry.case == name and entry.news is :completed)
        else panic("it was announced")
      was_silent = standing_miss(record.entries[..moved], name)?.0 == case.donor
      expect is_approved or (policy.silence is :approve and was_silent)
    }

    if has_retried_tie(record, letters) { continue }
    followed = letters.filter(
      letter => not (overtaken.has(letter)
        or depends_on_window(record, case, letter)
        or depends_on_additions(record, case, letter))
    )
    prompt = prompt_model(record, policy, name, followed, record.clock)
    for entry in prompt.entries {
      if starts_clock(entry.news) { expect record.entries.has(entry) }
    }

    // The model has the windows to itself, so it may move the numbers before a cancellation.
    (ending, expected) =
      (last_stage(story_of(record.entries, name)), last_stage(story_of(prompt.entries, name)))
    expect ending == expected or (ending is some(:cancelled(_)) and expected == :completed)

    expected_miss = standing_miss(prompt.entries, name)
    is_excused = miss is none and overtaken.any(letter => expected_miss?.0 == letter.sender.text)
    expect miss == expected_miss or is_excused
  }
}

// The model, once it has had these letters about one case in the order they were received.
fn prompt_model(record: Record, policy: Policy, case: Str, letters: [Letter], until: Int) -> Model {
  donor = record.desk.registry.register.case(case).donor
  var prompt = Model.new(policy)
  prompt.owners = List.filled(7, Party.from_name(donor) else panic("that's a carrier"))
  prompt.run_ends = record.run_ends
  prompt.run(policy, letters, until)
  prompt
}

// Whether the model would take this reply, in some place among the letters of its own hour.
fn would_have_counted(record: Record, policy: Policy, reply: Letter, accepted: [Letter]) -> Bool {
  for place in 0..=accepted.size {
    letters = accepted[..place] + [reply] + accepted[place..]
    story =
      story_of(prompt_model(record, policy, reply.case, letters, reply.hour).entries, reply.case)

    // The model has the windows to itself, so it may move the numbers before the recipient writes.
    if reply.action is :cancel | :redate(_) and story.has(:completed) { return true }
    if not story.any(news => news is :refused(_, id, _) and id == reply.id) { return true }
  }

  false
}

// Whether a letter is kept from the model because the registry's window isn't the model's. That
// goes for a refused reschedule, and for anything after a rescheduled transfer, which a delayed
// approval can book sooner than the model does.
fn depends_on_window(record: Record, case: Case, letter: Letter) -> Bool {
  if letter.action is :redate(_) { return not record.verdict(letter).stands() }
  case.rescheduled is not none
    and case.stage is :completed(window)
    and moment_of(letter.hour) > window
}

// The model has no other cases to refuse a correction's numbers for, so `expect_sound_run` checks
// those refusals. Nor does it know that an approval of an enlarged case stays refused.
fn depends_on_additions(record: Record, case: Case, letter: Letter) -> Bool {
  :refused(reason) = record.verdict(letter) else return false
  if letter.action is :approve { return not case.added.is_empty() }
  if letter.action is :correct and reason is :several_donors | :number_busy { return true }

  // A correction that's tried again, and fails for such a number, keeps its first reason.
  is_contested = letter.extra.any(
    number => 1 <= number <= 7 and owners_since(record, record.entries, number, 0) != [case.donor]
  ) or record.entries.any(entry => entry.case != letter.case and asks_for_any(entry, letter.extra))
  is_contested
    and record.delayed.any(
      other => other.case == letter.case and other.hour <= letter.hour and other != letter
    )
}

// A reply that was refused is tried again after a delayed letter from the same hour. So it has two
// places in the order, where the model gives it one.
fn has_retried_tie(record: Record, letters: [Letter]) -> Bool {
  letters.any(retried => {
    record.verdict(retried) is :made_good
      and letters.any(
        other => other.hour == retried.hour and other != retried and record.delayed.has(other)
      )
  })
}

// A reschedule from while its case was open counts, unless something later has to stand. Numbers
// never move before the date in the latest that counts, or else in the request.
fn expect_date_kept(record: Record, model: Model, name: Str, case: Case) {
  var asked = List<(Int, Date)>()
  for letter in record.letters {
    if letter.case != name or letter.sender.text != case.recipient { continue }
    if letter.date is some(date) { asked.push((letter.hour - 1, date)) }
    :redate(date) = letter.action else continue
    is_too_far = model.is_too_far(date, hour_of(case.requested))
    if record.verdict(letter).stands() {
      expect not is_too_far
      asked.push((letter.hour, date))
    } else if case.requested < moment_of(letter.hour) < case.changed and not is_too_far {
      expect record.verdict(letter) is :refused(:superseded | :overtaken)
    }
  }

  (latest, _) = asked.max() else return
  date = announced_date(record.entries, name) else panic("it was announced")
  expect asked.has((latest, date))
  if case.stage is :completed(window) { expect model.day_of(hour_of(window)) >= date }
}
