// What has to hold after each run of a delayed history, even if the registry's rules change along
// the way. Each entry is checked against the `earlier` ones, which is all that had been announced
// by then.
import ./helpers { moment_of }
import ./model { Letter, Model }
import ./paperwork { Entry, News }
import ./record { Record, Run, announced_date, asks_for_any, last_stage, owners_since, story_of }

pub fn expect_sound_run(record: Record, run: Run) {
  model = Model.new(run.policy)
  for index in run.first_entry..record.entries.size {
    (earlier, entry) = (record.entries[..index], record.entries[index])
    if entry.hour < run.start or run.told_late.has(entry.case) {
      expect_time_to_reply(model, entry.news, run.until)
    }

    if entry.news is :scheduled(window, _) {
      expect window >= run.start
      expect_sound_booking(record, earlier, model, entry.case, window)
    } else if entry.news is :refused(_, id, reason) {
      expect_sound_refusal(record, earlier, record.letter(id), reason)
    }
  }

  expect_late_additions_to_wait(record, run)
  expect_reschedules(record, model, run)
}

// News that a delayed message has held up is never a miss, and any deadline in it leaves its
// carrier the whole allowance after this run.
fn expect_time_to_reply(model: Model, news: News, until: Int) {
  expect news is not :missed(_)
  if news is :opened(_, _, due, ..) {
    expect due == model.count_down(until, model.policy.answer_hours)
  } else if news is :paused(due, _) {
    expect due == model.count_down(until, model.policy.correction_hours)
  } else if news is :resumed(due, _, enlarged) {
    expect due >= model.count_down(until, model.policy.review_hours)
    expect enlarged is none or due >= model.count_down(until, model.policy.answer_hours)
  }
}

fn expect_sound_booking(record: Record, earlier: [Entry], model: Model, case: Str, window: Int) {
  if announced_date(earlier, case) is some(date) { expect model.day_of(window) >= date }
  expect model.has_room(window, record.desk.registry.register.loads[moment_of(window)])
}

// A number never moves in the run that first tells its carrier of it.
fn expect_late_additions_to_wait(record: Record, run: Run) {
  for addition in record.late_additions {
    if addition.index < run.first_entry { continue }
    expect not story_of(record.entries[run.first_entry..], addition.case).has(:completed)
  }
}

// Checks what a run did with reschedules, against what had been announced before each.
fn expect_reschedules(record: Record, model: Model, run: Run) {
  for index in run.first_entry..record.entries.size {
    Entry { case, hour, news } = record.entries[index]
    earlier = record.entries[..index].filter(entry => entry.case == case)
    is_superseded = earlier.any(entry => entry.news is :date_changed(..) and entry.hour > hour)
    if news is :refused(_, _, "superseded") { expect is_superseded }
    :date_changed(date, _) = news else continue
    expect not is_superseded

    :scheduled(present, _) = last_stage(story_of(earlier, case)) else continue
    may_stay = model.day_of(present) >= date
    if record.entries.get(index + 1) is some(next)
        and next.case == case
        and next.news is :scheduled(window, _) {
      expect next.hour == hour and (window < present or not may_stay)
      expect window >= model.count_down(
        if hour < run.start { run.until } else { hour },
        model.policy.lead_hours,
      )
    } else {
      expect may_stay
    }
  }
}

fn expect_sound_refusal(record: Record, earlier: [Entry], letter: Letter, reason: Str) {
  if reason == "overtaken" {
    expect had_to_overtake(record, earlier, letter)
  } else if letter.action is :correct {
    expect_fault(record, earlier, letter, reason)
  }
}

// Whether what has been announced so far leaves no way to follow this letter.
fn had_to_overtake(record: Record, earlier: [Entry], letter: Letter) -> Bool {
  if letter.action is :ask(numbers) {
    return earlier.any(entry => entry.hour > letter.hour and asks_for_any(entry, numbers))
  }

  is_replaced = record.letters.any(later => {
    later.case == letter.case
      and later.sender == letter.sender
      and later.hour > letter.hour
      and record.verdict(later).stands()
  })

  since = earlier.filter(entry => entry.hour > letter.hour)
  has_grown = story_of(since, letter.case).any(news => news is :resumed(_, _, some(_)))
  is_closed_for_good(record, earlier, letter.case)
    or (letter.action is :query | :correct and is_replaced)
    or (letter.action is :approve
      and (has_grown or record.is_before_late_addition(letter, earlier.size)))
    or since.any(entry => entry.case != letter.case and asks_for_any(entry, letter.extra))
}

fn is_closed_for_good(record: Record, earlier: [Entry], case: Str) -> Bool {
  story = story_of(earlier, case)
  if last_stage(story) != :lapsed {
    return last_stage(story) is some(:completed | :rejected(_) | :cancelled(_))
  }

  numbers = record.desk.registry.register.case(case).numbers.map(number => Int(number))
  earlier.last_where(entry => asks_for_any(entry, numbers))?.case != case
}

// Checks the refusals of a correction that depend on other cases, against what was announced.
fn expect_fault(record: Record, earlier: [Entry], correction: Letter, reason: Str) {
  if reason == "several_donors" {
    donor = record.desk.registry.register.case(correction.case).donor
    expect correction.extra.any(
      number => owners_since(record, earlier, number, correction.hour) != [donor]
    )
  } else if reason == "number_busy" {
    expect earlier.any(entry => {
      entry.case != correction.case
        and entry.hour <= correction.hour
        and asks_for_any(entry, correction.extra)
        and not had_closed_before(earlier, entry.case, correction.hour)
    })
  }
}

fn had_closed_before(earlier: [Entry], case: Str, hour: Int) -> Bool {
  ending = last_stage(story_of(earlier, case))
  ending is some(:completed | :rejected(_) | :cancelled(_) | :lapsed)
    and earlier.last_where(entry => entry.case == case and entry.news == ending) is some(last)
    and last.hour < hour
}
