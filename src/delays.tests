// Histories in which messages reach the command after a run has passed the time they were received.
import time { Date }
import ./cases { Case }
import ./desk { Desk }
import ./helpers { hour_of, moment_of, sample_register }
import ./histories {
  Batch, History, Step, batches_of, contest_of, expect_files, message_of, run_batch,
}
import ./model { Letter, Model, Party }
import ./notices { Notice }
import ./paperwork { Entry, News, Paperwork }
import ./policies { Policy }
import ./registry { Verdict }
import ./single_case { Content, Move, one_case, skip_runs }

// The refusals, and each case's events as its recipient heard of them, in the model's form.
fn entries_of(notices: [Notice]) -> List<Entry> {
  notices
    .filter(notice => notice.case.starts_with(notice.to) or notice.event is :refused(_))
    .map(notice => Entry { case: notice.case, hour: hour_of(notice.at), news: news_of(notice) })
}

fn news_of(notice: Notice) -> News {
  match notice.event {
    :opened(case) => :opened(
      case.donor,
      case.numbers.map(int_of),
      hour_of(case.due),
      case.not_before,
      case.details else "",
    )
    :paused(deadline) => :paused(hour_of(deadline.due), deadline.details else "")
    :resumed(deadline) => :resumed(
      hour_of(deadline.due),
      deadline.details else "",
      deadline.numbers.map(numbers => numbers.map(int_of)),
    )
    :date_changed(change) => :date_changed(change.not_before, change.details else "")
    :approved(remarks) => :approved(remarks.details else "")
    :scheduled(transfer) => :scheduled(hour_of(transfer.window), transfer.details)
    :completed(_) => :completed
    :rejected(remarks) => :rejected(remarks.details else "")
    :cancelled(remarks) => :cancelled(remarks.details else "")
    :lapsed => :lapsed
    :deadline_missed(miss) => :missed(miss.carrier)
    :miss_withdrawn(miss) => :withdrawn(miss.carrier, hour_of(miss.due))
    :refused(refused) => :refused(notice.to, int_of(refused.id), refused.reason.name)
  }
}

fn int_of(text: Text) -> Int { text.to_int() else panic("that's a number") }

// All that a registry was given and all that it said, each in order.
data Record {
  desk: Desk = Desk(),
  letters: List<Letter> = [],
  delayed: List<Letter> = [],
  entries: List<Entry> = [],
  overtaken: List<(Letter, List<Letter>)> = [],  // Each with what its case had accepted by then.
  // For each letter that's timed from the end of its run, the last run that could take it.
  run_ends: Map<Int, Int> = Map(),
  // For each case that a delayed correction has enlarged, the end of the last run that said so.
  late_additions: Map<Text, Int> = Map(),
  clock: Int = 0,
}

fn Record.letter(self, id: Int) -> Letter {
  @letters.first_where(each => each.id == id) else panic("it was given")
}

fn Record.verdict(self, letter: Letter) -> Verdict { @desk.registry.messages[message_of(letter)] }

fn Record.refusals(self, letter: Letter) -> List<Text> {
  @entries.filter_map(entry => {
    if entry.news is :refused(_, id, reason) and id == letter.id { some(reason) } else { none }
  })
}

fn Record.accepted_letters(self, case: Str) -> List<Letter> {
  @letters.filter(letter => letter.case == case and @verdict(letter).stands())
}

fn story_of(entries: [Entry], case: Str) -> List<News> {
  entries.filter(entry => entry.case == case).map(entry => entry.news)
}

fn last_stage(story: [News]) -> News? {
  story.last_where(
    news => news is not :missed(_)
      | :withdrawn(..)
      | :refused(..)
      | :date_changed(..)
      | :approved(_)
  )
}

// The carrier and the hour of the case's miss, unless that has been withdrawn.
fn standing_miss(entries: [Entry], case: Str) -> (Text, Int)? {
  var standing: (Text, Int)? = none
  for entry in entries {
    if entry.case != case { continue }
    if entry.news is :missed(carrier) {
      expect standing is none
      standing = (carrier, entry.hour)
    } else if entry.news is :withdrawn(carrier, due) {
      expect standing.take() == (carrier, due)
    }
  }

  standing
}

// Checks the rules that hold even if the registry's own rules change along the way.
fn play(batches: [Batch]) -> Record {
  var record = Record {}, papers = Paperwork.new()
  for batch in batches {
    undecided = record.letters.filter(letter => not record.verdict(letter).stands())
    (known, known_entries) = (record.desk.notices.size, record.entries.size)
    empty = Model.new(run_batch(edit record.desk, batch))
    entries = entries_of(record.desk.notices[known..])
    papers.add_run(batch.policy.place, entries, batch.until)
    expect_files(record.desk, papers)

    // These cases' parties only hear from this run of a clock that should have started before it.
    told_late = entries
      .filter(entry => entry.hour < record.clock and starts_clock(entry.news))
      .map(entry => entry.case)
    for letter in undecided + batch.letters {
      follows_delay = letter.action is :query | :correct and told_late.has(letter.case)
      if letter.hour < record.clock or follows_delay { record.run_ends[letter.id] = batch.until }
    }

    record.letters += batch.letters
    record.delayed += batch.letters.filter(letter => letter.hour < record.clock)
    for entry in entries {
      if entry.hour < record.clock or told_late.has(entry.case) {
        expect_time_to_reply(empty, entry.news, batch.until)
      }

      if entry.news is :resumed(_, _, some(_)) and entry.hour < record.clock {
        // A number never moves in the run that first tells its carrier of it.
        expect not story_of(entries, entry.case).has(:completed)
        record.late_additions[entry.case] = batch.until
      } else if entry.news is :scheduled(window, _) {
        expect window >= record.clock
        if record.announced_date(entry.case) is some(date) { expect empty.day_of(window) >= date }
        expect empty.has_room(window, record.desk.registry.register.loads[moment_of(window)])
      } else if entry.news is :refused(_, id, "overtaken") {
        letter = record.letter(id)
        expect record.had_to_overtake(letter)
        record.overtaken.push((letter, record.accepted_letters(letter.case)))
      } else if entry.news is :refused(_, id, reason) and record.letter(id).action is :correct {
        record.expect_fault(record.letter(id), reason)
      }

      record.entries.push(entry)
    }

    record.expect_reschedules(empty, known_entries, batch.until)

    record.clock = batch.until
  }

  for letter in record.letters {
    record.expect_details_passed_on(letter)
    refusals = record.refusals(letter)
    expect match record.verdict(letter) {
      :pending => false
      :accepted => refusals.is_empty()
      :made_good => refusals.size == 1
      :refused(reason) => refusals == [reason.name]
        or (reason is :overtaken and refusals is [first, "overtaken"] and first != "overtaken")
    }
  }

  for name, case in record.desk.registry.register.cases { record.expect_settled(name, case) }
  record
}

// Each party's files have an accepted letter's details once, and nobody's have any other's.
fn Record.expect_details_passed_on(self, letter: Letter) {
  var readers = List<Text>()
  for path, text in @desk.folder {
    for _ in 0..text.count("\"details\":\"{letter.details()}\"") {
      readers.push(path.cut_last('/').0)
    }
  }

  if @verdict(letter).stands() {
    case = @desk.registry.register.case(letter.case)
    expect readers.sorted() == ["notices/{case.donor}", "notices/{case.recipient}"].sorted()
  } else {
    expect readers.is_empty()
  }
}

fn starts_clock(news: News) -> Bool { news is :opened(..) | :paused(..) | :resumed(..) }

// News that a delayed message has held up is never a miss, and any deadline in it leaves its
// carrier the whole allowance after this run.
fn expect_time_to_reply(model: Model, news: News, until: Int) {
  expect news is not :missed(_)
  if news is :opened(_, _, due, ..) {
    expect due == model.count_down(until, model.policy.answer_hours)
  } else if news is :paused(due, _) {
    expect due == model.count_down(until, model.policy.correction_hours)
  } else if news is :resumed(due, _, enlarged) {
    expect due >= model.count_down(until, model.policy.review_hours)
    expect enlarged is none or due >= model.count_down(until, model.policy.answer_hours)
  }
}

fn Record.announced_date(self, case: Str) -> Date? {
  for news in reverse story_of(@entries, case) {
    if news is :date_changed(date, _) { return date }
    if news is :opened(_, _, _, date, _) { return date }
  }

  none
}

// Checks what a run did with reschedules, against what had been announced before each.
fn Record.expect_reschedules(self, model: Model, first_entry: Int, until: Int) {
  for index in first_entry..@entries.size {
    Entry { case, hour, news } = @entries[index]
    earlier = @entries[..index].filter(entry => entry.case == case)
    is_superseded = earlier.any(entry => entry.news is :date_changed(..) and entry.hour > hour)
    if news is :refused(_, _, "superseded") { expect is_superseded }
    :date_changed(date, _) = news else continue
    expect not is_superseded

    :scheduled(present, _) = last_stage(story_of(earlier, case)) else continue
    may_stay = model.day_of(present) >= date
    if @entries.get(index + 1) is some(next)
        and next.case == case
        and next.news is :scheduled(window, _) {
      expect next.hour == hour and (window < present or not may_stay)
      expect window
        >= model.count_down(if hour < @clock { until } else { hour }, model.policy.lead_hours)
    } else {
      expect may_stay
    }
  }
}

// Whether what has been announced so far leaves no way to follow this letter.
fn Record.had_to_overtake(self, letter: Letter) -> Bool {
  if letter.action is :ask(numbers) {
    return @entries.any(entry => entry.hour > letter.hour and asks_for_any(entry, numbers))
  }

  is_replaced = @letters.any(later => {
    later.case == letter.case
      and later.sender == letter.sender
      and later.hour > letter.hour
      and @verdict(later).stands()
  })

  since = @entries.filter(entry => entry.hour > letter.hour)
  has_grown = story_of(since, letter.case).any(news => news is :resumed(_, _, some(_)))
  @is_closed_for_good(letter.case)
    or (letter.action is :query | :correct and is_replaced)
    or (letter.action is :approve and (has_grown or @is_before_late_addition(letter)))
    or since.any(entry => entry.case != letter.case and asks_for_any(entry, letter.extra))
}

fn Record.is_before_late_addition(self, letter: Letter) -> Bool {
  @late_additions.get(letter.case) is some(announced) and letter.hour < announced
}

// Checks the refusals of a correction that depend on other cases, against what was announced.
fn Record.expect_fault(self, correction: Letter, reason: Str) {
  if reason == "several_donors" {
    donor = @desk.registry.register.case(correction.case).donor
    expect correction.extra.any(number => @owners_since(number, correction.hour) != [donor])
  } else if reason == "number_busy" {
    expect @entries.any(entry => {
      entry.case != correction.case
        and entry.hour <= correction.hour
        and asks_for_any(entry, correction.extra)
        and not @had_closed_before(entry.case, correction.hour)
    })
  }
}

fn Record.owners_since(self, number: Int, hour: Int) -> List<Text> {
  var owners: List<Text> = [sample_register().carriers[number]]
  for entry in @entries {
    if entry.news is not :completed { continue }
    case = @desk.registry.register.case(entry.case)
    if not case.numbers.has(number) { continue }
    if entry.hour < hour { owners.clear() }
    owners.push(case.recipient)
  }

  owners
}

fn Record.had_closed_before(self, case: Str, hour: Int) -> Bool {
  ending = last_stage(story_of(@entries, case))
  ending is some(:completed | :rejected(_) | :cancelled(_) | :lapsed)
    and @entries.last_where(entry => entry.case == case and entry.news == ending) is some(last)
    and last.hour < hour
}

fn Record.is_closed_for_good(self, case: Str) -> Bool {
  story = story_of(@entries, case)
  if last_stage(story) != :lapsed {
    return last_stage(story) is some(:completed | :rejected(_) | :cancelled(_))
  }

  numbers = @desk.registry.register.case(case).numbers.map(number => Int(number))
  @entries.last_where(entry => asks_for_any(entry, numbers))?.case != case
}

fn asks_for_any(entry: Entry, numbers: [Int]) -> Bool {
  entry.news is :opened(_, asked, ..) | :resumed(_, _, some(asked))
    and asked.any(number => numbers.has(number))
}

fn Record.expect_settled(self, name: Str, case: Case) {
  expect not case.stage.is_open()
  expect (standing_miss(@entries, name) is not none) == @desk.registry.misses.has(name)
  expect story_of(@entries, name).count(news => news is :completed)
    == if case.stage is :completed(_) { 1 } else { 0 }

  :completed(window) = case.stage else return
  @expect_no_objection(name, case)
  @expect_consent_to_additions(name)
  for letter in @letters {
    is_cancellation =
      letter.case == name and letter.action is :cancel and letter.sender.text == case.recipient
    if is_cancellation and case.requested < moment_of(letter.hour) <= window {
      expect @verdict(letter) == :refused(:overtaken)
    }
  }
}

// Numbers never move against a final objection from before the donor's approval or its silence,
// unless that turned up too late.
fn Record.expect_no_objection(self, name: Str, case: Case) {
  moved = @entries.find_where(entry => entry.case == name and entry.news is :completed)
    else panic("it was announced")
  silence = standing_miss(@entries[..moved], name)?.1
  approvals = @accepted_letters(name).filter(letter => letter.action is :approve)
  for letter in @letters {
    if letter.case != name or letter.sender.text != case.donor or letter.action is not :reject {
      continue
    }

    is_in_time = case.requested < moment_of(letter.hour)
      and letter.hour <= (silence else letter.hour)
      and approvals.all(approval => letter.hour < approval.hour)
    if is_in_time { expect @verdict(letter) == :refused(:overtaken) }
  }
}

// An added number only moves on an approval from after it was added and could have been heard of,
// which its carrier wasn't told had been refused, or on silence since then.
fn Record.expect_consent_to_additions(self, name: Str) {
  added = @entries.last_where(entry => entry.case == name and entry.news is :resumed(_, _, some(_)))
    else return
  moved = @entries.find_where(entry => entry.case == name and entry.news is :completed)
    else panic("it was announced")
  is_approved = @accepted_letters(name).any(
    letter => letter.action is :approve
      and letter.hour >= added.hour
      and not @is_before_late_addition(letter)
      and @refusals(letter).is_empty()
  )
  expect is_approved
    or (standing_miss(@entries[..moved], name) is some((_, due)) and due > added.hour)
}

// The model, once it has had these letters about one case in the order they were received.
fn Record.prompt_model(self, policy: Policy, case: Str, letters: [Letter], until: Int) -> Model {
  donor = @desk.registry.register.case(case).donor
  var prompt = Model.new(policy)
  prompt.owners = List.filled(7, Party.from_name(donor) else panic("that's a carrier"))
  prompt.run_ends = @run_ends
  prompt.run(policy, letters, until)
  prompt
}

// Whether the model would take this reply, in some place among the letters of its own hour.
fn Record.would_have_counted(self, policy: Policy, reply: Letter, accepted: [Letter]) -> Bool {
  for place in 0..=accepted.size {
    letters = accepted[..place] + [reply] + accepted[place..]
    story = story_of(@prompt_model(policy, reply.case, letters, reply.hour).entries, reply.case)

    // The model has the windows to itself, so it may move the numbers before the recipient writes.
    if reply.action is :cancel | :redate(_) and story.has(:completed) { return true }
    if not story.any(news => news is :refused(_, id, _) and id == reply.id) { return true }
  }

  false
}

// Each case has the model's deadlines and ends as the model's would, given the same letters in
// order. Those that were overtaken are left out, and `play` has checked that they had to be.
fn Record.expect_prompt_outcomes(self, policy: Policy) {
  for (letter, accepted) in @overtaken {
    if letter.action is :ask(_) or @has_retried_tie(accepted) { continue }
    expect @would_have_counted(policy, letter, accepted)
  }

  for name, case in @desk.registry.register.cases {
    letters = @letters.filter(letter => letter.case == name)
    overtaken = letters.filter(letter => @verdict(letter) == :refused(:overtaken))
    miss = standing_miss(@entries, name)
    @expect_date_kept(Model.new(policy), name, case)
    if case.stage is :completed(_) {
      is_approved = letters.any(
        letter => letter.action is :approve
          and letter.sender.text == case.donor
          and @verdict(letter).stands()
      )
      moved = @entries.find_where(entry => entry.case == name and entry.news is :completed)
        else panic("it was announced")
      was_silent = standing_miss(@entries[..moved], name)?.0 == case.donor
      expect is_approved or (policy.silence is :approve and was_silent)
    }

    if @has_retried_tie(letters) { continue }
    followed = letters.filter(
      letter => not (overtaken.has(letter)
        or @depends_on_window(case, letter)
        or @depends_on_additions(case, letter))
    )
    prompt = @prompt_model(policy, name, followed, @clock)
    for entry in prompt.entries {
      if starts_clock(entry.news) { expect @entries.has(entry) }
    }

    // The model has the windows to itself, so it may move the numbers before a cancellation.
    (ending, expected) =
      (last_stage(story_of(@entries, name)), last_stage(story_of(prompt.entries, name)))
    expect ending == expected or (ending is some(:cancelled(_)) and expected == :completed)

    expected_miss = standing_miss(prompt.entries, name)
    is_excused = miss is none and overtaken.any(letter => expected_miss?.0 == letter.sender.text)
    expect miss == expected_miss or is_excused
  }
}

// Whether a letter is kept from the model because the registry's window isn't the model's. That
// goes for a refused reschedule, and for anything after a rescheduled transfer, which a delayed
// approval can book sooner than the model does.
fn Record.depends_on_window(self, case: Case, letter: Letter) -> Bool {
  if letter.action is :redate(_) { return not @verdict(letter).stands() }
  case.rescheduled is not none
    and case.stage is :completed(window)
    and moment_of(letter.hour) > window
}

// The model has no other cases to refuse a correction's numbers for, so `play` checks those
// refusals. Nor does it know that an approval of an enlarged case stays refused.
fn Record.depends_on_additions(self, case: Case, letter: Letter) -> Bool {
  :refused(reason) = @verdict(letter) else return false
  if letter.action is :approve { return not case.added.is_empty() }
  if letter.action is :correct and reason is :several_donors | :number_busy { return true }

  // A correction that's tried again, and fails for such a number, keeps its first reason.
  is_contested = letter.extra.any(
    number => 1 <= number <= 7 and @owners_since(number, 0) != [case.donor]
  ) or @entries.any(entry => entry.case != letter.case and asks_for_any(entry, letter.extra))
  is_contested
    and @delayed.any(
      other => other.case == letter.case and other.hour <= letter.hour and other != letter
    )
}

// A reschedule from while its case was open counts, unless something later has to stand. Numbers
// never move before the date in the latest that counts, or else in the request.
fn Record.expect_date_kept(self, model: Model, name: Str, case: Case) {
  var asked = List<(Int, Date)>()
  for letter in @letters {
    if letter.case != name or letter.sender.text != case.recipient { continue }
    if letter.date is some(date) { asked.push((letter.hour - 1, date)) }
    :redate(date) = letter.action else continue
    is_too_far = model.is_too_far(date, hour_of(case.requested))
    if @verdict(letter).stands() {
      expect not is_too_far
      asked.push((letter.hour, date))
    } else if case.requested < moment_of(letter.hour) < case.changed and not is_too_far {
      expect @verdict(letter) is :refused(:superseded | :overtaken)
    }
  }

  (latest, _) = asked.max() else return
  date = @announced_date(name) else panic("it was announced")
  expect asked.has((latest, date))
  if case.stage is :completed(window) { expect model.day_of(hour_of(window)) >= date }
}

// A reply that was refused is tried again after a delayed letter from the same hour. So it has two
// places in the order, where the model gives it one.
fn Record.has_retried_tie(self, letters: [Letter]) -> Bool {
  letters.any(retried => {
    @verdict(retried) is :made_good
      and letters.any(
        other => other.hour == retried.hour and other != retried and @delayed.has(other)
      )
  })
}

test "the rules hold however messages are delayed" (history: History, policy: Policy) {
  play(batches_of(history, policy, [], delays: true)).expect_prompt_outcomes(policy)
}

test "the rules hold if messages are delayed while the registry's rules change" (
  history: History,
  first: Policy,
  changes: List<Policy>,
) {
  _ = play(batches_of(history, first, changes, delays: true))
}

test "the rules hold if cases compete to add numbers while messages are delayed" (
  steps: [Step; 24],
  policy: Policy,
) {
  play(batches_of(contest_of(steps), policy, [], delays: true)).expect_prompt_outcomes(policy)
}

test "the rules hold however one case's replies are delayed" (moves: [Move; 6], policy: Policy) {
  play(one_case(moves, policy, has_reschedules: false)).expect_prompt_outcomes(policy)
}

test "the rules hold however one case's replies and reschedules are delayed" (
  moves: [Move; 8],
  policy: Policy,
) {
  play(one_case(moves, policy, has_reschedules: true)).expect_prompt_outcomes(policy)
}

test "the rules hold however one case's replies and added numbers are delayed" (
  moves: [Move; 8],
  policy: Policy,
  has_reschedules: Bool,
) {
  play(one_case(moves, policy, has_reschedules, has_additions: true)).expect_prompt_outcomes(policy)
}

test "the rules hold if one case's request is delayed too, and runs take several letters" (
  moves: [Move; 8],
  policy: Policy,
  has_reschedules: Bool,
  has_additions: Bool,
  request_delay: u8,
  is_skipped: [Bool; 8],
) {
  batches = one_case(moves, policy, has_reschedules, has_additions, request_delay)
  play(skip_runs(batches, is_skipped)).expect_prompt_outcomes(policy)
}

test "the rules hold however an added number and the approval after it are delayed" (
  moves: [Move; 8],
  policy: Policy,
  is_skipped: [Bool; 8],
) {
  opening = [
    Content { action: :query },
    Content { action: :correct, extra: [2] },
    Content { action: :approve },
  ]
  batches = one_case(moves, policy, has_reschedules: false, has_additions: true, opening: opening)
  play(skip_runs(batches, is_skipped)).expect_prompt_outcomes(policy)
}

// Plays the batches twice. The second time, each letter takes its sender's oldest id that's free:
// one whose letters were all received and refused before it, and haven't been made good.
fn expect_ids_to_be_reusable(batches: [Batch]) {
  var plain = Record {}, reusing = Desk(), by_id = Map<Int, List<Letter>>()
  for batch in batches {
    _ = run_batch(edit plain.desk, batch)
    var letters = List<Letter>()
    for letter in batch.letters {
      reused_id = copy by_id.keys().first_where(id => by_id[id].all(earlier => {
        earlier.sender == letter.sender
          and earlier.hour <= letter.hour
          and not batch.letters.has(earlier)
          and plain.verdict(earlier) is :refused(_)
      }))

      by_id.get_or_insert(reused_id else letter.id, []).push(letter)
      letters.push(Letter { ..letter, reused_id })
    }

    _ = run_batch(edit reusing, Batch { ..batch, letters })
  }

  expect without_ids(reusing.notices) == without_ids(plain.desk.notices)
}

fn without_ids(take notices: List<Notice>) -> List<Notice> {
  for edit notice in notices {
    if edit notice.event is :refused(refused) { refused.id = "" }
  }

  notices
}

test "using a refused message's id again makes no difference" (history: History, policy: Policy) {
  expect_ids_to_be_reusable(batches_of(history, policy, [], delays: true))
}

test "using a refused message's id again makes no difference to one busy case" (
  moves: [Move; 8],
  policy: Policy,
  has_reschedules: Bool,
  has_additions: Bool,
  request_delay: u8,
) {
  expect_ids_to_be_reusable(one_case(moves, policy, has_reschedules, has_additions, request_delay))
}
