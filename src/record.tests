// Plays a history in which messages are delayed, and keeps what the checks need to know about it.
import time { Date }
import ./desk { Desk }
import ./helpers { hour_of, sample_register }
import ./histories { Batch, message_of, run_batch }
import ./model { Letter }
import ./notices { Notice }
import ./paperwork { Entry, News }
import ./policies { Policy }
import ./registry { Verdict }

// All that a registry was given and all that it said, each in order.
pub data Record {
  desk: Desk = Desk(),
  letters: List<Letter> = [],
  delayed: List<Letter> = [],
  entries: List<Entry> = [],
  overtaken: List<(Letter, List<Letter>)> = [],  // Each with what its case had accepted by then.
  // For each letter that's timed from the end of its run, the last run that could take it.
  run_ends: Map<Int, Int> = Map(),
  late_additions: List<LateAddition> = [],
  clock: Int = 0,
}

// A delayed correction enlarged this case. The entry at `index` said so, in a run that ended at the
// hour `announced`.
pub data LateAddition { case: Text, index: Int, announced: Int }

pub data Run {
  policy: Policy,  // The rules that it went ahead with.
  start: Int,
  until: Int,
  first_entry: Int,
  // The cases that only hear now of a clock that should have started before.
  told_late: List<Text>,
}

pub fn Record.play(edit self, batch: Batch) -> Run {
  undecided = @letters.filter(letter => not @verdict(letter).stands())
  (start, until, first_entry, first_notice) =
    (@clock, batch.until, @entries.size, @desk.notices.size)
  policy = run_batch(edit @desk, batch)
  entries = entries_of(@desk.notices[first_notice..])
  @letters += batch.letters
  @delayed += batch.letters.filter(letter => letter.hour < start)
  @clock = until

  told_late = entries
    .filter(entry => entry.hour < start and starts_clock(entry.news))
    .map(entry => entry.case)
  for letter in undecided + batch.letters {
    follows_delay = letter.action is :query | :correct and told_late.has(letter.case)
    if letter.hour < start or follows_delay { @run_ends[letter.id] = until }
  }

  for entry in entries {
    if entry.news is :resumed(_, _, some(_)) and entry.hour < start {
      @late_additions.push(LateAddition {
        case: entry.case,
        index: @entries.size,
        announced: until,
      })
    } else if entry.news is :refused(_, id, "overtaken") {
      @overtaken.push((@letter(id), @accepted_letters(@letter(id).case)))
    }

    @entries.push(entry)
  }

  Run { policy, start, until, first_entry, told_late }
}

// The refusals, and each case's events as its recipient heard of them, in the model's form.
fn entries_of(notices: [Notice]) -> List<Entry> {
  notices
    .filter(notice => notice.case.starts_with(notice.to) or notice.event is :refused(_))
    .map(notice => Entry { case: notice.case, hour: hour_of(notice.at), news: news_of(notice) })
}

fn news_of(notice: Notice) -> News {
  match notice.event {
    :opened(case) => :opened(
      case.donor,
      case.numbers.map(int_of),
      hour_of(case.due),
      case.not_before,
      case.details else "",
    )
    :paused(deadline) => :paused(hour_of(deadline.due), deadline.details else "")
    :resumed(deadline) => :resumed(
      hour_of(deadline.due),
      deadline.details else "",
      deadline.numbers.map(numbers => numbers.map(int_of)),
    )
    :date_changed(change) => :date_changed(change.not_before, change.details else "")
    :approved(remarks) => :approved(remarks.details else "")
    :scheduled(transfer) => :scheduled(hour_of(transfer.window), transfer.details)
    :completed(_) => :completed
    :rejected(remarks) => :rejected(remarks.details else "")
    :cancelled(remarks) => :cancelled(remarks.details else "")
    :lapsed => :lapsed
    :deadline_missed(miss) => :missed(miss.carrier)
    :miss_withdrawn(miss) => :withdrawn(miss.carrier, hour_of(miss.due))
    :refused(refused) => :refused(notice.to, int_of(refused.id), refused.reason.name)
  }
}

fn int_of(text: Text) -> Int { text.to_int() else panic("that's a number") }

pub fn Record.letter(self, id: Int) -> Letter {
  @letters.first_where(each => each.id == id) else panic("it was given")
}

pub fn Record.verdict(self, letter: Letter) -> Verdict {
  @desk.registry.messages[message_of(letter)]
}

pub fn Record.refusals(self, letter: Letter) -> List<Text> {
  @entries.filter_map(entry => {
    if entry.news is :refused(_, id, reason) and id == letter.id { some(reason) } else { none }
  })
}

pub fn Record.accepted_letters(self, case: Str) -> List<Letter> {
  @letters.filter(letter => letter.case == case and @verdict(letter).stands())
}

// Whether the letter is from before a late addition to its case, of those in the first entries.
pub fn Record.is_before_late_addition(self, letter: Letter, entry_count: Int) -> Bool {
  @late_additions.any(
    addition => addition.case == letter.case
      and addition.index < entry_count
      and letter.hour < addition.announced
  )
}

pub fn owners_since(record: Record, entries: [Entry], number: Int, hour: Int) -> List<Text> {
  var owners: List<Text> = [sample_register().carriers[number]]
  for entry in entries {
    if entry.news is not :completed { continue }
    case = record.desk.registry.register.case(entry.case)
    if not case.numbers.has(number) { continue }
    if entry.hour < hour { owners.clear() }
    owners.push(case.recipient)
  }

  owners
}

pub fn story_of(entries: [Entry], case: Str) -> List<News> {
  entries.filter(entry => entry.case == case).map(entry => entry.news)
}

pub fn last_stage(story: [News]) -> News? {
  story.last_where(
    news => news is not :missed(_)
      | :withdrawn(..)
      | :refused(..)
      | :date_changed(..)
      | :approved(_)
  )
}

// The carrier and the hour of the case's miss, unless that has been withdrawn.
pub fn standing_miss(entries: [Entry], case: Str) -> (Text, Int)? {
  var standing: (Text, Int)? = none
  for entry in entries {
    if entry.case != case { continue }
    if entry.news is :missed(carrier) {
      expect standing is none
      standing = (carrier, entry.hour)
    } else if entry.news is :withdrawn(carrier, due) {
      expect standing.take() == (carrier, due)
    }
  }

  standing
}

pub fn announced_date(entries: [Entry], case: Str) -> Date? {
  for news in reverse story_of(entries, case) {
    if news is :date_changed(date, _) { return date }
    if news is :opened(_, _, _, date, _) { return date }
  }

  none
}

pub fn starts_clock(news: News) -> Bool { news is :opened(..) | :paused(..) | :resumed(..) }

pub fn asks_for_any(entry: Entry, numbers: [Int]) -> Bool {
  entry.news is :opened(_, asked, ..) | :resumed(_, _, some(asked))
    and asked.any(number => numbers.has(number))
}
