// A slow model of the registry, which shares no logic with the real one. It reads the wall clock
// an hour at a time.
import time { Date }
import zone { LocalTime, Zone }
import ./helpers { moment_of }
import ./paperwork { Entry, News }
import ./policies { Days, Policy }

pub table Party | text: Str {
  blue          | "blue"
  green         | "green"
  red           | "red"
}

// A query, a rejection and a grumble are objections that pause, are final and aren't listed.
pub type Action =
  | ask(numbers: List<Int>)
  | approve
  | query
  | reject
  | grumble
  | correct
  | cancel
  | redate(Date)

// A letter's id is its place in the list of letters.
pub data Letter {
  id: Int,
  hour: Int,
  sender: Party,
  case: Text,
  action: Action,
  date: Date? = none,
  extra: List<Int> = [],   // The numbers that a correction lists.
  reused_id: Int? = none,  // It's sent under this earlier letter's id.
}

pub fn Letter.details(self) -> Text { "letter {@id}" }

type Status = answering | correcting | booked(hour: Int) | moved(hour: Int) | closed

data File {
  donor: Party,
  recipient: Party,
  numbers: List<Int>,
  opened: Int,
  status: Status = :answering,
  due: Int,
  answer_start: Int,  // When the donor's latest clock starts.
  answer_hours: Int,  // What the donor has at that start, or had left when the case was paused.
  date: Date?,
}

pub data Model {
  policy: Policy,
  zone: Zone,
  clock: Int = 0,
  owners: List<Party> = [:red, :red, :red, :red, :red, :green, :blue],  // Of the numbers 1 to 7.
  files: Map<Text, File> = Map(),
  entries: List<Entry> = [],  // What happened in the last run.
  // For each letter whose clock or lead time counts from the end of its run, that end.
  run_ends: Map<Int, Int> = Map(),
}

pub data NoRoom {}

pub fn Model.new(policy: Policy) -> Model { Model { policy, zone: policy.place.zone() } }

// The hour that the office clock shows, or none on a holiday or on any but these days.
fn Model.office_hour(self, hour: Int, days: Days) -> Int? {
  LocalTime { date, time } = @zone.to_local(moment_of(hour))
  if days.has(date) and not @policy.holidays().has(date) { time.hour } else { none }
}

fn Model.is_working_hour(self, hour: Int) -> Bool {
  @policy.shifts.any(
    shift => @office_hour(hour, shift.days) is some(shown)
      and shift.span.from <= shown < shift.span.to
  )
}

pub fn Model.count_down(self, from: Int, working_hours: Int) -> Int {
  var hour = from, left = working_hours
  while left > 0 {
    if @is_working_hour(hour) { left -= 1 }
    hour += 1
  }

  hour
}

fn Model.count_hours(self, from: Int, to: Int) -> Int {
  List.filled_by(to - from, offset => from + offset).count(hour => @is_working_hour(hour))
}

pub fn Model.day_of(self, hour: Int) -> Date { @zone.to_local(moment_of(hour)).date }

pub fn Model.is_too_far(self, date: Date, opened: Int) -> Bool {
  date > (@day_of(opened).plus_days(@policy.max_days_ahead) else panic("it's in the calendar"))
}

fn Model.start_for(self, letter: Letter) -> Int { @run_ends.get(letter.id) else letter.hour }

fn File.is_open(self) -> Bool { @status is :answering | :correcting | :booked(_) }

// Plays up to the messages of the last hour, without its deadlines and windows.
pub fn Model.run(edit self, policy: Policy, letters: [Letter], last_hour: Int) {
  (@policy, @zone) = (policy, policy.place.zone())
  @entries.clear()
  for hour in replace(edit @clock, last_hour)..=last_hour {
    for letter in letters {
      if letter.hour == hour and @follow(letter) is some(reason) {
        @note(letter.case, hour, :refused(letter.sender.text, letter.id, reason))
      }
    }

    if hour == last_hour { break }
    queue = @files.filter_map((case, file) => {
      if file.is_open() { some((file.opened, case)) } else { none }
    })

    if queue.is_empty() and letters.all(letter => letter.hour <= hour) { break }
    for (_, case) in queue.sorted() { @tick(case, hour) }
  }
}

// Returns the reason if the letter is refused.
fn Model.follow(edit self, letter: Letter) -> Text? {
  Letter { hour, sender, case, action, .. } = letter
  if action is :ask(numbers) { return @open(letter, numbers) }

  file = @files.get(case) else return "unknown_case"
  writer = if action is :correct | :cancel | :redate(_) { file.recipient } else { file.donor }
  if sender != writer { return "wrong_sender" }
  match (action, file.status) {
    (:approve, :answering) => @book(case, hour, letter.details())
    (:reject, :answering | :correcting) => @change(case, hour, :closed, :rejected(letter.details()))
    (:grumble, :answering) => return "unknown_reason"
    (:query, :answering) => {
      if hour >= file.answer_start { @files[case].answer_hours = @count_hours(hour, file.due) }
      @files[case].due = @count_down(@start_for(letter), @policy.correction_hours)
      @change(case, hour, :correcting, :paused(@files[case].due, letter.details()))
    }
    (:correct, :correcting) => {
      if @enlarge(case, letter.extra) is some(reason) { return reason }
      @files[case].answer_start = @start_for(letter)
      @files[case].answer_hours = max(file.answer_hours, @policy.review_hours)
      var shown: List<Int>? = none
      if @files[case].numbers != file.numbers {
        @files[case].answer_hours = max(@files[case].answer_hours, @policy.answer_hours)
        shown = @files[case].numbers
      }

      @files[case].due = @count_down(@start_for(letter), @files[case].answer_hours)
      @change(case, hour, :answering, :resumed(@files[case].due, letter.details(), shown))
    }
    (:cancel, _) if file.is_open() => @change(case, hour, :closed, :cancelled(letter.details()))
    (:redate(date), _) if file.is_open() => {
      if @is_too_far(date, file.opened) { return "date_too_far" }
      @files[case].date = date
      @note(case, hour, :date_changed(date, letter.details()))
      if file.status is :booked(present) { @book_again(letter, present, date) }
    }
    else => return "not_awaited"
  }

  none
}

fn Model.open(edit self, letter: Letter, numbers: [Int]) -> Text? {
  if letter.date is some(date) and @is_too_far(date, letter.hour) { return "date_too_far" }
  donor = @owners[numbers[0] - 1]
  if @is_any_busy(numbers) { return "number_busy" }
  if numbers.any(number => @owners[number - 1] != donor) { return "several_donors" }
  if donor == letter.sender { return "already_yours" }
  if not @could_fit(numbers.size) { return "too_many_numbers" }

  (answer_start, answer_hours) = (@start_for(letter), @policy.answer_hours)
  due = @count_down(answer_start, answer_hours)
  @files[letter.case] = File {
    donor,
    recipient: letter.sender,
    numbers,
    opened: letter.hour,
    due,
    answer_start,
    answer_hours,
    date: letter.date,
  }

  @note(letter.case, letter.hour, :opened(donor.text, numbers, due, letter.date, letter.details()))
  none
}

fn Model.is_any_busy(self, numbers: [Int]) -> Bool {
  @files.any((_, file) => file.is_open() and numbers.any(n => file.numbers.has(n)))
}

fn Model.enlarge(edit self, case: Str, listed: [Int]) -> Text? {
  file = @files[case]
  var fresh = List<Int>()
  for number in listed {
    if not file.numbers.has(number) { fresh.push_unique(number) }
  }

  if fresh.is_empty() { return none }
  if fresh.any(number => not (1 <= number <= 7)) { return "unknown_number" }
  if fresh.any(number => @owners[number - 1] != file.donor) { return "several_donors" }
  if not @could_fit(file.numbers.size + fresh.size) { return "too_many_numbers" }
  if @is_any_busy(fresh) { return "number_busy" }
  @files[case].numbers += fresh
  none
}

fn Model.tick(edit self, case: Str, hour: Int) {
  file = @files[case]
  if file.status is :answering | :correcting and file.due == hour {
    is_silent = file.status is :answering
    culprit = if is_silent { file.donor } else { file.recipient }
    @note(case, hour, :missed(culprit.text))
    if is_silent and @policy.silence is :approve {
      @book(case, hour, none)
    } else {
      @change(case, hour, :closed, :lapsed)
    }
  }

  if @files[case].status == :booked(hour) {
    for number in file.numbers { @owners[number - 1] = file.recipient }
    @change(case, hour, :moved(hour), :completed)
  }
}

fn Model.book(edit self, case: Str, hour: Int, details: Text?) {
  window = @find_window(case, hour)
  @change(case, hour, :booked(window), :scheduled(window, details))
}

fn Model.book_again(edit self, letter: Letter, present: Int, date: Date) {
  may_stay = @day_of(present) >= date
  if may_stay and not @could_fit(@files[letter.case].numbers.size) { return }

  // The case's own numbers don't stand in its way.
  @files[letter.case].status = :closed
  window = @find_window(letter.case, @start_for(letter))
  @files[letter.case].status = :booked(present)
  if not may_stay or window < present {
    @change(letter.case, letter.hour, :booked(window), :scheduled(window, none))
  }
}

fn Model.find_window(self, case: Str, hour: Int) -> Int {
  wanted = @files[case].numbers.size
  if not @could_fit(wanted) { fail NoRoom {} }
  var window = @count_down(hour, @policy.lead_hours)
  while @files[case].date is some(date) and @day_of(window) < date { window += 1 }
  while not @has_room(window, wanted) { window += 1 }
  window
}

fn Model.could_fit(self, wanted: Int) -> Bool {
  @policy.held_windows().any(window => wanted <= window.room)
}

pub fn Model.has_room(self, hour: Int, wanted: Int) -> Bool {
  taken = @files.values()
    .filter(file => file.status == :booked(hour) or file.status == :moved(hour))
    .sum(file => file.numbers.size)
  @policy.held_windows().any(
    window => @office_hour(hour, window.days) == window.opening.hour
      and taken + wanted <= window.room
  )
}

fn Model.change(edit self, case: Str, hour: Int, status: Status, news: News) {
  @files[case].status = status
  @note(case, hour, news)
}

fn Model.note(edit self, case: Str, hour: Int, news: News) {
  @entries.push(Entry { case, hour, news })
}
