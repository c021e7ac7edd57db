// A slow model of the registry, which shares no logic with the real one. It reads the wall clock
// an hour at a time, from midnight on Tuesday 22 December 2026.
import tzdata
import zone { LocalTime, Zone }
import ./helpers { december }
import ./policies { Days, Policy }

pub table Party | text: Str {
  blue          | "blue"
  green         | "green"
  red           | "red"
}

pub type Action = ask(numbers: List<Int>) | approve | query | reject | correct | cancel

// A request's case is its own place in the list of letters.
pub data Letter { hour: Int, sender: Party, case: Int, action: Action }

type Status = answering | correcting | booked(hour: Int) | moved(hour: Int) | closed

data File {
  donor: Party,
  recipient: Party,
  numbers: List<Int>,
  opened: Int,
  status: Status = :answering,
  due: Int,
  answer_hours: Int = 0,  // What the donor had left when the case was paused.
}

pub data Model {
  policy: Policy,
  zone: Zone,
  clock: Int = 0,
  owners: List<Party> = [:red, :red, :red, :red, :red, :green, :blue],  // Of the numbers 1 to 7.
  files: Map<Int, File> = Map(),
  events: List<(Int, Int, Text)> = [],  // The case, the hour and what happened.
}

pub data NoRoom {}

pub fn Model.new(policy: Policy) -> Model {
  Model { policy, zone: tzdata.load("Europe/Berlin") else panic("that's a zone") }
}

const start = december(22, "00:00")

pub fn moment_of(hour: Int) -> Moment { start + 1h * hour }

// The hour that the office clock shows, or none on a holiday or on any but these days.
fn Model.office_hour(self, hour: Int, days: Days) -> Int? {
  LocalTime { date, time } = @zone.to_local(moment_of(hour))
  if days.has(date) and not @policy.holidays().has(date) { time.hour } else { none }
}

fn Model.is_working_hour(self, hour: Int) -> Bool {
  @policy.shifts.any(
    shift => @office_hour(hour, shift.days) is some(shown)
      and shift.span.from <= shown < shift.span.to
  )
}

fn Model.count_down(self, from: Int, working_hours: Int) -> Int {
  var hour = from, left = working_hours
  while left > 0 {
    if @is_working_hour(hour) { left -= 1 }
    hour += 1
  }

  hour
}

fn File.is_open(self) -> Bool { @status is :answering | :correcting | :booked(_) }

// Plays up to the messages of the last hour, without its deadlines and windows.
pub fn Model.run(edit self, policy: Policy, letters: [Letter], last_hour: Int) {
  @policy = policy
  for hour in replace(edit @clock, last_hour)..=last_hour {
    for letter in letters {
      if letter.hour == hour and not @accepts(letter) {
        @events.push((letter.case, hour, "refused"))
      }
    }

    if hour == last_hour { break }
    queue = @files.filter_map((case, file) => {
      if file.is_open() { some((file.opened, "{file.recipient.text}/{case}", case)) } else { none }
    })

    if queue.is_empty() and letters.all(letter => letter.hour <= hour) { break }
    for (_, _, case) in queue.sorted() { @tick(case, hour) }
  }
}

fn Model.accepts(edit self, letter: Letter) -> Bool {
  Letter { hour, sender, case, action } = letter
  if action is :ask(numbers) {
    donor = @owners[numbers[0] - 1]
    is_busy = @files.any((_, file) => file.is_open() and numbers.any(n => file.numbers.has(n)))
    if is_busy or donor == sender or not @could_fit(numbers.size) { return false }
    if numbers.any(number => @owners[number - 1] != donor) { return false }
    due = @count_down(hour, @policy.answer_hours)
    @files[case] = File { donor, recipient: sender, numbers, opened: hour, due }
    @events.push((case, hour, "opened"))
    return true
  }

  file = @files.get(case) else return false
  may_answer = sender == file.donor and file.status is :answering
  match action {
    :approve if may_answer => @book(case, hour)
    :reject if may_answer => @change(case, hour, :closed, "rejected")
    :query if may_answer => {
      var hours_left = 0
      for later in hour..file.due {
        if @is_working_hour(later) { hours_left += 1 }
      }

      @files[case].answer_hours = hours_left
      @files[case].due = @count_down(hour, @policy.correction_hours)
      @change(case, hour, :correcting, "paused")
    }
    :correct if sender == file.recipient and file.status is :correcting => {
      @files[case].due = @count_down(hour, max(file.answer_hours, @policy.review_hours))
      @change(case, hour, :answering, "resumed")
    }
    :cancel if sender == file.recipient and file.is_open() =>
      @change(case, hour, :closed, "cancelled")
    else => return false
  }

  true
}

fn Model.tick(edit self, case: Int, hour: Int) {
  file = @files[case]
  if file.status is :answering | :correcting and file.due == hour {
    is_silent = file.status is :answering
    culprit = if is_silent { file.donor } else { file.recipient }
    @events.push((case, hour, "missed by {culprit.text}"))
    if is_silent and @policy.silence is :approve {
      @book(case, hour)
    } else {
      @change(case, hour, :closed, "lapsed")
    }
  }

  if @files[case].status == :booked(hour) {
    for number in file.numbers { @owners[number - 1] = file.recipient }
    @change(case, hour, :moved(hour), "completed")
  }
}

fn Model.book(edit self, case: Int, hour: Int) {
  wanted = @files[case].numbers.size
  if not @could_fit(wanted) { fail NoRoom {} }
  var window = @count_down(hour, @policy.lead_hours)
  while not @has_room(window, wanted) { window += 1 }
  @change(case, hour, :booked(window), "scheduled for {window}")
}

fn Model.could_fit(self, wanted: Int) -> Bool {
  @policy.held_windows().any(window => wanted <= window.room)
}

pub fn Model.has_room(self, hour: Int, wanted: Int) -> Bool {
  taken = @files.values()
    .filter(file => file.status == :booked(hour) or file.status == :moved(hour))
    .sum(file => file.numbers.size)
  @policy.held_windows().any(
    window => @office_hour(hour, window.days) == window.opening.hour
      and taken + wanted <= window.room
  )
}

fn Model.change(edit self, case: Int, hour: Int, status: Status, event: Str) {
  @files[case].status = status
  @events.push((case, hour, event))
}
