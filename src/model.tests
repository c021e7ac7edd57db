// A slow model of the registry, which shares no logic with the real one. It counts its clocks down
// an hour at a time, from midnight on Tuesday 22 December 2026, by the example's rules.
import tzdata
import zone { LocalTime, Zone }
import ./helpers { december }

pub table Party | text: Str {
  blue          | "blue"
  green         | "green"
  red           | "red"
}

pub type Action = ask(numbers: List<Int>) | approve | query | reject | correct | cancel

// A request's case is its own place in the list of letters.
pub data Letter { hour: Int, sender: Party, case: Int, action: Action }

type Status = answering | correcting | booked(hour: Int) | moved(hour: Int) | closed

data File {
  donor: Party,
  recipient: Party,
  numbers: List<Int>,
  opened: Int,
  status: Status = :answering,
  answer_hours: Int = 8,
  correction_hours: Int = 0,
}

pub data Model {
  silence_approves: Bool,
  zone: Zone,
  owners: List<Party> = [:red, :red, :red, :red, :red, :green, :blue],  // Of the numbers 1 to 7.
  files: Map<Int, File> = Map(),
  events: List<(Int, Int, Text)> = [],  // The case, the hour and what happened.
}

pub fn Model.new(silence_approves: Bool) -> Model {
  Model { silence_approves, zone: tzdata.load("Europe/Berlin") else panic("that's a zone") }
}

const start = december(22, "00:00")

pub fn moment_of(hour: Int) -> Moment { start + 1h * hour }

// The hour that the office clock shows, or none at a weekend or on a holiday.
fn Model.office_hour(self, hour: Int) -> Int? {
  LocalTime { date, time } = @zone.to_local(moment_of(hour))
  is_holiday = (date.year, date.month, date.day) is (2026, 12, 25) | (2027, 1, 1)
  if date.weekday() > 5 or is_holiday { none } else { time.hour }
}

fn Model.is_working_hour(self, hour: Int) -> Bool { @office_hour(hour) is some(9..=16) }

fn File.is_open(self) -> Bool { @status is :answering | :correcting | :booked(_) }

// Plays up to the messages of the last hour, without its deadlines and windows.
pub fn Model.play(edit self, letters: [Letter], last_hour: Int) {
  for hour in 0..=last_hour {
    for letter in letters {
      if letter.hour == hour and not @accepts(letter) {
        @events.push((letter.case, hour, "refused"))
      }
    }

    if hour == last_hour { break }
    queue = @files.map((case, file) => (file.opened, "{file.recipient.text}/{case}", case))
    for (_, _, case) in queue.sorted() { @tick(case, hour) }
  }
}

fn Model.accepts(edit self, letter: Letter) -> Bool {
  Letter { hour, sender, case, action } = letter
  if action is :ask(numbers) {
    donor = @owners[numbers[0] - 1]
    is_busy = @files.any((_, file) => file.is_open() and numbers.any(n => file.numbers.has(n)))
    if is_busy or donor == sender or numbers.size > 3 { return false }
    if numbers.any(number => @owners[number - 1] != donor) { return false }
    @files[case] = File { donor, recipient: sender, numbers, opened: hour }
    @events.push((case, hour, "opened"))
    return true
  }

  file = @files.get(case) else return false
  may_answer = sender == file.donor and file.status is :answering
  match action {
    :approve if may_answer => @book(case, hour)
    :reject if may_answer => @change(case, hour, :closed, "rejected")
    :query if may_answer => {
      @files[case].correction_hours = 16
      @change(case, hour, :correcting, "paused")
    }
    :correct if sender == file.recipient and file.status is :correcting => {
      @files[case].answer_hours = max(file.answer_hours, 1)
      @change(case, hour, :answering, "resumed")
    }
    :cancel if sender == file.recipient and file.is_open() =>
      @change(case, hour, :closed, "cancelled")
    else => return false
  }

  true
}

fn Model.tick(edit self, case: Int, hour: Int) {
  file = @files[case]
  is_silent = file.status is :answering and file.answer_hours == 0
  if is_silent or (file.status is :correcting and file.correction_hours == 0) {
    culprit = if is_silent { file.donor } else { file.recipient }
    @events.push((case, hour, "missed by {culprit.text}"))
    if is_silent and @silence_approves {
      @book(case, hour)
    } else {
      @change(case, hour, :closed, "lapsed")
    }
  } else if file.status == :booked(hour) {
    for number in file.numbers { @owners[number - 1] = file.recipient }
    @change(case, hour, :moved(hour), "completed")
  } else if @is_working_hour(hour) {
    if file.status is :answering { @files[case].answer_hours -= 1 }
    if file.status is :correcting { @files[case].correction_hours -= 1 }
  }
}

fn Model.book(edit self, case: Int, hour: Int) {
  var window = hour, worked = 0
  while worked < 2 or not @has_room(window, @files[case].numbers.size) {
    if @is_working_hour(window) { worked += 1 }
    window += 1
  }

  @change(case, hour, :booked(window), "scheduled for {window}")
}

fn Model.has_room(self, hour: Int, wanted: Int) -> Bool {
  if @office_hour(hour) != 20 { return false }
  taken =
    @files.values().filter(file => file.status == :booked(hour)).sum(file => file.numbers.size)
  taken + wanted <= 3
}

fn Model.change(edit self, case: Int, hour: Int, status: Status, event: Str) {
  @files[case].status = status
  @events.push((case, hour, event))
}
