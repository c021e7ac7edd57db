// What a registry's folder should hold, written out by hand from a plain list of what happened.
import time { Date }
import zone { Zone }
import ./helpers { moment_of }
import ./policies { Place }

pub type News =
  | opened(donor: Text, numbers: List<Int>, due: Int, date: Date?, details: Text)
  | paused(due: Int, details: Text)
  | resumed(due: Int, details: Text, numbers: List<Int>?)
  | date_changed(date: Date, details: Text)
  | approved(details: Text)
  | scheduled(window: Int, details: Text?)
  | completed
  | rejected(details: Text)
  | cancelled(details: Text)
  | lapsed
  | missed(carrier: Text)
  | withdrawn(carrier: Text, due: Int)
  | refused(sender: Text, id: Int, reason: Text)

pub data Entry { case: Text, hour: Int, news: News }

data Sheet {
  donor: Text,
  recipient: Text,
  numbers: List<Int>,
  booking: (Int, Text)? = none,  // The window and the status.
  miss: (Text, Int)? = none,     // The carrier and the deadline.
}

const carriers: List<Text> = ["blue", "green", "red"]

pub type Paperwork {
  zone: Zone,
  sheets: Map<Text, Sheet> = Map(),
  sent: Map<Text, Int> = Map(),
  days: Set<Text> = Set(),            // Those that have had a run or a booking.
  announced: Map<Int, Text> = Map(),  // Each window's local time when it was first booked.
  overtaken: List<(Int, Text)> = [],
  pub readonly folder: Map<Text, Text> = Map(),
}

pub fn Paperwork.new() -> Paperwork { Paperwork { zone: Place.berlin.zone() } }

pub fn Paperwork.add_run(edit self, place: Place, entries: [Entry], last_hour: Int) {
  @zone = place.zone()
  sent_before = @sent
  for entry in entries {
    @record(entry)
    (kind, fields) = @wording(entry)
    for to in @audience(entry) {
      @sent.increment(to)
      path = "notices/{to}/{((sent_before.get(to) else 0) + 1).zero_pad(9)}.jsonl"
      line = "\{'type':'{kind}','sequence':{@sent[to]},'at':'{moment_of(entry.hour)}',"
        + "'case':'{entry.case}'{fields}}\n"
      @folder.get_or_insert(path, "").add(line.replace("'", `"`))
    }
  }

  @days.add(day_of(@local(last_hour)))
  for day in @days.keys() { @list_transfers(day) }
  for carrier in carriers { @list_misses(carrier) }
  overtaken = @overtaken.map(((hour, rest)) => "{@local(hour)},{rest}")
  @folder["operator/overtaken.csv"] = listing("received,case,message", overtaken)
}

fn Paperwork.record(edit self, entry: Entry) {
  Entry { case, hour, news } = entry
  if news is :resumed(_, _, some(numbers)) { @sheets[case].numbers = numbers }
  match news {
    :opened(donor, numbers, ..) => @sheets[case] = Sheet {
      donor,
      recipient: case.cut('/').0,
      numbers,
    }
    :date_changed(..) | :approved(_) => {}
    :scheduled(window, _) => {
      @sheets[case].booking = (window, "scheduled")
      if not @announced.has(window) { @announced[window] = @local(window) }
      @days.add(day_of(@announced[window]))
    }
    :completed => @sheets[case].booking = (hour, "completed")
    :paused(..) | :resumed(..) | :rejected(_) | :cancelled(_) | :lapsed =>
      @sheets[case].booking = none
    :missed(carrier) => @sheets[case].miss = (carrier, hour)
    :withdrawn(..) => @sheets[case].miss = none
    :refused(sender, id, reason) => if reason == "overtaken" {
      @overtaken.push((hour, "{case},{sender}/{id}"))
    }
  }
}

fn Paperwork.audience(self, entry: Entry) -> List<Text> {
  if entry.news is :refused(sender, _, _) { return [sender] }
  [@sheets[entry.case].donor, @sheets[entry.case].recipient]
}

// A notice's type, and the fields that follow its case, with ' for each quote.
fn Paperwork.wording(self, entry: Entry) -> (Text, Text) {
  numbers = (@sheets.get(entry.case)?.numbers else []).map(number => "'+{number}'").join(",")
  now = moment_of(entry.hour)
  match entry.news {
    :opened(donor, _, due, date, details) => (
      "opened",
      ",'donor':'{donor}','recipient':'{@sheets[entry.case].recipient}','numbers':[{numbers}]"
        + ",'due':'{moment_of(due)}'"
        + (date.map(day => ",'not_before':'{day}'") else "")
        + ",'details':'{details}'",
    )
    :paused(due, details) =>
      ("paused", ",'due':'{moment_of(due)}','reason':'wrong_account','details':'{details}'")
    :resumed(due, details, enlarged) => (
      "resumed",
      ",'due':'{moment_of(due)}','details':'{details}'"
        + if enlarged is none { "" } else { ",'numbers':[{numbers}]" },
    )
    :date_changed(date, details) => ("date_changed", ",'not_before':'{date}','details':'{details}'")
    :approved(details) => ("approved", ",'details':'{details}'")
    :scheduled(window, details) => (
      "scheduled",
      ",'window':'{moment_of(window)}','numbers':[{numbers}]"
        + (details.map(text => ",'details':'{text}'") else ""),
    )
    :completed => ("completed", ",'window':'{now}','numbers':[{numbers}]")
    :rejected(details) => ("rejected", ",'reason':'fraud','details':'{details}'")
    :cancelled(details) => ("cancelled", ",'details':'{details}'")
    :lapsed => ("lapsed", "")
    :missed(carrier) => ("deadline_missed", ",'carrier':'{carrier}','due':'{now}'")
    :withdrawn(carrier, due) =>
      ("miss_withdrawn", ",'carrier':'{carrier}','due':'{moment_of(due)}'")
    :refused(_, id, reason) => ("refused", ",'id':'{id}','reason':'{reason}'")
  }
}

fn Paperwork.list_transfers(edit self, day: Str) {
  var rows = List<Text>()
  for case, sheet in @sheets {
    (window, status) = sheet.booking else continue
    if day_of(@announced[window]) != day { continue }
    for number in sheet.numbers {
      rows.push("{@announced[window]},{case},+{number},{sheet.donor},{sheet.recipient},{status}")
    }
  }

  @folder["transfers/{day}.csv"] = listing("window,case,number,donor,recipient,status", rows)
}

fn Paperwork.list_misses(edit self, carrier: Str) {
  var rows = List<Text>()
  for case, sheet in @sheets {
    (culprit, due) = sheet.miss else continue
    owed = if culprit == sheet.donor { "answer" } else { "correction" }
    if culprit == carrier { rows.push("{@local(due)},{case},{owed}") }
  }

  @folder["missed/{carrier}.csv"] = listing("due,case,owed", rows)
}

fn Paperwork.local(self, hour: Int) -> Text { @zone.format("%FT%H:00:00%:z", moment_of(hour)) }

fn day_of(local: Str) -> Text { local[..10] }

fn listing(header: Str, rows: [Text]) -> Text {
  "{header}\n" + rows.sorted().map(row => "{row}\n").join("")
}
