// The files that a run writes for the carriers and the operator.
import csv
import format { Flat }
import json { Json }
import time { Date }
import ./engine { Outcome }
import ./messages { full_id }
import ./notices { Event, Miss, Notice }
import ./register { Register }
import ./registry { Registry }
import ./rules { Rules }

// The path is below the registry's folder.
pub data File { path: Text, text: Text }

// A window's day and local time when it was first listed. A new time zone doesn't change them, so
// the window's transfers are only ever on that day's list.
pub data Listing { day: Date, local_time: Text }

// `notice_counts` says how many notices each carrier has had so far.
pub fn files_for(
  rules: Rules,
  outcome: Outcome,
  edit notice_counts: Map<Text, Int>,
  edit listings: Map<Moment, Listing>,
) -> List<File> {
  registry = outcome.registry
  for window, _ in registry.register.loads {
    if listings.has(window) { continue }
    listings[window] = Listing {
      day: rules.calendar.date_of(window),
      local_time: rules.calendar.format(window),
    }
  }

  var days = Set.of([rules.calendar.date_of(registry.clock)])
  for window in outcome.changed_windows { days.add(listings[window].day) }

  notice_files(outcome.notices, edit notice_counts)
    + transfer_files(registry.register, listings, days)
    + miss_files(rules, registry, outcome.notices)
    + [overtaken_file(rules, registry)]
}

data NoticeLine { sequence: Int, at: Moment, case: Text, event: Flat<Event> }
NoticeLine is Json

// Each carrier gets a new file, which is named after the first notice in it.
fn notice_files(notices: [Notice], edit counts: Map<Text, Int>) -> List<File> {
  var files = Map<Text, File>()
  for Notice { to, at, case, event } in notices {
    counts.increment(to)
    sequence = counts[to]
    edit file = files.get_or_insert_by(to, () => File {
      path: "notices/{to}/{sequence.zero_pad(9)}.jsonl",
      text: "",
    })

    file.text += json.encode(NoticeLine { sequence, at, case, event: Flat(event) }) + "\n"
  }

  files.values()
}

type Row = List<Text>

fn csv_file(path: Str, header: [Text], rows: [Row]) -> File {
  var writer = csv.Writer.for_programs(',', line_ending: :lf)
  writer.write_row(header)
  for row in rows.sorted() { writer.write_row(row) }
  File { path, text: writer.take_text() }
}

fn transfer_files(
  register: Register,
  listings: Map<Moment, Listing>,
  days: Set<Date>,
) -> List<File> {
  var by_day = Map.of(days.keys(), day => (day, List<Row>()))
  for name, case in register.cases {
    window = case.stage.window() else continue
    Listing { day, local_time } = listings[window]
    edit rows = by_day.get(day) else continue
    status = if case.stage is :completed(_) { "completed" } else { "scheduled" }
    for number in case.number_texts() {
      rows.push([local_time, name, number, case.donor, case.recipient, status])
    }
  }

  header: Row = ["window", "case", "number", "donor", "recipient", "status"]
  by_day.map((day, rows) => csv_file("transfers/{day}.csv", header, rows))
}

fn miss_files(rules: Rules, registry: Registry, notices: [Notice]) -> List<File> {
  var by_carrier = Map.of(rules.carriers.keys(), carrier => (carrier, List<Row>()))

  // A carrier that the rules have dropped still has a list, which may just have lost its last row.
  for notice in notices {
    if notice.event is :miss_withdrawn(miss) { by_carrier[miss.carrier] = [] }
  }

  for name, wait in registry.misses {
    miss = Miss.of(registry.register.case(name), wait)
    owed = if wait.owed is :answer { "answer" } else { "correction" }
    by_carrier.get_or_insert(miss.carrier, []).push([rules.calendar.format(miss.due), name, owed])
  }

  by_carrier.map((carrier, rows) => csv_file("missed/{carrier}.csv", ["due", "case", "owed"], rows))
}

fn overtaken_file(rules: Rules, registry: Registry) -> File {
  var rows = List<Row>()
  for message, verdict in registry.messages {
    if verdict != :refused(:overtaken) { continue }
    rows.push([
      rules.calendar.format(message.received),
      message.case,
      full_id(message.sender, message.id),
    ])
  }

  csv_file("operator/overtaken.csv", ["received", "case", "message"], rows)
}
