// A registry that tests can run without the command. It's saved and read back between its runs.
import bytes
import ./engine
import ./helpers { example_rules, sample_register }
import ./messages { Message }
import ./notices { Event, Notice }
import ./outputs { File, Listing }
import ./registry { Registry }
import ./rules { Rules }
import ./store { State }

pub data Desk {
  rules: Rules,
  registry: Registry = Registry { register: sample_register() },
  notice_counts: Map<Text, Int> = Map(),
  listings: Map<Moment, Listing> = Map(),
  notices: List<Notice> = [],       // Those of every run so far.
  folder: Map<Text, Text> = Map(),  // Each file as it was last written.
  latest_files: List<File> = [],    // Those that the latest run wrote.
}

pub fn Desk.new(rules_text: Str = example_rules) -> Desk { Desk { rules: rules.parse(rules_text) } }

// Returns a line for each of Blue's notices, and for anyone's refusals. If it fails, it changes
// nothing.
pub fn Desk.run(edit self, until: Moment, batch: [Message] = []) -> List<Text> {
  saved =
    bytes.encode(State { registry: @registry, notice_counts: @notice_counts, listings: @listings })
  var state = bytes.try_decode<State>(saved) else panic("it reads back")
  expect state.registry.register.latest_cases == @registry.register.latest_cases
  for message in batch { state.registry.receive(message) }

  // Every batch so far is given again, which should change nothing.
  for message, _ in @registry.messages { state.registry.receive(message) }

  outcome = engine.advance(@rules, state.registry, until)
  @latest_files = outputs.files_for(@rules, outcome, edit state.notice_counts, edit state.listings)
  for file in @latest_files { @folder[file.path] = file.text }
  (@registry, @notice_counts, @listings) = (outcome.registry, state.notice_counts, state.listings)
  @notices += outcome.notices
  outcome.notices
    .filter(notice => notice.to == "blue" or notice.event is :refused(_))
    .map(notice => "{notice.case} {@describe(notice.event)}")
}

// The lines of a file that the latest run has to have written.
pub fn Desk.written(self, path: Str) -> List<Text> {
  file = @latest_files.last_where(each => each.path == path) else panic("the run didn't write that")
  file.text.lines().map(line => "{line}")
}

// Those of the numbers 1 to 3.
pub fn Desk.carriers(self) -> List<Text> {
  [1, 2, 3].map(number => @registry.register.carriers[number])
}

fn Desk.day_and_time(self, at: Moment) -> Text { @rules.calendar.format(at)[8..16] }

fn Desk.describe(self, event: Event) -> Text {
  match event {
    :opened(opened) => "opened, due {@day_and_time(opened.due)}"
    :paused(deadline) => "paused, due {@day_and_time(deadline.due)}"
    :resumed(deadline) => "resumed, due {@day_and_time(deadline.due)}"
      + (deadline.numbers.map(numbers => ", for " + numbers.join(" ")) else "")
    :date_changed(change) => "not before {change.not_before}"
    :approved(_) => "approved"
    :scheduled(transfer) => "scheduled for {@day_and_time(transfer.window)}"
    :completed(_) => "completed"
    :rejected(_) => "rejected"
    :cancelled(_) => "cancelled"
    :lapsed => "lapsed"
    :deadline_missed(miss) => "missed by {miss.carrier}"
    :miss_withdrawn(miss) => "not missed by {miss.carrier}"
    :refused(refused) => "refused: {refused.reason.name}"
  }
}
