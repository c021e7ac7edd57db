// portclock advances requests to move phone numbers between carriers.
import cli
import io
import printf
import system
import ./allocations
import ./calendar { OutOfCalendar }
import ./engine
import ./messages { InvalidLine }
import ./names { parse_number }
import ./outputs
import ./register { Register }
import ./registry { Registry }
import ./roster { Unlisted }
import ./rules { InvalidRules, Rules }
import ./store { State, StateError }
import ./windows { NoWindow }

// Advances requests to move phone numbers between carriers. A REGISTRY is a folder with a
// rules.json in it.
type Command =
  // say whether a file of rules is valid
  | check(rules: cli.File)
  // give numbers their first carriers
  | allocate(registry: cli.File, numbers: cli.File)
  // apply messages and advance the clocks
  | run(registry: cli.File, batches: List<cli.File>, RunOptions)
  // print a number's carrier, and any open case
  | lookup(registry: cli.File, number: Text)

data RunOptions {
  until: Moment?,  // advance to this time, and not to the present
}

Command is cli.Cli
RunOptions is cli.Cli { until as "--until TIME" }

// No other command can add, book or move a number, so the engine's claims cover the whole program.
claim never uses Register.add_numbers except [engine.advance]
claim never uses Register.schedule except [engine.advance]
claim never uses Register.rebook except [engine.advance]
claim never uses Register.complete except [engine.advance]

// No new message is put off to a distant time, while silence decides its case.
claim before Registry.receive(registry, message) {
  registry.messages.has(message) or (last Clock.now returned now and message.received - now <= 5m)
}

// Something that the operator has to put right.
data Problem { message: Text }

fn read_rules(folder: Path) -> Rules { rules.parse(io.read_text("{folder}/rules.json")) }

fn problem_in(file: Path, line: InvalidLine) -> Problem {
  Problem { message: "{file}: line {line.line_number}: {line.reason}" }
}

fn allocate(folder: Path, file: Path) {
  in_force = read_rules(folder)
  text = io.read_text(file)
  store.update(
    folder,
    may_create: true,
    change: (edit state) => {
      allocations.import_all(edit state.registry.register, in_force, text) catch e {
        fail problem_in(file, e)
      }
    },
    report: (edit _state) => {},
  )
}

// The clock that stamps the messages may be a little ahead of this machine's.
const max_clock_skew = 5m

fn receive_batch(edit registry: Registry, in_force: Rules, file: Path, now: Moment) {
  text = io.read_text(file)
  batch = messages.parse_batch(text) catch e { fail problem_in(file, e) }
  for (line_number, message) in batch {
    if message.received - now > max_clock_skew and not registry.messages.has(message) {
      reason = "its time of receipt, {message.received}, is still to come"
      fail problem_in(file, InvalidLine { line_number, reason })
    }

    // There's nowhere to send a stranger's refusal.
    if not in_force.carriers.has(message.sender) and not registry.messages.has(message) {
      fail Problem { message: "{file}: the rules have no carrier called {message.sender}" }
    }

    registry.receive(message)
  }
}

fn end_of_run(clock: Moment, asked_for: Moment?, now: Moment) -> Moment {
  claim if succeeds { clock <= result <= now }

  until = asked_for else now
  if until > now { fail Problem { message: "{until} is still to come" } }
  if until < clock {
    fail Problem { message: "the registry has already run until {clock}" }
  }

  until
}

fn advance(edit state: State, in_force: Rules, batches: [cli.File], options: RunOptions) {
  now = Clock.now()
  until = end_of_run(state.registry.clock, options.until, now)
  for batch in batches {
    receive_batch(edit state.registry, in_force, batch.path(), now)
  }

  outcome = engine.advance(in_force, replace(edit state.registry, Registry {}), until)
  state.unreported += outcome.notices.count(
    notice => notice.event is :refused(refused) and refused.reason is :overtaken
  )
  state.outbox += outputs.files_for(
    in_force,
    outcome,
    edit state.notice_counts,
    edit state.listings,
  )
  state.registry = outcome.registry
}

// Returns the exit code. The count includes any that a failed run didn't get to report.
fn report_overtaken(edit state: State) -> u8 {
  count = replace(edit state.unreported, 0)
  if count == 0 { return 0 }
  io.report(1, "portclock: {count} overtaken by later events: see operator/overtaken.csv")
}

fn run(folder: Path, batches: [cli.File], options: RunOptions) -> u8 {
  in_force = read_rules(folder)
  var exit_code: u8 = 0
  store.update(
    folder,
    may_create: false,
    change: (edit state) => advance(edit state, in_force, batches, options),
    report: (edit state) => exit_code = report_overtaken(edit state),
  )

  exit_code
}

fn look_up(folder: Path, text: Str) {
  number = parse_number(text) else fail Problem { message: "write a number as in +49301234567" }
  state = store.load(folder)
  register = state.registry.register
  carrier = register.carriers.get(number) else fail Problem { message: "{text} isn't allocated" }
  Console.print(carrier)

  name = register.latest_cases.get(number) else return
  shown = printf.replace_control_chars(name)  // The recipient chose this name.
  case = register.case(name)
  match case.stage {
    :waiting(wait) => {
      owed = if wait.owed is :answer { "an answer" } else { "a correction" }
      Console.print("{shown} awaits {owed} by {wait.due}")
    }
    :scheduled(window) => Console.print("{shown} is scheduled for {window}")
    :completed(_) | :ended(_) => return
  }

  if case.not_before is some(date) { Console.print("not before {date}") }
}

fn perform(command: Command) -> u8 {
  match command {
    :check(file) => _ = rules.parse(io.read_text(file.path()))
    :allocate(folder, file) => allocate(folder.path(), file.path())
    :run(folder, batches, options) => return run(folder.path(), batches, options)
    :lookup(folder, number) => look_up(folder.path(), number)
  }

  0
}

fn main() -> u8 {
  command = cli.read<Command>("portclock") catch e { return cli.report(e) }
  perform(command) catch e {
    message = match e {
      Problem(problem) => problem.message
      InvalidRules(invalid) => "the rules are invalid: {invalid.reason}"
      StateError(error) => "{error.message}"
      Unlisted(omitted) =>
        "the rules omit {omitted.carrier}, which has or would get a number or an open case"
      NoWindow(needed) =>
        "a case needs a window for {needed.number_count} numbers, and the rules no longer have one"
      OutOfCalendar(_) => "a deadline or a window would fall after the year 9999"
      io.Error(reason) => "{reason}"
    }

    io.report(2, "portclock: {system.unquoted_line(message)}")
  }
}
