// portclock advances requests to move phone numbers between carriers.
import cli
import io
import system
import ./allocations
import ./messages { InvalidLine }
import ./names { parse_number }
import ./rules { InvalidRules, Rules }
import ./store { StateError }

// Advances requests to move phone numbers between carriers. A REGISTRY is a folder with a
// rules.json in it.
type Command =
  | check(rules: cli.File)                           // say whether a file of rules is valid
  | allocate(registry: cli.File, numbers: cli.File)  // give numbers their first carriers
  | lookup(registry: cli.File, number: Text)         // print a number's carrier, and any open case

Command is cli.Cli

// Something that the operator has to put right.
data Problem { message: Text }

fn read_rules(folder: Path) -> Rules { rules.parse(io.read_text("{folder}/rules.json")) }

fn problem_in(file: Path, line: InvalidLine) -> Problem {
  Problem { message: "{file}: line {line.line_number}: {line.reason}" }
}

fn allocate(folder: Path, file: Path) {
  in_force = read_rules(folder)
  text = io.read_text(file)
  store.update(folder, may_create: true, (edit state) => {
    allocations.import_all(edit state.registry.register, in_force, text) catch e {
      fail problem_in(file, e)
    }
  })
}

fn look_up(folder: Path, text: Str) {
  number = parse_number(text) else fail Problem { message: "write a number as in +49301234567" }
  state = store.load(folder)
  register = state.registry.register
  carrier = register.carriers.get(number) else fail Problem { message: "{text} isn't allocated" }
  Console.print(carrier)

  name = register.latest_cases.get(number) else return
  match register.case(name).stage {
    :waiting(wait) => {
      owed = if wait.owed is :answer { "an answer" } else { "a correction" }
      Console.print("{name} awaits {owed} by {wait.due}")
    }
    :scheduled(window) => Console.print("{name} is scheduled for {window}")
    :completed(_) | :ended(_) => {}
  }
}

fn perform(command: Command) {
  match command {
    :check(file) => _ = rules.parse(io.read_text(file.path()))
    :allocate(folder, file) => allocate(folder.path(), file.path())
    :lookup(folder, number) => look_up(folder.path(), number)
  }
}

fn main() -> u8 {
  command = cli.read<Command>("portclock") catch e { return cli.report(e) }
  perform(command) catch e {
    message = match e {
      Problem(problem) => problem.message
      InvalidRules(invalid) => "the rules are invalid: {invalid.reason}"
      StateError(error) => "{error.message}"
      io.Error(reason) => "{reason}"
    }

    return io.report(2, "portclock: {system.unquoted_line(message)}")
  }

  0
}
