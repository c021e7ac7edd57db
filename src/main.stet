// portclock advances requests to move phone numbers between carriers.
import cli
import io
import system
import ./rules { InvalidRules }

// Advances requests to move phone numbers between carriers.
type Command =
  | check(rules: cli.File)  // say whether a file of rules is valid

Command is cli.Cli

fn perform(command: Command) {
  match command {
    :check(file) => _ = rules.parse(io.read_text(file.path()))
  }
}

fn main() -> u8 {
  command = cli.read<Command>("portclock") catch e { return cli.report(e) }
  perform(command) catch e {
    message = match e {
      InvalidRules(invalid) => "the rules are invalid: {invalid.reason}"
      io.Error(reason) => "{reason}"
    }

    return io.report(2, "portclock: {system.unquoted_line(message)}")
  }

  0
}
