// A simulated machine with a registry on it, for the tests that run the real command.
import server/scenarios { CommandResult, checkpoint, move_clock, run_command }
import ./helpers { december, example_rules, moment }
import ./lines
import ./main

const example_numbers: Str = embed "../example/numbers.csv"
pub const tuesday: Str = embed "../example/tuesday.jsonl"
pub const wednesday: Str = embed "../example/wednesday.jsonl"

pub const run_tuesday = "run r tuesday --until 2026-12-01T18:00:00+01:00"

pub const overtaken_warning = "portclock: 1 overtaken by later events: see operator/overtaken.csv\n"

// Runs a test's commands on a machine whose registry, r, has the example's rules, and by default
// its numbers. It's the evening of Friday 4 December 2026 there.
pub fn with_registry(numbers: Str = example_numbers, scene: fn()) {
  files = [
    ("r/rules.json", example_rules.bytes),
    ("numbers", numbers.bytes),
    ("tuesday", tuesday.bytes),
    ("wednesday", wednesday.bytes),
  ]
  scenarios.run(main.main, autostart: false, files: files, () => {
    expect run_command("allocate r numbers") == CommandResult {}
    move_clock(december(4, "18:00") - Moment.from_ms(checkpoint().at))
    scene()
  })
}

// The full forms of the numbers that end in these digits.
pub fn ending_in(endings: [Int]) -> List<Text> {
  endings.map(ending => "+493010000{ending.zero_pad(2)}")
}

pub fn rows_for(carrier: Str, endings: [Int]) -> Text {
  ending_in(endings).map(number => "{number},{carrier}\n").join("")
}

pub fn failure(message: Str) -> CommandResult {
  CommandResult { exit_code: 2, stderr: "portclock: {message}\n" }
}

pub fn mistyped_objection(reason: Str = "fraud") -> Text {
  lines.objection("red", "3", moment("2206-12-09T11:00:00+01:00"), "green/b", reason)
}

pub fn from_the_future(batch: Str, line_number: Int, received: Str) -> CommandResult {
  failure("{batch}: line {line_number}: its time of receipt, {received}, is still to come")
}
