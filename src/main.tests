// These tests run the real main on a simulated machine.
import server/scenarios { CommandResult, read_file, run_command, write_file }
import ./helpers { example_rules }

const example_numbers: Str = embed "../example/numbers.csv"

// Runs a test's commands on a machine whose registry, r, has the example's rules and numbers.
fn with_registry(scene: fn()) {
  files = [("r/rules.json", example_rules.bytes), ("numbers", example_numbers.bytes)]
  scenarios.run(main, autostart: false, files: files, () => {
    expect run_command("allocate r numbers") == CommandResult {}
    scene()
  })
}

fn failure(message: Str) -> CommandResult {
  CommandResult { exit_code: 2, stderr: "portclock: {message}\n" }
}

test "check reads a file of rules" with scenarios {
  scenarios.run(main, autostart: false, files: [("good", example_rules), ("bad", "[]")], () => {
    expect run_command("check good") == CommandResult {}
    expect run_command("check bad").exit_code == 2
  })
}

test "allocated numbers are remembered" with scenarios {
  with_registry(() => {
    expect run_command("allocate r numbers") == CommandResult {}
    expect run_command("lookup r +49301000005") == CommandResult { stdout: "green\n" }
  })
}

test "one wrong row keeps all of a file's numbers out" with scenarios {
  (row, reason) = each(
    ("+49301000001,blue", "+49301000001 has another carrier already"),
    ("+2,pink", "the rules have no carrier called pink"),
    ("030,red", "030 isn't a number in the international form"),
    ("+2", "expected a number and a carrier"),
    (`+2,"red`, "a quote isn't closed"),
  )
  with_registry(() => {
    write_file("more", "+1,red\n{row}\n")
    expect run_command("allocate r more") == failure("more: line 2: {reason}")
    expect run_command("lookup r +1") == failure("+1 isn't allocated")
  })
}

test "a damaged state is left as it is" with scenarios {
  with_registry(() => {
    write_file("r/state", "nonsense")
    expect run_command("allocate r numbers") == failure(StateError.damaged.message)
    expect read_file("r/state") == "nonsense"
  })
}
