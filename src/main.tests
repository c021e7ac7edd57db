// These tests run the real main on a simulated machine.
import server/scenarios { CommandResult, run_command }
import ./helpers { example_rules }

test "check reads a file of rules" with scenarios {
  scenarios.run(main, autostart: false, files: [("good", example_rules), ("bad", "[]")], () => {
    expect run_command("check good") == CommandResult {}
    expect run_command("check bad").exit_code == 2
  })
}
