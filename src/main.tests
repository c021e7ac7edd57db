// These tests run the real main on a simulated machine.
import server/scenarios {
  CommandResult, move_clock, read_file, remove_file, run_command, write_file,
}
import ./helpers { december, example_rules, rules_with }
import ./lines
import ./machine {
  ending_in, failure, from_the_future, mistyped_objection, overtaken_warning, run_tuesday, tuesday,
  wednesday, with_registry,
}

// Checking rules and allocating numbers

test "check reads a file of rules" with scenarios {
  scenarios.run(main, autostart: false, files: [("good", example_rules), ("bad", "[]")], () => {
    expect run_command("check good") == CommandResult {}
    expect run_command("check bad").exit_code == 2
  })
}

test "check refuses two windows at one time" with scenarios {
  second = `{"days": ["fri", "sat"], "at": "20:00", "capacity": 1}`
  with_registry(() => {
    write_file("clash", rules_with(`"capacity": 3}`, `"capacity": 3}, ` + second))
    expect run_command("check clash")
      == failure("the rules are invalid: two windows open at 20:00:00 on the same day")
  })
}

test "allocated numbers are remembered" with scenarios {
  with_registry(() => {
    expect run_command("allocate r numbers") == CommandResult {}
    expect run_command("lookup r +49301000005") == CommandResult { stdout: "green\n" }
  })
}

test "one wrong row keeps all of a file's numbers out" with scenarios {
  (row, reason) = each(
    ("+49301000001,blue", "+49301000001 has another carrier already"),
    ("+2,pink", "the rules have no carrier called pink"),
    ("030,red", "030 isn't a number in the international form"),
    ("+2", "expected a number and a carrier"),
    (`+2,"red`, "a quote isn't closed"),
  )
  with_registry(() => {
    write_file("more", "+1,red\n{row}\n")
    expect run_command("allocate r more") == failure("more: line 2: {reason}")
    expect run_command("lookup r +1") == failure("+1 isn't allocated")
  })
}

// Runs and lookups

test "cases are carried from one run to the next" with scenarios {
  with_registry(() => {
    expect run_command(run_tuesday) == CommandResult {}
    expect run_command("lookup r +49301000001").stdout
      == "red\nblue/1 awaits a correction by 2026-12-03T12:00:00.000Z\n"

    expect run_command("run r wednesday") == CommandResult {}
    expect run_command("lookup r +49301000001").stdout == "blue\n"
    expect read_file("r/transfers/2026-12-03.csv") == """
      window,case,number,donor,recipient,status
      2026-12-03T20:00:00+01:00,blue/1,+49301000001,red,blue,completed
      2026-12-03T20:00:00+01:00,blue/1,+49301000002,red,blue,completed

      """
    expect read_file("r/missed/red.csv")
      == "due,case,owed\n2026-12-02T11:00:00+01:00,green/1,answer\n"
    expect read_file("r/notices/red/000000004.jsonl")?.contains("account 4712") == true
  })
}

test "notices that have been collected aren't written again" with scenarios {
  with_registry(() => {
    expect run_command(run_tuesday) == CommandResult {}
    remove_file("r/notices/red/000000001.jsonl")
    expect run_command(run_tuesday) == CommandResult {}
    expect read_file("r/notices/red/000000001.jsonl") is none
    expect read_file("r/notices/red/000000004.jsonl") is none
  })
}

test "lookup gives a case's date for as long as the case is open" with scenarios {
  dated = lines.request("blue", "a", december(1, "10:00"), ending_in([1]), "2026-12-03")
  with_registry(() => {
    write_file("dated", dated)
    expect run_command("run r dated --until 2026-12-01T18:00:00+01:00") == CommandResult {}
    expect run_command("lookup r +49301000001").stdout
      == "red\nblue/a awaits an answer by 2026-12-02T09:00:00.000Z\nnot before 2026-12-03\n"
    expect run_command("run r") == CommandResult {}
    expect run_command("lookup r +49301000001").stdout == "blue\n"
  })
}

test "a carrier's id can't add a line or an escape to a lookup" with scenarios {
  with_registry(() => {
    id = "1\n\u{1b}[2Ablue"
    write_file("odd", lines.request("blue", id, december(1, "10:00"), ending_in([1, 2])))
    expect run_command("run r odd --until 2026-12-01T18:00:00+01:00") == CommandResult {}
    expect run_command("lookup r +49301000001").stdout
      == "red\nblue/1\u{fffd}\u{fffd}[2Ablue awaits an answer by 2026-12-02T09:00:00.000Z\n"
  })
}

// An approval's details

const transfer_code = "transfer code 8841"

test "an approval's details are in its scheduled notices, and in no others" with scenarios {
  batch = lines.request("blue", "1", december(1, "10:00"), ending_in([1]))
    + lines.approval("red", "1", december(1, "11:00"), "blue/1", details: transfer_code)
    + lines.reschedule("blue", "2", december(1, "12:00"), "blue/1", "2026-12-02")
  with_registry(() => {
    write_file("batch", batch)
    expect run_command("run r batch") == CommandResult {}
    for party in ["blue", "red"] {
      written = read_file("r/notices/{party}/000000001.jsonl") else panic("it has notices")
      expect written.lines().filter(line => line.contains("details")) == [
        `{"type":"scheduled","sequence":2,"at":"2026-12-01T10:00:00.000Z","case":"blue/1",`
          + `"window":"2026-12-01T19:00:00.000Z","numbers":["+49301000001"],`
          + `"details":"transfer code 8841"}`,
      ]
    }
  })
}

test "an approval that books nothing passes its details on in a notice of its own" with scenarios {
  (day, sequence) = each((1, 3), (2, 4))  // By the 2nd, the case is completed.
  batch = lines.request("blue", "1", december(1, "10:00"), ending_in([1]))
    + lines.approval("red", "2", december(1, "12:00"), "blue/1")
  found = lines.approval("red", "1", december(1, "11:00"), "blue/1", details: transfer_code)
  with_registry(() => {
    write_file("batch", batch)
    write_file("found", found)
    for file in ["batch", "found"] {
      expect run_command("run r {file} --until {december(day, "13:00")}") == CommandResult {}
    }

    for party in ["blue", "red"] {
      expect read_file("r/notices/{party}/00000000{sequence}.jsonl")
        == `{"type":"approved","sequence":`
          + "{sequence}"
          + `,"at":"2026-12-01T10:00:00.000Z","case":"blue/1","details":"transfer code 8841"}`
          + "\n"
    }
  })
}

// Bad input

test "a run that can't go ahead changes nothing" with scenarios {
  with_registry(() => {
    expect run_command(run_tuesday) == CommandResult {}
    state = scenarios.read_file_bytes("r/state")
    write_file("stranger", wednesday.replace("red", "pink"))
    write_file("torn", wednesday[..200])
    expect run_command("run r stranger")
      == failure("stranger: the rules have no carrier called pink")
    expect run_command("run r torn").stderr.starts_with("portclock: torn: line 2: ")
    expect run_command("run r --until 2026-12-05T00:00:00Z")
      == failure("2026-12-05T00:00:00.000Z is still to come")
    expect run_command("run r --until 2026-12-01T00:00:00Z")
      == failure("the registry has already run until 2026-12-01T17:00:00.000Z")

    write_file("r/rules.json", rules_with(`"capacity": 3`, `"capacity": 1`))
    expect run_command("run r")
      == failure("a case needs a window for 2 numbers, and the rules no longer have one")
    expect scenarios.read_file_bytes("r/state") == state
  })
}

test "a mistyped year stops the run" with scenarios {
  with_registry(() => {
    write_file("typo", mistyped_objection())
    expect run_command("run r tuesday typo")
      == from_the_future("typo", 1, "2206-12-09T10:00:00.000Z")
    expect run_command("lookup r +49301000003").stdout == "red\n"
  })
}

type Kind = request | approval | objection | correction | cancellation | reschedule

fn line_from_blue(kind: Kind, received: Moment) -> Text {
  match kind {
    :request => lines.request("blue", "9", received, ending_in([5]))
    :approval => lines.approval("blue", "9", received, "green/1")
    :objection => lines.objection("blue", "9", received, "green/1", "fraud")
    :correction => lines.correction("blue", "9", received, "green/1")
    :cancellation => lines.cancellation("blue", "9", received, "green/1")
    :reschedule => lines.reschedule("blue", "9", received, "green/1", "2026-12-15")
  }
}

type Count = Int where 0 <= it <= 6
const units = [1m, 61s, 1h, 24h * 365 * 100]

test "a message is answered within five minutes, or else it stops the run" (
  kind: Kind,
  count: Count,
  unit: u8,
  blank_lines: Count,
  has_until: Bool,
) with scenarios {
  ahead = units[Int(unit) % units.size] * count
  received = december(4, "18:00") + ahead
  line = line_from_blue(kind, received)
  with_registry(() => {
    state = scenarios.read_file_bytes("r/state")
    write_file("more", wednesday + "\n".repeat(blank_lines) + line)
    until = if has_until { " --until 2026-12-01T18:00:00+01:00" } else { "" }
    ran = run_command("run r tuesday more{until}")
    if ahead > 5m {
      expect ran == from_the_future("more", 3 + blank_lines, "{received}")
      expect scenarios.read_file_bytes("r/state") == state
      expect read_file("r/notices/blue/000000001.jsonl") is none
    } else {
      expect ran == CommandResult {}
      move_clock(5m)
      expect run_command("run r") == CommandResult {}
      files = List.filled_by(20, first => read_file("r/notices/blue/{first.zero_pad(9)}.jsonl"))
      expect files.any(file => file?.contains("\"at\":\"{received}\"") == true)
    }
  })
}

test "a message from exactly five minutes ahead is kept"
    with Fs, Disk, FileInfo, FileControl = system.FakeDisk.new() {
  io.save("early", wednesday.lines()[0])
  (in_force, now) = (rules.parse(example_rules), december(2, "09:25"))
  var registry = Registry {}
  expect receive_batch(edit registry, in_force, "early", now - 1us) fails Problem { .. }
  receive_batch(edit registry, in_force, "early", now)
  expect registry.messages.values() == [:pending]
}

// A state that is damaged or missing

test "a damaged state is left as it is" with scenarios {
  with_registry(() => {
    write_file("r/state", "nonsense")
    expect run_command("allocate r numbers") == failure(StateError.damaged.message)
    expect read_file("r/state") == "nonsense"
  })
}

test "a state in which one bit has changed doesn't give a number another carrier" with scenarios {
  with_registry(() => {
    state = scenarios.read_file_bytes("r/state") else panic("allocate has saved it")
    write_file("r/state", state.replace("green", "greel"))
    expect run_command("lookup r +49301000005") == failure(StateError.damaged.message)
  })
}

test "a run doesn't start afresh if the state has gone" with scenarios {
  with_registry(() => {
    remove_file("r/state")
    expect run_command(run_tuesday) == failure(StateError.missing.message)
  })
}

// Dropping a carrier

fn drop_carrier(dropped: Str) {
  write_file("r/rules.json", rules_with("\"{dropped}\"", `"pink"`))
}

fn expect_needed(carrier: Str, command: Str) {
  state = scenarios.read_file_bytes("r/state")
  expect run_command(command)
    == failure("the rules omit {carrier}, which has or would get a number or an open case")
  expect scenarios.read_file_bytes("r/state") == state
}

test "a carrier that has a number or an open case can't be dropped" with scenarios {
  (carrier, first_run) = each(("green", "run r"), ("blue", run_tuesday), ("red", run_tuesday))
  with_registry(() => {
    expect run_command(first_run) == CommandResult {}
    drop_carrier(carrier)
    expect_needed(carrier, "run r")

    write_file("more", "+1,pink\n")
    for command in ["check r/rules.json", "allocate r more", "lookup r +49301000001"] {
      expect run_command(command).exit_code == 0
    }
  })
}

test "a dropped carrier's saved request stops the run that would open its case" with scenarios {
  with_registry(() => {
    expect run_command("run r tuesday --until 2026-12-01T08:00:00+01:00") == CommandResult {}
    drop_carrier("blue")
    expect run_command("run r tuesday --until 2026-12-01T09:00:00+01:00") == CommandResult {}
    expect_needed("blue", "run r")
  })
}

test "a carrier whose case has lapsed can be dropped, until it would be revived" with scenarios {
  with_registry(() => {
    strict = rules_with(`"silence": "approve"`, `"silence": "reject"`)
    write_file("r/rules.json", strict)
    write_file("request", tuesday.lines()[0])
    expect run_command("run r request") == CommandResult {}

    write_file("r/rules.json", strict.replace(`"blue", `, ""))
    expect run_command("run r request") == CommandResult {}
    answer = each(
      lines.approval("red", "1", december(1, "11:00"), "blue/1"),
      lines.pause("red", "1", december(1, "11:00"), "blue/1"),
    )
    write_file("found", answer)
    expect_needed("blue", "run r found")
  })
}

test "delays, a mistyped year and a dropped carrier cost a donor none of its numbers"
    with scenarios {
  first = lines.request("blue", "a", december(1, "10:00"), ending_in([1]))
    + lines.pause("red", "1", december(1, "11:00"), "blue/a")
    + lines.request("blue", "c", december(7, "15:00"), ending_in([3]))
  delayed = lines.request("green", "b", december(1, "10:00"), ending_in([2]))
    + lines.correction("blue", "d", december(1, "12:00"), "blue/a")
    + lines.pause("red", "2", december(7, "16:00"), "blue/c")
  with_registry(() => {
    move_clock(24h * 7)
    write_file("first", first)
    write_file("delayed", delayed)
    write_file("typo", mistyped_objection())
    expect run_command("run r first --until 2026-12-08T14:00:00+01:00") == CommandResult {}
    expect run_command("run r delayed --until 2026-12-09T10:00:00+01:00") == CommandResult {}
    expect run_command("lookup r +49301000001").stdout
      == "red\nblue/a awaits an answer by 2026-12-09T16:00:00.000Z\n"
    expect run_command("lookup r +49301000003").stdout
      == "red\nblue/c awaits a correction by 2026-12-11T09:00:00.000Z\n"

    expect run_command("run r typo --until 2026-12-11T09:00:00+01:00")
      == from_the_future("typo", 1, "2206-12-09T10:00:00.000Z")
    drop_carrier("blue")
    expect_needed("blue", "run r --until 2026-12-11T09:00:00+01:00")
    expect run_command("lookup r +49301000002").stdout
      == "red\ngreen/b awaits an answer by 2026-12-10T09:00:00.000Z\n"
  })
}

// The operator's warning

// Leaves a batch called found, with a cancellation of a transfer that has since been completed.
fn find_lost_cancellation() {
  expect run_command("run r tuesday") == CommandResult {}
  write_file("found", lines.cancellation("green", "2", december(1, "13:00"), "green/1"))
}

test "the operator is told once of a message that was overtaken" with scenarios {
  with_registry(() => {
    find_lost_cancellation()
    expect run_command("run r found").exit_code == 1
    expect run_command("run r found") == CommandResult {}
    expect read_file("r/operator/overtaken.csv")?.contains("green/2") == true
  })
}

test "the operator is told once of a correction that's overtaken when it's tried again"
    with scenarios {
  first = lines.request("blue", "1", december(1, "10:00"), ending_in([1]))
    + lines.correction("blue", "2", december(1, "14:00"), "blue/1", ending_in([2]))
    + lines.request("green", "1", december(1, "15:00"), ending_in([2]))
  third = lines.correction("blue", "3", december(1, "13:15"), "blue/1", add_numbers: [])
    + lines.pause("red", "2", december(1, "13:30"), "blue/1")
  with_registry(() => {
    write_file("first", first)
    write_file("second", lines.pause("red", "1", december(1, "13:00"), "blue/1"))
    expect run_command("run r first --until 2026-12-01T16:00:00+01:00") == CommandResult {}
    expect run_command("run r second --until 2026-12-01T17:00:00+01:00")
      == CommandResult { exit_code: 1, stderr: overtaken_warning }
    expect read_file("r/notices/blue/000000003.jsonl")?.contains(`"id":"2","reason":"overtaken"`)
      == true

    // These have the correction tried, and overtaken, once more.
    write_file("third", third)
    expect run_command("run r third --until 2026-12-01T17:00:00+01:00") == CommandResult {}
    expect read_file("r/operator/overtaken.csv")
      == "received,case,message\n2026-12-01T14:00:00+01:00,blue/1,blue/2\n"
  })
}

test "the run that finishes a failed one's work reports what was overtaken" with scenarios {
  with_registry(() => {
    find_lost_cancellation()
    scenarios.main_host().edit_disk(disk => disk.denied = ["r/operator/overtaken.csv"])
    expect run_command("run r found").exit_code == 2
    scenarios.main_host().edit_disk(disk => disk.denied = [])
    write_file("more", "+1,blue\n")
    expect run_command("allocate r more") == CommandResult {}
    expect run_command("run r") == CommandResult { exit_code: 1, stderr: overtaken_warning }
    expect run_command("run r") == CommandResult {}
  })
}

test "whatever fails, the operator is told of a message that was overtaken" with scenarios {
  set_time_limit(120s)
  with_registry(() => {
    find_lost_cancellation()
    first = simulate(() => run_command("run r found"))
    second = run_command("run r found")
    expect first.stderr.contains(overtaken_warning) or second.stderr == overtaken_warning
    expect second.exit_code == if second.stderr.is_empty() { 0 } else { 1 }
    expect run_command("run r found") == CommandResult {}
  })
}

// Crashes, and commands that run at the same time

const lookups: List<Text> = ["lookup r +49301000001", "lookup r +49301000003", "lookup r +1"]
const run_week = "run r tuesday wednesday --until 2026-12-04T12:00:00+01:00"

test "whatever fails, running again writes each notice once" with scenarios {
  set_time_limit(120s)
  with_registry(() => {
    expect run_command(run_tuesday) == CommandResult {}
    scenarios.check_all_or_nothing(run_week, reads: lookups)
  })
}

table Concurrent | arguments: Str {
  run_one_batch  | "run r tuesday --until 2026-12-04T12:00:00+01:00"
  run_both       | run_week
  allocate       | "allocate r more"
  lookup         | "lookup r +49301000001"
}

test "two commands at once act as if one ran after the other" (
  first: Concurrent,
  second: Concurrent,
) with scenarios {
  set_time_limit(120s)
  with_registry(() => {
    write_file("more", "+1,blue\n")
    scenarios.check_concurrent(first.arguments, second.arguments)
  })
}
