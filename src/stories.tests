// Longer examples, which follow several cases through several runs of the command.
import server/scenarios { CommandResult, read_file, run_command, write_file }
import ./helpers { december, moment, rules_with }
import ./lines
import ./machine { ending_in, failure, overtaken_warning, rows_for, with_registry }

test "cases share the windows after the clocks change, and silence is a no" with scenarios {
  friday = moment("2026-10-23T15:00:00+02:00")
  first = lines.request("blue", "a", friday, ending_in([1, 2]))
    + lines.request("green", "b", friday, ending_in([3, 4]))
    + lines.request("blue", "c", friday, ending_in([5]))
    + lines.request("blue", "d", friday, ending_in([6]))
    + lines.approval("red", "1", moment("2026-10-26T10:00:00+01:00"), "blue/a")
    + lines.approval("red", "2", moment("2026-10-26T11:00:00+01:00"), "green/b")
    + lines.approval("red", "3", moment("2026-10-26T15:00:00+01:00"), "blue/c")
  second = lines.cancellation("blue", "e", moment("2026-10-26T20:00:00+01:00"), "blue/c")
    + lines.request("green", "f", moment("2026-10-27T10:00:00+01:00"), ending_in([5, 6]))
  with_registry(numbers: rows_for("red", [1, 2, 3, 4, 5, 6]), () => {
    write_file("r/rules.json", rules_with(`"silence": "approve"`, `"silence": "reject"`))
    write_file("first", first)
    expect run_command("run r first --until 2026-10-26T20:00:00+01:00") == CommandResult {}
    expect run_command("lookup r +49301000003").stdout
      == "red\ngreen/b is scheduled for 2026-10-27T19:00:00.000Z\n"
    expect run_command("lookup r +49301000005").stdout
      == "red\nblue/c is scheduled for 2026-10-26T19:00:00.000Z\n"

    write_file("second", second)
    expect run_command("run r first second --until 2026-10-27T12:00:00+01:00") == CommandResult {}
    expect run_command("lookup r +49301000005").stdout
      == "red\ngreen/f awaits an answer by 2026-10-28T09:00:00.000Z\n"
    expect run_command("allocate r numbers")
      == failure("numbers: line 1: +49301000001 has another carrier already")
    expect read_file("r/missed/red.csv")
      == "due,case,owed\n2026-10-26T15:00:00+01:00,blue/d,answer\n"
    expect read_file("r/transfers/2026-10-26.csv") == """
      window,case,number,donor,recipient,status
      2026-10-26T20:00:00+01:00,blue/a,+49301000001,red,blue,completed
      2026-10-26T20:00:00+01:00,blue/a,+49301000002,red,blue,completed

      """
  })
}

test "customers choose their days and change them, promptly or not" with scenarios {
  first = lines.request("blue", "a", december(1, "10:00"), ending_in([1, 2]), "2026-12-25")
    + lines.request("green", "b", december(1, "10:30"), ending_in([3, 4]), "2026-12-28")
    + lines.request("blue", "e", december(1, "10:45"), ending_in([6]))
    + lines.approval("red", "1", december(1, "11:00"), "blue/a")
    + lines.approval("red", "2", december(1, "11:30"), "blue/e")
    + lines.request("green", "c", december(1, "11:45"), ending_in([5]), "2027-01-01")
    + lines.request("blue", "d", december(1, "12:00"), ending_in([5]), "2026-12-31")
    + lines.pause("red", "3", december(1, "13:00"), "blue/d")
    + lines.reschedule("blue", "f", december(1, "14:00"), "blue/d", "2026-12-10")
  second = lines.reschedule("blue", "g", december(2, "15:00"), "blue/a", "2026-12-02")
    + lines.reschedule(
      "green",
      "i",
      december(3, "10:00"),
      "green/b",
      "2026-12-26",
      details: "contract ends early",
    )
    + lines.reschedule("green", "j", december(3, "11:00"), "green/b", "2027-01-02")
    + lines.reschedule("red", "4", december(3, "12:00"), "green/b", "2026-12-30")
    + lines.reschedule("blue", "h", december(1, "13:30"), "blue/d", "2026-12-11")
  with_registry(numbers: rows_for("red", [1, 2, 3, 4, 5, 6]), () => {
    write_file("r/rules.json", rules_with(`"silence"`, `"max_days_ahead": 30, "silence"`))
    write_file("first", first)
    expect run_command("run r first --until 2026-12-02T18:00:00+01:00") == CommandResult {}
    expect run_command("lookup r +49301000003").stdout
      == "red\ngreen/b is scheduled for 2026-12-29T19:00:00.000Z\nnot before 2026-12-28\n"
    expect run_command("lookup r +49301000005").stdout
      == "red\nblue/d awaits a correction by 2026-12-03T12:00:00.000Z\nnot before 2026-12-10\n"

    write_file("second", second)
    expect run_command("run r second --until 2026-12-03T16:00:00+01:00") == CommandResult {}
    expect run_command("lookup r +49301000001").stdout
      == "red\nblue/a is scheduled for 2026-12-04T19:00:00.000Z\nnot before 2026-12-02\n"
    expect run_command("lookup r +49301000004").stdout
      == "red\ngreen/b is scheduled for 2026-12-28T19:00:00.000Z\nnot before 2026-12-26\n"

    write_file("third", lines.reschedule("blue", "k", december(1, "15:00"), "blue/e", "2026-12-15"))
    expect run_command("run r third --until 2026-12-03T17:00:00+01:00")
      == CommandResult { exit_code: 1, stderr: overtaken_warning }
  })
}

test "a correction adds a forgotten number, or is refused whole" with scenarios {
  first = lines.request("blue", "a", december(1, "10:00"), ending_in([1]))
    + lines.request("green", "b", december(1, "11:00"), ending_in([3]))
    + lines.pause("red", "1", december(1, "13:00"), "blue/a")
    + lines.pause("red", "2", december(1, "14:00"), "green/b")
    + lines.correction(
      "blue",
      "c",
      december(2, "09:30"),
      "blue/a",
      ending_in([2, 1, 2]),
      details: "and the fax line",
    )
    + lines.correction("green", "d", december(2, "10:00"), "green/b", ending_in([4, 99]))
    + lines.correction("green", "e", december(2, "10:15"), "green/b", ending_in([4, 7]))
    + lines.correction("green", "f", december(2, "10:30"), "green/b", ending_in([4, 5, 6]))
  second = lines.approval("red", "3", december(2, "14:00"), "blue/a")
    + lines.correction("green", "g", december(3, "09:30"), "green/b", ending_in([3]))
  not_a_list = `{"from": "green", "id": "h", "received": "2026-12-03T10:30:00+01:00", `
    + `"type": "correction", "case": "green/b", "add_numbers": "+49301000004"}`
  with_registry(numbers: rows_for("red", [1, 2, 3, 4, 5, 6]) + rows_for("blue", [7]), () => {
    write_file("first", first)
    expect run_command("run r first --until 2026-12-02T12:00:00+01:00") == CommandResult {}
    expect run_command("lookup r +49301000002").stdout
      == "red\nblue/a awaits an answer by 2026-12-03T08:30:00.000Z\n"
    expect run_command("lookup r +49301000004").stdout == "red\n"

    write_file("second", second)
    expect run_command("run r second --until 2026-12-03T10:00:00+01:00") == CommandResult {}
    expect run_command("lookup r +49301000002").stdout == "blue\n"
    expect run_command("lookup r +49301000003").stdout
      == "red\ngreen/b awaits an answer by 2026-12-03T13:30:00.000Z\n"

    write_file("third", not_a_list)
    ran = run_command("run r third --until 2026-12-03T11:00:00+01:00")
    expect ran.exit_code == 2 and ran.stderr.starts_with("portclock: third: line 1: ")
  })
}

test "reused ids and delayed messages lose no carrier its message or its time" with scenarios {
  first = lines.request("blue", "b", december(1, "10:00"), ending_in([2]))
    + lines.request("blue", "c", december(1, "10:00"), ending_in([4]))
    + lines.request("blue", "d", december(1, "10:00"), ending_in([6]))
    + lines.objection("red", "7", december(1, "11:00"), "blue/a", "fraud")
    + lines.request("red", "7", december(1, "13:00"), ending_in([8]))
    + lines.pause("red", "1", december(1, "13:00"), "blue/b")
    + lines.pause("red", "2", december(1, "13:00"), "blue/c")
    + lines.correction("blue", "f", december(1, "14:00"), "blue/d", ending_in([7]))
    + lines.approval("green", "1", december(1, "14:00"), "red/7", details: "transfer code 8841")
    + lines.request("green", "e", december(1, "15:00"), ending_in([7]))
  second = lines.request("blue", "a", december(1, "10:00"), ending_in([1]))
    + lines.pause("red", "3", december(1, "13:00"), "blue/d")
  third = lines.correction("blue", "g", december(1, "14:00"), "blue/b", ending_in([3]))
    + lines.correction("blue", "h", december(1, "14:00"), "blue/c", ending_in([5]))
    + lines.pause("red", "5", december(1, "16:30"), "blue/b")
    + lines.approval("red", "6", december(1, "16:30"), "blue/c")
    + lines.correction("blue", "i", december(1, "16:45"), "blue/b", ending_in([3]))
  warned = CommandResult { exit_code: 1, stderr: overtaken_warning }
  with_registry(numbers: rows_for("red", [1, 2, 3, 4, 5, 6, 7]) + rows_for("green", [8]), () => {
    write_file("first", first)
    write_file("second", second)
    write_file("third", third)
    expect run_command("run r first --until 2026-12-01T16:00:00+01:00") == CommandResult {}
    expect run_command("run r second --until 2026-12-01T16:15:00+01:00") == warned
    expect run_command("run r third --until 2026-12-04T09:00:00+01:00") == warned

    expect run_command("lookup r +49301000001").stdout == "red\n"
    expect run_command("lookup r +49301000008").stdout == "red\n"
    expect run_command("lookup r +49301000003").stdout
      == "red\nblue/b awaits an answer by 2026-12-04T16:00:00.000Z\n"
    expect run_command("lookup r +49301000005").stdout
      == "red\nblue/c awaits an answer by 2026-12-04T16:00:00.000Z\n"
    expect read_file("r/operator/overtaken.csv") == """
      received,case,message
      2026-12-01T14:00:00+01:00,blue/d,blue/f
      2026-12-01T16:30:00+01:00,blue/c,red/6

      """
    expect read_file("r/notices/red/000000001.jsonl")
        ?.contains(`"numbers":["+49301000008"],"details":"transfer code 8841"}`)
      == true
  })
}
