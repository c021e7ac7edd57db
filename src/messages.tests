import ./helpers { date_of, moment }

fn line(fields: Str) -> Text {
  `{"from": "blue", "id": "7", "received": "2026-12-01T10:00:00+01:00", ` + fields + "}\n"
}

fn problem(text: Str) -> Text {
  _ = parse_batch(text) catch e { return "line {e.line_number}: {e.reason}" }
  "accepted"
}

test "a request names its case after its sender and its id" {
  expect parse_batch(line(`"type": "request", "numbers": ["+1", "+2"], "details": "Ann"`)) == [
    (
      1,
      Message {
        sender: "blue",
        id: "7",
        received: moment("2026-12-01T09:00:00Z"),
        case: "blue/7",
        body: :request(["+1", "+2"]),
        details: "Ann",
      },
    ),
  ]
}

test "each kind of reply is read, and blank lines are skipped" {
  batch = parse_batch(
    line(`"type": "approval", "case": "red/1"`)
      + line(`"type": "objection", "case": "red/1", "reason": "fraud"`)
      + " \r\n"
      + line(`"type": "correction", "case": "red/1"`)
      + line(`"type": "cancellation", "case": "red/1"`)
  )
  replies: List<Reply> = [:approval, :objection("fraud"), :correction, :cancellation]
  expect batch.map(((line_number, _)) => line_number) == [1, 2, 4, 5]
  expect batch.map(((_, message)) => message.body) == replies.map(reply => Body.reply(reply))
  expect batch.all(((_, message)) => message.case == "red/1")
}

test "a malformed line is named, with the reason" {
  approval = line(`"type": "approval", "case": "red/1"`)
  expect problem(approval + "\n" + approval[..30]).starts_with("line 3: ")
  expect problem(approval.replace("+01:00", "")).contains("received")
  expect problem(approval.replace(`"7"`, `""`)).contains("can't be empty")
  expect problem(approval.replace("2026-12", "0001-01")).contains("after the start of 1970")
  expect problem(line(`"type": "greeting"`)).contains("type")
  expect problem(line(`"type": "objection", "case": "red/1"`)).contains("reason")
}

test "a reply can't pick out some of a case's numbers" {
  expect problem(line(`"type": "approval", "case": "red/1", "numbers": ["+1"]`))
    == "line 1: the name at column 107 isn't allowed here"
}

test "a request may have a date, which has to be well formed" {
  request = `"type": "request", "numbers": ["+1"], "not_before": `
  expect parse_batch(line(request + `"2026-12-15"`))[0].1.not_before == date_of("2026-12-15")
  malformed =
    each(`"2026-02-30"`, `"2026-12-5"`, `"2026-12-15T00:00:00Z"`, `"20261215"`, `""`, "20802")
  expect problem(line(request + malformed)).contains("not_before")
}

test "a reschedule needs a date, and no reply can have one" {
  reschedule = line(`"type": "reschedule", "case": "red/1", "not_before": "2026-12-15"`)
  message = parse_batch(reschedule)[0].1
  expect (message.case, message.body) == ("red/1", :reschedule(date_of("2026-12-15")))
  expect problem(reschedule.replace(`"2026-12-15"`, each(`"2026-12-32"`, "null")))
    .contains("not_before")
  expect problem(line(`"type": "reschedule", "case": "red/1"`)).contains("not_before")
  expect problem(reschedule.replace("reschedule", "approval")).contains("isn't allowed here")
}

test "only a correction may add numbers, as a list of strings" {
  correction = `"type": "correction", "case": "red/1", "add_numbers": `
  adding = line(correction + `["+2", "fax", "+2"]`)
  expect parse_batch(adding)[0].1.add_numbers == ["+2", "fax", "+2"]
  expect problem(adding.replace("correction", each("approval", "cancellation")))
    .contains("isn't allowed here")
  malformed = each(`"+2"`, "2", "[2]", `["+2", null]`, `[["+2"]]`, `{}`, "false")
  expect problem(line(correction + malformed)).contains("add_numbers")
}

test "a correction whose numbers are null or empty is the same as one without them" {
  correction = `"type": "correction", "case": "red/1"`
  expect parse_batch(line(correction + `, "add_numbers": ` + each("null", "[]")))
    == parse_batch(line(correction))
}
