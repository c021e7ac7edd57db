import ./helpers { example_rules, rules_with }

fn problem(from: Str, to: Str) -> Text {
  _ = parse(rules_with(from, to)) catch e { return e.reason }
  "accepted"
}

test "the example's rules are read" {
  rules = parse(example_rules)
  expect (rules.answer_time, rules.correction_time, rules.review_time, rules.lead_time)
    == (8h, 16h, 1h, 2h)
  expect rules.silence == :approve and rules.objections.get("fraud") == :reject
  expect rules.has_window_for(3) and not rules.has_window_for(4)
}

test "hours can have a fraction" {
  expect parse(rules_with(`"answer_hours": 8`, `"answer_hours": 0.25`)).answer_time == 15m
}

test "rules that can't work are refused, with the reason" {
  expect problem("Berlin", "Bonn") == "there's no time zone called Europe/Bonn"
  expect problem("holidays", "holydays").contains("holydays")
  expect problem(`"17:00"`, `"08:00"`).contains("must end after it starts")
  expect problem(`"mon", "tue", "wed", "thu", "fri"`, "").contains("must name a day")
  expect problem(`"blue"`, `"../blue"`).contains("must be lower-case letters")
  expect problem("blue", "b".repeat(252)).contains("fit in a file's name")
  expect problem(`"answer_hours": 8`, `"answer_hours": 0`).contains("must be more than 0")
  expect problem(`"lead_hours": 2`, `"lead_hours": -1`).contains("can't be negative")
  expect problem(`"capacity": 3`, `"capacity": 0`).contains("capacity")
  expect problem(`"silence": "approve",`, "").contains("silence")
  expect problem(`"windows": [`, `"windows": [{"days": ["fri"], "at": "20:00", "capacity": 1},`)
    == "two windows open at 20:00:00 on the same day"
}

test "max_days_ahead is a whole number from 0 to 3650, and 90 by default" {
  expect parse(example_rules).max_days_ahead == 90
  days = each(0, 3650)
  expect parse(
    rules_with(`"silence"`, `"max_days_ahead": ` + "{days}, " + `"silence"`)
  ).max_days_ahead == days
  wrong = each("-1", "3651", "1.5", `"30"`, "null")
  expect problem(`"silence"`, `"max_days_ahead": ` + wrong + `, "silence"`)
    .contains("max_days_ahead")
}
