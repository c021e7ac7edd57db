import ./helpers { december, example_rules }

// Blue asked for Red's number on Tuesday at 10:00.
fn first_wait() -> Wait {
  start_clock(rules.parse(example_rules), :answer, december(1, "10:00"), december(1, "10:00"), 8h)
}

fn decide(wait: Wait, sender: Str, reply: Reply, received: Moment) -> Decision {
  case = Case {
    donor: "red",
    recipient: "blue",
    numbers: Set.of([1]),
    requested: december(1, "10:00"),
    stage: :waiting(wait),
    changed: wait.since,
  }

  on_reply(rules.parse(example_rules), case, sender, reply, received, received, adds_numbers: false)
}

// Returns when the correction was due, and then the answer.
fn deadlines_after(objected: Moment, corrected: Moment) -> (Moment, Moment) {
  :wait(paused) = decide(first_wait(), "red", :objection("wrong_account"), objected)
    else panic("that objection pauses a case")
  :wait(resumed) =
    decide(paused, "blue", :correction, corrected) else panic("a correction resumes a case")
  (paused.due, resumed.due)
}

test "a reply at the very deadline is in time, and one just after it isn't" {
  expect decide(first_wait(), "red", :approval, december(2, "10:00")) == :approve
  expect decide(first_wait(), "red", :approval, december(2, "10:00") + 1ms) fails :not_awaited
}

test "the donor's clock stands still until the correction" {
  expect deadlines_after(december(1, "13:00"), december(3, "11:00"))
    == (december(3, "13:00"), december(3, "16:00"))
}

test "a donor that objects at the last moment still has time to review the correction" {
  expect deadlines_after(december(2, "10:00"), december(3, "22:00"))
    == (december(4, "10:00"), december(4, "10:00"))
}

test "the rules say which objections are final" {
  noon = december(1, "12:00")
  expect decide(first_wait(), "red", :objection("fraud"), noon) == :end(:rejected)
  expect decide(first_wait(), "red", :objection("unpaid"), noon) fails :unknown_reason
}

test "each reply has its own sender and its own turn" {
  noon = december(1, "12:00")
  expect decide(first_wait(), each("blue", "green"), :approval, noon) fails :wrong_sender
  expect decide(first_wait(), each("red", "green"), :cancellation, noon) fails :wrong_sender
  expect decide(first_wait(), "blue", :correction, noon) fails :not_awaited
}
