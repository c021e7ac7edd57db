// Writes each kind of message as a line of a batch. Add lines together to make a batch.
import json { Json }

data Line {
  from: Text,
  id: Text,
  received: Moment,
  kind: Text,
  case: Text? = none,
  numbers: List<Text>? = none,
  reason: Text? = none,
  add_numbers: List<Text>? = none,
  not_before: Text? = none,
  details: Text? = none,
}

Line is Json { kind as "type" }

fn Line.text(self) -> Text { json.encode(self) + "\n" }

pub fn request(
  from: Str,
  id: Str,
  received: Moment,
  numbers: [Text],
  not_before: Str? = none,
) -> Text {
  Line { from, id, received, kind: "request", numbers, not_before }.text()
}

pub fn approval(from: Str, id: Str, received: Moment, case: Str, details: Str? = none) -> Text {
  Line { from, id, received, kind: "approval", case, details }.text()
}

pub fn objection(from: Str, id: Str, received: Moment, case: Str, reason: Str) -> Text {
  Line { from, id, received, kind: "objection", case, reason }.text()
}

pub fn pause(from: Str, id: Str, received: Moment, case: Str) -> Text {
  objection(from, id, received, case, "wrong_account")
}

pub fn correction(
  from: Str,
  id: Str,
  received: Moment,
  case: Str,
  add_numbers: List<Text>? = none,
  details: Str? = none,
) -> Text {
  Line { from, id, received, kind: "correction", case, add_numbers, details }.text()
}

pub fn cancellation(from: Str, id: Str, received: Moment, case: Str) -> Text {
  Line { from, id, received, kind: "cancellation", case }.text()
}

pub fn reschedule(
  from: Str,
  id: Str,
  received: Moment,
  case: Str,
  not_before: Str,
  details: Str? = none,
) -> Text {
  Line { from, id, received, kind: "reschedule", case, not_before, details }.text()
}
