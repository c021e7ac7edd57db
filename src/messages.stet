// The carriers' messages, which come in batches of one JSON object to a line.
import format { Flat }
import json { Json }
import time { Date }

pub type Reply = approval | objection(reason: Text) | correction | cancellation

pub fn Reply.reason(self) -> Text? {
  if self is :objection(reason) { reason } else { none }
}

// A request's numbers are kept as they were sent, so that a wrong one can be refused by a notice.
pub type Body = request(numbers: List<Text>) | reply(Reply) | reschedule(not_before: Date)

pub data Message {
  sender: Text,
  id: Text,
  received: Moment,
  case: Text,  // The case that it answers, or that it would open.
  body: Body,
  details: Text?,  // This is passed on unread. It might name the customer and the account.
  not_before: Date? = none,  // A request's date. It isn't in Body, whose saved cases can't grow.
  add_numbers: List<Text> = [],  // A correction's numbers, which are here for the same reason.
}

pub data InvalidLine { line_number: Int, reason: Text }

type Id = Text where not it.is_empty(), "can't be empty"

// A time that was left unset reads as 1970 or the year 1, and would miss its deadline at once.
type Stamp = Moment where it > Moment.epoch(), "must be after the start of 1970"

data Line { from: Text, id: Id, received: Stamp, details: Text?, content: Flat<Content> }
data Request { numbers: List<Text>, not_before: Date? }
data Objection { case: Text, reason: Text }
data Reference { case: Text }
data Correction { case: Text, add_numbers: List<Text>? }
data Reschedule { case: Text, not_before: Date }

type Content =
  | request(Request)
  | approval(Reference)
  | objection(Objection)
  | correction(Correction)
  | cancellation(Reference)
  | reschedule(Reschedule)

Line is Json
Content is Json { tag = :member("type") }

// Each carrier chooses its own ids, so they're only unique together with its name.
pub fn full_id(sender: Str, id: Str) -> Text { "{sender}/{id}" }

fn Line.message(self) -> Message {
  (case, body) = match @content.value {
    :request(request) => (full_id(@from, @id), Body.request(request.numbers))
    :approval(to) => (to.case, Body.reply(:approval))
    :objection(to) => (to.case, Body.reply(:objection(to.reason)))
    :correction(to) => (to.case, Body.reply(:correction))
    :cancellation(to) => (to.case, Body.reply(:cancellation))
    :reschedule(to) => (to.case, Body.reschedule(to.not_before))
  }

  not_before = if @content.value is :request(request) { request.not_before } else { none }
  add_numbers = if @content.value is :correction(to) { to.add_numbers } else { none }
  Message {
    sender: @from,
    id: @id,
    received: @received,
    case,
    body,
    details: @details,
    not_before,
    add_numbers: add_numbers else [],
  }
}

// Returns each message after the number of its line.
pub fn parse_batch(text: Str) -> List<(Int, Message)> {
  var batch = List<(Int, Message)>()
  for index, source in text.lines() {
    if source.is_blank() { continue }
    line_number = index + 1
    line = json.decode_strict<Line>(source) catch e {
      // The JSON reader sees one line at a time, so its own line number would mislead.
      fail InvalidLine { line_number, reason: "{e}".trim_prefix("line 1: ") }
    }

    batch.push((line_number, line.message()))
  }

  batch
}
