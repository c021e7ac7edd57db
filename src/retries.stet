// A delayed message can change what came before a refused one, which is then tried again. This
// module has all of that rule: which messages are tried, in what order, and what their ids bar.
import ./messages { Message, full_id }
import ./procedure { Refusal }
import ./register { Register }
import ./registry { Registry, Verdict }
import ./timing { Timing }

// Refused messages that are tried again together.
type Group = replies(case: Text) | reschedules(case: Text)

fn group_of(message: Message) -> Group {
  if message.body is :reschedule(_) { :reschedules(message.case) } else { :replies(message.case) }
}

// What's tried again if this is accepted after a delay. A reschedule leaves the replies alone,
// since one of those could change a deadline or revive the case.
fn groups_reopened_by(delayed: Message) -> List<Group> {
  if delayed.body is :reschedule(_) {
    [:reschedules(delayed.case)]
  } else {
    [:reschedules(delayed.case), :replies(delayed.case)]
  }
}

// The messages that a run has to look at, in the order they were received. They're the pending
// ones, and the refused replies and reschedules that a delayed one might make good.
pub fn inbox(registry: Registry, timing: Timing) -> List<Message> {
  pending = registry.pending(timing.run_end)
  var first_delayed = Map<Group, Moment>()
  for message in pending {
    if not timing.is_delayed(message) { continue }
    for group in groups_reopened_by(message) {
      edit first = first_delayed.get_or_insert(group, message.received)
      first = min(first, message.received)
    }
  }

  // A refused reply was given before any pending message of the same moment, so it goes first,
  // unless it would then come before all that could make it good.
  var ahead = List<Message>(), behind = List<Message>()
  for message, verdict in registry.messages {
    if verdict is not :refused(_) or message.body is :request(_) { continue }
    first = first_delayed.get(group_of(message)) else continue
    if message.received > first { ahead.push(message) } else { behind.push(message) }
  }

  var messages = ahead + pending + behind
  messages.sort_by(message => message.received)
  messages
}

// A message that stands, and so has taken its id.
data Holder { verdict: Verdict, received: Moment }

pub type Retries {
  reopened: Set<Group> = Set(),        // By the delayed messages that this run has accepted.
  holders: Map<Text, Holder> = Map(),  // By full id.
}

pub fn Retries.of(registry: Registry) -> Retries {
  var retries = Retries {}
  for message, verdict in registry.messages {
    if verdict.stands() { retries.take_id(message, verdict) }
  }

  retries
}

// Messages that were made good can share an id with one that was never refused. Only that one can
// bar a retry, so it's the one that's kept.
fn Retries.take_id(edit self, message: Message, verdict: Verdict) {
  id = full_id(message.sender, message.id)
  if verdict is :accepted or not @holders.has(id) {
    @holders[id] = Holder { verdict, received: message.received }
  }
}

// Whether a message from the inbox is to be tried, now that its turn has come.
pub fn Retries.should_try(self, message: Message, so_far: Verdict, register: Register) -> Bool {
  if so_far is not :refused(_) { return true }

  // A refused approval may be from before the donor could have heard of an added number.
  has_grown = register.cases.get(message.case) is some(case) and not case.added.is_empty()
  @reopened.has(group_of(message)) and not (has_grown and message.body is :reply(:approval))
}

// A new message can't use an id that's taken. But a refusal leaves the sender free to use the id
// again, so a message that's tried again is only barred if it was a duplicate all along.
pub fn Retries.is_duplicate(self, message: Message, so_far: Verdict) -> Bool {
  holder = @holders.get(full_id(message.sender, message.id)) else return false
  :refused(reason) = so_far else return true
  reason is :duplicate_id or (holder.verdict is :accepted and holder.received < message.received)
}

// A second refusal is only recorded and reported if the message has now been overtaken.
pub fn is_news(reason: Refusal, so_far: Verdict) -> Bool {
  :refused(earlier) = so_far else return true
  reason is :overtaken and earlier is not :overtaken
}

// Returns the message's new verdict.
pub fn Retries.note_accepted(
  edit self,
  message: Message,
  so_far: Verdict,
  timing: Timing,
) -> Verdict {
  verdict: Verdict = if so_far is :refused(_) { :made_good } else { :accepted }
  @take_id(message, verdict)
  if timing.is_delayed(message) { @reopened.extend(groups_reopened_by(message)) }
  verdict
}
