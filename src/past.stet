// A case only remembers the wait that it's in. To judge a delayed reply, this works out whose turn
// it was at an earlier time from the replies that the case has accepted, which may be in any order.
import ./cases { Case, Owed, Wait }
import ./messages { Message, Reply }
import ./registry { Registry }
import ./timing { Timing }

data Accepted { reply: Reply, received: Moment }

// It only has the cases that have a delayed message in this run.
pub type Past { replies: Map<Text, List<Accepted>> = Map() }

// What has happened to a reply's case since it was received.
pub type Sequel =
  | met(Wait)     // A later reply met the deadline of the wait that this one was received in.
  | missed(Wait)  // The case has a miss, for a deadline that this reply didn't come after.
  | closed        // Neither of those, but the case has since been closed for good.
  | nothing       // Nothing that matters, so the reply is judged against the case as it is.

pub fn Past.of(registry: Registry, inbox: [Message], timing: Timing) -> Past {
  var past = Past {}
  for message in inbox {
    if timing.is_delayed(message) { past.replies[message.case] = [] }
  }

  for message, verdict in registry.messages {
    if verdict.stands() { past.note_accepted(message) }
  }

  past
}

pub fn Past.note_accepted(edit self, message: Message) {
  :reply(reply) = message.body else return
  edit replies = @replies.get(message.case) else return
  replies.push(Accepted { reply, received: message.received })
}

pub fn Past.sequel_to(self, reply: Message, case: Case, registry: Registry) -> Sequel {
  has_moved_on = case.changed_after(reply.received)
  if has_moved_on and @met_wait(reply) is some(wait) { return :met(wait) }
  if registry.misses.get(reply.case) is some(wait) and reply.received <= wait.due {
    return :missed(wait)
  }

  if has_moved_on and not registry.register.can_change(reply.case) { :closed } else { :nothing }
}

// The rest of the wait that this reply was received in, if a later reply met its deadline. That
// one was in time, so anything before it was too.
fn Past.met_wait(self, reply: Message) -> Wait? {
  accepted = try @replies.get(reply.case)
  owed = try owed_at(accepted, reply.received)
  later = accepted.filter(each => each.received > reply.received and meets(each.reply, owed))
  Wait { owed, since: reply.received, due: try later.map(each => each.received).min() }
}

// The wait that a closed case was in when this reply was received, if any. Closing the case
// discarded the wait's times, but a reply that came after no missed deadline was in time. So a wait
// that covers just that moment is enough to tell whether the reply would have counted.
pub fn Past.wait_before_closing(self, reply: Message, registry: Registry) -> Wait? {
  if registry.passed_deadline(reply.case) is some(due) and reply.received > due { return none }
  owed = try owed_at(try @replies.get(reply.case), reply.received)
  Wait { owed, since: reply.received, due: reply.received }
}

// What the replies up to this time had left owing. It's for times before the case ended, so each
// objection paused it. The donor's time left isn't known, and is given as 0.
fn owed_at(accepted: [Accepted], at: Moment) -> Owed? {
  earlier = accepted.filter(each => each.received <= at).map(each => each.reply)
  if earlier.has(:approval) { return none }
  pauses = earlier.count(reply => reply is :objection(_))
  if pauses > earlier.count(reply => reply is :correction) { :correction(0s) } else { :answer }
}

table meets(reply: Reply, owed: Owed) -> Bool {
  :approval or :objection(_) | :answer        => true
  :correction                | :correction(_) => true
  _                          | _              => false
}
