// All that the registry remembers from one run to the next.
import ./cases { Wait }
import ./messages { Message }
import ./procedure { Refusal }
import ./register { Register }

pub type Verdict = pending | accepted | refused(Refusal)

pub data Registry {
  register: Register = Register.new(),
  messages: Map<Message, Verdict> = Map(),
  misses: Map<Text, Wait> = Map(),  // By case, since a case stops waiting at its first miss.
  clock: Moment = Moment.epoch(),   // Every deadline and window before this has been dealt with.
}

// A message that's known already is ignored, so a batch can safely be given again.
pub fn Registry.receive(edit self, message: Message) {
  if not @messages.has(message) { @messages[message] = :pending }
}

// A delayed message is one that reached the command after a run had passed the time it was
// received.
pub fn Registry.is_delayed(self, message: Message) -> Bool { message.received < @clock }

// The messages that a run up to `until` has to look at, in the order they were received. They
// include the refused replies that a delayed message might make good.
pub fn Registry.inbox(self, until: Moment) -> List<Message> {
  var inbox = List<Message>(), delayed_cases = Set<Text>()
  for message, verdict in @messages {
    if verdict is not :pending or message.received > until { continue }
    inbox.push(message)
    if @is_delayed(message) { delayed_cases.add(message.case) }
  }

  for message, verdict in @messages {
    if verdict is :refused(_) and message.body is :reply(_) and delayed_cases.has(message.case) {
      inbox.push(message)
    }
  }

  inbox.sort_by(message => message.received)
  inbox
}
