// All that the registry remembers from one run to the next.
import ./cases { Wait }
import ./messages { Message }
import ./procedure { Refusal }
import ./register { Register }

pub type Verdict = pending | accepted | refused(Refusal)

pub data Registry {
  register: Register = Register.new(),
  messages: Map<Message, Verdict> = Map(),
  misses: Map<Text, Wait> = Map(),  // By case, since a case stops waiting at its first miss.
  clock: Moment = Moment.epoch(),   // Every deadline and window before this has been dealt with.
}

// A message that's known already is ignored, so a batch can safely be given again.
pub fn Registry.receive(edit self, message: Message) {
  if not @messages.has(message) { @messages[message] = :pending }
}

// The messages that a run up to `until` has to judge, in the order they were received.
pub fn Registry.inbox(self, until: Moment) -> List<Message> {
  @messages
    .filter_map((message, verdict) => {
      if verdict is :pending and message.received <= until { some(message) } else { none }
    })
    .sorted_by(message => message.received)
}
