// All that the registry remembers from one run to the next.
import ./cases { Wait }
import ./messages { Message }
import ./procedure { Refusal }
import ./register { Register }

pub type Verdict =
  | pending
  | accepted
  | refused(Refusal)
  | made_good  // It was refused, and then accepted when it was tried again.

pub fn Verdict.stands(self) -> Bool { self is :accepted | :made_good }

pub data Registry {
  register: Register = Register.new(),
  messages: Map<Message, Verdict> = Map(),
  misses: Map<Text, Wait> = Map(),  // By case, since a case stops waiting at its first miss.
  clock: Moment = Moment.epoch(),   // Every deadline and window before this has been dealt with.

  // The deadlines of misses that were withdrawn too late to undo their consequences, by case.
  excused: Map<Text, Moment> = Map(),
}

// The deadline whose consequence stands in this case, if there's one.
pub fn Registry.passed_deadline(self, case: Str) -> Moment? {
  @misses.get(case)?.due else @excused.get(case)
}

// A message that's known already is ignored, so a batch can safely be given again.
pub fn Registry.receive(edit self, message: Message) {
  if not @messages.has(message) { @messages[message] = :pending }
}

// The messages up to `until` that haven't been judged yet, in the order they were given.
pub fn Registry.pending(self, until: Moment) -> List<Message> {
  var pending = List<Message>()
  for message, verdict in @messages {
    if verdict is :pending and message.received <= until { pending.push(message) }
  }

  pending
}
