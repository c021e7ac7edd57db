// Plays generated histories through the engine, cut into runs at generated places.
import bytes
import ./engine
import ./helpers { request, sample_register }
import ./messages { Message, Reply }
import ./model { Action, Letter, Model, NoRoom, Party, moment_of }
import ./notices { Notice }
import ./policies { Policy }
import ./registry { Registry }
import ./store { State }
import ./windows { NoWindow }

type Kind = ask | approve | query | reject | correct | cancel

data Step { kind: Kind, pause: u8, choice: u8, size: u8, is_run: Bool, is_held_back: Bool }

// What one run is given. Its letters are places in the list of them all.
data Batch { policy: Policy, letters: List<Int>, until: Int }

// Whole days make messages land exactly on deadlines, and 11 hours on windows.
const pauses = [0, 0, 1, 1, 2, 5, 11, 13, 24, 24, 48]

fn hour_of(moment: Moment) -> Int { (moment - moment_of(0)).seconds() / 3600 }

// Most replies are to a recent request, and from the party that's likely to owe them.
fn letters_of(steps: [Step]) -> List<Letter> {
  var letters = List<Letter>(), hour = 9
  for index, step in steps {
    hour += pauses[Int(step.pause) % pauses.size]
    (choice, size) = (Int(step.choice), Int(step.size))
    recent = letters.filter(letter => letter.action is :ask(_)).reversed()
    if step.kind is :ask or recent.is_empty() {
      numbers = List.filled_by([1, 1, 2, 2, 3, 4][size % 6], offset => (choice + offset) % 7 + 1)
      letters.push(Letter {
        hour,
        sender: Party.all[choice % 5 % 3],
        case: index,
        action: :ask(numbers),
      })

      continue
    }

    asked = recent[choice % min(recent.size, 3)]
    (sender, action) = match step.kind {
      :ask | :approve => (Party.red, Action.approve)
      :query => (Party.red, Action.query)
      :reject => (Party.red, Action.reject)
      :correct => (asked.sender, Action.correct)
      :cancel => (asked.sender, Action.cancel)
    }

    letters.push(Letter {
      hour,
      sender: if size % 5 == 4 { Party.all[size % 3] } else { sender },
      case: asked.case,
      action,
    })
  }

  letters
}

fn message_of(letters: [Letter], index: Int) -> Message {
  letter = letters[index]
  (sender, id, received) = (letter.sender.text, "{index}", moment_of(letter.hour))
  reply: Reply = match letter.action {
    :ask(numbers) => return request(sender, id, received, numbers.map(number => "+{number}"))
    :approve => :approval
    :query => :objection("wrong_account")
    :reject => :objection("fraud")
    :correct => :correction
    :cancel => :cancellation
  }

  case = "{letters[letter.case].sender.text}/{letter.case}"
  Message { sender, id, received, case, body: :reply(reply), details: none }
}

// With `delays`, some messages are kept from the command until the next run is over. The rules
// change after each run, for as long as there are `changes`. The last run leaves no case open.
fn batches_of(steps: [Step], first: Policy, changes: [Policy], delays: Bool) -> List<Batch> {
  letters = letters_of(steps)
  var batches = List<Batch>(), given = List<Int>(), held = List<Int>(), policy = first
  for index, step in steps {
    if delays and step.is_held_back { held.push(index) } else { given.push(index) }
    if step.is_run or index == steps.size - 1 {
      until = letters.get(index + 1)?.hour else (letters[index].hour + 30)
      batches.push(Batch { policy, letters: given, until })
      given = replace(edit held, [])
      policy = changes.get(batches.size - 1) else policy
    }
  }

  batches + [Batch { policy, letters: given, until: (letters.last()?.hour else 0) + 24 * 90 }]
}

// A registry that's saved and read back between its runs.
type Desk {
  registry: Registry = Registry { register: sample_register() },
  notices: List<Notice> = [],
}

fn Desk.try_run(edit self, letters: [Letter], batch: Batch) {
  var saved =
    bytes.try_decode<State>(bytes.encode(State { registry: @registry })) else panic("it reads back")
  for index in batch.letters { saved.registry.receive(message_of(letters, index)) }
  outcome = engine.advance(batch.policy.rules(), saved.registry, moment_of(batch.until))
  @registry = outcome.registry
  @notices += outcome.notices
}

// Returns the rules that the run went ahead with.
fn Desk.run(edit self, letters: [Letter], batch: Batch) -> Policy {
  @try_run(letters, batch) catch NoWindow(_) {
    @try_run(letters, Batch { ..batch, policy: batch.policy.mended() })
    return batch.policy.mended()
  }

  batch.policy
}

// The refusals, and each case's events as its recipient heard of them, in the model's form.
fn events_of(notices: [Notice]) -> List<(Int, Int, Text)> {
  notices.filter_map(notice => {
    (recipient, id) = notice.case.cut('/')
    if notice.to != recipient and notice.event is not :refused(_) { return none }
    event: Text = match notice.event {
      :opened(_) => "opened"
      :paused(_) => "paused"
      :resumed(_) => "resumed"
      :scheduled(transfer) => "scheduled for {hour_of(transfer.window)}"
      :completed(_) => "completed"
      :rejected(_) => "rejected"
      :cancelled(_) => "cancelled"
      :lapsed => "lapsed"
      :deadline_missed(miss) => "missed by {miss.carrier}"
      :miss_withdrawn(_) => "withdrawn"
      :refused(_) => "refused"
    }

    some((id?.to_int() else panic("the ids are numbers"), hour_of(notice.at), event))
  })
}

test "however a history is cut into runs, and whatever its rules, it matches the model" (
  steps: List<Step>,
  first: Policy,
  changes: List<Policy>,
) {
  letters = letters_of(steps)
  var desk = Desk {}, expected = Model.new(first)
  for batch in batches_of(steps, first, changes, delays: false) {
    given = batch.letters.map(index => letters[index])
    policy = desk.run(letters, batch)
    if policy != batch.policy {
      var stuck = copy expected
      expect stuck.run(batch.policy, given, batch.until) fails NoRoom {}
    }

    expected.run(policy, given, batch.until)
    expect events_of(desk.notices) == expected.events
    for index, owner in expected.owners {
      expect desk.registry.register.carriers.get(index + 1) == owner.text
    }
  }
}

test "the rules hold however messages are delayed" (steps: List<Step>, policy: Policy) {
  var desk = Desk {}
  for batch in batches_of(steps, policy, [], delays: true) {
    _ = desk.run(letters_of(steps), batch)
  }

  (registry, events) = (desk.registry, events_of(desk.notices))
  empty = Model.new(policy)
  expect registry.register.loads.all((window, load) => empty.has_room(hour_of(window), load))
  expect not registry.messages.any((_, verdict) => verdict is :pending)

  for name, case in registry.register.cases {
    expect not case.stage.is_open()
    heard = events.filter(event => name.ends_with("/{event.0}")).map(event => event.2)
    standing_misses =
      heard.count(event => event.starts_with("missed")) - heard.count(event => event == "withdrawn")
    expect standing_misses == if registry.misses.has(name) { 1 } else { 0 }
    expect heard.count(event => event == "completed")
      == if case.stage is :completed(_) { 1 } else { 0 }

    :completed(window) = case.stage else continue
    sent = registry.messages.entry_list().filter(entry => entry.key.case == name)
    for entry in sent {
      is_cancellation =
        entry.key.body == :reply(:cancellation) and entry.key.sender == case.recipient
      if is_cancellation and case.requested < entry.key.received <= window {
        expect entry.value == :refused(:overtaken)
      }
    }

    from_donor = sent.filter(entry => entry.key.sender == case.donor)
    is_approved =
      from_donor.any(entry => entry.key.body == :reply(:approval) and entry.value is :accepted)
    seemed_silent = registry.misses.get(name)?.owed == :answer
      or from_donor.any(entry => entry.value == :refused(:overtaken))
    expect is_approved or (policy.silence is :approve and seemed_silent)
  }
}
