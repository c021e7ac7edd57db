// Plays generated histories through the engine, cut into runs at generated places.
import time { Date }
import ./desk { Desk }
import ./helpers { moment_of }
import ./messages { Body, Message }
import ./model { Action, Letter, Model, NoRoom, Party }
import ./paperwork { Paperwork }
import ./policies { Policy }
import ./windows { NoWindow }

pub type Kind = ask | approve | query | reject | grumble | correct | cancel | redate

pub data Step {
  kind: Kind,
  pause: u8,
  choice: u8,
  size: u8,
  day: u8,
  lists_numbers: Bool,  // If it's a correction.
  listed: u8,           // It chooses those numbers.
  is_run: Bool,
  is_held_back: Bool,
}

// A generated list tends to be short, so some histories go on for longer.
pub data History { steps: List<Step>, more_steps: [Step; 32]? }

// Other histories seldom have cases that compete to add a number. Here each round asks for one
// number, then pauses and corrects a recent case, and ends with any step.
pub fn contest_of(steps: [Step; 24]) -> History {
  var rounds = List<Step>()
  for round in steps.chunks(4) {
    rounds.extend([
      Step { ..round[0], kind: :ask, size: 0 },
      Step { ..round[1], kind: :query, size: 0, pause: round[1].pause % 5 },
      Step { ..round[2], kind: :correct, size: 0, pause: round[2].pause % 5, lists_numbers: true },
      round[3],
    ])
  }

  History { steps: rounds, more_steps: none }
}

// What one run is given.
pub data Batch { policy: Policy, letters: List<Letter>, until: Int }

// Whole days make messages land exactly on deadlines, and 11 hours on windows.
const pauses = [0, 0, 1, 1, 2, 5, 11, 13, 24, 24, 48]

// A day from just before this hour to a week after it.
pub fn day_near(hour: Int, choice: u8) -> Date {
  time.date(moment_of(hour + 24 * (Int(choice) % 9 - 1)))
}

// One to three numbers for a correction to list, which are mostly Red's. 0 is malformed, and 8 is
// nobody's.
pub fn numbers_to_list(choice: u8) -> List<Int> {
  (sizes, pool) = ([1, 1, 2, 3], [1, 2, 3, 4, 5, 5, 3, 1, 4, 2, 6, 8, 5, 7, 0, 3])
  (size, first) = (sizes[Int(choice) % sizes.size], Int(choice) / sizes.size)
  List.filled_by(size, offset => pool[(first + offset) % pool.size])
}

// Most replies are to a recent request, and from the party that's likely to owe them.
fn letters_of(steps: [Step]) -> List<Letter> {
  var letters = List<Letter>(), hour = 9
  for index, step in steps {
    hour += pauses[Int(step.pause) % pauses.size]
    (choice, size) = (Int(step.choice), Int(step.size))
    recent = letters.filter(letter => letter.action is :ask(_)).reversed()
    if step.kind is :ask or recent.is_empty() {
      numbers = List.filled_by([1, 1, 2, 2, 3, 4][size % 6], offset => (choice + offset) % 7 + 1)
      sender = Party.all[choice % 5 % 3]
      case = "{sender.text}/{index}"
      date = if step.day % 4 == 3 { some(day_near(hour, step.day)) } else { none }
      letters.push(Letter { id: index, hour, sender, case, action: :ask(numbers), date })
      continue
    }

    queried = letters.last_where(letter => letter.action is :query)?.case
    to_correct = recent.find_where(
      letter => step.kind is :correct and choice % 4 < 3 and letter.case == queried
    )
    asked = recent[to_correct else (choice % min(recent.size, 3))]
    (sender, action) = match step.kind {
      :ask | :approve => (Party.red, Action.approve)
      :query => (Party.red, Action.query)
      :reject => (Party.red, Action.reject)
      :grumble => (Party.red, Action.grumble)
      :correct => (asked.sender, Action.correct)
      :cancel => (asked.sender, Action.cancel)
      :redate => (asked.sender, Action.redate(day_near(hour, step.day)))
    }

    letters.push(Letter {
      id: index,
      hour,
      sender: if size % 5 == 4 { Party.all[size % 3] } else { sender },
      case: asked.case,
      action,
      extra: if action is :correct and step.lists_numbers {
        numbers_to_list(step.listed)
      } else {
        []
      },
    })
  }

  letters
}

pub fn message_of(letter: Letter) -> Message {
  body: Body = match letter.action {
    :ask(numbers) => :request(numbers.map(number => "+{number}"))
    :approve => :reply(:approval)
    :query => :reply(:objection("wrong_account"))
    :reject => :reply(:objection("fraud"))
    :grumble => :reply(:objection("unpaid"))
    :correct => :reply(:correction)
    :cancel => :reply(:cancellation)
    :redate(date) => :reschedule(date)
  }

  Message {
    sender: letter.sender.text,
    id: "{letter.reused_id else letter.id}",
    received: moment_of(letter.hour),
    case: letter.case,
    body,
    details: letter.details(),
    not_before: letter.date,
    add_numbers: letter.extra.map(number => "+{number}"),
  }
}

// With `delays`, some messages are kept from the command until the next run is over. The rules
// change after each run, for as long as there are `changes`. The last run leaves no case open.
pub fn batches_of(history: History, first: Policy, changes: [Policy], delays: Bool) -> List<Batch> {
  var steps = copy history.steps
  if history.more_steps is some(more) { steps.extend(more) }
  letters = letters_of(steps)
  var batches = List<Batch>(), given = List<Letter>(), held = List<Letter>(), policy = first
  for index, step in steps {
    if delays and step.is_held_back {
      held.push(letters[index])
    } else {
      given.push(letters[index])
    }

    if step.is_run or index == steps.size - 1 {
      until = letters.get(index + 1)?.hour else (letters[index].hour + 30)
      batches.push(Batch { policy, letters: given, until })
      given = replace(edit held, [])
      policy = changes.get(batches.size - 1) else policy
    }
  }

  end = (letters.last()?.hour else 0) + 24 * 90
  batches.push(Batch { policy, letters: given, until: end })

  // The clocks of any letters that were held back to the end have only just started.
  if not given.is_empty() {
    batches.push(Batch { policy, letters: [], until: end + 24 * 90 })
  }

  batches
}

// Returns the rules that the run went ahead with.
pub fn run_batch(edit desk: Desk, batch: Batch) -> Policy {
  (until, messages) = (moment_of(batch.until), batch.letters.map(message_of))
  desk.rules = batch.policy.rules()
  _ = desk.run(until, messages) catch NoWindow(_) {
    desk.rules = batch.policy.mended().rules()
    _ = desk.run(until, messages)
    return batch.policy.mended()
  }

  batch.policy
}

pub fn expect_files(desk: Desk, papers: Paperwork) {
  expect desk.folder.keys().sorted() == papers.folder.keys().sorted()
  for path, text in desk.folder { expect text == papers.folder[path] }
}

fn expect_model(history: History, first: Policy, changes: [Policy]) {
  var desk = Desk(), expected = Model.new(first), papers = Paperwork.new()
  for batch in batches_of(history, first, changes, delays: false) {
    policy = run_batch(edit desk, batch)
    if policy != batch.policy {
      var stuck = copy expected
      expect stuck.run(batch.policy, batch.letters, batch.until) fails NoRoom {}
    }

    expected.run(policy, batch.letters, batch.until)
    papers.add_run(policy.place, expected.entries, batch.until)
    expect_files(desk, papers)
    for index, owner in expected.owners {
      expect desk.registry.register.carriers.get(index + 1) == owner.text
    }
  }
}

test "however a history is cut into runs, and whatever its rules, it matches the model" (
  history: History,
  first: Policy,
  changes: List<Policy>,
) {
  expect_model(history, first, changes)
}

test "cases that compete to add numbers match the model" (
  steps: [Step; 24],
  first: Policy,
  changes: List<Policy>,
) {
  expect_model(contest_of(steps), first, changes)
}
