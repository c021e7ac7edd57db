// Generates histories of one case. Histories of many cases seldom pause and resume one of them and
// then delay a reply to it.
import ./histories { Batch, day_near, numbers_to_list }
import ./model { Action, Letter, Party }
import ./policies { Policy }

// A reply that comes some hours after the one before it, and reaches the command some hours later.
pub data Move { action: u8, pause: u8, delay: u8, new_day: u8?, listed: u8 }

// What a reply says. `extra` has the numbers that a correction lists.
pub data Content { action: Action, extra: List<Int> = [] }

const actions: List<Action> = [
  :query,
  :correct,
  :approve,
  :reject,
  :query,
  :correct,
  :cancel,
  :grumble,
]

const pauses = [1, 1, 2, 5, 24]
const delays = [0, 3, 0, 12, 0, 48, 200]

fn Move.content(self, hour: Int, has_reschedules: Bool, has_additions: Bool) -> Content {
  if has_reschedules and @new_day is some(day) {
    return Content { action: :redate(day_near(hour, day)) }
  }

  action = actions[Int(@action) % actions.size]
  extra = if has_additions and action is :correct { numbers_to_list(@listed) } else { [] }
  Content { action, extra }
}

// The first replies say what's in `opening`, and their moves only time them.
pub fn one_case(
  moves: [Move],
  policy: Policy,
  has_reschedules: Bool,
  has_additions: Bool = false,
  request_delay: u8 = 0,
  opening: [Content] = [],
) -> List<Batch> {
  var hour = 10
  request = Letter { id: 0, hour, sender: :blue, case: "blue/0", action: :ask([1]) }
  var post: List<(Int, Letter)> = [(hour + delays[Int(request_delay) % delays.size], request)]
  for index, move in moves {
    hour += pauses[Int(move.pause) % pauses.size]
    content = opening.get(index) else move.content(hour, has_reschedules, has_additions)
    Content { action, extra } = content
    sender = if action is :correct | :cancel | :redate(_) { Party.blue } else { Party.red }
    arrival = hour + delays[Int(move.delay) % delays.size]
    post.push((arrival, Letter { id: post.size, hour, sender, case: "blue/0", action, extra }))
  }

  post.sort_by(((arrival, _)) => arrival)
  batches = post.map(((arrival, letter)) => Batch { policy, letters: [letter], until: arrival })
  batches + [Batch { policy, letters: [], until: 24 * 90 }]
}

// A skipped run's letters go to the next, which then has both delayed and prompt ones.
pub fn skip_runs(batches: [Batch], is_skipped: [Bool]) -> List<Batch> {
  var kept = List<Batch>(), letters = List<Letter>()
  for index, batch in batches {
    letters += batch.letters
    if is_skipped.get(index) == true { continue }
    kept.push(Batch { ..batch, letters: replace(edit letters, []) })
  }

  kept
}
