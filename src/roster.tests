import ./desk { Desk }
import ./engine
import ./helpers { moment_of }
import ./histories { History, batches_of, message_of, run_batch }
import ./model { Party }
import ./notices { Notice }
import ./policies { Policy }

// Whether the carrier had a number or an open case before a run, or heard of an open one in it.
fn is_needed(carrier: Str, before: Register, notices: [Notice]) -> Bool {
  before.carriers.values().has(carrier)
    or before.cases.any((_, case) => case.stage.is_open() and case.recipient == carrier)
    or notices.any(notice => {
      notice.to == carrier and notice.event is :opened(_) | :paused(_) | :resumed(_) | :scheduled(_)
    })
}

test "dropping a carrier stops a run that needs it, and makes no difference to any other" (
  history: History,
  policy: Policy,
) {
  // Red starts with every number, so that there are times when the others can be dropped.
  var desk = Desk()
  desk.registry.register = Register.new()
  for number in 1..=7 { _ = desk.registry.register.allocate(number, "red") }

  for batch in batches_of(history, policy, [], delays: true) {
    var before = copy desk.registry
    for letter in batch.letters { before.receive(message_of(letter)) }
    known = desk.notices.size
    in_force = run_batch(edit desk, batch).rules()
    for dropped in Party.all {
      var fewer = copy in_force
      _ = fewer.carriers.swap_remove(dropped.text)
      if is_needed(dropped.text, before.register, desk.notices[known..]) {
        expect engine.advance(fewer, before, moment_of(batch.until)) fails Unlisted { .. }
      } else {
        expect engine.advance(fewer, before, moment_of(batch.until)).notices
          == desk.notices[known..]
      }
    }
  }
}
