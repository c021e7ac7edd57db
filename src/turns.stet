// A case only remembers the wait that it's in. To judge a delayed reply, this works out whose turn
// it was at an earlier time from the replies that the case has accepted, which may be in any order.
import ./cases { Owed, Wait }
import ./messages { Reply }

pub data Accepted { reply: Reply, received: Moment }

table meets(reply: Reply, owed: Owed) -> Bool {
  :approval or :objection(_) | :answer        => true
  :correction                | :correction(_) => true
  _                          | _              => false
}

// What the replies up to this time had left owing. It's for times before the case ended, so each
// objection paused it. The donor's time left isn't known, and is given as 0.
pub fn owed_at(accepted: [Accepted], at: Moment) -> Owed? {
  earlier = accepted.filter(each => each.received <= at).map(each => each.reply)
  if earlier.has(:approval) { return none }
  pauses = earlier.count(reply => reply is :objection(_))
  if pauses > earlier.count(reply => reply is :correction) { :correction(0s) } else { :answer }
}

// The rest of the wait that the case was in at this time, if a later reply met its deadline. That
// reply was in time, so anything before it was too.
pub fn met_wait(accepted: [Accepted], at: Moment) -> Wait? {
  owed = try owed_at(accepted, at)
  later = accepted.filter(each => each.received > at and meets(each.reply, owed))
  Wait { owed, since: at, due: try later.map(each => each.received).min() }
}
