// The ids that accepted messages have taken, and which other messages that bars.
import ./messages { Message, full_id }
import ./registry { Verdict }

// Several accepted messages can share an id, but at most one of them was never refused.
type Holder = never_refused(received: Moment) | made_good

pub type TakenIds { holders: Map<Text, Holder> = Map() }

pub fn TakenIds.new() -> TakenIds { TakenIds {} }

pub fn TakenIds.add(edit self, message: Message, was_refused: Bool) {
  edit holder = @holders.get_or_insert(full_id(message.sender, message.id), :made_good)
  if not was_refused { holder = :never_refused(message.received) }
}

// A refusal leaves the sender free to use the id again. So a message that's tried again is only
// barred if it was a duplicate all along.
pub fn TakenIds.bars(self, message: Message, so_far: Verdict) -> Bool {
  holder = @holders.get(full_id(message.sender, message.id)) else return false
  :refused(reason) = so_far else return true
  reason is :duplicate_id or (holder is :never_refused(received) and received < message.received)
}
