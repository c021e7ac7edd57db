// What the registry tells the carriers.
import json { Json }
import time { Date }
import ./cases { Case, Wait }
import ./procedure { Refusal, debtor }

pub data Notice { to: Text, at: Moment, case: Text, event: Event }

// Both parties to a case get the same notices, but only its sender is told of a refused message.
pub type Event =
  | opened(Opened)
  | paused(Deadline)
  | resumed(Deadline)
  | date_changed(DateChange)
  | approved(Remarks)  // The details of an approval whose case had its window already.
  | scheduled(Transfer)
  | completed(Transfer)
  | rejected(Remarks)
  | cancelled(Remarks)
  | lapsed
  | deadline_missed(Miss)
  | miss_withdrawn(Miss)
  | refused(Refused)

pub Event is Json { tag = :member("type") }

pub data Opened {
  donor: Text,
  recipient: Text,
  numbers: List<Text>,
  due: Moment,
  not_before: Date?,
  details: Text?,
}

pub data Deadline {
  due: Moment,
  reason: Text?,
  details: Text?,
  numbers: List<Text>?,  // All of the case's, if a correction has just added to them.
}

pub data DateChange { not_before: Date, details: Text? }
pub data Transfer { window: Moment, numbers: List<Text>, details: Text? = none }
pub data Remarks { reason: Text? = none, details: Text? = none }
pub data Miss { carrier: Text, due: Moment }
pub data Refused { id: Text, reason: Refusal }

pub fn Miss.of(case: Case, wait: Wait) -> Miss {
  Miss { carrier: debtor(case, wait.owed), due: wait.due }
}
