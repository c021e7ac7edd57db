// What the registry tells the carriers.
import json { Json }
import time { Date }
import ./cases { Case, Wait }
import ./messages { Message }
import ./procedure { Refusal, debtor }

pub data Notice { to: Text, at: Moment, case: Text, event: Event }

// Both parties to a case get the same notices, but only its sender is told of a refused message.
pub type Event =
  | opened(Opened)
  | paused(Deadline)
  | resumed(Deadline)
  | date_changed(DateChange)
  | approved(Remarks)  // The details of an approval whose case had its window already.
  | scheduled(Transfer)
  | completed(Transfer)
  | rejected(Remarks)
  | cancelled(Remarks)
  | lapsed
  | deadline_missed(Miss)
  | miss_withdrawn(Miss)
  | refused(Refused)

pub Event is Json { tag = :member("type") }

pub data Opened {
  donor: Text,
  recipient: Text,
  numbers: List<Text>,
  due: Moment,
  not_before: Date?,
  details: Text?,
}

pub data Deadline {
  due: Moment,
  reason: Text?,
  details: Text?,
  numbers: List<Text>?,  // All of the case's, if a correction has just added to them.
}

pub data DateChange { not_before: Date, details: Text? }
pub data Transfer { window: Moment, numbers: List<Text>, details: Text? = none }
pub data Remarks { reason: Text? = none, details: Text? = none }
pub data Miss { carrier: Text, due: Moment }
pub data Refused { id: Text, reason: Refusal }

pub fn Miss.of(case: Case, wait: Wait) -> Miss {
  Miss { carrier: debtor(case, wait.owed), due: wait.due }
}

pub fn Notice.of_refusal(message: Message, reason: Refusal) -> Notice {
  event = Event.refused(Refused { id: message.id, reason })
  Notice { to: message.sender, at: message.received, case: message.case, event }
}

pub fn Event.of_opening(case: Case, details: Text?) -> Event {
  :waiting(wait) = case.stage else panic("a new case waits for an answer")
  :opened(Opened {
    donor: case.donor,
    recipient: case.recipient,
    numbers: case.number_texts(),
    due: wait.due,
    not_before: case.not_before,
    details,
  })
}

// Describes the stage that a case has just reached.
pub fn Event.of_stage(
  case: Case,
  remarks: Remarks = Remarks {},
  has_new_numbers: Bool = false,
) -> Event {
  Remarks { reason, details } = remarks
  match case.stage {
    :waiting(wait) => {
      numbers = if has_new_numbers { some(case.number_texts()) } else { none }
      deadline = Deadline { due: wait.due, reason, details, numbers }
      if wait.owed is :answer { :resumed(deadline) } else { :paused(deadline) }
    }
    :scheduled(window) => :scheduled(Transfer { window, numbers: case.number_texts(), details })
    :completed(window) => :completed(Transfer { window, numbers: case.number_texts() })
    :ended(:rejected) => :rejected(remarks)
    :ended(:cancelled) => :cancelled(remarks)
    :ended(:lapsed) => :lapsed
  }
}
