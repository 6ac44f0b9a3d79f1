// The changes that a caller can ask for, and when each is refused.
import ./reminder { Reminder, Time }

pub type Change =
  | schedule(Reminder)
  | acknowledge(Reminder)
  | cancel(id: u64)
  | next(review: Reminder, new_time: Time)

pub table Refusal | message: LogLine {
  not_scheduled   | "isn't scheduled"
  other_time      | "is scheduled for another time"
  not_due         | "isn't due yet"
}

pub fn Change.id(self) -> u64 {
  match self {
    :schedule(review) | :acknowledge(review) | :next(review, _) => review.id
    :cancel(id) => id
  }
}

// `scheduled` is the time that the reminder has now, if it has one.
pub fn Change.refusal(self, scheduled: Time?, clock: Time) -> Refusal? {
  claim if self is :schedule(_) { result is none }
  claim if self is :cancel(_) { (result is none) == (scheduled is not none) }
  claim if self is :acknowledge(review) | :next(review, _) {
    (result is none) == (scheduled == review.due and review.due <= clock)
  }

  // No acknowledgement, however late or mistaken, costs a learner a review that's still to come.
  claim if self is :acknowledge(_) | :next(_, _) and scheduled is some(due) and due > clock {
    result is not none
  }

  if self is :schedule(_) { return none }
  due = scheduled else return :not_scheduled
  (:acknowledge(review) | :next(review, _)) = self else return none
  if review.due != due { :other_time } else if due > clock { :not_due } else { none }
}

// Whether a review still has its hold and its count once the change has been made.
pub fn Change.keeps_hold(self, scheduled: Time?) -> Bool {
  self is :schedule(review) and review.due == scheduled
}

pub proof fn refusals_match_ack(review: Reminder, new_time: Time, scheduled: Time?, clock: Time) {
  claim Change.next(review, new_time).refusal(scheduled, clock)
    == Change.acknowledge(review).refusal(scheduled, clock)
}
