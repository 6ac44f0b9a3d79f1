// The changes that a caller can ask for, and when each is refused.
import ./hold { Hold }
import ./reminder { Reminder, Time }

pub type Change =
  | schedule(Reminder)
  | acknowledge(Reminder)
  | cancel(id: u64)
  | next(review: Reminder, new_time: Time)
  | hold(Hold)

pub table Refusal | message: LogLine {
  not_scheduled   | "isn't scheduled"
  other_time      | "is scheduled for another time"
  not_due         | "isn't due yet"
  other_try       | "isn't on that try"
  held            | "is held"
}

pub fn Change.id(self) -> u64 {
  match self {
    :schedule(review) | :acknowledge(review) | :next(review, _) => review.id
    :cancel(id) => id
    :hold(wanted) => wanted.review.id
  }
}

// `scheduled` is the time that the reminder has now, if it has one. A hold that passes this may
// still be on the wrong try.
pub fn Change.refusal(self, scheduled: Time?, clock: Time) -> Refusal? {
  claim if self is :schedule(_) { result is none }
  claim if self is :cancel(_) { (result is none) == (scheduled is not none) }
  claim if self is :acknowledge(review) | :next(review, _) {
    (result is none) == (scheduled == review.due and review.due <= clock)
  }

  // No acknowledgement, however late or mistaken, costs a learner a review that's still to come.
  claim if self is :acknowledge(_) | :next(_, _) and scheduled is some(due) and due > clock {
    result is not none
  }

  if self is :schedule(_) { return none }
  due = scheduled else return :not_scheduled
  (:acknowledge(review) | :next(review, _) | :hold(Hold { review, .. })) = self else return none
  if review.due != due { :other_time } else if due > clock { :not_due } else { none }
}

// Whether a review still has its hold and its count once the change has been made.
pub fn Change.keeps_hold(self, scheduled: Time?) -> Bool {
  self is :hold(_) or (self is :schedule(review) and review.due == scheduled)
}

// Whenever an `ack` would be refused, so are a `next` and a `hold`, and for the same reason.
pub proof fn refusals_match_ack(wanted: Hold, new_time: Time, scheduled: Time?, clock: Time) {
  spec of_ack = Change.acknowledge(wanted.review).refusal(scheduled, clock)

  claim Change.next(wanted.review, new_time).refusal(scheduled, clock) == of_ack
  claim Change.hold(wanted).refusal(scheduled, clock) == of_ack
}
