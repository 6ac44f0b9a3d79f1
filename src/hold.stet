// What's kept for a review that has been taken.
import ./damage { insist }
import ./reminder { Reminder, Time }

// `tries` counts how often the review has been taken. A hold is kept even after it has run out.
pub data Hold { review: Reminder, tries: u64, until: Time }

pub fn Hold.untaken(review: Reminder) -> Hold { Hold { review, tries: 0, until: 0 } }

pub fn Hold.is_held(self, clock: Time) -> Bool { clock < @until }

// The hold that the review gets when it's taken once more.
pub fn Hold.renewed(self, until: Time) -> Hold { Hold { ..self, tries: @tries + 1, until } }

// Reports damage if a hold that was read from a page could never have been saved.
pub fn check_holds(holds: [Hold], hand: Time) {
  insist(holds.all(held => held.review.due <= hand), "a review was taken too soon")
  insist(holds.all(held => held.tries > 0), "a taken review has no count")
}
