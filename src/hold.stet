// What's kept for a review that has been taken.
import ./reminder { Reminder, Time }

// `tries` counts how often the review has been taken. A hold is kept even after it has run out.
pub data Hold { review: Reminder, tries: u64, until: Time }
