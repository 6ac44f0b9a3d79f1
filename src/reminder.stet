// Reminders, and how their times are read and written.
import time

// The last second of the year 9999, where RFC 3339 ends.
pub const max_time = 253_402_300_799

// Seconds since the start of 1970, in UTC.
pub type Time = Int where 0 <= it <= max_time

pub data Reminder { id: u64, due: Time }

// Reads seconds since 1970, or an RFC 3339 timestamp. A fraction of a second is refused, because
// dropping it would deliver a review early.
pub fn parse_time(text: Str) -> Time? {
  if text.parse_digits(10) is some(seconds) { return Time.of(seconds) }
  timestamp = time.Timestamp.parse(text) catch _ { return none }
  if has_fraction(text) { none } else { Time.of(timestamp.to_parts().0) }
}

// This goes by the text, since a Timestamp only keeps nine digits of a fraction.
fn has_fraction(text: Str) -> Bool {
  (_, some(fraction)) = text.cut('.') else return false
  fraction.bytes.first_where(byte => byte != '0') is some(next) and next.is_digit()
}

pub fn format_time(seconds: Time) -> Text { "{time.Timestamp.of(Moment.from_seconds(seconds))}" }
