// The changes that a caller can ask for, and when each is refused.
import ./reminder { Reminder, Time }

pub type Change = schedule(Reminder) | acknowledge(Reminder) | cancel(id: u64)

pub table Refusal | message: LogLine {
  not_scheduled   | "isn't scheduled"
  other_time      | "is scheduled for another time"
  not_due         | "isn't due yet"
}

pub fn Change.id(self) -> u64 {
  match self {
    :schedule(review) | :acknowledge(review) => review.id
    :cancel(id) => id
  }
}

pub data BadLine { number: Int, problem: LogLine }

// Reads a change from each line. The last one needs its newline too, since a line that was cut
// short could name another reminder, or an earlier time.
pub fn parse_batch(input: [u8]) -> List<Change> {
  var batch = List<Change>(), unread = input
  while not unread.is_empty() {
    number = batch.size + 1
    (line, some(rest)) = unread.cut('\n')
      else fail BadLine { number, problem: "expected a newline at the end" }
    change = parse_line(line)
      else fail BadLine { number, problem: "expected schedule ID TIME, ack ID TIME or cancel ID" }
    batch.push(change)
    unread = rest
  }

  batch
}

fn parse_line(line: [u8]) -> Change? {
  match (try line.utf8()).words().list() {
    ["schedule", id, time] => :schedule(try parse_reminder(id, time))
    ["ack", id, time] => :acknowledge(try parse_reminder(id, time))
    ["cancel", id] => :cancel(try id.to_u64())
    else => none
  }
}

fn parse_reminder(id: Str, time: Str) -> Reminder? {
  Reminder { id: try id.to_u64(), due: try reminder.parse_time(time) }
}

// `scheduled` is the time that the reminder has now, if it has one.
pub fn Change.refusal(self, scheduled: Time?, clock: Time) -> Refusal? {
  claim if self is :schedule(_) { result is none }
  claim if self is :cancel(_) { (result is none) == (scheduled is not none) }
  claim if self is :acknowledge(review) {
    (result is none) == (scheduled == review.due and review.due <= clock)
  }

  // No acknowledgement, however late or mistaken, costs a learner a review that's still to come.
  claim if self is :acknowledge(_) and scheduled is some(due) and due > clock { result is not none }

  if self is :schedule(_) { return none }
  due = scheduled else return :not_scheduled
  :acknowledge(review) = self else return none
  if review.due != due { :other_time } else if due > clock { :not_due } else { none }
}
