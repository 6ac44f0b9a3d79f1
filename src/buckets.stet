// The wheel's geometry: which bucket a reminder belongs in, and when each bucket has to be poured.
//
// The wheel has a hand, which is the time that pouring has reached. A reminder goes in the finest
// level whose current turn includes its time. A bucket opens when the hand reaches its start.
must not panic

import ./reminder { Time }

// A bucket covers `span` seconds, and a level's buckets together cover one `turn`, which is the
// next level's span. So a month is 30 days here, and a year is 12 of those. Neither follows the
// calendar.
pub table Level | span: Int     | turn: Int       | first_bucket: Int {
  minute        | 60            | 3600            | 0
  hour          | 3600          | 86_400          | 60
  day           | 86_400        | 2_592_000       | 84
  month         | 2_592_000     | 31_104_000      | 114
  year          | 31_104_000    | 3_110_400_000   | 126
  century       | 3_110_400_000 | 255_052_800_000 | 226
}

pub const bucket_count = 308

// Buckets are numbered through all the levels, from the finest to the coarsest.
pub type Bucket = Int where 0 <= it < bucket_count

pub table level_of(bucket: Bucket) -> Level {
  0..=59    => :minute
  60..=83   => :hour
  84..=113  => :day
  114..=125 => :month
  126..=225 => :year
  else      => :century
}

// The first second that the bucket covers, in the turn that the hand is in.
pub fn opens_at(bucket: Bucket, hand: Time) -> Int {
  level = level_of(bucket)
  hand / level.turn * level.turn + (bucket - level.first_bucket) * level.span
}

// Returns none for a time in the hand's minute or before it, which belongs in the ready queue.
pub fn bucket_for(due: Time, hand: Time) -> Bucket? {
  claim (result is none) == (due / 60 <= hand / 60)

  // The bucket hasn't been passed, and will be poured no later than the reminder is due.
  claim if result is some(bucket) { hand < opens_at(bucket, hand) <= due }
  claim if result is some(bucket) { due < opens_at(bucket, hand) + level_of(bucket).span }

  if due / Level.minute.span <= hand / Level.minute.span { return none }
  level = level_for(due, hand)
  level.first_bucket + due % level.turn / level.span
}

// Like `bucket_for`, for a number from a page. One that isn't a time belongs in no bucket.
pub fn home_of(due: Int, hand: Time) -> Bucket? { bucket_for(try Time.of(due), hand) }

fn level_for(due: Time, hand: Time) -> Level {
  if is_same_turn(:minute, due, hand) { return :minute }
  if is_same_turn(:hour, due, hand) { return :hour }
  if is_same_turn(:day, due, hand) { return :day }
  if is_same_turn(:month, due, hand) { return :month }
  if is_same_turn(:year, due, hand) { return :year }
  :century
}

fn is_same_turn(level: Level, a: Time, b: Time) -> Bool { a / level.turn == b / level.turn }

// Where each level's current turn starts. This is a quicker way to ask `bucket_for` about many
// times, with no branch that depends on the level.
pub type Dial { pub readonly hand: Time, next_minute: Int, starts: [Time; 6] }
  claim @next_minute == @hand / 60 * 60 + 60
  claim @starts == turn_starts(@hand)

inline fn turn_starts(hand: Time) -> [Time; 6] {
  [
    turn_start(:minute, hand),
    turn_start(:hour, hand),
    turn_start(:day, hand),
    turn_start(:month, hand),
    turn_start(:year, hand),
    0,
  ]
}

inline fn turn_start(level: Level, hand: Time) -> Time { hand / level.turn * level.turn }

pub fn Dial.new(hand: Time) -> Dial {
  Dial { hand, next_minute: hand / 60 * 60 + 60, starts: turn_starts(hand) }
}

pub inline fn Dial.bucket_for(self, due: Time) -> Bucket? {
  claim result == bucket_for(due, @hand)

  if due < @next_minute { return none }
  index = @is_past(:minute, due)
    + @is_past(:hour, due)
    + @is_past(:day, due)
    + @is_past(:month, due)
    + @is_past(:year, due)
  level = Level.all[index]
  level.first_bucket + (due - @starts[index]) / level.span
}

inline fn Dial.is_past(self, level: Level, due: Time) -> Int {
  Int(due >= @starts[Int(level)] + level.turn)
}

// The hand can skip any distance short of a reminder's bucket, and the reminder needn't move.
pub proof fn skipping_moves_nothing(hand: Time, later: Time) {
  claim every due: Time {
    if bucket_for(due, hand) is some(bucket) and hand <= later < opens_at(bucket, hand) {
      bucket_for(due, later) == bucket
    }
  }
}

// A pour moves each reminder to a finer level or the ready queue, so it never goes round in
// circles.
pub proof fn pouring_refines(due: Time, bucket: Bucket, hand: Time, opening: Time) {
  require bucket_for(due, hand) == bucket, opening == opens_at(bucket, hand)

  claim if bucket_for(due, opening) is some(next) { level_of(next).span < level_of(bucket).span }
}

// The buckets that are ahead of the hand open one at a time, in the order of their numbers.
pub proof fn buckets_open_in_order(first: Bucket, second: Bucket, hand: Time) {
  require first < second, hand < opens_at(second, hand)

  claim opens_at(first, hand) < opens_at(second, hand)
}
