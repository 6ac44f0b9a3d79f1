import ./reminder { max_time }

test bucket_for {
  0, 100                 => none
  119, 100               => none
  120, 100               => 2
  3599, 100              => 59
  3600, 3599             => 61
  86_400, 0              => 85
  2_592_000, 0           => 115
  31_104_000, 31_103_999 => 127
  max_time, 0            => 307
}

test "each level's buckets fill one bucket of the next" {
  var first = 0, span = 60
  for level in Level.all {
    expect level.first_bucket == first and level.span == span and level.turn % span == 0
    count = level.turn / span
    for bucket in first..first + count { expect level_of(bucket) == level }
    (first, span) = (first + count, level.turn)
  }

  expect first == bucket_count and span > max_time
}

test "a dial agrees with bucket_for at the edges of the buckets" (hand: Time, bucket: Bucket) {
  opening = opens_at(bucket, hand)
  for time in [opening - 1, opening, opening + level_of(bucket).turn, hand, max_time] {
    if Time.of(time) is some(due) { expect Dial(hand).bucket_for(due) == bucket_for(due, hand) }
  }
}
