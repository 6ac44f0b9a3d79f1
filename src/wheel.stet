// The clock, the hand that follows it from bucket to bucket, and how much each bucket's chain has.
import bytes { Bytes }
import ./buckets { Bucket, Dial, Level, bucket_count, bucket_for, opens_at }
import ./page { Entry }
import ./reminder { Time }

// When a reminder is withdrawn, by moving or removing it, its entry stays in the chain as a dead
// one. `size` includes those.
pub data Chain { size: Size = 0, withdrawals: Size = 0 }

pub fn Chain.is_empty(self) -> Bool { @size == 0 }

fn Chain.is_mostly_dead(self) -> Bool { @withdrawals > @size / 2 }

// A chain leaves its bucket to be poured, and is then `pouring` until its last page has gone.
pub type TimingWheel {
  pub readonly clock: Time,
  pub readonly hand: Time,
  pub readonly chains: List<Chain>,
  pub pouring: Chain,
}
  claim @chains.size == bucket_count and @hand <= @clock
  // The hand never passes a bucket that has anything in it.
  claim every bucket in 0..bucket_count {
    @chains[bucket].is_empty() or @hand < opens_at(bucket, @hand)
  }

pub TimingWheel is Bytes

pub fn TimingWheel.new(clock: Time) -> TimingWheel {
  TimingWheel { clock, hand: clock, chains: List.filled(bucket_count, Chain {}), pouring: Chain {} }
}

// Returns false for a time before the clock's.
pub fn TimingWheel.set_clock(edit self, now: Time) -> Bool {
  claim result == (now >= old @clock)
  claim @clock == max(now, old @clock)

  if now < @clock { return false }
  @clock = now
  true
}

pub fn TimingWheel.is_caught_up(self) -> Bool {
  claim result == (@hand == @clock and @pouring.is_empty())

  // Once it has caught up, nothing that's due belongs in a bucket.
  claim every due: Time {
    if result and due <= @clock { bucket_for(due, @hand) is none }
  }

  @hand == @clock and @pouring.is_empty()
}

// This counts dead entries too.
pub fn TimingWheel.entries_at(self, level: Level) -> Int {
  var entries = 0
  for bucket in 0..bucket_count {
    if buckets.level_of(bucket) == level { entries += @chains[bucket].size }
  }

  entries
}

// Counts new entries, and passes each on with its bucket, or none if it belongs in the ready queue.
pub inline fn TimingWheel.file<E>(edit self, entries: [Entry], put: fn(Bucket?, Entry) fails E) {
  dial = Dial(@hand)
  for entry in entries {
    if dial.bucket_for(entry.due) is some(bucket) {
      @chains[bucket].size += 1
      put(bucket, entry)
    } else {
      put(none, entry)
    }
  }
}

// Counts a dead entry against the bucket that has it, or will once the pour ends. Returns none if
// it belongs in no bucket, and so has to be in the chain that's being poured.
pub fn TimingWheel.count_withdrawal(edit self, due: Time) -> Bucket? {
  bucket = bucket_for(due, @hand)
  if bucket is some(number) { @chains[number].withdrawals += 1 } else { @pouring.withdrawals += 1 }
  bucket
}

// A bucket that's mostly dead is swept, so that it doesn't grow for years. That's an early pour,
// which puts the live entries back. Returns the bucket, if there is one.
pub fn TimingWheel.start_sweep(edit self) -> Bucket? {
  require @pouring.is_empty()

  bucket = try @chains.find_where(chain => chain.is_mostly_dead())
  @pouring = replace(edit @chains[bucket], Chain {})
  bucket
}

// Skips the hand to the next bucket that has entries, and starts to pour it. If the clock comes
// first, the hand stops there, and this returns none.
pub fn TimingWheel.turn(edit self) -> Bucket? {
  require @pouring.is_empty()

  claim @clock == old @clock
  claim @hand > old @hand or @hand == @clock

  // The chain that a reminder was filed in is now being poured, or is still where it belongs.
  claim every due: Time {
    if bucket_for(due, old @hand) is some(bucket) and not (old @chains)[bucket].is_empty() {
      (result == bucket and @pouring == (old @chains)[bucket])
        or (bucket_for(due, @hand) == bucket and @chains[bucket] == (old @chains)[bucket])
    }
  }

  spec start = @hand
  var opened: Bucket? = none
  if @chains.find_where(chain => not chain.is_empty()) is some(next)
      and opens_at(next, @hand) <= @clock {
    @hand = opens_at(next, @hand)
    @pouring = replace(edit @chains[next], Chain {})
    opened = next
  } else {
    @hand = @clock
  }

  proof buckets.skipping_moves_nothing(start, @hand)
  opened
}
