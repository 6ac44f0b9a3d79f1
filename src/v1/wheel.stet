// The buckets' chains, the clock, and the hand that follows the clock from bucket to bucket.
import bytes { Bytes }
import ../buckets { Level, bucket_count, bucket_for, opens_at }
import ./chain { Chain }
import ./page { Entry }
import ./pager { Pager }
import ../reminder { Time }

// A chain leaves its bucket to be poured, and is then `pouring` until its last page has gone.
pub type Wheel {
  pub readonly clock: Time,
  pub readonly hand: Time,
  pub readonly chains: [Chain; bucket_count],
  pub pouring: Chain,
}
  claim @hand <= @clock
  // The hand never passes a bucket that has anything in it.
  claim every bucket in 0..bucket_count {
    @chains[bucket].is_empty() or @hand < opens_at(bucket, @hand)
  }

pub Wheel is Bytes

pub fn Wheel.new(clock: Time) -> Wheel {
  Wheel { clock, hand: clock, chains: [Chain {}; bucket_count], pouring: Chain {} }
}

// Returns false for a time before the clock's.
pub fn Wheel.set_clock(edit self, now: Time) -> Bool {
  claim result == (now >= old @clock)
  claim @clock == max(now, old @clock)

  if now < @clock { return false }
  @clock = now
  true
}

pub fn Wheel.is_caught_up(self) -> Bool {
  claim result == (@hand == @clock and @pouring.is_empty())

  // Once it has caught up, nothing that's due belongs in a bucket.
  claim every due: Time {
    if result and due <= @clock { bucket_for(due, @hand) is none }
  }

  @hand == @clock and @pouring.is_empty()
}

// This counts dead entries too.
pub fn Wheel.entries_at(self, level: Level) -> Int {
  var entries = 0
  for bucket in 0..bucket_count {
    if buckets.level_of(bucket) == level { entries += @chains[bucket].size }
  }

  entries
}

// Adds the entry to its bucket, or returns false if it belongs in the ready queue.
pub fn Wheel.file(edit self, edit pages: Pager, entry: Entry) -> Bool {
  bucket = bucket_for(entry.due, @hand) else return false
  @chains[bucket].push(edit pages, entry)
  true
}

// Counts a dead entry against both of the chains that it could be in. A bucket that's mostly dead
// is swept, so that it doesn't grow for years. That's an early pour, which puts the live entries
// back.
pub fn Wheel.count_withdrawal(edit self, due: Time) {
  @pouring.withdrawals += 1
  bucket = bucket_for(due, @hand) else return
  @chains[bucket].withdrawals += 1
  if @pouring.is_empty() and @chains[bucket].is_mostly_dead() {
    @pouring = replace(edit @chains[bucket], Chain {})
  }
}

// Skips the hand to the next bucket that has entries, and starts to pour it. If the clock comes
// first, the hand stops there.
pub fn Wheel.turn(edit self) {
  require @pouring.is_empty()

  claim @clock == old @clock
  claim @hand > old @hand or @hand == @clock

  // The chain that a reminder was filed in is now being poured, or is still where it belongs.
  claim every due: Time {
    if bucket_for(due, old @hand) is some(bucket) and not (old @chains)[bucket].is_empty() {
      @pouring == (old @chains)[bucket]
        or (bucket_for(due, @hand) == bucket and @chains[bucket] == (old @chains)[bucket])
    }
  }

  spec start = @hand
  if @chains.find_where(chain => not chain.is_empty()) is some(next)
      and opens_at(next, @hand) <= @clock {
    @hand = opens_at(next, @hand)
    @pouring = replace(edit @chains[next], Chain {})
  } else {
    @hand = @clock
  }

  proof buckets.skipping_moves_nothing(start, @hand)
}
