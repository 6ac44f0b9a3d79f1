// Tests of how much a store reads and writes.
import random
import system { FakeDisk }
import ./batch { Batch }
import ./journal { page_size }
import ./reminder { Time }
import ./store { Store, batch_of, commit, day, hour, new_store, review, schedules }

with Fs, Disk, FileInfo, FileControl = FakeDisk.new()

data Cost { reads: Int, bytes_written: Int }

fn cost_of<E>(work: fn() fails E) -> Cost {
  (reads, writes) = (Disk.read_at_yielding.calls.size, Disk.write_at.calls.size)
  work()
  Cost {
    reads: Disk.read_at_yielding.calls.size - reads,
    bytes_written: Disk.write_at.calls[writes..].sum(call => call.args.data.size),
  }
}

fn store_with_2000_due() -> Store {
  var store = new_store("store", day)
  expect store.apply_all(batch_of(schedules(List.filled_by(2000, id => review(id, id))))) == []
  store
}

test "taking a review doesn't read or write the pages of those that are held" {
  var store = store_with_2000_due()
  for (until, limit) in [(3 * day, 900), (2 * day, 1), (3 * day, 900)] {
    expect store.hand_out(until, limit).size == limit
  }

  expect store.advance(2 * day)
  commit(edit store)
  cost = cost_of(() => {
    expect store.hand_out(3 * day, 2).map(held => held.review.id) == [900, 1801]
    commit(edit store)
  })

  // The holds have 600 pages.
  expect 0 < cost.reads < 50 and cost.bytes_written < 50 * page_size
}

test "picking a review doesn't read or write the pages of those around it" {
  var store = store_with_2000_due()
  expect store.hand_out(2 * day, 1000).size == 1000 and store.advance(2 * day)
  commit(edit store)

  // Each of the two trees has over 300 pages.
  for id in [u64(0), 500, 999, 1999, 1500, 1000] {
    cost = cost_of(() => {
      expect store.pick(id, 3 * day) is :handed(_)
      commit(edit store)
    })

    expect 0 < cost.reads < 100 and cost.bytes_written < 50 * page_size
  }
}

// Each id has its time in the list. Then `dead_percent` of the reminders are canceled.
fn store_with(times: [Time], dead_percent: Size) -> Store {
  var store = new_store("./{times.size}", 0), added = Batch(), canceled = Batch()
  for id, due in times {
    added.add(:schedule(review(id, due)))
    if id * 37 % 100 < dead_percent { canceled.add(:cancel(u64(id))) }
  }

  expect store.apply_all(added) == [] and store.apply_all(canceled) == []
  commit(edit store)
  store
}

// What such a store writes to reach `now`, if it commits after every `max_steps`. The number of
// times has to be a multiple of 100, and `now` has to be before them all or after them all.
fn bytes_to_pour(times: [Time], now: Time, dead_percent: Size = 0, max_steps: Size? = none) -> Int {
  var store = store_with(times, dead_percent)
  cost = cost_of(() => {
    while not store.advance(now, max_steps) { commit(edit store) }
    commit(edit store)
  })

  (census, live) = (store.audit(), times.size * (100 - dead_percent) / 100)
  expect census.reminders == live and census.dead_entries == 0
  expect store.due().size == if now < times[0] { 0 } else { live }
  cost.bytes_written
}

// These share the bucket that opens at `day`.
fn times_in_one_day(count: Size) -> List<Time> { List.filled_by(count, id => day + hour + id) }

test "a pour's many dead entries aren't written again at each of its commits" {
  few = bytes_to_pour(times_in_one_day(400), day, dead_percent: 40)
  many = bytes_to_pour(times_in_one_day(3200), day, dead_percent: 40)
  expect many < 12 * few
}

test "what a pour writes is in proportion to its size, however much is dead or it pauses" {
  dead_percent = each(0, 5, 20, 35, 50, 80)
  max_steps: Size? = each(none, 1, 15)
  few = bytes_to_pour(times_in_one_day(400), day, dead_percent, max_steps)
  many = bytes_to_pour(times_in_one_day(1600), day, dead_percent, max_steps)
  expect many < 6 * few
}

test "making reminders due writes in proportion to their number, however they're crowded" {
  (start, span) = (each(60, hour, day + hour), each(1, 60, 200, hour))
  max_steps: Size? = each(none, 1, 15)
  var rng = random.new(1)
  times: List<Time> = List.filled_by(1600, _ => start + rng.below(span))
  few = bytes_to_pour(times[..400], start + span, max_steps: max_steps)
  many = bytes_to_pour(times, start + span, max_steps: max_steps)
  expect many < 6 * few
}
