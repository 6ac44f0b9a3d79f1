// Helpers for all the tests of a store, and the tests of it as a whole.
import random
import system { FakeDisk }
import ./generators { random_batch, random_time }
import ./model { Model, apply_to_both }
import ./reminder { max_time }

with Fs, Disk, FileInfo, FileControl = FakeDisk.new()

pub const small = Tuning {
  cells_per_page: 4,
  entries_per_step: 4,
  pages_per_commit: 6,
  extents_in_header: 4,
  unmerged_runs: 3,
  dead_in_paused_pour: 1,
  uncrowded_minute: 4,
  runs_in_crowd: 5,
}

pub const hour = 3600
pub const day = 24 * hour

pub fn review(id: Int, due: Time) -> Reminder { Reminder { id: u64(id), due } }

pub fn new_store(folder: Path, clock: Time) -> Store {
  create(folder, clock)
  open(folder, small)
}

pub fn reopen() -> Store { open("store", small) }

pub fn saved_due_list() -> List<Reminder> {
  with_store("store", small, (edit store) => store.due())
}

pub fn batch_of(given: [Change]) -> Batch {
  var packed = Batch(block_size: 8, section_size: 32)
  for change in given { packed.add(change) }
  packed
}

pub fn schedules(reviews: [Reminder]) -> List<Change> {
  reviews.map(wanted => Change.schedule(wanted))
}

// Schedules them one at a time, and commits along the way.
pub fn schedule_all(edit store: Store, reviews: [Reminder]) {
  for wanted in reviews {
    refusal = store.apply(:schedule(wanted))
    expect refusal is none
    if store.pages.should_commit() { store.commit() }
  }
}

// Test files that aren't part of this module can't call the method.
pub fn commit(edit store: Store) { store.commit() }

test "a review is due from its exact second until it's acknowledged" {
  var store = new_store("store", 0)
  schedule_all(edit store, [review(1, day + 30)])
  expect store.advance(day + 29) and store.due() == []
  expect store.apply(:acknowledge(review(1, day + 30))) == :not_due
  expect store.advance(day + 30) and store.due() == [review(1, day + 30)]
  expect store.advance(900 * day) and store.due() == [review(1, day + 30)]
  expect store.apply(:acknowledge(review(1, day + 30))) is none and store.due() == []
  expect store.apply(:acknowledge(review(1, day + 30))) == :not_scheduled
}

test "the clock never goes back, and a store is only created once" {
  expect with_store("store", (edit store) => store.clock()) fails StoreError.missing
  create("store", 100)
  expect create("store", 5) fails StoreError.exists
  expect with_store("store", (edit store) => store.advance(99)) fails StoreError.clock_is_later(100)
}

fn take_random_step(edit store: Store, edit model: Model, edit rng: random.Rng, takes: Bool) {
  id = u64(rng.below(30))
  var time = random_time(edit rng, model.clock)

  // Reminders that share a time make chains of several pages.
  if rng.below(2) == 0 and rng.choice(model.times.values()) is some(taken) { time = taken }
  match rng.below(16) {
    0 => expect store.apply(:cancel(id)) == model.apply(:cancel(id))
    1 | 2 => {
      delivered = Reminder {
        id,
        due: if rng.below(4) > 0 { model.times.get(id) else 0 } else { time },
      }

      is_due = model.due().has(delivered)
      expect (store.apply(:acknowledge(delivered)) is none) == is_due
      _ = model.apply(:acknowledge(delivered))
    }
    3 | 4 => {
      model.clock = max(model.clock, time)
      _ = store.advance(model.clock, max_steps: rng.below(6))
    }
    5 => {
      limit = rng.below(40)
      expect store.due(limit) == model.due().first_items(limit)
    }
    6 | 7 => apply_to_both(edit store, edit model, random_batch(model, edit rng))
    8 | 9 if takes and model.clock < max_time => {
      (until, limit) = (max(time, model.clock + 1), rng.below(12))
      expect store.hand_out(until, limit) == model.hand_out(until, limit)
    }
    10 if takes and rng.choice(model.holds.values()) is some(held) => {
      model.clock = max(model.clock, held.until - rng.below(2))
      _ = store.advance(model.clock, max_steps: rng.below(6))
    }
    11 if takes => {
      given =
        random_batch(model, edit rng).filter(change => change is :hold(_) or rng.below(5) == 0)
      apply_to_both(edit store, edit model, given)
    }
    else => {
      expect store.apply(:schedule(Reminder { id, due: time })) is none
      _ = model.apply(:schedule(Reminder { id, due: time }))
    }
  }

  if takes and model.clock < max_time and rng.below(5) == 0 {
    until = max(time, model.clock + 1)
    expect store.pick(id, until) == model.pick(id, until)
  }

  expect store.scheduled_time(id) == model.times.get(id)
  most = rng.below(40)
  expect store.list_taken(most) == model.taken().first_items(most)
}

test "the store agrees with a plain map" (seed: u64, start: Time) {
  expect_agreement(seed, start, takes: false)
}

test "a store whose reviews are taken and picked agrees with a plain map" (seed: u64, start: Time) {
  expect_agreement(seed, start, takes: true)
}

fn expect_agreement(seed: u64, start: Time, takes: Bool) {
  var rng = random.new(seed), model = Model { clock: start }
  create("store", start)
  for _ in 0..8 {
    with_store(
      "store",
      small,
      (edit store) => for _ in 0..20 { take_random_step(edit store, edit model, edit rng, takes) },
    )

    expect with_store("store", small, (edit store) => store.audit()).reminders == model.times.size
  }

  var store = reopen()
  model.clock = max_time
  expect store.advance(max_time) and store.due() == model.due()
}
