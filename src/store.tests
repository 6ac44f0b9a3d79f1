import random
import system { FakeDisk }
import ./generators { random_batch, random_time }
import ./model { Model, apply_in_turn, apply_to_both }
import ./reminder { max_time }

with Fs, Disk, FileInfo, FileControl = FakeDisk.new()

pub const small = Tuning {
  cells_per_page: 4,
  entries_per_step: 4,
  pages_per_commit: 6,
  extents_in_header: 4,
  unmerged_runs: 3,
  dead_in_paused_pour: 1,
  uncrowded_minute: 4,
  runs_in_crowd: 5,
}

pub const hour = 3600
pub const day = 24 * hour

pub fn review(id: Int, due: Time) -> Reminder { Reminder { id: u64(id), due } }

pub fn new_store(folder: Path, clock: Time) -> Store {
  create(folder, clock)
  open(folder, small)
}

pub fn reopen() -> Store { open("store", small) }

pub fn saved_due_list() -> List<Reminder> {
  with_store("store", small, (edit store) => store.due())
}

pub fn batch_of(given: [Change]) -> Batch {
  var packed = Batch(block_size: 8, section_size: 32)
  for change in given { packed.add(change) }
  packed
}

pub fn schedules(reviews: [Reminder]) -> List<Change> {
  reviews.map(wanted => Change.schedule(wanted))
}

// Schedules them one at a time, and commits along the way.
pub fn schedule_all(edit store: Store, reviews: [Reminder]) {
  for wanted in reviews {
    refusal = store.apply(:schedule(wanted))
    expect refusal is none
    if store.pages.should_commit() { store.commit() }
  }
}

// Test files that aren't part of this module can't call the method.
pub fn commit(edit store: Store) { store.commit() }

test "a review is due from its exact second until it's acknowledged" {
  var store = new_store("store", 0)
  schedule_all(edit store, [review(1, day + 30)])
  expect store.advance(day + 29) and store.due() == []
  expect store.apply(:acknowledge(review(1, day + 30))) == :not_due
  expect store.advance(day + 30) and store.due() == [review(1, day + 30)]
  expect store.advance(900 * day) and store.due() == [review(1, day + 30)]
  expect store.apply(:acknowledge(review(1, day + 30))) is none and store.due() == []
  expect store.apply(:acknowledge(review(1, day + 30))) == :not_scheduled
}

test "a review is held until its exact second, and then has its old place" {
  var store = new_store("store", 100)
  schedule_all(edit store, [review(1, 50), review(2, 60)])
  expect store.hand_out(100, limit: each(0, 1)) fails StoreError.until_has_come(100)
  expect store.hand_out(day, limit: 1) == [Hold { review: review(1, 50), tries: 1, until: day }]
  expect store.advance(day - 1) and store.hand_out(2 * day).map(held => held.review.id) == [2]

  schedule_all(edit store, [review(3, 55), review(4, 45)])
  expect store.advance(day)
  expect store.hand_out(2 * day).map(held => (held.review.id, held.tries))
    == [(4, 1), (1, 2), (3, 1)]
  expect store.due().map(listed => listed.id) == [4, 1, 3, 2] and store.status().ready == 4
}

test "a review can be picked from the second it's due, and again from the second its hold ends" {
  var store = new_store("store", 0)
  wanted = review(1, day + 30)
  schedule_all(edit store, [wanted])
  expect store.pick(each(1, 2), 0) fails StoreError.until_has_come(0)
  expect store.pick(2, 2 * day) == :refused(:not_scheduled)
  expect store.advance(day + 29) and store.pick(1, 2 * day) == :refused(:not_due)

  first = Hold { review: wanted, tries: 1, until: 2 * day }
  expect store.advance(day + 30) and store.pick(1, 2 * day) == :handed(first)
  expect store.advance(2 * day - 1) and store.pick(1, max_time) == :refused(:held)
  expect store.hand_out(max_time) == [] and store.list_taken() == [first]
  expect store.advance(2 * day)
  expect store.pick(1, max_time) == :handed(Hold { review: wanted, tries: 2, until: max_time })
}

test "picking a review leaves all the others alone, wherever it stands" (seed: u64) {
  var rng = random.new(seed), store = new_store("store", day)
  var reviews = List.filled_by(40, id => review(id, rng.below(10)))
  expect store.apply_all(batch_of(schedules(reviews))) == []
  order = store.due()
  for tries in u64(1)..=2 {
    rng.shuffle(edit reviews)
    for wanted in reviews {
      others = store.list_taken().filter(held => held.review != wanted)
      picked = Hold { review: wanted, tries, until: store.clock() + 1 + rng.below(hour) }
      expect store.pick(wanted.id, picked.until) == :handed(picked)
      expect store.list_taken().filter(held => held != picked) == others and store.due() == order
    }

    expect store.audit().reminders == 40 and store.advance(store.clock() + hour)
  }
}

test "a late acknowledgement leaves a rescheduled review alone" {
  var store = new_store("store", 100)
  schedule_all(edit store, [review(1, 50), review(1, 90)])
  expect store.apply(:acknowledge(review(1, 50))) == :other_time
  expect store.due() == [review(1, 90)]
}

test "a review that's moved at any step of a pour is delivered once, at its new time" {
  var store = new_store("store", 0)
  schedule_all(edit store, List.filled_by(9, id => review(id, day + hour + 60)))
  _ = store.advance(2 * day, max_steps: each(0..14))

  moved = review(each(0, 8), each(5, day + hour + 60, day + 2 * hour, 3 * day))
  schedule_all(edit store, [review(Int(moved.id), 9 * day), moved])
  expect store.audit().reminders == 9
  expected: List<Reminder> = if moved.due <= 2 * day { [moved] } else { [] }
  expect store.due().filter(listed => listed.id == moved.id) == expected
  expect store.advance(10 * day) and store.due().filter(listed => listed.id == moved.id) == [moved]
}

test "a long chain is poured a few entries at a step" {
  create("store", 0)
  var store = open("store", Tuning { ..small, uncrowded_minute: 10 })
  schedule_all(edit store, List.filled_by(10, id => review(id, hour + id)))
  for size in [10, 8, 4] {
    expect not store.advance(hour, max_steps: 1) and store.wheel.pouring.size == size
  }

  expect store.advance(hour, max_steps: 1) and store.ready.size == 10
}

test "a crowded minute is set aside in a few runs, and then made ready a few entries at a step" {
  var store = new_store("store", 0)
  schedule_all(edit store, List.filled_by(100, id => review(id * 37 % 100, hour)))
  expect not store.advance(hour, max_steps: 1)
  for unpoured in [96, 92, 68, 44, 20, 0] {
    expect not store.advance(hour, max_steps: 1) and store.unpoured() == unpoured
    expect store.ready.size == 4 and store.status().wheel.pouring.size == 96
  }

  for ready in 8..=100 by 4 {
    expect store.advance(hour, max_steps: 1) == (ready == 100) and store.ready.size == ready
    expect store.audit().reminders == 100
  }

  expect store.due() == List.filled_by(100, id => review(id, hour))
}

test "a review that's changed at any step of a crowded minute's pour keeps one live entry" {
  var store = new_store("store", 0), model = Model { clock: 2 * hour }
  reviews = List.filled_by(24, id => review(id, hour + id % 2))
  apply_to_both(edit store, edit model, schedules(reviews))
  _ = store.advance(model.clock, max_steps: each(0..13))

  named = model.due()[each(0, 11, 23)]
  given = each(
    [Change.cancel(named.id)],
    [:next(named, hour + 1)],
    [:schedule(Reminder { ..named, due: day })],
    model.due()[1..].map(listed => Change.acknowledge(listed)),
    model.due().map(listed => Change.cancel(listed.id)),
  )

  apply_to_both(edit store, edit model, given)
  expect store.audit().reminders == model.times.size and store.due() == model.due()
  expect store.audit().reminders == model.times.size
}

test "a crowded minute that an earlier release began to pour is finished" {
  create("store", 0)
  reviews = List.filled_by(40, id => review(id, hour))
  with_store("store", Tuning { ..small, uncrowded_minute: 40 }, (edit store) => {
    schedule_all(edit store, reviews)
    expect not store.advance(hour, max_steps: 5)
    store.crowd = Crowd {}
  })

  while not with_store("store", small, (edit store) => store.advance(hour, max_steps: 1)) {}
  expect saved_due_list() == reviews

  // Once the pour is over, that release can read the root again.
  expect bytes.try_decode<RootRecord>(reopen().pages.root()) is not none
}

test "a paused pour is saved with the counts that the last release goes by" {
  create("store", 0)
  with_store("store", small, (edit store) => {
    schedule_all(edit store, List.filled_by(12, id => review(id, hour)))
    expect not store.advance(hour, max_steps: 1)
  })

  for (left, in_crowd) in [(8, 0), (8, 4), (8, 8), (4, 4)] {
    expect not with_store("store", small, (edit store) => store.advance(hour, max_steps: 1))
    saved = try bytes.try_decode<RootWithCrowd>(reopen().pages.root())
    expect saved.root.wheel.pouring.size == left and saved.crowd.size == in_crowd
    if in_crowd == 0 { expect saved.crowd.arrived == 4 } else { expect saved.crowd.arrived > 4 }
  }
}

test "once a whole crowd has been canceled, entries go straight to the ready queue again" {
  create("store", 0)
  var store = open("store", Tuning { ..small, entries_per_step: 1 })
  schedule_all(edit store, List.filled_by(20, id => review(id, hour)))
  expect not store.advance(hour, max_steps: 5) and not store.advance(hour, max_steps: 1)
  expect store.ready.size == 4 and store.crowd.size == 1

  // The change pays for one more step.
  expect store.apply(:cancel((try store.crowd.runs[0].root).low.id)) is none
  expect store.ready.size == 5 and store.crowd.size == 0 and store.audit().reminders == 19
}

test "a pour that pauses with many dead entries drops them first" {
  var store = new_store("store", 0)
  reviews = List.filled_by(20, id => review(id, hour))
  schedule_all(edit store, reviews)
  for id in 0..8 { expect store.apply(:cancel(u64(id))) is none }

  expect not store.advance(hour, max_steps: 2)
  expect store.audit().dead_entries == 0 and store.due() == reviews[8..]
}

test "endless rescheduling doesn't grow the file" {
  var store = new_store("store", 0)
  for round in 0..100 {
    schedule_all(edit store, List.filled_by(20, id => review(id, (1000 + round % 3 * 400) * day)))
  }

  expect store.audit().reminders == 20 and store.pages.page_count() < 70
}

test "eight thousand years pass in a few steps" {
  var store = new_store("store", 0)
  last = Reminder { id: u64.max_value(), due: max_time }
  schedule_all(edit store, [last, review(0, 0)])
  expect store.advance(max_time, max_steps: 13) and store.due() == [review(0, 0), last]
}

test "the clock never goes back, and a store is only created once" {
  expect with_store("store", (edit store) => store.clock()) fails StoreError.missing
  create("store", 100)
  expect create("store", 5) fails StoreError.exists
  expect with_store("store", (edit store) => store.advance(99)) fails StoreError.clock_is_later(100)
}

test "a slot has room for the largest counts in every bucket" {
  (most, last_page) = (Size.largest(), u32.max_value())
  extent = Extent { first: last_page, count: last_page }
  heads = Heads { extents: List.filled(buckets.bucket_count + 3, extent), inbox_sizes: [most; 2] }
  low = Entry { id: u64.max_value(), due: no_time }
  full = Tree { root: tree.Node { low, page: last_page, height: 255 }, size: most }
  summary = page.Summary { first_end: max_time, checksum: last_page }
  runs = Directory { runs: List.filled(220, full), size: most }
  root = RootRecord {
    wheel: TimingWheel(max_time),
    entries: heads,
    withdrawals: heads,
    directory: runs,
    ready: full,
    taken: Tree { ..full, root: tree.Node { low, page: last_page, height: 255, summary } },
  }

  counts = bytes.encode((most, most)).size * (buckets.bucket_count + 1)
  listed_pages = Tuning {}.extents_in_header + journal.max_small_commit
  lists = bytes.encode((last_page, last_page)).size * listed_pages
  crowd = Crowd {
    arrived: most,
    runs: List.filled(Tuning {}.runs_in_crowd, full),
    start: low,
    size: most,
  }

  expect bytes.encode(RootWithCrowd { root, crowd }).size + counts + lists + 500 < journal.slot_size
}

test "one large jump gives the same due list as many small ones" (seed: u64, start: Time) {
  var rng = random.new(seed), jumper = new_store("a", start), stepper = new_store("b", start)
  reviews = List.filled_by(60, _ => review(rng.below(45), random_time(edit rng, start)))
  schedule_all(edit jumper, reviews)
  schedule_all(edit stepper, reviews)

  end = max(start, random_time(edit rng, start))
  stops = reviews.map(listed => listed.due + rng.below(3) - 1).filter(time => start <= time < end)
  for stop in stops.sorted() + [end] { expect stepper.advance(stop) }
  expect jumper.advance(end) and jumper.due() == stepper.due()
}

test "holds end alike after one jump or many, and lose no review" (seed: u64) {
  var rng = random.new(seed), jumper = new_store("a", day), stepper = new_store("b", day)
  ends = List.filled_by(20, _ => max(day + 1, random_time(edit rng, day)))
  for id, until in ends {
    schedule_all(edit jumper, [review(id, id)])
    schedule_all(edit stepper, [review(id, id)])
    expect jumper.hand_out(until).size == 1 and stepper.hand_out(until).size == 1
  }

  now = ends[0] - rng.below(2)
  for stop in ends.filter(time => time < now).sorted() + [now] { expect stepper.advance(stop) }
  handed = stepper.hand_out(max_time)
  expect jumper.advance(now) and jumper.hand_out(max_time) == handed
  for id, until in ends {
    expect handed.any(held => held.review.id == id) == (until <= now)
  }
}

test "a batch acts as its changes would, one at a time" (seed: u64) {
  var rng = random.new(seed), batched = new_store("a", day), single = new_store("b", day)
  given = List.filled_by(60, _ => {
    named = review(rng.below(12), rng.below(3) * day)
    [Change.schedule(named), :acknowledge(named), :cancel(named.id)][rng.below(3)]
  })

  refusals = apply_in_turn(given, change => single.apply(change))
  expect batched.apply_all(batch_of(given)) == refusals
  expect batched.advance(max_time) and single.advance(max_time) and batched.due() == single.due()
}

// With the clock at 70, these are past, now, later in the same minute, and in a bucket.
const times_around_70: List<Time> = [69, 70, 71, 500]

fn changes_around_70() -> List<Change> {
  named = times_around_70.map(time => review(1, time))
  named.flat_map(one => [Change.schedule(one), :acknowledge(one), :next(one, 70), :next(one, 500)])
    + [:cancel(1)]
}

test "every batch of two changes to a reminder agrees with a plain map" {
  var store = new_store("store", 70), model = Model { clock: 70 }
  is_taken = each(false, true)
  for setup in changes_around_70().filter(change => change is :schedule(_) | :cancel(_)) {
    for first in changes_around_70() {
      for second in changes_around_70() {
        expect store.apply(setup) == model.apply(setup)
        if is_taken { expect store.hand_out(80) == model.hand_out(80) }
        apply_to_both(edit store, edit model, [first, second])
        expect store.scheduled_time(1) == model.times.get(1) and store.due() == model.due()
        expect store.audit().reminders == model.times.size and store.list_taken() == model.taken()
      }
    }
  }
}

fn changes_to_taken(taken: Reminder) -> List<Change> {
  moved = Reminder { ..taken, due: 500 }
  [
    :hold(Hold { review: taken, tries: 1, until: 5 }),
    :hold(Hold { review: taken, tries: 1, until: 90 }),
    :hold(Hold { review: taken, tries: 2, until: 95 }),
    :hold(Hold { review: moved, tries: 1, until: 600 }),
    :schedule(taken),
    :schedule(moved),
    :acknowledge(taken),
    :next(taken, taken.due),
    :cancel(taken.id),
  ]
}

test "so does every batch of three changes to a review that's held" {
  var store = new_store("store", 70), model = Model { clock: 70 }
  (taken, later) = (review(1, 60), review(2, 70))
  first = each(changes_to_taken(taken))

  // After an ack for a later review, the held one's can't be matched in the same pass.
  opening = each(Change.schedule(later), :acknowledge(later))
  for second in changes_to_taken(taken) {
    for third in changes_to_taken(taken) {
      for setup in [Change.cancel(1), :schedule(taken), :schedule(later)] {
        expect store.apply(setup) == model.apply(setup)
      }

      expect store.hand_out(80) == model.hand_out(80)
      given = [opening, first, second, third]
      apply_to_both(edit store, edit model, given)
      expect store.list_taken() == model.taken() and store.due() == model.due()
      expect store.hand_out(80) == model.hand_out(80)
      expect store.audit().reminders == model.times.size
    }
  }
}

fn take_random_step(edit store: Store, edit model: Model, edit rng: random.Rng, takes: Bool) {
  id = u64(rng.below(30))
  var time = random_time(edit rng, model.clock)

  // Reminders that share a time make chains of several pages.
  if rng.below(2) == 0 and rng.choice(model.times.values()) is some(taken) { time = taken }
  match rng.below(16) {
    0 => expect store.apply(:cancel(id)) == model.apply(:cancel(id))
    1 | 2 => {
      delivered = Reminder {
        id,
        due: if rng.below(4) > 0 { model.times.get(id) else 0 } else { time },
      }

      is_due = model.due().has(delivered)
      expect (store.apply(:acknowledge(delivered)) is none) == is_due
      _ = model.apply(:acknowledge(delivered))
    }
    3 | 4 => {
      model.clock = max(model.clock, time)
      _ = store.advance(model.clock, max_steps: rng.below(6))
    }
    5 => {
      limit = rng.below(40)
      expect store.due(limit) == model.due().first_items(limit)
    }
    6 | 7 => apply_to_both(edit store, edit model, random_batch(model, edit rng))
    8 | 9 if takes and model.clock < max_time => {
      (until, limit) = (max(time, model.clock + 1), rng.below(12))
      expect store.hand_out(until, limit) == model.hand_out(until, limit)
    }
    10 if takes and rng.choice(model.holds.values()) is some(held) => {
      model.clock = max(model.clock, held.until - rng.below(2))
      _ = store.advance(model.clock, max_steps: rng.below(6))
    }
    11 if takes => {
      given =
        random_batch(model, edit rng).filter(change => change is :hold(_) or rng.below(5) == 0)
      apply_to_both(edit store, edit model, given)
    }
    else => {
      expect store.apply(:schedule(Reminder { id, due: time })) is none
      _ = model.apply(:schedule(Reminder { id, due: time }))
    }
  }

  if takes and model.clock < max_time and rng.below(5) == 0 {
    until = max(time, model.clock + 1)
    expect store.pick(id, until) == model.pick(id, until)
  }

  expect store.scheduled_time(id) == model.times.get(id)
  most = rng.below(40)
  expect store.list_taken(most) == model.taken().first_items(most)
}

test "the store agrees with a plain map" (seed: u64, start: Time) {
  expect_agreement(seed, start, takes: false)
}

test "so does one whose reviews are taken" (seed: u64, start: Time) {
  expect_agreement(seed, start, takes: true)
}

fn expect_agreement(seed: u64, start: Time, takes: Bool) {
  var rng = random.new(seed), model = Model { clock: start }
  create("store", start)
  for _ in 0..8 {
    with_store(
      "store",
      small,
      (edit store) => for _ in 0..20 { take_random_step(edit store, edit model, edit rng, takes) },
    )

    expect with_store("store", small, (edit store) => store.audit()).reminders == model.times.size
  }

  var store = reopen()
  model.clock = max_time
  expect store.advance(max_time) and store.due() == model.due()
}
