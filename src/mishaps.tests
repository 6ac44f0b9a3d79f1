// Tests of a store whose work is interrupted by kills, power cuts and disk errors.
import io
import random
import system { FakeDisk }
import ./changes { Change }
import ./generators { random_batch }
import ./hold { Hold }
import ./model { Model, apply_to_both }
import ./reminder { Time }
import ./store {
  Store, batch_of, create, day, hour, reopen, review, saved_due_list, schedule_all, schedules,
  small, with_store,
}

with Fs, Disk, FileInfo, FileControl = FakeDisk.new()

pub type Mishap = kill | power_cut | disk_error

// Runs `work`, which may be interrupted at any change to the disk. Returns whether it finished.
fn with_mishap<E>(edit rng: random.Rng, work: fn(edit Store) fails E | io.Error) -> Bool {
  mishap = Mishap.all[rng.below(3)]
  delay = rng.below([10, 100][rng.below(2)])
  with_mishap_after(delay, mishap, edit rng, work)
}

// The mishap comes after `delay` changes to the disk.
pub fn with_mishap_after<E>(
  delay: Int,
  mishap: Mishap,
  edit rng: random.Rng,
  work: fn(edit Store) fails E | io.Error,
) -> Bool {
  Disk.garbles_torn_writes = rng.below(2) == 0
  if mishap is :power_cut { Disk.power_loss_after = delay }
  if mishap is :disk_error { Fs.failing_changes = [delay] }

  // To the files, a kill is as if every change from then on failed, including any cleanup.
  if mishap is :kill { Fs.failing_changes = [delay] + [0].repeat(20) }

  var is_done = true
  with_store("store", small, work) catch io.Error(_) { is_done = false }
  Fs.failing_changes = []
  if mishap is :power_cut { Disk.restart(rng.below(1000)) }
  is_done
}

// The commits are small, so the mishaps come in the middle of pours, sweeps and batches.
fn expect_mishaps_to_lose_nothing(seed: u64) {
  var rng = random.new(seed), model = Model { clock: 0 }
  create("store", 0)
  for _ in 0..10 {
    first_id = rng.below(15)
    moves = List.filled_by(15, i => review(first_id + i, model.clock + rng.below(3 * day)))
    now: Time = model.clock + rng.below(2 * day)
    max_steps = rng.below(30)
    is_batch = rng.below(2) == 0
    is_done = with_mishap(edit rng, (edit store) => {
      _ = store.advance(now, max_steps)
      if is_batch {
        _ = store.apply_all(batch_of(schedules(moves)))
      } else {
        schedule_all(edit store, moves)
      }
    })

    _ = with_mishap(edit rng, (edit store) => { _ = store.advance(store.clock(), max_steps: 1) })

    var store = reopen()
    expect store.clock() == now or (not is_done and store.clock() == model.clock)
    model.clock = store.clock()
    changed = moves.filter(moved => model.times.get(moved.id) != moved.due)
    made = changed.count(moved => store.scheduled_time(moved.id) == moved.due)
    expect not is_batch or made == 0 or made == changed.size
    for moved in moves {
      if is_done or store.scheduled_time(moved.id) == moved.due {
        model.times[moved.id] = moved.due
      }
    }

    for id, due in model.times { expect store.scheduled_time(id) == due }
    expect store.audit().reminders == model.times.size
    if rng.below(3) == 0 { expect store.due() == model.due() }
  }
}

test "no reminder is lost or doubled by kills, power cuts or disk errors" (seed: u64) {
  expect_mishaps_to_lose_nothing(seed)
}

test "no reminder is lost or doubled when a power cut leaves the recovery file behind" {
  expect_mishaps_to_lose_nothing(17_790_434_061_790_455_018)
}

// The random tests only use ids below 30.
fn Store.times(edit self) -> Map<u64, Time> {
  var times = Map<u64, Time>()
  for id in u64(0)..30 {
    if @scheduled_time(id) is some(due) { times[id] = due }
  }

  times
}

fn Model.is_state_of(self, edit store: Store) -> Bool {
  store.times() == @times and store.list_taken() == @taken()
}

// Runs the work again and again, each time with a later mishap, until it has taken effect.
fn push_work_through_mishaps<E>(
  before: Model,
  after: Model,
  edit rng: random.Rng,
  work: fn(edit Store) fails E | io.Error,
) {
  var delay = 0
  loop {
    is_done = with_mishap_after(delay, Mishap.all[rng.below(3)], edit rng, work)
    _ = with_mishap(edit rng, (edit _) => {})
    var store = reopen()
    expect store.audit().reminders == store.times().size
    if after.is_state_of(edit store) { return }

    expect before.is_state_of(edit store) and not is_done
    delay += 1 + rng.below(3)
  }
}

fn push_through_mishaps(given: [Change], edit model: Model, edit rng: random.Rng) {
  before = copy model
  refusals = model.apply_all(given)
  push_work_through_mishaps(before, model, edit rng, (edit store) => {
    refused = store.apply_all(batch_of(given))
    expect refused == refusals
  })
}

test "an interrupted batch with acks and cancels is all or nothing, even in a pour" (seed: u64) {
  set_time_limit(120s)
  var rng = random.new(seed), model = Model { clock: 0 }
  create("store", 0)
  for _ in 0..4 {
    reviews = List.filled_by(20, _ => review(rng.below(30), model.clock + rng.below(2 * day)))
    push_through_mishaps(schedules(reviews), edit model, edit rng)

    // The batch carries on with the pour that this leaves, which can take several commits.
    model.clock += rng.below(2 * day)
    _ = with_store("store", small, (edit store) => store.advance(model.clock, rng.below(8)))
    push_through_mishaps(random_batch(model, edit rng), edit model, edit rng)

    Disk.restart(rng.below(1000))
    expect with_store("store", small, (edit store) => store.times()) == model.times
  }

  expect saved_due_list() == model.due()
}

test "however a crowded minute is paused, killed or changed, it ends as one jump would" (
  seed: u64,
) {
  set_time_limit(120s)
  var rng = random.new(seed), model = Model { clock: 0 }
  create("store", 0)
  start = [60, hour, day][rng.below(3)]
  near = List.filled_by(30, _ => start + rng.below([1, 60, 60, 120][rng.below(4)]))
  push_through_mishaps(
    List.filled_by(30, id => Change.schedule(review(id, near[id]))),
    edit model,
    edit rng,
  )

  model.clock = start + rng.below(120)
  _ = with_store("store", small, (edit store) => store.advance(model.clock, max_steps: 0))
  var is_caught_up = false
  while not is_caught_up {
    max_steps = 1 + rng.below(2)
    _ = with_mishap(edit rng, (edit store) => { _ = store.advance(model.clock, max_steps) })
    if rng.below(3) == 0 {
      id = rng.below(30)
      (named, moved) =
        (review(id, model.times.get(u64(id)) else 0), review(id, near[rng.below(30)]))
      options = [Change.schedule(moved), :acknowledge(named), :cancel(named.id)]
      push_through_mishaps([options[rng.below(3)]], edit model, edit rng)
    }

    var store = reopen()
    expect store.audit().reminders == model.times.size
    is_caught_up = store.status().wheel.hand == model.clock and store.status().left_to_pour == 0
  }

  expect saved_due_list() == model.due()
}

test "an interrupted take holds all of its reviews or none, even in a pour" (seed: u64) {
  set_time_limit(120s)
  var rng = random.new(seed), model = Model { clock: 0 }
  create("store", 0)
  reviews = List.filled_by(30, id => review(id, rng.below(3 * day)))
  push_through_mishaps(schedules(reviews), edit model, edit rng)
  for _ in 0..3 {
    model.clock += rng.below(2 * day)
    _ = with_store("store", small, (edit store) => store.advance(model.clock, rng.below(8)))

    (before, until, limit) = (copy model, model.clock + 1 + rng.below(2 * day), rng.below(30))
    expected = model.hand_out(until, limit)
    push_work_through_mishaps(before, model, edit rng, (edit store) => {
      handed = store.hand_out(until, limit)
      expect handed == expected
    })

    given = random_batch(model, edit rng).filter(_ => rng.below(3) == 0)
    push_through_mishaps(given, edit model, edit rng)
  }
}

test "an interrupted pick sets both its UNTIL and its count, or neither" (seed: u64) {
  set_time_limit(120s)
  var rng = random.new(seed), model = Model { clock: 0 }
  create("store", 0)
  reviews = List.filled_by(30, id => review(id, rng.below(3 * day)))
  push_through_mishaps(schedules(reviews + [review(0, day)]), edit model, edit rng)
  for _ in 0..3 {
    model.clock += day
    _ = with_store("store", small, (edit store) => store.advance(model.clock, rng.below(8)))

    (before, until) = (copy model, model.clock + 1 + rng.below(day))
    expected = model.pick(0, until)
    expect expected is :handed(_)
    push_work_through_mishaps(before, model, edit rng, (edit store) => {
      outcome = store.pick(0, until)
      expect outcome == expected
    })

    expect with_store("store", small, (edit store) => store.hand_out(until))
      == model.hand_out(until)
  }
}

test "holds last if they're made again after a disk error, and so do the next ones" {
  var rng = random.new(each(u64(1), 2, 3)), model = Model { clock: 0 }
  create("store", 0)
  reviews = List.filled_by(30, id => review(id, hour))

  // The cancellations leave free pages, so that the commits below needn't grow the file.
  for given in [schedules(reviews), reviews[3..].map(last => Change.cancel(last.id))] {
    with_store("store", small, (edit store) => apply_to_both(edit store, edit model, given))
  }

  outcomes = [
    Change.hold(Hold { review: review(0, hour), tries: 1, until: 0 }),
    :next(review(1, hour), hour),
  ]
  model.clock = hour
  _ = model.hand_out(day)
  _ = model.apply_all(outcomes)

  delay = each(0..12)
  _ = with_store("store", small, (edit store) => store.advance(hour, max_steps: 0))
  _ = with_mishap_after(delay, :disk_error, edit rng, (edit store) => { _ = store.hand_out(day) })
  _ = with_store("store", small, (edit store) => store.hand_out(day))
  Disk.restart(rng.below(1000))
  _ = with_mishap_after(delay, :disk_error, edit rng, (edit store) => {
    _ = store.apply_all(batch_of(outcomes))
  })

  expect with_store("store", small, (edit store) => store.apply_all(batch_of(outcomes))) == []
  if each(false, true) {
    expect with_store("store", small, (edit store) => store.hand_out(day)) == model.hand_out(day)
  }

  Disk.restart(rng.below(1000))
  var reopened = reopen()
  expect model.is_state_of(edit reopened) and reopened.audit().reminders == 3
}
