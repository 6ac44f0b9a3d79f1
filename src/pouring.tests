import random
import system { FakeDisk }
import ./generators { random_time }
import ./model { Model, apply_to_both }

with Fs, Disk, FileInfo, FileControl = FakeDisk.new()

test "a review that's moved at any step of a pour is delivered once, at its new time" {
  var store = new_store("store", 0)
  schedule_all(edit store, List.filled_by(9, id => review(id, day + hour + 60)))
  _ = store.advance(2 * day, max_steps: each(0..14))

  moved = review(each(0, 8), each(5, day + hour + 60, day + 2 * hour, 3 * day))
  schedule_all(edit store, [review(Int(moved.id), 9 * day), moved])
  expect store.audit().reminders == 9
  expected: List<Reminder> = if moved.due <= 2 * day { [moved] } else { [] }
  expect store.due().filter(listed => listed.id == moved.id) == expected
  expect store.advance(10 * day) and store.due().filter(listed => listed.id == moved.id) == [moved]
}

test "a long chain is poured a few entries at a step" {
  create("store", 0)
  var store = open("store", Tuning { ..small, uncrowded_minute: 10 })
  schedule_all(edit store, List.filled_by(10, id => review(id, hour + id)))
  for size in [10, 8, 4] {
    expect not store.advance(hour, max_steps: 1) and store.wheel.pouring.size == size
  }

  expect store.advance(hour, max_steps: 1) and store.ready.size == 10
}

test "a crowded minute is set aside in a few runs, and then made ready a few entries at a step" {
  var store = new_store("store", 0)
  schedule_all(edit store, List.filled_by(100, id => review(id * 37 % 100, hour)))
  expect not store.advance(hour, max_steps: 1) and store.phase() == :direct(100)
  gathering = [92, 68, 44, 20].map(in_chain => Phase.gathering(in_chain, 96 - in_chain))
  for phase in [Phase.direct(96)] + gathering + [:merging(96)] {
    expect not store.advance(hour, max_steps: 1) and store.phase() == phase
    expect store.ready.size == 4 and store.status().left_to_pour == 96
  }

  for ready in 8..=100 by 4 {
    expect store.advance(hour, max_steps: 1) == (ready == 100) and store.ready.size == ready
    expect store.audit().reminders == 100
  }

  expect store.due() == List.filled_by(100, id => review(id, hour))
}

test "a review that's changed at any step of a crowded minute's pour keeps one live entry" {
  var store = new_store("store", 0), model = Model { clock: 2 * hour }
  reviews = List.filled_by(24, id => review(id, hour + id % 2))
  apply_to_both(edit store, edit model, schedules(reviews))
  _ = store.advance(model.clock, max_steps: each(0..13))

  named = model.due()[each(0, 11, 23)]
  given = each(
    [Change.cancel(named.id)],
    [:next(named, hour + 1)],
    [:schedule(Reminder { ..named, due: day })],
    model.due()[1..].map(listed => Change.acknowledge(listed)),
    model.due().map(listed => Change.cancel(listed.id)),
  )

  apply_to_both(edit store, edit model, given)
  expect store.audit().reminders == model.times.size and store.due() == model.due()
  expect store.audit().reminders == model.times.size
}

test "once a whole crowd has been canceled, entries go straight to the ready queue again" {
  create("store", 0)
  var store = open("store", Tuning { ..small, entries_per_step: 1 })
  schedule_all(edit store, List.filled_by(20, id => review(id, hour)))
  expect not store.advance(hour, max_steps: 5) and not store.advance(hour, max_steps: 1)
  expect store.ready.size == 4 and store.crowd.size == 1

  // The change pays for one more step.
  expect store.apply(:cancel((try store.crowd.runs[0].root).low.id)) is none
  expect store.ready.size == 5 and store.crowd.size == 0 and store.audit().reminders == 19
}

test "a pour that pauses with many dead entries drops them first" {
  var store = new_store("store", 0)
  reviews = List.filled_by(20, id => review(id, hour))
  schedule_all(edit store, reviews)
  for id in 0..8 { expect store.apply(:cancel(u64(id))) is none }

  expect not store.advance(hour, max_steps: 2)
  expect store.audit().dead_entries == 0 and store.due() == reviews[8..]
}

test "eight thousand years pass in a few steps" {
  var store = new_store("store", 0)
  last = Reminder { id: u64.max_value(), due: max_time }
  schedule_all(edit store, [last, review(0, 0)])
  expect store.advance(max_time, max_steps: 13) and store.due() == [review(0, 0), last]
}

test "one large jump gives the same due list as many small ones" (seed: u64, start: Time) {
  var rng = random.new(seed), jumper = new_store("a", start), stepper = new_store("b", start)
  reviews = List.filled_by(60, _ => review(rng.below(45), random_time(edit rng, start)))
  schedule_all(edit jumper, reviews)
  schedule_all(edit stepper, reviews)

  end = max(start, random_time(edit rng, start))
  stops = reviews.map(listed => listed.due + rng.below(3) - 1).filter(time => start <= time < end)
  for stop in stops.sorted() + [end] { expect stepper.advance(stop) }
  expect jumper.advance(end) and jumper.due() == stepper.due()
}
