import random
import system { FakeDisk }
import ./generators { random_time }

with Fs, Disk, FileInfo, FileControl = FakeDisk.new()

test "a review is held until its exact second, and then has its old place" {
  var store = new_store("store", 100)
  schedule_all(edit store, [review(1, 50), review(2, 60)])
  expect store.hand_out(100, limit: each(0, 1)) fails StoreError.until_has_come(100)
  expect store.hand_out(day, limit: 1) == [Hold { review: review(1, 50), tries: 1, until: day }]
  expect store.advance(day - 1) and store.hand_out(2 * day).map(held => held.review.id) == [2]

  schedule_all(edit store, [review(3, 55), review(4, 45)])
  expect store.advance(day)
  expect store.hand_out(2 * day).map(held => (held.review.id, held.tries))
    == [(4, 1), (1, 2), (3, 1)]
  expect store.due().map(listed => listed.id) == [4, 1, 3, 2] and store.status().ready == 4
}

test "a review can be picked from the second it's due, and again from the second its hold ends" {
  var store = new_store("store", 0)
  wanted = review(1, day + 30)
  schedule_all(edit store, [wanted])
  expect store.pick(each(1, 2), 0) fails StoreError.until_has_come(0)
  expect store.pick(2, 2 * day) == :refused(:not_scheduled)
  expect store.advance(day + 29) and store.pick(1, 2 * day) == :refused(:not_due)

  first = Hold { review: wanted, tries: 1, until: 2 * day }
  expect store.advance(day + 30) and store.pick(1, 2 * day) == :handed(first)
  expect store.advance(2 * day - 1) and store.pick(1, max_time) == :refused(:held)
  expect store.hand_out(max_time) == [] and store.list_taken() == [first]
  expect store.advance(2 * day)
  expect store.pick(1, max_time) == :handed(Hold { review: wanted, tries: 2, until: max_time })
}

test "picking a review leaves all the others alone, wherever it stands" (seed: u64) {
  var rng = random.new(seed), store = new_store("store", day)
  var reviews = List.filled_by(40, id => review(id, rng.below(10)))
  expect store.apply_all(batch_of(schedules(reviews))) == []
  order = store.due()
  for tries in u64(1)..=2 {
    rng.shuffle(edit reviews)
    for wanted in reviews {
      others = store.list_taken().filter(held => held.review != wanted)
      picked = Hold { review: wanted, tries, until: store.clock() + 1 + rng.below(hour) }
      expect store.pick(wanted.id, picked.until) == :handed(picked)
      expect store.list_taken().filter(held => held != picked) == others and store.due() == order
    }

    expect store.audit().reminders == 40 and store.advance(store.clock() + hour)
  }
}

test "holds end alike after one jump or many, and lose no review" (seed: u64) {
  var rng = random.new(seed), jumper = new_store("a", day), stepper = new_store("b", day)
  ends = List.filled_by(20, _ => max(day + 1, random_time(edit rng, day)))
  for id, until in ends {
    schedule_all(edit jumper, [review(id, id)])
    schedule_all(edit stepper, [review(id, id)])
    expect jumper.hand_out(until).size == 1 and stepper.hand_out(until).size == 1
  }

  now = ends[0] - rng.below(2)
  for stop in ends.filter(time => time < now).sorted() + [now] { expect stepper.advance(stop) }
  handed = stepper.hand_out(max_time)
  expect jumper.advance(now) and jumper.hand_out(max_time) == handed
  for id, until in ends {
    expect handed.any(held => held.review.id == id) == (until <= now)
  }
}
