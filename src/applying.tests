import random
import system { FakeDisk }
import ./model { Model, apply_in_turn, apply_to_both }

with Fs, Disk, FileInfo, FileControl = FakeDisk.new()

test "a late acknowledgement leaves a rescheduled review alone" {
  var store = new_store("store", 100)
  schedule_all(edit store, [review(1, 50), review(1, 90)])
  expect store.apply(:acknowledge(review(1, 50))) == :other_time
  expect store.due() == [review(1, 90)]
}

test "endless rescheduling doesn't grow the file" {
  var store = new_store("store", 0)
  for round in 0..100 {
    schedule_all(edit store, List.filled_by(20, id => review(id, (1000 + round % 3 * 400) * day)))
  }

  expect store.audit().reminders == 20 and store.pages.page_count() < 70
}

test "a batch acts as its changes would, one at a time" (seed: u64) {
  var rng = random.new(seed), batched = new_store("a", day), single = new_store("b", day)
  given = List.filled_by(60, _ => {
    named = review(rng.below(12), rng.below(3) * day)
    [Change.schedule(named), :acknowledge(named), :cancel(named.id)][rng.below(3)]
  })

  refusals = apply_in_turn(given, change => single.apply(change))
  expect batched.apply_all(batch_of(given)) == refusals
  expect batched.advance(max_time) and single.advance(max_time) and batched.due() == single.due()
}

// With the clock at 70, these are past, now, later in the same minute, and in a bucket.
const times_around_70: List<Time> = [69, 70, 71, 500]

fn changes_around_70() -> List<Change> {
  named = times_around_70.map(time => review(1, time))
  named.flat_map(one => [Change.schedule(one), :acknowledge(one), :next(one, 70), :next(one, 500)])
    + [:cancel(1)]
}

test "every batch of two changes to a reminder agrees with a plain map" {
  var store = new_store("store", 70), model = Model { clock: 70 }
  is_taken = each(false, true)
  for setup in changes_around_70().filter(change => change is :schedule(_) | :cancel(_)) {
    for first in changes_around_70() {
      for second in changes_around_70() {
        expect store.apply(setup) == model.apply(setup)
        if is_taken { expect store.hand_out(80) == model.hand_out(80) }
        apply_to_both(edit store, edit model, [first, second])
        expect store.scheduled_time(1) == model.times.get(1) and store.due() == model.due()
        expect store.audit().reminders == model.times.size and store.list_taken() == model.taken()
      }
    }
  }
}

fn changes_to_taken(taken: Reminder) -> List<Change> {
  moved = Reminder { ..taken, due: 500 }
  [
    :hold(Hold { review: taken, tries: 1, until: 5 }),
    :hold(Hold { review: taken, tries: 1, until: 90 }),
    :hold(Hold { review: taken, tries: 2, until: 95 }),
    :hold(Hold { review: moved, tries: 1, until: 600 }),
    :schedule(taken),
    :schedule(moved),
    :acknowledge(taken),
    :next(taken, taken.due),
    :cancel(taken.id),
  ]
}

test "every batch of three changes to a review that's held agrees with a plain map" {
  var store = new_store("store", 70), model = Model { clock: 70 }
  (taken, later) = (review(1, 60), review(2, 70))
  first = each(changes_to_taken(taken))

  // After an ack for a later review, the held one's can't be matched in the same pass.
  opening = each(Change.schedule(later), :acknowledge(later))
  for second in changes_to_taken(taken) {
    for third in changes_to_taken(taken) {
      for setup in [Change.cancel(1), :schedule(taken), :schedule(later)] {
        expect store.apply(setup) == model.apply(setup)
      }

      expect store.hand_out(80) == model.hand_out(80)
      given = [opening, first, second, third]
      apply_to_both(edit store, edit model, given)
      expect store.list_taken() == model.taken() and store.due() == model.due()
      expect store.hand_out(80) == model.hand_out(80)
      expect store.audit().reminders == model.times.size
    }
  }
}
