// Random times and batches, for the tests of a store.
import random
import ./changes { Change }
import ./hold { Hold }
import ./model { Model }
import ./reminder { Reminder, Time, max_time }
import ./store { day, hour }

// Up to two seconds, minutes, hours, days, months, years or centuries.
fn random_span(edit rng: random.Rng) -> Int {
  scales = [1, 60, hour, day, 30 * day, 365 * day, 36_500 * day]
  rng.below(2 * scales[rng.below(scales.size)])
}

// Mostly ahead of the clock, and often at the very start or end of a bucket.
pub fn random_time(edit rng: random.Rng, clock: Time) -> Time {
  span = random_span(edit rng)
  time = if rng.below(6) == 0 { clock - span } else { clock + span }
  rounding = [1, 1, 60, hour, day][rng.below(5)]
  (time / rounding * rounding - rng.below(2)).clamp(0, max_time)
}

// Acknowledges most of the due list in order, and some reviews that are nearly due. Many get their
// next time at once, as they usually would, and there are other changes in among those.
pub fn random_batch(model: Model, edit rng: random.Rng) -> List<Change> {
  var given = List<Change>()
  for listed in (Model { ..model, clock: min(model.clock + 60, max_time) }).due() {
    if rng.below(4) == 0 { continue }
    next = Reminder { ..listed, due: random_time(edit rng, model.clock) }
    given.push(if rng.below(3) == 0 { :next(listed, next.due) } else { :acknowledge(listed) })
    if rng.below(2) == 0 { given.push(:schedule(next)) }
  }

  for _ in 0..rng.below(40) {
    id = u64(rng.below(30))
    time = random_time(edit rng, model.clock)
    named = Reminder { id, due: if rng.below(3) == 0 { model.times.get(id) else 0 } else { time } }
    options = [
      Change.schedule(named),
      :schedule(named),
      :acknowledge(named),
      :cancel(id),
      :next(named, time),
    ]
    change = options[rng.below(options.size)]
    given.insert(rng.below(given.size + 1), change)
  }

  for _ in 0..rng.below(2 * model.holds.size + 1) {
    held = model.holds.values()[rng.below(model.holds.size)]
    tries = held.tries - u64(rng.below(5) == 0)
    wanted = Hold { ..held, tries, until: random_time(edit rng, model.clock) }
    change: Change = if rng.below(3) == 0 { :schedule(held.review) } else { :hold(wanted) }
    given.insert(rng.below(given.size + 1), change)
  }

  given
}
