// The spec as a plain map, with no wheel, for tests to compare a store with.
import ./changes { Change, Refusal }
import ./hold { Hold }
import ./reminder { Reminder, Time }
import ./store { PickOutcome, Refused, Store, batch_of }

pub data Model { clock: Time, times: Map<u64, Time> = Map(), holds: Map<u64, Hold> = Map() }

pub fn Model.due(self) -> List<Reminder> {
  all = @times.map((id, due) => Reminder { id, due })
  all.filter(listed => listed.due <= @clock).sorted_by(listed => (listed.due, listed.id))
}

pub fn Model.taken(self) -> List<Hold> { @due().filter_map(listed => @holds.get(listed.id)) }

pub fn Model.hand_out(edit self, until: Time, limit: Size? = none) -> List<Hold> {
  var handed = List<Hold>()
  for listed in @due() {
    earlier: Hold? = @holds.get(listed.id)
    if handed.size == limit or (earlier is some(held) and @clock < held.until) { continue }
    latest = Hold { review: listed, tries: (earlier?.tries else 0) + 1, until }
    @holds[listed.id] = latest
    handed.push(latest)
  }

  handed
}

pub fn Model.pick(edit self, id: u64, until: Time) -> PickOutcome {
  if not @times.has(id) { return :refused(:not_scheduled) }
  listed = @due().first_where(other => other.id == id) else return :refused(:not_due)
  earlier: Hold? = @holds.get(id)
  if earlier is some(held) and @clock < held.until { return :refused(:held) }
  latest = Hold { review: listed, tries: (earlier?.tries else 0) + 1, until }
  @holds[id] = latest
  :handed(latest)
}

pub fn Model.apply(edit self, change: Change) -> Refusal? {
  match (change, @times.get(change.id())) {
    (:schedule(wanted), some(due)) if wanted.due == due => return none
    (:schedule(wanted), _) => @times[wanted.id] = wanted.due
    (:next(named, new_time), _) => {
      if @apply(:acknowledge(named)) is some(refusal) { return refusal }
      @times[named.id] = new_time
    }
    (:hold(wanted), _) => {
      var trial = copy self
      if trial.apply(:acknowledge(wanted.review)) is some(refusal) { return refusal }
      if @holds.get(change.id())?.tries != wanted.tries { return :other_try }
      @holds[change.id()] = wanted
      return none
    }
    (_, none) => return :not_scheduled
    (:acknowledge(named), some(due)) if named.due != due => return :other_time
    (:acknowledge(named), _) if named.due > @clock => return :not_due
    else => _ = @times.swap_remove(change.id())
  }

  _ = @holds.swap_remove(change.id())
  none
}

pub fn Model.apply_all(edit self, given: [Change]) -> List<Refused> {
  apply_in_turn(given, change => @apply(change))
}

pub fn apply_in_turn<E>(given: [Change], apply: fn(Change) -> Refusal? fails E) -> List<Refused> {
  var refusals = List<Refused>()
  for position, change in given {
    if apply(change) is some(reason) {
      refusals.push(Refused { position, id: change.id(), reason })
    }
  }

  refusals
}

// Runs the batch on both, which have to refuse the same lines for the same reasons.
pub fn apply_to_both(edit store: Store, edit model: Model, given: [Change]) {
  expect store.apply_all(batch_of(given)) == model.apply_all(given)
}
