// Moves the hand, and pours the buckets that it opens.
part of store

// Sets the clock, and pours the buckets that it has reached. Returns false if it stopped at
// `max_steps` with more to pour.
pub fn Store.advance(edit self, now: Time, max_steps: Size? = none) -> Bool {
  claim (fails StoreError) == (now < old @clock())
  claim if fails StoreError { @wheel == old @wheel and Store.catch_up never called }
  claim if succeeds { @clock() == now and @arrivals.is_empty() }

  // Unless it's told to stop, a jump of any length ends with the hand at the clock.
  claim if succeeds { result == (@wheel.hand == now and @wheel.pouring.is_empty()) }
  claim if succeeds and max_steps is none { result }

  // Pouring loses and doubles nothing, by the end or at any commit that a kill could leave.
  claim if succeeds { @has_reminders_of(old self) }
  claim before Store.commit(saved) { saved.has_reminders_of(old self) }

  if not @wheel.set_clock(now) { fail StoreError.clock_is_later(@clock()) }
  @catch_up(max_steps)
  @wheel.is_caught_up()
}

// Each step moves the hand once, or pours a few entries.
fn Store.catch_up(edit self, max_steps: Size?) {
  claim @wheel.clock == old @wheel.clock
  claim if succeeds and max_steps is none { @wheel.is_caught_up() }
  claim if succeeds { @has_reminders_of(old self) }
  claim before Store.commit(saved) { saved.has_reminders_of(old self) }

  var steps: Size = 0
  while not @wheel.is_caught_up() and max_steps != steps {
    if @wheel.pouring.is_empty() {
      hand = @wheel.hand
      if @wheel.turn() is some(bucket) { @start_pouring(bucket, hand) }
      steps += 1
    } else {
      steps += @pour(max_steps.map(most => most - steps))
    }
  }

  @stop_pouring()
}

// Each change pays for one step of any pour, so that ends even if the clock stands still. A sweep
// has been paid for already, by the changes that left so many dead entries.
fn Store.tidy(edit self, changes_made: Size) {
  claim if succeeds { @has_reminders_of(old self) and @arrivals.is_empty() }
  claim before Store.commit(saved) { saved.has_reminders_of(old self) }

  var steps: Size = 0
  while steps < changes_made and not @wheel.pouring.is_empty() {
    steps += @pour(changes_made - steps)
  }

  while @wheel.pouring.is_empty() and @wheel.start_sweep() is some(bucket) {
    @start_pouring(bucket, @wheel.hand)
    while not @wheel.pouring.is_empty() { _ = @pour(none) }
  }

  @stop_pouring()
}

fn Store.stop_pouring(edit self) {
  claim if succeeds { @has_reminders_of(old self) and @arrivals.is_empty() }

  @queue_arrivals()
  @limit_dead(@pages.tuning.dead_in_paused_pour)
}

// Each commit in a pour saves all its withdrawals, and they're read again when it resumes. So if
// there are more than `most`, their entries are dropped now, and the later steps stay small.
fn Store.limit_dead(edit self, most: Size) {
  claim if succeeds { @has_reminders_of(old self) and @arrivals == old @arrivals }

  if @wheel.pouring.is_empty() or @wheel.pouring.withdrawals <= most { return }

  @load_dead()
  live = @wheel.pouring.size - @dead.size
  @entries.drop_from_pouring(edit @pages, edit @dead)
  if @dead.size > 0 { fail no_live_entry() }
  @wheel.pouring = Chain { size: live }
}

fn Store.start_pouring(edit self, bucket: Bucket, hand: Time) {
  claim if succeeds { @has_reminders_of(old self) }

  @crowd.arrived = 0
  @entries.start_pouring(edit @pages, bucket, hand)
  if @wheel.pouring.withdrawals > 0 { @withdrawals.start_pouring(edit @pages, bucket, hand) }
}

// The ready queue takes several minutes at once, up to about this many pages.
const arrival_pages = 48

// How many entries are left in the chain that's being poured.
fn Store.unpoured(self) -> Size { @wheel.pouring.size - @crowd.size }

fn Store.is_crowded(self) -> Bool { @crowd.arrived > @pages.tuning.uncrowded_minute }

// Takes as many steps as belong in one commit, and returns their number. They empty the chain, and
// then any crowd's runs. The first step of a chain has its odd entries.
fn Store.pour(edit self, max_steps: Int?) -> Size {
  claim if succeeds { @has_reminders_of(old self) }
  claim before Store.commit(saved) { saved.has_reminders_of(old self) }

  Tuning { entries_per_step, cells_per_page, pages_per_commit, runs_in_crowd, .. } = @pages.tuning
  is_merging = @unpoured() == 0
  steps_left = (if is_merging { @crowd.size } else { @unpoured() }).ceil_div(entries_per_step)
  steps = min(min(steps_left, pages_per_commit), max_steps else steps_left)
  if is_merging {
    @merge_crowd(min(steps * entries_per_step, @crowd.size))
  } else {
    // A crowd's runs are all merged at once, so each has to take its share of the chain.
    share = if @is_crowded() { steps_left.ceil_div(runs_in_crowd - @crowd.runs.size) } else { 0 }
    @pour_chain(size_left: (steps_left - max(steps, share)) * entries_per_step)
  }

  if @unpoured() == 0 and @arrivals.size >= arrival_pages * cells_per_page { @queue_arrivals() }
  if @pages.should_commit() {
    @limit_dead(pages_per_commit * cells_per_page / 2)
    @commit()
  }

  steps
}

fn Store.pour_chain(edit self, size_left: Size) {
  claim if succeeds { @has_reminders_of(old self) }

  @load_dead()
  earlier_arrivals = @arrivals.size
  var poured = @poured.take()
  while @unpoured() > size_left {
    @entries.pop(edit @pages, @unpoured() - size_left, edit poured)
    @wheel.pouring.size -= poured.size
    @dead.cancel_out(edit poured)
    @file_all(poured)
  }

  @poured = poured
  @wheel.pouring.withdrawals = @dead.size
  if size_left == 0 and @dead.size > 0 { fail no_live_entry() }

  @crowd.arrived += @arrivals.size - earlier_arrivals
  if @is_crowded() { @set_arrivals_aside() }
}

fn Store.set_arrivals_aside(edit self) {
  claim if succeeds { @has_reminders_of(old self) }

  if @arrivals.is_empty() { return }

  order.sort(edit @sorter, edit @arrivals)
  @crowd.add_run(edit @pages, @arrivals, edit @in_trees)
  @wheel.pouring.size += @arrivals.size
  @arrivals.clear()
}

fn Store.merge_crowd(edit self, count: Size) {
  claim if succeeds { @has_reminders_of(old self) }

  @crowd.pop(edit @pages, count, edit @arrivals, edit @in_trees)
  @wheel.pouring.size -= count
}

fn Store.load_dead(edit self) {
  claim if succeeds { @has_reminders_of(old self) }

  count = @wheel.pouring.withdrawals
  if @dead.size == 0 and count > 0 { @dead = Bag(count) }
  while @dead.size < count {
    @withdrawals.pop(edit @pages, count - @dead.size, edit @poured)
    @dead.add_all(@poured)
  }
}

simd fn Store.file_all(edit self, entries: [Entry]) {
  claim if succeeds {
    every entry: Entry {
      @live_count(entry) == (old self).live_count(entry) + entries.count_of(entry)
    }
  }

  // The wheel counts each entry, so the hand will stop at its bucket.
  claim if succeeds {
    every bucket in 0..buckets.bucket_count {
      added = entries.count(entry => home_of(entry.due, old @wheel.hand) == bucket)
      @wheel.chains[bucket].size == (old @wheel.chains)[bucket].size + added
    }
  }

  // An entry only waits in a chain if that's its time's bucket.
  claim before Chains.push(_, _, bucket, entry) {
    bucket is not none and bucket == home_of(entry.due, old @wheel.hand)
  }

  @wheel.file(entries, (bucket, entry) => {
    if bucket is none { @arrivals.push(entry) } else { @entries.push(edit @pages, bucket, entry) }
  })
}

fn Store.queue_arrivals(edit self) {
  claim if succeeds { @has_reminders_of(old self) and @arrivals.is_empty() }
  claim before Editor<Entry>.insert_all(_, _, entries) { order.is_in_order(entries) }

  if @arrivals.is_empty() { return }

  order.sort(edit @sorter, edit @arrivals)
  var editors = @start_editing()
  editors.ready.insert_all(edit @pages, @arrivals)
  @finish_editing(editors)
  @arrivals.clear()
}
