// Moves the hand, and pours the buckets that it opens.
part of store

fn Store.left_to_pour(self) -> Size { @wheel.pouring.size + @crowd.size }

fn Store.is_pouring(self) -> Bool { not (@wheel.pouring.is_empty() and @crowd.is_empty()) }

fn Store.is_caught_up(self) -> Bool {
  claim result == (@wheel.hand == @clock() and @wheel.pouring.size == 0 and @crowd.size == 0)

  @wheel.is_caught_up() and not @is_pouring()
}

// Sets the clock, and pours the buckets that it has reached. Returns false if it stopped at
// `max_steps` with more to pour.
pub fn Store.advance(edit self, now: Time, max_steps: Size? = none) -> Bool {
  claim (fails StoreError) == (now < old @clock())
  claim if fails StoreError { @wheel == old @wheel and Store.catch_up never called }
  claim if succeeds { @clock() == now and @arrivals.is_empty() }

  // Unless it's told to stop, a jump of any length ends with the hand at the clock.
  claim if succeeds {
    result == (@wheel.hand == now and @wheel.pouring.is_empty() and @crowd.is_empty())
  }

  claim if succeeds and max_steps is none { result }

  // Pouring loses and doubles nothing, by the end or at any commit that a kill could leave.
  claim if succeeds { @has_reminders_of(old self) }
  claim before Store.commit(saved) { saved.has_reminders_of(old self) }

  if not @wheel.set_clock(now) { fail StoreError.clock_is_later(@clock()) }
  @catch_up(max_steps)
  @is_caught_up()
}

// Each step moves the hand once, or pours a few entries.
fn Store.catch_up(edit self, max_steps: Size?) {
  claim @wheel.clock == old @wheel.clock
  claim if succeeds and max_steps is none { @is_caught_up() }
  claim if succeeds { @has_reminders_of(old self) }
  claim before Store.commit(saved) { saved.has_reminders_of(old self) }

  var steps: Size = 0
  while not @is_caught_up() and max_steps != steps {
    if @is_pouring() {
      steps += @pour(max_steps.map(most => most - steps))
    } else {
      hand = @wheel.hand
      if @wheel.turn() is some(bucket) { @start_pouring(bucket, hand) }
      steps += 1
    }
  }

  @stop_pouring()
}

// Each change pays for one step of any pour, so that ends even if the clock stands still. A sweep
// has been paid for already, by the changes that left so many dead entries.
fn Store.tidy(edit self, changes_made: Size) {
  claim if succeeds { @has_reminders_of(old self) and @arrivals.is_empty() }
  claim before Store.commit(saved) { saved.has_reminders_of(old self) }

  var steps: Size = 0
  while steps < changes_made and @is_pouring() { steps += @pour(changes_made - steps) }

  while not @is_pouring() and @wheel.start_sweep() is some(bucket) {
    @start_pouring(bucket, @wheel.hand)
    while @is_pouring() { _ = @pour(none) }
  }

  @stop_pouring()
}

fn Store.stop_pouring(edit self) {
  claim if succeeds { @has_reminders_of(old self) and @arrivals.is_empty() }

  @queue_arrivals()
  @limit_dead(@pages.tuning.dead_in_paused_pour)
}

// Each commit in a pour saves all its withdrawals, and they're read again when it resumes. So if
// there are more than `most`, their entries are dropped now, and the later steps stay small.
fn Store.limit_dead(edit self, most: Size) {
  claim if succeeds { @has_reminders_of(old self) and @arrivals == old @arrivals }

  if @wheel.pouring.is_empty() or @wheel.pouring.withdrawals <= most { return }

  @load_dead()
  live = @wheel.pouring.size - @dead.size
  @entries.drop_from_pouring(edit @pages, edit @dead)
  if @dead.size > 0 { fail no_live_entry() }
  @wheel.pouring = Chain { size: live }
}

fn Store.start_pouring(edit self, bucket: Bucket, hand: Time) {
  require @crowd.is_empty()

  claim if succeeds { @has_reminders_of(old self) }

  @direct_arrivals = 0
  @entries.start_pouring(edit @pages, bucket, hand)
  if @wheel.pouring.withdrawals > 0 { @withdrawals.start_pouring(edit @pages, bucket, hand) }
}

// The ready queue takes several minutes at once, up to about this many pages.
const arrival_pages = 48

// Takes as many steps as belong in one commit, and returns their number. They empty the chain, and
// then any crowd's runs. The first step of a chain has its odd entries.
fn Store.pour(edit self, max_steps: Int?) -> Size {
  claim if succeeds { @has_reminders_of(old self) }
  claim before Store.commit(saved) { saved.has_reminders_of(old self) }

  Tuning { entries_per_step, cells_per_page, pages_per_commit, runs_in_crowd, .. } = @pages.tuning
  is_merging = @wheel.pouring.size == 0
  steps_left =
    (if is_merging { @crowd.size } else { @wheel.pouring.size }).ceil_div(entries_per_step)
  steps = min(min(steps_left, pages_per_commit), max_steps else steps_left)
  if is_merging {
    @merge_crowd(min(steps * entries_per_step, @crowd.size))
  } else {
    // A crowd's runs are all merged at once, so each has to take its share of the chain.
    share = if @crowd.is_empty() {
      0
    } else {
      steps_left.ceil_div(runs_in_crowd - @crowd.runs.size)
    }

    @pour_chain(size_left: (steps_left - max(steps, share)) * entries_per_step)
  }

  if @wheel.pouring.size == 0 and @arrivals.size >= arrival_pages * cells_per_page {
    @queue_arrivals()
  }

  if @pages.should_commit() {
    @limit_dead(pages_per_commit * cells_per_page / 2)
    @commit()
  }

  steps
}

fn Store.pour_chain(edit self, size_left: Size) {
  claim if succeeds { @has_reminders_of(old self) }

  @load_dead()
  earlier_arrivals = @arrivals.size
  var poured = @poured.take()
  while @wheel.pouring.size > size_left {
    @entries.pop(edit @pages, @wheel.pouring.size - size_left, edit poured)
    @wheel.pouring.size -= poured.size
    @dead.cancel_out(edit poured)
    @file_all(poured)
  }

  @poured = poured
  @wheel.pouring.withdrawals = @dead.size
  if size_left == 0 and @dead.size > 0 { fail no_live_entry() }

  @direct_arrivals += @arrivals.size - earlier_arrivals
  if not @crowd.is_empty() or @direct_arrivals > @pages.tuning.uncrowded_minute {
    @direct_arrivals = 0
    @set_arrivals_aside()
  }
}

fn Store.set_arrivals_aside(edit self) {
  claim if succeeds { @has_reminders_of(old self) }

  if @arrivals.is_empty() { return }

  order.sort(edit @sorter, edit @arrivals)
  @crowd.add_run(edit @pages, @arrivals, edit @in_trees)
  @arrivals.clear()
}

fn Store.merge_crowd(edit self, count: Size) {
  claim if succeeds { @has_reminders_of(old self) }

  @crowd.pop(edit @pages, count, edit @arrivals, edit @in_trees)
}

fn Store.load_dead(edit self) {
  claim if succeeds { @has_reminders_of(old self) }

  count = @wheel.pouring.withdrawals
  if @dead.size == 0 and count > 0 { @dead = Bag(count) }
  while @dead.size < count {
    @withdrawals.pop(edit @pages, count - @dead.size, edit @poured)
    @dead.add_all(@poured)
  }
}

simd fn Store.file_all(edit self, entries: [Entry]) {
  claim if succeeds {
    every entry: Entry {
      @live_count(entry) == (old self).live_count(entry) + entries.count_of(entry)
    }
  }

  // The wheel counts each entry, so the hand will stop at its bucket.
  claim if succeeds {
    every bucket in 0..buckets.bucket_count {
      added = entries.count(entry => home_of(entry.due, old @wheel.hand) == bucket)
      @wheel.chains[bucket].size == (old @wheel.chains)[bucket].size + added
    }
  }

  // An entry only waits in a chain if that's its time's bucket.
  claim before Chains.push(_, _, bucket, entry) {
    bucket is not none and bucket == home_of(entry.due, old @wheel.hand)
  }

  @wheel.file(entries, (bucket, entry) => {
    if bucket is none { @arrivals.push(entry) } else { @entries.push(edit @pages, bucket, entry) }
  })
}

fn Store.queue_arrivals(edit self) {
  claim if succeeds { @has_reminders_of(old self) and @arrivals.is_empty() }
  claim before Editor<Entry>.insert_all(_, _, entries) { order.is_in_order(entries) }

  if @arrivals.is_empty() { return }

  order.sort(edit @sorter, edit @arrivals)
  var editors = @start_editing()
  editors.ready.insert_all(edit @pages, @arrivals)
  @finish_editing(editors)
  @arrivals.clear()
}
