// Moves the hand, and pours the buckets that it opens.
part of store

// A pour empties a bucket's chain. Each entry goes to a finer bucket, unless its minute has come.
// It's then an arrival, and the phase says where it goes. Most pours only have the first phase.
type Phase =
  | direct(in_chain: Size)  // Arrivals join the ready queue, until there have been too many.
  | gathering(in_chain: Size, in_crowd: Size)  // They wait in the crowd instead.
  | merging(in_crowd: Size)  // The chain is empty, and the crowd joins the queue in order.
  | finished

fn Store.phase(self) -> Phase {
  match (@wheel.pouring.size, @crowd.size) {
    (0, 0) => :finished
    (in_chain, 0) => :direct(in_chain)
    (0, in_crowd) => :merging(in_crowd)
    (in_chain, in_crowd) => :gathering(in_chain, in_crowd)
  }
}

fn Store.left_to_pour(self) -> Size { @wheel.pouring.size + @crowd.size }

fn Store.is_pouring(self) -> Bool { @phase() is not :finished }

fn Store.is_caught_up(self) -> Bool {
  claim result == (@wheel.hand == @clock() and @wheel.pouring.size == 0 and @crowd.size == 0)

  @wheel.is_caught_up() and not @is_pouring()
}

// Sets the clock, and pours the buckets that it has reached. Returns false if it stopped at
// `max_steps` with more to pour.
pub fn Store.advance(edit self, now: Time, max_steps: Size? = none) -> Bool {
  claim (fails StoreError) == (now < old @clock())
  claim if fails StoreError { @wheel == old @wheel and Store.catch_up never called }
  claim if succeeds { @clock() == now and @arrivals.is_empty() }

  // Unless it's told to stop, a jump of any length ends with the hand at the clock.
  claim if succeeds {
    result == (@wheel.hand == now and @wheel.pouring.is_empty() and @crowd.is_empty())
  }

  claim if succeeds and max_steps is none { result }

  // Pouring loses and doubles nothing, by the end or at any commit that a kill could leave.
  claim if succeeds { @has_reminders_of(old self) }
  claim before Store.commit(saved) { saved.has_reminders_of(old self) }

  if not @wheel.set_clock(now) { fail StoreError.clock_is_later(@clock()) }
  @catch_up(max_steps)
  @is_caught_up()
}

// Each step moves the hand once, or pours a few entries.
fn Store.catch_up(edit self, max_steps: Size?) {
  claim @wheel.clock == old @wheel.clock
  claim if succeeds and max_steps is none { @is_caught_up() }
  claim if succeeds { @has_reminders_of(old self) }
  claim before Store.commit(saved) { saved.has_reminders_of(old self) }

  var steps: Size = 0
  while not @is_caught_up() and max_steps != steps {
    if @is_pouring() {
      steps += @pour(max_steps.map(most => most - steps))
    } else {
      hand = @wheel.hand
      if @wheel.turn() is some(bucket) { @start_pouring(bucket, hand) }
      steps += 1
    }
  }

  @stop_pouring()
}

// Each change pays for one step of any pour, so that ends even if the clock stands still. A sweep
// has been paid for already, by the changes that left so many dead entries.
fn Store.tidy(edit self, changes_made: Size) {
  claim if succeeds { @has_reminders_of(old self) and @arrivals.is_empty() }
  claim before Store.commit(saved) { saved.has_reminders_of(old self) }

  var steps: Size = 0
  while steps < changes_made and @is_pouring() { steps += @pour(changes_made - steps) }

  while not @is_pouring() and @wheel.start_sweep() is some(bucket) {
    @start_pouring(bucket, @wheel.hand)
    while @is_pouring() { _ = @pour(none) }
  }

  @stop_pouring()
}

fn Store.stop_pouring(edit self) {
  claim if succeeds { @has_reminders_of(old self) and @arrivals.is_empty() }

  @queue_arrivals()
  @limit_dead(@pages.tuning.dead_in_paused_pour)
}

// Each commit in a pour saves all its withdrawals, and they're read again when it resumes. So if
// there are more than `most`, their entries are dropped now, and the later steps stay small.
fn Store.limit_dead(edit self, most: Size) {
  claim if succeeds { @has_reminders_of(old self) and @arrivals == old @arrivals }

  if @wheel.pouring.is_empty() or @wheel.pouring.withdrawals <= most { return }

  @load_dead()
  live = @wheel.pouring.size - @dead.size
  @entries.drop_from_pouring(edit @pages, edit @dead)
  if @dead.size > 0 { fail no_live_entry() }
  @wheel.pouring = Chain { size: live }
}

fn Store.start_pouring(edit self, bucket: Bucket, hand: Time) {
  require @crowd.is_empty()

  claim if succeeds { @has_reminders_of(old self) }

  @direct_arrivals = 0
  @entries.start_pouring(edit @pages, bucket, hand)
  if @wheel.pouring.withdrawals > 0 { @withdrawals.start_pouring(edit @pages, bucket, hand) }
}

// Takes as many steps of one phase as belong in a commit, and returns their number.
fn Store.pour(edit self, max_steps: Int?) -> Size {
  claim if succeeds { @has_reminders_of(old self) }
  claim before Store.commit(saved) { saved.has_reminders_of(old self) }

  steps = match @phase() {
    :direct(in_chain) => @pour_directly(in_chain, max_steps)
    :gathering(in_chain, _) => @gather_crowd(in_chain, max_steps)
    :merging(in_crowd) => @merge_crowd(in_crowd, max_steps)
    :finished => panic("a pour is under way")
  }

  @save_progress()
  steps
}

fn Store.steps_for(self, entries: Size) -> Size { entries.ceil_div(@pages.tuning.entries_per_step) }

// How many of the steps for those entries to take at once.
fn Store.steps_to_take(self, entries: Size, max_steps: Int?) -> Size {
  steps = min(@steps_for(entries), @pages.tuning.pages_per_commit)
  min(steps, max_steps else steps)
}

// If these steps bring too many arrivals, those start a crowd.
fn Store.pour_directly(edit self, in_chain: Size, max_steps: Int?) -> Size {
  claim if succeeds { @has_reminders_of(old self) }

  steps = @steps_to_take(in_chain, max_steps)
  earlier_arrivals = @arrivals.size
  @pour_chain(steps)
  @direct_arrivals += @arrivals.size - earlier_arrivals
  if @direct_arrivals > @pages.tuning.uncrowded_minute {
    @direct_arrivals = 0
    @set_arrivals_aside()
  }

  steps
}

// Adds at most one run. A crowd's runs are all merged at once, so there can't be many, and each has
// to take its share of the chain, however few steps it counts as.
fn Store.gather_crowd(edit self, in_chain: Size, max_steps: Int?) -> Size {
  claim if succeeds { @has_reminders_of(old self) }

  steps = @steps_to_take(in_chain, max_steps)
  share = @steps_for(in_chain).ceil_div(@pages.tuning.runs_in_crowd - @crowd.runs.size)
  @pour_chain(max(steps, share))
  @set_arrivals_aside()
  steps
}

fn Store.merge_crowd(edit self, in_crowd: Size, max_steps: Int?) -> Size {
  claim if succeeds { @has_reminders_of(old self) }

  steps = @steps_to_take(in_crowd, max_steps)
  count = min(steps * @pages.tuning.entries_per_step, in_crowd)
  @crowd.pop(edit @pages, count, edit @arrivals, edit @in_trees)
  steps
}

// The ready queue takes several minutes at once, up to about this many pages.
const arrival_pages = 48

// Queues the arrivals and commits, if enough has built up for each.
fn Store.save_progress(edit self) {
  claim if succeeds { @has_reminders_of(old self) }
  claim before Store.commit(saved) { saved.has_reminders_of(old self) }

  Tuning { cells_per_page, pages_per_commit, .. } = @pages.tuning
  if @wheel.pouring.is_empty() and @arrivals.size >= arrival_pages * cells_per_page {
    @queue_arrivals()
  }

  if @pages.should_commit() {
    @limit_dead(pages_per_commit * cells_per_page / 2)
    @commit()
  }
}

// The first step of a chain has its odd entries, so what's left is a whole number of steps.
fn Store.pour_chain(edit self, steps: Size) {
  claim if succeeds { @has_reminders_of(old self) }

  @load_dead()
  size_left = (@steps_for(@wheel.pouring.size) - steps) * @pages.tuning.entries_per_step
  var poured = @poured.take()
  while @wheel.pouring.size > size_left {
    @entries.pop(edit @pages, @wheel.pouring.size - size_left, edit poured)
    @wheel.pouring.size -= poured.size
    @dead.cancel_out(edit poured)
    @file_all(poured)
  }

  @poured = poured
  @wheel.pouring.withdrawals = @dead.size
  if size_left == 0 and @dead.size > 0 { fail no_live_entry() }
}

fn Store.set_arrivals_aside(edit self) {
  claim if succeeds { @has_reminders_of(old self) }

  if @arrivals.is_empty() { return }

  order.sort(edit @sorter, edit @arrivals)
  @crowd.add_run(edit @pages, @arrivals, edit @in_trees)
  @arrivals.clear()
}

fn Store.load_dead(edit self) {
  claim if succeeds { @has_reminders_of(old self) }

  count = @wheel.pouring.withdrawals
  if @dead.size == 0 and count > 0 { @dead = Bag(count) }
  while @dead.size < count {
    @withdrawals.pop(edit @pages, count - @dead.size, edit @poured)
    @dead.add_all(@poured)
  }
}

simd fn Store.file_all(edit self, entries: [Entry]) {
  claim if succeeds {
    every entry: Entry {
      @live_count(entry) == (old self).live_count(entry) + entries.count_of(entry)
    }
  }

  // The wheel counts each entry, so the hand will stop at its bucket.
  claim if succeeds {
    every bucket in 0..buckets.bucket_count {
      added = entries.count(entry => home_of(entry.due, old @wheel.hand) == bucket)
      @wheel.chains[bucket].size == (old @wheel.chains)[bucket].size + added
    }
  }

  // An entry only waits in a chain if that's its time's bucket.
  claim before Chains.push(_, _, bucket, entry) {
    bucket is not none and bucket == home_of(entry.due, old @wheel.hand)
  }

  @wheel.file(entries, (bucket, entry) => {
    if bucket is none { @arrivals.push(entry) } else { @entries.push(edit @pages, bucket, entry) }
  })
}

fn Store.queue_arrivals(edit self) {
  claim if succeeds { @has_reminders_of(old self) and @arrivals.is_empty() }
  claim before Editor<Entry>.insert_all(_, _, entries) { order.is_in_order(entries) }

  if @arrivals.is_empty() { return }

  order.sort(edit @sorter, edit @arrivals)
  var editors = @start_editing()
  editors.ready.insert_all(edit @pages, @arrivals)
  @finish_editing(editors)
  @arrivals.clear()
}
