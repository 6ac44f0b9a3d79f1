// Reads a whole store, to check that it's as the engine should have left it.
part of store

pub data Census { reminders: Size, dead_entries: Size, free_pages: Size }

// Fails with Damaged unless each reminder has exactly one live entry, which is where its time says
// that it should be, and each page has exactly one use.
//
// The entries have to be the same as the reminders and the withdrawals together. That's tested by
// adding up hashes of each side, with a random seed, so the store is read just once and in order.
pub fn Store.audit(edit self) -> Census {
  @commit()
  @pages.check_size()
  seed = Random.bytes(8).load_le64(0)
  var balance: u64 = 0
  census = @survey((entries, sign) => { balance +%= u64.wrap(sign) *% hash_sum(entries, seed) })
  if balance != 0 { @compare_exactly() }
  census
}

fn hash_sum(entries: [Entry], seed: u64) -> u64 {
  var sum: u64 = 0
  for entry in entries { sum +%= mix(mix(entry.id ^ seed) +% u64(entry.due)) }
  sum
}

// This is slow, but can say what's wrong.
fn Store.compare_exactly(edit self) {
  var surpluses = Map<Entry, Int>()
  _ = @survey((entries, sign) => for entry in entries { surpluses.get_or_insert(entry, 0) += sign })
  for entry, surplus in surpluses {
    if surplus == 0 { continue }
    if surplus < 0 { fail no_live_entry() }
    insist(@scheduled_time(entry.id) != entry.due, "a reminder has two live entries")
    insist(bucket_for(entry.due, @wheel.hand) is not none, "a dead entry is ready")
    fail Damaged { problem: "a chain has dead entries that weren't counted" }
  }
}

type PageUses { is_used: List<Bool> }

fn PageUses.add(edit self, number: PageNumber) {
  if @is_used.get(number) != false { fail wrong_page(number) }
  @is_used[number] = true
}

fn PageUses.add_extent(edit self, extent: Extent) {
  for number in extent.first..extent.end() { @add(number) }
}

// Checks each part by itself. `count` gets the entries with 1, and what accounts for them with -1.
fn Store.survey(edit self, count: fn([Entry], Int)) -> Census {
  var uses = PageUses { is_used: List.filled_by(@pages.page_count(), i => i < journal.first_page) }
  @survey_directory(edit uses, entries => count(entries, -1))
  @survey_queue<Entry>(@ready, edit uses, entries => count(entries, 1))
  @survey_crowd(edit uses, entries => count(entries, 1))
  hand = @wheel.hand
  @survey_queue<Hold>(@taken, edit uses, holds => {
    check_holds(holds, hand)
    count(holds.map(held => Entry.of(held.review)), 1)
  })

  var unmatched = Bag(@wheel.pouring.withdrawals)
  withdrawals = survey_chains(
    edit @pages,
    @withdrawals,
    @wheel.hand,
    edit uses,
    (owner, entries) => {
      if owner is :pouring {
        for entry in entries { unmatched.add(entry) }
      }

      count(entries, -1)
    },
  )

  sizes = survey_chains(edit @pages, @entries, @wheel.hand, edit uses, (owner, entries) => {
    if owner is :pouring {
      for entry in entries { _ = unmatched.remove_one(entry) }
    }

    count(entries, 1)
  })

  insist(unmatched.size == 0, "a dead entry is ready")
  for i, chain in @wheel.chains.list() + [@wheel.pouring] {
    if chain != (Chain { size: sizes[i], withdrawals: withdrawals[i] }) { fail chains.wrong_size() }
  }

  free = @pages.free_space()
  for extent in free { uses.add_extent(extent) }
  insist(not uses.is_used.has(false), "a page is neither used nor free")
  free_pages = free.sum(extent => Int(extent.count))
  Census { reminders: @directory.size, dead_entries: withdrawals.sum(), free_pages }
}

fn Store.survey_directory(edit self, edit uses: PageUses, visit: fn([Entry])) {
  var size = 0, previous: u64? = none
  visited = directory.scan(edit @pages, @directory.runs, (edit _, edit entries) => {
    for edit entry in entries {
      if previous is some(lower) and lower >= entry.id { fail tree.out_of_order() }
      previous = entry.id
      entry.id = id_of(entry.id)
    }

    entries.retain(entry => entry.due != no_time)
    size += entries.size
    visit(entries)
  })

  for number in visited { uses.add(number) }
  if size != @directory.size { fail tree.wrong_size() }
}

fn Store.survey_crowd(edit self, edit uses: PageUses, visit: fn([Entry])) {
  crowd = copy @crowd
  var size = 0
  for run in crowd.runs {
    @survey_queue<Entry>(run, edit uses, entries => {
      waiting = entries.filter(entry => crowd.is_waiting(entry))
      size += waiting.size
      visit(waiting)
    })
  }

  if size != crowd.size { fail tree.wrong_size() }
}

fn Store.survey_queue<T: page.Cell>(
  edit self,
  queue: Tree,
  edit uses: PageUses,
  visit: fn([T]) fails Damaged,
) {
  var walk = queue.walk(), entries = List<T>(), visited = List<PageNumber>()
  var size = 0, previous: Entry? = none
  while not walk.ahead.is_empty() {
    entries.clear()
    walk.fill(edit @pages, edit entries, entries_per_read, edit visited)
    for cell in entries {
      entry = cell.entry()
      if previous is some(lower) and not is_before(lower, entry) { fail tree.out_of_order() }
      previous = entry
    }

    insist(
      previous is some(last)
        and Time.of(last.due) is some(due)
        and bucket_for(due, @wheel.hand) is none,
      "an entry is ready too soon",
    )

    size += entries.size
    visit(entries)
  }

  for number in visited { uses.add(number) }
  if size != queue.size { fail tree.wrong_size() }
}

// Returns how many entries each bucket has, and then the chain that's being poured.
fn survey_chains(
  edit pages: Pager,
  surveyed: Chains,
  hand: Time,
  edit uses: PageUses,
  visit: fn(chains.Owner, [Entry]),
) -> List<Int> {
  var sizes = List.filled(buckets.bucket_count + 1, 0)
  surveyed.scan(edit pages, (owner, extent, entries) => {
    uses.add_extent(extent)
    if owner is :bucket(bucket) {
      // A bucket covers one stretch of time.
      (earliest, latest) = page.time_range(entries)
      if [earliest, latest].any(due => home_of(due, hand) != bucket) { fail chains.wrong_bucket() }
      sizes[bucket] += entries.size
    } else if owner is :inbox(inbox) {
      for entry in entries {
        bucket = home_of(entry.due, hand) else fail chains.wrong_bucket()
        if chains.inbox_of(bucket) != inbox { fail chains.wrong_bucket() }
        sizes[bucket] += 1
      }
    } else {
      sizes[buckets.bucket_count] += entries.size
    }

    visit(owner, entries)
  })

  sizes
}
