// Reads a whole store, to check that it's as the engine should have left it.
part of store

// What has been seen so far.
type Audit { is_page_used: List<Bool>, live_ids: List<u64> = [], dead_entries: Size = 0 }

pub data Census { reminders: Size, dead_entries: Size, free_pages: Size }

// Fails with Damaged unless each reminder has exactly one live entry, which is where its time says
// that it should be, and each page has exactly one use.
pub fn Store.audit(edit self) -> Census {
  var audit = Audit { is_page_used: List.filled_by(@pages.page_count(), i => i < pager.first_page) }
  _ = audit.visit_tree(edit @pages, @root.directory)
  @audit_ready_queue(edit audit)
  @audit_chain(edit audit, @root.wheel.pouring, none)
  for bucket in 0..buckets.bucket_count {
    @audit_chain(edit audit, @root.wheel.chains[bucket], bucket)
  }

  free_pages = audit.visit_free_list(edit @pages)
  insist(not audit.is_page_used.has(false), "a page is neither used nor free")

  live_entries = audit.live_ids.size
  audit.live_ids.sort()
  audit.live_ids.dedup()
  insist(audit.live_ids.size == live_entries, "a reminder has two live entries")
  insist(live_entries == @root.directory.size, "a reminder has no live entry")
  Census { reminders: live_entries, dead_entries: audit.dead_entries, free_pages }
}

fn insist(holds: Bool, problem: Literal) {
  if not holds { fail Damaged { problem: "{problem}" } }
}

fn Audit.use_page(edit self, number: PageNumber) {
  if @is_page_used.get(number) != false { fail wrong_page(number) }
  @is_page_used[number] = true
}

// Returns the tree's leaves.
fn Audit.visit_tree(edit self, edit pages: Pager, checked: Tree) -> List<PageNumber> {
  var leaves = List<PageNumber>(), size = 0, previous: SortKey? = none
  checked.walk(edit pages, (number, contents) => {
    @use_page(number)
    :leaf(entries) = contents else return true
    for entry in entries {
      key = checked.order.key(entry)
      if previous is some(lower) { insist(lower < key, "a tree is out of order") }
      previous = key
    }

    leaves.push(number)
    size += entries.size
    true
  })

  insist(size == checked.size, "a tree's size is wrong")
  leaves
}

// Returns the list's length.
fn Audit.visit_free_list(edit self, edit pages: Pager) -> Size {
  var next = pages.first_free(), count: Size = 0
  while next is some(number) {
    @use_page(number)
    :free(following) = pages.read_page(number) else fail wrong_page(number)
    next = following
    count += 1
  }

  count
}

fn Store.audit_ready_queue(edit self, edit audit: Audit) {
  for number in audit.visit_tree(edit @pages, @root.ready) {
    :leaf(entries) = copy @pages.read_page(number) else fail wrong_page(number)
    for entry in entries {
      found = @root.ready.get(edit @pages, (entry.due, entry.id))
      insist(found == entry, "a ready entry can't be found by its time")
      insist(bucket_for(entry.due, @root.wheel.hand) is none, "an entry is ready too soon")
      insist(@live_entry(entry.id) == entry, "a dead entry is ready")
      audit.live_ids.push(entry.id)
    }
  }
}

// The chain that's being poured has no bucket.
fn Store.audit_chain(edit self, edit audit: Audit, checked: Chain, bucket: Bucket?) {
  var next = checked.head, size = 0, dead: Size = 0
  while next is some(number) {
    audit.use_page(number)
    :link(entries, following) = copy @pages.read_page(number) else fail wrong_page(number)
    for entry in entries {
      home = bucket_for(entry.due, @root.wheel.hand)
      insist(bucket is none or bucket == home, "an entry is in the wrong bucket")
      if @live_entry(entry.id) == entry { audit.live_ids.push(entry.id) } else { dead += 1 }
    }

    size += entries.size
    next = following
  }

  insist(size == checked.size, "a chain's size is wrong")
  insist(dead <= checked.withdrawals, "a chain has dead entries that weren't counted")
  audit.dead_entries += dead
}
