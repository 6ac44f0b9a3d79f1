// A chain of pages for each bucket, and one for the bucket that's being poured. A chain's entries
// are in no order.
//
// A small batch has a few entries for each of many buckets, and a page for each would be slow. So
// those share the pages of an inbox, until it's large or one of its buckets opens. The minute
// buckets have their own inbox, since they open so often.
import ./bag { Bag }
import ./buckets { Bucket, Level, bucket_count, bucket_for }
import ./damage { Damaged }
import ./journal { PageNumber, max_pages_at_once }
import ./ledger { Ledger }
import ./page { Entry, Extent }
import ./pager { Pager }
import ./reminder { Time }

// An inbox is unpacked when it has `max_pages`. A bucket gets a page of its own for entries that
// fill more than one part in `own_page_share`.
pub table Inbox | max_pages: Size | own_page_share: Size {
  minutes       | 32              | 8
  coarser       | 256             | 2
}

pub fn inbox_of(bucket: Bucket) -> Inbox {
  if bucket < Level.hour.first_bucket { :minutes } else { :coarser }
}

// The inboxes' chains are numbered first, and the buckets' last.
const pouring_chain = 2
const first_bucket_chain = 3

// A chain's head is its newest pages, and the first of those links to the head before it. Chains
// that are past the end of the list are empty.
pub data Heads { extents: List<Extent> = [], inbox_sizes: [Size; 2] = [0; 2] }

// `unsaved` has the entries that each chain hasn't put in pages yet, up to `max_unsaved` each.
pub type Chains {
  pub readonly heads: Heads,
  unsaved: List<List<Entry>>,
  max_unsaved: Size,
  in_pages: ProofOnly<Ledger> = proof_only(Ledger {}),
}

// How many copies of the entry all the chains have.
pub spec fn Chains.count_of(self, entry: Entry) -> Int {
  @in_pages.count_of(entry) + @unsaved.sum(entries => entries.count_of(entry))
}

spec fn Chains.has_entries_of(self, other: Chains) -> Bool {
  every entry: Entry { @count_of(entry) == other.count_of(entry) }
}

// This many pages' entries take just under 64 KB in memory.
const unsaved_pages = 13

pub fn Chains.new(pages: Pager, take heads: Heads) -> Chains {
  Chains { heads, unsaved: [], max_unsaved: unsaved_pages * pages.tuning.cells_per_page }
}

pub fn wrong_bucket() -> Damaged { Damaged { problem: "an entry is in the wrong bucket" } }

pub fn wrong_size() -> Damaged { Damaged { problem: "a chain's size is wrong" } }

// With no bucket, the entry joins the chain that's being poured.
pub inline fn Chains.push(edit self, edit pages: Pager, bucket: Bucket?, entry: Entry) {
  claim if succeeds {
    every other: Entry {
      @count_of(other) == (old self).count_of(other) + Int(other == entry)
    }
  }

  chain = if bucket is some(number) { first_bucket_chain + number } else { pouring_chain }
  if chain >= @unsaved.size { @make_room(chain) }
  @unsaved[chain].push(entry)
  if @unsaved[chain].size == @max_unsaved { @write(edit pages, chain, @max_unsaved) }
}

fn Chains.make_room(edit self, chain: Size) {
  claim @has_entries_of(old self)

  @unsaved.grow_to(chain + 1, [])
  @heads.extents.grow_to(chain + 1, Extent {})
}

// Puts the first `count` unsaved entries in pages.
fn Chains.write(edit self, edit pages: Pager, chain: Size, count: Size) {
  claim if succeeds { @has_entries_of(old self) }
  claim if succeeds {
    @unsaved == (old @unsaved).with_item_at(chain, (old @unsaved)[chain][count..])
  }

  edit head = @heads.extents[chain]
  all = @unsaved[chain][..count]
  var written: Size = 0
  while written < count {
    invariant @in_pages == (old @in_pages).plus(all[..written])

    entries = all[written..].first_items(pages.tuning.cells_per_page)
    written += entries.size
    number =
      pages.add_page((edit payload) => page.encode_entries(edit payload, :link, head, entries))
    @in_pages = proof_only(@in_pages.plus(entries))
    if number == head.end() and head.count < max_pages_at_once {
      head.count += 1
    } else {
      head = Extent { first: number, count: 1 }
    }
  }

  @unsaved[chain].remove_range(0, count)
}

// Adds the pages' entries to the list, and returns the next extent in the chain.
fn read_extent(edit pages: Pager, extent: Extent, edit entries: List<Entry>) -> Extent {
  claim (old entries).is_prefix_of(entries)

  var next = Extent {}
  for number in extent.first..extent.end() {
    link = pages.read_page(number, extent.end() - number, payload => {
      page.decode_entries(payload, :link, edit entries)
    })

    if number == extent.first { next = link }
  }

  next
}

// Like `read_extent`, and frees the pages.
fn free_extent(edit pages: Pager, extent: Extent, edit entries: List<Entry>) -> Extent {
  next = read_extent(edit pages, extent, edit entries)
  for number in extent.first..extent.end() { pages.free(number) }
  next
}

// Frees up to `most` pages at the head, and keeps their entries as unsaved ones.
fn Chains.load(edit self, edit pages: Pager, chain: Size, most: u32 = max_pages_at_once) {
  claim if succeeds { @has_entries_of(old self) }

  count = min(most, @heads.extents[chain].count)
  extent = Extent { first: @heads.extents[chain].end() - count, count }
  @unsaved[chain].reserve(count * pages.tuning.cells_per_page)
  spec start = @unsaved[chain].size
  @heads.extents[chain] = free_extent(edit pages, extent, edit @unsaved[chain])
  @in_pages = proof_only(@in_pages.minus(@unsaved[chain][start..]))
}

fn Chains.unpack(edit self, edit pages: Pager, inbox: Inbox, hand: Time) {
  claim if succeeds { @has_entries_of(old self) }

  chain = Int(inbox)
  dial = buckets.Dial(hand)
  var entries = List<Entry>()
  while @heads.inbox_sizes[chain] > 0 {
    @pop_from(edit pages, chain, @heads.inbox_sizes[chain], edit entries)
    @heads.inbox_sizes[chain] -= entries.size
    for done, entry in entries {
      invariant every other: Entry {
        @count_of(other) + entries[done..].count_of(other) == (old self).count_of(other)
      }

      bucket = dial.bucket_for(entry.due) else fail wrong_bucket()
      @push(edit pages, bucket, entry)
    }
  }
}

// Makes the bucket's chain the one that's being poured. `hand` is from before the bucket opened.
pub fn Chains.start_pouring(edit self, edit pages: Pager, bucket: Bucket, hand: Time) {
  claim if succeeds { @has_entries_of(old self) }

  chain = first_bucket_chain + bucket
  @make_room(chain)
  @unpack(edit pages, inbox_of(bucket), hand)
  @heads.extents.swap(pouring_chain, chain)
  @unsaved.swap(pouring_chain, chain)
}

// Replaces `entries` with some that leave the chain that's being poured: from 1 to `most` of them.
pub fn Chains.pop(edit self, edit pages: Pager, most: Size, edit entries: List<Entry>) {
  claim if succeeds {
    every entry: Entry {
      @count_of(entry) + entries.count_of(entry) == (old self).count_of(entry)
    }
  }

  @make_room(pouring_chain)
  @pop_from(edit pages, pouring_chain, most, edit entries)
}

fn Chains.pop_from(
  edit self,
  edit pages: Pager,
  chain: Size,
  most: Size,
  edit entries: List<Entry>,
) {
  claim if succeeds {
    every entry: Entry {
      @count_of(entry) + entries.count_of(entry) == (old self).count_of(entry)
    }
  }

  if @unsaved[chain].is_empty() { @load(edit pages, chain) }
  edit unsaved = @unsaved[chain]
  if unsaved.is_empty() { fail wrong_size() }

  entries.clear()
  if unsaved.size <= most {
    swap(edit unsaved, edit entries)
  } else {
    entries = unsaved.split_off(unsaved.size - most)
  }
}

pub fn Chains.extend_pouring(edit self, edit pages: Pager, entries: [Entry]) {
  claim if succeeds {
    every entry: Entry {
      @count_of(entry) == (old self).count_of(entry) + entries.count_of(entry)
    }
  }

  for entry in entries { @push(edit pages, none, entry) }
}

// Writes the chain that's being poured again, without the dead entries, which leave the bag too.
pub fn Chains.drop_from_pouring(edit self, edit pages: Pager, edit dead: Bag) {
  claim if succeeds {
    every entry: Entry {
      @count_of(entry) - dead.count_of(entry)
        == (old self).count_of(entry) - (old dead).count_of(entry)
    }
  }

  @make_room(pouring_chain)
  var entries = @unsaved[pouring_chain].take()
  var next = replace(edit @heads.extents[pouring_chain], Extent {})
  loop {
    invariant every entry: Entry {
      @count_of(entry) + entries.count_of(entry) - dead.count_of(entry)
        == (old self).count_of(entry) - (old dead).count_of(entry)
    }

    dead.cancel_out(edit entries)
    @extend_pouring(edit pages, entries)
    if next.count == 0 { return }
    entries.clear()
    next = free_extent(edit pages, next, edit entries)
    @in_pages = proof_only(@in_pages.minus(entries))
  }
}

pub spec fn Chains.is_saved(self) -> Bool {
  every entries in @unsaved { entries.is_empty() }
}

// Puts every unsaved entry in a page.
pub fn Chains.save(edit self, edit pages: Pager, hand: Time) {
  claim if succeeds { @has_entries_of(old self) and @is_saved() }

  if @unsaved.is_empty() { return }

  per_page = pages.tuning.cells_per_page
  for inbox in Inbox.all {
    if @heads.inbox_sizes[Int(inbox)] >= inbox.max_pages * per_page {
      @unpack(edit pages, inbox, hand)
    }
  }

  for chain in first_bucket_chain..@unsaved.size {
    invariant every i, entries in @unsaved {
      entries.is_empty() or not first_bucket_chain <= i < chain
    }

    size = @unsaved[chain].size
    if size == 0 { continue }
    inbox = inbox_of(chain - first_bucket_chain)
    left_over = if size % per_page * inbox.own_page_share <= per_page { size % per_page } else { 0 }
    @write(edit pages, chain, size - left_over)
    @unsaved.edit_two(Int(inbox), chain, (edit shared, edit own) => {
      shared.extend(own)
      own.clear()
    })
  }

  @write(edit pages, pouring_chain, @unsaved[pouring_chain].size)
  for chain in 0..Inbox.all.size {
    invariant every i, entries in @unsaved { entries.is_empty() or chain <= i < pouring_chain }

    @save_inbox(edit pages, chain)
  }
}

fn Chains.save_inbox(edit self, edit pages: Pager, chain: Size) {
  claim if succeeds {
    @has_entries_of(old self) and @unsaved == (old @unsaved).with_item_at(chain, [])
  }

  added = @unsaved[chain].size
  @heads.inbox_sizes[chain] += added

  // A few entries join those in the newest page, so that single changes don't take a page each.
  if 0 < added < pages.tuning.cells_per_page / 2 { @load(edit pages, chain, most: 1) }
  @write(edit pages, chain, @unsaved[chain].size)
}

pub type Owner = inbox(Inbox) | pouring | bucket(Bucket)

// Passes on each saved extent, with its entries. `visit` has to fail if it's given a page twice.
pub fn Chains.scan<E>(self, edit pages: Pager, visit: fn(Owner, Extent, [Entry]) fails E) {
  var entries = List<Entry>()
  for chain, head in @heads.extents {
    owner: Owner = if chain >= first_bucket_chain {
      :bucket(chain - first_bucket_chain)
    } else if chain == pouring_chain {
      :pouring
    } else {
      :inbox(Inbox.all[chain])
    }

    var extent = head, size = 0
    while extent.count > 0 {
      entries.clear()
      next = read_extent(edit pages, extent, edit entries)
      visit(owner, extent, entries)
      size += entries.size
      extent = next
    }

    if owner is :inbox(_) and size != @heads.inbox_sizes[chain] { fail wrong_size() }
  }
}
