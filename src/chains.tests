import random
import system { FakeDisk }
import ./buckets { bucket_for }
import ./pager { Tuning, pages_in_use }

with Fs, Disk, FileInfo, FileControl = FakeDisk.new()

fn Chains.file(edit self, edit pages: Pager, entry: Entry) {
  @push(edit pages, bucket_for(entry.due, 0), entry)
}

fn Chains.save_and_reopen(edit self, edit pages: Pager) {
  @save(edit pages, 0)
  self = Chains(pages, @heads)
}

test "each bucket gives back just what it was given, and then its pages" (seed: u64) {
  var pages = pager.create(".", Tuning { cells_per_page: 8 }), rng = random.new(seed)
  var chains = Chains(pages, Heads {}), filed = List<Entry>()
  times = [60, 120, 3540, 3600, 7200, 86_400, reminder.max_time]
  for id in 0..300 {
    entry = Entry { id: u64(id), due: times[rng.below(1 + rng.below(times.size))] }
    chains.file(edit pages, entry)
    filed.push(entry)
    if rng.below(2 + id) < 3 { chains.save_and_reopen(edit pages) }
  }

  for due in times {
    expected = filed.filter(entry => entry.due == due)
    chains.start_pouring(edit pages, try bucket_for(due, 0), 0)
    var poured = List<Entry>(), entries = List<Entry>()
    while poured.size < expected.size {
      chains.pop(edit pages, 1 + rng.below(30), edit entries)
      poured.extend(entries)
      if rng.below(3) == 0 { chains.save_and_reopen(edit pages) }
    }

    expect poured.sorted_by(entry => entry.id) == expected
    expect chains.pop(edit pages, 1, edit entries) fails Damaged { .. }
  }

  expect pages_in_use(edit pages) == 0
}

test "single entries for many buckets share a page" {
  var pages = pager.create(".", Tuning {})
  var chains = Chains(pages, Heads {})
  for day in 1..30 {
    chains.file(edit pages, Entry { id: 0, due: day * 86_400 })
    chains.save_and_reopen(edit pages)
  }

  expect pages_in_use(edit pages) == 1
}

test "an inbox doesn't grow for as long as its buckets stay shut" {
  var pages = pager.create(".", Tuning { cells_per_page: 8 })
  var chains = Chains(pages, Heads {})
  for id in 0..300 {
    chains.file(edit pages, Entry { id: u64(id), due: 60 })
    chains.save_and_reopen(edit pages)
  }

  var own = 0, shared = 0
  chains.scan(edit pages, (owner, _, entries) => {
    if owner == :bucket(1) { own += entries.size } else { shared += entries.size }
  })

  expect (own, shared) == (256, 44)
}
