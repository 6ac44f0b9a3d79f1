import system { FakeDisk }

with Fs, Disk, FileInfo, FileControl = FakeDisk.new()

test "a crowded minute that an earlier release began to pour is finished" {
  create("store", 0)
  reviews = List.filled_by(40, id => review(id, hour))
  with_store("store", Tuning { ..small, uncrowded_minute: 40 }, (edit store) => {
    schedule_all(edit store, reviews)
    expect not store.advance(hour, max_steps: 5)
    store.direct_arrivals = 0
  })

  while not with_store("store", small, (edit store) => store.advance(hour, max_steps: 1)) {}
  expect saved_due_list() == reviews

  // Once the pour is over, that release can read the root again.
  expect bytes.try_decode<RootRecord>(reopen().pages.root()) is not none
}

test "a paused pour is saved with the counts that the first release with crowds goes by" {
  create("store", 0)
  with_store("store", small, (edit store) => {
    schedule_all(edit store, List.filled_by(12, id => review(id, hour)))
    expect not store.advance(hour, max_steps: 1)
  })

  for (left, in_crowd) in [(8, 0), (8, 4), (8, 8), (4, 4)] {
    expect not with_store("store", small, (edit store) => store.advance(hour, max_steps: 1))
    saved = try bytes.try_decode<RootWithCrowd>(reopen().pages.root())
    expect saved.root.wheel.pouring.size == left and saved.crowd.size == in_crowd
    if in_crowd == 0 { expect saved.crowd.arrived == 4 } else { expect saved.crowd.arrived > 4 }
  }
}

test "a saved crowd that's larger than its whole pour is reported" {
  var store = new_store("store", 0)
  saved = RootWithCrowd { root: store.root_record(), crowd: SavedCrowd { size: 1 } }
  store.pages.commit(bytes.encode(saved))
  _ = take store
  expect saved_due_list() fails Damaged { .. }
}

test "a slot has room for the largest counts in every bucket" {
  (most, last_page) = (Size.largest(), u32.max_value())
  extent = Extent { first: last_page, count: last_page }
  heads = Heads { extents: List.filled(buckets.bucket_count + 3, extent), inbox_sizes: [most; 2] }
  low = Entry { id: u64.max_value(), due: no_time }
  full = Tree { root: tree.Node { low, page: last_page, height: 255 }, size: most }
  summary = page.Summary { first_end: max_time, checksum: last_page }
  runs = Directory { runs: List.filled(220, full), size: most }
  root = RootRecord {
    wheel: TimingWheel(max_time),
    entries: heads,
    withdrawals: heads,
    directory: runs,
    ready: full,
    taken: Tree { ..full, root: tree.Node { low, page: last_page, height: 255, summary } },
  }

  counts = bytes.encode((most, most)).size * (buckets.bucket_count + 1)
  listed_pages = Tuning {}.extents_in_header + journal.max_small_commit
  lists = bytes.encode((last_page, last_page)).size * listed_pages
  crowd = SavedCrowd {
    arrived: most,
    runs: List.filled(Tuning {}.runs_in_crowd, full),
    start: low,
    size: most,
  }

  expect bytes.encode(RootWithCrowd { root, crowd }).size + counts + lists + 500 < journal.slot_size
}
