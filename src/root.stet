// The root record, which each commit saves, and which leads to all the pages that are in use.
part of store

data RootRecord {
  wheel: TimingWheel,
  entries: Heads,
  withdrawals: Heads,
  directory: Directory,
  ready: Tree,
  taken: Tree = Tree {},
}

RootRecord is Bytes { is_saved = true }

// Releases from before there were crowds can't read this, so it's only saved during a pour that
// needs it. In this form alone, the size of the wheel's `pouring` includes the crowd's.
data RootWithCrowd { root: RootRecord, crowd: SavedCrowd }

RootWithCrowd is Bytes { is_saved = true }

// With no crowd, `arrived` is the store's `direct_arrivals`. With one, it's any number above
// `uncrowded_minute`, since that's how the first release with crowds knows that there is one.
data SavedCrowd {
  arrived: Size = 0,
  runs: List<Tree> = [],
  start: Entry = Entry { id: 0, due: 0 },
  size: Size = 0,
}

fn Store.root_record(self) -> RootRecord {
  RootRecord {
    wheel: @wheel,
    entries: @entries.heads,
    withdrawals: @withdrawals.heads,
    directory: @directory,
    ready: @ready,
    taken: @taken,
  }
}

fn Store.encode_root(self) -> List<u8> {
  var root = @root_record()
  if not @is_pouring() or (@crowd.is_empty() and @direct_arrivals == 0) {
    return bytes.encode(root)
  }

  root.wheel.pouring.size += @crowd.size
  arrived = if @crowd.is_empty() { @direct_arrivals } else { @pages.tuning.uncrowded_minute + 1 }
  crowd = SavedCrowd { arrived, runs: @crowd.runs, start: @crowd.start, size: @crowd.size }
  bytes.encode(RootWithCrowd { root, crowd })
}

// The store as its latest commit left it.
fn store_from_root(take pages: Pager, take lock: io.Lock) -> Store {
  if bytes.try_decode<RootRecord>(pages.root()) is some(root) { return Store(pages, lock, root) }

  saved = bytes.try_decode<RootWithCrowd>(pages.root())
    else fail Damaged { problem: "the root is unreadable" }
  SavedCrowd { arrived, runs, start, size } = saved.crowd
  var store = Store(pages, lock, saved.root)
  store.wheel.pouring.size = Size.of(store.wheel.pouring.size - size) else fail tree.wrong_size()
  store.crowd = Crowd { runs, start, size }
  if store.crowd.is_empty() { store.direct_arrivals = arrived }
  store
}
