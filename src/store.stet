// The storage engine.
//
// The directory gives each reminder's time. Its entry waits in a chain, and is poured into finer
// buckets until its minute comes. It then joins the ready queue, which is sorted, and stays there
// until it's taken or withdrawn.
//
// To find an entry in a chain would take a search. So one that's withdrawn is left there, dead, and
// a copy goes in that bucket's chain of withdrawals. A pour drops one entry for each of those, and
// never needs the directory.
//
// The state is whole after each batch and each step of a pour, so a commit can follow any of them.
part applying, audit, listing, pouring, root, taking

import bytes { Bytes }
import io
import ./bag { Bag }
import ./batch { Batch, Section }
import ./batch_line { Line }
import ./buckets { Bucket, bucket_for, home_of }
import ./chains { Chains, Heads }
import ./changes { Change, Refusal }
import ./crowd { Crowd }
import ./damage { Damaged, insist, mix }
import ./directory { Directory, id_of, key_of }
import ./first_format
import ./folder_files { pages_path, recovery_path }
import ./hold { Hold, check_holds }
import ./journal { PageNumber }
import ./ledger { Ledger }
import ./order { is_before, lowest_entry }
import ./page { Entry, Extent, TimeOrNone, no_time }
import ./pager { Pager, Tuning, wrong_page }
import ./reminder { Reminder, Time, max_time }
import ./sorter { Sorter }
import ./tree { Builder, Tree }
import ./tree_editor { Editor }
import ./tree_reader
import ./wheel { Chain, TimingWheel }

pub type StoreError =
  | missing
  | exists
  | recovery_name_taken
  | clock_is_later(clock: Time)
  | until_has_come(clock: Time)

fn no_live_entry() -> Damaged { Damaged { problem: "a reminder has no live entry" } }

// A long list is read this many entries at a time.
const entries_per_read = 4096

pub type Store {
  pages: Pager,
  lock: io.Lock,
  wheel: TimingWheel,
  entries: Chains,
  withdrawals: Chains,
  directory: Directory,
  ready: Tree,
  taken: Tree,
  crowd: Crowd = Crowd {},

  // How many entries the pour has sent straight to the ready queue. It's 0 while there's a crowd.
  direct_arrivals: Size = 0,

  // These are on their way to the ready queue. Every public method leaves none.
  arrivals: List<Entry> = [],

  // Withdrawals of the chain that's being poured, which have been taken out of their own chain.
  dead: Bag = Bag(0),

  // These two are working space.
  sorter: Sorter<Entry> = Sorter.new<Entry>(),
  poured: List<Entry> = [],

  // The proofs' count of the entries in `ready`, in `taken` and in the runs of `crowd`.
  in_trees: ProofOnly<Ledger> = proof_only(Ledger {}),
}

// How many live copies of the entry there are, wherever they're kept. Each withdrawal cancels one.
spec fn Store.live_count(self, entry: Entry) -> Int {
  filed = @entries.count_of(entry) + @arrivals.count_of(entry) + @in_trees.count_of(entry)
  filed - @withdrawals.count_of(entry) - @dead.count_of(entry)
}

// No live entry has been lost, doubled or changed, and the directory is as it was.
spec fn Store.has_reminders_of(self, other: Store) -> Bool {
  @directory == other.directory
    and every entry: Entry { @live_count(entry) == other.live_count(entry) }
}

pub data Status { wheel: TimingWheel, reminders: Size, ready: Size, left_to_pour: Size }

fn Store.new(take pages: Pager, take lock: io.Lock, take root: RootRecord) -> Store {
  entries = Chains(pages, take root.entries)
  withdrawals = Chains(pages, take root.withdrawals)
  directory = take root.directory
  Store {
    pages,
    lock,
    wheel: root.wheel,
    entries,
    withdrawals,
    directory,
    ready: root.ready,
    taken: root.taken,
  }
}

// It replaces the folder's store at its first commit.
fn empty_store(folder: Path, take lock: io.Lock, tuning: Tuning, clock: Time) -> Store {
  root = RootRecord {
    wheel: TimingWheel(clock),
    entries: Heads {},
    withdrawals: Heads {},
    directory: Directory {},
    ready: Tree {},
  }

  Store(pager.create(folder, tuning), lock, root)
}

pub fn create(folder: Path, clock: Time) {
  claim before journal.create(_) { io.lock returned _ }

  // It never takes the place of a file, however little is left of that.
  claim before journal.create(_) {
    io.exists(pages_path(folder)) returned false and io.exists(recovery_path(folder)) returned false
  }

  claim if succeeds { Store.commit returned _ }

  io.make_folders(folder)
  lock = io.lock("{folder}/")
  if io.exists(pages_path(folder)) {
    recover_or_report_damage(folder)
    fail StoreError.exists
  }

  if io.exists(recovery_path(folder)) { fail StoreError.recovery_name_taken }

  var store = empty_store(folder, lock, Tuning {}, clock)
  store.commit()
}

// Finishes any interrupted commit of the folder's store, and fails if neither format can read it.
// Unlike `open`, it doesn't convert a store of the first format.
fn recover_or_report_damage(folder: Path) {
  if journal.open(folder) is none { first_format.recover_and_check(folder) }
}

// Runs `work` with the store locked, and makes its changes durable. Long work is also committed
// along the way. `work` mustn't carry on after a failure of the disk, which can interrupt a step.
pub fn with_store<T: Owned, E>(
  folder: Path,
  tuning: Tuning = Tuning {},
  work: fn(edit Store) -> T fails E | io.Error,
) -> T {
  claim if succeeds {
    run_work returned _ and after run_work(_, _) returned _ { Store.commit returned _ }
  } except [work]

  claim before pager.open(_, _) { io.lock returned _ } except [work]

  var store = open(folder, tuning)
  answer = run_work(edit store, work)
  store.commit()
  answer
}

// A claim can't name the call of a parameter, but it can name this.
inline fn run_work<T: Owned, E>(
  edit store: Store,
  work: fn(edit Store) -> T fails E | io.Error,
) -> T {
  work(edit store)
}

fn open(folder: Path, tuning: Tuning) -> Store {
  open_locked(folder, io.lock("{folder}/"), tuning) catch io.Error { reason: :missing, .. } {
    fail StoreError.missing
  }
}

fn open_locked(folder: Path, take lock: io.Lock, tuning: Tuning) -> Store {
  pages = pager.open(folder, tuning) else return convert(folder, lock, tuning)
  store_from_root(pages, lock)
}

// Replaces a store of the first format, in one commit.
fn convert(folder: Path, take lock: io.Lock, tuning: Tuning) -> Store {
  var all = Batch()
  times = first_format.read_store(folder, review => all.add(:schedule(review)))

  var store = empty_store(folder, lock, tuning, times.hand)
  _ = store.advance(times.clock, max_steps: 0)
  _ = store.apply_all(all)
  store.commit()
  store
}

fn Store.commit(edit self) {
  claim if succeeds { @has_reminders_of(old self) }

  // Nothing is left only in memory.
  claim if succeeds {
    @arrivals.is_empty() and @dead.size == 0 and @entries.is_saved() and @withdrawals.is_saved()
  }

  claim if succeeds {
    last Pager.commit(_, root) returned _ and root == @encode_root()
  }

  @queue_arrivals()
  if @dead.size > 0 {
    @withdrawals.extend_pouring(edit @pages, replace(edit @dead, Bag(0)).list())
  }

  @entries.save(edit @pages, @wheel.hand)
  @withdrawals.save(edit @pages, @wheel.hand)
  @pages.commit(@encode_root())
}

// An entry whose minute has come may be in either tree.
data Editors { ready: Editor<Entry>, taken: Editor<Hold> }

spec fn Editors.changes(self) -> Ledger { @ready.changes().joined(@taken.changes()) }

// Returns false if the entry is in neither.
inline fn Editors.remove(edit self, edit pages: Pager, entry: Entry) -> Bool {
  @ready.remove(edit pages, entry) or @taken.remove(edit pages, entry)
}

fn Store.start_editing(self) -> Editors {
  Editors { ready: Editor.new<Entry>(@pages, @ready), taken: Editor.new<Hold>(@pages, @taken) }
}

fn Store.finish_editing(edit self, take editors: Editors) {
  claim if succeeds {
    every entry: Entry {
      @live_count(entry) == (old self).live_count(entry) + editors.changes().count_of(entry)
    }
  }

  @in_trees = proof_only(@in_trees.joined(editors.changes()))
  @ready = (take editors.ready).finish(edit @pages)
  @taken = (take editors.taken).finish(edit @pages)
}

pub fn Store.clock(self) -> Time { @wheel.clock }

pub fn Store.status(self) -> Status {
  Status {
    wheel: @wheel,
    reminders: @directory.size,
    ready: @ready.size + @taken.size,
    left_to_pour: @left_to_pour(),
  }
}

pub fn Store.scheduled_time(edit self, id: u64) -> Time? {
  var query = [Entry { id: key_of(id), due: no_time }]
  @directory.look_up(edit @pages, edit query)
  Time.of(query[0].due)
}
