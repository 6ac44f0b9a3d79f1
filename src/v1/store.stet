// The storage engine.
//
// The directory says which entry of each reminder is the live one. That entry waits in the wheel,
// and is poured into finer buckets until its minute comes. It then joins the ready queue, which is
// sorted, and stays there until it's withdrawn.
//
// The state is whole after each change and each step of a pour, so a commit can follow any of them.
part audit

import bytes { Bytes }
import io
import ../buckets { Bucket, bucket_for }
import ./chain { Chain }
import ../changes { Change, Refusal }
import ../damage { Damaged }
import ./page { Entry, PageNumber, SortKey }
import ./pager { Pager, Tuning, wrong_page }
import ../reminder { Reminder, Time }
import ./tree { Tree, id_key }
import ./wheel { Wheel }

pub type StoreError = missing | exists | clock_is_later(clock: Time)

data Root { wheel: Wheel, directory: Tree, ready: Tree, next_stamp: u64 }

Root is Bytes { is_saved = true }

pub type Store { pages: Pager, root: Root }

pub data Status { wheel: Wheel, reminders: Size, ready: Size }

pub fn create(folder: Path, clock: Time) {
  var pages = pager.open(folder, create: true, tuning: Tuning {})
  if pages.root() is not none { fail StoreError.exists }

  directory = Tree(edit pages, :by_id)
  ready = Tree(edit pages, :by_time)
  pages.commit(bytes.encode(Root { wheel: Wheel(clock), directory, ready, next_stamp: 0 }))
}

// Runs `work` with the store locked, and makes its changes durable. Long work is also committed
// along the way. `work` mustn't carry on after a failure of the disk, which can interrupt a step.
pub fn with_store<T: Owned, E>(
  folder: Path,
  tuning: Tuning = Tuning {},
  work: fn(edit Store) -> T fails E | io.Error,
) -> T {
  var store = open(folder, tuning)
  answer = work(edit store)
  store.commit()
  answer
}

fn open(folder: Path, tuning: Tuning) -> Store {
  pages = pager.open(
    folder,
    create: false,
    tuning: tuning,
  ) catch io.Error { reason: :missing, .. } {
    fail StoreError.missing
  }

  saved = pages.root() else fail StoreError.missing
  root = bytes.try_decode<Root>(saved) else fail Damaged { problem: "the root is unreadable" }
  Store { pages, root }
}

fn Store.commit(edit self) { @pages.commit(bytes.encode(@root)) }

fn Store.commit_if_large(edit self) {
  if @pages.should_commit() { @commit() }
}

pub fn Store.clock(self) -> Time { @root.wheel.clock }

pub fn Store.status(self) -> Status {
  Status { wheel: @root.wheel, reminders: @root.directory.size, ready: @root.ready.size }
}

pub fn Store.scheduled_time(edit self, id: u64) -> Time? { @live_entry(id)?.due }

fn Store.live_entry(edit self, id: u64) -> Entry? { @root.directory.get(edit @pages, id_key(id)) }

// Makes the change, or else changes nothing and returns the reason.
pub fn Store.apply(edit self, change: Change) -> Refusal? {
  scheduled = @scheduled_time(change.id())
  if change.refusal(scheduled, @clock()) is some(refusal) { return refusal }

  match change {
    :schedule(review) => if scheduled != review.due { @schedule(review) }
    :acknowledge(_) | :cancel(_) => @unschedule(change.id())
  }

  // Each change pays for one step of any pour, so a sweep ends even if the clock stands still.
  @pour_page()
  @commit_if_large()
  none
}

// Gives the same results as `apply` on each change in turn, and returns the positions of those that
// were refused. It goes in order of id, so that each page of the directory is only written once.
pub fn Store.apply_all(edit self, batch: [Change]) -> List<(Int, Refusal)> {
  var order = List.filled_by(batch.size, position => (batch[position].id(), position))
  order.sort()

  var refusals = List<(Int, Refusal)>()
  for (_, position) in order {
    if @apply(batch[position]) is some(refusal) { refusals.push((position, refusal)) }
  }

  refusals.sort_by_int(((position, _)) => position)
  refusals
}

fn Store.schedule(edit self, review: Reminder) {
  entry = Entry { id: review.id, due: review.due, stamp: @root.next_stamp }
  @root.next_stamp += 1
  if @root.directory.put(edit @pages, entry) is some(replaced) { @withdraw(replaced) }
  @file(entry)
}

fn Store.unschedule(edit self, id: u64) {
  if @root.directory.remove(edit @pages, id_key(id)) is some(removed) { @withdraw(removed) }
}

fn Store.file(edit self, entry: Entry) {
  if not @root.wheel.file(edit @pages, entry) { _ = @root.ready.put(edit @pages, entry) }
}

// An entry leaves the ready queue at once. To find one in a chain would take a search, so it's left
// there, dead, until the chain is poured.
fn Store.withdraw(edit self, entry: Entry) {
  was_ready = bucket_for(entry.due, @root.wheel.hand) is none
    and @root.ready.remove(edit @pages, (entry.due, entry.id)) is not none
  if not was_ready { @root.wheel.count_withdrawal(entry.due) }
}

// Sets the clock, and pours the buckets that it has reached. Returns false if it stopped at
// `max_steps` with more to pour.
pub fn Store.advance(edit self, now: Time, max_steps: Size? = none) -> Bool {
  if not @root.wheel.set_clock(now) { fail StoreError.clock_is_later(@clock()) }
  @catch_up(max_steps)
  @root.wheel.is_caught_up()
}

// Each step moves the hand once, or pours one page.
fn Store.catch_up(edit self, max_steps: Size?) {
  claim @clock() == (old self).clock()
  claim if succeeds and max_steps is none { @root.wheel.is_caught_up() }

  var steps: Size = 0
  while not @root.wheel.is_caught_up() and max_steps != steps {
    if @root.wheel.pouring.is_empty() { @root.wheel.turn() } else { @pour_page() }
    @commit_if_large()
    steps += 1
  }
}

fn Store.pour_page(edit self) {
  are_all_live = @root.wheel.pouring.withdrawals == 0
  for entry in @root.wheel.pouring.pop_page(edit @pages) {
    if are_all_live or @live_entry(entry.id) == entry { @file(entry) }
  }
}

// Finishes any pour, and returns the due reviews in order of time and then of id.
pub fn Store.due(edit self, limit: Size? = none) -> List<Reminder> {
  // No review is delivered early, whatever the pages hold.
  claim if succeeds {
    every review in result { review.due <= (old self).clock() }
  }

  @catch_up(none)
  clock = @clock()
  var reviews = List<Reminder>()
  @root.ready.walk(edit @pages, (_, contents) => {
    :leaf(entries) = contents else return true
    for entry in entries {
      if entry.due > clock or limit == reviews.size { return false }
      reviews.push(entry.reminder())
    }

    true
  })

  reviews
}
