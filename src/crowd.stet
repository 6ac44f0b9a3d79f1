// Sorts a crowded minute, a piece at a time.
//
// A chain's entries are in no order. If each piece of a pour went straight to the ready queue, it
// would fall in all the pages of the pieces before it, and they would be written again. So the
// pieces wait as sorted runs until the chain is empty. Those are then merged, which only reads
// them, and the queue gets its entries in order. Like the queue, a run has no dead entries.
import ./bag { Bag }
import ./damage { Damaged }
import ./ledger { Ledger }
import ./order { is_before, lowest_entry }
import ./page { Entry }
import ./pager { Pager }
import ./tree { Tree }
import ./tree_editor { Editor }
import ./tree_reader { Reader }

// What the runs have before `start` has gone to the queue, and `size` counts the rest.
pub data Crowd { runs: List<Tree> = [], start: Entry = lowest_entry, size: Size = 0 }

pub fn Crowd.is_empty(self) -> Bool { @size == 0 }

pub fn Crowd.is_waiting(self, entry: Entry) -> Bool { not is_before(entry, @start) }

pub fn Crowd.add_run(edit self, edit pages: Pager, entries: [Entry], edit kept: ProofOnly<Ledger>) {
  proved require order.is_in_order(entries)

  claim if succeeds {
    every entry: Entry {
      kept.count_of(entry) == (old kept).count_of(entry) + entries.count_of(entry)
    }
  }

  var editor = Editor.new<Entry>(pages, Tree {})
  editor.insert_all(edit pages, entries)
  kept = proof_only(kept.joined(editor.changes()))
  @runs.push(editor.finish(edit pages))
  @size += entries.size
}

// A run's first entry that hasn't been merged.
data Head { entry: Entry, run: Size }

inline fn is_earlier(a: Head, b: Head) -> Bool { is_before(a.entry, b.entry) }

// Moves the first `count` entries to the end of the list. No run may be added after this.
pub fn Crowd.pop(
  edit self,
  edit pages: Pager,
  count: Size,
  edit entries: List<Entry>,
  edit kept: ProofOnly<Ledger>,
) {
  claim if succeeds {
    every entry: Entry {
      kept.count_of(entry) + entries.count_of(entry)
        == (old kept).count_of(entry) + (old entries).count_of(entry)
    }
  }

  var readers = @runs.map(run => Reader(run)), heads = Heap<Head>()
  for run, edit reader in readers {
    if reader.seek(edit pages, @start) is some(entry) {
      heads.push(Head { entry, run }, is_earlier)
    }
  }

  entries.reserve(count)
  for _ in 0..count {
    first: Head = heads.peek() else fail tree.wrong_size()
    entries.push(first.entry)
    kept = proof_only(kept.minus([first.entry]))
    if readers[first.run].next(edit pages) is some(entry) {
      heads.replace_first(Head { ..first, entry }, is_earlier)
    } else {
      heads.pop(is_earlier)
    }
  }

  if heads.is_empty() != (count == @size) { fail tree.wrong_size() }
  if heads.peek() is some(next) { @start = next.entry }
  @shrink(edit pages, count)
}

// Each entry that's waiting in a run leaves both that and the list, which has to be in order.
pub fn Crowd.cancel_out(
  edit self,
  edit pages: Pager,
  edit entries: List<Entry>,
  edit kept: ProofOnly<Ledger>,
) {
  claim if succeeds {
    every entry: Entry {
      kept.count_of(entry) - entries.count_of(entry)
        == (old kept).count_of(entry) - (old entries).count_of(entry)
    }
  }

  if @size == 0 { return }

  wanted = entries.filter(entry => @is_waiting(entry))
  var removed = Bag(wanted.size)
  for edit run in @runs {
    invariant every other: Entry {
      kept.count_of(other) + removed.count_of(other) == (old kept).count_of(other)
    }

    // An editor writes a page again even if the entry isn't there, so a reader looks first.
    var reader = Reader(run), editor = Editor.new<Entry>(pages, run)
    for entry in wanted {
      invariant every other: Entry {
        kept.count_of(other) + editor.changes().count_of(other) + removed.count_of(other)
          == (old kept).count_of(other)
      }

      if reader.seek(edit pages, entry) == entry and editor.remove(edit pages, entry) {
        removed.add(entry)
      }
    }

    kept = proof_only(kept.joined(editor.changes()))
    run = editor.finish(edit pages)
  }

  @shrink(edit pages, removed.size)
  removed.cancel_out(edit entries)
  if removed.size > 0 { fail Damaged { problem: "a reminder has two live entries" } }
}

// The runs keep their pages until the last entry has gone.
fn Crowd.shrink(edit self, edit pages: Pager, count: Size) {
  @size -= count
  if @size > 0 { return }
  for run in @runs { run.free(edit pages) }
  self = Crowd {}
}
