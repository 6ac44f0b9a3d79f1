// Changes the ready queue and the taken reviews. Each is a tree in order of time and then of id.
import ./hold { Hold }
import ./ledger { Ledger }
import ./page { Cell, Entry }
import ./pager { Pager }
import ./sorter { Sorter }
import ./tree { Builder, Node, Tree, Walk }

pub inline fn is_before(a: Entry, b: Entry) -> Bool {
  claim result == ((a.due, a.id) < (b.due, b.id))

  a.due < b.due + Int(a.id < b.id)
}

pub spec fn is_in_order(entries: [Entry]) -> Bool {
  every j in 0..entries.size {
    every i in 0..j { not is_before(entries[j], entries[i]) }
  }
}

pub spec fn due_part(queue: [Entry], clock: Int) -> [Entry] {
  queue.filter(entry => entry.due <= clock)
}

// In a queue that's in order, what's due comes before all that isn't.
pub proof fn due_part_comes_first(queue: [Entry], clock: Int) {
  about due_part(queue, clock)

  require is_in_order(queue)

  claim due_part(queue, clock).is_prefix_of(queue)
  claim every i, entry in queue { (entry.due <= clock) == (i < due_part(queue, clock).size) }

  if queue.last() is some(newest) { due_part_comes_first(queue[..queue.size - 1], clock) }
}

// A due list depends only on which entries are due, and not on the jumps that brought them there.
pub proof fn arrival_order_is_ignored(a: [Entry], b: [Entry], clock: Int) {
  require is_in_order(a), is_in_order(b)
  require every entry: Entry { entry.due > clock or a.count_of(entry) == b.count_of(entry) }

  claim due_part(a, clock) == due_part(b, clock)

  permutation_sorted(due_part(a, clock), due_part(b, clock), (x, y) => is_before(x, y))
}

fn is_sorted(entries: [Entry]) -> Bool {
  claim if result { is_in_order(entries) }

  for i in 1..entries.size {
    if is_before(entries[i], entries[i - 1]) { return false }
  }

  true
}

// An entry's rank has its time's distance from the earliest, and below that the top of its id.
pub fn sort(edit sorter: Sorter<Entry>, edit entries: List<Entry>) {
  claim is_in_order(entries)
  claim every entry: Entry { entries.count_of(entry) == (old entries).count_of(entry) }

  if is_sorted(entries) { return }

  var id_bits: u64 = 1
  for entry in entries { id_bits |= entry.id }
  (earliest, latest) = page.time_range(entries)
  time_bits = max(u64(latest - earliest).bit_width(), 1)
  id_shift = id_bits.leading_zeros()
  sorter.sort(
    edit entries,
    entry => (u64(entry.due - earliest) << (64 - time_bits))
      | ((entry.id << id_shift) >> time_bits),
    (a, b) => is_before(a, b),
  )
}

// The cell with that entry, if there is one. It reads one page at each height.
pub fn find<T: Cell>(edit pages: Pager, queue: Tree, entry: Entry) -> T? {
  claim if succeeds and result is some(cell) { cell.entry() == entry }

  var walk = queue.walk(), leaf = List<T>()
  read_leaf_for(edit pages, edit walk, entry, edit leaf)
  leaf.first_where(cell => cell.entry() == entry)
}

// Fills the empty list from the next leaf, after skipping those that are too early for the entry.
fn read_leaf_for<T: Cell>(edit pages: Pager, edit walk: Walk, entry: Entry, edit leaf: List<T>) {
  while leaf.is_empty() and walk.ahead.pop() is some(node) {
    if is_ahead(walk, entry) { continue }
    if node.height > 0 {
      walk.enter(edit pages, node)
    } else {
      node.read_leaf(edit pages, 1, edit leaf)
    }
  }
}

fn is_ahead(walk: Walk, entry: Entry) -> Bool {
  walk.ahead.last() is some(next) and not is_before(entry, next.low)
}

// Reads a tree from left to right, and skips the pages that aren't needed. It stands at `leaf[at]`.
pub type Reader { walk: Walk, leaf: List<Entry> = [], at: Size = 0 }

pub fn Reader.new(queue: Tree) -> Reader { Reader { walk: queue.walk() } }

// Moves on to the first entry that isn't before the given one, and returns it.
pub inline fn Reader.seek(edit self, edit pages: Pager, wanted: Entry) -> Entry? {
  loop {
    while @at < @leaf.size and is_before(@leaf[@at], wanted) { @at += 1 }
    if @at < @leaf.size { return @leaf[@at] }
    if not @read_next_leaf(edit pages, wanted) { return none }
  }
}

pub inline fn Reader.next(edit self, edit pages: Pager) -> Entry? {
  @at += 1
  @seek(edit pages, Entry { id: 0, due: 0 })
}

// Returns false at the end of the tree.
fn Reader.read_next_leaf(edit self, edit pages: Pager, wanted: Entry) -> Bool {
  @leaf.clear()
  @at = 0
  read_leaf_for(edit pages, edit @walk, wanted, edit @leaf)
  not @leaf.is_empty()
}

// Goes through the queue once, so the entries that it's given mustn't decrease. Only the pages that
// they fall in are written again. `leaf[..at]` has been kept or removed.
pub type Editor<T: Cell> {
  walk: Walk,
  builder: Builder<T>,
  size: Size,
  leaf: List<T> = [],
  at: Size = 0,
  leaves_in_row: Size = 0,
  opened: ProofOnly<List<T>> = proof_only([]),
}
  claim @at <= @leaf.size

// How the queue has changed: the entries for its new leaves, less those of the leaves they replace.
pub spec fn Editor.changes(self) -> Ledger {
  Ledger {
    added: page.entries_of(@builder.given() + @leaf[@at..]),
    removed: page.entries_of(@opened),
  }
}

spec fn Editor.has_entries_of(self, other: Editor<T>) -> Bool {
  every entry: Entry {
    @changes().count_of(entry) == other.changes().count_of(entry)
  }
}

pub fn Editor.new<T: Cell>(pages: Pager, queue: Tree) -> Editor<T> {
  Editor { walk: queue.walk(), builder: Builder.new<T>(pages), size: queue.size }
}

// Returns false if the entry isn't there.
pub inline fn Editor.remove(edit self, edit pages: Pager, entry: Entry) -> Bool {
  claim if succeeds {
    every other: Entry {
      @changes().count_of(other)
        == (old self).changes().count_of(other) - Int(result and other == entry)
    }
  }

  if not @is_at(entry) {
    @seek(edit pages, entry)
    if not @is_at(entry) { return false }
  }

  @at += 1
  @size -= 1
  true
}

// Puts the cell in place of the one with the same entry, if that's there and `accepts` it.
pub fn Editor.replace_if(edit self, edit pages: Pager, cell: T, accepts: fn(T) -> Bool) -> Bool {
  claim if succeeds { @has_entries_of(old self) }

  @seek(edit pages, cell.entry())
  if not (@is_at(cell.entry()) and accepts(@leaf[@at])) { return false }
  @leaf[@at] = cell
  true
}

inline fn Editor.is_at(self, entry: Entry) -> Bool {
  @at < @leaf.size and @leaf[@at].entry() == entry
}

pub fn Editor.insert_all(edit self, edit pages: Pager, entries: [T]) {
  claim if succeeds {
    every entry: Entry {
      @changes().count_of(entry)
        == (old self).changes().count_of(entry) + page.entries_of(entries).count_of(entry)
    }
  }

  @size += entries.size
  for i, entry in entries {
    invariant every other: Entry {
      @changes().count_of(other)
        == (old self).changes().count_of(other) + page.entries_of(entries[..i]).count_of(other)
    }

    @seek(edit pages, entry.entry())
    if @at == @leaf.size and @walk.ahead.is_empty() {
      return @builder.add(edit pages, entries[i..])
    }

    @builder.add(edit pages, [entry])
  }
}

pub fn Editor.finish(take self, edit pages: Pager) -> Tree {
  claim if succeeds { Builder.finish returned _ }
  claim before Builder.finish(_, _) { Editor.keep_rest returned _ }

  @keep_rest(edit pages)
  size = @size
  Tree { root: (take @builder).finish(edit pages), size }
}

fn Editor.keep_rest(edit self, edit pages: Pager) {
  claim if succeeds {
    @has_entries_of(old self) and @at == @leaf.size and @walk.ahead.is_empty()
  }

  @keep_until(edit pages, @leaf.size)
  while @walk.ahead.pop() is some(node) {
    @pass(edit pages, node)
    @keep_until(edit pages, @leaf.size)
  }
}

// Keeps all that's before the entry.
fn Editor.seek(edit self, edit pages: Pager, entry: Entry) {
  claim if succeeds { @has_entries_of(old self) }

  while is_ahead(@walk, entry) and @walk.ahead.pop() is some(node) {
    @keep_until(edit pages, @leaf.size)
    if is_ahead(@walk, entry) { @pass(edit pages, node) } else { @open(edit pages, node) }
  }

  @keep_until(
    edit pages,
    @at + @leaf[@at..].partition_point(other => is_before(other.entry(), entry)),
  )
}

fn Editor.keep_until(edit self, edit pages: Pager, end: Size) {
  claim if succeeds { @has_entries_of(old self) }

  @builder.add(edit pages, @leaf[@at..end])
  @at = end
}

fn Editor.pass(edit self, edit pages: Pager, node: Node) {
  proved require @at == @leaf.size

  claim if succeeds { @has_entries_of(old self) }

  @leaves_in_row = 0
  if not @builder.add_subtree(edit pages, node) { @open(edit pages, node) }
}

fn Editor.open(edit self, edit pages: Pager, node: Node) {
  proved require @at == @leaf.size

  claim if succeeds { @has_entries_of(old self) }

  pages.free(node.page)
  if node.height > 0 { return @walk.enter(edit pages, node) }

  @leaf.clear()
  @at = 0
  @leaves_in_row += 1
  node.read_leaf(edit pages, @walk.pages_in_row(node, 1 + @leaves_in_row / 4), edit @leaf)
  @opened = proof_only(@opened + @leaf)
}

// An entry whose minute has come may be in either tree.
pub data Editors { ready: Editor<Entry>, taken: Editor<Hold> }

pub spec fn Editors.changes(self) -> Ledger { @ready.changes().joined(@taken.changes()) }

// Returns false if the entry is in neither.
pub inline fn Editors.remove(edit self, edit pages: Pager, entry: Entry) -> Bool {
  @ready.remove(edit pages, entry) or @taken.remove(edit pages, entry)
}
