// Finds entries in a tree that's in the order of the due list: the ready queue, the taken reviews
// or one of a crowd's runs.
import ./order { is_before, lowest_entry }
import ./page { Cell, Entry }
import ./pager { Pager }
import ./tree { Tree, Walk }

// The cell with that entry, if there is one. It reads one page at each height.
pub fn find<T: Cell>(edit pages: Pager, source: Tree, entry: Entry) -> T? {
  claim if succeeds and result is some(cell) { cell.entry() == entry }

  var walk = source.walk(), leaf = List<T>()
  read_leaf_for(edit pages, edit walk, entry, edit leaf)
  leaf.first_where(cell => cell.entry() == entry)
}

// Fills the empty list from the next leaf, after skipping those that are too early for the entry.
fn read_leaf_for<T: Cell>(edit pages: Pager, edit walk: Walk, entry: Entry, edit leaf: List<T>) {
  while leaf.is_empty() and walk.ahead.pop() is some(node) {
    if walk.is_short_of(entry) { continue }
    if node.height > 0 {
      walk.enter(edit pages, node)
    } else {
      node.read_leaf(edit pages, 1, edit leaf)
    }
  }
}

// Reads a tree from left to right, and skips the pages that aren't needed. It stands at `leaf[at]`.
pub type Reader { walk: Walk, leaf: List<Entry> = [], at: Size = 0 }

pub fn Reader.new(source: Tree) -> Reader { Reader { walk: source.walk() } }

// Moves on to the first entry that isn't before the given one, and returns it.
pub inline fn Reader.seek(edit self, edit pages: Pager, wanted: Entry) -> Entry? {
  loop {
    while @at < @leaf.size and is_before(@leaf[@at], wanted) { @at += 1 }
    if @at < @leaf.size { return @leaf[@at] }
    if not @read_next_leaf(edit pages, wanted) { return none }
  }
}

// Moves on by one entry, and returns the one that it reaches.
pub inline fn Reader.next(edit self, edit pages: Pager) -> Entry? {
  @at += 1

  // To seek the lowest entry skips nothing, but does read the next leaf if this one has ended.
  @seek(edit pages, lowest_entry)
}

// Returns false at the end of the tree.
fn Reader.read_next_leaf(edit self, edit pages: Pager, wanted: Entry) -> Bool {
  @leaf.clear()
  @at = 0
  read_leaf_for(edit pages, edit @walk, wanted, edit @leaf)
  not @leaf.is_empty()
}
