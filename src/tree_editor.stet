// Changes a tree that's in the order of the due list: the ready queue, the taken reviews or one of
// a crowd's runs.
import ./ledger { Ledger }
import ./order { is_before }
import ./page { Cell, Entry }
import ./pager { Pager }
import ./tree { Builder, Node, Tree, Walk }

// Goes through the tree once, so the entries that it's given mustn't decrease. Only the pages that
// they fall in are written again. `leaf[..at]` has been kept or removed.
pub type Editor<T: Cell> {
  walk: Walk,
  builder: Builder<T>,
  size: Size,
  leaf: List<T> = [],
  at: Size = 0,
  leaves_in_row: Size = 0,
  opened: ProofOnly<List<T>> = proof_only([]),
}
  claim @at <= @leaf.size

// How the tree has changed: the entries for its new leaves, less those of the leaves they replace.
pub spec fn Editor.changes(self) -> Ledger {
  Ledger {
    added: page.entries_of(@builder.given() + @leaf[@at..]),
    removed: page.entries_of(@opened),
  }
}

spec fn Editor.has_entries_of(self, other: Editor<T>) -> Bool {
  every entry: Entry {
    @changes().count_of(entry) == other.changes().count_of(entry)
  }
}

pub fn Editor.new<T: Cell>(pages: Pager, source: Tree) -> Editor<T> {
  Editor { walk: source.walk(), builder: Builder.new<T>(pages), size: source.size }
}

// Returns false if the entry isn't there.
pub inline fn Editor.remove(edit self, edit pages: Pager, entry: Entry) -> Bool {
  claim if succeeds {
    every other: Entry {
      @changes().count_of(other)
        == (old self).changes().count_of(other) - Int(result and other == entry)
    }
  }

  if not @is_at(entry) {
    @seek(edit pages, entry)
    if not @is_at(entry) { return false }
  }

  @at += 1
  @size -= 1
  true
}

// Puts the cell in place of the one with the same entry, if that's there and `accepts` it.
pub fn Editor.replace_if(edit self, edit pages: Pager, cell: T, accepts: fn(T) -> Bool) -> Bool {
  claim if succeeds { @has_entries_of(old self) }

  @seek(edit pages, cell.entry())
  if not (@is_at(cell.entry()) and accepts(@leaf[@at])) { return false }
  @leaf[@at] = cell
  true
}

inline fn Editor.is_at(self, entry: Entry) -> Bool {
  @at < @leaf.size and @leaf[@at].entry() == entry
}

pub fn Editor.insert_all(edit self, edit pages: Pager, entries: [T]) {
  claim if succeeds {
    every entry: Entry {
      @changes().count_of(entry)
        == (old self).changes().count_of(entry) + page.entries_of(entries).count_of(entry)
    }
  }

  @size += entries.size
  for i, entry in entries {
    invariant every other: Entry {
      @changes().count_of(other)
        == (old self).changes().count_of(other) + page.entries_of(entries[..i]).count_of(other)
    }

    @seek(edit pages, entry.entry())
    if @at == @leaf.size and @walk.ahead.is_empty() {
      return @builder.add(edit pages, entries[i..])
    }

    @builder.add(edit pages, [entry])
  }
}

pub fn Editor.finish(take self, edit pages: Pager) -> Tree {
  claim if succeeds { Builder.finish returned _ }
  claim before Builder.finish(_, _) { Editor.keep_rest returned _ }

  @keep_rest(edit pages)
  size = @size
  Tree { root: (take @builder).finish(edit pages), size }
}

fn Editor.keep_rest(edit self, edit pages: Pager) {
  claim if succeeds {
    @has_entries_of(old self) and @at == @leaf.size and @walk.ahead.is_empty()
  }

  @keep_until(edit pages, @leaf.size)
  while @walk.ahead.pop() is some(node) {
    @pass(edit pages, node)
    @keep_until(edit pages, @leaf.size)
  }
}

// Keeps all that's before the entry.
fn Editor.seek(edit self, edit pages: Pager, entry: Entry) {
  claim if succeeds { @has_entries_of(old self) }

  while @walk.is_short_of(entry) and @walk.ahead.pop() is some(node) {
    @keep_until(edit pages, @leaf.size)
    if @walk.is_short_of(entry) { @pass(edit pages, node) } else { @open(edit pages, node) }
  }

  @keep_until(
    edit pages,
    @at + @leaf[@at..].partition_point(other => is_before(other.entry(), entry)),
  )
}

fn Editor.keep_until(edit self, edit pages: Pager, end: Size) {
  claim if succeeds { @has_entries_of(old self) }

  @builder.add(edit pages, @leaf[@at..end])
  @at = end
}

fn Editor.pass(edit self, edit pages: Pager, node: Node) {
  proved require @at == @leaf.size

  claim if succeeds { @has_entries_of(old self) }

  @leaves_in_row = 0
  if not @builder.add_subtree(edit pages, node) { @open(edit pages, node) }
}

fn Editor.open(edit self, edit pages: Pager, node: Node) {
  proved require @at == @leaf.size

  claim if succeeds { @has_entries_of(old self) }

  pages.free(node.page)
  if node.height > 0 { return @walk.enter(edit pages, node) }

  @leaf.clear()
  @at = 0
  @leaves_in_row += 1
  node.read_leaf(edit pages, @walk.pages_in_row(node, 1 + @leaves_in_row / 4), edit @leaf)
  @opened = proof_only(@opened + @leaf)
}
