// A B+ tree of sorted entries. It's built from left to right, out of entries and whole subtrees of
// an older tree. An entry here may be any kind of cell, and the tree's owner knows which.
import ./damage { Damaged }
import ./journal { PageNumber }
import ./order { is_before }
import ./page { Cell, Child, Entry, Summary, entries_of }
import ./pager { Pager }

// A leaf's height is 0.
pub data Node { low: Entry, page: PageNumber, height: u8, summary: Summary? = none }

pub data Tree { root: Node? = none, size: Size = 0 }

pub fn out_of_order() -> Damaged { Damaged { problem: "a tree is out of order" } }

pub fn wrong_size() -> Damaged { Damaged { problem: "a tree's size is wrong" } }

pub fn Node.children(self, edit pages: Pager) -> List<Child> {
  pages.read_page(@page, 1, page.decode_branch)
}

pub fn Node.below(self, child: Child) -> Node {
  Node { low: child.low, page: child.page, height: @height - 1, summary: child.summary }
}

fn Node.link(self) -> Child { Child { low: @low, page: @page, summary: @summary } }

fn link_to_branch(number: PageNumber, children: [Child]) -> Child {
  summary = page.join_summaries(children, child => child.summary)
  Child { low: children[0].low, page: number, summary }
}

// Adds the leaf's entries to the list. `wanted` is how many pages the caller expects to read in a
// row.
pub fn Node.read_leaf<T: Cell>(self, edit pages: Pager, wanted: Size, edit entries: List<T>) {
  start = entries.size
  _ = pages.read_page(@page, wanted, payload => T.decode_leaf(payload, edit entries))
  if entries.get(start)?.entry() != @low or T.summarize(entries[start..]) != @summary {
    fail pager.wrong_page(@page)
  }
}

// The subtrees that a walk hasn't reached, with the next one last, and what `fill` has given so
// far.
pub data Walk { ahead: List<Node>, given: ProofOnly<List<Entry>> = proof_only([]) }

pub fn Tree.walk(self) -> Walk {
  if @root is some(root) { Walk { ahead: [root] } } else { Walk { ahead: [] } }
}

// It only has to read the branches.
pub fn Tree.free(self, edit pages: Pager) {
  var walk = @walk()
  while walk.ahead.pop() is some(node) {
    if node.height > 0 { walk.enter(edit pages, node) }
    pages.free(node.page)
  }
}

pub fn Walk.enter(edit self, edit pages: Pager, branch: Node) {
  children = branch.children(edit pages)
  if link_to_branch(branch.page, children) != branch.link() { fail pager.wrong_page(branch.page) }
  for child in reverse children { @ahead.push(branch.below(child)) }
}

// Whether the entry's place is in a subtree that the walk hasn't reached. The tree has to be in the
// order of the due list.
pub fn Walk.is_short_of(self, entry: Entry) -> Bool {
  @ahead.last() is some(next) and not is_before(entry, next.low)
}

// Adds whole leaves to `entries`, until it has `size` of them or the tree ends. The pages that were
// read are added to `visited`.
pub fn Walk.fill<T: Cell>(
  edit self,
  edit pages: Pager,
  edit entries: List<T>,
  size: Size,
  edit visited: List<PageNumber>,
) {
  claim if succeeds {
    (old entries).is_prefix_of(entries)
      and @given == old @given + entries_of(entries[old entries.size..])
  }

  while entries.size < size and @ahead.pop() is some(node) {
    visited.push(node.page)
    if node.height > 0 {
      @enter(edit pages, node)
    } else {
      leaves = (size - entries.size).ceil_div(leaf_capacity<T>(pages))
      node.read_leaf(edit pages, @pages_in_row(node, leaves), edit entries)
    }
  }

  @given = proof_only(@given + entries_of(entries[old entries.size..]))
}

// How many pages, up to `most`, are in a row in the file, of the leaf and those that follow it.
pub fn Walk.pages_in_row(self, leaf: Node, most: Size) -> Size {
  var count: Size = 1
  for next in reverse @ahead.last_items(min(most, journal.max_pages_at_once) - 1) {
    if next.page != leaf.page + count { break }
    count += 1
  }

  count
}

// What hasn't been written yet: the last entries, and at each height, the nodes without a parent.
pub type Builder<T: Cell> {
  entries: List<T>,
  levels: List<List<Child>>,
  leaf_capacity: Size,
  in_leaves: ProofOnly<List<T>> = proof_only([]),
}

// The entries that it has put in new leaves, and those that it still has to.
pub spec fn Builder.given(self) -> [T] { @in_leaves + @entries }

pub fn Builder.new<T: Cell>(pages: Pager) -> Builder<T> {
  Builder { entries: [], levels: [], leaf_capacity: leaf_capacity<T>(pages) }
}

fn leaf_capacity<T: Cell>(pages: Pager) -> Size { min(pages.tuning.cells_per_page, T.max_per_leaf) }

fn Builder.branch_capacity(self) -> Size { min(@leaf_capacity, page.max_children) }

// This holds back a page's worth, so that the last page needn't be nearly empty.
pub fn Builder.add(edit self, edit pages: Pager, entries: [T]) {
  claim if succeeds { @given() == (old self).given() + entries }

  var rest = entries
  while @entries.size + rest.size >= 2 * @leaf_capacity {
    invariant @given() + rest == (old self).given() + entries

    taken = max(@leaf_capacity - @entries.size, 0)
    if @entries.is_empty() {
      @add_child(0, write_leaf(edit pages, rest[..taken], edit @in_leaves))
    } else {
      @entries.extend(rest[..taken])
      @add_child(0, write_leaf(edit pages, @entries[..@leaf_capacity], edit @in_leaves))
      @entries.remove_range(0, @leaf_capacity)
    }

    rest = rest[taken..]
  }

  @entries.extend(rest)
}

// Returns false if that would leave a page less than half full. The caller then adds the node's
// parts instead, which join that page.
pub fn Builder.add_subtree(edit self, edit pages: Pager, node: Node) -> Bool {
  claim if succeeds { @given() == (old self).given() }

  if is_sparse(@entries.size, @leaf_capacity) { return false }
  @write_leaves(edit pages)
  for height in 0..Int(node.height) {
    if height >= @levels.size { break }
    if is_sparse(@levels[height].size, @branch_capacity()) { return false }
    @write_branches(edit pages, height)
  }

  @add_child(node.height, node.link())
  true
}

fn is_sparse(cells: Size, capacity: Size) -> Bool { 0 < cells < capacity / 2 }

// Returns the root.
pub fn Builder.finish(take self, edit pages: Pager) -> Node? {
  claim if succeeds { Builder.write_leaves returned _ }

  @write_leaves(edit pages)
  var height = 0
  while height < @levels.size {
    if height == @levels.size - 1 and @levels[height] is [root] {
      return Node { low: root.low, page: root.page, height: u8(height), summary: root.summary }
    }

    @write_branches(edit pages, height)
    height += 1
  }

  none
}

fn Builder.add_child(edit self, height: Size, child: Child) {
  @levels.grow_to(height + 1, [])
  @levels[height].push(child)
}

fn write_leaf<T: Cell>(
  edit pages: Pager,
  entries: [T],
  edit in_leaves: ProofOnly<List<T>>,
) -> Child {
  number = pages.add_page((edit payload) => T.encode_leaf(edit payload, entries))
  in_leaves = proof_only(in_leaves + entries)
  Child { low: entries[0].entry(), page: number, summary: T.summarize(entries) }
}

fn Builder.write_leaves(edit self, edit pages: Pager) {
  claim if succeeds { @in_leaves == (old self).given() and @entries.is_empty() }

  shares = even_shares(@entries.size, @leaf_capacity)
  for i, (start, end) in shares {
    invariant @in_leaves
      == old @in_leaves + @entries.first_items(shares.get(i)?.0 else @entries.size)

    @add_child(0, write_leaf(edit pages, @entries[start..end], edit @in_leaves))
  }

  @entries.clear()
}

fn Builder.write_branches(edit self, edit pages: Pager, height: Size) {
  children = @levels[height].take()
  for (start, end) in even_shares(children.size, @branch_capacity()) {
    number =
      pages.add_page((edit payload) => page.encode_branch(edit payload, children[start..end]))
    @add_child(height + 1, link_to_branch(number, children[start..end]))
  }
}

fn even_shares(cells: Size, capacity: Size) -> List<(Size, Size)> {
  // Each share begins where the one before it ends, and together they have every cell.
  claim (result.first()?.0 else cells) == 0
  claim every i, share in result { share.1 == (result.get(i + 1)?.0 else cells) }

  count = cells.ceil_div(capacity)
  List.filled_by(count, i => (cells * i / count, cells * (i + 1) / count))
}
