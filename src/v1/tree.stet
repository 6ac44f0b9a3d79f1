// A B+ tree of entries. The directory is one in order of id, and the ready queue one in order of
// time.
import ./page { Child, Entry, Page, PageNumber, SortKey }
import ./pager { Pager, wrong_page }

// No tree gets this deep, so a longer path means that its pages are linked in a circle.
const max_height = 64

pub type Order = by_id | by_time

pub fn Order.key(self, entry: Entry) -> SortKey {
  match self {
    :by_id => id_key(entry.id)
    :by_time => (entry.due, entry.id)
  }
}

pub fn id_key(id: u64) -> SortKey { (0, id) }

pub data Tree { order: Order, root: PageNumber, size: Size }

// A branch on the way to a leaf, and which of its children was taken.
data Step { branch: PageNumber, index: Size }

// Where a key is, or would be inserted. `is_at_end` means that it's above all the tree's keys.
data Position { path: List<Step>, leaf: PageNumber, index: Size, found: Entry?, is_at_end: Bool }

pub fn Tree.new(edit pages: Pager, order: Order) -> Tree {
  Tree { order, root: pages.allocate(:leaf([])), size: 0 }
}

pub fn Tree.get(self, edit pages: Pager, key: SortKey) -> Entry? { @locate(edit pages, key).found }

// Returns the entry that had the same key, which this one replaces.
pub fn Tree.put(edit self, edit pages: Pager, entry: Entry) -> Entry? {
  position = @locate(edit pages, @order.key(entry))
  :leaf(entries) = edit pages.edit_page(position.leaf) else panic("a position is in a leaf")
  if position.found is none {
    entries.insert(position.index, entry)
    @size += 1
    @split_overfull_pages(edit pages, position)
  } else {
    entries[position.index] = entry
  }

  position.found
}

pub fn Tree.remove(edit self, edit pages: Pager, key: SortKey) -> Entry? {
  position = @locate(edit pages, key)
  found = try position.found
  :leaf(entries) = edit pages.edit_page(position.leaf) else panic("a position is in a leaf")
  entries.remove(position.index)
  @size -= 1

  for step in reverse position.path { merge_if_sparse(edit pages, step) }
  while only_child(pages.read_page(@root)) is some(child) {
    _ = pages.free(@root)
    @root = child
  }

  found
}

// Visits every page, with the leaves in order, until `visit` returns false.
pub fn Tree.walk<E>(self, edit pages: Pager, visit: fn(PageNumber, Page) -> Bool fails E) {
  var pending: List<(PageNumber, Int)> = [(@root, 0)]
  while pending.pop() is some((number, depth)) {
    contents = pages.read_page(number)
    match contents {
      :branch(children) if depth < max_height => for child in reverse children {
        pending.push((child.page, depth + 1))
      }
      :leaf(_) => {}
      else => fail wrong_page(number)
    }

    if not visit(number, contents) { return }
  }
}

fn Tree.locate(self, edit pages: Pager, key: SortKey) -> Position {
  var path = List<Step>(), number = @root, is_at_end = true
  loop {
    match pages.read_page(number) {
      :branch(children) if path.size < max_height => {
        index = children[1..].partition_point(child => child.low <= key)
        is_at_end = is_at_end and index == children.size - 1
        path.push(Step { branch: number, index })
        number = children[index].page
      }
      :leaf(entries) => {
        index = entries.partition_point(entry => @order.key(entry) < key)
        is_found = index < entries.size and @order.key(entries[index]) == key
        found: Entry? = if is_found { entries[index] } else { none }
        is_at_end = is_at_end and index == entries.size
        return Position { path, leaf: number, index, found, is_at_end }
      }
      else => fail wrong_page(number)
    }
  }
}

fn Tree.split_overfull_pages(edit self, edit pages: Pager, position: Position) {
  capacity = pages.tuning.cells_per_page

  // Keys that arrive in order leave full pages behind them, and not half-empty ones.
  kept = if position.is_at_end { capacity } else { (capacity + 1) / 2 }

  var number = position.leaf, depth = position.path.size
  while pages.read_page(number).cell_count() > capacity {
    (low, upper) = split_off(edit pages.edit_page(number), kept, @order)
    sibling = Child { low, page: pages.allocate(upper) }
    if depth == 0 {
      @root = pages.allocate(:branch([Child { low: (0, 0), page: number }, sibling]))
      return
    }

    depth -= 1
    parent = position.path[depth]
    children_of(edit pages.edit_page(parent.branch)).insert(parent.index + 1, sibling)
    number = parent.branch
  }
}

// Returns a page with all but the first `kept` cells, and its lowest key.
fn split_off(edit contents: Page, kept: Size, order: Order) -> (SortKey, Page) {
  if edit contents is :leaf(entries) {
    upper = entries.split_off(kept)
    return (order.key(upper[0]), :leaf(upper))
  }

  upper = children_of(edit contents).split_off(kept)
  (upper[0].low, :branch(upper))
}

// Joins the step's child to a neighbor, if it's at most a quarter full and they fit in one page.
fn merge_if_sparse(edit pages: Pager, step: Step) {
  capacity = pages.tuning.cells_per_page
  children = children_of(pages.read_page(step.branch))
  if children.size == 1 { return }

  right_index = max(step.index, 1)
  child = children[step.index].page
  (left, right) = (children[right_index - 1].page, children[right_index].page)
  if pages.read_page(child).cell_count() > capacity / 4 { return }
  if pages.read_page(left).cell_count() + pages.read_page(right).cell_count() > capacity { return }

  children_of(edit pages.edit_page(step.branch)).remove(right_index)
  moved = pages.free(right)
  match edit pages.edit_page(left) {
    :leaf(entries) if moved is :leaf(more) => entries.extend(more)
    :branch(kept) if moved is :branch(more) => kept.extend(more)
    else => fail wrong_page(right)
  }
}

fn children_of(contents: Page) -> edit List<Child> {
  if edit contents is :branch(children) { children } else { panic("a path is made of branches") }
}

fn only_child(contents: Page) -> PageNumber? {
  if contents is :branch([child]) { child.page } else { none }
}
