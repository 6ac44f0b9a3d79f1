// Sorting by counting, for items whose keys are spread about evenly.

// This keeps its scratch space from one list to the next.
pub type Sorter<T> { spare: List<T>, ends: List<u32> }

pub fn Sorter.new<T>() -> Sorter<T> { Sorter { spare: [], ends: [] } }

// Puts the items in order of their groups, which are below `groups`, and keeps the order of each
// group. Returns the size of the largest.
pub inline fn Sorter.group<T: Plain>(
  edit self,
  edit items: List<T>,
  groups: Size,
  group_of: fn(T) -> Int,
) -> Size {
  @ends.clear()
  @ends.grow_to(groups, 0)
  filler = items.first() else return 0
  @spare.reserve_exact(max(items.size - @spare.size, 0))
  @spare.grow_to(items.size, filler)
  @spare.truncate(items.size)

  largest = scatter(items, edit @spare, edit @ends, group_of)
  swap(edit items, edit @spare)
  largest
}

fn scatter<T: Plain>(
  items: [T],
  edit grouped: [T],
  edit ends: [u32],
  group_of: fn(T) -> Int,
) -> Size {
  for item in items { ends[group_of(item)] += 1 }

  var start: u32 = 0, largest: u32 = 0
  for edit end in ends {
    count = replace(edit end, start)
    start += count
    largest = max(largest, count)
  }

  for item in items {
    edit end = ends[group_of(item)]
    grouped[end] = item
    end += 1
  }

  largest
}

// Where each group ends, after `group`.
pub fn Sorter.group_ends<T>(self) -> [u32] { @ends }

// Insertion is quick as long as no item has to move further than this.
const max_inserted_group = 32

// An item's rank mustn't be above that of any later item. The sort is stable, and quickest if the
// top bits of the ranks tell most items apart.
pub inline fn Sorter.sort<T: Plain>(
  edit self,
  edit items: List<T>,
  rank: fn(T) -> u64,
  is_before: fn(T, T) -> Bool,
) {
  if items.size <= max_inserted_group { return insertion_sort(edit items, is_before) }

  bits = min(u64(items.size).bit_width(), 20)
  largest = @group(edit items, 1 << bits, item => Int(rank(item) >> (64 - bits)))
  if largest > max_inserted_group {
    var start: u32 = 0
    for end in @ends {
      if end - start > max_inserted_group { items[start..end].sort_with(is_before) }
      start = end
    }
  }

  insertion_sort(edit items, is_before)
}

fn insertion_sort<T: Plain>(edit items: [T], is_before: fn(T, T) -> Bool) {
  for i in 1..items.size {
    if not is_before(items[i], items[i - 1]) { continue }

    item = items[i]
    var at = i
    while at > 0 and is_before(item, items[at - 1]) {
      items[at] = items[at - 1]
      at -= 1
    }

    items[at] = item
  }
}
