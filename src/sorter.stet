// Sorting by counting, for items whose keys are spread about evenly.

// This keeps its scratch space from one list to the next.
pub type Sorter<T> { spare: List<T>, ends: List<u32> }

pub fn Sorter.new<T>() -> Sorter<T> { Sorter { spare: [], ends: [] } }

// Puts the items in order of their groups, which are below `groups`, and keeps the order of each
// group. Returns the size of the largest.
pub inline fn Sorter.group<T: Plain>(
  edit self,
  edit items: List<T>,
  groups: Size,
  group_of: fn(T) -> Int,
) -> Size {
  @ends.clear()
  @ends.grow_to(groups, 0)
  filler = items.first() else return 0
  @spare.reserve_exact(max(items.size - @spare.size, 0))
  @spare.grow_to(items.size, filler)
  @spare.truncate(items.size)

  largest = scatter(items, edit @spare, edit @ends, group_of)
  swap(edit items, edit @spare)
  largest
}

fn scatter<T: Plain>(
  items: [T],
  edit grouped: [T],
  edit ends: [u32],
  group_of: fn(T) -> Int,
) -> Size {
  proved require grouped.size == items.size, every end in ends { end == 0 }

  claim is_permutation(grouped, items)

  spec var groups = List<Int>()
  for done, item in items {
    invariant groups.size == done and every i in 0..done { groups[i] == group_of(items[i]) }
    invariant every group, count in ends { count == groups.count_of(group) }

    chosen = group_of(item)
    ends[chosen] += 1
    spec groups = groups + [chosen]
  }

  largest = turn_counts_into_starts(edit ends)

  // Each group has an empty place for each of its items that's still to come.
  spec var placed: List<T?> = items.map(_ => none)
  for done, item in items {
    invariant placed.size == items.size and placed.count_of(none) == items.size - done
    invariant every sought: T { placed.count_of(sought) == items[..done].count_of(sought) }
    invariant every i, place in placed { place is none or identical(place, some(grouped[i])) }
    invariant every later in 0..ends.size {
      every group in 0..later { ends[group] + groups[done..].count_of(group) <= ends[later] }
    }

    invariant every group, next in ends {
      every i, place in placed {
        place is none or not next <= i < next + groups[done..].count_of(group)
      }
    }

    edit end = ends[group_of(item)]
    grouped[end] = item
    prove groups[done..] == [group_of(item)] + groups[done + 1..]
    prove placed[end] is none
    spec placed = placed.with_item_at(end, item)
    end += 1
  }

  prove identical(placed, grouped.map(item => some(item)))
  prove every sought: T {
    grouped.map(item => some(item)).count_of(sought) == grouped.count_of(sought)
  }

  largest
}

// Returns the largest count.
inline fn turn_counts_into_starts(edit counts: [u32]) -> u32 {
  claim every later in 0..counts.size {
    every group in 0..later { counts[group] + (old counts)[group] <= counts[later] }
  }

  var start: u32 = 0, largest: u32 = 0
  for edit slot in counts {
    count = replace(edit slot, start)
    start += count
    largest = max(largest, count)
  }

  largest
}

// Where each group ends, after `group`.
pub fn Sorter.group_ends<T>(self) -> [u32] { @ends }

// Insertion is quick as long as no item has to move further than this.
const max_inserted_group = 32

// An item's rank mustn't be above that of any later item. The sort is stable, and quickest if the
// top bits of the ranks tell most items apart.
pub inline fn Sorter.sort<T: Plain>(
  edit self,
  edit items: List<T>,
  rank: fn(T) -> u64,
  is_before: fn(T, T) -> Bool,
) {
  claim is_permutation(items, old items) and is_in_order(items, is_before)

  if items.size <= max_inserted_group { return insertion_sort(edit items, is_before) }

  bits = min(u64(items.size).bit_width(), 20)
  largest = @group(edit items, 1 << bits, item => Int(rank(item) >> (64 - bits)))
  if largest > max_inserted_group {
    var start: u32 = 0
    for end in @ends {
      invariant is_permutation(items, old items)

      if end - start > max_inserted_group { items[start..end].sort_with(is_before) }
      start = end
    }
  }

  insertion_sort(edit items, is_before)
}

spec fn is_in_order<T: Exact>(items: [T], is_before: fn(T, T) -> Bool) -> Bool {
  every j in 0..items.size {
    every i in 0..j { not is_before(items[j], items[i]) }
  }
}

fn insertion_sort<T: Plain>(edit items: [T], is_before: fn(T, T) -> Bool) {
  claim is_permutation(items, old items) and is_in_order(items, is_before)

  for i in 1..items.size {
    // The items before `i` have been sorted.
    invariant is_permutation(items, old items) and is_in_order(items.first_items(i), is_before)

    if not is_before(items[i], items[i - 1]) { continue }

    item = items[i]
    var at = i
    while at > 0 and is_before(item, items[at - 1]) {
      // `at` is a gap for the item, and the others stay in order around it.
      invariant every later in 0..=i {
        every earlier in 0..later {
          earlier == at or later == at or not is_before(items[later], items[earlier])
        }
      }

      // Filling the gap would lose nothing, and the item is before all that it has passed.
      invariant is_permutation(items.with_item_at(at, item), old items)
      invariant every later in at + 1..=i { is_before(item, items[later]) }

      items[at] = items[at - 1]
      at -= 1
    }

    items[at] = item
  }
}
