import random
import system { FakeDisk }
import ../damage { Damaged }
import ./pager { Tuning }

with Fs, Disk, FileInfo, FileControl = FakeDisk.new()

fn small_pages() -> Pager {
  pager.open("store", create: true, tuning: Tuning { cells_per_page: 4, cached_pages: 8 })
}

fn Tree.entries(self, edit pages: Pager) -> List<Entry> {
  var listed = List<Entry>()
  @walk(edit pages, (_, contents) => {
    if contents is :leaf(entries) { listed.extend(entries) }
    true
  })

  listed
}

test "a tree agrees with a map as it grows and shrinks" (order: Order, seed: u64) {
  var pages = small_pages(), rng = random.new(seed), model = Map<SortKey, Entry>()
  var tree = Tree(edit pages, order)
  for puts_in_ten in [9, 1, 7, 2] {
    for stamp in 0..120 {
      entry = Entry { id: u64(rng.below(50)), due: rng.below(2), stamp: u64(stamp) }
      key = order.key(entry)
      expect tree.get(edit pages, key) == model.get(key)
      if rng.below(10) < puts_in_ten {
        expect tree.put(edit pages, entry) == model.get(key)
        model[key] = entry
      } else {
        expect tree.remove(edit pages, key) == model.swap_remove(key)
      }
    }

    pages.commit([])
    expect tree.entries(edit pages) == model.values().sorted_by(entry => order.key(entry))
    expect tree.size == model.size
  }
}

test "keys in order fill their pages, and an emptied tree gives them all back" {
  var pages = small_pages()
  var tree = Tree(edit pages, :by_id)
  for first in [0, 1000] {
    for id in first..first + 64 {
      _ = tree.put(edit pages, Entry { id: u64(id), due: 0, stamp: 0 })
    }

    expect pages.page_count() == pager.first_page + 16 + 4 + 1
    for id in first..first + 64 { expect tree.remove(edit pages, id_key(u64(id))) is not none }
    expect pages.read_page(tree.root) == :leaf([])
  }
}

test "pages that are linked in a circle are damage" {
  var pages = small_pages()
  tree = Tree(edit pages, :by_id)
  pages.edit_page(tree.root) = :branch([Child { low: (0, 0), page: tree.root }])
  expect tree.get(edit pages, id_key(1)) fails Damaged { .. }
  expect tree.entries(edit pages) fails Damaged { .. }
}
