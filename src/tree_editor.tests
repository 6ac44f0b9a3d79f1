import random
import system { FakeDisk }
import ./damage { Damaged }
import ./hold { Hold }
import ./journal { PageNumber }
import ./page { Child }
import ./pager { Tuning, pages_in_use }
import ./reminder { Reminder }

with Fs, Disk, FileInfo, FileControl = FakeDisk.new()

pub fn small_pages() -> Pager { pager.create(".", Tuning { cells_per_page: 4 }) }

// Also checks that the queue has every page that isn't free.
fn entries_of(edit pages: Pager, queue: Tree) -> List<Entry> {
  var walk = queue.walk(), entries = List<Entry>(), visited = List<PageNumber>()
  walk.fill(edit pages, edit entries, queue.size + 1, edit visited)
  expect entries.size == queue.size and visited.size == pages_in_use(edit pages)
  entries
}

pub fn inserted(edit pages: Pager, queue: Tree, entries: [Entry]) -> Tree {
  var editor = Editor.new<Entry>(pages, queue)
  editor.insert_all(edit pages, entries)
  editor.finish(edit pages)
}

fn in_order(entries: [Entry]) -> List<Entry> { entries.sorted_by(entry => (entry.due, entry.id)) }

test "a queue agrees with a set as it grows and shrinks" (seed: u64) {
  var pages = small_pages(), rng = random.new(seed), model = Set<Entry>(), queue = Tree {}
  for inserts_in_ten in [9, 1, 7, 2] {
    for _ in 0..8 {
      count = [1, 3, 20, 150][rng.below(4)]
      entries = List.filled_by(count, _ => Entry { id: u64(rng.below(50)), due: rng.below(2) })
      if rng.below(10) < inserts_in_ten {
        added = Set.of(entries).difference(model)
        queue = inserted(edit pages, queue, in_order(added.keys()))
        model.add_all(added)
      } else {
        var editor = Editor.new<Entry>(pages, queue)
        for entry in in_order(entries) {
          expect editor.remove(edit pages, entry) == model.swap_remove(entry)
        }

        queue = editor.finish(edit pages)
      }

      expect entries_of(edit pages, queue) == in_order(model.keys())
      expect pages_in_use(edit pages) <= queue.size
    }

    pages.commit([])
  }
}

test "entries in order fill their pages, and an emptied queue gives them all back" {
  var pages = small_pages()
  entries = List.filled_by(64, due => Entry { id: 0, due })
  var queue = inserted(edit pages, Tree {}, entries)
  expect pages_in_use(edit pages) == 16 + 4 + 1
  for entry in entries {
    var editor = Editor.new<Entry>(pages, queue)
    expect editor.remove(edit pages, entry)
    queue = editor.finish(edit pages)
  }

  expect queue == Tree {} and pages_in_use(edit pages) == 0
}

test "one removal only writes the pages on its path" {
  var pages = small_pages()
  queue = inserted(edit pages, Tree {}, List.filled_by(64, due => Entry { id: 0, due }))
  var editor = Editor.new<Entry>(pages, queue)
  before = pages.page_count()
  expect editor.remove(edit pages, Entry { id: 0, due: each(0, 30, 63) })
  expect editor.finish(edit pages).size == 63 and pages.page_count() == before + 3
}

test "pages that are linked in a circle are damage" {
  var pages = small_pages()
  child = Child { low: Entry { id: 0, due: 0 }, page: journal.first_page }
  number = pages.add_page((edit payload) => page.encode_branch(edit payload, [child]))
  queue = Tree { root: Node { low: child.low, page: number, height: 3 }, size: 1 }
  expect entries_of(edit pages, queue) fails Damaged { .. }
  expect inserted(edit pages, queue, [Entry { id: 1, due: 0 }]) fails Damaged { .. }
}

fn root_of(edit pages: Pager, holds: [Hold]) -> Node {
  var editor = Editor.new<Hold>(pages, Tree {})
  editor.insert_all(edit pages, holds)
  editor.finish(edit pages).root else panic("there's a hold")
}

test "a link to another version of the same holds is damage" {
  var pages = small_pages()
  var holds = List.filled_by(each(3, 30), due => Hold {
    review: Reminder { id: 0, due },
    tries: 1,
    until: 50,
  })

  older = root_of(edit pages, holds)
  if each(true, false) { holds[2].tries += 1 } else { holds[2].until += 1 }
  newer = root_of(edit pages, holds)

  var walk = Walk { ahead: [newer] }, found = List<Hold>(), visited = List<PageNumber>()
  walk.fill(edit pages, edit found, 100, edit visited)
  expect found == holds and newer.summary?.first_end == 50

  walk = Walk { ahead: [Node { ..newer, page: older.page }] }
  expect walk.fill(edit pages, edit found, 100, edit visited) fails Damaged { .. }
}
