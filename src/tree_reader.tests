import system { FakeDisk }
import ./tree_editor { inserted, small_pages }

with Fs, Disk, FileInfo, FileControl = FakeDisk.new()

test "a reader finds the first entry from any place, and then the ones after it" {
  var pages = small_pages()
  entries = List.filled_by(70, i => Entry { id: 5, due: 2 * i })
  queue = inserted(edit pages, Tree {}, entries)
  var reader = Reader(queue)
  for due in 0..=141 by each(1, 7, 47) {
    wanted = Entry { id: 5, due }
    expect reader.seek(edit pages, wanted) == entries.first_where(entry => entry.due >= due)
  }

  reader = Reader(queue)
  first = each(0, 33, 69)
  expect reader.seek(edit pages, entries[first]) == entries[first]
  for i in first + 1..=70 { expect reader.next(edit pages) == entries.get(i) }
}
