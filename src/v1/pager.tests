import system { FakeDisk }
import ./page { Entry }

with Fs, Disk, FileInfo, FileControl = FakeDisk.new()

fn open_small() -> Pager {
  open("store", create: true, tuning: Tuning { cached_pages: 2 })
}

fn leaf(id: Int) -> Page { :leaf([Entry { id: u64(id), due: 0, stamp: 0 }]) }

// Commits pages 4 to 13, each of which holds its own number.
fn commit_ten_pages() {
  var pager = open_small()
  expect pager.root() is none
  for id in 4..14 { expect pager.allocate(leaf(id)) == id }
  pager.commit([1])
}

test "only committed changes are kept" {
  commit_ten_pages()
  var pager = open_small()
  pager.edit_page(5) = leaf(50)
  for id in 6..14 { expect pager.read_page(PageNumber(id)) == leaf(id) }
  expect pager.read_page(5) == leaf(50) and pager.cache.size <= 4
  _ = take pager

  var reopened = open_small()
  expect reopened.root() == [1] and reopened.read_page(5) == leaf(5)
}

test "freed pages are used again before the file grows" {
  commit_ten_pages()
  var pager = open_small()
  expect pager.free(6) == leaf(6) and pager.free(9) == leaf(9)
  pager.commit([1])
  _ = take pager

  var reopened = open_small()
  for number in [9, 6, 14] { expect reopened.allocate(leaf(0)) == number }
}

test "a page that was written in another's place is refused" {
  commit_ten_pages()
  var saved = io.read("store/pages")
  saved.copy_items(offset_of(5), offset_of(6), page_size)
  io.save("store/pages", saved)

  var pager = open_small()
  expect pager.read_page(5) == leaf(5)
  expect pager.read_page(6) fails Damaged { .. }
}
