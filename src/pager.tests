import random
import system { FakeDisk }
import ./journal { first_page }

with Fs, Disk, FileInfo, FileControl = FakeDisk.new()

const small = Tuning { cells_per_page: 4, extents_in_header: 4 }

fn opened() -> Pager { open(".", small) else panic("there has been a commit") }

pub fn pages_in_use(edit pages: Pager) -> Int {
  free = pages.free_space().sum(extent => Int(extent.count))
  pages.page_count() - journal.first_page - free
}

fn Pager.add_number(edit self, contents: u32) -> PageNumber {
  @add_page((edit payload) => {
    payload.store_le32(0, contents)
    4
  })
}

fn Pager.number_at(edit self, number: PageNumber) -> u32 {
  @read_page(number, 1, payload => payload.le32(0))
}

// Commits pages 16 to 25, each of which holds its own number.
fn commit_ten_pages() {
  var pager = create(".", small)
  for number in 16..26 { expect pager.add_number(u32(number)) == number }
  pager.commit([1])
}

test "only committed changes are kept" {
  commit_ten_pages()
  var pager = opened()
  pager.free(17)
  expect pager.add_number(50) == 26 and pager.number_at(26) == 50

  var reopened = opened()
  expect reopened.root() == [1] and reopened.number_at(17) == 17 and reopened.page_count() == 26
}

test "freed pages are used again before the file grows, the longest row first" {
  commit_ten_pages()
  var pager = opened()
  for number in [22, 17, 21] { pager.free(u32(number)) }
  pager.commit([1])

  var reopened = opened()
  for number in [21, 22, 17, 26] { expect reopened.add_number(0) == number }
}

test "each page has one use, however scattered the free ones are" (seed: u64) {
  var rng = random.new(seed), pager = create(".", small), used = Map<PageNumber, u32>()
  for round in 0..12 {
    for _ in 0..rng.below(50) { used[pager.add_number(u32(round))] = u32(round) }
    for number in used.keys().filter(_ => rng.below(3) == 0) {
      expect used.swap_remove(number) == pager.number_at(number)
      pager.free(number)
    }

    pager.commit([1])
    pager = opened()
    var all = used.keys()
    for extent in pager.free_space() {
      for number in extent.first..extent.end() { all.push(number) }
    }

    expect all.sorted() == List.filled_by(pager.page_count() - first_page, i => u32(first_page + i))
  }
}
