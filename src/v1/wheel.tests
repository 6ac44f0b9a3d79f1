import system { FakeDisk }
import ./pager { Tuning }

with Fs, Disk, FileInfo, FileControl = FakeDisk.new()

fn small_pages() -> Pager {
  pager.open("store", create: true, tuning: Tuning { cells_per_page: 4 })
}

fn entry_at(due: Time) -> Entry { Entry { id: u64(due), due, stamp: 0 } }

test "the hand skips empty buckets, and stops at the clock" {
  var pages = small_pages(), wheel = Wheel(30)
  expect not wheel.file(edit pages, entry_at(59))
  for due in [200_000, 7300, 130] { expect wheel.file(edit pages, entry_at(due)) }
  expect wheel.set_clock(100_000) and not wheel.set_clock(99_999)

  for (opening, due) in [(120, 130), (7200, 7300)] {
    wheel.turn()
    expect wheel.hand == opening and not wheel.is_caught_up()
    expect wheel.pouring.pop_page(edit pages) == [entry_at(due)]
  }

  wheel.turn()
  expect wheel.hand == 100_000 and wheel.is_caught_up()
}

test "a long chain is poured a page at a time" {
  var pages = small_pages(), wheel = Wheel(0)
  for due in 3600..3610 { expect wheel.file(edit pages, entry_at(due)) }
  expect wheel.set_clock(3600)
  wheel.turn()
  for count in [2, 4, 4] {
    expect not wheel.is_caught_up() and wheel.pouring.pop_page(edit pages).size == count
  }

  expect wheel.is_caught_up() and wheel.pouring.size == 0
}
