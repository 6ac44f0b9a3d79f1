test "a page reads back" (page: Page) {
  if page.cell_count() > max_cells or page == :branch([]) { return }
  expect decode(page.encode()) == page
}

test "a full page fits, with its seal" {
  entry = Entry { id: u64.max_value(), due: reminder.max_time, stamp: u64.max_value() }
  page = Page.link(List.filled(max_cells, entry), u32.max_value())
  expect damage.seal(page.encode(), 1).size <= page_size
  expect decode(page.encode()) == page
}

test "bytes that aren't a page are refused" {
  expect decode("") is none
  expect decode("X\0\0\0\0") is none
  expect decode("B\0\0\0\0") is none
  expect decode("L\0\0\0\0part of a cell") is none
  expect decode("L\0\0\0\0" + "z".repeat(cell_size)) is none
}
