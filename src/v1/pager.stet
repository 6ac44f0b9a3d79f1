// Numbered pages in a journaled file, with a cache and a list of free pages.
//
// Changes stay in memory until a commit, which also saves the caller's root record in the header.
import bytes { Bytes }
import io
import ../damage { Damaged }
import ./journal { JournaledFile, Write }
import ./page { Page, PageNumber, page_size }

// The header takes the place of the pages before this one.
pub const first_page = 4
const header_size = first_page * page_size

// Tests make these small, so that a few reminders need deep trees, long chains and many commits.
pub data Tuning {
  cells_per_page: Size = page.max_cells,
  cached_pages: Size = 16_384,
  pages_per_commit: Size = 2048,
} where 4 <= cells_per_page <= page.max_cells

data Header { page_count: PageNumber, first_free: PageNumber?, root: List<u8>? }

Header is Bytes { is_saved = true }

pub type Pager {
  pub readonly tuning: Tuning,
  file: JournaledFile,
  header: Header,
  cache: Map<PageNumber, Page> = Map(),
  changed: Set<PageNumber> = Set(),
}

pub fn open(folder: Path, create: Bool, tuning: Tuning) -> Pager {
  file = journal.open(folder, create)
  header = decode_header(file.read(0, header_size))
    else fail Damaged { problem: "the header is unreadable" }
  Pager { tuning, file, header }
}

fn decode_header(saved: [u8]) -> Header? {
  if saved.is_empty() {
    return Header { page_count: first_page, first_free: none, root: none }
  }

  bytes.try_decode<Header>(try damage.unseal(saved, 0))
}

// The root record of the latest commit, or none if there has been no commit.
pub fn Pager.root(self) -> List<u8>? { @header.root }

pub fn Pager.page_count(self) -> PageNumber { @header.page_count }

pub fn Pager.first_free(self) -> PageNumber? { @header.first_free }

pub fn wrong_page(number: PageNumber) -> Damaged {
  Damaged { problem: "page {number} doesn't belong where it's linked" }
}

// To change the page, use `edit_page`, or the change won't be saved.
pub fn Pager.read_page(edit self, number: PageNumber) -> edit Page fails Damaged | io.Error {
  @load(number)
}

pub fn Pager.edit_page(edit self, number: PageNumber) -> edit Page fails Damaged | io.Error {
  @changed.add(number)
  @load(number)
}

fn Pager.load(edit self, number: PageNumber) -> edit Page fails Damaged | io.Error {
  if @cache.size > @changed.size + @tuning.cached_pages {
    @cache.retain((cached, _) => @changed.has(cached))
  }

  @cache.get_or_insert_by(number, () => {
    decode_page(@file.read(offset_of(number), page_size), number)
      else fail Damaged { problem: "page {number} is unreadable" }
  })
}

fn decode_page(saved: [u8], number: PageNumber) -> Page? {
  page.decode(try damage.unseal(saved, number))
}

fn offset_of(number: PageNumber) -> Size { Int(number) * page_size }

// Stores a new page, in a free one if there is any.
pub fn Pager.allocate(edit self, take contents: Page) -> PageNumber {
  number = @header.first_free else @header.page_count
  if @header.first_free is none {
    @header.page_count += 1
  } else {
    :free(next) = @read_page(number) else fail wrong_page(number)
    @header.first_free = next
  }

  @cache[number] = contents
  @changed.add(number)
  number
}

// Returns what the page held.
pub fn Pager.free(edit self, number: PageNumber) -> Page {
  next = @header.first_free
  contents = replace(edit @edit_page(number), :free(next))
  @header.first_free = number
  contents
}

pub fn Pager.should_commit(self) -> Bool { @changed.size >= @tuning.pages_per_commit }

pub fn Pager.commit(edit self, take root: List<u8>) {
  if @changed.is_empty() and @header.root == root { return }

  @header.root = root
  header = damage.seal(bytes.encode(@header), 0)
  if header.size > header_size { panic("the root record fits in the header") }

  var writes: List<Write> = [Write { offset: 0, contents: header }]
  for number in @changed.keys().sorted() {
    contents = @cache.get(number) else panic("a changed page stays in the cache")
    writes.push(Write {
      offset: offset_of(number),
      contents: damage.seal(contents.encode(), number),
    })
  }

  @file.commit(writes)
  @changed.clear()
}
