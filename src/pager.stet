// Hands out the pages of a journaled file, and takes them back.
//
// A page never changes. Its owner writes a new one and frees the old, which can be used again after
// the next commit. New pages come in a row wherever they can, since a sync pays for each gap.
import bytes { Bytes }
import ./damage { Damaged }
import ./journal { JournaledFile, PageNumber }
import ./page { Extent }

// Tests make these small, so that a few reminders need deep trees, long chains and many commits.
pub data Tuning {
  cells_per_page: Size = page.max_entries,
  entries_per_step: Size = 170,
  pages_per_commit: Size = 2048,
  extents_in_header: Size = 128,
  unmerged_runs: Size = 32,
  dead_in_paused_pour: Size = 8192,
  uncrowded_minute: Size = 8192,
  runs_in_crowd: Size = 100,
} where 4 <= cells_per_page <= page.max_entries

// The largest free extent comes last. If there are many, the small ones go in a list of pages.
data PagerHeader { free: List<Extent>, more_free: PageNumber?, root: List<u8> }

PagerHeader is Bytes { is_saved = true }

pub type Pager {
  pub readonly tuning: Tuning,
  file: JournaledFile,
  header: PagerHeader,
  freed: List<Extent> = [],
  pages_written: Size = 0,
}

pub fn create(folder: Path, tuning: Tuning) -> Pager {
  header = PagerHeader { free: [], more_free: none, root: [] }
  Pager { tuning, file: journal.create(folder), header }
}

// Returns none if the file has no commit that can be read.
pub fn open(folder: Path, tuning: Tuning) -> Pager? {
  file = try journal.open(folder)
  header = bytes.try_decode<PagerHeader>(file.root())
    else fail Damaged { problem: "the header is unreadable" }
  Pager { tuning, file, header }
}

// The root record of the latest commit.
pub fn Pager.root(self) -> [u8] { @header.root }

pub fn Pager.page_count(self) -> PageNumber { @file.page_count }

// Fails if the file has been cut short, even if it has only lost free pages.
pub fn Pager.check_size(self) { _ = @file.check_size() }

pub fn wrong_page(number: PageNumber) -> Damaged {
  Damaged { problem: "page {number} doesn't belong where it's linked" }
}

// `wanted` is how many pages the caller expects to read in a row, beginning with this one.
pub fn Pager.read_page<T: Owned>(
  edit self,
  number: PageNumber,
  wanted: Size,
  decode: fn([u8]) -> T?,
) -> T {
  decode(@file.read_page(number, wanted)) else fail wrong_page(number)
}

// `encode` fills in the new page, and returns how many bytes it has used.
pub fn Pager.add_page(edit self, encode: fn(edit [u8]) -> Size) -> PageNumber {
  number = @allocate()
  @file.write_page(number, encode)
  number
}

fn Pager.allocate(edit self) -> PageNumber {
  @pages_written += 1
  if @header.free.is_empty() and @header.more_free is not none { @load_more_free() }
  largest = @header.free.pop() else return @file.add_page()
  if largest.count > 1 {
    @header.free.push(Extent { first: largest.first + 1, count: largest.count - 1 })
  }

  largest.first
}

pub fn Pager.free(edit self, number: PageNumber) {
  @file.forget_page(number)
  if edit @freed.last() is some(last) and last.end() == number {
    last.count += 1
  } else {
    @freed.push(Extent { first: number, count: 1 })
  }
}

// Joins the extents that touch, and puts the largest last.
fn consolidate(take extents: List<Extent>) -> List<Extent> {
  extents.sort_with((a, b) => a.first < b.first)
  var joined = List<Extent>()
  for extent in extents {
    if edit joined.last() is some(last) and last.end() == extent.first {
      last.count += extent.count
    } else {
      joined.push(extent)
    }
  }

  joined.sort_with((a, b) => a.count < b.count)
  joined
}

// Returns the extents that aren't in the header, and the pages that list them.
fn Pager.read_more_free(edit self) -> (List<Extent>, List<PageNumber>) {
  var extents = List<Extent>(), numbers = List<PageNumber>(), next = @header.more_free
  while next is some(number) {
    if numbers.has(number) { fail wrong_page(number) }
    numbers.push(number)
    contents = @read_page(number, 1, page.decode_free)
    extents.extend(contents.extents)
    next = contents.next
  }

  (extents, numbers)
}

fn Pager.load_more_free(edit self) {
  (extents, numbers) = @read_more_free()
  for number in numbers { @free(number) }
  @header.more_free = none
  @header.free = consolidate(@header.free + extents)
}

// All the pages that the caller doesn't have.
pub fn Pager.free_space(edit self) -> List<Extent> {
  (extents, numbers) = @read_more_free()
  @header.free + @freed + extents + numbers.map(first => Extent { first, count: 1 })
}

// A commit that grows the file needs a second sync, so it adds a little extra for the next ones. So
// does one that finds only a few scraps free, since those would be written one by one.
fn Pager.add_spare_pages(edit self) {
  spare = min(@page_count() / 64, 256)
  free = @header.free.sum(extent => Int(extent.count))
  has_only_scraps = (@header.free.last()?.count else 0) < spare / 16 and free < 4 * spare
  if not (@file.has_grown() or (has_only_scraps and @header.more_free is none)) { return }

  for _ in 0..spare {
    number = @file.add_page()
    @file.write_page(number, (edit _) => 0)
    @free(number)
  }
}

fn Pager.save_free_space(edit self) {
  all = consolidate(@header.free + @freed)
  if all.size <= @tuning.extents_in_header {
    @header.free = all
    return
  }

  // The list's own pages mustn't come from those that were just freed.
  @load_more_free()
  per_page = @tuning.cells_per_page
  most_extents = @header.free.size + consolidate(@freed).size
  numbers = List.filled_by(most_extents.ceil_div(per_page), _ => @allocate())

  var small = consolidate(@header.free + @freed)
  @header.free = small.split_off(max(small.size - @tuning.extents_in_header / 4, 0))
  for number in numbers {
    extents = small.split_off(max(small.size - per_page, 0))
    contents = page.FreePage { extents, next: @header.more_free }
    @file.write_page(number, (edit payload) => page.encode_free(edit payload, contents))
    @header.more_free = number
  }
}

pub fn Pager.should_commit(self) -> Bool { @pages_written >= @tuning.pages_per_commit }

pub fn Pager.commit(edit self, take root: List<u8>) {
  // A commit is only skipped if there's nothing to save.
  claim if succeeds and (old @pages_written > 0 or old @header.root != root) {
    JournaledFile.commit returned _
  }

  claim if succeeds { @header.root == root }

  if @pages_written == 0 and @freed.is_empty() and @header.root == root { return }

  @add_spare_pages()
  @save_free_space()
  @header.root = root
  @file.commit(bytes.encode(@header))
  @freed.clear()
  @pages_written = 0
}
