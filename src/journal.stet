// A file of checksummed pages, with a journal that makes each commit happen completely or not at
// all.
//
// The caller only writes to pages that the latest commit doesn't use, so nothing is written twice.
// The journal is two slots at the start of the file. A commit records the caller's new root in one
// slot, and syncs. It then replaces the previous commit, in the other slot, with a note that it's
// done. Whoever finds no such note finishes the latest commit that's whole.
part recovery, slots

import bytes { Bytes }
import io
import ./damage { Damaged, seal_size }
import ./folder_files {
  pages_path, read_recovery_file, recovery_path, remove_recovery_file, save_recovery_file,
}

pub const page_size = 4096
pub const payload_size = page_size - seal_size

const slot_pages = 8
pub const slot_size = slot_pages * page_size
pub const first_page = 2 * slot_pages

// Neighboring pages are read and written together, up to this many. Longer writes are no quicker,
// and leave Linux with larger units of cache, which slow the small commits that reuse them.
pub const max_pages_at_once = 16

// A commit of up to this many pages shares one sync with them.
pub const max_small_commit = 64

pub type PageNumber = u32

// The bytes of `count` pages that are next to each other in the file.
type Buffer { first: PageNumber = 0, count: Size = 0, contents: List<u8> = [] }

fn Buffer.has(self, number: PageNumber) -> Bool { @first <= number < @first + @count }

// The caller has to keep other processes away. After a failure, the file has to be opened again.
// A new file is the scratch file of the folder `new_in`, until its first commit.
pub type JournaledFile {
  file: io.File,
  latest: CommitRecord,
  pub readonly page_count: PageNumber,
  new_in: Path? = none,
  written: List<WrittenPage> = [],
  is_large_commit: Bool = false,
  incoming: Buffer = Buffer {},
  outgoing: Buffer = Buffer {},
}
  // The list has to fit in a slot.
  claim @written.size <= max_small_commit

// The file appears with its first commit, and replaces any that's there. The folder mustn't have a
// recovery file, which would be taken for this file's.
pub fn create(folder: Path) -> JournaledFile {
  file = folder_files.start_pages(folder)
  file.write_at(0, List.filled(2 * slot_size, u8(0)))

  latest = CommitRecord { number: 0, page_count: first_page, unsynced: [], root: [] }
  JournaledFile { file, latest, page_count: first_page, new_in: folder }
}

// Returns none if the file has no commit that can be read.
pub fn open(folder: Path) -> JournaledFile? {
  // It only skips recovery for a commit that has its own note.
  claim if succeeds and result is some(opened) {
    recover returned some(opened.latest) or read_slot returned some(Slot.done(opened.latest.number))
  }

  // No recovery file is left behind, to be taken for a later commit that has the same number.
  claim if succeeds and result is not none {
    read_recovery_file(folder) returned none or io.remove(recovery_path(folder), true) returned _
  }

  file = folder_files.open_pages(folder)
  latest = match (read_slot(file, 0), read_slot(file, 1)) {
    (some(:commit(commit)), some(:done(number))) | (some(:done(number)), some(:commit(commit)))
      if commit.number == number and read_recovery_file(folder) is none => commit
    (first, second) => try recover(folder, file, [first, second])
  }

  page_count = latest.page_count
  JournaledFile { file, latest, page_count }
}

fn offset_of(number: PageNumber) -> Size { Int(number) * page_size }

// The root record of the latest commit.
pub fn JournaledFile.root(self) -> [u8] { @latest.root }

// `wanted` is how many pages the caller expects to read in a row, beginning with this one.
pub fn JournaledFile.read_page(edit self, number: PageNumber, wanted: Size = 1) -> edit [u8]
    fails Damaged | io.Error {
  if not @incoming.has(number) { @read_ahead(number, wanted.clamp(1, max_pages_at_once)) }
  if not @incoming.has(number) { fail unreadable_page(number) }

  start = offset_of(number - @incoming.first)
  size = damage.unseal(@incoming.contents[start..start + page_size], number)?.size
    else fail unreadable_page(number)
  @incoming.contents[start + seal_size..start + seal_size + size]
}

pub fn unreadable_page(number: PageNumber) -> Damaged {
  Damaged { problem: "page {number} is unreadable" }
}

fn JournaledFile.read_ahead(edit self, first: PageNumber, count: Size) {
  if @outgoing.has(first) or first <= @outgoing.first < first + count { @flush() }

  size = count * page_size
  @incoming.contents.grow_to(size, 0)
  @incoming.first = first
  @incoming.count = @file.read_at(offset_of(first), edit @incoming.contents[..size]) / page_size
}

// `fill` gets `payload_size` bytes, and returns how many of them it has used.
pub fn JournaledFile.write_page(edit self, number: PageNumber, fill: fn(edit [u8]) -> Size) {
  // The next commit will either list this page along with the others, or sync them all first.
  claim if succeeds and not @is_large_commit {
    not old @is_large_commit
      and not @has_grown()
      and @written.last() is some(page)
      and page.number == number
      and @written == old @written + [page]
  }

  claim if succeeds { @outgoing.has(number) }

  if not @has_changes() { @trim() }
  if @incoming.has(number) { @incoming.count = 0 }
  if number != @outgoing.first + @outgoing.count or @outgoing.count == max_pages_at_once {
    @flush()
    @outgoing.first = number
  }

  start = @outgoing.count * page_size
  @outgoing.count += 1
  @outgoing.contents.grow_to(start + page_size, 0)
  edit sealed = @outgoing.contents[start..start + page_size]
  size = fill(edit sealed[seal_size..])
  damage.seal_in_place(edit sealed[..seal_size + size], number)
  checksum = sealed.load_le32(0)

  // Recovery can't save a block that was new to the file, so that's synced before the commit.
  if @written.size == max_small_commit or @has_grown() { @is_large_commit = true }
  if not @is_large_commit { @written.push(WrittenPage { number, checksum }) }
}

fn JournaledFile.has_changes(self) -> Bool { @is_large_commit or not @written.is_empty() }

// Fails if the file has been cut short. Returns how many bytes it has beyond the latest commit.
pub fn JournaledFile.check_size(self) -> Size {
  Size.of(@file.size() - offset_of(@latest.page_count)) else fail cut_short()
}

fn cut_short() -> Damaged { Damaged { problem: "the file has been cut short" } }

// After a failed sync, the blocks that a commit added can't be saved until they're cut off.
fn JournaledFile.trim(self) {
  if @check_size() > 0 { @file.resize(offset_of(@latest.page_count)) }
}

fn JournaledFile.flush(edit self) {
  claim if succeeds and old @outgoing.count > 0 {
    any io.File.write_at(_, at, contents) returned _ {
      at == offset_of(old @outgoing.first) and contents.size == old @outgoing.count * page_size
    }
  }

  if @outgoing.count == 0 { return }
  @file.write_at(offset_of(@outgoing.first), @outgoing.contents[..@outgoing.count * page_size])
  @outgoing.count = 0
}

// Adds a page to the file. It has to be written before the next commit.
pub fn JournaledFile.add_page(edit self) -> PageNumber {
  @page_count += 1
  @page_count - 1
}

pub fn JournaledFile.has_grown(self) -> Bool { @page_count > @latest.page_count }

// The next commit won't use this page, so the one after it may overwrite it.
pub fn JournaledFile.forget_page(edit self, number: PageNumber) {
  claim every page in old @written { page.number == number or @written.has(page) }

  if not @is_large_commit { @written.retain(written => written.number != number) }
}

pub fn JournaledFile.commit(edit self, take root: List<u8>) {
  claim before save_commit(_, _) { JournaledFile.flush returned _ }
  claim before mark_done(_, _) { save_commit returned _ and is_synced() }
  claim if succeeds { save_commit returned _ }

  // A record never gets ahead of its pages. Either they've been synced, or it lists them.
  claim before save_commit(_, record) {
    if old @is_large_commit {
      after JournaledFile.flush(_) returned _ { io.File.sync returned _ }
    } else {
      record.unsynced == old @written
    }
  }

  claim before save_commit(_, record) {
    record.root == root
      and record.number == old @latest.number + 1
      and record.page_count == old @page_count
  }

  // It only reports success once all its pages have been synced, and a new file has its name.
  claim if succeeds {
    @outgoing.count == 0 and after JournaledFile.flush(_) returned _ { io.File.sync returned _ }
  }

  claim if succeeds and old @new_in is not none { io.rename(durable: true) returned _ }

  @flush()
  if @is_large_commit {
    @file.sync()
    @written.clear()
    @is_large_commit = false
  }

  unsynced = @written.take()
  @latest = CommitRecord { number: @latest.number + 1, page_count: @page_count, unsynced, root }
  save_commit(@file, @latest)
  if @new_in.take() is some(folder) { @file = folder_files.install_pages(folder) }
  mark_done(@file, @latest)
}
