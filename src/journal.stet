// A file of checksummed pages, with a journal that makes each commit happen completely or not at
// all.
//
// The caller only writes to pages that the latest commit doesn't use, so nothing is written twice.
// The journal is two slots at the start of the file. A commit records the caller's new root in one
// slot, and syncs. It then replaces the previous commit, in the other slot, with a note that it's
// done. Whoever finds no such note finishes the latest commit that's whole.
//
// A power cut may leave garbage in any sector that was being written. That can't harm a commit,
// except while recovery writes it again, so recovery first saves it in the recovery file. The cut
// may also bring back the previous commit's note, so whoever finds that file recovers too.
import bytes { Bytes }
import io
import ./damage { Damaged, seal_size }
import ./folder_files {
  pages_path, read_recovery_file, recovery_path, remove_recovery_file, save_recovery_file,
}

pub const page_size = 4096
pub const payload_size = page_size - seal_size

const slot_pages = 8
pub const slot_size = slot_pages * page_size
pub const first_page = 2 * slot_pages

// Neighboring pages are read and written together, up to this many. Longer writes are no quicker,
// and leave Linux with larger units of cache, which slow the small commits that reuse them.
pub const max_pages_at_once = 16

// A commit of up to this many pages shares one sync with them.
pub const max_small_commit = 64

pub type PageNumber = u32

pub data WrittenPage { number: PageNumber, checksum: u32 }

// The commit only counts if its `unsynced` pages reached the disk too.
pub data CommitRecord {
  number: Size,
  page_count: PageNumber,
  unsynced: List<WrittenPage>,
  root: List<u8>,
}

type Slot = commit(CommitRecord) | done(number: Size)

Slot is Bytes { is_saved = true }

// The bytes of `count` pages that are next to each other in the file.
type Buffer { first: PageNumber = 0, count: Size = 0, contents: List<u8> = [] }

fn Buffer.has(self, number: PageNumber) -> Bool { @first <= number < @first + @count }

// The caller has to keep other processes away. After a failure, the file has to be opened again.
// A new file is the scratch file of the folder `new_in`, until its first commit.
pub type JournaledFile {
  file: io.File,
  latest: CommitRecord,
  pub readonly page_count: PageNumber,
  new_in: Path? = none,
  written: List<WrittenPage> = [],
  is_large_commit: Bool = false,
  incoming: Buffer = Buffer {},
  outgoing: Buffer = Buffer {},
}
  // The list has to fit in a slot.
  claim @written.size <= max_small_commit

// The file appears with its first commit, and replaces any that's there. The folder mustn't have a
// recovery file, which would be taken for this file's.
pub fn create(folder: Path) -> JournaledFile {
  file = folder_files.start_pages(folder)
  file.write_at(0, List.filled(2 * slot_size, u8(0)))

  latest = CommitRecord { number: 0, page_count: first_page, unsynced: [], root: [] }
  JournaledFile { file, latest, page_count: first_page, new_in: folder }
}

// Returns none if the file has no commit that can be read.
pub fn open(folder: Path) -> JournaledFile? {
  // It only skips recovery for a commit that has its own note.
  claim if succeeds and result is some(opened) {
    recover returned some(opened.latest) or read_slot returned some(Slot.done(opened.latest.number))
  }

  // No recovery file is left behind, to be taken for a later commit that has the same number.
  claim if succeeds and result is not none {
    read_recovery_file(folder) returned none or io.remove(recovery_path(folder), true) returned _
  }

  file = folder_files.open_pages(folder)
  latest = match (read_slot(file, 0), read_slot(file, 1)) {
    (some(:commit(commit)), some(:done(number))) | (some(:done(number)), some(:commit(commit)))
      if commit.number == number and read_recovery_file(folder) is none => commit
    (first, second) => try recover(folder, file, [first, second])
  }

  page_count = latest.page_count
  JournaledFile { file, latest, page_count }
}

fn offset_of(number: PageNumber) -> Size { Int(number) * page_size }

// Commits take the slots in turn.
fn slot_page(turn: Size) -> PageNumber {
  if turn % 2 == 0 { 0 } else { slot_pages }
}

// This differs from every page's seed, and from that of the first format's header.
fn slot_seed(turn: Size) -> u32 { slot_page(turn) + 1 }

fn read_slot(file: io.File, turn: Size) -> Slot? {
  offset = offset_of(slot_page(turn))
  size = try damage.sealed_size(try file.read_exact(offset, seal_size))
  if size > slot_size { return none }
  sealed = try file.read_exact(offset, size)
  damage.decode_sealed<Slot>(sealed, slot_seed(turn))
}

fn write_slot(file: io.File, turn: Size, slot: Slot) {
  claim if succeeds { io.File.write_at(at: offset_of(slot_page(turn))) returned _ }

  sealed = damage.seal(bytes.encode(slot), slot_seed(turn))
  if sealed.size > slot_size { panic("the root record fits in a slot") }
  file.write_at(offset_of(slot_page(turn)), sealed)
}

fn erase_slot(file: io.File, turn: Size) {
  claim if succeeds { io.File.write_at(at: offset_of(slot_page(turn))) returned _ }

  file.write_at(offset_of(slot_page(turn)), [0; seal_size])
}

// Each write so far has been followed by a sync that succeeded.
spec fn is_synced() -> Bool {
  after io.File.write_at(_, _, _) returned _ { io.File.sync returned _ }
}

fn save_commit(file: io.File, commit: CommitRecord) {
  claim before io.File.sync(_) { write_slot returned _ }
  claim if succeeds { io.File.sync returned _ }

  write_slot(file, commit.number, :commit(commit))
  file.sync()
}

// If a power cut loses this note, the commit is just finished again.
fn mark_done(file: io.File, commit: CommitRecord) {
  write_slot(file, commit.number + 1, :done(commit.number))
}

// A commit, and the contents of each of its `unsynced` pages.
pub data WholeCommit { commit: CommitRecord, pages: List<List<u8>> }
  where pages.size == commit.unsynced.size

pub WholeCommit is Bytes { is_saved = true }

fn recover(folder: Path, file: io.File, slots: [Slot?]) -> CommitRecord? {
  // It only finishes a commit that's whole, and only returns one that it has finished.
  claim before finish(_, _, whole) {
    read_whole returned some(whole) or read_recovery_file returned some(whole)
  }

  claim if succeeds and result is some(commit) {
    last finish(_, _, whole) returned _ and whole.commit == commit
  }

  // It only passes over a later commit if that one is torn, and never over the recovery file.
  claim if succeeds {
    every slot in slots {
      if slot is some(:commit(other)) and other.number > (result?.number else -1) {
        read_whole(commit: other) returned none
      }
    }
  }

  claim if succeeds {
    last read_recovery_file returned saved
      and (saved?.commit.number else -1) <= (result?.number else -1)
  }

  // A note shows that a commit was finished, so to go back before that one would lose it.
  claim before finish(_, _, whole) {
    every slot in slots {
      if slot is some(:done(number)) { number <= whole.commit.number }
    }
  }

  // A slot wins a tie, since an earlier release could leave a recovery file for another commit
  // that had the same number.
  var latest = read_recovery_file(folder)
  for slot in slots {
    some(:commit(commit)) = slot else continue
    if latest is some(found) and found.commit.number > commit.number { continue }
    if read_whole(file, commit) is some(later) { latest = later }
  }

  whole = try latest
  if slots.any(slot => slot is some(:done(number)) and number > whole.commit.number) {
    fail Damaged { problem: "the latest commit is missing" }
  }

  // The recovery file outlives a store that's emptied, but can't bring it back.
  if file.size() < offset_of(first_page) { fail cut_short() }

  finish(folder, file, whole)
  whole.commit
}

fn finish(folder: Path, file: io.File, whole: WholeCommit) {
  // The store's name is synced first, or the recovery file could be left beside the store that
  // this one replaced.
  claim before save_recovery_file(_, _) { io.sync_parent returned _ }

  // The recovery file is there from before anything is overwritten until it has all been synced.
  claim before io.File.write_at(_, _, _) { save_recovery_file(folder, whole) returned _ }
  claim before io.remove(removed, _) {
    removed == folder_files.scratch_path(folder) or (erase_slot returned _ and is_synced())
  }

  claim before save_commit(_, commit) {
    commit == whole.commit and every i, written in commit.unsynced {
      whole.pages.get(i) is some(page)
        and io.File.write_at(_, offset_of(written.number), page[..]) returned _
    }
  }

  claim before erase_slot(_, turn) {
    turn % 2 != whole.commit.number % 2 and save_commit returned _
  }

  // Whoever finds the note skips recovery, so it comes after all else is durable.
  claim before mark_done(_, _) {
    io.remove(recovery_path(folder), true) returned _ and is_synced()
  }

  claim if succeeds { mark_done returned _ }

  io.sync_parent(pages_path(folder))
  save_recovery_file(folder, whole)

  // What a failed sync has lost still reads back, and is only saved if it's written again.
  commit = whole.commit
  for i, written in commit.unsynced { file.write_at(offset_of(written.number), whole.pages[i]) }
  save_commit(file, commit)

  // This wipes out any torn commit, which a later one's writes might otherwise complete.
  erase_slot(file, commit.number + 1)
  file.sync()
  remove_recovery_file(folder)
  mark_done(file, commit)
}

// Returns none if the commit is torn.
fn read_whole(file: io.File, commit: CommitRecord) -> WholeCommit? {
  claim if succeeds { (result is none) == (read_written returned none) }
  claim if succeeds and result is some(whole) {
    whole.commit == commit
      and whole.pages.size == commit.unsynced.size
      and every i, written in commit.unsynced { whole.pages[i].le32(0) == written.checksum }
  }

  var pages = List<List<u8>>()
  for written in commit.unsynced { pages.push(try read_written(file, written)) }
  WholeCommit { commit, pages }
}

fn read_written(file: io.File, written: WrittenPage) -> List<u8>? {
  sealed = try file.read_exact(offset_of(written.number), page_size)
  _ = try damage.unseal(sealed, written.number)
  if sealed.le32(0) == written.checksum { sealed } else { none }
}

// The root record of the latest commit.
pub fn JournaledFile.root(self) -> [u8] { @latest.root }

// `wanted` is how many pages the caller expects to read in a row, beginning with this one.
pub fn JournaledFile.read_page(edit self, number: PageNumber, wanted: Size = 1) -> edit [u8]
    fails Damaged | io.Error {
  if not @incoming.has(number) { @read_ahead(number, wanted.clamp(1, max_pages_at_once)) }
  if not @incoming.has(number) { fail unreadable_page(number) }

  start = offset_of(number - @incoming.first)
  size = damage.unseal(@incoming.contents[start..start + page_size], number)?.size
    else fail unreadable_page(number)
  @incoming.contents[start + seal_size..start + seal_size + size]
}

pub fn unreadable_page(number: PageNumber) -> Damaged {
  Damaged { problem: "page {number} is unreadable" }
}

fn JournaledFile.read_ahead(edit self, first: PageNumber, count: Size) {
  if @outgoing.has(first) or first <= @outgoing.first < first + count { @flush() }

  size = count * page_size
  @incoming.contents.grow_to(size, 0)
  @incoming.first = first
  @incoming.count = @file.read_at(offset_of(first), edit @incoming.contents[..size]) / page_size
}

// `fill` gets `payload_size` bytes, and returns how many of them it has used.
pub fn JournaledFile.write_page(edit self, number: PageNumber, fill: fn(edit [u8]) -> Size) {
  // The next commit will either list this page along with the others, or sync them all first.
  claim if succeeds and not @is_large_commit {
    not old @is_large_commit
      and not @has_grown()
      and @written.last() is some(page)
      and page.number == number
      and @written == old @written + [page]
  }

  claim if succeeds { @outgoing.has(number) }

  if not @has_changes() { @trim() }
  if @incoming.has(number) { @incoming.count = 0 }
  if number != @outgoing.first + @outgoing.count or @outgoing.count == max_pages_at_once {
    @flush()
    @outgoing.first = number
  }

  start = @outgoing.count * page_size
  @outgoing.count += 1
  @outgoing.contents.grow_to(start + page_size, 0)
  edit sealed = @outgoing.contents[start..start + page_size]
  size = fill(edit sealed[seal_size..])
  damage.seal_in_place(edit sealed[..seal_size + size], number)
  checksum = sealed.load_le32(0)

  // Recovery can't save a block that was new to the file, so that's synced before the commit.
  if @written.size == max_small_commit or @has_grown() { @is_large_commit = true }
  if not @is_large_commit { @written.push(WrittenPage { number, checksum }) }
}

fn JournaledFile.has_changes(self) -> Bool { @is_large_commit or not @written.is_empty() }

// Fails if the file has been cut short. Returns how many bytes it has beyond the latest commit.
pub fn JournaledFile.check_size(self) -> Size {
  Size.of(@file.size() - offset_of(@latest.page_count)) else fail cut_short()
}

fn cut_short() -> Damaged { Damaged { problem: "the file has been cut short" } }

// After a failed sync, the blocks that a commit added can't be saved until they're cut off.
fn JournaledFile.trim(self) {
  if @check_size() > 0 { @file.resize(offset_of(@latest.page_count)) }
}

fn JournaledFile.flush(edit self) {
  claim if succeeds and old @outgoing.count > 0 {
    any io.File.write_at(_, at, contents) returned _ {
      at == offset_of(old @outgoing.first) and contents.size == old @outgoing.count * page_size
    }
  }

  if @outgoing.count == 0 { return }
  @file.write_at(offset_of(@outgoing.first), @outgoing.contents[..@outgoing.count * page_size])
  @outgoing.count = 0
}

// Adds a page to the file. It has to be written before the next commit.
pub fn JournaledFile.add_page(edit self) -> PageNumber {
  @page_count += 1
  @page_count - 1
}

pub fn JournaledFile.has_grown(self) -> Bool { @page_count > @latest.page_count }

// The next commit won't use this page, so the one after it may overwrite it.
pub fn JournaledFile.forget_page(edit self, number: PageNumber) {
  claim every page in old @written { page.number == number or @written.has(page) }

  if not @is_large_commit { @written.retain(written => written.number != number) }
}

pub fn JournaledFile.commit(edit self, take root: List<u8>) {
  claim before save_commit(_, _) { JournaledFile.flush returned _ }
  claim before mark_done(_, _) { save_commit returned _ and is_synced() }
  claim if succeeds { save_commit returned _ }

  // A record never gets ahead of its pages. Either they've been synced, or it lists them.
  claim before save_commit(_, record) {
    if old @is_large_commit {
      after JournaledFile.flush(_) returned _ { io.File.sync returned _ }
    } else {
      record.unsynced == old @written
    }
  }

  claim before save_commit(_, record) {
    record.root == root
      and record.number == old @latest.number + 1
      and record.page_count == old @page_count
  }

  // It only reports success once all its pages have been synced, and a new file has its name.
  claim if succeeds {
    @outgoing.count == 0 and after JournaledFile.flush(_) returned _ { io.File.sync returned _ }
  }

  claim if succeeds and old @new_in is not none { io.rename(durable: true) returned _ }

  @flush()
  if @is_large_commit {
    @file.sync()
    @written.clear()
    @is_large_commit = false
  }

  unsynced = @written.take()
  @latest = CommitRecord { number: @latest.number + 1, page_count: @page_count, unsynced, root }
  save_commit(@file, @latest)
  if @new_in.take() is some(folder) { @file = folder_files.install_pages(folder) }
  mark_done(@file, @latest)
}
