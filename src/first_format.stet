// Reads a store in the format that the program first had, so that it can be converted.
//
// That file was changed in place, through a separate journal. It begins with a header, and its
// directory is one B+ tree, which has all that's needed.
import bytes { Bytes }
import io
import ./buckets { bucket_count }
import ./damage { Damaged }
import ./folder_files
import ./journal { unreadable_page }
import ./pager { wrong_page }
import ./reminder { Reminder, Time }
import ./tree { wrong_size }

const page_size = 4096
const header_size = 4 * page_size
const heading_size = 5
const cell_size = 24

type PageNumber = u32 where it > 0

data Write { offset: Size, contents: List<u8> }
data Commit { old_size: Size, writes: List<Write> }
data Header { page_count: PageNumber, first_free: PageNumber?, root: List<u8>? }
data Root { wheel: Wheel, directory: Tree, ready: Tree, next_stamp: u64 }
data Wheel { clock: Time, hand: Time, chains: [Chain; bucket_count], pouring: Chain }
data Chain { head: PageNumber? = none, size: Size = 0, withdrawals: Size = 0 }
data Tree { order: Order, root: PageNumber, size: Size }
type Order = by_id | by_time

Commit is Bytes { is_saved = true }
Header is Bytes { is_saved = true }
Root is Bytes { is_saved = true }
Wheel is Bytes

pub data Times { clock: Time, hand: Time }

// Finishes any interrupted commit, and passes on each reminder. The caller has to have the folder's
// lock.
pub fn read_store(folder: Path, visit: fn(Reminder)) -> Times {
  file = folder_files.open_pages(folder)
  recover(file, folder_files.first_journal_path(folder))

  header = damage.decode_sealed<Header>(read_bytes(file, 0, header_size), 0)
    else fail Damaged { problem: "the header is unreadable" }
  saved = header.root else fail Damaged { problem: "the root is missing" }
  root = bytes.try_decode<Root>(saved) else fail Damaged { problem: "the root is unreadable" }
  read_directory(file, root.directory, visit)
  Times { clock: root.wheel.clock, hand: root.wheel.hand }
}

// Fails just as a conversion would. Any page of the directory could stop one, so it reads them all.
pub fn recover_and_check(folder: Path) {
  _ = read_store(folder, _ => {})
}

fn recover(file: io.File, path: Path) {
  claim before io.remove(_, _) { io.File.sync returned _ }
  claim before io.File.write_at(_, _, _) { io.File.sync never called }

  saved = io.read(path) catch io.Error { reason: :missing, .. } { return }
  commit = damage.decode_sealed<Commit>(saved, 0)
    else fail Damaged { problem: "the journal is unreadable" }
  if file.size() < commit.old_size { fail Damaged { problem: "the journal is for a longer file" } }

  // Its writer may have been killed before the journal's name was durable.
  io.sync_parent(path)

  // After a failed sync, the blocks that the commit added can't be saved until they're cut off.
  file.resize(commit.old_size)
  for write in commit.writes { file.write_at(write.offset, write.contents) }
  file.sync()
  io.remove(path)
}

// Returns fewer bytes if the file ends first.
fn read_bytes(file: io.File, offset: Size, size: Size) -> List<u8> {
  var contents = List.filled(size, u8(0))
  count = file.read_at(offset, edit contents)
  contents.truncate(count)
  contents
}

// A cell is an id, a time, and in a branch, the child's page.
fn read_directory(file: io.File, directory: Tree, visit: fn(Reminder)) {
  var pending: List<PageNumber> = [directory.root], seen = Set<PageNumber>(), size = 0
  while pending.pop() is some(number) {
    if seen.has(number) { fail wrong_page(number) }
    seen.add(number)

    sealed = read_bytes(file, Int(number) * page_size, page_size)
    contents = damage.unseal(sealed, number) else fail unreadable_page(number)
    if contents.size % cell_size != heading_size { fail unreadable_page(number) }
    if contents[0] is not 'B' | 'L' { fail wrong_page(number) }

    for cell in contents[heading_size..].chunks(cell_size) {
      if contents[0] == 'B' {
        pending.push(PageNumber.of(cell.load_le64(16)) else fail unreadable_page(number))
      } else {
        due = Time.of(cell.load_le64(8)) else fail unreadable_page(number)
        visit(Reminder { id: cell.load_le64(0), due })
        size += 1
      }
    }
  }

  if size != directory.size { fail wrong_size() }
}
