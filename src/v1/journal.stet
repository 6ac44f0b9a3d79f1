// A file that is changed in place, with each group of writes made completely or not at all.
//
// A commit saves its writes to the file `journal`, which appears whole or not at all. It then makes
// them in the file `pages`, and removes the journal. Whoever finds a journal finishes its commit.
import bytes { Bytes }
import io
import ../damage { Damaged }

pub data Write { offset: Size, contents: List<u8> }

data Commit { old_size: Size, writes: List<Write> }

Commit is Bytes { is_saved = true }

// Other processes wait to open the folder for as long as this exists.
pub type JournaledFile { pages: io.File, journal: Path, lock: io.Lock }

pub fn open(folder: Path, create: Bool) -> JournaledFile {
  if create { io.make_folders(folder) }
  lock = io.lock("{folder}/")
  pages = io.open_to_write("{folder}/pages", create)
  file = JournaledFile { pages, journal: "{folder}/journal", lock }
  file.recover()
  file
}

// Returns fewer bytes if the file ends first.
pub fn JournaledFile.read(self, offset: Size, size: Size) -> List<u8> {
  var contents = List.filled(size, u8(0))
  count = @pages.read_at(offset, edit contents)
  contents.truncate(count)
  contents
}

// After a failure, the file has to be opened again, which may still finish the commit.
pub fn JournaledFile.commit(self, take writes: List<Write>) {
  claim before io.File.write_at(_, _, _) { io.save returned _ }
  claim before io.remove(_, _) { io.File.sync returned _ }
  claim if succeeds { io.File.sync returned _ }

  commit = Commit { old_size: @pages.size(), writes }
  io.save(@journal, damage.seal(bytes.encode(commit), 0))
  @apply(commit)
}

fn JournaledFile.apply(self, commit: Commit) {
  claim before io.remove(_, _) { io.File.sync returned _ }
  claim before io.File.write_at(_, _, _) { io.File.sync never called }

  for write in commit.writes { @pages.write_at(write.offset, write.contents) }
  @pages.sync()

  // If a power cut brings the journal back, it's still the latest commit, and safe to repeat.
  io.remove(@journal, durable: false)
}

fn JournaledFile.recover(self) {
  saved = io.read(@journal) catch io.Error { reason: :missing, .. } { return }
  commit = decode_commit(saved) else fail Damaged { problem: "the journal is unreadable" }
  if @pages.size() < commit.old_size {
    fail Damaged { problem: "the journal is for a longer file" }
  }

  // Its writer may have been killed before the journal's name was durable.
  io.sync_parent(@journal)

  // After a failed sync, the blocks that the commit added can't be saved until they're cut off.
  @pages.resize(commit.old_size)
  @apply(commit)
}

fn decode_commit(saved: [u8]) -> Commit? { bytes.try_decode<Commit>(try damage.unseal(saved, 0)) }
