// The journal's two slots, each of which has a commit's record or a note that one is done.
part of journal

pub data WrittenPage { number: PageNumber, checksum: u32 }

// The commit only counts if its `unsynced` pages reached the disk too.
pub data CommitRecord {
  number: Size,
  page_count: PageNumber,
  unsynced: List<WrittenPage>,
  root: List<u8>,
}

type Slot = commit(CommitRecord) | done(number: Size)

Slot is Bytes { is_saved = true }

// Commits take the slots in turn.
fn slot_page(turn: Size) -> PageNumber {
  if turn % 2 == 0 { 0 } else { slot_pages }
}

// This differs from every page's seed, and from that of the first format's header.
fn slot_seed(turn: Size) -> u32 { slot_page(turn) + 1 }

fn read_slot(file: io.File, turn: Size) -> Slot? {
  offset = offset_of(slot_page(turn))
  size = try damage.sealed_size(try file.read_exact(offset, seal_size))
  if size > slot_size { return none }
  sealed = try file.read_exact(offset, size)
  damage.decode_sealed<Slot>(sealed, slot_seed(turn))
}

fn write_slot(file: io.File, turn: Size, slot: Slot) {
  claim if succeeds { io.File.write_at(at: offset_of(slot_page(turn))) returned _ }

  sealed = damage.seal(bytes.encode(slot), slot_seed(turn))
  if sealed.size > slot_size { panic("the root record fits in a slot") }
  file.write_at(offset_of(slot_page(turn)), sealed)
}

fn erase_slot(file: io.File, turn: Size) {
  claim if succeeds { io.File.write_at(at: offset_of(slot_page(turn))) returned _ }

  file.write_at(offset_of(slot_page(turn)), [0; seal_size])
}

// Each write so far has been followed by a sync that succeeded.
spec fn is_synced() -> Bool {
  after io.File.write_at(_, _, _) returned _ { io.File.sync returned _ }
}

fn save_commit(file: io.File, commit: CommitRecord) {
  claim before io.File.sync(_) { write_slot returned _ }
  claim if succeeds { io.File.sync returned _ }

  write_slot(file, commit.number, :commit(commit))
  file.sync()
}

// If a power cut loses this note, the commit is just finished again.
fn mark_done(file: io.File, commit: CommitRecord) {
  write_slot(file, commit.number + 1, :done(commit.number))
}
