import random
import system { FakeDisk }

with Fs, Disk, FileInfo, FileControl = FakeDisk.new()

// Recovery makes fewer changes to the disk than this.
const recovery_changes = 17

fn opened() -> JournaledFile {
  open("store") else fail Damaged { problem: "there's no commit" }
}

fn JournaledFile.write_letter(edit self, letter: u8, numbers: [u8]) {
  for number in numbers {
    if number == @page_count { _ = @add_page() }
    @write_page(number, (edit payload) => {
      payload[..1000].fill(letter)
      1000
    })
  }
}

// The root lists the pages, and each is filled with the letter.
fn JournaledFile.commit_letter(edit self, letter: u8, numbers: List<u8>) {
  @write_letter(letter, numbers)
  @commit(numbers)
}

// A letter for each page that the root lists.
fn JournaledFile.letters(edit self) -> Text {
  var letters = ""
  for number in copy @root() { letters.push_char(Char(@read_page(number)[0])) }
  letters
}

fn contents() -> Text {
  var file = opened()
  file.letters()
}

// Page 16 is in use, and 17 and 18 are free.
fn first_commits() {
  io.make_folders("store")
  var file = create("store")
  file.commit_letter('x', [16, 17, 18])
  file.commit([])
  file.commit_letter('a', [16])
}

// A commit that grows the file syncs its pages first.
table Next | pages: List<u8> {
  small    | [17, 18]
  growing  | [18, 19]
}

fn try_commit(letter: u8, pages: List<u8>) -> Bool {
  {
    var file = opened()
    file.commit_letter(letter, pages)
  } catch io.Error(_) {
    return false
  }

  true
}

test "a commit is read back, and a small one takes a single sync" {
  first_commits()
  changes = Disk.changes_tried
  expect try_commit('b', Next.small.pages) and contents() == "bb"
  expect Disk.changes_tried - changes == ["pages", "commit", "sync", "note"].size
  expect io.list_names("store") == ["pages"]
}

test "a page reads back before its commit, even if it was read ahead" {
  first_commits()
  var file = opened()
  _ = file.read_page(16, wanted: 3)
  file.write_page(17, (edit _) => 5)
  expect file.read_page(16, wanted: 3).size == 1000 and file.read_page(17).size == 5
}

fn cut_power_in_recovery(changes: Int, seed: Int) {
  Disk.power_loss_after = changes
  _ = contents() catch io.Error(_) {}
  Disk.restart(seed)
}

test "a power cut leaves all of a commit or none, even with another during recovery" {
  first_commits()
  Disk.garbles_torn_writes = each(false, true)
  seed = each(0..8)
  Disk.power_loss_after = each(0..7)
  is_done = try_commit('b', each(Next.all).pages)
  Disk.restart(seed)
  cut_power_in_recovery(each(0..recovery_changes), seed + 1)

  found = contents()
  expect found == "bb" or (found == "a" and not is_done)
}

test "a power cut leaves all or none of a commit that has too many pages to list" {
  first_commits()
  many = List.filled_by(max_small_commit + 1, i => u8(17 + i))
  expect try_commit('x', many) and try_commit('a', [16])

  Disk.garbles_torn_writes = true
  Disk.power_loss_after = each(0..11)
  is_done = try_commit('b', many)
  Disk.restart(each(0..8))
  found = contents()
  expect found == "b".repeat(many.size) or (found == "a" and not is_done)
}

test "what is read after a disk error survives a power cut, and so does the next commit" {
  first_commits()
  next = each(Next.all)
  Fs.failing_changes = [each(0..7)]
  is_done = try_commit('b', next.pages)
  Fs.failing_changes = []

  var found = contents()
  expect found == "bb" or (found == "a" and not is_done)
  if found == "a" and each(true, false) {
    expect try_commit('c', next.pages)
    found = "cc"
  }

  Disk.restart(each(0..4))
  expect contents() == found
}

test "a commit doesn't depend on a page that it wrote and then gave up" {
  first_commits()
  var file = opened()
  file.write_page(18, (edit _) => 5)
  file.forget_page(18)
  file.commit_letter('b', [17])

  Disk.power_loss_after = each(1..4)
  expect not try_commit('c', [16, 18])
  Disk.restart(each(0..30))
  expect contents() is "b" | "cc"
}

// A power cut saved the record of a commit of "bb", but not its pages.
fn leave_torn_commit() {
  first_commits()
  before = io.read("store/pages")
  expect try_commit('b', Next.small.pages)
  io.save("store/pages", concat([io.read("store/pages")[..slot_size], before[slot_size..]]))
}

test "the tests can interrupt recovery at its last change" {
  leave_torn_commit()
  changes = Disk.changes_tried
  expect contents() == "a" and Disk.changes_tried - changes < recovery_changes
}

test "a torn commit that recovery passed over never comes back" {
  leave_torn_commit()
  Fs.failing_changes = [each(0..=recovery_changes)]
  _ = contents() catch io.Error(_) {}
  Fs.failing_changes = []
  expect contents() == "a"

  // The same command is run again, and gets as far as writing the same pages.
  var file = opened()
  file.write_letter('b', Next.small.pages)
  file.flush()
  Disk.restart(each(0..30))
  expect contents() == "a"
}

// A commit of "bb" was reported as done, but a power cut lost its note. So "a" is still whole too.
fn lose_note(next: Next) {
  first_commits()
  previous = io.read("store/pages")[slot_size..2 * slot_size].list()
  expect try_commit('b', next.pages)
  file = io.open_to_write("store/pages")
  file.write_at(slot_size, previous)
  file.sync()
}

test "a finished commit survives the garbage that power cuts leave during its recovery" {
  lose_note(each(Next.all))
  Disk.garbles_torn_writes = true
  seed = each(0..40)
  cut_power_in_recovery(each(0..recovery_changes), seed)
  cut_power_in_recovery(seed % recovery_changes, seed + 1)
  expect contents() == "bb" and io.list_names("store") == ["pages"]
}

test "recovery waits until there's room for the recovery file" {
  lose_note(:small)
  room = Fs.free_bytes
  Fs.free_bytes = 0
  expect contents() fails io.Error { reason: :full, .. }
  Fs.free_bytes = room
  expect contents() == "bb"
}

fn leave_recovery_file() {
  lose_note(:small)
  for changes in 0..recovery_changes {
    if not io.exists("store/recovery") { cut_power_in_recovery(changes, 0) }
  }

  expect io.exists("store/recovery")
}

test "a damaged recovery file is reported" {
  leave_recovery_file()
  io.open_to_write("store/recovery").write_at(100, "?")
  expect contents() fails Damaged { .. }
}

test "the recovery file of an interrupted commit never replaces a later one that was finished" {
  first_commits()
  io.sync("store/pages")

  // The commit stops at its sync, and then the power fails while it's being recovered.
  Fs.failing_changes = [2]
  expect not try_commit('b', Next.small.pages)
  cut_power_in_recovery(each(0..recovery_changes), 0)

  expect try_commit('c', [19, 20])
  Disk.restart(0)
  expect contents() == "cc"
}

test "a recovery file that an earlier release left behind never replaces a finished commit" {
  leave_recovery_file()
  stale = io.read("store/recovery")
  io.remove("store/recovery")
  first_commits()
  expect try_commit('c', Next.small.pages)
  io.save("store/recovery", stale)
  expect contents() == "cc" and io.list_names("store") == ["pages"]
}

test "a damaged commit is never taken for one that was interrupted" {
  first_commits()
  var saved = io.read("store/pages")
  saved[slot_size + each(1, 4, 7, 20)] ^= 1
  io.save("store/pages", saved)
  expect open("store") is none and io.read("store/pages") == saved
}

test "a finished commit whose slot has gone back to older bytes is reported" {
  first_commits()
  older = io.read("store/pages")[slot_size..2 * slot_size].list()
  expect try_commit('b', [17]) and try_commit('c', [18])
  io.open_to_write("store/pages").write_at(slot_size, older)
  expect contents() fails Damaged { .. }
}

test "a damaged note is written again" {
  first_commits()
  whole = io.read("store/pages")
  io.open_to_write("store/pages").write_at(each(1, 4, 7, 9), "?")
  expect contents() == "a" and io.read("store/pages") == whole
}

test "nothing is written to a file that has been cut short" {
  first_commits()
  io.open_to_write("store/pages").resize(offset_of(18))
  expect try_commit('b', [17]) fails Damaged { .. }
}

test "a page that was written in another's place is refused" {
  first_commits()
  var saved = io.read("store/pages")
  saved.copy_items(offset_of(17), offset_of(16), page_size)
  io.save("store/pages", saved)
  expect contents() fails Damaged { .. }
}

// A disk error or a power cut may interrupt one of the work's first `changes`.
fn with_mishap(changes: Int, edit rng: random.Rng, work: fn() fails Damaged | io.Error) {
  delay = rng.below(changes)
  is_power_cut = rng.below(2) == 0
  if is_power_cut { Disk.power_loss_after = delay } else { Fs.failing_changes = [delay] }
  work() catch io.Error(_) {}

  Fs.failing_changes = []
  if is_power_cut { Disk.restart([0, rng.below(1000)][rng.below(2)]) }
  if rng.below(4) == 0 { Disk.drop_cache() }
}

// No run comes in between to tidy up, so each meets whatever the earlier ones have left.
test "through any series of mishaps, no commit that was finished or read is undone" (seed: u64) {
  first_commits()
  var rng = random.new(seed), possible: List<Text> = ["a"]
  Disk.garbles_torn_writes = rng.below(2) == 0
  for round in 1..200 {
    letter = u8('a') + u8(round % 26)
    grows = rng.below(8) == 0
    with_mishap([5, recovery_changes + 7][rng.below(2)], edit rng, () => {
      var file = opened()
      found = file.letters()
      expect possible.has(found)

      unused = if grows { u8(file.page_count) } else { 16 + u8(file.root()[0] == 16) }
      possible = [found, "{Char(letter)}"]
      file.commit_letter(letter, [unused])
      possible = ["{Char(letter)}"]

      // Given time, the system writes the note out by itself.
      if round % 2 == 0 { file.file.sync() }
    })

    for _ in 0..rng.below(3) {
      with_mishap(recovery_changes, edit rng, () => { _ = opened() })
    }
  }

  expect possible.has(contents())
}
