// Finishes a commit that was interrupted.
//
// A power cut may leave garbage in any sector that was being written. That can't harm a commit,
// except while recovery writes it again, so recovery first saves it in the recovery file. The cut
// may also bring back the previous commit's note, so whoever finds that file recovers too.
part of journal

// A commit, and the contents of each of its `unsynced` pages.
pub data WholeCommit { commit: CommitRecord, pages: List<List<u8>> }
  where pages.size == commit.unsynced.size

pub WholeCommit is Bytes { is_saved = true }

fn recover(folder: Path, file: io.File, slots: [Slot?]) -> CommitRecord? {
  // It only finishes a commit that's whole, and only returns one that it has finished.
  claim before finish(_, _, whole) {
    read_whole returned some(whole) or read_recovery_file returned some(whole)
  }

  claim if succeeds and result is some(commit) {
    last finish(_, _, whole) returned _ and whole.commit == commit
  }

  // It only passes over a later commit if that one is torn, and never over the recovery file.
  claim if succeeds {
    every slot in slots {
      if slot is some(:commit(other)) and other.number > (result?.number else -1) {
        read_whole(commit: other) returned none
      }
    }
  }

  claim if succeeds {
    last read_recovery_file returned saved
      and (saved?.commit.number else -1) <= (result?.number else -1)
  }

  // A note shows that a commit was finished, so to go back before that one would lose it.
  claim before finish(_, _, whole) {
    every slot in slots {
      if slot is some(:done(number)) { number <= whole.commit.number }
    }
  }

  // A slot wins a tie, since an earlier release could leave a recovery file for another commit
  // that had the same number.
  var latest = read_recovery_file(folder)
  for slot in slots {
    some(:commit(commit)) = slot else continue
    if latest is some(found) and found.commit.number > commit.number { continue }
    if read_whole(file, commit) is some(later) { latest = later }
  }

  whole = try latest
  if slots.any(slot => slot is some(:done(number)) and number > whole.commit.number) {
    fail Damaged { problem: "the latest commit is missing" }
  }

  // The recovery file outlives a store that's emptied, but can't bring it back.
  if file.size() < offset_of(first_page) { fail cut_short() }

  finish(folder, file, whole)
  whole.commit
}

fn finish(folder: Path, file: io.File, whole: WholeCommit) {
  // The store's name is synced first, or the recovery file could be left beside the store that
  // this one replaced.
  claim before save_recovery_file(_, _) { io.sync_parent returned _ }

  // The recovery file is there from before anything is overwritten until it has all been synced.
  claim before io.File.write_at(_, _, _) { save_recovery_file(folder, whole) returned _ }
  claim before io.remove(removed, _) {
    removed == folder_files.scratch_path(folder) or (erase_slot returned _ and is_synced())
  }

  claim before save_commit(_, commit) {
    commit == whole.commit and every i, written in commit.unsynced {
      whole.pages.get(i) is some(page)
        and io.File.write_at(_, offset_of(written.number), page[..]) returned _
    }
  }

  claim before erase_slot(_, turn) {
    turn % 2 != whole.commit.number % 2 and save_commit returned _
  }

  // Whoever finds the note skips recovery, so it comes after all else is durable.
  claim before mark_done(_, _) {
    io.remove(recovery_path(folder), true) returned _ and is_synced()
  }

  claim if succeeds { mark_done returned _ }

  io.sync_parent(pages_path(folder))
  save_recovery_file(folder, whole)

  // What a failed sync has lost still reads back, and is only saved if it's written again.
  commit = whole.commit
  for i, written in commit.unsynced { file.write_at(offset_of(written.number), whole.pages[i]) }
  save_commit(file, commit)

  // This wipes out any torn commit, which a later one's writes might otherwise complete.
  erase_slot(file, commit.number + 1)
  file.sync()
  remove_recovery_file(folder)
  mark_done(file, commit)
}

// Returns none if the commit is torn.
fn read_whole(file: io.File, commit: CommitRecord) -> WholeCommit? {
  claim if succeeds { (result is none) == (read_written returned none) }
  claim if succeeds and result is some(whole) {
    whole.commit == commit
      and whole.pages.size == commit.unsynced.size
      and every i, written in commit.unsynced { whole.pages[i].le32(0) == written.checksum }
  }

  var pages = List<List<u8>>()
  for written in commit.unsynced { pages.push(try read_written(file, written)) }
  WholeCommit { commit, pages }
}

fn read_written(file: io.File, written: WrittenPage) -> List<u8>? {
  sealed = try file.read_exact(offset_of(written.number), page_size)
  _ = try damage.unseal(sealed, written.number)
  if sealed.le32(0) == written.checksum { sealed } else { none }
}
