// The files in a store's folder: their names, and how each comes and goes.
//
// A new `pages` or `recovery` is written as the scratch file and then renamed, so nobody ever finds
// part of one. The caller has to have the folder's lock.
import bytes
import io
import ./damage { Damaged }
import ./journal { WholeCommit }

// The store itself.
pub fn pages_path(folder: Path) -> Path { "{folder}/pages" }

// The recovery file has an interrupted commit, for as long as that's being finished.
pub fn recovery_path(folder: Path) -> Path { "{folder}/recovery" }

// The first release kept its commits here. first_format.stet finishes one, and removes the file.
pub fn first_journal_path(folder: Path) -> Path { "{folder}/journal" }

// Whatever has this name already was left by an interruption.
pub fn scratch_path(folder: Path) -> Path { "{folder}/.wheel-scratch~" }

// Returns an empty scratch file, which `install_pages` will rename.
pub fn start_pages(folder: Path) -> io.File {
  io.remove(scratch_path(folder), durable: false)
  io.create_new(scratch_path(folder), replacing: pages_path(folder))
}

// Puts the scratch file in place of any `pages`, and opens it under that name.
pub fn install_pages(folder: Path) -> io.File {
  io.rename(scratch_path(folder), pages_path(folder))
  open_pages(folder)
}

pub fn open_pages(folder: Path) -> io.File { io.open_to_write(pages_path(folder), create: false) }

pub fn save_recovery_file(folder: Path, whole: WholeCommit) {
  claim if succeeds {
    last io.stage(_, _, staged, _) returned _
      and io.rename(staged, recovery_path(folder), true) returned _
  }

  scratch = scratch_path(folder)
  io.remove(scratch, durable: false)
  io.stage(recovery_path(folder), damage.seal(bytes.encode(whole), 0), at: scratch, durable: false)
  io.rename(scratch, recovery_path(folder))
}

// Returns none if nothing has the name, as is so unless a recovery was interrupted. It fails if
// something else has it, even a link, since recovery would replace that.
pub fn read_recovery_file(folder: Path) -> WholeCommit? {
  found = try io.stat_no_follow(recovery_path(folder))
  if found.kind is :file
      and damage.decode_sealed<WholeCommit>(io.read(recovery_path(folder)), 0) is some(whole) {
    return whole
  }

  fail Damaged { problem: "the recovery file is unreadable" }
}

pub fn remove_recovery_file(folder: Path) { io.remove(recovery_path(folder)) }
