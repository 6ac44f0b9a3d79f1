// Tests of a store among the other files in its folder.
import file_details
import random
import system { FakeDisk }
import ./mishaps { with_mishap_after }
import ./samples { old_journal, old_pages }
import ./store { StoreError, create, review, small, with_store }

with Fs, Disk, FileInfo, FileControl = FakeDisk.new()

type FolderState =
  | no_store
  | good_store
  | interrupted_store
  | interrupted_recovery
  | first_format_store

fn prepare(state: FolderState) {
  io.make_folders("store")
  match state {
    :no_store => {}
    :good_store => create("store", 0)
    :interrupted_store => {
      // This spoils the note that the commit is done.
      prepare(:good_store)
      io.open_to_write("store/pages").write_at(1, "?")
    }
    :interrupted_recovery => {
      prepare(:interrupted_store)
      var rng = random.new(1), delay = 0
      while not io.exists("store/recovery") {
        expect not with_mishap_after(delay, :kill, edit rng, (edit _) => {})
        delay += 1
      }
    }
    :first_format_store => {
      io.save("store/pages", old_pages)
      io.save("store/journal", old_journal)
    }
  }
}

type Belonging = file | empty_file | empty_folder | link | broken_link

test "nobody else's file is removed or changed, whatever it's named and whatever the store needs" {
  prepare(each(FolderState.all))
  io.save("store/notes", "my notes")
  path: Path = "store/{each("pages", "pages.new", "recovery", "journal", "recovery.new")}"
  kind = each(Belonging.all)
  if io.exists(path) { return }

  match kind {
    :file => io.save(path, "mine")
    :empty_file => io.save(path, "")
    :empty_folder => io.make_folders(path)
    :link => file_details.make_symlink("notes", path)
    :broken_link => file_details.make_symlink("nothing", path)
  }

  before = io.stat_no_follow(path)
  for _ in 0..2 {
    _ = with_store("store", small, (edit store) => store.apply(:schedule(review(1, 5)))) catch _ {
      none
    }

    create("store", 0) catch _ {}
    expect io.stat_no_follow(path) == before and io.read("store/notes") == "my notes".bytes
    expect not io.exists("store/nothing")
  }
}

test "a new store is never put beside the recovery file of an old one" {
  prepare(:interrupted_recovery)
  io.remove("store/pages")
  saved = io.read("store/recovery")
  expect create("store", 0) fails StoreError.recovery_name_taken
  expect io.list_names("store") == ["recovery"] and io.read("store/recovery") == saved
}

test "a store that has lost its commits is damaged and left as it is, whatever is beside it" {
  prepare(each(FolderState.all[1..]))
  io.open_to_write("store/pages").resize(each(0, 1, 8, 100))
  before = copy Fs.files
  expect with_store("store", small, (edit store) => store.clock()) fails Damaged { .. }
  expect create("store", 0) fails Damaged { .. }
  expect Fs.files == before
}
