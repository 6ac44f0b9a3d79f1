import system { FakeDisk }

with Fs, Disk, FileInfo, FileControl = FakeDisk.new()

fn write(offset: Size, text: Str) -> Write { Write { offset, contents: copy text.bytes } }

fn contents() -> Text { open("store", create: false).read(0, 20_000).utf8_lossy() }

fn first_commit() {
  open("store", create: true).commit([write(0, "a".repeat(5000))])
}

// This changes two blocks, and adds two more.
fn second_commit() -> Bool {
  writes: List<Write> = [write(0, "b".repeat(4000)), write(4500, "c".repeat(9000))]
  open("store", create: false).commit(writes) catch _ { return false }
  true
}

const after_first = "a".repeat(5000)
const after_second = "b".repeat(4000) + "a".repeat(500) + "c".repeat(9000)

test "a commit is read back, and leaves no journal" {
  first_commit()
  expect second_commit() and contents() == after_second
  expect io.list_names("store") == ["pages"]
}

test "a power cut leaves all of a commit or none, even with another during recovery" {
  first_commit()
  seed = each(0..4)
  Disk.power_loss_after = each(0..14)
  is_done = second_commit()
  Disk.restart(seed)

  Disk.power_loss_after = each(0..7)
  _ = contents() catch _ {}
  Disk.restart(seed + 1)

  found = contents()
  expect found == after_second or (found == after_first and not is_done)
}

test "what is read after a disk error survives a power cut" {
  first_commit()
  Fs.failing_changes = [each(0..14)]
  is_done = second_commit()
  Fs.failing_changes = []

  found = contents()
  expect found == after_second or (found == after_first and not is_done)
  Disk.restart(each(0..4))
  expect contents() == found
}

test "a damaged journal is reported, and kept" {
  first_commit()
  io.save("store/journal", "nonsense")
  expect contents() fails Damaged { .. }
  expect io.exists("store/journal")
}

test "a journal isn't applied to a file that has been cut short" {
  first_commit()
  io.save("store/journal", damage.seal(bytes.encode(Commit { old_size: 6000, writes: [] }), 0))
  expect contents() fails Damaged { .. }
}
