// Tests that damage is reported, by the audit or by the command that meets it.
import random
import system { FakeDisk }

with Fs, Disk, FileInfo, FileControl = FakeDisk.new()

table Slip   | problem: Str {
  duplicate  | "a reminder has two live entries"
  unfiled    | "a reminder has no live entry"
  unmoved    | "a reminder has no live entry"
  withdrawn  | "a reminder has no live entry"
  early      | "an entry is ready too soon"
  stale      | "a dead entry is ready"
  misfiled   | "an entry is in the wrong bucket"
  miscounted | "a chain's size is wrong"
  uncounted  | "a chain has dead entries that weren't counted"
  leak       | "a page is neither used nor free"
  held_twice | "a reminder has two live entries"
  held_stale | "a dead entry is ready"
  held_early | "a review was taken too soon"
  no_tries   | "a taken review has no count"
}

fn Store.add_to_directory(edit self, id: u64, due: TimeOrNone) {
  var builder = Builder.new<Entry>(@pages)
  builder.add(edit @pages, [Entry { id: key_of(id), due }])
  run = Tree { root: builder.finish(edit @pages), size: 1 }
  @directory.size += Int(due != no_time) - Int(@scheduled_time(id) is not none)
  @directory.add_run(edit @pages, run)
}

fn Store.add_hold(edit self, due: Time, tries: u64) {
  var editors = @start_editing()
  editors.taken.insert_all(edit @pages, [Hold { review: review(2, due), tries, until: day }])
  @finish_editing(editors)
}

test "the audit notices each kind of slip" {
  var store = new_store("store", 0)
  schedule_all(edit store, [review(1, day)])
  entry = Entry { id: 1, due: day }
  slip = each(Slip.all)
  match slip {
    :duplicate => store.file_all([entry])
    :unfiled => store.add_to_directory(2, day)
    :unmoved => store.add_to_directory(1, day + 1)
    :withdrawn => store.leave_dead(entry)
    :early => store.arrivals.push(entry)
    :stale => store.file_all([Entry { id: 1, due: 0 }])
    :misfiled => store.entries.push(edit store.pages, 5, entry)
    :miscounted => store.wheel.file([entry], (_, _) => {})
    :uncounted => store.add_to_directory(1, no_time)
    :leak => _ = store.pages.add_page((edit _) => 0)
    :held_twice => {
      schedule_all(edit store, [review(2, 0)])
      store.add_hold(due: 0, tries: 1)
    }
    :held_stale => store.add_hold(due: 0, tries: 1)
    :held_early => store.add_hold(due: 1, tries: 1)
    :no_tries => store.add_hold(due: 0, tries: 0)
  }

  problem = "{store.audit()}" catch Damaged(found) { found.problem.unquoted() }
  expect problem == slip.problem
}

test "a crowd whose count is wrong is reported, by the audit and by the merge" {
  var store = new_store("store", 0)
  schedule_all(edit store, List.filled_by(20, id => review(id, hour)))
  expect not store.advance(hour, max_steps: 6) and store.phase() is :merging(_)
  store.crowd.size += each(-1, 1)
  expect store.audit() fails Damaged { .. }
  expect store.due() fails Damaged { .. }
}

test "a reminder with no entry is reported when it's withdrawn, or else when its bucket is poured" {
  var store = new_store("store", 100)
  due = each(5, day)
  schedule_all(edit store, [review(1, due), review(2, due)])
  store.add_to_directory(3, due)
  if due == day {
    expect store.apply(:cancel(3)) is none
    expect store.advance(day) fails Damaged { .. }
  } else {
    expect store.apply(:cancel(3)) fails Damaged { .. }
  }
}

test "a review with no entry, or a hold with no count, is reported and not picked" {
  var store = new_store("store", day)
  store.add_to_directory(2, 5)
  if each(false, true) { store.add_hold(due: 5, tries: 0) }
  expect store.pick(2, 2 * day) fails Damaged { .. }
}

test "a queue that's out of order, or has a review twice, is reported and not listed" {
  var store = new_store("store", 100), builder = Builder.new<Entry>(store.pages)
  second = each(Entry { id: 2, due: 5 }, Entry { id: 1, due: 5 }, Entry { id: 3, due: 4 })
  builder.add(edit store.pages, [Entry { id: 2, due: 5 }, second])
  store.ready = Tree { root: builder.finish(edit store.pages), size: 2 }
  expect store.due() fails Damaged { .. }
}

const sector_size = 512

test "garbage in any one sector gives the right list, or a report of damage" {
  var rng = random.new(1), store = new_store("store", 0)
  reviews = List.filled_by(12, id => review(id, id * id * hour))
  schedule_all(edit store, reviews)
  expect store.apply(:cancel(11)) is none and not store.advance(9 * day, max_steps: 3)
  store.commit()
  _ = take store

  whole = io.read("store/pages")
  var reports = 0
  for at in 0..whole.size by sector_size {
    garbage = List.filled_by(sector_size, _ => u8(rng.below(256)))
    io.save("store/pages", concat([whole[..at], garbage, whole[at + sector_size..]]))
    listed = saved_due_list() catch Damaged(_) {
      reports += 1
      continue
    }

    expect listed == reviews[..11]
  }

  expect 0 < reports <= whole.size / journal.page_size
}

type Harm = garbage | older_bytes | cut_off

test "whatever has happened to a page, a store that passes the audit goes on working" {
  var store = new_store("store", 0)
  reviews = List.filled_by(24, id => review(id, id * id * hour))
  schedule_all(edit store, reviews)
  store.commit()
  older = io.read("store/pages")
  expect store.apply_all(batch_of(reviews[3..].map(last => Change.cancel(last.id)))) == []
  store.commit()
  for due in [day, 0] {
    schedule_all(edit store, [review(0, due)])
    store.commit()
  }

  _ = take store

  whole = io.read("store/pages")
  harm = each(Harm.all)
  var passes = 0
  for at in 0..=whole.size by journal.page_size {
    (before, after) = (whole[..at], whole.slice(at + journal.page_size, whole.size) else [])
    io.save("store/pages", match harm {
      :garbage => concat([before, "?".repeat(journal.page_size), after])
      :older_bytes => concat([before, older.slice(at, at + journal.page_size) else continue, after])
      :cut_off => before.list()
    })

    _ = with_store("store", small, (edit opened) => opened.audit()) catch _ { continue }
    passes += 1
    with_store("store", small, (edit opened) => schedule_all(edit opened, reviews[3..]))
    expect with_store("store", small, (edit opened) => opened.advance(max_time))
    expect saved_due_list() == reviews
  }

  expect passes > 0
}
