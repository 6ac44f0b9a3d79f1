import random
import system { FakeDisk }
import ./page { TimeOrNone }
import ./pager { Tuning, pages_in_use }

with Fs, Disk, FileInfo, FileControl = FakeDisk.new()

test "a key gives its id back" (id: u64) { expect id_of(key_of(id)) == id }

test "the directory agrees with a map as its runs are added and merged" (seed: u64) {
  var pages = pager.create(".", Tuning { cells_per_page: 4, unmerged_runs: 3 })
  var rng = random.new(seed), model = Map<u64, TimeOrNone>(), directory = Directory {}
  keys = List.filled_by(200, id => key_of(u64(id))).sorted() + [u64.max_value()]
  for round in 0..20 {
    one_in = [2, 10, 50, 100][rng.below(4)]
    entries = keys.filter(_ => rng.below(one_in) == 0).map(id => {
      Entry { id, due: if rng.below(4) == 0 { no_time } else { round } }
    })

    var builder = Builder.new<Entry>(pages)
    builder.add(edit pages, entries)
    run = Tree { root: builder.finish(edit pages), size: entries.size }
    for entry in entries { model[entry.id] = entry.due }
    directory.size = model.count((_, due) => due != no_time)
    directory.add_run(edit pages, run)

    expected = keys.map(id => Entry { id, due: model.get(id) else no_time })
    asked = expected.filter(_ => rng.below(one_in) == 0)
    var queries = asked.map(entry => Entry { ..entry, due: no_time })
    directory.look_up(edit pages, edit queries)
    expect queries == asked

    var scanned = List<Entry>()
    visited = scan(edit pages, directory.runs, (edit _, edit found) => scanned.extend(found))
    expect scanned.filter(entry => entry.due != no_time)
      == expected.filter(entry => entry.due != no_time)
    expect visited.size == pages_in_use(edit pages)
  }
}

test "no directory that fits in a file has 220 runs without a merge" {
  // Each run is as small as it can be without being merged with the later ones.
  var directory = Directory {}
  for _ in 0..220 {
    size = directory.size / merge_ratio + 1
    directory.runs.insert(0, Tree { size })
    directory.size += size
  }

  expect directory.size > Int(u32.max_value()) * page.max_entries
}
