// The directory, which gives each reminder's time.
//
// It's a list of runs, and the newest that mentions a reminder is right. Each run is a tree whose
// entries have a key in place of their id. A batch adds one run, so it never has to write pages all
// over a large tree. Runs are merged once there are many.
import ./journal { PageNumber }
import ./page { Child, Entry, no_time }
import ./pager { Pager }
import ./tree { Builder, Node, Tree, Walk }

// The oldest run is first. `size` counts the reminders.
pub data Directory { runs: List<Tree> = [], size: Size = 0 }

const key_factor: u64 = 0x9e37_79b9_7f4a_7c15
const id_factor: u64 = 0xf1de_83e1_9937_733d

// Keys are spread evenly even if the ids aren't, so their top bits are enough to divide a batch.
pub inline fn key_of(id: u64) -> u64 { id *% key_factor }

pub inline fn id_of(key: u64) -> u64 { key *% id_factor }

// No two reminders share a key.
pub proof fn keys_are_reversible(id: u64) {
  claim id_of(key_of(id)) == id

  words = 1 << 64
  wraps = id * key_factor / words
  whole_words_wrap_away(key_of(id), id, id * (key_factor * id_factor / words) - wraps * id_factor)
}

proof fn whole_words_wrap_away(key: u64, id: u64, wraps: Int) {
  require key * id_factor == id + wraps * (1 << 64)

  claim id_of(key) == id
}

spec fn is_increasing(entries: [Entry]) -> Bool {
  every j in 0..entries.size {
    every i in 0..j { entries[i].id < entries[j].id }
  }
}

// The queries are keys in increasing order, with `no_time`. Each reminder's gets its time.
pub fn Directory.look_up(self, edit pages: Pager, edit queries: [Entry]) {
  if queries.is_empty() { return }

  var leaf = List<Entry>()
  for run in @runs {
    if run.root is some(root) { search(edit pages, root, 1, edit queries, edit leaf) }
  }
}

fn search(
  edit pages: Pager,
  node: Node,
  wanted: Size,
  edit queries: [Entry],
  edit leaf: List<Entry>,
) {
  if node.height == 0 {
    leaf.clear()
    node.read_leaf(edit pages, wanted, edit leaf)
    return answer(leaf, edit queries)
  }

  children = node.children(edit pages)
  needs_most_leaves = node.height == 1 and queries.size >= children.size
  var start: Size = 0
  for i, child in children {
    var end = start
    while end < queries.size
        and (i + 1 == children.size or queries[end].id < children[i + 1].low.id) {
      end += 1
    }

    if end == start { continue }
    in_row = if needs_most_leaves { pages_in_row(children[i..]) } else { 1 }
    search(edit pages, node.below(child), in_row, edit queries[start..end], edit leaf)
    start = end
  }
}

fn pages_in_row(children: [Child]) -> Size {
  most = min(children.size, journal.max_pages_at_once)
  var count: Size = 1
  while count < most and children[count].page == children[0].page + count { count += 1 }
  count
}

spec fn is_answer(leaf: [Entry], asked: Entry, given: Entry) -> Bool {
  (given == asked or (given.id == asked.id and leaf.has(given)))
    and every entry in leaf { entry.id != asked.id or entry == given }
}

fn answer(leaf: [Entry], edit queries: [Entry]) {
  // Each query gets the leaf's entry for its key, or is left alone if there's none.
  claim if is_increasing(leaf) and is_increasing(old queries) {
    every i, query in queries { is_answer(leaf, (old queries)[i], query) }
  }

  var at: Size = 0
  for done, edit query in queries {
    invariant if is_increasing(leaf) and is_increasing(old queries) {
      every i, asked in old queries {
        if i < done {
          is_answer(leaf, asked, queries[i])
        } else {
          every passed in leaf[..at] { passed.id < asked.id }
        }
      }
    }

    while at < leaf.size and leaf[at].id < query.id { at += 1 }
    if at < leaf.size and leaf[at].id == query.id { query.due = leaf[at].due }
  }
}

// `size` has to count the run's changes already.
pub fn Directory.add_run(edit self, edit pages: Pager, run: Tree) {
  if run.size == 0 { return }
  @runs.push(run)
  first = @first_to_merge(pages.tuning) else return

  var builder = Builder.new<Entry>(pages), size: Size = 0
  visited = scan(edit pages, @runs.split_off(first), (edit scanned, edit entries) => {
    // A removal is only needed while an older run could have that reminder.
    if first == 0 { entries.retain(entry => entry.due != no_time) }
    builder.add(edit scanned, entries)
    size += entries.size
  })

  for number in visited { pages.free(number) }
  if size > 0 { @runs.push(Tree { root: builder.finish(edit pages), size }) }
}

// A run is merged with the later ones when they're this many times its size. So an entry is merged
// only a few times, and the number of runs grows with the logarithm of the directory's size.
const merge_ratio = 7

fn Directory.first_to_merge(self, tuning: pager.Tuning) -> Size? {
  var later = @runs.sum(run => run.size)
  if later >= 2 * @size { return 0 }

  if @runs.size >= 2 and @runs.last_items(2).sum(run => run.size) <= tuning.cells_per_page {
    return @runs.size - 2
  }

  if @runs.size <= tuning.unmerged_runs { return none }
  for i, run in @runs {
    later -= run.size
    if later >= merge_ratio * run.size { return i }
  }

  none
}

// A scan goes through about this many pages at a time.
const pages_per_round = 32

// `share` is how many entries a run adds to each round.
type Source { walk: Walk, share: Size, entries: List<Entry> = [] }

// Passes on the newest entry for each key, a list at a time and in order. Returns the runs' pages.
pub fn scan<E>(
  edit pages: Pager,
  runs: [Tree],
  visit: fn(edit Pager, edit List<Entry>) fails E,
) -> List<PageNumber> {
  round_size = pages_per_round * pages.tuning.cells_per_page
  rounds = 1 + runs.sum(run => run.size) / round_size
  var sources = runs.map(run => Source { walk: run.walk(), share: 1 + run.size / rounds })
  var visited = List<PageNumber>(), merged = List<Entry>()
  loop {
    // This round can go as far as the first key that hasn't been read.
    var bound: u64? = none
    for edit source in sources {
      source.walk.fill(edit pages, edit source.entries, source.share, edit visited)
      if source.walk.ahead.last() is some(next) { bound = min(next.low.id, bound else next.low.id) }
    }

    counts = sources.map(source => count_below(source.entries, bound))
    merge_all(List.filled_by(sources.size, i => sources[i].entries[..counts[i]]), edit merged)
    if bound is not none and merged.is_empty() { fail tree.out_of_order() }
    visit(edit pages, edit merged)
    if bound is none { return visited }
    for i, edit source in sources { source.entries.remove_range(0, counts[i]) }
  }
}

fn count_below(entries: [Entry], bound: u64?) -> Size {
  key = bound else return entries.size
  entries.partition_point(entry => entry.id < key)
}

// The parts are halved by their sizes, so that a large one is copied the fewest times.
fn merge_all(parts: [[Entry]], edit merged: List<Entry>) {
  if parts.size <= 2 {
    return merge(parts.get(0) else [], parts.get(1) else [], edit merged)
  }

  half = parts.sum(part => part.size) / 2
  var middle: Size = 1, size = parts[0].size
  while middle < parts.size - 1 and size + parts[middle].size / 2 < half {
    size += parts[middle].size
    middle += 1
  }

  var older = List<Entry>(), newer = List<Entry>()
  if middle > 1 { merge_all(parts[..middle], edit older) }
  if middle < parts.size - 1 { merge_all(parts[middle..], edit newer) }
  merge(
    if middle > 1 { older[..] } else { parts[0] },
    if middle < parts.size - 1 { newer[..] } else { parts[middle] },
    edit merged,
  )
}

// It has each key once, in order, and the newer entry if there are two.
spec fn is_merge_of(merged: [Entry], older: [Entry], newer: [Entry]) -> Bool {
  is_increasing(merged) and every entry: Entry {
    merged.has(entry)
      == (newer.has(entry) or (older.has(entry) and newer.all(other => other.id != entry.id)))
  }
}

// The loop has no branch on the keys, since it would be mispredicted half of the time.
fn merge(older: [Entry], newer: [Entry], edit merged: List<Entry>) {
  claim if is_increasing(older) and is_increasing(newer) { is_merge_of(merged, older, newer) }

  merged.grow_to(older.size + newer.size, Entry { id: 0, due: 0 })
  var i: Size = 0, j: Size = 0, size: Size = 0
  edit out = merged[..]
  while i < older.size and j < newer.size {
    // What has been taken so far is merged, and comes before all that's left.
    invariant if is_increasing(older) and is_increasing(newer) {
      is_merge_of(out[..size], older[..i], newer[..j])
    }

    invariant if is_increasing(older) and is_increasing(newer) {
      every entry in out[..size] + older[..i] + newer[..j] {
        (i == older.size or entry.id < older[i].id) and (j == newer.size or entry.id < newer[j].id)
      }
    }

    pair = [older[i], newer[j]]
    takes_newer = Int(pair[1].id <= pair[0].id)
    out[size] = pair[takes_newer]
    size += 1
    i += Int(pair[0].id <= pair[1].id)
    j += takes_newer
  }

  merged.truncate(size)
  merged.extend(older[i..])
  merged.extend(newer[j..])
}
