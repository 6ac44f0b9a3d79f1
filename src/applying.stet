// Makes a batch's changes, a range of the directory at a time.
part of store

pub data Refused { position: Size, id: u64, reason: Refusal }

// What a section has done so far. The lists at the end are scratch space for one range.
type Progress {
  first_position: Size,
  run: Builder,
  run_size: Size = 0,
  departures: List<Entry> = [],
  refusals: List<Refused> = [],
  looked_up: List<Entry> = [],
  new_times: List<Entry> = [],
  new_entries: List<Entry> = [],
}

// Makes the change, or else changes nothing and returns the reason.
pub fn Store.apply(edit self, change: Change) -> Refusal? {
  if change.refusal(@scheduled_time(change.id()), @clock()) is some(refusal) { return refusal }

  var single = Batch()
  single.add(change)
  @apply_all(single).first().map(refused => refused.reason)
}

// Gives the same results as making each change in turn, and returns those that were refused.
pub fn Store.apply_all(edit self, take given: Batch) -> List<Refused> {
  size = given.size
  var refusals = List<Refused>()
  for section in take given.into_sections() { refusals.append(@apply_section(section)) }

  @tidy(size - refusals.size)
  refusals.sort_with((a, b) => a.position < b.position)
  refusals
}

fn Store.apply_section(edit self, take section: Section) -> List<Refused> {
  @dequeue_acknowledged(edit section)

  var progress = Progress { first_position: section.first_position, run: Builder(@pages) }
  section.each_range(lines => {
    @look_up_unmatched(lines, edit progress.looked_up)
    @decide(lines, edit progress)
    progress.run.add(edit @pages, progress.new_times)
    progress.run_size += progress.new_times.size
    @file_all(progress.new_entries)
  })

  run = Tree { root: (take progress.run).finish(edit @pages), size: progress.run_size }
  @directory.add_run(edit @pages, run)
  @dequeue(edit progress.departures)
  @queue_arrivals()
  take progress.refusals
}

// Acknowledgements usually come in the order of the due list, so one pass takes their entries out
// of the ready queue. It has only live entries, so a match also gives the reminder's time, with no
// need for the directory. If the acknowledgement is refused after all, `decide` files a new entry.
fn Store.dequeue_acknowledged(edit self, edit section: Section) {
  var editor = Editor(@pages, @ready), latest = Entry { id: 0, due: 0 }
  section.match_acks(review => {
    entry = Entry.of(review)
    if is_before(entry, latest) or entry.due > @wheel.clock { return false }
    latest = entry
    editor.remove(edit @pages, entry)
  })

  @ready = editor.finish(edit @pages)
}

// The lines for one reminder are `start..end`. `matched` is the time of its matched ack, if any.
data Group { end: Size, matched: TimeOrNone }

inline fn group_at(lines: [Line], start: Size) -> Group {
  var end = start, matched: TimeOrNone = no_time
  loop {
    if lines[end].is_matched_ack() { matched = lines[end].reminder().due }
    end += 1
    if end == lines.size or lines[end].key != lines[start].key { return Group { end, matched } }
  }
}

fn Store.look_up_unmatched(edit self, lines: [Line], edit found: List<Entry>) {
  found.clear()
  var start: Size = 0
  while start < lines.size {
    group = group_at(lines, start)
    if group.matched == no_time { found.push(Entry { id: lines[start].key, due: no_time }) }
    start = group.end
  }

  @directory.look_up(edit @pages, edit found)
}

// Works out each reminder's last time, and withdraws the entries that are out of date.
fn Store.decide(edit self, lines: [Line], edit progress: Progress) {
  progress.new_times.clear()
  progress.new_entries.clear()
  clock = @clock()
  var start: Size = 0, looked_up: Size = 0
  while start < lines.size {
    group = group_at(lines, start)
    key = lines[start].key
    var first = group.matched, filed: TimeOrNone = no_time
    if first == no_time {
      first = progress.looked_up[looked_up].due
      filed = first
      looked_up += 1
    }

    var last = first
    for line in lines[start..group.end] {
      change = line.change()
      if change.refusal(Time.of(last), clock) is some(reason) {
        position = progress.first_position + line.position()
        progress.refusals.push(Refused { position, id: id_of(key), reason })
      } else {
        last = if change is :schedule(review) { review.due } else { no_time }
      }
    }

    if last != first { progress.new_times.push(Entry { id: key, due: last }) }
    if last != filed {
      if filed != no_time {
        @withdraw(Entry { id: id_of(key), due: filed }, edit progress)
      }

      if last != no_time {
        progress.new_entries.push(Entry { id: id_of(key), due: last })
      }
    }

    @directory.size += Int(last != no_time) - Int(first != no_time)
    start = group.end
  }
}

fn Store.withdraw(edit self, entry: Entry, edit progress: Progress) {
  if bucket_for(entry.due, @wheel.hand) is none {
    progress.departures.push(entry)
  } else {
    @leave_dead(entry)
  }
}

fn Store.leave_dead(edit self, entry: Entry) {
  @withdrawals.push(edit @pages, @wheel.count_withdrawal(entry.due), entry)
}

// An entry that hasn't reached the ready queue is in the chain that's being poured.
fn Store.dequeue(edit self, edit departures: List<Entry>) {
  if departures.is_empty() { return }

  ready.sort(edit @sorter, edit departures)
  var editor = Editor(@pages, @ready)
  for entry in departures {
    if editor.remove(edit @pages, entry) { continue }
    if @wheel.pouring.is_empty() { fail no_live_entry() }
    @leave_dead(entry)
  }

  @ready = editor.finish(edit @pages)
}
