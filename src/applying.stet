// Makes a batch's changes, a range of the directory at a time.
part of store

pub data Refused { position: Size, id: u64, reason: Refusal }

// What a section has done so far. The lists at the end are scratch space for one range.
type Progress {
  run: Builder<Entry>,
  run_size: Size = 0,
  departures: List<Entry> = [],
  refusals: List<Refused> = [],
  looked_up: List<Entry> = [],
  new_times: List<Entry> = [],
  new_entries: List<Entry> = [],
}

// Makes the change, or else changes nothing and returns the reason.
pub fn Store.apply(edit self, change: Change) -> Refusal? {
  // The rule is asked about the reminder's own time, and what it refuses goes no further.
  claim before Store.apply_all(_, _) {
    last Store.scheduled_time(_, id) returned time
      and id == change.id()
      and change.refusal(time, old @clock()) is none
      and Batch.add(change: change) returned _
  }

  claim if succeeds {
    any Store.scheduled_time(_, id) returned time {
      id == change.id() and match change.refusal(time, old @clock()) {
        some(refusal) => result == refusal and @has_reminders_of(old self)
        none => last Store.apply_all returned refusals and refusals.is_empty() == (result is none)
      }
    }
  }

  claim if succeeds and change is :acknowledge(review) and review.due > old @clock() {
    result is not none
  }

  claim @clock() == old @clock()

  if change.refusal(@scheduled_time(change.id()), @clock()) is some(refusal) { return refusal }

  var single = Batch()
  single.add(change)
  @apply_all(single).first().map(refused => refused.reason)
}

// Gives the same results as making each change in turn, and returns those that were refused.
pub fn Store.apply_all(edit self, take given: Batch) -> List<Refused> {
  claim @clock() == old @clock() and @wheel.hand == old @wheel.hand
  claim if succeeds { @arrivals.is_empty() }

  // Every section is applied, and there's no commit until they all have been.
  claim if succeeds {
    last Batch.into_sections returned sections and Store.apply_section.calls.size == sections.size
  }

  claim before Store.apply_section(_, _) { Pager.commit never called }

  // Every refusal is reported, in the order of the lines.
  claim if succeeds {
    every Store.apply_section(_, _) returned refusals {
      every refused in refusals { result.has(refused) }
    }
  }

  claim if succeeds {
    every i in 1..result.size { result[i - 1].position <= result[i].position }
  }

  size = given.size
  var refusals = List<Refused>()
  for section in take given.into_sections() {
    invariant every Store.apply_section(_, _) returned earlier {
      every refused in earlier { refusals.has(refused) }
    }

    refusals.append(@apply_section(section))
  }

  @tidy(size - refusals.size)
  refusals.sort_with((a, b) => a.position < b.position)
  refusals
}

fn Store.apply_section(edit self, take section: Section) -> List<Refused> {
  claim never uses Pager.commit

  @change_holds(edit section)
  @dequeue_acknowledged(edit section)
  section.arrange_by_key()

  var progress = Progress { run: Builder.new<Entry>(@pages) }
  section.each_range(lines => {
    @look_up_unmatched(lines, edit progress.looked_up)
    @decide(section, lines, edit progress)
    progress.run.add(edit @pages, progress.new_times)
    progress.run_size += progress.new_times.size
    @file_all(progress.new_entries)
  })

  run = Tree { root: (take progress.run).finish(edit @pages), size: progress.run_size }
  @directory.add_run(edit @pages, run)
  @dequeue(edit progress.departures)
  @queue_arrivals()
  take progress.refusals
}

// No line of a batch takes a review, so a hold can only succeed if it names a try that's the latest
// already. Those are all made now, in one pass. If `decide` refuses one after all, an earlier line
// has forgotten that hold, so its entry is withdrawn anyway.
fn Store.change_holds(edit self, edit section: Section) {
  claim if succeeds { @has_reminders_of(old self) }

  var editors = @start_editing()
  section.match_holds(wanted => {
    invariant every entry: Entry { editors.changes().count_of(entry) == 0 }

    editors.taken.replace_if(edit @pages, wanted, latest => latest.tries == wanted.tries)
  })

  @finish_editing(editors)
}

// Acknowledgements usually come in the order of the due list, so one pass takes their entries out
// of its two trees. They have only live entries, so a match also gives the reminder's time, with no
// need for the directory. If the acknowledgement is refused after all, `decide` files a new entry.
// That loses no hold, since an earlier line must then have moved the reminder.
fn Store.dequeue_acknowledged(edit self, edit section: Section) {
  // `decide_usual` accepts a match without asking the rule again. So a line only becomes one if
  // the queue had its reminder at the time that it names, and that time has come.
  claim before Line.mark_matched(line) {
    last Editors.remove(_, _, entry) returned true
      and last batch.Block.ack_time(_, line, _) returned time
      and entry == (Entry { id: id_of(line.key), due: time })
  }

  claim before Editors.remove(_, _, entry) { entry.due <= old @wheel.clock }

  var editors = @start_editing(), latest = lowest_entry
  section.match_acks(review => {
    entry = Entry.of(review)
    refusal_if_queued = Change.acknowledge(review).refusal(review.due, @wheel.clock)
    if is_before(entry, latest) or refusal_if_queued is not none { return false }
    latest = entry
    editors.remove(edit @pages, entry)
  })

  @finish_editing(editors)
}

// Looks up each reminder whose first line has no matched acknowledgement.
fn Store.look_up_unmatched(edit self, lines: [Line], edit found: List<Entry>) {
  found.clear()
  for i, line in lines {
    if line.has_matched_ack() or (i > 0 and lines[i - 1].key == line.key) { continue }
    found.push(Entry { id: line.key, due: no_time })
  }

  @directory.look_up(edit @pages, edit found)
}

// Works out each reminder's new time and entry, and withdraws those that are out of date.
fn Store.decide(edit self, section: Section, lines: [Line], edit progress: Progress) {
  progress.new_times.clear()
  progress.new_times.reserve(lines.size)
  progress.new_entries.clear()
  progress.new_entries.reserve(lines.size)
  var start: Size = 0, looked_up: Size = 0
  loop {
    (count, added) = decide_usual(
      lines[start..],
      progress.looked_up[looked_up..],
      edit progress.new_times,
      edit progress.new_entries,
    )
    @directory.size += added
    looked_up += added
    start += count
    line = lines.get(start) else return

    end = start
      + (lines[start..].find_where(other => other.key != line.key) else lines.size - start)
    first = if line.has_matched_ack() {
      section.ack_time(line)
    } else {
      progress.looked_up[looked_up].due
    }

    @decide_reminder(section, lines[start..end], first, edit progress)
    looked_up += Int(not line.has_matched_ack())
    start = end
  }
}

// Goes on for as long as each reminder has just one line, which either is its first schedule or
// follows a match. Returns how many there were, and how many of them were new.
fn decide_usual(
  lines: [Line],
  looked_up: [Entry],
  edit new_times: List<Entry>,
  edit new_entries: List<Entry>,
) -> (Size, Size) {
  // Each line that it accepts is its reminder's last, and has no ack but one that was matched.
  claim result.0 <= lines.size and every i, line in lines[..result.0] {
    line.schedules()
      and line.acknowledges() == line.has_matched_ack()
      and lines.get(i + 1)?.key != line.key
  }

  // The reminders that had no match had no entry. Each now gets one, and its time in the directory.
  claim result.1 == lines[..result.0].count(line => not line.has_matched_ack())
  claim every i in 0..result.1 { looked_up.get(i)?.due == no_time }
  claim new_times.size == old new_times.size + result.0
    and new_entries.size == old new_entries.size + result.0
  claim every i, line in lines[..result.0] {
    new_times[old new_times.size + i] == (Entry { id: line.key, due: line.last_time() })
      and new_entries[old new_entries.size + i]
        == (Entry { id: id_of(line.key), due: line.last_time() })
  }

  var added: Size = 0
  for i, line in lines {
    if i + 1 < lines.size and lines[i + 1].key == line.key { return (i, added) }
    if not line.schedules_after_match() {
      if line.kind() is not :schedule or looked_up[added].due != no_time { return (i, added) }
      added += 1
    }

    new_times.push(Entry { id: line.key, due: line.last_time() })
    new_entries.push(Entry { id: id_of(line.key), due: line.last_time() })
  }

  (lines.size, added)
}

spec fn time_after(section: Section, lines: [Line], first: Int, clock: Int) -> Int {
  line = lines.last() else return first
  section.time_after(line, time_after(section, lines[..lines.size - 1], first, clock), clock)
}

// How many live copies of the entry there will be, once what has been decided is done.
spec fn Store.planned_count(self, progress: Progress, entry: Entry) -> Int {
  @live_count(entry) + progress.new_entries.count_of(entry) - progress.departures.count_of(entry)
}

// The lines are all of those for one reminder, whose time before the batch was `first`.
fn Store.decide_reminder(
  edit self,
  section: Section,
  lines: [Line],
  first: TimeOrNone,
  edit progress: Progress,
) {
  require not lines.is_empty()

  spec reminder_id = id_of(lines[0].key)
  spec final = time_after(section, lines, first, old @clock())

  // The directory gets the time that the lines would leave, one after another.
  claim if succeeds and final == first { progress.new_times == old progress.new_times }
  claim if succeeds and final != first {
    progress.new_times.last() is some(new)
      and new.id == lines[0].key
      and new.due == final
      and progress.new_times == old progress.new_times + [new]
  }

  // The reminder loses its old entry, unless a match has taken that, and gets one for its new time.
  claim if succeeds {
    every entry: Entry {
      is_own = entry.id == reminder_id and entry.due != no_time
      is_withdrawn = is_own and entry.due == first and not lines.any(line => line.has_matched_ack())
      @planned_count(progress, entry)
        == (old self).planned_count(old progress, entry)
          + Int(is_own and entry.due == final)
          - Int(is_withdrawn)
    }
  }

  (key, id, clock) = (lines[0].key, id_of(lines[0].key), @clock())
  var last = first, filed = first, keeps_hold = true
  for done, line in lines {
    invariant last == time_after(section, lines[..done], first, clock)
    invariant filed
      == if lines[..done].any(earlier => earlier.has_matched_ack()) { no_time } else { first }

    if line.has_matched_ack() { filed = no_time }
    last = decide_line(section, line, last, clock, edit keeps_hold, edit progress.refusals)
  }

  if last != first { progress.new_times.push(Entry { id: key, due: last }) }

  // A hold is kept in its entry, so that has to be replaced even if it comes back to the same time.
  if last != filed or (not keeps_hold and @may_be_taken(filed)) {
    if filed != no_time { @withdraw(Entry { id, due: filed }, edit progress) }
    if last != no_time { progress.new_entries.push(Entry { id, due: last }) }
  }

  @directory.size += Int(last != no_time) - Int(first != no_time)
}

fn Store.may_be_taken(self, due: TimeOrNone) -> Bool { @taken.size > 0 and due <= @wheel.hand }

// Returns the reminder's time after the line. It clears `keeps_hold` if any hold is forgotten.
inline fn decide_line(
  section: Section,
  line: Line,
  time: TimeOrNone,
  clock: Time,
  edit keeps_hold: Bool,
  edit refusals: List<Refused>,
) -> TimeOrNone {
  claim result == section.time_after(line, time, clock)

  // It's refused if it cancels nothing, or its ack names another time or one that hasn't come.
  // A hold is refused like an ack, and also if its try isn't the latest or has been forgotten.
  claim (old refusals).is_prefix_of(refusals)
  claim refusals.size
    == old refusals.size + Int(
      if line.acknowledges() {
        section.ack_time(line) != time or time > clock
      } else if line.kind() is :hold {
        section.hold_line(line).wanted.review.due != time
          or time > clock
          or not (old keeps_hold and section.hold_line(line).is_matched)
      } else {
        line.kind() is :cancel and time == no_time
      }
    )

  // Only a line that moves, removes or acknowledges the review forgets its hold.
  claim keeps_hold
    == (old keeps_hold
      and result == time
      and not (line.acknowledges() and section.ack_time(line) == time and time <= clock))

  var last = time
  section.each_change(line, change => {
    var refusal = change.refusal(Time.of(last), clock)
    if refusal is none
        and change is :hold(_)
        and not (keeps_hold and section.hold_line(line).is_matched) {
      refusal = :other_try
    }

    if refusal is some(reason) {
      refusals.push(Refused { position: section.position(line), id: change.id(), reason })
    } else {
      if not change.keeps_hold(Time.of(last)) { keeps_hold = false }
      last = match change {
        :schedule(review) => review.due
        :next(_, new_time) => new_time
        :hold(_) => last
        :acknowledge(_) | :cancel(_) => no_time
      }
    }
  })

  last
}

fn Store.withdraw(edit self, entry: Entry, edit progress: Progress) {
  claim if succeeds {
    every other: Entry {
      @planned_count(progress, other)
        == (old self).planned_count(old progress, other) - Int(other == entry)
    }
  }

  if bucket_for(entry.due, @wheel.hand) is none {
    progress.departures.push(entry)
  } else {
    @leave_dead(entry)
  }
}

fn Store.leave_dead(edit self, entry: Entry) {
  @withdrawals.push(edit @pages, @wheel.count_withdrawal(entry.due), entry)
}

// An entry that isn't in the crowd, ready or taken is in the chain that's being poured.
fn Store.dequeue(edit self, edit departures: List<Entry>) {
  claim if succeeds {
    every entry: Entry {
      @live_count(entry) == (old self).live_count(entry) - (old departures).count_of(entry)
    }
  }

  if departures.is_empty() { return }

  order.sort(edit @sorter, edit departures)
  @crowd.cancel_out(edit @pages, edit departures, edit @in_trees)

  spec start = self
  var editors = @start_editing()
  for done, entry in departures {
    invariant every other: Entry {
      @live_count(other) + editors.changes().count_of(other)
        == start.live_count(other) - departures[..done].count_of(other)
    }

    if editors.remove(edit @pages, entry) { continue }
    if @wheel.pouring.is_empty() { fail no_live_entry() }
    @leave_dead(entry)
  }

  @finish_editing(editors)
}
