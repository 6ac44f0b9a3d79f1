// wheel FOLDER COMMAND
//
// No command prints or reads its input while it has the store locked. So one can be piped to
// another.
import cli
import io
import ./batch { Batch }
import ./buckets { Level }
import ./changes { Change, Refusal }
import ./damage { Damaged }
import ./folder_files
import ./hold { Hold }
import ./lines { BadLine, Printer }
import ./reminder { Reminder, Time, format_time }
import ./store { StoreError, with_store }

// Keeps review reminders in a folder. A TIME is like 2027-01-08T09:30:00Z, or seconds since 1970.
data Options { folder: cli.File, command: Command }

type Command =
  | init(time: TimeOperand)  // create a store, with its clock at TIME
  | schedule(id: u64, time: TimeOperand)  // add a reminder, or move it
  | cancel(id: u64)  // remove a reminder, due or not
  | advance(time: TimeOperand, AdvanceOptions)  // move the clock forward
  | due(ListOptions)  // list the due reviews, oldest first
  | hand_out(until: TimeOperand, ListOptions)  // list and hold the due reviews that aren't held
  | pick(id: u64, until: TimeOperand)  // print and hold one due review, unless it's held
  | taken(ListOptions)  // list the due reviews that have been taken, with their holds
  | hold(id: u64, time: TimeOperand, try: u64, until: TimeOperand)  // change when a hold ends
  | ack(id: u64, time: TimeOperand)  // acknowledge a review that `due` listed
  | next(id: u64, time: TimeOperand, new: TimeOperand)  // acknowledge it, and schedule it for NEW
  | batch  // run the schedule, cancel, hold, ack and next lines on standard input
  | show(id: u64)  // print a reminder's time
  | status  // print the clock, and how many entries each level has
  | check  // read the whole store, and report any damage

data AdvanceOptions {
  steps: Size?,  // stop pouring after this many steps
}

data ListOptions {
  limit: Size?,  // list at most this many
}

Options is cli.Cli { folder as "FOLDER", command as "COMMAND" }
Command is cli.Cli { hand_out as "take" }

type TimeOperand { seconds: Time }

TimeOperand is Shown, FromText {
  misfit = "must be a whole second from 1970 to 9999, such as 2027-01-08T09:30:00Z or 1799400600"

  fn text(self) -> Text { format_time(@seconds) }
  fn read(text: Str) -> TimeOperand? { TimeOperand { seconds: try reminder.parse_time(text) } }
}

const exit_done: u8 = 0
const exit_refused: u8 = 1
const exit_bad_input: u8 = 2
const exit_storage_failed: u8 = 3

// There's no way to a store but these two, which lock its folder and commit before they succeed.
claim never uses store.Store.new except [store.create, with_store]

// The only files that are removed are the scratch file, one that this command has put there, and
// one that it has read and found to have the program's checksum.
claim before io.remove(removed, _) {
  (any folder_files.scratch_path returned scratch { removed == scratch })
    or io.rename(to: removed) returned _
    or any io.read(path, _) returned saved {
      path == removed and damage.unseal(saved, 0) is not none
    }
}

// Nothing else removes a file, and no library writes one under a name of its own.
claim never uses files except [
  files.read,
  io.lock,
  io.make_folders,
  io.create_new,
  io.stage,
  io.open_to_write,
  io.File.write_at,
  io.File.resize,
  io.File.sync,
  io.sync_parent,
  io.rename,
  io.remove,
]

fn run(folder: Path, command: Command) -> u8 {
  // Nothing is reported as done, and nothing is listed, until it has been committed.
  claim if succeeds { with_store returned _ or store.create returned _ }
  claim before print_lines(_) { with_store returned _ }
  claim before print_reviews(_) { with_store returned _ }
  claim before print_holds(_, _) { with_store returned _ }
  claim never uses Console except [print_lines, print_reviews, print_holds]

  // What `due` prints is the engine's list.
  claim before print_reviews(reviews) {
    command is not :due(_) or (last store.Store.due returned listed and listed == reviews)
  }

  // A sender is only shown the holds that were made for it, with the UNTIL that it gave.
  claim before print_holds(shown, _) {
    if command is :hand_out(asked, _) {
      last store.Store.hand_out(_, end, _) returned handed
        and end == asked.seconds
        and handed == shown
    }
  }

  claim before print_holds(shown, _) {
    if command is :pick(wanted, asked) {
      last store.Store.pick(_, id, end) returned :handed(held)
        and id == wanted
        and end == asked.seconds
        and shown == [held]
    }
  }

  // A pick exits with 0 exactly if it has printed its line.
  claim if succeeds and command is :pick(_, _) {
    if result == exit_done { print_holds returned _ } else { print_holds never called }
  }

  match command {
    :init(time) => store.create(folder, time.seconds)
    :schedule(id, time) => return apply(folder, :schedule(Reminder { id, due: time.seconds }))
    :cancel(id) => return apply(folder, :cancel(id))
    :ack(id, time) => return apply(folder, :acknowledge(Reminder { id, due: time.seconds }))
    :next(id, time, new) =>
      return apply(folder, :next(Reminder { id, due: time.seconds }, new.seconds))
    :hold(id, time, tries, until) => {
      review = Reminder { id, due: time.seconds }
      return apply(folder, :hold(Hold { review, tries, until: until.seconds }))
    }
    :batch => return run_batch(folder)
    :advance(time, options) => {
      is_caught_up =
        with_store(folder, (edit opened) => opened.advance(time.seconds, options.steps))
      print_lines([if is_caught_up { "caught up" } else { "more to pour" }])
    }
    :due(options) => print_reviews(with_store(folder, (edit opened) => opened.due(options.limit)))
    :hand_out(until, options) => {
      holds = with_store(folder, (edit opened) => opened.hand_out(until.seconds, options.limit))
      print_holds(holds, shows_until: false)
    }
    :pick(id, until) => match with_store(folder, (edit opened) => opened.pick(id, until.seconds)) {
      :handed(held) => print_holds([held], shows_until: false)
      :refused(refusal) => return report_refusal(id, refusal)
    }
    :taken(options) => {
      holds = with_store(folder, (edit opened) => opened.list_taken(options.limit))
      print_holds(holds, shows_until: true)
    }
    :show(id) => {
      due = with_store(folder, (edit opened) => opened.scheduled_time(id))
        else return report_refusal(id, :not_scheduled)
      print_reviews([Reminder { id, due }])
    }
    :status => print_status(with_store(folder, (edit opened) => opened.status()))
    :check => print_census(with_store(folder, (edit opened) => opened.audit()))
  }

  exit_done
}

fn apply(folder: Path, change: Change) -> u8 {
  claim if succeeds {
    last store.Store.apply(_, change) returned refusal
      and (result == exit_done) == (refusal is none)
  }

  refusal = with_store(folder, (edit opened) => opened.apply(change)) else return exit_done
  report_refusal(change.id(), refusal)
}

// Nothing is changed unless every line can be read.
fn run_batch(folder: Path) -> u8 {
  claim before store.Store.apply_all(_, _) { lines.read_batch returned _ }
  claim if succeeds {
    last store.Store.apply_all returned refused and (result == exit_done) == refused.is_empty()
  }

  var given = Batch()
  lines.read_batch(change => given.add(change))
  refusals = with_store(folder, (edit opened) => opened.apply_all(replace(edit given, Batch())))
  for refused in refusals {
    line = refused.position + 1
    io.print_error("wheel: line {line}: reminder {refused.id} {refused.reason.message}")
  }

  if refusals.is_empty() { exit_done } else { exit_refused }
}

fn print_reviews(reviews: [Reminder]) {
  claim if succeeds { Printer.add.calls.size == reviews.size }

  io.with_stdout(write => {
    var printer = Printer()
    for review in reviews { printer.add(review, write) }
    printer.flush(write)
  })
}

fn print_holds(holds: [Hold], shows_until: Bool) {
  claim if succeeds { Printer.add_hold.calls.size == holds.size }

  io.with_stdout(write => {
    var printer = Printer()
    for held in holds { printer.add_hold(held, shows_until, write) }
    printer.flush(write)
  })
}

// This fails if the output is lost. It's one write, so that `| head -1` can't interrupt it.
fn print_lines(report: [Text]) { io.with_stdout(write => write(report.join("\n") + "\n")) }

fn print_status(status: store.Status) {
  var report: List<Text> = [
    "clock: {format_time(status.wheel.clock)}",
    "hand: {format_time(status.wheel.hand)}",
    "reminders: {status.reminders}",
    "entries in the ready queue: {status.ready}",
    "entries being poured: {status.left_to_pour}",
  ]

  for level in Level.all {
    report.push("entries in {level.name} buckets: {status.wheel.entries_at(level)}")
  }

  print_lines(report)
}

fn print_census(census: store.Census) {
  print_lines([
    "reminders: {census.reminders}, each with one live entry",
    "dead entries: {census.dead_entries}",
    "free pages: {census.free_pages}",
  ])
}

fn report_refusal(id: u64, refusal: Refusal) -> u8 {
  io.report(exit_refused, "wheel: reminder {id} {refusal.message}")
}

fn report_store_error(error: StoreError) -> u8 {
  match error {
    :missing =>
      io.report(exit_storage_failed, "wheel: that folder has no store; `init` creates one")
    :exists => io.report(exit_refused, "wheel: that folder already has a store")
    :recovery_name_taken => io.report(
      exit_refused,
      "wheel: that folder has something named `recovery`, and a store needs that name",
    )
    :clock_is_later(clock) =>
      io.report(exit_refused, "wheel: the clock is at {format_time(clock)}, and can't go back")
    :until_has_come(clock) => io.report(
      exit_refused,
      "wheel: UNTIL has to be after the clock, which is at {format_time(clock)}",
    )
  }
}

// Nothing can be joined to a Path that ends in "/.", but one more slash makes it drop the dot.
fn folder_path(named: cli.File) -> Path {
  if named.text().ends_with("/.") { "{named.setting()}/" } else { named.path() }
}

fn main() -> u8 {
  options = cli.read<Options>("wheel") catch e { return cli.report(e) }
  run(folder_path(options.folder), options.command) catch failure {
    match failure {
      BadLine(bad) => io.report(exit_bad_input, "wheel: line {bad.number}: {bad.problem}")
      StoreError(error) => report_store_error(error)
      Damaged(found) =>
        io.report(exit_storage_failed, "wheel: the store is damaged: {found.problem}")
      io.Error(error) => io.report(exit_storage_failed, "wheel: {error}")
    }
  }
}
