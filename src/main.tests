// These tests run the real main on a simulated machine.
import sim
import tasks
import server/scenarios {
  CommandResult, check_all_or_nothing, check_concurrent, read_file, read_file_bytes, run_command,
  start_command, write_file,
}
import ./samples { old_init_journal, old_journal, old_pages, pages_before_holds }

// Runs a command that has to succeed, and returns what it printed.
fn wheel(command: Str, input: Str = "") -> Text {
  outcome = run_command("store {command}", input)
  expect outcome.stderr == "" and outcome.exit_code == 0
  outcome.stdout
}

fn failure(exit_code: Int, message: Str) -> CommandResult {
  CommandResult { exit_code, stderr: "wheel: {message}\n" }
}

const expected_any_line =
  "expected schedule ID TIME, ack ID TIME, cancel ID, hold ID TIME TRY UNTIL or next ID TIME NEW"

// The store has one review that's due, and two that aren't.
fn with_three_reminders(scene: fn()) {
  scenarios.run(main, autostart: false, () => {
    expect wheel("init 2027-01-08T09:00:00Z") == ""
    expect wheel("schedule 1 2027-01-08T08:00:00Z") == ""
    expect wheel("schedule 2 2029-06-01T12:00:00Z") == ""
    expect wheel("schedule 3 2027-01-08T09:10:30Z") == ""
    scene()
  })
}

test "reviews come due in order, and stay until they're acknowledged" with scenarios {
  with_three_reminders(() => {
    expect wheel("advance 2027-01-08T09:10:29Z") == "caught up\n"
    expect wheel("due") == "1 2027-01-08T08:00:00Z\n"
    expect wheel("advance 2040-01-01T00:00:00Z --steps 1") == "more to pour\n"
    expect wheel("due --limit 2") == "1 2027-01-08T08:00:00Z\n3 2027-01-08T09:10:30Z\n"
    expect wheel("ack 3 2027-01-08T09:10:30Z") == ""
    expect wheel("due") == "1 2027-01-08T08:00:00Z\n2 2029-06-01T12:00:00Z\n"

    expect wheel("schedule 1 2041-01-01T01:00:00+01:00") == "" and wheel("cancel 2") == ""
    expect wheel("due") == "" and wheel("show 1") == "1 2041-01-01T00:00:00Z\n"
  })
}

test "each refusal has its message and exit code" with scenarios {
  with_three_reminders(() => {
    expect run_command("store ack 2 2029-06-01T12:00:00Z") == failure(1, "reminder 2 isn't due yet")
    expect run_command("store ack 1 5") == failure(1, "reminder 1 is scheduled for another time")
    expect run_command("store cancel 9") == failure(1, "reminder 9 isn't scheduled")
    expect run_command("store show 9") == failure(1, "reminder 9 isn't scheduled")
    expect run_command("store init 0") == failure(1, "that folder already has a store")
    expect run_command("store advance 5")
      == failure(1, "the clock is at 2027-01-08T09:00:00Z, and can't go back")
    expect run_command("store advance 1799400600000").exit_code == 2
    expect run_command("store schedule -1 5").exit_code == 2
    expect run_command("other due") == failure(3, "that folder has no store; `init` creates one")
  })
}

test "a batch makes its changes in order, and reports those that were refused" with scenarios {
  with_three_reminders(() => {
    lines = "cancel 9\nschedule 7 60\r\nack {wheel("due")}schedule 1 120\nack 2 5\nschedule 7 180\n"
    expect run_command("store batch", lines) == CommandResult {
      exit_code: 1,
      stderr: "wheel: line 1: reminder 9 isn't scheduled\n"
        + "wheel: line 5: reminder 2 is scheduled for another time\n",
    }

    expect wheel("due") == "1 1970-01-01T00:02:00Z\n7 1970-01-01T00:03:00Z\n"
  })
}

test "a batch refuses an early ack, even with a schedule right after it" with scenarios {
  scenarios.run(main, autostart: false, () => {
    // Its minute has come, so the entry is in the ready queue already.
    expect wheel("init 60") == "" and wheel("schedule 1 90") == ""
    expect run_command("store batch", "ack 1 90\nschedule 1 500\n")
      == failure(1, "line 1: reminder 1 isn't due yet")
    expect wheel("advance 500") == "caught up\n" and wheel("due") == "1 1970-01-01T00:08:20Z\n"
  })
}

test "next acknowledges a review and schedules it again, or else does neither" with scenarios {
  with_three_reminders(() => {
    expect run_command("store next 9 5 60") == failure(1, "reminder 9 isn't scheduled")
    expect run_command("store next 1 5 60")
      == failure(1, "reminder 1 is scheduled for another time")
    expect run_command("store batch", "next 3 2027-01-08T09:10:30Z 60\n")
      == failure(1, "line 1: reminder 3 isn't due yet")
    expect run_command("store batch", "cancel 1\nnext 3 60\n")
      == failure(2, "line 2: expected next ID TIME NEW")
    expect wheel("next 1 2027-01-08T08:00:00Z 2027-01-08T08:00:00Z") == ""
    expect wheel("due") == "1 2027-01-08T08:00:00Z\n"

    expect wheel("next 1 2027-01-08T08:00:00Z 2027-01-11T09:00:00Z") == ""
    expect wheel("due") == "" and wheel("show 1") == "1 2027-01-11T09:00:00Z\n"
  })
}

test "take hands out each due review once, until its hold ends" with scenarios {
  with_three_reminders(() => {
    expect wheel("advance 2027-01-09T00:00:00Z --steps 1") == "more to pour\n"
    expect wheel("taken") == "" and wheel("take 2027-01-09T00:05:00Z --limit 0") == ""
    expect wheel("status").contains("entries in the ready queue: 2\nentries being poured: 0\n")
    expect wheel("take 2027-01-09T00:05:00Z --limit 1") == "1 2027-01-08T08:00:00Z 1\n"
    expect wheel("take 2027-01-09T00:06:00Z") == "3 2027-01-08T09:10:30Z 1\n"
    expect wheel("take 2027-01-09T00:06:00Z") == ""
    expect run_command("store take 2027-01-09T00:00:00Z")
      == failure(1, "UNTIL has to be after the clock, which is at 2027-01-09T00:00:00Z")
    expect wheel("due") == "1 2027-01-08T08:00:00Z\n3 2027-01-08T09:10:30Z\n"

    expect wheel("advance 2027-01-09T00:05:00Z") == "caught up\n"
    expect wheel("taken --limit 1") == "1 2027-01-08T08:00:00Z 1 2027-01-09T00:05:00Z\n"
    expect wheel("take 2027-01-09T00:07:00Z") == "1 2027-01-08T08:00:00Z 2\n"
  })
}

test "hold keeps a review longer or gives it back, but only on its latest try" with scenarios {
  with_three_reminders(() => {
    (first, wrong_try) = ("1 2027-01-08T08:00:00Z", failure(1, "reminder 1 isn't on that try"))
    expect run_command("store hold {first} {each(0, 1)} 60") == wrong_try
    expect run_command("store hold 9 5 1 60") == failure(1, "reminder 9 isn't scheduled")
    expect run_command("store hold 1 5 1 60")
      == failure(1, "reminder 1 is scheduled for another time")
    expect run_command("store hold 3 2027-01-08T09:10:30Z 1 60")
      == failure(1, "reminder 3 isn't due yet")
    expect run_command("store batch", "hold {first} -1 60\n")
      == failure(2, "line 1: expected hold ID TIME TRY UNTIL")

    expect wheel("take 2027-01-08T09:05:00Z") == "{first} 1\n"
    expect wheel("hold {first} 1 60") == "" and wheel("taken") == "{first} 1 1970-01-01T00:01:00Z\n"
    expect wheel("take 2027-01-08T09:05:00Z") == "{first} 2\n"
    expect run_command("store hold {first} 1 60") == wrong_try

    expect wheel("advance 2027-01-08T09:06:00Z") == "caught up\n"
    expect wheel("hold {first} 2 2027-01-08T09:07:00Z") == ""
    expect wheel("take 2027-01-08T09:08:00Z") == ""
  })
}

test "two senders share the reviews, and a batch reports how each went" with scenarios {
  scenarios.run(main, autostart: false, () => {
    expect wheel("init 2027-01-08T09:00:00Z") == ""
    schedules = """
      schedule 7 2027-01-08T08:30:00Z
      schedule 3 2027-01-08T08:30:00Z
      schedule 9 2027-01-08T08:00:00Z
      schedule 4 2027-01-08T08:40:00Z
      schedule 5 2027-01-08T08:45:00Z
      schedule 6 2027-01-08T08:50:00Z
      schedule 1 2027-01-08T09:00:00Z
      schedule 2 2027-01-08T09:05:00Z
      schedule 8 2027-01-08T09:05:01Z

      """
    expect wheel("batch", schedules) == ""
    expect wheel("take 2027-01-08T09:05:00Z --limit 6") == """
      9 2027-01-08T08:00:00Z 1
      3 2027-01-08T08:30:00Z 1
      7 2027-01-08T08:30:00Z 1
      4 2027-01-08T08:40:00Z 1
      5 2027-01-08T08:45:00Z 1
      6 2027-01-08T08:50:00Z 1

      """
    expect wheel("take 2027-01-08T09:05:01Z") == "1 2027-01-08T09:00:00Z 1\n"

    outcomes = """
      hold 9 2027-01-08T08:00:00Z 1 2027-01-08T10:00:00Z
      hold 3 2027-01-08T08:30:00Z 2 2027-01-08T10:00:00Z
      next 7 2027-01-08T08:30:00Z 2027-01-11T09:00:00Z
      next 7 2027-01-08T08:30:00Z 2027-01-08T08:00:00Z
      schedule 4 2027-01-08T08:40:00Z
      schedule 5 2027-01-08T12:00:00Z
      schedule 5 2027-01-08T08:45:00Z
      next 6 2027-01-08T08:50:00Z 2027-01-08T08:50:00Z

      """
    expect run_command("store batch", outcomes) == CommandResult {
      exit_code: 1,
      stderr: "wheel: line 2: reminder 3 isn't on that try\n"
        + "wheel: line 4: reminder 7 is scheduled for another time\n",
    }

    expect wheel("advance 2027-01-08T09:05:00Z") == "caught up\n"
    expect wheel("take 2027-01-08T09:10:00Z") == """
      3 2027-01-08T08:30:00Z 2
      4 2027-01-08T08:40:00Z 2
      5 2027-01-08T08:45:00Z 1
      6 2027-01-08T08:50:00Z 1
      2 2027-01-08T09:05:00Z 1

      """
    expect wheel("taken") == """
      9 2027-01-08T08:00:00Z 1 2027-01-08T10:00:00Z
      3 2027-01-08T08:30:00Z 2 2027-01-08T09:10:00Z
      4 2027-01-08T08:40:00Z 2 2027-01-08T09:10:00Z
      5 2027-01-08T08:45:00Z 1 2027-01-08T09:10:00Z
      6 2027-01-08T08:50:00Z 1 2027-01-08T09:10:00Z
      1 2027-01-08T09:00:00Z 1 2027-01-08T09:05:01Z
      2 2027-01-08T09:05:00Z 1 2027-01-08T09:10:00Z

      """
  })
}

test "a take or a pick whose reader has gone has still held its reviews" with scenarios {
  with_three_reminders(() => {
    process = start_command("store {each("take", "pick 1")} 2027-01-08T09:05:00Z")
    process.close_output()
    expect process.wait_for_exit(1m) == 141
    expect wheel("taken") == "1 2027-01-08T08:00:00Z 1 2027-01-08T09:05:00Z\n"
  })
}

test "pick hands out a review wherever it stands, and it keeps its place" with scenarios {
  scenarios.run(main, autostart: false, () => {
    expect wheel("init 2027-01-08T09:00:00Z") == ""
    schedules = """
      schedule 9 2027-01-08T08:00:00Z
      schedule 3 2027-01-08T08:30:00Z
      schedule 7 2027-01-08T08:30:00Z
      schedule 1 2027-01-08T09:00:00Z
      schedule 2 2027-01-08T09:05:01Z

      """
    expect wheel("batch", schedules) == ""
    expect wheel("pick 1 2027-01-08T09:05:00Z") == "1 2027-01-08T09:00:00Z 1\n"
    expect wheel("take 2027-01-08T09:10:00Z --limit 2")
      == "9 2027-01-08T08:00:00Z 1\n3 2027-01-08T08:30:00Z 1\n"
    expect wheel("advance 2027-01-08T09:05:00Z") == "caught up\n"
    expect wheel("pick 1 2027-01-08T09:20:00Z") == "1 2027-01-08T09:00:00Z 2\n"
    expect run_command("store pick 2 2027-01-08T09:20:00Z")
      == failure(1, "reminder 2 isn't due yet")
    expect wheel("taken") == """
      9 2027-01-08T08:00:00Z 1 2027-01-08T09:10:00Z
      3 2027-01-08T08:30:00Z 1 2027-01-08T09:10:00Z
      1 2027-01-08T09:00:00Z 2 2027-01-08T09:20:00Z

      """
  })
}

test "a pick that's refused or malformed holds nothing" with scenarios {
  with_three_reminders(() => {
    expect wheel("advance 2027-01-09T00:00:00Z --steps 1") == "more to pour\n"
    expect run_command("store pick {each(1, 2, 9)} 2027-01-09T00:00:00Z")
      == failure(1, "UNTIL has to be after the clock, which is at 2027-01-09T00:00:00Z")
    expect wheel("status").contains("entries being poured: 1\n")
    expect run_command("store pick 9 1900000000") == failure(1, "reminder 9 isn't scheduled")
    expect wheel("status").contains("entries being poured: 0\n")
    expect run_command("store pick 2 1900000000") == failure(1, "reminder 2 isn't due yet")

    for operands in ["1", "-1 1900000000", "18446744073709551616 1900000000", "1 soon"] {
      expect run_command("store pick {operands}").exit_code == 2
    }

    expect run_command("store batch", "pick 1 1900000000\n")
      == failure(2, "line 1: {expected_any_line}")
    expect wheel("taken") == ""
  })
}

test "nobody is handed a held review, whether it was taken or picked" with scenarios {
  with_three_reminders(() => {
    first = "1 2027-01-08T08:00:00Z"
    expect wheel("{each("take", "pick 1")} 2027-01-08T09:05:00Z") == "{first} 1\n"
    expect wheel("advance 2027-01-08T09:04:59Z") == "caught up\n"
    expect run_command("store pick 1 1900000000") == failure(1, "reminder 1 is held")
    expect wheel("take 1900000000") == "" and wheel("taken") == "{first} 1 2027-01-08T09:05:00Z\n"

    expect wheel("hold {first} 1 0") == ""
    expect wheel("{each("take", "pick 1")} 1900000000") == "{first} 2\n"
    expect wheel("next {first} 2027-01-08T08:00:00Z") == ""
    expect wheel("pick 1 1900000000") == "{first} 1\n"
  })
}

test "a batch that's empty, malformed or cut short changes nothing" with scenarios {
  with_three_reminders(() => {
    expect wheel("batch", "") == ""
    expect run_command("store batch", "cancel 1\nschedule 5 soon\n")
      == failure(2, "line 2: {expected_any_line}")
    expect run_command("store batch", "cancel 9\nnxt 1 2 3\n")
      == failure(2, "line 2: {expected_any_line}")
    expect run_command("store batch", "cancel 1\nschedule 5 17994")
      == failure(2, "line 2: expected a newline at the end")
    expect wheel("due") == "1 2027-01-08T08:00:00Z\n"
  })
}

test "due finishes a pour that took no steps, and a refused ack leaves a hold" with scenarios {
  scenarios.run(main, autostart: false, () => {
    expect wheel("init 1799398800") == ""
    lines = """
      schedule 18446744073709551615 2027-01-08T09:30:00+01:00
      schedule 4 1799399400\r
      schedule 2 2027-01-08T09:10:00Z
      schedule 6 9999-12-31T23:59:59Z
      cancel 5

      """
    expect run_command("store batch", lines) == failure(1, "line 5: reminder 5 isn't scheduled")
    expect wheel("advance 2027-01-08T09:10:00Z --steps 0") == "more to pour\n"
    expect wheel("due --limit 2")
      == "18446744073709551615 2027-01-08T08:30:00Z\n2 2027-01-08T09:10:00Z\n"

    expect wheel("pick 4 2027-01-08T09:15:00Z") == "4 2027-01-08T09:10:00Z 1\n"
    expect run_command("store ack 4 2027-01-08T09:09:59Z")
      == failure(1, "reminder 4 is scheduled for another time")
    expect run_command("store pick 4 2027-01-08T09:20:00Z") == failure(1, "reminder 4 is held")
    expect wheel("status") == """
      clock: 2027-01-08T09:10:00Z
      hand: 2027-01-08T09:10:00Z
      reminders: 4
      entries in the ready queue: 3
      entries being poured: 0
      entries in minute buckets: 0
      entries in hour buckets: 0
      entries in day buckets: 0
      entries in month buckets: 0
      entries in year buckets: 0
      entries in century buckets: 1

      """
  })
}

test "status shows a pour that's under way" with scenarios {
  with_three_reminders(() => {
    expect wheel("advance 2027-01-09T00:00:00Z --steps 1") == "more to pour\n"
    expect wheel("status") == """
      clock: 2027-01-09T00:00:00Z
      hand: 2027-01-08T09:10:00Z
      reminders: 3
      entries in the ready queue: 1
      entries being poured: 1
      entries in minute buckets: 0
      entries in hour buckets: 0
      entries in day buckets: 0
      entries in month buckets: 0
      entries in year buckets: 1
      entries in century buckets: 0

      """
  })
}

test "check counts entries, and reports damage" with scenarios {
  with_three_reminders(() => {
    expect wheel("schedule 4 2029-06-01T12:00:00Z") == ""
    expect wheel("schedule 2 2029-06-02T12:00:00Z") == ""
    expect wheel("check")
      == "reminders: 4, each with one live entry\ndead entries: 1\nfree pages: 3\n"

    var saved = read_file_bytes("store/pages") else panic("the store has its file")
    saved[16 * 4096 + 20] ^= 1
    write_file("store/pages", saved)
    expect run_command("store check") == failure(3, "the store is damaged: page 16 is unreadable")
  })
}

test "check reports a file that has been cut short, even in its unused part" with scenarios {
  with_three_reminders(() => {
    expect wheel("batch", "cancel 1\ncancel 2\ncancel 3\n") == ""
    saved = read_file_bytes("store/pages") else panic("the store has its file")
    write_file("store/pages", saved[..saved.size - 1])
    for command in ["schedule 4 60", "check"] {
      expect run_command("store {command}")
        == failure(3, "the store is damaged: the file has been cut short")
    }
  })
}

test "a damaged file never gives a wrong list" with scenarios {
  with_three_reminders(() => {
    _ = wheel("advance 2030-01-01T00:00:00Z --steps 0")
    var saved = read_file_bytes("store/pages") else panic("the store has its file")

    // These pages have the latest commit, the ready queue, and the two inboxes.
    position = each(8, 17, 20, 21) * 4096 + each(1, 4, 8, 22)
    if each(true, false) { saved[position] ^= 1 } else { saved.truncate(position) }
    write_file("store/pages", saved)

    outcome = run_command("store due")
    expect outcome.exit_code == 3 and outcome.stdout == ""
    expect outcome.stderr.starts_with("wheel: the store is damaged")
  })
}

test "a reader that goes away ends the tool with 141" with scenarios {
  with_three_reminders(() => {
    process = start_command("store due")
    process.close_output()
    expect process.wait_for_exit(1m) == 141
  })
}

table Action | command: Str  | input: Str = "" {
  advance    | "store advance 2030-01-01T00:00:00Z"
  start_pour | "store advance 2031-01-01T00:00:00Z --steps 3"
  reschedule | "store schedule 2 2027-01-08T07:00:00Z"
  ack        | "store ack 1 2027-01-08T08:00:00Z"
  next       | "store next 1 2027-01-08T08:00:00Z 1900000000"
  batch      | "store batch" | "schedule 1 1900000000\nschedule 4 60\n"
  review     | "store batch" | "ack 1 2027-01-08T08:00:00Z\nschedule 1 1900000000\ncancel 2\n"
  list       | "store due"
}

const state_readers: List<Text> = ["store due", "store show 1", "store show 2", "store check"]

test "a command happens completely or not at all, whatever fails" with scenarios {
  set_time_limit(120s)
  action = each(Action.advance, :reschedule, :ack, :next, :batch, :review)
  with_three_reminders(() => check_all_or_nothing(action.command, action.input, state_readers))
}

test "an interrupted init can be run again" with scenarios {
  scenarios.run(main, autostart: false, () => {
    check_all_or_nothing("store init 60", reads: ["store status"])
  })
}

test "two commands at once act as if one ran after the other" (first: Action, second: Action)
    with scenarios {
  with_three_reminders(
    () => check_concurrent(
      first.command,
      second.command,
      state_readers,
      first_input: first.input,
      second_input: second.input,
    )
  )
}

test "of several workers who acknowledge one review, exactly one succeeds" with scenarios {
  with_three_reminders(() => {
    exit_codes =
      simulate(only: [], () => tasks.map_index(3, _ => run_command(Action.ack.command).exit_code))
    expect exit_codes.sorted() == [0, 1, 1] and wheel("due") == ""
  })
}

// Reviews 1 and 3 have been taken, and the second's hold has ended. Review 2 is due, but hasn't
// been poured.
fn with_two_taken(scene: fn()) {
  with_three_reminders(() => {
    expect wheel("take 2000000000") != "" and wheel("advance 1800000000") == "caught up\n"
    expect wheel("take 1900000000") != ""
      and wheel("advance 1900000000 --steps 1") == "more to pour\n"
    scene()
  })
}

table SenderAction | command: Str  | input: Str = "" {
  hand_out         | "store take 1900000300"
  pick_new         | "store pick 2 1900000400"
  pick_again       | "store pick 3 1900000500"
  give_back        | "store hold 1 2027-01-08T08:00:00Z 1 0"
  next             | "store next 1 2027-01-08T08:00:00Z 1950000000"
  batch            | "store batch" | "hold 3 1799399430 1 1900000001\nnext 1 1799395200 1799395200\n"
}

const hold_readers: List<Text> = ["store taken", "store due", "store show 1", "store check"]

test "a hold or a next happens completely or not at all, whatever fails" with scenarios {
  action = each(SenderAction.give_back, :next)
  with_two_taken(() => check_all_or_nothing(action.command, action.input, hold_readers))
}

test "a take happens completely or not at all, whatever fails" with scenarios {
  with_two_taken(() => {
    expect wheel("advance 1900000000") == "caught up\n"
    check_all_or_nothing(SenderAction.hand_out.command, reads: hold_readers)
  })
}

test "a pick happens completely or not at all, whatever fails" with scenarios {
  action = each(SenderAction.pick_new, :pick_again)
  with_two_taken(() => {
    expect wheel("advance 1900000000") == "caught up\n"
    check_all_or_nothing(action.command, reads: hold_readers)
  })
}

// These write a page and free it in the same commit. After a failed sync, recovery doesn't write
// that page again, and this check would call it damage that a power cut could lose its bytes. So
// the two faults are tried apart here, and together in store.tests.
test "a take or a pick that pours first, or a batch of holds and nexts, is all or nothing"
    with scenarios {
  action = each(SenderAction.hand_out, :pick_new, :batch)
  left_out = each(sim.FaultKind.power_loss, :error)
  with_two_taken(() => {
    // Otherwise the reader `due` might pour before the batch or after, and free other pages.
    if action is :batch { expect wheel("advance 1900000000") == "caught up\n" }
    check_all_or_nothing(action.command, action.input, hold_readers, except: [left_out])
  })
}

test "two senders at once act as if one ran after the other" with scenarios {
  (first, second) = (each(SenderAction.all), each(SenderAction.all))
  with_two_taken(
    () => check_concurrent(
      first.command,
      second.command,
      hold_readers,
      first_input: first.input,
      second_input: second.input,
    )
  )
}

test "senders who take at the same time are each handed different reviews" with scenarios {
  with_two_taken(() => {
    lists = simulate(only: [], () => tasks.map_index(3, _ => wheel("take 1900000300 --limit 1")))
    expect lists.sorted() == ["", "2 2029-06-01T12:00:00Z 1\n", "3 2027-01-08T09:10:30Z 2\n"]
  })
}

test "of two picks and a take at the same time, only one is handed the review" with scenarios {
  with_two_taken(() => {
    commands = [SenderAction.pick_again, :hand_out, :pick_again]
    lists =
      simulate(only: [], () => tasks.map_index(3, i => run_command(commands[i].command).stdout))
    expect lists.join("").lines().sorted()
      == ["2 2029-06-01T12:00:00Z 1", "3 2027-01-08T09:10:30Z 2"]
  })
}

test "a store from before there were holds opens, with nothing taken" with scenarios {
  scenarios.run(main, autostart: false, () => {
    write_file("store/pages", pages_before_holds)
    expect wheel("taken") == "" and wheel("due").lines().size == 334
    expect wheel("advance 1200") == "caught up\n"
    expect wheel("take 2000")
      == List.filled_by(400, id => "{id} {format_time(3 * id)} 1\n").join("")
    expect wheel("check").starts_with("reminders: 400, each with one live entry\n")
  })
}

test "a review can be picked in a store from before there were holds" with scenarios {
  scenarios.run(main, autostart: false, () => {
    write_file("store/pages", pages_before_holds)
    expect wheel("pick 300 2000") == "300 1970-01-01T00:15:00Z 1\n"
    expect wheel("check").starts_with("reminders: 400, each with one live entry\n")
  })
}

fn with_old_store(scene: fn()) {
  scenarios.run(main, autostart: false, () => {
    write_file("store/pages", old_pages)
    write_file("store/journal", old_journal)
    scene()
  })
}

fn old_due_list(clock: Time) -> Text {
  var times =
    Map.of(List.filled_by(200, id => id), id => (id, [30, 7200, 7300, 40_000_000][id % 4]))
  _ = times.swap_remove(3)
  times[7] = 7250
  times[200] = 100
  due = times.map((id, time) => (time, id)).filter(((time, _)) => time <= clock).sorted()
  due.map(((time, id)) => "{id} {format_time(time)}\n").join("")
}

test "a store of the first format opens, with its clock and all its reminders" with scenarios {
  with_old_store(() => {
    expect run_command("store init 0") == failure(1, "that folder already has a store")
    expect wheel("status").starts_with("clock: 1970-01-01T02:13:20Z\nhand: 1970-01-01T02:00:00Z\n")
    expect wheel("due") == old_due_list(8000)
    expect wheel("check").starts_with("reminders: 200, each with one live entry\n")
    expect wheel("advance 40000000") == "caught up\n" and wheel("due") == old_due_list(40_000_000)
  })
}

test "converting a store of the first format loses nothing, whatever fails" with scenarios {
  with_old_store(() => check_all_or_nothing("store schedule 1 5", reads: ["store due"]))
}

table OldDamage | problem: Str {
  journal       | "the journal is unreadable"
  size          | "the journal is for a longer file"
  directory     | "page 4 is unreadable"
}

test "damage to a store of the first format is reported, every time" with scenarios {
  with_old_store(() => {
    kind = each(OldDamage.all)
    match kind {
      :journal => write_file("store/journal", "nonsense")
      :size => write_file("store/pages", old_pages[..20_000])
      :directory =>
        write_file("store/pages", concat([old_pages[..16_400], "?", old_pages[16_401..]]))
    }

    for command in ["due", "init 0", "due"] {
      expect run_command("store {command}") == failure(3, "the store is damaged: {kind.problem}")
    }
  })
}

test "an emptied store is damaged, until its file is removed" with scenarios {
  with_three_reminders(() => {
    write_file("store/pages", "")
    for command in ["due", "init 2027-01-08T09:00:00Z"] {
      expect run_command("store {command}")
        == failure(3, "the store is damaged: the header is unreadable")
    }

    expect read_file("store/pages") == ""
    scenarios.remove_file("store/pages")
    expect wheel("init 0") == "" and wheel("due") == ""
  })
}

const every_command: List<Text> = [
  "init 0",
  "schedule 1 5",
  "cancel 1",
  "advance 1900000000",
  "due",
  "take 1900000000",
  "pick 1 1900000000",
  "taken",
  "hold 1 1799395200 1 0",
  "ack 1 1799395200",
  "next 1 1799395200 5",
  "batch",
  "show 1",
  "status",
  "check",
]

test "every command answers an emptied store as it does one with a byte left" with scenarios {
  scenarios.run(main, autostart: false, () => {
    write_file("emptied/pages", "")
    write_file("cut/pages", pages_before_holds[..1])
    for command in every_command {
      outcome = run_command("emptied {command}")
      expect outcome.exit_code == 3 and outcome == run_command("cut {command}")
      expect read_file("emptied/pages") == ""
    }
  })
}

test "an empty file isn't damage if the first release left a commit to finish" with scenarios {
  scenarios.run(main, autostart: false, () => {
    write_file("store/pages", "")
    write_file("store/journal", old_init_journal)
    if each(true, false) {
      expect run_command("store init 0") == failure(1, "that folder already has a store")
    }

    expect wheel("status").starts_with("clock: 1970-01-01T00:01:00Z\n")
  })
}

test "init refuses a folder that has a `recovery`, and leaves a `pages.new` alone" with scenarios {
  scenarios.run(main, autostart: false, () => {
    write_file("d/recovery", "mine\n")
    expect run_command("d init 2027-01-08T09:00:00Z")
      == failure(1, "that folder has something named `recovery`, and a store needs that name")
    expect read_file("d/recovery") == "mine\n" and read_file("d/pages") is none

    write_file("store/pages.new", "mine\n")
    expect wheel("init 2027-01-08T09:00:00Z") == "" and read_file("store/pages.new") == "mine\n"
  })
}

test "a folder's name can end in /." with scenarios {
  scenarios.run(main, autostart: false, () => {
    write_file("store/pages.new", "mine\n")
    expect run_command("store/. init 2027-01-08T08:00:00Z") == CommandResult {}
    schedules = """
      schedule 9 2027-01-08T09:00:00Z
      schedule 5 2027-01-08T09:00:01Z
      schedule 3 2027-01-08T09:00:00Z
      schedule 7 2027-01-08T08:59:59Z

      """
    expect wheel("batch", schedules) == ""
    expect run_command("store/. advance 2027-01-08T09:00:00Z")
      == CommandResult { stdout: "caught up\n" }
    expect run_command("store/. due") == CommandResult {
      stdout: "7 2027-01-08T08:59:59Z\n3 2027-01-08T09:00:00Z\n9 2027-01-08T09:00:00Z\n",
    }
  })
}

test "every command acts alike however its folder is spelled, whether or not it's there"
    with scenarios {
  (plain, spelled) = each(
    ("a", "b/."),
    ("a", "./b/./."),
    ("a", "b//."),
    ("a", "b/"),
    ("a/deeper", "b/./deeper/."),
    ("a", "./."),
    ("a", "../here/."),
  )

  scenarios.run(main, autostart: false, () => {
    for command in every_command[1..] + every_command + every_command {
      expect run_command("{spelled} {command}") == run_command("{plain} {command}")
    }
  })
}

test "the message for an unknown line names just the commands that a batch allows" with scenarios {
  with_three_reminders(() => {
    named = run_command("store batch", "what\n").stderr
    for command in every_command {
      is_allowed = run_command("store batch", "{command}\n").exit_code != 2
      expect named.contains(" {command.cut(' ').0} ") == is_allowed
    }
  })
}
