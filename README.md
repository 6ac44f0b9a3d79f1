# Review Dates on Wheels

`wheel` is a command that remembers when each learner's next vocabulary review is due. A language
school gives it millions of reminders, from minutes to years ahead, and tells it what time it is. It
then lists the reviews that are due, oldest first, or shares them out among the programs that send
them. It keeps everything in one folder, called a store, and catches up quickly after a long outage.

## Getting started

You need these words:

- A **reminder** is an ID and a time. Its review is **due** from when the store's **clock** reaches
  that time until you acknowledge, move or cancel it. Only `advance` moves the clock.
- Reminders wait in buckets, such as one for a whole day or year. The **hand** follows the clock
  from bucket to bucket. When it reaches one, a **pour** moves that bucket's reminders to finer
  buckets, or to the queue that due reviews are listed from.
- A sender **takes** due reviews, and gets a **hold** on each. Nobody is handed a held review until
  the clock reaches the end of its hold. If it's still due then, it can be taken again.

This example builds the program, schedules two reminders, and moves the clock past the first. It
takes that review with a hold until 09:20, and then gives it its next time, as a sender would.

    $ stet build -o tmp/wheel
    $ tmp/wheel tmp/reviews init 2027-01-08T09:00:00Z
    $ tmp/wheel tmp/reviews schedule 17 2027-01-08T09:10:00Z
    $ tmp/wheel tmp/reviews schedule 42 2029-06-01T12:00:00Z
    $ tmp/wheel tmp/reviews advance 2027-01-08T09:15:00Z
    caught up
    $ tmp/wheel tmp/reviews take 2027-01-08T09:20:00Z --limit 1000
    17 2027-01-08T09:10:00Z 1
    $ tmp/wheel tmp/reviews next 17 2027-01-08T09:10:00Z 2027-01-11T09:00:00Z
    $ tmp/wheel tmp/reviews show 17
    17 2027-01-11T09:00:00Z

## What you can rely on

- No review is delivered early, and a due review stays due until it's acknowledged or changed.
- No reminder is lost or doubled, even if it's moved during a pour or a command is killed.
- One large jump of the clock gives the same due list as many small ones.
- Nobody is handed a review that's held, even if several senders run at once.
- What a command reported as done survives a kill or a power cut.

All of these are tested from end to end, but none is proved from end to end. The proofs cover what
the engine decides in memory, such as that a due list has nothing early and that a pour loses
nothing, and the order in which it writes and syncs. That the file gives back what was saved, even
after a crash, is only tested. [NOTES.md](NOTES.md) has all the rules. The [limits](#limits) and
[the details of the proofs](#whats-proved) are below.

## Commands

A command has the form `wheel FOLDER COMMAND`. An ID is any unsigned 64-bit number, and a reminder
holds no text. A TIME, an UNTIL or a NEW is a whole second from 1970 to 9999, in RFC 3339 or as
seconds since 1970. A TRY counts how often `take` and `pick` have handed the review out.

| Command | What it does |
|-|-|
| `init TIME` | Creates a store, with its clock at TIME |
| `schedule ID TIME` | Adds a reminder, or moves it |
| `cancel ID` | Removes a reminder, due or not |
| `advance TIME [--steps N]` | Moves the clock forward and pours. It prints `caught up`, or `more to pour` if N steps weren't enough |
| `due [--limit N]` | Finishes any pour, and lists the due reviews, oldest first, as `ID TIME`. They stay due |
| `take UNTIL [--limit N]` | Finishes any pour, and hands out the due reviews that aren't held, oldest first, as `ID TIME TRY`. Each is then held until UNTIL |
| `pick ID UNTIL` | Finishes any pour, and hands out that one review just as `take` would, wherever it stands. It's refused if the review isn't due, or is still held |
| `taken [--limit N]` | Lists the due reviews that have been taken, as `ID TIME TRY UNTIL`, even if their holds have run out |
| `hold ID TIME TRY UNTIL` | Changes a review's UNTIL, if TRY is its latest. An UNTIL that has come gives it back |
| `ack ID TIME` | Acknowledges a due review, which removes it, unless it has been moved since |
| `next ID TIME NEW` | Acknowledges a review and schedules it for NEW, as one change |
| `batch` | Runs the `schedule`, `cancel`, `hold`, `ack` and `next` lines on standard input |
| `show ID` | Prints a reminder's time |
| `status` | Prints the clock, the hand, and how much each size of bucket holds |
| `check` | Reads the whole store, and reports any damage |

The exit code is 1 for a refusal, 2 for a malformed command or batch, and 3 if the store is missing
or damaged, or the disk failed. Commands on one store take turns.

## The store's folder

The program uses these names in the folder, which may have other files too. A **commit** is a set of
changes that are saved together.

| Name | What it is |
|-|-|
| `pages` | The store |
| `recovery` | An interrupted commit, while that's being finished. If there's no store but anything has this name, `init` refuses |
| `journal` | An interrupted commit of [the first release](#earlier-releases) |
| `.wheel-scratch~` | The scratch file: a new `pages` or `recovery`, while it's being written. Anything else with this name may be removed |

An empty `pages`, as a failed restore might leave, is a damaged store, even to `init`. To start
again with no reminders, remove it, along with any `recovery` or `journal` that the program left.

## Limits

- The clock can't go back, so one that was advanced too far by mistake stays there.
- A review's count starts again if it's acknowledged or moved, and then comes back to the same time.
  An earlier sender's TRY can then pass for the new one's, so its `hold` can change the new hold.
- Commands take turns in no order, so beside many busy senders a `pick` can wait for seconds.
- Pouring twice as many reminders in one minute writes at most 2.5 times the bytes, but a minute of
  up to 8,192 reminders needn't meet that bound: 8,000 write 0.12 MB, and 16,000 write 0.45 MB.
- The rules needn't outlast a power cut and a failing disk together. A power cut can lose the note
  that the last commit was finished. If the disk then spoils a sector of that commit before any
  command has run, the commit looks interrupted and is silently undone.
- Only `check` must notice a write that the disk lost after syncing it. A page that has gone back to
  older bytes still has a good checksum, so another command can give a wrong list, or hand out a
  held review, without a report.
- `check` compares sums of 64-bit hashes with a random seed, so there's a tiny chance that one run
  misses a fault.

## How it works

The engine (src/store.stet) is a hierarchical timing wheel in a file of 4 KB pages. Each reminder
has one **live entry**, which moves from bucket to bucket.

- **Buckets** (src/buckets.stet) cover minutes, hours, days, months, years and centuries. Each is a
  chain of pages (src/chains.stet). The hand skips the empty ones (src/wheel.stet).
- **A pour** (src/pouring.stet) moves 170 entries at a step, and commits after about every 8 MB.
- **The ready queue** is a B+ tree (src/tree.stet) in order of time. An entry joins it when its
  minute comes. A taken review moves to a second tree, with its hold and its count
  (src/taking.stet). `due` merges the two (src/listing.stet).
- **A crowd** (src/crowd.stet) forms when a minute has more than 8,192 entries. The rest wait in up
  to 100 sorted runs, so a step may take a hundredth of the bucket. The runs are then merged into
  the queue, and each entry is written twice, however often the pour pauses.
- **The directory** (src/directory.stet) gives each reminder's time.
- **A change** (src/applying.stet) never searches a chain. It leaves the old entry there, dead, for
  a pour to drop. A bucket that's mostly dead is swept, which means that it's poured early.
- **The journal** (src/journal.stet) records each commit. New pages only go in free space
  (src/pager.stet). Only recovery (src/recovery.stet) writes over a commit that's in use, and it
  first saves that commit in the file `recovery` (src/folder_files.stet).

## Speed

`slow/load.py tmp/wheel` times a school with five million reminders, spread over three years. These
are one machine's results. The program uses one core, and a small command takes about a millisecond.

| Job | Time | Memory |
|-|-:|-:|
| Load them all in a batch | 0.4 s | 69 MB |
| `advance`, `due` and `batch` each minute for a day | 4.3 s | 5 MB |
| Reschedule 100,000 in a batch | 0.05 s | 6 MB |
| Catch up after 30 days | 0.2 s | 11 MB |
| List, acknowledge and reschedule 10,000, 20 times | 0.1 s | 3 MB |
| Do that for the other 2.4 million at once | 0.5 s | 70 MB |
| Check the store, which was 221 MB | 0.2 s | 2 MB |

Among three million held reviews, taking 1,000 takes 3 to 12 ms, and picking one takes about 3 ms.
Taking all three million at once takes 0.5 s and 190 MB.

Pouring six million reminders that share a minute takes 0.8 s and writes 0.17 GB. With `--steps 100`
it takes 2 s and 0.25 GB, and with `--steps 10`, 12 s and 0.31 GB. None of those commands in steps
writes more than 2 MB.

## What's proved

Four things are only tested, and every proof below stops short of them:

- **The file.** The proofs follow entries as far as the pages that they're put in and taken from.
  They don't follow the links between pages, or show that the next command finds what was saved.
- **Lookups.** The proofs take a reminder's time, its hold and the list of taken reviews as they
  were found. They don't show that the search was right.
- **The command.** The proofs don't cover reading a command, passing on its operands or printing its
  answer, except where an item says so.
- **Whole batches.** The proofs cover what a batch decides about each reminder. They don't cover
  packing and grouping the lines, carrying out what was decided, or reporting every refusal.

The numbers are those of the rules in NOTES.md.

1. **Nothing is early.** The due list never has a time later than the clock.
2. **A review stays due.** `due` and `take` finish any pour, and give the oldest reviews that were
   found, up to the limit. Listing, taking and changing holds never lose a live entry. That no due
   review is passed over assumes that both trees are in order and that the queue's recorded size is
   right, which is only tested.
3. **A reminder has one live entry.** Pours, sweeps and commits never lose, double or change a live
   entry, at the end or at any commit that a kill could leave. For each reminder, a batch decides
   on the time that its lines would leave one by one, and on one entry for that time. That a
   crowd's merge finds each of its entries once is only tested.
4. **One jump is like many.** Unless `--steps` stops it, a jump of any length ends with the hand at
   the clock and the same live entries. An entry's bucket opens no later than it's due, and the hand
   never skips a bucket that's counted as having entries. That those counts stay right, and that one
   jump and many really bring the same entries to the queue, is only tested.
5. **The oldest comes first.** Each group of entries is sorted, with none lost, before it joins the
   queue. That the queue stays in order isn't proved, but each due list's order is checked on every
   call, and a wrong one is reported as damage.
6. **A late acknowledgement is harmless.** An `ack` is allowed exactly when it names the reminder's
   time, and that time has come. `next` and `hold` are refused whenever it would be, for the same
   reason. A batch assumes that no dead entry is ever ready or taken, which is only tested.
7. **What's done is kept.** A command only succeeds, or prints a list, after its commit, which syncs
   its pages and its record if anything changed. Recovery takes the latest commit that's whole,
   never goes back past one that's noted as done, and saves `recovery` before it overwrites
   anything. That this order survives a crash, that checksums tell a whole commit from a torn one,
   and that nothing overwrites the latest commit's pages, are only tested.
8. **Nobody is handed a held review.** `take` and `pick` only hand out a review that's due, and that
   was found untaken or with a hold that had ended. Its TRY is one higher than before. They print
   just the holds that they passed on to be saved. That a hold is then really saved, and that `hold`
   needs the latest TRY and changes the UNTIL, are only tested.
9. **A change is all or nothing.** No commit comes partway through a batch's lines, or through
   saving the holds of a `take` or a `pick`. What an interruption really leaves is only tested.
10. **A pick leaves the others alone.** It changes no reminder's time, loses no live entry, and
    passes on just its own hold to be saved. That saving it keeps the others' places, holds and
    counts is only tested.
11. **Other people's files are safe.** A file is only removed if it has the scratch file's name, if
    that command put it there, or if it was read and had the program's checksum. That no other file
    is written over, or replaced by a rename, is only tested.
12. **An emptied store isn't replaced.** `init` only creates a store where it has found nothing
    named `pages` or `recovery`. That every command reports an empty `pages` is only tested.

## What's tested

`stet prove --thorough` checks the proofs, and `stet test --thorough --scripts` runs the tests.

- Random histories, every pairing of a set of changes, and paused pours are compared with a plain
  map (src/model.tests). The quick code for reading and printing is compared with plain versions.
- Simulated kills, disk errors and power cuts interrupt pours, batches, `take`, `pick` and recovery
  (src/mishaps.tests). Commands that overlap have to act as if they ran in turn (src/main.tests).
- Garbage in any one sector has to give the right list or a report of damage (src/audit.tests). A
  store with a spoiled page has to fail `check`, or else go on working.
- What a pour writes has to be in proportion to its size (src/costs.tests).
- The scripts in test/ run the built program with millions of reminders. They kill it as it writes,
  run four senders at once, and measure the pours of crowded minutes.

As it runs, the program also checks each page's checksum, that each page of holds is the latest and
has no review that's early, and that a crowd's merge gives as many entries as were set aside.

## Earlier releases

A store that an earlier release wrote still opens. That's tested on samples (src/samples.tests).

- **The first release** had another format. The first command that opens such a store converts it
  (src/first_format.stet), and that release can't read it afterwards. Converting five million
  reminders takes 0.4 s. Every command fails if the old directory is damaged, or until there's room
  for a second copy. That release's `journal` is only read if `pages` has no commit of today's
  format, and is only removed once it's finished. Its interrupted `init` could leave `pages` empty.
- **A later store from before `take`** opens with nothing taken. Once today's program has opened it,
  the release that wrote it calls the good store "damaged". Don't restore a backup because of that.
- **The releases since `take`** can read today's stores. Those from before there were crowds may say
  "damaged" while a pour is unfinished. Today's `due` finishes it.
- A `pages.new` that an earlier release left is never removed.
