# Review Dates on Wheels

A hierarchical timing wheel on disk, and `wheel`, the command that drives it. It keeps millions of
review reminders, from minutes to years ahead, and lists those that are due in order.

## Using it

Build it with `stet build -o tmp/wheel`, and put that file on your PATH.

    $ wheel reviews init 2027-01-08T09:00:00Z
    $ wheel reviews schedule 17 2027-01-08T09:10:00Z
    $ wheel reviews schedule 42 2029-06-01T12:00:00Z
    $ wheel reviews advance 2027-01-09T00:00:00Z
    caught up
    $ wheel reviews due
    17 2027-01-08T09:10:00Z
    $ wheel reviews due --limit 1000 | sed 's/^/ack /' | wheel reviews batch
    $ wheel reviews due

`reviews` is the store's folder. An ID is any unsigned 64-bit number. A TIME is a whole second from
1970 to 9999, in RFC 3339 or as seconds since 1970. The machine's own clock is never used.

| Command | What it does |
|-|-|
| `init TIME` | Creates a store, with its clock at TIME |
| `schedule ID TIME` | Adds a reminder, or moves it |
| `cancel ID` | Removes a reminder, due or not |
| `advance TIME [--steps N]` | Moves the clock forward and pours. It prints `caught up`, or `more to pour` if N steps weren't enough |
| `due [--limit N]` | Finishes any pour, and lists the due reviews, oldest first. They stay due |
| `take UNTIL [--limit N]` | Finishes any pour, and hands out the due reviews that aren't held, oldest first, as `ID TIME TRY`. Each is then held until UNTIL |
| `pick ID UNTIL` | Finishes any pour, and hands out that one review as `take` would, wherever it stands. It's refused if the review isn't due, or is still held |
| `taken [--limit N]` | Lists the due reviews that have been taken, as `ID TIME TRY UNTIL`, even if their holds have run out |
| `hold ID TIME TRY UNTIL` | Changes a review's UNTIL, if TRY is its latest. An UNTIL that has come gives it back |
| `ack ID TIME` | Removes a review that `due` listed, unless it has been moved since |
| `next ID TIME NEW` | Acknowledges a review and schedules it for NEW, as one change |
| `batch` | Runs the `schedule`, `cancel`, `hold`, `ack` and `next` lines on standard input |
| `show ID` | Prints a reminder's time |
| `status` | Prints the clock, and how many entries each level has |
| `check` | Reads the whole store, and reports any damage |

The exit code is 1 for a refusal, 2 for a malformed command or batch, and 3 if the store is missing
or damaged, or the disk failed. Commands on one store take turns.

An empty `pages` is a damaged store, even to `init`. It may have been emptied by a failed restore,
or left by the first release's interrupted `init`. To start again, with no reminders, remove it,
along with any `recovery` or `journal` that the program left.

The folder may have other files too. The program uses these names in it:

| Name | What it is |
|-|-|
| `pages` | The store |
| `recovery` | A copy of an interrupted commit, while that's being finished. If there's no store but anything has this name, `init` refuses |
| `journal` | The first release's interrupted commit. It's only read if `pages` has no commit of today's format, and only removed once it's finished |
| `.wheel-scratch~` | A new `pages` or `recovery`, while it's being written. Anything else with this name may be removed |

Several senders can share the due reviews. Each takes some, sends them, and gives each its next
time. One that isn't sent is handed out again once the clock reaches its UNTIL, with a higher TRY.

    $ wheel reviews advance 2029-06-01T12:00:00Z
    caught up
    $ wheel reviews take 2029-06-01T12:05:00Z --limit 1000
    42 2029-06-01T12:00:00Z 1
    $ wheel reviews next 42 2029-06-01T12:00:00Z 2029-09-01T12:00:00Z

A count starts again if a review is acknowledged or moved, and then comes back to the same time. An
earlier sender's TRY can then pass for the new one's, so its `hold` can change or end the new hold.

## How it works

- **Buckets** (src/buckets.stet) cover minutes, hours, days, months, years and centuries. Each is a
  chain of 4 KB pages (src/chains.stet). Their newest few entries share pages.
- **The hand** (src/wheel.stet) follows the clock, skipping to the next bucket that has entries.
  That bucket is poured into finer ones, 170 entries at a step (src/pouring.stet). A long pour is
  committed along the way, after a number of whole steps that have written about 8 MB. If it has
  very many dead entries, one larger commit drops them all.
- **The ready queue** (src/ready.stet) is a B+ tree in order of time. An entry joins it when its
  minute comes, and stays until it's taken or acknowledged.
- **A crowded minute** (src/crowd.stet) has more than 8,192 entries. The rest of those wait in up to
  100 sorted runs, and a step then takes about a hundredth of the bucket, if that's more than 170
  entries. The runs are merged into the ready queue at 170 entries a step. So each entry is written
  twice, however often the pour pauses. Until it's merged, `status` counts it as being poured.
- **Taken reviews** (src/taking.stet) move to a second tree in the same order, with their holds and
  counts. Each link says when the first hold below it ends, so `take` skips what's held, and nothing
  is written when holds run out. `due` merges the two trees, and `status` counts both as ready.
- **The directory** (src/directory.stet) gives each reminder's time. It's a list of sorted runs. A
  batch adds one, and they're merged once there are many.
- **Rescheduling** (src/applying.stet) never searches a chain. The old entry is dead, and its bucket
  gets a withdrawal, which makes the next pour drop it. A bucket that's mostly dead is poured early.
- **The journal** (src/journal.stet) records each commit. New pages only go in free space
  (src/pager.stet), so nothing is written twice, and a small commit takes one sync. A power cut may
  leave garbage in any sector that was being written. Only recovery writes over a commit that's in
  use, and it first saves a copy, in the file `recovery`.

A store that the first release wrote is converted by the first command that opens it
(src/first_format.stet). That takes 0.4 s for five million reminders, and needs room for a second
copy. The first release can't read it afterwards. A later store from before `take` opens with
nothing taken. Once this release has opened it, the one that wrote it can't read it either, and
calls the good store "damaged". Don't restore a backup because of that message. The releases since
`take` can read today's stores, but may say the same while a pour is unfinished. Today's `due`
finishes it.

## Speed

`slow/load.py tmp/wheel` times a school with five million reminders, with random ids and spread over
three years. One machine took:

| To | Time | Memory | In the first release |
|-|-:|-:|-:|
| Load them all in a batch | 0.4 s | 69 MB | 4.6 s, 308 MB |
| `advance`, `due` and `batch` each minute for a day | 4.3 s | 5 MB | 42 s, 37 MB |
| Reschedule 100,000 in a batch | 0.05 s | 6 MB | 0.5 s, 104 MB |
| Catch up after 30 days | 0.2 s | 11 MB | 4.0 s, 93 MB |
| List, acknowledge and reschedule 10,000, 20 times | 0.1 s | 3 MB | 3.9 s, 69 MB |
| Do that for the other 2.4 million at once | 0.5 s | 66 MB | 38 s, 297 MB |
| Check the store, which was 221 MB | 0.2 s | 2 MB | 3.5 s, 112 MB |

A small command takes about a millisecond, and most of that is starting the process and its one
sync. The program uses one core, because the runtime for threads would add more to the day's 4,320
commands than it could save on the large ones.

With three million older reviews held, taking 1,000 takes about 3 ms, even just after all those
holds have run out. It takes about 12 ms if they're scattered among the held ones. Taking all three
million at once takes 0.5 s and 190 MB. Once any pour is over, picking one of three million takes
about 3 ms, whether or not they've been taken. That doesn't include waiting for its turn. Commands
take turns in no order, so beside many busy senders a pick can wait for seconds.

Pouring six million reminders that share a minute takes 0.8 s and writes 0.17 GB. With `--steps 100`
it takes 2 s and 0.25 GB, and with `--steps 10`, 12 s and 0.31 GB. None of those commands in steps
writes more than 2 MB. Twice as many reminders in one minute write at most 2.5 times the bytes, but
a minute of up to 8,192 needn't meet that bound: 8,000 write 0.12 MB, and 16,000 write 0.45 MB.

## What's proved

The numbers are those of the rules in NOTES.md. No rule is proved from end to end, so each item says
which part is. These gaps are shared by all of them, and are only tested:

- **The file.** The proofs follow entries through memory, as far as the pages that they're put in
  and taken from (src/ledger.stet). They don't follow the links between pages, or show that the next
  command finds all that this one saved.
- **Lookups.** The proofs take a reminder's time, its hold and the list of taken reviews as they
  were found. They don't show that the search was right.
- **The command.** Most proofs are about the engine. They don't cover reading a command, passing on
  its times and limit, or printing its answer, except where an item says so.
- **Whole batches.** The proofs cover what a batch decides about a line or a reminder. They don't
  cover packing and grouping the lines, carrying out what was decided, or reporting every refusal.

The parts that are proved:

1. **Nothing is early.** The due list never has a time later than the clock.
2. **A review stays due.** `due` finishes any pour and removes no live entry. Up to the limit, it
   lists all that's due in the ready queue, merged with the taken reviews. That assumes that both
   are in order and that the queue's recorded size is right, which is only tested.
   - An entry that has to wait is counted in a bucket that opens no later than it's due. When that
     opens, the entry's new place is a finer bucket or the ready queue.
   - The hand never skips a bucket that has entries, and a skip leaves the other buckets' entries
     where they belong. Once the hand has caught up, no due time belongs in a bucket. This goes by
     each bucket's count of entries. That the counts stay right is only tested.
   - `advance` refuses a time exactly when it's before the clock.
3. **One live entry.** Pours, sweeps and commits never lose, double or change a live entry, and
   leave the directory alone. That also holds at each commit along the way, which is what a kill
   leaves.
   - For each reminder, a batch decides on the time that its lines would leave if they ran one by
     one, and on one entry for that time in place of the old one.
   - A crowded minute's entries are followed into its runs, and on from the merge. That the merge
     finds each of them once, and that the pour only ends when it has, is only tested.
   - A page's entries are decoded as they were encoded. For taken reviews, that's only tested.
   - No two ids share a key in the directory, and merging two of its sorted lists keeps just the
     newer entry for each key.
4. **One jump or many.** Unless `--steps` stops it, a jump of any length ends with the hand at the
   clock and the same live entries. Two sorted queues with the same due entries give the same list.
   That one jump and many really bring the same entries to the queue is only tested.
5. **Oldest first.** Each group of entries is sorted, with none lost, before it joins the queue.
   That the queue then stays in order isn't proved. The list's order is checked on every call, and
   `due` reports damage in place of a list that's out of order.
6. **Acknowledgements.** An `ack` is allowed exactly when it names the reminder's time, and that
   time has come. A single `ack` that isn't allowed changes no reminder.
   - A batch decides in the same way. It only skips looking up the time if that very review was
     ready or taken, and is due. That no dead entry is ever ready or taken is only tested.
7. **What's done is kept.** A command only succeeds, or prints a list, after its commit, which is
   skipped if nothing changed. A commit first puts every waiting entry in a page. It syncs its pages
   and its record before it succeeds or replaces the previous record. Its pages are synced before
   its record is written, or else the record lists them.
   - Recovery takes the latest commit that's whole, and never goes back past one that's noted as
     done. It saves a copy before it overwrites anything. It only drops the copy, and notes the
     commit as done, once its writes are synced. A store only opens once no copy is left.
   - These proofs are about the order of the calls. That this order survives a crash, that the
     checksums tell a whole commit from a torn one, and that nothing overwrites what the latest
     commit uses, are only tested.
8. **Nobody is handed a held review.** `take` and `pick` only hand out a review that's due, and that
   was found untaken or with a hold that had ended. Its TRY is one higher than before. They only
   print the holds that they passed on to be saved, with the UNTIL that was given, and only after
   the commit. That a hold is then really saved, so that it stops the next caller, is only tested.
   - Both refuse an UNTIL exactly when it isn't after the clock.
   - Otherwise the engine refuses a `pick` exactly when the reminder isn't scheduled, isn't due or
     is held. `pick` exits with 0 only if it has printed the review that was asked for.
   - No commit comes partway through saving a `take`'s holds. That no review is in its list twice is
     checked on every call.
   - A `hold` is refused whenever an `ack` would be, for the same reason. That it's also refused for
     a TRY that isn't the latest, or after an earlier line forgot the hold, is only tested. So are
     changing the UNTIL and removing a forgotten hold.
9. **A hold loses no review.** Taking reviews and changing holds never lose or double a live entry.
   `take` finishes any pour, and hands out the oldest of the free reviews that were found, as many
   as the limit allows.
10. **`next` is one change.** It's refused exactly when an `ack` would be, for the same reason. As
    in rule 3, what's decided leaves the reminder as it was or at NEW, with one entry.
11. **A pick leaves the others alone.** It changes no reminder's time, never loses or doubles a live
    entry, and passes on just its own hold to be saved. That saving it keeps the others' places,
    holds and counts is only tested.
12. **A pick is one change.** Its UNTIL and count are passed on to be saved together, and no commit
    comes partway through. That they're saved as given is only tested.
13. **Others' files are safe.** A file is only removed if it has the scratch name, if that command
    put it there, or if it was read and had the program's checksum. That no other file is written
    over, or replaced by a rename, is only tested.
14. **An emptied store isn't replaced.** `init` only creates a store where it has found nothing
    named `pages` or `recovery`. That every command reports an empty `pages` as damage is only
    tested.
15. **A crowded minute** has just the proofs of rules 3 and 4.

## What's only tested

- All the rules from end to end. Random histories, and every batch of two changes to a reminder
  near the clock, are compared with a plain map. So is every batch of three of nine changes to a
  held review.
- A `take` holds all of its reviews or none, and a `pick` sets both its UNTIL and its count or
  neither, through simulated kills, disk errors and power cuts. test/senders.py runs four real
  senders at once, behind three million held reviews, and times picks among as many.
- Each reminder keeps exactly one live entry, a batch is all or nothing, and finished commands are
  kept, through simulated kills, disk errors and power cuts, including those that leave garbage in
  the sectors being written. test/large.py kills the real program in a pour and in a batch with
  every kind of line, with two million reminders, and fails unless its kills land.
- Garbage in any one sector of a store that was left cleanly gives the right list or a report of
  damage. If a page has garbage or older bytes, or the file is cut short, either `check` reports it
  or the store goes on working. NOTES.md has two kinds of damage that can go unnoticed.
- What a pour writes is in proportion to its size, however many of its entries are dead or share a
  minute. test/crowd.py measures the real program, with 12,500 to six million in one minute.
- A crowded minute's pour agrees with the plain map, when it's paused, interrupted and mixed with
  changes.
- Commands that overlap act as if they had run one after the other.
- Times and batches are read and printed correctly. The quick code is compared with plain versions.
- A store of the first release keeps its clock and reminders, whatever interrupts its conversion.
  One from just before `take` opens with nothing taken.

## What's checked at run time

- Each page's checksum, whenever it's read from the file, and the order of each due list.
- That the merge of a crowded minute gives as many entries as were set aside.
- Each page of holds against a checksum in its link, so older holds or counts are reported as
  damage. So is a hold on a review that isn't due. Other pages have no such check, so if the disk
  loses a write to the ready queue, `take` can still hand out a held review.
- `check` verifies the live entries of any store. It compares sums of 64-bit hashes with a random
  seed, so there's a tiny chance that one run misses a fault.
