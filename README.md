# Review Dates on Wheels

A hierarchical timing wheel on disk, and `wheel`, the command that drives it. It keeps millions of
review reminders, from minutes to years ahead, and lists those that are due in order.

## Using it

Build it with `stet build -o tmp/wheel`, and put that file on your PATH.

    $ wheel reviews init 2027-01-08T09:00:00Z
    $ wheel reviews schedule 17 2027-01-08T09:10:00Z
    $ wheel reviews schedule 42 2029-06-01T12:00:00Z
    $ wheel reviews advance 2027-01-09T00:00:00Z
    caught up
    $ wheel reviews due
    17 2027-01-08T09:10:00Z
    $ wheel reviews due --limit 1000 | sed 's/^/ack /' | wheel reviews batch
    $ wheel reviews due

`reviews` is the store's folder. An ID is any unsigned 64-bit number. A TIME is a whole second from
1970 to 9999, in RFC 3339 or as seconds since 1970. The machine's own clock is never used.

| Command | What it does |
|-|-|
| `init TIME` | Creates a store, with its clock at TIME |
| `schedule ID TIME` | Adds a reminder, or moves it |
| `cancel ID` | Removes a reminder, due or not |
| `advance TIME [--steps N]` | Moves the clock forward and pours. It prints `caught up`, or `more to pour` if N steps weren't enough |
| `due [--limit N]` | Finishes any pour, and lists the due reviews, oldest first. They stay due |
| `ack ID TIME` | Removes a review that `due` listed, unless it has been moved since |
| `batch` | Runs the `schedule`, `cancel` and `ack` lines on standard input |
| `show ID` | Prints a reminder's time |
| `status` | Prints the clock, and how many entries each level has |
| `check` | Reads the whole store, and reports any damage |

The exit code is 1 for a refusal, 2 for a malformed command or batch, and 3 if the store is missing
or damaged, or the disk failed. Commands on one store take turns.

## How it works

- **Buckets** (src/buckets.stet) cover minutes, hours, days, months, years and centuries. Each is a
  chain of 4 KB pages (src/chain.stet).
- **The hand** (src/wheel.stet) follows the clock, skipping to the next bucket that has entries.
  That bucket is poured into finer ones, a page at a step (src/store.stet).
- **The ready queue** is a B+ tree (src/tree.stet) in order of time. An entry joins it when its
  minute comes, and stays until it's acknowledged.
- **The directory** is another, in order of id, and names each reminder's live entry. So
  rescheduling never searches a chain. The old entry is dead, and the next pour drops it. A bucket
  that's mostly dead is poured early.
- **The journal** (src/journal.stet) holds a commit's pages until they're safely in place. A commit
  is a number of whole steps, which have changed up to about 8 MB (src/pager.stet).

With five million reminders, with random ids and spread over three years, one machine took:

| To | Time | Memory |
|-|-:|-:|
| Schedule one, or list the first few that are due | under 0.01 s | under 15 MB |
| Load them all in a batch | 3 s | 300 MB |
| Reschedule them all in a batch | 5 s | 280 MB |
| Catch up after six years | 7 s | 110 MB |
| List them all | 0.6 s | 125 MB |
| Check the store, which was 344 MB | 12 s | 110 MB |
| Acknowledge them all in a batch | 64 s | 300 MB |

## What's proved

- The engine's due list never has a time later than the clock. Setting the clock never lowers it.
  That the list is complete is only tested.
- The rule for acknowledgements accepts one exactly when it names the reminder's time, and that
  time has come. Looking that time up is only tested.
- The bucket that's chosen for a reminder opens no later than it's due. When it opens, the
  reminder's new place is a finer bucket or the ready queue.
- The hand never skips a bucket that has entries, and a skip leaves every other chain in the bucket
  where it belongs. Once the hand has caught up, no due time belongs in a bucket.
- A commit writes in place only after its journal is saved, and removes the journal only after
  those writes are synced.

## What's only tested

The proofs don't follow entries through pages, trees and files. So these are tested:

- A review stays due until it's acknowledged, the list is in order, and one large jump gives the
  same list as many small ones. Random histories are compared with a plain map.
- Each reminder keeps exactly one live entry, and finished commands are kept, through simulated
  kills, power cuts and disk errors. test/large.py kills the real program, with two million
  reminders. `check` verifies the live entries of any store.
- Commands that overlap act as if they had run one after the other.
- Times and batches are read and printed correctly.

Each page's checksum is checked at run time, whenever it's read from the file.
