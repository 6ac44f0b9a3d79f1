# Reviews

## 2027-01-08, at 39cff36

One small bug, in `init`. With a working disk, I found no wrong list, lost reminder, panic or slow
command.

### What I tried, with the built program
- 108 random histories of every command, about 38,000 steps with up to 150,000 reminders. Answers,
  refusals and exit codes were compared with a plain map. They had paused pours, ties, repeated
  lines, and clocks in 1970, in 9999 and at the turn of a century bucket.
- Nine million reminders at one second, a batch of 18 million lines, and three million reminders
  over 7,600 years. No command took over 5 s. Once the pour was over, a pick took about 2 ms.
- 474 real kills and disk errors, at each read, write and sync in turn of `pick`, `take`, `next` and
  `batch`, each followed by a try at killing the recovery. They included stores that two earlier
  releases had left in mid-pour or mid-commit. Each left the store as it was before or after.
- Six callers picking and taking at once: nobody got a review twice. Beside eight busy senders and
  three million due reviews, the median pick took 4 ms, and the slowest 51 ms.
- Odd times, ids and limits, closed and non-blocking streams, `due` piped into `batch`, a file cut
  short, a store reached through a link, and one inside another.

### Bug
1. **`init` deletes files that aren't its own, without a word.** It takes a folder that's already in
   use, with a file named `recovery` or `pages.new`.

       $ mkdir d; echo mine > d/recovery; echo mine > d/pages.new
       $ wheel d init 2027-01-08T09:00:00Z

   It should refuse, or leave them alone, as it does with someone else's file named `pages`. Nothing
   warns that `init` removes anything, and `recovery` could well be the name of a person's own file.
   It exited with 0 and printed nothing, and both files were gone.

### Known gaps that could hurt, for the owner to decide
NOTES.md allows each of these. T is 2027-01-08T09:30:00Z, and each store's clock starts there.

1. **A clock that's advanced too far can't be put right.** `advance 17994006000`, which has one zero
   too many, prints `caught up` and moves the clock to 2540. From then on tomorrow's reviews are due
   at once, and `pick` refuses any real UNTIL. It takes a backup or a new store to undo. Should a
   very long jump need confirming?
2. **One write that the disk loses can give a wrong answer with no report.** I scheduled 1, 2 and 3
   for T, picked and acknowledged 2, picked 3, and scheduled 2 for T again. With page 18 put back as
   it was before that last command, `take` left out 2, handed out 3 while it was held, and exited
   with 0. In other runs `due` listed an acknowledged review, and `pick` said that a due one "isn't
   scheduled". `check` caught every lost page that changed `take`'s answer, in 3,148 tries. Is it
   enough that only `check` notices?
3. **A power cut and one spoiled sector can undo a finished command.** After `pick 2`, I put back
   the sector with the commit's note, and spoiled one of its record. `check` passed, and a second
   `pick 2` handed out the held review, on try 1 again.
4. **A late sender can end someone else's hold, once the count has started again.** A picks review 2
   on try 1. Someone runs `next 2 T T`, and B picks it, also on try 1. A's `hold 2 T 1 T` then
   succeeds, and a third `pick` gets the review ten minutes before B's UNTIL. Should the count be
   kept when a review comes back to the same time?
5. **`pick` refuses a held review,** so a learner who opens the app twice gets "is held". This is
   the open question in NOTES.md.

## 2027-01-08, a second look, at 3e4f234

Two bugs: a pour in steps can be very slow, and one way of naming a folder is refused. I found no
wrong list, lost reminder or panic. The `init` bug above is still there. I didn't check again what
README.md calls proved.

### What I tried, with the built program
- The time taken and the bytes written by a pour, with and without `--steps`, for up to 36 million
  reminders in one minute.
- 112 histories of 500 steps against a plain map, with up to 400,000 reminders. They had batches of
  very mixed sizes, paused pours, and ids whose keys crowd together. I also ran 8.7 million mixed
  lines in one batch, in mid-pour, with the same held reviews on both sides of line 8,388,608.
- Six callers at once, in 60,000 commands of which 7,000 were killed. No review was printed twice,
  and no finished `schedule` was lost. Of five `init`s at once, just one succeeded, in 100 tries.
- Picks beside 4 to 128 busy senders.
- 432 commands under a limit on the file's size, in place of a full disk, including conversions.
  Each left the store as it was before or after.
- A folder that's replaced, or a link that's changed, while a command waits, and a folder that's
  removed or replaced in mid-commit. The new store was never harmed.
- 200 backups made while commands ran, which NOTES.md forbids. 96 were damaged, and both `due` and
  `check` said so. All 30 made with `flock FOLDER cp -r FOLDER COPY` were good.
- Four earlier releases on today's store, odd folder names, and more forms of options and times.

### Bugs, worst first
1. **With `--steps`, pouring one crowded minute takes work that grows with the square of its size.**
   A school that sends everyone's review at 09:00 has such a minute.

       $ wheel s init 2027-01-08T08:00:00Z
       $ seq 6000000 | sed 's/.*/schedule & 2027-01-08T09:00:00Z/' | wheel s batch
       $ until [ "$(wheel s advance 2027-01-08T09:00:00Z --steps 100)" = 'caught up' ]; do :; done

   README.md says "What a pour writes is in proportion to its size", and its test of that includes
   pours that pause. So twice the reminders should write about twice the bytes. They do if they're
   spread over a day: three million wrote 0.13 GB in 1.2 s, and six million 0.26 GB in 2.3 s. Here,
   twice the reminders wrote nearly four times the bytes:

   | Reminders | Store | Without `--steps` | `--steps 100` | `--steps 10` |
   |-:|-:|-:|-:|-:|
   | 1.5 million | 38 MB | 0.1 s, 0.05 GB | 1.2 s, 0.9 GB | |
   | 3 million | 76 MB | 0.3 s, 0.14 GB | 4.2 s, 3.6 GB | 21 s, 12 GB |
   | 6 million | 151 MB | 0.8 s, 0.42 GB | 18 s, 14 GB | |
   | 9 million | 226 MB | 1.1 s, 0.75 GB | 35 s, 24 GB | 89 s, 37 GB |

   The bytes are `wchar` in /proc/PID/io. Random ids do the same, and so do times that are spread
   over the minute. No entry was dead, `check` passed, and the list of nine million was right.
2. **A folder whose name ends in `/.` is refused as if the disk had failed.** With a good store in
   `s`, `wheel s/. due` should list its reviews, as `wheel s/./ due` does, or `wheel . due` from
   inside it. It exited with 3, and printed `wheel: "(an invalid path, such as one with a name
   that's empty, . or .., or contains a slash)": the path or the operation is invalid`. `init`
   fails in the same way. Nothing is lost.

### More gaps that could hurt, for the owner to decide
1. **A pick can wait for seconds while later commands go first.** I had three million reviews due,
   no pour, and 16 senders on four cores, each looping on `take --limit 10000` and a batch of
   `next`. The median pick took about 25 ms, but the slowest of each of three runs took 0.8, 1.2 and
   2.5 s. Alone it takes 2 ms. Commands take turns, but in no order. Does the ticket's "must take
   milliseconds" apply to a store that's this busy?
2. **Just looking at a store locks out the release from before `take`.** After one `show` by today's
   program, that release's `due` exits with 3 and says "the store is damaged: the root is
   unreadable". README.md warns that it can't read the store. But during an upgrade, that message
   could lead someone to put an old backup over a good store. Should README.md quote it?
3. **After a kill, a full disk stops even `due`.** I killed a `schedule` at its last sync, and then
   allowed no writes. `due` exited with 3, and worked once writes were allowed again. NOTES.md says
   so. Should the room for recovery be set aside beforehand?
