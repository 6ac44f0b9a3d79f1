# Reviews

## 2027-01-08, at 39cff36

One small bug, in `init`. With a working disk, I found no wrong list, lost reminder, panic or slow
command.

### What I tried, with the built program
- 108 random histories of every command, about 38,000 steps with up to 150,000 reminders. Answers,
  refusals and exit codes were compared with a plain map. They had paused pours, ties, repeated
  lines, and clocks in 1970, in 9999 and at the turn of a century bucket.
- Nine million reminders at one second, a batch of 18 million lines, and three million reminders
  over 7,600 years. No command took over 5 s. Once the pour was over, a pick took about 2 ms.
- 474 real kills and disk errors, at each read, write and sync in turn of `pick`, `take`, `next` and
  `batch`, each followed by a try at killing the recovery. They included stores that two earlier
  releases had left in mid-pour or mid-commit. Each left the store as it was before or after.
- Six callers picking and taking at once: nobody got a review twice. Beside eight busy senders and
  three million due reviews, the median pick took 4 ms, and the slowest 51 ms.
- Odd times, ids and limits, closed and non-blocking streams, `due` piped into `batch`, a file cut
  short, a store reached through a link, and one inside another.

### Bug
1. **`init` deletes files that aren't its own, without a word.** It takes a folder that's already in
   use, with a file named `recovery` or `pages.new`.

       $ mkdir d; echo mine > d/recovery; echo mine > d/pages.new
       $ wheel d init 2027-01-08T09:00:00Z

   It should refuse, or leave them alone, as it does with someone else's file named `pages`. Nothing
   warns that `init` removes anything, and `recovery` could well be the name of a person's own file.
   It exited with 0 and printed nothing, and both files were gone.

### Known gaps that could hurt, for the owner to decide
NOTES.md allows each of these. T is 2027-01-08T09:30:00Z, and each store's clock starts there.

1. **A clock that's advanced too far can't be put right.** `advance 17994006000`, which has one zero
   too many, prints `caught up` and moves the clock to 2540. From then on tomorrow's reviews are due
   at once, and `pick` refuses any real UNTIL. It takes a backup or a new store to undo. Should a
   very long jump need confirming?
2. **One write that the disk loses can give a wrong answer with no report.** I scheduled 1, 2 and 3
   for T, picked and acknowledged 2, picked 3, and scheduled 2 for T again. With page 18 put back as
   it was before that last command, `take` left out 2, handed out 3 while it was held, and exited
   with 0. In other runs `due` listed an acknowledged review, and `pick` said that a due one "isn't
   scheduled". `check` caught every lost page that changed `take`'s answer, in 3,148 tries. Is it
   enough that only `check` notices?
3. **A power cut and one spoiled sector can undo a finished command.** After `pick 2`, I put back
   the sector with the commit's note, and spoiled one of its record. `check` passed, and a second
   `pick 2` handed out the held review, on try 1 again.
4. **A late sender can end someone else's hold, once the count has started again.** A picks review 2
   on try 1. Someone runs `next 2 T T`, and B picks it, also on try 1. A's `hold 2 T 1 T` then
   succeeds, and a third `pick` gets the review ten minutes before B's UNTIL. Should the count be
   kept when a review comes back to the same time?
5. **`pick` refuses a held review,** so a learner who opens the app twice gets "is held". This is
   the open question in NOTES.md.
