# Notes

## Rules that always hold
1. No review is delivered before its time.
2. Once its time has come, a review is listed until it's acknowledged, rescheduled or canceled.
3. A reminder has exactly one live entry, however it's rescheduled, even during a pour or a kill.
4. One large jump of the clock gives the same due list as many small ones.
5. Due reviews are listed oldest first.
6. A late acknowledgement never removes a review that has been moved to another time.
7. What a command reported as done survives a kill or a power cut.
8. Once `take` or `pick` has printed a review, nobody is handed it again while it's held, even if
   commands overlap, are killed or lose power. That includes whoever holds it.
9. A hold never loses a review. It can be taken again from the second its hold ends, after one jump
   of the clock or many.
10. `next`, even if killed, leaves the reminder either as it was or at NEW, with exactly one live
    entry.
11. Picking one review never changes another review's time, place, hold or count.
12. A `pick` that's interrupted has either set both the UNTIL and the count, or neither.
13. No command deletes or changes a file that the program didn't write, apart from its scratch name.
14. An emptied store is never taken for a missing one.
15. However a crowded minute's pour is paused, killed or mixed with changes, each reminder keeps
    exactly one live entry, and the due list is what one jump gives.

A failing disk sets two limits on those rules:
- They needn't outlast a power cut and a failing disk together. A power cut can lose the note that
  the last commit was finished. If the disk then also spoils a sector that this commit had already
  synced, before any command has run, the commit looks interrupted and is silently undone.
- Only `check` must notice a write that the disk lost after syncing it. A page that has gone back to
  older bytes still has a good checksum, so another command can give a wrong list without a report.

## Other rules
- A reminder is named by a 64-bit number that the school chooses, and holds no text.
- The clock can't go back, so one that was advanced too far by mistake stays there.
- If a reminder is rescheduled between its delivery and its acknowledgement, the new time wins.
- A review is due at its exact second. Reviews with the same time are listed in order of id.
- A leap second, such as 23:59:60Z on December 31, is the same time as the second after it.
- A time in a batch has no space in it, though an operand may have one in place of the T.
- A reminder may be scheduled in the past, and is then due at once.
- Scheduling a reminder for the time that it has, or advancing to the clock's own time, succeeds.
- A second `ack` or `cancel` is refused, so only one of several workers sees its `ack` succeed.
  So is a second `next`, unless the first one's NEW was its TIME.
- A review is held while the clock is before its UNTIL. From that second it's free, in its old
  place.
- `take` refuses an UNTIL that isn't after the clock, even if it has nothing to hand out.
- A `take` that's interrupted, or whose output is lost, has held all of its reviews or none.
- `pick` gives the first refusal that applies: `take`'s for the UNTIL, "isn't scheduled", "isn't due
  yet" or "is held". It then prints nothing on standard output, and changes no reminder, hold or
  count. It has still finished any pour, unless the UNTIL was refused.
- A picked review is just as if `take` had handed it out, even if the output was lost. The two
  commands share one count.
- `pick` isn't a line of a batch.
- `hold` and `next` are refused whenever `ack` would be, with the same message. Otherwise `hold` is
  refused unless the review has been taken and TRY is its latest, so always for a TRY of 0.
- `hold` takes any UNTIL, works even if the hold has run out, and doesn't change the count.
- Anyone may use `ack`, `next`, `cancel` or `schedule` on a taken review. If that succeeds, the hold
  and the count are forgotten, even if the reminder returns to that time in the same batch. Only a
  `schedule` for the time that it already has keeps them.
- Only `init` creates a store, so a mistyped folder never looks like one with nothing due.
- Beside a store, a `recovery` that isn't the program's own file, even a link, is reported as
  damage until it's moved away. A `pages.new` that an earlier release left is never removed.
- Beside the program's own `recovery` or `journal`, whatever is named `pages` is taken to be the
  store, since an interrupted write can leave it unrecognizable.
- A folder's name may end in `/.`, which changes nothing.
- A batch with a malformed or blank line, or without its last newline, changes nothing.
- A refused line of a batch is reported, the other lines still take effect, and the exit code is 1.
- A batch that's interrupted has been done completely or not at all. If it was done, running it
  again repeats its changes, and refuses the lines that no longer apply.
- A command that's killed, or fails with a disk error, may still have taken effect.
- If a command's output can't be written, it exits with 3, or with 141 if its reader has gone.
- Every command needs to be able to write to the folder, since it finishes any interrupted commit
  first. That takes up to 300 KB for the file `recovery`, and every command fails until there's
  room. So it does on a store of the first release until there's room to convert it, or if that
  store's directory is damaged.
- The counts of entries in `status` include dead ones, and its ready queue includes the taken
  reviews. Its count of reminders is exact.
  When dead entries are dropped is up to the engine. So those counts, the dead entries and free
  pages in `check`, and the steps that a pour needs may differ between releases.
- The file `pages` reuses its free space, but never shrinks. To back up a store, copy its whole
  folder while no command is running. To restore one, replace the whole folder.
