# Notes

## Rules that always hold
1. No review is delivered before its time.
2. Once its time has come, a review is listed until it's acknowledged, rescheduled or canceled. A
   hold never loses one: it can be taken again, in its old place, from the second the hold ends.
3. A reminder has exactly one live entry, however it's changed, and however a command is killed or
   a pour is paused, even a crowded minute's. So `next` leaves it either as it was or at NEW.
4. One large jump of the clock gives the same due list and ends the same holds as many small ones,
   however their pours are paused, killed or mixed with changes.
5. Due reviews are listed oldest first, and those with the same time in order of id.
6. A late acknowledgement never removes a review that has been moved to another time.
7. What a command reported as done survives a kill or a power cut.
8. Once `take` or `pick` has printed a review, nobody is handed it again while it's held, even if
   commands overlap, are killed or lose power. That includes whoever holds it.
9. A batch, a `take` or a `pick` that's interrupted, or whose output is lost, has made all of its
   changes or none. A review never gets its UNTIL without its count, or the reverse.
10. Picking one review never changes another review's time, place, hold or count.
11. No command deletes or changes a file that the program didn't write, apart from its scratch file.
12. An emptied store is never taken for a missing one.

A failing disk sets two limits on those rules, which README.md gives under "Limits".

## Other rules

### Times
- A review is due at its exact second. One that's scheduled in the past is due at once.
- A leap second, such as 23:59:60Z on December 31, is the same time as the second after it.
- A time in a batch has no space in it, though an operand may have one in place of the T.
- Scheduling a reminder for the time that it has, or advancing to the clock's own time, succeeds.

### Acknowledging and holding
- A second `ack` or `cancel` is refused, so only one of several workers sees its `ack` succeed.
  So is a second `next`, unless the first one's NEW was its TIME.
- `take` refuses an UNTIL that isn't after the clock, even if it has nothing to hand out.
- `pick` gives the first refusal that applies: `take`'s for the UNTIL, "isn't scheduled", "isn't due
  yet" or "is held". It then prints nothing on standard output, and changes no reminder, hold or
  count. It has still finished any pour, unless the UNTIL was refused.
- `hold` is refused for a review that hasn't been taken, even with a TRY of 0. It takes any UNTIL,
  works even if the hold has run out, and doesn't change the count.
- Anyone may use `ack`, `next`, `cancel` or `schedule` on a taken review. If that succeeds, the hold
  and the count are forgotten, even if the reminder returns to that time in the same batch. Only a
  `schedule` for the time that it already has keeps them.

### Batches and failures
- A batch with a malformed or blank line, or without its last newline, changes nothing.
- A refused line of a batch is reported, the other lines still take effect, and the exit code is 1.
- A command that's killed, or fails with a disk error, may still have taken effect. If a batch has,
  running it again repeats its changes, and refuses the lines that no longer apply.
- If a command's output can't be written, it exits with 3, or with 141 if its reader has gone.

### The store and its folder
- Only `init` creates a store, so a mistyped folder never looks like one with nothing due.
- A folder's name may end in `/.`, which changes nothing.
- Beside a store, a `recovery` that isn't the program's own file, even a link, is reported as
  damage until it's moved away.
- Beside the program's own `recovery` or `journal`, whatever is named `pages` is taken to be the
  store, since an interrupted write can leave it unrecognizable.
- Every command needs to be able to write to the folder, since it finishes any interrupted commit
  first. That takes up to 300 KB for `recovery`, and every command fails until there's room.
- The file `pages` reuses its free space, but never shrinks. To back up a store, copy its whole
  folder while no command is running. To restore one, replace the whole folder.
- In `status`, the count of reminders is exact, but the counts of entries include dead ones. Its
  ready queue includes the taken reviews, and a crowd counts as being poured until it's merged.
- When dead entries are dropped is up to the engine. So the counts of entries in `status`, the dead
  entries and free pages in `check`, and the steps that a pour needs may differ between releases.
