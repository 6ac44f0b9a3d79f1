# Notes

## Open questions
- **What names a reminder?** The spec doesn't say. Here it's a 64-bit number that the school
  chooses, such as the id of a learner's card. A reminder holds no text.
- **Can the clock go back?** Here it can't, since a review that was due would stop being due. So a
  clock that was advanced too far by mistake stays there.
- **What if a reminder is rescheduled between its delivery and its acknowledgement?** Here the new
  time wins. An acknowledgement names the time that was delivered, and is refused if that changed.

## Rules that always hold
1. No review is delivered before its time.
2. Once its time has come, a review is listed until it's acknowledged, rescheduled or canceled.
3. A reminder has exactly one live entry, however it's rescheduled, even during a pour or a kill.
4. One large jump of the clock gives the same due list as many small ones.
5. Due reviews are listed oldest first.
6. A late acknowledgement never removes a review that has been moved to another time.
7. What a command reported as done survives a kill or a power cut.
