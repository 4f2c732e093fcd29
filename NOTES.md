# Notes

## Open questions about the spec
- Should quitting make the save again, if it was removed after my last change? "With nothing
  unsaved, quitting writes nothing", so here it doesn't, and my rounds stay removed. Rule 17 could be
  read the other way, but then quitting would undo a removal that I may have meant.

## Rules that must always hold
1. Every pass tells me the exact number of dry plots along its whole line.
2. The field never changes once I've begun.
3. Every dry plot is joined to a blocked ditch by dry plots, side to side.
4. Every field can be worked out, with no guessing, from passes that the battery can pay for.
5. A hint uses only the passes that I've bought, and is never wrong, even if my marks are.
6. I never fly more passes than the battery allows, and never pay twice for the same line.
7. The farmer waters exactly the plots that I marked dry, and I win only if those are the dry ones.
8. Until I water, the game tells me nothing of the field but its level, number, par and ditches, and
   the totals that I've bought. Nor does the save.
9. Unless the screen said "Not saved", I come back to exactly the round that I left. No way of
   stopping gives back a charge, a hint or a watering, and nor does dropping a round.
10. Once a round is closed, its result never changes, and playing one field never alters another's
    round.
11. The logbook's counts, stars and runs are exactly those of the rounds that it lists.
12. No save, however edited, makes the game show a false total or overdraw the battery.
13. A save that can't be read, is damaged or is in use by another game is left untouched.
14. A level and a number always deal the same field. The save relies on that, as it holds no field.
15. Dropping a round changes no other round, nor the order of the others, nor any level's counts,
    stars or runs.
16. Unless the screen said "Not saved", a dropped round stays off the list, however the game stops,
    until my next pass, mark, hint or watering on its field.
17. If saving would work when I quit, nothing that I played is lost, unless it was practice or the
    game was killed outright.
18. If the game ends with play unsaved, and wasn't killed outright, it says so and says why.
19. No try at saving, on quitting or in a folder that's made again, overwrites rounds that another
    game saved.

## Other rules that a player would notice
- The number of dry plots in the whole field is never told. Patches may merge.
- The battery has three to five passes more than par. Passes that are chosen badly can still leave
  a field undecided, and then the player has to guess.
- Every pass uses one charge, however long its line is.
- A corner plot is a diagonal by itself, and can be flown like any other.
- A blank plot isn't watered, so marking plots wet is optional.
- A total agrees as soon as that many plots on its line are marked dry. It clashes if more are, or
  if too few blank plots are left to reach it.
- A blocked ditch's plot starts marked dry, and can't be changed.
- Undo takes back marks, and never a pass.
- Hints use no charge, but are counted, and cost the third star. They never fly a pass. A hint that
  was showing doesn't come back with its round, and asking for it again counts again.
- A hint follows a supposition for at most two steps, so it can miss what a longer argument shows.
  No field needs more than that with the passes that the hints suggest.
- A hint suggests the unflown line that crosses the most plots that it can't settle, even if the
  other totals already give that line's. It says to guess only if the battery is flat or there's no
  such line, and says which. It adds that every total must agree, and every dry plot join a ditch.
- A hint builds on a mark only if it can deduce that mark itself.
- Watering always asks first. Quitting, a new field and Enter in the logbook warn only in an unwatered
  practice round that has a pass, or while the screen says "Not saved".
- Ctrl-C quits without asking, Ctrl-Z suspends, Ctrl-L redraws and Ctrl-H is Backspace. Any other key
  with Ctrl or Alt, and Shift with an arrow or Tab, only closes the help, the logbook or a question.
- Only a win is compared with par. Its second and third stars don't depend on each other.
- A round is kept from its first pass, mark, hint or watering, even if that mark is then undone. Only
  those and undo change it, so resuming a round doesn't move it up the logbook.
- d in the logbook asks before it drops an open round, and on a closed one says that it can't. After a
  drop, the choice moves to the round that was below, or else to the one above.
- Dropping the round that I'm playing also puts away any hint that was showing.
- `--field` without `--level` means a nursery field.
- A new field is never one that's listed or was dropped, unless every field of its level is. Then
  asking for one resumes or practices one of them.
- If the save can be read but nothing can be written beside it, the game starts, and says "Not saved"
  at the first change. Until it can write there, it can't keep a second game out.
- After saving fails, it's tried again at each change to a round, even in practice, on going to
  another round, at q, and once more as the game ends. A q that only closes a page or a question
  doesn't try.
- The last try takes as long as the disk needs, and only SIGKILL stops it. But a signal that finds
  the game stuck in an earlier save kills it outright after 5 seconds.
- The reason for a failed save is that of the latest try. An error that has no words of its own is
  "the system reported an error", or "the save can't be locked" if it came from taking the lock.
- If another game has written the save meanwhile, as it could if the lock or the folder was removed,
  saving fails and leaves that game's rounds alone.
- Each save takes the lock again if its file has gone. A folder that was moved away counts as
  removed, and one that a link led to at the start is made again too.
- A path is also refused at the start if it ends in `.` or `..`, has `..` after a missing folder, or
  goes through a link to a missing folder. With a file in the folder's place, the game still starts.
- An empty file is a damaged save, and not a missing one.
- In a window smaller than 80 by 24, play waits, and q quits without asking.
