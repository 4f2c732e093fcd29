# Notes

## Rules that must always hold
1. Every pass tells me the exact number of dry plots along its whole line, even if the save has been
   edited.
2. I never fly more passes than the battery allows, and never pay twice for the same line, even if
   the save has been edited.
3. The field never changes once I've begun, and a level and a number always deal the same one. The
   save relies on that, as it holds no field.
4. Every dry plot is joined to a blocked ditch by dry plots, side to side.
5. Every field can be worked out, with no guessing, from passes that the battery can pay for.
6. A hint uses only the passes that I've bought, and is never wrong, even if my marks are.
7. The farmer waters exactly the plots that I marked dry, and I win only if those are the dry ones.
8. Until I water, the game tells me nothing of the field but its level, number, par and ditches, and
   the totals that I've bought. Nor does the save.
9. However the game stops, I come back to exactly the rounds that I left, unless the screen said
   "Not saved". So no charge, hint or watering is given back, and a dropped round stays off the list
   until my next pass, mark, hint or watering on its field. While the screen does say "Not saved",
   every way of quitting but an outright kill saves all but practice if it can, and otherwise says
   that it couldn't and why. With nothing unsaved, quitting writes nothing, so a save that was
   removed after my last change isn't made again.
10. A closed round's result never changes. Playing or dropping one round changes no other, nor the
    order of the others, and dropping it gives back no charge or hint.
11. The logbook's counts, stars and runs are exactly those of the rounds that it lists, and a drop
    changes none of them.
12. The game never writes over a save that can't be read, is damaged, is in use by another game or
    has rounds that another game saved meanwhile. That holds on quitting too, and after the lock or
    the folder was removed.

## Other rules that a player would notice

### The field
- Patches may merge.
- A new field, or one that I practice, starts with a full battery.
- A corner plot is a diagonal by itself, and can be flown like any other.
- Undo takes back marks, and never a pass.
- Only a win is compared with par. Its second and third stars don't depend on each other.

### Hints
- Hints use no charge, and never fly a pass.
- A hint that was showing doesn't come back with its round, and asking for it again counts again.
  Dropping the round that I'm playing also puts its hint away.
- A hint follows a supposition for at most two steps. No field needs more than that with the passes
  that the hints suggest.
- Having a hint mark for me only makes a mark right, or clears a wrong one.
- A hint may suggest a line even if the other totals already give that line's.
- A hint that says to guess also says why, and adds that every total must agree and every dry plot
  join a ditch.
- A hint builds on a mark only if it can deduce that mark itself.

### Rounds and the logbook
- A round is kept even if its only mark is then undone. Only a pass, a mark, a hint, a watering or an
  undo that takes something back changes a round, so resuming one doesn't move it up the logbook.
- Runs of wins follow the order of watering.
- d on a closed round says that it can't be dropped. After a drop, the choice moves to the round that
  was below, or else to the one above.
- `--field` without `--level` means a nursery field.
- If every field of a level is listed or was dropped, asking for a new one resumes or practices one
  of them.

### Keys and questions
- Watering always asks first. Quitting, a new field and Enter in the logbook warn only in an unwatered
  practice round that has a pass, or while the screen says "Not saved". If both are so, the warning
  is about saving.
- Ctrl-C quits without asking, Ctrl-Z suspends, Ctrl-L redraws and Ctrl-H is Backspace. Any other key
  with Ctrl or Alt, and Shift with an arrow or Tab, only closes the help, the logbook or a question.
- In a window smaller than 80 by 24, play waits, and q quits without asking.

### Saving
- After saving fails, it's tried again at each change to a round, even in practice, and on going to
  another round. A q that only closes a page or a question doesn't try.
- The last try takes as long as the disk needs, and only SIGKILL stops it. But a signal that finds
  the game stuck in an earlier save kills it outright after 5 seconds.
- The reason for a failed save is that of the latest try. An error that has no words of its own is
  "the system reported an error", or "the save can't be locked" if it came from taking the lock.
- If the save can be read but nothing can be written beside it, or a file is in its folder's place,
  the game starts, and says "Not saved" at the first change. Until it can write there, it can't keep
  a second game out.
- A folder that was moved away counts as removed, and one that a link led to at the start is made
  again too.
- A path is also refused at the start if it ends in `.` or `..`, has `..` after a missing folder, or
  goes through a link to a missing folder.
- An empty file is a damaged save, and not a missing one.
