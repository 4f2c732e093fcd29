# Reviews

## 2027-01-09, of f30524b
No bug found. I looked where the review below didn't, and its five questions are still open.

### What I tried
- **Failing disks.** In 186 runs of the built game, a system call on the way to loading or saving
  met a full disk, an I/O error or a denial, or the game was killed there. In one more, a write was
  cut short. No save was damaged, and all that was shown without "Not saved" came back.
- **An older save,** made by the game as it was before drops. It loads, with the same logbook.
- **64,000 fields,** from the highest numbers of each level, through a caller that I didn't commit.
  None took over 0.15 s to deal or to give a hint. On half of them I followed the hints from the
  start, and each won in par. On 300 of each level, my own search found just one answer.
- **The fullest screens at 80 by 24:** every hint of four fields, 17 diagonals on a delta field, and
  a win with "Not saved" and a question under it. Nothing was cut off.
- **Terminals:** windows from 1 by 1 to 5,000 columns wide, odd values of TERM, NO_COLOR, keypad and
  function keys, a terminal's own replies, four signals, and Ctrl-Z with bg, fg, a resize and kill.
- **30,000 marks in one round.** It restarts in 0.2 s, and undo is immediate.

The disk's faults were injected, and I didn't try a real power cut.

### For the owner to decide
1. **Quitting doesn't try to save again, even if it would now work.** Win a field while the disk is
   full, so that the screen says "Not saved". Make room, and press q and y. The game warns, and the
   win is lost. Starting a new field first, by n and 1, does save it, but the screen doesn't suggest
   that. NOTES.md lists when saving is retried.
2. **Two numbers can deal the same nursery field, and the second isn't practice.** Water nursery 31
   at once, and read its answer. On nursery 148, mark A2, A3, A4, B4 and B5 dry, and water: three
   stars, with no passes. About one pair of nursery numbers in 13,000 is alike, so a player has an
   even chance of a repeat within 135 rounds. It's far rarer on terrace, and I saw none above that.
3. **On a disk that has no file locks, nothing is ever saved.** With flock failing as it can on a
   network home folder (ENOLCK), every change says "Not saved", with no reason, though the folder
   can be written. NOTES.md speaks only of a folder that can't be.
4. **The game from before drops calls a newer save damaged.** Drop a round, and start f345a1f on that
   save. It leaves the file alone, but a player who believes it might delete a good logbook.

## 2027-01-09, of 023eddd
No bug found.

### What I tried
All of it was in the built game, on a terminal.
- About 20,000 random moves on all four levels, with 790 drops and 2,500 kills and restarts. After
  each, I compared the marks, totals, battery, stars, runs and list with a model of my own, and
  checked what the hints marked against the true field.
- Saves that were cut short, zeroed, removed, replaced or restored in play, or reached by symbolic
  or hard links, a second game on the same save, and odd paths, options and values of HOME.
- Pasted text, the mouse, keys outside ASCII, shrinking the window at a question, closing the
  terminal, running in a pipe, and undo after 3,000 marks and a restart.

I didn't try power cuts, a full disk or a save that the player has no permission to write.

### For the owner to decide
1. **Unsaved play can be lost with no question.** Start with `--save nodir/` and fly a pass, so that
   the screen says "Not saved". Ctrl-C quits at once, and so does q in a window of 80 by 23. All that
   was played since saving failed is lost. NOTES.md allows both.
2. **Two kinds of missing folder are never made.** Remove the save's folder in play, or give `--save`
   a link into a folder that doesn't exist. Every change then says "Not saved", though README.md says
   that the game makes the folder. The screen gives no reason or path, so a player can't tell that
   making the folder by hand would save everything, as it did when I remade the removed one.
3. **A drop isn't a fresh start, and its question doesn't say so.** On nursery 1, fly 12 passes and
   drop the round. `--field 1` then has 0 of 12 passes left, with the totals and without the marks.
   This is the open question in NOTES.md.
4. **A hint can say to guess when only one answer fits.** On terrace 60, fly every row and column,
   and follow the hints. They flatten the battery and say to fill in the rest, though a plain search
   finds just one answer. A wrong guess ends a run. NOTES.md allows this.
5. **An edited save can claim a win.** I won nursery 2, changed the number in the save to 9 and
   mended the checksum. The logbook gave nursery 9 three stars. README.md says that this can be done.

### What's called proved
In a scratch copy, each of these slips left all 157 claims proved, and failed the tests. So README.md
now calls these two things only tested.
- Never counting a hint, so that a win by hints gets the star for using none.
- Keeping an open round that has no marks as a dropped one, so that a pass or a hint doesn't list it.
