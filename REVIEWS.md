# Reviews

## 2027-01-09, of 023eddd
No bug found.

### What I tried
All of it was in the built game, on a terminal.
- About 20,000 random moves on all four levels, with 790 drops and 2,500 kills and restarts. After
  each, I compared the marks, totals, battery, stars, runs and list with a model of my own, and
  checked what the hints marked against the true field.
- Saves that were cut short, zeroed, removed, replaced or restored in play, or reached by symbolic
  or hard links, a second game on the same save, and odd paths, options and values of HOME.
- Pasted text, the mouse, keys outside ASCII, shrinking the window at a question, closing the
  terminal, running in a pipe, and undo after 3,000 marks and a restart.

I didn't try power cuts, a full disk or a save that the player has no permission to write.

### For the owner to decide
1. **Unsaved play can be lost with no question.** Start with `--save nodir/` and fly a pass, so that
   the screen says "Not saved". Ctrl-C quits at once, and so does q in a window of 80 by 23. All that
   was played since saving failed is lost. NOTES.md allows both.
2. **Two kinds of missing folder are never made.** Remove the save's folder in play, or give `--save`
   a link into a folder that doesn't exist. Every change then says "Not saved", though README.md says
   that the game makes the folder. The screen gives no reason or path, so a player can't tell that
   making the folder by hand would save everything, as it did when I remade the removed one.
3. **A drop isn't a fresh start, and its question doesn't say so.** On nursery 1, fly 12 passes and
   drop the round. `--field 1` then has 0 of 12 passes left, with the totals and without the marks.
   This is the open question in NOTES.md.
4. **A hint can say to guess when only one answer fits.** On terrace 60, fly every row and column,
   and follow the hints. They flatten the battery and say to fill in the rest, though a plain search
   finds just one answer. A wrong guess ends a run. NOTES.md allows this.
5. **An edited save can claim a win.** I won nursery 2, changed the number in the save to 9 and
   mended the checksum. The logbook gave nursery 9 three stars. README.md says that this can be done.

### What's called proved
In a scratch copy, each of these slips left all 157 claims proved, and failed the tests. So README.md
now calls these two things only tested.
- Never counting a hint, so that a win by hints gets the star for using none.
- Keeping an open round that has no marks as a dropped one, so that a pass or a hint doesn't list it.
