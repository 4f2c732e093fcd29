# Passes Over the Paddy

This is a deduction game for the terminal. Some plots of a rice field have dried out, and you have to
find them so that the farmer can water them. Your drone can fly along a whole row, column or
diagonal, but it reports only how many dry plots it crossed, and its battery is small.

## How to play
The game needs a terminal of at least 80 by 24. A round goes like this.

1. **Look at the blocked ditches (◆).** Their plots are dry, and are always marked so. Every other
   dry plot is joined to one of them through dry plots that share a side.
2. **Fly passes.** Aim the drone along a line and press Enter, which uses one charge. The line's
   total appears at its end.
3. **Mark the plots that you think are dry.** A total agrees (✓) when that many plots on its line are
   marked dry. It clashes (!) when more are, or when too few are left blank to reach it. You can mark
   plots wet too, but you don't have to.
4. **Water the field.** The farmer waters the plots that you marked dry, and the true field is shown.
   You win if you marked all the dry plots and no others.

A win earns a star, another for flying no more passes than par, and another for taking no hints. Par
is the number of passes that following the hints would take, and the battery has three to five more.
That's always enough, but passes that are chosen badly can leave you guessing.

### A first round
Build the game, and start field 2 of the easiest level. This example has a save of its own, so it
leaves your logbook alone. Remove tmp/example before you play it a second time.

    stet build
    tmp/main --level nursery --field 2 --save tmp/example

The field starts blank but for a blocked ditch at D4. The cursor is on A1, and the drone is aimed
along row 1.

| Press | What happens |
|-|-|
| Enter, and then Down Enter four times | You fly rows 1 to 5, which have 0, 0, 2, 3 and 1 dry plots. |
| `\|` Enter, and then Right Enter three times | You fly columns A to D, which have 0, 0, 2 and 3. Rows 1 and 2 and columns A and B are all wet. |
| `x` | You mark D5 dry, since column D needs all three plots that it has left. |
| Up Right `x` Left Left `x` | You mark E4 and C4, since row 4 needs all three of its plots too. |

The screen now shows this.

```
      A   B   C   D   E                   Battery: 3 of 12 passes left
    ╭───┬───┬─│─┬───┬───╮                 ■■■·········
  1 │   │   │   │   │   │ 0✓
    ├───┼───┼─│─┼───┼───┤                   ─ row 4          3 of 3 dry ✓
  2 │   │   │   │   │   │ 0✓              ▸ │ column C       1 of 2 dry
    ├───┼───┼─│─┼───┼───┤                   ╲ diagonal A2-D5 not flown
  3 │   │   │   │   │   │ 2                 ╱ diagonal B5-E2 not flown
    ├───┼───┼─│─┼───┼───┤
  4 │   │   │[x]│ ◆ │ x │ 3✓
    ├───┼───┼─│─┼───┼───┤
  5 │   │   │   │ x │   │ 1✓
    ╰───┴───┴─│─┴───┴───╯
      0✓  0✓  2   3
```

| Press | What happens |
|-|-|
| Up `x` | You mark C3, since column C needs one more, and row 5 already has its one. |
| Right `x` | You mark D3, the last of column D. Every total now agrees. |
| `w` `y` | The farmer waters the field, and the game says "A perfect survey!" with three stars. |
| `q` | The game ends. |

### The keys
| Key | What it does |
|-|-|
| Arrows | Move the cursor |
| Tab, or `-` `\|` `\` `/` | Turn the drone, or choose its direction |
| Enter | Fly the aimed line, for one charge |
| `x`, `o`, Space | Mark the plot dry or wet, or cycle its mark |
| `X`, `O` | Mark the aimed line's blank plots dry or wet |
| Backspace, `u` | Clear the mark, or undo |
| `h` | Explain the next step. Press it again to mark what it found |
| `w` | Water the plots that are marked dry, and see the true field |
| `l` | Open the logbook. Up and Down choose a round, and Enter goes to it |
| `d` | In the logbook, drop the chosen round if it's open |
| `n`, `?`, `q` | New field, help, quit |

### Choosing a field
    tmp/main                              # your latest open round, or a new 5 by 5 field
    tmp/main --level valley               # a field that you haven't played
    tmp/main --level terrace --field 12   # that field, or your round on it

The levels are nursery (5 by 5), terrace, valley and delta (8 by 8). Two numbers can happen to deal
the same field, and they still count as separate fields.

## Your rounds
A round is saved at every change, from its first pass, mark, hint or watering, so you can quit or
start another field at any time. Come back to it by `--level` and `--field`, or from the logbook,
which lists the rounds and has each level's wins, stars and runs of wins.

Watering closes a round for good. Playing a closed field again is practice, which earns nothing and
isn't kept.

To be rid of an open round, choose it in the logbook and press `d`, then `y`. It leaves the list,
loses its marks and undo history, and is neither a win nor a loss. You can still play that field by
its number, and it's listed again from your next pass, mark, hint or watering there. Any passes that
you flew and hints that you took still count, so dropping a round doesn't recharge the battery. The
question says so if the round has either.

## The save, and what can go wrong with it
The save is `~/.local/share/paddy/save`, or the file that you name with `--save PATH`. The game makes
its folder, and an empty file beside it whose name ends in `.lock`. If you remove them in play, the
next change makes them again and saves all your rounds. If the save can't be read, is damaged or is
in use by another game, the game says which, exits with 1 and leaves it alone. It also refuses,
and makes nothing for, a path such as `nodir/` or a link that leads into a missing folder.

If saving fails, play goes on, and the screen says "Not saved" until a later try saves everything.
The logbook then gives the reason and the save's path, and the question that `q` asks gives the
reason. The game never saves to a disk that has no file locks, as a network home folder may be, so
name a place on another disk with `--save`.

While the screen says "Not saved", `q` first tries to save, and warns only if that fails. The game
tries once more as it ends, whether by `y`, Ctrl-C, `q` in a small window, SIGTERM or closing the
terminal. If that fails too, it says on standard error that your latest play wasn't saved, with the
reason and the path. The exit code is the same either way.

## What's proved
The proofs are about what the game knows and keeps, and they don't rule out a crash. Except for the
board's secrecy, how anything is worded and drawn is only tested.

**Every field is fair.** Each dry plot is joined to a blocked ditch. Some set of passes leaves only
one answer, and a fresh round can buy them all with three to five charges to spare.

**Play is honest.** Each total is exact, and agrees or clashes as described above. Only Enter spends a
charge, the battery is never overdrawn, and no line is paid for twice. Until you choose another
field, no key changes this one, gives back a charge or a hint, or lets you play on after watering.
The field is watered only when you answer y, and you win exactly when you marked the dry plots.

**Hints are right.** What a hint says of plots, marks and the battery is true of every field that
fits your passes, for as long as it's showing, and its argument is valid step by step. A pass that it
suggests can be bought, and no other new line crosses more of the plots that it can't settle. It says
to guess only if the battery is flat or no new line crosses those plots. Your passes may even then
leave only one answer, by a longer argument than a hint can follow.

**The field stays secret.** Until you water, the board's symbols and colors and the saved round would
be the same for any other field with the same par, ditches and bought totals. So would the marks,
hint and message that a key leaves you with, unless it waters the field or chooses one.

**Rounds are kept.** After every key, the logbook has your round as it stands, unless it's practice or
you haven't touched it. A save that the game wrote reads back the same, as long as its bytes are
intact, and an open round comes back exactly, as long as its number still deals the same field.
Whatever a save holds, a resumed round has exact totals and a battery that isn't overdrawn.

**A failed save isn't hidden.** After every change to the logbook, either the game was told that
saving worked, or it has "Not saved" to show. While that stands, `q` tries to save before it warns,
and the game tries once more as it ends. If that fails, it writes a line to standard error.

**The logbook adds up.** Stars follow the rule above, by the hints that were counted, and each level's
counts, stars and runs are those of its rounds. No key changes a closed round or any round but the
one that's being played or dropped, or lowers the passes or hints that are kept for a field. A drop
changes no other round, nor their order, nor any level's tally, and lasts until you play that field
again. `n` chooses a field that's neither listed nor dropped, as long as the level has one.

## What's only tested
- **Hints.** Tests check that following the hints from the start wins in par, and that after any
  other start it leads to a win or a flat battery, having marked all that the solver can deduce. They
  check that each hint is counted, and that its words say what its argument does.
- **The screen.** Tests read each total off the board, for every line of every size of field. They
  compare the keys for moving, marking and undo, the side panel and the reveal with a plain model of
  play. They check that nothing outside the board gives the field away, and that no symbol is lost in
  its background, even with 16 colors. The logbook's page and keys, the stars in the reveal, the
  warnings, "Not saved" and the other wording have examples, and so does the first round above.
- **The file.** Tests check that a kill or a power cut loses nothing that was shown, that a damaged or
  unreadable save is left alone, and that a second game is kept out and never has its rounds
  overwritten. They check that a removed folder or lock is made again, that a path is either saved to
  or refused, that each signal reaches the last try, and that each failure is given its own reason.
  Most of them run the whole game on a simulated machine.
- **Rounds.** Tests check which round the game starts on, that a pass or a hint alone lists a round,
  that each number goes on dealing the same field, and that a save from before rounds could be
  dropped still loads.
- **The proofs' terms.** Tests check that the proofs mean the right thing by a line, a neighbor and a
  patch. A plain search that shares no code with the solver checks that small fields have one answer.
- **Speed.** Dealing draws fields until one suits the level, and isn't proved to end. It took under
  0.2 s for each of 4,000 fields. With 5,000 open rounds of 22 passes and 100 marks each, starting
  took 0.07 s, and a pass took 0.01 s with its save.

## What's checked in other ways
- The compiler keeps the true field private. The limits in package.stet stop the modules that choose
  hints and draw the screen from directly calling what flies, waters or deals. They don't stop app,
  controls and autosave, which handle the keys.
- A save is checked as it's read, by a checksum and against each level's limits. It holds no totals,
  which are measured again. Someone who edits a save and mends its checksum can still claim a win or
  change a listed par, since checking those would mean dealing every field.
- Only the save module may use files. The limits can't name the lock beside `--save PATH`, so they
  don't say which files.
- Indexes and arithmetic that aren't proved safe are checked as the game runs, as is that a pass or a
  mark is inside the field.

## The code
| In src/ | What's there |
|-|-|
| grid, field | Plots and lines, and the true field |
| survey, chart, game | What's been measured, what's been marked, and one round |
| logic, solver, surveyor | Deduction, and choosing passes without peeking |
| puzzle, hint | Dealing fair fields, and choosing hints |
| moves, logbook | What's kept of a round, and what the rounds add up to |
| save_format, save, save_path, save_lock | The save's bytes, and writing, vetting and locking its file |
| main, app, page | Starting and ending, the interface's state, and its pages and questions |
| controls, autosave, secrecy | What each key does, when that's saved, and the proof that it hides the field |
| view, board, help, logbook_page, legend, words, explain | What the screen shows and says |

A module's tests are beside it. Those in resuming, dropping, quitting, save, save_path and save_lock
run the whole game on a simulated machine. The helpers that tests share are in helpers, screens,
machine and obstacles, and the scripts in test/ run the built program.
