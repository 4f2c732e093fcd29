# Passes Over the Paddy

A deduction game for the terminal. Some plots of a rice field have dried out, in patches that spread
from blocked ditches. Your drone can fly a whole row, column or diagonal, but reports only how many
dry plots it crossed, and its battery is small. Mark the plots that you think are dry, watch each
total agree (✓) or clash (!), and have the farmer water them.

```
      A   B   C   D   E   F               Battery: 6 of 14 passes left
    ╭───┬───┬─│─┬───┬───┬───╮             ■■■■■■········
  1 │ ~ │ ~ │   │ ◆ │   │ ◆ │
    ├───┼───┼─│─┼───┼───┼───┤               ─ row 5          0 of 1 dry
  2 │ ~ │ ~ │ x │ x │ x │ x │ 4✓          ▸ │ column C       1 of 2 dry
    ├───┼───┼─│─┼───┼───┼───┤               ╲ diagonal A3-D6 not flown
  3 │ ~ │ ~ │   │   │   │   │ 3             ╱ diagonal B6-F2 not flown
    ├───┼───┼─│─┼───┼───┼───┤
  4 │ ~ │ ~ │   │   │   │   │ 2           Suppose C5 were dry. Row 5 would make
    ├───┼───┼─│─┼───┼───┼───┤             D5, E5 and F5 wet. Column C would make
  5 │ ~ │ ~ │[ ]│   │   │   │ 1           C1, C3 and C4 wet. Then a dry plot
    ├───┼───┼─│─┼───┼───┼───┤             would be cut off from every blocked
  6 │ ~ │ ~ │ ~ │ ~ │ ~ │ ~ │ 0✓          ditch. So C5 must be wet. Press h to
    ╰───┴───┴─│─┴───┴───┴───╯             mark.
      0✓  0✓  2
```

A plot with a blocked ditch (◆) is dry, and every dry plot is joined to one through dry plots that
share a side.

## Playing
It needs a terminal of at least 80 by 24.

    stet build
    tmp/main                              # your latest open round, or a new 5 by 5 field
    tmp/main --level valley               # a field that isn't in your logbook
    tmp/main --level terrace --field 12   # the field above

The levels are nursery (5 by 5), terrace, valley and delta (8 by 8). Par is the number of passes
that following the hints would take. Two numbers can happen to deal the same field, and still count
as separate fields.

| Key | What it does |
|-|-|
| Arrows | Move the cursor |
| Tab, or `-` `\|` `\` `/` | Turn the drone, or choose its direction |
| Enter | Fly the aimed line, for one charge |
| `x`, `o`, Space | Mark the plot dry or wet, or cycle its mark |
| `X`, `O` | Mark the aimed line's blank plots dry or wet |
| Backspace, `u` | Clear the mark, or undo |
| `h` | Explain the next step. Press it again to mark what it found |
| `w` | Water the plots that are marked dry, and see the true field |
| `l` | Open the logbook. Up and Down choose a round, and Enter goes to it |
| `d` | In the logbook, drop the chosen round if it's open |
| `n`, `?`, `q` | New field, help, quit |

## Your rounds
A round is saved at every change, from its first pass, mark, hint or watering, so you can quit or
start another field at any time. Come back to it by `--level` and `--field`, or from the logbook.

Watering closes a round for good. A win earns a star, another for no more passes than par, and
another for no hints. Playing a closed field again is practice, which earns nothing and isn't kept.
The logbook has each level's wins, stars and runs of wins, and lists the rounds.

To be rid of an open round, choose it in the logbook and press `d`, then `y`. It leaves the list,
loses its marks, and is neither a win nor a loss. You can still play that field by its number, and
it's listed again from your next pass, mark, hint or watering there. Any passes that you flew and
hints that you took still count, so dropping a round doesn't recharge the battery. The question says
so if the round has either.

The save is `~/.local/share/paddy/save`, or the file that you name with `--save PATH`. The game makes
its folder, and an empty file beside it whose name ends in `.lock`. If you remove them in play, the
next change makes them again and saves all your rounds. If the save can't be read, is damaged or is
in use by another game, the game says which, exits with 1 and leaves it alone. It also refuses,
and makes nothing for, a path such as `nodir/` or a link that leads into a missing folder.

If saving fails, play goes on, and the screen says "Not saved" until a later try saves everything.
The logbook then gives the reason and the save's path, and the question that `q` asks gives the
reason. The game never saves to a disk that has no file locks, as a network home folder may be, so
name a place on another disk with `--save`.

While the screen says "Not saved", `q` first tries to save, and warns only if that fails. The game
tries once more as it ends, whether by `y`, Ctrl-C, `q` in a small window, SIGTERM or closing the
terminal. If that fails too, it says on standard error that your latest play wasn't saved, with the
reason and the path. The exit code is the same either way.

## What's proved
The proofs are about what the game knows and keeps. How that's worded and drawn is only tested,
except where noted. They don't rule out a crash.

**Fields**
- Every dry plot is joined to a blocked ditch.
- Every field has a set of passes whose totals leave only one answer. A fresh round lets you buy
  them all, with three to five charges to spare.

**Play**
- A pass's total is the exact number of dry plots on its line, from edge to edge.
- Until you choose a field by `n` or from the logbook, no key changes the field, gives back a charge
  or a hint, or lets you play on after watering.
- A new field, or one that you practice, starts with a full battery.
- Only Enter spends a charge, and it buys the aimed line as long as that's new, there's charge and
  the field isn't watered. The battery is never overdrawn, and no line is paid for twice, from
  whichever plot it's aimed.
- A total agrees when that many plots on its line are marked dry. It clashes when more are, or when
  too few are left blank to reach it. Right marks never clash.
- A blocked ditch's plot is always marked dry.
- The field is watered only when you answer y. The plots that are watered are those marked dry, and
  you win exactly when they're the dry ones.

**Kept rounds**
- After every key, the round is kept as it stands, unless it's practice or you haven't touched it.
- After every change to the logbook, either the game was told that saving worked, or it has
  "Not saved" to show.
- `q` warns of unsaved play only if it has just tried to save it. However the screen is then left, the
  game tries once more if "Not saved" stands, and not otherwise. If it still stands, the game writes
  a line to standard error. That each signal gets that far, and what the line says, are only tested.
- A save that the game wrote reads back as the same logbook, as long as its bytes are intact.
- An open round comes back exactly, with its passes, battery, marks, undo history and count of
  hints, as long as its number still deals the same field.
- Whatever a save holds, a round that's resumed from it has exact totals and a battery that isn't
  overdrawn.
- No key changes a closed round, or any round but the one that's being played or dropped. Closed
  rounds stay in the order of watering, and a field that has one is always practice.
- Dropping an open round takes it off the list, and throws away its marks and undo history. It
  changes no other round, nor their order, nor any level's counts, stars or runs.
- A dropped round stays off the list until you fly, mark, take a hint or water on its field.
- A round that has a mark or has been watered is listed, even if it was once dropped. That a pass or
  a hint alone lists a round is only tested.
- No key lowers the number of passes or hints that's kept for any field, even by dropping its round.
- A win earns a star, another for no more passes than par, and another if no hints were counted.
  That each hint is counted is only tested.
- Each level's counts, stars and runs are those of the logbook's rounds.
- `n` chooses a field that's neither listed nor dropped, as long as the level has one.

**Hints**
- When a hint says that plots are dry or wet, that marks are wrong or that you're ready to water,
  that's true of every field that fits the passes you've bought, whatever you've marked.
- Its argument is valid in the order that it's given. It starts from the ditches and from marks of
  yours that must be right, and each step needs only one bought total or the rule about ditches.
- A pass that it suggests is one that you can buy, and no other new line crosses more of the plots
  that it can't settle.
- When it says to guess, it's right that the battery is flat, or that no new line crosses those
  plots. Your passes may still leave only one answer, by a longer argument than a hint can follow.
- For as long as a hint is showing, what it says of plots and of the battery stays true, and its pass
  can still be bought. Having it mark for you only makes a mark right, or clears a wrong one.
- Choosing a hint always ends.

**Secrecy**
- Until you water, the board's symbols and colors and the saved round give nothing away. They'd be
  the same for any other hidden field with the same par, ditches and bought totals.
- So would the marks, hint and message that a key leaves you with, unless that key waters the field
  or chooses one.

## What's only tested
- That following the hints from the start wins, in par, and that after any other start it leads to a
  win or a flat battery, having marked all that the solver can deduce.
- That a hint's words say what its argument does. A test checks each sentence by its own reasoning.
- That each total on the board is exact, and stands at the end of its own line. A test reads them off
  the screen, for every line of every size of field.
- The keys for moving and marking, undo, the side panel and the reveal, which are compared with a
  plain model of play. The other wording and drawing have examples.
- The file itself: that a kill or a power cut loses nothing that was shown, that a damaged or
  unreadable save is refused and left alone, and that a second game is kept out. Most of these tests
  run the whole game on a simulated machine.
- That a removed folder or lock is made again, that no save overwrites another game's rounds, that a
  path is either saved to or refused, and that each kind of failure is given its own reason.
- Which round the game starts on, that each number goes on dealing the same field, and that a save
  from before rounds could be dropped still loads.
- The logbook's page and its keys, where the choice goes after a drop, the stars in the reveal, the
  warnings, and that "Not saved" is drawn.
- Speed. With 5,000 open rounds of 22 passes and 100 marks each, starting took 0.07 s, and a pass
  0.01 s with its save.
- That no symbol is lost in its background, even on a terminal with 16 colors.
- That the rest of the screen, outside the board, doesn't give the field away.
- That dealing ends. It draws fields until one suits the level, which took under 0.2 s for each of
  4,000 that were timed.
- That the proofs mean the right thing by a line, a neighbor and a patch. A plain search that shares
  no code with the solver also checks that small fields have one answer.

## What's checked in other ways
- The compiler keeps the true field private. The limits in package.stet stop the modules that choose
  hints and draw the screen from directly calling what flies, waters or deals. They don't stop app
  and controls, which handle the keys and list them at the bottom of the screen.
- A save is checked as it's read, by a checksum and against each level's limits. It holds no totals,
  which are measured again. Someone who edits a save and mends its checksum can still claim a win or
  change a listed par, since checking those would mean dealing every field.
- Only the save module may use files. The limits can't name the lock beside `--save PATH`, so they
  don't say which files.
- Indexes and arithmetic that aren't proved safe are checked as the game runs, as is that a pass or a
  mark is inside the field.

## The code
| In src/ | What's there |
|-|-|
| grid, field | Plots and lines, and the true field |
| survey, chart, game | What's been measured, what's been marked, and one round |
| logic, solver, surveyor | Deduction, and choosing passes without peeking |
| puzzle, hint | Dealing fair fields, and choosing hints |
| moves, logbook | What's kept of a round, and what the rounds add up to |
| save_format, save | The save's bytes, and its file |
| app, controls, view, board, help, logbook_page, words, explain, main | The interface |
