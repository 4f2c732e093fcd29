# Passes Over the Paddy

A deduction game for the terminal. Some plots of a rice field have dried out, in patches that spread
from blocked ditches. Your drone can fly a whole row, column or diagonal, but reports only how many
dry plots it crossed, and its battery is small. Mark the plots that you think are dry, watch each
total agree (✓) or clash (!), and have the farmer water them.

```
      A   B   C   D   E   F               Battery: 6 of 14 passes left
    ╭───┬───┬─│─┬───┬───┬───╮             ■■■■■■········
  1 │ ~ │ ~ │   │ ◆ │   │ ◆ │
    ├───┼───┼─│─┼───┼───┼───┤               ─ row 5          0 of 1 dry
  2 │ ~ │ ~ │ x │ x │ x │ x │ 4✓          ▸ │ column C       1 of 2 dry
    ├───┼───┼─│─┼───┼───┼───┤               ╲ diagonal A3-D6 not flown
  3 │ ~ │ ~ │   │   │   │   │ 3             ╱ diagonal B6-F2 not flown
    ├───┼───┼─│─┼───┼───┼───┤
  4 │ ~ │ ~ │   │   │   │   │ 2           Suppose C5 were dry. Row 5 would make
    ├───┼───┼─│─┼───┼───┼───┤             D5, E5 and F5 wet. Column C would make
  5 │ ~ │ ~ │[ ]│   │   │   │ 1           C1, C3 and C4 wet. Then a dry plot
    ├───┼───┼─│─┼───┼───┼───┤             would be cut off from every blocked
  6 │ ~ │ ~ │ ~ │ ~ │ ~ │ ~ │ 0✓          ditch. So C5 must be wet. Press h to
    ╰───┴───┴─│─┴───┴───┴───╯             mark.
      0✓  0✓  2
```

A plot with a blocked ditch (◆) is dry, and every dry plot is joined to one through dry plots that
share a side.

## Playing
It needs a terminal of at least 80 by 24.

    stet build
    tmp/main                              # a random 5 by 5 field
    tmp/main --level terrace --field 12   # the field above

The levels are nursery (5 by 5), terrace, valley and delta (8 by 8). Par is the number of passes
that following the hints would take.

| Key | What it does |
|-|-|
| Arrows | Move the cursor |
| Tab, or `-` `\|` `\` `/` | Turn the drone, or choose its direction |
| Enter | Fly the aimed line, for one charge |
| `x`, `o`, Space | Mark the plot dry or wet, or cycle its mark |
| `X`, `O` | Mark the aimed line's blank plots dry or wet |
| Backspace, `u` | Clear the mark, or undo |
| `h` | Explain the next step. Press it again to mark what it found |
| `w` | Water the plots that are marked dry, and see the true field |
| `n`, `?`, `q` | New field, help, quit |

## What's proved
- A pass's total is the exact number of dry plots on its line, from edge to edge.
- No move in a round changes its field, and no move changes anything once it's watered.
- Every dry plot is joined to a blocked ditch.
- For every field that's dealt, there's a set of passes within the battery's allowance that no other
  answer fits.
- When a hint says that plots are dry or wet, that marks are wrong or that you're ready to water,
  that's true of every field that fits the passes it was given, whatever you've marked. The code
  that chooses hints isn't given the field.
- The battery is never overdrawn, no line is paid for twice, and a new line can be bought as long as
  there's charge and the field isn't watered.
- The plots that are watered are those marked dry, and you win exactly when they're the dry ones.

## What's only tested
- That following the hints from the start wins, in par, and that their explanations are right.
- That dealing ends. It draws fields until one suits the level, which took under 0.2 s for each of
  4,000 that were timed.
- That the proofs mean the right thing by a line, a neighbor and a patch. A plain search that shares
  no code with the solver also checks that small fields have one answer.
- The keys, marking and undo, the ✓ and ! beside a total, and all else that's drawn.

## The code
| In src/ | What's there |
|-|-|
| grid, field | Plots and lines, and the true field |
| survey, chart, game | What's been measured, what's been marked, and one round |
| logic, solver, surveyor | Deduction, and choosing passes without peeking |
| puzzle, hint | Dealing fair fields, and choosing hints |
| app, controls, view, board, help, words, explain, main | The interface |
