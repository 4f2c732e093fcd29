# Notes

## Open questions about the spec
- Are the blocked ditches shown? Here they are: each sits on a plot, and that plot is dry. Hidden
  ditches would leave little to reason with.
- Do plots that meet only at a corner count as connected? Here they don't.
- Does a long pass use more battery than a short one? Here every pass uses one charge.
- Should a hint find all that the passes decide? Here it stops at a supposition of two steps. On
  terrace 60, fly every row and column and follow the hints: they say to guess, though only one
  answer fits. A full search would always find it, but couldn't explain it in a few lines.
- Should a hint avoid a pass whose total the others already give? Here it doesn't. On about four
  delta fields in ten it has every row and column flown, though the last is just a subtraction.
  Avoiding that would change par, and the field that a number deals.
- Should q ask first in a window that's too small? Here it doesn't, so it can lose a round under way.

## Rules that must always hold
1. Every pass tells me the exact number of dry plots along its whole line.
2. The field never changes once I've begun.
3. Every dry plot is joined to a blocked ditch by dry plots, side to side.
4. Every field can be worked out, with no guessing, from passes that the battery can pay for.
5. A hint uses only the passes that I've bought, and is never wrong, even if my marks are.
6. I never fly more passes than the battery allows, and never pay twice for the same line.
7. The farmer waters exactly the plots that I marked dry, and I win only if those are the dry ones.
8. Until I water, the game tells me nothing of the field but its level, number, par and ditches, and
   the totals that I've bought.

## Other rules that a player would notice
- The number of dry plots in the whole field is never told. Patches may merge.
- The battery has three to five passes more than par. Passes that are chosen badly can still leave
  a field undecided, and then the player has to guess.
- A corner plot is a diagonal by itself, and can be flown like any other.
- A blank plot isn't watered, so marking plots wet is optional.
- A total agrees as soon as that many plots on its line are marked dry. It clashes if more are, or
  if too few blank plots are left to reach it.
- A blocked ditch's plot starts marked dry, and can't be changed.
- Undo takes back marks, and never a pass.
- Hints are free, but are counted at the end. They never fly a pass.
- A hint follows a supposition for at most two steps, so it can miss what a longer argument shows.
  No field needs more than that with the passes that the hints suggest.
- A hint suggests the unflown line that crosses the most plots that it can't settle. It says to guess
  only if the battery is flat or there's no such line, and says which.
- A hint builds on a mark only if it can deduce that mark itself.
- Watering always asks first, and quitting does if a pass has been flown in an unfinished round.
- Ctrl-C quits without asking, Ctrl-Z suspends, Ctrl-L redraws and Ctrl-H is Backspace. Any other key
  with Ctrl or Alt, and Shift with an arrow or Tab, only closes the help or a question.
- Only a win is compared with par. Nothing is saved between runs.
- In a window smaller than 80 by 24, play waits, and q quits without asking.
