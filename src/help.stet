// The page that explains the game.
import extra/term_ui as ui
import extra/tui { Run, Style }
import ./board { Look }

const story = "Some plots in this paddy have dried out. Your drone can fly a whole row, column or "
  + "diagonal for one charge, but reports only how many dry plots it crossed. Mark the dry plots, "
  + "and have the farmer water them."

const advice = "With too few passes, marks can agree with every total and still be wrong. Well "
  + "spent, the battery is always enough. Par is what the hints would use."

const keys = [
  ("arrows", "move the cursor"),
  ("Tab  - | \\ /", "turn the drone, or choose its direction"),
  ("Enter", "fly the aimed line"),
  ("x  o  Space", "mark the plot dry or wet, or cycle its mark"),
  ("X  O", "mark the aimed line's blank plots dry or wet"),
  ("Backspace  u", "clear the mark, or undo"),
  ("h", "get a hint, and again to mark what it found"),
  ("l", "open the logbook: see stars, resume a round, or drop one with d"),
  ("w  n  q", "water the marked plots, start a new field, or quit"),
]

pub fn show() {
  ui.label("")
  ui.column(height: :fill, gap: 1, padding: (1, 0), () => {
    ui.text(story)
    ui.column(() => {
      symbol(
        board.ditch_look,
        "A blocked ditch. Its plot is dry, and every dry plot is joined to one",
      )
      ui.label("    through dry plots that share a side. Corners don't count.")
      symbol(board.verdict_look(:agrees), "Your dry marks on this line add up to its total.")
      symbol(board.verdict_look(:clashes), "You've marked too many dry, or left too little room.")
    })

    ui.text(advice)
    ui.column(
      () => for (key, action) in keys {
        ui.styled_text([
          Run { text: key.pad_end(15), style: Style { bold: true } },
          Run { text: action },
        ])
      }
    )
  })
}

fn symbol(look: Look, meaning: Str) {
  ui.styled_text([Run { text: " {look.symbol} ", style: look.style }, Run { text: " {meaning}" }])
}
