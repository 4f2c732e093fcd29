// The page that shows each level's tally, and lists the rounds.
import extra/term_ui as ui
import extra/tui { Style }
import ./board
import ./logbook { Logbook, Round }
import ./puzzle { Level }
import ./words

const heading = Style { bold: true }

pub fn show(book: Logbook, chosen_row: Size) {
  ui.label("")
  ui.label(columns(["Logbook", "Won", "Stars", "Current run", "Best run"], 15), style: heading)
  for level in Level.all {
    tally = book.tally(level)
    won = "{tally.won} of {tally.closed}"
    ui.label(columns([level.name, won, "{tally.stars}", "{tally.run}", "{tally.best_run}"], 15))
  }

  ui.label("")
  count = book.listed_count()
  if count == 0 {
    return ui.text(
      "The logbook is empty. A round is kept from its first pass, mark, hint or watering."
    )
  }

  ui.label(
    columns(["Level", "Field", "State", "Passes", "Par", "Hints", "Stars"], 10),
    style: heading,
  )
  ui.canvas(height: :fill, (edit frame) => {
    // The chosen row stays in the middle, except near the ends of the list.
    first = max(min(chosen_row - frame.rows / 2, count - frame.rows), 0)
    for y in 0..frame.rows {
      round = book.listed_at(first + y) else break
      is_chosen = first + y == chosen_row
      frame.put(
        0,
        y,
        columns(cells(round.value), 10),
        if is_chosen { board.aim_style } else { Style {} },
      )
      if is_chosen { frame.put(0, y, "▸", board.aim_style) }
    }
  })
}

fn cells(round: Round) -> List<Text> {
  state = match round.state {
    :open(_) => "open"
    :won(_) => "won"
    :lost(_) => "lost"
    :dropped(_) => panic("a dropped round isn't listed")
  }

  stars = if round.is_closed() { "{words.star_row(round.stars())} {round.stars()}" } else { "-" }
  [
    round.field.level.name,
    "{round.field.number}",
    state,
    "{round.passes()}",
    "{round.par}",
    "{round.hints}",
    stars,
  ]
}

// It leaves room on the left for the pointer.
fn columns(texts: [Text], width: Size) -> Text {
  "  " + texts.map(text => text.pad_end(width - 1)).join(" ").trim_end()
}
