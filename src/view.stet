// What the screen shows.
import printf
import unicode
import extra/term_ui as ui
import extra/tui { Color, Run, Style }
import ./app { App }
import ./autosave
import ./board
import ./controls
import ./explain
import ./game { Game, Outcome }
import ./grid { Direction, Line }
import ./help
import ./legend
import ./logbook_page
import ./page { FieldQuestion, RoundQuestion }
import ./puzzle { FieldId }
import ./save { Failure, Saves }
import ./words

const least_columns = 80
const least_rows = 24

const time_over_plot = 60ms

const muted = Style { dim: true }

const not_saved = Run {
  text: " Not saved ",
  style: Style { color: :red, bold: true, reverse: true },
}

// This runs again after every key or timer, so the state may change only inside a handler.
pub fn show(edit state: App) {
  claim if (old state).is_consistent() { state.is_consistent() }
  claim if (old state).is_kept() { state.is_kept() }

  ui.with_size((columns, rows) => {
    // Play waits while the field can't be seen, so that no charge is spent blindly.
    if columns < least_columns or rows < least_rows {
      if state.is_unsaved() { ui.styled_text([not_saved]) }
      ui.text(
        "Please make the window at least {least_columns} by {least_rows}, or press q to quit."
      )
      if ui.is_pressed(:char('q')) { ui.quit() }
      return
    }

    whole_screen(state)
    if not state.flight_path.is_empty() and ui.every("drone", time_over_plot) {
      state.advance_drone()
    }

    ui.on_event(event => {
      key = controls.key_in(event) else return false
      autosave.handle(edit state, key)
      true
    })
  })
}

fn whole_screen(state: App) {
  title(state)
  match state.page {
    :field(question) => show_field(state, question)
    :help => help.show()
    :logbook(row, question) => show_logbook(state, row, question)
  }

  key_legend(state)
}

fn show_field(state: App, question: FieldQuestion?) {
  // There's no margin below, as the longest reveal and question need every row.
  ui.label("")
  ui.row(height: :fill, gap: 1, () => {
    ui.canvas(width: :fixed(board.width), (edit frame) => board.draw(edit frame, state))
    ui.column(width: :fill, gap: 1, () => side_panel(state, question))
  })
}

fn show_logbook(state: App, row: Size, question: RoundQuestion?) {
  ui.column(height: :fill, padding: (1, 0), () => {
    logbook_page.show(state.book, row)
    if state.save_failure is some(failure) { why_unsaved(failure) }
    if question is some(asked) { ask(words.round_question(asked, state.stake())) }
    if not state.message.is_empty() { ui.text(state.message) }
  })
}

fn title(state: App) {
  FieldId { level, number } = state.field_id
  ui.styled_text([
    Run { text: " Passes Over the Paddy", style: Style { color: :green, bold: true } },
    Run { text: "   {level.name} field {number}, par {state.par}", style: muted },
    Run { text: if state.is_practice { ", practice " } else { " " } },
    if state.is_unsaved() { not_saved } else { Run { text: "" } },
  ])
}

fn why_unsaved(failure: Failure) {
  ui.label("Not saved: {failure.reason}.", style: Style { color: :red, bold: true })
  ui.with_size(height: :fixed(1), (columns, _) => {
    ui.label(unicode.truncate_start(printf.replace_control_chars(Saves.place()), columns))
  })
}

fn side_panel(state: App, question: FieldQuestion?) {
  battery(state.game)

  // The list of levels takes the rest of the panel.
  if question != :new_field {
    if state.game.is_watered { harvest(state) } else { lines_at_cursor(state) }
  }

  if question is some(asked) {
    ask(words.field_question(asked, state.game, state.stake()))
  } else if state.message.is_empty() and state.hint is some(shown) {
    ui.text(explain.hint_text(shown), style: Style { color: :magenta })
  } else {
    ui.text(state.message)
  }
}

fn ask(question: Str) {
  ui.text(question, style: Style { color: :yellow, bold: true })
}

fn key_legend(state: App) {
  for row in legend.rows(state) {
    ui.styled_text(
      row.flat_map(((key, action)) => [
        Run { text: " {key} ", style: Style { bold: true } },
        Run { text: "{action} ", style: muted },
      ]),
      wraps: false,
    )
  }
}

fn battery(game: Game) {
  left = game.charges_left()
  ui.column(() => {
    ui.label("Battery: {left} of {game.allowance} passes left")
    ui.styled_text([
      Run { text: "■".repeat(left), style: Style { color: :green } },
      Run { text: "·".repeat(game.allowance - left), style: muted },
    ])
  })
}

fn lines_at_cursor(state: App) {
  ui.column(
    () => for direction in Direction.all {
      line = state.line_toward(direction)
      (pointer, style) = if direction == state.direction {
        ("▸", board.aim_style)
      } else {
        (" ", Style {})
      }

      name = Run { text: "{pointer} {board.track(direction)} {line.name().pad_end(15)}", style }
      ui.styled_text([name, reading(state.game, line)], wraps: false)
    }
  )
}

// Compares the plots that are marked dry on a line with its total.
fn reading(game: Game, line: Line) -> Run {
  pass = game.survey.pass_along(line) else return Run { text: "not flown", style: muted }
  look = board.verdict_look(game.marks.verdict(pass))
  Run {
    text: "{game.marks.count(line, :dry)} of {pass.total} dry {look.symbol}",
    style: look.style,
  }
}

fn harvest(state: App) {
  game = state.game
  (headline, color) = if game.is_won() {
    ("A perfect survey!", Color.green)
  } else {
    ("Not quite right.", Color.yellow)
  }

  ui.column(() => {
    ui.label(headline, style: Style { color, bold: true })
    ui.label(words.stars_earned(state.stars(), state.is_practice))
  })

  ui.column(
    () => for outcome in Outcome.all {
      look = board.outcome_look(outcome)
      ui.styled_text([
        Run { text: " {look.symbol} ", style: look.style },
        Run { text: " {"{game.count(outcome)}".pad_start(2)} {words.outcome(outcome)}" },
      ])
    }
  )
  ui.text(words.score(game, state.par, state.hints_taken))
  ui.text("The farmer says: \"{words.farmer_says(game)}\"")
}
