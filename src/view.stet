// What the screen shows, and what each key does.
import extra/term_ui as ui
import extra/tui { Key, Run, Style }
import ./app { App }
import ./board
import ./game { Game }
import ./grid { Direction, Line }

const muted = Style { dim: true }

// This runs again after every key or timer, so the state may change only inside a handler.
pub fn show(edit state: App) {
  ui.label(" Passes Over the Paddy", style: Style { color: :green, bold: true })
  ui.row(height: :fill, gap: 1, padding: (0, 1), () => {
    ui.canvas(width: :fixed(board.width), (edit frame) => board.draw(edit frame, state))
    ui.column(width: :fill, gap: 1, () => {
      battery(state.game)
      lines_at_cursor(state)
      ui.text(state.message)
    })
  })

  ui.on_event(event => {
    :key(key, :plain) = event else return false
    press(edit state, key)
    true
  })
}

fn battery(round: Game) {
  left = round.charges_left()
  ui.column(() => {
    ui.label("Battery: {left} of {round.allowance} passes left")
    ui.styled_text([
      Run { text: "■".repeat(left), style: Style { color: :green } },
      Run { text: "·".repeat(round.allowance - left), style: muted },
    ])
  })
}

fn lines_at_cursor(state: App) {
  ui.column(
    () => for direction in Direction.all {
      line = state.line_toward(direction)
      (pointer, style) = if direction == state.direction {
        ("▸", board.aim_style)
      } else {
        (" ", Style {})
      }

      name = Run { text: "{pointer} {board.track(direction)} {line.name().pad_end(15)}", style }
      ui.styled_text([name, reading(state.game, line)], wraps: false)
    }
  )
}

// Compares the plots that are marked dry on a line with its total.
fn reading(round: Game, line: Line) -> Run {
  pass = round.survey.pass_along(line) else return Run { text: "not flown", style: muted }
  look = board.verdict_look(round.marks.verdict(pass))
  Run {
    text: "{round.marks.count(line, :dry)} of {pass.total} dry {look.symbol}",
    style: look.style,
  }
}

fn press(edit state: App, key: Key) {
  state.message.clear()
  match key {
    :up => state.move(-1, 0)
    :down => state.move(1, 0)
    :left => state.move(0, -1)
    :right => state.move(0, 1)
    :tab => state.turn()
    :char('-') => state.direction = :row
    :char('|') => state.direction = :column
    :char('\\') => state.direction = :falling
    :char('/') => state.direction = :rising
    :enter => state.fly()
    :char(' ') => state.cycle_mark()
    :char('x') => state.toggle(:dry)
    :char('o') => state.toggle(:wet)
    :char('X') => state.fill_line(:dry)
    :char('O') => state.fill_line(:wet)
    :backspace | :delete => state.mark_cursor(:unknown)
    :char('u') => state.game.undo()
    :char('q') => ui.quit()
    else => {}
  }
}
